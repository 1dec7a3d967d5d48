// Follows the places of corrections through the versions of a text.
//
// A text is kept in pieces. Each correction has a marked piece, or one for each of its prices, and
// the unmarked pieces between them remember what they're expected to say. Every new version is cut
// along those expectations, and not along the version before it, so one garbled round doesn't make
// the marks lose their way.
import bytes { Bytes }
import ./alignment { Pattern }
import ./edits { Edit, Span }
import ./layers { Layer }
import ./marks { Mark, Site }
import ./patterns { pattern_of }
import ./pieces { Piece, places_among, unmarked }
import ./remains
import ./splicing { spliced, without_mark }
import ./tokens { Comparison, Token }

part upgrade/old_tracking

pub type TrackedText {
  pub readonly layer: Layer,
  pub readonly pieces: List<Piece>,

  // What each superseding mark's place was made of before, in case it's withdrawn. These aren't in
  // the marks themselves, since the file can only nest so deep.
  replaced: List<List<Piece>> = [],
}
  // Marks come and go, but only a new version changes what the pieces show.
  claim every method except [follow] {
    @pieces.flat_map(piece => piece.shown) == (old @pieces).flat_map(piece => piece.shown)
  }

pub TrackedText is Bytes

pub fn TrackedText.new(layer: Layer, text: [Token]) -> TrackedText {
  TrackedText { layer, pieces: [unmarked(text)] }
}

pub fn TrackedText.text(self) -> List<Token> { @pieces.flat_map(piece => piece.shown) }

// The first or the last approved text, with any corrections that have been superseded since.
pub fn TrackedText.agreed(self) -> List<Token> { @pieces.flat_map(piece => piece.expected) }

// The text as it would be if nothing had changed outside the corrections' places. No proof need
// ever have said this, so it's not for quoting.
pub fn TrackedText.expected(self) -> List<Token> { @pieces.flat_map(piece => piece.as_expected()) }

// Returns the range of `agreed` that stands for this range of `expected`. It takes in the whole of
// any correction's place that the range cuts into.
pub fn TrackedText.agreed_range(self, start: Int, end: Int) -> (Int, Int) {
  var from = start, to = end, at = 0
  for piece in @pieces {
    if not piece.is_excused() {
      at += piece.expected.size
      continue
    }

    after = at + piece.shown.size
    growth = piece.expected.size - piece.shown.size
    if at < start {
      from += if after <= start { growth } else { at - start }
    }

    if at < end {
      to += if after <= end { growth } else { growth + after - end }
    }

    at = after
  }

  (from, to)
}

// Moves on to the next version of the text. Wording may have lost the amounts in `deleted`, which
// other corrections answer for.
pub fn TrackedText.follow(edit self, text: [Token], deleted: [Text] = []) {
  claim @pieces.flat_map(piece => piece.shown) == text

  if text == @text() { return }
  others = @without_own_deletions(deleted)
  parts = match @sizes_in_place(text) {
    some(sizes) => alignment.cut_in_place(text, sizes)
    none => alignment.cut(text, @pieces.map(piece => pattern_of(piece, @layer, others)))
  }

  marks = List.filled_by(parts.size, at => remains.mark_for(@pieces, parts, at, deleted))
  for index, edit piece in @pieces {
    was_applied = piece.reading() is some(:requested | :accepted)
    piece.mark = marks[index]
    if was_applied and edit piece.mark is some(mark) { mark.was_applied = true }
    piece.shown = parts[index]
  }

  proof flat_map_same(@pieces, piece => piece.shown, parts, part => part)
  @narrow_lookouts()
}

// Leaves out the amounts that its own marks delete, since those say where each one goes from.
fn TrackedText.without_own_deletions(self, deleted: [Text]) -> List<Text> {
  deleted.filter(amount => not @pieces.any(piece => {
    piece.mark is some(mark)
      and mark.original.count(token => token.is_in_any([amount]))
        > (mark.in_full else mark.wanted).count(token => token.is_in_any([amount]))
  }))
}

// Words that were added beside a lookout can be approved, so they mustn't hide an error from it.
fn TrackedText.narrow_lookouts(edit self) {
  for at in 0..@pieces.size {
    piece = @pieces[at]
    if not piece.is_lookout() or piece.reading() != :different { continue }
    if splicing.narrowed(piece, @layer) is some(parts) { @pieces = spliced(@pieces, at, parts) }
  }
}

// While a box has as many prices as before, each is taken to be where it was. To go by the amounts
// would be to find the new price wherever it was put. Returns the pieces' sizes in that case.
fn TrackedText.sizes_in_place(self, text: [Token]) -> List<Size>? {
  if @layer is :wording { return none }
  if @lacks_all_additions(text) { return @pieces.map(piece => piece.expected.size) }
  as_requested = @pieces.map(piece => piece.active_mark()?.wanted else piece.shown)
  if as_requested.flat_map(part => part) == text { return as_requested.map(part => part.size) }
  if @sizes_with_deleted_back(text) is some(sizes) { return sizes }
  if @pieces.any(piece => piece.awaits_other_size()) { return none }
  expected: List<Size> =
    @pieces.map(piece => piece.active_mark()?.wanted.size else piece.expected.size)
  if expected.sum() == text.size { return expected }

  // A place that shows something unknown may not have been found rightly, and one that gained or
  // lost prices may have gone back.
  active = @pieces.filter(piece => not piece.is_lookout())
  if active.any(piece => piece.reading() is some(:different) or piece.is_resized()) { return none }
  shown: List<Size> = @pieces.map(piece => piece.shown.size)
  if shown.sum() == text.size { shown } else { none }
}

// Says whether prices are only to be added, and the text has just the agreed ones. An equal price
// mustn't then pass for the new one, whatever the last proof showed around it.
fn TrackedText.lacks_all_additions(self, text: [Token]) -> Bool {
  resized = @pieces.filter(piece => piece.is_resized())
  not resized.is_empty()
    and resized.all(piece => {
      piece.mark is some(mark)
        and mark.began_as_agreed
        and piece.expected == mark.original
        and mark.wanted.size > mark.original.size
    })
    and text == @agreed()
}

// An agreed price that was to be deleted may be back in a text that has as many as were requested,
// if another was to be added. Returns the pieces' sizes if that accounts for every price.
fn TrackedText.sizes_with_deleted_back(self, text: [Token]) -> List<Size>? {
  is_deleting = @pieces.map(
    piece => piece.is_resized()
      and piece.active_mark() is some(mark)
      and mark.wanted.size < piece.expected.size
  )
  if not is_deleting.has(true) { return none }
  patterns = @pieces.map(piece => {
    Pattern {
      readings: (piece.mark?.readings() else []) + [piece.expected],
      role: :plain,
      comparison: :exact,
    }
  })

  parts = alignment.cut(text, patterns)
  is_known = every at, part in parts { patterns[at].readings.has(part) }
  is_back = any at, piece in @pieces { is_deleting[at] and parts[at] == piece.expected }
  if is_known and is_back { parts.map(part => part.size) } else { none }
}

// Notes where the marks are in this version, unless they may not have been found rightly, or their
// prices have yet to arrive.
pub fn TrackedText.note_sites(edit self, version: Size) {
  var start = 0
  for edit piece in @pieces {
    end = start + piece.shown.size
    is_found = piece.is_lookout()
      or (piece.reading() is not some(:different) and piece.mark?.is_stray == false)
    if edit piece.mark is some(mark) and is_found {
      is_awaited = start == end and mark.is_lacked()
      mark.site = if is_awaited { none } else { Site { version, start, end } }
    }

    start = end
  }
}

// There's an answer for each piece.
pub fn TrackedText.set_strays(edit self, strays: [Bool]) {
  for index, edit piece in @pieces {
    if edit piece.mark is some(mark) { mark.is_stray = strays[index] }
  }
}

// Takes the text as it stands to be what's expected from now on.
pub fn TrackedText.settle(edit self) {
  for edit piece in @pieces {
    piece.expected = piece.as_read()
    if edit piece.mark is some(mark) { mark.holds_change = false }
  }
}

// Returns a correction's pieces, in the text's order.
pub fn TrackedText.pieces_of(self, number: Int) -> List<Piece> { places_among(@pieces, number) }

// Agrees to what a correction's place shows now.
pub fn TrackedText.accept(edit self, number: Int) {
  for edit piece in @pieces {
    if not piece.belongs_to(number) { continue }
    words = piece.as_read()
    if edit piece.mark is some(mark) {
      mark.accepted = words
      mark.holds_change = false
    }
  }
}

// Removes a correction's marks. What its places show is agreed, as far as it had asked for that.
pub fn TrackedText.supersede(edit self, number: Int) {
  while @pieces.find_where(piece => piece.belongs_to(number)) is some(at) {
    @pieces = without_mark(@pieces, at, is_done: @pieces[at].active_mark()?.holds_change == false)
  }
}

// The amounts that corrections delete from this list, unless one adds them too or more are missing.
pub fn TrackedText.deleted_amounts(self) -> List<Text> {
  marks = @pieces.filter_map(piece => piece.mark)
  deleted = marks.flat_map(mark => mark.deleted_amounts())
  if deleted.is_empty() { return [] }
  added = marks
    .filter(mark => mark.readings().any(reading => reading.size < mark.wanted.size))
    .flat_map(mark => mark.wanted)
  requested = @pieces.flat_map(piece => piece.active_mark()?.wanted else piece.expected)
  shown = @text()
  tokens.texts_in(deleted.filter(amount => {
    not added.has(amount) and tokens.count_of(amount, shown) >= tokens.count_of(amount, requested)
  }))
}

// Says whether a superseded correction has deleted amounts, in this version or a later one.
pub fn TrackedText.has_deleted_since(self, version: Size) -> Bool {
  @replaced.any(pieces => pieces.any(piece => {
    piece.mark is some(mark)
      and mark.wanted.size < mark.original.size
      and mark.site is some(site)
      and site.version >= version
  }))
}

// Gives a correction's places back to the marks that it superseded, as lookouts. Whatever was
// changed there now counts as not requested.
pub fn TrackedText.withdraw(edit self, number: Int) {
  while @pieces.find_where(piece => piece.belongs_to(number)) is some(at) {
    piece = @pieces[at]
    if piece.mark?.earlier is some(index) {
      parts = @replaced[index].map(part => part.resumed())
      shown = splicing.cut_along(piece.shown, parts, @layer)
      @pieces = spliced(@pieces, at, splicing.divided(piece, parts, shown, @layer))
    } else {
      @pieces = without_mark(@pieces, at, is_done: false)
    }
  }

  @narrow_lookouts()
}

// Says whether a lookout shows something that it doesn't know, such as part of an error.
pub fn TrackedText.has_changed_lookout(self) -> Bool {
  @pieces.any(piece => piece.is_lookout() and piece.reading() == :different)
}

// The corrections for which a lookout shows an error.
pub fn TrackedText.relapses(self) -> List<Int> {
  @pieces
    .filter(piece => piece.is_lookout() and piece.counts())
    .filter_map(piece => piece.mark?.number)
}

pub fn TrackedText.activate(edit self, numbers: [Int]) {
  for edit piece in @pieces {
    if edit piece.mark is some(mark) and numbers.has(mark.number) and mark.duty is :resumed {
      mark.duty = :active
    }
  }
}

// Has the correction `heir` watch those of an earlier one's places that its own edits leave alone.
pub fn TrackedText.hand_over(edit self, number: Int, heir: Int, changes: [Edit]) {
  var start = 0
  for edit piece in @pieces {
    end = start + piece.shown.size
    if piece.belongs_to(number) and not changes.any(change => change.overlaps(heir, start, end)) {
      @replaced.push([unmarked([]), piece, unmarked([])])
      piece.pass_to(heir, earlier: @replaced.size - 1)
    }

    start = end
  }
}

pub fn TrackedText.spans(self) -> List<Span> {
  var spans = List<Span>(), start = 0
  for piece in @pieces {
    end = start + piece.shown.size
    if piece.mark is some(mark) { spans.push(Span { mark, start, end }) }
    start = end
  }

  spans
}

// The active marks whose places show neither what was requested nor what was accepted.
pub fn TrackedText.open_spans(self) -> List<Span> {
  var open = List<Span>()
  for index, span in @spans() {
    is_closed = @pieces[2 * index + 1].reading() is some(:requested | :accepted)
    if span.mark.duty is :active and not is_closed { open.push(span) }
  }

  open
}

// Widens an edit over the marks that it overlaps, so that it can take over the watch for their
// errors.
pub fn TrackedText.widen(self, change: Edit) -> Edit {
  text = @text()
  covered = @spans().filter(span => span.overlaps(change))
  start = min(change.start, covered.first()?.start else change.start)
  end = max(change.end, covered.last()?.end else change.end)
  before = text[start..change.start]
  after = text[change.end..end]
  var other_errors = change.other_errors.map(error => before + error + after)
  var replaced = List<Piece>(), done = start
  for span in covered {
    replaced.push(unmarked(text[done..span.start]))
    replaced.push(Piece { ..unmarked(text[span.start..span.end]), mark: span.mark })
    done = span.end
    for error in span.mark.other_errors + [span.mark.original] {
      other_errors.push(text[start..span.start] + error + text[span.end..end])
    }
  }

  if not covered.is_empty() { replaced.push(unmarked(text[done..end])) }
  wanted = before + change.wanted + after
  Edit {
    ..change,
    start,
    end,
    wanted,
    other_errors,
    replaced,
    holds_change: @has_change_beside(change),
  }
}

// Says whether an edit leaves out some of a place that it overlaps, where that isn't as agreed.
fn TrackedText.has_change_beside(self, change: Edit) -> Bool {
  comparison = if @layer is :wording { Comparison.spelling } else { Comparison.exact }
  for index, span in @spans() {
    if not span.overlaps(change) or (span.mark.duty is :active and not span.mark.holds_change) {
      continue
    }

    Piece { shown, expected, .. } = @pieces[2 * index + 1]
    before = shown.first_items(max(change.start - span.start, 0))
    after = shown.last_items(max(span.end - change.end, 0))
    if not comparison.equates_all(before, expected.first_items(before.size))
        or not comparison.equates_all(after, expected.last_items(after.size)) {
      return true
    }
  }

  false
}

pub fn TrackedText.add_mark(edit self, number: Int, change: Edit, deleted: [Text] = []) {
  original = copy @text()[change.start..change.end]
  other_errors = change.other_errors.filter(error => error != original)
  var mark = Mark {
    number,
    wanted: change.wanted,
    original,
    other_errors,
    comparison: change.comparison,
    holds_change: change.holds_change,
    has_figures: true,
    began_as_agreed: @layer is not :wording and @text() == @agreed(),
  }

  if not change.replaced.is_empty() {
    mark.earlier = @replaced.size
    @replaced.push(change.replaced)
  }

  @put_mark(mark, change, deleted)
}

// Gives corrections of wording new places.
pub fn TrackedText.shift_marks(edit self, spans: [Span]) {
  while @pieces.find_where(piece => spans.any(span => piece.belongs_to(span.mark.number)))
      is some(at) {
    @pieces = without_mark(@pieces, at, is_done: false)
  }

  for span in spans { @put_mark(span.mark, span.as_edit()) }
}

fn TrackedText.put_mark(edit self, mark: Mark, change: Edit, deleted: [Text] = []) {
  require not @spans().any(span => span.overlaps(change))

  var offset = 0
  for index in 0..@pieces.size {
    piece = @pieces[index]
    end = offset + piece.shown.size
    is_too_early = change.start == end
      and @pieces.get(index + 1) is some(next)
      and next.shown.is_empty()
      and change.follows.any(earlier => next.belongs_to(earlier))
    if piece.mark is none and offset <= change.start and change.end <= end and not is_too_early {
      within = Edit { ..change, start: change.start - offset, end: change.end - offset }
      @pieces = @pieces[..index]
        + splicing.split(piece, mark, within, @layer, deleted)
        + @pieces[index + 1..]
      return
    }

    offset = end
  }

  panic("an edit that overlaps no mark lies within an unmarked piece")
}

// Says whether an edit asks for the same text as a correction already does, however it's quoted.
pub fn TrackedText.repeats(self, change: Edit, number: Int) -> Bool {
  edited = @after_edit(change)
  corrected = @after_correction(number)

  // Somewhere else in a list of amounts, the same words are about another of them.
  is_same_place = @spans().any(span => span.mark.number == number and span.overlaps(change))
  has_same_amounts = tokens.prices(edited) == tokens.prices(corrected)
    and tokens.figures_in(edited) == tokens.figures_in(corrected)
  change.comparison.equates_all(edited, corrected) and (is_same_place or has_same_amounts)
}

// Says whether an edit asks for the same prices as a correction, and takes no other one's place.
// `parts` are the same edit, price by price.
pub fn TrackedText.repeats_in_any_order(self, change: Edit, parts: [Edit], number: Int) -> Bool {
  wanted = @spans()
    .filter(span => span.mark.duty is :active and @is_moved(span, number, parts))
    .flat_map(span => span.mark.wanted)
  tokens.has_amounts(parts.flat_map(part => @widen(part).wanted), wanted.map(price => price.text))
    and tokens.are_same_amounts(@after_edit(change), @after_correction(number))
    and @spans().all(span => span.mark.number == number or not span.overlaps_any(parts))
}

// Moves a correction's marks to the places of `parts`.
pub fn TrackedText.move_marks(edit self, number: Int, parts: [Edit]) {
  spans = @spans()
  is_moved = spans.map(span => @is_moved(span, number, parts))
  var edits = parts.map(part => @widen(part))
  for index, span in reverse spans {
    if not is_moved[index] { continue }
    is_vacated = not span.overlaps_any(parts)
    if is_vacated { edits[0].other_errors += span.mark.other_errors }

    // What it superseded has to be found at the old place if it's withdrawn.
    if is_vacated and span.mark.earlier is not none {
      @pieces[2 * index + 1].mark = Mark {
        ..span.mark,
        wanted: span.mark.original,
        duty: :inherited,
      }
    } else {
      @pieces = without_mark(@pieces, 2 * index + 1, is_done: false)
    }
  }

  for each in edits { @add_mark(number, each) }
}

// A place that's right already, and that the parts leave alone, stays where it is.
fn TrackedText.is_moved(self, span: Span, number: Int, parts: [Edit]) -> Bool {
  is_wrong = span.mark.duty is :active and @text()[span.start..span.end] != span.mark.wanted
  span.mark.number == number and (span.overlaps_any(parts) or is_wrong)
}

fn TrackedText.after_edit(self, change: Edit) -> List<Token> {
  text = @text()
  text[..change.start] + change.wanted + text[change.end..]
}

fn TrackedText.after_correction(self, number: Int) -> List<Token> {
  @pieces.flat_map(piece => match piece.active_mark() {
    some(mark) if mark.number == number => mark.wanted
    else => piece.shown
  })
}
