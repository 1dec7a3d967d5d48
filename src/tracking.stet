// Follows the places of corrections through the versions of a text.
//
// A text is kept in pieces. Each correction has a marked piece, or one for each of its prices, and
// the unmarked pieces between them remember what they're expected to say. Every new version is cut
// along those expectations, and not along the version before it, so one garbled round doesn't make
// the marks lose their way.
import bytes { Bytes }
import ./alignment { Pattern, Readings, Role }
import ./tokens { Comparison, Token }

// A box's wording and its prices are tracked apart, since only the prices are the same in all
// languages, and either may be corrected without disturbing the other.
pub table Layer | comparison: Comparison {
  wording       | :loose
  prices        | :exact
}

// Asks for the tokens in start..end to become `wanted`.
pub data Edit {
  start: Size,
  end: Size,
  wanted: List<Token>,
  comparison: Comparison,
  other_errors: List<List<Token>> = [],
  may_reorder: Bool = false,  // It's about prices, and the words among them change too.

  // The corrections before and after it in the reviewer's edition. They give the order where this
  // edition lacks the prices, and so has their places at one point.
  follows: List<Int> = [],
  precedes: List<Int> = [],
}

pub data Mark {
  number: Int,  // The correction that it belongs to.
  wanted: List<Token>,
  accepted: List<Token>? = none,  // Another solution, which a reviewer has agreed to.
  original: List<Token>,
  other_errors: List<List<Token>> = [],  // Readings that were corrected elsewhere, or earlier.
  comparison: Comparison,
  was_applied: Bool = false,  // In any earlier round.
  site: Site? = none,
  is_stray: Bool = false,  // The words around its prices say that they're other ones.
}

// Where a mark's prices were last known to be: in which of the edition's versions, and at which
// positions among its prices.
pub data Site { version: Size, start: Size, end: Size }

// The first and the last piece are unmarked, and so is every other one, even if it's empty.
pub data Piece { shown: List<Token>, expected: List<Token>, mark: Mark? = none }

// What a correction's place shows.
pub type Reading = requested | accepted | unchanged | reverted | different

// Where a mark is in the text.
pub data Span { mark: Mark, start: Size, end: Size }

pub type TrackedText { layer: Layer, pub readonly pieces: List<Piece> }
  // Marks come and go, but only a new version changes what the pieces show.
  claim every method except [follow] {
    @pieces.flat_map(piece => piece.shown) == (old @pieces).flat_map(piece => piece.shown)
  }

pub TrackedText is Bytes

pub fn TrackedText.new(layer: Layer, text: [Token]) -> TrackedText {
  TrackedText { layer, pieces: [Piece { shown: text, expected: text }] }
}

pub fn TrackedText.text(self) -> List<Token> { @pieces.flat_map(piece => piece.shown) }

// The first or the last approved text, with any corrections that have been superseded since.
pub fn TrackedText.agreed(self) -> List<Token> { @pieces.flat_map(piece => piece.expected) }

// The text as it would be if nothing had changed outside the corrections' places. No proof need
// ever have said this, so it's not for quoting.
pub fn TrackedText.expected(self) -> List<Token> {
  @pieces.flat_map(piece => if piece.is_excused() { piece.shown } else { piece.expected })
}

// A correction answers for what its place shows, but not for a change that it can't see, such as
// another kind of space.
fn Piece.is_excused(self) -> Bool {
  @mark is some(mark) and not mark.comparison.equates_all(@shown, @expected)
}

// Returns the range of `agreed` that stands for this range of `expected`. It takes in the whole of
// any correction's place that the range cuts into.
pub fn TrackedText.agreed_range(self, start: Int, end: Int) -> (Int, Int) {
  var from = start, to = end, at = 0
  for piece in @pieces {
    if not piece.is_excused() {
      at += piece.expected.size
      continue
    }

    after = at + piece.shown.size
    growth = piece.expected.size - piece.shown.size
    if at < start {
      from += if after <= start { growth } else { at - start }
    }

    if at < end {
      to += if after <= end { growth } else { growth + after - end }
    }

    at = after
  }

  (from, to)
}

// Moves on to the next version of the text.
pub fn TrackedText.follow(edit self, text: [Token]) {
  claim @pieces.flat_map(piece => piece.shown) == text

  if text == @text() { return }
  parts = match @sizes_in_place(text) {
    some(sizes) => alignment.cut_in_place(text, sizes)
    none => alignment.cut(text, @pieces.map(piece => piece.pattern(@layer)))
  }

  for index, edit piece in @pieces {
    if piece.reading() is some(:requested | :accepted) and edit piece.mark is some(mark) {
      mark.was_applied = true
    }

    piece.shown = parts[index]
  }

  proof flat_map_same(@pieces, piece => piece.shown, parts, part => part)
}

// While a box has as many prices as before, each is taken to be where it was. To go by the amounts
// would be to find the new price wherever it was put. Returns the pieces' sizes in that case.
fn TrackedText.sizes_in_place(self, text: [Token]) -> List<Size>? {
  if @layer is :wording { return none }
  as_requested = @pieces.map(piece => piece.mark?.wanted else piece.shown)
  if as_requested.flat_map(part => part) == text { return as_requested.map(part => part.size) }
  if @pieces.any(piece => piece.awaits_other_size()) { return none }
  expected: List<Size> = @pieces.map(piece => piece.mark?.wanted.size else piece.expected.size)
  if expected.sum() == text.size { return expected }

  // A place that shows something unknown may not have been found rightly, and one that gained or
  // lost prices may have gone back.
  if @pieces.any(piece => piece.reading() is some(:different) or piece.is_resized()) { return none }
  shown: List<Size> = @pieces.map(piece => piece.shown.size)
  if shown.sum() == text.size { shown } else { none }
}

pub fn Mark.is_resized(self) -> Bool { @wanted.size != @original.size }

fn Piece.is_resized(self) -> Bool { @mark is some(mark) and mark.is_resized() }

fn Piece.awaits_other_size(self) -> Bool { @is_resized() and @mark?.wanted.size != @shown.size }

// Notes where the marks are in this version, unless they may not have been found rightly, or their
// prices have yet to arrive.
pub fn TrackedText.note_sites(edit self, version: Size) {
  var start = 0
  for edit piece in @pieces {
    end = start + piece.shown.size
    is_recognized = piece.reading() is not some(:different)
    if edit piece.mark is some(mark) and is_recognized and not mark.is_stray {
      is_awaited = start == end and mark.is_lacked()
      mark.site = if is_awaited { none } else { Site { version, start, end } }
    }

    start = end
  }
}

// There's an answer for each piece.
pub fn TrackedText.set_strays(edit self, strays: [Bool]) {
  for index, edit piece in @pieces {
    if edit piece.mark is some(mark) { mark.is_stray = strays[index] }
  }
}

// Takes the text as it stands to be what's expected from now on.
pub fn TrackedText.settle(edit self) {
  for edit piece in @pieces { piece.expected = piece.shown }
}

fn Piece.pattern(self, layer: Layer) -> Pattern {
  mark = @mark else {
    // What stood beside a correction already isn't left over from it, though nobody agreed to it.
    readings: Readings = if @shown == @expected { [@shown] } else { [@shown, @expected] }
    return Pattern { readings, role: :plain, comparison: layer.comparison }
  }

  role = mark.role(layer)
  var readings: List<List<Token>> = [mark.wanted, mark.original]
  if mark.accepted is some(accepted) { readings.push(accepted) }
  if mark.without_space() is some(words) { readings.push(words) }
  readings += mark.other_errors

  // If the old price stands beside the new one, nothing says that the new one has taken its place.
  if role is :modest { readings.push(readings.remove(0)) }
  Pattern { readings, role, comparison: mark.comparison }
}

// A word beside a correction may be left over from it, but a price beside a price is another one.
fn Mark.role(self, layer: Layer) -> Role {
  is_replacing = not @is_resized() or @is_lacked()
  if layer is :prices and is_replacing { :modest } else { :greedy }
}

// Says whether it replaces prices that this edition didn't have when it was requested.
fn Mark.is_lacked(self) -> Bool {
  @original.is_empty() and @other_errors.any(error => error.size == @wanted.size)
}

// Returns none for an unmarked piece.
pub fn Piece.reading(self) -> Reading? {
  claim (result is none) == (@mark is none)
  claim (result is some(:requested))
    == (@mark is some(mark)
      and not mark.is_stray
      and mark.comparison.equates_all(@shown, mark.wanted))

  mark = try @mark
  if mark.comparison.equates_all(@shown, mark.wanted) {
    return if mark.is_stray { :different } else { :requested }
  }

  if mark.accepted is some(accepted) and mark.comparison.equates_all(@shown, accepted) {
    return :accepted
  }

  if mark.other_errors.any(error => mark.comparison.equates_all(@shown, error)) { return :reverted }
  if not @is_as_it_was() { return :different }
  if mark.was_applied { :reverted } else { :unchanged }
}

// Returns a correction's pieces, in the text's order.
pub fn TrackedText.pieces_of(self, number: Int) -> List<Piece> {
  pieces = @pieces.filter(piece => piece.belongs_to(number))
  if pieces.is_empty() { panic("a correction that's followed has a mark") }
  pieces
}

// What a correction's pieces show, taken together.
pub fn reading_of(pieces: [Piece]) -> Reading {
  claim (result is :requested) == every piece in pieces { piece.reading() == :requested }

  if pieces.all(piece => piece.reading() == :requested) { return :requested }
  if pieces.all(piece => piece.reading() == :accepted) { return :accepted }
  if pieces.any(piece => piece.reading() == :reverted) { return :reverted }
  if pieces.all(piece => piece.is_as_it_was()) { :unchanged } else { :different }
}

fn Piece.is_as_it_was(self) -> Bool {
  mark = @mark else return false
  mark.comparison.equates_all(@shown, mark.original)
    or (mark.without_space() is some(words) and mark.comparison.equates_all(@shown, words))
}

// Words that are to be deleted are still there if their space has gone with the word after them.
fn Mark.without_space(self) -> List<Token>? {
  size = @original.size
  has_space = @wanted.is_empty() and size > 1 and @original[size - 1].is_space()
  if has_space { copy @original[..size - 1] } else { none }
}

fn Piece.belongs_to(self, number: Int) -> Bool { @mark is some(mark) and mark.number == number }

// Agrees to what a correction's place shows now.
pub fn TrackedText.accept(edit self, number: Int) {
  for edit piece in @pieces {
    if edit piece.mark is some(mark) and mark.number == number { mark.accepted = piece.shown }
  }
}

// Unless it `is_done`, whatever was changed in the correction's places now counts as not requested.
pub fn TrackedText.remove_marks(edit self, number: Int, is_done: Bool) {
  while @pieces.find_where(piece => piece.belongs_to(number)) is some(at) {
    @pieces = without_mark(@pieces, at, is_done)
  }
}

// Joins a marked piece with its two neighbors.
fn without_mark(pieces: [Piece], at: Size, is_done: Bool) -> List<Piece> {
  claim result.flat_map(piece => piece.shown) == pieces.flat_map(piece => piece.shown)

  three = pieces[at - 1..at + 2]
  marked = pieces[at]
  joined = Piece {
    shown: three.flat_map(piece => piece.shown),
    expected: three[0].expected
      + (if is_done { marked.shown } else { marked.expected })
      + three[2].expected,
  }

  pieces[..at - 1] + [joined] + pieces[at + 2..]
}

// Has the correction `heir` watch those of a closed one's places that its own edits leave alone.
pub fn TrackedText.hand_over(edit self, number: Int, heir: Int, changes: [Edit]) {
  var start = 0
  for edit piece in @pieces {
    end = start + piece.shown.size
    if edit piece.mark is some(mark)
        and mark.number == number
        and not changes.any(change => change.overlaps(heir, start, end)) {
      mark.number = heir
      if mark.original != piece.shown { mark.other_errors.push(mark.original) }
      mark.original = piece.shown
      piece.expected = piece.shown
    }

    start = end
  }
}

pub fn TrackedText.spans(self) -> List<Span> {
  var spans = List<Span>(), start = 0
  for piece in @pieces {
    end = start + piece.shown.size
    if piece.mark is some(mark) { spans.push(Span { mark, start, end }) }
    start = end
  }

  spans
}

// The marks whose places show neither what was requested nor what was accepted.
pub fn TrackedText.open_spans(self) -> List<Span> {
  var open = List<Span>()
  for index, span in @spans() {
    if @pieces[2 * index + 1].reading() is not some(:requested | :accepted) { open.push(span) }
  }

  open
}

pub fn Span.as_edit(self) -> Edit {
  Edit { start: @start, end: @end, wanted: @mark.wanted, comparison: @mark.comparison }
}

pub fn Span.overlaps(self, change: Edit) -> Bool { change.overlaps(@mark.number, @start, @end) }

// Two insertions at one point overlap too, if nothing says which comes first.
fn Edit.overlaps(self, number: Int, start: Int, end: Int) -> Bool {
  is_ordered = @follows.has(number) or @precedes.has(number)
  (start < @end and @start < end) or (start == @start and end == @end and not is_ordered)
}

// Widens an edit over the marks that it overlaps, so that it can take over the watch for their
// errors.
pub fn TrackedText.widen(self, change: Edit) -> Edit {
  text = @text()
  covered = @spans().filter(span => span.overlaps(change))
  start = min(change.start, covered.first()?.start else change.start)
  end = max(change.end, covered.last()?.end else change.end)
  before = text[start..change.start]
  after = text[change.end..end]
  var other_errors = change.other_errors.map(error => before + error + after)
  for span in covered {
    for error in span.mark.other_errors + [span.mark.original] {
      other_errors.push(text[start..span.start] + error + text[span.end..end])
    }
  }

  Edit { ..change, start, end, wanted: before + change.wanted + after, other_errors }
}

pub fn TrackedText.add_mark(edit self, number: Int, change: Edit) {
  original = copy @text()[change.start..change.end]
  other_errors = change.other_errors.filter(error => error != original)
  @put_mark(
    Mark { number, wanted: change.wanted, original, other_errors, comparison: change.comparison },
    change,
  )
}

// Gives corrections of wording new places.
pub fn TrackedText.shift_marks(edit self, spans: [Span]) {
  for span in spans { @remove_marks(span.mark.number, is_done: false) }
  for span in spans { @put_mark(span.mark, span.as_edit()) }
}

fn TrackedText.put_mark(edit self, mark: Mark, change: Edit) {
  require not @spans().any(span => span.overlaps(change))

  var offset = 0
  for index in 0..@pieces.size {
    piece = @pieces[index]
    end = offset + piece.shown.size
    is_too_early = change.start == end
      and @pieces.get(index + 1) is some(next)
      and next.shown.is_empty()
      and change.follows.any(earlier => next.belongs_to(earlier))
    if piece.mark is none and offset <= change.start and change.end <= end and not is_too_early {
      within = Edit { ..change, start: change.start - offset, end: change.end - offset }
      @pieces = @pieces[..index] + piece.split(mark, within, @layer) + @pieces[index + 1..]
      return
    }

    offset = end
  }

  panic("an edit that overlaps no mark lies within an unmarked piece")
}

// Splits an unmarked piece in three. What it was expected to say is shared out among them.
fn Piece.split(self, mark: Mark, change: Edit, layer: Layer) -> List<Piece> {
  before = copy @shown[..change.start]
  original = copy @shown[change.start..change.end]
  after = copy @shown[change.end..]
  var expected = if layer is :prices and @expected.size == @shown.size {
    alignment.cut_in_place(@expected, [before.size, original.size, after.size])
  } else {
    alignment.cut(@expected, [
      Pattern { readings: [before], role: :plain, comparison: layer.comparison },
      Pattern { readings: [original, change.wanted], role: :modest, comparison: layer.comparison },
      Pattern { readings: [after], role: :plain, comparison: layer.comparison },
    ])
  }

  if layer is :wording { take_restored(edit expected, before, change.wanted, after) }
  [
    Piece { shown: before, expected: expected[0] },
    Piece { shown: original, expected: expected[1], mark },
    Piece { shown: after, expected: expected[2] },
  ]
}

// Gives the middle of three expected parts the words that its neighbors have lost and that its
// correction puts back. The neighbors would otherwise take them from it once they're there.
fn take_restored(edit parts: List<List<Token>>, before: [Token], wanted: [Token], after: [Token]) {
  for size in reverse 1..wanted.size + 1 {
    head = wanted[..size]
    if is_lost(head, parts[0].last_items(size), before.last_items(size)) {
      var restored = parts[0].split_off(parts[0].size - size)
      restored += parts[1]
      parts[1] = restored
      break
    }
  }

  for size in reverse 1..wanted.size + 1 {
    tail = wanted.last_items(size)
    if is_lost(tail, parts[2].first_items(size), after.first_items(size)) {
      parts[1] += copy parts[2][..size]
      parts[2].remove_range(0, size)
      break
    }
  }
}

fn is_lost(words: [Token], expected: [Token], shown: [Token]) -> Bool {
  keys = words.map(tokens.wording_key)
  expected.map(tokens.wording_key) == keys and shown.map(tokens.wording_key) != keys
}

// Says whether an edit asks for the same text as a correction already does, however it's quoted.
pub fn TrackedText.repeats(self, change: Edit, number: Int) -> Bool {
  edited = @after_edit(change)
  corrected = @after_correction(number)

  // Somewhere else in a list of prices, the same words are about another of them.
  is_same_place = @spans().any(span => span.mark.number == number and span.overlaps(change))
  change.comparison.equates_all(edited, corrected)
    and (is_same_place or tokens.prices(edited) == tokens.prices(corrected))
}

// Says whether an edit asks for the same prices as a correction, and takes no other one's place.
// `parts` are the same edit, price by price.
pub fn TrackedText.repeats_in_any_order(self, change: Edit, parts: [Edit], number: Int) -> Bool {
  wanted =
    @spans().filter(span => @is_moved(span, number, parts)).flat_map(span => span.mark.wanted)
  tokens.has_amounts(parts.flat_map(part => @widen(part).wanted), wanted.map(price => price.text))
    and tokens.are_same_prices(@after_edit(change), @after_correction(number))
    and @spans().all(span => span.mark.number == number or not span.overlaps_any(parts))
}

// Moves a correction's marks to the places of `parts`.
pub fn TrackedText.move_marks(edit self, number: Int, parts: [Edit]) {
  spans = @spans()
  is_moved = spans.map(span => @is_moved(span, number, parts))
  var edits = parts.map(part => @widen(part))
  for index, span in reverse spans {
    if not is_moved[index] { continue }
    if not span.overlaps_any(parts) { edits[0].other_errors += span.mark.other_errors }
    @pieces = without_mark(@pieces, 2 * index + 1, is_done: false)
  }

  for each in edits { @add_mark(number, each) }
}

// A place that's right already, and that the parts leave alone, stays where it is.
fn TrackedText.is_moved(self, span: Span, number: Int, parts: [Edit]) -> Bool {
  span.mark.number == number
    and (span.overlaps_any(parts) or @text()[span.start..span.end] != span.mark.wanted)
}

fn Span.overlaps_any(self, changes: [Edit]) -> Bool { changes.any(change => @overlaps(change)) }

fn TrackedText.after_edit(self, change: Edit) -> List<Token> {
  text = @text()
  text[..change.start] + change.wanted + text[change.end..]
}

fn TrackedText.after_correction(self, number: Int) -> List<Token> {
  @pieces.flat_map(piece => match piece.mark {
    some(mark) if mark.number == number => mark.wanted
    else => piece.shown
  })
}
