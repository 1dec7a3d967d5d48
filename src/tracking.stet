// Follows the places of corrections through the versions of a text.
//
// A text is kept in pieces. Each correction has a marked piece, or one for each of its prices, and
// the unmarked pieces between them remember what they're expected to say. Every new version is cut
// along those expectations, and not along the version before it, so one garbled round doesn't make
// the marks lose their way.
import bytes { Bytes }
import ./alignment { Pattern, Readings, Role }
import ./figures { Measure }
import ./remains
import ./tokens { Comparison, Token }
import ./upgrade/rereading

part upgrade/old_tracking

// A box's wording and its prices are tracked apart, since only the prices are the same in all
// languages, and either may be corrected without disturbing the other. Each kind of figure is a
// list of amounts too, so what's said of prices here holds for it as well.
pub type Layer = wording | prices | figures(Measure)

pub fn Layer.comparison(self) -> Comparison {
  if self is :wording { :loose } else { :exact }
}

// Returns what this layer follows of a text.
pub fn Layer.of(self, text: [Token]) -> List<Token> {
  match self {
    :wording => copy text
    :prices => tokens.prices(text)
    :figures(_) => tokens.figures_in(text).filter(figure => @has_amount(figure))
  }
}

// Says whether one of this layer's amounts begins at a token.
pub fn Layer.has_amount(self, token: Token) -> Bool {
  match self {
    :wording => false
    :prices => token.price is not none
    :figures(measure) => token.figure?.measure == measure and token.figure?.part == :number
  }
}

// Where each of its amounts begins in a text.
pub fn Layer.positions_in(self, text: [Token]) -> List<Size> {
  var positions = List<Size>()
  for at, token in text {
    if @has_amount(token) { positions.push(at) }
  }

  positions
}

// Returns the stretch of a text that holds its amounts start..end, counting only those.
pub fn Layer.among(self, text: [Token], start: Size, end: Size) -> [Token] {
  positions = @positions_in(text)
  if start == end { text[..0] } else { text[positions[start]..positions[end - 1] + 1] }
}

// Asks for the tokens in start..end to become `wanted`.
pub data Edit {
  start: Size,
  end: Size,
  wanted: List<Token>,
  comparison: Comparison,
  other_errors: List<List<Token>> = [],
  may_reorder: Bool = false,  // It's about prices, and the words among them change too.

  // The corrections before and after it in the reviewer's edition. They give the order where this
  // edition lacks the prices, and so has their places at one point.
  follows: List<Int> = [],
  precedes: List<Int> = [],

  // These are set when it's widened over other marks.
  replaced: List<Piece> = [],
  holds_change: Bool = false,
}

// A mark that isn't active is a lookout. It asks for nothing and only watches for errors, so its
// place is otherwise like unmarked text.
pub type Duty =
  | active
  | resumed    // The correction that superseded it was withdrawn. An error makes it active again.
  | inherited  // Its correction only took over the watch there.

pub data Mark {
  number: Int,  // The correction that it belongs to.
  wanted: List<Token>,
  accepted: List<Token>? = none,  // Another solution, which a reviewer has agreed to.
  original: List<Token>,
  other_errors: List<List<Token>> = [],  // Readings that were corrected elsewhere, or earlier.
  comparison: Comparison,
  was_applied: Bool = false,  // In any earlier round.
  site: Site? = none,
  is_stray: Bool = false,  // The words around its prices say that they're other ones.
  duty: Duty = :active,
  earlier: Size? = none,  // The pieces whose place it took, as an index of `replaced`.
  holds_change: Bool = false,  // It was widened over a change that nobody has agreed to.
  has_figures: Bool = false,  // One from an earlier version of this program takes them for words.
  began_as_agreed: Bool = false,  // The whole list of amounts was, when it was requested.
  in_full: List<Token>? = none,  // What it wanted before other rows deleted amounts from that.
}

// Where a mark's prices were last known to be: in which of the edition's versions, and at which
// positions among its prices.
pub data Site { version: Size, start: Size, end: Size }

// The first and the last piece are unmarked, and so is every other one, even if it's empty.
pub data Piece { shown: List<Token>, expected: List<Token>, mark: Mark? = none }

// What a correction's place shows.
pub type Reading = requested | accepted | unchanged | reverted | different

// Where a mark is in the text.
pub data Span { mark: Mark, start: Size, end: Size }

pub type TrackedText {
  pub readonly layer: Layer,
  pub readonly pieces: List<Piece>,

  // What each superseding mark's place was made of before, in case it's withdrawn. These aren't in
  // the marks themselves, since the file can only nest so deep.
  replaced: List<List<Piece>> = [],
}
  // Marks come and go, but only a new version changes what the pieces show.
  claim every method except [follow] {
    @pieces.flat_map(piece => piece.shown) == (old @pieces).flat_map(piece => piece.shown)
  }

pub TrackedText is Bytes

pub fn TrackedText.new(layer: Layer, text: [Token]) -> TrackedText {
  TrackedText { layer, pieces: [unmarked(text)] }
}

fn unmarked(text: [Token]) -> Piece { Piece { shown: text, expected: text } }

pub fn Piece.active_mark(self) -> read Mark? {
  if @mark is some(mark) and mark.duty is :active { mark } else { none }
}

fn Piece.is_lookout(self) -> Bool { @mark is some(mark) and mark.duty is not :active }

// A lookout only counts as one of its correction's places while it shows an error.
pub fn Piece.counts(self) -> Bool { not @is_lookout() or @reading() == :reverted }

pub fn TrackedText.text(self) -> List<Token> { @pieces.flat_map(piece => piece.shown) }

// The first or the last approved text, with any corrections that have been superseded since.
pub fn TrackedText.agreed(self) -> List<Token> { @pieces.flat_map(piece => piece.expected) }

// The text as it would be if nothing had changed outside the corrections' places. No proof need
// ever have said this, so it's not for quoting.
pub fn TrackedText.expected(self) -> List<Token> { @pieces.flat_map(piece => piece.as_expected()) }

pub fn Piece.as_expected(self) -> List<Token> {
  if @is_excused() { @shown } else { @expected }
}

// A correction answers for what its place shows, but not for a change that it can't see, such as
// another kind of space.
pub fn Piece.is_excused(self) -> Bool {
  @mark is some(mark)
    and @counts()
    and not mark.holds_change
    and not mark.comparison.equates_all(@shown, @expected)
}

// Returns the range of `agreed` that stands for this range of `expected`. It takes in the whole of
// any correction's place that the range cuts into.
pub fn TrackedText.agreed_range(self, start: Int, end: Int) -> (Int, Int) {
  var from = start, to = end, at = 0
  for piece in @pieces {
    if not piece.is_excused() {
      at += piece.expected.size
      continue
    }

    after = at + piece.shown.size
    growth = piece.expected.size - piece.shown.size
    if at < start {
      from += if after <= start { growth } else { at - start }
    }

    if at < end {
      to += if after <= end { growth } else { growth + after - end }
    }

    at = after
  }

  (from, to)
}

// Moves on to the next version of the text. Wording may have lost the amounts in `deleted`, which
// other corrections answer for.
pub fn TrackedText.follow(edit self, text: [Token], deleted: [Text] = []) {
  claim @pieces.flat_map(piece => piece.shown) == text

  if text == @text() { return }
  others = @without_own_deletions(deleted)
  parts = match @sizes_in_place(text) {
    some(sizes) => alignment.cut_in_place(text, sizes)
    none => alignment.cut(text, @pieces.map(piece => piece.pattern(@layer, others)))
  }

  marks = List.filled_by(parts.size, at => remains.mark_for(@pieces, parts, at, deleted))
  for index, edit piece in @pieces {
    was_applied = piece.reading() is some(:requested | :accepted)
    piece.mark = marks[index]
    if was_applied and edit piece.mark is some(mark) { mark.was_applied = true }
    piece.shown = parts[index]
  }

  proof flat_map_same(@pieces, piece => piece.shown, parts, part => part)
  @narrow_lookouts()
}

// Leaves out the amounts that its own marks delete, since those say where each one goes from.
fn TrackedText.without_own_deletions(self, deleted: [Text]) -> List<Text> {
  deleted.filter(amount => not @pieces.any(piece => {
    piece.mark is some(mark)
      and mark.original.count(token => token.is_in_any([amount]))
        > (mark.in_full else mark.wanted).count(token => token.is_in_any([amount]))
  }))
}

// Words that were added beside a lookout can be approved, so they mustn't hide an error from it.
fn TrackedText.narrow_lookouts(edit self) {
  for at in 0..@pieces.size {
    piece = @pieces[at]
    if not piece.is_lookout() or piece.reading() != :different { continue }
    if piece.narrowed(@layer) is some(parts) { @pieces = spliced(@pieces, at, parts) }
  }
}

// Finds one of a mark's readings among other words, and returns the piece in three parts.
fn Piece.narrowed(self, layer: Layer) -> List<Piece>? {
  claim if result is some(parts) { parts.flat_map(part => part.shown) == @shown }

  mark = try @mark
  if @narrowed_to(mark.readings(), layer) is some(parts) { return parts }

  // "Aepfel 1 kg" is more like "Äpfel 1 kg" than like "Aepfel", but only for the added amount.
  words = tokens.trim_to_words(mark.wanted)
  if words.is_empty() or Piece { ..self, shown: words }.reading() != :different { return none }
  @narrowed_to([copy words] + mark.readings()[1..], layer)
}

fn Piece.narrowed_to(self, known: [List<Token>], layer: Layer) -> List<Piece>? {
  claim if result is some(parts) { parts.flat_map(part => part.shown) == @shown }

  mark = try @mark
  readings = try Readings.of(known.filter(reading => not reading.is_empty()))
  beside = unmarked([]).pattern(layer)
  within = Pattern {
    readings,
    role: :modest,
    comparison: mark.comparison,
    has_figures: mark.has_figures,
  }

  shown = alignment.cut(@shown, [beside, within, beside])
  parts = @divided([unmarked([]), self, unmarked([])], shown, layer)
  if shown[1].is_empty() or parts[1].reading() == :different { none } else { parts }
}

// Gives each of these parts its share of what a piece shows, and of what it's expected to say.
fn Piece.divided(self, parts: [Piece], shown: [List<Token>], layer: Layer) -> List<Piece> {
  require parts.size == shown.size
  claim result.flat_map(part => part.shown) == shown.flat_map(part => part)

  var pieces = List.filled_by(parts.size, at => Piece { ..parts[at], shown: shown[at] })
  for at, expected in cut_along(@expected, pieces, layer) { pieces[at].expected = expected }
  pieces
}

fn cut_along(text: [Token], pieces: [Piece], layer: Layer) -> List<List<Token>> {
  claim result.size == pieces.size and result.flat_map(part => part) == text

  sizes: List<Size> = pieces.map(piece => piece.shown.size)
  if text == pieces.flat_map(piece => piece.shown)
      or (layer is not :wording and sizes.sum() == text.size) {
    return alignment.cut_in_place(text, sizes)
  }

  alignment.cut(text, pieces.map(piece => piece.pattern(layer)))
}

// While a box has as many prices as before, each is taken to be where it was. To go by the amounts
// would be to find the new price wherever it was put. Returns the pieces' sizes in that case.
fn TrackedText.sizes_in_place(self, text: [Token]) -> List<Size>? {
  if @layer is :wording { return none }
  if @lacks_all_additions(text) { return @pieces.map(piece => piece.expected.size) }
  as_requested = @pieces.map(piece => piece.active_mark()?.wanted else piece.shown)
  if as_requested.flat_map(part => part) == text { return as_requested.map(part => part.size) }
  if @sizes_with_deleted_back(text) is some(sizes) { return sizes }
  if @pieces.any(piece => piece.awaits_other_size()) { return none }
  expected: List<Size> =
    @pieces.map(piece => piece.active_mark()?.wanted.size else piece.expected.size)
  if expected.sum() == text.size { return expected }

  // A place that shows something unknown may not have been found rightly, and one that gained or
  // lost prices may have gone back.
  active = @pieces.filter(piece => not piece.is_lookout())
  if active.any(piece => piece.reading() is some(:different) or piece.is_resized()) { return none }
  shown: List<Size> = @pieces.map(piece => piece.shown.size)
  if shown.sum() == text.size { shown } else { none }
}

// Says whether prices are only to be added, and the text has just the agreed ones. An equal price
// mustn't then pass for the new one, whatever the last proof showed around it.
fn TrackedText.lacks_all_additions(self, text: [Token]) -> Bool {
  resized = @pieces.filter(piece => piece.is_resized())
  not resized.is_empty()
    and resized.all(piece => {
      piece.mark is some(mark)
        and mark.began_as_agreed
        and piece.expected == mark.original
        and mark.wanted.size > mark.original.size
    })
    and text == @agreed()
}

// An agreed price that was to be deleted may be back in a text that has as many as were requested,
// if another was to be added. Returns the pieces' sizes if that accounts for every price.
fn TrackedText.sizes_with_deleted_back(self, text: [Token]) -> List<Size>? {
  is_deleting = @pieces.map(
    piece => piece.is_resized()
      and piece.active_mark() is some(mark)
      and mark.wanted.size < piece.expected.size
  )
  if not is_deleting.has(true) { return none }
  patterns = @pieces.map(piece => {
    Pattern {
      readings: (piece.mark?.readings() else []) + [piece.expected],
      role: :plain,
      comparison: :exact,
    }
  })

  parts = alignment.cut(text, patterns)
  is_known = every at, part in parts { patterns[at].readings.has(part) }
  is_back = any at, piece in @pieces { is_deleting[at] and parts[at] == piece.expected }
  if is_known and is_back { parts.map(part => part.size) } else { none }
}

pub fn Mark.is_resized(self) -> Bool { @wanted.size != @original.size }

fn Piece.is_resized(self) -> Bool { @active_mark() is some(mark) and mark.is_resized() }

fn Piece.awaits_other_size(self) -> Bool { @is_resized() and @mark?.wanted.size != @shown.size }

// Notes where the marks are in this version, unless they may not have been found rightly, or their
// prices have yet to arrive.
pub fn TrackedText.note_sites(edit self, version: Size) {
  var start = 0
  for edit piece in @pieces {
    end = start + piece.shown.size
    is_found = piece.is_lookout()
      or (piece.reading() is not some(:different) and piece.mark?.is_stray == false)
    if edit piece.mark is some(mark) and is_found {
      is_awaited = start == end and mark.is_lacked()
      mark.site = if is_awaited { none } else { Site { version, start, end } }
    }

    start = end
  }
}

// There's an answer for each piece.
pub fn TrackedText.set_strays(edit self, strays: [Bool]) {
  for index, edit piece in @pieces {
    if edit piece.mark is some(mark) { mark.is_stray = strays[index] }
  }
}

// Takes the text as it stands to be what's expected from now on.
pub fn TrackedText.settle(edit self) {
  for edit piece in @pieces {
    piece.expected = piece.as_read()
    if edit piece.mark is some(mark) { mark.holds_change = false }
  }
}

// What it shows, in the terms of its mark.
fn Piece.as_read(self) -> List<Token> {
  if @mark?.has_figures == false { rereading.as_before_figures(@shown) } else { @shown }
}

// Any piece may lose the amounts in `deleted`, and one that comes back isn't left over from a mark.
fn Piece.pattern(self, layer: Layer, deleted: [Text] = []) -> Pattern {
  mark = @mark else {
    // What stood beside a correction already isn't left over from it, though nobody agreed to it.
    var readings: Readings = if @shown == @expected { [@shown] } else { [@shown, @expected] }
    if @with_lost_space() is some(spaced) { readings.push(spaced) }
    return Pattern {
      readings,
      role: :plain,
      comparison: layer.comparison(),
      may_lose: deleted,
      may_gain: deleted,
    }
  }

  role = mark.role(layer)
  var readings = mark.readings()

  // If the old price stands beside the new one, nothing says that the new one has taken its place.
  if role is :modest { readings.push(readings.remove(0)) }
  if @is_lookout() and not readings.has(@shown) { readings.push(@shown) }
  Pattern {
    readings,
    role,
    comparison: mark.comparison,
    has_figures: mark.has_figures,
    may_lose: deleted,
  }
}

// Returns what an unmarked piece shows, with the space that it's expected to begin with.
fn Piece.with_lost_space(self) -> List<Token>? {
  space = try @expected.first()
  is_lost = space.is_space() and not (try @shown.first()).is_space()
  if is_lost { @expected[..1] + @shown } else { none }
}

// All that its place is known to say, beginning with what's wanted.
pub fn Mark.readings(self) -> List<List<Token>> {
  var readings: List<List<Token>> = [@wanted, @original]
  if @accepted is some(accepted) { readings.push(accepted) }
  if @in_full is some(words) { readings.push(words) }
  if @without_space() is some(words) { readings.push(words) }
  readings + @other_errors
}

// A word beside a correction may be left over from it, but a price beside a price is another one.
fn Mark.role(self, layer: Layer) -> Role {
  is_replacing = not @is_resized() or @is_lacked()
  if layer is not :wording and is_replacing { :modest } else { :greedy }
}

// Says whether it replaces prices that this edition didn't have when it was requested.
pub fn Mark.is_lacked(self) -> Bool {
  @original.is_empty() and @other_errors.any(error => error.size == @wanted.size)
}

// Returns none for an unmarked piece.
pub fn Piece.reading(self) -> Reading? {
  claim (result is none) == (@mark is none)
  claim (result is some(:requested))
    == (@mark is some(mark)
      and not mark.is_stray
      and mark.comparison.equates_all(@shown, mark.wanted))

  mark = try @mark
  if mark.comparison.equates_all(@shown, mark.wanted) {
    return if mark.is_stray { :different } else { :requested }
  }

  if mark.accepted is some(accepted) and mark.comparison.equates_all(@shown, accepted) {
    return :accepted
  }

  if mark.other_errors.any(error => mark.comparison.equates_all(@shown, error)) { return :reverted }
  if not @is_as_it_was() { return :different }
  if mark.was_applied { :reverted } else { :unchanged }
}

// Returns a correction's pieces, in the text's order.
pub fn TrackedText.pieces_of(self, number: Int) -> List<Piece> { places_among(@pieces, number) }

pub fn places_among(pieces: [Piece], number: Int) -> List<Piece> {
  places = pieces.filter(piece => piece.is_place_of(number))
  if places.is_empty() { panic("a correction that's followed has a mark") }
  places
}

pub fn Piece.is_place_of(self, number: Int) -> Bool { @belongs_to(number) and @counts() }

// What a correction's pieces show, taken together.
pub fn reading_of(pieces: [Piece]) -> Reading {
  claim (result is :requested) == every piece in pieces { piece.reading() == :requested }

  if pieces.all(piece => piece.reading() == :requested) { return :requested }
  if pieces.all(piece => piece.reading() == :accepted) { return :accepted }
  if pieces.any(piece => piece.reading() == :reverted) { return :reverted }
  if pieces.all(piece => piece.is_as_it_was()) { :unchanged } else { :different }
}

fn Piece.is_as_it_was(self) -> Bool {
  mark = @mark else return false
  mark.comparison.equates_all(@shown, mark.original)
    or (mark.without_space() is some(words) and mark.comparison.equates_all(@shown, words))
}

// Words that are to be deleted are still there if their space has gone with the word after them.
fn Mark.without_space(self) -> List<Token>? {
  size = @original.size
  has_space = @wanted.is_empty() and size > 1 and @original[size - 1].is_space()
  if has_space { copy @original[..size - 1] } else { none }
}

fn Piece.belongs_to(self, number: Int) -> Bool { @mark is some(mark) and mark.number == number }

// Agrees to what a correction's place shows now.
pub fn TrackedText.accept(edit self, number: Int) {
  for edit piece in @pieces {
    if not piece.belongs_to(number) { continue }
    words = piece.as_read()
    if edit piece.mark is some(mark) {
      mark.accepted = words
      mark.holds_change = false
    }
  }
}

// Removes a correction's marks. What its places show is agreed, as far as it had asked for that.
pub fn TrackedText.supersede(edit self, number: Int) {
  while @pieces.find_where(piece => piece.belongs_to(number)) is some(at) {
    @pieces = without_mark(@pieces, at, is_done: @pieces[at].active_mark()?.holds_change == false)
  }
}

// The amounts that corrections delete from this list, unless one adds them too or more are missing.
pub fn TrackedText.deleted_amounts(self) -> List<Text> {
  marks = @pieces.filter_map(piece => piece.mark)
  deleted = marks.flat_map(mark => mark.deleted_amounts())
  if deleted.is_empty() { return [] }
  added = marks
    .filter(mark => mark.readings().any(reading => reading.size < mark.wanted.size))
    .flat_map(mark => mark.wanted)
  requested = @pieces.flat_map(piece => piece.active_mark()?.wanted else piece.expected)
  shown = @text()
  tokens.texts_in(deleted.filter(amount => {
    not added.has(amount) and count_of(amount, shown) >= count_of(amount, requested)
  }))
}

// Each may have had other values before.
fn Mark.deleted_amounts(self) -> List<Token> {
  @readings().filter(reading => reading.size > @wanted.size).flat_map(reading => {
    reading.filter(amount => count_of(amount, reading) > count_of(amount, @wanted))
  })
}

fn count_of(amount: Token, listed: [Token]) -> Int { listed.count(each => each == amount) }

// Says whether a superseded correction has deleted amounts, in this version or a later one.
pub fn TrackedText.has_deleted_since(self, version: Size) -> Bool {
  @replaced.any(pieces => pieces.any(piece => {
    piece.mark is some(mark)
      and mark.wanted.size < mark.original.size
      and mark.site is some(site)
      and site.version >= version
  }))
}

// Gives a correction's places back to the marks that it superseded, as lookouts. Whatever was
// changed there now counts as not requested.
pub fn TrackedText.withdraw(edit self, number: Int) {
  while @pieces.find_where(piece => piece.belongs_to(number)) is some(at) {
    piece = @pieces[at]
    if piece.mark?.earlier is some(index) {
      parts = @replaced[index].map(part => part.resumed())
      shown = cut_along(piece.shown, parts, @layer)
      @pieces = spliced(@pieces, at, piece.divided(parts, shown, @layer))
    } else {
      @pieces = without_mark(@pieces, at, is_done: false)
    }
  }

  @narrow_lookouts()
}

// It had been applied, since only a closed correction is superseded.
fn Piece.resumed(self) -> Piece {
  mark = @mark else return self
  duty = if mark.duty is :active { Duty.resumed } else { mark.duty }
  Piece { ..self, mark: Mark { ..mark, duty, was_applied: true, holds_change: false } }
}

// Says whether a lookout shows something that it doesn't know, such as part of an error.
pub fn TrackedText.has_changed_lookout(self) -> Bool {
  @pieces.any(piece => piece.is_lookout() and piece.reading() == :different)
}

// The corrections for which a lookout shows an error.
pub fn TrackedText.relapses(self) -> List<Int> {
  @pieces
    .filter(piece => piece.is_lookout() and piece.counts())
    .filter_map(piece => piece.mark?.number)
}

pub fn TrackedText.activate(edit self, numbers: [Int]) {
  for edit piece in @pieces {
    if edit piece.mark is some(mark) and numbers.has(mark.number) and mark.duty is :resumed {
      mark.duty = :active
    }
  }
}

// Joins a marked piece with its two neighbors.
fn without_mark(pieces: [Piece], at: Size, is_done: Bool) -> List<Piece> {
  claim result.flat_map(piece => piece.shown) == pieces.flat_map(piece => piece.shown)

  Piece { shown, expected, .. } = pieces[at]
  spliced(pieces, at, [Piece { shown, expected: if is_done { shown } else { expected } }])
}

// Puts `parts` in place of a marked piece. The first and the last of them join its neighbors.
fn spliced(pieces: [Piece], at: Size, parts: [Piece]) -> List<Piece> {
  proved require parts.flat_map(part => part.shown) == pieces[at].shown
  claim result.flat_map(piece => piece.shown) == pieces.flat_map(piece => piece.shown)

  joined(joined(pieces[..at], parts), pieces[at + 1..])
}

// Makes one piece of the two unmarked ones where the lists meet.
fn joined(before: [Piece], after: [Piece]) -> List<Piece> {
  claim result.flat_map(piece => piece.shown)
    == before.flat_map(piece => piece.shown) + after.flat_map(piece => piece.shown)

  last = before[before.size - 1]
  seam = Piece { shown: last.shown + after[0].shown, expected: last.expected + after[0].expected }
  before[..before.size - 1] + [seam] + after[1..]
}

// Has the correction `heir` watch those of an earlier one's places that its own edits leave alone.
pub fn TrackedText.hand_over(edit self, number: Int, heir: Int, changes: [Edit]) {
  var start = 0
  for edit piece in @pieces {
    end = start + piece.shown.size
    if piece.belongs_to(number) and not changes.any(change => change.overlaps(heir, start, end)) {
      @replaced.push([unmarked([]), piece, unmarked([])])
      piece.pass_to(heir, earlier: @replaced.size - 1)
    }

    start = end
  }
}

fn Piece.pass_to(edit self, heir: Int, earlier: Size) {
  edit mark = @mark else return
  mark.number = heir
  mark.earlier = earlier
  if mark.duty is not :active {
    mark.duty = :inherited
    return
  }

  if mark.original != @shown { mark.other_errors.push(mark.original) }
  mark.original = @shown
  if not mark.holds_change { @expected = @shown }
}

pub fn TrackedText.spans(self) -> List<Span> {
  var spans = List<Span>(), start = 0
  for piece in @pieces {
    end = start + piece.shown.size
    if piece.mark is some(mark) { spans.push(Span { mark, start, end }) }
    start = end
  }

  spans
}

// The active marks whose places show neither what was requested nor what was accepted.
pub fn TrackedText.open_spans(self) -> List<Span> {
  var open = List<Span>()
  for index, span in @spans() {
    is_closed = @pieces[2 * index + 1].reading() is some(:requested | :accepted)
    if span.mark.duty is :active and not is_closed { open.push(span) }
  }

  open
}

pub fn Span.as_edit(self) -> Edit {
  Edit { start: @start, end: @end, wanted: @mark.wanted, comparison: @mark.comparison }
}

pub fn Span.overlaps(self, change: Edit) -> Bool { change.overlaps(@mark.number, @start, @end) }

// Two insertions at one point overlap too, if nothing says which comes first.
fn Edit.overlaps(self, number: Int, start: Int, end: Int) -> Bool {
  is_ordered = @follows.has(number) or @precedes.has(number)
  (start < @end and @start < end) or (start == @start and end == @end and not is_ordered)
}

pub fn Edit.unordered(self, numbers: Set<Int>) -> Edit {
  Edit {
    ..self,
    follows: @follows.filter(number => not numbers.has(number)),
    precedes: @precedes.filter(number => not numbers.has(number)),
  }
}

// Widens an edit over the marks that it overlaps, so that it can take over the watch for their
// errors.
pub fn TrackedText.widen(self, change: Edit) -> Edit {
  text = @text()
  covered = @spans().filter(span => span.overlaps(change))
  start = min(change.start, covered.first()?.start else change.start)
  end = max(change.end, covered.last()?.end else change.end)
  before = text[start..change.start]
  after = text[change.end..end]
  var other_errors = change.other_errors.map(error => before + error + after)
  var replaced = List<Piece>(), done = start
  for span in covered {
    replaced.push(unmarked(text[done..span.start]))
    replaced.push(Piece { ..unmarked(text[span.start..span.end]), mark: span.mark })
    done = span.end
    for error in span.mark.other_errors + [span.mark.original] {
      other_errors.push(text[start..span.start] + error + text[span.end..end])
    }
  }

  if not covered.is_empty() { replaced.push(unmarked(text[done..end])) }
  wanted = before + change.wanted + after
  Edit {
    ..change,
    start,
    end,
    wanted,
    other_errors,
    replaced,
    holds_change: @has_change_beside(change),
  }
}

// Says whether an edit leaves out some of a place that it overlaps, where that isn't as agreed.
fn TrackedText.has_change_beside(self, change: Edit) -> Bool {
  comparison = if @layer is :wording { Comparison.spelling } else { Comparison.exact }
  for index, span in @spans() {
    if not span.overlaps(change) or (span.mark.duty is :active and not span.mark.holds_change) {
      continue
    }

    Piece { shown, expected, .. } = @pieces[2 * index + 1]
    before = shown.first_items(max(change.start - span.start, 0))
    after = shown.last_items(max(span.end - change.end, 0))
    if not comparison.equates_all(before, expected.first_items(before.size))
        or not comparison.equates_all(after, expected.last_items(after.size)) {
      return true
    }
  }

  false
}

pub fn TrackedText.add_mark(edit self, number: Int, change: Edit, deleted: [Text] = []) {
  original = copy @text()[change.start..change.end]
  other_errors = change.other_errors.filter(error => error != original)
  var mark = Mark {
    number,
    wanted: change.wanted,
    original,
    other_errors,
    comparison: change.comparison,
    holds_change: change.holds_change,
    has_figures: true,
    began_as_agreed: @layer is not :wording and @text() == @agreed(),
  }

  if not change.replaced.is_empty() {
    mark.earlier = @replaced.size
    @replaced.push(change.replaced)
  }

  @put_mark(mark, change, deleted)
}

// Gives corrections of wording new places.
pub fn TrackedText.shift_marks(edit self, spans: [Span]) {
  while @pieces.find_where(piece => spans.any(span => piece.belongs_to(span.mark.number)))
      is some(at) {
    @pieces = without_mark(@pieces, at, is_done: false)
  }

  for span in spans { @put_mark(span.mark, span.as_edit()) }
}

fn TrackedText.put_mark(edit self, mark: Mark, change: Edit, deleted: [Text] = []) {
  require not @spans().any(span => span.overlaps(change))

  var offset = 0
  for index in 0..@pieces.size {
    piece = @pieces[index]
    end = offset + piece.shown.size
    is_too_early = change.start == end
      and @pieces.get(index + 1) is some(next)
      and next.shown.is_empty()
      and change.follows.any(earlier => next.belongs_to(earlier))
    if piece.mark is none and offset <= change.start and change.end <= end and not is_too_early {
      within = Edit { ..change, start: change.start - offset, end: change.end - offset }
      @pieces = @pieces[..index] + piece.split(mark, within, @layer, deleted) + @pieces[index + 1..]
      return
    }

    offset = end
  }

  panic("an edit that overlaps no mark lies within an unmarked piece")
}

// Splits an unmarked piece in three. What it was expected to say is shared out among them. That
// may still have the amounts in `deleted`.
fn Piece.split(self, mark: Mark, change: Edit, layer: Layer, deleted: [Text]) -> List<Piece> {
  before = copy @shown[..change.start]
  original = copy @shown[change.start..change.end]
  after = copy @shown[change.end..]
  var expected = if layer is not :wording and @expected.size == @shown.size {
    alignment.cut_in_place(@expected, [before.size, original.size, after.size])
  } else {
    plain = Pattern {
      readings: [before],
      role: :plain,
      comparison: layer.comparison(),
      may_gain: deleted.filter(amount => not @shown.any(token => token.is_in_any([amount]))),
    }

    alignment.cut(@expected, [
      plain,
      Pattern { ..plain, readings: [original, change.wanted], role: :modest },
      Pattern { ..plain, readings: [after] },
    ])
  }

  if layer is :wording {
    var fused = expected.map(tokens.fused)
    take_restored(
      edit fused,
      tokens.fused(before),
      tokens.fused(change.wanted),
      tokens.fused(after),
    )
    expected = alignment.cut_like(@expected, fused)
  }

  [
    Piece { shown: before, expected: expected[0] },
    Piece { shown: original, expected: expected[1], mark },
    Piece { shown: after, expected: expected[2] },
  ]
}

// Gives the middle of three expected parts the words that its neighbors have lost and that its
// correction puts back. The neighbors would otherwise take them from it once they're there.
fn take_restored(edit parts: List<List<Token>>, before: [Token], wanted: [Token], after: [Token]) {
  for size in reverse 1..wanted.size + 1 {
    head = wanted[..size]
    if is_lost(head, parts[0].last_items(size), before.last_items(size)) {
      var restored = parts[0].split_off(parts[0].size - size)
      restored += parts[1]
      parts[1] = restored
      break
    }
  }

  for size in reverse 1..wanted.size + 1 {
    tail = wanted.last_items(size)
    if is_lost(tail, parts[2].first_items(size), after.first_items(size)) {
      parts[1] += copy parts[2][..size]
      parts[2].remove_range(0, size)
      break
    }
  }
}

fn is_lost(words: [Token], expected: [Token], shown: [Token]) -> Bool {
  keys = words.map(tokens.wording_key)
  expected.map(tokens.wording_key) == keys and shown.map(tokens.wording_key) != keys
}

// Says whether an edit asks for the same text as a correction already does, however it's quoted.
pub fn TrackedText.repeats(self, change: Edit, number: Int) -> Bool {
  edited = @after_edit(change)
  corrected = @after_correction(number)

  // Somewhere else in a list of amounts, the same words are about another of them.
  is_same_place = @spans().any(span => span.mark.number == number and span.overlaps(change))
  has_same_amounts = tokens.prices(edited) == tokens.prices(corrected)
    and tokens.figures_in(edited) == tokens.figures_in(corrected)
  change.comparison.equates_all(edited, corrected) and (is_same_place or has_same_amounts)
}

// Says whether an edit asks for the same prices as a correction, and takes no other one's place.
// `parts` are the same edit, price by price.
pub fn TrackedText.repeats_in_any_order(self, change: Edit, parts: [Edit], number: Int) -> Bool {
  wanted = @spans()
    .filter(span => span.mark.duty is :active and @is_moved(span, number, parts))
    .flat_map(span => span.mark.wanted)
  tokens.has_amounts(parts.flat_map(part => @widen(part).wanted), wanted.map(price => price.text))
    and tokens.are_same_amounts(@after_edit(change), @after_correction(number))
    and @spans().all(span => span.mark.number == number or not span.overlaps_any(parts))
}

// Moves a correction's marks to the places of `parts`.
pub fn TrackedText.move_marks(edit self, number: Int, parts: [Edit]) {
  spans = @spans()
  is_moved = spans.map(span => @is_moved(span, number, parts))
  var edits = parts.map(part => @widen(part))
  for index, span in reverse spans {
    if not is_moved[index] { continue }
    is_vacated = not span.overlaps_any(parts)
    if is_vacated { edits[0].other_errors += span.mark.other_errors }

    // What it superseded has to be found at the old place if it's withdrawn.
    if is_vacated and span.mark.earlier is not none {
      @pieces[2 * index + 1].mark = Mark {
        ..span.mark,
        wanted: span.mark.original,
        duty: :inherited,
      }
    } else {
      @pieces = without_mark(@pieces, 2 * index + 1, is_done: false)
    }
  }

  for each in edits { @add_mark(number, each) }
}

// A place that's right already, and that the parts leave alone, stays where it is.
fn TrackedText.is_moved(self, span: Span, number: Int, parts: [Edit]) -> Bool {
  is_wrong = span.mark.duty is :active and @text()[span.start..span.end] != span.mark.wanted
  span.mark.number == number and (span.overlaps_any(parts) or is_wrong)
}

fn Span.overlaps_any(self, changes: [Edit]) -> Bool { changes.any(change => @overlaps(change)) }

fn TrackedText.after_edit(self, change: Edit) -> List<Token> {
  text = @text()
  text[..change.start] + change.wanted + text[change.end..]
}

fn TrackedText.after_correction(self, number: Int) -> List<Token> {
  @pieces.flat_map(piece => match piece.active_mark() {
    some(mark) if mark.number == number => mark.wanted
    else => piece.shown
  })
}
