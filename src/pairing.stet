// Works out what a change of amounts in the reviewer's edition asks of each edition.
//
// A translation may name the amounts in another order, and some of them may be wrong, or corrected
// already. So each of our amounts is first paired with one of theirs, and the change follows those
// pairs. Each list of amounts is paired by itself.
import ./editions { Edition }
import ./edits { Edit, Span }
import ./layers { Layer }
import ./tokens { Comparison, Token }
import ./tracking { TrackedText }

// An amount in one edition. Before any unrequested change, it had the value in `agreed`.
data Amount { shown: Token, agreed: Token, correction: Int? }

// One of our amounts, before and after the change. It has no `now` if it's added, and no `wanted`
// if it's deleted.
data Slot { now: Amount?, wanted: Token?, is_requested: Bool }

// A range of their amounts, with what ours were and what both should become.
data Place { start: Size, end: Size, ours: List<Token>, wanted: List<Token> }

// The position of their amount for each slot, if it has one.
type Pairs { positions: List<Size?>, is_taken: List<Bool> }

fn Pairs.new(slots: Size, amounts: Size) -> Pairs {
  Pairs { positions: List<Size?>.filled(slots, none), is_taken: List.filled(amounts, false) }
}

// Pairs a slot that has no amount yet with the first free one in start..end that `fits`.
fn Pairs.try_in(edit self, index: Size, start: Int, end: Int, fits: fn(Size) -> Bool) {
  if @positions[index] is not none { return }
  for at in start..min(end, @is_taken.size) {
    if not @is_taken[at] and fits(at) {
      @positions[index] = at
      @is_taken[at] = true
      return
    }
  }
}

fn Pairs.try_beside_neighbor(edit self, index: Size) {
  at = @after_neighbor(index)
  @try_in(index, at, at + 1, _ => true)
}

// Returns the position after their amount for the last paired slot before this one.
fn Pairs.after_neighbor(self, index: Size) -> Size {
  if @positions[..index].last_where(at => at is not none) is some(some(at)) { at + 1 } else { 0 }
}

// Returns the edits for the edition that the reviewer quoted, in order.
pub fn own_edits(layer: Layer, change: Edit, edition: Edition) -> List<Edit> {
  ours = edition.tracked(layer)
  slots = slots_of(change, amounts_of(ours, is_laid_out_as_agreed(edition, layer)))
  count = ours.text().size
  var pairs = Pairs(slots.size, count)
  for index, slot in slots {
    if slot.now is not none { pairs.try_in(index, 0, count, _ => true) }
  }

  edits_for(slots, pairs, ours)
}

// Returns the edits for another edition, in order.
pub fn carry_over(layer: Layer, change: Edit, quoted: Edition, other: Edition) -> List<Edit> {
  ours = quoted.tracked(layer)
  theirs = other.tracked(layer)
  wanted = if change.may_reorder {
    by_rank(ours.text()[change.start..change.end], change.wanted)
  } else {
    change.wanted
  }

  slots =
    slots_of(Edit { ..change, wanted }, amounts_of(ours, is_laid_out_as_agreed(quoted, layer)))

  // Amounts that have moved alike are read alike, though a request has changed our words among
  // them.
  is_alike = theirs.agreed() == ours.agreed() and theirs.text() == ours.text()
  amounts = amounts_of(theirs, is_laid_out_as_agreed(if is_alike { quoted } else { other }, layer))
  var pairs = pair(slots, amounts, best_clues(slots, amounts))

  // What's left has nothing in common, so it goes by its neighbors, and then by its order.
  for index, slot in slots {
    if slot.now is not none { pairs.try_beside_neighbor(index) }
  }

  for index, slot in slots {
    if slot.now is not none { pairs.try_in(index, 0, amounts.size, _ => true) }
  }

  for index in 0..slots.size { pairs.try_beside_neighbor(index) }
  spans = ours.spans()
  taken = spans.filter(span => span.overlaps(change)).map(span => span.mark.number)
  apart = spans.filter(span => not taken.has(span.mark.number))
  follows = apart.filter(span => span.end <= change.start).map(span => span.mark.number)
  precedes = apart.filter(span => span.end > change.start).map(span => span.mark.number)
  edits_for(slots, pairs, theirs).map(each => Edit { ..each, follows, precedes })
}

fn amounts_of(tracked: TrackedText, is_as_agreed: Bool) -> List<Amount> {
  tracked.pieces.flat_map(piece => {
    mark = piece.active_mark()
    agreed = mark?.wanted else piece.expected
    known = if is_as_agreed and agreed.size == piece.shown.size { agreed } else { piece.shown }
    List.filled_by(known.size, at => {
      Amount { shown: piece.shown[at], agreed: known[at], correction: mark?.number }
    })
  })
}

// What was agreed says nothing about the order once the sentence has been rebuilt.
fn is_laid_out_as_agreed(edition: Edition, layer: Layer) -> Bool {
  Comparison.loose.equates_all(
    sentence_of(edition.wording().agreed(), layer),
    sentence_of(edition.wording().text(), layer),
  )
}

// Returns the stretch that holds a layer's amounts. Any others are words there, since a weight may
// be all that tells two prices apart, or a price two weights.
fn sentence_of(text: [Token], layer: Layer) -> List<Token> {
  layer.among(text, 0, text.count(token => layer.has_amount(token))).map(token => {
    is_own = layer.has_amount(token)
      or (token.figure is some(figure) and layer == :figures(figure.measure))
    if is_own { copy token } else { Token { ..token, price: none, figure: none } }
  })
}

// Where words move, positions don't say which amount becomes which. The lowest is then taken to
// stay the lowest, and so on. Returns the new amounts in the order of the old ones.
fn by_rank(from: [Token], to: [Token]) -> List<Token> {
  require from.size == to.size

  ascending = to.sorted_by(amount => magnitude(amount))
  positions = List.filled_by(from.size, at => at)
  var wanted = copy to
  for rank, at in positions.sorted_by(at => (magnitude(from[at]), magnitude(to[at]))) {
    wanted[at] = ascending[rank]
  }

  wanted
}

// An amount with more digits before its point is larger.
fn magnitude(amount: Token) -> (Int, Text) {
  number = amount.figure?.value else amount.text
  (number.cut('.').0.size, number)
}

fn slots_of(change: Edit, amounts: [Amount]) -> List<Slot> {
  changed = amounts[change.start..change.end]
  kept_slots(amounts[..change.start])
    + List.filled_by(max(changed.size, change.wanted.size), at => {
      Slot { now: changed.get(at), wanted: change.wanted.get(at), is_requested: true }
    })
    + kept_slots(amounts[change.end..])
}

fn kept_slots(amounts: [Amount]) -> List<Slot> {
  amounts.map(amount => Slot { now: amount, wanted: amount.shown, is_requested: false })
}

// A reason to think that one of their amounts is the same one as ours.
type Clue = agreed | shown | wanted | shown_or_wanted

fn Clue.links(self, slot: Slot, amount: Amount) -> Bool {
  match self {
    :agreed => slot.now?.agreed == amount.agreed and slot.now?.correction == amount.correction
    :shown => slot.now?.shown == amount.shown
    :wanted => slot.wanted == amount.shown
    :shown_or_wanted => slot.now?.shown == amount.shown or slot.wanted == amount.shown
  }
}

// Returns the clues to go by, with the most reliable first.
fn best_clues(slots: [Slot], theirs: [Amount]) -> List<Clue> {
  now_count = slots.count(slot => slot.now is not none)
  wanted_count = slots.count(slot => slot.wanted is not none)
  shown = fit(slots, theirs, :shown)
  wanted = fit(slots, theirs, :wanted)
  is_ahead = wanted.distance(wanted_count, theirs.size) < shown.distance(now_count, theirs.size)
  present = if is_ahead { Clue.wanted } else { Clue.shown }
  had_agreed = fit(slots, theirs, :agreed).paired == min(now_count, theirs.size)
  if had_agreed and not is_exchanged_already(slots, theirs) {
    [:agreed, present, :shown_or_wanted]
  } else {
    [present, :agreed, :shown_or_wanted]
  }
}

// How many amounts one clue pairs, and how many of those have another position.
data Fit { paired: Int, moved: Int }

fn fit(slots: [Slot], theirs: [Amount], clue: Clue) -> Fit {
  var paired = 0, moved = 0
  for index, position in pair(slots, theirs, [clue]).positions {
    if position is none { continue }
    paired += 1
    if position != index { moved += 1 }
  }

  Fit { paired, moved }
}

// Two lists are closer if fewer of their amounts are left over, and then if fewer have moved.
fn Fit.distance(self, our_count: Int, their_count: Int) -> (Int, Int) {
  (our_count + their_count - 2 * @paired, @moved)
}

// If ours were the wrong way round from the start, an edition that has them as requested is more
// likely to be right than to be both reordered and wrong.
fn is_exchanged_already(slots: [Slot], theirs: [Amount]) -> Bool {
  ours = slots.filter_map(slot => slot.now)
  wanted = slots.filter_map(slot => slot.wanted)
  ours.all(amount => amount.shown == amount.agreed)
    and tokens.are_same_amounts(ours.map(amount => amount.shown), wanted)
    and theirs.map(amount => amount.shown) == wanted
}

// Pairs the amounts that any clue links, taking the strongest links first. Amounts that no clue
// tells apart are taken to be in the same order.
fn pair(slots: [Slot], theirs: [Amount], clues: [Clue]) -> Pairs {
  var pairs = Pairs(slots.size, theirs.size)
  for needed in reverse 1..1 << clues.size {
    if slots.size == theirs.size {
      for index, slot in slots {
        pairs.try_in(index, index, index + 1, at => strength(slot, theirs[at], clues) == needed)
      }
    }

    for index, slot in slots {
      pairs.try_in(index, 0, theirs.size, at => strength(slot, theirs[at], clues) == needed)
    }
  }

  pairs
}

// Each clue outweighs all of the later ones.
fn strength(slot: Slot, amount: Amount, clues: [Clue]) -> Int {
  var total = 0
  for clue in clues {
    total = 2 * total + if clue.links(slot, amount) { 1 } else { 0 }
  }

  total
}

fn edits_for(slots: [Slot], pairs: Pairs, tracked: TrackedText) -> List<Edit> {
  var places = List<Place>()
  for index, slot in slots {
    if not slot.is_requested { continue }
    start = pairs.positions[index] else pairs.after_neighbor(index)
    places.push(Place {
      start,
      end: if pairs.positions[index] is none { start } else { start + 1 },
      ours: if slot.now is some(amount) { [amount.shown] } else { [] },
      wanted: if slot.wanted is some(amount) { [amount] } else { [] },
    })
  }

  text = tracked.text()
  spans = tracked.spans()
  is_resized = slots.any(slot => slot.now is none or slot.wanted is none)
  var joined = List<Place>()
  for place in places.sorted_by(place => (place.start, place.end)) {
    if edit joined.last() is some(last) and last.is_joined_to(place, spans, is_resized) {
      last.ours += text[last.end..place.start] + place.ours
      last.wanted += text[last.end..place.start] + place.wanted
      last.end = place.end
    } else {
      joined.push(place)
    }
  }

  joined.map(place => place.to_edit())
}

// Each amount is followed by itself, unless amounts come or go, which they may do anywhere among
// the row's, or an earlier correction follows the two together.
fn Place.is_joined_to(self, next: Place, spans: [Span], is_resized: Bool) -> Bool {
  (@end == next.start and (is_resized or not (@is_one_amount() and next.is_one_amount())))
    or spans.any(span => span.overlaps(@to_edit()) and span.overlaps(next.to_edit()))
}

fn Place.is_one_amount(self) -> Bool { @end - @start == 1 and @wanted.size == 1 }

fn Place.to_edit(self) -> Edit {
  Edit { start: @start, end: @end, wanted: @wanted, comparison: :exact, other_errors: [@ours] }
}
