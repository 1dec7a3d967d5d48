// Works out which amounts may come into an edition's wording, or go from it, on request.
//
// Only the reviewer's edition has a correction of wording for that. The others just have a place in
// their list of amounts, which doesn't say where in the text an amount is to stand.
import ./alignment { Pattern }
import ./editions { Edition }
import ./pieces { Piece }
import ./tokens { Token }
import ./tracking { TrackedText }

pub type Direction = comes | goes

// Up to `count` of the amounts that begin at these positions may come or go. Those that come are in
// the latest text, and those that go are in the expected one.
pub data Allowance { direction: Direction, positions: Set<Size>, count: Int }

// Says whether any correction that's still watched has added or deleted an amount here.
pub fn may_exist(edition: Edition) -> Bool { edition.amount_lists().any(has_resized_place) }

fn has_resized_place(tracked: TrackedText) -> Bool {
  tracked.pieces.any(piece => sizes_at(piece) is not none)
}

pub fn of(edition: Edition, expected: [Token]) -> List<Allowance> {
  edition.amount_lists().flat_map(tracked => in_list(tracked, edition, expected))
}

fn in_list(tracked: TrackedText, edition: Edition, expected: [Token]) -> List<Allowance> {
  if not has_resized_place(tracked) { return [] }
  layer = tracked.layer
  parts = alignment.cut(layer.of(expected), tracked.pieces.map(pattern))
  was_at = layer.positions_in(expected)
  shown = tracked.text()
  proofs = edition.texts_since_approval().map(text => layer.of(tokens.split(text)))
  has_surplus =
    shown.size > tracked.pieces.sum(piece => sizes_at(piece)?.most else piece.expected.size)
  has_deleted = tracked.has_deleted_since(edition.approved_version())
  var found = List<Allowance>(), due = Set<Token>(), due_count = 0, end = 0
  for index, piece in tracked.pieces {
    had = parts[index].size
    end += had
    Sizes { fewest, most } = sizes_at(piece) else continue
    amounts = amounts_at(piece)

    // An amount that a proof has lacked may be put back anywhere, but only once. One whose value
    // has just changed leaves its place as full as it was.
    is_free = not has_surplus and (has_deleted or was_lacked(amounts + parts[index], proofs))
    lacked = if is_free { parts[index].count(amount => was_lacked([amount], proofs)) } else { 0 }
    positions = with_twins(was_at[end - had..end], expected)
    found.push(Allowance { direction: :goes, positions, count: max(had - fewest, lacked) })
    if most > had - lacked {
      due.extend(amounts)
      due_count += most - (had - lacked)
    }
  }

  // One that comes is known by its value alone, since it may stand on either side of the others.
  var positions = Set<Size>()
  for index, at in layer.positions_in(edition.wording().text()) {
    if due.has(shown[index]) { _ = positions.add(at) }
  }

  found.push(Allowance { direction: :comes, positions, count: due_count })
  found.filter(allowance => allowance.count > 0)
}

// Says whether a proof has had fewer of these amounts than the one before it.
fn was_lacked(amounts: [Token], proofs: [List<Token>]) -> Bool {
  not proofs.map(listed => listed.count(amount => amounts.has(amount))).is_sorted()
}

// Adds the equal amounts that no word parts from these, since a row can't tell them apart.
fn with_twins(positions: [Size], text: [Token]) -> Set<Size> {
  var twins = Set<Size>()
  for at in positions {
    if twins.has(at) { continue }
    start = text[..at].find_last_where(token => token.is_plain_word()) else 0
    end = text[at..].find_where(token => token.is_plain_word()).map(next => at + next)
      else text.size
    for other in start..end {
      if text[other].price == text[at].price and text[other].figure == text[at].figure {
        _ = twins.add(other)
      }
    }
  }

  twins
}

// The wording may be behind a list, since it knows nothing of superseded corrections of amounts, or
// ahead of it, where it has a correction of its own.
fn pattern(piece: Piece) -> Pattern {
  mark = piece.mark
    else return Pattern { readings: [piece.expected], role: :plain, comparison: :exact }
  Pattern { readings: [piece.expected] + mark.readings(), role: :greedy, comparison: :exact }
}

// How many amounts a place may have.
data Sizes { fewest: Int, most: Int }

// It may have as many as were requested, or as many as its correction's own line reports. Returns
// none unless that correction, or one that it superseded, adds or deletes some there.
fn sizes_at(piece: Piece) -> Sizes? {
  mark = try piece.mark
  known = mark.readings().map(reading => reading.size)
  (low, high) = (try known.min(), try known.max())
  if low == high { return none }
  wanted = mark.wanted.size
  reported = if piece.counts() { piece.shown.size.clamp(low, high) } else { wanted }

  // These came or went before anything was asked of the place.
  unasked = piece.expected.size - piece.expected.size.clamp(low, high)
  Sizes { fewest: min(wanted, reported) + unasked, most: max(wanted, reported) + unasked }
}

// A wrong amount may stand for the right one, but not beside it.
fn amounts_at(piece: Piece) -> List<Token> {
  readings = piece.mark?.readings() else []
  known = readings.flat_map(reading => reading)
  if readings.all(reading => reading.size < piece.shown.size) { known } else { known + piece.shown }
}
