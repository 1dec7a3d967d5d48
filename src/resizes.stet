// Works out which amounts may come into an edition's wording, or go from it, on request.
//
// Only the reviewer's edition has a correction of wording for that. The others just have a place in
// their list of amounts, which doesn't say where in the text an amount is to stand.
import ./alignment { Pattern }
import ./allowances { Allowance }
import ./editions { Edition }
import ./pieces { Piece }
import ./tokens { Token }
import ./tracking { TrackedText }

// The allowance for following the wording. It's generous, with no limit and no positions, since the
// corrections that delete these amounts check that the right ones are gone.
pub fn deletions(edition: Edition) -> Allowance {
  Allowance { direction: :goes, amounts: edition.amount_lists().flat_map(deleted_from) }
}

// The amounts that corrections delete from this list, unless one adds them too or more are missing.
fn deleted_from(tracked: TrackedText) -> List<Text> {
  deleted = tracked.pieces.flat_map(deleted_at)
  if deleted.is_empty() { return [] }
  added = tracked.pieces
    .filter_map(piece => piece.mark)
    .filter(mark => mark.readings().any(reading => reading.size < mark.wanted.size))
    .flat_map(mark => mark.wanted)
  requested = tracked.pieces.flat_map(piece => piece.active_mark()?.wanted else piece.expected)
  shown = tracked.text()
  tokens.texts_in(deleted.filter(amount => {
    not added.has(amount) and count_of(amount, shown) >= count_of(amount, requested)
  }))
}

// The amounts that its mark deletes, each of which may have had other values before.
fn deleted_at(piece: Piece) -> List<Token> {
  mark = piece.mark else return []
  mark.readings().filter(reading => reading.size > mark.wanted.size).flat_map(reading => {
    reading.filter(amount => count_of(amount, reading) > count_of(amount, mark.wanted))
  })
}

fn count_of(amount: Token, listed: [Token]) -> Int { listed.count(each => each == amount) }

// Says whether any correction that's still watched has added or deleted an amount here.
pub fn has_any(edition: Edition) -> Bool { edition.amount_lists().any(has_resized_place) }

fn has_resized_place(tracked: TrackedText) -> Bool {
  tracked.pieces.any(piece => sizes_at(piece) is not none)
}

// The allowances for listing changes, from an expected text to the latest one. These are exact.
pub fn allowances_since(edition: Edition, expected: [Token]) -> List<Allowance> {
  edition.amount_lists().flat_map(tracked => in_list(tracked, edition, expected))
}

fn in_list(tracked: TrackedText, edition: Edition, expected: [Token]) -> List<Allowance> {
  if not has_resized_place(tracked) { return [] }
  layer = tracked.layer
  parts = alignment.cut(layer.of(expected), tracked.pieces.map(pattern))
  was_at = layer.positions_in(expected)
  proofs = edition.texts_since_approval().map(text => layer.of(tokens.split(text)))
  room = tracked.pieces.sum(piece => sizes_at(piece)?.most else piece.expected.size)
  has_surplus = tracked.pieces.sum(piece => piece.shown.size) > room
  has_deleted = tracked.has_deleted_since(edition.approved_version())
  var found = List<Allowance>(), due = Set<Text>(), due_count = 0, end = 0
  for index, piece in tracked.pieces {
    had = parts[index].size
    end += had
    Sizes { fewest, most } = sizes_at(piece) else continue
    amounts = amounts_at(piece)

    // An amount that a proof has lacked may be put back anywhere, but only once. One whose value
    // has just changed leaves its place as full as it was.
    is_free = not has_surplus and (has_deleted or was_lacked(amounts + parts[index], proofs))
    lacked = if is_free { parts[index].count(amount => was_lacked([amount], proofs)) } else { 0 }
    limit = max(had - fewest, lacked)
    if limit > 0 {
      positions = with_twins(was_at[end - had..end], expected)
      found.push(Allowance {
        direction: :goes,
        amounts: tokens.texts_in(parts[index]),
        limit,
        positions,
      })
    }

    if most > had - lacked {
      for amount in amounts { _ = due.add(amount.text) }
      due_count += most - (had - lacked)
    }
  }

  // One that comes is known by its value alone, since it may stand on either side of the others.
  if due_count > 0 {
    found.push(Allowance { direction: :comes, amounts: due.keys(), limit: due_count })
  }

  found
}

// Says whether a proof has had fewer of these amounts than the one before it.
fn was_lacked(amounts: [Token], proofs: [List<Token>]) -> Bool {
  not proofs.map(listed => listed.count(amount => amounts.has(amount))).is_sorted()
}

// Adds the equal amounts that no word parts from these, since a row can't tell them apart.
fn with_twins(positions: [Size], text: [Token]) -> Set<Size> {
  var twins = Set<Size>()
  for at in positions {
    if twins.has(at) { continue }
    start = text[..at].find_last_where(token => token.is_plain_word()) else 0
    end = text[at..].find_where(token => token.is_plain_word()).map(next => at + next)
      else text.size
    for other in start..end {
      if text[other].price == text[at].price and text[other].figure == text[at].figure {
        _ = twins.add(other)
      }
    }
  }

  twins
}

// The wording may be behind a list, since it knows nothing of superseded corrections of amounts, or
// ahead of it, where it has a correction of its own.
fn pattern(piece: Piece) -> Pattern {
  mark = piece.mark
    else return Pattern { readings: [piece.expected], role: :plain, comparison: :exact }
  Pattern { readings: [piece.expected] + mark.readings(), role: :greedy, comparison: :exact }
}

// How many amounts a place may have.
data Sizes { fewest: Int, most: Int }

// It may have as many as were requested, or as many as its correction's own line reports. Returns
// none unless that correction, or one that it superseded, adds or deletes some there.
fn sizes_at(piece: Piece) -> Sizes? {
  mark = try piece.mark
  known = mark.readings().map(reading => reading.size)
  (low, high) = (try known.min(), try known.max())
  if low == high { return none }
  wanted = mark.wanted.size
  reported = if piece.counts() { piece.shown.size.clamp(low, high) } else { wanted }

  // These came or went before anything was asked of the place.
  unasked = piece.expected.size - piece.expected.size.clamp(low, high)
  Sizes { fewest: min(wanted, reported) + unasked, most: max(wanted, reported) + unasked }
}

// A wrong amount may stand for the right one, but not beside it.
fn amounts_at(piece: Piece) -> List<Token> {
  readings = piece.mark?.readings() else []
  known = readings.flat_map(reading => reading)
  if readings.all(reading => reading.size < piece.shown.size) { known } else { known + piece.shown }
}

// Says whether a list only has amounts that were to be added at another place in it. Their
// corrections stay open, and so answer for them.
pub fn has_only_misplaced_additions(amounts: TrackedText) -> Bool {
  awaited = amounts.pieces.filter(awaits_addition).flat_map(piece => piece.mark?.wanted else [])
  if awaited.is_empty() { return false }
  others = amounts.pieces.filter(piece => not awaits_addition(piece))

  // Such an amount may have pushed the right one out of another correction's place.
  lists = [
    others.flat_map(piece => piece.as_expected()),
    others.flat_map(piece => piece.active_mark()?.wanted else piece.expected),
  ]

  lists.any(listed => {
    tokens.besides(amounts.text(), listed) is some(added)
      and tokens.has_amounts(awaited, tokens.texts_in(added))
  })
}

fn awaits_addition(piece: Piece) -> Bool {
  piece.active_mark() is some(mark)
    and mark.wanted.size > mark.original.size
    and piece.shown != mark.wanted
}
