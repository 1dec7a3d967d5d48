// Decides how many of a new list's amounts each piece gets, without looking for the likest ones.
//
// To go by likeness would be to find a corrected amount wherever it was put. So that's the last
// resort, for when nothing here accounts for the list.
import ./alignment { Pattern }
import ./pieces { Piece }
import ./tokens { Token }

// Returns none if only likeness can tell. A list whose every amount is accounted for comes first,
// since a count alone is also right when one amount too many makes up for one too few.
pub fn sizes_in(pieces: [Piece], listed: [Token]) -> List<Size>? {
  by_values(pieces, listed) else by_count(pieces, listed.size)
}

// The agreed list looks like the requested one if the last proof lost an amount that equals the one
// to be added. Nothing was added then, so that's ruled out first. A deleted amount is looked for
// last, since that takes a search, which a list that's just as requested has no need of.
fn by_values(pieces: [Piece], listed: [Token]) -> List<Size>? {
  without_additions(pieces, listed)
    else as_requested(pieces, listed)
    else with_deleted_back(pieces, listed)
}

// Amounts are only to be added, and the list has just the agreed ones.
fn without_additions(pieces: [Piece], listed: [Token]) -> List<Size>? {
  fits = pieces.any(piece => piece.is_resized())
    and pieces.all(piece => not piece.is_resized() or adds_to_agreed(piece))
    and listed == pieces.flat_map(piece => piece.expected)
  if fits { pieces.map(piece => piece.expected.size) } else { none }
}

fn adds_to_agreed(piece: Piece) -> Bool {
  piece.mark is some(mark)
    and mark.amounts()?.began_as_agreed == true
    and piece.expected == mark.original
    and mark.wanted.size > mark.original.size
}

// The list is the last one with every correction made.
fn as_requested(pieces: [Piece], listed: [Token]) -> List<Size>? {
  parts = pieces.map(piece => piece.active_mark()?.wanted else piece.shown)
  if parts.flat_map(part => part) == listed { parts.map(part => part.size) } else { none }
}

// An agreed amount that was to be deleted is back, and every other piece has a known reading.
fn with_deleted_back(pieces: [Piece], listed: [Token]) -> List<Size>? {
  if not pieces.any(deletes_from_agreed) { return none }
  patterns = pieces.map(piece => {
    Pattern {
      readings: (piece.mark?.readings() else []) + [piece.expected],
      role: :plain,
      comparison: :exact,
    }
  })

  parts = alignment.cut(listed, patterns)
  is_known = every at, part in parts { patterns[at].readings.has(part) }
  is_back = any at, piece in pieces { deletes_from_agreed(piece) and parts[at] == piece.expected }
  if is_known and is_back { parts.map(part => part.size) } else { none }
}

fn deletes_from_agreed(piece: Piece) -> Bool {
  piece.is_resized() and piece.mark is some(mark) and mark.wanted.size < piece.expected.size
}

// While a list has as many amounts as were requested, or else as many as it last had, each is taken
// to be in that place. The requested count comes first, since the last proof may have been garbled.
fn by_count(pieces: [Piece], count: Size) -> List<Size>? {
  // A count can't say that an amount has come or gone at the right place.
  if pieces.any(piece => piece.is_resized() and piece.mark?.wanted.size != piece.shown.size) {
    return none
  }

  requested: List<Size> =
    pieces.map(piece => piece.active_mark()?.wanted.size else piece.expected.size)
  if requested.sum() == count { return requested }
  shown: List<Size> = pieces.map(piece => piece.shown.size)
  if shown.sum() == count and pieces.all(is_steady) { shown } else { none }
}

// A place that shows something unknown may not have been found rightly, and one that gained or lost
// amounts may have gone back.
fn is_steady(piece: Piece) -> Bool {
  piece.is_lookout() or (piece.reading() != :different and not piece.is_resized())
}
