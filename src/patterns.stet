// How a piece is looked for in another version of its text.
import ./alignment { Pattern, Readings, Role }
import ./allowances { Allowance }
import ./layers { Layer }
import ./marks { Mark }
import ./pieces { Piece }
import ./tokens { Token }

// Any piece may lose the amounts in `deleted`. One that comes back isn't left over from a mark, so
// only an unmarked piece may gain it.
pub fn pattern_allowing(piece: Piece, layer: Layer, deleted: Allowance) -> Pattern {
  var pattern = pattern_of(piece, layer)
  if deleted.is_empty() { return pattern }
  pattern.allowed.push(deleted)
  if piece.mark is none { pattern.allowed.push(deleted.returning()) }
  pattern
}

pub fn pattern_of(piece: Piece, layer: Layer) -> Pattern {
  mark = piece.mark else {
    // What stood beside a correction already isn't left over from it, though nobody agreed to it.
    var readings: Readings = if piece.shown == piece.expected {
      [piece.shown]
    } else {
      [piece.shown, piece.expected]
    }

    if with_lost_space(piece) is some(spaced) { readings.push(spaced) }
    return Pattern { readings, role: :plain, comparison: layer.comparison() }
  }

  role = role_of(mark, layer)
  var readings = mark.readings()

  // If the old amount stands beside the new one, nothing says that the new one has taken its place.
  if role is :modest { readings.push(readings.remove(0)) }
  if piece.is_lookout() and not readings.has(piece.shown) { readings.push(piece.shown) }
  Pattern { readings, role, comparison: mark.comparison, sees_figures: not mark.predates_figures() }
}

// Returns what an unmarked piece shows, with the space that it's expected to begin with.
fn with_lost_space(piece: Piece) -> List<Token>? {
  space = try piece.expected.first()
  is_lost = space.is_space() and not (try piece.shown.first()).is_space()
  if is_lost { piece.expected[..1] + piece.shown } else { none }
}

// A word beside a correction may be left over from it, but an amount beside an amount is another
// one.
fn role_of(mark: Mark, layer: Layer) -> Role {
  is_replacing = not mark.is_resized() or mark.is_lacked()
  if layer is not :wording and is_replacing { :modest } else { :greedy }
}
