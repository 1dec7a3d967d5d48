// Cuts pieces apart and joins them, as marks come and go. Together they always show the same text.
import ./alignment { Pattern, Readings }
import ./allowances { Allowance }
import ./edits { Edit }
import ./layers { Layer }
import ./marks { Mark }
import ./patterns { pattern_of }
import ./pieces { Piece, unmarked }
import ./tokens { Token }

// Joins a marked piece with its two neighbors.
pub fn without_mark(pieces: [Piece], at: Size, is_done: Bool) -> List<Piece> {
  claim result.flat_map(piece => piece.shown) == pieces.flat_map(piece => piece.shown)

  Piece { shown, expected, .. } = pieces[at]
  spliced(pieces, at, [Piece { shown, expected: if is_done { shown } else { expected } }])
}

// Puts `parts` in place of a marked piece. The first and the last of them join its neighbors.
pub fn spliced(pieces: [Piece], at: Size, parts: [Piece]) -> List<Piece> {
  proved require parts.flat_map(part => part.shown) == pieces[at].shown
  claim result.flat_map(piece => piece.shown) == pieces.flat_map(piece => piece.shown)

  joined(joined(pieces[..at], parts), pieces[at + 1..])
}

// Makes one piece of the two unmarked ones where the lists meet.
fn joined(before: [Piece], after: [Piece]) -> List<Piece> {
  claim result.flat_map(piece => piece.shown)
    == before.flat_map(piece => piece.shown) + after.flat_map(piece => piece.shown)

  last = before[before.size - 1]
  seam = Piece { shown: last.shown + after[0].shown, expected: last.expected + after[0].expected }
  before[..before.size - 1] + [seam] + after[1..]
}

// Gives each of these parts its share of what a piece shows, and of what it's expected to say.
pub fn divided(piece: Piece, parts: [Piece], shown: [List<Token>], layer: Layer) -> List<Piece> {
  require parts.size == shown.size
  claim result.flat_map(part => part.shown) == shown.flat_map(part => part)

  var pieces = List.filled_by(parts.size, at => Piece { ..parts[at], shown: shown[at] })
  for at, expected in cut_along(piece.expected, pieces, layer) { pieces[at].expected = expected }
  pieces
}

pub fn cut_along(text: [Token], pieces: [Piece], layer: Layer) -> List<List<Token>> {
  claim result.size == pieces.size and result.flat_map(part => part) == text

  sizes: List<Size> = pieces.map(piece => piece.shown.size)
  if text == pieces.flat_map(piece => piece.shown)
      or (layer is not :wording and sizes.sum() == text.size) {
    return alignment.cut_in_place(text, sizes)
  }

  alignment.cut(text, pieces.map(piece => pattern_of(piece, layer)))
}

// Finds one of a mark's readings among other words, and returns the piece in three parts.
pub fn narrowed(piece: Piece, layer: Layer) -> List<Piece>? {
  claim if result is some(parts) { parts.flat_map(part => part.shown) == piece.shown }

  mark = try piece.mark
  if narrowed_to(piece, mark.readings(), layer) is some(parts) { return parts }

  // "Aepfel 1 kg" is more like "Äpfel 1 kg" than like "Aepfel", but only for the added amount.
  words = tokens.trim_to_words(mark.wanted)
  if words.is_empty() or Piece { ..piece, shown: words }.reading() != :different { return none }
  narrowed_to(piece, [copy words] + mark.readings()[1..], layer)
}

fn narrowed_to(piece: Piece, known: [List<Token>], layer: Layer) -> List<Piece>? {
  claim if result is some(parts) { parts.flat_map(part => part.shown) == piece.shown }

  mark = try piece.mark
  readings = try Readings.of(known.filter(reading => not reading.is_empty()))
  beside = pattern_of(unmarked([]), layer)
  within = Pattern {
    readings,
    role: :modest,
    comparison: mark.comparison,
    sees_figures: not mark.predates_figures(),
  }

  shown = alignment.cut(piece.shown, [beside, within, beside])
  parts = divided(piece, [unmarked([]), piece, unmarked([])], shown, layer)
  if shown[1].is_empty() or parts[1].reading() == :different { none } else { parts }
}

// Splits an unmarked piece in three. What it was expected to say is shared out among them. That
// may still have the amounts in `deleted`.
pub fn split(
  piece: Piece,
  mark: Mark,
  change: Edit,
  layer: Layer,
  deleted: Allowance,
) -> List<Piece> {
  before = copy piece.shown[..change.start]
  original = copy piece.shown[change.start..change.end]
  after = copy piece.shown[change.end..]
  var expected = if layer is not :wording and piece.expected.size == piece.shown.size {
    alignment.cut_in_place(piece.expected, [before.size, original.size, after.size])
  } else {
    gone = deleted.without(amount => piece.shown.any(token => token.amount() == amount))
    plain = Pattern {
      readings: [before],
      role: :plain,
      comparison: layer.comparison(),
      allowed: if gone.is_empty() { [] } else { [gone.returning()] },
    }

    alignment.cut(piece.expected, [
      plain,
      Pattern { ..plain, readings: [original, change.wanted], role: :modest },
      Pattern { ..plain, readings: [after] },
    ])
  }

  if layer is :wording {
    var fused = expected.map(tokens.fused)
    take_restored(
      edit fused,
      tokens.fused(before),
      tokens.fused(change.wanted),
      tokens.fused(after),
    )
    expected = alignment.cut_like(piece.expected, fused)
  }

  [
    Piece { shown: before, expected: expected[0] },
    Piece { shown: original, expected: expected[1], mark },
    Piece { shown: after, expected: expected[2] },
  ]
}

// Gives the middle of three expected parts the words that its neighbors have lost and that its
// correction puts back. The neighbors would otherwise take them from it once they're there.
fn take_restored(edit parts: List<List<Token>>, before: [Token], wanted: [Token], after: [Token]) {
  for size in reverse 1..wanted.size + 1 {
    head = wanted[..size]
    if is_lost(head, parts[0].last_items(size), before.last_items(size)) {
      var restored = parts[0].split_off(parts[0].size - size)
      restored += parts[1]
      parts[1] = restored
      break
    }
  }

  for size in reverse 1..wanted.size + 1 {
    tail = wanted.last_items(size)
    if is_lost(tail, parts[2].first_items(size), after.first_items(size)) {
      parts[1] += copy parts[2][..size]
      parts[2].remove_range(0, size)
      break
    }
  }
}

fn is_lost(words: [Token], expected: [Token], shown: [Token]) -> Bool {
  keys = words.map(tokens.wording_key)
  expected.map(tokens.wording_key) == keys and shown.map(tokens.wording_key) != keys
}
