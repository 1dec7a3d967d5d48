// What only an old leaflet needs of a tracked text.
part of tracking

import ../marks { Duty }
import ./rereading

// The first layout, in which every mark had the fields of both subjects.
type TrackedTextV1 { layer: Layer, pieces: List<PieceV1>, replaced: List<List<PieceV1>> = [] }

pub TrackedTextV1 is Bytes

data PieceV1 { shown: List<Token>, expected: List<Token>, mark: MarkV1? = none }

data MarkV1 {
  number: Int,
  wanted: List<Token>,
  accepted: List<Token>? = none,
  original: List<Token>,
  other_errors: List<List<Token>> = [],
  comparison: Comparison,
  was_applied: Bool = false,
  site: Site? = none,
  is_stray: Bool = false,
  duty: Duty = :active,
  earlier: Size? = none,
  holds_change: Bool = false,
  has_figures: Bool = false,
  began_as_agreed: Bool = false,
  in_full: List<Token>? = none,
}

fn TrackedTextV1.upgraded(take self) -> TrackedText {
  var replaced = List<List<Piece>>()
  for saved in take @replaced { replaced.push(upgraded_pieces(saved, @layer)) }
  TrackedText { layer: @layer, pieces: upgraded_pieces(take @pieces, @layer), replaced }
}

fn upgraded_pieces(take saved: List<PieceV1>, layer: Layer) -> List<Piece> {
  var upgraded = List<Piece>()
  upgraded.reserve(saved.size)
  for piece in take saved {
    PieceV1 { shown, expected, mark } = take piece
    upgraded.push(match take mark {
      some(found) => Piece { shown, expected, mark: found.upgraded(layer) }
      none => Piece { shown, expected }
    })
  }

  upgraded
}

// Only the layer says which subject it has, since the first version compared some wording exactly.
fn MarkV1.upgraded(take self, layer: Layer) -> Mark {
  subject: Subject = if layer is :wording {
    :wording(Wording {
      accepted: take @accepted,
      in_full: take @in_full,
      predates_figures: not @has_figures,
    })
  } else {
    :amounts(Amounts { site: @site, is_stray: @is_stray, began_as_agreed: @began_as_agreed })
  }

  Mark {
    number: @number,
    wanted: take @wanted,
    original: take @original,
    other_errors: take @other_errors,
    comparison: @comparison,
    was_applied: @was_applied,
    duty: @duty,
    earlier: @earlier,
    holds_change: @holds_change,
    subject,
  }
}

// These show the same text as before, in today's tokens.
pub fn upgrade_pieces(edit tracked: TrackedText, take reread: List<Piece>) {
  tracked.pieces = reread
}

// Learns what its marks have superseded from a replay that has the same active ones. Correction n
// there is `numbers[n - 1]` here.
pub fn TrackedText.upgrade_superseded(edit self, past: TrackedText, numbers: [Int]) {
  @replaced = past.replaced
  for edit pieces in @replaced {
    for edit piece in pieces {
      if edit piece.mark is some(mark) {
        mark = Mark { ..rereading.mark_before_figures(mark), number: numbers[mark.number - 1] }
      }
    }
  }

  replayed = past.spans().filter(span => span.mark.duty is :active)
  for index, span in @spans() {
    if edit @pieces[span.piece].mark is some(mark) { mark.earlier = replayed[index].mark.earlier }
  }
}

// Makes lookouts of a closed correction's marks.
pub fn TrackedText.watch_old_wording(edit self, number: Int) {
  for edit piece in @pieces {
    if not piece.belongs_to(number) { continue }
    if piece.is_excused() { piece.expected = piece.as_read() }
    piece.mark = piece.resumed().mark
  }
}
