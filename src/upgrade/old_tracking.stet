// What only an old leaflet needs of a tracked text.
part of tracking

import ./rereading

pub fn TrackedText.with_upgraded_pieces(take self, take pieces: List<Piece>) -> TrackedText {
  TrackedText { ..self, pieces }
}

// Learns what its marks have superseded from a replay that has the same active ones. Correction n
// there is `numbers[n - 1]` here.
pub fn TrackedText.upgrade_superseded(edit self, past: TrackedText, numbers: [Int]) {
  @replaced = past.replaced
  for edit pieces in @replaced {
    for edit piece in pieces {
      if edit piece.mark is some(mark) {
        mark = Mark { ..rereading.mark_before_figures(mark), number: numbers[mark.number - 1] }
      }
    }
  }

  replayed = past.spans().filter(span => span.mark.duty is :active)
  for index, span in @spans() {
    if edit @pieces[span.piece].mark is some(mark) { mark.earlier = replayed[index].mark.earlier }
  }
}

// Makes lookouts of a closed correction's marks.
pub fn TrackedText.watch_old_wording(edit self, number: Int) {
  for edit piece in @pieces {
    if not piece.belongs_to(number) { continue }
    if piece.is_excused() { piece.expected = piece.as_read() }
    piece.mark = piece.resumed().mark
  }
}
