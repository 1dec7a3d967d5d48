// What only an old leaflet needs of an edition.
part of editions

import ./rereading

// Recognizes the prices and the figures in a text that an earlier version of this program saved.
pub fn Edition.upgrade_amounts(edit self, has_figures: Bool) {
  @wording = @wording.with_upgraded_pieces(rereading.resplit(@wording))
  is_misread = rereading.is_misread(@wording)
  if is_misread {
    @prices = @prices.with_upgraded_pieces(rereading.reread_amounts(@prices, @wording))
    if has_figures {
      for edit tracked in @measures {
        tracked = tracked.with_upgraded_pieces(rereading.reread_amounts(tracked, @wording))
      }
    }

    @wording = @wording.with_upgraded_pieces(rereading.reread_wording(@wording))
    @note_sites()
  }

  if is_misread or not has_figures {
    @wording = @wording.with_upgraded_pieces(rereading.with_figures(@wording))
  }

  if has_figures { return }
  agreed = rereading.with_closed_corrections(@wording)
  shown = @wording.text()
  for edit tracked in @measures {
    tracked.follow(tracked.layer.of(agreed))
    tracked.settle()
    tracked.follow(tracked.layer.of(shown))
  }
}

pub fn Edition.upgrade_superseded(edit self, past: Edition, numbers: [Int]) {
  @wording.upgrade_superseded(past.wording, numbers)
  @prices.upgrade_superseded(past.prices, numbers)
}

// The corrections that an earlier version of this program filed as wording, and that are about a
// figure which this one is to change.
pub fn Edition.old_wording_under(self, number: Int) -> List<Int> {
  parts = @figure_parts(piece => piece.is_place_of(number) and piece.reading() != :requested)
  @wording.spans()
    .filter(span => {
      span.mark.predates_figures() and parts.any((position, token) => {
        span.start <= position < span.end and not token.is_space()
      })
    })
    .map(span => span.mark.number)
}

pub fn Edition.watch_old_wording(edit self, number: Int) { @wording.watch_old_wording(number) }
