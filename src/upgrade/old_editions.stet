// What only an old leaflet needs of an edition.
part of editions

import ../figures { Measure }
import ../tracking { upgrade_pieces }
import ./rereading

// The first layout, to which the figures were added beside the prices.
type EditionV1 {
  appearance: Appearance? = none,
  page: Page? = none,
  versions: List<Version> = [],
  approval: Approval = :not_yet,
  is_new: Bool = false,
  wording: TrackedText = TrackedText(:wording, []),
  prices: TrackedText = TrackedText(:prices, []),
  measures: [TrackedText; 4] = no_figures(),
}

pub EditionV1 is Bytes

fn no_figures() -> [TrackedText; 4] {
  var measures = [TrackedText(:wording, []); 4]
  for at, measure in Measure.all { measures[at] = TrackedText(:figures(measure), []) }
  measures
}

fn EditionV1.upgraded(take self) -> Edition {
  var edition = Edition {
    appearance: @appearance.take(),
    page: @page,
    versions: replace(edit @versions, []),
    approval: @approval,
    is_new: @is_new,
  }

  swap(edit edition.layers[Layer.wording.index()], edit @wording)
  swap(edit edition.layers[Layer.prices.index()], edit @prices)
  for at, edit listed in @measures { swap(edit edition.layers[first_figures + at], edit listed) }
  edition
}

// Recognizes the prices and the figures in a text that an earlier version of this program saved.
pub fn Edition.upgrade_amounts(edit self, has_figures: Bool) {
  words = Layer.wording.index()
  upgrade_pieces(edit @layers[words], rereading.resplit(@wording()))
  is_misread = rereading.is_misread(@wording())
  if is_misread {
    saved_count = if has_figures { @layers.size } else { first_figures }
    for at in first_amounts..saved_count {
      upgrade_pieces(edit @layers[at], rereading.reread_amounts(@layers[at], @wording()))
    }

    upgrade_pieces(edit @layers[words], rereading.reread_wording(@wording()))
    @note_sites()
  }

  if is_misread or not has_figures {
    upgrade_pieces(edit @layers[words], rereading.with_figures(@wording()))
  }

  if has_figures { return }
  agreed = rereading.with_closed_corrections(@wording())
  shown = @wording().text()
  for edit listed in @layers[first_figures..] {
    listed.follow(listed.layer.of(agreed))
    listed.settle()
    listed.follow(listed.layer.of(shown))
  }
}

pub fn Edition.upgrade_superseded(edit self, past: Edition, numbers: [Int]) {
  for layer in [Layer.wording, :prices] {
    @layers[layer.index()].upgrade_superseded(past.tracked(layer), numbers)
  }
}

// The corrections that an earlier version of this program filed as wording, and that are about a
// figure which this one is to change.
pub fn Edition.old_wording_under(self, number: Int) -> List<Int> {
  parts = @figure_parts(piece => piece.is_place_of(number) and piece.reading() != :requested)
  @wording()
    .spans()
    .filter(span => {
      span.mark.predates_figures() and parts.any((position, token) => {
        span.start <= position < span.end and not token.is_space()
      })
    })
    .map(span => span.mark.number)
}

pub fn Edition.watch_old_wording(edit self, number: Int) {
  @layers[Layer.wording.index()].watch_old_wording(number)
}
