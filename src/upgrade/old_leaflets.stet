// Has a leaflet that an earlier version of this program saved follow today's rules. Nothing in this
// folder has any effect on a leaflet that this version began.
part of leaflets

import ./replay
import ./rereading { as_before_figures }

// The versions of this program, by what they didn't recognize yet.
table Release         | has_figures: Bool | keeps_superseded: Bool {
  before_centimes     | false             | false  // It took "95 Rp." for wording.
  before_figures      | false             | true   // It took "1 kg" for wording.
  before_whole_francs | true              | true   // It took "45.– kg" for wording.
  current             | true              | true
}

// The first layout, to which each release added a flag.
type LeafletV1 {
  round: Size,
  products: Map<Text, Product>,
  corrections: List<Correction>,
  filed: Map<Request, List<Int>>,
  has_centimes: Bool = false,
  has_figures: Bool = false,
  has_whole_francs: Bool = false,
}
  claim every at, correction in @corrections { correction.number == at + 1 }

pub LeafletV1 is Bytes { has_centimes as "is_up_to_date" }

fn LeafletV1.upgraded(take self) -> Leaflet {
  saved_by: Release = match (@has_centimes, @has_figures, @has_whole_francs) {
    (_, _, true) => :current
    (_, true, false) => :before_whole_francs
    (true, false, false) => :before_figures
    (false, false, false) => :before_centimes
  }

  Leaflet {
    round: @round,
    products: take @products,
    corrections: take @corrections,
    filed: take @filed,
    saved_by,
  }
}

pub fn Leaflet.upgrade_if_old(edit self) {
  if @saved_by is not :current { @upgrade_boxes() }
  @saved_by = :current
}

fn Leaflet.upgrade_boxes(edit self) {
  hiding_prices = @corrections
    .filter(correction => {
      edition = @products[correction.request.box].edition(correction.request.language)
      rereading.changes_price(edition.wording(), correction.number)
    })
    .map(correction => correction.number)

  by_box = @corrections.group_by(correction => correction.request.box)
  for name, edit product in @products {
    upgrade_amounts(edit product, @saved_by.has_figures)
    if not @saved_by.keeps_superseded {
      upgrade_superseded(edit product, name, by_box.get(name) else [], @round)
    }
  }

  for number in hiding_prices {
    edit correction = @corrections[number - 1]
    correction.upgrade_to_price(@products[correction.request.box], @round)
  }
}

fn upgrade_amounts(edit product: Product, has_figures: Bool) {
  for language in Language.all { product.edition(language).upgrade_amounts(has_figures) }
}

fn upgrade_superseded(edit product: Product, name: Str, filed: [Correction], rounds: Size) {
  if not filed.any(correction => correction.status is :superseded) { return }
  past = replay.of_box(name, product, filed, rounds) else return
  numbers = filed.map(correction => correction.number)
  for language in Language.all {
    product.edition(language).upgrade_superseded(past.edition(language), numbers)
  }
}

// Files a row as the versions without figures did, which took a change of those for wording.
pub fn Leaflet.refile_old_request(edit self, request: Request) {
  if @earlier_filings(request, anew: true) is not none { return }
  text = @quoted_text(request)
  (corrected, end) = request.applied_to(text)
  demands = request.demands_for(as_before_figures(text), as_before_figures(corrected), end)
  _ = @file_demands(request, demands)
}

// Has those versions' corrections of wording give way to `heir`, if it changes their figures.
fn Leaflet.supersede_old_wording(edit self, box: Str, heir: Int) {
  for language in Language.all {
    for number in @products[box].edition(language).old_wording_under(heir) {
      @corrections[number - 1].supersede_old_wording(edit @products[box], @round)
    }
  }
}
