// Has a leaflet that an earlier version of this program saved follow today's rules. Nothing in this
// folder has any effect on a leaflet that this version began.
part of leaflets

import ./replay
import ./rereading { as_before_figures }

pub fn Leaflet.upgrade_if_old(edit self) {
  if not @has_whole_francs { @upgrade_boxes() }
  @is_up_to_date = true
  @has_figures = true
  @has_whole_francs = true
}

fn Leaflet.upgrade_boxes(edit self) {
  hiding_prices = @corrections
    .filter(correction => {
      edition = @products[correction.request.box].edition(correction.request.language)
      rereading.changes_price(edition.wording, correction.number)
    })
    .map(correction => correction.number)

  by_box = @corrections.group_by(correction => correction.request.box)
  for name, edit product in @products {
    upgrade_amounts(edit product, @has_figures)
    if not @is_up_to_date {
      upgrade_superseded(edit product, name, by_box.get(name) else [], @round)
    }
  }

  for number in hiding_prices {
    edit correction = @corrections[number - 1]
    correction.upgrade_to_price(@products[correction.request.box], @round)
  }
}

fn upgrade_amounts(edit product: Product, has_figures: Bool) {
  for language in Language.all { product.edition(language).upgrade_amounts(has_figures) }
}

fn upgrade_superseded(edit product: Product, name: Str, filed: [Correction], rounds: Size) {
  if not filed.any(correction => correction.status is :superseded) { return }
  past = replay.of_box(name, product, filed, rounds) else return
  numbers = filed.map(correction => correction.number)
  for language in Language.all {
    product.edition(language).upgrade_superseded(past.edition(language), numbers)
  }
}

// Files a row as the versions without figures did, which took a change of those for wording.
pub fn Leaflet.refile_old_request(edit self, request: Request) {
  if @earlier_filings(request, anew: true) is not none { return }
  text = @quoted_text(request)
  (corrected, end) = request.applied_to(text)
  demands = request.demands_for(as_before_figures(text), as_before_figures(corrected), end)
  _ = @file_demands(request, demands)
}

// Has those versions' corrections of wording give way to `heir`, if it changes their figures.
fn Leaflet.supersede_old_wording(edit self, box: Str, heir: Int) {
  for language in Language.all {
    for number in @products[box].edition(language).old_wording_under(heir) {
      @corrections[number - 1].supersede_old_wording(edit @products[box], @round)
    }
  }
}
