import ./editions { Appearance }
import ./edits { Edit }
import ./tokens { Comparison }

// Judges the correction 4.95 → 3.95 in a box whose marks ask for `marked`.
fn status_after(shown: Str, marked: Str, comparison: Comparison) -> Status {
  var product = Product {}
  for language in Language.all {
    edit edition = product.edition(language)
    edition.take_proof(1, Appearance { text: "4.95", page: 1 })
    wanted = tokens.prices(tokens.split(marked))
    edition.add_mark(:prices, 1, Edit { start: 0, end: 1, wanted, comparison })
    edition.take_proof(2, Appearance { text: shown, page: 1 })
  }

  request = Request { box: "box", language: :de, quote: "4.95", replacement: "3.95" }
  var correction = Correction(1, request, :price(from: ["4.95"], to: ["3.95"]), 1)
  correction.judge(product, 2)
  correction.status
}

test "only the printed amount closes a price correction, whatever its marks ask for" {
  expect status_after("3,95", marked: "3.95", :exact) == :applied
  expect status_after("2.95", marked: "2.95", :exact) == :different
  expect status_after("2.95", marked: "3.95", :loose) == :different
}
