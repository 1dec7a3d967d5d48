// The checklist for each page.
import ./changes { Change }
import ./corrections { Correction }
import ./display { amounts, demand, quoted }
import ./editions { Edition, Language, Page }
import ./leaflets { Leaflet }
import ./products { Product }
import ./refusals { Refusal }
import ./tokens

data Item { is_done: Bool, text: Text }

pub fn lines(leaflet: Leaflet, only_page: Page?) -> List<Text> {
  var pages = names_by_page(leaflet).entry_list()
  if only_page is some(page) {
    pages.retain(entry => entry.key == page)
    if pages.is_empty() { fail Refusal { message: "there's no page {page}" } }
  }

  corrections = leaflet.corrections.group_by(correction => correction.request.box)
  var printed: List<Text> = ["Checklist after round {leaflet.round}"], total_open = 0
  for entry in pages.sorted_by(entry => entry.key) {
    var page_lines = List<Text>(), open = 0
    for name in entry.value {
      page_lines.push("  {name}")
      for item in items(leaflet.product(name), corrections.get(name) else [], entry.key) {
        page_lines.push("    [{if item.is_done { "x" } else { " " }}] {item.text}")
        if not item.is_done { open += 1 }
      }
    }

    printed += ["", "Page {entry.key}: {verdict(open)}"]
    printed += page_lines
    total_open += open
  }

  if only_page is none { printed += ["", "Leaflet: {verdict(total_open)}"] }
  printed
}

fn verdict(open: Int) -> Text {
  if open == 0 { "ready to print" } else { "{open} to do" }
}

// A box is on several pages if its editions are.
fn names_by_page(leaflet: Leaflet) -> Map<Page, List<Text>> {
  var names = Map<Page, List<Text>>()
  for name, product in leaflet.products {
    for page in Set.of(Language.all.filter_map(language => product.edition(language).page)) {
      names.get_or_insert(page, []).push(name)
    }
  }

  names
}

fn items(product: Product, corrections: [Correction], page: Page) -> List<Item> {
  languages = Language.all.filter(language => product.edition(language).page == page)
  corrections
      .filter(correction => correction.languages().any(language => languages.has(language)))
      .map(correction => correction_item(correction, product))
    + languages.flat_map(language => {
      changes.unrequested(product.edition(language)).map(change => change_item(language, change))
    })
    + difference_items(product)
    + approval_items(product, languages)
}

fn correction_item(correction: Correction, product: Product) -> Item {
  status = correction.status
  detail = match correction.kind {
    :wording if status is :different => " ({wording_found(correction, product)})"
    :price(_, _) if status is :different | :partial | :undone =>
      " ({prices_found(correction, product)})"
    else => ""
  }

  Item {
    is_done: not correction.is_open(),
    text: "#{correction.number} {demand(correction)}: {status.label}{detail}",
  }
}

fn prices_found(correction: Correction, product: Product) -> Text {
  for_each_edition(product, edition => {
    pieces = edition.pieces_of(:prices, correction.number) else return "no box"
    shown = pieces.flat_map(piece => piece.shown)
    wanted = pieces.flat_map(piece => piece.mark?.wanted else [])
    found = amounts(shown.map(price => price.text))

    // The right amounts in the wrong places would otherwise look as if nothing were amiss.
    is_misplaced = shown != wanted and tokens.are_same_prices(shown, wanted)
    if is_misplaced {
      "{found} instead of {amounts(wanted.map(price => price.text))}"
    } else {
      found
    }
  })
}

fn for_each_edition(product: Product, describe: fn(Edition) -> Text) -> Text {
  Language.all.map(language => "{language.label} {describe(product.edition(language))}").join(", ")
}

fn wording_found(correction: Correction, product: Product) -> Text {
  edition = product.edition(correction.request.language)
  text = edition.text() else return "the box is gone"
  "it reads {quoted(text)}"
}

fn change_item(language: Language, change: Change) -> Item {
  what = match change {
    :added => "the box was added"
    :removed => "the box was removed"
    :wording(from, to) => "{from.map(part => quoted(part)).join(" + ")} → {quoted(to)}"
    :prices(from, to) => "prices {amounts(from)} → {amounts(to)}"
  }

  Item { is_done: false, text: "{language.label}, not requested: {what}" }
}

// A difference can only be approved on purpose, and it's done once every edition has been.
fn difference_items(product: Product) -> List<Item> {
  if not product.editions_differ() { return [] }
  prices = for_each_edition(product, edition => {
    if edition.appearance is none { return "no box" }
    amounts(edition.prices.text().map(price => price.text))
  })

  [Item { is_done: product.is_approved(), text: "the editions differ ({prices})" }]
}

// Editions whose approval stands the same way share a line.
fn approval_items(product: Product, languages: [Language]) -> List<Item> {
  var items = List<Item>()
  groups = languages.group_by(language => {
    edition = product.edition(language)
    (edition.approval, edition.appearance is none)
  })

  for (approval, is_removed), group in groups {
    labels = group.map(language => language.label).join(", ")
    items.push(Item {
      is_done: approval is :given,
      text: match approval {
        :not_yet => "{labels}: to be approved"
        :given if is_removed => "{labels}: removed, with approval"
        :given => "{labels}: approved"
        :lost(round) => "{labels}: to be approved again, since the text changed in round {round}"
      },
    })
  }

  items
}
