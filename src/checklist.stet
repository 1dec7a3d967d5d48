// The checklist for each page.
import ./changes { Change }
import ./corrections { Correction }
import ./display { amounts, demand, quoted }
import ./editions { Edition, Language, Page }
import ./figures
import ./leaflets { Leaflet }
import ./products { Product }
import ./refusals { Refusal }
import ./tokens { Token }

data Item { is_done: Bool, text: Text }

// Says whether an edition is approved, and no correction is open for it.
spec fn is_cleared(leaflet: Leaflet, name: Text, product: Product, language: Language) -> Bool {
  product.edition(language).approval is :given and every correction in leaflet.corrections {
    not corrections.holds_up(correction, name, language)
  }
}

spec fn is_cleared_on(leaflet: Leaflet, name: Text, page: Page) -> Bool {
  leaflet.products.get(name) is some(product) and every language: Language {
    product.edition(language).page != page or is_cleared(leaflet, name, product, language)
  }
}

spec fn is_ready(leaflet: Leaflet, page: Page) -> Bool {
  every name, _ in leaflet.products {
    leaflet.is_dropped(name) or is_cleared_on(leaflet, name, page)
  }
}

pub fn lines(leaflet: Leaflet, only_page: Page?) -> List<Text> {
  // "Ready to print" means that nothing on the page, or in the leaflet, is open or unapproved.
  claim before heading(page, open) { open != 0 or is_ready(leaflet, page) }
  claim if succeeds and result.last() == "Leaflet: ready to print" and only_page is none {
    every page: Page { is_ready(leaflet, page) }
  }

  names = names_by_page(leaflet)
  var pages = names.keys().sorted()
  if only_page is some(page) {
    if not names.has(page) { fail Refusal { message: "there's no page {page}" } }
    pages = [page]
  }

  by_box = leaflet.corrections.group_by(correction => correction.request.box)
  var printed: List<Text> = ["Checklist after round {leaflet.round}"], total_open = 0
  for at, page in pages {
    invariant total_open >= 0
    invariant total_open > 0 or every done in pages[..at] { is_ready(leaflet, done) }

    (page_lines, open) = box_lines(leaflet, by_box, names[page], page)
    printed += ["", heading(page, open)]
    printed += page_lines
    total_open += open
  }

  if only_page is none { printed += ["", "Leaflet: {verdict(total_open)}"] }
  printed
}

// Returns the lines for these boxes of a page, and how many of their items are left to do.
fn box_lines(
  leaflet: Leaflet,
  by_box: Map<Text, List<Correction>>,
  names: [Text],
  page: Page,
) -> (List<Text>, Int) {
  proved require every correction in leaflet.corrections {
    by_box.get(correction.request.box) is some(group) and group.has(correction)
  }

  claim if succeeds { result.1 >= 0 }
  claim if succeeds and result.1 == 0 {
    every name in names { is_cleared_on(leaflet, name, page) }
  }

  var printed = List<Text>(), open = 0
  for name in names {
    listed = items(leaflet.product(name), by_box.get(name) else [], page)
    printed.push("  {name}")
    printed += listed.map(item => "    [{if item.is_done { "x" } else { " " }}] {item.text}")
    open += listed.count(item => not item.is_done)
  }

  (printed, open)
}

fn heading(page: Page, open: Int) -> Text {
  claim result.ends_with("ready to print") == (open == 0)

  "Page {page}: {verdict(open)}"
}

fn verdict(open: Int) -> Text {
  if open == 0 { "ready to print" } else { "{open} to do" }
}

// A box is on several pages if its editions are.
fn names_by_page(leaflet: Leaflet) -> Map<Page, List<Text>> {
  claim every name, product in leaflet.products {
    leaflet.is_dropped(name) or is_listed(result, name, product)
  }

  dropped = leaflet.dropped()
  var names = Map<Page, List<Text>>()
  for name, product in leaflet.products {
    invariant every known, other in leaflet.products {
      _rest.has(known) or dropped.has(known) or is_listed(names, known, other)
    }

    if dropped.has(name) { continue }
    list_on(edit names, name, product.de.page)
    list_on(edit names, name, product.fr.page)
    list_on(edit names, name, product.it.page)
  }

  names
}

spec fn is_listed(names: Map<Page, List<Text>>, name: Text, product: Product) -> Bool {
  every language: Language {
    if product.edition(language).page is some(page) { names.has(page) and names[page].has(name) }
  }
}

fn list_on(edit names: Map<Page, List<Text>>, name: Str, page: Page?) {
  edit listed = names.get_or_insert(page else return, [])
  if listed.last() != name { listed.push(name) }
}

fn items(product: Product, corrections: [Correction], page: Page) -> List<Item> {
  claim if result.all(item => item.is_done) {
    every language: Language {
      if product.edition(language).page == page {
        product.edition(language).approval is :given and every correction in corrections {
          not correction.is_open()
            or (correction.kind is :wording and correction.request.language != language)
        }
      }
    }
  }

  languages = Language.all.filter(language => product.edition(language).page == page)
  corrections
      .filter(correction => correction.languages().any(language => languages.has(language)))
      .map(correction => correction_item(correction, product))
    + languages.flat_map(language => {
      changes.unrequested(product.edition(language)).map(change => change_item(language, change))
    })
    + difference_items(product)
    + approval_items(product, languages)
}

fn correction_item(correction: Correction, product: Product) -> Item {
  claim result.is_done == not correction.is_open()

  status = correction.status
  detail = match correction.kind {
    :wording if status is :different => " ({wording_found(correction, product)})"
    :price(_, _) | :figure(_, _) if status is :different | :partial | :undone =>
      " ({amounts_found(correction, product)})"
    else => ""
  }

  needs_look = correction.has_equal_amounts and status.stage is not :ended
  warning = if needs_look { "; equal {correction.kind.noun()}s, check by eye" } else { "" }
  Item {
    is_done: not correction.is_open(),
    text: "#{correction.number} {demand(correction)}: {status.label}{detail}{warning}",
  }
}

fn amounts_found(correction: Correction, product: Product) -> Text {
  for_each_edition(product, edition => {
    pieces = correction.places_in(edition) else return "no box"
    var shown = pieces.flat_map(piece => piece.shown)
    var wanted = pieces.flat_map(piece => piece.mark?.wanted else [])
    if correction.kind is :figure(_, _) {
      parts = edition.figure_parts(piece => piece.is_place_of(correction.number))
      shown = tokens.figures_in(parts.values())
      wanted = figures.arranged(wanted, like: shown)
    }

    found = amounts(tokens.texts_in(shown))

    // The right amounts in the wrong places would otherwise look as if nothing were amiss.
    is_misplaced = shown != wanted and tokens.are_same_amounts(shown, wanted)
    if shown == wanted and pieces.any(piece => piece.mark?.is_stray() == true) {
      "{found} elsewhere"
    } else if is_misplaced {
      "{found} instead of {amounts(tokens.texts_in(wanted))}"
    } else {
      found
    }
  })
}

fn for_each_edition(product: Product, describe: fn(Edition) -> Text) -> Text {
  Language.all.map(language => "{language.label} {describe(product.edition(language))}").join(", ")
}

fn wording_found(correction: Correction, product: Product) -> Text {
  edition = product.edition(correction.request.language)
  text = edition.text() else return "the box is gone"
  "it reads {quoted(text)}"
}

fn change_item(language: Language, change: Change) -> Item {
  what = match change {
    :added => "the box was added"
    :removed => "the box was removed"
    :wording(from, to) => "{from.map(part => quoted(part)).join(" + ")} → {quoted(to)}"
    :prices(from, to) => "prices {amounts(from)} → {amounts(to)}"
    :figures(from, to) => "figures {amounts(from)} → {amounts(to)}"
  }

  Item { is_done: false, text: "{language.label}, not requested: {what}" }
}

// A difference can only be approved on purpose, and it's done once every edition has been.
fn difference_items(product: Product) -> List<Item> {
  var texts = List<Text>()
  if product.editions_differ() {
    texts.push("the editions differ ({side_by_side(product, edition => edition.prices().text())})")
  }

  if product.figures_differ() {
    texts.push("the figures differ ({side_by_side(product, edition => edition.figures())})")
  }

  texts.map(text => Item { is_done: product.is_approved(), text })
}

fn side_by_side(product: Product, listed: fn(Edition) -> List<Token>) -> Text {
  for_each_edition(product, edition => {
    if edition.appearance is none { return "no box" }
    amounts(tokens.texts_in(listed(edition)))
  })
}

// Editions whose approval stands the same way share a line.
fn approval_items(product: Product, languages: [Language]) -> List<Item> {
  claim if result.all(item => item.is_done) {
    every language in languages { product.edition(language).approval is :given }
  }

  var items = List<Item>()
  groups = languages.group_by(language => {
    edition = product.edition(language)
    (edition.approval, edition.appearance is none)
  })

  for (approval, is_removed), group in groups {
    labels = group.map(language => language.label).join(", ")
    items.push(Item {
      is_done: approval is :given,
      text: match approval {
        :not_yet => "{labels}: to be approved"
        :given if is_removed => "{labels}: removed, with approval"
        :given => "{labels}: approved"
        :lost(round) => "{labels}: to be approved again, since the text changed in round {round}"
      },
    })
  }

  items
}
