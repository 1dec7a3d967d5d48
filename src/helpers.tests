// What the tests of a leaflet in memory share. They're all about one box, which is named "box".
import ./editions { Appearance, Language, Page }
import ./leaflets { Leaflet }
import ./products { Proof }
import ./requests { Request }

// There's a text for each language, or none if that edition lacks the box. A second box keeps the
// language in the proof.
pub fn proof_of(texts: [Text?], page: Page = 1) -> Proof {
  var proof = Proof()
  for language in Language.all {
    proof[("other", language)] = Appearance { text: "", page }
    if texts[Int(language)] is some(text) { proof[("box", language)] = Appearance { text, page } }
  }

  proof
}

// Adds a round that has just the box, with a text for each language.
pub fn send_texts(edit leaflet: Leaflet, texts: [Text]) {
  _ = leaflet.add_round(Map.of(Language.all, language => {
    (("box", language), Appearance { text: texts[Int(language)], page: 1 })
  }))
}

// How many of a row's corrections have to be new, and not repeat earlier ones.
pub type Novelty = all_new | some_new | may_repeat

// Returns a copy of the leaflet with a row filed, or none if that's refused or isn't new enough.
pub fn with_row(
  take leaflet: Leaflet,
  language: Language,
  quote: Str,
  replacement: Str,
  novelty: Novelty,
) -> Leaflet? {
  request = Request { box: "box", language, quote, replacement }
  filings = leaflet.file_request(request, anew: true) catch _ { return none }
  is_new_enough = match novelty {
    :all_new => filings.all(filing => filing.is_new)
    :some_new => filings.any(filing => filing.is_new)
    :may_repeat => true
  }

  if is_new_enough { leaflet } else { none }
}
