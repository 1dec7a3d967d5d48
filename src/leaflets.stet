// All that's remembered about a leaflet, and the changes that commands make to it.
import bytes { Bytes }
import ./editions { Appearance, Edition, Language, Page }
import ./products { Product }
import ./refusals { Refusal }

// One round's boxes, by their name and language.
pub type Proof = Map<(Text, Language), Appearance>

pub type Leaflet {
  pub readonly round: Size,  // The latest round, counting from 1.
  pub readonly products: Map<Text, Product>,
}

pub Leaflet is Bytes { is_saved = true }

pub fn Leaflet.new() -> Leaflet { Leaflet { round: 0, products: Map() } }

pub fn Leaflet.product(self, name: Str) -> read Product {
  @products.get(name) else fail Refusal { message: "there's no box {name}" }
}

// Returns false for a proof that has nothing new, so that a repeated command adds no round.
pub fn Leaflet.add_round(edit self, proof: Proof) -> Bool {
  for language in Language.all {
    if not proof.any((key, _) => key.1 == language) {
      fail Refusal {
        message: "the proof has no {language.label} boxes, and a round needs all three languages",
      }
    }
  }

  if proof == @latest_proof() { return false }
  @round += 1
  for (name, _), _ in proof { _ = @products.get_or_insert(name, Product {}) }
  for name, edit product in @products {
    for language in Language.all {
      product.edition(language).take_proof(@round, proof.get((name, language)))
    }
  }

  true
}

fn Leaflet.latest_proof(self) -> Proof {
  var proof = Proof()
  for name, product in @products {
    for language in Language.all {
      if product.edition(language).appearance is some(shown) { proof[(name, language)] = shown }
    }
  }

  proof
}

// Which editions to approve. Each part that's given narrows the choice.
pub data Selection { names: List<Text> = [], page: Page? = none, language: Language? = none }

// Approves all of the selected editions or none, and returns how many there are.
pub fn Leaflet.approve(edit self, selection: Selection) -> Int {
  var chosen = List<(Text, Language)>()
  names = if selection.names.is_empty() { @products.keys() } else { Set.of(selection.names).keys() }
  for name in names {
    product = @product(name)
    languages = Language.all.filter(language => selection.has(language, product.edition(language)))
    if languages.is_empty() and not selection.names.is_empty() {
      fail Refusal { message: "box {name} isn't on that page or in that language" }
    }

    for language in languages { chosen.push((name, language)) }
  }

  if chosen.is_empty() { fail Refusal { message: "there are no boxes on that page" } }
  for (name, language) in chosen { @products[name].edition(language).approve() }
  chosen.size
}

fn Selection.has(self, language: Language, edition: Edition) -> Bool {
  edition.page is some(page) and (@page else page) == page and (@language else language) == language
}
