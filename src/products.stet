// A product box, with its three language editions.
import ./editions { Appearance, Edition, Language }
import ./tokens

// One round's boxes, by their name and language.
pub type Proof = Map<(Text, Language), Appearance>

pub data Product { de: Edition = Edition(), fr: Edition = Edition(), it: Edition = Edition() }

pub fn Product.edition(self, language: Language) -> edit Edition {
  match language {
    :de => @de
    :fr => @fr
    :it => @it
  }
}

pub spec fn follows_approval_rule(
  name: Text,
  before: Product,
  after: Product,
  proof: Proof,
) -> Bool {
  editions.follows_approval_rule(before.de, after.de, proof.get((name, :de)))
    and editions.follows_approval_rule(before.fr, after.fr, proof.get((name, :fr)))
    and editions.follows_approval_rule(before.it, after.it, proof.get((name, :it)))
}

pub spec fn shows(name: Text, product: Product, proof: Proof) -> Bool {
  every language: Language {
    product.edition(language).appearance == proof.get((name, language))
  }
}

pub spec fn keeps_history(before: Product, after: Product) -> Bool {
  every language: Language {
    before.edition(language).versions.is_prefix_of(after.edition(language).versions)
  }
}

pub spec fn is_recorded(product: Product, latest: Int) -> Bool {
  every language: Language { editions.is_recorded(product.edition(language), latest) }
}

pub spec fn keeps_last_approved(before: Product, after: Product) -> Bool {
  every language: Language {
    editions.last_approved(after.edition(language))
      == editions.last_approved(before.edition(language))
  }
}

pub spec fn was_never_approved(product: Product) -> Bool {
  every language: Language { editions.last_approved(product.edition(language)) is none }
}

pub spec fn has_no_approval(product: Product) -> Bool {
  every language: Language { product.edition(language).approval is not :given }
}

// Returns the corrections for which a lookout now shows an error.
pub fn Product.take_proof(edit self, name: Text, round: Int, proof: Proof) -> List<Int> {
  claim follows_approval_rule(name, old self, self, proof)
  claim keeps_history(old self, self)
  claim shows(name, self, proof)
  claim if is_recorded(old self, round - 1) {
    is_recorded(self, round) and keeps_last_approved(old self, self)
  }

  @de.take_proof(round, proof.get((name, :de)))
  @fr.take_proof(round, proof.get((name, :fr)))
  @it.take_proof(round, proof.get((name, :it)))
  @activate_relapses()
}

// Returns the corrections for which a lookout shows an error, and follows them in full again.
pub fn Product.activate_relapses(edit self) -> List<Int> {
  numbers = @de.relapses() + @fr.relapses() + @it.relapses()
  @de.activate(numbers)
  @fr.activate(numbers)
  @it.activate(numbers)
  numbers
}

// Editions differ if one lacks the box or has other prices, whether or not anyone asked for that.
pub fn Product.editions_differ(self) -> Bool {
  claim result or (offer_the_same(@de, @fr) and offer_the_same(@de, @it))

  not (agree(@de, @fr) and agree(@de, @it))
}

// Says whether both lack the box, or both have it with each amount equally often.
spec fn offer_the_same(a: Edition, b: Edition) -> Bool {
  (a.appearance is none) == (b.appearance is none)
    and (a.appearance is none
      or is_permutation(
        a.prices().pieces.flat_map(piece => piece.shown).map(price => price.text),
        b.prices().pieces.flat_map(piece => piece.shown).map(price => price.text),
      ))
}

fn agree(a: Edition, b: Edition) -> Bool {
  if a.appearance is none or b.appearance is none { return a.appearance == b.appearance }
  tokens.are_same_amounts(a.prices().text(), b.prices().text())
}

// An edition that lacks the box has no say in this.
pub fn Product.figures_differ(self) -> Bool {
  claim result or every one: Language, other: Language {
    have_the_same_figures(@edition(one), @edition(other))
  }

  not (figures_agree(@de, @fr) and figures_agree(@de, @it) and figures_agree(@fr, @it))
}

spec fn have_the_same_figures(a: Edition, b: Edition) -> Bool {
  a.appearance is none
    or b.appearance is none
    or is_permutation(
      a.figures().map(figure => figure.text),
      b.figures().map(figure => figure.text),
    )
}

fn figures_agree(a: Edition, b: Edition) -> Bool {
  a.appearance is none or b.appearance is none or tokens.are_same_amounts(a.figures(), b.figures())
}

// Says whether every edition that has had the box is approved.
pub fn Product.is_approved(self) -> Bool {
  Language.all.all(
    language => @edition(language).page is none or @edition(language).approval is :given
  )
}

// Says whether it came after the first round, and is gone again without ever having been approved.
pub fn Product.has_come_and_gone(self) -> Bool {
  Language.all.all(language => {
    edition = @edition(language)
    edition.appearance is none
      and edition.approval is :not_yet
      and edition.versions.all(version => version.round > 1)
  })
}
