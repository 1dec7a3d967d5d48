// A product box, with its three language editions.
import ./editions { Edition, Language }
import ./tokens

pub data Product { de: Edition = Edition(), fr: Edition = Edition(), it: Edition = Edition() }

pub fn Product.edition(self, language: Language) -> edit Edition {
  match language {
    :de => @de
    :fr => @fr
    :it => @it
  }
}

// Editions differ if one lacks the box or has other prices, whether or not anyone asked for that.
pub fn Product.editions_differ(self) -> Bool { not (agree(@de, @fr) and agree(@de, @it)) }

fn agree(a: Edition, b: Edition) -> Bool {
  if a.appearance is none or b.appearance is none { return a.appearance == b.appearance }
  tokens.are_same_prices(a.prices.text(), b.prices.text())
}

// Says whether every edition that has had the box is approved.
pub fn Product.is_approved(self) -> Bool {
  Language.all.all(
    language => @edition(language).page is none or @edition(language).approval is :given
  )
}
