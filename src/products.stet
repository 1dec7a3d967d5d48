// A product box, with its three language editions.
import ./editions { Edition, Language }

pub data Product { de: Edition = Edition(), fr: Edition = Edition(), it: Edition = Edition() }

pub fn Product.edition(self, language: Language) -> edit Edition {
  match language {
    :de => @de
    :fr => @fr
    :it => @it
  }
}
