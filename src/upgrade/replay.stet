// Finds out what the corrections of an old leaflet had superseded, which the first version of this
// program didn't save.
import ../corrections { Correction, Kind }
import ../editions { Appearance, Language }
import ../layers { Layer }
import ../leaflets { Leaflet }
import ../products { Product, Proof }
import ../requests { Request }

// Goes through one box's rounds and corrections again. The result numbers them from 1. Returns
// none if they go another way.
pub fn of_box(name: Str, product: Product, corrections: [Correction], rounds: Size) -> Product? {
  var past = Leaflet()
  for round in 1..=rounds {
    replay_round(edit past, proof_in(name, product, round), corrections, round) catch _ {
      return none
    }
  }

  replayed = try past.products.get(name)
  if past.corrections.map(outline) != corrections.map(outline) { return none }
  numbers = corrections.map(correction => correction.number)
  is_alike = Language.all.all(language => [Layer.wording, :prices].all(layer => {
    ours = product.edition(language).tracked(layer).spans()
    theirs =
      replayed.edition(language).tracked(layer).spans().filter(span => span.mark.duty is :active)
    ours.map(span => span.mark.number) == theirs.map(span => numbers[span.mark.number - 1])
  }))

  if is_alike { replayed } else { none }
}

fn outline(correction: Correction) -> (Request, Kind, Bool) {
  (correction.request, correction.kind, correction.status is :superseded)
}

fn replay_round(edit past: Leaflet, proof: Proof, corrections: [Correction], round: Int) {
  _ = past.add_round(proof)
  for at, correction in corrections {
    for step in correction.history.filter(step => step.round == round) {
      match step.status {
        // A row's second correction comes with its first.
        :pending if past.corrections.size <= at => past.refile_old_request(correction.request)
        :accepted if past.correction(at + 1).is_open() => past.accept(at + 1)
        :withdrawn => past.withdraw(at + 1)
        else => {}
      }
    }
  }
}

fn proof_in(name: Str, product: Product, round: Int) -> Proof {
  var proof = Proof()
  for language in Language.all {
    // A round needs a box in each language, and no real one is without a name.
    proof[("", language)] = Appearance { text: "", page: 1 }
    version = product.edition(language).versions.last_where(version => version.round <= round)
    if version?.appearance is some(shown) { proof[(name, language)] = shown }
  }

  proof
}
