import ./changes
import ./corrections { Status }
import ./editions { Appearance }
import ./tokens

fn proof_of(texts: [Text?], page: Page = 1) -> Proof {
  var proof = Proof()
  for language in Language.all {
    proof[("other", language)] = Appearance { text: "", page }
    if texts[Int(language)] is some(text) { proof[("box", language)] = Appearance { text, page } }
  }

  proof
}

fn Leaflet.edition(self, language: Language) -> read Edition { @products["box"].edition(language) }

// The model is a box with five slots side by side. Each holds one of three values that no other
// slot can hold, so the model knows where everything is without comparing any texts.
table Slot | values: Str          | is_price: Bool {
  brand    | "Bio Demeter Extra"  | false
  fruit    | "Äpfel Aepfel Apfel" | false
  price    | "4.95 3.95 14.95"    | true
  former   | "5.95 6.50 7.–"      | true
  color    | "rot gelb grün"      | false
}

type Value = Int where 0 <= it <= 2

fn Slot.text(self, value: Value) -> Text { @values.split(' ').list()[value] }

type Step =
  | ask(Language, Slot, Value)
  | set(Language, Slot, Value)  // The designer edits the next proof.
  | apply_all
  | send(Page)
  | approve(Language)
  | withdraw(Slot)

data Asked {
  slot: Slot,
  languages: List<Language>,
  wanted: Value,
  originals: List<Value>,     // For each language.
  errors: List<List<Value>>,  // What was wrong there before, or in the reviewer's edition.
  seen: List<Language> = [],  // Where it has been shown.
  status: Status = :pending,
}

data Model {
  draft: [[Value; 5]; 3] = [[0; 5]; 3],
  shown: [[Value; 5]; 3] = [[0; 5]; 3],
  agreed: [[Value; 5]; 3] = [[0; 5]; 3],
  is_approved: [Bool; 3] = [false; 3],
  asked: List<Asked> = [],
}

fn Model.texts(self) -> List<Text?> {
  @shown.map(values => some(Slot.all.map(slot => slot.text(values[Int(slot)])).join(" ")))
}

fn Asked.watches(self, language: Language, slot: Slot) -> Bool {
  @status is not :withdrawn | :superseded and @slot == slot and @languages.has(language)
}

fn Asked.is_open(self) -> Bool {
  @status is :pending | :missed | :different | :partial | :undone
}

fn Model.ask(edit self, language: Language, slot: Slot, wanted: Value) {
  originals = @shown.map(values => values[Int(slot)])
  var errors = List.filled_by(3, _ => copy originals[Int(language)..Int(language) + 1])
  languages: List<Language> = if slot.is_price { [:de, :fr, :it] } else { [language] }
  for edit earlier in @asked {
    if not earlier.watches(language, slot) { continue }
    earlier.status = :superseded
    for at in languages.map(each => Int(each)) {
      errors[at] += earlier.errors[at] + [earlier.originals[at]]
      @agreed[at][Int(slot)] = earlier.wanted
    }
  }

  @asked.push(Asked { slot, languages, wanted, originals, errors })
}

fn Model.send(edit self) {
  for edit asked in @asked {
    if asked.status is :withdrawn | :superseded { continue }
    var showing = 0, unchanged = 0, is_undone = false
    for language in asked.languages {
      if @shown[Int(language)][Int(asked.slot)] == asked.wanted { asked.seen.push(language) }
      value = @draft[Int(language)][Int(asked.slot)]
      if value == asked.wanted {
        showing += 1
      } else if value == asked.originals[Int(language)] {
        unchanged += 1
        if asked.seen.has(language) { is_undone = true }
      } else if asked.errors[Int(language)].has(value) {
        is_undone = true
      }
    }

    all = asked.languages.size
    asked.status = if showing == all {
      :applied
    } else if is_undone {
      :undone
    } else if showing > 0 {
      :partial
    } else if unchanged == all {
      :missed
    } else {
      :different
    }
  }

  for at in 0..3 {
    if @shown[at] != @draft[at] { @is_approved[at] = false }
  }

  @shown = @draft
}

fn Model.has_unrequested(self, language: Language) -> Bool {
  Slot.all.any(slot => {
    @shown[Int(language)][Int(slot)] != @agreed[Int(language)][Int(slot)]
      and not @asked.any(asked => asked.watches(language, slot))
  })
}

// Each line about a change quotes an earlier proof and the latest one, and shows a difference.
fn expect_real_quotes(edition: Edition) {
  texts = edition.versions.filter_map(version => version.appearance?.text)
  latest = edition.text() else return
  for change in changes.unrequested(edition) {
    match change {
      :wording(from, to) => {
        expect from.all(quote => texts.any(text => text.contains(quote)))
        expect latest.contains(to) and from != [to]
      }
      :prices(from, to) => {
        expect from.all(amount => texts.any(text => amounts_in(text).has(amount)))
        expect to == amounts_in(latest) and from != to
      }
      :added | :removed => {}
    }
  }
}

fn amounts_in(text: Str) -> List<Text> { tokens.split(text).filter_map(token => token.price) }

fn take_step(edit leaflet: Leaflet, edit model: Model, step: Step) {
  match step {
    :ask(language, slot, wanted) => {
      now = model.shown[Int(language)][Int(slot)]
      is_taken = model.asked.any(asked => asked.watches(language, slot) and asked.is_open())
      request = Request {
        box: "box",
        language,
        quote: slot.text(now),
        replacement: slot.text(wanted),
      }

      filings = leaflet.file_request(request, anew: true) catch _ { [] }
      if now != wanted and not is_taken { model.ask(language, slot, wanted) }
      expect filings.count(filing => filing.is_new) <= 1
    }
    :set(language, slot, value) => model.draft[Int(language)][Int(slot)] = value
    :apply_all => for asked in model.asked.filter(asked => asked.is_open()) {
      for language in asked.languages { model.draft[Int(language)][Int(asked.slot)] = asked.wanted }
    }
    :send(page) => {
      model.send()
      _ = leaflet.add_round(proof_of(model.texts(), page))
    }
    :approve(language) => {
      _ = leaflet.approve(Selection { names: ["box"], language }, may_differ: true) catch _ { 0 }
      if model.asked.any(asked => asked.is_open() and asked.languages.has(language)) { return }
      model.is_approved[Int(language)] = true
      model.agreed[Int(language)] = model.shown[Int(language)]
    }
    :withdraw(slot) => {
      at = model.asked.find_where(asked => asked.slot == slot and asked.is_open()) else return
      model.asked[at].status = :withdrawn
      leaflet.withdraw(at + 1)
    }
  }
}

test "statuses, approvals and unrequested changes agree with a model" (steps: List<Step>) {
  var leaflet = Leaflet(), model = Model {}
  _ = leaflet.add_round(proof_of(model.texts()))
  for step in steps {
    take_step(edit leaflet, edit model, step)
    expect leaflet.corrections.map(correction => correction.status)
      == model.asked.map(asked => asked.status)
    for language in Language.all {
      edition = leaflet.edition(language)
      expect (edition.approval is :given) == model.is_approved[Int(language)]
      expect changes.unrequested(edition).is_empty() == not model.has_unrequested(language)
    }
  }
}

// The other tests use texts of so few words that they repeat, which makes places hard to tell
// apart.
table Word | text: Str {
  a        | "a "
  b        | "b "
  comma    | ", "
  line     | "\n"
  low      | "1.50 "
  high     | "2,– "
  currency | "Fr. "
  five     | "5 "
  liter    | "l "
}

fn spelled(words: [Word]) -> Text { words.map(word => word.text).join("") }

fn Leaflet.is_clean(self) -> Bool {
  Language.all.all(language => changes.unrequested(@edition(language)).is_empty())
}

test "any request is missed, applied and undone as its text comes and goes" (
  before: List<Word>,
  quote: List<Word>,
  replacement: List<Word>,
  after: List<Word>,
) {
  set_time_limit(120s)
  original: Text? = "<{spelled(before)}#{spelled(quote)}{spelled(after)}>"
  corrected: Text? = "<{spelled(before)}#{spelled(replacement)}{spelled(after)}>"
  if quote == replacement { return }
  var leaflet = Leaflet()
  _ = leaflet.add_round(proof_of([original, original, original]))
  for language in Language.all {
    _ = leaflet.file_request(Request {
      box: "box",
      language,
      quote: "#{spelled(quote)}",
      replacement: "#{spelled(replacement)}",
    })
  }

  for (text, status) in [
    (original, Status.missed),
    (corrected, Status.applied),
    (original, Status.undone),
  ] {
    _ = leaflet.add_round(proof_of([text, text, text]))
    expect leaflet.corrections.all(correction => correction.status == status)
    expect leaflet.is_clean()
  }
}

type Event =
  | proof(List<Word>?, List<Word>?, List<Word>?)
  | request(Language, start: u8, size: u8, List<Word>)
  | accept(u8)
  | withdraw(u8)
  | approve

fn Leaflet.undergo(edit self, event: Event) {
  match event {
    :proof(de, fr, it) => _ =
      @add_round(proof_of([de, fr, it].map(words => words.map(some_words => spelled(some_words)))))
    :request(language, start, size, words) => {
      text = @product("box").edition(language).wording.text()
      quote = tokens.join(text[Int(start) % (text.size + 1)..].first_items(size))
      _ = @file_request(
        Request { box: "box", language, quote, replacement: spelled(words) },
        anew: true,
      )
    }
    :accept(number) => @accept(number)
    :withdraw(number) => @withdraw(number)
    :approve => _ = @approve(Selection { page: 1 }, may_differ: true)
  }
}

test "a space that passes from a correction's place to its neighbor isn't a change" {
  var leaflet = Leaflet()
  leaflet.undergo(:proof([:b, :five], none, none))
  leaflet.undergo(:proof([:line], none, none))
  leaflet.undergo(:request(:de, start: 0, size: 1, []))
  leaflet.undergo(:proof([:five], none, none))
  expect changes.unrequested(leaflet.edition(:de)) == [:wording(from: ["b 5"], to: "5")]
}

test "whatever happens, a closed price correction is in every edition, and quotes are real" (
  first: List<Word>,
  events: List<Event>,
) {
  var leaflet = Leaflet()
  leaflet.undergo(:proof(first, first, first))
  for event in events {
    var next = copy leaflet
    next.undergo(event) catch _ { continue }
    leaflet = next
    for language in Language.all { expect_real_quotes(leaflet.edition(language)) }
    for correction in leaflet.corrections {
      expect correction.history.last()?.status == correction.status
      if correction.kind is :price(_, to) and correction.status.stage is :closed {
        for language in Language.all {
          text = leaflet.edition(language).text() else panic("the box has to be there")
          expect to.all(amount => tokens.split(text).any(token => token.price == amount))
        }
      }
    }
  }

  expect bytes.try_decode<Leaflet>(bytes.encode(leaflet)) == leaflet
}
