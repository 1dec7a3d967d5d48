import ./changes { Change }
import ./checklist
import ./corrections { Kind, Status }
import ./editions { Appearance }
import ./helpers { proof_of }
import ./tokens

const any_difference = Allowed { editions_differ: true, figures_differ: true }

fn Leaflet.edition(self, language: Language) -> read Edition { @products["box"].edition(language) }

// The model is a box with five slots. Each holds one of three values that no other slot can hold,
// so the model knows where everything is without comparing any texts. prices.tests has one in which
// they can.
table Slot | words: Str           | phrases: Str                            | is_price: Bool {
  brand    | "Bio/Demeter/Extra"  | "Bio/Prix Garantie/Fine Food Selection" | false
  fruit    | "Äpfel/Aepfel/Apfel" | "Golden Delicious/Gala/Pink Lady"       | false
  price    | "4.95/3.95/14.95"    | "4.95/3.95/14.95"                       | true
  former   | "5.95/6.50/7.–"      | "5.95/6.50/7.–"                         | true
  color    | "rot/gelb/grün"      | "sehr schön rot/gelb/hell grün"         | false
}

type Value = Int where 0 <= it <= 2

// Single words stand side by side. Phrases have words between them that never change, since nothing
// else would say where one ends.
type Style = words | phrases

fn Slot.text(self, style: Style, value: Value) -> Text {
  (if style is :words { @words } else { @phrases }).split('/').list()[value]
}

fn Slot.framed(self, style: Style, value: Value) -> Text {
  if style is :words { @text(style, value) } else { "vor{@name} {@text(style, value)} nach{@name}" }
}

type Step =
  | ask(Language, Slot, Value)
  | set(Language, Slot, Value)  // The designer edits the next proof.
  | apply_all
  | send(Page)
  | approve(Language)
  | withdraw(Slot)
  | restore(Language)  // The designer goes back to the text that was last approved.
  | reapprove

data Asked {
  slot: Slot,
  languages: List<Language>,
  wanted: Value,
  originals: List<Value>,     // For each language.
  errors: List<List<Value>>,  // What was wrong there before, or in the reviewer's edition.
  seen: List<Language> = [],  // Where it has been shown.
  status: Status = :pending,
  superseded: List<Size> = [],
  is_resumed: Bool = false,  // It's superseded, but watched again.
}

data Model {
  style: Style,
  draft: [[Value; 5]; 3] = [[0; 5]; 3],
  shown: [[Value; 5]; 3] = [[0; 5]; 3],
  agreed: [[Value; 5]; 3] = [[0; 5]; 3],
  is_approved: [Bool; 3] = [false; 3],
  last_approved: [[Value; 5]?; 3] = [none; 3],
  asked: List<Asked> = [],

  // A request was made about a phrase that had an unrequested change, which it may settle in part.
  unsettled: Set<(Language, Slot)> = Set(),
}

fn Model.texts(self) -> List<Text?> {
  @shown.map(values => some(Slot.all.map(slot => slot.framed(@style, values[Int(slot)])).join(" ")))
}

fn Asked.watches(self, language: Language, slot: Slot) -> Bool {
  @status is not :withdrawn | :superseded and @is_at(language, slot)
}

fn Asked.is_at(self, language: Language, slot: Slot) -> Bool {
  @slot == slot and @languages.has(language)
}

// A correction that's watched again is undone as soon as the latest proof has one of its errors.
fn Model.revive(edit self) {
  for edit asked in @asked {
    has_error = asked.languages.any(language => {
      at = Int(language)
      value = @shown[at][Int(asked.slot)]
      value != asked.wanted and (value == asked.originals[at] or asked.errors[at].has(value))
    })

    if asked.is_resumed and has_error {
      asked.is_resumed = false
      asked.status = :undone
    }
  }
}

fn Asked.is_open(self) -> Bool {
  @status is :pending | :missed | :different | :partial | :undone
}

fn Model.ask(edit self, language: Language, slot: Slot, wanted: Value) {
  originals = @shown.map(values => values[Int(slot)])
  var errors = List.filled_by(3, _ => copy originals[Int(language)..Int(language) + 1])
  languages: List<Language> = if slot.is_price { [:de, :fr, :it] } else { [language] }
  var superseded = List<Size>()
  for index, edit earlier in @asked {
    is_resumed = earlier.is_resumed and earlier.is_at(language, slot)
    if not earlier.watches(language, slot) and not is_resumed { continue }
    superseded.push(index)
    earlier.status = :superseded
    earlier.is_resumed = false
    earlier.seen = languages
    for at in languages.map(each => Int(each)) {
      errors[at] += earlier.errors[at] + [earlier.originals[at]]
      if not is_resumed { @agreed[at][Int(slot)] = earlier.wanted }
    }
  }

  is_changed = originals[Int(language)] != @agreed[Int(language)][Int(slot)]
  if @style is :phrases and is_changed and not slot.is_price {
    _ = @unsettled.add((language, slot))
  }

  @asked.push(Asked { slot, languages, wanted, originals, errors, superseded })
}

fn Model.send(edit self) {
  for edit asked in @asked {
    if asked.status is :withdrawn | :superseded { continue }
    var showing = 0, unchanged = 0, is_undone = false
    for language in asked.languages {
      if @shown[Int(language)][Int(asked.slot)] == asked.wanted { asked.seen.push(language) }
      value = @draft[Int(language)][Int(asked.slot)]
      if value == asked.wanted {
        showing += 1
      } else if value == asked.originals[Int(language)] {
        unchanged += 1
        if asked.seen.has(language) { is_undone = true }
      } else if asked.errors[Int(language)].has(value) {
        is_undone = true
      }
    }

    all = asked.languages.size
    asked.status = if showing == all {
      :applied
    } else if is_undone {
      :undone
    } else if showing > 0 {
      :partial
    } else if unchanged == all {
      :missed
    } else {
      :different
    }
  }

  for at in 0..3 {
    if @shown[at] != @draft[at] { @is_approved[at] = false }
  }

  @shown = @draft
  @revive()
}

fn Model.is_held_up(self, language: Language) -> Bool {
  @asked.any(asked => asked.is_open() and asked.languages.has(language))
}

fn Model.approve(edit self, language: Language) {
  @is_approved[Int(language)] = true
  @last_approved[Int(language)] = @shown[Int(language)]
  @agreed[Int(language)] = @shown[Int(language)]
  @unsettled.retain(((each, _)) => each != language)
}

fn Model.reapprove(edit self) -> Int {
  if @shown.any(values => amounts_of(values) != amounts_of(@shown[0])) { return 0 }
  languages = Language.all.filter(language => {
    at = Int(language)
    not @is_approved[at] and @last_approved[at] == @shown[at] and not @is_held_up(language)
  })

  for language in languages { @approve(language) }
  languages.size
}

fn Model.has_unrequested(self, language: Language, slot: Slot) -> Bool {
  @shown[Int(language)][Int(slot)] != @agreed[Int(language)][Int(slot)]
    and not @asked.any(asked => asked.watches(language, slot))
}

fn Model.expect_changes(self, language: Language, found: [Change]) {
  agreed = @agreed[Int(language)]
  shown = @shown[Int(language)]
  changed = Slot.all.filter(slot => @has_unrequested(language, slot))
  var expected = List<Change>()
  if changed.any(slot => slot.is_price) {
    expected.push(:prices(from: amounts_of(agreed), to: amounts_of(shown)))
  }

  expect found.filter(change => change is not :wording(_, _)) == expected
  lines = found.filter_map(change => {
    if change is :wording(from, to) { (from.join(""), copy to) } else { none }
  })

  reworded = changed.filter(slot => not slot.is_price)
  if @style is :words {
    // Neighbors share a line, and each line has a word that changed.
    for slot in reworded { expect lines.any(line => @is_about(line, language, slot)) }
    for line in lines { expect reworded.any(slot => @is_about(line, language, slot)) }
    return
  }

  // Some of a phrase's words may still be taken for the correction's, so these can't be foretold.
  unsettled = Slot.all.filter(slot => @unsettled.has((language, slot)))
  expect lines.filter(((from, to)) => not unsettled.any(slot => (from + to).contains(slot.name)))
    == reworded.filter(slot => not unsettled.has(slot)).map(slot => {
      (slot.framed(@style, agreed[Int(slot)]), slot.framed(@style, shown[Int(slot)]))
    })
}

fn Model.is_about(self, line: (Text, Text), language: Language, slot: Slot) -> Bool {
  line.0.contains(slot.text(@style, @agreed[Int(language)][Int(slot)]))
    and line.1.contains(slot.text(@style, @shown[Int(language)][Int(slot)]))
}

fn amounts_of(values: [Value; 5]) -> List<Text> {
  [Slot.price, :former].map(slot => slot.text(:words, values[Int(slot)]).replace("–", "00"))
}

// Each line about a change quotes an earlier proof and the latest one, and shows a difference.
fn expect_real_quotes(edition: Edition) {
  texts = edition.versions.filter_map(version => version.appearance?.text)
  latest = edition.text() else return
  for change in changes.unrequested(edition) {
    match change {
      :wording(from, to) => {
        expect from.all(quote => texts.any(text => text.contains(quote)))
        expect latest.contains(to) and from != [to]
      }
      :prices(from, to) => {
        expect from.all(amount => texts.any(text => amounts_in(text).has(amount)))
        expect to == amounts_in(latest) and from != to
      }
      :figures(from, to) => {
        expect from.all(figure => texts.any(text => figures_in(text).has(figure)))
        expect to == figures_in(latest) and from != to
      }
      :added | :removed => {}
    }
  }
}

fn amounts_in(text: Str) -> List<Text> { tokens.split(text).filter_map(token => token.price) }

fn figures_in(text: Str) -> List<Text> { tokens.texts_in(tokens.figures_in(tokens.split(text))) }

fn take_step(edit leaflet: Leaflet, edit model: Model, step: Step) {
  match step {
    :ask(language, slot, wanted) => {
      now = model.shown[Int(language)][Int(slot)]
      is_taken = model.asked.any(asked => asked.watches(language, slot) and asked.is_open())
      request = Request {
        box: "box",
        language,
        quote: slot.text(model.style, now),
        replacement: slot.text(model.style, wanted),
      }

      filings = leaflet.file_request(request, anew: true) catch _ { [] }
      if now != wanted and not is_taken { model.ask(language, slot, wanted) }
      expect filings.count(filing => filing.is_new) <= 1
    }
    :set(language, slot, value) => model.draft[Int(language)][Int(slot)] = value
    :apply_all => for asked in model.asked.filter(asked => asked.is_open()) {
      for language in asked.languages { model.draft[Int(language)][Int(asked.slot)] = asked.wanted }
    }
    :send(page) => {
      model.send()
      _ = leaflet.add_round(proof_of(model.texts(), page))
    }
    :approve(language) => {
      _ = leaflet.approve(Selection { names: ["box"], language }, any_difference) catch _ { 0 }
      if not model.is_held_up(language) { model.approve(language) }
    }
    :restore(language) =>
      model.draft[Int(language)] = model.last_approved[Int(language)] else return
    :reapprove => {
      count = leaflet.reapprove()
      expected = model.reapprove()
      expect count == expected
    }
    :withdraw(slot) => {
      at = model.asked.find_where(asked => asked.slot == slot and asked.is_open()) else return
      model.asked[at].status = :withdrawn
      for earlier in copy model.asked[at].superseded { model.asked[earlier].is_resumed = true }
      model.revive()
      leaflet.withdraw(at + 1)
    }
  }
}

test "statuses, approvals and unrequested changes agree with a model" (steps: List<Step>) {
  expect_model_agrees(steps)
}

// Drawn steps seldom get this far by themselves.
test "a leaflet agrees with the model once a correction has superseded another" (
  slot: Slot,
  between: List<Step>,
  after: List<Step>,
) {
  superseding: List<Step> = [:ask(:de, slot, 1), :apply_all, :send(1), :ask(:de, slot, 2)]
  expect_model_agrees(superseding + between + [Step.withdraw(slot)] + after)
}

test "a leaflet agrees with the model after a wrong proof and the right one" (
  wrong: [(Slot, Value); 3],
  between: List<Step>,
  late: (Language, Slot, Value),  // A request about the right proof.
  after: List<Step>,
) {
  var steps = Language.all.map(language => Step.approve(language))
  for at, (slot, value) in wrong { steps.push(:set(Language.all[at], slot, value)) }
  steps += [Step.send(1)] + between + Language.all.map(language => Step.restore(language))
  expect_model_agrees(steps + [Step.send(2), :ask(late.0, late.1, late.2), :reapprove] + after)
}

fn expect_model_agrees(steps: [Step]) {
  var leaflet = Leaflet(), model = Model { style: each(Style.all) }
  _ = leaflet.add_round(proof_of(model.texts()))
  _ = leaflet.approve(Selection { names: ["other"] })
  for step in steps + Language.all.map(language => Step.approve(language)) {
    take_step(edit leaflet, edit model, step)
    expect leaflet.corrections.map(correction => correction.status)
      == model.asked.map(asked => asked.status)
    for language in Language.all {
      edition = leaflet.edition(language)
      expect (edition.approval is :given) == model.is_approved[Int(language)]
      model.expect_changes(language, changes.unrequested(edition))
      expect_real_quotes(edition)
    }

    // Both the page and the leaflet say so.
    is_ready = model.is_approved == [true; 3] and not model.asked.any(asked => asked.is_open())
    expect checklist.lines(leaflet, none).count(line => line.ends_with(": ready to print"))
      == if is_ready { 2 } else { 0 }
  }
}

// The other tests use texts of so few words that they repeat, which makes places hard to tell
// apart.
table Word | text: Str {
  a        | "a "
  b        | "b "
  comma    | ", "
  line     | "\n"
  low      | "1.50 "
  high     | "2,– "
  currency | "Fr. "
  five     | "5 "
  liter    | "l "
  pack     | "6x "
  kilo     | "1 kg "
  grams    | "500g "
}

fn spelled(words: [Word]) -> Text { words.map(word => word.text).join("") }

fn Leaflet.is_clean(self) -> Bool {
  Language.all.all(language => changes.unrequested(@edition(language)).is_empty())
}

test "any request is missed, applied and undone as its text comes and goes" (
  before: List<Word>,
  quote: List<Word>,
  replacement: List<Word>,
  after: List<Word>,
) {
  set_time_limit(120s)
  original: Text? = "<{spelled(before)}#{spelled(quote)}{spelled(after)}>"
  corrected: Text? = "<{spelled(before)}#{spelled(replacement)}{spelled(after)}>"
  if quote == replacement { return }
  var leaflet = Leaflet()
  _ = leaflet.add_round(proof_of([original, original, original]))
  for language in Language.all {
    _ = leaflet.file_request(Request {
      box: "box",
      language,
      quote: "#{spelled(quote)}",
      replacement: "#{spelled(replacement)}",
    })
  }

  for (text, status) in [
    (original, Status.missed),
    (corrected, Status.applied),
    (original, Status.undone),
  ] {
    _ = leaflet.add_round(proof_of([text, text, text]))
    expect leaflet.corrections.all(correction => correction.status == status)
    expect leaflet.is_clean()
  }
}

type Words = List<Word> where it.size <= 8

// Some of the text's words, and what should stand there.
data Row { start: u8, size: u8, replacement: Words }

fn Row.applied_to(self, words: [Word]) -> List<Word> {
  start = Int(@start) % (words.size + 1)
  end = start + Int(@size) % (words.size - start + 1)
  words[..start] + @replacement + words[end..]
}

fn Leaflet.ask_everywhere(edit self, words: [Word], corrected: [Word]) {
  for language in Language.all {
    _ = @file_request(
      Request { box: "box", language, quote: spelled(words), replacement: spelled(corrected) },
      anew: true,
    )
  }
}

test "a proof that does just what was asked closes it, whatever came before" (
  earlier: [Words; 2],
  rows: List<Row>,
) {
  expect_right_proofs_close(each(earlier, [earlier[1], earlier[1]]), rows)
}

fn expect_right_proofs_close(earlier: [Words; 2], rows: [Row]) {
  var leaflet = Leaflet(), words: List<Word> = earlier[1]
  for each in earlier { leaflet.undergo(:proof(each, each, each)) }
  for row in rows.first_items(4) {
    corrected = row.applied_to(words)
    if corrected == words or corrected.is_empty() { continue }
    leaflet.ask_everywhere(words, corrected)
    words = corrected
    leaflet.undergo(:proof(words, words, words))
    expect leaflet.corrections.all(correction => correction.status is :applied | :superseded)
    if earlier[0] == earlier[1] { expect leaflet.is_clean() }
  }
}

test "an error is caught after any later correction has been withdrawn" (
  first: Words,
  rows: [Row; 2],
  between: Words?,  // A proof that comes before the withdrawal.
) {
  expect_caught_after_withdrawal(first, rows, between)
}

test "an equal amount doesn't pass for one that was to be added, even after a garbled proof" {
  amount = each(Word.grams, Word.low)
  expect_caught_after_withdrawal(
    [:five, amount, :a, :a, :liter, amount, :a, :a],
    [
      Row { start: 2, size: 4, replacement: [amount, :a, :a, :liter, amount, :a] },
      Row { start: 6, size: 0, replacement: [amount, amount] },
    ],
    between: [amount],
  )
}

test "an equal amount doesn't pass for an addition that has taken another correction's place" {
  expect_caught_after_withdrawal(
    [:a, :a, :line, :kilo, :pack, :pack, :high],
    [
      Row { start: 1, size: 4, replacement: [:pack, :kilo, :pack, :pack] },
      Row { start: 0, size: 0, replacement: [:pack, :pack] },
    ],
    between: [],
  )
}

test "an addition may still bring a list back to what was agreed before it lost a price" {
  expect_right_proofs_close(
    [[:high], [:a, :a]],
    [
      Row { start: 0, size: 0, replacement: [:grams, :low] },
      Row { start: 0, size: 2, replacement: [:high] },
      Row { start: 1, size: 0, replacement: [:low] },
    ],
  )
}

test "a figure may be corrected to one that was deleted beside it" {
  expect_texts_close(["500 g ", "500 g 20% ", "20% ", "1 kg "])
  expect_right_proofs_close(
    [[], [:grams]],
    [
      Row { start: 1, size: 0, replacement: [:kilo, :pack, :low] },
      Row { start: 1, size: 3, replacement: [] },
      Row { start: 0, size: 1, replacement: [:kilo, :pack, :low] },
    ],
  )
}

fn expect_caught_after_withdrawal(first: Words, rows: [Row; 2], between: Words?) {
  corrected = rows[0].applied_to(first)
  later = rows[1].applied_to(corrected)
  if first.is_empty() or corrected.is_empty() or first == corrected or corrected == later { return }
  var leaflet = Leaflet()
  leaflet.undergo(:proof(first, first, first))
  leaflet.ask_everywhere(first, corrected)
  leaflet.undergo(:proof(corrected, corrected, corrected))
  count = leaflet.corrections.size

  // A row's words may be the same before and after, if only a number became a price.
  var undisturbed = copy leaflet
  undisturbed.undergo(:proof(first, first, first))
  caught = undisturbed.corrections.filter(each => each.status is :undone).map(each => each.number)
  leaflet.ask_everywhere(corrected, later)
  if between is some(words) and words != later { leaflet.undergo(:proof(words, words, words)) }
  leaflet.undergo(:proof(corrected, corrected, corrected))

  // Where words or prices repeat, a garbled proof can make a correction lose its place before
  // anything is withdrawn. A right proof may then leave it open.
  is_traceable = between is none or leaflet.corrections.all(each => {
    if each.number <= count { not each.is_open() } else { each.status is :missed }
  })

  for number in count + 1..=leaflet.corrections.size {
    if leaflet.correction(number).is_open() { leaflet.withdraw(number) }
  }

  if leaflet.corrections[count..].any(each => each.status is not :withdrawn) { return }

  if is_traceable {
    expect leaflet.corrections.all(each => not each.is_open()) and leaflet.is_clean()
  }

  leaflet.undergo(:proof(first, first, first))
  expect caught.all(number => leaflet.correction(number).is_open())
  if not is_traceable { return }
  expect caught.all(number => leaflet.correction(number).status is :undone) and leaflet.is_clean()
  leaflet.undergo(:proof(corrected, corrected, corrected))
  expect caught.all(number => leaflet.correction(number).status is :applied) and leaflet.is_clean()
}

test "prices that are just as requested aren't taken for ones that were dropped earlier" {
  expect_right_proofs_close(
    [[:high, :low], [:b, :low, :high, :liter]],
    [
      Row { start: 3, size: 0, replacement: [:comma] },
      Row { start: 3, size: 0, replacement: [:low] },
      Row { start: 0, size: 3, replacement: [:high, :low] },
    ],
  )
}

test "editions whose prices have moved alike get the same edits, whatever their words' marks" {
  expect_right_proofs_close(
    [[:high, :low], [:low, :high]],
    [Row { start: 1, size: 0, replacement: [:a, :a] }, Row { start: 1, size: 3, replacement: [] }],
  )
}

test "an edition's own row may reorder prices between which one was deleted" {
  expect_right_proofs_close(
    [[], [:high, :a, :low, :b, :currency, :five]],
    [
      Row { start: 1, size: 2, replacement: [] },
      Row { start: 0, size: 4, replacement: [:currency, :five, :comma, :high] },
    ],
  )
}

test "a row's words and its amounts may disagree on which price is the added one" {
  expect_right_proofs_close(
    [[], [:low, :a]],
    [Row { start: 0, size: 2, replacement: [:high, :a, :low] }],
  )
}

test "a number that a row adds isn't taken for a price that was there once" {
  expect_right_proofs_close(
    [[:currency, :five], [:currency, :five]],
    [
      Row { start: 1, size: 1, replacement: [:high] },
      Row { start: 2, size: 0, replacement: [:five] },
    ],
  )
}

// Asks for each of these texts in turn, in every edition, and has the next proof show it.
fn expect_texts_close(texts: [Text]) {
  var leaflet = Leaflet()
  for at, text in texts {
    for language in Language.all.filter(_ => at > 0) {
      _ = leaflet.file_request(
        Request { box: "box", language, quote: texts[at - 1], replacement: text },
        anew: true,
      )
    }

    expect at == 0 or leaflet.is_clean()
    _ = leaflet.add_round(proof_of([text, text, text]))
    expect leaflet.corrections.all(correction => not correction.is_open()) and leaflet.is_clean()
  }
}

test "a figure that's added doesn't take the place of one whose spelling is watched" {
  expect_texts_close(["", "1 kg ", "1000g 1 kg ", "6x 1 kg 1000g 1 kg "])
  expect_texts_close(["0,75 l", "75 cl", "6 x 75 cl"])
  expect_texts_close(["6x a 1 kg", "6x 1 kg 1000g"])
}

test "words are found beside a figure that has been spaced in another way since" {
  expect_texts_close(["30 % ", "20% ", "20% 75 cl "])
  expect_texts_close(["0,75 l ", "6x", "6x500 g b "])
}

test "a figure may become another kind, whatever was asked of its spelling or its place" {
  expect_texts_close(["1000g", "1 kg", "20%"])
  expect_texts_close(["500g 500g 6x ", "500g 500g 6x \nb ", "500g 6x 1 kg b "])
  expect_texts_close(["4 x 30 %", "30 % 4 x", "20% 500 g"])
  expect_texts_close(["a a ", "a 1.50 l a ", "a 500g \n1 kg a ", "a 500g \n6x a "])
  expect_texts_close(["500 g 500 g c 4 x", "500 g 20% 500 g"])
  expect_texts_close(["500g 6x 1 kg 1 kg", "500g 6x 1 kg 6x", "500g 500g 1 kg 6x"])
}

test "a figure that has become another kind hasn't moved, though its equal changes later" {
  expect_texts_close([
    "a a 1 kg \n1 kg , 500g 6x ",
    "a a 1 kg \n1 kg , Fr. 500g 6x ",
    "a a 6x 1.50 a a 1 kg , Fr. 500g 6x ",
    "a a 6x 1.50 a 500g 6x ",
  ])
  expect_texts_close([
    "1 kg 1 kg 500g 500g ",
    "1 kg 1 kg 500g , 6x 2,– 6x ",
    "a 1 kg 1 kg 500g , 6x 2,– 6x ",
    "a 1 kg 500g 6x 2,– 6x ",
  ])
}

test "a figure may be corrected back to its first value, in another spelling" {
  expect_texts_close(["5 l ", "5 500g 1.50 l ", "5 500g 1.50 5 \nl "])
  expect_texts_close(["a 1 kg b", "a 2 kg b", "a {each("1000g", "1kg", "1000 g")} b"])
}

test "a row may move a figure past a word, into the place of another kind that it deletes" {
  expect_texts_close(["(5%)(1 kg)a(0,5 kg)", "(0,5 kg)(1 kg)a"])
  expect_texts_close([", 1 kg 20% b 1 kg ", ", 1 kg 2000g b "])
}

test "a figure may be respelled as another one was, without putting a price elsewhere" {
  expect_texts_close(["(1000g)(1.50)(2.50)(1 kg)", "(0,5 kg)(2.50)(1.50)(1000g)"])
}

test "a row that changes a figure doesn't take a line break after it for another space" {
  expect_texts_close(["2,– 500g \n", "2,– 6x \n6x "])
}

test "a line break that a row adds isn't taken for one that goes with a figure" {
  expect_right_proofs_close(
    [[:liter, :kilo], [:liter, :kilo]],
    [
      Row { start: 0, size: 0, replacement: [:five, :line] },
      Row { start: 0, size: 3, replacement: [:kilo, :line] },
    ],
  )
}

test "deleting any prices of a list, each by its own row, changes nothing else" (
  is_deleted: [Bool; 5],
) {
  listed = List.filled_by(5, at => " / {at}.50")
  text: Text? = "je{listed.join("")}"
  var leaflet = Leaflet(), kept = "je"
  _ = leaflet.add_round(proof_of([text, text, text]))
  for at, quote in listed {
    if not is_deleted[at] { kept.add(quote) }
    for language in Language.all.filter(_ => is_deleted[at]) {
      _ = leaflet.file_request(Request { box: "box", language, quote, replacement: "" })
    }
  }

  _ = leaflet.add_round(proof_of([kept, kept, kept]))
  expect leaflet.corrections.all(correction => correction.status is :applied)
  expect leaflet.is_clean()
}

type Position = Int where 0 <= it <= 4

// A reviewer may delete a word by quoting it alone, with a space, or with the word after it.
type Quoting = alone | with_space | with_next

const deletable: List<Text> = ["Neu", "Bio", "Gala", "rot", "süss"]

fn without(deleted: [Position], ending: Str) -> Text? {
  deletable.filter(word => not deleted.any(at => deletable[at] == word)).join(" ") + ending
}

test "any words can be deleted, each by its own row and in any order" (
  rows: List<(Position, Quoting)>,
  is_made: [Bool; 5],
) {
  ending = each("", ", Birnen", " Birnen")
  first = without([], ending)
  var leaflet = Leaflet(), asked = List<Position>()
  _ = leaflet.add_round(proof_of([first, first, first]))
  for (at, quoting) in rows.filter(((at, _)) => at < 4 or ending != " Birnen") {
    if asked.has(at) { continue }
    word = deletable[at]
    (quote, replacement) = match (quoting, deletable.get(at + 1)) {
      (:with_space, some(_)) => ("{word} ", "")
      (:with_next, some(next)) => ("{word} {next}", copy next)
      else => (copy word, "")
    }

    _ = leaflet.file_request(Request { box: "box", language: :de, quote, replacement })
    asked.push(at)
  }

  var was_made = false
  for made in [asked.filter(at => is_made[at]), copy asked, []] {
    _ = leaflet.add_round(proof_of([without(made, ending), first, first]))
    unmade = if was_made { Status.undone } else { Status.missed }
    expect leaflet.corrections.map(correction => correction.status)
      == asked.map(at => if made.has(at) { Status.applied } else { unmade })
    expect leaflet.is_clean()
    if made == asked { was_made = true }
  }
}

// These can be joined into texts that differ in nothing but their spaces, or a price's spelling.
table Part | text: Str {
  word     | "a"
  space    | " "
  fixed    | "\u{a0}"
  straight | "'"
  curly    | "’"
  low      | "(1.50)"
  comma    | "(1,50)"
  high     | "(2.50)"
  kilo     | "(1 kg)"
  grams    | "(1000g)"
  half     | "(0,5 kg)"
  percent  | "(5%)"
}

type Parts = List<Part> where it.size <= 6

fn joined(parts: [Part]) -> Text { parts.map(part => part.text).join("") }

fn Leaflet.open_kinds(self) -> Set<Kind> {
  Set.of(@corrections.filter(each => each.is_open()).map(each => each.kind))
}

test "whatever was withdrawn of a row is open again once the row is asked anew" (
  quote: Parts,
  replacement: Parts,
  is_withdrawn: [Bool; 3],
) {
  if quote == replacement { return }
  text: Text? = joined(quote)
  var leaflet = Leaflet()
  _ = leaflet.add_round(proof_of([text, text, text]))
  request = Request {
    box: "box",
    language: :de,
    quote: joined(quote),
    replacement: joined(replacement),
  }

  filings = leaflet.file_request(request)
  asked = leaflet.open_kinds()
  for at, filing in filings {
    if is_withdrawn[at] { leaflet.withdraw(filing.number) }
  }

  _ = leaflet.file_request(request, anew: true)
  expect leaflet.open_kinds() == asked
  expect leaflet.corrections.count(each => each.is_open()) == filings.size
}

test "any change to an approved text is listed, or opens a correction" (
  quote: Parts,
  replacement: Parts,
  at: u8,
  part: Part,
) {
  if quote == replacement or replacement.is_empty() { return }
  var leaflet = Leaflet(), changed = copy replacement
  changed[Int(at) % changed.size] = part
  [first, corrected, last] =
    [quote, replacement, changed].map(parts => some(joined(parts))) else return
  _ = leaflet.add_round(proof_of([first, first, first]))
  for language in Language.all {
    _ = leaflet.file_request(Request {
      box: "box",
      language,
      quote: joined(quote),
      replacement: joined(replacement),
    })
  }

  _ = leaflet.add_round(proof_of([corrected, corrected, corrected]))
  _ = leaflet.approve(Selection { names: ["box"] })
  _ = leaflet.add_round(proof_of([last, corrected, corrected]))

  is_shown = not leaflet.is_clean() or leaflet.corrections.any(each => each.is_open())
  expect is_shown == (last != corrected)
}

type Event =
  | proof(List<Word>?, List<Word>?, List<Word>?)
  | request(Language, start: u8, size: u8, List<Word>)
  | accept(u8)
  | withdraw(u8)
  | approve
  | reapprove

fn Leaflet.undergo(edit self, event: Event) {
  match event {
    :proof(de, fr, it) => _ =
      @add_round(proof_of([de, fr, it].map(words => words.map(some_words => spelled(some_words)))))
    :request(language, start, size, words) => {
      text = @product("box").edition(language).wording().text()
      quote = tokens.join(text[Int(start) % (text.size + 1)..].first_items(size))
      _ = @file_request(
        Request { box: "box", language, quote, replacement: spelled(words) },
        anew: true,
      )
    }
    :accept(number) => @accept(Int(number) % (@corrections.size + 1))
    :withdraw(number) => @withdraw(Int(number) % (@corrections.size + 1))
    :approve => _ = @approve(Selection { page: 1 }, any_difference)
    :reapprove => _ = @reapprove()
  }
}

test "a space that passes from a correction's place to its neighbor isn't a change" {
  var leaflet = Leaflet()
  leaflet.undergo(:proof([:b, :five], none, none))
  leaflet.undergo(:proof([:line], none, none))
  leaflet.undergo(:request(:de, start: 0, size: 1, []))
  leaflet.undergo(:proof([:five], none, none))
  expect changes.unrequested(leaflet.edition(:de)) == [:wording(from: ["b 5"], to: "5")]
}

test "a price that a request puts back is quoted with the amount that was agreed" {
  var leaflet = Leaflet()
  leaflet.undergo(:proof([:low, :low], none, none))
  leaflet.undergo(:proof([:five], none, none))
  leaflet.undergo(:request(:de, start: 0, size: 1, [:high]))
  expect_real_quotes(leaflet.edition(:de))
}

test "whatever happens, a closed correction of amounts is in every edition, and quotes are real" (
  first: List<Word>,
  events: List<Event>,
) {
  var leaflet = Leaflet()
  leaflet.undergo(:proof(first, first, first))
  for event in events {
    var next = copy leaflet
    next.undergo(event) catch _ { continue }
    leaflet = next
    for language in Language.all { expect_real_quotes(leaflet.edition(language)) }
    for correction in leaflet.corrections {
      expect correction.history.last()?.status == correction.status
      if correction.kind is :price(_, to) | :figure(_, to) and correction.status.stage is :closed {
        for language in Language.all {
          text = leaflet.edition(language).text() else panic("the box has to be there")
          expect to.all(amount => (amounts_in(text) + figures_in(text)).has(amount))
        }
      }
    }
  }

  expect bytes.try_decode<Leaflet>(bytes.encode(leaflet)) == leaflet
}

// So few texts that they often come back. An empty one isn't a box that's gone.
table Offer | text: Text? {
  plain     | "Milch 1 l 1.60"
  spaced    | "Milch 1 l  1.60"
  larger    | "Milch 2 l 1.60"
  cheaper   | "Milch 1 l 1.50"
  empty     | ""
  gone      | none
}

// A round, and the editions that are then approved in spite of any difference.
data Turn { all: Offer, other: (Language, Offer)?, page: Page, approved: Set<Language> }

test "reapprove does just what approve would, for the editions whose last approved text is back" (
  turns: List<Turn>,
) {
  var leaflet = Leaflet(), last_approved = Map<Language, Offer>()
  _ = leaflet.add_round(proof_of([Offer.plain.text; 3]))
  for turn in turns {
    var offers = [turn.all; 3]
    if turn.other is some((language, offer)) { offers[Int(language)] = offer }
    _ = leaflet.add_round(proof_of(offers.map(offer => offer.text), turn.page))

    var by_hand = copy leaflet, expected = 0
    for language, offer in last_approved {
      if offer != offers[Int(language)] or leaflet.edition(language).approval is :given { continue }
      expected += by_hand.approve(Selection { names: ["box"], language }) catch _ { 0 }
    }

    count = leaflet.reapprove()
    expect count == expected and leaflet == by_hand
    for language in turn.approved {
      _ = leaflet.approve(Selection { names: ["box"], language }, any_difference)
      last_approved[language] = offers[Int(language)]
    }
  }
}

// What happens to one box. A round gives its page in each edition that has it.
type Visit = round([Near?; 3]) | gone | approve(Language) | request | withdraw
type Near = Int where 1 <= it <= 2

fn proof_with_box(pages: [Near?; 3]) -> Proof {
  var proof = proof_of([none; 3])
  for language in Language.all {
    page = pages[Int(language)] else continue
    proof[("box", language)] = Appearance { text: "Melone", page }
  }

  proof
}

test "a box is listed unless it has only come and gone, and a removal unless it was approved" (
  first: [Near?; 3]?,
  visits: List<Visit>,
) {
  var leaflet = Leaflet(), shown = first else [none; 3], last_pages = shown
  var is_wanted = shown != [none; 3], is_removal_approved = [false; 3]
  _ = leaflet.add_round(proof_with_box(shown))
  for visit in visits {
    match visit {
      :round(pages) => shown = pages
      :gone => shown = [none; 3]
      :approve(language) => {
        at = Int(language)
        is_listed = last_pages[at] is not none and (is_wanted or shown != [none; 3])
        is_held_up = language is :de and leaflet.corrections.any(each => each.is_open())
        count = leaflet.approve(Selection { names: ["box"], language }, any_difference) catch _ {
          0
        }

        expect (count == 1) == (is_listed and not is_held_up)
        if count == 1 {
          (is_wanted, is_removal_approved[at]) = (true, shown[at] is none)
        }
      }
      :request => if shown[0] is not none {
        request = Request { box: "box", language: :de, quote: "Melone", replacement: "Mango" }
        _ = leaflet.file_request(request, anew: true)
        is_wanted = true
      }
      :withdraw => _ = leaflet.withdraw(leaflet.corrections.size) catch _ {}
    }

    _ = leaflet.add_round(proof_with_box(shown))
    for at, page in shown { last_pages[at] = page else last_pages[at] }
    pages = if is_wanted or shown != [none; 3] { last_pages } else { [none; 3] }
    lines = checklist.lines(leaflet, none)
    expect lines.count(line => line == "  box") == [1, 2].count(page => pages.has(page))
    expect lines.any(line => line.starts_with("Page 2")) == pages.has(2)
    for at, language in Language.all {
      expect lines.has("    [ ] {language.label}, not requested: the box was removed")
        == (pages[at] is not none and shown[at] is none and not is_removal_approved[at])
    }
  }
}
