// Compares price corrections with a model in which each edition has its own order of three prices,
// and any of them may take any amount. The model knows which price is which without reading a text.
// Figures follow the same rules, so the model may have those in place of the prices.
import ./changes { Change }
import ./checklist
import ./corrections { Status }
import ./editions { Appearance, Language }
import ./helpers { proof_of }
import ./leaflets { Allowed, Leaflet, Selection }
import ./products { Proof }
import ./requests { Request }

type Slot = Int where 0 <= it <= 2
type Amount = Int where 0 <= it <= 3
type Order = Int where 0 <= it <= 5

const labels: List<Text> = ["nur", "statt", "je"]
const amounts: List<Text> = ["4.95", "5.95", "0.50", "14.95"]
const orders: [[Slot; 3]; 6] = [[0, 1, 2], [1, 0, 2], [2, 1, 0], [0, 2, 1], [1, 2, 0], [2, 0, 1]]

// Three prices, three weights, or a percentage, a weight and a count.
type Subject = prices | weights | kinds

const grams: List<Text> = ["1000 g", "250 g", "80 g", "1500 g"]
const kilos: List<Text> = ["1kg", "0,25 kg", "0.080 kg", "1.5kg"]

fn Subject.printed(self, slot: Slot, amount: Amount) -> Text {
  match (self, slot) {
    (:prices, _) => amounts[amount]
    (:kinds, 0) => "{amount + 20}%"
    (:kinds, 2) => "{amount + 2} x"
    else => grams[amount]
  }
}

// The French edition has its own spelling of figures.
fn Subject.written(self, language: Language, slot: Slot, amount: Amount) -> Text {
  printed = @printed(slot, amount)
  if language is not :fr { return printed }
  if printed.ends_with("g") { kilos[amount] } else { printed.replace("%", " %").replace(" x", "×") }
}

type Step =
  | ask(Language, [Amount?; 3])  // One row, for any of the prices.
  | set(Language, Slot, Amount)  // The designer edits the next proof.
  | exchange(Language, Slot, Slot)
  | apply_all
  | send
  | approve(Language?)
  | withdraw

// One price of a correction, in one edition.
data Watch {
  language: Language,
  slot: Slot,
  wanted: Amount,
  original: Amount,
  errors: List<Amount>,  // What was wrong there before, or in the reviewer's edition.
  was_seen: Bool = false,
  asks_nothing: Bool = false,  // It came from a correction that was only watched for its errors.
}

fn Watch.is_error(self, value: Amount) -> Bool {
  value != @wanted and (value == @original or @errors.has(value))
}

data Asked {
  watches: List<Watch>,
  status: Status = :pending,
  superseded: List<Size> = [],
  is_resumed: Bool = false,  // It's superseded, but watched again.
}

fn Asked.is_open(self) -> Bool {
  @status is :pending | :missed | :different | :partial | :undone
}

fn Asked.watch_at(self, language: Language, slot: Slot) -> Watch? {
  if @status is :withdrawn | :superseded { return none }
  @watches.first_where(watch => {
    watch.language == language and watch.slot == slot and not watch.asks_nothing
  })
}

fn Asked.is_watching(self, slots: [Slot]) -> Bool {
  (@status is not :withdrawn | :superseded or @is_resumed)
    and @watches.any(watch => slots.has(watch.slot))
}

fn Asked.has_any(self, slots: [Slot]) -> Bool {
  slots.any(slot => @watch_at(:de, slot) is not none)
}

data Model {
  subject: Subject,
  order: [Order; 3],
  draft: [[Amount; 3]; 3] = [[0, 1, 2]; 3],
  shown: [[Amount; 3]; 3] = [[0, 1, 2]; 3],
  agreed: [[Amount; 3]; 3] = [[0, 1, 2]; 3],
  asked: List<Asked> = [],
}

fn Model.slots(self, language: Language) -> [Slot; 3] { orders[@order[Int(language)]] }

fn Model.listed(self, language: Language, values: [Amount; 3]) -> List<Text> {
  @slots(language).map(slot => @subject.printed(slot, values[slot]))
}

fn Model.text(self, language: Language, values: [Amount; 3]) -> Text {
  @slots(language)
    .map(slot => "{labels[slot]} {@subject.written(language, slot, values[slot])}")
    .join(" ")
}

fn Model.proof(self) -> Proof {
  Map.of(Language.all, language => {
    (("box", language), Appearance { text: @text(language, @shown[Int(language)]), page: 1 })
  })
}

// What each price is known by: its correction and the amount that it asks for, or its agreed
// amount.
fn Model.identities(self, language: Language) -> List<(Size?, Amount)> {
  orders[0].map(slot => {
    at = @asked.find_where(asked => asked.has_any([slot]))
      else return (none, @agreed[Int(language)][slot])

    (at, @asked[at].watch_at(language, slot)?.wanted else panic("every edition is watched"))
  })
}

// Nothing in the texts says which price is which in these cases, which are a limit in README.md.
fn Model.is_ambiguous(self, language: Language, wanted: [Amount; 3]) -> Bool {
  if @subject is :kinds { return false }
  known = @identities(language)
  now = @listed(language, @shown[Int(language)])
  corrected = @listed(language, wanted)
  Set.of(known).size < 3 or Language.all.any(other => {
    @identities(other) != known
      or (@order[Int(other)] != @order[Int(language)]
        and now.sorted() == corrected.sorted()
        and @listed(other, @shown[Int(other)]) == corrected)
  })
}

fn Model.ask(edit self, quoted: Language, wanted: [Amount; 3]) {
  // A row is about the prices from the first that it changes to the last.
  now = @shown[Int(quoted)]
  order = @slots(quoted)
  first = order.find_where(slot => wanted[slot] != now[slot]) else return
  last = order.find_last_where(slot => wanted[slot] != now[slot]) else return
  slots = order[first..last + 1]
  if @asked.any(asked => asked.is_open() and asked.is_watching(slots)) { return }

  var watches = Language.all.flat_map(language => {
    slots.map(slot => {
      original = @shown[Int(language)][slot]
      Watch { language, slot, wanted: wanted[slot], original, errors: [now[slot]] }
    })
  })

  var superseded = List<Size>()
  for earlier_at, edit earlier in @asked {
    if not earlier.is_watching(slots) { continue }
    superseded.push(earlier_at)
    earlier.status = :superseded
    was_resumed = replace(edit earlier.is_resumed, false)
    for edit done in earlier.watches {
      done.was_seen = true
      asks_nothing = was_resumed or done.asks_nothing
      if not asks_nothing { @agreed[Int(done.language)][done.slot] = done.wanted }
      errors = done.errors + [done.original]
      at = watches.find_where(watch => watch.language == done.language and watch.slot == done.slot)
      match at {
        some(index) => watches[index].errors += errors
        none => {
          original = if asks_nothing { done.original } else { done.wanted }
          watches.push(Watch { ..done, original, errors, asks_nothing })
        }
      }
    }
  }

  @asked.push(Asked { watches, superseded })
}

// A correction that's watched again is undone as soon as the latest proof has one of its errors.
fn Model.revive(edit self) {
  for edit asked in @asked {
    if asked.is_resumed
        and asked.watches.any(watch => watch.is_error(@shown[Int(watch.language)][watch.slot])) {
      asked.is_resumed = false
      asked.status = :undone
    }
  }
}

fn Model.send(edit self) {
  for edit asked in @asked {
    if asked.status is :withdrawn | :superseded { continue }
    var failing = Set<Language>(), is_untouched = true, is_undone = false
    for edit watch in asked.watches {
      if @shown[Int(watch.language)][watch.slot] == watch.wanted { watch.was_seen = true }
      value = @draft[Int(watch.language)][watch.slot]
      if watch.asks_nothing and not watch.is_error(value) { continue }
      if value != watch.original { is_untouched = false }
      if value == watch.wanted { continue }
      _ = failing.add(watch.language)
      if if value == watch.original { watch.was_seen } else { watch.errors.has(value) } {
        is_undone = true
      }
    }

    asked.status = if failing.is_empty() {
      :applied
    } else if is_undone {
      :undone
    } else if failing.size < 3 {
      :partial
    } else if is_untouched {
      :missed
    } else {
      :different
    }
  }

  @shown = @draft
  @revive()
}

fn Model.unrequested(self, language: Language) -> List<Change> {
  agreed = @agreed[Int(language)]
  shown = @shown[Int(language)]
  is_changed = orders[0].any(slot => {
    is_undone = @asked.any(asked => {
      asked.is_open() and asked.watches.any(watch => {
        watch.language == language and watch.slot == slot and watch.is_error(shown[slot])
      })
    })

    shown[slot] != agreed[slot] and not is_undone and not @asked.any(asked => asked.has_any([slot]))
  })

  if not is_changed { return [] }
  (from, to) = (@listed(language, agreed), @listed(language, shown))
  if @subject is :prices { [:prices(from, to)] } else { [:figures(from, to)] }
}

fn take_step(edit leaflet: Leaflet, edit model: Model, step: Step) {
  match step {
    :ask(language, changed) => {
      now = model.shown[Int(language)]
      wanted = [changed[0] else now[0], changed[1] else now[1], changed[2] else now[2]]
      if model.is_ambiguous(language, wanted) { return }
      quote = model.text(language, now)
      request = Request { box: "box", language, quote, replacement: model.text(language, wanted) }
      _ = leaflet.file_request(request, anew: true) catch _ { [] }
      model.ask(language, wanted)
    }
    :set(language, slot, value) => model.draft[Int(language)][slot] = value
    :exchange(language, one, other) => model.draft[Int(language)].swap(one, other)
    :apply_all => for asked in model.asked.filter(asked => asked.is_open()) {
      for watch in asked.watches {
        edit value = model.draft[Int(watch.language)][watch.slot]
        if not watch.asks_nothing or watch.is_error(value) { value = watch.wanted }
      }
    }
    :send => {
      model.send()
      _ = leaflet.add_round(model.proof())
    }
    :approve(language) => {
      count = leaflet.approve(
        Selection { page: 1, language },
        Allowed { editions_differ: true, figures_differ: true },
      ) catch _ {
        0
      }

      expect (count == 0) == model.asked.any(asked => asked.is_open())
      for each in Language.all.filter(each => count > 0 and (language else each) == each) {
        model.agreed[Int(each)] = model.shown[Int(each)]
      }
    }
    :withdraw => {
      at = model.asked.find_where(asked => asked.is_open()) else return
      model.asked[at].status = :withdrawn
      for earlier in copy model.asked[at].superseded { model.asked[earlier].is_resumed = true }
      model.revive()
      leaflet.withdraw(at + 1)
    }
  }
}

test "corrections of prices and of figures agree with a model, whatever each edition's order" (
  order: [Order; 3],
  steps: List<Step>,
) {
  expect_model_agrees(order, steps)
}

// Drawn steps seldom get this far by themselves.
test "corrections of amounts agree with the model once one has superseded another" (
  order: [Order; 3],
  rows: [[Amount?; 3]; 2],
  between: List<Step>,
  after: List<Step>,
) {
  superseding: List<Step> = [:ask(:de, rows[0]), :apply_all, :send, :ask(:fr, rows[1])]
  expect_model_agrees(order, superseding + between + [Step.withdraw] + after)
}

test "what a correction asked for isn't an error to those that only take over its watch" {
  expect_model_agrees(
    [0, 0, 0],
    [
      :ask(:de, [1, none, 0]),
      :apply_all,
      :send,
      :ask(:fr, [none, none, 1]),
      :apply_all,
      :withdraw,
      :ask(:fr, [0, none, none]),
      :apply_all,
      :send,
      :set(:it, 2, 0),
      :ask(:de, [none, none, 2]),
    ],
  )
}

fn expect_model_agrees(order: [Order; 3], steps: [Step]) {
  var leaflet = Leaflet(), model = Model { subject: each(Subject.all), order }
  _ = leaflet.add_round(model.proof())

  // Every run ends with the right proof, which has to close all that's open.
  for step in steps + [Step.send, :apply_all, :send] {
    take_step(edit leaflet, edit model, step)
    expect leaflet.corrections.map(correction => correction.status)
      == model.asked.map(asked => asked.status)
    for language in Language.all {
      found = changes.unrequested(leaflet.product("box").edition(language))
      expect found == model.unrequested(language)
    }
  }

  expect leaflet.corrections.all(correction => not correction.is_open())
}

fn old_price(slot: Slot) -> Text { "{labels[slot]} {slot + 1}.00" }
fn new_price(slot: Slot) -> Text { "{labels[slot]} {slot + 1}.50" }

test "an edition that lacked prices closes just the corrections that it then shows" (
  has_italian: [Bool; 3]?,
  rows: List<Slot>,
  is_made: [Bool; 3],
) {
  var leaflet = Leaflet()
  first: Text? = orders[0].map(old_price).join(" ")
  italian = has_italian.map(has => orders[0].filter(slot => has[slot]).map(old_price).join(" "))
  _ = leaflet.add_round(proof_of([first, first, italian]))
  asked = Set.of(rows).keys()
  for slot in asked {
    _ = leaflet.file_request(Request {
      box: "box",
      language: :de,
      quote: old_price(slot),
      replacement: new_price(slot),
    })
  }

  for made in [is_made, [true; 3]] {
    right: Text? = text_with(slot => asked.has(slot))
    _ = leaflet.add_round(proof_of([
      right,
      right,
      text_with(slot => asked.has(slot) and made[slot]),
    ]))
    expect leaflet.corrections.map(each => each.status is :applied) == asked.map(slot => made[slot])
  }
}

fn text_with(is_new: fn(Slot) -> Bool) -> Text {
  orders[0].map(slot => if is_new(slot) { new_price(slot) } else { old_price(slot) }).join(" ")
}

// A price, between two words that say which one it is. The first proof lacks the last of these.
table Offer | lead: Str | trail: Str {
  single    | "einzeln" | "pro Stück"
  pack      | "Duo"     | "im Paar"
  former    | "statt"   | "bisher"
  deposit   | "Depot"   | "zusätzlich"
}

// The offers of a proof, in their order. Any but the first of a kind is left out.
type Offers = List<(Offer, Amount)> where it.size <= 5

fn offered(offers: [(Offer, Amount)]) -> Text {
  var seen = Set<Offer>(), parts: List<Text> = ["Äpfel"]
  for (offer, amount) in offers {
    if seen.add(offer) { parts.push("{offer.lead} {amounts[amount]} {offer.trail}") }
  }

  parts.join(", ")
}

test "a price is only corrected between its own words, whatever a proof adds, drops or moves" (
  slot: Slot,
  proofs: List<Offers>,
) {
  first: List<(Offer, Amount)> = [(:single, 0), (:pack, 1), (:former, 2)]
  var leaflet = Leaflet()
  _ = leaflet.add_round(proof_of([offered(first), offered(first), offered(first)]))
  _ = leaflet.file_request(Request {
    box: "box",
    language: :de,
    quote: amounts[slot],
    replacement: amounts[3],
  })

  offer = first[slot].0
  for offers in proofs {
    // A new offer in the very place of this one could just be its new wording.
    if offers.all(each => each.0 != offer) and offers.any(each => each.0 is :deposit) { continue }
    text: Text? = offered(offers)
    _ = leaflet.add_round(proof_of([text, text, text]))
    if leaflet.correction(1).status is :applied {
      expect offers.first_where(each => each.0 == offer) == (offer, 3)
    }
  }

  var right = copy first
  right[slot].1 = 3
  _ = leaflet.add_round(proof_of([offered(right), offered(right), offered(right)]))
  expect leaflet.correction(1).status is :applied
}

type Centimes = Int where 1 <= it <= 120

// # stands for the francs, %% and % for two decimals and one, and * for the amount in centimes.
table Spelling | template: Str | step: Int | is_below_one: Bool {
  decimals     | "#.%%"        | 1         | false
  comma        | "#,%%"        | 1         | false
  no_francs    | "–.%%"        | 1         | true
  no_centimes  | "#.–"         | 100       | false
  whole        | "Fr. #"       | 100       | false
  short        | "Fr. #.%"     | 10        | false
  short_code   | "CHF #,%"     | 10        | false
  short_first  | "#.% francs"  | 10        | false
  rp           | "* Rp."       | 1         | true
  rappen       | "* RAPPEN"    | 1         | true
  ct           | "*ct"         | 1         | true
  cts          | "* Cts."      | 1         | true
  centimes     | "* centimes"  | 1         | true
  centesimi    | "* centesimi" | 1         | true
}

// Falls back on two decimals if this spelling can't write the amount.
fn Spelling.write(self, amount: Int) -> Text {
  fits = amount % @step == 0 and (amount < 100 or not @is_below_one)
  (if fits { @template } else { Spelling.decimals.template })
    .replace("#", "{amount / 100}")
    .replace("%%", (amount % 100).zero_pad(2))
    .replace("%", "{amount % 100 / 10}")
    .replace("*", "{amount}")
}

fn spelled_proof(spellings: [Spelling; 3], centimes: [Int]) -> Proof {
  proof_of(List.filled_by(3, at => some("Brot {spellings[at].write(centimes[at])} je Stück")))
}

test "a price closes exactly when all three editions show it, however each of them spells it" (
  spellings: [Spelling; 3],
  from: Centimes,
  to: Centimes,
  is_made: [Bool; 3],
) {
  if from == to { return }
  scale = each(1, 10, 100)
  var leaflet = Leaflet()
  _ = leaflet.add_round(spelled_proof(spellings, [from * scale; 3]))
  expect not leaflet.product("box").editions_differ()
  _ = leaflet.file_request(Request {
    box: "box",
    language: :de,
    quote: spellings[0].write(from * scale),
    replacement: spellings[0].write(to * scale),
  })

  for made in [is_made, [true; 3]] {
    shown = made.map(is_new => scale * if is_new { to } else { from })
    _ = leaflet.add_round(spelled_proof(spellings, shown))
    expect leaflet.corrections.all(correction => correction.status is :applied)
      == (made == [true; 3])
  }
}

type Listed = List<Amount> where it.size <= 4

fn listed_text(listed: [Amount]) -> Text { listed.map(amount => "{amounts[amount]} / ").join("") }

test "a correction has a warning exactly when an edition has an old amount that's to stay" (
  german: List<(Amount, Amount?)>,  // Each price, and what the row makes of it.
  french: Listed?,
  italian: Listed?,
) {
  prices = german.first_items(4)
  before = prices.map(((from, _)) => from)
  after = prices.map(((from, to)) => to else from)
  if before == after { return }
  var leaflet = Leaflet()
  _ = leaflet.add_round(proof_of([listed_text([0, 0]), listed_text([1, 1]), listed_text([2, 2])]))
  editions: List<List<Amount>?> = [before, french, italian]
  _ = leaflet.add_round(proof_of(editions.map(edition => edition.map(each => listed_text(each)))))
  _ = leaflet.file_request(Request {
    box: "box",
    language: :de,
    quote: listed_text(before),
    replacement: listed_text(after),
  })

  // Cross off what's changed. If one of those amounts is left, it could be mistaken for it.
  changed = prices.filter(((from, to)) => (to else from) != from).map(((from, _)) => from)
  is_unclear = editions.any(edition => {
    var left: List<Amount> = edition else []
    for amount in changed {
      if left.find(amount) is some(at) { left.remove(at) }
    }

    left.any(amount => changed.has(amount))
  })

  warned = checklist.lines(leaflet, none).count(line => line.ends_with("check by eye"))
  expect warned == if is_unclear { 1 } else { 0 }
}
