// Adds and deletes amounts by rows in German alone. The model knows where each edition has put each
// amount, and so which changes were requested, without comparing any texts.
import ./checklist
import ./editions { Language }
import ./helpers { send_texts, with_row }
import ./leaflets { Allowed, Leaflet, Selection }

// Each has two values, in the German spelling and in that of the other editions.
table Amount | german: Str   | other: Str {
  count      | "6 x/4 x"     | "6×/4×"
  weight     | "1 kg/2 kg"   | "1000g/2000g"
  portion    | "100 g/150 g" | "100 g/150 g"
  price      | "4.95/3.95"   | "4,95/3,95"
  former     | "7.–/8.–"     | "7.00/8.00"
  discount   | "20%/30%"     | "20 %/30 %"
}

table Space | text: Str {
  plain     | " "
  line      | "\n"
  fixed     | "\u{a0}"
}

const words: List<Text> = ["Äpfel", "rot", "je"]
type Word = Int where 0 <= it <= 2

// An amount stands before or after a word, with a space between them.
data Spot { word: Word, is_before: Bool, space: Space }

// An amount that the box has, and its spot in each edition.
data Entry { spots: [Spot; 3], is_changed: Bool = false }

type Entries = [Entry?; 6]

fn text_of(entries: Entries, language: Language) -> Text {
  var phrases = copy words
  for amount in Amount.all {
    entry = entries[Int(amount)] else continue
    values = (if language is :de { amount.german } else { amount.other }).split('/').list()
    value = values[if entry.is_changed { 1 } else { 0 }]
    Spot { word, is_before, space } = entry.spots[Int(language)]
    phrases[word] = if is_before {
      "{value}{space.text}{phrases[word]}"
    } else {
      "{phrases[word]}{space.text}{value}"
    }
  }

  phrases.join(" ")
}

data Offer { leaflet: Leaflet, shown: Entries, draft: Entries }

fn Offer.new(entries: Entries) -> Offer {
  var offer = Offer { leaflet: Leaflet(), shown: entries, draft: entries }
  offer.send()
  offer
}

fn Offer.send(edit self) {
  @shown = @draft
  send_texts(edit @leaflet, Language.all.map(language => text_of(@shown, language)))
}

// The next proof does what the row asks, unless it conflicts with another or only repeats one.
fn Offer.ask(edit self, amount: Amount, wanted: Entry?) {
  at = Int(amount)
  if @draft[at] != @shown[at] { return }
  var corrected = copy @shown
  corrected[at] = wanted
  (quote, replacement) = (text_of(@shown, :de), text_of(corrected, :de))
  @leaflet = with_row(@leaflet, :de, quote, replacement, :some_new) else return
  @draft[at] = wanted
}

// Asks to add an amount, or to delete it if the box has it.
fn Offer.toggle(edit self, amount: Amount, spots: [Spot; 3]) {
  @ask(amount, if @shown[Int(amount)] is none { Entry { spots } } else { none })
}

fn Offer.approve(edit self) {
  any_difference = Allowed { editions_differ: true, figures_differ: true }
  _ = @leaflet.approve(Selection { page: 1 }, any_difference) catch _ { 0 }
}

fn Offer.listed(self, language: Language) -> List<Change> {
  unrequested(@leaflet.product("box").edition(language))
}

fn Offer.is_closed(self) -> Bool { not @leaflet.corrections.any(each => each.is_open()) }

fn Offer.expect_clean(self) {
  for language in Language.all { expect @listed(language) == [] }
}

type Step = toggle(Amount, [Spot; 3]) | change(Amount) | send | approve

fn Offer.take_step(edit self, step: Step) {
  match step {
    :toggle(amount, spots) => @toggle(amount, spots)
    :change(amount) => if @shown[Int(amount)] is some(entry) {
      @ask(amount, Entry { ..entry, is_changed: not entry.is_changed })
    }
    :send => @send()
    :approve => @approve()
  }
}

test "nothing is listed while the proofs add and delete just what was requested" (
  first: Entries,
  steps: List<Step>,
) {
  expect_clean_steps(first, steps)
}

fn expect_clean_steps(first: Entries, steps: [Step]) {
  var offer = Offer(first)
  for step in steps + [Step.send] {
    offer.take_step(step)
    offer.expect_clean()
  }
}

fn after_word(word: Word, space: Space) -> [Spot; 3] { [Spot { word, is_before: false, space }; 3] }

test "a price isn't listed if it's asked back beside the one that was added in its place" {
  spots = after_word(0, :plain)
  expect_clean_steps(
    [none, none, none, Entry { spots: after_word(0, :fixed) }, none, none],
    [
      :toggle(:price, spots),
      :send,
      :toggle(:former, spots),
      :send,
      :toggle(:price, [after_word(1, :plain)[0], spots[1], spots[2]]),
    ],
  )
}

test "a space isn't listed if it's left between amounts which were deleted in turn" {
  spots = after_word(2, :fixed)
  expect_clean_steps(
    [Entry { spots }, Entry { spots }, Entry { spots }, none, none, none],
    [:toggle(:count, spots), :send, :toggle(:weight, spots), :toggle(:portion, spots)],
  )
}

test "two weights aren't listed if they're deleted, and then added again in another order" {
  spots = after_word(0, :plain)
  in_front = [Spot { word: 0, is_before: true, space: :plain }, spots[1], after_word(0, :line)[2]]
  deleted: List<Step> = [:toggle(:portion, spots), :send, :toggle(:weight, spots)]
  added: List<Step> = [:toggle(:portion, in_front), :send, :toggle(:weight, spots)]
  expect_clean_steps([none, Entry { spots }, Entry { spots }, none, none, none], deleted + added)
}

test "a weight isn't listed if it's asked back elsewhere, after another was added as it went" {
  spots = after_word(0, :plain)
  in_front = [spots[0], spots[1], Spot { word: 0, is_before: true, space: :plain }]
  added: List<Step> = [
    :toggle(:weight, spots),
    :send,
    :toggle(:weight, spots),
    :toggle(:portion, spots),
    :send,
    :approve,
  ]
  exchanged: List<Step> = [:toggle(:weight, after_word(1, :plain)), :toggle(:portion, spots), :send]
  expect_clean_steps([none; 6], added + exchanged + [Step.toggle(:portion, in_front)])
}

test "a weight isn't listed if it's added on the wrong side of one which was corrected" {
  (first, second) = (after_word(0, :plain), after_word(1, :plain))
  come_and_gone: List<Step> = [:toggle(:portion, first), :send, :toggle(:portion, first), :send]
  added: List<Step> = [:toggle(:weight, second), :send, :toggle(:portion, first), :send]
  changed: List<Step> = [:change(:weight), :toggle(:portion, first), :send]
  misplaced = Step.toggle(:portion, [first[0], first[1], second[2]])
  expect_clean_steps([none; 6], come_and_gone + added + changed + [misplaced])
}

test "nothing is listed when a proof adds a wrong amount, or goes back to the old text" (
  first: Entries,
  amount: Amount,
  spots: [Spot; 3],
  is_approved: Bool,
) {
  var offer = Offer(first)
  offer.toggle(amount, spots)
  right = offer.draft

  // A wrong amount is only the correction's if it's where the right one would close it.
  var trial = copy offer, wrong = right
  trial.send()
  if edit wrong[Int(amount)] is some(entry) { entry.is_changed = trial.is_closed() }
  for entries in [wrong, right, first] {
    offer.draft = entries
    offer.send()
    offer.expect_clean()
    if is_approved { offer.approve() }
  }
}

// What a designer may do beside a word, and so beside any amount that comes or goes there.
table Slip | text: Str {
  word     | "neu"
  comma    | ","
  dash     | "–"
  space    | ""
  figure   | "500 ml"
  weight   | "80 g"
  price    | "0.50"
}

test "any other change is listed beside amounts that come and go on request" (
  first: Entries,
  steps: List<Step>,
  slip: Slip,
  at: u8,
) {
  var offer = Offer(first)
  for step in steps { offer.take_step(step) }
  var texts = Language.all.map(language => text_of(offer.draft, language))
  french = tokens.fused(tokens.split(texts[1]))
  gaps = List.filled_by(french.size, each => each).filter(each => french[each].is_space())
  gap = gaps[Int(at) % gaps.size]
  texts[1] = "{tokens.join(french[..gap])} {slip.text}{tokens.join(french[gap..])}"
  send_texts(edit offer.leaflet, texts)
  quotes =
    offer.listed(:fr).filter_map(change => if change is :wording(_, to) { copy to } else { none })
  if slip is :word | :comma | :dash | :space {
    expect quotes.any(quote => quote.contains(" {slip.text}"))
    return
  }

  // Of two amounts side by side, either may be quoted. One in the very place of a deleted one
  // changes no wording, so another line names it.
  if not quotes.is_empty() { return }
  expect offer.leaflet.corrections.any(each => each.kind is :price(_, []) | :figure(_, []))
  expect checklist.lines(offer.leaflet, none).any(line => {
    line.contains(slip.text) and (line.contains("FR, not requested") or line.contains("[ ] #"))
  })
}

test "an added or deleted amount is listed if its correction was withdrawn" (
  first: Entries,
  amount: Amount,
  spots: [Spot; 3],
) {
  var offer = Offer(first)
  offer.toggle(amount, spots)
  send_texts(edit offer.leaflet, [
    text_of(first, :de),
    text_of(offer.draft, :fr),
    text_of(first, :it),
  ])
  offer.leaflet.withdraw(offer.leaflet.corrections.size)
  expect offer.listed(:fr).any(change => change is :wording(_, _))
}

test "a move of an added amount is listed once the addition is approved" (
  first: Entries,
  amount: Amount,
  spot: Spot,
) {
  var offer = Offer(first)
  offer.toggle(amount, [spot; 3])
  offer.send()
  offer.approve()
  if not offer.is_closed() { return }
  edit entry = offer.draft[Int(amount)] else return
  entry.spots[1].is_before = not spot.is_before
  offer.send()
  expect offer.listed(:fr) != []
}

test "two figures that change places are listed, whatever else comes and goes" (
  first: Entries,
  spots: [[Spot; 3]; 2],
  rows: List<(Amount, [Spot; 3])>,
) {
  if spots[0][1].word == spots[1][1].word { return }
  (one, other) = (Int(Amount.count), Int(each(Amount.weight, Amount.discount)))
  var entries = copy first
  entries[one] = Entry { spots: spots[0] }
  entries[other] = Entry { spots: spots[1] }
  var offer = Offer(entries)
  for (amount, places) in rows {
    if Int(amount) != one and Int(amount) != other { offer.toggle(amount, places) }
  }

  offer.draft[one] = Entry { spots: [spots[0][0], spots[1][1], spots[0][2]] }
  offer.draft[other] = Entry { spots: [spots[1][0], spots[0][1], spots[1][2]] }
  offer.send()
  expect offer.listed(:fr) != []
}
