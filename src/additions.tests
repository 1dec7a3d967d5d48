// French rows add words, while German ones delete amounts from all editions. The model knows which
// of the box's parts each edition has, without comparing any texts.
import ./changes
import ./editions { Language }
import ./helpers { send_texts, with_row }
import ./leaflets { Leaflet, Selection }

table Part | text: Str | is_amount: Bool {
  count    | "6 x"     | true
  volume   | "50 cl"   | true
  weight   | "1 kg"    | true
  price    | "4.95"    | true
  former   | "7.–"     | true
  cola     | "Cola"    | false
  each     | "je"      | false
}

// A word may be added before each part, and after the last.
const words: List<Text> = ["PET", "Zero", "Bio", "neu", "mild", "Max"]
type Gap = Int where 0 <= it <= 5
type Parts = List<Part> where it.size <= 5

data State { added: Set<Gap> = Set(), deleted: Set<Part> = Set() }

fn State.text(self, parts: [Part], language: Language) -> Text {
  var texts = List<Text>()
  for at in 0..=parts.size {
    if language is :fr and @added.has(at) { texts.push(words[at]) }
    if parts.get(at) is some(part) and not @deleted.has(part) { texts.push(part.text) }
  }

  texts.join(" ")
}

data Offer { leaflet: Leaflet, parts: List<Part>, shown: State, draft: State }

fn Offer.send(edit self) {
  @shown = @draft
  send_texts(edit @leaflet, Language.all.map(language => @shown.text(@parts, language)))
}

// The next proof does what the row asks, unless it conflicts with another or only repeats one.
fn Offer.ask(edit self, language: Language, added: [Gap], deleted: [Part]) {
  if added.any(gap => @draft.added.has(gap)) or deleted.any(part => @draft.deleted.has(part)) {
    return
  }

  // Two rows for one point wouldn't say whose word comes first.
  waiting = @draft.added.difference(@shown.added)
  if added.any(gap => waiting.any(other => @is_one_point(gap, other))) { return }
  var wanted = copy @shown
  wanted.added.extend(added)
  wanted.deleted.extend(deleted)
  (quote, replacement) = (@shown.text(@parts, language), wanted.text(@parts, language))
  @leaflet = with_row(@leaflet, language, quote, replacement, :all_new) else return
  @draft.added.extend(added)
  @draft.deleted.extend(deleted)
}

fn Offer.is_one_point(self, gap: Gap, other: Gap) -> Bool {
  @parts[min(gap, other)..max(gap, other)].all(part => @shown.deleted.has(part))
}

fn Offer.expect_done(self) {
  for correction in @leaflet.corrections {
    expect (correction.request, correction.is_open()) == (correction.request, false)
  }

  for language in Language.all {
    expect changes.unrequested(@leaflet.product("box").edition(language)) == []
  }
}

type Step = add(Gap, Gap) | delete(Part) | send | approve
type Steps = List<Step> where it.size <= 8

test "words that are added as requested are applied, whatever amounts are deleted" (
  drawn: Parts,
  steps: Steps,
) {
  parts = Set.of(drawn).keys()
  var offer = Offer { leaflet: Leaflet(), parts, shown: State {}, draft: State {} }
  offer.send()
  for step in steps + [Step.send] {
    match step {
      :add(one, other) => offer.ask(:fr, [one, other].map(gap => gap % (parts.size + 1)), [])
      :delete(part) => if part.is_amount and parts.has(part) { offer.ask(:de, [], [part]) }
      :send => {
        offer.send()
        offer.expect_done()
      }
      :approve => _ = offer.leaflet.approve(Selection { page: 1 }) catch _ { 0 }
    }
  }
}
