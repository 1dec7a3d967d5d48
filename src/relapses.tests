// Corrects a box over several rounds, and then tries each way in which an error could come back.
// The model knows what stands in each of the box's slots, without comparing any texts.
import ./changes
import ./editions { Appearance, Language }
import ./leaflets { Leaflet, Selection }
import ./requests { Request }

// There are only two values, so that the amounts of a box are often equal.
table Subject | written: Str | printed: Str {
  prices      | "5.95/3.95"  | "5.95/3.95"
  weights     | "500 g/1 kg" | "500 g/1000 g"
}

type Value = Int where 0 <= it <= 1
type Slot = Int where 0 <= it <= 2
type Amounts = [Value?; 3]

const labels: List<Text> = ["statt", "nur", "Kilo"]

fn Subject.text(self, amounts: Amounts) -> Text {
  var text = "Äpfel"
  for slot, amount in amounts {
    text.add(" {labels[slot]}")
    if amount is some(value) { text.add(" {@written.split('/').list()[value]}") }
  }

  text
}

fn Leaflet.show(edit self, text: Str) {
  _ = @add_round(
    Map.of(Language.all, language => (("box", language), Appearance { text, page: 1 }))
  )
}

// Returns false, and files nothing, if the row conflicts with another or only repeats one.
fn Leaflet.ask(edit self, languages: [Language], quote: Str, replacement: Str) -> Bool {
  var next = copy self
  for language in languages {
    filings = next.file_request(
      Request { box: "box", language, quote, replacement },
      anew: true,
    ) catch _ {
      return false
    }

    if language == languages[0] and not filings.all(filing => filing.is_new) { return false }
  }

  self = next
  true
}

fn Leaflet.lists_change(self, language: Language) -> Bool {
  not changes.unrequested(@product("box").edition(language)).is_empty()
}

type Step = set(Slot, Value?) | send | approve
type Steps = List<Step> where it.size <= 6

test "a deleted amount that comes back anywhere reopens its correction, or is listed" (
  subject: Subject,
  first: Amounts,
  deleted: Slot,
  steps: Steps,
) {
  languages: List<Language> = each([:de], [:de, :fr, :it])
  var leaflet = Leaflet(), shown = first
  shown[deleted] = first[deleted] else 0
  leaflet.show(subject.text(shown))
  var draft = shown
  for step in [Step.set(deleted, none)] + steps + [Step.send] {
    match step {
      :set(slot, value) => {
        var wanted = copy shown
        wanted[slot] = value
        is_free = draft[slot] == shown[slot]
        if is_free and leaflet.ask(languages, subject.text(shown), subject.text(wanted)) {
          draft[slot] = value
        }
      }
      :send => {
        shown = draft
        leaflet.show(subject.text(shown))
      }
      :approve => _ = leaflet.approve(Selection { page: 1 }) catch _ { 0 }
    }
  }

  if leaflet.corrections.any(each => each.is_open()) { return }
  for code in 0..27 {
    var last: Amounts = [none; 3]
    for slot in 0..3 { last[slot] = Value.of(code / Int(3).pow(slot) % 3) }
    expect_caught(leaflet, subject, shown, last)
  }
}

fn expect_caught(right: Leaflet, subject: Subject, shown: Amounts, last: Amounts) {
  var leaflet = copy right
  leaflet.show(subject.text(last))
  for value, amount in subject.printed.split('/').list() {
    deletions = right.corrections.filter(each => {
      each.status is :applied
        and each.kind is :price(from, []) | :figure(from, [])
        and from.has(amount)
    })

    is_back = last.count(each => each == value) > shown.count(each => each == value)
    if not is_back or deletions.is_empty() { continue }

    // In the place of another correction, it's the wrong amount that this one's line names.
    is_named = leaflet.corrections.any(each => {
      each.status is :different | :undone
        and each.kind is not :wording
        and each.places_in(leaflet.product("box").fr) is some(places)
        and places.any(place => place.shown.any(token => token.text == amount))
    })

    is_reopened = deletions.any(each => leaflet.correction(each.number).is_open())
    is_caught = is_reopened or is_named or leaflet.lists_change(:fr)
    expect (subject.text(last), is_caught) == (subject.text(last), true)
  }
}
