// Corrects a box over several rounds, and then tries each way in which an error could come back.
// The model knows what stands in each of the box's slots, without comparing any texts.
import ./changes
import ./editions { Language }
import ./helpers { Novelty, send_texts, with_row }
import ./leaflets { Leaflet, Selection }

// There are only two values, so that the amounts of a box are often equal.
table Subject | written: Str | printed: Str {
  prices      | "5.95/3.95"  | "5.95/3.95"
  weights     | "500 g/1 kg" | "500 g/1000 g"
}

type Value = Int where 0 <= it <= 1
type Slot = Int where 0 <= it <= 2
type Amounts = [Value?; 3]

const labels: List<Text> = ["statt", "nur", "Kilo"]

fn Subject.text(self, amounts: Amounts) -> Text {
  var text = "Äpfel"
  for slot, amount in amounts {
    text.add(" {labels[slot]}")
    if amount is some(value) { text.add(" {@written.split('/').list()[value]}") }
  }

  text
}

// Has each of these editions send the same row. Returns false, and files nothing, if it conflicts
// with another or only repeats one.
fn Leaflet.ask_in(edit self, languages: [Language], quote: Str, replacement: Str) -> Bool {
  var next = copy self
  for language in languages {
    novelty = if language == languages[0] { Novelty.all_new } else { Novelty.may_repeat }
    next = with_row(next, language, quote, replacement, novelty) else return false
  }

  self = next
  true
}

fn Leaflet.lists_change(self, language: Language) -> Bool {
  not changes.unrequested(@product("box").edition(language)).is_empty()
}

type Step = set(Slot, Value?) | send | approve
type Steps = List<Step> where it.size <= 6

test "a deleted amount that comes back anywhere reopens its correction, or is listed" (
  subject: Subject,
  first: Amounts,
  deleted: Slot,
  steps: Steps,
) {
  languages: List<Language> = each([:de], [:de, :fr, :it])
  var leaflet = Leaflet(), shown = first
  shown[deleted] = first[deleted] else 0
  send_texts(edit leaflet, [subject.text(shown); 3])
  var draft = shown
  for step in [Step.set(deleted, none)] + steps + [Step.send] {
    match step {
      :set(slot, value) => {
        var wanted = copy shown
        wanted[slot] = value
        is_free = draft[slot] == shown[slot]
        if is_free and leaflet.ask_in(languages, subject.text(shown), subject.text(wanted)) {
          draft[slot] = value
        }
      }
      :send => {
        shown = draft
        send_texts(edit leaflet, [subject.text(shown); 3])
      }
      :approve => _ = leaflet.approve(Selection { page: 1 }) catch _ { 0 }
    }
  }

  if leaflet.corrections.any(each => each.is_open()) { return }
  for code in 0..27 {
    var last: Amounts = [none; 3]
    for slot in 0..3 { last[slot] = Value.of(code / Int(3).pow(slot) % 3) }
    expect_caught(leaflet, subject, shown, last)
  }
}

fn expect_caught(right: Leaflet, subject: Subject, shown: Amounts, last: Amounts) {
  var leaflet = copy right
  send_texts(edit leaflet, [subject.text(last); 3])
  for value, amount in subject.printed.split('/').list() {
    deletions = right.corrections.filter(each => {
      each.status is :applied
        and each.kind is :price(from, []) | :figure(from, [])
        and from.has(amount)
    })

    is_back = last.count(each => each == value) > shown.count(each => each == value)
    if not is_back or deletions.is_empty() { continue }

    // In the place of another correction, it's the wrong amount that this one's line names.
    is_named = leaflet.corrections.any(each => {
      each.status is :different | :undone
        and each.kind is not :wording
        and each.places_in(leaflet.product("box").fr) is some(places)
        and places.any(place => place.shown.any(token => token.text == amount))
    })

    is_reopened = deletions.any(each => leaflet.correction(each.number).is_open())
    is_caught = is_reopened or is_named or leaflet.lists_change(:fr)
    expect (subject.text(last), is_caught) == (subject.text(last), true)
  }
}

// Each cell of this box holds one of its texts. A word's last one deletes it.
table Cell | texts: Str                 | is_word: Bool {
  fruit    | "Aepfel/Äpfel/Tafeläpfel/" | true
  weight   | "/1 kg/500 g/1 kg"         | false
  color    | "root/rot/gelb/"           | true
  price    | "4.95//3.95/4.95"          | false
  origin   | "Tesin/Tessin/Wallis/"     | true
}

type Choice = Int where 0 <= it <= 3
type Cells = [Choice; 5]

fn text_of(cells: Cells) -> Text {
  texts = Cell.all.map(cell => copy cell.texts.split('/').list()[cells[Int(cell)]])
  (texts.filter(text => not text.is_empty()) + ["2.50"]).join(" ")
}

// A row changes up to two cells. The next proof follows it, unless it's withdrawn first.
data Row { changes: [(Cell, Choice); 2], is_withdrawn: Bool, is_approved: Bool }
type Rows = List<Row> where it.size <= 4

fn Leaflet.withdraw_from(edit self, first: Int) {
  for number in first..=@corrections.size { @withdraw(number) }
}

test "a corrected word that comes back reopens a correction, or is listed" (
  is_weighed: Bool,
  rows: Rows,
) {
  var leaflet = Leaflet(), shown: Cells = [0, if is_weighed { 1 } else { 0 }, 0, 0, 0]
  var earlier = List<Cells>()
  send_texts(edit leaflet, [text_of(shown); 3])
  for row in rows {
    var wanted = copy shown
    for (cell, choice) in row.changes { wanted[Int(cell)] = choice }
    count = leaflet.corrections.size
    if not leaflet.ask_in([:de], text_of(shown), text_of(wanted)) { continue }
    if row.is_withdrawn {
      leaflet.withdraw_from(count + 1)
    } else {
      earlier.push(shown)
      shown = wanted
      send_texts(edit leaflet, [text_of(shown); 3])
    }

    if row.is_approved {
      _ = leaflet.approve(Selection { page: 1, language: :de }) catch _ { 0 }
    }
  }

  for cells in earlier {
    for cell in Cell.all.filter(cell => cell.is_word and cells[Int(cell)] != shown[Int(cell)]) {
      var last = copy shown, next = copy leaflet
      last[Int(cell)] = cells[Int(cell)]
      send_texts(edit next, [text_of(last); 3])
      is_open = next.corrections.any(each => each.kind is :wording and each.is_open())
      expect (text_of(last), is_open or next.lists_change(:de)) == (text_of(last), true)
    }
  }
}

test "a corrected word is undone after a withdrawal, whatever amounts its row added beside it" {
  before = each("", "20% ", "2.50 ")
  after = each("", " 1 kg", " 6 x 1 kg", " 3.95", ", 1 kg")
  var leaflet = Leaflet()
  send_texts(edit leaflet, ["Neu: Aepfel je 4.95"; 3])
  expect leaflet.ask_in([:de], "Aepfel", "{before}Äpfel{after}")
  send_texts(edit leaflet, ["Neu: {before}Äpfel{after} je 4.95"; 3])
  count = leaflet.corrections.size
  expect leaflet.ask_in([:de], "Äpfel", "Tafeläpfel")
  is_late = each(false, true)
  if not is_late { leaflet.withdraw_from(count + 1) }
  send_texts(edit leaflet, ["Neu: {before}Aepfel{after} je 4.95"; 3])
  if is_late { leaflet.withdraw_from(count + 1) }
  expect leaflet.correction(1).status is :undone
  send_texts(edit leaflet, ["Neu: {before}Äpfel{after} je 4.95"; 3])
  expect leaflet.correction(1).status is :applied and not leaflet.lists_change(:de)
}
