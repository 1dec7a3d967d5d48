// What the tests in commands/ share. They run the real main on a simulated machine.
import server/scenarios { read_file, run_command, write_file }

pub const first_proof = """
  page;box;language;text
  1;apples;de;Aepfel rot, 1 kg, 4.95 statt 5.95
  1;apples;fr;Pommes rouges, 1 kg, 4,95 au lieu de 5,95
  1;apples;it;Mele rosse, 1 kg, 4.95 invece di 5.95
  2;milk;de;Milch 1 l 1.60
  2;milk;fr;Lait 1 l 1.60
  2;milk;it;Latte 1 l 1.60
  """

pub const nothing_again = "Nothing to approve again.\n"

// Runs a test's commands on a machine that has the program, and no files.
pub fn with_machine(scene: fn()) { scenarios.run(main, autostart: false, scene) }

// Runs a test's commands on a machine where the leaflet `w` has had its first proof.
pub fn with_leaflet(scene: fn()) {
  with_machine(() => {
    expect send_proof([]) == "Round 1 added.\n"
    scene()
  })
}

// Starts over with a leaflet of one box, which has these texts.
pub fn with_offer(german: Str, french: Str, italian: Str, scene: fn()) {
  with_machine(() => {
    send_offer(german, french, italian)
    scene()
  })
}

// Runs a command that has to succeed, and returns what it prints.
pub fn output(command: Str) -> Text {
  ran = run_command("w {command}")
  expect ran.stderr == "" and ran.exit_code == 0
  ran.stdout
}

// Runs a command that has to be refused and change nothing, and returns its message.
pub fn refusal(command: Str) -> Text {
  before = scenarios.read_file_bytes("w")
  ran = run_command("w {command}")
  expect ran.stdout == "" and ran.exit_code == 1
  expect scenarios.read_file_bytes("w") == before
  ran.stderr.trim_prefix("leaflet: ").trim()
}

// Writes the rows to a file, and returns the command that requests them.
pub fn request(rows: Str) -> Text {
  write_file("requests.csv", "box;language;old;new\n{rows}")
  "request requests.csv"
}

// Adds a round that's the first proof with these replacements.
pub fn send_proof(edits: [(Str, Str)]) -> Text {
  var sheet: Text = first_proof
  for (from, to) in edits {
    expect sheet.contains(from)
    sheet = sheet.replace(from, to)
  }

  write_file("proof.csv", sheet)
  output("proof proof.csv")
}

// Adds a round that's the last one with these replacements.
pub fn send_next(edits: [(Str, Str)]) -> Text {
  var sheet = read_file("proof.csv") else panic("there has been a round")
  for (from, to) in edits { sheet = sheet.replace(from, to) }
  write_file("proof.csv", sheet)
  output("proof proof.csv")
}

// Adds a round in which the apples have these texts. The Italian one is ordered like the German.
pub fn send_apples(german: Str, french: Str) -> Text {
  send_proof([
    ("Aepfel rot, 1 kg, 4.95 statt 5.95", german),
    ("Pommes rouges, 1 kg, 4,95 au lieu de 5,95", french),
    ("Mele rosse, 1 kg, 4.95 invece di 5.95", german),
  ])
}

pub fn send_offer(german: Str, french: Str, italian: Str) {
  rows = "1;offer;de;{german}\n1;offer;fr;{french}\n1;offer;it;{italian}"
  write_file("proof.csv", "page;box;language;text\n{rows}")
  _ = output("proof proof.csv")
}

pub fn send_everywhere(text: Str) { send_offer(text, text, text) }

// Returns the items on one page's checklist, without the headings.
pub fn items_on(page: Int) -> List<Text> {
  output("checklist --page {page}")
    .lines()
    .filter(line => line.starts_with("    "))
    .map(line => copy line.trim())
}

// The changes that a page lists as not requested, each after its language.
pub fn unrequested_on(page: Int) -> List<Text> {
  items_on(page)
    .filter(item => item.contains("not requested"))
    .map(item => item.replace(", not requested", "").replace("[ ] ", ""))
}

// What the checklist says of each correction of figures, after its number.
pub fn figure_items() -> List<Text> {
  items_on(1).filter_map(item => item.cut_text(" figure ").1.map(rest => copy rest))
}

// Each correction's status, in the order of their numbers.
pub fn statuses() -> List<Text> {
  output("corrections")
    .lines()
    .filter(line => line.starts_with("#"))
    .map(line => copy (line.cut_last(':').1 else "").trim())
}
