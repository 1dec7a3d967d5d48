// The command line, and all that touches files. The other modules use no ports.
import bytes
import cli
import crc
import io
import printf
import system
import ./checklist
import ./corrections { Status }
import ./display { summary, title }
import ./editions { Language, Page }
import ./history
import ./leaflets { Allowed, Leaflet, Selection }
import ./products { Proof }
import ./refusals { Refusal }
import ./sheets

// Follows requested corrections across the proofs of a leaflet in German, French and Italian.
data Options {
  leaflet: cli.File,  // the file that remembers this leaflet, which the first proof creates
  command: Command,
}

type Command =
  | proof(csv: Files)  // add a round, from the columns page, box, language and text
  // ask for corrections, from the columns box, language, old and new
  | request(csv: cli.File, Requesting)
  | checklist(Checklist)        // print what's done and what's left on each page
  | approve(Approve)            // approve boxes as they stand
  | reapprove                   // give lost approvals back where the approved text is back
  | accept(numbers: Numbers)    // agree to corrections that were applied differently
  | withdraw(numbers: Numbers)  // give up corrections that are open
  | corrections                 // print every correction, and its status over the rounds
  | history(box: Text)          // print a box's text in every round

type Files = List<cli.File> where it.size > 0
type Numbers = List<Int> where it.size > 0

data Requesting {
  anew: Bool,  // rows that were filed before ask again, if they match the text
}

data Checklist {
  page: Page?,  // only this page
}

data Approve {
  boxes: List<Text>,
  page: Page?,            // the boxes on this page
  language: Language?,    // only this edition
  editions_differ: Bool,  // even if their prices differ, or one lacks the box
  figures_differ: Bool,   // even if their discounts, weights, volumes or counts differ
} where boxes.size > 0 or page is not none, "name some boxes, or a --page"

Options is cli.Cli { leaflet as "LEAFLET", command as "COMMAND" }
Approve is cli.Cli { boxes as "BOX", language as "--language" }

// The leaflet's file is only ever replaced whole, while other runs wait.
claim never uses files except [files.read, io.update]

// Returns the lines to print.
fn run(options: Options) -> List<Text> {
  path = options.leaflet.path()
  match options.command {
    :proof(files) => add_round(path, files)
    :request(file, Requesting { anew }) => file_requests(path, file, anew)
    :checklist(Checklist { page }) => checklist.lines(load(path), page)
    :approve(choice) => approve(path, choice)
    :reapprove => reapprove(path)
    :accept(numbers) => decide(path, numbers, (edit leaflet, number) => leaflet.accept(number))
    :withdraw(numbers) => decide(path, numbers, (edit leaflet, number) => leaflet.withdraw(number))
    :corrections => history.of_corrections(load(path))
    :history(box) => history.of_box(load(path), sheets.box_name(box))
  }
}

fn add_round(path: Path, files: [cli.File]) -> List<Text> {
  var proof = Proof()
  for file in files {
    sheets.read_boxes(edit proof, io.read_text(file.path())) catch Refusal(refusal) {
      fail Refusal { message: "{file}: {refusal.message}" }
    }
  }

  change(path, may_create: true, (edit leaflet) => {
    if not leaflet.add_round(proof) {
      return ["This is the same proof as round {leaflet.round}, so no round was added."]
    }

    counts = Status.all.filter_map(status => {
      count = leaflet.corrections.count(correction => correction.status == status)
      if count == 0 { none } else { "  {count} {status.label}" }
    })

    ["Round {leaflet.round} added."] + counts
  })
}

// Files all of the requests or none. It reports every row that's wrong, and not just the first.
fn file_requests(path: Path, file: cli.File, anew: Bool) -> List<Text> {
  requests = sheets.read_requests(io.read_text(file.path())) catch Refusal(refusal) {
    fail Refusal { message: "{file}: {refusal.message}" }
  }

  change(path, (edit leaflet) => {
    var lines = List<Text>(), problems = List<Text>()
    for (line, request) in requests {
      filings = leaflet.file_request(request, anew) catch refusal {
        problems.push("{file}: line {line}: {refusal.message}")
        continue
      }

      for filing in filings {
        correction = leaflet.correction(filing.number)
        lines.push(
          if filing.is_new {
            "Added {title(correction)}"
          } else {
            "Line {line} repeats {summary(correction)}"
          }
        )
      }
    }

    if not problems.is_empty() { fail Refusal { message: problems.join("\n") } }
    if lines.is_empty() { ["There are no requests in {file}."] } else { lines }
  })
}

fn approve(path: Path, choice: Approve) -> List<Text> {
  names = choice.boxes.map(box => sheets.box_name(box))
  selection = Selection { names, page: choice.page, language: choice.language }
  allowed = Allowed {
    editions_differ: choice.editions_differ,
    figures_differ: choice.figures_differ,
  }

  change(path, (edit leaflet) => {
    count = leaflet.approve(selection, allowed)
    [approval_line(count, leaflet.round)]
  })
}

fn reapprove(path: Path) -> List<Text> {
  change(path, (edit leaflet) => {
    count = leaflet.reapprove()
    if count == 0 { ["Nothing to approve again."] } else { [approval_line(count, leaflet.round)] }
  })
}

fn approval_line(count: Int, round: Int) -> Text {
  "Approved {count.with_noun("text", "texts")} as of round {round}."
}

// Makes the same decision on each of these corrections.
fn decide(
  path: Path,
  numbers: [Int],
  decision: readonly fn(edit Leaflet, Int) fails Refusal,
) -> List<Text> {
  change(path, (edit leaflet) => {
    var lines = List<Text>()
    for number in Set.of(numbers) {
      decision(edit leaflet, number)
      lines.push(summary(leaflet.correction(number)))
    }

    lines
  })
}

// Every command that saves goes through here. Other runs wait, and nothing is saved on a refusal.
fn change(
  path: Path,
  may_create: Bool = false,
  apply: readonly fn(edit Leaflet) -> List<Text> fails Refusal,
) -> List<Text> {
  var lines = List<Text>()
  io.update(path, saved => {
    var leaflet = match saved {
      some(contents) => decode(contents)
      none if may_create => Leaflet()
      none => fail io.error(path, :missing)
    }

    lines = apply(edit leaflet)
    encode(leaflet)
  })

  lines
}

fn load(path: Path) -> Leaflet { decode(io.read(path)) }

// The file ends with a checksum, since a damaged one could otherwise read as another price.
fn encode(leaflet: Leaflet) -> List<u8> {
  var saved = bytes.encode(leaflet)
  saved.put_be32(crc.crc32(0, saved))
  saved
}

fn decode(saved: [u8]) -> Leaflet {
  end = saved.size - 4
  if saved.be32(end) is some(checksum) and checksum == crc.crc32(0, saved[..end]) {
    var decoded = bytes.try_decode<Leaflet>(saved[..end])
    if edit decoded is some(leaflet) {
      leaflet.upgrade_if_old()
      return leaflet
    }
  }

  fail Refusal { message: "the first argument isn't a leaflet's file, or it's damaged" }
}

fn main() -> u8 {
  options = cli.read<Options>("leaflet") catch e { return cli.report(e) }
  lines = run(options) catch e {
    return match e {
      Refusal(refusal) => {
        for line in refusal.message.lines() { Log.line("leaflet: {system.unquoted_line(line)}") }
        1
      }
      io.Error(problem) => io.report(2, "leaflet: {problem}")
    }
  }

  for line in lines { Console.print(printf.replace_control_chars(line)) }

  0
}
