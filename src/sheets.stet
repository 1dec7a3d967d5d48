// Reads the CSV files that designers and reviewers supply.
import csv
import unicode
import ./editions { Appearance, Language, Page }
import ./products { Proof }
import ./refusals { Refusal }
import ./requests { Request }

data BoxRow { page: Page, box: Text, language: Text, text: Text, position: Text = "" }
BoxRow is csv.Csv

data RequestRow { box: Text, language: Text, quote: Text, replacement: Text }
RequestRow is csv.Csv { quote as "old", replacement as "new" }

// Adds one file's boxes, since a round may come in several files.
pub fn read_boxes(edit proof: Proof, sheet: Str) {
  each_row<BoxRow>(sheet, required: ["page", "box", "language", "text"], (_, row) => {
    name = box_name(row.box)
    language = language_named(row.language)
    if proof.has((name, language)) {
      fail Refusal { message: "box {name} appears twice in {language.label}" }
    }

    proof[(name, language)] = Appearance {
      text: normalized(row.text),
      page: row.page,
      position: normalized(row.position.trim()),
    }
  })
}

// Returns each request with its line.
pub fn read_requests(sheet: Str) -> List<(Int, Request)> {
  var found = List<(Int, Request)>()
  each_row<RequestRow>(sheet, required: ["box", "language", "old", "new"], (line, row) => {
    found.push(
      (
        line,
        Request {
          box: box_name(row.box),
          language: language_named(row.language),
          quote: normalized(row.quote),
          replacement: normalized(row.replacement),
        },
      )
    )
  })

  found
}

// Passes on each row that isn't blank, and adds its line to a refusal.
fn each_row<Row: csv.Csv + Owned>(
  sheet: Str,
  required: [Text],
  handle: fn(Int, Row) fails Refusal,
) {
  {
    // The header alone decides the separator, since the texts are full of commas.
    var reader = csv.named_reader(sheet, csv.guess_separator(sheet.cut('\n').0))
    reader.rename_columns(name => name.trim().lower_ascii())

    // A file whose only line isn't a header would otherwise pass for one with no rows.
    if required.first_where(column => not reader.names.has(column)) is some(column) {
      fail Refusal { message: "the header has no column {column}" }
    }

    while reader.next() {
      if reader.row.all(cell => cell.is_blank()) { continue }
      handle(reader.line, reader.decode<Row>(csv.RecordOptions {
        allow_missing: ["position"],
      })) catch Refusal(refusal) {
        fail Refusal { message: "line {reader.line}: {refusal.message}" }
      }
    }
  } catch e {
    match e {
      Refusal(refusal) => fail refusal
      csv.ParseError(problem) => fail Refusal { message: "{problem}" }
      csv.RecordError(problem) => fail Refusal { message: "{problem}" }
    }
  }
}

pub fn box_name(cell: Str) -> Text {
  name = normalized(unicode.trim(cell))
  if name.is_empty() { fail Refusal { message: "the box has no name" } }
  name
}

fn language_named(cell: Str) -> Language {
  Language.from_name(cell.trim().lower_ascii())
    else fail Refusal { message: "the language has to be de, fr or it, not \"{cell}\"" }
}

// Programs differ in how they encode accents and line breaks, which is no change to the text.
fn normalized(cell: Str) -> Text { unicode.nfc(cell.replace("\r\n", "\n").replace("\r", "\n")) }
