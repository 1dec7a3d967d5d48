type RowCount = Int where 0 <= it <= 2

// Writes a sheet with those of the columns that are kept. Each row's cells are its number.
fn sheet_of(columns: [Text], is_kept: [Bool], rows: RowCount) -> Text {
  var header: List<Text> = ["remark"]
  for at, column in columns {
    if is_kept[at] { header.push(column) }
  }

  var lines: List<Text> = [header.join(";")]
  for row in 1..=rows {
    lines.push(header.map(column => if column == "language" { "de" } else { "{row}" }).join(";"))
  }

  lines.join("\n")
}

test "a sheet gives all of its rows if it has every column, and is otherwise refused" (
  is_kept: [Bool; 4],
  rows: RowCount,
) {
  expected: Int? = if is_kept == [true; 4] { rows } else { none }
  requests = sheet_of(["box", "language", "old", "new"], is_kept, rows)
  expect (some(read_requests(requests).size) catch _ { none }) == expected

  var proof = Proof()
  count = {
    read_boxes(edit proof, sheet_of(["page", "box", "language", "text"], is_kept, rows))
    some(proof.size)
  } catch _ {
    none
  }

  expect count == expected
}
