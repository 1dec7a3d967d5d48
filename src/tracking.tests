import ./pieces { Reading, reading_of }

// Tracks `before`, `original` and `after` as one text, with correction 1 on the middle one.
fn marked(before: Str, original: Str, after: Str, wanted: Str) -> TrackedText {
  var tracked = TrackedText(:wording, tokens.split("{before}{original}{after}"))
  start = tokens.split(before).size
  end = start + tokens.split(original).size
  tracked.add_mark(1, Edit { start, end, wanted: tokens.split(wanted), comparison: :loose })
  tracked
}

// Returns how correction 1 reads after these versions of the text.
fn TrackedText.after(self, versions: [Str]) -> Reading {
  var tracked = copy self
  for version in versions {
    tracked.follow(if @layer is :prices { prices_in(version) } else { tokens.split(version) })
  }

  reading_of(tracked.pieces_of(1))
}

test "a replacement is read at its own place" {
  tracked = marked("Bio ", "Aepfel", " und Aepfel", wanted: "Äpfel")
  expect tracked.after(["Bio Äpfel und Aepfel"]) == :requested
  expect tracked.after(["Neu: Bio\nÄpfel und Birnen"]) == :requested
  expect tracked.after(["Bio Aepfel und Äpfel"]) == :unchanged
  expect tracked.after(["Bio Apfel und Äpfel"]) == :different
  expect tracked.after(["Bio Äpfel und Aepfel", "Bio Aepfel und Aepfel"]) == :reverted
}

test "an insertion or a deletion has to be made in full" {
  insertion = marked("Bio", "", " Äpfel", wanted: " Suisse Knospe")
  expect insertion.after(["Bio Suisse Knospe Äpfel"]) == :requested
  expect insertion.after(["Bio Suisse Äpfel"]) == :different
  expect insertion.after(["Bio Äpfel!"]) == :unchanged
  deletion = marked("Äpfel", " sehr schön rot", " im Netz", wanted: "")
  expect deletion.after(["Äpfel im Netz"]) == :requested
  expect deletion.after(["Äpfel rot im Netz"]) == :different
  expect deletion.after(["Äpfel grün im Netz"]) == :different
}

test "a mark finds its place again after any text at all" (garbled: Text) {
  tracked = marked("rot, süss", ",", " saftig, frisch", wanted: ".")
  expect tracked.after([garbled, "rot, süss. saftig, frisch"]) == :requested
  expect tracked.after([garbled, "rot, süss, saftig. frisch"]) is :unchanged | :reverted
}

test "a space that a garbled proof had lost isn't left over from a correction once it's back" {
  tracked = marked("rot, süss", ",", " saftig, frisch", wanted: ".")
  expect tracked.after(["saftig. frisch", "rot, süss, saftig. frisch"]) == :unchanged
}

fn prices_in(text: Str) -> List<Token> { tokens.prices(tokens.split(text)) }

// Tracks a list of prices through these versions, and marks one in the last as correction 1.
fn marked_price(versions: [Str], at: Size, wanted: Str) -> TrackedText {
  var tracked = TrackedText(:prices, prices_in(versions[0]))
  for version in versions[1..] { tracked.follow(prices_in(version)) }
  tracked.add_mark(1, Edit {
    start: at,
    end: at + 1,
    wanted: prices_in(wanted),
    comparison: :exact,
  })

  tracked
}

test "a price keeps its position while the box has as many prices" {
  tracked = marked_price(["1.00 2.00 3.00"], 1, wanted: "9.00")
  expect tracked.after(["9.00 3.00 4.00"]) == :different
  expect tracked.after(["0.50 1.00 9.00"]) == :different
  expect tracked.after(["7.00", "9.00 3.00 4.00"]) == :different
  expect tracked.after(["2.00 9.00 1.00"]) == :requested

  // Nobody has approved the third price yet.
  grown = marked_price(["1.00 2.00", "1.00 2.00 3.00"], 1, wanted: "9.00")
  expect grown.after(["0.50 1.00 9.00"]) == :different
}

test "a price is found by its amount once others are added or dropped" {
  tracked = marked_price(["1.00 2.00 3.00"], 1, wanted: "9.00")
  expect tracked.after(["9.00 3.00"]) == :requested
  expect tracked.after(["0.50 1.00 2.00 3.00"]) == :unchanged
  expect tracked.after(["5.00 6.00 7.00 8.00", each("9.00 3.00 4.00 5.00", "0.10 0.50 1.00 9.00")])
    == :requested
}

test "a new price that's added beside the old one hasn't replaced it" {
  tracked = marked_price(["1.00 2.00"], 0, wanted: "9.00")
  both = each("1.00 9.00 2.00", "9.00 1.00 2.00", "1.00 9.00 3.00")
  expect tracked.after([both]) == :unchanged
  expect tracked.after(["9.00 2.00", both]) == :reverted
  expect tracked.after([both, "9.00 2.00"]) == :requested
}

test "a price isn't deleted by dropping its neighbor" {
  tracked = marked_price(["1.00 2.00"], 1, wanted: "")
  expect tracked.after(["2.00"]) == :unchanged
  expect tracked.after(["2.00", "1.00"]) == :requested
}

test "a price that was added is undone when the box goes back to what it was" {
  var tracked = TrackedText(:prices, prices_in("2.00"))
  tracked.add_mark(1, Edit { start: 1, end: 1, wanted: prices_in("1.50"), comparison: :exact })
  expect tracked.after(["1.50", "2.00"]) == :reverted
}

test "a range that cuts into a correction's place takes in all that was agreed there" {
  var tracked = marked("a ", "b", " c", wanted: "x y z")
  tracked.follow(tokens.split("a x y z c"))
  expect tracked.agreed_range(0, 2) == (0, 2)
  expect tracked.agreed_range(0, 3) == (0, 3)
  expect tracked.agreed_range(4, 5) == (2, 3)
  expect tracked.agreed_range(6, 9) == (2, 5)
  expect tracked.agreed_range(7, 9) == (3, 5)
}
