// Tracks `before`, `original` and `after` as one text, with correction 1 on the middle one.
fn marked(before: Str, original: Str, after: Str, wanted: Str) -> TrackedText {
  var tracked = TrackedText(:wording, tokens.split("{before}{original}{after}"))
  start = tokens.split(before).size
  end = start + tokens.split(original).size
  tracked.add_mark(1, Edit { start, end, wanted: tokens.split(wanted), comparison: :loose })
  tracked
}

// Returns how correction 1 reads after these versions of the text.
fn TrackedText.after(self, versions: [Str]) -> Reading? {
  var tracked = copy self
  for version in versions { tracked.follow(tokens.split(version)) }
  (try tracked.piece_of(1)).reading()
}

test "a replacement is read at its own place" {
  tracked = marked("Bio ", "Aepfel", " und Aepfel", wanted: "Äpfel")
  expect tracked.after(["Bio Äpfel und Aepfel"]) == :requested
  expect tracked.after(["Neu: Bio\nÄpfel und Birnen"]) == :requested
  expect tracked.after(["Bio Aepfel und Äpfel"]) == :unchanged
  expect tracked.after(["Bio Apfel und Äpfel"]) == :different
  expect tracked.after(["Bio Äpfel und Aepfel", "Bio Aepfel und Aepfel"]) == :reverted
}

test "an insertion or a deletion has to be made in full" {
  insertion = marked("Bio", "", " Äpfel", wanted: " Suisse Knospe")
  expect insertion.after(["Bio Suisse Knospe Äpfel"]) == :requested
  expect insertion.after(["Bio Suisse Äpfel"]) == :different
  expect insertion.after(["Bio Äpfel!"]) == :unchanged
  deletion = marked("Äpfel", " sehr schön rot", " im Netz", wanted: "")
  expect deletion.after(["Äpfel im Netz"]) == :requested
  expect deletion.after(["Äpfel rot im Netz"]) == :different
  expect deletion.after(["Äpfel grün im Netz"]) == :different
}

test "a mark finds its place again after any text at all" (garbled: Text) {
  tracked = marked("rot, süss", ",", " saftig, frisch", wanted: ".")
  expect tracked.after([garbled, "rot, süss. saftig, frisch"]) == :requested
  expect tracked.after([garbled, "rot, süss, saftig. frisch"]) is some(:unchanged | :reverted)
}
