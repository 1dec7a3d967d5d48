import ./tokens

// Cuts `text` by a template such as "a |b/c| d", in which every other part has a choice of
// readings.
fn cut_by(template: Str, text: Str, role: Role = :greedy) -> Text {
  var patterns = List<Pattern>()
  for index, part in template.split('|').list() {
    patterns.push(Pattern {
      readings: part.split('/').map(reading => tokens.split(reading)),
      role: if index % 2 == 0 { :plain } else { role },
      comparison: :exact,
    })
  }

  cut(tokens.split(text), patterns).map(part => tokens.join(part)).join("|")
}

test "a part is found whichever reading it has, or none" {
  expect cut_by("Bio |Äpfel/Aepfel| rot", "Bio Äpfel rot") == "Bio |Äpfel| rot"
  expect cut_by("Bio |Äpfel/Aepfel| rot", "Bio Apfel rot") == "Bio |Apfel| rot"
  expect cut_by("Bio |Äpfel/Aepfel| rot", "Neu: Bio Aepfel grün") == "Neu: Bio |Aepfel| grün"
  expect cut_by("Bio |Äpfel/Aepfel| rot", "") == "||"
}

test "the same word somewhere else isn't taken for the part" {
  expect cut_by("rot oder |blau/rot| kariert", "blau oder rot kariert") == "blau oder |rot| kariert"
  expect cut_by("|b/a| |c/b|", "b c") == "|b| |c|"
}

test "words that were added beside a part go to it only if it's greedy" {
  expect cut_by("|X/A B C| Ende", "X C Ende") == "|X C| Ende"
  expect cut_by("|X/A| Ende", "X C Ende", role: :modest) == "|X| C Ende"
  expect cut_by("|X/A| mit Ende", "X mit viel mehr am Ende") == "|X| mit viel mehr am Ende"
}
