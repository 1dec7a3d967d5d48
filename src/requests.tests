// Writes the edits as [old>new], first in the text and then in its list of prices.
fn edits_of(text: Str, quote: Str, replacement: Str) -> Text {
  all = tokens.split(text)
  demands = Request { box: "a", language: :de, quote, replacement }.demands(all)
  edits = Map.of_pairs(demands.flat_map(demand => demand.changes))
  "{drawn(all, edits.get(:wording))}|{drawn(tokens.prices(all), edits.get(:prices))}"
}

fn drawn(text: [Token], change: Edit?) -> Text {
  some(Edit { start, end, wanted, .. }) = change else return ""
  middle = "[{tokens.join(text[start..end])}>{tokens.join(wanted)}]"
  tokens.join(text[..start]) + middle + tokens.join(text[end..])
}

test "words that only show the place aren't part of the edit" {
  expect edits_of("rot oder rot", "oder rot", "oder blau") == "rot oder [rot>blau]|"
  expect edits_of("Bio Äpfel", "Bio", "Bio Suisse") == "Bio[> Suisse] Äpfel|"
  expect edits_of("Bio Äpfel", "Äpfel", "rote Äpfel") == "Bio [>rote ]Äpfel|"
  expect edits_of("500g", "500g", "500 g") == "[500g>500 g]|"
  expect edits_of("", "", "Neu") == "[>Neu]|"
}

test "a deleted word takes a space with it" {
  expect edits_of("Äpfel rot süss", "rot", "") == "Äpfel[ rot>] süss|"
  expect edits_of("Äpfel rot, süss", "rot", "") == "Äpfel[ rot>], süss|"
  expect edits_of("Bio Äpfel", "Bio", "") == "[Bio >]Äpfel|"
  expect edits_of("nur Bio-Äpfel", "Bio-", "") == "nur [Bio->]Äpfel|"
}

test "prices are told apart from wording" {
  expect edits_of("4.95 statt 14.95", "4.95", "3.95") == "|[4.95>3.95]14.95"
  expect edits_of("nur 4.95", "nur 4.95", "jetzt 4.–") == "[nur>jetzt] 4.95|[4.95>4.00]"
  expect edits_of("4.95", "4.95", "4.95 statt 5.95") == "4.95[> statt 5.95]|4.95[>5.95]"
  expect edits_of("4,95", "4,95", "4.95") == "[4,95>4.95]|"
}

test "no price passes a word that stays" {
  expect edits_of("4.95 je", "4.95 je", "3.95 je statt 4.95")
    == "4.95 je[> statt 4.95]|[4.95>3.954.95]"
  expect edits_of("a 4.95 b 5.95", "a 4.95 b 5.95", "b 4.95") == "[a 4.95 >]b 5.95|[4.955.95>4.95]"
  expect edits_of("4.95 statt 5.95", "4.95 statt 5.95", "5.95") == "4.95[ statt 5.95>]|[4.95>]5.95"
}

test "special spaces and apostrophes needn't be typed, but can be requested" {
  expect edits_of("l’ete\nchaud", "l'ete chaud", "l'été chaud") == "l’[ete>été]\nchaud|"
  expect edits_of("l'ete", "l'ete", "l’été") == "l['ete>’été]|"
  expect edits_of("a\nb c", "a\nb c", "x b\nc") == "[a\nb >x b\n]c|"
  expect edits_of("nur 4,95", "nur 4,95", "je 4.95") == "[nur 4,95>je 4.95]|"
  expect edits_of("1 kg", "1 kg", "1\u{a0}kg") == "[1 kg>1\u{a0}kg]|"
}

// Names each correction that a row becomes, with the words that one of wording changes.
fn demands_of(text: Str, quote: Str, replacement: Str) -> Text {
  all = tokens.split(text)
  Request { box: "a", language: :de, quote, replacement }.demands(all)
    .map(demand => match demand.kind {
      :wording => drawn(all, demand.changes[0].1)
      :price(from, to) | :figure(from, to) => "{from.join(" ")}>{to.join(" ")}"
    })
    .join("|")
}

test "the unit is part of the figure" {
  expect demands_of("Reis 1 kg", "1 kg", each("500 g", "0,5kg", "500\u{a0}g")) == "1000 g>500 g"
  expect demands_of("Reis 1 kg", "kg", "l") == "1000 g>1000 ml"
  expect demands_of("20% Rabatt", "20%", "12,5 %") == "20%>12.5%"
  expect demands_of("1 kg 4,95", "1 kg 4,95", "2000g 4.95") == "1 kg [4,95>4.95]|1000 g>2000 g"
}

test "a row becomes corrections of wording, prices and figures, in that order" {
  expect demands_of("20% Aepfel 1 kg 3.95", "20% Aepfel 1 kg 3.95", "30 % Äpfel 1 kg 3.45")
    == "20% [Aepfel>Äpfel] 1 kg 3.95|3.95>3.45|20%>30%"
  expect demands_of("6 x 1 l", "6 x", "") == "[6 x >]1 l|6 x>"
  expect demands_of("500 gr", "gr", "g") == "[500 gr>500 g]|>500 g"
  expect demands_of("2 kg", "2", "Fr. 2") == "[2 kg>Fr. 2 kg]|>2.00|2000 g>"
  expect demands_of("20% je", "20% je", "30% je statt 20%") == "20% je[> statt 20%]|20%>30% 20%"
}

test "a figure that's added or deleted isn't taken for its neighbor" {
  expect demands_of("75 cl", "75 cl", "6 x 75 cl") == "[>6 x ]75 cl|>6 x"
  expect demands_of("75 cl", "75 cl", "6 x 50 cl") == "[>6 x ]75 cl|750 ml>6 x 500 ml"
  expect demands_of("2 kg 1 kg", "2 kg 1 kg", "1 kg") == "[2 kg >]1 kg|2000 g>"
}

test "a figure that's only respelled, or moved past another kind, is wording" {
  expect demands_of("je 0,75 l", "0,75 l", "75 cl") == "je [0,75 l>75 cl]"
  expect demands_of("je 1,5 l", "je 1,5", "à 1.5") == "[je 1,5 l>à 1.5 l]"
  expect demands_of("6 x 1 l", "6 x 1 l", "4 x 10 dl") == "6 x [1 l>10 dl]|6 x>4 x"
  expect demands_of("je 1 kg", "je 1 kg", "à 1\u{a0}kg") == "[je 1 kg>à 1\u{a0}kg]"
  expect demands_of("20% 1 kg", "20% 1 kg", "1 kg 20%") == "[20% 1 kg>1 kg 20%]"
  expect demands_of("je 1\u{a0}kg", "je 1 kg", "à 1 kg") == "[je>à] 1\u{a0}kg"
}

test "a request has to name one place, and change it" {
  expect edits_of("Eis", "Ei", "Eier") fails Refusal {
    message: `"Ei" isn't in "Eis". Quote whole words`,
  }

  expect edits_of("a a", "a", "b") fails Refusal {
    message: `"a" is 2 times in "a a". Quote more of it`,
  }

  expect edits_of("a", "a", "a") fails Refusal { message: "the request changes nothing" }
  expect edits_of("a\nb", "a b", "a b") fails Refusal { message: "the request changes nothing" }
  expect edits_of("a", "", "b") fails Refusal { .. }
}
