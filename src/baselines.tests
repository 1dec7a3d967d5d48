import ./helpers { send_texts, with_row }
import ./leaflets { Leaflet }

// Returns the German edition after its own rows, and a second proof.
fn edition_after(first: Text, rows: [(Str, Str)], second: Text) -> Edition {
  var leaflet = Leaflet()
  send_texts(edit leaflet, [first; 3])
  for (quote, replacement) in rows {
    leaflet = with_row(leaflet, :de, quote, replacement, :all_new) else panic("the row is new")
  }

  send_texts(edit leaflet, [second; 3])
  leaflet.products["box"].de
}

test "only the approved text explains the space among amounts that come and go side by side" {
  rows: List<(Str, Str)> = [("1 kg", ""), ("6 x", ""), ("Reis", "Reis 20%")]
  edition = edition_after("Reis 6 x\n1 kg\nfein", rows, "Reis 20% fein")
  expect approved(edition)?.explains(edition) == true
  expect not corrected(edition).explains(edition)
}

test "only the corrected text explains a word that's mended as an amount comes" {
  edition = edition_after("Ris 3.20", [("Ris", "Reis 1 kg")], "Reis 1 kg{each(" ", "\n")}3.20")
  expect approved(edition)?.explains(edition) == false
  expect corrected(edition).explains(edition)
}

test "the approved text is no baseline if no amount comes or goes, or if a word isn't as expected" {
  expect approved(edition_after("Ris 3.20", [("Ris", "Reis")], "Reis 3.20")) is none
  expect approved(edition_after("Reis 1 kg 3.20 je", [("1 kg", "")], "Reis 3.20 pro")) is none
}
