// Editions that differ in their prices, their figures or their boxes.
import server/scenarios
import ../main { items_on, output, refusal, send_apples, send_proof, with_leaflet, with_offer }

test "a weight after a currency isn't a second price" with scenarios {
  with_offer("Käse 5 Fr. 500 g", "Fromage 500 g 5 fr.", "Formaggio 500 g 5.–", () => {
    expect items_on(1) == ["[ ] DE, FR, IT: to be approved"]
  })
}

test "prices that differ between editions are found without a request" with scenarios {
  with_leaflet(() => {
    _ = output("approve milk")
    _ = send_proof([("Latte 1 l 1.60", "Latte 1 l 1.50")])
    item = "the editions differ (DE 1.60, FR 1.60, IT 1.50)"
    expect items_on(2).has("[ ] {item}")
    expect refusal("approve milk --language it")
      == "the editions of box milk differ. If they're meant to, add --editions-differ"
    _ = output("approve milk --language it --editions-differ")
    expect items_on(2) == ["[x] {item}", "[x] DE, FR, IT: approved"]
  })
}

test "liters and opening hours don't make editions differ" with scenarios {
  with_leaflet(() => {
    (german, french) =
      each(("Merlot 0.75 Liter 9.95", "Merlot 75 cl 9.95"), ("Mo–Fr 8–18", "lu–ve 8–18"))

    _ = send_apples(german, french)
    expect output("approve apples") == "Approved 3 texts as of round 2.\n"
  })
}

test "figures that differ are found, and approved only on purpose" with scenarios {
  with_leaflet(() => {
    (italian, listed) =
      each(("9 dl", "900 ml"), ("1 kg", "1000 g"), ("2 x 1 l", "2 x 1000 ml"), ("fresco", "none"))
    _ = send_proof([("Latte 1 l", "Latte {italian}"), ("Lait 1 l", "Lait 100cl")])
    item = "the figures differ (DE 1000 ml, FR 1000 ml, IT {listed})"
    expect refusal(each("approve milk --language de", "approve --page 2 --editions-differ"))
      == "the figures of box milk differ. If they're meant to, add --figures-differ"
    _ = output("approve milk --language it --figures-differ")
    expect items_on(2).has("[ ] {item}")
    _ = output("approve milk --figures-differ")
    expect items_on(2) == ["[x] {item}", "[x] DE, FR, IT: approved"]
  })
}

test "figures don't differ by their order, their spelling or a missing box" with scenarios {
  with_leaflet(() => {
    _ = send_apples("20% 6 x 0,75 l, 1 kg", "1000g, 75 cl, 6×, 20 %")
    expect output("approve apples") == "Approved 3 texts as of round 2.\n"
    _ = send_proof([("2;milk;de;Milch 1 l 1.60", "")])
    expect output("approve milk --editions-differ") == "Approved 3 texts as of round 3.\n"
  })
}

test "a box with both differences needs both options" with scenarios {
  with_leaflet(() => {
    _ = send_proof([("2;milk;de;Milch 1 l 1.60", ""), ("Latte 1 l", "Latte 2 l")])
    expect items_on(2).filter(item => item.contains("differ")) == [
      "[ ] the editions differ (DE no box, FR 1.60, IT 1.60)",
      "[ ] the figures differ (DE no box, FR 1000 ml, IT 2000 ml)",
    ]

    if each(false, true) { _ = send_proof([("Latte 1 l 1.60", "Latte 2 l 1.50")]) }
    editions = "the editions of box milk differ. If they're meant to, add --editions-differ"
    figures = "the figures of box milk differ. If they're meant to, add --figures-differ"
    expect refusal("approve milk") == "{editions}\nleaflet: {figures}"
    expect refusal("approve milk --figures-differ") == editions
    expect refusal("approve milk --editions-differ") == figures
    _ = output("approve milk --editions-differ --figures-differ")
  })
}

test "a box that only some editions have is found" with scenarios {
  with_leaflet(() => {
    _ = send_proof([("Latte 1 l 1.60", "Latte 1 l 1.60\n3;merlot;it;Merlot 9.50")])
    expect items_on(3) == [
      "[ ] IT, not requested: the box was added",
      "[ ] the editions differ (DE no box, FR no box, IT 9.50)",
      "[ ] IT: to be approved",
    ]
  })
}
