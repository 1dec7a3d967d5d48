// Which price is followed where the editions order their prices differently.
import server/scenarios
import ../main {
  items_on, output, refusal, request, send_apples, send_proof, unrequested_on, with_leaflet,
}

test "a price is found in an edition that orders its prices differently" with scenarios {
  with_leaflet(() => {
    french = "4,95 au lieu de 5,95"
    _ = send_proof([(french, each("avant 5,95, maintenant 4,95", "avant 5,95, maintenant 3,95"))])
    _ = output(request("apples;de;4.95;3.95"))
    expect send_proof([("4.95", "3.95"), (french, "avant 5,95, maintenant 3,95")])
      == "Round 3 added.\n  1 applied\n"
  })
}

test "two prices are each followed in an edition that orders them differently" with scenarios {
  with_leaflet(() => {
    _ = send_apples("statt 5.95 nur 4.95", "4.95 au lieu de 5.95")
    expect output(request("apples;de;statt 5.95 nur 4.95;statt 6.95 nur 3.95"))
      == "Added #1 apples price 5.95 4.95 → 6.95 3.95\n"
    expect output(request("apples;fr;4.95 au lieu de 5.95;3.95 au lieu de 6.95"))
      .starts_with("Line 2 repeats #1 ")
    _ = send_apples("statt 6.95 nur 3.95", "6.95 au lieu de 3.95")
    expect items_on(1)[0].ends_with(
      "only some languages (DE 6.95 3.95, FR 6.95 3.95 instead of 3.95 6.95, IT 6.95 3.95)"
    )
    expect send_apples("statt 6.95 nur 3.95", "3.95 au lieu de 6.95")
      == "Round 4 added.\n  1 applied\n"
    expect send_apples("statt 6.95 nur 3.95", "3.95 au lieu de 5.95").ends_with("1 undone\n")
  })
}

test "a correction among equal prices has a warning until it's withdrawn or superseded"
    with scenarios {
  with_leaflet(() => {
    warning = "; equal prices, check by eye"
    _ = send_apples("statt 4.95 nur 4.95", "4.95 au lieu de 4.95")
    _ = output(request("apples;de;nur 4.95;nur 3.95"))
    expect items_on(1)[0] == "[ ] #1 price 4.95 → 3.95: waiting for the next proof{warning}"
    _ = send_apples("statt 4.95 nur 3.95", "4.95 au lieu de 4.95")
    expect items_on(1)[0].ends_with("(DE 3.95, FR 4.95, IT 3.95){warning}")
    _ = send_apples("statt 4.95 nur 3.95", "4.95 au lieu de 3.95")
    _ = output("approve apples")
    expect items_on(1)[0] == "[x] #1 price 4.95 → 3.95: applied{warning}"
    expect output("checklist").contains("Page 1: ready to print")

    _ = output(request("apples;de;3.95;4.95"))
    _ = send_apples("statt 4.95 nur 4.95", "4.95 au lieu de 4.95")
    _ = output(request("apples;de;statt 4.95;statt 5.95"))
    _ = output("withdraw 3")
    expect items_on(1)[..3] == [
      "[x] #1 price 4.95 → 3.95: superseded",
      "[x] #2 price 3.95 → 4.95: applied",
      "[x] #3 price 4.95 → 5.95: withdrawn",
    ]
  })
}

test "a row's own words don't make another price be followed" with scenarios {
  with_leaflet(() => {
    _ = send_apples("4.95 statt 5.95", "4.95 au lieu de 5.95")
    _ = output("approve apples")
    _ = send_apples("statt 5.95 nur 4.95", "avant 5.95, maintenant 4.95")
    _ = output(request("apples;de;statt 5.95 nur 4.95;vorher 5.95 jetzt 3.95 je"))
    _ = send_apples("vorher 5.95 jetzt 3.95 je", "avant 3.95, maintenant 4.95")
    expect items_on(1)[1].ends_with("only some languages (DE 3.95, FR 4.95, IT 3.95)")
  })
}

test "a row that turns a sentence around doesn't exchange the other editions' prices"
    with scenarios {
  with_leaflet(() => {
    (former, price) = each(("5.95", "4.95"), ("5.95", "3.95"), ("10.50", "9.95"))
    german = "statt {former} nur {price}"
    _ = output(request("apples;de;4.95 statt 5.95;{german}"))
    for (first, second, status) in [
      (former, price, "only some languages"),
      (price, former, "2 applied"),
    ] {
      expect send_proof([
        ("4.95 statt 5.95", german),
        ("4,95 au lieu de 5,95", "{first} au lieu de {second}"),
        ("4.95 invece di 5.95", "{price} invece di {former}"),
      ]).contains(status)
    }
  })
}

test "a row that changes a word among its prices keeps their order" with scenarios {
  with_leaflet(() => {
    _ = output(request("apples;de;4.95 statt 5.95;3.95 anstatt 4.95"))
    expect send_proof([
      ("4.95 statt 5.95", "3.95 anstatt 4.95"),
      ("4,95 au lieu de 5,95", "3,95 au lieu de 4,95"),
      ("4.95 invece di 5.95", "3.95 invece di 4.95"),
    ]) == "Round 2 added.\n  2 applied\n"
  })
}

test "a row that exchanges two prices asks that of every edition" with scenarios {
  with_leaflet(() => {
    _ = output(request("apples;de;kg, 4.95 statt 5.95;kg: 5.95 statt 4.95"))
    expect send_proof([("kg, 4.95 statt 5.95", "kg: 5.95 statt 4.95")])
      == "Round 2 added.\n  1 applied\n  1 applied in only some languages\n"
  })
}

test "price corrections close in an edition whose text comes late" with scenarios {
  with_leaflet(() => {
    _ = send_proof([("Mele rosse, 1 kg, 4.95 invece di 5.95", "testo segue")])
    (rows, former) = each(("", "5.95"), ("\napples;de;5.95;6.95", "6.95"))
    _ = output(request("apples;de;4.95;3.95{rows}"))
    _ = send_proof([("4.95", "3.95"), ("4,95", "3,95"), ("5.95", former), ("5,95", former)])
    expect output("approve apples") == "Approved 3 texts as of round 3.\n"
  })
}

test "a price between two that a correction changes is no part of it" with scenarios {
  with_leaflet(() => {
    _ = send_apples("statt 5.95 nur 4.95, je 0.50", "4.95 au lieu de 5.95, soit 0.50")
    _ = output("approve apples")
    _ = output(request("apples;de;4.95, je 0.50;3.95, je 0.40"))
    expect send_apples("statt 5.95 nur 3.95, je 0.40", "3.95 au lieu de 6.50, soit 0.40")
      == "Round 3 added.\n  1 applied\n"
    expect unrequested_on(1).size == 1

    // A later correction of one price takes over the watch for the other.
    _ = output(request("apples;fr;0.40;0.45"))
    expect send_apples("statt 5.95 nur 3.95, je 0.40", "3.95 au lieu de 5.95, soit 0.40")
      .contains("1 missed")
    expect send_apples("statt 5.95 nur 3.95, je 0.45", "4.95 au lieu de 5.95, soit 0.45")
      .contains("1 undone")
    expect unrequested_on(1) == []
  })
}

test "an edition's own row says where it puts a price that's added" with scenarios {
  with_leaflet(() => {
    price = each("1.60", "1.50")
    german = "{price} statt 1.90"
    french = "avant 1.90, maintenant {price}"
    expect output(request("milk;de;1.60;{german}\nmilk;fr;1.60;{french}"))
      .contains("Line 3 repeats #2 ")
    for (text, status) in [
      ("avant {price}, maintenant 1.90", "1 applied in only some languages"),
      (french, "3 applied\n"),
    ] {
      expect send_proof([
        ("Milch 1 l 1.60", "Milch 1 l {german}"),
        ("Lait 1 l 1.60", "Lait 1 l {text}"),
        ("Latte 1 l 1.60", "Latte 1 l {german}"),
      ]).contains(status)
    }
  })
}

test "an edition's own row may turn its sentence around while a price is corrected" with scenarios {
  with_leaflet(() => {
    german = each("3.95 statt 5.95", "statt 5.95 nur 3.95")
    french = "avant 5,95, maintenant 3,95"
    _ = output(request("apples;de;4.95 statt 5.95;{german}"))
    expect output(request("apples;fr;4,95 au lieu de 5,95;{french}")).contains("Line 2 repeats #")
    _ = send_proof([
      ("4.95 statt 5.95", german),
      ("4,95 au lieu de 5,95", french),
      ("4.95", "3.95"),
    ])
    expect output("approve apples") == "Approved 3 texts as of round 2.\n"
  })
}

test "a row that asks for something else doesn't just move a correction" with scenarios {
  with_leaflet(() => {
    _ = output(request("milk;de;1.60;1.60 statt 1.90"))
    second = each("milk;de;Milch;1.90 Milch", "milk;fr;1.60;avant 1.90, maintenant 1.50")
    expect output(request(second)).contains("Added #4 milk price")
  })
}

test "a row that turns a sentence around doesn't move a correction onto another, or once it's closed"
    with scenarios {
  with_leaflet(() => {
    _ = output(request("apples;de;4.95;3.95\napples;de;5.95;6.95"))
    expect refusal(request("apples;fr;4,95 au lieu de 5,95;avant 5,95, maintenant 3,95"))
      .contains("it conflicts with #1")
    _ = output("withdraw 2")
    _ = send_proof([("4.95", "3.95"), ("4,95", "3,95")])
    expect output(request("apples;fr;3,95 au lieu de 5,95;avant 5,95, maintenant 3,95"))
      .contains("Added #4 apples price")
  })
}

test "an edition's own row can place a correction that has taken over other prices" with scenarios {
  with_leaflet(() => {
    _ = send_apples("je 0.50, 4.95 statt 5.95", "je 0.50, 4.95 statt 5.95")
    _ = output(request("apples;de;0.50, 4.95;0.40, 3.95"))
    _ = send_apples("je 0.40, 3.95 statt 5.95", "je 0.40, 3.95 statt 5.95")
    row = "3.95 statt 5.95;6.95 nur 2.95"
    _ = output(request("apples;de;{row}\napples;fr;{row}\napples;it;{row}"))
    expect send_apples("je 0.40, 6.95 nur 2.95", "je 0.40, 6.95 nur 2.95")
      == "Round 4 added.\n  4 applied\n  1 superseded\n"
    expect send_apples("je 0.40, 6.95 nur 2.95", "je 0.50, 6.95 nur 2.95").contains("1 undone")
  })
}

test "a correction can be moved while another waits at one of its places" with scenarios {
  with_leaflet(() => {
    text = "4.95 statt 5.95 je 0.50"
    _ = send_apples(text, text)
    _ = output(request("apples;fr;je 0.50;"))
    _ = send_apples("4.95 statt 5.95", text)
    _ = output(request("apples;fr;0.50;0.50 ab 0.20"))
    expect output(request("apples;de;4.95 statt 5.95;statt 5.95 nur 4.95")).contains("repeats #2")
    _ = send_apples("statt 5.95 nur 4.95 je 0.50", "4.95 statt 5.95")
    expect output("corrections").contains("#2 apples price 0.50 → none: undone")
  })
}

test "a correction that's moved still watches for the first error" with scenarios {
  with_leaflet(() => {
    _ = output(request("milk;de;1.60;1.50"))
    _ = send_proof([("1.60", "1.50")])
    _ = output(request("milk;de;1.50;1.40 statt 1.90\nmilk;fr;1.50;avant 1.90, maintenant 1.40"))
    _ = send_proof([("Milch 1 l 1.60", "Milch 1 l 1.50"), ("Latte 1 l 1.60", "Latte 1 l 1.50")])
    expect output("corrections").contains("#3 milk price 1.50 → 1.40 1.90: undone")
  })
}
