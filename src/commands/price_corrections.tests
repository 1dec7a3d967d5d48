// A price correction closes only when every edition shows it, at its own place.
import server/scenarios
import ../main {
  items_on, output, refusal, request, send_offer, send_proof, statuses, unrequested_on,
  with_leaflet, with_offer,
}

test "a price correction closes only when all three editions show it" with scenarios {
  with_leaflet(() => {
    expect output(request("apples;de;4.95;3.95\napples;fr;4,95;3,95"))
      == "Added #1 apples price 4.95 → 3.95\nLine 3 repeats #1 apples price 4.95 → 3.95: waiting for the next proof\n"
    item = "#1 price 4.95 → 3.95"
    _ = send_proof([("4.95", "3.95")])
    expect items_on(1)[0]
      == "[ ] {item}: applied in only some languages (DE 3.95, FR 4.95, IT 3.95)"
    expect refusal("approve apples --language it").ends_with("while correction #1 is open")
    _ = send_proof([("4.95", "3.95"), ("4,95", "13,95")])
    expect items_on(1)[0].ends_with("(DE 3.95, FR 13.95, IT 3.95)")
    _ = send_proof([("4.95", "3.95"), ("1;apples;fr", "1;pommes;fr"), ("4,95", "3,95")])
    expect items_on(1)[0].ends_with("(DE 3.95, FR no box, IT 3.95)")
    _ = send_proof([("4.95", "3.95"), ("4,95", "3,95")])
    expect items_on(1)[0] == "[x] {item}: applied"
    _ = send_proof([("4.95 statt", "3.95 statt"), ("4,95", "3,95")])
    expect items_on(1)[0] == "[ ] {item}: undone (DE 3.95, FR 3.95, IT 4.95)"
  })
}

test "a price needs all three editions, however it's typeset" with scenarios {
  with_leaflet(() => {
    typeset = each("Fr.\u{2009}2", "Fr.\n2", "2.\u{2212}", "2.00.–")
    _ = send_proof([("Milch 1 l 1.60", "\"Milch 1 l {typeset}\""), ("1.60", "2.00")])
    _ = output("approve milk --editions-differ")
    wanted = typeset.replace("2", "3")
    _ = output(request("milk;de;\"{typeset}\";\"{wanted}\""))
    expect send_proof([("Milch 1 l 1.60", "\"Milch 1 l {wanted}\""), ("1.60", "2.00")])
      == "Round 3 added.\n  1 applied in only some languages\n"
  })
}

test "a price in centimes, or with one decimal, needs all three editions" with scenarios {
  with_leaflet(() => {
    (from, to) = each(("95 Rp.", "85 Rp."), ("Fr. 4.5", "Fr. 3.5"))
    _ = send_proof([("1.60", from)])
    _ = output(request("milk;de;{from};{to}"))
    expect send_proof([("Milch 1 l 1.60", "Milch 1 l {to}"), ("1.60", from)])
      == "Round 3 added.\n  1 applied in only some languages\n"
  })
}

test "a price in whole francs needs all three editions, whatever follows it" with scenarios {
  (text, from, to, price) = each(
    ("Merlot 9 Fr. 0.75 l", "9 Fr.", "8 Fr.", "9.00 → 8.00"),
    ("Merlot 9 Fr. 12.50 Fr.", "9 Fr.", "8 Fr.", "9.00 → 8.00"),
    ("Rindshuft 45.– kg", "45.–", "39.–", "45.00 → 39.00"),
    ("Rosen 3.–-5.–", "3.–", "2.–", "3.00 → 2.00"),
  )

  with_offer(text, text, text, () => {
    expect output(request("offer;de;{from};{to}")) == "Added #1 offer price {price}\n"
    corrected = text.replace(from, to)
    send_offer(corrected, text, text)
    expect statuses() == ["applied in only some languages"]
    expect refusal("approve offer") == "box offer can't be approved while correction #1 is open"
    send_offer(corrected, corrected, corrected)
    expect statuses() == ["applied"] and unrequested_on(1) == []
  })
}

test "the new price in place of another one doesn't count" with scenarios {
  with_leaflet(() => {
    _ = output(request("apples;it;4.95;3.95"))
    expect send_proof([("5.95", "3.95"), ("5,95", "3,95")]).contains("1 missed")
    expect send_proof([("5.95", "X"), ("4.95", "5.95"), ("X", "3.95"), ("4,95", "3,95")])
      .contains("1 applied in only some languages")
  })
}

test "the new price doesn't count in another place, whatever its own place shows" with scenarios {
  with_leaflet(() => {
    _ = output(request("apples;de;4.95;3.95"))
    _ = send_proof([("4.95 statt 5.95", "2.95 statt 3.95"), ("4.95", "3.95"), ("4,95", "3,95")])
    expect items_on(1)[..2] == [
      "[ ] #1 price 4.95 → 3.95: applied in only some languages (DE 2.95, FR 3.95, IT 3.95)",
      "[ ] DE, not requested: prices 4.95 5.95 → 2.95 3.95",
    ]
  })
}

test "the new price doesn't count among another price's words, whatever comes and goes"
    with scenarios {
  with_leaflet(() => {
    _ = output(request("apples;de;4.95;3.95"))
    wrong = each("statt 3.95", "5.95 statt 3.95, je 0.50", "statt 3.95 nur 5.95")
    _ = send_proof([("4.95 statt 5.95", wrong), ("4.95", "3.95"), ("4,95", "3,95")])
    expect items_on(1)[0].ends_with("only some languages (DE 3.95 elsewhere, FR 3.95, IT 3.95)")
    expect refusal("approve apples --editions-differ").ends_with("while correction #1 is open")

    // The German edition never had it, so nothing is undone there.
    expect send_proof([("4.95 invece", "3.95 invece"), ("4,95", "3,95")]).contains("only some")
    expect send_proof([("4.95", "3.95"), ("4,95", "3,95")]).ends_with("1 applied\n")
  })
}

test "a price isn't added by putting it in its neighbor's place" with scenarios {
  with_leaflet(() => {
    _ = output(request("milk;de;1.60;1.60 statt 1.90"))
    _ = send_proof([("Lait 1 l 1.60", "Lait 1 l 1.90"), ("1.60", "1.60 statt 1.90")])
    expect items_on(2)[1].ends_with("only some languages (DE 1.90, FR 1.90 elsewhere, IT 1.90)")
  })
}

test "a translation may move its words as it adds a price" with scenarios {
  with_leaflet(() => {
    _ = output(request("milk;de;1.60;1.60 statt 1.90"))
    expect send_proof([
      ("1.60", "1.60 statt 1.90"),
      ("Lait 1 l 1.60 statt 1.90", "Lait 1.60 au lieu de 1.90, 1 l"),
    ]) == "Round 2 added.\n  2 applied\n"
  })
}

test "a price may take the value that its neighbor had" with scenarios {
  with_leaflet(() => {
    _ = output(request("apples;de;4.95;3.95\napples;de;5.95;4.95"))
    expect send_proof([("4.95", "3.95"), ("4,95", "3,95"), ("5.95", "4.95"), ("5,95", "4,95")])
      == "Round 2 added.\n  2 applied\n"
  })
}

test "a request for words and a price makes a correction of each" with scenarios {
  with_leaflet(() => {
    expect output(request("milk;de;1.60;1.60 statt 1.90")) == """
      Added #1 milk DE "1.60" → "1.60 statt 1.90"
      Added #2 milk price none → 1.90

      """
    _ = send_proof([("Milch 1 l 1.60", "Milch 1 l 1.60 statt 1.90")])
    expect items_on(2)[0].starts_with("[x] #1")
    expect items_on(2)[1].ends_with("only some languages (DE 1.90, FR none, IT none)")
    expect refusal(request("milk;fr;1.60;1.60 au lieu de 1.80"))
      .ends_with("it conflicts with #2 milk price none → 1.90, which is open")
  })
}

test "a price's spelling stays corrected when its amount changes" with scenarios {
  with_leaflet(() => {
    _ = output(request("apples;fr;4,95;4.95"))
    _ = send_proof([("4,95", "4.95")])
    _ = output(request("apples;de;4.95;3.95"))
    expect send_proof([("4,95", "3.95"), ("4.95", "3.95")]) == "Round 3 added.\n  2 applied\n"
    expect send_proof([("4,95", "3,95"), ("4.95", "3.95")])
      == "Round 4 added.\n  1 applied\n  1 undone\n"
  })
}

test "corrected words stay corrected when a price among them changes and becomes a measure"
    with scenarios {
  with_leaflet(() => {
    for (from, to) in [("Milch", "Milch je 0.75"), ("0.75", "0.50"), ("0.50", "0.50 l")] {
      _ = output(request("milk;de;{from};{to}"))
      text = if from == "Milch" { copy to } else { "Milch je {to}" }
      expect not send_proof([("Milch", text), ("Lait", text), ("Latte", text)])
        .contains("differently")
    }
  })
}

test "a price is deleted only when it's gone from every edition" with scenarios {
  with_leaflet(() => {
    expect output(request("apples;de;statt 5.95;")).ends_with("Added #2 apples price 5.95 → none\n")
    for (french, status) in [
      ("4,95 au lieu de 5,95", "applied in only some languages (DE none, FR 5.95, IT none)"),
      ("5,95", "applied in only some languages (DE none, FR 5.95, IT none)"),
      ("4,95", "applied"),
      ("4,95 au lieu de 5,95", "undone (DE none, FR 5.95, IT none)"),
    ] {
      _ = send_proof([
        (" statt 5.95", ""),
        ("4,95 au lieu de 5,95", french),
        (" invece di 5.95", ""),
      ])
      expect items_on(1)[1].ends_with(": {status}")
    }
  })
}

test "prices that were added together can be corrected together" with scenarios {
  with_leaflet(() => {
    _ = output(request("milk;de;1.60;1.60 / 1.90 / 0.20"))
    _ = send_proof([("1.60", "1.60 / 1.90 / 0.20")])
    _ = output(request("milk;de;1.90 / 0.20;1.80 / 0.10"))
    expect send_proof([("1.60", "1.60 / 1.80 / 0.10")])
      == "Round 3 added.\n  2 applied\n  1 superseded\n"
  })
}
