// Amounts that come or go on request, and the words beside them.
import server/scenarios
import ../main {
  items_on, output, request, send_everywhere, send_offer, send_proof, statuses, unrequested_on,
  with_leaflet, with_offer,
}

// Files rows about a box that has one text in all editions. Returns what's listed of the French
// one, once a proof has changed just that.
fn listed_in_french(first: Str, rows: Str, french: Str) -> List<Text> {
  var listed = List<Text>()
  with_offer("\"{first}\"", "\"{first}\"", "\"{first}\"", () => {
    _ = output(request(rows))
    send_offer("\"{first}\"", "\"{french}\"", "\"{first}\"")
    listed = unrequested_on(1).map(item => copy item.trim_prefix("FR: "))
  })

  listed
}

// Has all three editions send the same rows.
fn request_everywhere(rows: [Str]) {
  lines = ["de", "fr", "it"].flat_map(language => rows.map(row => "offer;{language};{row}"))
  _ = output(request(lines.join("\n")))
}

test "a price that comes or goes on request isn't listed, whichever stand beside it"
    with scenarios {
  with_leaflet(() => {
    _ = send_proof([("1.60", "1.60 / 1.70 / 1.80 / 1.90 je")])
    _ = output("approve milk")
    scenes: List<List<(Text, Text)>> = [
      [("/ 1.70;\nmilk;de;/ 1.90;", "1.60 / 1.80 je")],
      [
        ("1.90 je;0.50 ab 1.90 je", "1.60 / 1.70 / 1.80 / 0.50 ab 1.90 je"),
        ("ab;", "1.60 / 1.70 / 1.80 / 0.50 1.90 je"),
      ],
    ]

    for (rows, text) in scenes[each(0, 1)] {
      _ = output(request("milk;de;{rows}"))
      _ = send_proof([("1.60", text)])
      expect unrequested_on(2).filter(item => item.starts_with("DE")) == []
    }
  })
}

test "only a requested amount and its one space may be added" with scenarios {
  cases: List<(Text, List<Text>)> = [
    ("1 kg Riz 3.20", []),
    ("Riz 1 kg\n3.20", []),
    ("Riz 1 kg 3.20 net", [`"3.20" → "3.20 net"`]),
    ("Riz, 1 kg 3.20", [`"Riz 3.20" → "Riz, 1 kg 3.20"`]),
    ("Riz 1 kg  3.20", [`"Riz 3.20" → "Riz 1 kg  3.20"`]),
    ("Riz1 kg 3.20", [`"Riz 3.20" → "Riz1 kg 3.20"`]),
    ("Riz\n1 kg\n3.20", [`"Riz 3.20" → "Riz⏎1 kg⏎3.20"`]),
    ("Riz 1 kg 3,20", [`"Riz 3.20" → "Riz 1 kg 3,20"`]),
    ("1 kg Riz 3.20 1 kg", [`"3.20" → "3.20 1 kg"`]),
    ("2 kg Riz 3.20 1 kg", [`"Riz" → "2 kg Riz"`]),
    ("Riz 1 l 3.20", ["figures none → 1000 ml", `"Riz 3.20" → "Riz 1 l 3.20"`]),
  ]

  (french, listed) = cases[each(0..cases.size)]
  expect listed_in_french("Riz 3.20", "offer;de;Riz;Riz 1 kg", french) == listed
}

test "only a requested amount and its one space may be deleted" with scenarios {
  cases: List<(Text, List<Text>)> = [
    ("4.95 Thé vert", []),
    ("4.95 Thé\nvert", []),
    ("4.95 Thévert", [`"4.95 Thé 4.95⏎vert" → "4.95 Thévert"`]),
    ("4.95 Thé \nvert", [`"Thé 4.95⏎vert" → "Thé ⏎vert"`]),
    ("4.95 Thé", [`"Thé 4.95⏎vert" → "Thé"`]),
    ("Thé 4.95\nvert", [`"4.95 Thé" → "Thé"`]),
  ]

  (french, listed) = cases[each(0..cases.size)]
  expect listed_in_french("4.95 Thé 4.95\nvert", "offer;de;Thé 4.95;Thé", french) == listed
}

test "an amount that an edition's own row adds or deletes may have its space on either side"
    with scenarios {
  cases: List<(Text, Text, Text, Int)> = [
    ("Riz 3.20", "Riz;Riz 1 kg", "Riz 1 kg\n3.20", 0),
    ("Ris 3.20", "Ris;Riz 1 kg", "Riz 1 kg\n3.20", 0),
    ("Riz 3.20", "Riz;Riz 1 kg", "Riz\n1 kg\n3.20", 1),
    ("Riz 3.20", "Riz;Riz fin", "Riz fin\n3.20", 1),
    ("Riz 3.20 le sac", "le;", "Riz 3.20\nsac", 1),
    ("Riz 3.20 net", "3.20;3.20 pour 1 kg", "Riz 3.20 pour 1 kg\nnet", 0),
    ("Ris 20%\nfin", "Ris 20%;Riz", "Riz fin", 0),
    ("Thé 20%\nvert", "20%;", "Thé vert", 0),
    ("Thé 20% vert", "20%;", "Thé\nvert", 1),
    ("Riz\n6 x\n1 kg fin", "1 kg;\noffer;fr;6 x;", "Riz fin", 0),
    ("Riz\n6 x\n1 kg fin", "1 kg;\noffer;fr;6 x;\noffer;fr;Riz;Riz 20%", "Riz 20% fin", 0),
  ]

  (first, rows, french, count) = cases[each(0..cases.size)]
  expect listed_in_french(first, "offer;fr;{rows}", french).size == count
}

test "an added amount's space stays out of the list once its row is superseded" with scenarios {
  with_offer("Reis 3.20", "Riz 3.20", "Riso 3.20", () => {
    _ = output(request("offer;de;Reis;Reis 1000 g"))
    send_offer("\"Reis 1000 g\n3.20\"", "Riz 1 kg 3.20", "Riso 1 kg 3.20")
    _ = output(request("offer;de;1000 g;1 kg"))
    expect statuses()[0] == "superseded" and unrequested_on(1) == []
  })
}

test "figures that change places are listed, though another one is added" with scenarios {
  row = "offer;{each("de", "fr")};Riz;6 x Riz"
  expect listed_in_french("Riz 1 kg fin 20%", row, "6 x Riz 20% fin 1 kg")
    == [`"Riz 1 kg fin" → "Riz 20% fin"`, `"fin 20%" → "fin 1 kg"`]
}

test "a word that's lost between figures which change on request gets one line" with scenarios {
  rows = "offer;de;6 x;1 kg\noffer;de;100 g;"
  expect listed_in_french("Riz 6 x fin rouge 100 g", rows, "Riz 1 kg rouge").size == 1
}

test "an amount that's added on the wrong side of another stays open, and isn't listed"
    with scenarios {
  with_offer("Reis 3.20", "Riz 3.20", "Riso 3.20", () => {
    _ = output(request("offer;de;3.20;3.20 4.50"))
    send_offer("Reis 3.20 4.50", "4.50 Riz 3.20", "4.80 Riso 3.20")
    expect statuses() == ["applied", "applied in only some languages"]
    expect unrequested_on(1) == ["IT: prices 3.20 → 4.80 3.20", `IT: "Riso" → "4.80 Riso"`]
  })
}

test "an amount may be added where the box has an equal one, or has lost one" with scenarios {
  with_offer("Reis 1 kg rot", "Riz 1 kg rouge", "Riso 1 kg rosso", () => {
    is_lost = each(false, true)
    if is_lost { send_offer("Reis rot", "Riz rouge", "Riso rosso") }
    _ = output(request("offer;de;rot;rot 1 kg"))
    kept = if is_lost { "" } else { " 1 kg" }
    send_offer("Reis{kept} rot 1 kg", "1 kg Riz{kept} rouge", "Riso{kept} rosso 1 kg")
    expect statuses() == ["applied", "applied"] and unrequested_on(1) == []
  })
}

test "the first of two equal prices may be deleted, where no word parts them" with scenarios {
  expect listed_in_french("Riz 7.–, 7.– net", "offer;de;Riz 7.–, 7.–;Riz, 7.–", "Riz, 7.– net")
    == []
}

test "a figure may be added by one row, and its equal deleted by a later one" with scenarios {
  with_offer("Reis 1 kg", "Riz 1 kg", "Riso 1 kg", () => {
    _ = output(request("offer;de;Reis;1 kg Reis"))
    send_offer("1 kg Reis 1 kg", "1 kg Riz 1 kg", "1 kg Riso 1 kg")
    _ = output(request("offer;de;Reis 1 kg;Reis"))
    send_offer("1 kg Reis", "1 kg Riz", "1 kg Riso")
    expect unrequested_on(1) == []
  })
}

test "a deleted amount is undone if it comes back in place of another" with scenarios {
  (former, now) = each(("5.95", "3.95"), ("500 g", "250 g"))
  first = "Äpfel 1 l statt {former} nur {now}"
  with_offer(first, first, first, () => {
    request_everywhere(["l statt {former};l", "{now};{now}, Kilo {now}"])
    send_everywhere("Äpfel 1 l nur {now}, Kilo {now}")
    expect statuses().all(status => status == "applied")
    send_everywhere("Äpfel 1 l nur {former}, Kilo {now}")
    expect items_on(1)[1].contains("{former} → none: undone")
    send_everywhere("Äpfel 1 l nur {now}, Kilo {now}")
    expect statuses().all(status => status == "applied") and unrequested_on(1) == []
  })
}

test "a deleted amount is undone if the first proof comes back, after another was added"
    with scenarios {
  with_offer("Wasser 5.50 4.50", "Wasser 5.50 4.50", "Wasser 5.50 4.50", () => {
    _ = output(request("offer;de;4.50;4.50 0.50\noffer;de;5.50;"))
    send_everywhere("Wasser 4.50 0.50")
    if each(false, true) {
      _ = output(request("offer;de;0.50;0.30"))
      _ = output("withdraw 5")
    }

    send_everywhere("Wasser 5.50 4.50")
    expect statuses()[1] == "undone" and statuses()[3] == "undone" and unrequested_on(1) == []
  })
}

test "a word that's added as requested is applied, though an amount beside it is deleted"
    with scenarios {
  amount = each("1 kg", "5.95")
  with_offer("Birnen {amount} 3.95", "Poires {amount} 3.95", "Pere {amount} 3.95", () => {
    _ = output(request("offer;de;Birnen {amount};Birnen\noffer;fr;Poires;Poires Williams"))
    send_offer("Birnen 3.95", "Poires Williams 3.95", "Pere 3.95")
    expect statuses() == ["applied", "applied", "applied"] and unrequested_on(1) == []
    _ = output("approve offer")
  })
}

test "an added word stays applied when an amount is deleted in a later round" with scenarios {
  (amount, rest) = each(("6 x", "50 cl"), ("5.95", "0.50"))
  first = "Cola {amount} {rest} 4.95"
  with_offer(first, first, first, () => {
    _ = output(request("offer;de;{rest};{rest} PET"))
    send_offer("Cola {amount} {rest} PET 4.95", first, first)
    _ = output(request("offer;fr;{amount};"))
    send_offer("Cola {rest} PET 4.95", "Cola {rest} 4.95", "Cola {rest} 4.95")
    expect statuses() == ["applied", "applied", "applied"] and unrequested_on(1) == []
  })
}

test "added words are applied, though a deleted amount was among them or had their space"
    with scenarios {
  (first, row, french) = each(
    ("Poires 1 kg rouges", "Poires 1 kg;Poires Williams 1 kg Bio", "Poires Williams Bio rouges"),
    ("Poires 1 kg, rouges", "1 kg;Williams 1 kg", "Poires Williams, rouges"),
    ("(1 kg) rouges", "1 kg;1 kg Bio", "(Bio) rouges"),
  )

  with_offer("Birnen 1 kg", first, "Pere 1 kg", () => {
    _ = output(request("offer;de;1 kg;\noffer;fr;{row}"))
    send_offer("Birnen", french, "Pere")
    expect statuses() == ["applied", "applied", "applied"] and unrequested_on(1) == []
    _ = output("approve offer")
    send_offer("Birnen", french.replace("rouges", "vertes"), "Pere")
    expect statuses() == ["applied", "applied", "applied"]
    (quote, replacement) = row.cut(';')
    send_offer("Birnen", first.replace(quote, replacement else ""), "Pere")
    expect statuses() == ["applied", "undone", "applied"]
  })
}

test "a deleted amount excuses no other difference in words that were added" with scenarios {
  with_offer("Birnen 1 kg 3.95", "Poires, 1 kg 3.95", "Pere 1 kg 3.95", () => {
    (row, french) = each(
      ("1 kg;1 kg Bio", "Poires,Bio 3.95"),
      ("1 kg 3.95;Bio 1 kg 3.95 net", "Poires, Bio  3.95 net"),
      ("1 kg 3.95;Bio 1 kg 3.95 net", "Poires, Bio net"),
      ("1 kg 3.95;Bio 1 kg 3.95 net", "Poires, 3.95 Bio net"),
    )

    _ = output(request("offer;de;1 kg;\noffer;fr;{row}"))
    send_offer("Birnen 3.95", french, "Pere 3.95")
    expect statuses()[2] == "applied differently"
  })
}

test "a deletion's wording isn't applied while its place has an earlier figure" with scenarios {
  with_offer("Brie 4.95 20%", "Brie 4.95 20%", "Brie 4.95 20%", () => {
    _ = output(request("offer;de;20%;30%"))
    send_everywhere("Brie 4.95 30%")
    _ = output("approve offer")
    _ = output(request("offer;de;30%;"))
    send_everywhere("Brie 4.95 20%")
    expect statuses() == ["superseded", "missed", "undone"]
  })
}

test "a word may be added between two prices, of which the row's edition deletes the first"
    with scenarios {
  first = "Birnen 5.95 3.95"
  with_offer(first, first, first, () => {
    _ = output(request("offer;de;5.95 3.95;3.95\noffer;de;3.95;nur 3.95"))
    send_offer("Birnen nur 3.95", "Birnen 3.95", "Birnen 3.95")
    expect statuses() == ["applied", "applied", "applied"] and unrequested_on(1) == []
  })
}

test "a later correction doesn't excuse an amount that was added unasked" with scenarios {
  with_offer("Reis", "Riz", "Riso", () => {
    send_offer("Reis", "Riz 1 kg", "Riso")
    for (from, to) in [("1 kg", "2 kg"), ("2 kg", "3 kg")] {
      _ = output(request("offer;fr;{from};{to}"))
      send_offer("Reis {to}", "Riz {to}", "Riso {to}")
      expect unrequested_on(1).filter(item => item.starts_with("FR")).size == 1
    }
  })
}
