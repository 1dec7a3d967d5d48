// Corrections of discounts, weights, volumes and pack sizes.
import server/scenarios
import ../main {
  figure_items, items_on, output, refusal, request, send_offer, statuses, unrequested_on,
  with_offer,
}

test "a figure closes only when all three editions show it, and reopens when the old one is back"
    with scenarios {
  with_offer("Reis 1 kg", "Riz 1000 g", "Riso 1kg", () => {
    expect output(request("offer;de;{each("1 kg;500 g", "1;0.5", "Reis 1;Reis 0,5")}"))
      == "Added #1 offer figure 1000 g → 500 g\n"
    for (french, italian, status) in [
      ("0,5 kg", "1kg", "applied in only some languages (DE 500 g, FR 500 g, IT 1000 g)"),
      ("0,5 kg", "500 ml", "applied in only some languages (DE 500 g, FR 500 g, IT none)"),
      ("0,5 kg", "500g", "applied"),
      ("1 kg", "500g", "undone (DE 500 g, FR 1000 g, IT 500 g)"),
    ] {
      send_offer("Reis 500 g", "Riz {french}", "Riso {italian}")
      expect figure_items() == ["1000 g → 500 g: {status}"]
    }

    expect refusal("approve offer --language it --figures-differ --editions-differ")
      .ends_with(" is open")
  })
}

test "a figure that's missed or made wrongly can be withdrawn, but not accepted" with scenarios {
  with_offer("20% Reis", "Riz 20%", "Riso 20%", () => {
    expect output(request("offer;de;20%;30%")) == "Added #1 offer figure 20% → 30%\n"
    send_offer("20% Reis", "Riz 20%", "Riso 20%")
    expect figure_items() == ["20% → 30%: missed"]
    send_offer("25% Reis", "Riz 25%", "Riso 25%")
    expect figure_items() == ["20% → 30%: applied differently (DE 25%, FR 25%, IT 25%)"]
    expect refusal("accept 1")
      == "correction #1 is a figure, which every edition has to show as requested"
    expect output("withdraw 1") == "#1 offer figure 20% → 30%: withdrawn\n"
  })
}

test "a figure is paired with one of its own kind, whatever each edition has" with scenarios {
  with_offer("20% Reis 2 x 1 kg", "Riz 900 g, 25%, 2 x", "Riso 2 x 1 l", () => {
    _ = output(request("offer;de;20% Reis 2 x 1 kg;30% Reis 2 x 500 g"))
    demand = "20% 2 x 1000 g → 30% 2 x 500 g"
    send_offer("30% Reis 2 x 500 g", "Riz 900 g, 25%, 2 x", "Riso 2 x 1 l")
    expect figure_items()
      == ["{demand}: applied in only some languages (DE 30% 2 x 500 g, FR 900 g 25% 2 x, IT 2 x)"]
    send_offer("30% Reis 2 x 500 g", "30% Riz 2 x 500 g", "Riso 500 g 2 x 1 l 30%")
    expect figure_items() == ["{demand}: applied"]
  })
}

test "an edition may put a figure that's added before or after the other kinds" with scenarios {
  with_offer("Reis 1 kg", "Riz 1 kg", "Riso 1 kg", () => {
    _ = output(request("offer;de;Reis;20% Reis"))
    send_offer("20% Reis 1 kg", "Riz 1 kg, 20%", "Riso 1 kg")
    expect figure_items()
      == ["none → 20%: applied in only some languages (DE 20%, FR 20%, IT none)"]
    send_offer("20% Reis 1 kg", "Riz 1 kg, 20%", "Riso 20% 1 kg")
    _ = output(request("offer;fr;, 20%;"))
    send_offer("20% Reis 1 kg", "Riz 1 kg", "Riso 1 kg")
    expect figure_items() == [
      "none → 20%: superseded",
      "20% → none: applied in only some languages (DE 20%, FR none, IT none)",
    ]
  })
}

test "another edition's row repeats a correction of figures, or conflicts with it" with scenarios {
  with_offer("6 x 1,5 l", "150 cl, 6 ×", "6x1.5 L", () => {
    _ = output(request("offer;de;6 x 1,5 l;4 x 1 l"))
    expect output(request("offer;fr;150 cl, 6 ×;100 cl, 4 ×"))
      == "Line 2 repeats #1 offer figure 6 x 1500 ml → 4 x 1000 ml: waiting for the next proof\n"
    expect refusal(request("offer;it;6x1.5 L;{each("4x2 L", "4x1.5 L", "4x1 kg")}"))
      .ends_with("figure 6 x 1500 ml → 4 x 1000 ml, which is open")
  })
}

test "an edition's own row says where it puts a figure beside one of its kind" with scenarios {
  with_offer("Reis 1 kg 20%", "Riz 1 kg 20%", "Riso 1 kg 20%", () => {
    _ = output(request("offer;de;1 kg 20%;1 kg statt 800 g 30%"))
    expect output(request("offer;fr;1 kg 20%;avant 800 g, maintenant 1 kg 30%"))
      .contains("Line 2 repeats #2 ")
    for (french, status) in [
      ("avant 1 kg, maintenant 800 g", "applied in only some languages"),
      ("avant 800 g, maintenant 1 kg", "applied"),
    ] {
      send_offer("Reis 1 kg statt 800 g 30%", "Riz {french} 30%", "Riso 1 kg invece di 800 g 30%")
      expect figure_items().map(item => copy item.cut_text(" (").0) == ["20% → 800 g 30%: {status}"]
    }
  })
}

test "figures in the wrong places are pointed out" with scenarios {
  text = "20% Glas 250 g, Sack 1 kg"
  with_offer(text, text, text, () => {
    right = "30% Glas 200 g, Sack 900 g"
    _ = output(request("offer;de;{text};{right}"))
    send_offer(right, "Glas 900 g, 30% Sack 200 g", "30% Sack 200 g, Glas 900 g")
    expect figure_items()[0]
      .ends_with("FR 900 g 30% 200 g instead of 200 g 30% 900 g, IT 30% 200 g 900 g elsewhere)")
  })
}

test "a later correction of one kind takes over the watch for the others" with scenarios {
  with_offer("20% 1 kg", "1 kg 20%", "20% 1 kg", () => {
    _ = output(request("offer;de;20% 1 kg;30% 1 l"))
    send_offer("30% 1 l", "1 l 30%", "30% 1 l")
    _ = output(request("offer;fr;30%;40%"))
    send_offer("40% 1 l", "1 kg 40%", "40% 1 l")
    expect figure_items().map(item => copy item.cut_text(" (").0)
      == ["20% 1000 g → 30% 1000 ml: superseded", "30% → 40%: undone"]
    _ = output("withdraw 2")
    expect figure_items()[0].ends_with("undone (DE 40% 1000 ml, FR 1000 g 40%, IT 40% 1000 ml)")
  })
}

test "a correction has a warning if an edition has its old figure once more" with scenarios {
  (french, warning) =
    each(("100 g (0,1 kg)", "; equal figures, check by eye"), ("100 g 100 ml", ""))
  with_offer("100 g", french, "100 g", () => {
    _ = output(request("offer;de;100 g;150 g"))
    expect figure_items() == ["100 g → 150 g: waiting for the next proof{warning}"]
  })
}

test "corrected words stay corrected when a figure among them changes" with scenarios {
  with_offer("Aepfel 1 kg rot", "1 kg", "1 kg", () => {
    _ = output(request("offer;de;Aepfel 1 kg rot;Äpfel 500 g grün"))
    send_offer("Äpfel {each("1 kg", "2kg", "1 l")} grün", "500 g", "500 g")
    expect statuses() == ["applied", "applied in only some languages"]
    send_offer("Äpfel 0,5kg grün", "500 g", "500 g")
    expect statuses() == ["applied", "applied"] and unrequested_on(1) == []
  })
}

test "a figure's spelling stays corrected when its value changes" with scenarios {
  (old_spelling, spelling, changed, relapse) = each(
    ("0,75 l", "75 cl", "50 cl", "0,5 l"),
    ("1000 g", "1 kg", "500 g", "500g"),
    ("1,5 l", "1.5 l", "2.5 l", "2,5 l"),
    ("20%", "20 %", "30 %", "30%"),
  )

  with_offer(old_spelling, spelling, spelling, () => {
    _ = output(request("offer;de;{old_spelling};{spelling}"))
    send_offer(old_spelling, spelling, spelling)
    expect statuses() == ["missed"]
    send_offer(spelling.replace(" ", "\u{a0}"), spelling, spelling)
    expect statuses() == ["applied"] and unrequested_on(1) == []
    _ = output(request("offer;fr;{spelling};{changed}"))
    send_offer(changed, changed, changed)
    expect statuses() == ["applied", "applied"]
    send_offer(relapse, changed, changed)
    expect statuses()
      == [if relapse == "500g" { "applied differently" } else { "undone" }, "applied"]
  })
}

test "a row that only moves figures past each other is about its own edition" with scenarios {
  with_offer("20% Reis 1 kg", "20% Riz 1 kg", "20% Riso 1 kg", () => {
    _ = output(request("offer;de;20% Reis 1 kg;1 kg Reis 20%"))
    for (german, status) in [("20% Reis 1 kg", "missed"), ("1 kg Reis 20%", "applied")] {
      send_offer(german, "20% Riz 1 kg", "20% Riso 1 kg")
      expect statuses() == [status] and unrequested_on(1) == []
    }
  })
}

test "a figure that's added after another isn't left over from a correction before that"
    with scenarios {
  with_offer("Reis 1 kg", "Ris 1 kg", "Riso 1 kg", () => {
    (weight, added) = each(("1 kg", "20%"), ("1 kg", "500 g"), ("2 kg", "20%"))
    _ = output(request("offer;fr;Ris;Riz\noffer;de;1 kg;{weight} {added}"))
    send_offer("Reis {weight} {added}", "Riz {weight} {added}", "Riso {weight} {added}")
    expect statuses() == ["applied", "applied", "applied"]
  })
}

test "a figure that's corrected doesn't put a price in another place" with scenarios {
  first = "500 g 4.95 / 250 g 2.95"
  with_offer(first, first, first, () => {
    _ = output(request("offer;de;{first};1 kg 3.95 / 500 g 2.95"))
    right = "1 kg 3.95 / 500 g 2.95"
    send_offer(right, right, right)
    expect statuses() == ["applied", "applied"]
  })
}

test "a price still has to stand beside its own weight" with scenarios {
  first = "1 kg 4.95 / 500 g 2.95"
  with_offer(first, first, first, () => {
    _ = output(request("offer;de;4.95;3.95"))
    send_offer("1 kg 3.95 / 500 g 2.95", "500 g 3.95 / 1 kg 2.95", "1 kg 3.95 / 500 g 2.95")
    expect items_on(1)[0].ends_with("(DE 3.95, FR 3.95 elsewhere, IT 3.95)")
  })
}

test "a figure needn't stand beside the same figures of other kinds" with scenarios {
  with_offer("20% 1 kg / 500 g", "20% 1 kg / 500 g", "20% 1 kg / 500 g", () => {
    _ = output(request("offer;de;1 kg;2 kg"))
    send_offer("20% 2 kg / 500 g", "2 kg / 500 g 20%", "2 kg 20% / 500 g")
    expect statuses() == ["applied"]
  })
}

test "offers that an edition has exchanged unasked are paired by their amounts" with scenarios {
  first = "1 kg 4.95 / 500 g 2.95"
  with_offer(first, first, first, () => {
    exchanged = "500 g 2.95 / 1 kg 4.95"
    send_offer(first, exchanged, first)
    (from, to) = each(("4.95", "3.95"), ("1 kg", "2 kg"))
    _ = output(request("offer;de;{from};{to}"))
    send_offer(first.replace(from, to), exchanged.replace(from, to), first.replace(from, to))
    expect statuses() == ["applied"]
  })
}
