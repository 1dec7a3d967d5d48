// Which changes are listed as not requested, and how they're quoted.
import server/scenarios
import ../main {
  items_on, output, request, send_offer, send_proof, unrequested_on, with_leaflet, with_offer,
}

test "a change that nobody requested is listed until it's taken back or approved" with scenarios {
  with_leaflet(() => {
    _ = output(request("apples;de;Aepfel;Äpfel"))
    reworded = `DE: "5.95" → "5.95 je"`
    last = "statt 5.95"
    _ = send_proof([("Aepfel rot, 1", "Äpfel rot, 2"), (last, "{last} je"), ("di 5.95", "di 6.95")])
    expect unrequested_on(1)
      == ["DE: figures 1000 g → 2000 g", reworded, "IT: prices 4.95 5.95 → 4.95 6.95"]
    _ = send_proof([("Aepfel rot, 1", "Äpfel rot, 2"), (last, "{last} je")])
    expect unrequested_on(1) == ["DE: figures 1000 g → 2000 g", reworded]
    _ = output("approve apples --figures-differ")
    expect unrequested_on(1) == []
    _ = send_proof([("Aepfel", "Äpfel")])
    expect unrequested_on(1) == ["DE: figures 2000 g → 1000 g", `DE: "5.95 je" → "5.95"`]
  })
}

test "a change that's hard to see is listed too" with scenarios {
  with_leaflet(() => {
    _ = send_proof([
      ("Milch 1 l 1.60", "Milch 1\u{a0}l 1,60"),
      ("Lait 1 l 1.60", "\"Lait\n1 l 1.60\""),
    ])
    expect unrequested_on(2)
      == [`DE: "1 l" → "1<U+00A0>l"`, `DE: "l 1.60" → "l 1,60"`, `FR: "Lait 1" → "Lait⏎1"`]
  })
}

test "a change within an approved correction is listed, though it's still applied" with scenarios {
  with_leaflet(() => {
    _ = output(request("milk;de;Milch;Frische Vollmilch"))
    _ = send_proof([("Milch", "Frische Vollmilch")])
    _ = output("approve milk")
    expect send_proof([("Milch 1 l 1.60", "\"Frische\nVollmilch 1 l 1.60\"")])
      .contains("1 applied\n")
    expect unrequested_on(2) == [`DE: "Frische Vollmilch" → "Frische⏎Vollmilch"`]
  })
}

test "a request to take a change back settles that change, and no other" with scenarios {
  with_leaflet(() => {
    _ = send_proof([("Mele rosse, 1 kg", "Mele, 2 kg"), ("invece", "in vece")])
    _ = output(request("apples;it;Mele;Mele rosse\napples;it;2 kg;1 kg"))
    _ = send_proof([("invece", "in vece")])
    expect unrequested_on(1) == [`IT: "4.95 invece di" → "4.95 in vece di"`]
  })
}

test "a change beside a correction is quoted as the proofs had it" with scenarios {
  with_leaflet(() => {
    _ = send_proof([("Milch 1 l 1.60", "Äpfel Golden Delicious")])
    _ = output("approve milk --editions-differ --figures-differ")
    _ = send_proof([("Milch 1 l 1.60", "Äpfel Gala")])
    _ = output(request("milk;de;Gala;Braeburn"))
    expect unrequested_on(2) == [`DE: "Äpfel Golden Delicious" → "Äpfel Gala"`]
    _ = send_proof([("Milch 1 l 1.60", "Äpfel Braeburn")])
    expect unrequested_on(2) == [`DE: "Äpfel Golden Delicious" → "Äpfel Braeburn"`]
  })
}

test "what stood beside a correction when it was requested isn't left over from it" with scenarios {
  with_leaflet(() => {
    (text, row, corrected) = each(
      ("Bio Milsch 1 l 1.60", "Milsch;Milch", "Bio Milch 1 l 1.60"),
      ("Milch 1 l 1.60 statt 1.90 Depot 0.50", "statt 1.90;", "Milch 1 l 1.60 Depot 0.50"),
    )

    _ = send_proof([("Milch 1 l 1.60", text)])
    _ = output(request("milk;de;{row}"))
    _ = send_proof([("Milch 1 l 1.60", corrected)])
    expect items_on(2).filter(item => item.contains("#")).all(item => item.ends_with(": applied"))
    expect unrequested_on(2) != []
  })
}

test "a request isn't misled by a price that has changed before it" with scenarios {
  with_leaflet(() => {
    _ = send_proof([("1.60", "1.60 je")])
    _ = output("approve milk")
    _ = output(request("milk;de;1.60 je;0.50 1.60 je"))
    _ = send_proof([("1.60", "0.50 1.60 je")])
    _ = output(request("milk;de;0.50 1.60;0.50 1.60 1.90"))
    expect send_proof([("1.60", "0.50 1.60 1.90 je")])
      == "Round 4 added.\n  3 applied\n  1 superseded\n"
  })
}

test "a request that puts lost words back is applied, and settles their loss" with scenarios {
  with_leaflet(() => {
    (shortened, wanted) = each(("Mele", "Pere dolci e rosse"), ("rosse", "Mele dolci e verdi"))
    _ = send_proof([("Mele rosse, 1", "Le Mele rosse, 1")])
    _ = output("approve apples")
    _ = send_proof([("Mele rosse, 1", "Le {shortened}, 1")])
    _ = output(request("apples;it;{shortened};{wanted}"))
    expect send_proof([("Mele rosse, 1", "Le {wanted}, 1")]) == "Round 4 added.\n  1 applied\n"
    expect unrequested_on(1) == []
  })
}

test "words from different proofs aren't put in one quote" with scenarios {
  with_leaflet(() => {
    _ = output(request("apples;de;Aepfel;Äpfel"))
    _ = send_proof([("Aepfel rot", "Äpfel grün")])
    expect unrequested_on(1) == [`DE: "Aepfel rot, 1" → "Äpfel grün, 1"`]
    _ = output(request("apples;de;Äpfel;Birnen"))
    expect unrequested_on(1) == [`DE: "Äpfel " + "rot, 1" → "Äpfel grün, 1"`]
  })
}

test "a box that's added or removed is a change" with scenarios {
  with_leaflet(() => {
    _ = send_proof([("2;milk", "2;cream")])
    expect unrequested_on(2).map(item => item[4..]).chunks(3).map(three => three[2])
      == ["the box was removed", "the box was added"]
    _ = output("approve --page 2")
    expect items_on(2) == ["[x] DE, FR, IT: removed, with approval", "[x] DE, FR, IT: approved"]
    _ = send_proof([])
    expect unrequested_on(2)[0] == "DE: the box was added"
    expect unrequested_on(2)[3] == "DE: the box was removed"
  })
}

test "a number that stops being a price on request isn't a change of its own" with scenarios {
  with_leaflet(() => {
    _ = send_proof([("1.60", "Fr. 2")])
    _ = output("approve milk")
    _ = output(request("milk;de;Fr.;"))
    _ = send_proof([("Milch 1 l 1.60", "Milch 1 l 2"), ("1.60", "Fr. 2")])
    expect unrequested_on(2) == []
  })
}

test "figures that changed unasked are listed after the prices, each text's in its own order"
    with scenarios {
  with_offer("1 kg, 20% 4.95", "1 kg 4.95", "6 x 1 l 4.95", () => {
    send_offer("900g, 25 % 3.95", "1 l 4.95", "4.95")
    expect unrequested_on(1) == [
      "DE: prices 4.95 → 3.95",
      "DE: figures 1000 g 20% → 900 g 25%",
      "FR: figures 1000 g → 1000 ml",
      "IT: figures 6 x 1000 ml → none",
      `IT: "6 x 1 l 4.95" → "4.95"`,
    ]
    send_offer("1 kg, 20% 4.95", "1 kg 4.95", "6 x 1 l 4.95")
    expect unrequested_on(1) == []
  })
}

test "figures that are only respelled or moved unasked are listed as wording" with scenarios {
  with_offer("Wein 0,75 l", "Vin 75 cl", "20% Vino 75 cl", () => {
    send_offer("Wein 75 cl", "Vin 75cl", "75 cl Vino 20%")
    expect unrequested_on(1) == [
      `DE: "Wein 0,75 l" → "Wein 75 cl"`,
      `FR: "75 cl" → "75cl"`,
      `IT: "20% Vino 75" → "75"`,
      `IT: "cl" → "cl Vino 20%"`,
    ]
  })
}

test "a figure that was asked for isn't listed, unless that's withdrawn" with scenarios {
  with_offer("1 kg 20%", "1 kg 20%", "1 kg 20%", () => {
    _ = output(request("offer;de;1 kg;1 l"))
    send_offer("1 l 20%", "1 l 20%", "1 l 20%")
    _ = output(request("offer;de;1 l;2 l"))
    send_offer("2 l 20%", "1 l 20%", "1 l 20%")
    expect unrequested_on(1) == []
    _ = output("withdraw 2")
    expect unrequested_on(1) == ["DE: figures 1000 ml 20% → 2000 ml 20%"]
  })
}
