// Errors stay watched when a correction is superseded or withdrawn.
import server/scenarios
import ../main {
  items_on, output, refusal, request, send_apples, send_offer, send_proof, statuses, unrequested_on,
  with_leaflet, with_offer,
}

// Has the German milk's name corrected by each row in turn, and shown as the text beside it.
fn correct_milk(steps: [(Str, Str)]) {
  for (row, text) in steps {
    _ = output(request("milk;de;{row}"))
    _ = send_proof([("Milch", text)])
  }
}

test "a withdrawn correction keeps its number, and no longer excuses a change" with scenarios {
  with_leaflet(() => {
    _ = output(request("milk;de;1.60;1.05\nmilk;de;Milch;Rahm"))
    _ = send_proof([("Milch 1 l 1.60", "Rahm 1 l 1.05")])
    expect refusal("withdraw 2")
      == "correction #2 is applied, and only an open one can be withdrawn"
    expect output("withdraw 1") == "#1 milk price 1.60 → 1.05: withdrawn\n"
    expect unrequested_on(2) == ["DE: prices 1.60 → 1.05"]
    expect output(request("milk;de;1.05;1.50")) == "Added #3 milk price 1.05 → 1.50\n"
    expect send_proof([("Milch", "Rahm"), ("1.60", "1.50")])
      == "Round 3 added.\n  2 applied\n  1 withdrawn\n"
    expect unrequested_on(2) == []
  })
}

test "a later correction takes over the watch for the first error" with scenarios {
  with_leaflet(() => {
    _ = output(request("milk;de;1.60;1.50"))
    _ = send_proof([("1.60", "1.50")])
    _ = output(request("milk;fr;1.50;1.40"))
    expect send_proof([("1.60", "1.40")]) == "Round 3 added.\n  1 applied\n  1 superseded\n"
    _ = send_proof([("Latte 1 l 1.60", "Latte 1 l 1.40"), ("Lait 1 l 1.60", "Lait 1 l 1.40")])
    expect items_on(2)[..2] == [
      "[x] #1 price 1.60 → 1.50: superseded",
      "[ ] #2 price 1.50 → 1.40: undone (DE 1.60, FR 1.40, IT 1.40)",
    ]
    expect unrequested_on(2) == []
  })
}

test "a withdrawal has the superseded correction watched again" with scenarios {
  with_leaflet(() => {
    _ = output(request("apples;de;Aepfel;Äpfel"))
    _ = send_proof([("Aepfel", "Äpfel")])
    _ = output(request("apples;de;Äpfel;Tafeläpfel"))
    if each(false, true) {
      _ = output("withdraw 2")
      expect items_on(1)[0] == `[x] #1 DE "Aepfel" → "Äpfel": superseded`
      _ = send_proof([])
    } else {
      _ = send_proof([])
      _ = output("withdraw 2")
    }

    expect items_on(1)[0] == `[ ] #1 DE "Aepfel" → "Äpfel": undone`
    expect unrequested_on(1) == []
    expect refusal("approve --page 1") == "box apples can't be approved while correction #1 is open"
    expect send_proof([("Aepfel", "Äpfel")]) == "Round 4 added.\n  1 applied\n  1 withdrawn\n"
  })
}

test "each withdrawal goes one correction back, with all the errors that it watched"
    with scenarios {
  with_leaflet(() => {
    correct_milk([("Milch;Rahm", "Rahm"), ("Rahm;Butter", "Butter"), ("Butter;Käse", "Butter")])
    _ = output("withdraw 3")
    _ = send_proof([])
    expect statuses() == ["superseded", "undone", "withdrawn"]
    _ = output("withdraw 2")
    expect statuses() == ["undone", "withdrawn", "withdrawn"]
  })
}

test "corrections that were superseded together are each watched at their own place"
    with scenarios {
  with_leaflet(() => {
    _ = send_proof([("Milch 1 l", "Milch 1 Glas")])
    _ = output("approve milk --figures-differ")
    _ = output(request("milk;de;Milch;Rahm\nmilk;de;1 Glas;2 Glas"))
    _ = send_proof([("Milch 1 l", "Rahm 1 Glas")])
    _ = send_proof([("Milch 1 l", "Rahm 2 Glas")])
    _ = output(request("milk;de;Rahm 2 Glas;Butter 250 Stück"))
    _ = send_proof([("Milch 1 l", "Butter 200 Stück")])
    _ = output("withdraw 3")
    expect unrequested_on(2) == [`DE: "Rahm 2 Glas 1.60" → "Butter 200 Stück 1.60"`]
    _ = output("approve milk --figures-differ")
    _ = send_proof([("Milch 1 l", "Butter 1 Stück"), ("1.60", "1.60 Milch")])
    expect statuses() == ["superseded", "undone", "withdrawn"]
    _ = send_proof([("Milch 1 l", "Milch 2 Stück")])
    expect statuses() == ["undone", "applied", "withdrawn"]
  })
}

test "an error that's watched again isn't hidden by words that were approved beside it"
    with scenarios {
  with_leaflet(() => {
    correct_milk([("Milch;Rahm", "Rahm"), ("Rahm;Bio Butter", each("Bio Rahm", "Bio Käse"))])
    _ = output("withdraw 2")
    _ = output("approve milk")
    _ = send_proof([("Milch", "Bio Milch")])
    expect statuses() == ["undone", "withdrawn"] and unrequested_on(2) == []
    _ = send_proof([("Milch", "Bio Rahm")])
    expect statuses() == ["applied", "withdrawn"] and unrequested_on(2) == []
  })
}

test "other words, part of the error or a missing box leave a correction superseded"
    with scenarios {
  with_leaflet(() => {
    (wanted, other) = each(("Frische Vollmilch", "Frische Milch"), ("Bio-Milch", "Demeter Milch"))
    correct_milk([("Milch;{wanted}", wanted), ("{wanted};Rahm", other)])
    _ = output("withdraw 2")
    expect statuses() == ["superseded", "withdrawn"] and unrequested_on(2).size == 1
    _ = send_proof([("2;milk;de;Milch 1 l 1.60", "")])
    expect statuses() == ["superseded", "withdrawn"]
    _ = send_proof([])
    expect statuses() == ["undone", "withdrawn"]
  })
}

test "a solution that was accepted still is once its correction is followed again" with scenarios {
  with_leaflet(() => {
    correct_milk([("Milch;Rahm", "Sahne")])
    _ = output("accept 1")
    correct_milk([("Sahne;Butter", "Milch")])
    _ = output("withdraw 2")
    _ = send_proof([("Milch", "Sahne")])
    expect statuses() == ["applied differently, and accepted", "withdrawn"]
  })
}

test "a new request takes over the watch, and doesn't settle a change beside it" with scenarios {
  with_leaflet(() => {
    correct_milk([
      ("Milch;Frische Vollmilch", "Frische Vollmilch"),
      ("Vollmilch;Rahm", "Frische Sahne"),
    ])
    _ = output("withdraw 2")
    correct_milk([("Frische;Haltbare", "Haltbare Sahne")])
    expect statuses() == ["superseded", "withdrawn", "applied"]
    expect unrequested_on(2) == [`DE: "Frische Vollmilch 1" → "Haltbare Sahne 1"`]
    _ = output("approve milk")
    _ = send_proof([])
    expect statuses() == ["superseded", "withdrawn", "undone"] and unrequested_on(2) == []
  })
}

test "a price is watched again at its own place, though the later correction had moved"
    with scenarios {
  with_leaflet(() => {
    _ = send_apples("4.95 je 0.50", "4.95 je 0.50")
    _ = output(request("apples;it;4.95 je 0.50;4.95 je"))
    _ = send_apples("4.95 je", "4.95 je")
    _ = output(request("apples;de;je;je 0.40\napples;fr;4.95;0.40 ou 4.95"))
    _ = output("withdraw 3 4 5")
    _ = send_apples("4.95 je", "4.95 je 0.50")
    expect statuses()[1] == "undone"
  })
}

test "changing part of an earlier correction keeps the rest of it watched" with scenarios {
  with_leaflet(() => {
    _ = output(request("milk;de;Milch;Frische Vollmilch"))
    _ = send_proof([("Milch", "Frische Vollmilch")])
    _ = output(request("milk;de;Frische;Haltbare"))
    expect send_proof([("Milch", "Haltbare Milch")]).contains("1 applied differently")
    expect send_proof([("Milch", "Haltbare Vollmilch")]).contains("1 applied\n")
    expect send_proof([]).contains("1 undone")
  })
}

test "a correction that's reversed on request isn't an error creeping back" with scenarios {
  with_leaflet(() => {
    _ = output(request("milk;de;Milch;Rahm"))
    _ = send_proof([("Milch", "Rahm")])
    _ = output(request("milk;de;Rahm;Milch"))
    expect send_proof([]) == "Round 3 added.\n  1 applied\n  1 superseded\n"
  })
}

test "a mistake is undone after a withdrawal, beside the figure that its row added" with scenarios {
  with_offer("Aepfel 4.95", "Pommes 4.95", "Mele 4.95", () => {
    _ = output(request("offer;de;Aepfel;Äpfel 1 kg"))
    send_offer("Äpfel 1 kg 4.95", "Pommes 1 kg 4.95", "Mele 1 kg 4.95")
    _ = output(request("offer;de;Äpfel;Tafeläpfel"))
    _ = output("withdraw 3")
    send_offer("Aepfel 1 kg 4.95", "Pommes 1 kg 4.95", "Mele 1 kg 4.95")
    expect statuses() == ["undone", "applied", "withdrawn"] and unrequested_on(1) == []
    send_offer("Äpfel 1 kg 4.95", "Pommes 1 kg 4.95", "Mele 1 kg 4.95")
    expect statuses() == ["applied", "applied", "withdrawn"] and unrequested_on(1) == []
  })
}

test "a mistake is listed after a withdrawal, if it's back without the figure that its row deleted"
    with scenarios {
  with_offer("Aepfel 1 kg 4.95", "Pommes 1 kg 4.95", "Mele 1 kg 4.95", () => {
    _ = output(request("offer;de;Aepfel 1 kg;Äpfel"))
    send_offer("Äpfel 4.95", "Pommes 4.95", "Mele 4.95")
    _ = output(request("offer;de;Äpfel;Tafeläpfel"))
    _ = output("withdraw 3")
    send_offer("Aepfel 4.95", "Pommes 4.95", "Mele 4.95")
    expect unrequested_on(1) == [`DE: "Äpfel 4.95" → "Aepfel 4.95"`]
  })
}
