// Filing rows, and following the corrections of wording that they become.
import server/scenarios
import ../main { items_on, output, refusal, request, send_proof, unrequested_on, with_leaflet }

test "a correction keeps its number while it's missed, made wrongly, made and undone"
    with scenarios {
  with_leaflet(() => {
    expect output(request("apples;de;Aepfel;Äpfel"))
      == "Added #1 apples DE \"Aepfel\" → \"Äpfel\"\n"
    item = `#1 DE "Aepfel" → "Äpfel"`
    expect items_on(1)[0] == "[ ] {item}: waiting for the next proof"
    expect send_proof([]) == "Round 2 added.\n  1 missed\n"
    expect refusal("approve --page 1") == "box apples can't be approved while correction #1 is open"
    _ = output("approve apples --language fr")
    _ = send_proof([("Aepfel", "Apfel")])
    expect items_on(1)[0]
      == "[ ] {item}: applied differently (it reads \"Apfel rot, 1 kg, 4.95 statt 5.95\")"
    _ = send_proof([("Aepfel", "Äpfel")])
    expect items_on(1)[0] == "[x] {item}: applied"
    _ = output("approve apples")
    _ = send_proof([])
    expect output("corrections") == """
      #1 apples DE "Aepfel" → "Äpfel": undone
        round 1 requested, round 2 missed, round 3 applied differently, round 4 applied, round 5 undone

      """
  })
}

test "a deletion isn't applied by losing the whole box" with scenarios {
  with_leaflet(() => {
    _ = output(request("milk;it;Latte;"))
    _ = send_proof([("2;milk;it;Latte 1 l 1.60", "")])
    expect items_on(2)[0] == `[ ] #1 IT "Latte" → "": applied differently (the box is gone)`
    expect refusal(request("milk;it;1 l;2 l")).ends_with("box milk isn't in the IT edition")
    _ = send_proof([])
    expect items_on(2)[0] == `[ ] #1 IT "Latte" → "": missed`
  })
}

test "a box's first two words can be deleted by two rows" with scenarios {
  with_leaflet(() => {
    _ = send_proof([("Milch", "Neu Bio Milch")])
    _ = output("approve milk")
    rows = each("milk;de;Neu;\nmilk;de;Bio;", "milk;de;Bio;\nmilk;de;Neu;")
    expect output(request(rows)).lines().map(line => copy line[..8]) == ["Added #1", "Added #2"]
    expect send_proof([]) == "Round 3 added.\n  2 applied\n"
    expect unrequested_on(2) == []
  })
}

test "words that were corrected can be deleted side by side, and are still watched" with scenarios {
  with_leaflet(() => {
    (first, row) = each(("Neu Demeter Milch", "Demeter;Bio"), ("Neu Milch", "Milch;Bio Milch"))
    _ = send_proof([("Milch", first)])
    _ = output("approve milk")
    _ = output(request("milk;de;{row}"))
    _ = send_proof([("Milch", "Neu Bio Milch")])
    _ = output(request(each("milk;de;Neu;\nmilk;de;Bio;", "milk;de;Bio;\nmilk;de;Neu;")))
    expect send_proof([]) == "Round 4 added.\n  2 applied\n  1 superseded\n"
    expect unrequested_on(2) == []
    if first.contains("Demeter") {
      expect send_proof([("Milch", "Demeter Milch")]).contains("1 applied\n  1 undone")
    }
  })
}

test "deletions that share a word still conflict, and one that's quoted otherwise is a repeat"
    with scenarios {
  with_leaflet(() => {
    _ = send_proof([("Milch", "Neu Bio Milch")])
    _ = output(request("milk;de;Bio;\nmilk;de;Neu;"))
    expect refusal(request("milk;de;Bio Milch;")).contains("it conflicts with #1")
    expect output(request("milk;de;Neu Bio;Neu")).starts_with("Line 2 repeats #1 ")
    expect output(request("milk;de;Neu Bio;Bio")).starts_with("Line 2 repeats #2 ")
  })
}

test "a request that's made again gets no new number" with scenarios {
  with_leaflet(() => {
    rows = "apples;de;Aepfel;Äpfel\nmilk;de;Milch;Bio Milch"
    _ = output(request(rows))
    _ = send_proof([("Aepfel", "Apfel")])
    expect output(request("apples;de;Apfel rot;Äpfel rot")).starts_with("Line 2 repeats #1 ")
    _ = send_proof([("Aepfel", "Äpfel"), ("Milch", "Bio Milch")])
    expect output(request(rows)) == """
      Line 2 repeats #1 apples DE "Aepfel" → "Äpfel": applied
      Line 3 repeats #2 milk DE "Milch" → "Bio Milch": applied

      """

    // The same error in another place is another correction, but the old row doesn't say so.
    _ = send_proof([("Aepfel", "Äpfel"), ("statt 5.95", "statt 5.95 Aepfel")])
    expect refusal(request("apples;de;Aepfel;Äpfel"))
      .ends_with("this row was correction #1. Remove it, or add --anew to ask again")
    expect output("request requests.csv --anew").starts_with("Added #3 ")
  })
}

test "a row that was withdrawn, in whole or in part, can be asked anew" with scenarios {
  with_leaflet(() => {
    command = request(each("milk;de;1 l;1\u{a0}l", "milk;de;1.60;nur 1.50"))
    count = output(command).lines().size
    _ = output("withdraw {count}")
    expect output("{command} --anew").contains("Added #{count + 1} ")
  })
}

test "requests with a mistake are refused whole, and every mistake is named" with scenarios {
  with_leaflet(() => {
    expect refusal(
      request("milk;de;Milch;Rahm\neggs;de;a;b\nmilk;de;Milch 1;Butter 1\nmilk;fr;Milch;x")
    ) == """
      requests.csv: line 3: there's no box eggs
      leaflet: requests.csv: line 4: it conflicts with #1 milk DE "Milch" → "Rahm", which is open
      leaflet: requests.csv: line 5: "Milch" isn't in "Lait 1 l 1.60". Quote whole words
      """
    expect output("corrections") == "No corrections have been requested.\n"
  })
}

test "another solution can be accepted, and is then watched like any other" with scenarios {
  with_leaflet(() => {
    _ = output(request("apples;de;Aepfel;Äpfel\napples;de;4.95;3.95"))
    expect refusal("accept 1") == "correction #1 has no other solution to accept"
    _ = send_proof([("Aepfel", "Gala-Äpfel"), ("4.95", "3.90")])
    expect refusal("accept 1 2")
      == "correction #2 is a price, which every edition has to show as requested"
    expect refusal("accept 3") == "there's no correction #3"
    expect output("accept 1")
      == "#1 apples DE \"Aepfel\" → \"Äpfel\": applied differently, and accepted\n"
    expect send_proof([("Aepfel", "Gala-Äpfel")]).contains("1 applied differently, and accepted")
    expect send_proof([]).contains("1 undone")
  })
}
