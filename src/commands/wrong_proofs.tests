// Recovering from a wrong proof: `reapprove`, and the boxes that only came and went.
import server/scenarios { CommandResult, run_command, write_file }
import ../main {
  items_on, nothing_again, output, refusal, request, send_next, send_proof, unrequested_on,
  with_leaflet, with_machine,
}

// Adds a round that's the first proof, with melons on its first page and tulips on a third.
fn send_wrong_week() {
  rows = ["de", "fr", "it"].map(language => {
    "1;melon;{language};Melone 2.95\n3;tulips;{language};Tulpen 7.95\n"
  })

  _ = send_proof([("text\n", "text\n{rows.join("")}")])
}

const signed_off = """
  page;box;language;text
  1;apples;de;Äpfel Gala 4.95
  1;apples;fr;Pommes Gala 4.95
  1;apples;it;Mele Gala 4.95
  1;milk;de;Vollmilch 1.95
  1;milk;fr;Lait entier 1.95
  1;milk;it;Latte intero 1.95
  2;cheese;de;Käse mild 3.50
  2;cheese;fr;Fromage dou 3.50
  2;cheese;it;Formaggio dolce 3.50
  2;bread;de;Brot 2.80
  2;bread;fr;Pain 2.80
  2;bread;it;Pane 2.80
  """

const last_week = """
  page;box;language;text
  1;apples;de;Äpfel Boskoop 3.95
  1;apples;fr;Pommes Boskoop 3.95
  1;apples;it;Mele Boskoop 3.95
  1;milk;de;Magermilch 1.75
  1;milk;fr;Lait maigre 1.75
  1;milk;it;Latte magro 1.75
  2;cheese;de;Käse rezent 3.90
  2;cheese;fr;Fromage corsé 3.90
  2;cheese;it;Formaggio piccante 3.90
  2;bread;de;Zopf 3.20
  2;bread;fr;Tresse 3.20
  2;bread;it;Treccia 3.20
  """

test "a week in which last week's proof is imported by mistake" with scenarios {
  with_machine(() => {
    write_file("proof.csv", signed_off)
    write_file("wrong.csv", last_week)
    expect output("proof proof.csv") == "Round 1 added.\n"
    expect output("approve apples milk cheese") == "Approved 9 texts as of round 1.\n"
    expect output("proof wrong.csv") == "Round 2 added.\n"
    expect send_next([("1;apples", "2;apples"), ("intero", "Intero")]) == "Round 3 added.\n"
    expect output(request("cheese;fr;dou;doux")) == "Added #1 cheese FR \"dou\" → \"doux\"\n"
    expect output("reapprove") == "Approved 7 texts as of round 3.\n"
    expect output("checklist") == """
      Checklist after round 3

      Page 1: 2 to do
        milk
          [ ] IT, not requested: "Latte intero 1.95" → "Latte Intero 1.95"
          [x] DE, FR: approved
          [ ] IT: to be approved again, since the text changed in round 2

      Page 2: 3 to do
        apples
          [x] DE, FR, IT: approved
        cheese
          [ ] #1 FR "dou" → "doux": waiting for the next proof
          [x] DE, IT: approved
          [ ] FR: to be approved again, since the text changed in round 2
        bread
          [ ] DE, FR, IT: to be approved

      Leaflet: 5 to do

      """
    expect output("reapprove") == nothing_again
  })
}

test "only the last approved text gets its approval back, and is then like any other"
    with scenarios {
  with_leaflet(() => {
    _ = output("approve milk")
    _ = send_proof([("Lait", "Lait bio")])
    _ = output("approve milk")
    for french in ["Lait", "Lait  bio", "Lait Bio", "Lait\u{a0}bio", "Lait"] {
      _ = send_proof([("Lait", french)])
      expect output("reapprove") == nothing_again
    }

    _ = send_proof([("Lait", "Lait bio")])
    expect output("reapprove") == "Approved 1 text as of round 8.\n"
    _ = send_proof([("Lait", "Lait bio"), ("2;milk", "3;milk")])
    expect items_on(3) == ["[x] DE, FR, IT: approved"]
    _ = send_proof([])
    expect items_on(2) == [
      `[ ] FR, not requested: "Lait bio 1" → "Lait 1"`,
      "[x] DE, IT: approved",
      "[ ] FR: to be approved again, since the text changed in round 10",
    ]
  })
}

test "a removal's approval comes back only while the box is gone, and a text's while it's there"
    with scenarios {
  with_leaflet(() => {
    _ = output("approve milk")
    _ = send_proof([("2;milk", "2;cream")])
    expect output("reapprove") == nothing_again
    _ = output("approve --page 2")
    _ = send_proof([])
    expect output("reapprove") == nothing_again
    _ = send_proof([("2;milk", "2;cream")])
    expect output("reapprove") == "Approved 6 texts as of round 4.\n"
    expect items_on(2) == ["[x] DE, FR, IT: removed, with approval", "[x] DE, FR, IT: approved"]
  })
}

test "boxes that only a wrong proof had are on no page, until they return" with scenarios {
  with_leaflet(() => {
    _ = output("approve apples milk")
    before = output("checklist")
    send_wrong_week()
    _ = send_proof([])
    expect output("checklist") == before.replace("round 1", "round 3")
    expect refusal("checklist --page 3") == "there's no page 3"
    expect refusal("approve --page 3") == "there are no boxes on that page"
    expect refusal("approve melon") == "box melon isn't on that page or in that language"
    expect output("approve --page 1") == "Approved 3 texts as of round 3.\n"
    expect output("history tulips").contains("page 3: \"Tulpen 7.95\"\n  round 3: removed")
    send_wrong_week()
    expect unrequested_on(3) == ["DE", "FR", "IT"].map(label => "{label}: the box was added")
  })
}

test "an approved removal that holds again isn't listed, but needs its approval back"
    with scenarios {
  with_leaflet(() => {
    _ = send_proof([("2;milk", "3;cream")])
    _ = output("approve milk")
    _ = send_proof([])
    _ = send_proof([("2;milk", "3;cream")])
    expect items_on(2)
      == ["[ ] DE, FR, IT: to be approved again, since the text changed in round 3"]
    expect output("reapprove") == "Approved 3 texts as of round 4.\n"
    expect items_on(2) == ["[x] DE, FR, IT: removed, with approval"]
  })
}

test "an open price correction keeps all three approvals from coming back" with scenarios {
  with_leaflet(() => {
    _ = output("approve apples milk")
    _ = send_proof([("1.60", "1.70"), ("Mele", "Pere")])
    _ = send_proof([])
    _ = output(request("milk;de;1.60;1.50"))
    corrections = output("corrections")
    expect output("reapprove") == "Approved 1 text as of round 3.\n"
    expect output("corrections") == corrections
    _ = output("withdraw 1")
    expect output("reapprove") == "Approved 3 texts as of round 3.\n"
  })
}

test "an approval comes back once the right proof has closed what the wrong one undid"
    with scenarios {
  with_leaflet(() => {
    _ = output(request("milk;de;1.60;1.50"))
    _ = send_proof([("1.60", "1.50")])
    _ = output("approve milk")
    expect send_proof([]) == "Round 3 added.\n  1 undone\n"
    _ = send_proof([("1.60", "1.50")])
    expect output("reapprove") == "Approved 3 texts as of round 4.\n"
    expect items_on(2) == ["[x] #1 price 1.60 → 1.50: applied", "[x] DE, FR, IT: approved"]
    expect send_proof([]) == "Round 5 added.\n  1 undone\n"
  })
}

// Each of these three texts has been approved, but never side by side.
test "giving an approval back doesn't let a difference go to print" with scenarios {
  with_leaflet(() => {
    change = each(("1 l", "2 l"), ("1.60", "1.50"))
    _ = output("approve apples milk")
    _ = send_proof([change, ("Mele", "Pere")])
    _ = output("approve milk --language fr")
    _ = output("approve milk --language it")
    _ = send_proof([change, ("Milch {"1 l 1.60".replace(change.0, change.1)}", "Milch 1 l 1.60")])
    expect output("reapprove") == "Approved 1 text as of round 3.\n"
    expect items_on(2).has("[ ] DE: to be approved again, since the text changed in round 2")
  })
}

test "a difference that was approved on purpose needs its option again" with scenarios {
  with_leaflet(() => {
    (italian, option) = each(
      ("2;milk;it;Latte 2 l 1.60", "--figures-differ"),
      ("2;milk;it;Latte 1 l 1.50", "--editions-differ"),
      ("", "--editions-differ"),
    )

    _ = send_proof([("2;milk;it;Latte 1 l 1.60", italian)])
    _ = output("approve milk {option}")
    _ = send_next([("Milch", "Rahm")])
    _ = send_next([("Rahm", "Milch")])
    expect output("reapprove") == nothing_again
    _ = output("approve milk {option}")
  })
}

test "reapprove is in the help, takes no boxes or options, and needs a leaflet" with scenarios {
  with_leaflet(() => {
    expect run_command("--help").stdout.contains("reapprove            give lost approvals back")
    expect run_command("w reapprove {each("milk", "--page 2", "--figures-differ")}").exit_code == 2
    expect run_command("x reapprove")
      == CommandResult { exit_code: 2, stderr: "leaflet: \"x\": no such file or folder\n" }
  })
}
