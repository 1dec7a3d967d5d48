// Approving boxes, and when a page is ready to print.
import server/scenarios { run_command }
import ../main { items_on, output, refusal, request, send_proof, with_leaflet }

test "the checklist has a section for each page" with scenarios {
  with_leaflet(() => {
    expect output("approve --page 2") == "Approved 3 texts as of round 1.\n"
    expect output("approve apples --language fr") == "Approved 1 text as of round 1.\n"
    expect output("checklist") == """
      Checklist after round 1

      Page 1: 1 to do
        apples
          [ ] DE, IT: to be approved
          [x] FR: approved

      Page 2: ready to print
        milk
          [x] DE, FR, IT: approved

      Leaflet: 1 to do

      """
    expect refusal("checklist --page 3") == "there's no page 3"
    expect refusal("approve --page 3") == "there are no boxes on that page"
    expect refusal("approve apples eggs") == "there's no box eggs"
    expect refusal("approve apples milk --page 1")
      == "box milk isn't on that page or in that language"
    expect run_command("w approve").exit_code == 2
  })
}

test "a page is approved without the editions that are on another" with scenarios {
  with_leaflet(() => {
    _ = send_proof([("2;milk;fr", "3;milk;fr")])
    _ = output(request("milk;fr;Lait;Lait entier"))
    expect output("approve --page 2") == "Approved 2 texts as of round 2.\n"
    expect output("checklist --page 2").contains("Page 2: ready to print")
    expect items_on(3).last() == "[ ] FR: to be approved"
    expect refusal("approve --page 3") == "box milk can't be approved while correction #1 is open"
  })
}

test "a request keeps a page from being printed, though its boxes are approved" with scenarios {
  with_leaflet(() => {
    _ = output("approve apples milk")
    expect output("checklist").ends_with("Leaflet: ready to print\n")
    _ = output(request(each("milk;it;Latte;Panna", "milk;it;1.60;1.50")))
    printed = output("checklist").lines().filter(line => line.contains(": ") and line[0] != ' ')
    expect printed == ["Page 1: ready to print", "Page 2: 1 to do", "Leaflet: 1 to do"]
  })
}

test "moving a box keeps its approval" with scenarios {
  with_leaflet(() => {
    _ = output("approve milk")
    _ = send_proof([
      ("text\n", "text;position\n"),
      (".95\n", ".95;\n"),
      (",95\n", ",95;\n"),
      ("1.60", "1.60;top"),
      ("2;milk", "7;milk"),
    ])
    expect items_on(7) == ["[x] DE, FR, IT: approved"]
    expect output("history milk").contains("round 2, page 7, top")
  })
}

test "any change removes an approval, and changing back doesn't restore it" with scenarios {
  with_leaflet(() => {
    _ = output("approve milk")
    _ = send_proof([("Lait 1 l", each("Lait  1 l", "lait 1 l", "Lait 1\u{a0}l", "Lait 1 l."))])
    _ = send_proof([])
    expect items_on(2)
      == ["[x] DE, IT: approved", "[ ] FR: to be approved again, since the text changed in round 2"]
  })
}
