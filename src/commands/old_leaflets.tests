// Leaflets that earlier versions of this program saved.
import server/scenarios { write_file }
import ../main {
  figure_items, items_on, nothing_again, output, refusal, request, send_next, send_offer,
  send_proof, statuses, unrequested_on, with_machine,
}

fn with_old_leaflet(saved: [u8], scene: fn()) {
  with_machine(() => {
    write_file("w", saved)
    scene()
  })
}

// The first version of this program saved this after two rounds, the second of which is below. The
// roll is approved. #1 asks for 8.95 for the wine, #2 for 3.5 for the cheese in German, #3 for –.50
// for the egg in French, and #4 for 10 for the bag in French. The German bag cost 20 at first.
const old_prices: [u8] = embed "samples/prices.leaflet"

const old_proof = """
  page;box;language;text
  1;roll;de;Weggli 95 Rp.
  1;roll;fr;Petit pain 95 ct.
  1;roll;it;Panino 95 ct.
  2;wine;de;Merlot 0.75 Liter 9.95 Depot 30 Rp.
  2;wine;fr;Merlot 75 cl 9.95 dépôt 30 ct.
  2;wine;it;Merlot 0,75 litri 9.95 deposito 30 ct.
  3;cheese;de;Käse Fr. 3.5
  3;cheese;fr;Fromage Fr. 4.5
  3;cheese;it;Formaggio Fr. 4.5
  4;egg;de;Ei 60 Rp.
  4;egg;fr;Oeuf –.60
  4;egg;it;Uovo –.60
  5;bag;de;Sack 25 Rp.
  5;bag;fr;Sac 20 ct.
  5;bag;it;Borsa 20 ct.
  """

test "an old leaflet's prices are read anew, and that's no change to its texts" with scenarios {
  with_old_leaflet(old_prices, () => {
    if each(false, true) {
      write_file(
        "proof.csv",
        old_proof.replace("\n", ";top\n").replace("text;top", "text;position") + ";top",
      )
      expect output("proof proof.csv").starts_with("Round 3 added.")
    }

    expect items_on(1) == ["[x] DE, FR, IT: approved"]
    expect items_on(2) == ["[ ] #1 price 9.95 → 8.95: missed", "[ ] DE, FR, IT: to be approved"]
    expect items_on(3)[..2] == [
      `[ ] #2 DE "4.5" → "3.5": applied in only some languages`,
      "[ ] the editions differ (DE 3.50, FR 4.50, IT 4.50)",
    ]
    expect items_on(4) == ["[ ] #3 price 0.60 → 0.50: missed", "[ ] DE, FR, IT: to be approved"]
    expect items_on(5)[..2]
      == [`[ ] #4 FR "20" → "10": missed`, "[ ] DE, not requested: prices 0.20 → 0.25"]
  })
}

test "an old leaflet's corrections close once every edition shows them" with scenarios {
  with_old_leaflet(old_prices, () => {
    expect output(request("roll;de;95;85")) == "Added #5 roll price 0.95 → 0.85\n"
    var sheet = old_proof.replace("9.95", "8.95").replace("60", "50").replace("Sac 20", "Sac 10")
    write_file("proof.csv", sheet.replace("95 Rp", "85 Rp"))
    expect output("proof proof.csv")
      == "Round 3 added.\n  2 applied\n  3 applied in only some languages\n"
    expect refusal("accept 4").contains("is a price")
    for (from, to) in [(" 95 ", " 85 "), ("4.5", "3.5"), ("25", "10"), ("20", "10")] {
      sheet = sheet.replace(from, to)
    }

    write_file("proof.csv", sheet)
    expect output("proof proof.csv") == "Round 4 added.\n  5 applied\n"
    expect unrequested_on(each(1, 2, 4)) == []
  })
}

// The first version saved this one too, after three rounds from the first proof. The milk's 1.60
// was corrected to 1.50 by #1, and #4 asks for 1.40. #2 asked for "Äpfel" and had "Apfel"
// accepted, #3 made that "Gala", and #5 asks for "Boskop".
const old_superseded: [u8] = embed "samples/superseded.leaflet"

test "an old leaflet's corrections are watched again when their successors are withdrawn"
    with scenarios {
  with_old_leaflet(old_superseded, () => {
    _ = output("withdraw 4 5")
    expect statuses() == ["superseded", "superseded", "superseded", "withdrawn", "withdrawn"]
    _ = send_proof([("Milch 1 l 1.60", "Milch 1 l 1.50")])
    expect statuses() == ["undone", "superseded", "undone", "withdrawn", "withdrawn"]
    expect unrequested_on(each(1, 2)) == []
    _ = output("withdraw 3")
    expect statuses()[1] == "undone"
  })
}

// The first version saved this after two rounds. #1 made the German 1 l into 2 l, and #2 asks for
// 3 l.
const old_liters: [u8] = embed "samples/liters.leaflet"

test "an old correction is watched again for just its own words, though those are a figure now"
    with scenarios {
  with_old_leaflet(old_liters, () => {
    _ = output("withdraw 2")
    send_offer("Milch 4 l", "Lait 2 l", "Latte 2 l")
    expect statuses() == ["superseded", "withdrawn"]
    send_offer("Milch 1 l", "Lait 2 l", "Latte 2 l")
    expect statuses() == ["undone", "withdrawn"]
  })
}

// The last version without figures saved this after two rounds, the second of which is below. In
// German, #1 made 20% into 30% and #2 put a space in "500g". #3 asks for 400 there, and #4 for
// "5 dl" of oil. #5 asks for 2.20 for the bread, which is approved, as is the wine. The Italian
// cheese weighed 250 g at first.
const old_wording: [u8] = embed "samples/wording.leaflet"

const old_figures = """
  page;box;language;text
  1;apples;de;30% Äpfel 3.95
  1;apples;fr;20% Pommes 3.95
  1;apples;it;20% Mele 3.95
  2;rice;de;Reis 500 g 2.95
  2;rice;fr;Riz 500 g 2.95
  2;rice;it;Riso 500 g 2.95
  3;wine;de;Merlot 0,75 l 9.95
  3;wine;fr;Merlot 75 cl 9.95
  3;wine;it;Merlot 7 dl 9.95
  4;bread;de;Do–Fr 8–21 Brot 2.50
  4;bread;fr;je–ve 8–21 Pain 2.50
  4;bread;it;gi–ve 8–21 Pane 2.50
  5;cheese;de;Käse 250 g 4.50
  5;cheese;fr;Fromage 250 g 4.50
  5;cheese;it;Formaggio 200 g 4.50
  6;oil;de;Öl 0,5 l 6.95
  6;oil;fr;Huile 5 dl 6.95
  6;oil;it;Olio 5 dl 6.95
  """

test "an old leaflet's figures are found, and it keeps its statuses and approvals" with scenarios {
  with_old_leaflet(old_wording, () => {
    if each(false, true) {
      write_file("proof.csv", old_figures)
      expect output("proof proof.csv") == "Round 3 added.\n  2 applied\n  3 missed\n"
    }

    expect items_on(1) == [
      `[x] #1 DE "20%" → "30%": applied`,
      "[ ] the figures differ (DE 30%, FR 20%, IT 20%)",
      "[ ] DE, FR, IT: to be approved",
    ]
    expect items_on(3)
      == ["[x] the figures differ (DE 750 ml, FR 750 ml, IT 700 ml)", "[x] DE, FR, IT: approved"]
    expect items_on(4)[1..] == ["[x] DE, FR, IT: approved"]
    expect unrequested_on(each(2, 6)) == []
    expect unrequested_on(5) == ["IT: figures 250 g → 200 g"]
    expect refusal("approve apples").ends_with("add --figures-differ")
  })
}

test "what an old leaflet filed as wording is still judged by its own words" with scenarios {
  with_old_leaflet(old_wording, () => {
    write_file("proof.csv", old_figures)
    _ = send_next([("30%", "25%"), ("Reis 500 g", "Reis 300g"), ("0,5 l", "50 cl")])
    different = "applied differently"
    expect statuses() == [different, "undone", different, different, "missed"]
    _ = send_next([("25%", "20%"), ("300g", "400 g"), ("50 cl", "5 dl"), ("2.50", "2.20")])
    expect statuses() == ["undone", "applied", "applied", "applied", "applied"]
    expect unrequested_on(each(4, 6)) == []
  })
}

test "a figure that's accepted as an old leaflet's wording doesn't stand for any other"
    with scenarios {
  with_old_leaflet(old_wording, () => {
    write_file("proof.csv", old_figures)
    _ = send_next([("30%", "25%")])
    _ = output("accept 1")
    _ = send_next([("25%", "20%")])
    expect statuses()[0] == "undone"
  })
}

test "an old leaflet's figures can be corrected" with scenarios {
  with_old_leaflet(old_wording, () => {
    write_file("proof.csv", old_figures)
    _ = output(request("apples;fr;20%;30%\ncheese;it;200 g;250 g"))
    _ = send_next([("20%", "30%"), ("200 g", "250 g")])
    expect figure_items() == ["20% → 30%: applied"] and statuses().last() == "applied"
    expect unrequested_on(5) == []
    _ = output("approve apples cheese")
  })
}

test "an old correction of a figure is superseded by a new one, and still watches for its error"
    with scenarios {
  with_old_leaflet(old_wording, () => {
    write_file("proof.csv", old_figures)
    _ = output(request("apples;fr;20%;40%\nrice;fr;500 g;400 g"))
    _ = send_next([("20%", "40%"), ("30%", "40%"), ("500 g", "400 g")])
    expect statuses()[..3] == ["superseded", "applied", "applied"]
    expect statuses()[5..] == ["applied", "applied"] and unrequested_on(each(1, 2)) == []
    _ = output("approve apples rice")
    _ = send_next([("40% Äpfel", "20% Äpfel")])
    expect statuses()[0] == "undone" and statuses()[5] == "undone"
  })
}

test "an old leaflet's approvals come back, unless its figures differ or a correction is open"
    with scenarios {
  with_old_leaflet(old_wording, () => {
    write_file("proof.csv", old_figures)
    _ = send_next([("Merlot", "Barolo"), ("8–21", "9–20")])
    _ = send_next([("Barolo", "Merlot"), ("9–20", "8–21")])
    expect output("reapprove") == nothing_again
    _ = output("withdraw 5")
    expect output("reapprove") == "Approved 3 texts as of round 4.\n"
    expect items_on(4)[1..] == ["[x] DE, FR, IT: approved"]
  })
}

// The first version saved this after three rounds. The roll was approved in the first, and read
// "Gipfeli 85 Rp." in German in the second and "Weggli 95 Rp." again in the third. The French text
// changed in the second too, and didn't change back.
const old_lost: [u8] = embed "samples/lost.leaflet"

test "an approval that an earlier version took away comes back" with scenarios {
  with_old_leaflet(old_lost, () => {
    expect output("reapprove") == "Approved 1 text as of round 3.\n"
    expect items_on(1) == [
      `[ ] FR, not requested: "Petit pain 95" → "Croissant 95"`,
      "[x] DE, IT: approved",
      "[ ] FR: to be approved again, since the text changed in round 2",
    ]
  })
}

// The last version that took "45.– kg" for wording saved this after two rounds, the second of which
// is below. In German, #1 made the wine's 9 Fr. into 8, and #2 asks for 2.– for the roses. #3 made
// the beef's 9.50 into 8.50, and #4 asks for 2 kg of rice. The wine and the cheese are approved,
// and so were the tulips, when they cost 4.–-6.– in German too.
const old_francs: [u8] = embed "samples/francs.leaflet"

const old_ranges = """
  page;box;language;text
  1;wine;de;Merlot 8 Fr. 0.75 l
  1;wine;fr;Merlot 9 fr. 0,75 l
  1;wine;it;Merlot 9 fr. 0,75 l
  1;cheese;de;Käse 5 Fr. 500 g 20%
  1;cheese;fr;Fromage 500 g 5 fr. 20%
  1;cheese;it;Formaggio 500 g 5.– 20%
  1;roses;de;Rosen 3.–-5.–
  1;roses;fr;Roses 3.–-5.–
  1;roses;it;Rose 3.–-5.–
  1;beef;de;Rindshuft 45.– kg, 200 g 8.50
  1;beef;fr;Rumsteck 45.– kg, 200 g 8.50
  1;beef;it;Scamone 45.– kg, 200 g 8.50
  1;rice;de;Reis 1 kg 3 Fr. 100 g 0.30
  1;rice;fr;Riz 1 kg 3 fr. 100 g 0.30
  1;rice;it;Riso 1 kg 3 fr. 100 g 0.30
  1;tulips;de;Tulpen 7.95
  1;tulips;fr;Tulipes 4.–-6.–
  1;tulips;it;Tulipani 4.–-6.–
  """

test "an old leaflet's whole francs are found, and it keeps its numbers and approvals"
    with scenarios {
  with_old_leaflet(old_francs, () => {
    expect items_on(1)[..4] == [
      `[ ] #1 DE "9 Fr." → "8 Fr.": applied in only some languages`,
      "[x] the editions differ (DE 8.00, FR 9.00, IT 9.00)",
      "[x] DE, FR, IT: approved",
      "[x] DE, FR, IT: approved",
    ]
    expect unrequested_on(1) == ["DE: prices 4.00 6.00 → 7.95", `DE: "4.–-6.–" → "7.95"`]
    write_file("proof.csv", old_ranges)
    _ = send_next([("\n1;", "\n2;"), ("7.95", "4.–-6.–")])
    expect statuses() == ["applied in only some languages", "missed", "applied", "missed"]
    expect unrequested_on(2) == []
    expect output("reapprove") == "Approved 1 text as of round 3.\n"
  })
}

test "an old leaflet's corrections of whole francs close once every edition shows them"
    with scenarios {
  with_old_leaflet(old_francs, () => {
    write_file("proof.csv", old_ranges)
    expect output(request("beef;fr;45.–;39.–\ncheese;de;500;400"))
      == "Added #5 beef price 45.00 → 39.00\nAdded #6 cheese figure 500 g → 400 g\n"
    _ = send_next([("Rosen 3", "Rosen 2"), ("1 kg", "2 kg"), ("45.–", "39.–"), ("500", "400")])
    partial = "applied in only some languages"
    expect statuses() == [partial, partial, "applied", "applied", "applied", "applied"]
    expect refusal("accept 2").contains("is a price")
    expect send_next([("3.–", "2.–"), ("9 fr", "8 fr")]) == "Round 4 added.\n  6 applied\n"
    _ = output("approve wine roses")
    _ = send_next([("2.–", "3.–")])
    expect statuses()[1] == "undone"
  })
}

// The last version with the file's first layout saved this after two rounds, the second of which is
// below. #1 asked for "Äpfel" and was accepted, and #2 asks for 3.95 in place of a 4.95 that stood
// first. #3 and #4 deleted the pears' 1 kg, which #5 had wanted before "Bio". #6 corrected the
// cola's figures, such as its 20%, and #7 asks for 40%.
const old_layout: [u8] = embed "samples/layout.leaflet"

const old_offers = """
  page;box;language;text
  1;apples;de;Tafeläpfel statt 3.95
  1;apples;fr;Pommes 3.95 au lieu de 5.95
  1;apples;it;Mele 3.95 invece di 5.95
  2;pears;de;Birnen
  2;pears;fr;Poires Williams Bio rouges
  2;pears;it;Pere
  3;cola;de;Cola 30% 4 x 33 cl
  3;cola;fr;Cola 30% 4 x 33 cl
  3;cola;it;Cola 30% 4 x 33 cl
  """

test "an old leaflet keeps what was accepted, deleted and superseded, and where its prices stood"
    with scenarios {
  with_old_leaflet(old_layout, () => {
    expect items_on(1)[1].ends_with("(DE 3.95 elsewhere, FR 3.95, IT 3.95)")
    _ = output("withdraw 7")
    write_file("proof.csv", old_offers)
    _ = send_next([
      ("statt", "nur"),
      ("3.95 au lieu de 5.95", "au lieu de 3.95"),
      ("Williams", "Williams 1 kg"),
      ("it;Cola 30%", "it;Cola 20%"),
    ])
    expect statuses()[0] == "applied differently, and accepted"
    expect items_on(1)[1].ends_with("FR 3.95 elsewhere, IT 3.95)")
    expect statuses()[2..] == ["applied", "undone", "applied", "undone", "withdrawn"]
  })
}
