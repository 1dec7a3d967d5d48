// Whole weeks in which several rules meet, with all that the commands print.
import server/scenarios { write_file }
import ../main { output, refusal, request, send_next, with_machine }

const mixed_proof = """
  page;box;language;text
  1;apples;de;Aepfel Gala 2.95
  1;apples;fr;Pommes Gala 2.95
  1;apples;it;Mele Gala 2.95
  1;cheese;de;Käse Fr. 4.5
  1;cheese;fr;Fromage Fr. 4.5
  1;cheese;it;Formaggio Fr. 4.50
  1;hours;de;Mo–Fr 8–18 Uhr
  1;hours;fr;lu–ve 8–18 h
  1;hours;it;lu–ve ore 8–18
  1;oil;de;Öl 4.95 statt 4.95
  1;oil;fr;Huile 4.95 au lieu de 4.95
  1;oil;it;Olio 4.95 invece di 4.95
  1;pears;de;Neu Bio Birnen 3.20
  1;pears;fr;Poires 3.20
  1;pears;it;Pere 3.20
  1;roll;de;Weggli 95 Rp.
  1;roll;fr;Petit pain 95 ct.
  1;roll;it;Panino –.95
  1;wine;de;Nur Fr. 15.1. Merlot 0.75 Liter 9.95
  1;wine;fr;Seulement ve 15.1. Merlot 75 cl 9.95
  1;wine;it;Solo ve 15.1. Merlot 0,75 litri 9.95
  """

test "a week with centimes, liters, equal prices, deletions and a withdrawal" with scenarios {
  with_machine(() => {
    write_file("proof.csv", mixed_proof)
    expect output("proof proof.csv") == "Round 1 added.\n"
    rows = """
      roll;de;95 Rp.;85 Rp.
      cheese;de;Fr. 4.5;Fr. 3.5
      oil;de;Öl 4.95;Öl 3.95
      apples;de;Aepfel;Äpfel
      pears;de;Neu;
      pears;de;Bio;
      """
    expect output(request(rows)) == """
      Added #1 roll price 0.95 → 0.85
      Added #2 cheese price 4.50 → 3.50
      Added #3 oil price 4.95 → 3.95
      Added #4 apples DE "Aepfel" → "Äpfel"
      Added #5 pears DE "Neu" → ""
      Added #6 pears DE "Bio" → ""

      """
    expect send_next([
      ("Aepfel", "Äpfel"),
      ("Käse Fr. 4.5", "Käse Fr. 3.5"),
      ("4.95 ", "3.95 "),
      ("Neu Bio ", ""),
      ("95 Rp.", "85 Rp."),
    ]) == "Round 2 added.\n  4 applied\n  2 applied in only some languages\n"
    item = `#7 apples DE "Äpfel" → "Tafeläpfel"`
    expect output(request("apples;de;Äpfel;Tafeläpfel")) == "Added {item}\n"
    expect output("withdraw 7") == "{item}: withdrawn\n"
    expect send_next([("Äpfel", "Aepfel"), ("95 ct.", "85 ct."), ("–.95", "–.85")]) == """
      Round 3 added.
        4 applied
        1 applied in only some languages
        1 undone
        1 withdrawn

      """
    expect output("approve hours wine") == "Approved 6 texts as of round 3.\n"
    expect output("checklist") == """
      Checklist after round 3

      Page 1: 8 to do
        apples
          [ ] #4 DE "Aepfel" → "Äpfel": undone
          [x] #7 DE "Äpfel" → "Tafeläpfel": withdrawn
          [ ] DE, FR, IT: to be approved
        cheese
          [ ] #2 price 4.50 → 3.50: applied in only some languages (DE 3.50, FR 4.50, IT 4.50)
          [ ] the editions differ (DE 3.50, FR 4.50, IT 4.50)
          [ ] DE, FR, IT: to be approved
        hours
          [x] DE, FR, IT: approved
        oil
          [x] #3 price 4.95 → 3.95: applied; equal prices, check by eye
          [ ] DE, FR, IT: to be approved
        pears
          [x] #5 DE "Neu" → "": applied
          [x] #6 DE "Bio" → "": applied
          [ ] DE, FR, IT: to be approved
        roll
          [x] #1 price 0.95 → 0.85: applied
          [ ] DE, FR, IT: to be approved
        wine
          [x] DE, FR, IT: approved

      Leaflet: 8 to do

      """
  })
}

const figures_proof = """
  page;box;language;text
  1;apples;de;20% Aepfel Gala, 1 kg 3.95
  1;apples;fr;Pommes Gala, 1000 g, 20 % 3.95
  1;apples;it;20% Mele Gala, 1 kg 3.95
  1;water;de;Wasser 6 x 1,5 l 4.95
  1;water;fr;Eau 6 × 150 cl 4.95
  1;water;it;Acqua 6x1.5 L 4.95
  1;rice;de;Reis 1 kg 2.95
  1;rice;fr;Riz 1 kg 2.95
  1;rice;it;Riso 1 kg 2.95
  1;wine;de;Merlot 0,75 l 9.95
  1;wine;fr;Merlot 75 cl 9.95
  1;wine;it;Merlot 7 dl 9.50
  1;ham;de;Schinken 100 g 2.50 (100 g = 2.50)
  1;ham;fr;Jambon 100 g 2.50 (100 g = 2.50)
  1;ham;it;Prosciutto 100 g 2.50 (100 g = 2.50)
  1;cheese;de;Käse 250 g 4.50 (100 g = 1.80)
  1;cheese;fr;Fromage 250 g 4.50 (100 g = 1.80)
  1;cheese;it;Formaggio 250 g 4.50 (100 g = 1.80)
  1;hours;de;Do–Fr 8–21
  1;hours;fr;je–ve 8–21
  1;hours;it;gi–ve 8–21
  """

test "a week with discounts, weights and pack sizes" with scenarios {
  with_machine(() => {
    write_file("proof.csv", figures_proof)
    expect output("proof proof.csv") == "Round 1 added.\n"
    rows = """
      apples;de;20% Aepfel Gala, 1 kg 3.95;30% Äpfel Gala, 1 kg 3.45
      water;fr;6 × 150 cl;4 × 150 cl
      water;it;6x1.5 L;4x1.5 L
      rice;de;1 kg;500 g
      wine;de;0,75 l;75 cl
      ham;de;Schinken 100 g;Schinken 150 g
      """
    expect output(request(rows)) == """
      Added #1 apples DE "20% Aepfel Gala, 1 kg 3.95" → "30% Äpfel Gala, 1 kg 3.45"
      Added #2 apples price 3.95 → 3.45
      Added #3 apples figure 20% → 30%
      Added #4 water figure 6 x → 4 x
      Line 4 repeats #4 water figure 6 x → 4 x: waiting for the next proof
      Added #5 rice figure 1000 g → 500 g
      Added #6 wine DE "0,75 l" → "75 cl"
      Added #7 ham figure 100 g → 150 g

      """
    expect send_next([
      ("Aepfel", "Äpfel"),
      ("20%", "30%"),
      ("20 %", "30 %"),
      ("3.95", "3.45"),
      ("Eau 6", "Eau 4"),
      ("Reis 1 kg", "Reis 500 g"),
      ("Riz 1 kg", "Riz 0,5 kg"),
      ("Riso 1 kg", "Riso 500 g"),
      ("0,75 l", "75 cl"),
    ]) == "Round 2 added.\n  5 applied\n  1 missed\n  1 applied in only some languages\n"
    expect send_next([("30% Mele", "20% Mele"), ("6x", "4x"), ("Formaggio 250", "Formaggio 200")])
      == "Round 3 added.\n  4 applied\n  1 missed\n  1 applied in only some languages\n  1 undone\n"
    expect refusal("approve wine --editions-differ").contains("--figures-differ")
    expect refusal("approve wine --figures-differ").contains("--editions-differ")
    expect output("approve wine --figures-differ --editions-differ")
      == "Approved 3 texts as of round 3.\n"
    expect output("checklist") == """
      Checklist after round 3

      Page 1: 13 to do
        apples
          [x] #1 DE "20% Aepfel Gala, 1 kg 3.95" → "30% Äpfel Gala, 1 kg 3.45": applied
          [x] #2 price 3.95 → 3.45: applied
          [ ] #3 figure 20% → 30%: undone (DE 30%, FR 30%, IT 20%)
          [ ] the figures differ (DE 30% 1000 g, FR 1000 g 30%, IT 20% 1000 g)
          [ ] DE, FR, IT: to be approved
        water
          [ ] #4 figure 6 x → 4 x: applied in only some languages (DE 6 x, FR 4 x, IT 4 x)
          [ ] the figures differ (DE 6 x 1500 ml, FR 4 x 1500 ml, IT 4 x 1500 ml)
          [ ] DE, FR, IT: to be approved
        rice
          [x] #5 figure 1000 g → 500 g: applied
          [ ] DE, FR, IT: to be approved
        wine
          [x] #6 DE "0,75 l" → "75 cl": applied
          [x] the editions differ (DE 9.95, FR 9.95, IT 9.50)
          [x] the figures differ (DE 750 ml, FR 750 ml, IT 700 ml)
          [x] DE, FR, IT: approved
        ham
          [ ] #7 figure 100 g → 150 g: missed; equal figures, check by eye
          [ ] DE, FR, IT: to be approved
        cheese
          [ ] IT, not requested: figures 250 g 100 g → 200 g 100 g
          [ ] the figures differ (DE 250 g 100 g, FR 250 g 100 g, IT 200 g 100 g)
          [ ] DE, FR, IT: to be approved
        hours
          [ ] DE, FR, IT: to be approved

      Leaflet: 13 to do

      """
  })
}

const resized_proof = """
  page;box;language;text
  1;apples;de;Äpfel 4.95
  1;apples;fr;Pommes 4.95
  1;apples;it;Mele 4.95
  1;tea;de;Tee 20% grün 2.95
  1;tea;fr;Thé 20 % vert 2.95
  1;tea;it;Tè verde 2.95 20%
  1;cola;de;Cola 1,5 l 7.95 9.95
  1;cola;fr;Cola 1,5 l 7.95 9.95
  1;cola;it;Cola 1,5 l 7.95 9.95
  1;rice;de;Reis 3.20
  1;rice;fr;Riz 3.20
  1;rice;it;Riso 3.20
  """

test "a week in which figures and prices are added and deleted" with scenarios {
  with_machine(() => {
    write_file("proof.csv", resized_proof)
    expect output("proof proof.csv") == "Round 1 added.\n"
    rows = """
      apples;de;Äpfel;Äpfel 1 kg
      tea;de;20%;
      cola;de;1,5 l;6 x 1,5 l
      cola;de;9.95;
      rice;de;Reis;Reis 500 g
      """
    expect output(request(rows)) == """
      Added #1 apples DE "Äpfel" → "Äpfel 1 kg"
      Added #2 apples figure none → 1000 g
      Added #3 tea DE "20%" → ""
      Added #4 tea figure 20% → none
      Added #5 cola DE "1,5 l" → "6 x 1,5 l"
      Added #6 cola figure none → 6 x
      Added #7 cola DE "9.95" → ""
      Added #8 cola price 9.95 → none
      Added #9 rice DE "Reis" → "Reis 500 g"
      Added #10 rice figure none → 500 g

      """
    expect send_next([
      ("Äpfel", "Äpfel 1 kg"),
      ("Pommes", "Pommes 1 kg"),
      ("Mele 4.95", "\"Mele\n1000g 4.95\""),
      ("Tee 20%", "Tee"),
      ("20 %", ""),
      ("2.95 20%", "2.95"),
      (" 9.95", ""),
      ("de;Cola ", "de;Cola 6 x "),
      ("fr;Cola ", "fr;Cola 6×"),
      ("it;Cola ", "it;Cola 6x "),
      ("Reis", "Reis 500 g"),
      ("Riz 3.20", "Riz 3.20 250 g"),
      ("Riso", "Riso fino 500 g"),
    ]) == "Round 2 added.\n  9 applied\n  1 applied in only some languages\n"
    expect output("checklist") == """
      Checklist after round 2

      Page 1: 8 to do
        apples
          [x] #1 DE "Äpfel" → "Äpfel 1 kg": applied
          [x] #2 figure none → 1000 g: applied
          [ ] DE, FR, IT: to be approved
        tea
          [x] #3 DE "20%" → "": applied
          [x] #4 figure 20% → none: applied
          [ ] FR, not requested: "Thé 20 % vert" → "Thé  vert"
          [ ] DE, FR, IT: to be approved
        cola
          [x] #5 DE "1,5 l" → "6 x 1,5 l": applied
          [x] #6 figure none → 6 x: applied
          [x] #7 DE "9.95" → "": applied
          [x] #8 price 9.95 → none: applied
          [ ] DE, FR, IT: to be approved
        rice
          [x] #9 DE "Reis" → "Reis 500 g": applied
          [ ] #10 figure none → 500 g: applied in only some languages (DE 500 g, FR 250 g, IT 500 g)
          [ ] IT, not requested: "Riso 3.20" → "Riso fino 500 g 3.20"
          [ ] the figures differ (DE 500 g, FR 250 g, IT 500 g)
          [ ] DE, FR, IT: to be approved

      Leaflet: 8 to do

      """
    expect output("approve apples") == "Approved 3 texts as of round 2.\n"
    expect send_next([("Pommes 1 kg", "Pommes"), ("Thé  ", "Thé "), ("Riso fino 500 g", "Riso")])
      == "Round 3 added.\n  8 applied\n  2 undone\n"
    expect output("withdraw 10") == "#10 rice figure none → 500 g: withdrawn\n"
    expect output("checklist") == """
      Checklist after round 3

      Page 1: 10 to do
        apples
          [x] #1 DE "Äpfel" → "Äpfel 1 kg": applied
          [ ] #2 figure none → 1000 g: undone (DE 1000 g, FR none, IT 1000 g)
          [ ] the figures differ (DE 1000 g, FR none, IT 1000 g)
          [x] DE, IT: approved
          [ ] FR: to be approved again, since the text changed in round 3
        tea
          [x] #3 DE "20%" → "": applied
          [x] #4 figure 20% → none: applied
          [ ] DE, FR, IT: to be approved
        cola
          [x] #5 DE "1,5 l" → "6 x 1,5 l": applied
          [x] #6 figure none → 6 x: applied
          [x] #7 DE "9.95" → "": applied
          [x] #8 price 9.95 → none: applied
          [ ] DE, FR, IT: to be approved
        rice
          [x] #9 DE "Reis" → "Reis 500 g": applied
          [x] #10 figure none → 500 g: withdrawn
          [ ] DE, not requested: figures none → 500 g
          [ ] FR, not requested: figures none → 250 g
          [ ] FR, not requested: "3.20" → "3.20 250 g"
          [ ] the figures differ (DE 500 g, FR 250 g, IT none)
          [ ] DE, FR, IT: to be approved

      Leaflet: 10 to do

      """
  })
}

const whole_francs = """
  page;box;language;text
  1;apples;de;Aepfel 4.95
  1;apples;fr;Pommes 4.95
  1;apples;it;Mele 4.95
  1;beef;de;Rindshuft 45.– kg
  1;beef;fr;Rumsteck 45.– kg
  1;beef;it;Scamone 45.– al kg
  1;cheese;de;Käse 5 Fr. 500 g
  1;cheese;fr;Fromage 500 g 5 fr.
  1;cheese;it;Formaggio 500 g 5.–
  1;dates;de;Gültig 3.–5. März
  1;dates;fr;Valable du 4 au 6 mars
  1;dates;it;Valido dal 4 al 6 marzo
  1;pears;de;Birnen 1 kg 3.95
  1;pears;fr;Poires 1 kg 3.95
  1;pears;it;Pere 1 kg 3.95
  1;wine;de;Merlot 9 Fr. 0.75 l
  1;wine;fr;Merlot 9 fr. 0,75 l
  1;wine;it;Merlot 75 cl 9 fr.
  """

const whole_francs_rows = """
  wine;de;9 Fr.;8 Fr.
  beef;de;45.–;39.–
  dates;de;3.–5. März;4.–6. März
  apples;de;Aepfel;Äpfel 1 kg
  pears;de;Birnen 1 kg;Birnen
  pears;fr;Poires;Poires Williams
  """

test "a week with whole francs, a relapse, an added word and boxes that come and go"
    with scenarios {
  with_machine(() => {
    write_file("proof.csv", whole_francs)
    expect output("proof proof.csv") == "Round 1 added.\n"
    expect output(request(whole_francs_rows)) == """
      Added #1 wine price 9.00 → 8.00
      Added #2 beef price 45.00 → 39.00
      Added #3 dates DE "3.–5. März" → "4.–6. März"
      Added #4 apples DE "Aepfel" → "Äpfel 1 kg"
      Added #5 apples figure none → 1000 g
      Added #6 pears DE "Birnen 1 kg" → "Birnen"
      Added #7 pears figure 1000 g → none
      Added #8 pears FR "Poires" → "Poires Williams"

      """
    extra = """
      1;melon;de;Melone 2.95
      1;melon;fr;Melon 2.95
      1;melon;it;Melone 2.95
      2;tulips;de;Tulpen 7.95
      2;tulips;fr;Tulipes 7.95
      2;tulips;it;Tulipani 7.95
      """
    expect send_next([
      ("Aepfel", "Äpfel"),
      (" 4.95", " 1 kg 4.95"),
      ("Rindshuft 45", "Rindshuft 39"),
      ("3.–5. März", "4.–6. März"),
      (" 1 kg 3.95", " 3.95"),
      ("Poires", "Poires Williams"),
      ("9 Fr.", "8 Fr."),
      ("75 cl 9 fr.", "75 cl 9 fr.\n{extra}"),
    ]) == "Round 2 added.\n  6 applied\n  2 applied in only some languages\n"
    expect output(request("apples;de;Äpfel;Tafeläpfel"))
      == "Added #9 apples DE \"Äpfel\" → \"Tafeläpfel\"\n"
    expect output("withdraw 9") == "#9 apples DE \"Äpfel\" → \"Tafeläpfel\": withdrawn\n"
    expect send_next([("Äpfel", "Aepfel"), ("45.–", "39.–"), (extra, "")]) == """
      Round 3 added.
        6 applied
        1 applied in only some languages
        1 undone
        1 withdrawn

      """
    expect output("approve beef cheese dates pears") == "Approved 12 texts as of round 3.\n"
    expect output("checklist") == """
      Checklist after round 3

      Page 1: 5 to do
        apples
          [ ] #4 DE "Aepfel" → "Äpfel 1 kg": undone
          [x] #5 figure none → 1000 g: applied
          [x] #9 DE "Äpfel" → "Tafeläpfel": withdrawn
          [ ] DE, FR, IT: to be approved
        beef
          [x] #2 price 45.00 → 39.00: applied
          [x] DE, FR, IT: approved
        cheese
          [x] DE, FR, IT: approved
        dates
          [x] #3 DE "3.–5. März" → "4.–6. März": applied
          [x] DE, FR, IT: approved
        pears
          [x] #6 DE "Birnen 1 kg" → "Birnen": applied
          [x] #7 figure 1000 g → none: applied
          [x] #8 FR "Poires" → "Poires Williams": applied
          [x] DE, FR, IT: approved
        wine
          [ ] #1 price 9.00 → 8.00: applied in only some languages (DE 8.00, FR 9.00, IT 9.00)
          [ ] the editions differ (DE 8.00, FR 9.00, IT 9.00)
          [ ] DE, FR, IT: to be approved

      Leaflet: 5 to do

      """
  })
}

const german_part = """
  Box,Text,Language,Page,Position,Designer
  apples,"Aepfel, rot 4.95",DE,1,top left,A
  milk,Milch 1.60,DE,2,,B
  """

const other_part = """
  page\tbox\tlanguage\ttext
  1\tapples\tfr\tPommes rouges 4.95
  1\tapples\tit\tMele rosse 4.95
  2\tmilk\tfr\tLait 1.60
  2\tmilk\tit\tLatte 1.60
  """

const both_parts = """
  page;box;language;text;position
  1;apples;de;Aepfel, rot 4.95;top left
  1;apples;fr;Pommes rouges 4.95;
  1;apples;it;Mele rosse 4.95;
  2;milk;de;Milch 1.60;
  2;milk;fr;Lait 1.60;
  2;milk;it;Latte 1.60;
  """

test "a week with a proof in two files, an accepted word and a box that moves" with scenarios {
  with_machine(() => {
    write_file("de.csv", german_part)
    write_file("rest.csv", other_part)
    write_file("proof.csv", both_parts)
    expect output("proof de.csv rest.csv") == "Round 1 added.\n"
    expect output("proof proof.csv")
      == "This is the same proof as round 1, so no round was added.\n"
    rows = "apples;de;Aepfel;Äpfel\napples;fr;4.95;3.95\nmilk;fr;Lait;Lait entier"
    expect output(request(rows)) == """
      Added #1 apples DE "Aepfel" → "Äpfel"
      Added #2 apples price 4.95 → 3.95
      Added #3 milk FR "Lait" → "Lait entier"

      """
    expect send_next([
      ("Aepfel, rot 4.95", "Tafeläpfel, rot 3.95"),
      ("1;apples;fr;Pommes rouges 4.95;", "3;apples;fr;Pommes rouges 4.95;bottom"),
      ("1;apples;it;Mele rosse 4.95;\n", ""),
    ])
      == "Round 2 added.\n  1 missed\n  1 applied differently\n  1 applied in only some languages\n"
    expect refusal("accept 1 2").starts_with("correction #2 is a price")
    accepted = `#1 apples DE "Aepfel" → "Äpfel": applied differently, and accepted`
    expect output("accept 1") == "{accepted}\n"
    expect output("corrections") == """
      {accepted}
        round 1 requested, round 2 applied differently, round 2 applied differently, and accepted
      #2 apples price 4.95 → 3.95: applied in only some languages
        round 1 requested, round 2 applied in only some languages
      #3 milk FR "Lait" → "Lait entier": missed
        round 1 requested, round 2 missed

      """
    expect output("history apples") == """
      apples DE
        round 1, page 1, top left: "Aepfel, rot 4.95"
        round 2, page 1, top left: "Tafeläpfel, rot 3.95"
      apples FR
        round 1, page 1: "Pommes rouges 4.95"
        round 2, page 3, bottom: "Pommes rouges 4.95"
      apples IT
        round 1, page 1: "Mele rosse 4.95"
        round 2: removed

      """
  })
}
