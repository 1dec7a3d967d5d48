fn texts_of(text: Str) -> Text { split(text).map(token => token.text).join("|") }
fn prices_of(text: Str) -> Text { prices(split(text)).map(token => token.text).join(" ") }

test "words and numbers are whole tokens" {
  expect texts_of("Bio-Äpfel, 500g") == "Bio|-|Äpfel|,| |500|g"
  expect texts_of("nur 14.95.") == "nur| |14.95|."
  expect texts_of("12.–18. Jan") == "12|.|–|18|.| |Jan"
  expect texts_of("") == ""
}

test "a price is recognized however it's spelled" {
  expect prices_of("4.95 statt 5,95") == "4.95 5.95"
  expect prices_of("5.– 5.- 5,— 5.-- 5.00") == "5.00 5.00 5.00 5.00 5.00"
  expect prices_of("–.95 -.95 0.95") == "0.95 0.95 0.95"
  expect prices_of("1'299.– 1’299.00 1\u{202f}299,00") == "1299.00 1299.00 1299.00"
  expect prices_of("Fr. 5, CHF 6, 7 francs") == "5.00 6.00 7.00"
  expect prices_of("4.95/kg, 3.95 l’unité, Fr. 2.50 kg") == "4.95 3.95 2.50"
  expect prices_of("1.60 M-Budget, 29.90 L oder XL") == "1.60 29.90"
}

test "the Fr after any German weekday and a dash isn't a currency" {
  day = each("Mo", "Di", "Mi", "Do", "Fr", "Sa", "So", "DO.", "Dienstag", "Donnerstag ")
  expect prices_of("{day}–Fr 8–21, Fr. 5") == "5.00"
}

test "any other Fr is a currency" {
  expect prices_of("Mo Fr. 5, Promo–Fr. 6, Mo–Fr Fr. 7, Mo–CHF 8") == "5.00 6.00 7.00 8.00"
}

test "one or two digits before a word for centimes are a price" {
  expect prices_of("95 Rp., 5 rappen, 20ct, 05 CTS, 1 Centimes, 99 centesimi")
    == "0.95 0.05 0.20 0.05 0.01 0.99"
  expect prices_of("100 Rp., 9.5 Rp., Rp. 95, 95 Rappenstück, am 15. Rappen sparen") == ""
}

test "one decimal beside a currency is a price, unless a dot follows it" {
  expect prices_of("Fr. 4.5, CHF 1'200,5 oder 3.0 francs, Fr. –.5") == "4.50 1200.50 3.00 0.50"
  expect prices_of("4.5, Fr. 15.1., Fr. 15.1.–Sa. 16.1., Fr. 15.1.–17.1., Fr. 15.1.2027") == ""
  expect prices_of("Nur Fr. 4.5.") == ""
}

test prices_of {
  "Gr. 42 CHF 29.9"            => "29.90"
  "Gr. 42.5 CHF 89.90"         => "89.90"
  "4.5 Fr. 500 g"              => "4.50"
  "4.5 Fr. 0.75 l"             => "4.50"
  "4.95 CHF 1.5 l"             => "4.95"
  "5 Fr. 1.5 l"                => "5.00"
  "Fr. 5.95 Fr. 4.5"           => "5.95 4.50"
  "Fr. 4.5 Fr. 4"              => "4.50 4.00"
  "4.5 Fr. 5.95 Fr."           => "4.50 5.95"
  "15.1. Fr. 5"                => "5.00"
  "Gr. 42 CHF 29.90 CHF 39.90" => "29.90 39.90"
  "9 Fr. 12.50 Fr. 75 cl"      => "9.00 12.50"
  "Klasse 1 Fr. 4.50 kg"       => "1.00"
  "Klasse 1 Fr. 4.– kg"        => "4.00"
  "Klasse 1 Fr. 4.50 l'unité"  => "4.50"
  "9 Fr. 0.75 L"               => "9.00 0.75"
  "3.–5.–"                     => "3.00 5.00"
  "3.–5. März"                 => ""
}

test "measures, counts and full dates aren't prices" {
  expect prices_of("0.75 l, 1,25kg, 13.50 %, 6 x 1.5 l, 500 g") == ""
  expect prices_of("12.–18. Januar, 12.01.2027") == ""
  expect prices_of("Gr. 42 CHF 29.90") == "29.90"
  expect prices_of("4.95 CHF 500 g") == "4.95"
}

table Setting | template: Str    | amounts: Str {
  francs      | "Fr._5"          | "5.00"
  code        | "CHF_5"          | "5.00"
  trailing    | "5_francs"       | "5.00"
  round       | "nur_5.~_statt"  | "5.00"
  doubled     | "5,~~"           | "5.00"
  redundant   | "5.50.~"         | "5.50"
  centimes    | "je_~.95"        | "0.95"
  rappen      | "95_Rp."         | "0.95"
  short       | "Fr._4.5"        | "4.50"
  friday      | "Fr._15.1.~Sa."  | ""
  size        | "42_CHF_29.90"   | "29.90"
  measure     | "0.75_l"         | ""
  days        | "12.~18._Januar" | ""
}

test "no kind of space or dash changes what's a price" {
  setting = each(Setting.all)
  spaces = List.filled_by(0x3001, code => code).filter_map(code => Char.of(u32(code)))
  for space in spaces.filter(c => c.is_space()) {
    for dash in "-‐‑‒–—―−".chars {
      text = setting.template.replace("_", "{space}").replace("~", "{dash}")
      expect (text, prices_of(text)) == (text, setting.amounts)
    }
  }
}

table Aside | template: Str {
  l         | "#_l"
  liter     | "#_Liter"
  litre     | "#_litre"
  litres    | "#_litres"
  litro     | "#_litro"
  litri     | "#_LITRI"
  days      | "Mo~Fr #"
  dotted    | "Mo.~Fr._#"
  spaced    | "MO_~_FR._#"
  doubled   | "Mo.~~Fr #"
}

test "a measure or an hour adds no price to a box, and takes none away" (
  aside: Aside,
  whole: u8,
  decimals: u8,
) {
  is_measure = aside.template.starts_with("#")
  number = each("{whole}", "{whole}.{decimals % 10}", "{whole},{(decimals % 100).zero_pad(2)}")

  // Two decimals are a price without any currency.
  if not is_measure and number.contains(",") { return }
  for dash in "-‐‑‒–—―−".chars {
    for space in ["", " ", "\u{a0}", "\n"] {
      text = aside.template.replace("#", number).replace("~", "{dash}").replace("_", space)
      expect (text, prices_of("Fr. 9.5, {text}, Fr. 5")) == (text, "9.50 5.00")
    }
  }
}

fn figures_of(text: Str) -> Text { figures_in(split(text)).map(token => token.text).join("|") }

test figures_of {
  "20%, -12,5 %, 33.30%"                        => "20%|12.5%|33.3%"
  "500g 1 kg 1,5 kg 0.250 kg 1.500 kg"          => "500 g|1000 g|1500 g|250 g|1500 g"
  "750 ml 75 cl 7,5 dl 0,75 l 1.5 L"            => "750 ml|750 ml|750 ml|750 ml|1500 ml"
  "1 Liter 2 LITRES 0,75 litri"                 => "1000 ml|2000 ml|750 ml"
  "6 x 1,5 l, 6×150 cl, 6x1.5L"                 => "6 x|1500 ml|6 x|1500 ml|6 x|1500 ml"
  "1'500 g, 1’500,5 g, 1\u{202f}500 g, 1 500 g" => "1500 g|1500.5 g|1500 g|500 g"
  "1\u{a0}kg, 2 \nkg"                           => "1000 g|2000 g"
  "0 g, 0,0 kg, 05 cl, 0.0005 kg"               => "0 g|0 g|50 ml|0.5 g"
  "123456789012345678901234567890 kg"           => "123456789012345678901234567890000 g"
}

test "a price is never a figure" {
  text = "Fr. 2.50 kg, 29.90 L oder XL, 4.95 x 2, 3.95 l’unité"
  expect figures_of(text) == "" and prices_of(text) == "2.50 29.90 4.95 3.95"
}

test "other numbers stay wording" {
  expect figures_of("6er-Pack, 12.01.2027, 30 cm, 5 G, 500 gr, 2 Gläser, 3 xl, am 15. L") == ""
  expect figures_of("2 l'unité, 3 L’Oréal, 1.000,5 g, 5.– kg, 1,5-l-Flasche") == ""
}

table Scale | unit: Str | printed: Str | places: Int {
  percent   | "%"       | "%"          | 0
  g         | "g"       | " g"         | 0
  kg        | "kg"      | " g"         | 3
  ml        | "ml"      | " ml"        | 0
  cl        | "cl"      | " ml"        | 1
  dl        | "dl"      | " ml"        | 2
  l         | "l"       | " ml"        | 3
  litro     | "Litro"   | " ml"        | 3
}

test "a figure has the same value in any unit and spelling" (scale: Scale, value: u32) {
  size = Int(10).pow(scale.places)
  whole = (Int(value) / size).with_commas().replace(",", each("", "'"))
  decimals = (Int(value) % size).zero_pad(scale.places) + each("", "0")
  text = "je {whole}{each(".", ",")}{decimals}{each("", " ")}{scale.unit} 4.95"
  expect figures_of(text) == "{value}{scale.printed}" and prices_of(text) == "4.95"
}

table Whole | template: Str {
  dash      | "#.–"
  hyphens   | "#,--"
  after     | "# Fr."
  code      | "#CHF"
  word      | "# Franken"
  before    | "Fr. #"
}

test "a price in whole francs and a figure keep their values side by side" (
  whole: Whole,
  francs: u8,
  scale: Scale,
  size: u8,
) {
  price = whole.template.replace("#", "{francs}")
  figure = "{size}{each("", ".5", ",75", ".125")}{each("", " ")}{scale.unit}"
  space = each(" ", "\n")
  text = each("{price}{space}{figure}", "{figure}{space}{price}")
  expect (text, prices_of(text), figures_of(text)) == (text, "{francs}.00", figures_of(figure))
}

test "a dash makes a price of a number, whatever unit follows" (francs: u8, scale: Scale) {
  (price, amount) = each(("{francs}.–", "{francs}.00"), ("–.95", "0.95"), ("-,5", "0.50"))
  text = "je {price}{each("", " ", "\n")}{each(scale.unit, "m", "x")}"
  expect (text, prices_of(text), figures_of(text)) == (text, amount, "")
}

// Each is its francs and its centimes.
type Listed = List<(Digits, Digits)> where it.size <= 5
type Digits = Int where 0 <= it <= 99

test "each price of a list counts, if all have their currency on one side" (listed: Listed) {
  template = each("# Fr.", "# CHF", "Fr. #", "CHF #")
  text = listed
    .map(((francs, rest)) => if rest < 50 { "{francs}" } else { "{francs}.{rest}" })
    .map(number => template.replace("#", number))
    .join(" ")
  amounts = listed.map(((francs, rest)) => "{francs}.{if rest < 50 { "00" } else { "{rest}" }}")
  expect (text, prices_of(text)) == (text, amounts.join(" "))
}

test "each end of a range of prices is a price" (francs: u8) {
  ends = [("{francs}.–", "{francs}.00"), ("–.95", "0.95"), ("4.50", "4.50")]
  ((first, from), (last, to)) = (ends[each(0..3)], ends[each(0..3)])
  text = "Rosen {first}{each("-", "–", " – ")}{last}"
  expect (text, prices_of(text)) == (text, "{from} {to}")
}

test "splitting loses nothing" (text: Text) {
  expect join(split(text)) == text
  expect split(text).all(token => not token.text.is_empty())
}

fn are_alike(a: Str, b: Str) -> Bool { Comparison.spelling.equates_all(split(a), split(b)) }

test "a comparison of spelling sees all but the amounts" {
  expect are_alike("4.95", each("3.95", "5.–", "–.95", "1'299.00"))
  expect are_alike("5.–", "6.–") and are_alike("Fr. 5", "Fr. 6.50")
  expect not are_alike("4.95", each("4,95", "3,95", "495"))
  expect not are_alike("5.–", each("5.00", "6.00", "6.-"))
  expect not are_alike("–.95", "0.85") and not are_alike("1'299.–", "1’199.–")
  expect are_alike("95 Rp.", "5 Rp.") and are_alike("Fr. 4.5", each("Fr. 3.5", "Fr. 3.95"))
  expect not are_alike("Fr. 4.5", "Fr. 3.50")
  expect not are_alike("1 kg", "1\u{a0}kg")
}

test "a loose comparison sees only the wording" {
  typed = split("l'unité 4.95")
  expect Comparison.loose.equates_all(typed, split("l’unité\n3,50"))
  expect not Comparison.exact.equates_all(typed, split("l’unité 4.95"))
  expect not Comparison.loose.equates_all(
    typed,
    split(each("l'unite 4.95", "l'unité  4.95", "l'unité 495")),
  )
}
