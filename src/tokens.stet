// Splits a box's text into tokens, and recognizes the prices and the figures among them.
//
// A token is a word, a number or any other single character, including a space. Texts are compared
// by tokens, so that "4.95" is never found inside "14.95", nor "Ei" inside "Eis".
import unicode
import ./figures { Figure, Part }

pub data Token {
  text: Text,
  price: Text? = none,     // The amount in one spelling, such as "5.00" for "5.–".
  figure: Figure? = none,  // The one that it's a part of.
}

pub fn Token.is_space(self) -> Bool { @text.chars.all(c => c.is_space()) }

pub fn Token.is_word(self) -> Bool { @text.chars.any(c => is_word_char(c) or is_digit(c)) }

pub fn Token.is_in_amount(self) -> Bool { @price is not none or @figure is not none }

// The price or the figure that it's in, spelled in the standard way.
pub fn Token.amount(self) -> Text? { @price else @figure?.printed() }

pub fn Token.is_plain_word(self) -> Bool { @is_word() and not @is_in_amount() }

pub fn Token.continues_figure(self) -> Bool { @figure?.part is some(:space | :unit) }

const currencies: List<Text> = ["chf", "fr", "sfr", "franken", "franc", "francs", "franchi"]
const centime_words: List<Text> = ["rp", "rappen", "ct", "cts", "centimes", "centesimi"]
const units: List<Text> = ["%", "g", "kg", "l", "cl", "dl", "ml", "m", "cm", "mm"]

const weekdays: List<Text> = [
  "mo", "di", "mi", "do", "fr", "sa", "so", "montag", "dienstag", "mittwoch", "donnerstag",
  "freitag", "samstag", "sonnabend", "sonntag",
]

pub fn split(text: Str) -> List<Token> {
  chars = text.char_list()
  var texts = List<Text>(), start = 0
  while start < chars.size {
    end = token_end(chars, start)
    var token = ""
    for c in chars[start..end] { token.push_char(c) }
    texts.push(token)
    start = end
  }

  with_figures(with_prices(texts))
}

pub fn with_prices(texts: [Text]) -> List<Token> {
  List.filled_by(texts.size, at => Token { text: texts[at], price: price_at(texts, at) })
}

// Recognizes the figures anew, among tokens whose prices are known.
pub fn with_figures(take text: List<Token>) -> List<Token> {
  for edit token in text { token.figure = none }
  for start in 0..text.size {
    (figure, last) = figure_at(text, start) else continue
    for at in start..=last {
      part = if at == start { Part.number } else if at == last { Part.unit } else { Part.space }
      text[at].figure = Figure { ..figure, part }
    }
  }

  text
}

// Returns the figure that begins here, and where its unit is.
fn figure_at(text: [Token], start: Size) -> (Figure, Size)? {
  number = text[start]
  if number.price is not none or not number.text.chars.any(is_digit) { return none }
  last = start + 1 + try text[start + 1..].find_where(token => not token.is_space())
  is_article = text[last].text is "l" | "L" and text.get(last + 1)?.text is some("'" | "’")
  if is_article { none } else { (try figures.read(number.text, text[last].text), last) }
}

pub fn texts_in(tokens: [Token]) -> List<Text> { tokens.map(token => token.text) }

pub fn join(tokens: [Token]) -> Text { texts_in(tokens).join("") }

// Leaves out the spaces at both ends.
pub fn trim(tokens: [Token]) -> [Token] {
  start = tokens.find_where(token => not token.is_space()) else return tokens[..0]
  last = tokens.find_last_where(token => not token.is_space()) else start
  tokens[start..last + 1]
}

// Leaves out the amounts, the spaces and the punctuation at both ends.
pub fn trim_to_words(tokens: [Token]) -> [Token] {
  start = tokens.find_where(token => token.is_plain_word()) else return tokens[..0]
  last = tokens.find_last_where(token => token.is_plain_word()) else start
  tokens[start..last + 1]
}

// Returns just the prices, each spelled in the standard way.
pub fn prices(tokens: [Token]) -> List<Token> {
  tokens.filter_map(token => token.price.map(amount => Token { text: amount, price: amount }))
}

// Returns just the figures, each as one token that's spelled in the standard way.
pub fn figures_in(tokens: [Token]) -> List<Token> {
  tokens.filter_map(token => {
    figure = try token.figure
    if figure.part is :number { Token { text: figure.printed(), figure } } else { none }
  })
}

// All prices have the same key, since a change of amount is found in the list of prices. So do the
// like parts of all figures, and no other token has several words.
pub fn wording_key(token: Token) -> Text? {
  if token.figure is some(figure) { return "any {figure.part.name}" }
  if token.price is none { token.text } else { none }
}

// Compares two lists from `prices` or `figures_in`, in any order.
pub fn are_same_amounts(a: [Token], b: [Token]) -> Bool {
  claim if result {
    is_permutation(a.map(amount => amount.text), b.map(amount => amount.text))
  }

  a.map(amount => amount.text).sorted() == b.map(amount => amount.text).sorted()
}

// Says whether a list from `prices` or `figures_in` has each of these amounts, and twice if it's
// named twice.
pub fn has_amounts(listed: [Token], amounts: [Text]) -> Bool {
  amounts.all(amount => {
    listed.count(token => token.text == amount) >= amounts.count(other => other == amount)
  })
}

// Returns what a list has besides `part`, or none unless it has all of that in order.
pub fn besides(listed: [Token], part: [Token]) -> List<Token>? {
  var found = 0, rest = List<Token>()
  for token in listed {
    if part.get(found) == token { found += 1 } else { rest.push(token) }
  }

  if found == part.size { rest } else { none }
}

// Joins the parts of each whole figure into one token.
pub fn fused(text: [Token]) -> List<Token> {
  var joined = List<Token>(), number_at: Size? = none
  for at, token in text {
    joined.push(token)
    if token.figure?.part == :number { number_at = at }
    if token.figure?.part == :unit and number_at.take() is some(start) {
      joined.truncate(joined.size - (at + 1 - start))
      joined.push(Token { ..text[start], text: join(text[start..at + 1]) })
    }
  }

  joined
}

// A loose comparison sees only the wording. It takes all kinds of space to be the same, and both
// kinds of apostrophe, since reviewers type the plain ones. It also takes any two prices or figures
// to be the same, since their amounts are followed separately.
pub type Comparison =
  | loose
  | exact
  | spacing   // Also sees the kinds of space and apostrophe.
  | spelling  // Sees all but the amounts.
  | order     // Is loose, but sees that figures of different kinds have changed places.
  | figures   // Sees that too, and how a figure is spelled, whatever its value.

pub fn Comparison.equates(self, a: Token, b: Token) -> Bool {
  claim if self is :exact { result == (a.text == b.text) }

  if a.text == b.text { return true }
  if self is :exact { return false }
  if a.price is not none and b.price is not none {
    return self is not :spelling or (a.price != b.price and are_spelled_alike(a, b))
  }

  if @equates_figures(a, b) { return true }
  self is not :spacing | :spelling and plain_char(a) is some(c) and c == plain_char(b)
}

fn Comparison.equates_figures(self, a: Token, b: Token) -> Bool {
  ours = a.figure else return false
  theirs = b.figure else return false
  if ours.part != theirs.part { return false }
  match self {
    :loose | :order => true
    :figures if ours == theirs => as_typed(a.text) == as_typed(b.text)
    _ if ours == theirs => false
    :figures => figures.are_spelled_alike(ours, as_typed(a.text), theirs, as_typed(b.text))
    :spelling => figures.are_spelled_alike(ours, a.text, theirs, b.text)
    :spacing => true
    :exact => false
  }
}

// Two amounts are spelled alike unless both show one of these habits, each in its own way.
fn are_spelled_alike(a: Token, b: Token) -> Bool {
  ours = habits(a)
  theirs = habits(b)
  every at in 0..ours.size {
    ours[at] is none or theirs[at] is none or ours[at] == theirs[at]
  }
}

// A price's decimal mark, its mark for thousands, what stands for no francs or no centimes, and how
// many decimals it has if one would do.
fn habits(token: Token) -> [Char?; 5] {
  amount = token.price else panic("only prices are compared by their habits")
  chars = token.text.char_list()
  has_decimals = chars.any(is_decimal_mark)
  [
    decimal_mark(token.text),
    group_mark(token.text),
    if amount.starts_with("0.") and has_decimals { chars.first() } else { none },
    if amount.ends_with(".00") and has_decimals { chars.last() } else { none },
    if amount.ends_with("0") and has_decimals and is_digit(chars[chars.size - 1]) {
      if is_decimal_mark(chars[chars.size - 2]) { '1' } else { '2' }
    } else {
      none
    },
  ]
}

pub fn decimal_mark(number: Str) -> Char? { number.chars.first_where(is_decimal_mark) }
pub fn group_mark(number: Str) -> Char? { number.chars.first_where(is_group_mark) }

pub fn Comparison.equates_all(self, a: [Token], b: [Token]) -> Bool {
  claim if self is :exact {
    result == (a.map(token => token.text) == b.map(token => token.text))
  }

  if self is :exact
      or not a.any(token => token.continues_figure())
      or not b.any(token => token.continues_figure()) {
    return @equates_each(a, b)
  }

  // "20%" and "30 %" have different numbers of tokens.
  (self is :loose | :spacing or not figures.are_reordered(a, b))
    and (@equates_each(a, b) or @equates_each(fused(a), fused(b)))
}

fn Comparison.equates_each(self, a: [Token], b: [Token]) -> Bool {
  claim if self is :exact {
    result == (a.map(token => token.text) == b.map(token => token.text))
  }

  a.size == b.size and every at in 0..a.size { @equates(a[at], b[at]) }
}

// Says whether two tokens that are loosely equal differ in nothing but their spelling.
pub fn is_respelled(a: Token, b: Token) -> Bool {
  a.price == b.price and a.figure == b.figure and a.text != b.text
}

// Returns the character on a keyboard that stands for this one.
pub fn plain(c: Char) -> Char {
  if c.is_space() { ' ' } else if c == '’' { '\'' } else { c }
}

pub fn as_typed(text: Str) -> Text {
  var typed = ""
  for c in text.chars { typed.push_char(plain(c)) }
  typed
}

fn plain_char(token: Token) -> Char? {
  (c, size) = try token.text.decode_char(0)
  if size == token.text.size { plain(c) } else { none }
}

fn token_end(chars: [Char], start: Int) -> Int {
  if is_at(chars, start, is_word_char) { return run_end(chars, start, is_word_char) }
  if is_at(chars, start, is_digit) { return number_end(chars, start) }

  if has_no_francs(chars, start) { run_end(chars, start + 2, is_digit) } else { start + 1 }
}

// A dash stands for no francs, as in "–.95".
fn has_no_francs(chars: [Char], start: Int) -> Bool {
  is_at(chars, start, is_dash)
    and is_at(chars, start + 1, is_decimal_mark)
    and is_at(chars, start + 2, is_digit)
}

// A dash stands for no centimes in "5.–".
fn number_end(chars: [Char], start: Int) -> Int {
  end = digits_end(chars, start)
  if not has_mark_and_dash(chars, end) { return end }
  after_dash = run_end(chars, end + 1, is_dash)
  is_range = is_at(chars, after_dash, is_digit)

  // The last of several dashes may lead to the next price, as in "3.–-5.–" and "1.––.95".
  if after_dash > end + 2 and (is_range or has_no_francs(chars, after_dash - 1)) {
    return after_dash - 1
  }

  // A single one makes the range of days "12.–18.", unless that ends like "3.–5.–".
  if is_range and not has_mark_and_dash(chars, digits_end(chars, after_dash)) {
    end
  } else {
    after_dash
  }
}

fn digits_end(chars: [Char], start: Int) -> Int {
  var end = run_end(chars, start, is_digit)
  while is_at(chars, end, c => is_decimal_mark(c) or is_group_mark(c))
      and is_at(chars, end + 1, is_digit) {
    end = run_end(chars, end + 1, is_digit)
  }

  end
}

fn has_mark_and_dash(chars: [Char], at: Int) -> Bool {
  is_at(chars, at, is_decimal_mark) and is_at(chars, at + 1, is_dash)
}

fn is_at(chars: [Char], at: Int, matches: fn(Char) -> Bool) -> Bool {
  chars.get(at) is some(c) and matches(c)
}

fn run_end(chars: [Char], start: Int, matches: fn(Char) -> Bool) -> Int {
  var end = start
  while is_at(chars, end, matches) { end += 1 }
  end
}

fn is_word_char(c: Char) -> Bool { unicode.is_letter(c) }
fn is_digit(c: Char) -> Bool { c is '0'..='9' }
fn is_dash(c: Char) -> Bool { c is '-' | '\u{2010}'..='\u{2015}' | '\u{2212}' }
fn is_decimal_mark(c: Char) -> Bool { c is '.' | ',' }
fn is_group_mark(c: Char) -> Bool { c is '\'' | '’' | '\u{2009}' | '\u{202f}' }

// Its parts stay text, so that no number is too long. It has at most two decimals.
data Number { whole: Text, decimals: Text }

// A number with a dash is a price, and so is one with two decimals unless it's a measure. Any other
// needs a currency.
fn price_at(texts: [Text], at: Int) -> Text? {
  Number { whole, decimals } = try number_at(texts, at)
  if is_in_centimes(texts, at) { return "0.{whole.pad_start(2, '0')}" }
  is_price = texts[at].chars.any(is_dash)
    or has_currency(texts, at)
    or (decimals.size == 2 and not has_unit(texts, at))
  if is_price { "{whole}.{decimals.pad_end(2, '0')}" } else { none }
}

fn number_at(texts: [Text], at: Int) -> Number? {
  token = try texts.get(at)
  if not token.chars.any(is_digit) { return none }
  (francs, fraction) = plain_number(token).cut('.')
  whole: Text = if francs == "-" { "0" } else { francs }
  written = fraction else return Number { whole, decimals: "" }

  // One decimal and a dot make a date, as in "Fr. 15.1." and "Fr. 15.1.–Sa. 16.1.".
  if written.size == 1 and written != "-" and not is_among(texts, at + 1, ["."]) {
    return Number { whole, decimals: written }
  }

  // The dash in "4.95.–" stands for nothing, but it's often there.
  decimals = written.trim_chars("-").trim_suffix(".")
  if decimals.is_empty() { return Number { whole, decimals: "00" } }
  if decimals.size == 2 and decimals.chars.all(is_digit) {
    Number { whole, decimals }
  } else {
    none
  }
}

// Leaves out the marks for thousands, and has one kind of dash and of decimal mark.
pub fn plain_number(number: Str) -> Text {
  var digits = ""
  for c in number.chars {
    if is_group_mark(c) { continue }
    digits.push_char(if is_dash(c) { '-' } else if is_decimal_mark(c) { '.' } else { c })
  }

  digits
}

fn is_in_centimes(texts: [Text], at: Int) -> Bool {
  after = neighbor(texts, at, 1)
  texts[at].size <= 2 and is_among(texts, after, centime_words) and not texts[at..after].has(".")
}

fn has_currency(texts: [Text], at: Int) -> Bool {
  [-1, 1].any(step => {
    beside = neighbor(texts, at, step)
    is_currency(texts, beside) and not yields_currency(texts, at, neighbor(texts, beside, step))
  })
}

fn is_currency(texts: [Text], at: Int) -> Bool {
  is_among(texts, at, currencies) and not is_friday(texts, at)
}

// Says whether it's the "Fr" of "Mo–Fr" or "Do. - Fr.".
fn is_friday(texts: [Text], at: Int) -> Bool {
  if not is_among(texts, at, ["fr"]) { return false }
  var before = neighbor(texts, at, -1), has_dash = false
  while texts.get(before) is some(text) and text.chars.all(is_dash) {
    before = neighbor(texts, before, -1)
    has_dash = true
  }

  has_dash and is_among(texts, before, weekdays)
}

// Says whether a currency between two numbers belongs to `rival` alone.
fn yields_currency(texts: [Text], at: Int, rival: Int) -> Bool {
  ours = number_at(texts, at)?.decimals.size else panic("only a number has a currency")
  theirs = number_at(texts, rival)?.decimals.size else return false

  // In "5 Fr. 500 g" and "9 Fr. 0.75 l", it belongs to the number before the figure.
  if is_written_as_figure(texts, max(at, rival)) { return rival < at }

  // In "Gr. 42 CHF 29.90", it belongs to the number with two decimals.
  if ours != 1 and theirs != 1 {
    return theirs == 2 and not has_spare_currency(texts, rival, (rival - at).sign())
  }

  // One decimal says less, as in "5 Fr. 1.5 m" and "Gr. 42.5 CHF 89.90", so what follows decides.
  if rival < at { return has_unit(texts, at) }
  theirs > ours and not has_unit(texts, rival) and not is_currency(texts, neighbor(texts, rival, 1))
}

fn is_written_as_figure(texts: [Text], at: Int) -> Bool {
  words = texts[at..].first_items(neighbor(texts, at, 1) + 2 - at)
  figure_at(words.map(text => Token { text }), 0) is not none
}

// Says whether a number has a currency on one side, and so has each number that follows it there,
// as the 12.50 of "9 Fr. 12.50 Fr." has.
fn has_spare_currency(texts: [Text], start: Int, step: Int) -> Bool {
  var at = start
  while is_currency(texts, neighbor(texts, at, step)) {
    at = neighbor(texts, neighbor(texts, at, step), step)
    if texts.get(at)?.bytes.any(byte => byte.is_digit()) != true { return true }
  }

  at != start and is_written_as_figure(texts, at)
}

// The "l" in "4.95 l'unité" is an article, and the "M" in "1.60 M-Budget" isn't meters.
fn has_unit(texts: [Text], at: Int) -> Bool {
  after = neighbor(texts, at, 1)
  word = texts.get(after) else return false
  figures.is_liter_word(word) or (units.has(word) and not is_among(texts, after + 1, ["'", "’"]))
}

// Returns the position of the next token in one direction, past spaces and the dot of "Fr.".
fn neighbor(texts: [Text], at: Int, step: Int) -> Int {
  var next = at + step
  while texts.get(next) is some(text) and text.chars.all(c => c.is_space() or c == '.') {
    next += step
  }

  next
}

fn is_among(texts: [Text], at: Int, words: [Text]) -> Bool {
  texts.get(at) is some(text) and words.any(word => text.equals_no_case_ascii(word))
}
