// Discounts, weights, volumes and pack sizes, and what their units are worth.
import diff
import unicode
import ./tokens { Token }

// The kind of a figure, and what's printed after its number.
pub table Measure | suffix: Str {
  percentage      | "%"
  weight          | " g"
  volume          | " ml"
  count           | " x"
}

// A figure is several tokens, since a request may quote just its number or its unit.
pub type Part = number | space | unit

pub data Figure {
  measure: Measure,
  value: Text,  // In one spelling, such as "1500" for "1,5 kg". No number is too long for it.
  part: Part = :number,
}

pub fn Figure.printed(self) -> Text { "{@value}{@measure.suffix}" }

// A unit is 10 to the power of `zeros` times the one that's printed.
data Unit { measure: Measure, zeros: Size }

const liter_words: List<Text> = ["liter", "litre", "litres", "litro", "litri"]

pub fn is_liter_word(word: Str) -> Bool {
  liter_words.any(known => word.equals_no_case_ascii(known))
}

fn unit_named(word: Str) -> Unit? {
  match if is_liter_word(word) { "l" } else { word } {
    "%" => Unit { measure: :percentage, zeros: 0 }
    "g" => Unit { measure: :weight, zeros: 0 }
    "kg" => Unit { measure: :weight, zeros: 3 }
    "ml" => Unit { measure: :volume, zeros: 0 }
    "cl" => Unit { measure: :volume, zeros: 1 }
    "dl" => Unit { measure: :volume, zeros: 2 }
    "l" | "L" => Unit { measure: :volume, zeros: 3 }
    "x" | "×" => Unit { measure: :count, zeros: 0 }
    else => none
  }
}

// Returns none unless they're a number with at most one decimal mark, and a unit.
pub fn read(number: Str, word: Str) -> Figure? {
  Unit { measure, zeros } = try unit_named(word)
  (whole, fraction) = tokens.plain_number(number).cut('.')
  decimals = (fraction else "").pad_end(zeros, '0')
  if whole.is_empty() or not (whole + decimals).bytes.all(byte => byte.is_digit()) { return none }
  Figure { measure, value: without_needless_zeros(whole + decimals[..zeros], decimals[zeros..]) }
}

fn without_needless_zeros(whole: Str, decimals: Str) -> Text {
  start = whole.bytes.find_where(digit => digit != '0') else (whole.size - 1)
  last = decimals.bytes.find_last_where(digit => digit != '0') else return copy whole[start..]
  "{whole[start..]}.{decimals[..last + 1]}"
}

// Says whether two figures of different values, which have these texts, show the same habits.
// Whoever prefers "1 kg" to "1000 g" still writes "500 g", and has said nothing about liters.
pub fn are_spelled_alike(a: Figure, a_text: Str, b: Figure, b_text: Str) -> Bool {
  if a.measure != b.measure { return true }
  ours = spelling_of(a_text)
  theirs = spelling_of(b_text)
  are_compatible(tokens.decimal_mark(ours.number), tokens.decimal_mark(theirs.number))
    and are_compatible(tokens.group_mark(ours.number), tokens.group_mark(theirs.number))
    and ours.space == theirs.space
    and (ours.unit == theirs.unit or a.is_below_thousand() != b.is_below_thousand())
}

data Spelling { number: Str, space: Str, unit: Str }

fn spelling_of(text: Str) -> Spelling {
  end = text.bytes.find_last_where(byte => byte.is_digit()).map(at => at + 1) else 0
  unit = unicode.trim(text[end..])
  Spelling { number: text[..end], space: text[end..text.size - unit.size], unit }
}

fn are_compatible(a: Char?, b: Char?) -> Bool { a is none or b is none or a == b }

fn Figure.is_below_thousand(self) -> Bool { @value.cut('.').0.size <= 3 }

// Mixes the kinds in a list of figures as another list does. Each kind keeps its own order, and any
// that the other list has no room for come last.
pub fn arranged(figures: [Token], like: [Token]) -> List<Token> {
  var rest = copy figures, mixed = List<Token>()
  for model in like {
    at = rest.find_where(each => each.figure?.measure == model.figure?.measure) else continue
    mixed.push(rest.remove(at))
  }

  mixed + rest
}

// The kind of each figure in a text, or in a list of figures.
pub fn kinds_in(text: [Token]) -> List<Measure> {
  text.filter_map(token => if token.continues_figure() { none } else { token.figure?.measure })
}

// Says whether a text has each kind of figure at least as often as another does.
pub fn has_kinds_of(text: [Token], other: [Token]) -> Bool {
  ours = kinds_in(text)
  theirs = kinds_in(other)
  Measure.all.all(kind => growth(kind, theirs, ours) >= 0)
}

pub fn have_same_kinds(a: [Token], b: [Token]) -> Bool { has_kinds_of(a, b) and has_kinds_of(b, a) }

// Says whether a figure has changed places with one of another kind, in two texts that have equally
// many. It hasn't if there's just one fewer of its kind, and one more of the other.
pub fn are_reordered(before: [Token], after: [Token]) -> Bool {
  are_reordered_since(before, before, after)
}

// The same, where the kinds are counted in a text that has since gained or lost some figures.
pub fn are_reordered_since(first: [Token], before: [Token], after: [Token]) -> Bool {
  counted = kinds_in(first)
  was = kinds_in(before)
  now = kinds_in(after)
  was.size == now.size and any at, kind in was {
    kind != now[at] and (growth(kind, counted, now) >= 0 or growth(now[at], counted, now) <= 0)
  }
}

// Says whether a figure has passed another, by their values or their kinds, in two texts that may
// each have some more.
pub fn have_passed(before: [Token], after: [Token]) -> Bool {
  has_moved_item(tokens.figures_in(before), tokens.figures_in(after))
    or has_moved_item(kinds_in(before), kinds_in(after))
}

fn has_moved_item<T: Key + Copy>(before: [T], after: [T]) -> Bool {
  steps = diff.items(before, after)
  steps.any(gone => {
    gone is :removed(from) and steps.any(come => come is :added(to) and before[from] == after[to])
  })
}

fn growth(kind: Measure, before: [Measure], after: [Measure]) -> Int {
  after.count(each => each == kind) - before.count(each => each == kind)
}
