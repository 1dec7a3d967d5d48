// Works out which tokens a reviewer's request changes.
import ./corrections { Kind }
import ./differences {
  Rewriting, amounts_difference, difference, figure_rewriting, wording_difference,
}
import ./display { quoted }
import ./editions { Language }
import ./edits { Edit }
import ./figures { Measure }
import ./layers { Layer }
import ./products { Product }
import ./refusals { Refusal }
import ./tokens { Comparison, Token, as_typed }

// Replace `quote` with `replacement`, in one edition of one box.
pub data Request { box: Text, language: Language, quote: Text, replacement: Text }

// What a request asks for as one correction. One of figures has a change for each kind of them,
// which is empty for a kind that it leaves alone.
pub data Demand { kind: Kind, changes: List<(Layer, Edit)> }

// A request may change the wording, the prices and the figures, which come in this order.
pub fn Request.demands(self, text: [Token]) -> List<Demand> {
  (corrected, end) = @applied_to(text)
  @demands_for(text, corrected, end)
}

// Returns the corrected text, and where the quote ends in `text`.
pub fn Request.applied_to(self, text: [Token]) -> (List<Token>, Size) {
  (start, end) = @place_in(text)
  (tokens.split(tokens.join(text[..start]) + @replacement + tokens.join(text[end..])), end)
}

// The quote ends at `end`.
pub fn Request.demands_for(self, text: [Token], corrected: [Token], end: Size) -> List<Demand> {
  prices = amounts_difference(tokens.prices, text, corrected, end)
  values = if figure_layers().all(layer => layer.of(text) == layer.of(corrected)) {
    none
  } else {
    amounts_difference(tokens.figures_in, text, corrected, end)
  }

  rewriting = figure_rewriting(text, corrected, end)
  is_only_subtle =
    prices is none and values is none and Comparison.figures.equates_all(text, corrected)
  comparison = @comparison(is_only_subtle, rewriting)
  wording = wording_difference(text, corrected, end, comparison, rewriting)
  var demands = List<Demand>()
  if wording is some(change) {
    demands.push(Demand { kind: :wording, changes: [(:wording, change)] })
  }

  if prices is some(change) {
    demands.push(price_demand(widened_to(wording, change, text, tokens.prices), text, corrected))
  }

  if values is some(change) {
    demands.push(
      figure_demand(widened_to(wording, change, text, tokens.figures_in), text, corrected)
    )
  }

  if @quote == @replacement or demands.is_empty() {
    fail Refusal { message: "the request changes nothing" }
  }

  demands
}

fn figure_layers() -> List<Layer> { Measure.all.map(measure => Layer.figures(measure)) }

fn price_demand(change: Edit, text: [Token], corrected: [Token]) -> Demand {
  Demand {
    kind: :price(
      tokens.texts_in(tokens.prices(text)[change.start..change.end]),
      tokens.texts_in(change.wanted),
    ),
    changes: [
      (:prices, Edit { ..change, may_reorder: may_reorder(:prices, change, text, corrected) }),
    ],
  }
}

fn figure_demand(change: Edit, text: [Token], corrected: [Token]) -> Demand {
  listed = tokens.figures_in(text)
  Demand {
    kind: :figure(
      tokens.texts_in(listed[change.start..change.end]),
      tokens.texts_in(change.wanted),
    ),
    changes: figure_layers().map(layer => {
      share = Edit {
        start: layer.of(listed[..change.start]).size,
        end: layer.of(listed[..change.end]).size,
        wanted: layer.of(change.wanted),
        comparison: :exact,
      }

      (layer, Edit { ..share, may_reorder: may_reorder(layer, share, text, corrected) })
    }),
  }
}

// By its amounts, "4.95 Aktion" → "3.95 Aktion statt 4.95" only adds a price in front. But no price
// passes a word that stays, so the edit has to reach to where the words add or delete one. The same
// goes for figures.
fn widened_to(
  wording: Edit?,
  change: Edit,
  text: [Token],
  listed: fn([Token]) -> List<Token>,
) -> Edit {
  words = wording else return change
  if change.wanted.size == change.end - change.start { return change }
  amounts = listed(text)
  start = min(change.start, listed(text[..words.start]).size)
  end = max(change.end, listed(text[..words.end]).size)
  var seen = 0, passes_word = false, is_amount = false
  for at, token in text {
    is_between = if at < words.start { start < seen } else { words.end <= at and seen < end }
    if token.continues_figure() and is_amount { continue }
    is_amount = not listed(text[at..at + 1]).is_empty()
    if is_amount { seen += 1 } else if token.is_word() and is_between { passes_word = true }
  }

  if not passes_word { return change }
  wanted = amounts[start..change.start] + change.wanted + amounts[change.end..end]
  Edit { ..change, start, end, wanted }
}

// Says whether an edition has an old amount more often than it's changed. Only the order of the
// amounts then says which one is meant, and a translation may have another.
pub fn Demand.meets_equal_amounts(self, product: Product, quoted: Language) -> Bool {
  @kind is not :wording and @changes.any(((layer, change)) => {
    var counts = Map<Text, Int>()
    for at, amount in product.edition(quoted).tracked(layer).text()[change.start..change.end] {
      if change.wanted.get(at) != amount { counts.increment(amount.text) }
    }

    Language.all.any(language => {
      edition = product.edition(language)
      shown = edition.tracked(layer).text()
      edition.appearance is not none
        and counts.any((amount, count) => shown.count(each => each.text == amount) > count)
    })
  })
}

// Says whether the words among the changed amounts change too, as when a sentence is turned around.
fn may_reorder(layer: Layer, change: Edit, text: [Token], corrected: [Token]) -> Bool {
  change.wanted.size == change.end - change.start
    and not Comparison.loose.equates_all(
      layer.among(text, change.start, change.end),
      layer.among(corrected, change.start, change.end),
    )
}

// Says whether the text has the quote, other than inside the replacement, as "Bio Suisse" has
// "Bio".
pub fn Request.finds_error_in(self, text: [Token]) -> Bool {
  if @quote.is_empty() { return text.is_empty() }
  corrected = @made_in(text)
  occurrences(text, @quote).any(((start, end)) => {
    not corrected.any(((from, to)) => from <= start and end <= to)
  })
}

// Finds the replacement. If only its kinds of space or apostrophe tell it from the quote, they
// count.
fn Request.made_in(self, text: [Token]) -> List<(Size, Size)> {
  if @replacement.is_empty() { return [] }
  places = occurrences(text, @replacement)
  if as_typed(@quote) != as_typed(@replacement) { return places }
  places.filter(((start, end)) => tokens.join(text[start..end]) == @replacement)
}

// Looks only as closely as it takes to see what the reviewer changed: how a price or a figure is
// written, or a kind of space or apostrophe.
fn Request.comparison(self, is_only_subtle: Bool, rewriting: Rewriting) -> Comparison {
  before = tokens.fused(tokens.split(@quote))
  after = tokens.fused(tokens.split(@replacement))
  change = difference(before, after, 0, :loose)
  var respelled = List<Token>()
  for at, token in before {
    if change is some(middle) and middle.start <= at < middle.end { continue }
    shift = if at < (change?.start else before.size) { 0 } else { after.size - before.size }
    if token.figure is none and tokens.is_respelled(token, after[at + shift]) {
      respelled.push(token)
    }
  }

  if is_only_subtle or respelled.any(token => token.price is not none) { return :spelling }
  is_spaced_alike = respelled.is_empty() and special_chars(before) == special_chars(after)
  match (is_spaced_alike, rewriting.is_respelled, rewriting.is_reordered) {
    (true, false, false) => :loose
    (true, false, true) => :order
    (true, true, _) => :figures
    (false, false, false) => :spacing
    else => :spelling
  }
}

// Each comes with whether it's in a figure.
fn special_chars(text: [Token]) -> List<(Char, Bool)> {
  text.flat_map(token => {
    token.text.chars.filter(c => tokens.plain(c) != c).map(c => (c, token.figure is not none))
  })
}

// Returns the range of tokens to replace.
fn Request.place_in(self, text: [Token]) -> (Size, Size) {
  if @quote.is_empty() and not text.is_empty() {
    fail Refusal {
      message: "old is empty. To add words, quote a word beside them in both old and new",
    }
  }

  places = occurrences(text, @quote)
  [(start, end)] = places else {
    problem = if places.is_empty() { "isn't in" } else { "is {places.size} times in" }
    advice = if places.is_empty() { "Quote whole words" } else { "Quote more of it" }
    fail Refusal { message: "{quoted(@quote)} {problem} {quoted(tokens.join(text))}. {advice}" }
  }

  if @replacement.is_empty() { with_spare_space(text, start, end) } else { (start, end) }
}

// Finds a quote as whole tokens, whatever spaces and apostrophes it was typed with.
fn occurrences(text: [Token], quote: Str) -> List<(Size, Size)> {
  typed = text.map(token => as_typed(token.text))
  sought = as_typed(quote)
  var places = List<(Size, Size)>()
  for start in 0..=typed.size {
    var rest: Str = sought, end = start
    while typed.get(end) is some(token) and rest.strip_prefix(token) is some(after) {
      rest = after
      end += 1
    }

    if rest.is_empty() { places.push((start, end)) }
  }

  places
}

// Whoever deletes a word means one of the spaces around it too.
fn with_spare_space(text: [Token], start: Size, end: Size) -> (Size, Size) {
  if start == end or text[start].is_space() or text[end - 1].is_space() { return (start, end) }
  before = text.get(start - 1)
  after = text.get(end)
  ends_phrase =
    after is none or (after is some(next) and (next.is_space() or next.text is "," | "."))
  if before is some(previous) and previous.is_space() and ends_phrase { return (start - 1, end) }
  if before is none and after is some(next) and next.is_space() { return (start, end + 1) }
  (start, end)
}
