// Works out which tokens a reviewer's request changes.
import ./corrections { Kind }
import ./display { quoted }
import ./editions { Language }
import ./figures { Measure }
import ./products { Product }
import ./refusals { Refusal }
import ./tokens { Comparison, Token, as_typed }
import ./tracking { Edit, Layer }

// Replace `quote` with `replacement`, in one edition of one box.
pub data Request { box: Text, language: Language, quote: Text, replacement: Text }

// What a request asks for as one correction. One of figures has a change for each kind of them,
// which is empty for a kind that it leaves alone.
pub data Demand { kind: Kind, changes: List<(Layer, Edit)> }

// A request may change the wording, the prices and the figures, which come in this order.
pub fn Request.demands(self, text: [Token], has_figures: Bool = true) -> List<Demand> {
  (start, end) = @place_in(text)
  corrected = tokens.split(tokens.join(text[..start]) + @replacement + tokens.join(text[end..]))
  if has_figures { return @demands_for(text, corrected, end) }
  @demands_for(tokens.without_figures(text), tokens.without_figures(corrected), end)
}

// The quote ends at `end`.
fn Request.demands_for(self, text: [Token], corrected: [Token], end: Size) -> List<Demand> {
  prices = amounts_difference(tokens.prices, text, corrected, end)
  values = if figure_layers().all(layer => layer.of(text) == layer.of(corrected)) {
    none
  } else {
    amounts_difference(tokens.figures_in, text, corrected, end)
  }

  rewriting = figure_rewriting(text, corrected, end)
  is_only_subtle =
    prices is none and values is none and Comparison.figures.equates_all(text, corrected)
  comparison = @comparison(is_only_subtle, sees_figures: rewriting is not none)
  wording = wording_difference(text, corrected, end, comparison, rewriting)
  var demands = List<Demand>()
  if wording is some(change) {
    demands.push(Demand { kind: :wording, changes: [(:wording, change)] })
  }

  if prices is some(change) {
    demands.push(price_demand(widened_to(wording, change, text, tokens.prices), text, corrected))
  }

  if values is some(change) {
    demands.push(
      figure_demand(widened_to(wording, change, text, tokens.figures_in), text, corrected)
    )
  }

  if @quote == @replacement or demands.is_empty() {
    fail Refusal { message: "the request changes nothing" }
  }

  demands
}

fn figure_layers() -> List<Layer> { Measure.all.map(measure => Layer.figures(measure)) }

// A figure is inside the edit or outside it as a whole.
fn wording_difference(
  text: [Token],
  corrected: [Token],
  end: Size,
  comparison: Comparison,
  rewriting: Rewriting? = none,
) -> Edit? {
  var before = tokens.fused(text), after = tokens.fused(corrected)
  if rewriting == :reordered {
    before = Likeness.spelling.named(before)
    after = Likeness.spelling.named(after)
  }

  // "75 cl" → "6 x 75 cl" adds a figure in front, though by the wording it could be either. So what
  // stays at the end is first found by how alike the figures are.
  var tail = text[end..].count(token => not token.continues_figure())
  for likeness in Likeness.all {
    closer = difference(likeness.named(before), likeness.named(after), tail, comparison)
    if closer is some(found) { tail = max(tail, before.size - found.end) }
  }

  change = try difference(before, after, tail, comparison)
  ours = fused_starts(text)
  theirs = fused_starts(corrected)
  Edit {
    start: ours[change.start],
    end: ours[change.end],
    wanted: corrected[theirs[change.start]..theirs[change.start + change.wanted.size]],
    comparison,
  }
}

type Likeness = spelling | value | kind

// Makes a word of each fused figure, which is the same for those that are alike.
fn Likeness.named(self, text: [Token]) -> List<Token> {
  text.map(token => {
    figure = token.figure else return token
    name = match self {
      :spelling => as_typed(token.text)
      :value => figure.printed()
      :kind => "any{figure.measure.suffix}"
    }

    Token { ..token, text: name, figure: none }
  })
}

// Where each token of `tokens.fused` begins in a text, and where the last one ends.
fn fused_starts(text: [Token]) -> List<Size> {
  var starts = List<Size>()
  for at, token in text {
    if not token.continues_figure() { starts.push(at) }
  }

  starts + [text.size]
}

// What a request does to figures that's a change of wording.
type Rewriting = respelled | reordered

fn figure_rewriting(text: [Token], corrected: [Token], end: Size) -> Rewriting? {
  reworded = match wording_difference(text, corrected, end, :loose) {
    some(words) => text[..words.start] + words.wanted + text[words.end..]
    none => copy text
  }

  if figures.are_reordered(text, corrected) or figures.are_reordered(reworded, corrected) {
    return :reordered
  }

  after = typed_figures(corrected)
  is_respelled = exchanges_spelling(typed_figures(text), after)
    or any at, figure in typed_figures(reworded) { tokens.is_respelled(figure, after[at]) }
  if is_respelled { :respelled } else { none }
}

// Says whether a figure goes, and one of the same value comes in another spelling.
fn exchanges_spelling(before: [Token], after: [Token]) -> Bool {
  var added = copy after, gone = List<Token>()
  for figure in before {
    if added.find(figure) is some(at) { added.remove(at) } else { gone.push(figure) }
  }

  gone.any(was => added.any(now => tokens.is_respelled(was, now)))
}

fn typed_figures(text: [Token]) -> List<Token> {
  tokens.fused(text.filter(token => token.figure is not none))
    .map(figure => Token { ..figure, text: as_typed(figure.text) })
}

// Compares the prices or the figures of two texts, where the quote ends at `end`.
fn amounts_difference(
  listed: fn([Token]) -> List<Token>,
  text: [Token],
  corrected: [Token],
  end: Size,
) -> Edit? {
  difference(listed(text), listed(corrected), listed(text[end..]).size, :exact)
}

fn price_demand(change: Edit, text: [Token], corrected: [Token]) -> Demand {
  Demand {
    kind: :price(
      tokens.texts_in(tokens.prices(text)[change.start..change.end]),
      tokens.texts_in(change.wanted),
    ),
    changes: [
      (:prices, Edit { ..change, may_reorder: may_reorder(:prices, change, text, corrected) }),
    ],
  }
}

fn figure_demand(change: Edit, text: [Token], corrected: [Token]) -> Demand {
  listed = tokens.figures_in(text)
  Demand {
    kind: :figure(
      tokens.texts_in(listed[change.start..change.end]),
      tokens.texts_in(change.wanted),
    ),
    changes: figure_layers().map(layer => {
      share = Edit {
        start: layer.of(listed[..change.start]).size,
        end: layer.of(listed[..change.end]).size,
        wanted: layer.of(change.wanted),
        comparison: :exact,
      }

      (layer, Edit { ..share, may_reorder: may_reorder(layer, share, text, corrected) })
    }),
  }
}

// By its amounts, "4.95 Aktion" → "3.95 Aktion statt 4.95" only adds a price in front. But no price
// passes a word that stays, so the edit has to reach to where the words add or delete one. The same
// goes for figures.
fn widened_to(
  wording: Edit?,
  change: Edit,
  text: [Token],
  listed: fn([Token]) -> List<Token>,
) -> Edit {
  words = wording else return change
  if change.wanted.size == change.end - change.start { return change }
  amounts = listed(text)
  start = min(change.start, listed(text[..words.start]).size)
  end = max(change.end, listed(text[..words.end]).size)
  var seen = 0, passes_word = false, is_amount = false
  for at, token in text {
    is_between = if at < words.start { start < seen } else { words.end <= at and seen < end }
    if token.continues_figure() and is_amount { continue }
    is_amount = not listed(text[at..at + 1]).is_empty()
    if is_amount { seen += 1 } else if token.is_word() and is_between { passes_word = true }
  }

  if not passes_word { return change }
  wanted = amounts[start..change.start] + change.wanted + amounts[change.end..end]
  Edit { ..change, start, end, wanted }
}

// Says whether an edition has an old amount more often than it's changed. Only the order of the
// amounts then says which one is meant, and a translation may have another.
pub fn Demand.meets_equal_amounts(self, product: Product, quoted: Language) -> Bool {
  @kind is not :wording and @changes.any(((layer, change)) => {
    var counts = Map<Text, Int>()
    for at, amount in product.edition(quoted).tracked(layer).text()[change.start..change.end] {
      if change.wanted.get(at) != amount { counts.increment(amount.text) }
    }

    Language.all.any(language => {
      edition = product.edition(language)
      shown = edition.tracked(layer).text()
      edition.appearance is not none
        and counts.any((amount, count) => shown.count(each => each.text == amount) > count)
    })
  })
}

// Says whether the words among the changed amounts change too, as when a sentence is turned around.
fn may_reorder(layer: Layer, change: Edit, text: [Token], corrected: [Token]) -> Bool {
  change.wanted.size == change.end - change.start
    and not Comparison.loose.equates_all(
      layer.among(text, change.start, change.end),
      layer.among(corrected, change.start, change.end),
    )
}

// Says whether the text has the quote, other than inside the replacement, as "Bio Suisse" has
// "Bio".
pub fn Request.finds_error_in(self, text: [Token]) -> Bool {
  if @quote.is_empty() { return text.is_empty() }
  corrected = @made_in(text)
  occurrences(text, @quote).any(((start, end)) => {
    not corrected.any(((from, to)) => from <= start and end <= to)
  })
}

// Finds the replacement. If only its kinds of space or apostrophe tell it from the quote, they
// count.
fn Request.made_in(self, text: [Token]) -> List<(Size, Size)> {
  if @replacement.is_empty() { return [] }
  places = occurrences(text, @replacement)
  if as_typed(@quote) != as_typed(@replacement) { return places }
  places.filter(((start, end)) => tokens.join(text[start..end]) == @replacement)
}

// Looks only as closely as it takes to see what the reviewer changed: how a price or a figure is
// written, or a kind of space or apostrophe.
fn Request.comparison(self, is_only_subtle: Bool, sees_figures: Bool) -> Comparison {
  before = tokens.fused(tokens.split(@quote))
  after = tokens.fused(tokens.split(@replacement))
  change = difference(before, after, 0, :loose)
  var respelled = List<Token>()
  for at, token in before {
    if change is some(middle) and middle.start <= at < middle.end { continue }
    shift = if at < (change?.start else before.size) { 0 } else { after.size - before.size }
    if token.figure is none and tokens.is_respelled(token, after[at + shift]) {
      respelled.push(token)
    }
  }

  if is_only_subtle or respelled.any(token => token.price is not none) { return :spelling }
  is_spaced_alike = respelled.is_empty() and special_chars(before) == special_chars(after)
  match (is_spaced_alike, sees_figures) {
    (true, false) => :loose
    (true, true) => :figures
    (false, false) => :spacing
    (false, true) => :spelling
  }
}

// Each comes with whether it's in a figure.
fn special_chars(text: [Token]) -> List<(Char, Bool)> {
  text.flat_map(token => {
    token.text.chars.filter(c => tokens.plain(c) != c).map(c => (c, token.figure is not none))
  })
}

// Returns the range of tokens to replace.
fn Request.place_in(self, text: [Token]) -> (Size, Size) {
  if @quote.is_empty() and not text.is_empty() {
    fail Refusal {
      message: "old is empty. To add words, quote a word beside them in both old and new",
    }
  }

  places = occurrences(text, @quote)
  [(start, end)] = places else {
    problem = if places.is_empty() { "isn't in" } else { "is {places.size} times in" }
    advice = if places.is_empty() { "Quote whole words" } else { "Quote more of it" }
    fail Refusal { message: "{quoted(@quote)} {problem} {quoted(tokens.join(text))}. {advice}" }
  }

  if @replacement.is_empty() { with_spare_space(text, start, end) } else { (start, end) }
}

// Finds a quote as whole tokens, whatever spaces and apostrophes it was typed with.
fn occurrences(text: [Token], quote: Str) -> List<(Size, Size)> {
  typed = text.map(token => as_typed(token.text))
  sought = as_typed(quote)
  var places = List<(Size, Size)>()
  for start in 0..=typed.size {
    var rest: Str = sought, end = start
    while typed.get(end) is some(token) and rest.strip_prefix(token) is some(after) {
      rest = after
      end += 1
    }

    if rest.is_empty() { places.push((start, end)) }
  }

  places
}

// Whoever deletes a word means one of the spaces around it too.
fn with_spare_space(text: [Token], start: Size, end: Size) -> (Size, Size) {
  if start == end or text[start].is_space() or text[end - 1].is_space() { return (start, end) }
  before = text.get(start - 1)
  after = text.get(end)
  ends_phrase =
    after is none or (after is some(next) and (next.is_space() or next.text is "," | "."))
  if before is some(previous) and previous.is_space() and ends_phrase { return (start - 1, end) }
  if before is none and after is some(next) and next.is_space() { return (start, end + 1) }
  (start, end)
}

// Returns the part that differs, leaving out the words that were only quoted to show the place.
// The `unquoted` tokens at the end are matched first, so that the edit stays inside the quote.
fn difference(before: [Token], after: [Token], unquoted: Size, comparison: Comparison) -> Edit? {
  shorter = min(before.size, after.size)
  tail = shared_suffix(before, after, min(unquoted, shorter), comparison)
  var prefix = 0
  while prefix < shorter - tail and is_kept(before[prefix], after[prefix], comparison) {
    prefix += 1
  }

  suffix = shared_suffix(before, after, shorter - prefix, comparison)
  if before.size == after.size and prefix + suffix == shorter { return none }
  Edit {
    start: prefix,
    end: before.size - suffix,
    wanted: after[prefix..after.size - suffix],
    comparison,
  }
}

fn shared_suffix(a: [Token], b: [Token], limit: Size, comparison: Comparison) -> Size {
  var size = 0
  while size < limit and is_kept(a[a.size - 1 - size], b[b.size - 1 - size], comparison) {
    size += 1
  }

  size
}

// A number that becomes a price or a figure, or stops being one, is part of the edit. An earlier
// correction of words may have another amount there, which only matches as long as both are one.
fn is_kept(a: Token, b: Token, comparison: Comparison) -> Bool {
  // A new value isn't a new spelling, though the row respells something else.
  is_new_value = a.figure is not none and b.figure is not none and a.figure != b.figure
  if is_new_value and comparison is :spelling | :figures { return true }
  comparison.equates(a, b)
    and (a.price is none) == (b.price is none)
    and (a.figure is none) == (b.figure is none)
}
