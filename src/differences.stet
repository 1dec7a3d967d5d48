// Finds the stretch in which a text differs from its corrected form.
import ./edits { Edit }
import ./figures
import ./tokens { Comparison, Token, as_typed }

// The quote ends at `end`. A figure is inside the edit or outside it as a whole.
pub fn wording_difference(
  text: [Token],
  corrected: [Token],
  end: Size,
  comparison: Comparison,
  rewriting: Rewriting = Rewriting {},
) -> Edit? {
  var before = tokens.fused(text), after = tokens.fused(corrected)
  if rewriting.is_reordered {
    before = Likeness.spelling.named(before)
    after = Likeness.spelling.named(after)
  }

  // "75 cl" → "6 x 75 cl" adds a figure in front, though by the wording it could be either. So the
  // figures that stay at the end are first found by how alike they are.
  var tail = text[end..].count(token => not token.continues_figure())
  if not keeps_figures(text, corrected) {
    for likeness in Likeness.all {
      closer = difference(likeness.named(before), likeness.named(after), tail, comparison)
      kept = before[(closer?.end else before.size)..]
      if kept.find_where(token => token.figure is not none) is some(at) {
        tail = max(tail, kept.size - at)
      }
    }
  }

  loosely = try difference(before, after, tail, comparison)
  change = deletion_by_amounts(before, after, tail, loosely) else loosely
  ours = fused_starts(text)
  theirs = fused_starts(corrected)
  Edit {
    start: ours[change.start],
    end: ours[change.end],
    wanted: corrected[theirs[change.start]..theirs[change.start + change.wanted.size]],
    comparison,
  }
}

fn keeps_figures(text: [Token], corrected: [Token]) -> Bool {
  text.filter(token => token.figure is not none)
    == corrected.filter(token => token.figure is not none)
}

type Likeness = spelling | value | kind

// Makes a word of each fused figure, which is the same for those that are alike.
fn Likeness.named(self, text: [Token]) -> List<Token> {
  text.map(token => {
    figure = token.figure else return token
    name = match self {
      :spelling => as_typed(token.text)
      :value => figure.printed()
      :kind => "any{figure.measure.suffix}"
    }

    Token { ..token, text: name, figure: none }
  })
}

// By the wording, any of the prices that no word parts could be the deleted one. A word that
// another row adds among them would then be looked for on the wrong side.
fn deletion_by_amounts(before: [Token], after: [Token], tail: Size, loosely: Edit) -> Edit? {
  if not loosely.wanted.is_empty() { return none }
  closer =
    try difference(with_prices_named(before), with_prices_named(after), tail, loosely.comparison)
  both = before[min(loosely.start, closer.start)..max(loosely.end, closer.end)]
  if closer.wanted.is_empty() and not both.any(token => token.is_plain_word()) {
    closer
  } else {
    none
  }
}

fn with_prices_named(text: [Token]) -> List<Token> {
  text.map(token => Token { ..token, text: token.price else token.text, price: none })
}

// Where each token of `tokens.fused` begins in a text, and where the last one ends.
fn fused_starts(text: [Token]) -> List<Size> {
  var starts = List<Size>()
  for at, token in text {
    if not token.continues_figure() { starts.push(at) }
  }

  starts + [text.size]
}

// What a request does to figures that's a change of wording.
pub data Rewriting { is_respelled: Bool = false, is_reordered: Bool = false }

pub fn figure_rewriting(text: [Token], corrected: [Token], end: Size) -> Rewriting {
  if keeps_figures(text, corrected) { return Rewriting {} }
  reworded = match wording_difference(text, corrected, end, :loose) {
    some(words) => text[..words.start] + words.wanted + text[words.end..]
    none => copy text
  }

  is_reordered = figures.are_reordered(text, corrected)
    or figures.are_reordered(reworded, corrected)
    or figures.are_reordered_since(text, reworded, corrected)
  after = typed_figures(corrected)
  is_respelled = exchanges_spelling(typed_figures(text), after)
    or any at, figure in typed_figures(reworded) { tokens.is_respelled(figure, after[at]) }
  Rewriting { is_respelled, is_reordered }
}

// Says whether a figure goes, and one of the same value comes in another spelling.
fn exchanges_spelling(before: [Token], after: [Token]) -> Bool {
  var added = copy after, gone = List<Token>()
  for figure in before {
    if added.find(figure) is some(at) { added.remove(at) } else { gone.push(figure) }
  }

  gone.any(was => added.any(now => tokens.is_respelled(was, now)))
}

fn typed_figures(text: [Token]) -> List<Token> {
  tokens.fused(text.filter(token => token.figure is not none))
    .map(figure => Token { ..figure, text: as_typed(figure.text) })
}

// Compares the prices or the figures of two texts, where the quote ends at `end`.
pub fn amounts_difference(
  listed: fn([Token]) -> List<Token>,
  text: [Token],
  corrected: [Token],
  end: Size,
) -> Edit? {
  difference(listed(text), listed(corrected), listed(text[end..]).size, :exact)
}

// Returns the part that differs, leaving out the words that were only quoted to show the place.
// The `unquoted` tokens at the end are matched first, so that the edit stays inside the quote.
pub fn difference(
  before: [Token],
  after: [Token],
  unquoted: Size,
  comparison: Comparison,
) -> Edit? {
  shorter = min(before.size, after.size)
  tail = shared_suffix(before, after, min(unquoted, shorter), comparison)
  var prefix = 0
  while prefix < shorter - tail and is_kept(before[prefix], after[prefix], comparison) {
    prefix += 1
  }

  suffix = shared_suffix(before, after, shorter - prefix, comparison)
  if before.size == after.size and prefix + suffix == shorter { return none }
  Edit {
    start: prefix,
    end: before.size - suffix,
    wanted: after[prefix..after.size - suffix],
    comparison,
  }
}

fn shared_suffix(a: [Token], b: [Token], limit: Size, comparison: Comparison) -> Size {
  var size = 0
  while size < limit and is_kept(a[a.size - 1 - size], b[b.size - 1 - size], comparison) {
    size += 1
  }

  size
}

// A number that becomes a price or a figure, or stops being one, is part of the edit. An earlier
// correction of words may have another amount there, which only matches as long as both are one.
fn is_kept(a: Token, b: Token, comparison: Comparison) -> Bool {
  // A new value isn't a new spelling, though the row respells something else.
  is_new_value = a.figure is not none and b.figure is not none and a.figure != b.figure
  if is_new_value and comparison is :spelling | :figures { return true }
  comparison.equates(a, b)
    and (a.price is none) == (b.price is none)
    and (a.figure is none) == (b.figure is none)
}
