// Finds the changes that nobody requested.
//
// An amount that comes or goes changes two layers, and each is judged by itself:
// - Its list says whether the box has the right amounts. `has_changed` decides whether there's a
//   line about the prices or the figures.
// - The wording says whether anything else came or went with it. `wording_changes` decides that,
//   against a baseline. The approved one can only clear the text as a whole, and is tried first.
//   Otherwise each difference from the corrected one that it doesn't allow gets a line.
import ./allowances { Allowance }
import ./baselines { Baseline }
import ./editions { Edition }
import ./figures
import ./hunks { Hunk }
import ./pieces { Piece }
import ./resizes
import ./tokens { Token }
import ./tracking { TrackedText }

pub type Change =
  | added
  | removed
  | wording(from: List<Text>, to: Text)        // With a word on each side, to show the place.
  | prices(from: List<Text>, to: List<Text>)   // All of the box's prices.
  | figures(from: List<Text>, to: List<Text>)  // All of its figures.

// Compares the box with its first or its last approved text, leaving out the corrections' places.
pub fn unrequested(edition: Edition) -> List<Change> {
  if edition.appearance is none {
    is_agreed = edition.approval is :given or edition.is_back_as_approved()
    return if edition.page is none or is_agreed { [] } else { [:removed] }
  }

  var changes: List<Change> = if edition.is_new { [:added] } else { [] }
  if has_changed(edition.prices()) {
    changes.push(
      :prices(tokens.texts_in(edition.prices().agreed()), tokens.texts_in(edition.prices().text()))
    )
  }

  if edition.figure_lists().any(has_changed) {
    changes.push(
      :figures(tokens.texts_in(agreed_figures(edition)), tokens.texts_in(edition.figures()))
    )
  }

  changes + wording_changes(edition)
}

fn has_changed(amounts: TrackedText) -> Bool {
  shown = amounts.text()
  shown != amounts.expected()
    and shown != amounts.agreed()
    and not resizes.has_only_misplaced_additions(amounts)
}

// Each kind is agreed by itself, so their order comes from a text that has as many of each.
fn agreed_figures(edition: Edition) -> List<Token> {
  agreed = edition.figure_lists().flat_map(tracked => tracked.agreed())
  orders = [
    tokens.figures_in(tokens.with_figures(edition.wording().agreed())),
    tokens.figures_in(tokens.with_figures(edition.wording().expected())),
    edition.figures(),
  ]

  figures.arranged(
    agreed,
    like: orders.first_where(order => figures.have_same_kinds(order, agreed)) else orders[0],
  )
}

fn wording_changes(edition: Edition) -> List<Change> {
  if baselines.approved(edition) is some(approved) and approved.explains(edition) { return [] }
  Baseline { text: expected, allowed } = baselines.corrected(edition)
  agreed = edition.wording().agreed()
  shown = edition.wording().text()
  unrequested_hunks(expected, shown, allowed, edition).filter_map(hunk => {
    removed = tokens.join(expected[hunk.old_start..hunk.old_end])
    added = tokens.join(shown[hunk.new_start..hunk.new_end])

    // A number that only became a price or a figure, or stopped being one, is the same wording.
    if removed == added or is_corrected_back(hunk, expected, shown, edition) { return none }
    (start, end) = edition.wording().agreed_range(hunk.old_start, hunk.old_end)
    from = with_context(agreed, start, end)
    to = tokens.join(with_context(shown, hunk.new_start, hunk.new_end))

    // What a correction's place lost may just have gone to the piece beside it.
    if tokens.join(from) == to { none } else { Change.wording(from: as_quotes(from, edition), to) }
  })
}

// A figure may become one of another kind with no change of wording, but not change places.
fn unrequested_hunks(
  expected: [Token],
  shown: [Token],
  allowed: [Allowance],
  edition: Edition,
) -> List<Hunk> {
  sees_kinds = (figures.has_kinds_of(expected, shown) or figures.has_kinds_of(shown, expected))
    and not edition.figure_lists().any(tracked => tracked.pieces.any(is_resized_on_request))
  found = hunks.between(expected, shown, sees_kinds, allowed)
  if sees_kinds or edition.figure_lists().any(has_changed) { return found }

  // The expected wording alone won't do, since it keeps a figure's kind from before a correction.
  if not [expected, edition.approved_text()].all(text => figures.have_passed(text, shown)) {
    return found
  }

  // Any kind that has come or gone was requested, and so is allowed to. What's left has moved.
  moved = hunks.between(expected, shown, sees_kinds: true, allowed: allowed)
    .filter(hunk => not found.any(other => other.touches(hunk)))
  (found + moved).sorted_by(hunk => hunk.new_start)
}

// A corrected figure may be spelled in any way, even if it's back at the value that was approved.
fn is_corrected_back(hunk: Hunk, expected: [Token], shown: [Token], edition: Edition) -> Bool {
  value = expected.get(hunk.old_start)?.figure?.printed() else return false
  changed = expected[hunk.old_start..hunk.old_end] + shown[hunk.new_start..hunk.new_end]
  changed.all(token => token.figure?.printed() == value)
    and edition
        .figure_parts(piece => piece.is_excused() and piece.reading() == :requested)
        .get(hunk.new_start)?.figure
        ?.printed()
      == value
}

fn is_resized_on_request(piece: Piece) -> Bool {
  piece.is_excused() and piece.shown.size != piece.expected.size
}

fn with_context(text: [Token], start: Int, end: Int) -> [Token] {
  left = text[..start].find_last_where(token => token.is_word()) else 0
  right = text[end..].find_where(token => token.is_word()).map(at => end + at + 1) else text.size
  text[left..right]
}

// Splits agreed words into quotes that proofs really had. There's more than one only if the words
// of a superseded correction never stood beside the ones that were agreed before it.
fn as_quotes(words: [Token], edition: Edition) -> List<Text> {
  whole = tokens.join(words)
  if was_said(whole, edition) { return [whole] }
  var quotes = List<Text>()
  for token in words {
    if edit quotes.last() is some(last) and was_said(last + token.text, edition) {
      last += token.text
    } else {
      quotes.push(token.text)
    }
  }

  quotes
}

fn was_said(quote: Str, edition: Edition) -> Bool {
  edition.versions.any(version => version.appearance is some(shown) and shown.text.contains(quote))
}
