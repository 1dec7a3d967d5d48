// Finds the changes that nobody requested.
import ./editions { Edition }
import ./figures
import ./hunks { Hunk }
import ./pieces { Piece }
import ./resizes
import ./tokens { Token }
import ./tracking { TrackedText }

pub type Change =
  | added
  | removed
  | wording(from: List<Text>, to: Text)        // With a word on each side, to show the place.
  | prices(from: List<Text>, to: List<Text>)   // All of the box's prices.
  | figures(from: List<Text>, to: List<Text>)  // All of its figures.

// Compares the box with its first or its last approved text, leaving out the corrections' places.
pub fn unrequested(edition: Edition) -> List<Change> {
  if edition.appearance is none {
    is_agreed = edition.approval is :given or edition.is_back_as_approved()
    return if edition.page is none or is_agreed { [] } else { [:removed] }
  }

  var changes: List<Change> = if edition.is_new { [:added] } else { [] }
  if has_changed(edition.prices()) {
    changes.push(
      :prices(tokens.texts_in(edition.prices().agreed()), tokens.texts_in(edition.prices().text()))
    )
  }

  if edition.figure_lists().any(has_changed) {
    changes.push(
      :figures(tokens.texts_in(agreed_figures(edition)), tokens.texts_in(edition.figures()))
    )
  }

  if only_has_requested_amounts(edition) { changes } else { changes + wording_changes(edition) }
}

// This goes by a text that a proof really had. Where an edition's own rows add and delete amounts
// side by side, the spaces that they expect between them may be in none.
fn only_has_requested_amounts(edition: Edition) -> Bool {
  if not resizes.has_any(edition) or not has_expected_words(edition.wording()) { return false }
  approved = approved_text(edition)
  allowed = resizes.allowances_since(edition, approved)
  not allowed.is_empty() and hunks.are_alike(approved, edition.wording().text(), allowed)
}

// The approved text still has the mistakes that were corrected since, so it can't vouch for words.
fn has_expected_words(wording: TrackedText) -> Bool {
  words_in(wording.text()) == words_in(wording.expected()) and not wording.has_changed_lookout()
}

fn words_in(text: [Token]) -> List<Text> {
  tokens.texts_in(text.filter(token => not token.is_space() and not token.is_in_amount()))
}

fn approved_text(edition: Edition) -> List<Token> {
  tokens.split(edition.texts_since_approval()[0])
}

fn has_changed(amounts: TrackedText) -> Bool {
  shown = amounts.text()
  shown != amounts.expected() and shown != amounts.agreed() and not adds_elsewhere(amounts)
}

// Says whether a list only has amounts that were to be added at another place in it. Their
// corrections stay open, and so answer for them.
fn adds_elsewhere(amounts: TrackedText) -> Bool {
  awaited = amounts.pieces.filter(awaits_addition).flat_map(piece => piece.mark?.wanted else [])
  if awaited.is_empty() { return false }
  others = amounts.pieces.filter(piece => not awaits_addition(piece))

  // Such an amount may have pushed the right one out of another correction's place.
  lists = [
    others.flat_map(piece => piece.as_expected()),
    others.flat_map(piece => piece.active_mark()?.wanted else piece.expected),
  ]

  lists.any(listed => {
    tokens.besides(amounts.text(), listed) is some(added)
      and tokens.has_amounts(awaited, tokens.texts_in(added))
  })
}

fn awaits_addition(piece: Piece) -> Bool {
  piece.active_mark() is some(mark)
    and mark.wanted.size > mark.original.size
    and piece.shown != mark.wanted
}

// Each kind is agreed by itself, so their order comes from a text that has as many of each.
fn agreed_figures(edition: Edition) -> List<Token> {
  agreed = edition.figure_lists().flat_map(tracked => tracked.agreed())
  orders = [
    tokens.figures_in(tokens.with_figures(edition.wording().agreed())),
    tokens.figures_in(tokens.with_figures(edition.wording().expected())),
    edition.figures(),
  ]

  figures.arranged(
    agreed,
    like: orders.first_where(order => figures.have_same_kinds(order, agreed)) else orders[0],
  )
}

fn wording_changes(edition: Edition) -> List<Change> {
  // A number and its unit may be expected by different pieces.
  expected = tokens.with_figures(with_kept_spaces(edition.wording().pieces))
  agreed = edition.wording().agreed()
  shown = edition.wording().text()
  unrequested_hunks(expected, shown, edition).filter_map(hunk => {
    removed = tokens.join(expected[hunk.old_start..hunk.old_end])
    added = tokens.join(shown[hunk.new_start..hunk.new_end])

    // A number that only became a price or a figure, or stopped being one, is the same wording.
    if removed == added or is_corrected_back(hunk, expected, shown, edition) { return none }
    (start, end) = edition.wording().agreed_range(hunk.old_start, hunk.old_end)
    from = with_context(agreed, start, end)
    to = tokens.join(with_context(shown, hunk.new_start, hunk.new_end))

    // What a correction's place lost may just have gone to the piece beside it.
    if tokens.join(from) == to { none } else { Change.wording(from: as_quotes(from, edition), to) }
  })
}

// An edition's own row takes the space on one side of an amount, but the one on the other side may
// as well come or go with it. Returns the expected wording, with the space that has stayed.
fn with_kept_spaces(pieces: [Piece]) -> List<Token> {
  var text = List<Token>()
  for index, piece in pieces {
    start = text.size
    text += piece.as_expected()
    if piece.is_excused() or piece.expected.is_empty() or piece.shown.is_empty() { continue }
    (first, last) = (piece.shown[0], piece.shown[piece.shown.size - 1])
    if pieces.get(index - 1) is some(place) and has_stayed(text[start], first, place, :end) {
      text[start] = first
    }

    if pieces.get(index + 1) is some(place)
        and has_stayed(text[text.size - 1], last, place, :start) {
      text[text.size - 1] = last
    }
  }

  text
}

type Edge = start | end

// Says whether a space beside a correction's place differs only because an amount has come or gone
// at that edge of it.
fn has_stayed(expected: Token, shown: Token, place: Piece, edge: Edge) -> Bool {
  if expected == shown or not expected.is_space() or not shown.is_space() { return false }
  growth = amount_count(place.shown) - amount_count(place.expected)
  if growth == 0 or not place.is_excused() { return false }
  (longer, kept) = if growth > 0 { (place.shown, expected) } else { (place.expected, shown) }
  inward = if edge is :start { copy longer } else { longer.reversed() }
  size =
    inward.find_where(token => not token.is_space() and not token.is_in_amount()) else inward.size
  amount_count(inward[..size]) > 0 and inward[..size].has(kept)
}

fn amount_count(text: [Token]) -> Int { tokens.prices(text).size + tokens.figures_in(text).size }

// A figure may become one of another kind with no change of wording, but not change places.
fn unrequested_hunks(expected: [Token], shown: [Token], edition: Edition) -> List<Hunk> {
  allowed = resizes.allowances_since(edition, expected)
  sees_kinds = (figures.has_kinds_of(expected, shown) or figures.has_kinds_of(shown, expected))
    and not edition.figure_lists().any(tracked => tracked.pieces.any(is_resized_on_request))
  found = hunks.between(expected, shown, sees_kinds, allowed)
  if sees_kinds or edition.figure_lists().any(has_changed) { return found }

  // The expected wording alone won't do, since it keeps a figure's kind from before a correction.
  if not [expected, approved_text(edition)].all(text => figures.have_passed(text, shown)) {
    return found
  }

  // Any kind that has come or gone was requested, and so is allowed to. What's left has moved.
  moved = hunks.between(expected, shown, sees_kinds: true, allowed: allowed)
    .filter(hunk => not found.any(other => other.touches(hunk)))
  (found + moved).sorted_by(hunk => hunk.new_start)
}

// A corrected figure may be spelled in any way, even if it's back at the value that was approved.
fn is_corrected_back(hunk: Hunk, expected: [Token], shown: [Token], edition: Edition) -> Bool {
  value = expected.get(hunk.old_start)?.figure?.printed() else return false
  changed = expected[hunk.old_start..hunk.old_end] + shown[hunk.new_start..hunk.new_end]
  changed.all(token => token.figure?.printed() == value)
    and edition
        .figure_parts(piece => piece.is_excused() and piece.reading() == :requested)
        .get(hunk.new_start)?.figure
        ?.printed()
      == value
}

fn is_resized_on_request(piece: Piece) -> Bool {
  piece.is_excused() and piece.shown.size != piece.expected.size
}

fn with_context(text: [Token], start: Int, end: Int) -> [Token] {
  left = text[..start].find_last_where(token => token.is_word()) else 0
  right = text[end..].find_where(token => token.is_word()).map(at => end + at + 1) else text.size
  text[left..right]
}

// Splits agreed words into quotes that proofs really had. There's more than one only if the words
// of a superseded correction never stood beside the ones that were agreed before it.
fn as_quotes(words: [Token], edition: Edition) -> List<Text> {
  whole = tokens.join(words)
  if was_said(whole, edition) { return [whole] }
  var quotes = List<Text>()
  for token in words {
    if edit quotes.last() is some(last) and was_said(last + token.text, edition) {
      last += token.text
    } else {
      quotes.push(token.text)
    }
  }

  quotes
}

fn was_said(quote: Str, edition: Edition) -> Bool {
  edition.versions.any(version => version.appearance is some(shown) and shown.text.contains(quote))
}
