// The texts that an edition's latest wording is compared with, to find unrequested changes.
import ./allowances { Allowance }
import ./editions { Edition }
import ./hunks
import ./pieces { Piece }
import ./resizes
import ./tokens { Token }
import ./tracking { TrackedText }

// A text, and the amounts that may have come or gone on request since.
pub data Baseline { text: List<Token>, allowed: List<Allowance> }

fn Baseline.new(take text: List<Token>, edition: Edition) -> Baseline {
  allowed = resizes.allowances_since(edition, text)
  Baseline { text, allowed }
}

// Says whether the latest wording is this one, but for those amounts.
pub fn Baseline.explains(self, edition: Edition) -> Bool {
  hunks.are_alike(@text, edition.wording().text(), @allowed)
}

// The first or the last approved text, as a proof really had it. It's needed where an edition's own
// rows add and delete amounts side by side, since the spaces that they expect between them may be
// in no proof. So there's none unless amounts come or go.
pub fn approved(edition: Edition) -> Baseline? {
  if not resizes.has_any(edition) or may_have_relapsed(edition.wording()) { return none }
  baseline = Baseline(edition.approved_text(), edition)
  if baseline.allowed.is_empty() { none } else { baseline }
}

// The approved text still has the mistakes that were corrected since, so it can't vouch for words.
fn may_have_relapsed(wording: TrackedText) -> Bool {
  words_in(wording.text()) != words_in(wording.expected()) or wording.has_changed_lookout()
}

fn words_in(text: [Token]) -> List<Text> {
  tokens.texts_in(text.filter(token => not token.is_space() and not token.is_in_amount()))
}

// The agreed text, with whatever the corrections' places show, since their own lines report that.
pub fn corrected(edition: Edition) -> Baseline {
  // A number and its unit may be expected by different pieces.
  Baseline(tokens.with_figures(with_kept_spaces(edition.wording().pieces)), edition)
}

// An edition's own row takes the space on one side of an amount, but the one on the other side may
// as well come or go with it. Returns the expected wording, with the space that has stayed.
fn with_kept_spaces(pieces: [Piece]) -> List<Token> {
  var text = List<Token>()
  for index, piece in pieces {
    start = text.size
    text += piece.as_expected()
    if piece.is_excused() or piece.expected.is_empty() or piece.shown.is_empty() { continue }
    (first, last) = (piece.shown[0], piece.shown[piece.shown.size - 1])
    if pieces.get(index - 1) is some(place) and has_stayed(text[start], first, place, :end) {
      text[start] = first
    }

    if pieces.get(index + 1) is some(place)
        and has_stayed(text[text.size - 1], last, place, :start) {
      text[text.size - 1] = last
    }
  }

  text
}

type Edge = start | end

// Says whether a space beside a correction's place differs only because an amount has come or gone
// at that edge of it.
fn has_stayed(expected: Token, shown: Token, place: Piece, edge: Edge) -> Bool {
  if expected == shown or not expected.is_space() or not shown.is_space() { return false }
  growth = amount_count(place.shown) - amount_count(place.expected)
  if growth == 0 or not place.is_excused() { return false }
  (longer, kept) = if growth > 0 { (place.shown, expected) } else { (place.expected, shown) }
  inward = if edge is :start { copy longer } else { longer.reversed() }
  size =
    inward.find_where(token => not token.is_space() and not token.is_in_amount()) else inward.size
  amount_count(inward[..size]) > 0 and inward[..size].has(kept)
}

fn amount_count(text: [Token]) -> Int { tokens.prices(text).size + tokens.figures_in(text).size }
