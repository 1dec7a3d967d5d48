// Follows the places of corrections through the versions of a text.
//
// A text is kept in pieces. Each correction has a marked piece, or one for each of its amounts, and
// the unmarked pieces between them remember what they're expected to say. Every new version is cut
// along those expectations, and not along the version before it, so one garbled round doesn't make
// the marks lose their way.
import bytes { Bytes }
import ./alignment
import ./allowances { Allowance }
import ./edits { Edit, Shift, Span }
import ./layers { Layer }
import ./marks { Amounts, Mark, Site, Subject, Wording }
import ./patterns { pattern_allowing }
import ./pieces { Piece, places_among, unmarked }
import ./remains
import ./sizing
import ./splicing { spliced, without_mark }
import ./tokens { Comparison, Token }

part tracking/filing, tracking/following, tracking/superseding, upgrade/old_tracking

pub type TrackedText {
  pub readonly layer: Layer,
  pub readonly pieces: List<Piece>,

  // What each superseding mark's place was made of before, in case it's withdrawn. These aren't in
  // the marks themselves, since the file can only nest so deep.
  replaced: List<List<Piece>> = [],
}
  // Marks come and go, but only a new version changes what the pieces show.
  claim every method except [follow] {
    @pieces.flat_map(piece => piece.shown) == (old @pieces).flat_map(piece => piece.shown)
  }

pub TrackedText is Bytes {
  version = 2
  fn upgrade(take old: TrackedTextV1) -> TrackedText { old.upgraded() }
}

pub fn TrackedText.new(layer: Layer, text: [Token]) -> TrackedText {
  TrackedText { layer, pieces: [unmarked(text)] }
}

pub fn TrackedText.text(self) -> List<Token> { @pieces.flat_map(piece => piece.shown) }

// The first or the last approved text, with any corrections that have been superseded since.
pub fn TrackedText.agreed(self) -> List<Token> { @pieces.flat_map(piece => piece.expected) }

// The text as it would be if nothing had changed outside the corrections' places. No proof need
// ever have said this, so it's not for quoting.
pub fn TrackedText.expected(self) -> List<Token> { @pieces.flat_map(piece => piece.as_expected()) }

// Returns the range of `agreed` that stands for this range of `expected`. It takes in the whole of
// any correction's place that the range cuts into.
pub fn TrackedText.agreed_range(self, start: Int, end: Int) -> (Int, Int) {
  var from = start, to = end, at = 0
  for piece in @pieces {
    if not piece.is_excused() {
      at += piece.expected.size
      continue
    }

    after = at + piece.shown.size
    growth = piece.expected.size - piece.shown.size
    if at < start {
      from += if after <= start { growth } else { at - start }
    }

    if at < end {
      to += if after <= end { growth } else { growth + after - end }
    }

    at = after
  }

  (from, to)
}

// Returns a correction's pieces, in the text's order.
pub fn TrackedText.pieces_of(self, number: Int) -> List<Piece> { places_among(@pieces, number) }

pub fn TrackedText.spans(self) -> List<Span> {
  var spans = List<Span>(), start = 0
  for index, piece in @pieces {
    end = start + piece.shown.size
    if piece.mark is some(mark) { spans.push(Span { mark, piece: index, start, end }) }
    start = end
  }

  spans
}

// The active marks whose places show neither what was requested nor what was accepted.
pub fn TrackedText.open_spans(self) -> List<Span> {
  @spans().filter(span => {
    span.mark.duty is :active and @pieces[span.piece].reading() is not some(:requested | :accepted)
  })
}
