// A change that's asked of one layer of a text, and whether it meets an earlier one's place.
import ./marks { Mark }
import ./pieces { Piece }
import ./tokens { Comparison, Token }

// Asks for the tokens in start..end to become `wanted`.
pub data Edit {
  start: Size,
  end: Size,
  wanted: List<Token>,
  comparison: Comparison,
  other_errors: List<List<Token>> = [],
  may_reorder: Bool = false,  // It's about amounts, and the words among them change too.

  // The corrections before and after it in the reviewer's edition. They give the order where this
  // edition lacks the amounts, and so has their places at one point.
  follows: List<Int> = [],
  precedes: List<Int> = [],

  // These are set when it's widened over other marks.
  replaced: List<Piece> = [],
  holds_change: Bool = false,
}

// Where a mark is: which of the pieces has it, and which of the tokens that one shows.
pub data Span { mark: Mark, piece: Size, start: Size, end: Size }

// A mark, and the tokens that are to be its new place.
pub data Shift { mark: Mark, start: Size, end: Size }

pub fn Shift.as_edit(self) -> Edit {
  Edit { start: @start, end: @end, wanted: @mark.wanted, comparison: @mark.comparison }
}

pub fn Span.overlaps(self, change: Edit) -> Bool { change.overlaps(@mark.number, @start, @end) }

pub fn Span.overlaps_any(self, changes: [Edit]) -> Bool { changes.any(change => @overlaps(change)) }

// Two insertions at one point overlap too, if nothing says which comes first.
pub fn Edit.overlaps(self, number: Int, start: Int, end: Int) -> Bool {
  is_ordered = @follows.has(number) or @precedes.has(number)
  (start < @end and @start < end) or (start == @start and end == @end and not is_ordered)
}

pub fn Edit.unordered(self, numbers: Set<Int>) -> Edit {
  Edit {
    ..self,
    follows: @follows.filter(number => not numbers.has(number)),
    precedes: @precedes.filter(number => not numbers.has(number)),
  }
}
