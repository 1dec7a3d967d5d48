// What a correction asks of one place in a text, and what it remembers of that place.
import ./tokens { Comparison, Token }

pub data Mark {
  number: Int,  // The correction that it belongs to.
  wanted: List<Token>,
  original: List<Token>,
  other_errors: List<List<Token>>,  // Readings that were corrected elsewhere, or earlier.
  comparison: Comparison,
  was_applied: Bool = false,  // In any earlier round.
  duty: Duty = :active,
  earlier: Size? = none,  // The pieces whose place it took, as an index of its text's `replaced`.
  holds_change: Bool,     // It was widened over a change that nobody has agreed to.
  subject: Subject,
}

// What only a mark in the wording has, or only one in a list of amounts.
pub type Subject = wording(Wording) | amounts(Amounts)

pub data Wording {
  accepted: List<Token>? = none,   // Another solution, which a reviewer has agreed to.
  in_full: List<Token>? = none,    // What it wanted before other rows deleted amounts from that.
  predates_figures: Bool = false,  // Only an old leaflet's does, and so takes them for words.
}

pub data Amounts {
  site: Site? = none,
  is_stray: Bool = false,  // The words around them say that they're other ones.
  began_as_agreed: Bool,   // The whole list was, when they were requested.
}

// Where a mark's amounts were last known to be: in which of the edition's versions, and at which
// positions among its amounts.
pub data Site { version: Size, start: Size, end: Size }

// A mark that isn't active is a lookout. It asks for nothing and only watches for errors, so its
// place is otherwise like unmarked text.
pub type Duty =
  | active
  | resumed    // The correction that superseded it was withdrawn. An error makes it active again.
  | inherited  // Its correction only took over the watch there.

pub fn Mark.wording(self) -> edit Wording? {
  if edit @subject is :wording(wording) { wording } else { none }
}

pub fn Mark.amounts(self) -> edit Amounts? {
  if edit @subject is :amounts(amounts) { amounts } else { none }
}

pub fn Mark.is_stray(self) -> Bool { @subject is :amounts(amounts) and amounts.is_stray }

pub fn Mark.predates_figures(self) -> Bool { @wording()?.predates_figures == true }

// All that its place is known to say, beginning with what's wanted.
pub fn Mark.readings(self) -> List<List<Token>> {
  var readings: List<List<Token>> = [@wanted, @original]
  if @wording()?.accepted is some(accepted) { readings.push(accepted) }
  if @wording()?.in_full is some(words) { readings.push(words) }
  if @without_space() is some(words) { readings.push(words) }
  readings + @other_errors
}

// Words that are to be deleted are still there if their space has gone with the word after them.
pub fn Mark.without_space(self) -> List<Token>? {
  size = @original.size
  has_space = @wanted.is_empty() and size > 1 and @original[size - 1].is_space()
  if has_space { copy @original[..size - 1] } else { none }
}

pub fn Mark.is_resized(self) -> Bool { @wanted.size != @original.size }

// Says whether it replaces amounts that this edition didn't have when it was requested.
pub fn Mark.is_lacked(self) -> Bool {
  @original.is_empty() and @other_errors.any(error => error.size == @wanted.size)
}
