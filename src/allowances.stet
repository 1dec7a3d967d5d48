// An allowance lets amounts come into an edition's wording, or go from it, as corrections ask.
// resizes.stet works these out, and whatever compares two texts of the wording honors them.
import ./tokens { Token }

// An amount that comes is only in the second of the two texts, and one that goes only in the first.
pub type Direction = comes | goes

pub data Allowance {
  direction: Direction,
  amounts: List<Text>,           // They're spelled in the standard way.
  limit: Int? = none,            // How many of them, unless it's any number.
  positions: Set<Size>? = none,  // Where they have to begin, unless it's anywhere.
}

pub const nothing = Allowance { direction: :goes, amounts: [] }

pub fn Allowance.is_empty(self) -> Bool { @amounts.is_empty() }

// Says whether a token is in one of its amounts, wherever that stands.
pub fn Allowance.names(self, token: Token) -> Bool {
  token.amount() is some(amount) and @amounts.has(amount)
}

// Says whether one of its amounts begins here, and may.
pub fn Allowance.admits(self, text: [Token], at: Int) -> Bool {
  @positions?.has(at) != false
    and text.get(at) is some(token)
    and not token.continues_figure()
    and @names(token)
}

pub fn Allowance.without(self, is_left_out: fn(Str) -> Bool) -> Allowance {
  Allowance { ..self, amounts: @amounts.filter(amount => not is_left_out(amount)) }
}

// Lets the same amounts come back, anywhere.
pub fn Allowance.returning(self) -> Allowance { Allowance { direction: :comes, amounts: @amounts } }
