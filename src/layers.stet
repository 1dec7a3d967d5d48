// A box's wording and its amounts are tracked apart, since only the amounts are the same in all
// languages, and either may be corrected without disturbing the other.
import ./figures { Measure }
import ./tokens { Comparison, Token }

// An amount is a price or a figure. The prices make one list of amounts, and each kind of figure
// makes another.
pub type Layer = wording | prices | figures(Measure)

// An edition keeps its wording first, then its prices, and then its figures.
pub const first_amounts = 1
pub const first_figures = 2

pub fn Layer.index(self) -> Size {
  match self {
    :wording => 0
    :prices => first_amounts
    :figures(measure) => first_figures + Int(measure)
  }
}

pub fn Layer.comparison(self) -> Comparison {
  if self is :wording { :loose } else { :exact }
}

// Returns what this layer follows of a text.
pub fn Layer.of(self, text: [Token]) -> List<Token> {
  match self {
    :wording => copy text
    :prices => tokens.prices(text)
    :figures(_) => tokens.figures_in(text).filter(figure => @has_amount(figure))
  }
}

// Says whether one of this layer's amounts begins at a token.
pub fn Layer.has_amount(self, token: Token) -> Bool {
  match self {
    :wording => false
    :prices => token.price is not none
    :figures(measure) => token.figure?.measure == measure and token.figure?.part == :number
  }
}

// Where each of its amounts begins in a text.
pub fn Layer.positions_in(self, text: [Token]) -> List<Size> {
  var positions = List<Size>()
  for at, token in text {
    if @has_amount(token) { positions.push(at) }
  }

  positions
}

// Returns the stretch of a text that holds its amounts start..end, counting only those.
pub fn Layer.among(self, text: [Token], start: Size, end: Size) -> [Token] {
  positions = @positions_in(text)
  if start == end { text[..0] } else { text[positions[start]..positions[end - 1] + 1] }
}
