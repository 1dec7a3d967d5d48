// Finds the known parts of a text again after it has been edited.
//
// The text is cut where the parts' edit distances add up to the least. All parts are placed at
// once, so that two corrections side by side can't be mistaken for each other.
import ./allowances { Allowance, Direction }
import ./tokens { Comparison, Token }

// What an edit costs in each kind of part. An edit is about 1,000, and the small differences only
// settle ties: which of two neighbors gets a token that was added or lost between them.
pub table Role | insertion: Int | deletion: Int | substitution: Int {
  plain        | 1000           | 1000          | 1500
  greedy       | 990            | 990           | 1490  // Takes tokens that were added beside it.
  modest       | 1010           | 990           | 1490  // Leaves those to its neighbors.
}

// An amount that was deleted on request is lost almost for nothing. It would otherwise be cheaper
// to think that it had turned into a word that was added there. To gain one with its space still
// costs more than to find it in another figure's place.
const loss_saving = 980
const gain_saving = 750

// A part may have any of its readings. The first wins a tie.
pub data Pattern {
  readings: Readings,
  role: Role,
  comparison: Comparison,
  sees_figures: Bool = true,      // Otherwise it takes their numbers and units for words.
  allowed: List<Allowance> = [],  // From a reading to the text. Only their amounts count here.
}

pub type Readings = List<List<Token>> where it.size > 0

// The cheapest way to reach a position in the text, and where its last part began.
data Route { cost: Int, start: Size }

const unreachable = 1 << 60

// Returns the part of `text` for each pattern.
pub fn cut(text: [Token], patterns: [Pattern]) -> List<List<Token>> {
  require patterns.size > 0
  claim result.size == patterns.size
  claim result.flat_map(part => part) == text

  // A figure counts as one token, however it's spaced, unless a part has just some of one.
  if not text.any(token => token.continues_figure()) or patterns.any(splits_figures) {
    return cut_tokens(text, patterns)
  }

  fused =
    patterns.map(pattern => Pattern { ..pattern, readings: pattern.readings.map(tokens.fused) })
  words = tokens.fused(text)
  cut_like(text, cut_by_first_readings(words, fused) else cut_tokens(words, fused))
}

// If every part has its first reading, its figures may have changed on request, and it doesn't
// matter that other readings have liker ones.
fn cut_by_first_readings(text: [Token], patterns: [Pattern]) -> List<List<Token>>? {
  claim if result is some(parts) { parts.size == patterns.size }

  sizes: List<Size> = patterns.map(pattern => pattern.readings[0].size)
  if sizes.sum() != text.size { return none }
  parts = cut_in_place(text, sizes)
  fits = every at, pattern in patterns {
    pattern.comparison.equates_all(parts[at], pattern.readings[0])
  }

  if fits { parts } else { none }
}

fn splits_figures(pattern: Pattern) -> Bool {
  not pattern.sees_figures or pattern.readings.any(reading => {
    reading.first() is some(token) and token.continues_figure()
  })
}

// Cuts `text` into the same words as `parts`, in which its figures may be fused.
pub fn cut_like(text: [Token], parts: [List<Token>]) -> List<List<Token>> {
  claim result.size == parts.size
  claim result.flat_map(part => part) == text

  var sizes = List<Size>(), end = 0
  for part in parts {
    var bytes = part.sum(token => token.text.size)
    start = end
    while bytes > 0 {
      bytes -= text[end].text.size
      end += 1
    }

    sizes.push(end - start)
  }

  cut_in_place(text, sizes)
}

fn cut_tokens(text: [Token], patterns: [Pattern]) -> List<List<Token>> {
  require patterns.size > 0

  // The parts are the whole text, in order.
  claim result.size == patterns.size
  claim result.flat_map(part => part) == text

  starts = best_starts(text, patterns)
  var parts = List<List<Token>>(), end: Size = text.size
  for index in reverse 0..patterns.size {
    invariant end <= text.size and parts.flat_map(part => part) == text[end..]

    start = if index == 0 { 0 } else { starts[index][end] }
    parts.insert(0, text[start..end])
    end = start
  }

  parts
}

// Cuts `text` into parts of these sizes, for when it's known that nothing has moved.
pub fn cut_in_place(text: [Token], sizes: [Size]) -> List<List<Token>> {
  require sizes.sum() == text.size
  claim result.size == sizes.size
  claim result.flat_map(part => part) == text

  var parts = List<List<Token>>(), start = 0
  for index, size in sizes {
    invariant start == sizes[..index].sum() and start <= text.size
    invariant parts.flat_map(part => part) == text[..start]

    parts.push(text[start..start + size])
    start += size
  }

  parts
}

// For each pattern and each position where its part might end, returns where it would then start.
fn best_starts(text: [Token], patterns: [Pattern]) -> List<List<Size>> {
  var costs = List.filled_by(text.size + 1, end => if end == 0 { 0 } else { unreachable })
  var starts = List<List<Size>>()
  for pattern in patterns {
    var best = extend(costs, text, pattern, pattern.readings[0])
    for reading in pattern.readings[1..] {
      for end, route in extend(costs, text, pattern, reading) {
        if route.cost + 1 < best[end].cost { best[end] = Route { ..route, cost: route.cost + 1 } }
      }
    }

    costs = best.map(route => route.cost)
    starts.push(best.map(route => route.start))
  }

  starts
}

// Levenshtein's algorithm, started from the costs of the earlier parts in place of from zero.
fn extend(costs: [Int], text: [Token], pattern: Pattern, reading: [Token]) -> List<Route> {
  role = pattern.role
  insertions = List.filled_by(
    text.size,
    at => role.insertion - if is_allowed(text, at, pattern, :comes) { gain_saving } else { 0 },
  )
  var row = List.filled_by(costs.size, start => Route { cost: costs[start], start })
  for end in 1..row.size {
    row[end] = cheaper(row[end], row[end - 1].plus(insertions[end - 1]))
  }

  for at, token in reading {
    saved = if is_allowed(reading, at, pattern, :goes) { loss_saving } else { 0 }
    deletion = role.deletion - saved
    var diagonal = row[0]
    row[0] = row[0].plus(deletion)
    for end in 1..row.size {
      other = text[end - 1]
      paired = diagonal.plus(
        if pattern.comparison.equates(token, other) {
          unlikeness(token, other)
        } else if saved > 0 and token.is_in_amount() and other.is_in_amount() {
          role.substitution - saved  // A figure may take a deleted price's place, or the reverse.
        } else {
          role.substitution
        }
      )

      diagonal = row[end]
      row[end] =
        cheaper(paired, cheaper(row[end].plus(deletion), row[end - 1].plus(insertions[end - 1])))
    }
  }

  row
}

// Says whether a token is in an amount that may come or go, or is a space beside one.
fn is_allowed(text: [Token], at: Size, pattern: Pattern, direction: Direction) -> Bool {
  pattern.allowed.any(allowance => {
    if allowance.direction != direction { return false }
    reach = if text[at].is_space() { 1 } else { 0 }
    text[max(at - reach, 0)..min(at + reach + 1, text.size)].any(token => allowance.names(token))
  })
}

// Any figure may stand for any other, but where one has been added, the likest is the old one.
fn unlikeness(a: Token, b: Token) -> Int {
  ours = a.figure else return 0
  theirs = b.figure else return 0
  if ours.measure != theirs.measure { 300 } else if ours.value != theirs.value { 150 } else { 0 }
}

fn Route.plus(self, cost: Int) -> Route { Route { ..self, cost: @cost + cost } }

fn cheaper(a: Route, b: Route) -> Route {
  if b.cost < a.cost { b } else { a }
}
