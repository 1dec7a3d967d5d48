// Finds the stretches in which a text's wording isn't as expected.
import diff
import ./allowances { Allowance }
import ./figures { Measure }
import ./tokens { Token }

// A stretch that differs, as a range in each of the two texts.
pub data Hunk { old_start: Int, old_end: Int, new_start: Int, new_end: Int }

pub fn Hunk.touches(self, other: Hunk) -> Bool {
  (@old_start <= other.old_end and other.old_start <= @old_end)
    or (@new_start <= other.new_end and other.new_start <= @new_end)
}

// A position in each of the two texts.
data Point { old_at: Int, new_at: Int }

// Leaves out the hunks in which amounts only come and go as they're allowed to.
//
// A hunk can't be judged by itself, since any amount matches any other in a diff, which may so find
// the wrong one to be new, or half of it. So the texts are walked side by side, past the amounts
// that may come or go, and a hunk is left out if that leads back to the diff's path beyond it.
pub fn between(
  before: [Token],
  after: [Token],
  sees_kinds: Bool,
  allowed: [Allowance],
) -> List<Hunk> {
  (found, path) = compare(before, after, sees_kinds)
  if allowed.is_empty() or found.is_empty() { return found }
  walk = Walk { before, after, sees_kinds, allowed, path: Set.of(path) }
  var route = walk.furthest(walk.start())
  var kept = List<Hunk>()
  for hunk in found {
    if hunk.old_end <= route.at.old_at and hunk.new_end <= route.at.new_at { continue }
    kept.push(hunk)
    route =
      walk.furthest(Route { ..route, at: Point { old_at: hunk.old_end, new_at: hunk.new_end } })
  }

  kept
}

// Says whether the texts have the same wording, but for amounts that are allowed to come and go.
pub fn are_alike(before: [Token], after: [Token], allowed: [Allowance]) -> Bool {
  end = Point { old_at: before.size, new_at: after.size }
  walk = Walk { before, after, sees_kinds: true, allowed, path: Set.of([end]) }
  walk.furthest(walk.start()).at == end
}

// Returns all hunks, and the point after each of the diff's steps. Differences with no whole word
// between them make one hunk.
fn compare(before: [Token], after: [Token], sees_kinds: Bool) -> (List<Hunk>, List<Point>) {
  var found = List<Hunk>(), old_at = 0, new_at = 0, is_joined = false, is_other_figure = false
  var path = List<Point>()
  for step in diff.items(keys(before, sees_kinds), keys(after, sees_kinds)) {
    old_end = if step is :added(_) { old_at } else { old_at + 1 }
    new_end = if step is :removed(_) { new_at } else { new_at + 1 }
    token = if step is :added(_) { after[new_at] } else { before[old_at] }
    if step is :same(_, _) { is_other_figure = token.figure != after[new_at].figure }
    if step is :same(_, _) and not tokens.is_respelled(token, after[new_at]) {
      if token.is_word() { is_joined = false }
    } else if is_other_figure and token.figure?.part == :space {
      // Another figure may be spaced in another way.
    } else if is_joined {
      found[found.size - 1] = Hunk { ..found[found.size - 1], old_end, new_end }
    } else {
      found.push(Hunk { old_start: old_at, old_end, new_start: new_at, new_end })
      is_joined = true
    }

    old_at = old_end
    new_at = new_end
    path.push(Point { old_at, new_at })
  }

  (found, path)
}

fn keys(text: [Token], sees_kinds: Bool) -> List<(Text?, Measure?)> {
  text.map(
    token => (tokens.wording_key(token), if sees_kinds { token.figure?.measure } else { none })
  )
}

data Walk {
  before: [Token],
  after: [Token],
  sees_kinds: Bool,
  allowed: [Allowance],
  path: Set<Point>,
}

// How far a walk has come, and what's left of each allowance.
data Route { at: Point, counts: List<Int> }

fn Walk.start(self) -> Route {
  counts = @allowed.map(allowance => allowance.limit else Int.max_value())
  Route { at: Point { old_at: 0, new_at: 0 }, counts }
}

// Returns the last point on the diff's path that can be reached, by leaving out the fewest amounts.
fn Walk.furthest(self, start: Route) -> Route {
  var best = copy start, waiting = Deque.of([start]), seen = Set<Point>()
  while waiting.pop_front() is some(Route { at: first, counts }) {
    var at = first
    while seen.add(at) {
      if @path.has(at) and at.distance() > best.at.distance() { best = Route { at, counts } }
      for route in @skips(at, counts) { waiting.push_back(route) }
      at = @past_match(at) else break
    }
  }

  best
}

fn Point.distance(self) -> Int { @old_at + @new_at }

// Steps over a token or a whole figure, if it's the same wording in both texts.
fn Walk.past_match(self, at: Point) -> Point? {
  was = try @before.get(at.old_at)
  now = try @after.get(at.new_at)
  if was.figure is some(ours) and now.figure is some(theirs) and ours.part == theirs.part {
    if @sees_kinds and ours.measure != theirs.measure { return none }
    next = Point { old_at: unit_end(@before, at.old_at), new_at: unit_end(@after, at.new_at) }
    is_respelled =
      ours == theirs and @before[at.old_at..next.old_at] != @after[at.new_at..next.new_at]
    return if is_respelled { none } else { next }
  }

  is_repriced = was.price is not none and now.price is not none and was.price != now.price
  if was.text == now.text or is_repriced {
    Point { old_at: at.old_at + 1, new_at: at.new_at + 1 }
  } else {
    none
  }
}

// Returns where a token ends, or the figure that it's in.
fn unit_end(text: [Token], start: Int) -> Int {
  var end = start + 1
  while text.get(end) is some(token) and token.continues_figure() { end += 1 }
  end
}

// The ways to step over an amount that comes or goes here, and that leave the latest text tidy.
fn Walk.skips(self, at: Point, counts: [Int]) -> List<Route> {
  var routes = List<Route>()
  if not is_tidy(@after, at.new_at) { return routes }
  for index, allowance in @allowed {
    if counts[index] == 0 { continue }
    points = match allowance.direction {
      :comes => ends(@after, at.new_at, allowance)
        .filter(end => is_tidy(@after, end))
        .map(new_at => Point { ..at, new_at })
      :goes => ends(@before, at.old_at, allowance).map(old_at => Point { ..at, old_at })
    }

    for point in points {
      var route = Route { at: point, counts }
      route.counts[index] -= 1
      routes.push(route)
    }
  }

  routes
}

// Where an allowed amount that begins here may end. It may have one space, before it or after it.
fn ends(text: [Token], start: Int, allowance: Allowance) -> List<Int> {
  if is_space_at(text, start) and allowance.admits(text, start + 1) {
    return [unit_end(text, start + 1)]
  }

  if not allowance.admits(text, start) { return [] }
  end = unit_end(text, start)
  if is_space_at(text, end) { [end, end + 1] } else { [end] }
}

fn is_space_at(text: [Token], at: Int) -> Bool { text.get(at) is some(token) and token.is_space() }

// Says whether the tokens that meet here are neither a doubled space nor words run together. A
// count needs no space after it, as in "6x1,5 l".
fn is_tidy(text: [Token], at: Int) -> Bool {
  left = text.get(at - 1) else return true
  right = text.get(at) else return true
  if left.is_space() { return not right.is_space() }
  needs_space = if left.figure is some(figure) {
    figure.measure is not :count
  } else {
    left.is_word()
  }

  not (needs_space and right.is_word())
}
