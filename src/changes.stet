// Finds the changes that nobody requested.
import diff
import ./editions { Edition }
import ./tokens { Token }

pub type Change =
  | added
  | removed
  | wording(from: Text, to: Text)             // With a word on each side, to show the place.
  | prices(from: List<Text>, to: List<Text>)  // All of the box's prices.

// Compares the box with its first or its last approved text, leaving out the corrections' places.
pub fn unrequested(edition: Edition) -> List<Change> {
  if edition.appearance is none {
    return if edition.page is none or edition.approval is :given { [] } else { [:removed] }
  }

  var changes: List<Change> = if edition.is_new { [:added] } else { [] }
  expected = edition.prices.expected()
  shown = edition.prices.text()
  if expected != shown {
    changes.push(
      :prices(from: expected.map(price => price.text), to: shown.map(price => price.text))
    )
  }

  changes + wording_changes(edition.wording.expected(), edition.wording.text())
}

// A stretch that differs, as a range in each of the two texts.
data Hunk { old_start: Int, old_end: Int, new_start: Int, new_end: Int }

fn wording_changes(before: [Token], after: [Token]) -> List<Change> {
  hunks(before, after).filter_map(hunk => {
    removed = tokens.join(before[hunk.old_start..hunk.old_end])
    added = tokens.join(after[hunk.new_start..hunk.new_end])

    // A number that only became a price, or stopped being one, is the same wording.
    if removed == added { return none }
    left = after[..hunk.new_start].find_last_where(token => token.is_word()) else 0
    right = after[hunk.new_end..]
        .find_where(token => token.is_word())
        .map(at => hunk.new_end + at + 1)
      else after.size
    prefix = tokens.join(after[left..hunk.new_start])
    suffix = tokens.join(after[hunk.new_end..right])
    Change.wording(from: prefix + removed + suffix, to: prefix + added + suffix)
  })
}

// Differences with no whole word between them make one hunk.
fn hunks(before: [Token], after: [Token]) -> List<Hunk> {
  var found = List<Hunk>(), old_at = 0, new_at = 0, is_joined = false
  for step in diff.items(before.map(diff_key), after.map(diff_key)) {
    old_end = if step is :added(_) { old_at } else { old_at + 1 }
    new_end = if step is :removed(_) { new_at } else { new_at + 1 }
    if step is :same(_, _) and not tokens.is_respelled(before[old_at], after[new_at]) {
      if after[new_at].is_word() { is_joined = false }
    } else if is_joined {
      found[found.size - 1] = Hunk { ..found[found.size - 1], old_end, new_end }
    } else {
      found.push(Hunk { old_start: old_at, old_end, new_start: new_at, new_end })
      is_joined = true
    }

    old_at = old_end
    new_at = new_end
  }

  found
}

// All prices have the same key, since a change of amount is found in the list of prices.
fn diff_key(token: Token) -> Text? {
  if token.price is none { token.text } else { none }
}
