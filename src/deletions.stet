// Shares out the spaces among words that are deleted side by side.
//
// Each deleted word takes a space with it, and two neighbors may have taken the one between them.
// All of the deletions in that run of words then take theirs from the same side.
import ./edits { Edit, Shift }
import ./marks { Mark }
import ./tokens { Token }
import ./tracking { TrackedText }

// The new deletion, and the earlier ones at their new places.
pub data Sharing { change: Edit, moved: List<Shift> }

// Where a deletion's words are, without their space. The new one has no mark.
data Words { start: Size, end: Size, mark: Mark? }

// If the run is a whole phrase, it has a space too few, and its last words go without.
type Side = after | before | between

// Returns none unless `change` deletes words, and has the same space as an open deletion.
pub fn share_spaces(change: Edit, tracked: TrackedText) -> Sharing? {
  text = tracked.text()
  if not deletes_words(text[change.start..change.end], change.wanted) { return none }
  open = tracked.open_spans().filter(span => deletes_words(span.mark.original, span.mark.wanted))
  run = run_around(
    words_in(text, change.start, change.end, none),
    open.map(span => words_in(text, span.start, span.end, span.mark)),
    text,
  )

  if not open.any(span => span.overlaps(change) and has_mark(run, span.mark)) { return none }
  others = tracked.spans().filter(span => not has_mark(run, span.mark))
  Side.all.filter_map(side => arranged(run, side, change, text)).first_where(sharing => {
    sharing.moved.all(shift => not others.any(other => other.overlaps(shift.as_edit())))
  })
}

// There's a second space if the place was widened over an earlier correction, and that one stays.
fn deletes_words(original: [Token], wanted: [Token]) -> Bool {
  words = tokens.trim(original)
  tokens.trim(wanted).is_empty()
    and not words.is_empty()
    and original.size == words.size + wanted.size + 1
}

fn words_in(text: [Token], start: Size, end: Size, mark: Mark?) -> Words {
  first = start + (text[start..end].find_where(token => not token.is_space()) else 0)
  Words { start: first, end: first + tokens.trim(text[start..end]).size, mark }
}

fn has_mark(run: [Words], mark: Mark) -> Bool { run.any(words => words.mark == mark) }

// Returns the deletions that follow each other with one space between them, in the text's order.
fn run_around(new: Words, open: [Words], text: [Token]) -> List<Words> {
  var run: List<Words> = [new]
  for words in reverse open {
    if words.is_next_to(run[0], text) { run.insert(0, words) }
  }

  for words in open {
    if run[run.size - 1].is_next_to(words, text) { run.push(words) }
  }

  run
}

fn Words.is_next_to(self, next: Words, text: [Token]) -> Bool {
  @start < @end and next.start < next.end and @end + 1 == next.start and text[@end].is_space()
}

// Returns none if the run has no space on that side.
fn arranged(run: [Words], side: Side, change: Edit, text: [Token]) -> Sharing? {
  var sharing = Sharing { change, moved: [] }
  for at, words in run {
    is_bare = side is :between and at == run.size - 1
    before =
      try text.slice(if side is :before { words.start - 1 } else { words.start }, words.start)
    after =
      try text.slice(words.end, if side is :before or is_bare { words.end } else { words.end + 1 })
    if not (before + after).all(token => token.is_space()) { return none }
    (start, end) = (words.start - before.size, words.end + after.size)
    match words.mark {
      some(mark) => sharing.moved.push(Shift { mark: respaced(mark, before, after), start, end })
      none => sharing.change = Edit { ..change, start, end, wanted: [] }
    }
  }

  sharing
}

fn respaced(take mark: Mark, before: [Token], after: [Token]) -> Mark {
  mark.wanted = []
  mark.original = before + tokens.trim(mark.original) + after
  mark.other_errors = mark.other_errors.map(words => before + tokens.trim(words) + after)
  if edit mark.wording() is some(wording) {
    wording.accepted = wording.accepted.map(words => before + tokens.trim(words) + after)
  }

  mark
}
