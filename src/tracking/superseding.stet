// Keeps a correction's errors watched when another takes its place, and when that one is withdrawn.
part of tracking

// Widens an edit over the marks that it overlaps, so that it can take over the watch for their
// errors.
pub fn TrackedText.widen(self, change: Edit) -> Edit {
  text = @text()
  covered = @spans().filter(span => span.overlaps(change))
  start = min(change.start, covered.first()?.start else change.start)
  end = max(change.end, covered.last()?.end else change.end)
  before = text[start..change.start]
  after = text[change.end..end]
  var other_errors = change.other_errors.map(error => before + error + after)
  var replaced = List<Piece>(), done = start
  for span in covered {
    replaced.push(unmarked(text[done..span.start]))
    replaced.push(Piece { ..unmarked(text[span.start..span.end]), mark: span.mark })
    done = span.end
    for error in span.mark.other_errors + [span.mark.original] {
      other_errors.push(text[start..span.start] + error + text[span.end..end])
    }
  }

  if not covered.is_empty() { replaced.push(unmarked(text[done..end])) }
  wanted = before + change.wanted + after
  Edit {
    ..change,
    start,
    end,
    wanted,
    other_errors,
    replaced,
    holds_change: @has_change_beside(change),
  }
}

// Says whether an edit leaves out some of a place that it overlaps, where that isn't as agreed.
fn TrackedText.has_change_beside(self, change: Edit) -> Bool {
  comparison = if @layer is :wording { Comparison.spelling } else { Comparison.exact }
  for span in @spans() {
    if not span.overlaps(change) or (span.mark.duty is :active and not span.mark.holds_change) {
      continue
    }

    Piece { shown, expected, .. } = @pieces[span.piece]
    before = shown.first_items(max(change.start - span.start, 0))
    after = shown.last_items(max(span.end - change.end, 0))
    if not comparison.equates_all(before, expected.first_items(before.size))
        or not comparison.equates_all(after, expected.last_items(after.size)) {
      return true
    }
  }

  false
}

// Has the correction `heir` watch those of an earlier one's places that its own edits leave alone.
pub fn TrackedText.hand_over(edit self, number: Int, heir: Int, changes: [Edit]) {
  var start = 0
  for edit piece in @pieces {
    end = start + piece.shown.size
    if piece.belongs_to(number) and not changes.any(change => change.overlaps(heir, start, end)) {
      @replaced.push([unmarked([]), piece, unmarked([])])
      piece.pass_to(heir, earlier: @replaced.size - 1)
    }

    start = end
  }
}

// Removes a correction's marks. What its places show is agreed, as far as it had asked for that.
pub fn TrackedText.supersede(edit self, number: Int) {
  while @pieces.find_where(piece => piece.belongs_to(number)) is some(at) {
    @pieces = without_mark(@pieces, at, is_done: @pieces[at].active_mark()?.holds_change == false)
  }
}

// Gives a correction's places back to the marks that it superseded, as lookouts. Whatever was
// changed there now counts as not requested.
pub fn TrackedText.withdraw(edit self, number: Int) {
  while @pieces.find_where(piece => piece.belongs_to(number)) is some(at) {
    piece = @pieces[at]
    if piece.mark?.earlier is some(index) {
      parts = @replaced[index].map(part => part.resumed())
      shown = splicing.cut_along(piece.shown, parts, @layer)
      @pieces = spliced(@pieces, at, splicing.divided(piece, parts, shown, @layer))
    } else {
      @pieces = without_mark(@pieces, at, is_done: false)
    }
  }

  @narrow_lookouts()
}

// The corrections for which a lookout shows an error.
pub fn TrackedText.relapses(self) -> List<Int> {
  @pieces
    .filter(piece => piece.is_lookout() and piece.counts())
    .filter_map(piece => piece.mark?.number)
}

pub fn TrackedText.activate(edit self, numbers: [Int]) {
  for edit piece in @pieces {
    if edit piece.mark is some(mark) and numbers.has(mark.number) and mark.duty is :resumed {
      mark.duty = :active
    }
  }
}

// Says whether a lookout shows something that it doesn't know, such as part of an error.
pub fn TrackedText.has_changed_lookout(self) -> Bool {
  @pieces.any(piece => piece.is_lookout() and piece.reading() == :different)
}

// Says whether a superseded correction has deleted amounts, in this version or a later one.
pub fn TrackedText.has_deleted_since(self, version: Size) -> Bool {
  @replaced.any(pieces => pieces.any(piece => {
    piece.mark is some(mark)
      and mark.wanted.size < mark.original.size
      and mark.amounts()?.site is some(site)
      and site.version >= version
  }))
}
