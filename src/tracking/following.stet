// Moves a tracked text on to its next version, and notes what has been agreed of it.
part of tracking

// Moves on to the next version of the text. Wording may have lost the amounts in `deleted`, which
// other corrections answer for.
pub fn TrackedText.follow(edit self, text: [Token], deleted: Allowance = allowances.nothing) {
  claim @pieces.flat_map(piece => piece.shown) == text

  if text == @text() { return }
  others = @without_own_deletions(deleted)
  known_sizes = if @layer is :wording { none } else { sizing.sizes_in(@pieces, text) }
  parts = match known_sizes {
    some(sizes) => alignment.cut_in_place(text, sizes)
    none => alignment.cut(text, @pieces.map(piece => pattern_allowing(piece, @layer, others)))
  }

  marks = List.filled_by(parts.size, at => remains.mark_for(@pieces, parts, at, deleted))
  for index, edit piece in @pieces {
    was_applied = piece.reading() is some(:requested | :accepted)
    piece.mark = marks[index]
    if was_applied and edit piece.mark is some(mark) { mark.was_applied = true }
    piece.shown = parts[index]
  }

  proof flat_map_same(@pieces, piece => piece.shown, parts, part => part)
  @narrow_lookouts()
}

// Leaves out the amounts that its own marks delete, since those say where each one goes from.
fn TrackedText.without_own_deletions(self, deleted: Allowance) -> Allowance {
  deleted.without(amount => @pieces.any(piece => {
    mark = piece.mark else return false
    wanted = mark.wording()?.in_full else mark.wanted
    mark.original.count(token => token.amount() == amount)
      > wanted.count(token => token.amount() == amount)
  }))
}

// Words that were added beside a lookout can be approved, so they mustn't hide an error from it.
fn TrackedText.narrow_lookouts(edit self) {
  for at in 0..@pieces.size {
    piece = @pieces[at]
    if not piece.is_lookout() or piece.reading() != :different { continue }
    if splicing.narrowed(piece, @layer) is some(parts) { @pieces = spliced(@pieces, at, parts) }
  }
}

// Notes where the marks are in this version, unless they may not have been found rightly, or their
// amounts have yet to arrive.
pub fn TrackedText.note_sites(edit self, version: Size) {
  var start = 0
  for edit piece in @pieces {
    end = start + piece.shown.size
    is_found = piece.is_lookout()
      or (piece.reading() is not some(:different) and piece.mark?.is_stray() == false)
    if edit piece.mark is some(mark) and is_found {
      is_awaited = start == end and mark.is_lacked()
      edit amounts = mark.amounts() else panic("only amounts have a site")
      amounts.site = if is_awaited { none } else { Site { version, start, end } }
    }

    start = end
  }
}

// There's an answer for each piece.
pub fn TrackedText.set_strays(edit self, strays: [Bool]) {
  for index, edit piece in @pieces {
    edit mark = piece.mark else continue
    edit amounts = mark.amounts() else panic("only amounts can stray")
    amounts.is_stray = strays[index]
  }
}

// Takes the text as it stands to be what's expected from now on.
pub fn TrackedText.settle(edit self) {
  for edit piece in @pieces {
    piece.expected = piece.as_read()
    if edit piece.mark is some(mark) { mark.holds_change = false }
  }
}

// Agrees to what a correction's place shows now.
pub fn TrackedText.accept(edit self, number: Int) {
  for edit piece in @pieces {
    if not piece.belongs_to(number) { continue }
    words = piece.as_read()
    if edit piece.mark is some(mark) {
      edit wording = mark.wording() else panic("only wording is accepted")
      wording.accepted = words
      mark.holds_change = false
    }
  }
}
