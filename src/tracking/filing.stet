// Gives a correction its marks, and moves them if a later row says where they belong.
part of tracking

pub fn TrackedText.add_mark(
  edit self,
  number: Int,
  change: Edit,
  deleted: Allowance = allowances.nothing,
) {
  original = copy @text()[change.start..change.end]
  other_errors = change.other_errors.filter(error => error != original)
  subject = if @layer is :wording {
    Subject.wording(Wording {})
  } else {
    Subject.amounts(Amounts { began_as_agreed: @text() == @agreed() })
  }

  var mark = Mark {
    number,
    wanted: change.wanted,
    original,
    other_errors,
    comparison: change.comparison,
    holds_change: change.holds_change,
    subject,
  }

  if not change.replaced.is_empty() {
    mark.earlier = @replaced.size
    @replaced.push(change.replaced)
  }

  @put_mark(mark, change, deleted)
}

fn TrackedText.put_mark(
  edit self,
  mark: Mark,
  change: Edit,
  deleted: Allowance = allowances.nothing,
) {
  require not @spans().any(span => span.overlaps(change))

  var offset = 0
  for index in 0..@pieces.size {
    piece = @pieces[index]
    end = offset + piece.shown.size
    is_too_early = change.start == end
      and @pieces.get(index + 1) is some(next)
      and next.shown.is_empty()
      and change.follows.any(earlier => next.belongs_to(earlier))
    if piece.mark is none and offset <= change.start and change.end <= end and not is_too_early {
      within = Edit { ..change, start: change.start - offset, end: change.end - offset }
      @pieces = @pieces[..index]
        + splicing.split(piece, mark, within, @layer, deleted)
        + @pieces[index + 1..]
      return
    }

    offset = end
  }

  panic("an edit that overlaps no mark lies within an unmarked piece")
}

// Gives corrections of wording new places.
pub fn TrackedText.shift_marks(edit self, shifts: [Shift]) {
  while @pieces.find_where(piece => shifts.any(shift => piece.belongs_to(shift.mark.number)))
      is some(at) {
    @pieces = without_mark(@pieces, at, is_done: false)
  }

  for shift in shifts { @put_mark(shift.mark, shift.as_edit()) }
}

// Moves a correction's marks to the places of `parts`.
pub fn TrackedText.move_marks(edit self, number: Int, parts: [Edit]) {
  moved = @spans().filter(span => @is_moved(span, number, parts))
  var edits = parts.map(part => @widen(part))
  for span in reverse moved {
    is_vacated = not span.overlaps_any(parts)
    if is_vacated { edits[0].other_errors += span.mark.other_errors }

    // What it superseded has to be found at the old place if it's withdrawn.
    if is_vacated and span.mark.earlier is not none {
      @pieces[span.piece].mark = Mark { ..span.mark, wanted: span.mark.original, duty: :inherited }
    } else {
      @pieces = without_mark(@pieces, span.piece, is_done: false)
    }
  }

  for each in edits { @add_mark(number, each) }
}

// A place that's right already, and that the parts leave alone, stays where it is.
fn TrackedText.is_moved(self, span: Span, number: Int, parts: [Edit]) -> Bool {
  is_wrong = span.mark.duty is :active and @text()[span.start..span.end] != span.mark.wanted
  span.mark.number == number and (span.overlaps_any(parts) or is_wrong)
}

// Says whether an edit asks for the same text as a correction already does, however it's quoted.
pub fn TrackedText.repeats(self, change: Edit, number: Int) -> Bool {
  edited = @after_edit(change)
  corrected = @after_correction(number)

  // Somewhere else in a list of amounts, the same words are about another of them.
  is_same_place = @spans().any(span => span.mark.number == number and span.overlaps(change))
  has_same_amounts = tokens.prices(edited) == tokens.prices(corrected)
    and tokens.figures_in(edited) == tokens.figures_in(corrected)
  change.comparison.equates_all(edited, corrected) and (is_same_place or has_same_amounts)
}

// Says whether an edit asks for the same amounts as a correction, and takes no other one's place.
// `parts` are the same edit, amount by amount.
pub fn TrackedText.repeats_in_any_order(self, change: Edit, parts: [Edit], number: Int) -> Bool {
  wanted = @spans()
    .filter(span => span.mark.duty is :active and @is_moved(span, number, parts))
    .flat_map(span => span.mark.wanted)
  tokens.has_amounts(parts.flat_map(part => @widen(part).wanted), wanted.map(amount => amount.text))
    and tokens.are_same_amounts(@after_edit(change), @after_correction(number))
    and @spans().all(span => span.mark.number == number or not span.overlaps_any(parts))
}

fn TrackedText.after_edit(self, change: Edit) -> List<Token> {
  text = @text()
  text[..change.start] + change.wanted + text[change.end..]
}

fn TrackedText.after_correction(self, number: Int) -> List<Token> {
  @pieces.flat_map(piece => match piece.active_mark() {
    some(mark) if mark.number == number => mark.wanted
    else => piece.shown
  })
}
