// A stretch of a tracked text, and the judgment of what a correction's place shows.
import ./marks { Duty, Mark }
import ./tokens { Token }
import ./upgrade/rereading

// The first and the last piece are unmarked, and so is every other one, even if it's empty.
pub data Piece { shown: List<Token>, expected: List<Token>, mark: Mark? = none }

pub fn unmarked(text: [Token]) -> Piece { Piece { shown: text, expected: text } }

pub fn Piece.active_mark(self) -> read Mark? {
  if @mark is some(mark) and mark.duty is :active { mark } else { none }
}

pub fn Piece.belongs_to(self, number: Int) -> Bool { @mark is some(mark) and mark.number == number }

pub fn Piece.is_lookout(self) -> Bool { @mark is some(mark) and mark.duty is not :active }

pub fn Piece.is_resized(self) -> Bool { @active_mark() is some(mark) and mark.is_resized() }

// What a correction's place shows.
pub type Reading = requested | accepted | unchanged | reverted | different

// Returns none for an unmarked piece.
pub fn Piece.reading(self) -> Reading? {
  claim (result is none) == (@mark is none)
  claim (result is some(:requested))
    == (@mark is some(mark)
      and not (mark.subject is :amounts(amounts) and amounts.is_stray)
      and mark.comparison.equates_all(@shown, mark.wanted))

  mark = try @mark
  if mark.comparison.equates_all(@shown, mark.wanted) {
    return if mark.is_stray() { :different } else { :requested }
  }

  if mark.wording()?.accepted is some(accepted) and mark.comparison.equates_all(@shown, accepted) {
    return :accepted
  }

  if mark.other_errors.any(error => mark.comparison.equates_all(@shown, error)) { return :reverted }
  if not @is_as_it_was() { return :different }
  if mark.was_applied { :reverted } else { :unchanged }
}

// What a correction's pieces show, taken together.
pub fn reading_of(pieces: [Piece]) -> Reading {
  claim (result is :requested) == every piece in pieces { piece.reading() == :requested }

  if pieces.all(piece => piece.reading() == :requested) { return :requested }
  if pieces.all(piece => piece.reading() == :accepted) { return :accepted }
  if pieces.any(piece => piece.reading() == :reverted) { return :reverted }
  if pieces.all(piece => piece.is_as_it_was()) { :unchanged } else { :different }
}

fn Piece.is_as_it_was(self) -> Bool {
  mark = @mark else return false
  mark.comparison.equates_all(@shown, mark.original)
    or (mark.without_space() is some(words) and mark.comparison.equates_all(@shown, words))
}

// A lookout only counts as one of its correction's places while it shows an error.
pub fn Piece.counts(self) -> Bool { not @is_lookout() or @reading() == :reverted }

pub fn Piece.is_place_of(self, number: Int) -> Bool { @belongs_to(number) and @counts() }

pub fn places_among(pieces: [Piece], number: Int) -> List<Piece> {
  places = pieces.filter(piece => piece.is_place_of(number))
  if places.is_empty() { panic("a correction that's followed has a mark") }
  places
}

// A correction answers for what its place shows, but not for a change that it can't see, such as
// another kind of space.
pub fn Piece.is_excused(self) -> Bool {
  @mark is some(mark)
    and @counts()
    and not mark.holds_change
    and not mark.comparison.equates_all(@shown, @expected)
}

pub fn Piece.as_expected(self) -> List<Token> {
  if @is_excused() { @shown } else { @expected }
}

// What it shows, in the terms of its mark.
pub fn Piece.as_read(self) -> List<Token> {
  if @mark?.predates_figures() == true { rereading.as_before_figures(@shown) } else { @shown }
}

// Returns it as a lookout. It had been applied, since only a closed correction is superseded.
pub fn Piece.resumed(self) -> Piece {
  mark = @mark else return self
  duty = if mark.duty is :active { Duty.resumed } else { mark.duty }
  Piece { ..self, mark: Mark { ..mark, duty, was_applied: true, holds_change: false } }
}

// Has the correction `heir` take over the watch for its errors.
pub fn Piece.pass_to(edit self, heir: Int, earlier: Size) {
  edit mark = @mark else return
  mark.number = heir
  mark.earlier = earlier
  if mark.duty is not :active {
    mark.duty = :inherited
    return
  }

  if mark.original != @shown { mark.other_errors.push(mark.original) }
  mark.original = @shown
  if not mark.holds_change { @expected = @shown }
}
