// Recognizes the prices and the figures in a leaflet that an earlier version of this program saved.
//
// Its tokens were saved with the prices that were recognized then. Those took in the 500 of
// "5 Fr. 500 g" but not "45.– kg". Before there were figures, they took in "Do–Fr 8" too, and in
// the first version "0.75 Liter" but not "95 Rp.". Only a range such as "3.–-5.–" was split
// otherwise.
import ../alignment { Pattern }
import ../layers { Layer }
import ../marks { Mark }
import ../pieces { Piece }
import ../tokens { Token }
import ../tracking { TrackedText }

// Returns a text as the versions without figures read it.
pub fn as_before_figures(text: [Token]) -> List<Token> {
  text.map(token => Token { ..token, figure: none })
}

// Recognizes the prices among tokens anew, but no figures.
fn with_new_prices(text: [Token]) -> List<Token> { tokens.with_prices(tokens.texts_in(text)) }

// Splits a text and its marks as they would be now, but recognizes nothing anew.
pub fn resplit(wording: TrackedText) -> List<Piece> {
  shown = resplit_parts(wording.pieces.map(piece => piece.shown))
  expected = resplit_parts(wording.pieces.map(piece => piece.expected))
  var pieces = List.filled_by(shown.size, at => Piece { shown: shown[at], expected: expected[at] })
  text = wording.text()
  for span in wording.spans() {
    pieces[span.piece].mark = with_readings(span.mark, reading => {
      resplit_parts([text[..span.start], reading, text[span.end..]])[1]
    })
  }

  pieces
}

fn with_readings(take mark: Mark, reread: fn([Token]) -> List<Token>) -> Mark {
  mark.wanted = reread(mark.wanted)
  mark.original = reread(mark.original)
  mark.other_errors = mark.other_errors.map(words => reread(words))
  if edit mark.wording() is some(wording) {
    wording.in_full = wording.in_full.map(words => reread(words))
    wording.accepted = wording.accepted.map(words => reread(words))
  }

  mark
}

// Returns a mark as the versions without figures would have made it.
pub fn mark_before_figures(mark: Mark) -> Mark {
  var earlier = with_readings(mark, as_before_figures)
  if edit earlier.wording() is some(wording) { wording.predates_figures = true }
  earlier
}

// Every other part is a mark's, and takes the whole of any token that it has some of.
fn resplit_parts(parts: [List<Token>]) -> List<List<Token>> {
  text = tokens.split(parts.map(tokens.join).join(""))
  if not has_range(text) { return copy parts }
  var part_at = List<Size>(), saved = Map<Size, Token>()
  for index, part in parts {
    for token in part {
      saved[part_at.size] = token
      part_at.grow_by(token.text.size, index)
    }
  }

  var found = List.filled(parts.size, List<Token>()), start = 0
  for token in text {
    (first, last) = (part_at[start], part_at[start + token.text.size - 1])
    index = if first % 2 == 0 and first < last { first + 1 } else { first }
    was = saved.get(start)
    found[index].push(Token { text: token.text, price: was?.price, figure: was?.figure })
    start += token.text.size
  }

  found
}

// Says whether a price has another one right after it, or after one dash.
fn has_range(text: [Token]) -> Bool {
  any at, token in text {
    token.price is not none
      and text[at + 1..].first_items(2).any(next => next.text.bytes.any(byte => byte.is_digit()))
      and not text[at + 1].is_space()
  }
}

// Says whether other prices are recognized now. No figure is new unless one is.
pub fn is_misread(wording: TrackedText) -> Bool {
  has_other_prices(wording.text())
    or (has_other_prices(wording.expected()) and has_other_prices(wording.agreed()))
}

fn has_other_prices(text: [Token]) -> Bool { with_new_prices(text) != as_before_figures(text) }

fn recognized(text: [Token]) -> List<Token> { tokens.with_figures(with_new_prices(text)) }

// Returns a list's pieces with the amounts that are recognized now, in the wording as it was saved.
pub fn reread_amounts(amounts: TrackedText, wording: TrackedText) -> List<Piece> {
  layer = amounts.layer
  shown = layer.of(recognized(wording.text()))

  // The two layers only expect different numbers of amounts if a correction has added or deleted
  // one, or if a range has taken in a number that was one.
  expected = reread_list(layer, amounts.expected(), wording.expected())
    else reread_list(layer, amounts.expected(), wording.text())
    else if amounts.expected() == amounts.text() { copy shown } else { amounts.expected() }

  if shown == amounts.text() and expected == amounts.expected() { return amounts.pieces }
  amount_pieces(amounts.pieces, shown, expected)
}

// Adds and drops the amounts that are read differently in `text`. Returns none if the list isn't
// one for each amount that the text had.
fn reread_list(layer: Layer, listed: [Token], text: [Token]) -> List<Token>? {
  if listed.size != layer.of(text).size { return none }
  var found = List<Token>(), next = 0
  for at, token in recognized(text) {
    amount = layer.of([token])
    if amount != layer.of([text[at]]) {
      found += amount
    } else if not amount.is_empty() {
      found.push(listed[next])
    }

    if layer.has_amount(text[at]) { next += 1 }
  }

  found
}

// Marks stay as they are, so one that changed "95 Rp." still tells that from "85 Rp.".
pub fn reread_wording(wording: TrackedText) -> List<Piece> {
  pieces = wording.pieces
  (shown, expected) = (with_new_prices(wording.text()), with_new_prices(wording.expected()))
  shown_parts = alignment.cut_in_place(shown, pieces.map(piece => piece.shown.size))
  expected_parts = alignment.cut_in_place(expected, pieces.map(piece => piece.as_expected().size))
  List.filled_by(pieces.size, at => Piece {
    shown: shown_parts[at],
    expected: if pieces[at].is_excused() { pieces[at].expected } else { expected_parts[at] },
    mark: pieces[at].mark,
  })
}

fn amount_pieces(pieces: [Piece], shown: [Token], expected: [Token]) -> List<Piece> {
  shown_parts = alignment.cut(shown, pieces.map(piece => pattern(piece, piece.shown)))
  expected_parts = alignment.cut(expected, pieces.map(piece => pattern(piece, piece.as_expected())))
  List.filled_by(pieces.size, at => {
    var piece = Piece { ..pieces[at], shown: shown_parts[at] }
    if not pieces[at].is_excused() { piece.expected = expected_parts[at] }
    if edit piece.mark is some(mark) {
      // Its site counted the amounts as they were.
      if edit mark.amounts() is some(amounts) { amounts.site = none }
      if mark.is_lacked() and mark.other_errors.has(piece.shown) {
        mark.original = piece.shown
        mark.other_errors.retain(error => error != piece.shown)
      }
    }

    piece
  })
}

// A price that's recognized now may be the one that a correction found to be lacking.
fn pattern(piece: Piece, known: [Token]) -> Pattern {
  mark = piece.mark else return Pattern { readings: [known], role: :plain, comparison: :exact }
  var readings: List<List<Token>> = [known]
  if mark.is_lacked() { readings += [mark.wanted] + mark.other_errors }
  Pattern { readings, role: :modest, comparison: :exact }
}

// Recognizes the figures in a text. A mark that was made without them stays so, as does what's
// expected in its place, so one that changed "20%" still tells that from "30%".
pub fn with_figures(wording: TrackedText) -> List<Piece> {
  pieces = wording.pieces
  shown = alignment.cut_in_place(
    tokens.with_figures(wording.text()),
    pieces.map(piece => piece.shown.size),
  )

  expected = alignment.cut_in_place(
    tokens.with_figures(wording.agreed()),
    pieces.map(piece => piece.expected.size),
  )

  List.filled_by(pieces.size, at => Piece {
    shown: shown[at],
    expected: if pieces[at].mark?.predates_figures() == true {
      pieces[at].expected
    } else {
      expected[at]
    },
    mark: pieces[at].mark,
  })
}

// The text whose figures count as agreed. What a closed correction has changed was requested.
pub fn with_closed_corrections(wording: TrackedText) -> List<Token> {
  text = wording.pieces.flat_map(piece => {
    is_closed = piece.is_excused() and piece.reading() is some(:requested | :accepted)
    if is_closed { piece.shown } else { piece.expected }
  })

  recognized(text)
}

// Says whether a correction of wording changes a price that wasn't recognized when it was filed.
pub fn changes_price(wording: TrackedText, number: Int) -> Bool {
  text = wording.text()
  wording.spans().filter(span => span.mark.number == number).any(span => {
    overlooked(text[..span.start] + span.mark.original + text[span.end..])
      != overlooked(text[..span.start] + span.mark.wanted + text[span.end..])
  })
}

fn overlooked(saved: [Token]) -> List<Text> {
  text = resplit_parts([saved])[0]
  var amounts = List<Text>()
  for at, token in with_new_prices(text) {
    if text[at].price is none and token.price is some(amount) { amounts.push(amount) }
  }

  amounts
}
