// Works out what a leaflet from an earlier version of this program lacks.
//
// Its tokens were saved with no figures, and with the prices that were recognized then. Those took
// in "Do–Fr 8", and in the first version "0.75 Liter" but not "95 Rp.". They're split just as they
// are now.
import ./alignment { Pattern }
import ./corrections { Correction, Kind }
import ./editions { Appearance, Language }
import ./leaflets { Leaflet }
import ./products { Product, Proof }
import ./requests { Request }
import ./tokens { Token }
import ./tracking { Layer, Piece, TrackedText }

// An edition's pieces, with the prices that are recognized now.
pub data Rereading { wording: List<Piece>, prices: List<Piece> }

// Returns none if they're the same prices.
pub fn reread(wording: TrackedText, prices: TrackedText) -> Rereading? {
  shown = tokens.reread(wording.text())
  expected = tokens.reread(wording.expected())
  is_as_agreed =
    expected == wording.expected() or tokens.reread(wording.agreed()) == wording.agreed()
  if shown == wording.text() and is_as_agreed { return none }

  // The two layers only expect different numbers of prices if a correction has added or deleted
  // one.
  expected_prices = reread_prices(prices.expected(), wording.expected())
    else reread_prices(prices.expected(), wording.text())
    else prices.expected()

  Rereading {
    wording: wording_pieces(wording.pieces, shown, expected),
    prices: price_pieces(prices.pieces, tokens.prices(shown), expected_prices),
  }
}

// Adds and drops the prices that are read differently in `text`. Returns none if the list isn't one
// for each price that the text had.
fn reread_prices(prices: [Token], text: [Token]) -> List<Token>? {
  if prices.size != tokens.prices(text).size { return none }
  var found = List<Token>(), next = 0
  for at, token in tokens.reread(text) {
    if token != text[at] {
      found += tokens.prices([token])
    } else if token.price is not none {
      found.push(prices[next])
    }

    if text[at].price is not none { next += 1 }
  }

  found
}

// Marks stay as they are, so one that changed "95 Rp." still tells that from "85 Rp.".
fn wording_pieces(pieces: [Piece], shown: [Token], expected: [Token]) -> List<Piece> {
  shown_parts = alignment.cut_in_place(shown, pieces.map(piece => piece.shown.size))
  expected_parts = alignment.cut_in_place(expected, pieces.map(piece => piece.as_expected().size))
  List.filled_by(pieces.size, at => Piece {
    shown: shown_parts[at],
    expected: if pieces[at].is_excused() { pieces[at].expected } else { expected_parts[at] },
    mark: pieces[at].mark,
  })
}

fn price_pieces(pieces: [Piece], shown: [Token], expected: [Token]) -> List<Piece> {
  shown_parts = alignment.cut(shown, pieces.map(piece => pattern(piece, piece.shown)))
  expected_parts = alignment.cut(expected, pieces.map(piece => pattern(piece, piece.as_expected())))
  List.filled_by(pieces.size, at => {
    var piece = Piece { ..pieces[at], shown: shown_parts[at] }
    if not pieces[at].is_excused() { piece.expected = expected_parts[at] }
    if edit piece.mark is some(mark) {
      mark.site = none  // It counted the prices as they were.
      if mark.is_lacked() and mark.other_errors.has(piece.shown) {
        mark.original = piece.shown
        mark.other_errors.retain(error => error != piece.shown)
      }
    }

    piece
  })
}

// A price that's recognized now may be the one that a correction found to be lacking.
fn pattern(piece: Piece, known: [Token]) -> Pattern {
  mark = piece.mark else return Pattern { readings: [known], role: :plain, comparison: :exact }
  var readings: List<List<Token>> = [known]
  if mark.is_lacked() { readings += [mark.wanted] + mark.other_errors }
  Pattern { readings, role: :modest, comparison: :exact }
}

// Recognizes the figures in a text. Its marks stay without them, as does what's expected in their
// places, so one that changed "20%" still tells that from "30%".
pub fn with_figures(wording: TrackedText) -> List<Piece> {
  pieces = wording.pieces
  shown = alignment.cut_in_place(
    tokens.with_figures(wording.text()),
    pieces.map(piece => piece.shown.size),
  )

  expected = alignment.cut_in_place(
    tokens.with_figures(wording.agreed()),
    pieces.map(piece => piece.expected.size),
  )

  List.filled_by(pieces.size, at => Piece {
    shown: shown[at],
    expected: if pieces[at].mark is none { expected[at] } else { pieces[at].expected },
    mark: pieces[at].mark,
  })
}

// The text whose figures count as agreed. What a closed correction has changed was requested.
pub fn with_closed_corrections(wording: TrackedText) -> List<Token> {
  text = wording.pieces.flat_map(piece => {
    is_closed = piece.is_excused() and piece.reading() is some(:requested | :accepted)
    if is_closed { piece.shown } else { piece.expected }
  })

  tokens.with_figures(tokens.reread(text))
}

// Says whether a correction of wording changes a price that wasn't recognized when it was filed.
pub fn changes_price(wording: TrackedText, number: Int) -> Bool {
  text = wording.text()
  wording.spans().filter(span => span.mark.number == number).any(span => {
    overlooked(text[..span.start] + span.mark.original + text[span.end..])
      != overlooked(text[..span.start] + span.mark.wanted + text[span.end..])
  })
}

fn overlooked(text: [Token]) -> List<Text> {
  var amounts = List<Text>()
  for at, token in tokens.reread(text) {
    if text[at].price is none and token.price is some(amount) { amounts.push(amount) }
  }

  amounts
}

// Goes through one box's rounds and corrections again, since the first version didn't keep what a
// correction had superseded. The result numbers them from 1. Returns none if they go another way.
pub fn replay(name: Str, product: Product, corrections: [Correction], rounds: Size) -> Product? {
  var past = Leaflet.without_figures()
  for round in 1..=rounds {
    replay_round(edit past, proof_in(name, product, round), corrections, round) catch _ {
      return none
    }
  }

  replayed = try past.products.get(name)
  if past.corrections.map(outline) != corrections.map(outline) { return none }
  numbers = corrections.map(correction => correction.number)
  is_alike = Language.all.all(language => [Layer.wording, :prices].all(layer => {
    ours = product.edition(language).tracked(layer).spans()
    theirs =
      replayed.edition(language).tracked(layer).spans().filter(span => span.mark.duty is :active)
    ours.map(span => span.mark.number) == theirs.map(span => numbers[span.mark.number - 1])
  }))

  if is_alike { replayed } else { none }
}

fn outline(correction: Correction) -> (Request, Kind, Bool) {
  (correction.request, correction.kind, correction.status is :superseded)
}

fn replay_round(edit past: Leaflet, proof: Proof, corrections: [Correction], round: Int) {
  _ = past.add_round(proof)
  for at, correction in corrections {
    for step in correction.history.filter(step => step.round == round) {
      match step.status {
        // A row's second correction comes with its first.
        :pending if past.corrections.size <= at =>
          _ = past.file_request(correction.request, anew: true)
        :accepted if past.correction(at + 1).is_open() => past.accept(at + 1)
        :withdrawn => past.withdraw(at + 1)
        else => {}
      }
    }
  }
}

fn proof_in(name: Str, product: Product, round: Int) -> Proof {
  var proof = Proof()
  for language in Language.all {
    // A round needs a box in each language, and no real one is without a name.
    proof[("", language)] = Appearance { text: "", page: 1 }
    version = product.edition(language).versions.last_where(version => version.round <= round)
    if version?.appearance is some(shown) { proof[(name, language)] = shown }
  }

  proof
}
