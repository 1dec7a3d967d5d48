// Checks the places of corrections of amounts against the words around them.
//
// Those places are found in a bare list of values, which can't tell one amount from another. A word
// that an earlier text and the latest one each have once is a landmark, and says where they are.
import ./editions { Edition, Version }
import ./edits { Span }
import ./layers { Layer }
import ./marks { Site }
import ./pieces { Piece }
import ./tokens { Token }
import ./tracking { TrackedText }

// The number of amounts before each word, in the text's order. It's none for a word that's in
// several places.
data Layout { positions: Map<Text, Int?> = Map(), amount_count: Int = 0 }

// The number of amounts before a landmark, in the earlier text and in the latest.
data Landmark { was: Int, now: Int }

// A mark's place in both texts, and the other marks that add or delete amounts.
data Place { was: Site, now: Span, others: List<Span> }

type Side = before | after

// Says for each of the pieces of `amounts` whether it's a mark that the words put somewhere else.
pub fn find_strays(amounts: TrackedText, edition: Edition) -> List<Bool> {
  spans = amounts.spans()
  if spans.is_empty() { return [false] }
  var latest = layout_of(edition.wording().pieces, amounts.layer)

  // A figure that's corrected may have become what another one was, or the other way round.
  corrected = edition.figure_pieces().flat_map(piece => piece.active_mark()?.original else [])
  for _, token in edition.figure_parts(piece => piece.active_mark() is not none) {
    latest.positions[token.text] = none
  }

  resized = spans.filter(span => span.mark.duty is :active and span.mark.is_resized())
  var layouts = Map<Size, Layout>(), strays = List.filled(amounts.pieces.size, false)
  for span in spans {
    site = span.mark.amounts()?.site else continue
    earlier = layouts.get_or_insert_by(
      site.version,
      () => layout_in(edition.versions[site.version], amounts.layer, corrected),
    )
    place = Place {
      was: site,
      now: span,
      others: resized.filter(other => not coincide(other, span)),
    }

    strays[span.piece] = not place.is_confirmed(earlier, latest)
  }

  strays
}

// Equal marks that have come to one point count as one place.
fn coincide(a: Span, b: Span) -> Bool { a.start == b.start and a.end == b.end and a.mark == b.mark }

// The words on one side are enough, since an amount may have been added on the other. But one
// that's added or deleted needs both if the count is off, or it could have taken its neighbor's
// place.
fn Place.is_confirmed(self, earlier: Layout, latest: Layout) -> Bool {
  is_count_right = latest.amount_count == earlier.amount_count + ([@now] + @others).sum(growth)
  if is_count_right and earlier.amount_count <= 1 { return true }
  if @has_lost_its_words(earlier, latest) { return false }
  landmarks = latest.positions.filter_map((word, _) => @landmark(word, earlier, latest))
  end = Landmark { was: earlier.amount_count, now: latest.amount_count }
  before = @holds(:before, landmarks, edge: Landmark { was: 0, now: 0 })
  after = @holds(:after, landmarks.reversed(), edge: end)
  if @now.mark.is_resized() and not is_count_right { before and after } else { before or after }
}

// How many amounts a mark asks to have added since its site was noted.
fn growth(span: Span) -> Int {
  noted = span.mark.amounts()?.site
  had = noted.map(site => site.end - site.start) else span.mark.original.size
  span.mark.wanted.size - had
}

// Says whether the two words that enclosed the place now enclose other amounts.
fn Place.has_lost_its_words(self, earlier: Layout, latest: Layout) -> Bool {
  landmarks = earlier.positions.filter_map((word, _) => @landmark(word, earlier, latest))
  start = landmarks.last_where(landmark => landmark.was <= @was.start)?.now else 0
  end = landmarks.first_where(landmark => landmark.was >= @was.end)?.now else latest.amount_count
  start < end and (@now.start < start or end < @now.end)
}

fn Place.landmark(self, word: Str, earlier: Layout, latest: Layout) -> Landmark? {
  was = try try earlier.positions.get(word)
  now = try try latest.positions.get(word)
  is_outside = is_beside(was, @was.start, @was.end) and is_beside(now, @now.start, @now.end)
  if is_outside { Landmark { was, now } } else { none }
}

// A word is on neither side if it's among a place's amounts, or at the point of one that has none.
fn is_beside(at: Int, start: Int, end: Int) -> Bool { (at <= start) != (end <= at) }

// Says whether the nearest landmark on one side was on that side before, as many amounts away. The
// list runs from that side's edge, which stands in for them if neither text has one there.
fn Place.holds(self, side: Side, landmarks: [Landmark], edge: Landmark) -> Bool {
  nearest = landmarks.last_where(landmark => @gaps(side, landmark).now >= 0)
  if nearest is none and landmarks.any(landmark => @gaps(side, landmark).was >= 0) { return false }
  landmark = nearest else edge
  gaps = @gaps(side, landmark)
  gaps.was >= 0 and (gaps.now - gaps.was).abs() <= @leeway(landmark.now)
}

// How many amounts stand between a landmark and the place. It's negative on the other side.
data Gaps { was: Int, now: Int }

fn Place.gaps(self, side: Side, landmark: Landmark) -> Gaps {
  match side {
    :before => Gaps { was: @was.start - landmark.was, now: @now.start - landmark.now }
    :after => Gaps { was: landmark.was - @was.end, now: landmark.now - @now.end }
  }
}

// How many amounts may have come or gone on request, between a position and the place.
fn Place.leeway(self, at: Int) -> Int {
  @others
    .filter(span => span.start <= max(at, @now.end) and min(at, @now.start) <= span.end)
    .sum(span => max(span.mark.wanted.size, span.mark.original.size))
}

fn layout_in(version: Version, layer: Layer, corrected: [Token]) -> Layout {
  text = tokens.split(version.appearance?.text else panic("a site is in a text that was shown"))
  var layout = layout_of([Piece { shown: text, expected: text }], layer)
  for token in text {
    if token.figure is some(figure) and corrected.any(each => each.text == figure.printed()) {
      layout.positions[token.text] = none
    }
  }

  layout
}

// A word that's replaced on request still marks its place. If amounts are among the words of such a
// request, any of them may have moved.
fn layout_of(pieces: [Piece], layer: Layer) -> Layout {
  var layout = Layout {}
  for piece in pieces {
    mark = piece.active_mark() else {
      for token in piece.shown { layout.add(token, layer) }
      continue
    }

    readings = piece.shown + mark.original + mark.wanted
    is_placed = piece.reading() is some(:requested | :unchanged | :reverted)
      and not readings.any(token => layer.has_amount(token))
    for word in Set.of(tokens.texts_in(readings.filter(token => is_word_to(layer, token)))) {
      layout.add_word(word, is_placed)
    }

    layout.amount_count += piece.shown.count(token => layer.has_amount(token))
  }

  layout
}

fn Layout.add(edit self, token: Token, layer: Layer) {
  if layer.has_amount(token) {
    @amount_count += 1
  } else if is_word_to(layer, token) {
    @add_word(token.text, is_placed: true)
  }
}

fn Layout.add_word(edit self, word: Str, is_placed: Bool) {
  is_unique = is_placed and not @positions.has(word)
  @positions[word] = if is_unique { @amount_count } else { none }
}

// A figure can be a landmark for a price, but no amount is one for a figure.
fn is_word_to(layer: Layer, token: Token) -> Bool {
  token.is_word() and token.price is none and (layer is :prices or token.figure is none)
}
