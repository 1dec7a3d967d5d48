// A numbered correction, and the rule that decides its status.
import bytes { Bytes }
import ./editions { Edition, Language }
import ./pieces { Piece, Reading, places_among, reading_of }
import ./products { Product }
import ./refusals { Refusal }
import ./requests { Request }
import ./tokens

part upgrade/old_corrections

// A closed correction is still watched, and may open again. One that has ended is not, unless the
// one that superseded it has been withdrawn.
pub type Stage = open | closed | ended

pub table Status | label: Str                          | stage: Stage {
  pending        | "waiting for the next proof"        | :open
  applied        | "applied"                           | :closed
  missed         | "missed"                            | :open
  different      | "applied differently"               | :open
  partial        | "applied in only some languages"    | :open
  undone         | "undone"                            | :open
  accepted       | "applied differently, and accepted" | :closed
  superseded     | "superseded"                        | :ended
  withdrawn      | "withdrawn"                         | :ended
}

// The amounts are as the reviewer's edition had them, in the standard spelling.
pub type Kind =
  | wording
  | price(from: List<Text>, to: List<Text>)
  | figure(from: List<Text>, to: List<Text>)

pub fn Kind.noun(self) -> Str {
  match self {
    :wording => "wording"
    :price(_, _) => "price"
    :figure(_, _) => "figure"
  }
}

pub data StatusChange { round: Int, status: Status }

pub type Correction {
  pub readonly number: Int,
  pub readonly request: Request,
  pub readonly kind: Kind,
  pub readonly status: Status,
  pub readonly history: List<StatusChange>,  // It begins with the round that the request was about.
  pub readonly has_equal_amounts: Bool = false,  // When it was filed.

  // It was filed as wording by an earlier version of this program, which didn't recognize its
  // price.
  hides_price: Bool = false,
}
  claim every method {
    @number == old @number and @request == old @request and @kind == old @kind
  }

  // Only a new round can call a correction applied, or close one of a price or a figure.
  claim every method except [judge, set_status] {
    @status == old @status
      or (@status is not :applied and (@kind is :wording or @status.stage is not :closed))
  }

// Says whether the box is in the latest round, and the correction's places have what was requested.
pub spec fn is_shown(correction: Correction, edition: Edition) -> Bool {
  pieces = match correction.kind {
    :wording => edition.wording().pieces
    :price(_, _) => edition.prices().pieces
    :figure(_, _) => edition.figure_lists().flat_map(tracked => tracked.pieces)
  }

  // A lookout asks for nothing, but it mustn't show an error.
  places = pieces.filter(piece => {
    piece.mark is some(mark)
      and mark.number == correction.number
      and (mark.duty is :active or piece.reading() == :reverted)
  })

  edition.appearance is not none
    and places.size > 0
    and (every piece in places {
      piece.mark is some(mark)
        and not (mark.subject is :amounts(amounts) and amounts.is_stray)
        and mark.comparison.equates_all(piece.shown, mark.wanted)
    })
    and (correction.kind is :wording or shows_printed_amounts(correction, places))
}

// This goes by the amounts that the reports print for the correction, and trusts nothing in its
// marks. The places may hold more, since they take in those of any correction that it superseded.
pub spec fn shows_printed_amounts(correction: Correction, places: [Piece]) -> Bool {
  shown = places.flat_map(piece => piece.shown)
  correction.kind is :price(_, to) | :figure(_, to) and every amount in to {
    shown.count(token => token.text == amount) >= to.count(other => other == amount)
  }
}

// Says whether a correction still asks something of this edition of a box.
pub spec fn holds_up(correction: Correction, box: Text, language: Language) -> Bool {
  correction.status is not :applied | :accepted | :superseded | :withdrawn
    and correction.request.box == box
    and (correction.kind is not :wording or correction.request.language == language)
}

// A status never promises more than the proof shows.
pub spec fn is_borne_out(correction: Correction, product: Product) -> Bool {
  if correction.kind is :wording {
    correction.status is not :applied
      or is_shown(correction, product.edition(correction.request.language))
  } else {
    correction.status.stage is not :closed
      or (is_shown(correction, product.de)
        and is_shown(correction, product.fr)
        and is_shown(correction, product.it))
  }
}

pub Correction is Bytes { has_equal_amounts as "has_equal_prices" }

pub fn Correction.new(
  number: Int,
  request: Request,
  kind: Kind,
  round: Int,
  has_equal_amounts: Bool = false,
) -> Correction {
  claim result.status is :pending

  Correction {
    number,
    request,
    kind,
    status: :pending,
    history: [StatusChange { round, status: :pending }],
    has_equal_amounts,
  }
}

pub fn Correction.is_open(self) -> Bool { @status.stage is :open }

// The editions that have to show it.
pub fn Correction.languages(self) -> List<Language> {
  if @kind is :wording { [@request.language] } else { [:de, :fr, :it] }
}

// Decides the status from what a new round shows.
pub fn Correction.judge(edit self, product: Product, round: Int) {
  claim is_borne_out(self, product)

  if @status.stage is :ended { return }
  readings = @languages().map(language => @reading_in(product.edition(language)))
  status = status_for(readings)
  @set_status(if @is_old_price_pending(status, product) { :partial } else { status }, round)
}

pub fn Correction.withdraw(edit self, edit product: Product, round: Int) {
  if not @is_open() {
    fail Refusal {
      message: "correction #{@number} is {@status.label}, and only an open one can be withdrawn",
    }
  }

  for language in @languages() { product.edition(language).withdraw(@number) }
  @set_status(:withdrawn, round)
}

// Gives up its place to a later correction.
pub fn Correction.supersede(edit self, edit product: Product, round: Int) {
  require @status.stage is :closed or @status is :superseded

  for language in @languages() { product.edition(language).supersede(@number) }
  @set_status(:superseded, round)
}

// Follows a superseded correction again, now that one of its errors is back.
pub fn Correction.revive(edit self, round: Int) {
  if @status is :superseded { @set_status(:undone, round) }
}

// Agrees to the designer's own solution.
pub fn Correction.accept(edit self, edit product: Product, round: Int) {
  if @kind is not :wording or @hides_price {
    noun = if @hides_price { "price" } else { @kind.noun() }
    fail Refusal {
      message: "correction #{@number} is a {noun}, which every edition has to show as requested",
    }
  }

  edit edition = product.edition(@request.language)
  if @status is not :different or edition.appearance is none {
    fail Refusal { message: "correction #{@number} has no other solution to accept" }
  }

  edition.accept_wording(@number)
  @set_status(:accepted, round)
}

// Returns none if the box isn't in the latest round.
pub fn Correction.places_in(self, edition: Edition) -> List<Piece>? {
  if edition.appearance is none { return none }
  match @kind {
    :wording => edition.wording().pieces_of(@number)
    :price(_, _) => edition.prices().pieces_of(@number)
    :figure(_, _) => places_among(edition.figure_pieces(), @number)
  }
}

fn Correction.reading_in(self, edition: Edition) -> Reading? {
  claim if result == :requested { is_shown(self, edition) }

  places = try @places_in(edition)
  reading = reading_of(places)

  // Whatever its marks ask for, a correction of amounts is only made by those that it prints.
  if reading is :requested
      and @kind is :price(_, to) | :figure(_, to)
      and not tokens.has_amounts(places.flat_map(piece => piece.shown), to) {
    return :different
  }

  reading
}

// There's a reading for each edition that's concerned, which is none if the box isn't there.
fn status_for(readings: [Reading?]) -> Status {
  claim (result is :applied) == every reading in readings { reading == :requested }
  claim (result is :undone) == readings.has(:reverted)

  if readings.all(reading => reading == :requested) { return :applied }
  if readings is [some(:accepted)] { return :accepted }
  if readings.has(:reverted) { return :undone }
  if readings.has(:requested) { return :partial }
  if readings.all(reading => reading == :unchanged) { :missed } else { :different }
}

fn Correction.set_status(edit self, status: Status, round: Int) {
  if status != @status { @history.push(StatusChange { round, status }) }
  @status = status
}
