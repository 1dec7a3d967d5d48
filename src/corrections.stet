// A numbered correction, and the rule that decides its status.
import bytes { Bytes }
import ./editions { Edition, Language }
import ./products { Product }
import ./requests { Request }
import ./tracking { Layer, Reading }

pub table Status | label: Str                       | is_open: Bool {
  pending        | "waiting for the next proof"     | true
  applied        | "applied"                        | false
  missed         | "missed"                         | true
  different      | "applied differently"            | true
  partial        | "applied in only some languages" | true
  undone         | "undone"                         | true
}

// The amounts are as the reviewer's edition had them, in the standard spelling.
pub type Kind = wording | price(from: List<Text>, to: List<Text>)

pub fn Kind.layer(self) -> Layer {
  match self {
    :wording => :wording
    :price(_, _) => :prices
  }
}

pub data StatusChange { round: Int, status: Status }

pub type Correction {
  pub readonly number: Int,
  pub readonly request: Request,
  pub readonly kind: Kind,
  pub readonly status: Status,
  pub readonly history: List<StatusChange>,  // It begins with the round that the request was about.
}

pub Correction is Bytes

pub fn Correction.new(number: Int, request: Request, kind: Kind, round: Int) -> Correction {
  Correction {
    number,
    request,
    kind,
    status: :pending,
    history: [StatusChange { round, status: :pending }],
  }
}

// The editions that have to show it.
pub fn Correction.languages(self) -> List<Language> {
  if @kind is :wording { [@request.language] } else { [:de, :fr, :it] }
}

// Decides the status from what a new round shows.
pub fn Correction.judge(edit self, product: Product, round: Int) {
  readings = @languages().map(language => @reading_in(product.edition(language)))
  @set_status(status_for(readings), round)
}

pub fn Correction.reading_in(self, edition: Edition) -> Reading? {
  (try edition.piece_of(@kind.layer(), @number)).reading()
}

// There's a reading for each edition that's concerned, which is none if the box isn't there.
fn status_for(readings: [Reading?]) -> Status {
  claim (result is :applied) == every reading in readings { reading == :requested }
  claim (result is :undone) == readings.has(:reverted)

  if readings.all(reading => reading == :requested) { return :applied }
  if readings.has(:reverted) { return :undone }
  if readings.has(:requested) { return :partial }
  if readings.all(reading => reading == :unchanged) { :missed } else { :different }
}

fn Correction.set_status(edit self, status: Status, round: Int) {
  if status != @status { @history.push(StatusChange { round, status }) }
  @status = status
}
