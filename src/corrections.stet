// A numbered correction, and the rule that decides its status.
import bytes { Bytes }
import ./editions { Language }
import ./products { Product }
import ./requests { Request }
import ./tracking { Reading }

pub table Status | label: Str                   | is_open: Bool {
  pending        | "waiting for the next proof" | true
  applied        | "applied"                    | false
  missed         | "missed"                     | true
  different      | "applied differently"        | true
  undone         | "undone"                     | true
}

pub data StatusChange { round: Int, status: Status }

pub type Correction {
  pub readonly number: Int,
  pub readonly request: Request,
  pub readonly status: Status,
  pub readonly history: List<StatusChange>,  // It begins with the round that the request was about.
}

pub Correction is Bytes

pub fn Correction.new(number: Int, request: Request, round: Int) -> Correction {
  Correction {
    number,
    request,
    status: :pending,
    history: [StatusChange { round, status: :pending }],
  }
}

// The editions that have to show it.
pub fn Correction.languages(self) -> List<Language> { [@request.language] }

// Decides the status from what a new round shows.
pub fn Correction.judge(edit self, product: Product, round: Int) {
  readings = @languages().map(language => product.edition(language).reading(@number))
  @set_status(status_for(readings), round)
}

// There's a reading for each edition that's concerned, which is none if the box isn't there.
fn status_for(readings: [Reading?]) -> Status {
  claim (result is :applied) == every reading in readings { reading == :requested }
  claim (result is :undone) == readings.has(:reverted)

  if readings.all(reading => reading == :requested) { return :applied }
  if readings.has(:reverted) { return :undone }
  if readings.all(reading => reading == :unchanged) { :missed } else { :different }
}

fn Correction.set_status(edit self, status: Status, round: Int) {
  if status != @status { @history.push(StatusChange { round, status }) }
  @status = status
}
