// One product box in one language, as the rounds have shown it.
import bytes { Bytes }

pub table Language | label: Str {
  de               | "DE"
  fr               | "FR"
  it               | "IT"
}

pub type Page = Int where it >= 1, "pages count from 1"

// What one proof shows of a box, and where.
pub data Appearance { text: Text, page: Page, position: Text = "" }

// A round in which the box changed or moved. It has no appearance if the box was removed.
pub data Version { round: Int, appearance: Appearance? }

pub type Edition {
  pub readonly appearance: Appearance? = none,
  pub readonly versions: List<Version> = [],
}

pub Edition is Bytes

pub fn Edition.new() -> Edition { Edition {} }

pub fn Edition.take_proof(edit self, round: Int, appearance: Appearance?) {
  if appearance == @appearance { return }
  @versions.push(Version { round, appearance })
  @appearance = appearance
}
