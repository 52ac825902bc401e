// An entry of the driver's record, and the line that shows it.

import ./head { Condition, Reading }
import ./section { Mode, ResetRefusal, Status }

// Entries and polls are both numbered from 1. An operator's call has the latest poll's number.
pub data Entry { number: Size, poll: Size, what: Happening }

pub type Direction = forward | backward

// All that the bench can see of a section by asking.
pub data SectionState { status: Status, axles: Int, mode: Mode }

// Only a fault has a reading, which is the one that caused it. A call with no refusal was done.
pub type Happening =
  | axle(head: Size, direction: Direction)
  | condition(head: Size, condition: Condition, reading: Reading?)
  | section(section: Size, state: SectionState)
  | restart(head: Size)
  | begin(section: Size, refusal: ResetRefusal?)
  | finish(section: Size, refusal: ResetRefusal?)

Entry is Shown {
  fn text(self) -> Text { "{@number} poll {@poll} {@what}" }
}

Happening is Shown {
  fn text(self) -> Text {
    match self {
      :axle(number, direction) => "head {number} axle {direction}"
      :condition(number, condition, none) => "head {number} {condition}"
      :condition(number, condition, some(levels)) =>
        "head {number} {condition} read {levels.a} {levels.b}"
      :section(number, state) => "section {number} {state.status} {state.axles} {state.mode}"
      :restart(number) => "restart {number} done"
      :begin(number, refusal) => "begin {number} {outcome_text(refusal)}"
      :finish(number, refusal) => "finish {number} {outcome_text(refusal)}"
    }
  }
}

fn outcome_text(refusal: ResetRefusal?) -> Text {
  if refusal is some(reason) { "refused {reason.name}" } else { "done" }
}
