// Turns the readings of one counting head into axles and faults.

import ./passage { Passage, advance }
import ./sensor { Problem, Sensor }

// The levels of a head's two sensors at one moment. A wheel that goes forward reaches a first.
pub data Reading { a: u16, b: u16 }

pub type Channel = a | b

pub type Fault =
  | no_answer
  | sensor(Channel, Problem)
  | skipped_step  // Both sensors changed at once, so a wheel's direction is unknown.

pub type Condition = ready | covered | starting | faulty(Fault)

pub type Event = nothing | forward | backward | failed

type Health = uncalibrated | sound | faulty(Fault)

pub type Head {
  a: Sensor = Sensor.new(),
  b: Sensor = Sensor.new(),
  passage: Passage = :idle,
  health: Health = :uncalibrated,
}

pub fn Head.new() -> Head { Head {} }

pub fn Head.condition(self) -> Condition {
  match @health {
    :faulty(fault) => :faulty(fault)
    :uncalibrated => :starting
    :sound => if @passage is :idle { :ready } else { :covered }
  }
}

// Takes the next sample, which is none if the head didn't answer. A fault is reported once, and the
// head then ignores its samples, since it has lost track of the wheels.
pub fn Head.step(edit self, reading: Reading?) -> Event {
  if @health is :faulty(_) { return :nothing }

  @decode(reading) catch fault {
    @health = :faulty(fault)
    :failed
  }
}

fn Head.decode(edit self, reading: Reading?) -> Event fails Fault {
  levels = reading else fail :no_answer
  if @health is :uncalibrated {
    @calibrate(levels)
    return :nothing
  }

  read_channel(edit @a, :a, levels.a)
  read_channel(edit @b, :b, levels.b)
  (next, outcome) = advance(@passage, @a.is_covered, @b.is_covered)
  @passage = next
  match outcome {
    :nothing | :turned_back => :nothing
    :forward => :forward
    :backward => :backward
    :skipped => fail :skipped_step
  }
}

fn Head.calibrate(edit self, levels: Reading) fails Fault {
  @a = Sensor.resting_at(levels.a) catch problem { fail :sensor(:a, problem) }
  @b = Sensor.resting_at(levels.b) catch problem { fail :sensor(:b, problem) }
  @health = :sound
}

fn read_channel(edit sensor: Sensor, channel: Channel, level: u16) fails Fault {
  sensor.read(level) catch problem { fail :sensor(channel, problem) }
}
