// Turns the readings of one counting head into axles and faults, and tests it between trains.

part self_test

import ./passage { Passage, advance, is_real_step }
import ./sensor { Lost, Problem, Sensor }

// The number of samples for which a head has to be uncovered before each test.
pub type QuietSpell = Int where it >= 1

// The number of answers in a row that a head may lose.
pub type Allowance = Lost

// The levels of a head's two sensors at one moment. A wheel that goes forward reaches a first.
pub data Reading { a: u16, b: u16 }

pub type Channel = a | b

pub type Fault =
  | no_answer
  | sensor(Channel, Problem)
  | skipped_step     // A wheel may have taken several steps unseen, in either direction.
  | crosstalk        // Test after test looked like a wheel, as when the sensors are wired together.
  | masked_by_drift  // Drift may be keeping a sensor covered, so wheels could pass uncounted.

// A head is `untested` when it starts and after every wheel, since a dead sensor can mislead it in
// ways that only a test shows. A train that passes one looks like wheels that turn back, and if it
// dies under a wheel that then turns back, the wheel seems to have passed. A ready head is also
// `untested` from a lost answer until the next, since a wheel may have arrived.
pub type Condition = ready | covered | untested | faulty(Fault)

pub type Event = nothing | forward | backward | failed

type Health = uncalibrated | untested | sound | faulty(Fault)

pub type Head {
  pub readonly a: Sensor = Sensor.new(),
  pub readonly b: Sensor = Sensor.new(),
  pub readonly passage: Passage = :idle,
  health: Health = :uncalibrated,
  quiet_samples: Size = 0,

  // The round that's under way or comes next, and the next sample's place in it, from 1. The turn
  // is 0 between tests.
  pub readonly round: Round = :first,
  pub readonly turn: Turn = 0,
  pub readonly spoiled_tests: Size = 0,

  // Whether an answer has come after a lost one, in the test that's under way.
  pub readonly has_gap: Bool = false,

  // The sensor whose test coil has to be on for the next sample.
  pub readonly pulse: Channel? = none,

  // The answers that have been lost since the last one came.
  pub readonly lost: Lost = 0,
}
  // While a wheel is over the head, it sends no pulse and isn't ready.
  claim if @passage is not :idle { not @is_testing() and @health is not :sound }

  // Only a calibrated head is tested, and a sensor is only pulsed in its own turn.
  claim if @health is :uncalibrated { not @is_testing() }
  claim if @pulse is some(channel) { @is_due_to_pulse(channel) }

  // Nothing is carried over from one test to the next.
  claim @is_testing() or @round is :first and not @has_gap
  claim if @is_beginning(:first) { @b.hopeful_pulses() == 0 }

  // No round has more turns or good pulses than it needs.
  claim @turn <= most_turns(@round)
  claim if @is_testing() {
    max(@a.hopeful_pulses(), @b.hopeful_pulses()) <= pulses_to_pass(@round)
  }

pub fn Head.new() -> Head { Head {} }

pub fn Head.condition(self) -> Condition {
  match @health {
    :faulty(fault) => :faulty(fault)
    _ if @passage is not :idle => :covered
    :uncalibrated | :untested => :untested
    :sound => if @lost == 0 { :ready } else { :untested }
  }
}

pub fn Head.is_ready(self) -> Bool { @health is :sound and @lost == 0 }

// Takes the next sample, which is none if the head didn't answer. A fault is reported once, and the
// head then ignores its samples, since it has lost track of the wheels.
pub fn Head.step(
  edit self,
  reading: Reading?,
  quiet_spell: QuietSpell,
  allowance: Allowance = 0,
) -> Event {
  spec is_decoded = (old self).is_calibrated() and reading is not none
  spec passes_round = (old self).is_testing() and (old self).is_passed_by(reading)

  // A lost answer within the allowance is counted, and changes nothing else. One more is a fault.
  claim if reading is none and (old self).condition() is not :faulty(_) {
    if old @lost < allowance {
      self == Head { ..old self, lost: old @lost + 1 } and result is :nothing
    } else {
      @condition() == :faulty(:no_answer)
    }
  }

  // Any answer ends the run.
  claim if reading is not none and (old self).condition() is not :faulty(_) {
    @lost == 0 and @condition() != :faulty(:no_answer)
  }

  // A head isn't ready if it didn't answer, or if either level is unmistakably a wheel.
  claim if @condition() is :ready {
    reading is some(levels)
      and levels.a < 1900 + (if old @pulse == :a { 600 } else { 0 })
      and levels.b < 1900 + (if old @pulse == :b { 600 } else { 0 })
  }

  // An axle is only counted as a wheel leaves the head, and so never in a test.
  claim if result is :forward | :backward {
    (old self).condition() is :covered and old @pulse is none
  }

  claim (@condition() is :faulty(_)) == ((old self).condition() is :faulty(_) or result is :failed)

  // Each sample moves the wheel by at most a quarter, to where the levels show it. It's counted
  // just when that takes it a whole passage from the side that it came from.
  claim if is_decoded and @condition() is not :faulty(_) {
    position = 4 * result.axles() + @passage.quarters()
    (old self).shows_wheel_at(reading, position)
      and (position - (old @passage).quarters()).abs() <= 1
      and (result is :nothing or @passage is :idle)
      and @is_in_step()
  }

  // Each sensor takes its own level once, and a level that no working sensor gives is a fault.
  claim if is_decoded and @condition() is not :faulty(_) {
    reading is some(levels)
      and @a.follows(old @a, levels.a, old @pulse == :a, old @lost)
      and @b.follows(old @b, levels.b, old @pulse == :b, old @lost)
  }

  // Unless there may have been no wheel, it has surely taken at most one step over one lost answer,
  // and none over two.
  claim if is_decoded and @condition() is not :faulty(_) {
    @a.could_have_stayed_bare(old @a) and @b.could_have_stayed_bare(old @b)
      or Int(@a.could_have_stepped(old @a)) + Int(@b.could_have_stepped(old @b)) + old @lost <= 2
  }

  // A step that begins or ends on both sensors needs a sure wheel on one that stays covered.
  claim if is_decoded and @condition() is not :faulty(_) and (old self).is_in_step() {
    if @a.is_covered and @b.is_covered or old @a.is_covered and old @b.is_covered {
      @a.surely_keeps_wheel(old @a) or @b.surely_keeps_wheel(old @b)
    }
  }

  // Only a pulse that meets a wheel spoils a test, and a wheel with no pulse clears the suspicion.
  claim if is_decoded and @condition() is not :faulty(_) {
    if @passage is :idle {
      @spoiled_tests <= old @spoiled_tests
    } else {
      @spoiled_tests <= if old @pulse is none { 0 } else { old @spoiled_tests + 1 }
    }
  }

  // A wheel starts the wait for a test again, and every other sample brings a round's end nearer.
  // Only a test that both sensors pass makes a head ready, and only a wheel or a fault undoes it.
  // A test has a second round just if its first has lost an answer.
  claim if is_decoded and @condition() is not :faulty(_) {
    has_gap = (old self).is_testing() and (old @has_gap or old @lost > 0)
    if @condition() is :covered {
      @is_beginning_quiet_spell()
    } else if passes_round {
      if has_gap and old @round is :first {
        @is_beginning(:second) and @is_ready() == (old self).is_tested()
      } else {
        @is_beginning_quiet_spell() and @is_ready()
      }
    } else {
      @samples_to_round_end(quiet_spell) == (old self).samples_to_round_end(quiet_spell) - 1
        and @round == old @round
        and @is_ready() == (old self).is_tested()
        and @has_gap == has_gap
    }
  }

  // Each sensor has to pass each test afresh, on its own levels, and is pulsed until it has.
  claim if is_decoded and @condition() is not :faulty(_) {
    (@pulse == :a) == @is_due_to_pulse(:a)
      and (@pulse == :b) == @is_due_to_pulse(:b)
      and reading is some(levels)
      and if @is_beginning(:first) {
        @a.hopeful_pulses() == 0 and @b.hopeful_pulses() == 0
      } else {
        @a.has_judged(old @a, levels.a, old @pulse == :a)
          and @b.has_judged(old @b, levels.b, old @pulse == :b)
      }
  }

  // Only a round that's passed can lift a floor while its sensor's level may have a wheel in it.
  claim if is_decoded and @condition() is not :faulty(_) and not passes_round {
    @a.has_lowered_floor_in_doubt(old @a, old @lost)
      and @b.has_lowered_floor_in_doubt(old @b, old @lost)
  }

  if @health is :faulty(_) { return :nothing }

  if reading is none and @lost < allowance {
    @lost += 1
    return :nothing
  }

  pulsed = @pulse.take()
  @decode(reading, pulsed, quiet_spell) catch fault {
    @health = :faulty(fault)
    :failed
  }
}

fn Head.decode(edit self, reading: Reading?, pulsed: Channel?, quiet_spell: QuietSpell) -> Event
    fails Fault {
  proved require @has_sent(pulsed)

  levels = reading else fail :no_answer
  lost = replace(edit @lost, 0)
  if @health is :uncalibrated {
    @calibrate(levels)
    return :nothing
  }

  if lost == 0 { @read_sensors(levels, pulsed, 0) } else { @read_after_loss(levels, pulsed, lost) }
  (next, outcome) = advance(@passage, @a.is_covered, @b.is_covered)
  if outcome is :skipped { fail :skipped_step }

  if next is :idle {
    @passage = :idle
    if @turn == 0 { @wait_for_test(quiet_spell) } else { @end_turn(lost) }
  } else {
    (surely_a, surely_b) = (@a.is_surely_covered(), @b.is_surely_covered())
    if not is_real_step(@passage, next, surely_a, surely_b) { fail :masked_by_drift }
    @abandon_test(pulsed)
    @passage = next
  }

  match outcome {
    :forward => :forward
    :backward => :backward
    :nothing | :turned_back | :skipped => :nothing
  }
}

// This is inlined, so that a head which has lost nothing doesn't pay for the sums on `lost`.
inline fn Head.read_sensors(edit self, levels: Reading, pulsed: Channel?, lost: Lost) fails Fault {
  proved require @has_sent(pulsed)

  read_channel(edit @a, :a, levels.a, pulsed, lost)
  read_channel(edit @b, :b, levels.b, pulsed, lost)
}

// Fails if there's any doubt about where the wheel went meanwhile.
fn Head.read_after_loss(edit self, levels: Reading, pulsed: Channel?, lost: Lost) fails Fault {
  proved require @has_sent(pulsed)

  (a, b) = (@a, @b)
  @read_sensors(levels, pulsed, lost)
  if @a.may_have_stayed_bare(a) and @b.may_have_stayed_bare(b) { return }

  seen_steps = Int(@a.is_covered != a.is_covered) + Int(@b.is_covered != b.is_covered)
  if is_ambiguous(seen_steps, lost) { fail :skipped_step }

  most_steps = Int(@a.may_have_changed(a)) + Int(@b.may_have_changed(b))
  if is_ambiguous(most_steps, lost) { fail :masked_by_drift }
}

// A passage has four steps, so some steps one way end just like the rest of the four the other way.
// They can only be told apart if there was no time for the rest, at a step a poll.
fn is_ambiguous(steps: Size, lost: Lost) -> Bool { 4 - steps <= 1 + lost }

fn Head.calibrate(edit self, levels: Reading) fails Fault {
  @a = Sensor.resting_at(levels.a) catch problem { fail :sensor(:a, problem) }
  @b = Sensor.resting_at(levels.b) catch problem { fail :sensor(:b, problem) }
  @health = :untested
}

inline fn read_channel(
  edit sensor: Sensor,
  channel: Channel,
  level: u16,
  pulsed: Channel?,
  lost: Lost,
) fails Fault {
  {
    if pulsed == channel { sensor.read_pulsed(level, lost) } else { sensor.read(level, lost) }
  } catch problem {
    fail :sensor(channel, problem)
  }
}

pub spec fn Head.sensor(self, channel: Channel) -> Sensor {
  if channel is :a { @a } else { @b }
}

// It has yet to answer.
pub spec fn Head.is_new(self) -> Bool { self == Head { lost: @lost } }

pub spec fn Head.is_calibrated(self) -> Bool { @health is not :uncalibrated }

// It has passed a test since its last wheel, so it's ready unless its latest answer was lost.
pub spec fn Head.is_tested(self) -> Bool { @health is :sound }

// Any pulse that was due has been taken for the sample that's being decoded.
spec fn Head.has_sent(self, pulsed: Channel?) -> Bool {
  @pulse is none and if pulsed is some(channel) { @is_due_to_pulse(channel) }
}

// The wheel is where the covered sensors show it.
pub spec fn Head.is_in_step(self) -> Bool {
  quarter = @passage.quarters().floor_mod(4)
  @a.is_covered == (quarter is 1 | 2) and @b.is_covered == (quarter is 2 | 3)
}

pub spec fn Event.axles(self) -> Int { Int(self is :forward) - Int(self is :backward) }

// Whether a reading, less the pulse that it was taken with, is of a wheel at a position in
// quarters.
spec fn Head.shows_wheel_at(self, reading: Reading?, position: Int) -> Bool {
  levels = reading else return false
  quarter = position.floor_mod(4)
  @a.is_wheel(levels.a - 600 * Int(@pulse == :a)) == (quarter is 1 | 2)
    and @b.is_wheel(levels.b - 600 * Int(@pulse == :b)) == (quarter is 2 | 3)
}
