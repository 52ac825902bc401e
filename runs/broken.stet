// Runs of a head that has a stuck or nearly dead sensor.

import ../core/head { Allowance, Channel, Condition, Head, QuietSpell, most_turns }
import ./hardware { answer_with }

// Has one sensor of a head stick at a level, at any point in the head's life, while the other gives
// any levels at all. It's then blind to wheels and pulses alike.
pub fn stick(
  start: Head,
  channel: Channel,
  stuck: u16,
  others: [u16?],
  quiet_spell: QuietSpell,
  allowance: Allowance = 0,
) -> Condition {
  // It may have just passed a round, of up to 21 answers. Its pulse in the next test finds it out.
  spec deadline = quiet_spell + 22

  // No section can be clear on such a head's word for longer than one round of tests.
  claim if others.count(other => other is not none) >= deadline { result is not :ready }

  var unit = start
  spec var answers = 0
  for done, other in others {
    invariant answers == others[..done].count(seen => seen is not none)

    // A low level fails the sensor's next pulse, and a high one looks like a wheel without a pulse.
    invariant if answers > 0 and unit.condition() is not :faulty(_) {
      sensor = unit.sensor(channel)
      left = unit.samples_to_round_end(quiet_spell)
      unit.is_calibrated()
        and sensor.last_level == stuck
        and if stuck >= sensor.rest() + 400 {
          unit.pulse != channel and (not unit.is_tested() or answers == 1)
        } else if unit.is_testing() and unit.has_passed(channel) {
          answers + left <= most_turns(:first) - Int(channel is :b)
        } else {
          to_pulse = if unit.is_testing() {
            2 - Int(unit.pulse == channel or unit.is_in_last_turn())
          } else {
            unit.samples_to_test(quiet_spell) + 1 + Int(channel is :b)
          }

          (unit.pulse == channel) == unit.is_turn_of(channel)
            and (not unit.is_tested() or answers + to_pulse <= deadline)
        }
    }

    _ = unit.step(answer_with(channel, stuck, other), quiet_spell, allowance)
    spec answers += Int(other is not none)
  }

  unit.condition()
}

// How far a nearly dead sensor's level can move. It takes 400 to see a wheel.
pub type Swing = u16 where it < 400

// The lowest level of that swing, which may be anywhere in the converter's range.
pub type Base = u16 where it <= 4095

// A wheel moves the sensor's base by `shift`, up if it's arriving and down if it's leaving.
pub data FeebleSample { swing: Swing, shift: u16, other: u16? }

// Does what `stick` does, to a sensor that still responds a little to wheels, pulses and noise.
pub fn enfeeble(
  start: Head,
  channel: Channel,
  first_base: Base,
  is_arriving: Bool,
  samples: [FeebleSample],
  quiet_spell: QuietSpell,
  allowance: Allowance = 0,
) -> Condition {
  // It may pass the round that's under way, and then fails the next test's. Each takes up to 21.
  spec deadline = quiet_spell + 42

  // Such a sensor never passes for a working one, whenever and however fast the wheel moves.
  claim if samples.count(sample => sample.other is not none) >= deadline { result is not :ready }

  var unit = start, base = first_base
  spec var answers = 0
  for done, sample in samples {
    invariant base <= 4095
    invariant answers == samples[..done].count(seen => seen.other is not none)

    // It can only pass a test that was under way when it failed.
    invariant if answers > 0 and unit.condition() is not :faulty(_) {
      sensor = unit.sensor(channel)
      left = unit.samples_to_round_end(quiet_spell)
      may_pass = unit.has_passed(channel) or sensor.has_risen and not is_arriving
      unit.is_calibrated()
        and (if is_arriving { sensor.last_level < base + 400 } else { sensor.last_level >= base })
        and if unit.is_testing() and may_pass {
          answers + left <= most_turns(:first)
        } else {
          not unit.is_tested() or answers + left <= deadline
        }
    }

    shift = if is_arriving { Int(sample.shift) } else { -Int(sample.shift) }
    base = u16((base + shift).clamp(0, 4095))
    _ = unit.step(answer_with(channel, base + sample.swing, sample.other), quiet_spell, allowance)
    spec answers += Int(sample.other is not none)
  }

  unit.condition()
}

// All that any number of wheels add to a sensor.
pub type TotalField = u16 where it <= 4095

pub data TrafficSample { swing: Swing, field: TotalField, other: u16? }

// The wheels at one sensor, in the polls that had an answer. Each raises the field and lowers it.
pub data Traffic {
  field: TotalField = 0,
  is_arriving: Bool = false,
  wheels: Size = 0,          // Those that have begun to leave.
  since_wheel: Size = 7,     // The polls since the last of those was at its nearest.
  is_crowded: Bool = false,  // One came within six polls of that.
}

fn Traffic.observe(edit self, field: TotalField, polls: Size) {
  @since_wheel += polls
  if field > @field {
    @is_arriving = true
    if @since_wheel <= 6 { @is_crowded = true }
  } else if field < @field and @is_arriving {
    (@is_arriving, @since_wheel) = (false, polls)
    @wheels += 1
  }

  @field = field
}

pub data TrafficOutcome { has_passed: Bool, has_lost: Bool, traffic: Traffic }

// Runs a head to the end of its next test, while any wheels come and go at a nearly dead sensor.
pub fn test_under_traffic(
  start: Head,
  channel: Channel,
  rest: Base,
  samples: [TrafficSample],
  quiet_spell: QuietSpell,
  allowance: Allowance,
) -> TrafficOutcome {
  require start.turn == 0

  // If the test loses an answer, no wheel can pass it for the sensor, and nor can two.
  claim if result.has_passed and result.has_lost { result.traffic.wheels >= 3 }

  // Nor can a train of any length, unless its wheels follow each other as fast as pulses do.
  claim if result.has_passed and result.has_lost and samples.all(sample => sample.swing < 300) {
    result.traffic.is_crowded
  }

  var unit = start, traffic = Traffic {}, has_lost = false, polls: Size = 0
  for done, sample in samples {
    invariant if unit.is_testing() and unit.condition() is not :faulty(_) {
      (unit.pulse == channel) == unit.is_due_to_pulse(channel)
        and not (unit.sensor(channel).has_risen and unit.is_turn_of(channel))
    }

    invariant if unit.is_testing() and unit.condition() is not :faulty(_) {
      sensor = unit.sensor(channel)
      has_faint_pulses = samples[..done].all(seen => seen.swing < 300)
      polls == unit.lost
        and (if has_lost { unit.has_gap or unit.lost > 0 })
        and rest + traffic.field
          <= sensor.last_level
          < rest + traffic.field + if has_faint_pulses { 300 } else { 400 }
        and (not sensor.has_risen or traffic.is_arriving)
        and sensor.good_pulses <= traffic.wheels
        and if has_faint_pulses and not traffic.is_crowded {
          sensor.good_pulses <= 1
            or unit.round is :second
              and sensor.good_pulses == 2
              and not sensor.has_risen
              and traffic.since_wheel <= 3
              and (unit.pulse == channel or unit.is_in_last_turn())
        }
    }

    is_testing = unit.turn > 0
    reading = answer_with(channel, rest + sample.field + sample.swing, sample.other)
    polls += 1
    if reading is none {
      has_lost = true
    } else {
      traffic.observe(sample.field, replace(edit polls, 0))
    }

    if not is_testing { (has_lost, traffic.wheels) = (false, 0) }

    _ = unit.step(reading, quiet_spell, allowance)
    if is_testing and unit.turn == 0 and unit.is_ready() {
      return TrafficOutcome { has_passed: true, has_lost, traffic }
    }
  }

  TrafficOutcome { has_passed: false, has_lost, traffic }
}
