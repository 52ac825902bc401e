// Runs of a head whose sensors drift anywhere in their range.

import ../core/head { Allowance, Channel, Condition, Head, QuietSpell, Reading }
import ../core/sensor { Sensor }
import ./hardware { Drift, FineRest, Move, Noise, PulseHeight, Rest, level, other_than }
import ./link { Link }
import ./working { Idling, is_passing }

// These cover a sensor with 75% of its gain or more, even if that changes from sample to sample.
pub type FairWheelHeight = Int where 1200 <= it <= 1900
pub type FairPulseHeight = Int where 450 <= it <= 600

pub data DriftingResponse {
  drift: Drift,
  noise: Noise,
  wheel: FairWheelHeight,
  pulse: FairPulseHeight,
}

pub data DriftingSample {
  move: Move,
  a: DriftingResponse,
  b: DriftingResponse,
  is_lost: Bool = false,
}

pub data DriftingWalk { position: Int, counted: Int, condition: Condition }

// Does what `walk` does, while each sensor drifts anywhere in its range, with or without a wheel
// over it. The first answer calibrates the head.
pub fn walk_with_drift(
  start_a: FineRest,
  start_b: FineRest,
  quiet_spell: QuietSpell,
  samples: [DriftingSample],
  allowance: Allowance = 0,
) -> DriftingWalk {
  // A head that lets its sections clear has no wheel over it, and has missed and invented none.
  claim if result.condition is :ready { result.position == 4 * result.counted }

  var unit = Head.new(), position = 0, counted = 0, rest_a = start_a, rest_b = start_b
  var link = Link {}

  // The wheel's position and the resting levels, as they were at the last answer.
  spec var answered_at = 0
  spec var last_a = Int(start_a)
  spec var last_b = Int(start_b)
  for sample in samples {
    invariant link.agrees_with(unit, allowance) and link.accounts_for_start_of(unit)
    invariant if link.answers == 0 { position == 0 and answered_at == 0 and counted == 0 }
    invariant (position - answered_at).abs() <= link.run
    invariant (rest_a - last_a).abs() <= link.run and (rest_b - last_b).abs() <= link.run
    invariant if link.answers > 0 and unit.condition() is not :faulty(_) {
      unit.is_calibrated()
        and (not unit.is_testing() or not unit.a.is_covered and not unit.b.is_covered)
        and sees_wheels(unit.a, last_a)
        and sees_wheels(unit.b, last_b)
    }

    invariant if link.answers > 0 and unit.condition() is not :faulty(_) {
      unit.is_in_step()
        and has_read(unit.a, last_a, answered_at.floor_mod(4) is 1 | 2)
        and has_read(unit.b, last_b, answered_at.floor_mod(4) is 2 | 3)
    }

    // Drift may keep a sensor covered, which puts the head's idea of the wheel out by a quarter.
    invariant if link.answers > 0 and unit.condition() is not :faulty(_) {
      believed = 4 * counted + unit.passage.quarters()
      answered_at == believed
        or (answered_at - believed).abs() == 1 and covered(answered_at) < covered(believed)
    }

    if link.answers > 0 { position += sample.move.quarters }
    rest_a = drifted(rest_a, sample.a.drift)
    rest_b = drifted(rest_b, sample.b.drift)
    quarter = position.floor_mod(4)
    wheel_a = sample.a.wheel * Int(quarter is 1 | 2)
    wheel_b = sample.b.wheel * Int(quarter is 2 | 3)
    reading = Reading {
      a: level(rest_a / 1024 + sample.a.noise, unit.pulse == :a, wheel_a, sample.a.pulse),
      b: level(rest_b / 1024 + sample.b.noise, unit.pulse == :b, wheel_b, sample.b.pulse),
    }

    match unit.step(link.carry(reading, sample.is_lost), quiet_spell, allowance) {
      :forward => counted += 1
      :backward => counted -= 1
      :nothing | :failed => {}
    }

    if not sample.is_lost {
      // A head only carries on if the wheel has really taken no more than one step.
      prove if unit.condition() is not :faulty(_) { (position - answered_at).abs() <= 1 }
      spec answered_at = position
      spec last_a = rest_a
      spec last_b = rest_b
    }
  }

  DriftingWalk { position, counted, condition: unit.condition() }
}

// A sensor's floor is below any level that it can give at rest.
spec fn has_true_floor(sensor: Sensor, rest: Int) -> Bool {
  sensor.floor <= max(rest - 100 * 1024, 500 * 1024)
}

// A true floor keeps a wheel from being released. An uncovered sensor would have lost its signal if
// its baseline were too high to see one arrive.
spec fn sees_wheels(sensor: Sensor, rest: Int) -> Bool {
  has_true_floor(sensor, rest) and (sensor.is_covered or sensor.rest() <= rest / 1024 + 501)
}

// A wheel's level is far above any that the sensor gives without one, and those are in doubt.
spec fn has_read(sensor: Sensor, rest: Int, has_wheel: Bool) -> Bool {
  signal = sensor.last_level - 600 * Int(sensor.was_pulsed) - rest / 1024
  rest <= sensor.ceiling
    and if has_wheel { sensor.is_covered and signal >= 950 } else { signal <= 100 }
}

// How many sensors a wheel covers at a position.
spec fn covered(position: Int) -> Int { 2 - (position.floor_mod(4) - 2).abs() }

// The drift stops at the ends of the range.
fn drifted(rest: FineRest, drift: Drift) -> FineRest { FineRest.of(rest + drift) else rest }

// The most noise with which README.md promises the full rate of drift.
pub type QuietNoise = Int where -70 <= it <= 70

pub data QuietResponse { drift: Drift, noise: QuietNoise }
pub data QuietSample { a: QuietResponse, b: QuietResponse, is_lost: Bool = false }

// Starts a head that no wheel comes near, while each sensor drifts anywhere in its range.
pub fn idle_with_drift(
  start_a: FineRest,
  start_b: FineRest,
  quiet_spell: QuietSpell,
  samples: [QuietSample],
  allowance: Allowance = 0,
) -> Idling {
  // Drift never makes it faulty, whatever the quiet spell, and whichever answers it may lose.
  claim (result.condition is :faulty(_)) == (result.link.longest_run > allowance)

  // Nor does drift ever look like a wheel, or undo a test.
  claim result.condition is not :covered
  claim if result.has_been_ready and result.link.run == 0 {
    result.condition is :ready | :faulty(_)
  }

  var unit = Head.new(), has_been_ready = false, link = Link {}, rest_a = start_a, rest_b = start_b

  // The resting levels, as they were at the last answer.
  spec var last_a = Int(start_a)
  spec var last_b = Int(start_b)
  for sample in samples {
    invariant link.agrees_with(unit, allowance) and link.accounts_for_start_of(unit)
    invariant (unit.condition() is :faulty(_)) == (link.longest_run > allowance)
    invariant if has_been_ready { unit.is_tested() or unit.condition() is :faulty(_) }
    invariant (rest_a - last_a).abs() <= link.run and (rest_b - last_b).abs() <= link.run
    invariant if link.answers > 0 and unit.condition() is not :faulty(_) {
      unit.passage is :idle and keeps_up(unit, :a, last_a) and keeps_up(unit, :b, last_b)
    }

    rest_a = drifted(rest_a, sample.a.drift)
    rest_b = drifted(rest_b, sample.b.drift)
    reading = Reading {
      a: level(with_noise(rest_a, sample.a.noise), unit.pulse == :a),
      b: level(with_noise(rest_b, sample.b.noise), unit.pulse == :b),
    }

    _ = unit.step(link.carry(reading, sample.is_lost), quiet_spell, allowance)
    if unit.is_ready() { has_been_ready = true }
    if not sample.is_lost {
      spec last_a = rest_a
      spec last_b = rest_b
    }
  }

  Idling { has_been_ready, link, condition: unit.condition() }
}

// A baseline only lags by the noise, since beyond that every level moves it the right way.
spec fn keeps_up(unit: Head, channel: Channel, rest: Int) -> Bool {
  sensor = unit.sensor(channel)
  not sensor.is_covered
    and (sensor.baseline - rest).abs() <= 71 * 1024 + sensor.owed_steps
    and (unit.pulse != channel or sensor.owed_steps == 0 and sensor.last_level <= 1500)
    and sensor.floor >= rest - 273 * 1024 - 6 * unit.turn
    and is_passing(unit, channel, rest / 1024, noise: 70)
}

// README.md's range for a resting level includes its noise.
fn with_noise(rest: FineRest, noise: Noise) -> Int { (rest / 1024 + noise).clamp(500, 1500) }

// What a wheel adds to a sensor, anywhere from far off to squarely over it.
pub type Field = u16 where it <= 1900

pub data LeavingSample {
  drift: Drift,
  noise: Noise,
  wheel: Field,
  other_noise: Noise,
  is_lost: Bool = false,
}

// `has_gone` is whether an answer has come since then, without making the head faulty.
pub data Aftermath { has_gone: Bool, link: Link, condition: Condition }

// Starts a head, and lets wheels do anything on one sensor until `departure`. That sensor drifts
// anywhere in its range, before and after, while the other rests.
pub fn drift_after_wheel(
  channel: Channel,
  start: FineRest,
  other_rest: Rest,
  departure: Size,
  samples: [LeavingSample],
  quiet_spell: QuietSpell,
  allowance: Allowance = 0,
) -> Aftermath {
  // With no wheel near it, the head is never faulty for something that a wheel would have to do.
  // A sensor may still have drifted too far from its baseline to pass.
  claim if result.has_gone and result.condition is :faulty(fault) {
    fault is :sensor(_, _) or result.link.excuses(fault, allowance)
  }

  var unit = Head.new(), link = Link {}, rest = start, has_gone = false
  spec var last_rest = Int(start)  // This is as it was at the last answer.
  for done, sample in samples {
    invariant link.agrees_with(unit, allowance) and link.accounts_for_start_of(unit)
    invariant (rest - last_rest).abs() <= link.run
    invariant if has_gone { done > departure and link.answers > 0 }
    invariant if has_gone and unit.condition() is :faulty(fault) {
      fault is :sensor(_, _) or link.excuses(fault, allowance)
    }

    invariant if link.answers > 0 and unit.condition() is not :faulty(_) {
      (sensor, resting) = (unit.sensor(channel), unit.sensor(other_than(channel)))
      unpulsed = sensor.last_level - 600 * Int(sensor.was_pulsed)
      unit.is_in_step()
        and unit.spoiled_tests < 3
        and not resting.is_covered
        and (resting.rest() - other_rest).abs() <= 100
        and last_rest <= sensor.ceiling
        and if has_gone { (unpulsed - last_rest / 1024).abs() <= 100 }
    }

    rest = drifted(rest, sample.drift)
    wheel = if done < departure { sample.wheel } else { 0 }
    drifting = level(with_noise(rest, sample.noise), unit.pulse == channel, wheel)
    other = level(other_rest + sample.other_noise, unit.pulse == other_than(channel))
    reading = hardware.reading_with(channel, drifting, other)
    _ = unit.step(link.carry(reading, sample.is_lost), quiet_spell, allowance)
    if not sample.is_lost {
      spec last_rest = rest
    }

    if done >= departure and not sample.is_lost and unit.condition() is not :faulty(_) {
      has_gone = true
    }
  }

  Aftermath { has_gone, link, condition: unit.condition() }
}

// What a wheel adds beyond 2.6 times a pulse, which is 1560 at full gain.
pub type Surplus = Int where 0 <= it <= 340

pub data StandingSample { drift: Drift, noise: Noise, earlier_pulse: PulseHeight, other: u16? }
pub data Stand { was_seen: Bool, condition: Condition }

// Starts a head, and in a later sample stops a wheel for good on one sensor, which drifts all the
// while. That sensor may have any gain, and any others before then. The other gives any levels.
pub fn stand(
  channel: Channel,
  start: FineRest,
  arrival: Size,
  pulse: PulseHeight,
  surplus: Surplus,
  samples: [StandingSample],
  quiet_spell: QuietSpell,
  allowance: Allowance = 0,
) -> Stand {
  // Once a head has seen the wheel, it never passes a test, however weak the sensor is.
  claim if result.was_seen { result.condition is not :ready }

  wheel = pulse * 13 / 5 + surplus
  var unit = Head.new(), rest = start, was_seen = false
  for done, sample in samples {
    invariant unit.is_new() or unit.is_calibrated()
    invariant if was_seen {
      done > arrival and unit.is_calibrated() and not unit.is_tested()
    }

    // A pulse that's under 199 never passes, even with the help of noise and drift.
    invariant if unit.is_calibrated() and unit.condition() is not :faulty(_) {
      sensor = unit.sensor(channel)
      last_rest = rest + unit.lost  // This is the most that it can have been at the last answer.
      (if done <= arrival or was_seen and pulse >= 199 { has_true_floor(sensor, last_rest) })
        and if was_seen {
          sensor.last_level <= last_rest / 1024 + 100 + wheel + pulse
            and (not unit.is_testing() or not unit.has_passed(channel))
        }
    }

    rest = drifted(rest, sample.drift)

    // README.md's range for a resting level includes its noise.
    resting = max(rest / 1024 + sample.noise, 500)
    own = if done < arrival {
      level(resting, unit.pulse == channel, pulse: sample.earlier_pulse)
    } else {
      level(resting, unit.pulse == channel, wheel, pulse)
    }

    // With a true floor, no pulse on top of the wheel is good, so no round restores that floor.
    prove if was_seen and unit.is_testing() and unit.condition() is not :faulty(_) {
      sensor = unit.sensor(channel)
      sensor.good_pulses_after(own, unit.pulse == channel) <= sensor.good_pulses
    }

    _ = unit.step(hardware.answer_with(channel, own, sample.other), quiet_spell, allowance)
    if done == arrival and sample.other is not none and unit.condition() is :covered {
      was_seen = true
    }
  }

  Stand { was_seen, condition: unit.condition() }
}
