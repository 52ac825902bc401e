// Rules that are about a run of samples, and not one call. Each drives a real Head.

import ./core/head { Allowance, Channel, Condition, Fault, Head, QuietSpell, Reading }
import ./core/sensor { Sensor }

// What the link to a head has done. `run` is the number of answers lost since the last one came.
pub data Link { answers: Size = 0, run: Size = 0, longest_run: Size = 0 }

fn Link.carry(edit self, reading: Reading, is_lost: Bool) -> Reading? {
  if is_lost {
    @run += 1
  } else {
    @run = 0
    @answers += 1
  }

  @longest_run = max(@longest_run, @run)
  if is_lost { none } else { reading }
}

// A head that isn't faulty has never lost too many, and knows how many it has just lost.
spec fn Link.agrees_with(self, unit: Head, allowance: Int) -> Bool {
  unit.condition() is :faulty(_) or unit.lost == @run and @run <= @longest_run <= allowance
}

spec fn Link.excuses(self, fault: Fault, allowance: Int) -> Bool {
  fault is :no_answer and @longest_run > allowance
}

// The most answers that its losses can have added to a test.
spec fn Link.delay(self) -> Int {
  if @longest_run > 0 { 20 } else { 0 }
}

// A new head waits for its first answer.
spec fn Link.accounts_for_start_of(self, unit: Head) -> Bool {
  unit.condition() is :faulty(_) or if @answers == 0 { unit.is_new() } else { unit.is_calibrated() }
}

// Has a head lose some answers in a row, at any point in its life.
pub fn fall_silent(
  start: Head,
  polls: Size,
  quiet_spell: QuietSpell,
  allowance: Allowance,
) -> Condition {
  claim if polls > allowance { result is :faulty(_) }

  // No section is clear on the word of a head that can't see a wheel arrive.
  claim if polls > 0 { result is not :ready }

  var unit = start
  for done in 0..polls {
    invariant unit.condition() is :faulty(_) or done == 0 or done <= unit.lost <= allowance

    _ = unit.step(none, quiet_spell, allowance)
  }

  unit.condition()
}

// A working sensor, with room for far more noise and far weaker wheels than the rig has.
pub type Rest = Int where 600 <= it <= 1400
pub type Noise = Int where -100 <= it <= 100
pub type WheelHeight = Int where 600 <= it <= 1900

// What one sensor makes of one sample. It only adds `wheel` if a wheel is over it.
pub data Response { noise: Noise, wheel: WheelHeight }

pub table Move | quarters: Int {
  back         | -1
  stay         | 0
  on           | 1
}

pub data Sample { move: Move, a: Response, b: Response, is_lost: Bool = false }

// What the wheels did that could make a working head look faulty.
pub data Strain {
  interruptions: Size = 0,       // The pulses that met a wheel.
  brief_touches: Size = 0,       // The times that one was gone again after a single answer.
  longest_stay: Size = 0,        // The most samples in a row that had one.
  has_weak_wheel: Bool = false,  // A sensor read 1600 or less under one.
  // The most samples with a wheel or a pulse since the head was last ready.
  longest_wait: Size = 0,
  loudest_noise: Size = 0,
  // One had moved two quarters after a lost answer, or had moved at all after two.
  has_unseen_move: Bool = false,
}

pub data Walk { position: Int, counted: Int, strain: Strain, link: Link, condition: Condition }

// Starts a head, and rolls an endless train to and fro over it. A position is a quarter of a
// wheel's passage: 0 is short of the head, 1 is on a, 2 is on both, 3 is on b, and 4 is past it,
// which is also short of the head for the next wheel.
pub fn walk(
  rest_a: Rest,
  rest_b: Rest,
  quiet_spell: QuietSpell,
  samples: [Sample],
  allowance: Allowance = 0,
) -> Walk {
  spec is_between_wheels = result.position.floor_mod(4) == 0

  claim if result.condition is :faulty(fault) {
    result.strain.excuses(fault, rest_a, rest_b) or result.link.excuses(fault, allowance)
  }

  // Otherwise, at each answer, it's covered just when a wheel is over it, and between wheels, its
  // count is the number that are really past it.
  claim if result.condition is not :faulty(_) and result.link.run == 0 {
    (result.condition is not :covered) == is_between_wheels
      and if is_between_wheels { result.position == 4 * result.counted }
  }

  var unit = Head.new(), position = 0, counted = 0, stay = 0, wait = 0, strain = Strain {}
  var link = Link {}, answered_at = 0, has_just_arrived = false
  _ = unit.step(Reading { a: u16(rest_a), b: u16(rest_b) }, quiet_spell)
  for sample in samples {
    invariant link.agrees_with(unit, allowance) and (position - answered_at).abs() <= link.run
    invariant unit.is_calibrated() and unit.spoiled_tests <= strain.interruptions
    invariant (unit.a.rest() - rest_a).abs() <= 100 and (unit.b.rest() - rest_b).abs() <= 100
    invariant 0 <= stay <= strain.longest_stay and (stay == 0) == (answered_at.floor_mod(4) == 0)
    invariant 0 <= wait <= strain.longest_wait and strain.loudest_noise <= 100
    invariant if has_just_arrived { stay > 0 }
    invariant if unit.condition() is not :faulty(_) {
      answered_at == 4 * counted + unit.passage.quarters()
        and unit.is_in_step()
        and unit.spoiled_tests <= strain.brief_touches + Int(has_just_arrived)
    }

    invariant if unit.condition() is not :faulty(_) {
      unit.a.ceiling <= (rest_a + 201) * 1024 + stay + 3 * Int(unit.pulse != :a)
        and unit.b.ceiling <= (rest_b + 201) * 1024 + stay + 3 * Int(unit.pulse != :b)
        and shows_real_wheel(unit.a, rest_a, stay, strain)
        and shows_real_wheel(unit.b, rest_b, stay, strain)
    }

    invariant if unit.condition() is not :faulty(_) and strain.longest_wait < 100_000 {
      slack = if unit.is_tested() and unit.turn == 0 { 0 } else { wait }
      unit.a.floor >= (rest_a - 300) * 1024 - slack
        and unit.b.floor >= (rest_b - 300) * 1024 - slack
    }

    invariant if unit.condition() is not :faulty(_) {
      (strain.may_hide_strength(rest_a) or is_passing(unit, :a, rest_a, strain.loudest_noise))
        and (strain.may_hide_strength(rest_b) or is_passing(unit, :b, rest_b, strain.loudest_noise))
    }

    invariant if unit.condition() is :faulty(fault) {
      strain.excuses(fault, rest_a, rest_b) or link.excuses(fault, allowance)
    }

    position += sample.move.quarters
    quarter = position.floor_mod(4)
    wheel_a = sample.a.wheel * Int(quarter is 1 | 2)
    wheel_b = sample.b.wheel * Int(quarter is 2 | 3)
    reading = Reading {
      a: level(rest_a + sample.a.noise, unit.pulse == :a, wheel_a),
      b: level(rest_b + sample.b.noise, unit.pulse == :b, wheel_b),
    }

    if unit.is_ready() and unit.turn == 0 { wait = 0 }

    // A poll that had no answer is taken to be like the next one that has.
    polls = 1 + link.run
    answer = link.carry(reading, sample.is_lost)
    if answer is not none {
      if (position - answered_at).abs() + polls >= 4 { strain.has_unseen_move = true }
      answered_at = position
      if quarter == 0 and has_just_arrived { strain.brief_touches += 1 }
      has_just_arrived = quarter != 0 and stay == 0
      stay = if quarter == 0 { 0 } else { stay + polls }
      strain.longest_stay = max(strain.longest_stay, stay)
      if quarter != 0 and unit.pulse is not none { strain.interruptions += 1 }
      if quarter != 0 or unit.pulse is not none { wait += polls }
      strain.longest_wait = max(strain.longest_wait, wait)
      strain.loudest_noise =
        max(strain.loudest_noise, max(sample.a.noise.abs(), sample.b.noise.abs()))
      if quarter is 1 | 2 and reading.a <= 1600 { strain.has_weak_wheel = true }
      if quarter is 2 | 3 and reading.b <= 1600 { strain.has_weak_wheel = true }
    }

    match unit.step(answer, quiet_spell, allowance) {
      :forward => counted += 1
      :backward => counted -= 1
      :nothing | :failed => {}
    }
  }

  Walk { position, counted, strain, link, condition: unit.condition() }
}

// A working head is only given up on if wheels come and go with its pulses, as crosstalk does, if
// one is weak enough and stays long enough to be drift, if noise hides a sensor's strength, or if a
// wheel has moved while answers were lost, and could have got there by going either way.
spec fn Strain.excuses(self, fault: Fault, rest_a: Int, rest_b: Int) -> Bool {
  match fault {
    :crosstalk => @interruptions >= 3 and @brief_touches >= 2
    :masked_by_drift => @has_weak_wheel and @longest_stay >= 200_000
    :sensor(:a, :no_response) => @may_hide_strength(rest_a)
    :sensor(:b, :no_response) => @may_hide_strength(rest_b)
    :skipped_step => @has_unseen_move
    :no_answer | :sensor(_, _) => false
  }
}

// After a long wait, a sensor that rests high has to show that it isn't a weak one under a wheel.
// proved.tests has the wheel that would hide if it didn't.
spec fn Strain.may_hide_strength(self, rest: Int) -> Bool {
  @longest_wait >= 100_000 and rest + 6 * @loudest_noise > 1500
}

// A working sensor that's covered has read a wheel, and only a wheel's first answer has a pulse.
spec fn shows_real_wheel(sensor: Sensor, rest: Int, stay: Int, strain: Strain) -> Bool {
  if not sensor.is_covered { return true }
  if sensor.was_pulsed { return sensor.last_level >= rest + 1100 and stay <= 3 }
  sensor.last_level >= rest + 500 and (sensor.last_level > 1600 or strain.has_weak_wheel)
}

// In a test, every pulse of a working sensor is good. A second round takes two more.
spec fn is_passing(unit: Head, channel: Channel, rest: Int, noise: Int) -> Bool {
  if unit.turn == 0 { return true }

  sensor = unit.sensor(channel)
  (needed, turns_done) = if unit.turn <= 21 {
    (1, unit.turn - 1 - Int(channel is :b))
  } else {
    (3, unit.turn - 20 - Int(channel is :a))
  }

  if sensor.needed_pulses != needed { return false }
  if turns_done >= 2 * needed {
    return sensor.trial is :passed and sensor.good_pulses == needed and unit.pulse != channel
  }

  is_first_turn = unit.turn is 1 | 22
  sensor.good_pulses == (turns_done + Int(is_first_turn)) / 2
    and (unit.pulse == channel) == (turns_done % 2 == 0)
    and if turns_done % 2 == 0 or is_first_turn {
      sensor.trial is :due and sensor.last_level <= rest + noise
    } else {
      sensor.trial is :risen and sensor.last_level >= rest + 600 - noise
    }
}

// What a sensor reads, from its resting level with noise, and what any wheel and pulse add to that.
fn level(resting: Int, is_pulsed: Bool, wheel: Int = 0, pulse: Int = 600) -> u16 {
  u16(resting + wheel + pulse * Int(is_pulsed))
}

// What a pulse adds to a sensor of any gain, from dead to full.
pub type PulseHeight = Int where 0 <= it <= 600

pub data IdleResponse { noise: Noise, pulse: PulseHeight }
pub data IdleSample { a: IdleResponse, b: IdleResponse, is_lost: Bool = false }

pub data Idling { has_been_ready: Bool, link: Link, condition: Condition }

// Starts a head that no wheel comes near, and whose sensors may weaken or recover at any time.
pub fn idle(
  rest_a: Rest,
  rest_b: Rest,
  quiet_spell: QuietSpell,
  samples: [IdleSample],
  allowance: Allowance = 0,
) -> Idling {
  // With full pulses, it's faulty just when it has lost more answers in a row than it may.
  claim if samples.all(sample => sample.has_full_pulses()) {
    (result.condition is :faulty(_)) == (result.link.longest_run > allowance)
  }

  // Neither noise nor a weak pulse turns a clear section into an occupied one.
  claim if result.has_been_ready and result.link.run == 0 {
    result.condition is :ready | :faulty(_)
  }

  // Every test ends in a verdict, so no section is left occupied without a reason.
  claim if samples.count(sample => not sample.is_lost) >= quiet_spell + 22 + result.link.delay()
      and result.link.run == 0 {
    result.condition is :ready | :faulty(_)
  }

  var unit = Head.new(), has_been_ready = false, link = Link {}
  for done, sample in samples {
    invariant link.agrees_with(unit, allowance) and link.accounts_for_start_of(unit)
    invariant link.answers == samples[..done].count(seen => not seen.is_lost)
    invariant if has_been_ready { unit.is_tested() or unit.condition() is :faulty(_) }
    invariant if samples[..done].all(seen => seen.has_full_pulses())
        and link.longest_run <= allowance {
      unit.condition() is not :faulty(_)
        and is_passing(unit, :a, rest_a, noise: 100)
        and is_passing(unit, :b, rest_b, noise: 100)
        and if link.answers > 0 {
          unit.a.floor >= (rest_a - 300) * 1024 - 3 * unit.turn
            and unit.b.floor >= (rest_b - 300) * 1024 - 3 * unit.turn
        }
    }

    invariant if link.answers > 0 and unit.condition() is not :faulty(_) {
      unit.is_calibrated()
        and unit.passage is :idle
        and unit.is_in_step()
        and (unit.a.rest() - rest_a).abs() <= 100
        and (unit.b.rest() - rest_b).abs() <= 100
        and (link.longest_run > 0 or not unit.has_gap and unit.turn <= 21)
        and (unit.is_tested()
          or link.answers + unit.samples_to_round_end(quiet_spell)
            <= quiet_spell + 22 + 20 * Int(unit.turn > 21))
    }

    reading = Reading {
      a: level(rest_a + sample.a.noise, unit.pulse == :a, pulse: sample.a.pulse),
      b: level(rest_b + sample.b.noise, unit.pulse == :b, pulse: sample.b.pulse),
    }

    _ = unit.step(link.carry(reading, sample.is_lost), quiet_spell, allowance)
    if unit.is_ready() { has_been_ready = true }
  }

  Idling { has_been_ready, link, condition: unit.condition() }
}

spec fn IdleSample.has_full_pulses(self) -> Bool { @a.pulse == 600 and @b.pulse == 600 }

// A drifting sensor's resting level, and how far that moves in a sample, in 1,024ths of a count.
pub type FineRest = Int where 500 * 1024 <= it <= 1500 * 1024
pub type Drift = Int where -1 <= it <= 1

// These cover a sensor with 75% of its gain or more, even if that changes from sample to sample.
pub type FairWheelHeight = Int where 1200 <= it <= 1900
pub type FairPulseHeight = Int where 450 <= it <= 600

pub data DriftingResponse {
  drift: Drift,
  noise: Noise,
  wheel: FairWheelHeight,
  pulse: FairPulseHeight,
}

pub data DriftingSample {
  move: Move,
  a: DriftingResponse,
  b: DriftingResponse,
  is_lost: Bool = false,
}

pub data DriftingWalk { position: Int, counted: Int, condition: Condition }

// Does what `walk` does, while each sensor drifts anywhere in its range, with or without a wheel
// over it. The first answer calibrates the head.
pub fn walk_with_drift(
  start_a: FineRest,
  start_b: FineRest,
  quiet_spell: QuietSpell,
  samples: [DriftingSample],
  allowance: Allowance = 0,
) -> DriftingWalk {
  // A head that lets its sections clear has no wheel over it, and has missed and invented none.
  claim if result.condition is :ready { result.position == 4 * result.counted }

  var unit = Head.new(), position = 0, counted = 0, rest_a = start_a, rest_b = start_b
  var link = Link {}

  // The wheel's position and the resting levels, as they were at the last answer.
  spec var answered_at = 0
  spec var last_a = Int(start_a)
  spec var last_b = Int(start_b)
  for sample in samples {
    invariant link.agrees_with(unit, allowance) and link.accounts_for_start_of(unit)
    invariant if link.answers == 0 { position == 0 and answered_at == 0 and counted == 0 }
    invariant (position - answered_at).abs() <= link.run
    invariant (rest_a - last_a).abs() <= link.run and (rest_b - last_b).abs() <= link.run
    invariant if link.answers > 0 and unit.condition() is not :faulty(_) {
      unit.is_calibrated()
        and (unit.turn == 0 or not unit.a.is_covered and not unit.b.is_covered)
        and sees_wheels(unit.a, last_a)
        and sees_wheels(unit.b, last_b)
    }

    invariant if link.answers > 0 and unit.condition() is not :faulty(_) {
      unit.is_in_step()
        and has_read(unit.a, last_a, answered_at.floor_mod(4) is 1 | 2)
        and has_read(unit.b, last_b, answered_at.floor_mod(4) is 2 | 3)
    }

    // Drift may keep a sensor covered, which puts the head's idea of the wheel out by a quarter.
    invariant if link.answers > 0 and unit.condition() is not :faulty(_) {
      believed = 4 * counted + unit.passage.quarters()
      answered_at == believed
        or (answered_at - believed).abs() == 1 and covered(answered_at) < covered(believed)
    }

    if link.answers > 0 { position += sample.move.quarters }
    rest_a = drifted(rest_a, sample.a.drift)
    rest_b = drifted(rest_b, sample.b.drift)
    quarter = position.floor_mod(4)
    wheel_a = sample.a.wheel * Int(quarter is 1 | 2)
    wheel_b = sample.b.wheel * Int(quarter is 2 | 3)
    reading = Reading {
      a: level(rest_a / 1024 + sample.a.noise, unit.pulse == :a, wheel_a, sample.a.pulse),
      b: level(rest_b / 1024 + sample.b.noise, unit.pulse == :b, wheel_b, sample.b.pulse),
    }

    match unit.step(link.carry(reading, sample.is_lost), quiet_spell, allowance) {
      :forward => counted += 1
      :backward => counted -= 1
      :nothing | :failed => {}
    }

    if not sample.is_lost {
      // A head only carries on if the wheel has really taken no more than one step.
      prove if unit.condition() is not :faulty(_) { (position - answered_at).abs() <= 1 }
      spec answered_at = position
      spec last_a = rest_a
      spec last_b = rest_b
    }
  }

  DriftingWalk { position, counted, condition: unit.condition() }
}

// A sensor's floor is below any level that it can give at rest.
spec fn has_true_floor(sensor: Sensor, rest: Int) -> Bool {
  sensor.floor <= max(rest - 100 * 1024, 500 * 1024)
}

// A true floor keeps a wheel from being released. An uncovered sensor would have lost its signal if
// its baseline were too high to see one arrive.
spec fn sees_wheels(sensor: Sensor, rest: Int) -> Bool {
  has_true_floor(sensor, rest) and (sensor.is_covered or sensor.rest() <= rest / 1024 + 501)
}

// A wheel's level is far above any that the sensor gives without one, and those are in doubt.
spec fn has_read(sensor: Sensor, rest: Int, has_wheel: Bool) -> Bool {
  signal = sensor.last_level - 600 * Int(sensor.was_pulsed) - rest / 1024
  rest <= sensor.ceiling
    and if has_wheel { sensor.is_covered and signal >= 950 } else { signal <= 100 }
}

// How many sensors a wheel covers at a position.
spec fn covered(position: Int) -> Int { 2 - (position.floor_mod(4) - 2).abs() }

// The drift stops at the ends of the range.
fn drifted(rest: FineRest, drift: Drift) -> FineRest { FineRest.of(rest + drift) else rest }

// The most noise with which README.md promises the full rate of drift.
pub type QuietNoise = Int where -70 <= it <= 70

pub data QuietResponse { drift: Drift, noise: QuietNoise }
pub data QuietSample { a: QuietResponse, b: QuietResponse, is_lost: Bool = false }

// Starts a head that no wheel comes near, while each sensor drifts anywhere in its range.
pub fn idle_with_drift(
  start_a: FineRest,
  start_b: FineRest,
  quiet_spell: QuietSpell,
  samples: [QuietSample],
  allowance: Allowance = 0,
) -> Idling {
  // Drift never makes it faulty, whatever the quiet spell, and whichever answers it may lose.
  claim (result.condition is :faulty(_)) == (result.link.longest_run > allowance)

  // Nor does drift ever look like a wheel, or undo a test.
  claim result.condition is not :covered
  claim if result.has_been_ready and result.link.run == 0 {
    result.condition is :ready | :faulty(_)
  }

  var unit = Head.new(), has_been_ready = false, link = Link {}, rest_a = start_a, rest_b = start_b

  // The resting levels, as they were at the last answer.
  spec var last_a = Int(start_a)
  spec var last_b = Int(start_b)
  for sample in samples {
    invariant link.agrees_with(unit, allowance) and link.accounts_for_start_of(unit)
    invariant (unit.condition() is :faulty(_)) == (link.longest_run > allowance)
    invariant if has_been_ready { unit.is_tested() or unit.condition() is :faulty(_) }
    invariant (rest_a - last_a).abs() <= link.run and (rest_b - last_b).abs() <= link.run
    invariant if link.answers > 0 and unit.condition() is not :faulty(_) {
      unit.passage is :idle and keeps_up(unit, :a, last_a) and keeps_up(unit, :b, last_b)
    }

    rest_a = drifted(rest_a, sample.a.drift)
    rest_b = drifted(rest_b, sample.b.drift)
    reading = Reading {
      a: level(with_noise(rest_a, sample.a.noise), unit.pulse == :a),
      b: level(with_noise(rest_b, sample.b.noise), unit.pulse == :b),
    }

    _ = unit.step(link.carry(reading, sample.is_lost), quiet_spell, allowance)
    if unit.is_ready() { has_been_ready = true }
    if not sample.is_lost {
      spec last_a = rest_a
      spec last_b = rest_b
    }
  }

  Idling { has_been_ready, link, condition: unit.condition() }
}

// A baseline only lags by the noise, since beyond that every level moves it the right way.
spec fn keeps_up(unit: Head, channel: Channel, rest: Int) -> Bool {
  sensor = unit.sensor(channel)
  not sensor.is_covered
    and (sensor.baseline - rest).abs() <= 71 * 1024 + sensor.owed_steps
    and (unit.pulse != channel or sensor.owed_steps == 0 and sensor.last_level <= 1500)
    and sensor.floor >= rest - 273 * 1024 - 6 * unit.turn
    and is_passing(unit, channel, rest / 1024, noise: 70)
}

// README.md's range for a resting level includes its noise.
fn with_noise(rest: FineRest, noise: Noise) -> Int { (rest / 1024 + noise).clamp(500, 1500) }

// What a wheel adds to a sensor, anywhere from far off to squarely over it.
pub type Field = u16 where it <= 1900

pub data LeavingSample {
  drift: Drift,
  noise: Noise,
  wheel: Field,
  other_noise: Noise,
  is_lost: Bool = false,
}

// `has_gone` is whether an answer has come since then, without making the head faulty.
pub data Aftermath { has_gone: Bool, link: Link, condition: Condition }

// Starts a head, and lets wheels do anything on one sensor until `departure`. That sensor drifts
// anywhere in its range, before and after, while the other rests.
pub fn drift_after_wheel(
  channel: Channel,
  start: FineRest,
  other_rest: Rest,
  departure: Size,
  samples: [LeavingSample],
  quiet_spell: QuietSpell,
  allowance: Allowance = 0,
) -> Aftermath {
  // With no wheel near it, the head is never faulty for something that a wheel would have to do.
  // A sensor may still have drifted too far from its baseline to pass.
  claim if result.has_gone and result.condition is :faulty(fault) {
    fault is :sensor(_, _) or result.link.excuses(fault, allowance)
  }

  var unit = Head.new(), link = Link {}, rest = start, has_gone = false
  spec var last_rest = Int(start)  // This is as it was at the last answer.
  for done, sample in samples {
    invariant link.agrees_with(unit, allowance) and link.accounts_for_start_of(unit)
    invariant (rest - last_rest).abs() <= link.run
    invariant if has_gone { done > departure and link.answers > 0 }
    invariant if has_gone and unit.condition() is :faulty(fault) {
      fault is :sensor(_, _) or link.excuses(fault, allowance)
    }

    invariant if link.answers > 0 and unit.condition() is not :faulty(_) {
      (sensor, resting) = (unit.sensor(channel), unit.sensor(other_than(channel)))
      unpulsed = sensor.last_level - 600 * Int(sensor.was_pulsed)
      unit.is_in_step()
        and unit.spoiled_tests < 3
        and not resting.is_covered
        and (resting.rest() - other_rest).abs() <= 100
        and last_rest <= sensor.ceiling
        and if has_gone { (unpulsed - last_rest / 1024).abs() <= 100 }
    }

    rest = drifted(rest, sample.drift)
    wheel = if done < departure { sample.wheel } else { 0 }
    drifting = level(with_noise(rest, sample.noise), unit.pulse == channel, wheel)
    other = level(other_rest + sample.other_noise, unit.pulse == other_than(channel))
    reading = reading_with(channel, drifting, other)
    _ = unit.step(link.carry(reading, sample.is_lost), quiet_spell, allowance)
    if not sample.is_lost {
      spec last_rest = rest
    }

    if done >= departure and not sample.is_lost and unit.condition() is not :faulty(_) {
      has_gone = true
    }
  }

  Aftermath { has_gone, link, condition: unit.condition() }
}

// What a wheel adds beyond 2.6 times a pulse, which is 1560 at full gain.
pub type Surplus = Int where 0 <= it <= 340

pub data StandingSample { drift: Drift, noise: Noise, earlier_pulse: PulseHeight, other: u16? }
pub data Stand { was_seen: Bool, condition: Condition }

// Starts a head, and in a later sample stops a wheel for good on one sensor, which drifts all the
// while. That sensor may have any gain, and any others before then. The other gives any levels.
pub fn stand(
  channel: Channel,
  start: FineRest,
  arrival: Size,
  pulse: PulseHeight,
  surplus: Surplus,
  samples: [StandingSample],
  quiet_spell: QuietSpell,
  allowance: Allowance = 0,
) -> Stand {
  // Once a head has seen the wheel, it never passes a test, however weak the sensor is.
  claim if result.was_seen { result.condition is not :ready }

  wheel = pulse * 13 / 5 + surplus
  var unit = Head.new(), rest = start, was_seen = false
  for done, sample in samples {
    invariant unit.is_new() or unit.is_calibrated()
    invariant if was_seen {
      done > arrival and unit.is_calibrated() and not unit.is_tested()
    }

    // A pulse that's under 199 never passes, even with the help of noise and drift.
    invariant if unit.is_calibrated() and unit.condition() is not :faulty(_) {
      sensor = unit.sensor(channel)
      last_rest = rest + unit.lost  // This is the most that it can have been at the last answer.
      (if done <= arrival or was_seen and pulse >= 199 { has_true_floor(sensor, last_rest) })
        and if was_seen {
          sensor.last_level <= last_rest / 1024 + 100 + wheel + pulse
            and (unit.turn == 0 or sensor.trial is not :passed)
        }
    }

    rest = drifted(rest, sample.drift)

    // README.md's range for a resting level includes its noise.
    resting = max(rest / 1024 + sample.noise, 500)
    own = if done < arrival {
      level(resting, unit.pulse == channel, pulse: sample.earlier_pulse)
    } else {
      level(resting, unit.pulse == channel, wheel, pulse)
    }

    _ = unit.step(answer_with(channel, own, sample.other), quiet_spell, allowance)
    if done == arrival and sample.other is not none and unit.condition() is :covered {
      was_seen = true
    }
  }

  Stand { was_seen, condition: unit.condition() }
}

// Has one sensor of a head stick at a level, at any point in the head's life, while the other gives
// any levels at all. It's then blind to wheels and pulses alike.
pub fn stick(
  start: Head,
  channel: Channel,
  stuck: u16,
  others: [u16?],
  quiet_spell: QuietSpell,
  allowance: Allowance = 0,
) -> Condition {
  // No section can be clear on such a head's word for longer than one round of tests.
  claim if others.count(other => other is not none) >= quiet_spell + 22 { result is not :ready }

  var unit = start
  spec var answers = 0
  for done, other in others {
    invariant answers == others[..done].count(seen => seen is not none)

    // A low level fails the sensor's next pulse, and a high one looks like a wheel without a pulse.
    invariant if answers > 0 and unit.condition() is not :faulty(_) {
      sensor = unit.sensor(channel)
      left = unit.samples_to_round_end(quiet_spell)
      unit.is_calibrated()
        and sensor.last_level == stuck
        and if stuck >= sensor.rest() + 400 {
          unit.pulse != channel and (not unit.is_tested() or answers == 1)
        } else if unit.turn > 0 and sensor.trial is :passed {
          answers + left <= 21 - Int(channel is :b)
        } else {
          to_pulse = if unit.turn == 0 {
            left - 20 + Int(channel is :b)
          } else {
            2 - Int(unit.pulse == channel or unit.turn is 21 | 41)
          }

          is_its_turn = unit.turn is not 0 | 21 | 41 and (unit.turn % 2 == 1) == (channel is :a)
          (unit.pulse == channel) == is_its_turn
            and (not unit.is_tested() or answers + to_pulse <= quiet_spell + 22)
        }
    }

    _ = unit.step(answer_with(channel, stuck, other), quiet_spell, allowance)
    spec answers += Int(other is not none)
  }

  unit.condition()
}

// How far a nearly dead sensor's level can move. It takes 400 to see a wheel.
pub type Swing = u16 where it < 400

// The lowest level of that swing, which may be anywhere in the converter's range.
pub type Base = u16 where it <= 4095

// A wheel moves the sensor's base by `shift`, up if it's arriving and down if it's leaving.
pub data FeebleSample { swing: Swing, shift: u16, other: u16? }

// Does what `stick` does, to a sensor that still responds a little to wheels, pulses and noise.
pub fn enfeeble(
  start: Head,
  channel: Channel,
  first_base: Base,
  is_arriving: Bool,
  samples: [FeebleSample],
  quiet_spell: QuietSpell,
  allowance: Allowance = 0,
) -> Condition {
  // Such a sensor never passes for a working one, whenever and however fast the wheel moves.
  claim if samples.count(sample => sample.other is not none) >= quiet_spell + 42 {
    result is not :ready
  }

  var unit = start, base = first_base
  spec var answers = 0
  for done, sample in samples {
    invariant base <= 4095
    invariant answers == samples[..done].count(seen => seen.other is not none)

    // It can only pass a test that was under way when it failed.
    invariant if answers > 0 and unit.condition() is not :faulty(_) {
      sensor = unit.sensor(channel)
      left = unit.samples_to_round_end(quiet_spell)
      may_pass = sensor.trial is :passed or sensor.trial is :risen and not is_arriving
      unit.is_calibrated()
        and (if is_arriving { sensor.last_level < base + 400 } else { sensor.last_level >= base })
        and if unit.turn > 0 and may_pass {
          answers + left <= 21
        } else {
          not unit.is_tested() or answers + left <= quiet_spell + 42
        }
    }

    shift = if is_arriving { Int(sample.shift) } else { -Int(sample.shift) }
    base = u16((base + shift).clamp(0, 4095))
    _ = unit.step(answer_with(channel, base + sample.swing, sample.other), quiet_spell, allowance)
    spec answers += Int(sample.other is not none)
  }

  unit.condition()
}

// All that any number of wheels add to a sensor.
pub type TotalField = u16 where it <= 4095

pub data TrafficSample { swing: Swing, field: TotalField, other: u16? }

// The wheels at one sensor, in the polls that had an answer. Each raises the field and lowers it.
pub data Traffic {
  field: TotalField = 0,
  is_arriving: Bool = false,
  wheels: Size = 0,          // Those that have begun to leave.
  since_wheel: Size = 7,     // The polls since the last of those was at its nearest.
  is_crowded: Bool = false,  // One came within six polls of that.
}

fn Traffic.observe(edit self, field: TotalField, polls: Size) {
  @since_wheel += polls
  if field > @field {
    @is_arriving = true
    if @since_wheel <= 6 { @is_crowded = true }
  } else if field < @field and @is_arriving {
    (@is_arriving, @since_wheel) = (false, polls)
    @wheels += 1
  }

  @field = field
}

pub data TrafficOutcome { has_passed: Bool, has_lost: Bool, traffic: Traffic }

// Runs a head to the end of its next test, while any wheels come and go at a nearly dead sensor.
pub fn test_under_traffic(
  start: Head,
  channel: Channel,
  rest: Base,
  samples: [TrafficSample],
  quiet_spell: QuietSpell,
  allowance: Allowance,
) -> TrafficOutcome {
  require start.turn == 0

  // If the test loses an answer, no wheel can pass it for the sensor, and nor can two.
  claim if result.has_passed and result.has_lost { result.traffic.wheels >= 3 }

  // Nor can a train of any length, unless its wheels follow each other as fast as pulses do.
  claim if result.has_passed and result.has_lost and samples.all(sample => sample.swing < 300) {
    result.traffic.is_crowded
  }

  var unit = start, traffic = Traffic {}, has_lost = false, polls: Size = 0
  for done, sample in samples {
    invariant if unit.turn > 0 and unit.condition() is not :faulty(_) {
      sensor = unit.sensor(channel)
      is_its_turn = unit.turn is not 21 | 41 and (unit.turn % 2 == 1) == (channel is :a)
      (unit.pulse == channel) == (is_its_turn and sensor.trial is not :passed)
        and (sensor.trial is not :risen or not is_its_turn)
        and (unit.turn > 21 or sensor.needed_pulses == 1)
    }

    invariant if unit.turn > 0 and unit.condition() is not :faulty(_) {
      sensor = unit.sensor(channel)
      has_faint_pulses = samples[..done].all(seen => seen.swing < 300)
      polls == unit.lost
        and (if has_lost { unit.has_gap or unit.lost > 0 })
        and rest + traffic.field
          <= sensor.last_level
          < rest + traffic.field + if has_faint_pulses { 300 } else { 400 }
        and (unit.turn <= 21 or sensor.needed_pulses == 3)
        and (sensor.trial is not :passed or sensor.good_pulses >= sensor.needed_pulses)
        and (sensor.trial is not :risen or traffic.is_arriving)
        and sensor.good_pulses <= traffic.wheels
        and if has_faint_pulses and not traffic.is_crowded {
          sensor.good_pulses <= 1
              and (unit.turn > 21 or sensor.good_pulses == 0 or sensor.trial is :passed)
            or unit.turn > 21
              and sensor.good_pulses == 2
              and sensor.trial is :due
              and traffic.since_wheel <= 3
              and (unit.pulse == channel or unit.turn == 41)
        }
    }

    is_testing = unit.turn > 0
    reading = answer_with(channel, rest + sample.field + sample.swing, sample.other)
    polls += 1
    if reading is none {
      has_lost = true
    } else {
      traffic.observe(sample.field, replace(edit polls, 0))
    }

    if not is_testing { (has_lost, traffic.wheels) = (false, 0) }

    _ = unit.step(reading, quiet_spell, allowance)
    if is_testing and unit.turn == 0 and unit.is_ready() {
      return TrafficOutcome { has_passed: true, has_lost, traffic }
    }
  }

  TrafficOutcome { has_passed: false, has_lost, traffic }
}

fn other_than(channel: Channel) -> Channel {
  if channel is :a { :b } else { :a }
}

// A reading in which one channel has the level `own`.
fn reading_with(channel: Channel, own: u16, other: u16) -> Reading {
  if channel is :a { Reading { a: own, b: other } } else { Reading { a: other, b: own } }
}

// The other sensor has no level if the answer is lost.
fn answer_with(channel: Channel, own: u16, other: u16?) -> Reading? {
  reading_with(channel, own, try other)
}
