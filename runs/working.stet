// Runs of a head whose sensors stay close to their resting levels.

import ../core/head { Allowance, Channel, Condition, Fault, Head, QuietSpell, Reading }
import ../core/sensor { Sensor }
import ./hardware { Move, Noise, PulseHeight, Rest, WheelHeight, level }
import ./link { Link }

// What one sensor makes of one sample. It only adds `wheel` if a wheel is over it.
pub data Response { noise: Noise, wheel: WheelHeight }

pub data Sample { move: Move, a: Response, b: Response, is_lost: Bool = false }

// What the wheels did that could make a working head look faulty.
pub data Strain {
  interruptions: Size = 0,       // The pulses that met a wheel.
  brief_touches: Size = 0,       // The times that one was gone again after a single answer.
  longest_stay: Size = 0,        // The most samples in a row that had one.
  has_weak_wheel: Bool = false,  // A sensor read 1600 or less under one.
  // The most samples with a wheel or a pulse since the head was last ready.
  longest_wait: Size = 0,
  loudest_noise: Size = 0,
  // One had moved two quarters after a lost answer, or had moved at all after two.
  has_unseen_move: Bool = false,
}

pub data Walk { position: Int, counted: Int, strain: Strain, link: Link, condition: Condition }

// Starts a head, and rolls an endless train to and fro over it. A position is a quarter of a
// wheel's passage: 0 is short of the head, 1 is on a, 2 is on both, 3 is on b, and 4 is past it,
// which is also short of the head for the next wheel.
pub fn walk(
  rest_a: Rest,
  rest_b: Rest,
  quiet_spell: QuietSpell,
  samples: [Sample],
  allowance: Allowance = 0,
) -> Walk {
  spec is_between_wheels = result.position.floor_mod(4) == 0

  claim if result.condition is :faulty(fault) {
    result.strain.excuses(fault, rest_a, rest_b) or result.link.excuses(fault, allowance)
  }

  // Otherwise, at each answer, it's covered just when a wheel is over it, and between wheels, its
  // count is the number that are really past it.
  claim if result.condition is not :faulty(_) and result.link.run == 0 {
    (result.condition is not :covered) == is_between_wheels
      and if is_between_wheels { result.position == 4 * result.counted }
  }

  var unit = Head.new(), position = 0, counted = 0, stay = 0, wait = 0, strain = Strain {}
  var link = Link {}, answered_at = 0, has_just_arrived = false
  _ = unit.step(Reading { a: u16(rest_a), b: u16(rest_b) }, quiet_spell)
  for sample in samples {
    invariant link.agrees_with(unit, allowance) and (position - answered_at).abs() <= link.run
    invariant unit.is_calibrated() and unit.spoiled_tests <= strain.interruptions
    invariant (unit.a.rest() - rest_a).abs() <= 100 and (unit.b.rest() - rest_b).abs() <= 100
    invariant 0 <= stay <= strain.longest_stay and (stay == 0) == (answered_at.floor_mod(4) == 0)
    invariant 0 <= wait <= strain.longest_wait and strain.loudest_noise <= 100
    invariant if has_just_arrived { stay > 0 }
    invariant if unit.condition() is not :faulty(_) {
      answered_at == 4 * counted + unit.passage.quarters()
        and unit.is_in_step()
        and unit.spoiled_tests <= strain.brief_touches + Int(has_just_arrived)
    }

    invariant if unit.condition() is not :faulty(_) {
      unit.a.ceiling <= (rest_a + 201) * 1024 + stay + 3 * Int(unit.pulse != :a)
        and unit.b.ceiling <= (rest_b + 201) * 1024 + stay + 3 * Int(unit.pulse != :b)
        and shows_real_wheel(unit.a, rest_a, stay, strain)
        and shows_real_wheel(unit.b, rest_b, stay, strain)
    }

    invariant if unit.condition() is not :faulty(_) and strain.longest_wait < 100_000 {
      slack = if unit.is_tested() and not unit.is_testing() { 0 } else { wait }
      unit.a.floor >= (rest_a - 300) * 1024 - slack
        and unit.b.floor >= (rest_b - 300) * 1024 - slack
    }

    invariant if unit.condition() is not :faulty(_) {
      (strain.may_hide_strength(rest_a) or is_passing(unit, :a, rest_a, strain.loudest_noise))
        and (strain.may_hide_strength(rest_b) or is_passing(unit, :b, rest_b, strain.loudest_noise))
    }

    invariant if unit.condition() is :faulty(fault) {
      strain.excuses(fault, rest_a, rest_b) or link.excuses(fault, allowance)
    }

    position += sample.move.quarters
    quarter = position.floor_mod(4)
    wheel_a = sample.a.wheel * Int(quarter is 1 | 2)
    wheel_b = sample.b.wheel * Int(quarter is 2 | 3)
    reading = Reading {
      a: level(rest_a + sample.a.noise, unit.pulse == :a, wheel_a),
      b: level(rest_b + sample.b.noise, unit.pulse == :b, wheel_b),
    }

    if unit.is_ready() and unit.turn == 0 { wait = 0 }

    // A poll that had no answer is taken to be like the next one that has.
    polls = 1 + link.run
    answer = link.carry(reading, sample.is_lost)
    if answer is not none {
      if (position - answered_at).abs() + polls >= 4 { strain.has_unseen_move = true }
      answered_at = position
      if quarter == 0 and has_just_arrived { strain.brief_touches += 1 }
      has_just_arrived = quarter != 0 and stay == 0
      stay = if quarter == 0 { 0 } else { stay + polls }
      strain.longest_stay = max(strain.longest_stay, stay)
      if quarter != 0 and unit.pulse is not none { strain.interruptions += 1 }
      if quarter != 0 or unit.pulse is not none { wait += polls }
      strain.longest_wait = max(strain.longest_wait, wait)
      strain.loudest_noise =
        max(strain.loudest_noise, max(sample.a.noise.abs(), sample.b.noise.abs()))
      if quarter is 1 | 2 and reading.a <= 1600 { strain.has_weak_wheel = true }
      if quarter is 2 | 3 and reading.b <= 1600 { strain.has_weak_wheel = true }
    }

    match unit.step(answer, quiet_spell, allowance) {
      :forward => counted += 1
      :backward => counted -= 1
      :nothing | :failed => {}
    }
  }

  Walk { position, counted, strain, link, condition: unit.condition() }
}

// A working head is only given up on if wheels come and go with its pulses, as crosstalk does, if
// one is weak enough and stays long enough to be drift, if noise hides a sensor's strength, or if a
// wheel has moved while answers were lost, and could have got there by going either way.
spec fn Strain.excuses(self, fault: Fault, rest_a: Int, rest_b: Int) -> Bool {
  match fault {
    :crosstalk => @interruptions >= 3 and @brief_touches >= 2
    :masked_by_drift => @has_weak_wheel and @longest_stay >= 200_000
    :sensor(:a, :no_response) => @may_hide_strength(rest_a)
    :sensor(:b, :no_response) => @may_hide_strength(rest_b)
    :skipped_step => @has_unseen_move
    :no_answer | :sensor(_, _) => false
  }
}

// After a long wait, a sensor that rests high has to show that it isn't a weak one under a wheel.
// working.tests has the wheel that would hide if it didn't.
spec fn Strain.may_hide_strength(self, rest: Int) -> Bool {
  @longest_wait >= 100_000 and rest + 6 * @loudest_noise > 1500
}

// A working sensor is covered just if it has read a wheel. Only a wheel's first answer has a pulse.
spec fn shows_real_wheel(sensor: Sensor, rest: Int, stay: Int, strain: Strain) -> Bool {
  if not sensor.is_covered {
    return sensor.last_level <= rest + 100 + 600 * Int(sensor.was_pulsed)
  }

  if sensor.was_pulsed { return sensor.last_level >= rest + 1100 and stay <= 3 }
  sensor.last_level >= rest + 500 and (sensor.last_level > 1600 or strain.has_weak_wheel)
}

// In a test, every pulse of a working sensor is good. A second round takes two more.
pub spec fn is_passing(unit: Head, channel: Channel, rest: Int, noise: Int) -> Bool {
  if not unit.is_testing() { return true }

  sensor = unit.sensor(channel)
  needed = head.pulses_to_pass(unit.round)

  // The samples since its first pulse of the round was due, which is -1 while the other goes first.
  done = unit.turn - if head.goes_first(channel, unit.round) { 1 } else { 2 }
  good_pulses = Int(unit.round is :second) + max(done, 0) / 2
  if good_pulses >= needed {
    return sensor.good_pulses == needed and unit.pulse != channel
  }

  sensor.good_pulses == good_pulses
    and (unit.pulse == channel) == unit.is_turn_of(channel)
    and if unit.is_turn_of(channel) or done < 0 {
      not sensor.has_risen and sensor.last_level <= rest + noise
    } else {
      sensor.has_risen and sensor.last_level >= rest + 600 - noise
    }
}

pub data IdleResponse { noise: Noise, pulse: PulseHeight }
pub data IdleSample { a: IdleResponse, b: IdleResponse, is_lost: Bool = false }

pub data Idling { has_been_ready: Bool, link: Link, condition: Condition }

// Starts a head that no wheel comes near, and whose sensors may weaken or recover at any time.
pub fn idle(
  rest_a: Rest,
  rest_b: Rest,
  quiet_spell: QuietSpell,
  samples: [IdleSample],
  allowance: Allowance = 0,
) -> Idling {
  // With full pulses, it's faulty just when it has lost more answers in a row than it may.
  claim if samples.all(sample => sample.has_full_pulses()) {
    (result.condition is :faulty(_)) == (result.link.longest_run > allowance)
  }

  // Neither noise nor a weak pulse turns a clear section into an occupied one.
  claim if result.has_been_ready and result.link.run == 0 {
    result.condition is :ready | :faulty(_)
  }

  // Every test ends in a verdict, so no section is left occupied without a reason. That takes one
  // answer to calibrate, the quiet spell, and a first round of up to 21.
  claim if samples.count(sample => not sample.is_lost) >= quiet_spell + 22 + result.link.delay()
      and result.link.run == 0 {
    result.condition is :ready | :faulty(_)
  }

  var unit = Head.new(), has_been_ready = false, link = Link {}
  for done, sample in samples {
    invariant link.agrees_with(unit, allowance) and link.accounts_for_start_of(unit)
    invariant link.answers == samples[..done].count(seen => not seen.is_lost)
    invariant if has_been_ready { unit.is_tested() or unit.condition() is :faulty(_) }
    invariant if samples[..done].all(seen => seen.has_full_pulses())
        and link.longest_run <= allowance {
      unit.condition() is not :faulty(_)
        and is_passing(unit, :a, rest_a, noise: 100)
        and is_passing(unit, :b, rest_b, noise: 100)
        and if link.answers > 0 {
          unit.a.floor >= (rest_a - 300) * 1024 - 3 * unit.turn
            and unit.b.floor >= (rest_b - 300) * 1024 - 3 * unit.turn
        }
    }

    invariant if link.answers > 0 and unit.condition() is not :faulty(_) {
      unit.is_calibrated()
        and unit.passage is :idle
        and unit.is_in_step()
        and (unit.a.rest() - rest_a).abs() <= 100
        and (unit.b.rest() - rest_b).abs() <= 100
        and (link.longest_run > 0 or not unit.has_gap and unit.round is :first)
        and (unit.is_tested()
          or link.answers + unit.samples_to_round_end(quiet_spell)
            <= quiet_spell + 22 + link.delay() * Int(unit.round is :second))
    }

    reading = Reading {
      a: level(rest_a + sample.a.noise, unit.pulse == :a, pulse: sample.a.pulse),
      b: level(rest_b + sample.b.noise, unit.pulse == :b, pulse: sample.b.pulse),
    }

    _ = unit.step(link.carry(reading, sample.is_lost), quiet_spell, allowance)
    if unit.is_ready() { has_been_ready = true }
  }

  Idling { has_been_ready, link, condition: unit.condition() }
}

spec fn IdleSample.has_full_pulses(self) -> Bool { @a.pulse == 600 and @b.pulse == 600 }
