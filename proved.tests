fn samples(moves: [Move]) -> List<Sample> {
  a = Response { noise: 100, wheel: 1900 }
  b = Response { noise: -100, wheel: 600 }
  moves.map(move => Sample { move, a, b })
}

test "a walk counts a wheel that rocks on its way over, and not one that rolls back" {
  expect walk(1400, 600, 1, samples([
    :stay,
    :on,
    :on,
    :back,
    :on,
    :on,
    :on,
    :on,
    :on,
    :back,
    :back,
  ]))
    == Walk {
      position: 4,
      counted: 1,
      strain: Strain {
        interruptions: 2,
        longest_stay: 5,
        has_weak_wheel: true,
        longest_wait: 8,
        loudest_noise: 100,
      },
      link: Link { answers: 11 },
      condition: :untested,
    }
}

test "a wheel that touches a head in three of its tests is taken for crosstalk" {
  moves: List<Move> = [:stay, :on, :back, :on, :back, :on]
  expect walk(1000, 1000, 1, samples(moves)).condition == :faulty(:crosstalk)
}

test "a sensor that sticks just after its test is found by the next one, and no sooner" {
  var unit = Head.new()
  while not unit.is_ready() {
    a = 1000 + 600 * Int(unit.pulse == :a)
    b = 1000 + 600 * Int(unit.pulse == :b)
    _ = unit.step(Reading { a: u16(a), b: u16(b) }, 2)
  }

  expect stick(unit, :b, 1000, [1000, 1000, 1600], 2) == :ready
  expect stick(unit, :b, 1000, [1000, 1000, 1600, 1000], 2) == :faulty(:sensor(:b, :no_response))
  expect stick(unit, :b, 1000, [1000, 1000, 1600, none, none, 1000], 2, allowance: 2)
    == :faulty(:sensor(:b, :no_response))
}

test "an idle head is ready if its pulses are strong enough, and is otherwise faulty" {
  pulse = each(399, 400)
  sample = IdleSample {
    a: IdleResponse { noise: 0, pulse: 600 },
    b: IdleResponse { noise: 0, pulse },
  }

  expect idle(1000, 1000, 2, List.filled(24, sample)).condition
    == if pulse == 400 { :ready } else { :faulty(:sensor(:b, :no_response)) }
}

test "a weak sensor that loses a standing wheel in its noise fails the next test" {
  samples = [100, 100, -100, -100, -100].map(noise => StandingSample {
    drift: 0,
    noise,
    earlier_pulse: 600,
    other: 1000,
  })

  expect stand(:a, 1000 * 1024, 1, 160, 0, samples, 2)
    == Stand { was_seen: true, condition: :faulty(:sensor(:a, :no_response)) }
}

// This is why `walk` excuses a fault after a long stand. Sensor a of two heads gives the same level
// in every sample, so no driver could pass the working one and fail the one that's under a wheel.
test "a working head that fails after a long stand reads just like a weak one that hides a wheel" {
  b = Response { noise: 0, wheel: 1600 }
  var weak = Head.new(), working = List<Sample>()
  _ = weak.step(Reading { a: 1400, b: 1000 }, 2)

  // A wheel stops on both. One sensor drifts down to 530, and the other's wheel edges away.
  for done in 0..870 * 1024 {
    a = u16(1400 - done / 1024 + 1600)
    twin = Response { noise: 0, wheel: 1600 - done / 1024 }
    expect a == level(1400 + twin.noise, is_pulsed: false, wheel: twin.wheel)
    working.push(Sample { move: if done == 0 { :on } else { :stay }, a: twin, b })
    _ = weak.step(Reading { a, b: 1000 }, 2)
  }

  // The first falls to 62% of its gain with its wheel still there, and the second's wheel leaves.
  for done in 0..23 {
    is_pulsed = weak.pulse == :a
    noise = if is_pulsed { 6 } else { -22 }
    a = u16(530 + (1600 + 600 * Int(is_pulsed)) * 62 / 100 + noise)
    twin = Response { noise: if is_pulsed { -100 } else { 100 }, wheel: 1600 }
    expect a == level(1400 + twin.noise, is_pulsed)
    working.push(Sample { move: if done == 0 { :back } else { :stay }, a: twin, b })
    _ = weak.step(Reading { a, b: level(1000 + b.noise, weak.pulse == :b) }, 2)
    expect not weak.is_ready()
  }

  expect weak.condition() == :faulty(:sensor(:a, :no_response))
  expect walk(1400, 1000, 2, working).condition == weak.condition()
}

test "an idle head that loses two answers in three is ready if it may, and is otherwise faulty" {
  allowance = each(0..=2)
  response = IdleResponse { noise: 0, pulse: 600 }
  lossy = List.filled_by(72, at => IdleSample { a: response, b: response, is_lost: at % 3 < 2 })
  idling = idle(1000, 1000, 2, lossy, allowance)
  expect idling.link == Link { answers: 24, run: 0, longest_run: 2 }
  expect idling.condition == if allowance == 2 { :ready } else { :faulty(:no_answer) }
}

test "a silent head lasts for just its allowance" {
  allowance = each(0..=2)
  expect fall_silent(Head.new(), allowance, 2, allowance) == :untested
  expect fall_silent(Head.new(), allowance + 1, 2, allowance) == :faulty(:no_answer)
}

test "a walk counts a wheel over one lost answer, but can't if it moves on over two" {
  var passage = samples([:on, :stay, :on, :on, :on])
  passage[1].is_lost = true
  expect walk(1000, 1000, 9, passage, 2).counted == 1
  passage[2].is_lost = true
  unseen = walk(1000, 1000, 9, passage, 2)
  expect unseen.strain.has_unseen_move and unseen.condition == :faulty(:skipped_step)
}

test "wheels that keep time with a lossy test's pulses give the levels of a working sensor" {
  // Sensor a is pulsed in answers 3, 7 and 9, and b in 4, 6 and 8.
  var samples = List<TrafficSample>()
  for answer in 1..=10 {
    if answer == 3 {
      samples.push(TrafficSample { swing: 0, field: 0, other: none })
    }

    samples.push(
      if answer is 3 | 7 | 9 {
        TrafficSample { swing: 120, field: 320, other: 1000 }
      } else {
        TrafficSample { swing: 0, field: 0, other: if answer is 4 | 6 | 8 { 1600 } else { 1000 } }
      }
    )
  }

  outcome = test_under_traffic(Head.new(), :a, 1000, samples, 1, 1)
  expect outcome.has_passed and outcome.has_lost
  expect outcome.traffic.wheels == 3 and outcome.traffic.is_crowded
}

test "noise can cover and release a sensor that has drifted under a wheel, in pulses or losses" {
  is_lossy = each(false, true)
  still = LeavingSample { drift: 0, noise: 0, wheel: 0, other_noise: 0 }
  var samples: List<LeavingSample> = [still]
  samples.grow_by(320 * 1024, LeavingSample { ..still, drift: 1, wheel: 1600 })
  departure = samples.size
  samples.push(still)
  for _ in 0..5 {
    for noise in [-100, 100] {
      if is_lossy { samples.grow_by(2, LeavingSample { ..still, is_lost: true }) }
      samples.push(LeavingSample { ..still, noise })
    }
  }

  aftermath = drift_after_wheel(:a, 1000 * 1024, 1000, departure, samples, 1, 2)
  expect aftermath.has_gone and aftermath.condition == :covered
}
