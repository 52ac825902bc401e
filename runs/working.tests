fn samples(moves: [Move]) -> List<Sample> {
  a = Response { noise: 100, wheel: 1900 }
  b = Response { noise: -100, wheel: 600 }
  moves.map(move => Sample { move, a, b })
}

test "a walk counts a wheel that rocks on its way over, and not one that rolls back" {
  expect walk(1400, 600, 1, samples([
    :stay,
    :on,
    :on,
    :back,
    :on,
    :on,
    :on,
    :on,
    :on,
    :back,
    :back,
  ]))
    == Walk {
      position: 4,
      counted: 1,
      strain: Strain {
        interruptions: 2,
        longest_stay: 5,
        has_weak_wheel: true,
        longest_wait: 8,
        loudest_noise: 100,
      },
      link: Link { answers: 11 },
      condition: :untested,
    }
}

test "a wheel that touches a head in three of its tests is taken for crosstalk" {
  moves: List<Move> = [:stay, :on, :back, :on, :back, :on]
  expect walk(1000, 1000, 1, samples(moves)).condition == :faulty(:crosstalk)
}

test "an idle head is ready if its pulses are strong enough, and is otherwise faulty" {
  pulse = each(399, 400)
  sample = IdleSample {
    a: IdleResponse { noise: 0, pulse: 600 },
    b: IdleResponse { noise: 0, pulse },
  }

  expect idle(1000, 1000, 2, List.filled(24, sample)).condition
    == if pulse == 400 { :ready } else { :faulty(:sensor(:b, :no_response)) }
}

// This is why `walk` excuses a fault after a long stand. Sensor a of two heads gives the same level
// in every sample, so no driver could pass the working one and fail the one that's under a wheel.
test "a working head that fails after a long stand reads just like a weak one that hides a wheel" {
  b = Response { noise: 0, wheel: 1600 }
  var weak = Head.new(), working = List<Sample>()
  _ = weak.step(Reading { a: 1400, b: 1000 }, 2)

  // A wheel stops on both. One sensor drifts down to 530, and the other's wheel edges away.
  for done in 0..870 * 1024 {
    a = u16(1400 - done / 1024 + 1600)
    twin = Response { noise: 0, wheel: 1600 - done / 1024 }
    expect a == level(1400 + twin.noise, is_pulsed: false, wheel: twin.wheel)
    working.push(Sample { move: if done == 0 { :on } else { :stay }, a: twin, b })
    _ = weak.step(Reading { a, b: 1000 }, 2)
  }

  // The first falls to 62% of its gain with its wheel still there, and the second's wheel leaves.
  for done in 0..23 {
    is_pulsed = weak.pulse == :a
    noise = if is_pulsed { 6 } else { -22 }
    a = u16(530 + (1600 + 600 * Int(is_pulsed)) * 62 / 100 + noise)
    twin = Response { noise: if is_pulsed { -100 } else { 100 }, wheel: 1600 }
    expect a == level(1400 + twin.noise, is_pulsed)
    working.push(Sample { move: if done == 0 { :back } else { :stay }, a: twin, b })
    _ = weak.step(Reading { a, b: level(1000 + b.noise, weak.pulse == :b) }, 2)
    expect not weak.is_ready()
  }

  expect weak.condition() == :faulty(:sensor(:a, :no_response))
  expect walk(1400, 1000, 2, working).condition == weak.condition()
}

test "an idle head that loses two answers in three is ready if it may, and is otherwise faulty" {
  allowance = each(0..=2)
  response = IdleResponse { noise: 0, pulse: 600 }
  lossy = List.filled_by(72, at => IdleSample { a: response, b: response, is_lost: at % 3 < 2 })
  idling = idle(1000, 1000, 2, lossy, allowance)
  expect idling.link == Link { answers: 24, run: 0, longest_run: 2 }
  expect idling.condition == if allowance == 2 { :ready } else { :faulty(:no_answer) }
}

test "a walk counts a wheel over one lost answer, but can't if it moves on over two" {
  var passage = samples([:on, :stay, :on, :on, :on])
  passage[1].is_lost = true
  expect walk(1000, 1000, 9, passage, 2).counted == 1
  passage[2].is_lost = true
  unseen = walk(1000, 1000, 9, passage, 2)
  expect unseen.strain.has_unseen_move and unseen.condition == :faulty(:skipped_step)
}
