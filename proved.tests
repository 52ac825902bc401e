fn samples(moves: [Move]) -> List<Sample> {
  a = Response { noise: 100, wheel: 1900 }
  b = Response { noise: -100, wheel: 600 }
  moves.map(move => Sample { move, a, b })
}

test "a walk counts a wheel that rocks on its way over, and not one that rolls back" {
  expect walk(1400, 600, 1, samples([
    :stay,
    :on,
    :on,
    :back,
    :on,
    :on,
    :on,
    :on,
    :on,
    :back,
    :back,
  ]))
    == Walk {
      position: 4,
      counted: 1,
      strain: Strain {
        interruptions: 2,
        longest_stay: 5,
        has_weak_wheel: true,
        longest_wait: 8,
        loudest_noise: 100,
      },
      condition: :untested,
    }
}

test "a wheel that touches a head in three of its tests is taken for crosstalk" {
  moves: List<Move> = [:stay, :on, :back, :on, :back, :on]
  expect walk(1000, 1000, 1, samples(moves)).condition == :faulty(:crosstalk)
}

test "a sensor that sticks just after its test is found by the next one, and no sooner" {
  var unit = Head.new()
  while not unit.is_ready() {
    a = 1000 + 600 * Int(unit.pulse == :a)
    b = 1000 + 600 * Int(unit.pulse == :b)
    _ = unit.step(Reading { a: u16(a), b: u16(b) }, 2)
  }

  expect stick(unit, :b, 1000, [1000, 1000, 1600], 2) == :ready
  expect stick(unit, :b, 1000, [1000, 1000, 1600, 1000], 2) == :faulty(:sensor(:b, :no_response))
}

test "an idle head is ready if its pulses are strong enough, and is otherwise faulty" {
  pulse = each(399, 400)
  sample = IdleSample {
    a: IdleResponse { noise: 0, pulse: 600 },
    b: IdleResponse { noise: 0, pulse },
  }

  expect idle(1000, 1000, 2, List.filled(24, sample)).condition
    == if pulse == 400 { :ready } else { :faulty(:sensor(:b, :no_response)) }
}

test "a weak sensor that loses a standing wheel in its noise fails the next test" {
  samples = [100, 100, -100, -100, -100].map(noise => StandingSample {
    drift: 0,
    noise,
    earlier_pulse: 600,
    other: 1000,
  })

  expect stand(:a, 1000 * 1024, 1, 160, 0, samples, 2)
    == Stand { was_seen: true, condition: :faulty(:sensor(:a, :no_response)) }
}
