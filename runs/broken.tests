import ../tests/ideal { Pattern }

test "a sensor that sticks just after its test is found by the next one, and no sooner" {
  var unit = Head.new()
  while not unit.is_ready() { _ = unit.step(Pattern.bare.reading(unit.pulse), 2) }
  expect stick(unit, :b, 1000, [1000, 1000, 1600], 2) == :ready
  expect stick(unit, :b, 1000, [1000, 1000, 1600, 1000], 2) == :faulty(:sensor(:b, :no_response))
  expect stick(unit, :b, 1000, [1000, 1000, 1600, none, none, 1000], 2, allowance: 2)
    == :faulty(:sensor(:b, :no_response))
}

test "wheels that keep time with a lossy test's pulses give the levels of a working sensor" {
  // Sensor a is pulsed in answers 3, 7 and 9, and b in 4, 6 and 8.
  var samples = List<TrafficSample>()
  for answer in 1..=10 {
    if answer == 3 {
      samples.push(TrafficSample { swing: 0, field: 0, other: none })
    }

    samples.push(
      if answer is 3 | 7 | 9 {
        TrafficSample { swing: 120, field: 320, other: 1000 }
      } else {
        TrafficSample { swing: 0, field: 0, other: if answer is 4 | 6 | 8 { 1600 } else { 1000 } }
      }
    )
  }

  outcome = test_under_traffic(Head.new(), :a, 1000, samples, 1, 1)
  expect outcome.has_passed and outcome.has_lost
  expect outcome.traffic.wheels == 3 and outcome.traffic.is_crowded
}
