// Checks what a section reports when a sensor of one of its heads is too weak to pass its test.

import ./bench { Bench }
import ../rig { Head, Sensor }

test "a sensor whose pulses reach the threshold, but rise too little, disturbs its section" {
  var bench = Bench.new()
  bench.rig.head(0).a.rest = 1200
  bench.rig.head(0).a.gain_percent = 45
  expect bench.count(:occupied, 20_000) == 0
  expect bench.driver.condition(0) == :faulty(:sensor(:a, :no_response))
  expect bench.driver.mode(0) == :disturbed(:head_failed(0))
}

test "a sensor of any gain leaves an empty section clear, until it disturbs it" {
  var bench = Bench.new()
  bench.rig.head(0).b = Sensor {
    rest: each(1000, 1190),
    gain_percent: u8(each(0..=20) * 5),
    noise: each(0, 100),
  }

  expect bench.count(:occupied, 11_000) == 0
  if bench.rig.head(0).b.gain_percent >= 90 { expect bench.driver.status(0) == :clear }
  if bench.rig.head(0).b.gain_percent <= 30 {
    expect bench.driver.condition(0) == :faulty(:sensor(:b, :no_response))
  }
}

test "a wheel that lands in the poll of a pulse doesn't pass the test for a nearly dead sensor" {
  var bench = Bench.new()
  bench.rig.head(0).b = Sensor { gain_percent: 20, noise: 0 }
  _ = bench.count_rolling(:clear, 1000)
  expect bench.count_rolling(:clear, 150) == 0
  expect bench.count_to_jolt(:clear, :b, -70) == 0
  expect bench.count(:clear, 20_000) == 0
  expect bench.driver.condition(0) == :faulty(:sensor(:b, :no_response))
  expect bench.driver.mode(0) == :disturbed(:head_failed(0))
}

test "a wheel that leaves a working sensor's edge just as it's pulsed is no fault" {
  var bench = Bench.new(each(0..20))
  expect bench.count_rolling(:occupied, 1000 - 137) == 0
  expect bench.count_to_jolt(:occupied, :a, -63) == 0
  expect bench.count(:clear, 20_000) == 20_000
  expect bench.driver.condition(0) == :ready
}

test "a wagon that rolls through a test doesn't pass it for nearly dead sensors, if an answer is lost" {
  var bench = Bench.new(allowance: 1)
  nearly_dead = Sensor { gain_percent: 20, noise: 0 }
  bench.rig.head(0) = Head { a: nearly_dead, b: nearly_dead }
  _ = bench.count(:clear, 4999)
  bench.rig.move(0, 1000 - 210)
  for poll in 1..=53 { bench.poll(70, is_lost: poll == 3) }
  expect bench.driver.condition(0) is :faulty(:sensor(_, :no_response))
  expect bench.driver.mode(0) == :disturbed(:head_failed(0))
}
