// Checks what a section reports when a sensor of one of its heads is too weak to pass its test.

import axles { Condition, Status }
import ./stretch { Stretch }
import ../rig { Head, Sensor }

test "a sensor whose pulses reach the threshold, but rise too little, disturbs its section" {
  var stretch = Stretch.new()
  stretch.rig.head(0).a.rest = 1200
  stretch.rig.head(0).a.gain_percent = 45
  stretch.watch()
  stretch.wait(20_000)
  expect stretch.polls_with(:occupied) == 0
  expect stretch.driver.condition(0) == :faulty(:sensor(:a, :no_response))
  expect stretch.driver.mode(0) == :disturbed(:head_failed(0))
}

test "a sensor of any gain leaves an empty section clear, until it disturbs it" {
  var stretch = Stretch.new()
  stretch.rig.head(0).b = Sensor {
    rest: each(1000, 1190),
    gain_percent: u8(each(0..=20) * 5),
    noise: each(0, 100),
  }

  stretch.watch()
  stretch.wait(11_000)
  expect stretch.polls_with(:occupied) == 0
  if stretch.rig.head(0).b.gain_percent >= 90 { expect stretch.driver.status(0) == :clear }
  if stretch.rig.head(0).b.gain_percent <= 30 {
    expect stretch.driver.condition(0) == :faulty(:sensor(:b, :no_response))
  }
}

test "a wheel that lands in the poll of a pulse doesn't pass the test for a nearly dead sensor" {
  var stretch = Stretch.new()
  stretch.rig.head(0).b = Sensor { gain_percent: 20, noise: 0 }
  stretch.roll(1000)
  stretch.watch()
  stretch.roll(150)
  stretch.jolt_at_pulse(:b, -70)
  stretch.wait(20_000)
  expect stretch.polls_with(:clear) == 0
  expect stretch.driver.condition(0) == :faulty(:sensor(:b, :no_response))
  expect stretch.driver.mode(0) == :disturbed(:head_failed(0))
}

test "a wheel that leaves a working sensor's edge just as it's pulsed is no fault" {
  var stretch = Stretch.new(each(0..20))
  stretch.watch()
  stretch.roll(1000 - 137)
  stretch.jolt_at_pulse(:a, -63)
  expect stretch.polls_with(:occupied) == 0
  stretch.watch()
  stretch.wait(20_000)
  expect stretch.polls_with(:clear) == 20_000
  expect stretch.driver.condition(0) == :ready
}

test "a wagon that rolls through a test doesn't pass it for nearly dead sensors, if an answer is lost" {
  var stretch = Stretch.new(allowance: 1)
  nearly_dead = Sensor { gain_percent: 20, noise: 0 }
  stretch.rig.head(0) = Head { a: nearly_dead, b: nearly_dead }
  stretch.wait(4999)
  stretch.rig.move(0, 1000 - 210)
  for poll in 1..=53 { stretch.poll(70, is_lost: poll == 3) }
  expect stretch.driver.condition(0) is :faulty(:sensor(_, :no_response))
  expect stretch.driver.mode(0) == :disturbed(:head_failed(0))
}

test "a stuck sensor disturbs its section, unless it sticks at a wheel's level" {
  cases: List<(i16, Condition, Status, Int)> = [
    (1000, :faulty(:sensor(:a, :no_response)), :disturbed, 17_210),
    (2600, :covered, :occupied, 12_210),
    (4095, :faulty(:sensor(:a, :saturated)), :disturbed, 12_210),
  ]

  (rest, condition, status, since) = each(cases)
  var stretch = Stretch.new()
  stretch.rig.head(0).a = Sensor { rest, gain_percent: 0, noise: 0 }
  stretch.wait(100_000)
  driver = stretch.driver
  expect driver.condition(0) == condition
  expect (driver.status(0), driver.axles(0), driver.status_since(0)) == (status, 0, since)
}
