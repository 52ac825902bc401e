// Checks what a section reports when a sensor of one of its heads is too weak to pass its test.

import ./bench { Bench }

test "a sensor whose pulses reach the threshold, but rise too little, disturbs its section" {
  var bench = Bench.new()
  bench.rig.head(0).a.rest = 1200
  bench.rig.head(0).a.gain_percent = 45
  expect bench.count(:occupied, 20_000) == 0
  expect bench.driver.condition(0) == :faulty(:sensor(:a, :no_response))
  expect bench.driver.mode(0) == :disturbed(:head_failed(0))
}
