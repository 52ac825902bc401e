// Checks a head whose sensor has drifted up under a wheel, and drifts back after that has gone,
// while answers are lost. Each case takes over half a million polls, which is why this is a script.

import axles { Condition, Driver, Wiring }
import random
import ../rig { Head, Mount, Rig, Sensor, Train }
import ../tests/stretch { Stretch }

fn ends_clear(seed: Int) -> Bool {
  var stretch = Stretch.new(seed, allowance: 2)
  totals = stretch.driver.totals(0)
  stretch.roll(940)
  for _ in 0..300 {
    stretch.rig.head(0).a.rest += 1
    stretch.wait(1024)
  }

  stretch.roll(-2000)
  for done in 0..300 * 1024 {
    if done % 1024 == 0 { stretch.rig.head(0).a.rest -= 1 }
    stretch.poll(is_lost: done % 3 != 0)
  }

  stretch.wait(6000)
  stretch.driver.status(0) is :clear and stretch.driver.totals(0) == totals
}

// Draws the sensor, its drift and noise, the quiet spell and the losses, and returns how the head
// ends up.
fn after_drawn_drift(seed: Int) -> Condition {
  var rng = random.new(seed), rig = Rig.new(1, seed)
  allowance = rng.below(3)
  var driver = Driver.new([Wiring {}], [1, 2, 10, 5000][rng.below(4)], allowance: allowance)
  sensor = Sensor { rest: i16(600 + rng.below(300)), noise: u8([0, 30, 70, 100][rng.below(4)]) }
  rig.head(0) = Head { a: sensor, b: sensor }
  is_reversed = rng.below(2) == 0
  wheel =
    rig.add_train(Train { route: [Mount { head: 0, at: 0, is_reversed }], axles: [0], front: -500 })
  rig.wait(edit driver, 6000)
  rig.roll(edit driver, wheel, 440)

  drift = 200 + rng.below(200)
  var run = 0
  for done in 0..2 * drift {
    if done == drift { rig.roll(edit driver, wheel, -440) }
    edit drifting = if is_reversed { rig.head(0).b } else { rig.head(0).a }
    drifting.rest += if done < drift { 1 } else { -1 }
    for _ in 0..if sensor.noise <= 70 { 1024 } else { 2048 } {
      run = if done > drift and run < allowance and rng.below(4) > 0 { run + 1 } else { 0 }
      rig.head(0).is_connected = run == 0
      rig.wait(edit driver, 1)
    }
  }

  rig.head(0).is_connected = true
  rig.wait(edit driver, 6000)
  driver.condition(0)
}

fn main() -> u8 {
  var failures = List<Text>()
  for seed in 0..10 {
    if not ends_clear(seed) {
      failures.push("the stretch didn't end clear, with seed {seed}")
    }
  }

  for seed in 0..200 {
    condition = after_drawn_drift(seed)
    if condition is not :ready {
      failures.push("a head ended up {condition}, with seed {seed}")
    }
  }

  for failure in failures { Log.line("{failure}") }
  u8(not failures.is_empty())
}
