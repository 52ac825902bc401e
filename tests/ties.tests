// Checks what a section makes of axles that its heads count in the same poll.

import axles { Driver, Wiring }
import ../rig { Head, Mount, Rig, Sensor, Train }

// One section, which is awaiting its sweep, and is entered by head `entry`.
fn resetting(entry: Size) -> (Rig, Driver) {
  layout = [Wiring { ahead: 0 }, Wiring { behind: 0 }]
  var rig = Rig.new(2), driver = Driver.new([layout[entry], layout[1 - entry]])
  for number in 0..2 {
    rig.head(number) = Head { a: Sensor { noise: 0 }, b: Sensor { noise: 0 } }
  }

  rig.wait(edit driver, 10_000)
  driver.begin_reset(0)
  (rig, driver)
}

fn add_wagon(edit rig: Rig, entry: Size, length: Int) -> Size {
  route = [Mount { head: entry, at: 0 }, Mount { head: 1 - entry, at: length }]
  rig.add_train(Train { route, axles: [0, 3000], front: -1000 })
}

test "a sweep that's as long as its section may back out, and try again" {
  entry = each(0, 1)
  var (rig, driver) = resetting(entry)
  wagon = add_wagon(edit rig, entry, 3002)
  for distance in [5000, -5000] { rig.roll(edit driver, wagon, distance, speed: 10) }
  rig.wait(edit driver, 10_000)
  counts = driver.entries_after(0).entries.filter(noted => noted.what is :axle(_, _))
  expect counts.map(noted => noted.poll)[1..5] == [10_414, 10_414, 10_614, 10_614]
  expect driver.mode(0) == :awaiting_sweep
  expect driver.finish_reset(0) fails :not_swept

  rig.roll(edit driver, wagon, 8000, speed: 10)
  rig.wait(edit driver, 10_000)
  expect driver.mode(0) == :swept
  driver.finish_reset(0)
  expect driver.status(0) == :clear
}

test "an axle can't leave an empty section, even as another comes in" {
  entry = each(0, 1)
  var (rig, driver) = resetting(entry)
  rig.roll(edit driver, add_wagon(edit rig, entry, 20_000), 25_000, speed: 50)
  rig.wait(edit driver, 10_000)
  driver.finish_reset(0)

  // This one wheel is at both heads at once.
  route = [Mount { head: 0, at: 0 }, Mount { head: 1, at: 0 }]
  rig.roll(edit driver, rig.add_train(Train { route, axles: [0], front: -1000 }), 2000)
  expect driver.mode(0) == :disturbed(:negative_count(1 - entry))
  expect driver.axles(0) == 0
}
