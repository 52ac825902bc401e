// Shows some of the limits that README.md and NOTES.md give, so that those pages stay true.

import axles { Condition, Driver, Status, Totals, Wiring }
import ./helpers { lines_after }
import ./stretch { Stretch }
import ../rig { Mount, Rig, Sensor, Train }

// It stands 1 m short of the start of its route.
fn wagon(take route: List<Mount>) -> Train { Train { route, axles: [0, 3000], front: -1000 } }

test "a wheel that rolls steadily past faults a sensor that rests at the very top of its range" {
  rest: i16 = each(1500, 1498)
  var driver = Driver.new([Wiring {}]), rig = Rig.new(1)
  rig.head(0).a = Sensor { rest, noise: 0 }
  train = rig.add_train(wagon([Mount { head: 0, at: 0 }]))
  rig.wait(edit driver, 10_000)
  rig.roll(edit driver, train, 5000, speed: 10)
  rig.wait(edit driver, 6000)
  if rest == 1500 {
    expect lines_after(driver, 1)
      == ["2 poll 10086 head 0 faulty(sensor(a, rest_out_of_range)) read 1633 1006"]
    expect driver.totals(0) == Totals {}
  } else {
    expect driver.totals(0) == Totals { forward: 2 }
    expect driver.condition(0) == :ready
  }
}

test "a reset forgets a wagon on a junction's branch, until it rolls out" {
  var driver = Driver.new([Wiring { ahead: 0 }, Wiring { behind: 0 }, Wiring { behind: 0 }])
  var rig = Rig.new(3)
  forgotten = rig.add_train(wagon([Mount { head: 2, at: 0, is_reversed: true }]))
  sweep = rig.add_train(wagon([Mount { head: 0, at: 0 }, Mount { head: 1, at: 20_000 }]))
  rig.wait(edit driver, 6000)
  rig.roll(edit driver, forgotten, 5000)
  rig.wait(edit driver, 6000)
  expect driver.axles(0) == 2

  driver.begin_reset(0)
  expect driver.axles(0) == 0
  rig.roll(edit driver, sweep, 30_000)
  rig.wait(edit driver, 6000)
  driver.finish_reset(0)
  expect driver.status(0) == :clear

  rig.roll(edit driver, forgotten, -5000)
  expect driver.mode(0) == :disturbed(:negative_count(2))
  expect driver.axles(0) == -2
}

// A wheel stands on head 0's a, and then creeps back off while two answers in three are lost.
fn creep_off_after(edit stretch: Stretch, standing_polls: Size) {
  stretch.roll(940)
  stretch.wait(standing_polls)
  for poll in 1..=300 { stretch.poll(-1, is_lost: poll % 3 != 0) }
  stretch.wait(6000)
}

test "a step over two lost answers is only followed if the wheel stood long enough to be drift" {
  cases: List<(Size, Condition, Status, Int)> = [
    (200_000, :ready, :clear, 217_907),
    (1000, :faulty(:skipped_step), :disturbed, 13_757),
  ]

  (standing_polls, condition, status, since) = each(cases)
  var stretch = Stretch.new(sensor: Sensor { noise: 0 }, allowance: 2)
  totals = stretch.driver.totals(0)
  creep_off_after(edit stretch, standing_polls)
  driver = stretch.driver
  expect (driver.condition(0), driver.totals(0)) == (condition, totals)
  expect (driver.status(0), driver.status_since(0)) == (status, since)
}
