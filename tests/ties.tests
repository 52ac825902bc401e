// Checks what a section makes of axles that its heads count in the same poll.

import axles { Driver, Heads, Mode, Wiring }
import ./helpers { one_section }
import ./ideal { IdealHeads, Pattern }
import ../rig { Head, Mount, Rig, Sensor, Train }

// One section, which is awaiting its sweep, and is entered by head `entry`.
fn resetting(entry: Size) -> (Rig, Driver) {
  var rig = Rig.new(2), driver = Driver.new([one_section[entry], one_section[1 - entry]])
  for number in 0..2 {
    rig.head(number) = Head { a: Sensor { noise: 0 }, b: Sensor { noise: 0 } }
  }

  rig.wait(edit driver, 10_000)
  driver.begin_reset(0)
  (rig, driver)
}

fn add_wagon(edit rig: Rig, entry: Size, length: Int) -> Size {
  route = [Mount { head: entry, at: 0 }, Mount { head: 1 - entry, at: length }]
  rig.add_train(Train { route, axles: [0, 3000], front: -1000 })
}

test "a sweep that's as long as its section may back out, and try again" {
  entry = each(0, 1)
  var (rig, driver) = resetting(entry)
  wagon = add_wagon(edit rig, entry, 3002)
  for distance in [5000, -5000] { rig.roll(edit driver, wagon, distance, speed: 10) }
  rig.wait(edit driver, 10_000)
  counts = driver.entries_after(0).entries.filter(noted => noted.what is :axle(_, _))
  expect counts.map(noted => noted.poll)[1..5] == [10_414, 10_414, 10_614, 10_614]
  expect driver.mode(0) == :awaiting_sweep
  expect driver.finish_reset(0) fails :not_swept

  rig.roll(edit driver, wagon, 8000, speed: 10)
  rig.wait(edit driver, 10_000)
  expect driver.mode(0) == :swept
  driver.finish_reset(0)
  expect driver.status(0) == :clear
}

test "an axle can't leave an empty section, even as another comes in" {
  entry = each(0, 1)
  var (rig, driver) = resetting(entry)
  rig.roll(edit driver, add_wagon(edit rig, entry, 20_000), 25_000, speed: 50)
  rig.wait(edit driver, 10_000)
  driver.finish_reset(0)

  // This one wheel is at both heads at once.
  route = [Mount { head: 0, at: 0 }, Mount { head: 1, at: 0 }]
  rig.roll(edit driver, rig.add_train(Train { route, axles: [0], front: -1000 }), 2000)
  expect driver.mode(0) == :disturbed(:negative_count(1 - entry))
  expect driver.axles(0) == 0
}

// What happens at one of a junction's legs, in the same four polls as at the others.
type Traffic = nothing | axle_in | axle_out | fault

// What the leg's head shows in one of those polls, from 1 to 4.
fn Traffic.pattern(self, poll: Int) -> Pattern {
  match self {
    :nothing => :bare
    :axle_in => Pattern.at(poll)
    :axle_out => Pattern.at(-poll)
    :fault => if poll == 4 { :lost } else { :bare }
  }
}

// A driver for the junction, whose head `number` is on leg `legs[number]`.
data Numbered { legs: [Size; 3], driver: Driver }

fn Numbered.carry(edit self, by_leg: [Traffic]) {
  for poll in 1..=4 {
    patterns = @legs.map(leg => by_leg[leg].pattern(poll))
    with Heads = IdealHeads { patterns } { @driver.poll() }
  }
}

// The mode, with a leg in place of a sweep's head, and one cause in place of any.
fn Numbered.stage(self) -> Mode {
  match @driver.mode(0) {
    :sweeping(head) => :sweeping(@legs[head])
    :disturbed(_) => :disturbed(:power_up)
    mode => mode
  }
}

// Tries everything that can happen next on every numbering, for as long as the reset lasts.
fn compare_numberings(before: [Numbered], steps: Int) {
  for code in 1..64 {
    by_leg = [1, 4, 16].map(unit => Traffic.all[code / unit % 4])
    var after = copy before
    for edit numbered in after { numbered.carry(by_leg) }
    first = after[0]
    for other in after {
      expect other.stage() == first.stage()
      expect other.driver.status(0) == first.driver.status(0)
      expect other.driver.axles(0) == first.driver.axles(0)
    }

    if by_leg.count(traffic => traffic is :axle_out) > before[0].driver.axles(0) {
      expect first.stage() is :disturbed(_)
    }

    if steps > 1 and first.stage() is not :disturbed(_) { compare_numberings(after, steps - 1) }
  }
}

test "a junction's reset goes the same way however its heads are numbered" {
  set_time_limit(120s)
  numberings: List<[Size; 3]> = [[0, 1, 2], [0, 2, 1], [1, 0, 2], [1, 2, 0], [2, 0, 1], [2, 1, 0]]
  driver = Driver.new(List.filled(3, Wiring { ahead: 0 }), quiet_spell: 4, record_size: 1)
  var junctions = numberings.map(legs => Numbered { legs, driver })
  for edit junction in junctions {
    for _ in 0..2 { junction.carry([:nothing, :nothing, :nothing]) }
    junction.driver.begin_reset(0)
  }

  compare_numberings(junctions, 5)
}
