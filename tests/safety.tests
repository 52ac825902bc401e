// Checks the driver's reports against where a simulated train really is.

import axles { Allowance, Channel, Driver, Wiring }
import ../rig { Mount, Rig, Train }

const spell = 30
const axle_places: List<Int> = [0, 400, 1500]

// Section 0 runs from 0 to 1000, and section 1 from there to 2000. Both are shorter than the train.
const layout: List<Wiring> = [
  Wiring { ahead: 0 },
  Wiring { behind: 0, ahead: 1 },
  Wiring { ahead: 1 },
]

const route: List<Mount> = [
  Mount { head: 0, at: 0 },
  Mount { head: 1, at: 1000 },
  Mount { head: 2, at: 2000, is_reversed: true },
]

// Every head loses its answer in the polls that `losses` marks, over and over.
data Line { rig: Rig, driver: Driver, front: Int, losses: List<Bool> = [false] }

// Both sections are clear, and the train stands short of them.
fn clear_line(seed: Int = 0, allowance: Allowance = 0) -> Line {
  var rig = Rig.new(3, seed), driver = Driver.new(layout, quiet_spell: spell, allowance: allowance)
  train = rig.add_train(Train { route, axles: axle_places, front: 3700 })
  rig.wait(edit driver, spell + 4)
  for section in 0..2 { driver.begin_reset(section) }
  rig.roll(edit driver, train, -3900, speed: 50)
  rig.wait(edit driver, spell + 3)
  for section in 0..2 { driver.finish_reset(section) }
  Line { rig, driver, front: -200 }
}

fn Line.axles_between(self, from: Int, to: Int) -> Int {
  axle_places.count(place => from <= @front - place <= to)
}

fn Line.poll(edit self, distance: Int) {
  @front += distance
  @rig.move(0, distance)
  is_lost = @losses[@driver.poll_count() % @losses.size]
  for head in 0..3 { @rig.head(head).is_connected = not is_lost }
  @rig.wait(edit @driver, 1)
  for section in 0..2 {
    if @axles_between(1000 * section, 1000 * section + 1000) > 0 {
      expect @driver.status(section) != :clear
    }
  }
}

fn Line.roll_to(edit self, front: Int, speed: Int) {
  while @front != front { @poll((front - @front).clamp(-speed, speed)) }
}

fn Line.wait(edit self, polls: Int) {
  for _ in 0..polls { @poll(0) }
}

fn Line.weaken(edit self, head: Int, channel: Channel, gain_percent: u8) {
  if channel is :a {
    @rig.head(head).a.gain_percent = gain_percent
  } else {
    @rig.head(head).b.gain_percent = gain_percent
  }
}

// Moves the resting levels of a head's sensors by some counts, as fast as README.md allows.
fn Line.drift(edit self, head: Int, a: Int, b: Int) {
  for done in 0..max(a.abs(), b.abs()) {
    if done < a.abs() { @rig.head(head).a.rest += i16(a.sign()) }
    if done < b.abs() { @rig.head(head).b.rest += i16(b.sign()) }
    @rig.wait(edit @driver, 1023)
    @poll(0)
  }
}

type Place = Int where 0 <= it <= 3900
type Speed = Int where 1 <= it <= 70
type Pause = Int where 0 <= it <= 100
type HeadNumber = Int where 0 <= it < 3
type Gain = u8 where it <= 100

data Move { to: Place, speed: Speed, pause: Pause }

fn Line.shunt(edit self, moves: [Move]) {
  for move in moves {
    @roll_to(move.to - 200, move.speed)
    @wait(move.pause)
  }
}

test "however a train shunts, it's never lost, and its sections clear behind it" (
  seed: Int,
  moves: [Move; 6],
  leaves_forward: Bool,
) {
  var line = clear_line(seed)
  line.shunt(moves)
  line.roll_to(if leaves_forward { 3700 } else { -200 }, 70)
  line.wait(spell + 3)
  for section in 0..2 { expect line.driver.status(section) == :clear }
}

test "however a sweep shunts, it counts once its leading wagon is wholly past a section" (
  seed: Int,
  moves: [Move; 4],
) {
  var line = clear_line(seed), farthest = 0
  for section in 0..2 { line.driver.begin_reset(section) }
  for move in moves {
    line.shunt([move])
    farthest = max(farthest, line.front)
  }

  // Both sections fit in the gap behind the second axle, which is counted 100 to 200 past a head.
  line.roll_to(-200, 70)
  for section in 0..2 {
    past_far_head = farthest - axle_places[1] - 1000 * (section + 1)
    if past_far_head <= 100 { expect line.driver.mode(section) == :awaiting_sweep }
    if past_far_head >= 200 { expect line.driver.mode(section) == :swept }
  }
}

test "a sensor that weakens or dies never lets a section with an axle in it be clear" (
  before: [Move; 2],
  head: HeadNumber,
  channel: Channel,
  gain_percent: Gain,
  after: [Move; 3],
) {
  var line = clear_line()
  line.shunt(before)
  line.weaken(head, channel, gain_percent)
  line.shunt(after)
}

test "nor does one that dies under the train's last wheel, whichever way that then rolls" {
  var line = clear_line()
  line.roll_to(2500 + 10 * each(-15..=15), 20)
  line.weaken(1, each(Channel.all), 0)
  line.roll_to(each(2200, 2800), 20)
  line.wait(spell + 3)
  for section in 0..2 { expect line.driver.status(section) == :disturbed }
}

test "a sensor that drifts up under a standing wheel, and later back, doesn't hide the train" {
  var line = clear_line()
  line.roll_to(-60, 2)
  line.drift(0, 300, 0)
  line.roll_to(700, 2)
  line.drift(0, -300, 0)
  expect line.driver.status(0) == :disturbed
  expect line.driver.condition(0) == :faulty(:masked_by_drift)
}

test "a wheel can't pass the self-test for a sensor that's too weak to see it" {
  var line = clear_line()
  line.weaken(0, :b, u8(each(0..=100)))
  line.roll_to(69, 41)
  line.wait(each(1, 5 * spell))
  line.roll_to(-200, 1)
}

// Some lost answers, and then one that comes, and `more` after it.
data Gap { lost: Allowance, more: Pause }

fn lossy_line(seed: Int, allowance: Allowance, gaps: [Gap]) -> Line {
  losses = gaps.flat_map(
    gap => List.filled(min(gap.lost, allowance), true) + List.filled(1 + gap.more, false)
  )
  Line { ..clear_line(seed, allowance), losses }
}

test "a train is never lost with its heads' answers, and its sections end up clear or disturbed" (
  seed: Int,
  gaps: [Gap; 4],
  moves: [Move; 4],
) {
  var line = lossy_line(seed, 2, gaps)
  line.shunt(moves)
  line.roll_to(3700, 70)
  line.losses = [false]
  line.wait(spell + 3)
  for section in 0..2 { expect line.driver.status(section) != :occupied }
}

test "single lost answers never disturb a train at half the top speed" (
  seed: Int,
  gaps: [Gap; 4],
  moves: [Move; 4],
) {
  var line = lossy_line(seed, 1, gaps)
  line.shunt(moves.map(move => Move { ..move, speed: move.speed.ceil_div(2) }))
  line.roll_to(3700, 35)
  line.losses = [false]
  line.wait(spell + 3)
  for section in 0..2 { expect line.driver.status(section) == :clear }
}

// A wheel covers the good sensor for 165 mm, in which there has to be an answer.
test "lost answers don't hide a train from a head with one good sensor, at README.md's speeds" (
  gaps: [Gap; 4],
  head: HeadNumber,
  channel: Channel,
  gain_percent: Gain,
  moves: [Move; 3],
) {
  for (allowance, top_speed) in [(1, 70), (2, 55)] {
    var line = lossy_line(0, allowance, gaps)
    line.weaken(head, channel, gain_percent)
    line.shunt(moves.map(move => Move { ..move, speed: min(move.speed, top_speed) }))
  }
}

test "a faster wheel can pass that sensor in two lost answers, until the next test finds the other" {
  var line = clear_line(allowance: 2)
  line.weaken(0, :b, 0)
  line.roll_to(-150, 70)
  line.rig.head(0).is_connected = false
  line.rig.roll(edit line.driver, 0, 140, speed: 70)
  line.rig.head(0).is_connected = true
  line.rig.roll(edit line.driver, 0, 70, speed: 70)
  expect line.driver.status(0) == :clear
  line.rig.wait(edit line.driver, spell + 3)
  expect line.driver.status(0) == :disturbed
}
