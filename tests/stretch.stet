// A stretch of track on the rig, for the tests and scripts that start from a clear section. It has
// one section between two heads 20 m apart, the default quiet spell, and a two-axle wagon.

import axles { Allowance, Channel, Driver, Heads, Reading, Status, Wiring }
import ../rig { Head, Mount, Rig, Sensor, Train }

const wagon = 0  // It's the rig's only train.
const route: List<Mount> = [Mount { head: 0, at: 0 }, Mount { head: 1, at: 20_000 }]

pub type Stretch {
  pub rig: Rig,
  pub driver: Driver,

  // For each status, the polls since `watch` that have left the section with it.
  tally: [Size; 3] = [0; 3],
}

// The section is clear, head 0 has just passed a test, and the wagon stands 1 m short of it. Head
// 0's sensors have been like `sensor` since power-up.
pub fn Stretch.new(seed: Int = 0, sensor: Sensor = Sensor {}, allowance: Allowance = 0) -> Stretch {
  var rig = Rig.new(2, seed)
  var driver = Driver.new([Wiring { ahead: 0 }, Wiring { behind: 0 }], allowance: allowance)
  rig.head(0) = Head { a: sensor, b: sensor }
  _ = rig.add_train(Train { route, axles: [0, 3000], front: 24_000 })
  rig.wait(edit driver, 6000)
  driver.begin_reset(0)
  rig.roll(edit driver, wagon, -25_000, speed: 20)
  while driver.condition(0) is :untested { rig.wait(edit driver, 1) }
  driver.finish_reset(0)
  Stretch { rig, driver }
}

pub fn Stretch.weaken(edit self, gain_percent: u8) {
  @rig.head(0).a.gain_percent = gain_percent
  @rig.head(0).b.gain_percent = gain_percent
}

// Begins to count the section's statuses afresh.
pub fn Stretch.watch(edit self) { @tally = [0; 3] }

// How many polls since then have left the section with a status.
pub fn Stretch.polls_with(self, status: Status) -> Size { @tally[Int(status)] }

fn Stretch.note_status(edit self) { @tally[Int(@driver.status(0))] += 1 }

// Polls with the wagon still.
pub fn Stretch.wait(edit self, polls: Size) {
  for _ in 0..polls {
    @rig.wait(edit @driver, 1)
    @note_status()
  }
}

// Moves the wagon and polls once, in which head 0 may lose its answer.
pub fn Stretch.poll(edit self, distance: Int = 0, is_lost: Bool = false) {
  @rig.move(wagon, distance)
  @rig.head(0).is_connected = not is_lost
  @wait(1)
  @rig.head(0).is_connected = true
}

// Rolls the wagon at 2 mm a poll.
pub fn Stretch.roll(edit self, distance: Int) {
  for done in 0..distance.abs() by 2 { @poll(min(distance.abs() - done, 2) * distance.sign()) }
}

// Moves both resting levels of head 0 by some counts, as fast as README.md allows.
pub fn Stretch.drift(edit self, counts: Int) {
  for _ in 0..counts.abs() {
    @rig.head(0).a.rest += i16(counts.sign())
    @rig.head(0).b.rest += i16(counts.sign())
    @wait(1024)
  }
}

// Polls until head 0 pulses a sensor, and moves the wagon in that very poll.
pub fn Stretch.jolt_at_pulse(edit self, channel: Channel, distance: Int) {
  var jolt = Jolt { rig: @rig, channel, distance }
  while not jolt.is_done and @driver.condition(0) is :ready | :untested {
    with Heads = edit jolt { @driver.poll() }
    @note_status()
  }

  if not jolt.is_done { panic("a head with no wheel on it is tested") }
  @rig = jolt.rig
}

data Jolt { rig: Rig, channel: Channel, distance: Int, is_done: Bool = false }

Jolt is Heads {
  fn sample(edit self, number: Size, pulse: Channel?) -> Reading? {
    if number == 0 and pulse == @channel {
      @rig.move(wagon, @distance)
      @is_done = true
    }

    with Heads = edit @rig { Heads.sample(number, pulse) }
  }
}
