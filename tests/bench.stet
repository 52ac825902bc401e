// One section between two heads 20 m apart, with the default quiet spell, and a two-axle wagon.
// The tests and the script on weak sensors share it.

import axles { Allowance, Channel, Driver, Heads, Reading, Status, Wiring }
import ../rig { Head, Mount, Rig, Sensor, Train }

const wagon = 0  // It's the rig's only train.
const route: List<Mount> = [Mount { head: 0, at: 0 }, Mount { head: 1, at: 20_000 }]

pub data Bench { rig: Rig, driver: Driver }

// The section is clear, head 0 has just passed a test, and the wagon stands 1 m short of it. Head
// 0's sensors have been like `sensor` since power-up.
pub fn Bench.new(seed: Int = 0, sensor: Sensor = Sensor {}, allowance: Allowance = 0) -> Bench {
  var rig = Rig.new(2, seed)
  var driver = Driver.new([Wiring { ahead: 0 }, Wiring { behind: 0 }], allowance: allowance)
  rig.head(0) = Head { a: sensor, b: sensor }
  _ = rig.add_train(Train { route, axles: [0, 3000], front: 24_000 })
  rig.wait(edit driver, 6000)
  driver.begin_reset(0)
  rig.roll(edit driver, wagon, -25_000, speed: 20)
  while driver.condition(0) is :untested { rig.wait(edit driver, 1) }
  driver.finish_reset(0)
  Bench { rig, driver }
}

pub fn Bench.weaken(edit self, gain_percent: u8) {
  @rig.head(0).a.gain_percent = gain_percent
  @rig.head(0).b.gain_percent = gain_percent
}

// Moves the wagon and polls once, in which head 0 may lose its answer.
pub fn Bench.poll(edit self, distance: Int = 0, is_lost: Bool = false) {
  @rig.move(wagon, distance)
  @rig.head(0).is_connected = not is_lost
  @rig.wait(edit @driver, 1)
  @rig.head(0).is_connected = true
}

// Polls with the wagon still, and returns how many of the polls left the section with a status.
pub fn Bench.count(edit self, status: Status, polls: Size) -> Int {
  var found = 0
  for _ in 0..polls {
    @rig.wait(edit @driver, 1)
    found += Int(@driver.status(0) == status)
  }

  found
}

// Rolls the wagon at 2 mm a poll, and returns the same count.
pub fn Bench.count_rolling(edit self, status: Status, distance: Int) -> Int {
  var found = 0
  for done in 0..distance.abs() by 2 {
    @rig.move(wagon, min(distance.abs() - done, 2) * distance.sign())
    found += @count(status, 1)
  }

  found
}

// Moves both resting levels of head 0 as fast as README.md allows, and returns the same count.
pub fn Bench.count_drifting(edit self, status: Status, drift: Int) -> Int {
  var found = 0
  for _ in 0..drift.abs() {
    @rig.head(0).a.rest += i16(drift.sign())
    @rig.head(0).b.rest += i16(drift.sign())
    found += @count(status, 1024)
  }

  found
}

// Polls until head 0 pulses a sensor, and moves the wagon in that very poll. Returns the same
// count.
pub fn Bench.count_to_jolt(edit self, status: Status, channel: Channel, distance: Int) -> Int {
  var jolt = Jolt { rig: @rig, channel, distance }, found = 0
  while not jolt.is_done and @driver.condition(0) is :ready | :untested {
    with Heads = edit jolt { @driver.poll() }
    found += Int(@driver.status(0) == status)
  }

  if not jolt.is_done { panic("a head with no wheel on it is tested") }
  @rig = jolt.rig
  found
}

data Jolt { rig: Rig, channel: Channel, distance: Int, is_done: Bool = false }

Jolt is Heads {
  fn sample(edit self, number: Size, pulse: Channel?) -> Reading? {
    if number == 0 and pulse == @channel {
      @rig.move(wagon, @distance)
      @is_done = true
    }

    with Heads = edit @rig { Heads.sample(number, pulse) }
  }
}
