// A simulated test rig: heads that are noisy, drift and break, and trains that roll over them.
//
// Distances are in millimeters, and levels in counts of the converter. The rig has its own figures
// for the hardware, and shares none with the driver that it tests.

pub module

import random
import ./axles { Channel, Driver, Heads, Reading }

const full_scale = 4095
const pulse_height = 600

// A wheel adds its full height within `near` of a sensor, and less and less out to `far`.
const wheel_height = 1600
const near = 40
const far = 100

// Each sensor is this far from the middle of its head.
const sensor_offset = 45

// The way to make a sensor drift or break is to edit these.
pub data Sensor {
  rest: i16 = 1000,

  // How strongly it responds to wheels and pulses. A dead sensor's is 0.
  gain_percent: u8 = 100,

  // The most that one sample is off by.
  noise: u8 = 30,
}

pub data Head {
  a: Sensor = Sensor {},
  b: Sensor = Sensor {},
  is_connected: Bool = true,

  // Both sensors give the higher of their two levels.
  is_shorted: Bool = false,
}

// A head's place along a route. If it's reversed, a train that follows the route counts backward.
pub data Mount { head: Size, at: Int, is_reversed: Bool = false }

// `front` is the train's place along its route, and `axles` has each one's distance behind that.
pub data Train { route: List<Mount>, axles: List<Int>, front: Int = 0 }

// What the wheels add to the sensors of one head.
data Field { a: Int = 0, b: Int = 0 }

// A train, and its share of the field at each mount of its route.
data Placed { train: Train, shares: List<Field> }

pub type Rig { heads: List<Head>, fields: List<Field>, trains: List<Placed>, rng: random.Rng }

// The same seed always gives the same noise.
pub fn Rig.new(head_count: Size, seed: Int = 0) -> Rig {
  Rig {
    heads: List.filled(head_count, Head {}),
    fields: List.filled(head_count, Field {}),
    trains: [],
    rng: random.new(seed),
  }
}

pub fn Rig.head(self, number: Size) -> edit Head {
  require number < @heads.size

  @heads[number]
}

// Puts a train on the track, and returns its number.
pub fn Rig.add_train(edit self, take train: Train) -> Size {
  if train.route.any(mount => mount.head >= @heads.size) { panic("a route has an unknown head") }

  shares = List.filled(train.route.size, Field {})
  @trains.push(Placed { train, shares })
  @update_fields(@trains.size - 1)
  @trains.size - 1
}

// Moves a train at once, backward if the distance is negative. Use this between polls of your own,
// to move several trains together.
pub fn Rig.move(edit self, train: Size, distance: Int) {
  require train < @trains.size

  @trains[train].train.front += distance
  @update_fields(train)
}

// Rolls a train along, and polls the driver after each `speed` millimeters. At 10,000 polls a
// second, a speed of 1 is 36 km/h.
pub fn Rig.roll(edit self, edit driver: Driver, train: Size, distance: Int, speed: Int = 2) {
  require train < @trains.size, speed >= 1, driver.head_count() <= @heads.size

  var left = distance.abs()
  while left > 0 {
    decreases left

    step = min(speed, left)
    @move(train, step * distance.sign())
    @wait(edit driver, 1)
    left -= step
  }
}

// Polls the driver while the trains stand still.
pub fn Rig.wait(edit self, edit driver: Driver, polls: Size) {
  require driver.head_count() <= @heads.size

  with Heads = edit self {
    for _ in 0..polls { driver.poll() }
  }
}

pub Rig is Heads {
  fn sample(edit self, number: Size, pulse: Channel?) -> Reading? {
    head = @heads[number]
    if not head.is_connected { return none }

    field = @fields[number]
    a = head.a.level(field.a, pulse == :a, edit @rng)
    b = head.b.level(field.b, pulse == :b, edit @rng)
    if head.is_shorted { Reading { a: max(a, b), b: max(a, b) } } else { Reading { a, b } }
  }
}

fn Sensor.level(self, field: Int, is_pulsed: Bool, edit rng: random.Rng) -> u16 {
  signal = field + if is_pulsed { pulse_height } else { 0 }
  noise = rng.below(2 * Int(@noise) + 1) - @noise
  u16((Int(@rest) + signal * @gain_percent / 100 + noise).clamp(0, full_scale))
}

// Replaces one train's share of each field, so the other trains cost nothing.
fn Rig.update_fields(edit self, number: Size) {
  edit placed = @trains[number]
  for at, mount in placed.train.route {
    share = placed.train.field_at(mount)
    before = replace(edit placed.shares[at], share)
    edit field = @fields[mount.head]
    field.a += share.a - before.a
    field.b += share.b - before.b
  }
}

fn Train.field_at(self, mount: Mount) -> Field {
  var field = Field {}
  for axle in @axles {
    along_route = @front - axle - mount.at
    past_head = if mount.is_reversed { -along_route } else { along_route }
    field.a += wheel_field(past_head + sensor_offset)
    field.b += wheel_field(past_head - sensor_offset)
  }

  field
}

fn wheel_field(distance: Int) -> Int {
  wheel_height * (far - distance.abs().clamp(near, far)) / (far - near)
}
