// Rolls trains steadily through the self-test of a head with nearly dead sensors, while it loses
// answers. Few timings put a wheel on each pulse, so this draws a great many.

import axles { Channel, Driver, Heads, Reading, Wiring }
import random
import ../rig { Head, Mount, Rig, Sensor, Train }

const case_count = 400_000
const spell = 10
const train = 0  // It's the rig's only one.

// README.md's limit. Closer wheels can be on a sensor in each of its pulses.
const least_spacing = 620

// A link that shows what the head was last asked for.
data Tap { rig: Rig, pulses: Int = 0, unpulsed_answers: Int = 0 }

Tap is Heads {
  fn sample(edit self, number: Size, pulse: Channel?) -> Reading? {
    reading = with Heads = edit @rig { Heads.sample(number, pulse) }
    if pulse is not none { (@pulses, @unpulsed_answers) = (@pulses + 1, 0) }
    if pulse is none and reading is not none { @unpulsed_answers += 1 }
    reading
  }
}

// Its pulses and noise together move its level by under 300. It may have jumped as it weakened.
fn nearly_dead(edit rng: random.Rng) -> Sensor {
  noise = rng.below(2) * 30
  gain_percent = 15 + rng.below(if noise == 0 { 35 } else { 25 })
  Sensor {
    rest: i16(1000 + rng.below(2) * rng.below(350)),
    gain_percent: u8(gain_percent),
    noise: u8(noise),
  }
}

// Whether a test that lost an answer was passed.
fn is_fooled(seed: Int) -> Bool {
  var rng = random.new(seed)
  allowance = 1 + rng.below(2)
  var driver = Driver.new([Wiring {}], spell, record_size: 1, allowance: allowance)
  var tap = Tap { rig: Rig.new(1, seed) }

  // The next poll is the last one before a test.
  tap.rig.wait(edit driver, 2 * spell + 3)
  weak = nearly_dead(edit rng)
  tap.rig.head(0) = [Head { a: weak, b: weak }, Head { a: weak }, Head { b: weak }][rng.below(3)]

  // Axles are most likely to keep time with the pulses if they're a whole number of polls apart.
  speed = 70 - rng.below(2) * rng.below(45)
  spacing = speed * (least_spacing.ceil_div(speed) + rng.below(20))
  route = [Mount { head: 0, at: 0, is_reversed: rng.below(2) == 0 }]
  axles = List.filled_by(8, axle => axle * spacing)
  _ = tap.rig.add_train(Train { route, axles, front: -150 - rng.below(400) })

  // The head loses a steady number of answers before each one, or any number.
  steady_run = if rng.below(2) == 0 { 1 + rng.below(allowance) } else { -1 }
  var has_lost = false
  while tap.pulses == 0 or tap.unpulsed_answers < 3 {
    run = if steady_run >= 0 { steady_run } else { rng.below(allowance + 1) }
    for poll in 0..=run {
      tap.rig.move(train, speed)
      tap.rig.head(0).is_connected = poll == run
      with Heads = edit tap { driver.poll() }
      if poll < run and tap.pulses > 0 and tap.unpulsed_answers == 0 { has_lost = true }
    }

    if driver.condition(0) is not :ready { return false }
  }

  has_lost
}

fn main() -> u8 {
  failures = List.filled_by(case_count, seed => seed).filter(seed => is_fooled(seed))
  if failures.first() is some(seed) {
    Log.line(
      "{failures.size} trains passed a nearly dead sensor's test, the first with seed {seed}"
    )
  }

  u8(not failures.is_empty())
}
