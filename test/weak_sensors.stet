// Checks what a section reports over long runs with weak sensors. Each case takes a million polls
// or more, which is why this is a script.

import ../rig { Sensor }
import ../tests/stretch { Stretch }

const ten_minutes = 6_000_000

fn stays_clear_at_90_percent(seed: Int) -> Bool {
  var stretch = Stretch.new(seed)
  stretch.rig.head(0).a.gain_percent = 90
  stretch.rig.head(0).a.noise = 100
  stretch.watch()
  stretch.wait(ten_minutes)
  stretch.polls_with(:clear) == ten_minutes
}

fn is_never_occupied_at_75_percent(seed: Int) -> Bool {
  var stretch = Stretch.new(seed)
  stretch.rig.head(0).a.gain_percent = 75
  stretch.watch()
  stretch.wait(ten_minutes)
  stretch.polls_with(:occupied) == 0
    and (stretch.driver.status(0) is :clear or stretch.driver.condition(0) is :faulty(_))
}

// A wheel stops on the middle of a head that has weakened, and the head drifts down under it.
fn keeps_standing_wheel(gain_percent: u8) -> Bool {
  var stretch = Stretch.new(sensor: Sensor { rest: 1450 })
  stretch.weaken(gain_percent)
  stretch.wait(20_000)
  stretch.roll(1000)
  stretch.watch()
  stretch.drift(-900)
  stretch.wait(20_000)
  if stretch.polls_with(:clear) > 0 { return false }

  // Only a weak head may be given up on.
  gain_percent < 100
    or (stretch.driver.condition(0) is :covered
      and stretch.driver.status(0) is :occupied
      and stretch.driver.axles(0) == 0)
}

// A sensor of this gain would fail a test with no wheel on it, and has the wheel's help instead.
fn keeps_wheel_that_it_weakens_under() -> Bool {
  var stretch = Stretch.new(sensor: Sensor { rest: 1450 })
  stretch.roll(1000)
  stretch.weaken(64)
  stretch.watch()
  stretch.drift(-900)
  stretch.wait(20_000)
  stretch.polls_with(:clear) == 0
}

// This wheel, on a alone, ends up reading as a working sensor may at rest, and noise lifts some of
// the pulses to 400. Only the stricter test after a long stand keeps the section from clearing.
fn fails_under_hidden_wheel(seed: Int) -> Bool {
  var stretch = Stretch.new(seed, Sensor { rest: 1250 })
  stretch.roll(940)
  stretch.drift(-650)
  stretch.rig.head(0).a.gain_percent = 55
  stretch.rig.head(0).a.noise = 100
  stretch.watch()
  stretch.wait(20_000)
  stretch.polls_with(:clear) == 0
    and stretch.driver.condition(0) is :faulty(:sensor(:a, :no_response))
}

// The wheel comes most of the way onto each sensor as slowly as drift, so the baselines follow it,
// and ends on the head's middle.
fn keeps_creeping_wheel(gain_percent: u8) -> Bool {
  var stretch = Stretch.new(sensor: Sensor { rest: 530 })
  stretch.weaken(gain_percent)
  for approach in [855, 45] {
    stretch.roll(approach)
    for _ in 0..45 {
      stretch.roll(1)
      stretch.wait(25_000)
    }
  }

  stretch.roll(10)
  stretch.watch()
  stretch.wait(20_000)
  stretch.polls_with(:clear) == 0
}

// A sensor that rests high looks most like a weak one under a wheel.
fn survives_long_stand(gain_percent: u8, offset: Int) -> Bool {
  var stretch = Stretch.new(sensor: Sensor { rest: 1450, gain_percent })
  stretch.roll(1000 + offset)
  stretch.wait(1_000_000)
  stretch.roll(-1000 - offset)
  stretch.wait(6000)

  // Here the wheel adds just 133 to the far sensor, whose baseline follows that out of its range.
  if offset.abs() == 50 {
    return stretch.driver.condition(0) is :faulty(:sensor(_, :rest_out_of_range))
  }

  stretch.driver.status(0) is :clear
}

fn main() -> u8 {
  var failures = List<Text>()
  for seed in 0..3 {
    if not stays_clear_at_90_percent(seed) { failures.push("not clear at 90%, seed {seed}") }
    if not is_never_occupied_at_75_percent(seed) { failures.push("occupied at 75%, seed {seed}") }
  }

  for gain in [72, 75, 78, 80, 100] {
    if not keeps_standing_wheel(u8(gain)) { failures.push("lost a standing wheel at {gain}%") }
    if not keeps_creeping_wheel(u8(gain)) { failures.push("lost a creeping wheel at {gain}%") }
  }

  if not keeps_wheel_that_it_weakens_under() {
    failures.push("lost a wheel that it weakened under")
  }

  for seed in 0..10 {
    if not fails_under_hidden_wheel(seed) {
      failures.push("no fault under a hidden wheel, seed {seed}")
    }
  }

  for offset in -130..=130 by 10 {
    if not survives_long_stand(100, offset) { failures.push("not clear after a stand at {offset}") }
  }

  if not survives_long_stand(90, 0) { failures.push("not clear after a stand at 90%") }

  for failure in failures { Log.line("{failure}") }
  u8(not failures.is_empty())
}
