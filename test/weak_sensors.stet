// Checks what a section reports over long runs with weak sensors. Each case takes a million polls
// or more, which is why this is a script.

import ../rig { Sensor }
import ../tests/bench { Bench }

const ten_minutes = 6_000_000

fn stays_clear_at_90_percent(seed: Int) -> Bool {
  var bench = Bench.new(seed)
  bench.rig.head(0).a.gain_percent = 90
  bench.rig.head(0).a.noise = 100
  bench.count(:clear, ten_minutes) == ten_minutes
}

fn is_never_occupied_at_75_percent(seed: Int) -> Bool {
  var bench = Bench.new(seed)
  bench.rig.head(0).a.gain_percent = 75
  bench.count(:occupied, ten_minutes) == 0
    and (bench.driver.status(0) is :clear or bench.driver.condition(0) is :faulty(_))
}

// Stops a wheel on the middle of a head that has weakened, and lets the head drift down under it.
// Returns the number of polls after which the section was then clear.
fn drift_under_wheel(edit bench: Bench, gain_percent: u8) -> Int {
  bench.weaken(gain_percent)
  _ = bench.count(:clear, 20_000) + bench.count_rolling(:clear, 1000)
  bench.count_drifting(:clear, -900) + bench.count(:clear, 20_000)
}

fn keeps_standing_wheel(gain_percent: u8) -> Bool {
  var bench = Bench.new(sensor: Sensor { rest: 1450 })
  if drift_under_wheel(edit bench, gain_percent) > 0 { return false }

  // Only a weak head may be given up on.
  gain_percent < 100
    or (bench.driver.condition(0) is :covered
      and bench.driver.status(0) is :occupied
      and bench.driver.axles(0) == 0)
}

// A sensor of this gain would fail a test with no wheel on it, and has the wheel's help instead.
fn keeps_wheel_that_it_weakens_under() -> Bool {
  var bench = Bench.new(sensor: Sensor { rest: 1450 })
  _ = bench.count_rolling(:clear, 1000)
  bench.weaken(64)
  bench.count_drifting(:clear, -900) + bench.count(:clear, 20_000) == 0
}

// This wheel, on a alone, ends up reading as a working sensor may at rest, and noise lifts some of
// the pulses to 400. Only the stricter test after a long stand keeps the section from clearing.
fn fails_under_hidden_wheel(seed: Int) -> Bool {
  var bench = Bench.new(seed, Sensor { rest: 1250 })
  _ = bench.count_rolling(:clear, 940) + bench.count_drifting(:clear, -650)
  bench.rig.head(0).a.gain_percent = 55
  bench.rig.head(0).a.noise = 100
  bench.count(:clear, 20_000) == 0
    and bench.driver.condition(0) is :faulty(:sensor(:a, :no_response))
}

// The wheel comes most of the way onto each sensor as slowly as drift, so the baselines follow it,
// and ends on the head's middle.
fn keeps_creeping_wheel(gain_percent: u8) -> Bool {
  var bench = Bench.new(sensor: Sensor { rest: 530 })
  bench.weaken(gain_percent)
  for approach in [855, 45] {
    _ = bench.count_rolling(:clear, approach)
    for _ in 0..45 {
      _ = bench.count_rolling(:clear, 1) + bench.count(:clear, 25_000)
    }
  }

  _ = bench.count_rolling(:clear, 10)
  bench.count(:clear, 20_000) == 0
}

// A sensor that rests high looks most like a weak one under a wheel.
fn survives_long_stand(gain_percent: u8, offset: Int) -> Bool {
  var bench = Bench.new(sensor: Sensor { rest: 1450, gain_percent })
  _ = bench.count_rolling(:clear, 1000 + offset) + bench.count(:clear, 1_000_000)
  _ = bench.count_rolling(:clear, -1000 - offset) + bench.count(:clear, 6000)

  // Here the wheel adds just 133 to the far sensor, whose baseline follows that out of its range.
  if offset.abs() == 50 {
    return bench.driver.condition(0) is :faulty(:sensor(_, :rest_out_of_range))
  }

  bench.driver.status(0) is :clear
}

fn main() -> u8 {
  var failures = List<Text>()
  for seed in 0..3 {
    if not stays_clear_at_90_percent(seed) { failures.push("not clear at 90%, seed {seed}") }
    if not is_never_occupied_at_75_percent(seed) { failures.push("occupied at 75%, seed {seed}") }
  }

  for gain in [72, 75, 78, 80, 100] {
    if not keeps_standing_wheel(u8(gain)) { failures.push("lost a standing wheel at {gain}%") }
    if not keeps_creeping_wheel(u8(gain)) { failures.push("lost a creeping wheel at {gain}%") }
  }

  if not keeps_wheel_that_it_weakens_under() {
    failures.push("lost a wheel that it weakened under")
  }

  for seed in 0..10 {
    if not fails_under_hidden_wheel(seed) {
      failures.push("no fault under a hidden wheel, seed {seed}")
    }
  }

  for offset in -130..=130 by 10 {
    if not survives_long_stand(100, offset) { failures.push("not clear after a stand at {offset}") }
  }

  if not survives_long_stand(90, 0) { failures.push("not clear after a stand at 90%") }

  for failure in failures { Log.line("{failure}") }
  u8(not failures.is_empty())
}
