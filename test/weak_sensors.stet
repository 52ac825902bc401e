// Checks what a section reports over long runs with weak sensors. Each case takes a million polls
// or more, which is why this is a script.

import ../tests/bench { Bench }

const ten_minutes = 6_000_000

fn stays_clear_at_90_percent(seed: Int) -> Bool {
  var bench = Bench.new(seed)
  bench.rig.head(0).a.gain_percent = 90
  bench.rig.head(0).a.noise = 100
  bench.count(:clear, ten_minutes) == ten_minutes
}

fn is_never_occupied_at_75_percent(seed: Int) -> Bool {
  var bench = Bench.new(seed)
  bench.rig.head(0).a.gain_percent = 75
  bench.count(:occupied, ten_minutes) == 0
    and (bench.driver.status(0) is :clear or bench.driver.condition(0) is :faulty(_))
}

fn main() -> u8 {
  var failures = List<Text>()
  for seed in 0..3 {
    if not stays_clear_at_90_percent(seed) { failures.push("not clear at 90%, seed {seed}") }
    if not is_never_occupied_at_75_percent(seed) { failures.push("occupied at 75%, seed {seed}") }
  }

  for failure in failures { Log.line("{failure}") }
  u8(not failures.is_empty())
}
