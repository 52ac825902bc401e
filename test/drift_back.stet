// Checks a head whose sensor has drifted up under a wheel, and drifts back after that has gone,
// while answers are lost. Each case takes over half a million polls, which is why this is a script.

import ../tests/bench { Bench }

fn ends_clear(seed: Int) -> Bool {
  var bench = Bench.new(seed, allowance: 2)
  totals = bench.driver.totals(0)
  _ = bench.count_rolling(:clear, 940)
  for _ in 0..300 {
    bench.rig.head(0).a.rest += 1
    _ = bench.count(:clear, 1024)
  }

  _ = bench.count_rolling(:clear, -2000)
  for done in 0..300 * 1024 {
    if done % 1024 == 0 { bench.rig.head(0).a.rest -= 1 }
    bench.poll(is_lost: done % 3 != 0)
  }

  _ = bench.count(:clear, 6000)
  bench.driver.status(0) is :clear and bench.driver.totals(0) == totals
}

fn main() -> u8 {
  var failures = List<Text>()
  for seed in 0..10 {
    if not ends_clear(seed) {
      failures.push("the bench didn't end clear, with seed {seed}")
    }
  }

  for failure in failures { Log.line("{failure}") }
  u8(not failures.is_empty())
}
