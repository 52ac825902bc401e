// Checks that a head with no train follows drift over its whole range. Each case takes a million
// polls or so, which is why this is a script.

import axles { Driver, Wiring }
import ../rig { Head, Rig, Sensor }

data Case { from: Int, to: Int, quiet_spell: Int, noise: u8, seed: Int }

// Whether the record's only entry is of the head's first test.
fn stays_ready(case: Case) -> Bool {
  var driver = Driver.new([Wiring { ahead: 0 }], case.quiet_spell), rig = Rig.new(1, case.seed)
  sensor = Sensor { noise: case.noise }
  rig.head(0) = Head { a: sensor, b: sensor }
  for drift in 0..=(case.to - case.from).abs() {
    rig.head(0).a.rest = i16(case.from + drift * (case.to - case.from).sign())
    rig.wait(edit driver, 1024)
  }

  driver.entries_after(0).entries.map(entry => "{entry}")
    == ["1 poll {case.quiet_spell + 4} head 0 ready"]
}

// With more noise, README.md promises half the rate. Both sensors drift, in opposite directions,
// while the head answers one poll in every `period`.
fn keeps_up_at_half_rate(case: Case, period: Int) -> Bool {
  var driver = Driver.new([Wiring {}], case.quiet_spell, allowance: 2), rig = Rig.new(1, case.seed)
  var has_been_ready = false
  for done in 0..(case.to - case.from).abs() * 2048 {
    drift = done / 2048 * (case.to - case.from).sign()
    rig.head(0) = Head {
      a: Sensor { rest: i16(case.from + drift), noise: case.noise },
      b: Sensor { rest: i16(case.to - drift), noise: case.noise },
      is_connected: done % period == 0,
    }

    rig.wait(edit driver, 1)
    if driver.condition(0) is :ready {
      has_been_ready = true
    } else if has_been_ready and done % period == 0 {
      return false
    }
  }

  has_been_ready
}

fn main() -> u8 {
  var failures = List<Case>()
  for (from, to) in [(575, 1425), (1425, 575)] {
    for quiet_spell in [1, 2, 10, 5000] {
      for noise in [0, 30, 70] {
        for seed in 0..10 {
          case = Case { from, to, quiet_spell, noise: u8(noise), seed }
          if not stays_ready(case) { failures.push(case) }
        }
      }
    }
  }

  for quiet_spell in [1, 2, 10, 5000] {
    for noise in [75, 90, 100] {
      for period in 1..=3 {
        case = Case { from: 600, to: 1400, quiet_spell, noise: u8(noise), seed: period }
        if not keeps_up_at_half_rate(case, period) { failures.push(case) }
      }
    }
  }

  for case in failures { Log.line("the head didn't stay ready in {case}") }
  u8(not failures.is_empty())
}
