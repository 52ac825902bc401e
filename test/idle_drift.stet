// Checks that a head with no train follows drift over its whole range. Each case takes a million
// polls or so, which is why this is a script.

import axles { Driver, Wiring }
import ../rig { Head, Rig, Sensor }

data Case { from: Int, to: Int, quiet_spell: Int, noise: u8, seed: Int }

// Whether the record's only entry is of the head's first test.
fn stays_ready(case: Case) -> Bool {
  var driver = Driver.new([Wiring { ahead: 0 }], case.quiet_spell), rig = Rig.new(1, case.seed)
  sensor = Sensor { noise: case.noise }
  rig.head(0) = Head { a: sensor, b: sensor }
  for drift in 0..=(case.to - case.from).abs() {
    rig.head(0).a.rest = i16(case.from + drift * (case.to - case.from).sign())
    rig.wait(edit driver, 1024)
  }

  driver.entries_after(0).entries.map(entry => "{entry}")
    == ["1 poll {case.quiet_spell + 4} head 0 ready"]
}

fn main() -> u8 {
  var failures = List<Case>()
  for (from, to) in [(575, 1425), (1425, 575)] {
    for quiet_spell in [1, 2, 10, 5000] {
      for noise in [0, 30, 70] {
        for seed in 0..10 {
          case = Case { from, to, quiet_spell, noise: u8(noise), seed }
          if not stays_ready(case) { failures.push(case) }
        }
      }
    }
  }

  for case in failures { Log.line("the head didn't stay ready in {case}") }
  u8(not failures.is_empty())
}
