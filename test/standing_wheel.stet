// Checks the driver against where a wagon really is, when the sensors drift while a wheel stands on
// them. Each case takes a million polls, which is why this is a script.

import axles { Driver, Wiring }
import ../rig { Mount, Rig, Train }

const spell = 100
const wagon = 0  // It's the rig's only train.

// The sensors rest at 1000, so these keep them inside their range, noise included.
const drifts: List<Int> = [-450, 0, 100, 300, 450]
const longest_drift = 450

// A head of a dead end, and a wagon whose first wheel is to stand `offset` past the head's middle.
data Case { offset: Int, drift_a: Int, drift_b: Int }

// Moves the resting levels as fast as README.md allows, and waits as long however far they move.
fn drift(edit rig: Rig, edit driver: Driver, a: Int, b: Int) {
  for done in 0..longest_drift {
    if driver.condition(0) is :faulty(_) { return }  // Only a restart would change that.
    if done < a.abs() { rig.head(0).a.rest += i16(a.sign()) }
    if done < b.abs() { rig.head(0).b.rest += i16(b.sign()) }
    rig.wait(edit driver, 1024)
  }
}

fn is_handled(case: Case) -> Bool {
  var driver = Driver.new([Wiring { ahead: 0 }], quiet_spell: spell), rig = Rig.new(1)
  _ = rig.add_train(Train { route: [Mount { head: 0, at: 0 }], axles: [0, 1000], front: -500 })
  rig.wait(edit driver, 2 * spell)
  rig.roll(edit driver, wagon, 500 + case.offset)
  drift(edit rig, edit driver, case.drift_a, case.drift_b)
  ends_well(rig, driver, case, goes_in: true) and ends_well(rig, driver, case, goes_in: false)
}

// The wagon rolls well away, in or back out, before the sensors drift back.
fn ends_well(take rig: Rig, take driver: Driver, case: Case, goes_in: Bool) -> Bool {
  rig.roll(edit driver, wagon, if goes_in { 2000 } else { -2000 })
  drift(edit rig, edit driver, -case.drift_a, -case.drift_b)
  if driver.condition(0) is :ready { return driver.axles(0) == 2 * Int(goes_in) }

  // The driver may give up on the head, but not for a long stand alone, or for a little drift.
  driver.condition(0) is :faulty(_) and max(case.drift_a.abs(), case.drift_b.abs()) > 100
}

fn main() -> u8 {
  var has_failed = false
  for offset in -150..=150 by 30 {
    for drift_a in drifts {
      for drift_b in drifts {
        case = Case { offset, drift_a, drift_b }
        if not is_handled(case) {
          Log.line("wrong count or condition after {case}")
          has_failed = true
        }
      }
    }
  }

  u8(has_failed)
}
