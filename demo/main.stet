// A morning on the test bench: two sections, one of them a junction, and a two-axle wagon.
//
//   head 0        head 1           head 2
//     |--approach---|---junction-----|     main line
//                         \----------|     branch
//                                  head 3

import axles { Driver, Wiring }
import ../rig { Mount, Rig, Train }

const approach = 0
const junction = 1

const layout: List<Wiring> = [
  Wiring { ahead: approach },
  Wiring { behind: approach, ahead: junction },
  Wiring { behind: junction },
  Wiring { behind: junction },
]

const meter = 1000
const second = 10_000

// A wagon that stands 5 m short of head 0, and will leave the junction by `last_head`.
fn wagon(last_head: Size) -> Train {
  route = [
    Mount { head: 0, at: 0 },
    Mount { head: 1, at: 20 * meter },
    Mount { head: last_head, at: 40 * meter },
  ]

  Train { route, axles: [0, 3 * meter], front: -5 * meter }
}

fn section_text(driver: Driver, section: Size) -> Text {
  "{driver.status(section).name} ({driver.axles(section)})".pad_end(15)
}

// Lets a second go by, so that the heads can test themselves, and prints both sections.
fn report(edit rig: Rig, edit driver: Driver, what: Str) {
  rig.wait(edit driver, second)
  Console.print("{section_text(driver, approach)}{section_text(driver, junction)}{what}")
}

fn reset_both(edit rig: Rig, edit driver: Driver) {
  for section in [approach, junction] { driver.begin_reset(section) }
  sweep = rig.add_train(wagon(2))
  rig.roll(edit driver, sweep, 55 * meter)
  report(edit rig, edit driver, "a reset is begun, and a wagon sweeps the main line")
  for section in [approach, junction] { driver.finish_reset(section) }
  report(edit rig, edit driver, "the operator finishes the reset")
}

fn main() {
  var driver = Driver.new(layout), rig = Rig.new(layout.size)
  Console.print("approach       junction")
  report(edit rig, edit driver, "the power comes on")
  reset_both(edit rig, edit driver)

  train = rig.add_train(wagon(3))
  rig.roll(edit driver, train, 5 * meter)
  for distance in [90, -180, 180, -90] { rig.roll(edit driver, train, distance) }
  report(edit rig, edit driver, "a wheel rocks on head 0")
  rig.roll(edit driver, train, -meter)
  report(edit rig, edit driver, "it rolls back off")

  rig.roll(edit driver, train, 22 * meter)
  report(edit rig, edit driver, "the wagon straddles head 1")
  rig.roll(edit driver, train, 10 * meter)
  report(edit rig, edit driver, "it moves into the junction")
  rig.roll(edit driver, train, 20 * meter)
  report(edit rig, edit driver, "it leaves by the branch")

  seen = driver.entries_after(0).entries.last()?.number else 0
  rig.head(1).b.gain_percent = 0
  report(edit rig, edit driver, "a sensor of head 1 dies")
  Console.print("{" ".repeat(30)}head 1 is {driver.condition(1)}")
  for entry in driver.entries_after(seen).entries { Console.print("{" ".repeat(30)}{entry}") }
  rig.head(1).b.gain_percent = 100
  driver.restart_head(1)
  report(edit rig, edit driver, "it's mended, and the head is restarted")
  reset_both(edit rig, edit driver)
}
