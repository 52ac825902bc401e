// One section between two heads 20 m apart, with the default quiet spell, and a two-axle wagon.
// The tests and the script on weak sensors share it.

import axles { Driver, Status, Wiring }
import ../rig { Mount, Rig, Train }

const wagon = 0  // It's the rig's only train.
const route: List<Mount> = [Mount { head: 0, at: 0 }, Mount { head: 1, at: 20_000 }]

pub data Bench { rig: Rig, driver: Driver }

// The section is clear, head 0 has just passed a test, and the wagon stands 1 m short of it.
pub fn Bench.new(seed: Int = 0) -> Bench {
  var rig = Rig.new(2, seed), driver = Driver.new([Wiring { ahead: 0 }, Wiring { behind: 0 }])
  _ = rig.add_train(Train { route, axles: [0, 3000], front: 24_000 })
  rig.wait(edit driver, 6000)
  driver.begin_reset(0)
  rig.roll(edit driver, wagon, -25_000, speed: 20)
  while driver.condition(0) is :untested { rig.wait(edit driver, 1) }
  driver.finish_reset(0)
  Bench { rig, driver }
}

// Polls with the wagon still, and returns how many of the polls left the section with a status.
pub fn Bench.count(edit self, status: Status, polls: Size) -> Int {
  var found = 0
  for _ in 0..polls {
    @rig.wait(edit @driver, 1)
    found += Int(@driver.status(0) == status)
  }

  found
}
