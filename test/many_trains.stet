// Checks that trains which stand still on the rig don't slow down one that moves, or any other
// call.

import axles { Driver, Totals, Wiring }
import ../rig { Mount, Rig, Train }

const allowed_ratio = 3

// The shortest tries only take a few of the clock's ticks.
const clock_slack = 20us

const layout: List<Wiring> = [
  Wiring { ahead: 0 },
  Wiring { behind: 0, ahead: 1 },
  Wiring { behind: 1, ahead: 2 },
  Wiring { behind: 2 },
]

// It stands 1 m short of four heads that are 20 m apart.
fn train() -> Train {
  route = List.filled_by(4, head => Mount { head, at: head * 20_000 })
  Train { route, axles: List.filled_by(40, axle => axle * 3000), front: -1000 }
}

// Times 100 passages, each by a new train, or all by the same one.
fn time_passages(is_reused: Bool) -> Duration {
  start = Clock.monotonic()
  var rig = Rig.new(4), driver = Driver.new(layout), number = 0
  rig.wait(edit driver, 10_000)
  for passage in 0..100 {
    if is_reused and passage > 0 {
      rig.move(number, -180_000)
    } else {
      number = rig.add_train(train())
    }

    rig.roll(edit driver, number, 180_000)
  }

  for head in 0..4 {
    if driver.totals(head) != Totals { forward: 4000 } { panic("each head counts every axle") }
  }

  Clock.monotonic() - start
}

type Call = add_train | move | roll | wait

// The best of many short tries at a call, on a rig where some trains are already standing.
fn time_call(call: Call, standing: Size) -> Duration {
  var rig = Rig.new(4), driver = Driver.new(layout), times = List<Duration>()
  for _ in 0..standing { _ = rig.add_train(Train { ..train(), front: 200_000 }) }
  number = rig.add_train(train())
  for _ in 0..20 {
    var trial = copy rig
    start = Clock.monotonic()
    for _ in 0..100 {
      match call {
        :add_train => _ = trial.add_train(train())
        :move => trial.move(number, 10)
        :roll => trial.roll(edit driver, number, 2)
        :wait => trial.wait(edit driver, 10)
      }
    }

    times.push(Clock.monotonic() - start)
  }

  times.min() else panic("there were tries")
}

fn main() -> u8 {
  for call in Call.all {
    (alone, among_many) = (time_call(call, 0), time_call(call, 1000))
    Console.print("{call.name}: {alone} alone, {among_many} among 1,000 trains")
    if among_many > alone * allowed_ratio + clock_slack { return 1 }
  }

  (with_one, with_many) = (time_passages(is_reused: true), time_passages(is_reused: false))
  Console.print("100 passages: {with_one} by one train, {with_many} by 100")
  u8(with_many > with_one * allowed_ratio)
}
