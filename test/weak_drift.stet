// Checks a head against where a wheel really is, in drawn cases of weak sensors that drift far down
// and back while the wheel stands or rocks on them. Each case takes millions of polls.

import axles { Driver, Wiring }
import random
import ../rig { Head, Mount, Rig, Sensor, Train }

const case_count = 150
const wheel = 0  // It's the rig's only train.

// The head of a dead end. `place` is how far the wheel is past its middle.
data Run { rig: Rig, driver: Driver, place: Int, has_misled: Bool = false }

fn Run.poll(edit self, polls: Size) {
  for _ in 0..polls {
    @rig.wait(edit @driver, 1)
    if @driver.condition(0) is :ready and 2 * @driver.axles(0) - 1 != @place.sign() {
      @has_misled = true
    }
  }
}

fn Run.roll_to(edit self, place: Int) {
  while @place != place {
    step = (place - @place).sign()
    @rig.move(wheel, step)
    @place += step
    @poll(1)
  }
}

// Drifts as fast as README.md allows, while the wheel rocks by `sway` to each side.
fn Run.drift_to(edit self, a: Int, b: Int, sway: Int) {
  while @driver.condition(0) is not :faulty(_) {
    (step_a, step_b) = ((a - @rig.head(0).a.rest).sign(), (b - @rig.head(0).b.rest).sign())
    if step_a == 0 and step_b == 0 { return }
    @rig.head(0).a.rest += i16(step_a)
    @rig.head(0).b.rest += i16(step_b)
    middle = @place
    for place in [middle + sway, middle - sway, middle] { @roll_to(place) }
    @poll(1024)
  }
}

// Favors the first of some choices.
fn pick(edit rng: random.Rng, choices: [Int]) -> Int {
  choices[min(rng.below(choices.size), rng.below(choices.size))]
}

fn is_handled(seed: Int) -> Bool {
  var rng = random.new(seed)
  noise = pick(edit rng, [30, 0, 100, 60])
  (top, bottom) = (1500 - noise - pick(edit rng, [20, 0, 100, 300]), 500 + noise)
  sensor = Sensor { rest: i16(top), noise: u8(noise) }
  var run = Run { rig: Rig.new(1, seed), driver: Driver.new([Wiring { ahead: 0 }]), place: -500 }
  _ = run.rig.add_train(Train { route: [Mount { head: 0, at: 0 }], axles: [0], front: -500 })
  run.rig.head(0) = Head { a: sensor, b: sensor }
  run.poll(6000)

  // The sensors weaken before a test, between it and the wheel, or under the wheel.
  gain_a = 55 + rng.below(35)
  gain_b = pick(edit rng, [gain_a, 55 + rng.below(46)])
  weakening = rng.below(3)
  for stage in 0..3 {
    if stage == weakening {
      run.rig.head(0).a.gain_percent = u8(gain_a)
      run.rig.head(0).b.gain_percent = u8(gain_b)
    }

    if stage == 0 { run.poll(6000) }
    if stage == 1 {
      run.roll_to(pick(edit rng, [0, rng.below(41) - 20, rng.below(261) - 130]))
    }
  }

  a = bottom + pick(edit rng, [0, rng.below(100), rng.below(400)])
  b = bottom + pick(edit rng, [0, rng.below(100), rng.below(400)])
  run.drift_to(a, b, pick(edit rng, [0, 10, 5, 20]))
  run.roll_to(rng.below(41) - 20)
  run.poll(pick(edit rng, [6000, 0]))
  run.drift_to(top, top, pick(edit rng, [0, 10]))
  run.roll_to(pick(edit rng, [500, -500]))
  run.poll(6000)
  not run.has_misled
}

fn main() -> u8 {
  failures = List.filled_by(case_count, seed => seed).filter(seed => not is_handled(seed))
  for seed in failures {
    Log.line("a ready head had the wheel on the wrong side, with seed {seed}")
  }

  u8(not failures.is_empty())
}
