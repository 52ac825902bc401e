import ./axles { Totals, Wiring }

const spell = 20

// One head, at 0, which has passed its first test.
fn one_head() -> (Rig, Driver) {
  var rig = Rig.new(1), driver = Driver.new([Wiring {}], quiet_spell: spell)
  rig.wait(edit driver, spell + 4)
  expect driver.condition(0) == :ready
  (rig, driver)
}

fn wagon(is_reversed: Bool = false) -> Train {
  Train { route: [Mount { head: 0, at: 0, is_reversed }], axles: [0, 1800], front: -500 }
}

test "a wagon is counted at any speed up to 70 mm a poll, either way round" {
  is_reversed = each(false, true)
  var (rig, driver) = one_head()
  train = rig.add_train(wagon(is_reversed))
  rig.roll(edit driver, train, 3000, speed: each(1..=70))
  rig.wait(edit driver, spell + 3)
  expect driver.totals(0)
    == if is_reversed { Totals { backward: 2 } } else { Totals { forward: 2 } }
  expect driver.condition(0) == :ready
}

test "a wheel that jumps onto both sensors is a fault" {
  var (rig, driver) = one_head()
  train = rig.add_train(wagon())
  rig.roll(edit driver, train, 3000, speed: 250)
  expect driver.condition(0) == :faulty(:skipped_step)
}

test "a wheel may stand anywhere on a head through many tests, and then go either way" {
  stop = each(0..=60) * 5 - 150
  goes_on = each(false, true)
  var (rig, driver) = one_head()
  train = rig.add_train(wagon())
  rig.roll(edit driver, train, 500 + stop)
  rig.wait(edit driver, 50 * spell)

  // From 135 on, the wheel has left the far sensor, so it counts each way if it comes back.
  is_past = stop >= 135
  expect driver.totals(0) == Totals { forward: Int(is_past) }
  rig.roll(edit driver, train, if goes_on { 500 } else { -500 })
  rig.wait(edit driver, spell + 3)
  expect driver.totals(0)
    == Totals { forward: Int(goes_on or is_past), backward: Int(is_past and not goes_on) }
  expect driver.condition(0) == :ready
}

test "a head survives a wheel that rocks on and off it, whatever the rhythm" {
  pause = each(0..=spell + 3)
  var (rig, driver) = one_head()
  train = rig.add_train(wagon())
  rig.roll(edit driver, train, 340)
  for _ in 0..6 {
    rig.roll(edit driver, train, 100, speed: 10)
    rig.roll(edit driver, train, -100, speed: 10)
    rig.wait(edit driver, pause)
  }

  rig.wait(edit driver, spell + 3)
  expect driver.condition(0) == :ready
  expect driver.totals(0) == Totals {}
}

test "a head still counts after its noisy sensors have drifted apart by more than a threshold" {
  var (rig, driver) = one_head()
  for _ in 0..450 {
    rig.head(0).a.rest += 1
    rig.head(0).b.rest -= 1
    rig.wait(edit driver, 2000)
    expect driver.condition(0) == :ready
  }

  train = rig.add_train(wagon())
  rig.roll(edit driver, train, 3000)
  expect driver.totals(0) == Totals { forward: 2 }
}

test "a broken head is found with no train, within three tests" {
  var (rig, driver) = one_head()
  (broken, fault) = each(
    (Head { is_connected: false }, axles.Fault.no_answer),
    (Head { is_shorted: true }, axles.Fault.crosstalk),
    (Head { a: Sensor { gain_percent: 0 } }, axles.Fault.sensor(:a, :no_response)),
    (Head { b: Sensor { gain_percent: 50 } }, axles.Fault.sensor(:b, :no_response)),
    (Head { a: Sensor { rest: 0 } }, axles.Fault.sensor(:a, :signal_lost)),
    (Head { b: Sensor { rest: 5000 } }, axles.Fault.sensor(:b, :saturated)),
  )

  rig.head(0) = broken
  rig.wait(edit driver, 3 * (spell + 3))
  expect driver.condition(0) == :faulty(fault)
}

// These are close enough for several wheels to be over one head.
type Distance = Int where -150 <= it <= 150
type HeadNumber = Int where 0 <= it < 2

type Step =
  | add(mounts: [(HeadNumber, Distance, Bool); 2], axles: [Distance; 2])
  | move(Size, Distance)

test "a head's levels have every wheel of every train in them, wherever they've been" (
  seed: Int,
  steps: List<Step>,
) {
  var rig = Rig.new(2, seed), trains = List<Train>(), rng = random.new(seed)
  for step in steps {
    match step {
      :add(mounts, axles) => {
        route = mounts.map(((head, at, is_reversed)) => Mount { head, at, is_reversed })
        trains.push(Train { route, axles: axles.map(axle => Int(axle)) })
        expect rig.add_train(trains[trains.size - 1]) == trains.size - 1
      }
      :move(number, distance) => if not trains.is_empty() {
        trains[number % trains.size].front += distance
        rig.move(number % trains.size, distance)
      }
    }

    for head in 0..2 {
      a = plain_level(trains, head, -45, edit rng)
      b = plain_level(trains, head, 45, edit rng)
      reading = with Heads = edit rig { Heads.sample(head, none) }
      expect reading == Reading { a, b }
    }
  }
}

// Adds up every wheel afresh, for a default sensor that's `offset` past the middle of a head.
fn plain_level(trains: [Train], head: Int, offset: Int, edit rng: random.Rng) -> u16 {
  var level = 1000 + rng.below(61) - 30
  for train in trains {
    for mount in train.route.filter(mount => mount.head == head) {
      place = mount.at + if mount.is_reversed { -offset } else { offset }
      level += train.axles.sum(
        axle => 1600 * (100 - (train.front - axle - place).abs()).clamp(0, 60) / 60
      )
    }
  }

  u16(min(level, 4095))
}
