fn Sensor.hold(edit self, level: u16, samples: Int) {
  for _ in 0..samples { @read(level) }
}

fn Sensor.sees(edit self, level: u16) -> Bool {
  @read(level)
  @is_covered
}

// Changes the level by one count in every 1,100 samples, which is nearly as fast as drift may be.
fn Sensor.drift(edit self, from: Int, to: Int) {
  for step in 1..=(to - from).abs() {
    @hold(u16(from + step * (to - from).sign()), 1100)
    expect not @is_covered
  }
}

test "a sensor is covered at one threshold and released at a lower one" {
  rest: u16 = each(500, 1000, 1500)
  var sensor = Sensor.resting_at(rest)
  expect not sensor.sees(rest + 399)
  expect sensor.sees(rest + 400)
  expect sensor.sees(rest + 250)
  expect not sensor.sees(rest + 249)
}

test "the thresholds follow drift in either direction" {
  rest = each(520, 1480)
  var sensor = Sensor.resting_at(1000)
  sensor.drift(1000, rest)
  expect not sensor.sees(u16(rest + 399))
  expect sensor.sees(u16(rest + 400))
}

test "the thresholds move by one count in 1,024 samples, however far off the level is" {
  offset = each(-399, -20, 20, 149)
  var sensor = Sensor.resting_at(1000)
  sensor.hold(u16(1000 + offset), 10 * 1024)
  threshold = 1400 + 10 * offset.sign()
  expect not sensor.sees(u16(threshold - 1))
  expect sensor.sees(u16(threshold))
}

test "a wheel that creeps on at one count in 100 samples isn't taken for drift" {
  var sensor = Sensor.resting_at(1000)
  for level in 1000..=1420 { sensor.hold(u16(level), 100) }
  expect sensor.is_covered
}

test "drift past the limit is a fault" {
  (from, to) = each((1490, 1510), (510, 490))
  var sensor = Sensor.resting_at(u16(from))
  expect sensor.drift(from, to) fails :rest_out_of_range
}

test "a parked wheel isn't taken for drift, even at the sensor's edge" {
  var sensor = Sensor.resting_at(1000)
  sensor.hold(each(1150, 1399, 1400, 2600), 200_000)
  expect sensor.baseline == Sensor.resting_at(1000).baseline
}

test "a wheel is only doubted once it has stood for long enough to be drift" {
  var sensor = Sensor.resting_at(1000)
  sensor.hold(1400, 199 * 1024 - 1)
  expect sensor.is_surely_covered()
  sensor.hold(1400, 1)
  expect sensor.is_covered and not sensor.is_surely_covered()
}

test "a level that's above the whole range of drift and noise is never doubted" {
  level: u16 = each(1600, 1601)
  var sensor = Sensor.resting_at(1200)
  sensor.hold(level, 300_000)
  expect sensor.is_surely_covered() == (level == 1601)
}

test "a long stand lowers the thresholds, but never into the range of rest" {
  var sensor = Sensor.resting_at(1450)
  sensor.hold(2000, 750 * 1024)
  expect sensor.sees(1501)
  expect sensor.baseline == Sensor.resting_at(1450).baseline
  expect not sensor.sees(1500)
  expect not sensor.sees(1650)
  expect sensor.sees(1651)

  _ = sensor.sees(1450)
  sensor.restore_floor()
  expect not sensor.sees(1849)
}

// Returns the weakest pulse that passes on top of a level.
fn Sensor.weakest_pulse(self, level: u16) -> Int {
  var height: u16 = 400
  while not @is_proved_by(level + height, level) { height += 1 }
  height
}

test "a pulse has to be stronger above the range of rest" {
  sensor = Sensor.resting_at(1450)
  expect sensor.weakest_pulse(1500) == 400
  expect sensor.weakest_pulse(1501) == 530
}

test "after a long stand, a sensor that rests high needs a stronger pulse, unless the wheel read high" {
  cases: List<(u16, u16, Int)> = [(1000, 1600, 400), (1450, 2050, 580), (1450, 3050, 400)]
  (rest, stood_at, needed) = each(cases)
  var sensor = Sensor.resting_at(rest)
  sensor.hold(stood_at, 750 * 1024)
  expect sensor.weakest_pulse(rest) == needed
}

test "levels that no working sensor gives are faults" {
  var sensor = Sensor.resting_at(1000)
  expect sensor.read(each(0, 600)) fails :signal_lost
  expect sensor.read(each(4095, 65_535)) fails :saturated
  expect not sensor.sees(601)
  expect sensor.sees(4094)
}

test "a sensor can't be started under a wheel or with a broken wire" {
  expect Sensor.resting_at(each(0, 499, 1501, 2600)) fails :rest_out_of_range
}

test "a level after lost answers does what it would have done in each of those polls" {
  lost = each(1, 2)
  level: u16 = each(1440, 1500, 2000)
  var steady = Sensor.resting_at(1450), lossy = Sensor.resting_at(1450)
  for _ in 0..30 * 1024 {
    steady.hold(level, 1 + lost)
    lossy.read(level, lost)
    expect (lossy.baseline, lossy.ceiling) == (steady.baseline, steady.ceiling)
  }

  expect lossy == steady
}

test "the baseline makes up for a pulse, and for lost ones, once it has ended" {
  var sensor = Sensor.resting_at(1000)
  sensor.read_pulsed(1620, lost: 2)
  expect sensor.baseline == 1000 * 1024
  sensor.read(1020, lost: 1)
  expect sensor.baseline == 1000 * 1024 + 5
  sensor.read(1020)
  expect sensor.baseline == 1000 * 1024 + 6
}
