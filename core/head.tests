import ../tests/ideal { Pattern, patterns }

const spell = 4

// Steps the head with an ideal one's reading.
fn Head.sample(edit self, pattern: Pattern, allowance: Allowance = 0) -> Event {
  @step(pattern.reading(@pulse), spell, allowance)
}

// Takes the head through words such as "a ab b -", and returns everything that happened.
fn Head.run(edit self, words: Str, allowance: Allowance = 0) -> List<Event> {
  var events = List<Event>()
  for pattern in patterns(words) {
    event = @sample(pattern, allowance)
    if event is not :nothing { events.push(event) }
  }

  events
}

fn ready_head() -> Head {
  var head = Head.new()
  while head.condition() is :untested { _ = head.sample(:bare) }
  head
}

fn Head.wait_for_pulse(edit self, channel: Channel) {
  while @pulse != channel { expect @sample(:bare) == :nothing }
}

test "a head counts axles in both directions" {
  var head = ready_head()
  expect head.run("a ab b - b ab a - a ab a ab b -") == [:forward, :backward, :forward]
}

test "a head isn't ready while a wheel is over either sensor" {
  var head = ready_head()
  expect head.run(each("a", "a ab", "a ab b", "b")) == []
  expect head.condition() == :covered
}

test "each sensor is calibrated by its first level" {
  var head = Head.new()
  for _ in 0..2 {
    expect head.step(Reading { a: 550, b: 1450 }, spell) == :nothing
  }

  expect head.condition() == :untested
}

test "a head that starts under a wheel is faulty" {
  var head = Head.new()
  expect head.run("b") == [:failed]
  expect head.condition() == :faulty(:sensor(:b, :rest_out_of_range))
}

test "a fault is named, reported once and kept" {
  cases: List<(Reading?, Fault)> = [
    (none, :no_answer),
    (Reading { a: 0, b: 1000 }, :sensor(:a, :signal_lost)),
    (Reading { a: 1000, b: 4095 }, :sensor(:b, :saturated)),
    (Reading { a: 2600, b: 2600 }, :skipped_step),
  ]

  for (reading, fault) in cases {
    var head = ready_head()
    expect head.step(reading, spell) == :failed
    expect head.run("- a ab b -") == []
    expect head.condition() == :faulty(fault)
  }
}

test "a new head is ready after a quiet spell, a pulse on each sensor and the end of both" {
  var head = Head.new(), pulses = List<Channel?>()
  while head.condition() is :untested {
    pulses.push(head.pulse)
    expect head.sample(:bare) == :nothing
  }

  expect pulses == [none, none, none, none, none, :a, :b, none]
  expect head.condition() == :ready
}

test "a quiet head is tested again and again, and stays ready" {
  var head = ready_head(), pulses = 0
  for _ in 0..10 * (spell + 3) {
    pulses += Int(head.pulse is not none)
    expect head.sample(:bare) == :nothing
    expect head.condition() == :ready
  }

  expect pulses == 20
}

test "a wheel starts the quiet spell again" {
  var head = ready_head()
  expect head.run("- - - a ab b - - -") == [:forward]
  expect head.pulse is none
  expect head.run("-") == []
  expect head.pulse == :a
}

test "a sensor has to answer its pulse as it would a wheel" {
  channel = each(Channel.all)
  level: u16 = each(1000, 1399, 1400)
  var head = ready_head()
  head.wait_for_pulse(channel)
  reading = if channel is :a {
    Reading { a: level, b: 1000 }
  } else {
    Reading { a: 1000, b: level }
  }

  _ = head.step(reading, spell)
  expect head.condition()
    == if level < 1400 { :faulty(:sensor(channel, :no_response)) } else { :ready }
}

// Runs one test while a wheel's edge adds 250 to both sensors. The first `weak_pulses` pulses of
// one sensor rise by 399, and the rest by 400. Returns how many that sensor got.
fn Head.test_at_edge(edit self, channel: Channel, weak_pulses: Int) -> Int {
  var pulses = 0
  while (pulses == 0 or @turn > 0) and @condition() is not :faulty(_) {
    expect @condition() == :ready
    pulses += Int(@pulse == channel)
    height: u16 = if @pulse == channel and pulses <= weak_pulses { 399 } else { 400 }
    a = 1250 + height * u16(@pulse == :a)
    b = 1250 + height * u16(@pulse == :b)
    _ = @step(Reading { a, b }, spell)
  }

  pulses
}

test "a pulse that only reaches the threshold with a wheel's help is repeated, with no fault" {
  weak_pulses = each(0..10)
  var head = ready_head()
  expect head.test_at_edge(each(Channel.all), weak_pulses) == weak_pulses + 1
  expect head.condition() == :ready
}

test "ten such pulses are a fault of that sensor" {
  channel = each(Channel.all)
  var head = ready_head()
  expect head.test_at_edge(channel, 10) == 10
  expect head.condition() == :faulty(:sensor(channel, :no_response))
}

test "a sensor only passes once its pulse has ended" {
  fall: u16 = each(399, 400)
  var head = Head.new()
  head.wait_for_pulse(:b)
  _ = head.sample(:bare)
  expect head.condition() == :untested
  _ = head.step(Reading { a: 1000, b: 1600 - fall }, spell)
  expect head.condition() == if fall == 400 { :ready } else { :untested }
  expect head.run("- - - -") == []
  expect head.condition() == :ready
}

test "wheels that arrive during pulses are counted, however often it happens" {
  channel = each(Channel.all)
  (words, event) = each(("a ab b -", Event.forward), ("b ab a -", Event.backward))
  var head = ready_head()
  for _ in 0..5 {
    head.wait_for_pulse(channel)
    expect head.run(words) == [event]
  }
}

test "any wheel leaves the head to be tested, and one that turns back counts nothing" {
  var head = ready_head()
  words = each("a -", "b ab a ab b -", "a ab b -")
  expect head.run(words) == if words == "a ab b -" { [:forward] } else { [] }
  expect head.run("- - - - -") == []
  expect head.condition() == :untested
  expect head.run("-") == []
  expect head.condition() == :ready
}

test "a pulse that shows on both sensors is a fault the third time" {
  var head = ready_head()
  for event in [Event.nothing, Event.nothing, Event.failed] {
    head.wait_for_pulse(:a)
    expect head.step(Reading { a: 1600, b: 1600 }, spell) == event
  }

  expect head.condition() == :faulty(:crosstalk)
}

test "tests that are spoiled now and then aren't a fault" {
  var head = ready_head()
  for _ in 0..5 {
    head.wait_for_pulse(:a)
    expect head.run("b - - - - - - -") == []
    expect head.condition() == :ready
  }
}

test "a head may lose its allowance again and again, but not one answer more" {
  allowance = each(0..=2)
  var head = each(Head.new(), ready_head())
  run = "x ".repeat(allowance)
  expect head.run("{run}- ".repeat(20) + run, allowance) == []
  expect head.run("x -", allowance) == [:failed]
  expect head.condition() == :faulty(:no_answer)
}

test "a ready head is untested from a lost answer until the next" {
  var head = ready_head()
  expect head.run(each("x", "x x"), 2) == [] and head.condition() == :untested
  expect head.run("-", 2) == [] and head.condition() == :ready
}

test "a pulse whose answer is lost is sent again" {
  channel = each(Channel.all)
  var head = Head.new()
  head.wait_for_pulse(channel)
  expect head.run("x x", 2) == [] and head.pulse == channel
  expect head.run("- x x - x x - - - - - -", 2) == [] and head.condition() == :ready
}

test "a test that loses any answer has a second round, and the next test doesn't" {
  lost_at = each(0..3)
  var head = Head.new(), pulses = List<Channel?>()
  head.wait_for_pulse(:a)
  while head.condition() is :untested {
    if pulses.size == lost_at { _ = head.sample(:lost, 1) }
    pulses.push(head.pulse)
    expect head.sample(:bare, 1) == :nothing
  }

  expect pulses == [:a, :b, none, :b, :a, :b, :a, none]
  head.wait_for_pulse(:a)
  expect head.run("- - -") == [] and head.turn == 0
}

// Runs a test that loses its first answer, while a wheel's edge adds 250 to both sensors. Sensor
// b's pulses rise by each of the heights, and then by the last again. Returns the answers it took.
fn Head.lossy_test(edit self, heights: [u16]) -> Int {
  var answers = 0, pulses = 0
  while @turn == 0 { _ = @step(Reading { a: 1250, b: 1250 }, spell) }
  _ = @sample(:lost, 1)
  while @turn > 0 and @condition() is not :faulty(_) {
    height = if @pulse == :b { heights[min(pulses, heights.size - 1)] } else { 0 }
    pulses += Int(@pulse == :b)
    _ = @step(Reading { a: 1250 + 400 * u16(@pulse == :a), b: 1250 + height }, spell)
    answers += 1
  }

  answers
}

test "such a test takes three good pulses with no faint one between, in up to 20 more answers" {
  cases: List<(List<u16>, Int, Condition)> = [
    ([400], 8, :ready),
    ([400, 300, 400, 399, 400], 11, :ready),
    ([400, 400, 299, 400], 13, :ready),
    ([400, 400, 399], 23, :faulty(:sensor(:b, :no_response))),
    (
      [400, 299, 400, 400, 299, 400, 400, 299, 400, 400, 299],
      23,
      :faulty(:sensor(:b, :no_response)),
    ),
    ([399], 21, :faulty(:sensor(:b, :no_response))),
  ]

  for (heights, answers, condition) in cases {
    var head = ready_head()
    expect head.lossy_test(heights) == answers
    expect head.condition() == condition
  }
}

test "a wheel may take one step over one lost answer, or stand still over two" {
  var head = ready_head()
  expect head.run("x a x ab x b x -", 2) == [:forward]
  expect head.run("b x x b ab x x ab a x x a -", 2) == [:backward]
  expect head.run("a x -", 2) == []
}

test "a wheel that may have gone either way while answers were lost is never guessed at" {
  var head = ready_head()
  words = each("x ab", "a x b", "a x x -", "x x a", "x x b", "a x x ab", "a ab b x x -")
  expect head.run(words, 2) == [:failed]
  expect head.condition() == :faulty(:skipped_step)
}

// Sensor a has drifted up by 450 under a wheel, and so has stayed covered since that rolled back.
fn masked_head() -> Head {
  var head = ready_head()
  for done in 0..450 * 1024 {
    _ = head.step(Reading { a: u16(2600 + done / 1024), b: 1000 }, spell)
  }

  _ = head.step(Reading { a: 1450, b: 1000 }, spell)
  head
}

test "drift and lost answers together can't hide which side a wheel came from" {
  // The wheel comes backward, and has reached both or a by the next answer.
  (losses, b) = each(("x", 2600), ("x x", 1000))
  var head = masked_head()
  expect head.run(losses, 2) == []
  expect head.step(Reading { a: 3050, b: u16(b) }, spell, 2) == :failed
  expect head.condition() == :faulty(:masked_by_drift)
}

test "nor can they if a pulse made the drift look like a wheel" {
  var head = ready_head()
  for _ in 0..400 * 1024 {
    reading = Reading {
      a: 1399 + 600 * u16(head.pulse == :a),
      b: 1000 + 600 * u16(head.pulse == :b),
    }

    _ = head.step(reading, spell)
  }

  while head.pulse != :a {
    expect head.step(Reading { a: 1399, b: 1000 }, spell) == :nothing
  }

  expect head.step(Reading { a: 2000, b: 1000 }, spell) == :nothing
  expect head.run("x", 2) == []
  expect head.step(Reading { a: 3000, b: 2600 }, spell, 2) == :failed
  expect head.condition() == :faulty(:masked_by_drift)
}

test "a sensor that drift keeps covered rides out lost answers while only noise moves its level" {
  var head = masked_head()
  for a in [1350, 1550, 1350] {
    expect head.run("x x", 2) == []
    expect head.step(Reading { a: u16(a), b: 1000 }, spell, 2) == :nothing
  }
}

test "it's released over two lost answers by a step that noise could make, but not by a larger one" {
  a: u16 = each(1249, 1248)
  var head = masked_head()
  expect head.run("x x", 2) == []
  _ = head.step(Reading { a, b: 1000 }, spell, 2)
  expect head.condition() == if a == 1249 { :untested } else { :faulty(:skipped_step) }
}
