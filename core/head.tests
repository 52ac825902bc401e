const rest = Reading { a: 1000, b: 1000 }

fn ready_head() -> Head {
  var head = Head.new()
  _ = head.step(rest)
  head
}

// Feeds the head patterns such as "a ab b -", and returns everything that happened.
fn Head.feed(edit self, patterns: Str) -> List<Event> {
  var events = List<Event>()
  for pattern in patterns.words() {
    a: u16 = if pattern.has('a') { 2600 } else { 1000 }
    b: u16 = if pattern.has('b') { 2600 } else { 1000 }
    event = @step(Reading { a, b })
    if event is not :nothing { events.push(event) }
  }

  events
}

test "a head counts axles in both directions" {
  var head = ready_head()
  expect head.feed("a ab b - b ab a - a ab a ab b -") == [:forward, :backward, :forward]
  expect head.condition() == :ready
}

test "a head isn't ready while a wheel is over either sensor" {
  var head = ready_head()
  expect head.feed(each("a", "a ab", "a ab b", "b")) == []
  expect head.condition() == :covered
}

test "each sensor is calibrated by its first level" {
  var head = Head.new()
  expect head.condition() == :starting
  for _ in 0..2 { expect head.step(Reading { a: 550, b: 1450 }) == :nothing }
  expect head.condition() == :ready
}

test "a head that starts under a wheel is faulty" {
  var head = Head.new()
  expect head.feed("b") == [:failed]
  expect head.condition() == :faulty(:sensor(:b, :rest_out_of_range))
}

test "a fault is named, reported once and kept" {
  cases: List<(Reading?, Fault)> = [
    (none, :no_answer),
    (Reading { a: 0, b: 1000 }, :sensor(:a, :signal_lost)),
    (Reading { a: 1000, b: 4095 }, :sensor(:b, :saturated)),
    (Reading { a: 2600, b: 2600 }, :skipped_step),
  ]

  for (reading, fault) in cases {
    var head = ready_head()
    expect head.step(reading) == :failed
    expect head.feed("- a ab b -") == []
    expect head.condition() == :faulty(fault)
  }
}
