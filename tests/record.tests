// Checks the record's entries, line by line, on heads with no noise.

import axles { Channel, Driver, Entry, Heads, Reading, RecordSize, Wiring }

// Each head has a pattern such as "ab" or "-" for its covered sensors. With "x" it's silent, and
// with "!" a pulse adds nothing to its b.
data Scripted { patterns: List<Text> }

Scripted is Heads {
  fn sample(self, number: Size, pulse: Channel?) -> Reading? {
    pattern = @patterns[number]
    if pattern == "x" { return none }
    a = 1000 + 1600 * Int(pattern.has('a')) + 600 * Int(pulse == :a)
    b = 1000 + 1600 * Int(pattern.has('b')) + 600 * Int(pulse == :b and pattern != "!")
    Reading { a: u16(a), b: u16(b) }
  }
}

fn Driver.feed(edit self, patterns: List<Text>, polls: Size = 1) {
  with Heads = Scripted { patterns } {
    for _ in 0..polls { @poll() }
  }
}

fn Driver.wait(edit self, polls: Size) { @feed(["-", "-"], polls) }

// Takes one head through some patterns, a poll for each.
fn Driver.roll(edit self, number: Size, steps: Str = "a ab b -") {
  var patterns: List<Text> = ["-", "-"]
  for step in steps.words() {
    patterns[number] = step
    @feed(patterns)
  }
}

fn Driver.lines_after(self, seen: Int) -> List<Text> {
  @entries_after(seen).entries.map(entry => "{entry}")
}

fn one_section(record_size: RecordSize = 100) -> Driver {
  Driver.new([Wiring { ahead: 0 }, Wiring { behind: 0 }], 10, record_size)
}

test "neither power-up nor a test that leaves a head ready makes an entry" {
  var driver = one_section()
  expect driver.poll_count() == 0 and driver.lines_after(0) == []
  driver.wait(1014)
  expect driver.poll_count() == 1014
  expect driver.lines_after(0) == ["1 poll 14 head 0 ready", "2 poll 14 head 1 ready"]
}

test "a head's axle comes before its condition, even if it has no section" {
  var driver = Driver.new([Wiring {}])
  driver.roll(0, "- b ab a -")
  expect driver.entries_after(0).entries == [
    Entry { number: 1, poll: 2, what: :condition(0, :covered, none) },
    Entry { number: 2, poll: 5, what: :axle(0, :backward) },
    Entry { number: 3, poll: 5, what: :condition(0, :untested, none) },
  ]
}

test "a fault's levels include the pulse" {
  var driver = one_section()
  driver.wait(11)
  driver.feed(["ab", "x"], 5)
  expect driver.lines_after(0) == [
    "1 poll 12 head 0 faulty(skipped_step) read 3200 2600",
    "2 poll 12 head 1 faulty(no_answer)",
  ]
}

test "by default the record keeps 4,096 entries" {
  var driver = Driver.new([Wiring {}])
  for _ in 0..2049 { driver.roll(0, "- a") }
  excerpt = driver.entries_after(0)
  expect (excerpt.entries.size, excerpt.dropped) == (4096, 1)
}

test "sections come after heads, by number, and a count alone doesn't move a status's date" {
  record_size = each(100, 1)
  var driver = Driver.new([Wiring { behind: 1, ahead: 0 }, Wiring { behind: 0 }], 10, record_size)
  driver.wait(14)
  driver.roll(0)
  expect (driver.status_since(0), driver.status_since(1)) == (0, 0)
  if record_size == 1 {
    expect driver.lines_after(0) == ["7 poll 18 section 1 disturbed -1 disturbed(power_up)"]
    expect driver.entries_after(0).dropped == 6
  } else {
    expect driver.lines_after(2) == [
      "3 poll 15 head 0 covered",
      "4 poll 18 head 0 axle forward",
      "5 poll 18 head 0 untested",
      "6 poll 18 section 0 disturbed 1 disturbed(power_up)",
      "7 poll 18 section 1 disturbed -1 disturbed(power_up)",
    ]
  }
}

test "an axle in and an axle out in one poll make no entry for their section" {
  var driver = one_section()
  for pattern in "- a ab b -".words() { driver.feed([pattern, pattern]) }
  expect driver.lines_after(2) == [
    "3 poll 5 head 0 axle forward",
    "4 poll 5 head 0 untested",
    "5 poll 5 head 1 axle forward",
    "6 poll 5 head 1 untested",
  ]
}
