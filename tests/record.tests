// Checks the record's entries, line by line, on heads with no noise.

import axles { Channel, Driver, Entry, Heads, Reading, RecordSize, Wiring }

// Each head has a pattern such as "ab" or "-" for its covered sensors. With "x" it's silent, and
// with "!" a pulse adds nothing to its b.
data Scripted { patterns: List<Text> }

Scripted is Heads {
  fn sample(self, number: Size, pulse: Channel?) -> Reading? {
    pattern = @patterns[number]
    if pattern == "x" { return none }
    a = 1000 + 1600 * Int(pattern.has('a')) + 600 * Int(pulse == :a)
    b = 1000 + 1600 * Int(pattern.has('b')) + 600 * Int(pulse == :b and pattern != "!")
    Reading { a: u16(a), b: u16(b) }
  }
}

fn Driver.feed(edit self, patterns: List<Text>, polls: Size = 1) {
  with Heads = Scripted { patterns } {
    for _ in 0..polls { @poll() }
  }
}

fn Driver.wait(edit self, polls: Size) { @feed(["-", "-"], polls) }

// Takes one head through some patterns, a poll for each.
fn Driver.roll(edit self, number: Size, steps: Str = "a ab b -") {
  var patterns: List<Text> = ["-", "-"]
  for step in steps.words() {
    patterns[number] = step
    @feed(patterns)
  }
}

fn Driver.lines_after(self, seen: Int) -> List<Text> {
  @entries_after(seen).entries.map(entry => "{entry}")
}

fn one_section(record_size: RecordSize = 100) -> Driver {
  Driver.new([Wiring { ahead: 0 }, Wiring { behind: 0 }], 10, record_size)
}

test "neither power-up nor a test that leaves a head ready makes an entry" {
  var driver = one_section()
  expect driver.poll_count() == 0 and driver.lines_after(0) == []
  driver.wait(1014)
  expect driver.poll_count() == 1014
  expect driver.lines_after(0) == ["1 poll 14 head 0 ready", "2 poll 14 head 1 ready"]
}

test "a head's axle comes before its condition, even if it has no section" {
  var driver = Driver.new([Wiring {}])
  driver.roll(0, "- b ab a -")
  expect driver.entries_after(0).entries == [
    Entry { number: 1, poll: 2, what: :condition(0, :covered, none) },
    Entry { number: 2, poll: 5, what: :axle(0, :backward) },
    Entry { number: 3, poll: 5, what: :condition(0, :untested, none) },
  ]
}

test "a fault's levels include the pulse" {
  var driver = one_section()
  driver.wait(11)
  driver.feed(["ab", "x"], 5)
  expect driver.lines_after(0) == [
    "1 poll 12 head 0 faulty(skipped_step) read 3200 2600",
    "2 poll 12 head 1 faulty(no_answer)",
  ]
}

test "by default the record keeps 4,096 entries" {
  var driver = Driver.new([Wiring {}])
  for _ in 0..2049 { driver.roll(0, "- a") }
  excerpt = driver.entries_after(0)
  expect (excerpt.entries.size, excerpt.dropped) == (4096, 1)
}

test "sections come after heads, by number, and a count alone doesn't move a status's date" {
  record_size = each(100, 1)
  var driver = Driver.new([Wiring { behind: 1, ahead: 0 }, Wiring { behind: 0 }], 10, record_size)
  driver.wait(14)
  driver.roll(0)
  expect (driver.status_since(0), driver.status_since(1)) == (0, 0)
  if record_size == 1 {
    expect driver.lines_after(0) == ["7 poll 18 section 1 disturbed -1 disturbed(power_up)"]
    expect driver.entries_after(0).dropped == 6
  } else {
    expect driver.lines_after(2) == [
      "3 poll 15 head 0 covered",
      "4 poll 18 head 0 axle forward",
      "5 poll 18 head 0 untested",
      "6 poll 18 section 0 disturbed 1 disturbed(power_up)",
      "7 poll 18 section 1 disturbed -1 disturbed(power_up)",
    ]
  }
}

test "an axle in and an axle out in one poll make no entry for their section" {
  var driver = one_section()
  for pattern in "- a ab b -".words() { driver.feed([pattern, pattern]) }
  expect driver.lines_after(2) == [
    "3 poll 5 head 0 axle forward",
    "4 poll 5 head 0 untested",
    "5 poll 5 head 1 axle forward",
    "6 poll 5 head 1 untested",
  ]
}

// A reset is begun too soon, and then both heads pass their first test.
fn started(record_size: RecordSize = 100) -> Driver {
  var driver = one_section(record_size)
  expect driver.begin_reset(0) fails :head_not_ready
  driver.wait(14)
  driver
}

// The section is then reset, which ends with entry 18 in poll 34.
fn cleared(record_size: RecordSize = 100) -> Driver {
  var driver = started(record_size)
  driver.begin_reset(0)
  for number in 0..2 { driver.roll(number) }
  expect driver.finish_reset(0) fails :head_not_ready
  driver.wait(12)
  driver.finish_reset(0)
  driver
}

// Both heads then fail in one poll, and head 0 is restarted twice.
fn restarted(record_size: RecordSize = 100) -> Driver {
  var driver = cleared(record_size)
  driver.feed(["ab", "x"])
  driver.wait(100)
  for _ in 0..2 { driver.restart_head(0) }
  driver.wait(14)
  driver
}

test "a call that's refused has an entry, even before the first poll" {
  var driver = started()
  driver.wait(1000)
  expect (driver.poll_count(), driver.status_since(0)) == (1014, 0)
  expect driver.lines_after(0) == [
    "1 poll 0 begin 0 refused head_not_ready",
    "2 poll 14 head 0 ready",
    "3 poll 14 head 1 ready",
  ]
}

test "a reset is recorded from its beginning to its end" {
  driver = cleared()
  expect driver.status_since(0) == 34
  expect driver.lines_after(3) == [
    "4 poll 14 begin 0 done",
    "5 poll 14 section 0 disturbed 0 awaiting_sweep",
    "6 poll 15 head 0 covered",
    "7 poll 18 head 0 axle forward",
    "8 poll 18 head 0 untested",
    "9 poll 18 section 0 disturbed 1 sweeping(0)",
    "10 poll 19 head 1 covered",
    "11 poll 22 head 1 axle forward",
    "12 poll 22 head 1 untested",
    "13 poll 22 section 0 disturbed 0 swept",
    "14 poll 22 finish 0 refused head_not_ready",
    "15 poll 30 head 0 ready",
    "16 poll 34 head 1 ready",
    "17 poll 34 finish 0 done",
    "18 poll 34 section 0 clear 0 counting",
  ]
}

test "a section isn't shown as clear between two heads' samples of one poll" {
  var driver = cleared()
  driver.roll(0, "a")
  driver.wait(12)
  driver.roll(1, "b")
  driver.wait(12)
  expect (driver.poll_count(), driver.status_since(0)) == (60, 35)
  driver.wait(1)
  expect driver.lines_after(18) == [
    "19 poll 35 head 0 covered",
    "20 poll 35 section 0 occupied 0 counting",
    "21 poll 36 head 0 untested",
    "22 poll 48 head 0 ready",
    "23 poll 48 head 1 covered",
    "24 poll 49 head 1 untested",
    "25 poll 61 head 1 ready",
    "26 poll 61 section 0 clear 0 counting",
  ]
}

test "each fault is recorded once, and each restart even if it changes nothing" {
  expect restarted().lines_after(18) == [
    "19 poll 35 head 0 faulty(skipped_step) read 2600 2600",
    "20 poll 35 head 1 faulty(no_answer)",
    "21 poll 35 section 0 disturbed 0 disturbed(head_failed(0))",
    "22 poll 135 restart 0 done",
    "23 poll 135 head 0 untested",
    "24 poll 135 restart 0 done",
    "25 poll 149 head 0 ready",
  ]
}

test "a small record says how many entries a reader has missed, and still dates a status" {
  driver = restarted(record_size: 3)
  all = restarted().entries_after(0).entries
  reads = [(0, 3, 22), (21, 3, 1), (22, 3, 0), (24, 1, 0), (25, 0, 0), (99, 0, 0), (0, 3, 22)]
  for (seen, kept, dropped) in reads {
    excerpt = driver.entries_after(seen)
    expect excerpt.entries == all.last_items(kept) and excerpt.dropped == dropped
  }

  expect driver.status_since(0) == 35
}

test "a dead sensor's fault has the levels of its pulse's poll" {
  var driver = started()
  driver.feed(["-", "!"], 1000)
  expect driver.lines_after(3) == ["4 poll 26 head 1 faulty(sensor(b, no_response)) read 1000 1000"]
}

test "a restart is followed by its head, and then by its sections in order" {
  behind = each(0, 1)
  var driver = Driver.new([Wiring { behind, ahead: 1 - behind }], 10)
  driver.wait(14)
  for number in 0..2 { driver.begin_reset(number) }
  driver.restart_head(0)
  expect driver.lines_after(5) == [
    "6 poll 14 restart 0 done",
    "7 poll 14 head 0 untested",
    "8 poll 14 section 0 disturbed 0 disturbed(head_restarted(0))",
    "9 poll 14 section 1 disturbed 0 disturbed(head_restarted(0))",
  ]
}
