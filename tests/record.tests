// Checks the record's entries, line by line, on heads with no noise.

import axles { Driver, Entry, RecordSize, Wiring }
import ./helpers { cleared, feed, hold, lines_after, one_section, wait }
import ./stretch { Stretch }

fn at_power_up(record_size: RecordSize = 100) -> Driver { Driver.new(one_section, 10, record_size) }

test "neither power-up nor a test that leaves a head ready makes an entry" {
  var driver = at_power_up()
  expect driver.poll_count() == 0 and lines_after(driver, 0) == []
  wait(edit driver, 1014)
  expect driver.poll_count() == 1014
  expect lines_after(driver, 0) == ["1 poll 14 head 0 ready", "2 poll 14 head 1 ready"]
}

test "a head's axle comes before its condition, even if it has no section" {
  var driver = Driver.new([Wiring {}])
  feed(edit driver, 0, "- b ab a -")
  expect driver.entries_after(0).entries == [
    Entry { number: 1, poll: 2, what: :condition(0, :covered, none) },
    Entry { number: 2, poll: 5, what: :axle(0, :backward) },
    Entry { number: 3, poll: 5, what: :condition(0, :untested, none) },
  ]
}

test "a fault's levels include the pulse" {
  var driver = at_power_up()
  wait(edit driver, 11)
  hold(edit driver, "ab x", 5)
  expect lines_after(driver, 0) == [
    "1 poll 12 head 0 faulty(skipped_step) read 3200 2600",
    "2 poll 12 head 1 faulty(no_answer)",
  ]
}

test "by default the record keeps 4,096 entries" {
  var driver = Driver.new([Wiring {}])
  for _ in 0..2049 { feed(edit driver, 0, "- a") }
  excerpt = driver.entries_after(0)
  expect (excerpt.entries.size, excerpt.dropped) == (4096, 1)
}

test "sections come after heads, by number, and a count alone doesn't move a status's date" {
  record_size = each(100, 1)
  var driver = Driver.new([Wiring { behind: 1, ahead: 0 }, Wiring { behind: 0 }], 10, record_size)
  wait(edit driver, 14)
  feed(edit driver, 0, "a ab b -")
  expect (driver.status_since(0), driver.status_since(1)) == (0, 0)
  if record_size == 1 {
    expect lines_after(driver, 0) == ["7 poll 18 section 1 disturbed -1 disturbed(power_up)"]
    expect driver.entries_after(0).dropped == 6
  } else {
    expect lines_after(driver, 2) == [
      "3 poll 15 head 0 covered",
      "4 poll 18 head 0 axle forward",
      "5 poll 18 head 0 untested",
      "6 poll 18 section 0 disturbed 1 disturbed(power_up)",
      "7 poll 18 section 1 disturbed -1 disturbed(power_up)",
    ]
  }
}

test "an axle in and an axle out in one poll make no entry for their section" {
  var driver = at_power_up()
  for word in "- a ab b -".words() { hold(edit driver, "{word} {word}") }
  expect lines_after(driver, 2) == [
    "3 poll 5 head 0 axle forward",
    "4 poll 5 head 0 untested",
    "5 poll 5 head 1 axle forward",
    "6 poll 5 head 1 untested",
  ]
}

// A reset is begun too soon, and then both heads pass their first test.
fn started() -> Driver {
  var driver = at_power_up()
  expect driver.begin_reset(0) fails :head_not_ready
  wait(edit driver, 14)
  driver
}

// Both heads of a clear section fail in one poll, and head 0 is restarted twice.
fn restarted(record_size: RecordSize = 100) -> Driver {
  var driver = cleared(at_power_up(record_size))
  hold(edit driver, "ab x")
  wait(edit driver, 100)
  for _ in 0..2 { driver.restart_head(0) }
  wait(edit driver, 14)
  driver
}

test "a call that's refused has an entry, even before the first poll" {
  var driver = started()
  wait(edit driver, 1000)
  expect (driver.poll_count(), driver.status_since(0)) == (1014, 0)
  expect lines_after(driver, 0) == [
    "1 poll 0 begin 0 refused head_not_ready",
    "2 poll 14 head 0 ready",
    "3 poll 14 head 1 ready",
  ]
}

test "a reset is recorded from its beginning to its end" {
  var driver = started()
  driver.begin_reset(0)
  for number in 0..2 { feed(edit driver, number, "a ab b -") }
  expect driver.finish_reset(0) fails :head_not_ready
  wait(edit driver, 12)
  driver.finish_reset(0)
  expect driver.status_since(0) == 34
  expect lines_after(driver, 3) == [
    "4 poll 14 begin 0 done",
    "5 poll 14 section 0 disturbed 0 awaiting_sweep",
    "6 poll 15 head 0 covered",
    "7 poll 18 head 0 axle forward",
    "8 poll 18 head 0 untested",
    "9 poll 18 section 0 disturbed 1 sweeping(0)",
    "10 poll 19 head 1 covered",
    "11 poll 22 head 1 axle forward",
    "12 poll 22 head 1 untested",
    "13 poll 22 section 0 disturbed 0 swept",
    "14 poll 22 finish 0 refused head_not_ready",
    "15 poll 30 head 0 ready",
    "16 poll 34 head 1 ready",
    "17 poll 34 finish 0 done",
    "18 poll 34 section 0 clear 0 counting",
  ]
}

test "a section isn't shown as clear between two heads' samples of one poll" {
  var driver = cleared(at_power_up())
  feed(edit driver, 0, "a")
  wait(edit driver, 12)
  feed(edit driver, 1, "b")
  wait(edit driver, 12)
  expect (driver.poll_count(), driver.status_since(0)) == (60, 35)
  wait(edit driver, 1)
  expect lines_after(driver, 16) == [
    "17 poll 35 head 0 covered",
    "18 poll 35 section 0 occupied 0 counting",
    "19 poll 36 head 0 untested",
    "20 poll 48 head 0 ready",
    "21 poll 48 head 1 covered",
    "22 poll 49 head 1 untested",
    "23 poll 61 head 1 ready",
    "24 poll 61 section 0 clear 0 counting",
  ]
}

test "each fault is recorded once, and each restart even if it changes nothing" {
  expect lines_after(restarted(), 16) == [
    "17 poll 35 head 0 faulty(skipped_step) read 2600 2600",
    "18 poll 35 head 1 faulty(no_answer)",
    "19 poll 35 section 0 disturbed 0 disturbed(head_failed(0))",
    "20 poll 135 restart 0 done",
    "21 poll 135 head 0 untested",
    "22 poll 135 restart 0 done",
    "23 poll 149 head 0 ready",
  ]
}

test "a small record says how many entries a reader has missed, and still dates a status" {
  driver = restarted(record_size: 3)
  all = restarted().entries_after(0).entries
  reads = [(0, 3, 20), (19, 3, 1), (20, 3, 0), (22, 1, 0), (23, 0, 0), (99, 0, 0), (0, 3, 20)]
  for (seen, kept, dropped) in reads {
    excerpt = driver.entries_after(seen)
    expect excerpt.entries == all.last_items(kept) and excerpt.dropped == dropped
  }

  expect driver.status_since(0) == 35
}

test "a dead sensor's fault has the levels of its pulse's poll" {
  var driver = started()
  hold(edit driver, "- dead_b", 1000)
  expect lines_after(driver, 3)
    == ["4 poll 26 head 1 faulty(sensor(b, no_response)) read 1000 1000"]
}

test "a restart is followed by its head, and then by its sections in order" {
  behind = each(0, 1)
  var driver = Driver.new([Wiring { behind, ahead: 1 - behind }], 10)
  wait(edit driver, 14)
  for number in 0..2 { driver.begin_reset(number) }
  driver.restart_head(0)
  expect lines_after(driver, 5) == [
    "6 poll 14 restart 0 done",
    "7 poll 14 head 0 untested",
    "8 poll 14 section 0 disturbed 0 disturbed(head_restarted(0))",
    "9 poll 14 section 1 disturbed 0 disturbed(head_restarted(0))",
  ]
}

test "a status that one call changes, and the next changes back, dates from the latest poll" {
  var stretch = Stretch.new()
  stretch.wait(100)
  stretch.driver.begin_reset(0)
  expect stretch.driver.status_since(0) == 12_309

  stretch.roll(30_000)
  stretch.wait(6000)
  stretch.driver.finish_reset(0)
  stretch.driver.begin_reset(0)
  expect stretch.driver.status_since(0) == 33_309
  expect lines_after(stretch.driver, 44) == [
    "45 poll 33309 finish 0 done",
    "46 poll 33309 section 0 clear 0 counting",
    "47 poll 33309 begin 0 done",
    "48 poll 33309 section 0 disturbed 0 awaiting_sweep",
  ]
}
