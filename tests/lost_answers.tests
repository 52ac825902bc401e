// Checks what a bench sees when its heads lose answers.

import axles { Allowance, Channel, Driver, Heads, Reading, Wiring }
import ./helpers { cleared, feed, hold, lines_after, one_section, wait }
import ./stretch { Stretch }
import ../rig { Head, Rig, Sensor }

fn at_power_up(allowance: Allowance = 2) -> Driver {
  Driver.new(one_section, 10, allowance: allowance)
}

const arrival: List<Text> = [
  "17 poll 35 head 0 covered",
  "18 poll 35 section 0 occupied 0 counting",
]

test "a wheel that pauses on the middle of a head is counted" {
  var driver = cleared(at_power_up())
  feed(edit driver, 0, "a ab x x ab b -")
  expect lines_after(driver, 16)
    == arrival + [
      "19 poll 41 head 0 axle forward",
      "20 poll 41 head 0 untested",
      "21 poll 41 section 0 occupied 1 counting",
    ]
}

test "one lost answer more than the allowance, which is 0 by default, is a fault in that poll" {
  cases = [
    (at_power_up(2), 38),
    (at_power_up(1), 37),
    (at_power_up(0), 36),
    (Driver.new(one_section, 10), 36),
  ]
  for (start, poll) in cases {
    var driver = cleared(start)
    feed(edit driver, 0, "a x x x a")
    expect lines_after(driver, 16)
      == arrival + [
        "19 poll {poll} head 0 faulty(no_answer)",
        "20 poll {poll} section 0 disturbed 0 disturbed(head_failed(0))",
      ]
  }
}

test "no other allowance is accepted" { expect Allowance.of(each(-1, 3, 256)) is none }

test "a wheel may stand through any number of runs, and then roll back" {
  var driver = cleared(at_power_up())
  feed(edit driver, 0, "a " + "x x a ".repeat(100))
  wait(edit driver, 13)
  expect lines_after(driver, 16)
    == arrival + [
      "19 poll 336 head 0 untested",
      "20 poll 348 head 0 ready",
      "21 poll 348 section 0 clear 0 counting",
    ]
}

test "the other faults remain" {
  var driver = cleared(at_power_up())
  feed(edit driver, 0, "a x saturated_a")
  expect lines_after(driver, 16)
    == arrival + [
      "19 poll 37 head 0 faulty(sensor(a, saturated)) read 4095 1000",
      "20 poll 37 section 0 disturbed 0 disturbed(head_failed(0))",
    ]
}

test "lost answers don't end a reset" {
  var driver = at_power_up(each(1, 2))
  wait(edit driver, 14)
  driver.begin_reset(0)
  feed(edit driver, 0, "a x ab b -")
  feed(edit driver, 1, "a ab b x -")
  wait(edit driver, 12)
  driver.finish_reset(0)
  expect lines_after(driver, 4) == [
    "5 poll 15 head 0 covered",
    "6 poll 19 head 0 axle forward",
    "7 poll 19 head 0 untested",
    "8 poll 19 section 0 disturbed 1 sweeping(0)",
    "9 poll 20 head 1 covered",
    "10 poll 24 head 1 axle forward",
    "11 poll 24 head 1 untested",
    "12 poll 24 section 0 disturbed 0 swept",
    "13 poll 31 head 0 ready",
    "14 poll 36 head 1 ready",
    "15 poll 36 finish 0 done",
    "16 poll 36 section 0 clear 0 counting",
  ]
}

test "each head has its own runs, which count as polls but not toward its quiet spell" {
  var driver = at_power_up()
  for poll in 1..=17 {
    first = if poll is 1 | 2 | 7 { "x" } else { "-" }
    second = if poll is 2 | 3 { "x" } else { "-" }
    hold(edit driver, "{first} {second}")
  }

  expect driver.poll_count() == 17
  expect lines_after(driver, 0) == ["1 poll 16 head 1 ready", "2 poll 17 head 0 ready"]
}

test "a restart ends a run" {
  var driver = at_power_up()
  feed(edit driver, 0, "x x")
  driver.restart_head(0)
  feed(edit driver, 0, "x x x")
  expect lines_after(driver, 0) == ["1 poll 2 restart 0 done", "2 poll 5 head 0 faulty(no_answer)"]
}

test "a section isn't clear while a wheel could have arrived unseen" {
  var driver = cleared(at_power_up())
  feed(edit driver, 0, "x x -")
  expect lines_after(driver, 16) == [
    "17 poll 35 head 0 untested",
    "18 poll 35 section 0 occupied 0 counting",
    "19 poll 37 head 0 ready",
    "20 poll 37 section 0 clear 0 counting",
  ]
}

test "a reset waits for a lost answer, and can then be finished" {
  var driver = cleared(at_power_up())
  driver.begin_reset(0)
  for number in 0..2 { feed(edit driver, number, "a ab b -") }
  wait(edit driver, 12)
  feed(edit driver, 0, "x")
  expect driver.finish_reset(0) fails :head_not_ready
  wait(edit driver, 1)
  driver.finish_reset(0)
  expect driver.status(0) == :clear
}

test "a wheel that may have passed during two lost answers isn't taken to have rolled back" {
  var driver = cleared(at_power_up())
  feed(edit driver, 0, "a x x -")
  wait(edit driver, 13)
  expect lines_after(driver, 16)
    == arrival + [
      "19 poll 38 head 0 faulty(skipped_step) read 1000 1000",
      "20 poll 38 section 0 disturbed 0 disturbed(head_failed(0))",
    ]
}

test "nor is one on the rig that really has rolled back" {
  var stretch = Stretch.new(allowance: 2)
  stretch.roll(940)
  for poll in 1..=3 { stretch.poll(-70, is_lost: poll < 3) }
  expect stretch.driver.condition(0) == :faulty(:skipped_step)
  expect stretch.driver.status(0) == :disturbed
}

test "a wheel's step over two lost answers is a fault, however slowly it crosses a sensor's edge" {
  (start, direction) = each((850, 1), (880, -1))
  var stretch = Stretch.new(allowance: 2)
  stretch.roll(start)
  for poll in 1..=30 { stretch.poll(direction, is_lost: poll % 3 != 0) }
  expect stretch.driver.condition(0) == :faulty(:skipped_step)
}

// A rig whose link loses two answers before each that it lets through, or just before pulsed ones.
data Lossy { rig: Rig, is_only_for_pulses: Bool, lost: Int = 0 }

Lossy is Heads {
  fn sample(edit self, number: Size, pulse: Channel?) -> Reading? {
    if @lost < 2 and (pulse is not none or not @is_only_for_pulses) {
      @lost += 1
      return none
    }

    @lost = 0
    with Heads = edit @rig { Heads.sample(number, pulse) }
  }
}

test "a head follows drift over its whole range, however many answers it loses" {
  (quiet_spell, is_only_for_pulses) = each((5000, false), (10, false), (10, true))
  var driver = Driver.new([Wiring {}], quiet_spell, allowance: 2)
  var link = Lossy { rig: Rig.new(1), is_only_for_pulses }
  for drift in 0..=900 {
    link.rig.head(0) = Head {
      a: Sensor { rest: i16(550 + drift) },
      b: Sensor { rest: i16(1450 - drift) },
    }

    for _ in 0..1024 {
      with Heads = edit link { driver.poll() }
    }

    if drift >= 15 {
      expect driver.condition(0) == if link.lost == 0 { :ready } else { :untested }
    }
  }
}

test "a noisy head that loses answers in every test is soon ready, and stays so" {
  period = each(2, 3)
  var driver = Driver.new([Wiring {}], 10, allowance: 2), rig = Rig.new(1), has_been_ready = false
  rig.head(0) = Head { a: Sensor { noise: 100 }, b: Sensor { noise: 100 } }
  for done in 0..100_000 {
    rig.head(0).is_connected = done % period == 0
    rig.wait(edit driver, 1)
    if driver.condition(0) is :ready { has_been_ready = true }
    if driver.poll_count() == 160 { expect has_been_ready }
    if has_been_ready and done % period == 0 { expect driver.condition(0) == :ready }
  }
}

test "a loss in the last poll of a quiet spell only delays a test, and one in the test extends it" {
  (lost_in, ready_in) = each((5001, 5005), (5002, 5010), (5003, 5010), (5004, 5010))
  var driver = Driver.new([Wiring {}], allowance: 1), rig = Rig.new(1)
  for poll in 1..=6000 {
    rig.head(0).is_connected = poll != lost_in
    rig.wait(edit driver, 1)
  }

  expect lines_after(driver, 0) == ["1 poll {ready_in} head 0 ready"]
}
