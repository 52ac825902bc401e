import ./tests/helpers { feed }
import ./tests/ideal { IdealHeads }

// Section 0 leads to section 1, a junction. Head 3 is mounted to face into the junction.
const junction: List<Wiring> = [
  Wiring { ahead: 0 },
  Wiring { behind: 0, ahead: 1 },
  Wiring { behind: 1 },
  Wiring { ahead: 1 },
]

const forward = "a ab b -"
const backward = "b ab a -"
const quiet = "- - - - - - - -"

fn Driver.statuses(self) -> List<Status> { List.filled_by(@section_count(), at => @status(at)) }

fn clear_junction() -> Driver {
  var driver = Driver.new(junction, quiet_spell: 4)
  feed(edit driver, 0, quiet)
  for number in 0..2 { driver.begin_reset(number) }
  for number in 0..3 { feed(edit driver, number, "{forward} {quiet}") }
  for number in 0..2 { driver.finish_reset(number) }
  driver
}

test "sections are disturbed at power-up, and one train can sweep several" {
  expect Driver.new(junction).statuses() == [:disturbed, :disturbed]
  expect clear_junction().statuses() == [:clear, :clear]
}

test "an axle is handed from section to section, and may leave by either leg" {
  var driver = clear_junction()
  feed(edit driver, 0, forward)
  expect driver.statuses() == [:occupied, :clear]
  feed(edit driver, 1, "a ab")
  expect driver.statuses() == [:occupied, :occupied]
  feed(edit driver, 1, "b - {quiet}")
  expect driver.statuses() == [:clear, :occupied]
  expect (driver.axles(0), driver.axles(1)) == (0, 1)
  (leg, passage) = each((2, forward), (3, backward))
  feed(edit driver, leg, passage)
  expect driver.statuses() == [:clear, :occupied]
  feed(edit driver, leg, quiet)
  expect driver.statuses() == [:clear, :clear]
  expect driver.totals(leg) == if leg == 2 { Totals { forward: 2 } } else { Totals { backward: 1 } }
}

test "a rocking wheel counts nothing, and both sides are clear once its head is tested" {
  var driver = clear_junction()
  feed(edit driver, 1, "a ab b ab a -")
  expect driver.statuses() == [:occupied, :occupied]
  expect driver.condition(1) == :untested
  feed(edit driver, 1, quiet)
  expect driver.statuses() == [:clear, :clear]
}

test "a faulty head disturbs both sides, and each needs its own reset" {
  var driver = clear_junction()
  feed(edit driver, 1, "x {quiet}")
  expect driver.condition(1) == :faulty(:no_answer)
  expect driver.begin_reset(0) fails :head_not_ready
  driver.restart_head(1)
  feed(edit driver, 1, quiet)
  driver.begin_reset(0)
  for number in 0..3 { feed(edit driver, number, "{forward} {quiet}") }
  expect driver.statuses() == [:disturbed, :disturbed]
  driver.finish_reset(0)
  expect driver.finish_reset(1) fails :not_begun
  expect driver.statuses() == [:clear, :disturbed]
  expect driver.mode(1) == :disturbed(:head_failed(1))
}

test "a sweep that only noses past the far head and backs out can't finish a reset" {
  var driver = clear_junction()
  driver.begin_reset(0)
  feed(edit driver, 0, "{forward} {forward}")
  feed(edit driver, 1, "{forward} {backward}")
  feed(edit driver, 0, "{backward} {backward} {quiet}")
  expect driver.finish_reset(0) fails :not_swept

  for number in 0..2 { feed(edit driver, number, "{forward} {quiet}") }
  driver.finish_reset(0)
  expect driver.status(0) == :clear
}

test "restarting a head disturbs only the sections beside it" {
  var driver = clear_junction()
  driver.restart_head(3)
  expect driver.statuses() == [:clear, :disturbed]
  expect driver.mode(1) == :disturbed(:head_restarted(3))
}

test "by default a head is tested after 5,000 quiet polls, and at that rate from then on"
    with Heads = IdealHeads { patterns: [:bare] } {
  var driver = Driver.new([Wiring {}])
  for _ in 0..10_006 { driver.poll() }

  // Poll 0 calibrates the head.
  var pulses = List<(Int, Channel)>()
  for poll, call in Heads.sample.calls {
    if call.args.pulse is some(channel) { pulses.push((poll, channel)) }
  }

  expect pulses == [(5001, :a), (5002, :b), (10_004, :a), (10_005, :b)]
}

test "a layout that can't be counted is refused" {
  expect Driver.new([Wiring { behind: 0, ahead: 0 }]) fails :same_section_on_both_sides(0)
  expect Driver.new([Wiring { behind: 0, ahead: each(2, 1 << 50) }]) fails :no_head_for(1)
}

test "a layout may be empty, or have a head that only keeps totals" {
  expect Driver.new([]).section_count() == 0
  var driver = Driver.new([Wiring {}])
  feed(edit driver, 0, "- {backward}")
  expect driver.totals(0) == Totals { backward: 1 }
}

fn error_text(layout: [Wiring]) -> Text? {
  _ = Driver.new(layout) catch error { return "{error}" }
  none
}

test "a layout's error is shown in words" {
  expect error_text([Wiring { ahead: 0 }, Wiring { behind: 0, ahead: 0 }])
    == "head 1 has the same section on both sides"
  expect error_text([Wiring { behind: 0, ahead: 2 }]) == "section 1 has no head"
}
