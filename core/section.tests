fn clear_section() -> Section { Section { head_count: 3, mode: :counting } }

// Has some wheels cover a head and leave it, one after another.
fn Section.pass(edit self, head: Size, change: Change, wheels: Int) {
  for _ in 0..wheels {
    @update(head, :nothing, true, false)
    expect @status() != :clear
    @update(head, change, false, true)
    @end_poll()
  }
}

test "a section starts disturbed, and stays so when its heads are ready" {
  var section = Section.new()
  for _ in 0..2 { section.add_head() }
  for head in 0..2 { section.update(head, :nothing, false, true) }
  expect section.status() == :disturbed
  expect section.mode == :disturbed(:power_up)
}

test "a section is occupied until as many axles have left as came in, by any heads" {
  var section = clear_section()
  expect section.status() == :clear
  section.pass(0, :axle_in, 4)
  section.pass(1, :axle_out, 3)
  expect section.status() == :occupied and section.axles == 1
  section.pass(2, :axle_out, 1)
  expect section.status() == :clear
}

test "a section is occupied until every head is ready" {
  var section = clear_section()
  for head in 0..2 { section.update(head, :nothing, true, false) }
  section.update(0, :nothing, false, true)
  expect section.status() == :occupied
  section.update(1, :nothing, false, true)
  expect section.status() == :clear
}

test "an axle too many disturbs a section, and a balance doesn't mend that" {
  var section = clear_section()
  section.pass(1, :axle_out, 1)
  section.pass(0, :axle_in, 1)
  expect section.status() == :disturbed
  expect section.mode == :disturbed(:negative_count(1))
}

test "a section keeps the first cause of its disturbance" {
  var section = clear_section()
  section.update(2, :failed, true, false)
  section.update(2, :restarted, false, false)
  expect section.mode == :disturbed(:head_failed(2))
}

fn resetting_section(head_count: Size) -> Section {
  var section = Section { head_count, axles: 7 }
  section.begin_reset()
  section
}

test "a reset is begun, swept and finished, and the section is disturbed until then" {
  var section = resetting_section(3)
  expect section.finish_reset() fails :not_swept
  section.pass(0, :axle_in, 2)
  expect section.finish_reset() fails :not_swept
  section.pass(2, :axle_out, 1)
  expect section.finish_reset() fails :axles_remain
  section.pass(2, :axle_out, 1)
  section.update(1, :nothing, true, false)
  expect section.finish_reset() fails :head_not_ready
  section.update(1, :nothing, false, true)
  expect section.status() == :disturbed
  section.finish_reset()
  expect section.status() == :clear
  expect section.finish_reset() fails :not_begun
}

test "a reset can't begin until the heads are ready" {
  var section = Section.new()
  for _ in 0..2 { section.add_head() }
  expect section.begin_reset() fails :head_not_ready
  expect section.finish_reset() fails :not_begun
}

test "a train that backs out has only swept a dead end" {
  head_count = each(1, 2)
  var section = resetting_section(head_count)
  section.pass(0, :axle_in, 2)
  section.pass(0, :axle_out, 2)
  expect section.mode == if head_count == 1 { :swept } else { :awaiting_sweep }
}

// The mode after some counts, where "+0" is an axle in by head 0, and "-1" is one out by head 1.
// Those of one poll are joined by commas.
fn mode_after(head_count: Size, counts: Str) -> Mode {
  var section = resetting_section(head_count)
  for poll in counts.words() {
    for count in poll.split(',') {
      section.update(
        Int(count[1] - '0'),
        if count[0] == '+' { :axle_in } else { :axle_out },
        true,
        true,
      )
    }

    section.end_poll()
  }

  section.mode
}

test "a sweep has to leave wholly by one other head, however it shunts on the way" {
  expect mode_after(2, "+0 +0 -1") == :sweeping(0)
  expect mode_after(2, "+0 +0 -1 -1") == :swept
  expect mode_after(2, "+0 +0 -1 +0 -1 -1") == :swept
  expect mode_after(2, "+0 +0 -1 +1 -0 +0 -1 -1") == :swept
  expect mode_after(3, "+0 +0 -1 +1 -2 -2") == :swept
  expect mode_after(1, "+0 +0 -0") == :sweeping(0)
}

test "a sweep that backs out may try again, from either end and with fewer axles" {
  expect mode_after(2, "+0 +0 -1 +1 -0 -0") == :awaiting_sweep
  expect mode_after(2, "+0 +0 -1 +1 -0 -0 +0 -1") == :swept
  expect mode_after(2, "+0 +0 -1 +1 -0 -0 +1 -0") == :swept
}

test "a sweep that leaves by two heads ends the reset" {
  expect mode_after(2, "+0 +0 -1 -0") == :disturbed(:split_sweep(0))
  expect mode_after(2, "+0 +0 -0 -1") == :disturbed(:split_sweep(1))
  expect mode_after(3, "+0 +0 +0 -1 -2") == :disturbed(:split_sweep(2))
}

test "only the axles that have crossed may come back in by another head" {
  expect mode_after(2, "+0 +0 -1 +1 +1") == :disturbed(:second_train(1))
  expect mode_after(3, "+0 +0 -1 +2") == :disturbed(:second_train(2))
}

test "a section isn't empty between two counts of one poll, whichever is reported first" {
  expect mode_after(2, each("+0 +0,-1", "+0 -1,+0")) == :sweeping(0)
  expect mode_after(2, each("+0 +1,-0", "+0 -0,+1")) == :disturbed(:second_train(1))
  expect mode_after(3, each("+0 +2,-1", "+0 -1,+2")) == :disturbed(:second_train(2))
}

test "a sweep isn't split if its only axle past one leg comes back as another leaves by the next" {
  expect mode_after(3, each("+0 +0 -1 +1,-2 -2", "+0 +0 -1 -2,+1 -2")) == :swept
  expect mode_after(3, each("+0 +0 +0 -1 -1 +1,-2", "+0 +0 +0 -1 -1 -2,+1"))
    == :disturbed(:split_sweep(2))
}

test "a split is named after the head that puts it beyond doubt" {
  expect mode_after(5, "+0 +0 +0 +0 -1,-2") == :disturbed(:split_sweep(2))
  expect mode_after(5, "+0 +0 +0 +0 -1,-2,-3,-4") == :disturbed(:split_sweep(3))
  expect mode_after(5, "+0 +0 +0 +0 -4 -1,-2,+4") == :disturbed(:split_sweep(2))
}

test "a swept section stays swept while other trains pass, but has to be empty to finish" {
  expect mode_after(3, "+0 -1 +1 +2 -0 -1") == :swept
  var section = resetting_section(2)
  section.pass(0, :axle_in, 1)
  section.pass(1, :axle_out, 1)
  section.pass(0, :axle_in, 1)
  expect section.finish_reset() fails :axles_remain
}

test "a sweep that pushes out a forgotten wagon ends the reset by the time that both have left" {
  var section = resetting_section(2)
  section.pass(0, :axle_in, 4)
  section.pass(1, :axle_out, 6)
  expect section.mode == :disturbed(:negative_count(1))
}

test "a second train, a fault or a restart ends a reset" {
  (change, cause) = each(
    (Change.axle_in, Cause.second_train(1)),
    (Change.failed, Cause.head_failed(1)),
    (Change.restarted, Cause.head_restarted(1)),
  )

  var section = resetting_section(2)
  section.pass(0, :axle_in, 2)
  section.pass(1, change, 1)
  expect section.mode == :disturbed(cause)
  expect section.finish_reset() fails :not_begun
}

test "a refusal is shown in words" {
  expect "{ResetRefusal.not_begun}" == "no reset is under way"
  expect "{ResetRefusal.not_swept}" == "no train has swept the section yet"
  expect "{ResetRefusal.axles_remain}" == "there are still axles in the section"
  expect "{ResetRefusal.head_not_ready}"
    == "one of the section's heads is faulty, covered or untested"
}
