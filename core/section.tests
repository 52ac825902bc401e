fn clear_section() -> Section { Section { head_count: 3, mode: :counting } }

// Has some wheels cover a head and leave it, one after another.
fn Section.pass(edit self, head: Size, change: Change, wheels: Int) {
  for _ in 0..wheels {
    @update(head, :nothing, true, false)
    expect @status() != :clear
    @update(head, change, false, true)
  }
}

test "a section starts disturbed, and stays so when its heads are ready" {
  var section = Section.new()
  for _ in 0..2 { section.add_head() }
  for head in 0..2 { section.update(head, :nothing, false, true) }
  expect section.status() == :disturbed
  expect section.mode == :disturbed(:power_up)
}

test "a section is occupied until as many axles have left as came in, by any heads" {
  var section = clear_section()
  expect section.status() == :clear
  section.pass(0, :axle_in, 4)
  section.pass(1, :axle_out, 3)
  expect section.status() == :occupied and section.axles == 1
  section.pass(2, :axle_out, 1)
  expect section.status() == :clear
}

test "a section is occupied until every head is ready" {
  var section = clear_section()
  for head in 0..2 { section.update(head, :nothing, true, false) }
  section.update(0, :nothing, false, true)
  expect section.status() == :occupied
  section.update(1, :nothing, false, true)
  expect section.status() == :clear
}

test "an axle too many disturbs a section, and a balance doesn't mend that" {
  var section = clear_section()
  section.pass(1, :axle_out, 1)
  section.pass(0, :axle_in, 1)
  expect section.status() == :disturbed
  expect section.mode == :disturbed(:negative_count(1))
}

test "a section keeps the first cause of its disturbance" {
  var section = clear_section()
  section.update(2, :failed, true, false)
  section.update(2, :restarted, false, false)
  expect section.mode == :disturbed(:head_failed(2))
}

fn resetting_section(head_count: Size) -> Section {
  var section = Section { head_count, axles: 7 }
  section.begin_reset()
  section
}

test "a reset is begun, swept and finished, and the section is disturbed until then" {
  var section = resetting_section(3)
  expect section.finish_reset() fails :not_swept
  section.pass(0, :axle_in, 2)
  expect section.finish_reset() fails :not_swept
  section.pass(2, :axle_out, 1)
  expect section.finish_reset() fails :axles_remain
  section.pass(2, :axle_out, 1)
  section.update(1, :nothing, true, false)
  expect section.finish_reset() fails :head_not_ready
  section.update(1, :nothing, false, true)
  expect section.status() == :disturbed
  section.finish_reset()
  expect section.status() == :clear
  expect section.finish_reset() fails :not_begun
}

test "a reset can't begin until the heads are ready" {
  var section = Section.new()
  for _ in 0..2 { section.add_head() }
  expect section.begin_reset() fails :head_not_ready
  expect section.finish_reset() fails :not_begun
}

test "a train that backs out has only swept a dead end" {
  head_count = each(1, 2)
  var section = resetting_section(head_count)
  section.pass(0, :axle_in, 2)
  section.pass(0, :axle_out, 2)
  expect section.mode == if head_count == 1 { :swept } else { :awaiting_sweep }
}

test "a sweep that pushes out a forgotten wagon never clears the section" {
  var section = resetting_section(2)
  section.pass(0, :axle_in, 4)
  section.pass(1, :axle_out, 6)
  expect section.mode == :disturbed(:negative_count(1))
}

test "a second train, a fault or a restart ends a reset" {
  (change, cause) = each(
    (Change.axle_in, Cause.second_train(1)),
    (Change.failed, Cause.head_failed(1)),
    (Change.restarted, Cause.head_restarted(1)),
  )

  var section = resetting_section(2)
  section.pass(0, :axle_in, 2)
  section.pass(1, change, 1)
  expect section.mode == :disturbed(cause)
  expect section.finish_reset() fails :not_begun
}
