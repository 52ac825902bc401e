fn clear_section() -> Section {
  Section { ..Section.new(3), mode: :counting, unready_heads: 0 }
}

// Has some wheels cover a head and leave it, one after another.
fn Section.pass(edit self, head: Size, change: Change, wheels: Int) {
  for _ in 0..wheels {
    @update(head, :nothing, true, false)
    expect @status() != :clear
    @update(head, change, false, true)
  }
}

test "a section starts disturbed, and stays so when its heads are ready" {
  var section = Section.new(2)
  for head in 0..2 { section.update(head, :nothing, false, true) }
  expect section.status() == :disturbed
  expect section.mode == :disturbed(:power_up)
}

test "a section is occupied until as many axles have left as came in, by any heads" {
  var section = clear_section()
  expect section.status() == :clear
  section.pass(0, :axle_in, 4)
  section.pass(1, :axle_out, 3)
  expect section.status() == :occupied and section.axles == 1
  section.pass(2, :axle_out, 1)
  expect section.status() == :clear
}

test "a section is occupied until every head is ready" {
  var section = clear_section()
  for head in 0..2 { section.update(head, :nothing, true, false) }
  section.update(0, :nothing, false, true)
  expect section.status() == :occupied
  section.update(1, :nothing, false, true)
  expect section.status() == :clear
}

test "an axle too many disturbs a section, and a balance doesn't mend that" {
  var section = clear_section()
  section.pass(1, :axle_out, 1)
  section.pass(0, :axle_in, 1)
  expect section.status() == :disturbed
  expect section.mode == :disturbed(:negative_count(1))
}

test "a section keeps the first cause of its disturbance" {
  var section = clear_section()
  section.update(2, :failed, true, false)
  section.update(2, :restarted, false, false)
  expect section.mode == :disturbed(:head_failed(2))
}
