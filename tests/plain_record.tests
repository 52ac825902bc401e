// A plain version of the record, which asks about every head and section after each poll or call,
// and keeps every line.

import axles { Condition, Driver, Mode, Reading, Status, Totals }

data HeadView { condition: Condition = :untested, totals: Totals = Totals {} }
data SectionView { status: Status = :disturbed, axles: Int = 0, mode: Mode = :disturbed(:power_up) }

pub type PlainRecord {
  heads: List<HeadView>,
  sections: List<SectionView>,
  status_since: List<Int>,
  polls: Int = 0,
  lines: List<Text> = [],
}

pub fn PlainRecord.new(head_count: Size, section_count: Size) -> PlainRecord {
  PlainRecord {
    heads: List.filled(head_count, HeadView {}),
    sections: List.filled(section_count, SectionView {}),
    status_since: List.filled(section_count, 0),
  }
}

pub fn PlainRecord.after_poll(edit self, driver: Driver, readings: [Reading?]) {
  @polls += 1
  @ask(driver, readings)
}

pub fn PlainRecord.after_call(edit self, driver: Driver, call: Str) {
  @write(call)
  @ask(driver, [])
}

fn PlainRecord.write(edit self, what: Str) { @lines.push("{@lines.size + 1} poll {@polls} {what}") }

fn PlainRecord.ask(edit self, driver: Driver, readings: [Reading?]) {
  for number in 0..@heads.size {
    now = HeadView { condition: driver.condition(number), totals: driver.totals(number) }
    before = replace(edit @heads[number], now)
    for _ in before.totals.forward..now.totals.forward { @write("head {number} axle forward") }
    for _ in before.totals.backward..now.totals.backward { @write("head {number} axle backward") }
    if now.condition == before.condition { continue }
    if now.condition is :faulty(_) and readings[number] is some(levels) {
      @write("head {number} {now.condition} read {levels.a} {levels.b}")
    } else {
      @write("head {number} {now.condition}")
    }
  }

  for number in 0..@sections.size {
    now = SectionView {
      status: driver.status(number),
      axles: driver.axles(number),
      mode: driver.mode(number),
    }

    before = replace(edit @sections[number], now)
    if now != before {
      @write("section {number} {now.status} {now.axles} {now.mode}")
    }

    if now.status != before.status { @status_since[number] = @polls }
  }
}

pub fn PlainRecord.compare(self, driver: Driver, record_size: Size) {
  expect driver.poll_count() == @polls
  for number, poll in @status_since { expect driver.status_since(number) == poll }

  excerpt = driver.entries_after(0)
  expect excerpt.entries.map(entry => "{entry}") == @lines.last_items(record_size)
  expect excerpt.dropped + excerpt.entries.size == @lines.size
}
