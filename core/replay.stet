// What a reader would work out from every entry since power-up. Only claims use these.

import ./entry { Direction, Entry, SectionState }
import ./head { Condition }

pub spec fn condition(entries: [Entry], number: Int) -> Condition {
  last = entries.last() else return :untested
  if last.what is :condition(named, now, _) and named == number { return now }
  condition(entries[..entries.size - 1], number)
}

pub spec fn total(entries: [Entry], number: Int, direction: Direction) -> Int {
  entries.count(entry => entry.what is :axle(named, way) and named == number and way == direction)
}

pub spec fn state(entries: [Entry], number: Int) -> SectionState {
  at_power_up = SectionState { status: :disturbed, axles: 0, mode: :disturbed(:power_up) }
  last = entries.last() else return at_power_up
  if last.what is :section(named, now) and named == number { return now }
  state(entries[..entries.size - 1], number)
}

pub spec fn status_since(entries: [Entry], number: Int) -> Int {
  last = entries.last() else return 0
  earlier = entries[..entries.size - 1]
  if state(entries, number).status != state(earlier, number).status { return last.poll }
  status_since(earlier, number)
}
