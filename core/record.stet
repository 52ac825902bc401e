// The record of what changed, and in which poll.

import ./head { Condition, Event, Reading }
import ./ring { Capacity, Ring }

pub type Record { pub readonly polls: Size = 0, pub readonly ring: Ring }

pub fn Record.new(capacity: Capacity) -> Record { Record { ring: Ring.new(capacity) } }

pub fn Record.begin_poll(edit self) { @polls += 1 }

// Notes what a sample did to a head, whose condition was `before` and is `after`.
pub fn Record.note_head(
  edit self,
  number: Size,
  event: Event,
  before: Condition,
  after: Condition,
  reading: Reading?,
) {
  if event is :forward { @ring.add(@polls, :axle(number, :forward)) }
  if event is :backward { @ring.add(@polls, :axle(number, :backward)) }
  if after != before {
    @ring.add(@polls, :condition(number, after, if after is :faulty(_) { reading } else { none }))
  }
}
