// The record of what changed, and in which poll.

import ./entry { Direction, Happening, SectionState }
import ./head { Condition, Event, Reading }
import ./replay
import ./ring { Capacity, Ring }
import ./section { Section }

// What a section's entries add up to, even if they've been dropped.
pub data Noted { state: SectionState, status_since: Size }

pub type Record {
  pub readonly polls: Size = 0,
  pub readonly ring: Ring,
  pub readonly sections: List<Noted>,
}
  claim every number, noted in @sections {
    noted.state == replay.state(@ring.history, number)
      and noted.status_since == replay.status_since(@ring.history, number)
  }

pub fn Record.new(capacity: Capacity, section_count: Size) -> Record {
  at_power_up = Noted { state: state_of(Section.new()), status_since: 0 }
  Record { ring: Ring.new(capacity), sections: List.filled(section_count, at_power_up) }
}

pub fn Record.begin_poll(edit self) { @polls += 1 }

// Notes an operator's call.
pub fn Record.note_call(edit self, call: Happening) {
  proved require call is :restart(_) | :begin(_, _) | :finish(_, _)

  claim @extends(old self) and @keeps_heads_of(old self)

  @ring.add(@polls, call)
}

// Notes what a sample or a restart did to a head, whose condition was `before` and is `after`.
pub fn Record.note_head(
  edit self,
  number: Size,
  event: Event,
  before: Condition,
  after: Condition,
  reading: Reading?,
) {
  proved require replay.condition(@ring.history, number) == before

  claim @extends(old self)
  claim every other: Int { other == number or @keeps_head_of(old self, other) }
  claim replay.condition(@ring.history, number) == after
  claim @axles_since(old self, number, :forward) == Int(event is :forward)
  claim @axles_since(old self, number, :backward) == Int(event is :backward)

  if event is :forward { @ring.add(@polls, :axle(number, :forward)) }
  if event is :backward { @ring.add(@polls, :axle(number, :backward)) }
  if after != before {
    @ring.add(@polls, :condition(number, after, if after is :faulty(_) { reading } else { none }))
  }
}

// Notes a section, if it differs from when it was last noted.
pub fn Record.note_section(edit self, number: Size, now: Section) {
  require number < @sections.size

  claim @extends(old self) and @keeps_heads_of(old self)
  claim @sections.size == old @sections.size and @sections[number].state == state_of(now)
  claim every other, noted in @sections { other == number or noted == old @sections[other] }

  state = state_of(now)
  edit noted = @sections[number]
  if state == noted.state { return }

  if state.status != noted.state.status { noted.status_since = @polls }
  noted.state = state
  @ring.add(@polls, :section(number, state))
}

fn state_of(now: Section) -> SectionState {
  SectionState { status: now.status(), axles: now.axles, mode: now.mode }
}

// The record has the same room and all the entries that it had, and any new ones are dated to the
// latest poll.
pub spec fn Record.extends(self, before: Record) -> Bool {
  @ring.capacity() == before.ring.capacity()
    and before.ring.history.is_prefix_of(@ring.history)
    and every at in before.ring.history.size..@ring.history.size {
      @ring.history[at].poll == @polls
    }
}

spec fn Record.axles_since(self, before: Record, number: Int, direction: Direction) -> Int {
  replay.total(@ring.history, number, direction)
    - replay.total(before.ring.history, number, direction)
}

// The record says just what it said before about a head.
spec fn Record.keeps_head_of(self, before: Record, number: Int) -> Bool {
  replay.condition(@ring.history, number) == replay.condition(before.ring.history, number)
    and @axles_since(before, number, :forward) == 0
    and @axles_since(before, number, :backward) == 0
}

pub spec fn Record.keeps_heads_of(self, before: Record) -> Bool {
  every number: Int { @keeps_head_of(before, number) }
}
