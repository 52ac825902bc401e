// A driver for axle counting heads. It samples each head through the port Heads, counts wheels into
// and out of sections of track, and reports each section as clear, occupied or disturbed. It keeps
// a record of what changed, and when.
//
// Heads and sections are both numbered from 0.

pub module

must only panic explicitly

import ./core/entry
import ./core/head { Event, Head }
import ./core/record { Record }
import ./core/replay
import ./core/ring
import ./core/section { Change, Section }
import ./core/sensor

pub type Reading = head.Reading
pub type Channel = head.Channel
pub type QuietSpell = head.QuietSpell
pub type Allowance = head.Allowance
pub type Condition = head.Condition
pub type Fault = head.Fault
pub type SensorProblem = sensor.Problem
pub type Status = section.Status
pub type Mode = section.Mode
pub type Cause = section.Cause
pub type ResetRefusal = section.ResetRefusal
pub type Entry = entry.Entry
pub type Happening = entry.Happening
pub type Direction = entry.Direction
pub type SectionState = entry.SectionState
pub type RecordSize = ring.Capacity
pub type Excerpt = ring.Excerpt

// The hardware, or a simulation of it.
pub port Heads {
  // Reads both sensors of a head, with the test coil of `pulse` on for just this sample. Returns
  // none if the head doesn't answer.
  sample(number: Size, pulse: Channel?) -> Reading?
}

// The sections on the two sides of a head. A wheel that goes forward leaves `behind` and enters
// `ahead`. A side is none if its track isn't watched.
pub data Wiring { behind: Size? = none, ahead: Size? = none }

pub type LayoutError = same_section_on_both_sides(head: Size) | no_head_for(section: Size)

LayoutError is Shown {
  fn text(self) -> Text {
    match self {
      :same_section_on_both_sides(number) => "head {number} has the same section on both sides"
      :no_head_for(number) => "section {number} has no head"
    }
  }
}

// The axles that a head has counted since the driver was made.
pub data Totals { forward: Size = 0, backward: Size = 0 }

type Post { wiring: Wiring, head: Head = Head.new(), totals: Totals = Totals {} }

pub type Driver {
  posts: List<Post>,
  sections: List<Section>,
  quiet_spell: QuietSpell,
  allowance: Allowance,
  record: Record,
}
  claim every post in @posts { post.wiring.fits(@sections.size) }
  claim @record.sections.size == @sections.size

  // Each section's tally of its heads is never stale.
  claim every number, section in @sections {
    section.unready_heads == @posts.count(post => post.borders(number) and not post.head.is_ready())
  }

  // A sweep may only back out of a real dead end.
  claim every number, section in @sections {
    section.head_count == @posts.count(post => post.borders(number))
  }

  // While a head is faulty, the sections beside it are disturbed, with no reset under way.
  claim every post in @posts {
    every number, section in @sections {
      if post.borders(number) and post.head.condition() is :faulty(_) {
        section.mode is :disturbed(_)
      }
    }
  }

  // Only finishing a reset ends a disturbance.
  claim every pub method except [finish_reset] { @keeps_disturbances_of(old self) }

  // Only the operator begins a reset.
  claim every pub method except [begin_reset] { @begins_no_reset_since(old self) }

  claim every pub method {
    @quiet_spell == old @quiet_spell and @allowance == old @allowance
  }

  // Replaying the record gives what the driver reports. For sections, that's only between polls.
  claim every number, post in @posts {
    replay.condition(@record.ring.history, number) == post.head.condition()
      and replay.total(@record.ring.history, number, :forward) == post.totals.forward
      and replay.total(@record.ring.history, number, :backward) == post.totals.backward
  }

  claim every pub method {
    if (old self).are_sections_recorded() { @are_sections_recorded() }
  }

  // Each poll's counts are judged by its end, and apart from any other poll's.
  claim every pub method {
    if (old self).are_sections_settled() { @are_sections_settled() }
  }

  // No entry is ever altered, and nothing empties the record or starts its numbers again.
  claim every pub method { @record.extends(old @record) }
  claim every pub method except [poll] { @poll_count() == (old self).poll_count() }

  // Only a poll or a restart changes a head.
  claim every pub method except [poll, restart_head] { @posts == old @posts }

fn Wiring.fits(self, section_count: Int) -> Bool {
  if @behind is some(behind) and (behind >= section_count or @ahead == behind) { return false }
  if @ahead is some(ahead) { ahead < section_count } else { true }
}

fn Wiring.sides_in_order(self) -> (Size?, Size?) {
  if @behind is some(behind) and @ahead is some(ahead) and ahead < behind { return (ahead, behind) }
  (@behind, @ahead)
}

// Makes a driver with one head for each item of the layout. A junction is a section that three or
// more heads name. The default quiet spell is half a second at 10,000 polls a second. The record
// keeps the latest `record_size` entries, and takes the memory for all of them now. Each head may
// lose `allowance` answers in a row, which is 0, 1 or 2.
pub fn Driver.new(
  layout: [Wiring],
  quiet_spell: QuietSpell = 5000,
  record_size: RecordSize = 4096,
  allowance: Allowance = 0,
) -> Driver fails LayoutError {
  // A layout is only refused for what the error says.
  claim if fails :same_section_on_both_sides(number) {
    number < layout.size
      and layout[number].behind is some(section)
      and layout[number].ahead == section
  }

  claim if fails :no_head_for(section) {
    not layout.any(wiring => wiring.names(section))
      and layout.any(wiring => wiring.names_one_above(section))
  }

  claim if succeeds { result.posts.map(post => post.wiring) == layout }
  claim if succeeds {
    result.quiet_spell == quiet_spell and result.allowance == allowance
  }

  claim if succeeds { result.record.ring.capacity() == record_size }
  claim if succeeds {
    result.are_sections_recorded() and result.are_sections_settled()
  }

  claim if succeeds {
    result.poll_count() == 0 and result.record.ring.history.size == 0
  }

  claim if succeeds {
    every post in result.posts {
      post.head == Head.new() and post.totals == Totals { forward: 0, backward: 0 }
    }
  }

  claim if succeeds {
    every section in result.sections { section.mode == :disturbed(:power_up) }
  }

  var named = Set<Size>()
  for done, wiring in layout {
    invariant every section: Size {
      named.has(section) == layout[..done].any(seen => seen.names(section))
    }

    if wiring.behind is some(behind) { named.add(behind) }
    if wiring.ahead is some(ahead) { named.add(ahead) }
  }

  for number in 0..named.size {
    if not named.has(number) {
      prove any section in named.keys() { section > number } by {
        if named.keys().all(section => section < number) {
          pigeonhole_in_range(named.keys(), section => section, 0, number)
        }
      }

      fail :no_head_for(number)
    }
  }

  var driver = Driver {
    posts: [],
    sections: List.filled(named.size, Section.new()),
    quiet_spell,
    allowance,
    record: Record.new(record_size, named.size),
  }

  for number, wiring in layout {
    // Such a head would add and subtract each axle at once, and so guard nothing.
    if wiring.behind is not none and wiring.behind == wiring.ahead {
      fail :same_section_on_both_sides(number)
    }

    if not wiring.fits(driver.sections.size) { panic("section numbers have no gaps") }
    driver.attach(wiring)
  }

  driver
}

// The default is README.md's, since it sets how long a dead head can go unseen.
pub proof fn default_quiet_spell(layout: [Wiring]) {
  claim if Driver.new(layout) returns driver { driver.quiet_spell == 5000 }
}

// No answer may be lost unless the bench asks for that.
pub proof fn default_allowance(layout: [Wiring]) {
  claim if Driver.new(layout) returns driver { driver.allowance == 0 }
}

fn Driver.attach(edit self, wiring: Wiring) {
  proved require wiring.fits(@sections.size)
  proved require @record.ring.history.size == 0
  proved require every section in @sections { section.mode is :disturbed(_) }

  if wiring.behind is some(behind) { @sections[behind].add_head() }
  if wiring.ahead is some(ahead) { @sections[ahead].add_head() }
  @posts.push(Post { wiring })
}

// Samples every head once. Call it at a steady rate, since the driver has no other clock.
pub fn Driver.poll(edit self) uses Heads {
  claim @keeps_balances_of(old self)
  claim @poll_count() == (old self).poll_count() + 1
  claim Heads.sample.calls.map(call => Int(call.args.number)) == range_list(0, @posts.size)

  // Each head gets the pulse that it asked for, and takes one step on the reading that came back.
  claim @posts.size == old @posts.size and every number, post in @posts {
    call = Heads.sample.calls[number]
    call.args.pulse == (old @posts[number]).head.pulse
      and call.result is some(reading)
      and post.follows(old @posts[number], reading, @quiet_spell, @allowance)
      and @totals(number) == post.totals
      and @condition(number) == post.head.condition()
  }

  @record.begin_poll()
  newest = @record.ring.newest
  for number in 0..@posts.size {
    // The prover can work these out, but it takes a long search.
    invariant Heads.sample.calls.size == number and @posts.size == old @posts.size
    invariant every later in number..@posts.size { @posts[later] == old @posts[later] }
    invariant @record.ring.newest >= newest
    invariant if @record.ring.newest == newest {
      @sections == old @sections and @record.sections == old @record.sections
    }

    invariant every done in 0..number {
      call = Heads.sample.calls[done]
      call.args.pulse == (old @posts[done]).head.pulse
        and call.result is some(reading)
        and @posts[done].follows(old @posts[done], reading, @quiet_spell, @allowance)
    }

    @take_sample(number, Heads.sample(number, @posts[number].head.pulse))
  }

  // A section can only have changed if a head has made an entry.
  if @record.ring.newest > newest { @settle_sections() }
}

// This waits for the end of a poll, since one head can undo what another did to a section. There
// are at most two sections for each head, so looking at them all is still constant work for a
// sample.
fn Driver.settle_sections(edit self) {
  claim @record.extends(old @record) and @record.polls == old @record.polls
  claim @are_sections_recorded() and @are_sections_settled()
  claim @keeps_disturbances_of(old self)
  claim @begins_no_reset_since(old self)
  claim @keeps_balances_of(old self)
  claim never allocates

  for number, edit section in @sections {
    section.end_poll()
    @record.note_section(number, section)
  }
}

fn Driver.take_sample(edit self, number: Size, reading: Reading?) {
  require number < @posts.size

  claim @posts.size == old @posts.size
  claim @keeps_disturbances_of(old self)
  claim @begins_no_reset_since(old self)
  claim @keeps_balances_of(old self)
  claim @record.extends(old @record) and @record.polls == old @record.polls
  claim if @record.ring.newest == old @record.ring.newest {
    @sections == old @sections and @record.sections == old @record.sections
  }

  claim never allocates
  claim @posts[number].follows(old @posts[number], reading, @quiet_spell, @allowance)
  claim every other, post in @posts { other == number or post == old @posts[other] }

  // A sweep is judged on just what the head has counted.
  claim every at, section in @sections {
    inward = @posts[number].inflow(at) - (old @posts[number]).inflow(at)
    section.attempt == (old @sections[at]).attempt_after(number, inward)
  }

  edit post = @posts[number]
  before = post.head.condition()
  event = post.head.step(reading, @quiet_spell, @allowance)
  if event is :nothing and post.head.condition() == before { return }

  @record.note_head(number, event, before, post.head.condition(), reading)
  if event is :forward { post.totals.forward += 1 }
  if event is :backward { post.totals.backward += 1 }
  post.report(edit @sections, number, changes(event), before is :ready)
}

// What an event means for the section behind its head, and for the one ahead.
table changes(event: Event) -> (Change, Change) {
  :nothing  => (:nothing, :nothing)
  :forward  => (:axle_out, :axle_in)
  :backward => (:axle_in, :axle_out)
  :failed   => (:failed, :failed)
}

fn Post.report(
  self,
  edit sections: [Section],
  number: Size,
  sides: (Change, Change),
  was_ready: Bool,
) {
  proved require @wiring.fits(sections.size)

  is_ready = @head.is_ready()
  if @wiring.behind is some(behind) {
    sections[behind].update(number, sides.0, was_ready, is_ready)
  }

  if @wiring.ahead is some(ahead) { sections[ahead].update(number, sides.1, was_ready, is_ready) }
}

// Forgets a head's fault, and calibrates it again at its next answer, so no wheel may be over it
// then. That loses track of its wheels, and so disturbs the sections on both sides.
pub fn Driver.restart_head(edit self, number: Size) {
  require number < @head_count()

  claim @keeps_balances_of(old self)
  claim @has_restarted(number, old self)

  @record.note_call(:restart(number))
  @replace_head(number)
  (first, second) = @posts[number].wiring.sides_in_order()
  if first is some(side) { @note_section(side) }
  if second is some(side) { @note_section(side) }
}

// Like `take_sample`, this leaves the head's sections for its caller to note.
fn Driver.replace_head(edit self, number: Size) {
  require number < @posts.size

  claim @keeps_balances_of(old self)
  claim @has_restarted(number, old self)
  claim if (old self).are_sections_settled() { @are_sections_settled() }
  claim @record.extends(old @record) and @record.polls == old @record.polls
  claim @record.sections == old @record.sections

  edit post = @posts[number]
  before = post.head.condition()
  post.head = Head.new()
  @record.note_head(number, :nothing, before, post.head.condition(), none)
  post.report(edit @sections, number, (:restarted, :restarted), before is :ready)
}

fn Driver.note_section(edit self, number: Size) {
  require number < @sections.size

  @record.note_section(number, @sections[number])
}

// Declares that a section is empty, and sets its count to zero. It's then disturbed until a train
// has swept it and `finish_reset` has been called.
pub fn Driver.begin_reset(edit self, number: Size) fails ResetRefusal {
  require number < @section_count()

  claim succeeds == (old self).are_heads_ready(number)
  claim if succeeds { @mode(number) is :awaiting_sweep and @axles(number) == 0 }
  claim every other, section in @sections {
    if other != number or fails { section == old @sections[other] }
  }

  @sections[number].begin_reset() catch refusal {
    @record.note_call(:begin(number, refusal))
    fail refusal
  }

  @record.note_call(:begin(number, none))
  @note_section(number)
}

// Confirms that the whole of the sweep train has left a section, which makes it clear.
pub fn Driver.finish_reset(edit self, number: Size) fails ResetRefusal {
  require number < @section_count()

  claim succeeds
    == ((old self).mode(number) is :swept
      and (old self).axles(number) == 0
      and (old self).are_heads_ready(number))
  claim if succeeds { @status(number) is :clear }
  claim every other, section in @sections {
    if other != number or fails { section == old @sections[other] }
  }

  @sections[number].finish_reset() catch refusal {
    @record.note_call(:finish(number, refusal))
    fail refusal
  }

  @record.note_call(:finish(number, none))
  @note_section(number)
}

pub fn Driver.section_count(self) -> Size { @sections.size }

pub fn Driver.status(self, number: Size) -> Status {
  require number < @section_count()

  claim (result is :disturbed) == (@mode(number) is not :counting)
  claim (result is :clear)
    == (@mode(number) is :counting and @axles(number) == 0 and @are_heads_ready(number))

  @sections[number].status()
}

// The poll in which a section's status last changed, or 0 if it never has.
pub fn Driver.status_since(self, number: Size) -> Size {
  require number < @section_count()

  claim result == replay.status_since(@record.ring.history, number)

  @record.sections[number].status_since
}

// Says why a section is disturbed, or how far its reset has got.
pub fn Driver.mode(self, number: Size) -> Mode {
  require number < @section_count()

  @sections[number].mode
}

// The axles that have entered a section, less those that have left, since its last reset began.
pub fn Driver.axles(self, number: Size) -> Int {
  require number < @section_count()

  @sections[number].axles
}

pub fn Driver.head_count(self) -> Size { @posts.size }

pub fn Driver.condition(self, number: Size) -> Condition {
  require number < @head_count()

  @posts[number].head.condition()
}

pub fn Driver.totals(self, number: Size) -> Totals {
  require number < @head_count()

  @posts[number].totals
}

// The number of polls so far, which is also the latest one's number.
pub fn Driver.poll_count(self) -> Size { @record.polls }

// Reads the record. `seen` is the number of the last entry that the reader has seen, or 0.
pub fn Driver.entries_after(self, seen: Int) -> Excerpt {
  require seen >= 0

  claim result.is_read_from(@record.ring.history, @record.ring.capacity(), seen)

  @record.ring.after(seen)
}

spec fn Wiring.names(self, section: Int) -> Bool { @behind == section or @ahead == section }

spec fn Wiring.names_one_above(self, section: Int) -> Bool {
  (@behind else 0) > section or (@ahead else 0) > section
}

spec fn Post.borders(self, section: Int) -> Bool { @wiring.names(section) }

// The head has taken one step, and any axle that it counted is in the total for that direction.
spec fn Post.follows(
  self,
  before: Post,
  reading: Reading?,
  quiet_spell: QuietSpell,
  allowance: Allowance,
) -> Bool {
  opaque

  var stepped = before.head
  event = stepped.step(reading, quiet_spell, allowance)
  @wiring == before.wiring
    and @head == stepped
    and @totals.forward == before.totals.forward + Int(event is :forward)
    and @totals.backward == before.totals.backward + Int(event is :backward)
}

// The axles that a head has counted into a section, less those that it has counted out.
spec fn Post.inflow(self, section: Int) -> Int {
  net = @totals.forward - @totals.backward
  if @wiring.ahead == section { net } else if @wiring.behind == section { -net } else { 0 }
}

spec fn Driver.are_heads_ready(self, section: Int) -> Bool {
  every at, post in @posts {
    if post.borders(section) { @condition(at) is :ready }
  }
}

// A head is as new but for its totals, the sections beside it are disturbed, and no other head or
// section has changed.
spec fn Driver.has_restarted(self, number: Int, before: Driver) -> Bool {
  0 <= number < @posts.size
    and @posts.size == before.posts.size
    and @sections.size == before.sections.size
    and (every at, post in @posts {
      post
        == if at == number {
          Post { ..before.posts[at], head: Head.new() }
        } else {
          before.posts[at]
        }
    })
    and every at, section in @sections {
      if @posts[number].borders(at) {
        section.mode is :disturbed(_)
      } else {
        section == before.sections[at]
      }
    }
}

spec fn Driver.are_sections_recorded(self) -> Bool {
  every number in 0..@sections.size {
    replay.state(@record.ring.history, number)
      == SectionState { status: @status(number), axles: @axles(number), mode: @mode(number) }
  }
}

spec fn Driver.are_sections_settled(self) -> Bool {
  every section in @sections { section.is_settled() }
}

spec fn Driver.begins_no_reset_since(self, before: Driver) -> Bool {
  @sections.size == before.sections.size and every number, section in @sections {
    if section.mode is :awaiting_sweep | :sweeping(_) | :swept {
      before.sections[number].mode is :awaiting_sweep | :sweeping(_) | :swept
    }
  }
}

spec fn Driver.keeps_disturbances_of(self, before: Driver) -> Bool {
  @sections.size == before.sections.size and every number, section in @sections {
    if before.sections[number].status() is :disturbed { section.status() is :disturbed }
  }
}

// Each section's count has changed by exactly what its heads have counted in and out.
spec fn Driver.keeps_balances_of(self, before: Driver) -> Bool {
  @sections.size == before.sections.size and every number in 0..@sections.size {
    @axles(number) - before.axles(number)
      == @posts.sum(post => post.inflow(number)) - before.posts.sum(post => post.inflow(number))
  }
}
