// Follows the train that sweeps a section in a reset, and judges how it has done.
//
// A sweep comes in by one head, its entry, and has to leave wholly by one other, its exit. It may
// shunt on the way. `count` keeps track of where its axles are, and `verdict` has all the rules.

import ./section { Mode }

pub type Way = inward | outward

// In the middle of a poll, some of its simultaneous counts may be still to come.
pub type Timing = mid_poll | end_of_poll

pub type Sweep {
  pub readonly entry: Size,
  backed_out: Size = 0,  // The axles that have left by the entry, and haven't come in again.

  exit: Size = 0,
  crossed: Size = 0,  // The axles that are beyond the exit. With none, there's no exit yet.

  // The axles that have left by any other head, and the head that counted the latest of them.
  strays: Size = 0,
  stray_head: Size = 0,

  has_met_train: Bool = false,  // An axle has come in that can't be one of the sweep's.
  last_head: Size,              // The head that counted the latest axle, in or out.
}

// A sweep whose first axle has just come in.
pub fn Sweep.entering_by(head: Size) -> Sweep { Sweep { entry: head, last_head: head } }

pub fn Sweep.has_begun_to_leave(self) -> Bool { @crossed > 0 }

pub fn Sweep.count(edit self, head: Size, way: Way) {
  is_exit = head == @exit and @crossed > 0
  match way {
    :outward if head == @entry => @backed_out += 1
    :outward if is_exit => @crossed += 1
    :outward => {
      @strays += 1
      @stray_head = head
    }
    :inward if head == @entry => if @backed_out > 0 { @backed_out -= 1 }
    :inward if is_exit => @crossed -= 1
    :inward => @has_met_train = true
  }

  @last_head = head

  // A stray that's the only axle beyond any far head shows where the exit is now.
  if @crossed == 0 and @strays == 1 { (@exit, @crossed, @strays) = (@stray_head, 1, 0) }
}

// The mode of a section that has `axles` of the sweep in it.
pub fn Sweep.verdict(self, timing: Timing, axles: Int, head_count: Size) -> Mode {
  if @has_met_train { return :disturbed(:second_train(@last_head)) }
  if @splitting_head(timing, axles) is some(head) { return :disturbed(:split_sweep(head)) }
  if timing is :mid_poll or axles > 0 { return :sweeping(@entry) }

  // One that has backed out may try again, but at a dead end that's all it can do.
  if @crossed > 0 or head_count == 1 { :swept } else { :awaiting_sweep }
}

// If the sweep has left by two different heads, this is the later of them.
fn Sweep.splitting_head(self, timing: Timing, axles: Int) -> Size? {
  match timing {
    // One stray is no split yet, since the only axle beyond the exit may come back in this poll.
    :mid_poll if @strays > 1 => @stray_head
    :end_of_poll if @strays > 0 => @stray_head
    :end_of_poll if axles == 0 and @crossed > 0 and @backed_out > 0 => @last_head
    :mid_poll | :end_of_poll => none
  }
}

// No stray is waiting for the end of a poll.
pub spec fn Sweep.is_settled(self) -> Bool { @strays == 0 }

// An axle that a head counted into the section, as 1, or out of it, as -1.
pub spec data Count { head: Int, inward: Int }

// A train came in by one head and left wholly by another, or at a dead end, by the same one.
pub spec fn is_sweep(counts: [Count], head_count: Int) -> Bool {
  first = counts.first() else return false
  last = counts.last() else return false
  length = peak_inflow(counts, first.head)
  has_left = if last.head == first.head {
    head_count == 1 and inflow(counts, first.head) == 0
  } else {
    inflow(counts, first.head) == length and inflow(counts, last.head) == -length
  }

  first.inward == 1 and length > 0 and has_left and every head: Int {
    head == first.head or head == last.head or inflow(counts, head) == 0
  }
}

// The axles that have come in by a head, less those that have left by it.
spec fn inflow(counts: [Count], head: Int) -> Int {
  counts.sum(count => if count.head == head { count.inward } else { 0 })
}

// The most that a head's inflow has been, which is as much of a train as has come in by it.
spec fn peak_inflow(counts: [Count], head: Int) -> Int {
  if counts.size == 0 { return 0 }
  max(peak_inflow(counts[..counts.size - 1], head), inflow(counts, head))
}

// What a sweep that's under way keeps in place of its counts.
pub spec fn Sweep.sums_up(self, counts: [Count], axles: Int) -> Bool {
  beyond = @crossed + @strays
  has_just_left = if @last_head == @entry {
    @backed_out > 0
  } else {
    @crossed > 0 and (@last_head == @exit or @strays > 0 and @last_head == @stray_head)
  }

  not @has_met_train
    and counts.size > 0
    and counts[0] == Count { head: @entry, inward: 1 }
    and counts[counts.size - 1].head == @last_head
    and (axles > 0 or axles == 0 and has_just_left)
    and inflow(counts, @entry) == axles + beyond
    and peak_inflow(counts, @entry) == axles + beyond + @backed_out
    and (@crossed == 0 or @exit != @entry)
    and (@strays == 0
      or @strays == 1 and @crossed > 0 and @stray_head != @entry and @stray_head != @exit)
    and every head: Int {
      head == @entry or inflow(counts, head) == -@axles_beyond(head)
    }
}

spec fn Sweep.axles_beyond(self, head: Int) -> Int {
  if head == @exit { @crossed } else if head == @stray_head { @strays } else { 0 }
}
