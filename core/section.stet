// Keeps the count of one section of track, and says whether it's clear.
//
// A section never looks at its heads. They report their changes to it, so that neither a sample nor
// a question takes longer at a junction. The changes of one poll are simultaneous, so whatever a
// later head's count could overturn waits for `end_poll`.

pub type Status = clear | occupied | disturbed

// Why a section's count can't be trusted. Each number is a head's.
pub type Cause =
  | power_up
  | head_failed(Size)
  | head_restarted(Size)
  | negative_count(Size)  // More axles left than had come in.
  | second_train(Size)    // It came in by another head before the sweep had crossed the section.
  | split_sweep(Size)     // The sweep's axles left by two different heads.

// The last three are the stages of a reset, and the section's status is disturbed in all of them.
pub type Mode =
  | counting
  | disturbed(Cause)
  | awaiting_sweep
  | sweeping(Size)  // A train has come in by this head, and has yet to leave wholly by another.
  | swept

pub type ResetRefusal = not_begun | not_swept | axles_remain | head_not_ready

ResetRefusal is Shown {
  fn text(self) -> Text {
    match self {
      :not_begun => "no reset is under way"
      :not_swept => "no train has swept the section yet"
      :axles_remain => "there are still axles in the section"
      :head_not_ready => "one of the section's heads is faulty, covered or untested"
    }
  }
}

// What happened at one of the section's heads.
pub type Change = nothing | axle_in | axle_out | failed | restarted

// The axles of a sweep that have left the section, and haven't come back in: `backed_out` by the
// head that it entered by, and `crossed` by `exit`.
data Sweep {
  backed_out: Size = 0,
  crossed: Size = 0,
  exit: Size = 0,

  // A third head that one has left by in this poll. That splits the sweep, unless the last of those
  // that had crossed comes back in at the same time.
  other_exit: Size? = none,

  // The head that counted its latest axle, in or out.
  last_head: Size = 0,
}

pub type Section {
  pub readonly mode: Mode = :disturbed(:power_up),
  pub readonly axles: Int = 0,
  pub readonly unready_heads: Int = 0,
  pub readonly head_count: Size = 0,
  sweep: Sweep = Sweep {},

  // The axles that have come in during this poll, and so can't leave in it.
  arrivals: Size = 0,

  // The counts of the latest attempt at a sweep, from its first axle in.
  pub readonly attempt: ProofOnly<List<Count>> = proof_only([]),
}
  claim if @mode is :swept { is_sweep(@attempt, @head_count) }
  claim if @mode is :awaiting_sweep { @axles == 0 }
  claim if @mode is :sweeping(entry) { @sweep.sums_up(@attempt, entry, @axles) }

  // A count below zero is never trusted.
  claim if @axles < 0 { @mode is :disturbed(_) }

pub fn Section.new() -> Section { Section {} }

// Adds a head, which has yet to be tested.
pub fn Section.add_head(edit self) {
  proved require @mode is :disturbed(_)

  @head_count += 1
  @unready_heads += 1
}

pub fn Section.status(self) -> Status {
  if @mode is not :counting { return :disturbed }
  if @axles == 0 and @unready_heads == 0 { :clear } else { :occupied }
}

pub fn Section.update(edit self, head: Size, change: Change, was_ready: Bool, is_ready: Bool) {
  spec inward = Int(change is :axle_in) - Int(change is :axle_out)
  spec is_negative = change is :axle_out and (old self).stayers() <= 0

  claim if (old self).status() is :disturbed { @status() is :disturbed }
  claim @attempt == (old self).attempt_after(head, inward)

  // No more may leave in a poll than were there before it, whatever comes in.
  claim @stayers() == (old self).stayers() - Int(change is :axle_out)
  claim if is_negative { @mode is :disturbed(_) }

  // Only the end of the poll makes a section swept, and the last axle of a sweep waits for that.
  claim if @mode is :swept { old @mode is :swept }
  claim if old @mode is :sweeping(_) and change is :axle_out and is_sweep(@attempt, @head_count) {
    is_negative or @mode == old @mode
  }

  // No count begins a reset, or replaces the first cause of a disturbance.
  claim if old @mode is :disturbed(_) { @mode == old @mode }

  // A section that's counting or swept is disturbed for these reasons, and for no others.
  claim if old @mode is :counting | :swept {
    if change is :failed | :restarted or is_negative {
      @mode is :disturbed(_)
    } else {
      @mode == old @mode
    }
  }

  if was_ready and not is_ready { @unready_heads += 1 }
  if is_ready and not was_ready { @unready_heads -= 1 }
  match change {
    :nothing => {}
    :axle_in => @count_in(head)
    :axle_out => @count_out(head)
    :failed => @disturb(:head_failed(head))
    :restarted => @disturb(:head_restarted(head))
  }
}

// Judges a sweep, once every head has reported.
pub fn Section.end_poll(edit self) {
  claim @is_settled()
  claim @axles == old @axles and @attempt == old @attempt
  claim old @mode is :sweeping(_) or @mode == old @mode
  claim (@mode is :counting) == (old @mode is :counting)

  // A section becomes swept just when the last axle of a sweep has left it.
  claim if old @mode is :sweeping(_) { (@mode is :swept) == is_sweep(@attempt, @head_count) }

  @arrivals = 0
  if @mode is not :sweeping(_) { return }

  if @sweep.other_exit is some(head) {
    @disturb(:split_sweep(head))
  } else if @axles == 0 {
    @mode = @sweep.outcome(@head_count)
  }
}

pub fn Section.begin_reset(edit self) fails ResetRefusal {
  claim succeeds == (old @unready_heads == 0)
  claim if succeeds { @mode is :awaiting_sweep and @axles == 0 } else { self == old self }

  if @unready_heads != 0 { fail :head_not_ready }
  @mode = :awaiting_sweep
  @axles = 0
}

// A balance alone mustn't finish a reset. If the sweep pushes out a forgotten wagon, the count
// passes through zero while the sweep's last axles are still inside.
pub fn Section.finish_reset(edit self) fails ResetRefusal {
  claim succeeds == (old @mode is :swept and old @axles == 0 and old @unready_heads == 0)
  claim if succeeds { @status() is :clear } else { self == old self }

  match @mode {
    :counting | :disturbed(_) => fail :not_begun
    :sweeping(_) if @sweep.crossed > 0 => fail :axles_remain
    :awaiting_sweep | :sweeping(_) => fail :not_swept
    :swept => {}
  }

  if @axles != 0 { fail :axles_remain }
  if @unready_heads != 0 { fail :head_not_ready }
  @mode = :counting
}

fn Section.count_in(edit self, head: Size) {
  spec attempt = @attempt_after(head, 1)
  match @mode {
    :awaiting_sweep => (@mode, @sweep) = (:sweeping(head), Sweep {})
    :sweeping(entry) if head == entry => if @sweep.backed_out > 0 { @sweep.backed_out -= 1 }
    :sweeping(_) if head == @sweep.exit and @sweep.crossed > 0 => @sweep.come_back()
    :sweeping(_) => @disturb(:second_train(head))
    :swept | :counting | :disturbed(_) => {}
  }

  @axles += 1
  @arrivals += 1
  @sweep.last_head = head
  @attempt = proof_only(attempt)
}

fn Section.count_out(edit self, head: Size) {
  claim if old @mode is :sweeping(_) and is_sweep(@attempt, @head_count) {
    (old self).stayers() <= 0 or @mode == old @mode
  }

  spec attempt = @attempt_after(head, -1)
  if @axles <= @arrivals { @disturb(:negative_count(head)) }
  match @mode {
    :sweeping(entry) if head == entry => @sweep.backed_out += 1
    :sweeping(_) if head == @sweep.exit or @sweep.crossed == 0 => {
      @sweep.exit = head
      @sweep.crossed += 1
    }
    :sweeping(_) if @sweep.other_exit is none => @sweep.other_exit = head
    :sweeping(_) => {
      prove not is_sweep(attempt, @head_count)
      @disturb(:split_sweep(head))
    }
    :awaiting_sweep | :swept | :counting | :disturbed(_) => {}
  }

  @axles -= 1
  @sweep.last_head = head
  @attempt = proof_only(attempt)
}

// An axle that had crossed comes back in by the exit.
fn Sweep.come_back(edit self) {
  require @crossed > 0

  @crossed -= 1
  if @crossed == 0 and @other_exit is some(head) {
    (@exit, @crossed, @other_exit) = (head, 1, none)
  }
}

// Judges a sweep whose last axle has left. At a dead end it can only back out.
fn Sweep.outcome(self, head_count: Size) -> Mode {
  if @crossed == 0 {
    return if head_count == 1 { :swept } else { :awaiting_sweep }
  }

  if @backed_out == 0 { :swept } else { :disturbed(:split_sweep(@last_head)) }
}

// The first cause is kept, since later ones often follow from it.
fn Section.disturb(edit self, cause: Cause) {
  if @mode is not :disturbed(_) { @mode = :disturbed(cause) }
}

// The axles that were in the section before this poll, less those that have left in it.
pub spec fn Section.stayers(self) -> Int { @axles - @arrivals }

// Nothing is waiting for the end of a poll.
pub spec fn Section.is_settled(self) -> Bool {
  @arrivals == 0 and (@mode is not :sweeping(_) or @axles > 0 and @sweep.other_exit is none)
}

// An axle that a head counted into the section, as 1, or out of it, as -1.
pub spec data Count { head: Int, inward: Int }

pub spec fn Section.attempt_after(self, head: Int, inward: Int) -> [Count] {
  if @mode is :awaiting_sweep and inward == 1 { return [Count { head, inward }] }
  if @mode is :sweeping(_) and inward != 0 { @attempt + [Count { head, inward }] } else { @attempt }
}

// A train came in by one head and left wholly by another, or at a dead end, by the same one.
spec fn is_sweep(counts: [Count], head_count: Int) -> Bool {
  first = counts.first() else return false
  last = counts.last() else return false
  length = peak_inflow(counts, first.head)
  has_left = if last.head == first.head {
    head_count == 1 and inflow(counts, first.head) == 0
  } else {
    inflow(counts, first.head) == length and inflow(counts, last.head) == -length
  }

  first.inward == 1 and length > 0 and has_left and every head: Int {
    head == first.head or head == last.head or inflow(counts, head) == 0
  }
}

// The axles that have come in by a head, less those that have left by it.
spec fn inflow(counts: [Count], head: Int) -> Int {
  counts.sum(count => if count.head == head { count.inward } else { 0 })
}

// The most that a head's inflow has been, which is as much of a train as has come in by it.
spec fn peak_inflow(counts: [Count], head: Int) -> Int {
  if counts.size == 0 { return 0 }
  max(peak_inflow(counts[..counts.size - 1], head), inflow(counts, head))
}

// What a sweep that's under way keeps in place of its counts.
spec fn Sweep.sums_up(self, counts: [Count], entry: Int, axles: Int) -> Bool {
  beyond = @crossed + Int(@other_exit is not none)
  has_just_left = if @last_head == entry {
    @backed_out > 0
  } else {
    @crossed > 0 and (@last_head == @exit or @other_exit == @last_head)
  }

  counts.size > 0
    and counts[0] == Count { head: entry, inward: 1 }
    and counts[counts.size - 1].head == @last_head
    and (axles > 0 or axles == 0 and has_just_left)
    and inflow(counts, entry) == axles + beyond
    and peak_inflow(counts, entry) == axles + beyond + @backed_out
    and (@crossed == 0 or @exit != entry)
    and (if @other_exit is some(other) { @crossed > 0 and other != entry and other != @exit })
    and every head: Int {
      head == entry
        or inflow(counts, head) == if head == @exit { -@crossed } else { -Int(@other_exit == head) }
    }
}
