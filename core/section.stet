// Keeps the count of one section of track, and says whether it's clear.
//
// A section never looks at its heads. They report their changes to it, so that neither a sample nor
// a question takes longer at a junction. The changes of one poll are simultaneous, so whatever a
// later head's count could overturn waits for `end_poll`.

import ./sweep { Count, Sweep, is_sweep }

pub type Status = clear | occupied | disturbed

// Why a section's count can't be trusted. Each number is a head's.
pub type Cause =
  | power_up
  | head_failed(Size)
  | head_restarted(Size)
  | negative_count(Size)  // More axles left than had come in.
  | second_train(Size)    // It came in by another head before the sweep had crossed the section.
  | split_sweep(Size)     // The sweep's axles left by two different heads.

// The last three are the stages of a reset, and the section's status is disturbed in all of them.
pub type Mode =
  | counting
  | disturbed(Cause)
  | awaiting_sweep
  | sweeping(Size)  // A train has come in by this head, and has yet to leave wholly by another.
  | swept

pub type ResetRefusal = not_begun | not_swept | axles_remain | head_not_ready

ResetRefusal is Shown {
  fn text(self) -> Text {
    match self {
      :not_begun => "no reset is under way"
      :not_swept => "no train has swept the section yet"
      :axles_remain => "there are still axles in the section"
      :head_not_ready => "one of the section's heads is faulty, covered or untested"
    }
  }
}

// What happened at one of the section's heads.
pub type Change = nothing | axle_in | axle_out | failed | restarted

pub type Section {
  pub readonly mode: Mode = :disturbed(:power_up),
  pub readonly axles: Int = 0,
  pub readonly unready_heads: Int = 0,
  pub readonly head_count: Size = 0,

  // This only means anything while the mode is `sweeping`.
  sweep: Sweep = Sweep.entering_by(0),

  // The axles that have come in during this poll, and so can't leave in it.
  arrivals: Size = 0,

  // The counts of the latest attempt at a sweep, from its first axle in.
  pub readonly attempt: ProofOnly<List<Count>> = proof_only([]),
}
  claim if @mode is :swept { is_sweep(@attempt, @head_count) }
  claim if @mode is :awaiting_sweep { @axles == 0 }
  claim if @mode is :sweeping(entry) { @sweep.entry == entry and @sweep.sums_up(@attempt, @axles) }

  // A count below zero is never trusted.
  claim if @axles < 0 { @mode is :disturbed(_) }

pub fn Section.new() -> Section { Section {} }

// Adds a head, which has yet to be tested.
pub fn Section.add_head(edit self) {
  proved require @mode is :disturbed(_)

  @head_count += 1
  @unready_heads += 1
}

pub fn Section.status(self) -> Status {
  if @mode is not :counting { return :disturbed }
  if @axles == 0 and @unready_heads == 0 { :clear } else { :occupied }
}

pub fn Section.update(edit self, head: Size, change: Change, was_ready: Bool, is_ready: Bool) {
  spec inward = Int(change is :axle_in) - Int(change is :axle_out)
  spec is_negative = change is :axle_out and (old self).stayers() <= 0

  claim if (old self).status() is :disturbed { @status() is :disturbed }
  claim @attempt == (old self).attempt_after(head, inward)

  // No more may leave in a poll than were there before it, whatever comes in.
  claim @stayers() == (old self).stayers() - Int(change is :axle_out)
  claim if is_negative { @mode is :disturbed(_) }

  // Only the end of the poll makes a section swept, and the last axle of a sweep waits for that.
  claim if @mode is :swept { old @mode is :swept }
  claim if old @mode is :sweeping(_) and change is :axle_out and is_sweep(@attempt, @head_count) {
    is_negative or @mode == old @mode
  }

  // No count begins a reset, or replaces the first cause of a disturbance.
  claim if old @mode is :disturbed(_) { @mode == old @mode }

  // A section that's counting or swept is disturbed for these reasons, and for no others.
  claim if old @mode is :counting | :swept {
    if change is :failed | :restarted or is_negative {
      @mode is :disturbed(_)
    } else {
      @mode == old @mode
    }
  }

  if was_ready and not is_ready { @unready_heads += 1 }
  if is_ready and not was_ready { @unready_heads -= 1 }
  match change {
    :nothing => {}
    :axle_in => @count_in(head)
    :axle_out => @count_out(head)
    :failed => @disturb(:head_failed(head))
    :restarted => @disturb(:head_restarted(head))
  }
}

// Judges a sweep, once every head has reported.
pub fn Section.end_poll(edit self) {
  claim @is_settled()
  claim @axles == old @axles and @attempt == old @attempt
  claim old @mode is :sweeping(_) or @mode == old @mode
  claim (@mode is :counting) == (old @mode is :counting)

  // A section becomes swept just when the last axle of a sweep has left it.
  claim if old @mode is :sweeping(_) { (@mode is :swept) == is_sweep(@attempt, @head_count) }

  @arrivals = 0
  if @mode is :sweeping(_) { @mode = @sweep.verdict(:end_of_poll, @axles, @head_count) }
}

pub fn Section.begin_reset(edit self) fails ResetRefusal {
  claim succeeds == (old @unready_heads == 0)
  claim if succeeds { @mode is :awaiting_sweep and @axles == 0 } else { self == old self }

  if @unready_heads != 0 { fail :head_not_ready }
  @mode = :awaiting_sweep
  @axles = 0
}

// A balance alone mustn't finish a reset. If the sweep pushes out a forgotten wagon, the count
// passes through zero while the sweep's last axles are still inside.
pub fn Section.finish_reset(edit self) fails ResetRefusal {
  claim succeeds == (old @mode is :swept and old @axles == 0 and old @unready_heads == 0)
  claim if succeeds { @status() is :clear } else { self == old self }

  match @mode {
    :counting | :disturbed(_) => fail :not_begun
    :sweeping(_) if @sweep.has_begun_to_leave() => fail :axles_remain
    :awaiting_sweep | :sweeping(_) => fail :not_swept
    :swept => {}
  }

  if @axles != 0 { fail :axles_remain }
  if @unready_heads != 0 { fail :head_not_ready }
  @mode = :counting
}

fn Section.count_in(edit self, head: Size) {
  @attempt = proof_only(@attempt_after(head, 1))
  @axles += 1
  @arrivals += 1
  if @mode is :awaiting_sweep {
    (@mode, @sweep) = (:sweeping(head), Sweep.entering_by(head))
  } else if @mode is :sweeping(_) {
    @sweep.count(head, :inward)
    @mode = @sweep.verdict(:mid_poll, @axles, @head_count)
  }
}

fn Section.count_out(edit self, head: Size) {
  claim if old @mode is :sweeping(_) and is_sweep(@attempt, @head_count) {
    (old self).stayers() <= 0 or @mode == old @mode
  }

  spec attempt = @attempt_after(head, -1)
  if @axles <= @arrivals { @disturb(:negative_count(head)) }
  @attempt = proof_only(attempt)
  @axles -= 1
  if @mode is :sweeping(_) {
    @sweep.count(head, :outward)
    @mode = @sweep.verdict(:mid_poll, @axles, @head_count)
  }
}

// The first cause is kept, since later ones often follow from it.
fn Section.disturb(edit self, cause: Cause) {
  if @mode is not :disturbed(_) { @mode = :disturbed(cause) }
}

// The axles that were in the section before this poll, less those that have left in it.
pub spec fn Section.stayers(self) -> Int { @axles - @arrivals }

// Nothing is waiting for the end of a poll.
pub spec fn Section.is_settled(self) -> Bool {
  @arrivals == 0 and (@mode is not :sweeping(_) or @axles > 0 and @sweep.is_settled())
}

pub spec fn Section.attempt_after(self, head: Int, inward: Int) -> [Count] {
  if @mode is :awaiting_sweep and inward == 1 { return [Count { head, inward }] }
  if @mode is :sweeping(_) and inward != 0 { @attempt + [Count { head, inward }] } else { @attempt }
}
