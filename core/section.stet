// Keeps the count of one section of track, and says whether it's clear.
//
// A section never looks at its heads. They report their changes to it, so that neither a sample nor
// a question takes longer at a junction.

pub type Status = clear | occupied | disturbed

// Why a section's count can't be trusted. Each number is a head's.
pub type Cause =
  | power_up
  | head_failed(Size)
  | head_restarted(Size)
  | negative_count(Size)  // More axles left than had come in.

pub type Mode = counting | disturbed(Cause)

// What happened at one of the section's heads.
pub type Change = nothing | axle_in | axle_out | failed | restarted

pub type Section {
  pub readonly mode: Mode = :disturbed(:power_up),
  pub readonly axles: Int = 0,
  pub readonly unready_heads: Int,
}

pub fn Section.new(head_count: Size) -> Section { Section { unready_heads: head_count } }

pub fn Section.status(self) -> Status {
  if @mode is not :counting { return :disturbed }
  if @axles == 0 and @unready_heads == 0 { :clear } else { :occupied }
}

pub fn Section.update(edit self, head: Size, change: Change, was_ready: Bool, is_ready: Bool) {
  claim if (old self).status() is :disturbed { @status() is :disturbed }

  if was_ready and not is_ready { @unready_heads += 1 }
  if is_ready and not was_ready { @unready_heads -= 1 }
  match change {
    :nothing => {}
    :axle_in => @count_in(head)
    :axle_out => @count_out(head)
    :failed => @disturb(:head_failed(head))
    :restarted => @disturb(:head_restarted(head))
  }
}

fn Section.count_in(edit self, _head: Size) { @axles += 1 }

fn Section.count_out(edit self, head: Size) {
  @axles -= 1
  if @axles < 0 { @disturb(:negative_count(head)) }
}

// The first cause is kept, since later ones often follow from it.
fn Section.disturb(edit self, cause: Cause) {
  if @mode is not :disturbed(_) { @mode = :disturbed(cause) }
}
