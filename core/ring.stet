// Numbers entries, and keeps the latest ones in a fixed amount of memory.

import ./entry { Entry, Happening }

pub type Capacity = Int where it >= 1

// What a reader has yet to see: the entries that are still kept, oldest first, and the number that
// were dropped before those.
pub data Excerpt { entries: List<Entry>, dropped: Size }

pub type Ring {
  slots: List<Entry>,

  // The slot for the next entry. It has the oldest one, once the ring is full.
  next: Size = 0,
  pub readonly newest: Size = 0,

  // Every entry that has ever been added.
  pub readonly history: ProofOnly<List<Entry>> = proof_only([]),
} where next < slots.size
  claim @history.size == @newest and every at, entry in @history { entry.number == at + 1 }
  claim every at, entry in @slots {
    age = if at < @next { @next - at } else { @next - at + @slots.size }
    if age <= @newest { entry == @history[@newest - age] }
  }

pub spec fn Ring.capacity(self) -> Int { @slots.size }

pub fn Ring.new(capacity: Capacity) -> Ring {
  // No entry has the number 0, so these are never read.
  Ring { slots: List.filled(capacity, Entry { number: 0, poll: 0, what: :restart(0) }) }
}

pub fn Ring.add(edit self, poll: Size, what: Happening) {
  claim @history == old @history + [Entry { number: @newest, poll, what }]

  @newest += 1
  @slots[@next] = Entry { number: @newest, poll, what }
  @history = proof_only(@history + [@slots[@next]])
  @next = if @next + 1 < @slots.size { @next + 1 } else { 0 }
}

pub fn Ring.after(self, seen: Int) -> Excerpt {
  require seen >= 0

  claim result.is_read_from(@history, @capacity(), seen)

  unseen = max(@newest - seen, 0)
  kept = min(unseen, @slots.size)
  entries = List.filled_by(kept, at => @slots[@slot_back(kept - at)])
  Excerpt { entries, dropped: unseen - kept }
}

// The slot that's some steps before the next one.
fn Ring.slot_back(self, steps: Size) -> Int {
  if steps <= @next { @next - steps } else { @next - steps + @slots.size }
}

// Each entry after `seen` is either given as it was made, or is counted as dropped. Only those that
// there's no room for are dropped.
pub spec fn Excerpt.is_read_from(self, history: [Entry], capacity: Int, seen: Int) -> Bool {
  later = history[seen.clamp(0, history.size)..]
  @dropped == max(later.size - capacity, 0) and @entries == later[@dropped..]
}
