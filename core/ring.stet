// Numbers entries, and keeps the latest ones in a fixed amount of memory.

import ./entry { Entry, Happening }

pub type Capacity = Int where it >= 1

// What a reader has yet to see: the entries that are still kept, oldest first, and the number that
// were dropped before those.
pub data Excerpt { entries: List<Entry>, dropped: Size }

pub type Ring {
  slots: List<Entry>,

  // The slot for the next entry. It has the oldest one, once the ring is full.
  next: Size = 0,
  pub readonly newest: Size = 0,
} where next < slots.size

pub fn Ring.new(capacity: Capacity) -> Ring {
  // No entry has the number 0, so these are never read.
  Ring { slots: List.filled(capacity, Entry { number: 0, poll: 0, what: :restart(0) }) }
}

pub fn Ring.add(edit self, poll: Size, what: Happening) {
  @newest += 1
  @slots[@next] = Entry { number: @newest, poll, what }
  @next = if @next + 1 < @slots.size { @next + 1 } else { 0 }
}

pub fn Ring.after(self, seen: Int) -> Excerpt {
  require seen >= 0

  unseen = max(@newest - seen, 0)
  kept = min(unseen, @slots.size)
  entries = List.filled_by(kept, at => @slots[@slot_back(kept - at)])
  Excerpt { entries, dropped: unseen - kept }
}

// The slot that's some steps before the next one.
fn Ring.slot_back(self, steps: Size) -> Int {
  if steps <= @next { @next - steps } else { @next - steps + @slots.size }
}
