// What the runs assume of sensors and wheels. These figures are their own, and not the driver's.

import ../core/head { Channel, Reading }

// A working sensor, with room for far more noise and far weaker wheels than the rig has.
pub type Rest = Int where 600 <= it <= 1400
pub type Noise = Int where -100 <= it <= 100
pub type WheelHeight = Int where 600 <= it <= 1900

// What a pulse adds to a sensor of any gain, from dead to full.
pub type PulseHeight = Int where 0 <= it <= 600

// A drifting sensor's resting level, and how far that moves in a sample, in 1,024ths of a count.
pub type FineRest = Int where 500 * 1024 <= it <= 1500 * 1024
pub type Drift = Int where -1 <= it <= 1

// How far a wheel goes in one poll, in quarters of its passage over a head.
pub table Move | quarters: Int {
  back         | -1
  stay         | 0
  on           | 1
}

// What a sensor reads, from its resting level with noise, and what any wheel and pulse add to that.
pub fn level(resting: Int, is_pulsed: Bool, wheel: Int = 0, pulse: Int = 600) -> u16 {
  u16(resting + wheel + pulse * Int(is_pulsed))
}

pub fn other_than(channel: Channel) -> Channel {
  if channel is :a { :b } else { :a }
}

// A reading in which one channel has the level `own`.
pub fn reading_with(channel: Channel, own: u16, other: u16) -> Reading {
  if channel is :a { Reading { a: own, b: other } } else { Reading { a: other, b: own } }
}

// The other sensor has no level if the answer is lost.
pub fn answer_with(channel: Channel, own: u16, other: u16?) -> Reading? {
  reading_with(channel, own, try other)
}
