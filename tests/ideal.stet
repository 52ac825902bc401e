// Ideal heads, with no noise, drift or gradual edges. They have their own figures for the hardware,
// and share none with the driver.

import axles { Channel, Heads, Reading }

// What a head shows in one poll. Tests write these as words, so "a ab b -" is a wheel that passes
// forward, and "a x a" is one that stands through a lost answer.
pub table Pattern | word: Str {
  bare            | "-"
  on_a            | "a"
  on_both         | "ab"
  on_b            | "b"
  lost            | "x"
  saturated_a     | "saturated_a"
  dead_b          | "dead_b"
}

pub data UnknownWord { word: Text }

pub fn patterns(words: Str) -> List<Pattern> {
  words.words().map(word => {
    Pattern.all.first_where(pattern => pattern.word == word) else fail UnknownWord { word }
  })
}

// The pattern of a wheel that has gone forward by some quarters of a passage.
pub fn Pattern.at(quarters: Int) -> Pattern {
  match quarters.floor_mod(4) {
    1 => :on_a
    2 => :on_both
    3 => :on_b
    else => :bare
  }
}

// This is inlined, so that it adds little to what test/constant_work.stet times.
pub inline fn Pattern.reading(self, pulse: Channel?) -> Reading? {
  a = 1000 + 1600 * u16(self is :on_a | :on_both) + 600 * u16(pulse == :a)
  b = 1000 + 1600 * u16(self is :on_b | :on_both) + 600 * u16(pulse == :b)
  match self {
    :bare | :on_a | :on_both | :on_b => Reading { a, b }
    :lost => none
    :saturated_a => Reading { a: 4095, b }
    :dead_b => Reading { a, b: 1000 }
  }
}

// A pattern for each head.
pub data IdealHeads { patterns: [Pattern] }

pub IdealHeads is Heads {
  fn sample(self, number: Size, pulse: Channel?) -> Reading? { @patterns[number].reading(pulse) }
}
