// Steps that several test files take with a driver whose heads are ideal.

import axles { Driver, Heads, Wiring }
import ./ideal { IdealHeads, Pattern, patterns }

// Head 0 leads into the section, and head 1 leads out of it.
pub const one_section: List<Wiring> = [Wiring { ahead: 0 }, Wiring { behind: 0 }]

// Polls with a word for each head, such as "ab x" for two.
pub fn hold(edit driver: Driver, words: Str, polls: Size = 1) {
  require words.words().count() == driver.head_count()

  shown = patterns(words)
  with Heads = IdealHeads { patterns: shown } {
    for _ in 0..polls { driver.poll() }
  }
}

// Polls with no wheel on any head.
pub fn wait(edit driver: Driver, polls: Size) {
  hold(edit driver, "- ".repeat(driver.head_count()), polls)
}

// Takes one head through some words, a poll for each, while the others have no wheel.
pub fn feed(edit driver: Driver, number: Size, words: Str) {
  var shown = List.filled(driver.head_count(), Pattern.bare)
  for pattern in patterns(words) {
    shown[number] = pattern
    with Heads = IdealHeads { patterns: shown } { driver.poll() }
  }
}

pub fn lines_after(driver: Driver, seen: Int) -> List<Text> {
  driver.entries_after(seen).entries.map(entry => "{entry}")
}

// Resets a new driver for `one_section`, whose quiet spell is 10.
pub fn cleared(take driver: Driver) -> Driver {
  wait(edit driver, 14)
  driver.begin_reset(0)
  for number in 0..2 { feed(edit driver, number, "a ab b -") }
  wait(edit driver, 12)
  driver.finish_reset(0)
  expect lines_after(driver, 15) == ["16 poll 34 section 0 clear 0 counting"]
  driver
}
