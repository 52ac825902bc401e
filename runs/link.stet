// The link that carries a head's answers, and may lose them.

import ../core/head { Allowance, Condition, Fault, Head, QuietSpell, Reading }

// What the link to a head has done. `run` is the number of answers lost since the last one came.
pub data Link { answers: Size = 0, run: Size = 0, longest_run: Size = 0 }

pub fn Link.carry(edit self, reading: Reading, is_lost: Bool) -> Reading? {
  if is_lost {
    @run += 1
  } else {
    @run = 0
    @answers += 1
  }

  @longest_run = max(@longest_run, @run)
  if is_lost { none } else { reading }
}

// A head that isn't faulty has never lost too many, and knows how many it has just lost.
pub spec fn Link.agrees_with(self, unit: Head, allowance: Int) -> Bool {
  unit.condition() is :faulty(_) or unit.lost == @run and @run <= @longest_run <= allowance
}

pub spec fn Link.excuses(self, fault: Fault, allowance: Int) -> Bool {
  fault is :no_answer and @longest_run > allowance
}

// The most answers that its losses can have added to a test, by a second round.
pub spec fn Link.delay(self) -> Int {
  if @longest_run > 0 { 20 } else { 0 }
}

// A new head waits for its first answer.
pub spec fn Link.accounts_for_start_of(self, unit: Head) -> Bool {
  unit.condition() is :faulty(_) or if @answers == 0 { unit.is_new() } else { unit.is_calibrated() }
}

// Has a head lose some answers in a row, at any point in its life.
pub fn fall_silent(
  start: Head,
  polls: Size,
  quiet_spell: QuietSpell,
  allowance: Allowance,
) -> Condition {
  claim if polls > allowance { result is :faulty(_) }

  // No section is clear on the word of a head that can't see a wheel arrive.
  claim if polls > 0 { result is not :ready }

  var unit = start
  for done in 0..polls {
    invariant unit.condition() is :faulty(_) or done == 0 or done <= unit.lost <= allowance

    _ = unit.step(none, quiet_spell, allowance)
  }

  unit.condition()
}
