// Tests a head between trains.
//
// A test begins after each quiet spell, and is made of rounds. A round gives the sensors turns of
// one sample each, and pulses a sensor in each of its turns until it has had enough good pulses.
// All of that waits while answers are being lost.

part of head

// Noise, or a wheel at a sensor's edge, can spoil a pulse, so a round has turns to spare. Its last
// one has no pulse, and only sees the one before it end.
//
// Only a test that has lost an answer has a second round. A wheel that came and went unseen looks
// just like a pulse. But each good pulse takes another wheel, and one that has no wheel is faint,
// so a train would have to keep time with them. The first round's pulse counts toward the three.
pub table Round | last_turn: Size | needed_pulses: Size | odd_turns: Channel | even_turns: Channel {
  first         | 21              | 1                   | :a                 | :b
  second        | 20              | 3                   | :b                 | :a
}

type Turn = Int where 0 <= it <= 21

// A wheel may come and go with one pulse by chance, but hardly with this many in a row.
const spoiled_test_limit = 3

// Takes a sample that had no wheel, between tests.
fn Head.wait_for_test(edit self, quiet_spell: QuietSpell) {
  proved require @is_free_to_test()

  @quiet_samples += 1
  if @quiet_samples >= quiet_spell { @begin_test() }
}

fn Head.begin_test(edit self) {
  proved require @is_free_to_test()

  @a.forget_pulses()
  @b.forget_pulses()
  (@round, @turn) = (:first, 1)
  @pulse = @next_pulse()
}

// Takes a sample that had no wheel, in a test.
fn Head.end_turn(edit self, lost: Lost) fails Fault {
  proved require @is_free_to_test() and @is_testing()

  if lost > 0 { @has_gap = true }
  if @first_to_need_pulse() is some(channel) {
    if @turn >= @round.last_turn { fail :sensor(channel, :no_response) }
    @turn += 1
  } else {
    @pass_round()
  }

  @pulse = @next_pulse()
}

fn Head.pass_round(edit self) {
  proved require @is_free_to_test()

  @a.restore_floor()
  @b.restore_floor()
  if @round is :first and @has_gap { (@round, @turn) = (:second, 1) } else { @pass_test() }
}

fn Head.pass_test(edit self) {
  proved require @is_free_to_test()

  (@health, @spoiled_tests) = (:sound, 0)
  @begin_quiet_spell()
}

// Takes a sample that had a wheel. Crosstalk ends with its pulse, so a wheel that's there with no
// pulse is a real one. Nor is it crosstalk if noise has covered a sensor that had drifted to its
// threshold.
fn Head.abandon_test(edit self, pulsed: Channel?) fails Fault {
  proved require @pulse is none

  @health = :untested
  @begin_quiet_spell()
  if pulsed is none {
    @spoiled_tests = 0
  } else if not (@a.may_be_bare() and @b.may_be_bare()) {
    @spoiled_tests += 1
  }

  if @spoiled_tests >= spoiled_test_limit { fail :crosstalk }
}

fn Head.begin_quiet_spell(edit self) {
  proved require @pulse is none

  (@quiet_samples, @round, @turn, @has_gap) = (0, :first, 0, false)
}

fn Head.next_pulse(self) -> Channel? {
  if @turn == 0 or @turn == @round.last_turn { return none }

  channel = if @turn % 2 == 1 { @round.odd_turns } else { @round.even_turns }
  if @needs_pulse(channel) { channel } else { none }
}

fn Head.first_to_need_pulse(self) -> Channel? {
  if @needs_pulse(:a) { :a } else if @needs_pulse(:b) { :b } else { none }
}

fn Head.needs_pulse(self, channel: Channel) -> Bool {
  good_pulses = if channel is :a { @a.good_pulses } else { @b.good_pulses }
  good_pulses < @round.needed_pulses
}

// The spec functions below spell out README.md's figures, so that a change to Round's table breaks
// the claims.
pub spec fn most_turns(round: Round) -> Int {
  if round is :first { 21 } else { 20 }
}

pub spec fn pulses_to_pass(round: Round) -> Int {
  if round is :first { 1 } else { 3 }
}

pub spec fn goes_first(channel: Channel, round: Round) -> Bool {
  (channel is :a) == (round is :first)
}

pub spec fn Head.is_testing(self) -> Bool { @turn > 0 }

// The most answers with no wheel that it can take to finish the next round of a test.
pub spec fn Head.samples_to_round_end(self, quiet_spell: Int) -> Int {
  if @is_testing() { return most_turns(@round) - @turn + 1 }
  @samples_to_test(quiet_spell) + most_turns(:first)
}

pub spec fn Head.samples_to_test(self, quiet_spell: Int) -> Int {
  max(quiet_spell - @quiet_samples, 1)
}

// The next sample is the first of a round.
pub spec fn Head.is_beginning(self, round: Round) -> Bool { @round == round and @turn == 1 }

spec fn Head.is_beginning_quiet_spell(self) -> Bool { @turn == 0 and @quiet_samples == 0 }

pub spec fn Head.is_in_last_turn(self) -> Bool { @turn == most_turns(@round) }

pub spec fn Head.is_turn_of(self, channel: Channel) -> Bool {
  0 < @turn < most_turns(@round) and (@turn % 2 == 1) == goes_first(channel, @round)
}

// A sensor has passed the round that's under way.
pub spec fn Head.has_passed(self, channel: Channel) -> Bool {
  @sensor(channel).good_pulses >= pulses_to_pass(@round)
}

pub spec fn Head.is_due_to_pulse(self, channel: Channel) -> Bool {
  @is_turn_of(channel) and not @has_passed(channel)
}

// Whether both sensors have passed their round, once they've taken a reading.
spec fn Head.is_passed_by(self, reading: Reading?) -> Bool {
  levels = reading else return false
  @a.good_pulses_after(levels.a, @pulse == :a) >= pulses_to_pass(@round)
    and @b.good_pulses_after(levels.b, @pulse == :b) >= pulses_to_pass(@round)
}

// It's calibrated, has no wheel, and has yet to choose its next pulse.
spec fn Head.is_free_to_test(self) -> Bool {
  @is_calibrated() and @passage is :idle and @pulse is none
}
