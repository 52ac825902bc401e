// Compares the driver with a plain version, which keeps every count in a log and looks at all of a
// section's heads whenever it's asked.

import axles { Allowance, Channel, Driver, Heads, Reading, Status, Wiring }
import ./ideal { Pattern }
import ./plain_record { PlainRecord }

const spell = 3

// This has room for the entries of any one step, but not of a whole run.
const record_size = 32

// Section 0 leads to a junction, section 1, and that to a dead end, section 2.
const layout: List<Wiring> = [
  Wiring { ahead: 0 },
  Wiring { behind: 0, ahead: 1 },
  Wiring { ahead: 1 },
  Wiring { behind: 1, ahead: 2 },
]

type HeadNumber = Int where 0 <= it < 4
type SectionNumber = Int where 0 <= it < 3

// An ideal head. `quarter` counts quarters of a wheel's passage, and is a multiple of 4 between
// wheels.
data PlainHead {
  quarter: Int = 0,
  last_answered: Int = 0,
  last_uncovered: Int = 0,
  is_calibrated: Bool = false,
  is_tested: Bool = false,
  is_faulty: Bool = false,
  quiet: Int = 0,
  has_lost_in_test: Bool = false,
  spoiled: Int = 0,
  lost: Int = 0,
}

data Count { head: Int, inward: Int }

// `log` has the counts since the last reset began, with those of each poll together.
data PlainSection {
  log: List<List<Count>> = [],
  is_disturbed: Bool = true,
  is_resetting: Bool = false,
}

data World {
  driver: Driver,
  allowance: Allowance,
  heads: List<PlainHead> = List.filled(4, PlainHead {}),
  sections: List<PlainSection> = List.filled(3, PlainSection {}),
  record: PlainRecord = PlainRecord.new(4, 3),
}

fn World.new(allowance: Allowance = 0) -> World {
  World { driver: Driver.new(layout, spell, record_size, allowance), allowance }
}

// Ideal heads that keep the readings which they gave, for the plain record.
data Tap { patterns: List<Pattern>, given: List<Reading?> = [] }

Tap is Heads {
  fn sample(edit self, number: Size, pulse: Channel?) -> Reading? {
    reading = @patterns[number].reading(pulse)
    @given.push(reading)
    reading
  }
}

fn inward(head: Int, section: Int) -> Int {
  Int(layout[head].ahead == section) - Int(layout[head].behind == section)
}

fn heads_of(section: Int) -> List<Int> { [0, 1, 2, 3].filter(head => inward(head, section) != 0) }

fn PlainHead.is_ready(self) -> Bool {
  @is_tested and not @is_faulty and @lost == 0 and @quarter.floor_mod(4) == 0
}

fn PlainSection.axles(self) -> Int { @log.sum(counts => counts.sum(count => count.inward)) }

fn inflow(counts: [Count], head: Int) -> Int {
  counts.sum(count => if count.head == head { count.inward } else { 0 })
}

type Verdict = waiting | swept | spoiled

// Looks at each visit in turn, from when the section is entered until it's empty again.
fn PlainSection.verdict(self, heads: [Int]) -> Verdict {
  var visit = List<Count>(), length = 0
  for counts in @log {
    visit.extend(counts)
    flows = heads.map(head => inflow(visit, head))
    has_second_train = heads.any(head => head != visit[0].head and inflow(visit, head) > 0)
    if has_second_train or flows.count(flow => flow < 0) > 1 { return :spoiled }

    length = max(length, inflow(visit, visit[0].head))
    if flows.sum() != 0 { continue }
    if heads.size == 1 or flows.has(-length) { return :swept }
    if flows.any(flow => flow != 0) { return :spoiled }
    visit.clear()
    length = 0
  }

  :waiting
}

fn World.is_balanced(self, section: Int) -> Bool { @sections[section].axles() == 0 }

fn World.are_heads_ready(self, section: Int) -> Bool {
  heads_of(section).all(head => @heads[head].is_ready())
}

fn World.status(self, section: Int) -> Status {
  if @sections[section].is_disturbed { return :disturbed }
  if @is_balanced(section) and @are_heads_ready(section) { :clear } else { :occupied }
}

fn World.disturb_beside(edit self, head: Int) {
  for number, edit section in @sections {
    if inward(head, number) != 0 { (section.is_disturbed, section.is_resetting) = (true, false) }
  }
}

// Takes the direction of the axle that each head has counted in a poll, or 0.
fn World.count(edit self, directions: [Int]) {
  for number, edit section in @sections {
    counts = heads_of(number)
      .map(head => Count { head, inward: directions[head] * inward(head, number) })
      .filter(count => count.inward != 0)
    if counts.is_empty() { continue }
    is_negative = counts.count(count => count.inward < 0) > section.axles()
    section.log.push(counts)
    is_spoiled = section.is_resetting and section.verdict(heads_of(number)) is :spoiled
    if is_negative or is_spoiled { (section.is_disturbed, section.is_resetting) = (true, false) }
  }
}

// Returns the direction of the axle that the head counts, or none if it fails.
fn PlainHead.sample(edit self, is_lost: Bool, allowance: Int) -> Int? {
  if is_lost {
    @lost += 1
    if @quiet >= spell { @has_lost_in_test = true }
    return if @lost > allowance { none } else { 0 }
  }

  polls = 1 + replace(edit @lost, 0)
  is_uncovered = @quarter.floor_mod(4) == 0
  if not @is_calibrated {
    (@is_calibrated, @last_answered, @last_uncovered) = (true, @quarter, @quarter)
    return if is_uncovered { 0 } else { none }
  }

  // Of all the places that the wheel could have reached, just one has to fit the answer.
  var places = List<Int>()
  for place in @last_answered - polls..=@last_answered + polls {
    if (place - @quarter) % 4 == 0 { places.push(place) }
  }

  [only] = places else return none
  (@quarter, @last_answered) = (only, only)
  test = if @has_lost_in_test { "ab-baba-" } else { "ab-" }  // These are its pulses.
  if not is_uncovered {
    if @quiet >= spell and test[@quiet - spell] != '-' { @spoiled += 1 } else { @spoiled = 0 }
    (@is_tested, @quiet, @has_lost_in_test) = (false, 0, false)
    return if @spoiled == 3 { none } else { 0 }
  }

  direction = (@quarter - @last_uncovered) / 4
  @last_uncovered = @quarter
  @quiet += 1
  if @quiet == spell + test.size {
    (@is_tested, @quiet, @spoiled, @has_lost_in_test) = (true, 0, 0, false)
  }

  direction
}

fn World.poll(edit self, head: Int = 0, moved: Int = 0, silent: Int? = none) {
  @poll_all(List.filled_by(layout.size, number => if number == head { moved } else { 0 }), silent)
}

// Moves the wheels at each head by some quarters, and takes a sample in both versions.
fn World.poll_all(edit self, moves: [Int], silent: Int? = none) {
  for number, moved in moves { @heads[number].quarter += moved }
  var tap = Tap { patterns: @heads.map(plain => Pattern.at(plain.quarter)) }
  if silent is some(number) { tap.patterns[number] = :lost }
  with Heads = edit tap { @driver.poll() }
  @record.after_poll(@driver, tap.given)

  var directions = List.filled(layout.size, 0)
  for number in 0..layout.size {
    if @heads[number].is_faulty { continue }
    if @heads[number].sample(silent == number, @allowance) is some(counted) {
      directions[number] = counted
    } else {
      @heads[number].is_faulty = true
      @disturb_beside(number)
    }
  }

  @count(directions)
  @compare()
}

fn World.compare(self) {
  for number, section in @sections {
    expect @driver.status(number) == @status(number)
    expect @driver.axles(number) == section.axles()
    expect (@driver.mode(number) is :disturbed(_))
      == (section.is_disturbed and not section.is_resetting)
    expect (@driver.mode(number) is :swept)
      == (section.is_resetting and section.verdict(heads_of(number)) is :swept)
  }

  for number, head in @heads {
    expect (@driver.condition(number) is :ready) == head.is_ready()
    expect (@driver.condition(number) is :faulty(_)) == head.is_faulty
  }
}

fn World.begin_reset(edit self, section: Int) {
  outcome: Text = {
    @driver.begin_reset(section)
    "done"
  } catch refusal {
    "refused {refusal.name}"
  }

  @record.after_call(@driver, "begin {section} {outcome}")
  is_accepted = outcome == "done"
  expect is_accepted == @are_heads_ready(section)
  if is_accepted { @sections[section] = PlainSection { is_resetting: true } }
}

fn World.finish_reset(edit self, number: Int) {
  outcome: Text = {
    @driver.finish_reset(number)
    "done"
  } catch refusal {
    "refused {refusal.name}"
  }

  @record.after_call(@driver, "finish {number} {outcome}")
  is_accepted = outcome == "done"
  section = @sections[number]
  is_swept = section.verdict(heads_of(number)) is :swept
  expect is_accepted
    == (section.is_resetting and is_swept and @is_balanced(number) and @are_heads_ready(number))
  if is_accepted {
    @sections[number] = PlainSection { ..section, is_disturbed: false, is_resetting: false }
  }
}

type Move = Int where -1 <= it <= 1

type Step =
  | pass(HeadNumber, is_forward: Bool)
  | pass_together(moves: [Move; 4])
  | nudge(HeadNumber, is_forward: Bool)
  | jump(HeadNumber)
  | silence(HeadNumber)
  | move_unseen(HeadNumber, first: Move, second: Move?)
  | restart(HeadNumber)
  | tick
  | settle
  | begin_reset(SectionNumber)
  | finish_reset(SectionNumber)

fn World.run(edit self, steps: [Step]) {
  for step in steps {
    match step {
      :pass(head, is_forward) => for _ in 0..4 {
        @poll(head, if is_forward { 1 } else { -1 })
      }
      :pass_together(moves) => for _ in 0..4 { @poll_all(moves.map(move => Int(move))) }
      :nudge(head, is_forward) => @poll(head, if is_forward { 1 } else { -1 })
      :jump(head) => @poll(head, 2)
      :silence(head) => @poll(silent: head)
      :move_unseen(head, first, second) => {
        @poll(head, first, silent: head)
        if second is some(moved) { @poll(head, moved, silent: head) }
      }
      :restart(head) => {
        @driver.restart_head(head)
        @record.after_call(@driver, "restart {head} done")
        @heads[head] = PlainHead { quarter: @heads[head].quarter }
        @disturb_beside(head)
      }
      :tick => @poll()
      :settle => for _ in 0..spell + 4 { @poll() }
      :begin_reset(section) => @begin_reset(section)
      :finish_reset(section) => @finish_reset(section)
    }

    @compare()
    @record.compare(@driver, record_size)
  }
}

// Random steps seldom get through a reset, so each run starts with some of these.
const commissioning: List<Step> = [
  :settle,
  :begin_reset(0),
  :begin_reset(1),
  :begin_reset(2),
  :pass(0, true),
  :pass(1, true),
  :pass(3, true),
  :pass(3, false),
  :pass(2, false),
  :settle,
  :finish_reset(0),
  :finish_reset(1),
  :finish_reset(2),
]

type Progress = Int where 0 <= it <= 13

test "the commissioning steps clear every section" {
  var world = World.new()
  world.run(commissioning)
  for section in 0..3 { expect world.driver.status(section) == :clear }
}

test "the driver agrees with the plain version" (progress: Progress, steps: List<Step>) {
  for allowance in 0..=2 {
    var world = World.new(allowance)
    world.run(commissioning[..progress])
    world.run(steps)
  }
}

test "they agree on every four polls of one head, wherever its wheel goes and whichever are lost" {
  var world = World.new(each(1, 2))
  world.run(commissioning)
  for _ in 0..4 {
    world.poll(0, each(-1..=1), if each(true, false) { 0 } else { none })
  }

  world.run([:settle])
}

test "they agree on every run of five axles through a junction that's being reset" {
  var world = World.new()
  world.run([:settle, :begin_reset(1)])
  for _ in 0..5 {
    world.run([:pass(each(1..=3), each(true, false)), :settle, :finish_reset(1)])
  }
}

// It takes six counts for a train to reach past the far head and then back out.
test "they agree on every run of five axles after two have entered a section that's being reset" {
  var world = World.new()
  world.run([:settle, :begin_reset(0), :pass(0, true), :pass(0, true)])
  for _ in 0..5 {
    world.run([:pass(each(0, 1), each(true, false)), :settle, :finish_reset(0)])
  }
}

test "they agree on whatever a junction's heads count together, twice over, during its sweep" {
  var world = World.new()
  world.run([:settle, :begin_reset(1)])
  for _ in 0..each(1, 2) { world.run([:pass(1, true)]) }
  for _ in 0..2 {
    world.run([:pass_together([0, each(-1..=1), each(-1..=1), each(-1..=1)])])
  }
}
