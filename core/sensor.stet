// Decides whether a wheel covers one magnetic sensor, with thresholds that follow its drift.
//
// Levels are counts of a 12-bit converter. The sensor rests near 1000, a wheel adds about 1600, and
// the test coil adds about 600.

const full_scale = 4095
const lowest_rest = 500
const highest_rest = 1500
const pulse_height = 600
const most_wheel = 1900
const most_noise = 100

// The most that noise can add to the difference between two levels.
const noise_span = 2 * most_noise

// These are measured from the baseline. The gap between the first two keeps noise from making a
// wheel at the sensor's edge come and go.
const cover_threshold = 400
const release_threshold = 250
const loss_threshold = -400

// A level this far above the baseline is the edge of a wheel and not drift, which is gradual. If
// the baseline followed it, a wheel that was parked there would leave the sensor half blind.
const drift_threshold = 150

// A wheel adds more than the whole range of resting levels, even at 70% gain. So thresholds that
// are measured from no further than this above the floor never release one.
const most_above_floor = highest_rest - lowest_rest + 1 - release_threshold

// A wheel adds more than this to any sensor that can pass a test, even by the luck of its noise.
const least_wheel = 500

// A sensor whose pulses add this much sees a wheel however high its baseline is.
const strong_pulse = 530

// Unless a wheel is at its edge, a pulse adds this much to any sensor that always reaches the
// threshold, whatever the noise.
const faint_pulse = cover_threshold - most_noise

// The baseline moves by one of these fractions of a count for each poll.
const fractions = 1024

// The answers that were lost in a row. With more than two, a whole wheel could pass unseen.
pub type Lost = Int where 0 <= it <= 2

type Owed = Int where 0 <= it <= 3

// A level that was read, less any wheel or pulse.
type Level = Int where -most_wheel <= it <= 65_535

type Baseline = Int where lowest_rest * fractions <= it <= highest_rest * fractions
type Floor = Int where lowest_rest * fractions <= it <= 65_535 * fractions
type Ceiling = Int where 0 <= it <= highest_rest * fractions

pub type Problem =
  | saturated          // The level is at the converter's limit, as in a short circuit.
  | signal_lost        // The level fell far below the baseline, as with a broken wire.
  | rest_out_of_range  // The sensor has drifted too far, or was started with a wheel over it.
  | no_response        // The test pulses were too weak.

pub type Sensor {
  pub readonly baseline: Baseline,

  // The highest that the sensor can now be resting at, in the baseline's units. Drift goes on while
  // the baseline holds still under a wheel, so this rises as fast as drift may.
  pub readonly ceiling: Ceiling = highest_rest * fractions,

  // The lowest level that it could now give with no wheel, in the same units. This falls as fast as
  // drift may while a wheel could be on it.
  pub readonly floor: Floor = lowest_rest * fractions,
  pub readonly last_level: u16 = 1000,
  pub readonly was_pulsed: Bool = false,
  pub readonly is_covered: Bool = false,

  // Whether the last level was a pulse that rose far enough. It's good if it also falls as far.
  pub readonly has_risen: Bool = false,

  // The good pulses of its head's latest test, since any faint one.
  pub readonly good_pulses: Size = 0,

  // If the last level had a pulse, its poll and those lost just before it. The baseline holds still
  // under a pulse, so it takes their steps at the next level.
  pub readonly owed_steps: Owed = 0,
}

// The claims below spell out README.md's figures, so that a change to a constant breaks them.
pub spec fn Sensor.rest(self) -> Int { @baseline / 1024 }

// Whether a level, less any pulse, is a wheel's.
pub spec fn Sensor.is_wheel(self, level: Int) -> Bool {
  level >= min(@rest(), @floor / 1024 + 751) + if @is_covered { 250 } else { 400 }
}

// The baseline moves toward a level by 1/1024 of a count, and as much again for each poll since it
// last could, but never past it. It holds still from the edge of a wheel.
pub spec fn Sensor.baseline_after(self, level: Int, lost: Int) -> Int {
  steps = 1 + lost + @owed_steps
  if @is_wheel(level) { return @baseline }
  if level < @rest() { return max(@baseline - steps, level * 1024 + 1023) }
  if @rest() < level < @rest() + 150 { min(@baseline + steps, level * 1024) } else { @baseline }
}

// How far a pulse has to be above the level before or after it.
spec fn Sensor.least_step(self, level: Int) -> Int {
  max(if level > 1500 { 530 } else { 400 }, 200 + (2 * (level - @floor / 1024)).ceil_div(5))
}

// A pulse is good if it's far enough above the levels before and after it.
spec fn Sensor.ends_good_pulse(self, level: Int) -> Bool {
  @has_risen and @last_level - level >= @least_step(level)
}

pub spec fn Sensor.good_pulses_after(self, level: Int, is_pulsed: Bool) -> Int {
  if not is_pulsed { return @good_pulses + Int(@ends_good_pulse(level)) }
  if level - @last_level < 300 { 0 } else { @good_pulses }
}

// The good pulses, and any that has risen and may yet be good.
pub spec fn Sensor.hopeful_pulses(self) -> Int { @good_pulses + Int(@has_risen) }

// The sensor has judged one level as the rise or the fall of a pulse.
pub spec fn Sensor.has_judged(self, before: Sensor, level: Int, is_pulsed: Bool) -> Bool {
  @has_risen == (is_pulsed and level - before.last_level >= before.least_step(before.last_level))
    and @good_pulses == before.good_pulses_after(level, is_pulsed)
}

// The sensor has accepted one level, and its baseline has taken at most the one move for that.
pub spec fn Sensor.follows(self, before: Sensor, level: Int, is_pulsed: Bool, lost: Int) -> Bool {
  level < 4095
    and @last_level == level
    and @was_pulsed == is_pulsed
    and @ceiling == min(before.ceiling + 1 + lost, min(level + 101, 1500) * 1024)
    and @owed_steps == (if is_pulsed { 1 + lost } else { 0 })
    and if is_pulsed {
      level >= before.rest() + 400 and @baseline == before.baseline
    } else {
      level > before.rest() - 400 and @baseline == before.baseline_after(level, lost)
    }
}

spec fn Sensor.level_less_pulse(self) -> Int { @last_level - 600 * Int(@was_pulsed) }

// It's uncovered, or drift and noise could account for its level.
spec fn Sensor.could_be_bare(self) -> Bool {
  not @is_covered or @level_less_pulse() <= @ceiling / 1024 + 100
}

spec fn Sensor.is_steady_since(self, before: Sensor) -> Bool {
  (@level_less_pulse() - before.level_less_pulse()).abs() <= 201
}

pub spec fn Sensor.could_have_stayed_bare(self, before: Sensor) -> Bool {
  not (@is_covered or before.is_covered)
    or @is_steady_since(before) and @could_be_bare() and before.could_be_bare()
}

// A wheel has come or gone, or drift could be hiding that.
pub spec fn Sensor.could_have_stepped(self, before: Sensor) -> Bool {
  @is_covered != before.is_covered
    or @is_covered and not @is_steady_since(before) and (@could_be_bare() or before.could_be_bare())
}

pub spec fn Sensor.surely_keeps_wheel(self, before: Sensor) -> Bool {
  before.is_covered and @is_covered and @last_level > @ceiling / 1024 + 100
}

// If the last level is high enough to have a wheel in it, the floor has fallen as fast as drift
// may, unless even the largest wheel leaves no room for that.
pub spec fn Sensor.has_lowered_floor_in_doubt(self, before: Sensor, lost: Int) -> Bool {
  @last_level <= before.floor / 1024 + 500
    or @floor <= max(before.floor - 1 - lost, max(@last_level - 1900 - 200, 500) * 1024)
}

// An ideal sensor, which stands in until the real one has been measured.
pub fn Sensor.new() -> Sensor { Sensor { baseline: 1000 * fractions } }

// Starts a sensor from a level that it gave with no wheel over it.
pub fn Sensor.resting_at(level: u16) -> Sensor fails Problem {
  claim succeeds == (500 <= level <= 1500)
  claim if succeeds {
    not result.is_covered and result.baseline == 1024 * Int(level)
  }

  baseline = Baseline.of(Int(level) * fractions) else fail :rest_out_of_range
  Sensor { baseline, ceiling: highest_rest_for(level), floor: floor_for(level), last_level: level }
}

// Takes a level that was read with the test coil off, after `lost` polls with no answer.
pub inline fn Sensor.read(edit self, level: u16, lost: Lost = 0) fails Problem {
  // However far the thresholds have moved, they never hide a wheel.
  claim if succeeds and level >= 1900 { @is_covered }

  // Nor does a sample move the baseline by more than a step a poll, or at all if it has a wheel.
  claim (@baseline - old @baseline).abs()
    <= if @is_covered { 0 } else { 1 + lost + old @owed_steps }

  claim if succeeds {
    @is_covered == (old self).is_wheel(level)
      and @baseline == (old self).baseline_after(level, lost)
  }

  // The floor falls no faster than drift, unless the level or the baseline shows it to have.
  claim @floor >= min(old @floor - 1 - lost, (min(Int(level), (old self).rest()) - 200) * 1024)

  claim succeeds
    == ((old self).rest() - 400 < level < 4095
      and 500 * 1024 <= (old self).baseline_after(level, lost) <= 1500 * 1024)

  signal = @signal(level)
  if signal <= loss_threshold { fail :signal_lost }

  if @has_risen and @is_proved_by(@last_level, level) { @good_pulses += 1 }
  @has_risen = false
  @detect(level)
  @remember(level, lost)
  @move_floor(lost)
  if signal < drift_threshold and not @is_covered { @move_baseline(1 + lost + @owed_steps) }

  (@was_pulsed, @owed_steps) = (false, 0)
}

// Takes a level that was read with the test coil on. The pulse is subtracted, and not blanked out,
// so a wheel that arrives during a test is still seen.
pub fn Sensor.read_pulsed(edit self, level: u16, lost: Lost = 0) fails Problem {
  claim if succeeds and level >= 1900 + 600 { @is_covered }

  // A pulse is neither a wheel nor drift.
  claim if succeeds { @is_covered == (old self).is_wheel(level - 600) }
  claim @baseline == old @baseline and @floor >= old @floor - 1 - lost

  claim succeeds == (@rest() + 400 <= level < 4095)

  signal = @signal(level)
  if signal < cover_threshold { fail :no_response }

  @has_risen = @is_proved_by(level, @last_level)
  if Int(level) - @last_level < faint_pulse { @good_pulses = 0 }
  @detect(Int(level) - pulse_height)
  @remember(level, lost)
  @floor = max(@floor - 1 - lost, lowest_rest * fractions)
  (@was_pulsed, @owed_steps) = (true, 1 + lost)
}

pub fn Sensor.forget_pulses(edit self) { (@has_risen, @good_pulses) = (false, 0) }

// Brings the floor back, once a round of pulses has shown that the head has no wheel on it.
pub fn Sensor.restore_floor(edit self) { @floor = @floor_at_rest() }

// Whether the last level is a wheel's, and is more than drift could account for.
pub fn Sensor.is_surely_covered(self) -> Bool { @is_covered and not @may_rest_at(@last_level) }

// Whether a wheel may have come or gone since the level before. That can happen to a sensor that
// stays covered, if its level has jumped, and drift could account for the lower one.
pub fn Sensor.may_have_changed(self, before: Sensor) -> Bool {
  if not (@is_covered and before.is_covered) { return @is_covered != before.is_covered }

  @has_jumped_from(before) and (before.may_be_bare() or @may_be_bare())
}

// Whether it may have been free of wheels, both now and at the level before. If it has drifted to
// one of its thresholds, noise alone can cover or release it.
pub fn Sensor.may_have_stayed_bare(self, before: Sensor) -> Bool {
  if not (@is_covered or before.is_covered) { return true }

  not @has_jumped_from(before) and before.may_be_bare() and @may_be_bare()
}

// Whether it's uncovered, or drift could account for its last level, less any pulse.
pub fn Sensor.may_be_bare(self) -> Bool { not @is_covered or @may_rest_at(@unpulsed_level()) }

// Whether the step is more than noise and a count of drift.
fn Sensor.has_jumped_from(self, before: Sensor) -> Bool {
  (@unpulsed_level() - before.unpulsed_level()).abs() > noise_span + 1
}

fn Sensor.may_rest_at(self, level: Level) -> Bool { level <= @ceiling / fractions + most_noise }

fn Sensor.unpulsed_level(self) -> Level { Int(@last_level) - pulse_height * Int(@was_pulsed) }

// Whether the step at one end of a pulse shows the sensor to work. A wheel that it doesn't see may
// be lifting it toward the threshold, so the pulse has to add that much by itself. A wheel that
// moves can make one of the two steps, but would have to turn round to make both.
fn Sensor.is_proved_by(self, pulsed: u16, unpulsed: u16) -> Bool {
  step = Int(pulsed) - unpulsed

  // A level above the range of rest has a wheel in it, which the baseline may have followed.
  least_step = if unpulsed > highest_rest { strong_pulse } else { cover_threshold }

  // A wheel adds over 5/2 of what a pulse does, and there mustn't be room for that above the floor.
  room = Int(unpulsed) - @floor / fractions
  step >= least_step and 5 * (step - noise_span) >= 2 * room
}

fn Sensor.remember(edit self, level: u16, lost: Lost) {
  @last_level = level
  @ceiling = min(@ceiling + 1 + lost, highest_rest_for(level))
}

// Moves toward the last level by a fraction for each step, but never past it.
fn Sensor.move_baseline(edit self, steps: Size) fails Problem {
  for _ in 0..steps {
    step = (Int(@last_level) - @baseline / fractions).sign()
    @baseline = Baseline.of(@baseline + step) else fail :rest_out_of_range
  }
}

// Follows the last level, which had no pulse. If that may have a wheel in it, it only shows that
// the sensor rests no more than a wheel's height lower.
fn Sensor.move_floor(edit self, lost: Lost) {
  @floor = if @last_level > @floor / fractions + least_wheel {
    max(@floor - 1 - lost, floor_for(Int(@last_level) - most_wheel))
  } else {
    min(@floor + 1 + lost, @floor_at_rest())
  }
}

// The floor if no wheel is on the sensor, though one may be at its edge.
fn Sensor.floor_at_rest(self) -> Floor { floor_for(min(Int(@last_level), @baseline / fractions)) }

// The lowest that noise can take a sensor which has rested at a level.
fn floor_for(level: Level) -> Floor { max(level - noise_span, lowest_rest) * fractions }

// A wheel or a pulse only adds to a level, so only noise can put one below the resting level.
fn highest_rest_for(level: u16) -> Ceiling {
  min(Int(level) + most_noise + 1, highest_rest) * fractions
}

fn Sensor.signal(self, level: u16) -> Int fails Problem {
  if level >= full_scale { fail :saturated }
  Int(level) - @baseline / fractions
}

fn Sensor.detect(edit self, level: Level) {
  signal = level - min(@baseline / fractions, @floor / fractions + most_above_floor)
  @is_covered = signal >= if @is_covered { release_threshold } else { cover_threshold }
}
