// Decides whether a wheel covers one magnetic sensor, with thresholds that follow its drift.
//
// Levels are counts of a 12-bit converter. The sensor rests near 1000, a wheel adds about 1600, and
// the test coil adds about 600.

const full_scale = 4095
const lowest_rest = 500
const highest_rest = 1500
const pulse_height = 600
const most_noise = 100

// These are measured from the baseline. The gap between the first two keeps noise from making a
// wheel at the sensor's edge come and go.
const cover_threshold = 400
const release_threshold = 250
const loss_threshold = -400

// A level this far above the baseline is the edge of a wheel and not drift, which is gradual. If
// the baseline followed it, a wheel that was parked there would leave the sensor half blind.
const drift_threshold = 150

// The baseline moves by one of these fractions of a count in each sample.
const fractions = 1024

type Baseline = Int where lowest_rest * fractions <= it <= highest_rest * fractions
type Ceiling = Int where 0 <= it <= highest_rest * fractions

pub type Problem =
  | saturated          // The level is at the converter's limit, as in a short circuit.
  | signal_lost        // The level fell far below the baseline, as with a broken wire.
  | rest_out_of_range  // The sensor has drifted too far, or was started with a wheel over it.
  | no_response        // The test pulses were too weak.

// How far a sensor has got in its head's latest test. It has `risen` between a pulse that raised
// its level and the next sample, which has to show the pulse's end.
pub type Trial = due | risen | passed

pub type Sensor {
  baseline: Baseline,

  // The highest that the sensor can now be resting at, in the baseline's units. Drift goes on while
  // the baseline holds still under a wheel, so this rises as fast as drift may.
  pub readonly ceiling: Ceiling = highest_rest * fractions,
  pub readonly last_level: u16 = 1000,
  pub readonly is_covered: Bool = false,
  pub readonly trial: Trial = :due,
}

// The claims below spell out README.md's figures, so that a change to a constant breaks them.
pub spec fn Sensor.rest(self) -> Int { @baseline / 1024 }

// Whether a level, less any pulse, is a wheel's.
pub spec fn Sensor.is_wheel(self, level: Int) -> Bool {
  level >= @rest() + if @is_covered { 250 } else { 400 }
}

// The baseline moves toward a level by 1/1024 of a count, and holds still at the edge of a wheel.
pub spec fn Sensor.baseline_after(self, level: Int) -> Int {
  if level < @rest() { return @baseline - 1 }
  if @rest() < level < @rest() + 150 { @baseline + 1 } else { @baseline }
}

// A sensor passes by a pulse that's 400 above the levels before and after it.
pub spec fn Sensor.trial_after(self, level: Int, is_pulsed: Bool) -> Trial {
  if is_pulsed {
    return if level >= @last_level + 400 { :risen } else { :due }
  }

  if @trial is not :risen { return @trial }
  if @last_level >= level + 400 { :passed } else { :due }
}

// The sensor has accepted one level, and its baseline has taken at most the one step for that.
pub spec fn Sensor.follows(self, before: Sensor, level: Int, is_pulsed: Bool) -> Bool {
  level < 4095
    and @last_level == level
    and if is_pulsed {
      level >= before.rest() + 400 and @baseline == before.baseline
    } else {
      level > before.rest() - 400 and @baseline == before.baseline_after(level)
    }
}

// An ideal sensor, which stands in until the real one has been measured.
pub fn Sensor.new() -> Sensor { Sensor { baseline: 1000 * fractions } }

// Starts a sensor from a level that it gave with no wheel over it.
pub fn Sensor.resting_at(level: u16) -> Sensor fails Problem {
  claim succeeds == (500 <= level <= 1500)
  claim if succeeds {
    not result.is_covered and result.baseline == 1024 * Int(level)
  }

  baseline = Baseline.of(Int(level) * fractions) else fail :rest_out_of_range
  Sensor { baseline, ceiling: highest_rest_for(level), last_level: level }
}

// Takes a level that was read with the test coil off.
pub fn Sensor.read(edit self, level: u16) fails Problem {
  // However far the thresholds have moved, they never hide a wheel.
  claim if succeeds and level >= 1900 { @is_covered }

  // Nor does a sample move them by more than a step, or at all if it has a wheel.
  claim (@baseline - old @baseline).abs() <= if @is_covered { 0 } else { 1 }

  claim if succeeds {
    @is_covered == (old self).is_wheel(level) and @baseline == (old self).baseline_after(level)
  }

  claim succeeds
    == ((old self).rest() - 400 < level < 4095
      and 500 * 1024 <= (old self).baseline_after(level) <= 1500 * 1024)

  signal = @signal(level)
  if signal <= loss_threshold { fail :signal_lost }

  if @trial is :risen {
    @trial = if is_proved_by(@last_level, level) { :passed } else { :due }
  }

  @detect(signal)
  @remember(level)
  if signal < drift_threshold {
    @baseline = Baseline.of(@baseline + signal.sign()) else fail :rest_out_of_range
  }
}

// Takes a level that was read with the test coil on. The pulse is subtracted, and not blanked out,
// so a wheel that arrives during a test is still seen.
pub fn Sensor.read_pulsed(edit self, level: u16) fails Problem {
  claim if succeeds and level >= 1900 + 600 { @is_covered }

  // A pulse is neither a wheel nor drift.
  claim if succeeds { @is_covered == (old self).is_wheel(level - 600) }
  claim @baseline == old @baseline

  claim succeeds == (@rest() + 400 <= level < 4095)

  signal = @signal(level)
  if signal < cover_threshold { fail :no_response }

  @trial = if is_proved_by(level, @last_level) { :risen } else { :due }
  @detect(signal - pulse_height)
  @remember(level)
}

pub fn Sensor.begin_test(edit self) { @trial = :due }

// Whether the last level is a wheel's, and is more than drift could account for.
pub fn Sensor.is_surely_covered(self) -> Bool {
  @is_covered and @last_level > @ceiling / fractions + most_noise
}

// Whether the step at one end of a pulse shows the sensor to work. A wheel that it doesn't see may
// be lifting it toward the threshold, so the pulse has to add that much by itself. A wheel that
// moves can make one of the two steps, but would have to turn round to make both.
fn is_proved_by(pulsed: u16, unpulsed: u16) -> Bool { Int(pulsed) - unpulsed >= cover_threshold }

fn Sensor.remember(edit self, level: u16) {
  @last_level = level
  @ceiling = min(@ceiling + 1, highest_rest_for(level))
}

// A wheel or a pulse only adds to a level, so only noise can put one below the resting level.
fn highest_rest_for(level: u16) -> Ceiling {
  min(Int(level) + most_noise + 1, highest_rest) * fractions
}

fn Sensor.signal(self, level: u16) -> Int fails Problem {
  if level >= full_scale { fail :saturated }
  Int(level) - @baseline / fractions
}

fn Sensor.detect(edit self, signal: Int) {
  @is_covered = signal >= if @is_covered { release_threshold } else { cover_threshold }
}
