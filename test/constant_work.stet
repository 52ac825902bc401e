// Checks that a sample, a question, a reset and reading an entry take no longer with a large layout
// and record than with small ones. Each record has room for one entry per head, and is soon full.
//
// It times the same number of heads, as one large layout and as many small ones. Work that grew
// with the layout would take up to 500 times as long on the large one, so the limit can be loose.
// Only the best of many short tries counts, which keeps a busy machine from failing it.

import axles { Channel, Driver, Heads, Reading, Wiring }
import ../tests/ideal { Pattern }

const small = 4
const large = 2000
const tries = 20
const allowed_ratio = 5

// The shortest stages only take a few of the clock's ticks.
const clock_slack = 20us

type Shape = lines | junction

// A layout's life, in order. Each stage is timed by itself, so that a rare path can't hide.
type Stage =
  | starting
  | beginning_resets
  | sweeping
  | testing
  | finishing_resets
  | losing_answers
  | asking
  | counting
  | rocking
  | backing_out
  | failing
  | faulty
  | restarting
  | reading

const forward: List<Pattern> = [:on_a, :on_both, :on_b, :bare]
const backward: List<Pattern> = [:on_b, :on_both, :on_a, :bare]

// Every `stride`th head from `first` shows the pattern, and the others have no wheel.
data Wheels { pattern: Pattern, first: Size = 0, stride: Size = 1 }

Wheels is Heads {
  fn sample(self, number: Size, pulse: Channel?) -> Reading? {
    pattern = if number % @stride == @first { @pattern } else { :bare }
    pattern.reading(pulse)
  }
}

// In both shapes, an axle that goes over each group of `small` heads in turn leaves the sections
// empty. Each group is a line of its own, so that sweeping them takes as few polls on any layout.
fn wiring(shape: Shape, number: Size) -> Wiring {
  match shape {
    :lines => {
      (place, section) = (number % small, number - number / small)
      Wiring {
        behind: if place > 0 { section - 1 } else { none },
        ahead: if place < small - 1 { section } else { none },
      }
    }
    :junction => if number % 2 == 0 { Wiring { ahead: 0 } } else { Wiring { behind: 0 } }
  }
}

// Takes every head through some patterns together.
fn show_all(edit driver: Driver, patterns: [Pattern]) {
  for pattern in patterns {
    with Heads = Wheels { pattern } { driver.poll() }
  }
}

// Rolls an axle over some heads in turn, and over those at each `stride` beyond them.
fn roll(edit driver: Driver, firsts: [Size], patterns: [Pattern], stride: Size = small) {
  for first in firsts {
    for pattern in patterns {
      with Heads = Wheels { pattern, first, stride } { driver.poll() }
    }
  }
}

// Every stage does the same for each head, whatever the number of sections.
fn run(edit driver: Driver, stage: Stage) {
  heads = driver.head_count()
  sections = driver.section_count()
  match stage {
    :starting | :testing => show_all(edit driver, [Pattern.bare; 6])
    :beginning_resets => for at in 0..heads { driver.begin_reset(at % sections) }
    // A junction is swept by just one train.
    :sweeping if sections == 1 => roll(edit driver, [0, 1, 2, 3], forward, stride: heads)
    :sweeping | :counting => roll(edit driver, [0, 1, 2, 3], forward)
    :finishing_resets => for at in 0..heads {
      driver.finish_reset(at % sections) catch :not_begun {}
    }
    :losing_answers => show_all(edit driver, [:lost, :lost, :bare])
    :asking => for at in 0..heads {
      if driver.status(at % sections) is not :clear { panic("the reset has cleared each section") }
    }
    :rocking => show_all(edit driver, [:on_a, :on_both, :on_a, :bare])
    :backing_out => roll(edit driver, [3, 2, 1, 0], backward)
    :failing | :faulty => show_all(edit driver, [:lost, :lost, :lost])
    :restarting => for at in 0..heads { driver.restart_head(at) }
    :reading => {
      newest = driver.entries_after(0).dropped + heads
      for at in 0..heads {
        excerpt = driver.entries_after(newest - at % 2)
        if excerpt.entries.size != at % 2 {
          panic("the record is full, and keeps its newest entry")
        }
      }
    }
  }
}

// Takes `large` heads through each stage, in layouts of one size, and keeps each stage's best time.
fn time(edit best: Map<Stage, Duration>, shape: Shape, head_count: Size) {
  layout = List.filled_by(head_count, number => wiring(shape, number))
  var drivers = List.filled(
    large / head_count,
    Driver.new(layout, quiet_spell: 2, record_size: head_count, allowance: 2),
  )
  for stage in Stage.all {
    start = Clock.monotonic()
    for edit driver in drivers { run(edit driver, stage) }
    taken = Clock.monotonic() - start
    best[stage] = min(taken, best.get(stage) else taken)
  }
}

fn main() -> u8 {
  var has_grown = false
  for shape in Shape.all {
    var on_small = Map<Stage, Duration>(), on_large = Map<Stage, Duration>()
    for _ in 0..tries {
      time(edit on_small, shape, small)
      time(edit on_large, shape, large)
    }

    for stage in Stage.all {
      Console.print("{shape.name}, {stage.name}: {on_small[stage]} small, {on_large[stage]} large")
      if on_large[stage] > on_small[stage] * allowed_ratio + clock_slack {
        Log.line("{stage.name} takes longer on a large layout, shaped as {shape.name}")
        has_grown = true
      }
    }
  }

  u8(has_grown)
}
