// Times the driver alone, on layouts of several sizes, to show that a sample's cost doesn't grow.

import axles { Channel, Driver, Heads, Reading, Wiring }

const samples = 100_000_000

// Wheels pass all the time if `is_busy`, with 8 polls to each quarter of a passage.
data Pattern { is_busy: Bool, poll: Int }

Pattern is Heads {
  fn sample(self, number: Size, pulse: Channel?) -> Reading? {
    quarter = if @is_busy { (@poll >> 3) & 3 } else { 0 }
    rest = 992 + (((@poll + number) * 7) & 15)
    a = rest + 1600 * Int(quarter is 1 | 2) + 600 * Int(pulse == :a)
    b = rest + 1600 * Int(quarter is 2 | 3) + 600 * Int(pulse == :b)
    Reading { a: u16(a), b: u16(b) }
  }
}

fn time(name: Str, layout: [Wiring], is_busy: Bool) {
  var driver = Driver.new(layout, quiet_spell: 100)
  start = Clock.monotonic()
  for poll in 0..samples / layout.size {
    with Heads = Pattern { is_busy, poll } { driver.poll() }
  }

  nanoseconds = (Clock.monotonic() - start).float_seconds() * 1e9 / F64(samples)
  Console.print(
    "{name}, {layout.size} heads, {driver.totals(0).forward} axles each: {nanoseconds.to_fixed(1)} ns a sample"
  )
}

fn main() {
  for head_count in [10, 1000, 100_000] {
    line = List.filled_by(head_count, number => Wiring { behind: number, ahead: number + 1 })
    junction = List.filled(head_count, Wiring { ahead: 0 })
    time("quiet line", line, false)
    time("busy line", line, true)
    time("busy junction", junction, true)
  }
}
