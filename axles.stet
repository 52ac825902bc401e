// A driver for axle counting heads. It samples each head through the port Heads, counts wheels into
// and out of sections of track, and reports each section as clear, occupied or disturbed.
//
// Heads and sections are both numbered from 0.

pub module

must only panic explicitly

import ./core/head { Event, Head }
import ./core/section { Change, Section }
import ./core/sensor

pub type Reading = head.Reading
pub type Channel = head.Channel
pub type QuietSpell = head.QuietSpell
pub type Condition = head.Condition
pub type Fault = head.Fault
pub type SensorProblem = sensor.Problem
pub type Status = section.Status
pub type Mode = section.Mode
pub type Cause = section.Cause
pub type ResetRefusal = section.ResetRefusal

// The hardware, or a simulation of it.
pub port Heads {
  // Reads both sensors of a head, with the test coil of `pulse` on for just this sample. Returns
  // none if the head doesn't answer.
  sample(number: Size, pulse: Channel?) -> Reading?
}

// The sections on the two sides of a head. A wheel that goes forward leaves `behind` and enters
// `ahead`. A side is none if its track isn't watched.
pub data Wiring { behind: Size? = none, ahead: Size? = none }

pub type LayoutError = same_section_on_both_sides(head: Size) | no_head_for(section: Size)

LayoutError is Shown {
  fn text(self) -> Text {
    match self {
      :same_section_on_both_sides(number) => "head {number} has the same section on both sides"
      :no_head_for(number) => "section {number} has no head"
    }
  }
}

// The axles that a head has counted since the driver was made.
pub data Totals { forward: Size = 0, backward: Size = 0 }

type Post { wiring: Wiring, head: Head = Head.new(), totals: Totals = Totals {} }

pub type Driver { posts: List<Post>, sections: List<Section>, quiet_spell: QuietSpell }
  claim every post in @posts { post.wiring.fits(@sections.size) }

fn Wiring.fits(self, section_count: Int) -> Bool {
  if @behind is some(behind) and (behind >= section_count or @ahead == behind) { return false }
  if @ahead is some(ahead) { ahead < section_count } else { true }
}

// Makes a driver with one head for each item of the layout. A junction is a section that three or
// more heads name. The default quiet spell is half a second at 10,000 polls a second.
pub fn Driver.new(layout: [Wiring], quiet_spell: QuietSpell = 5000) -> Driver fails LayoutError {
  var named = Set<Size>()
  for wiring in layout {
    if wiring.behind is some(behind) { named.add(behind) }
    if wiring.ahead is some(ahead) { named.add(ahead) }
  }

  for number in 0..named.size {
    if not named.has(number) { fail :no_head_for(number) }
  }

  var driver = Driver { posts: [], sections: List.filled(named.size, Section.new()), quiet_spell }
  for number, wiring in layout {
    // Such a head would add and subtract each axle at once, and so guard nothing.
    if wiring.behind is not none and wiring.behind == wiring.ahead {
      fail :same_section_on_both_sides(number)
    }

    if not wiring.fits(driver.sections.size) { panic("section numbers have no gaps") }
    driver.attach(wiring)
  }

  driver
}

fn Driver.attach(edit self, wiring: Wiring) {
  proved require wiring.fits(@sections.size)

  if wiring.behind is some(behind) { @sections[behind].add_head() }
  if wiring.ahead is some(ahead) { @sections[ahead].add_head() }
  @posts.push(Post { wiring })
}

// Samples every head once. Call it at a steady rate, since the driver has no other clock.
pub fn Driver.poll(edit self) uses Heads {
  for number, edit post in @posts {
    was_ready = post.head.is_ready()
    event = post.head.step(Heads.sample(number, post.head.pulse), @quiet_spell)
    if event is :nothing and post.head.is_ready() == was_ready { continue }

    if event is :forward { post.totals.forward += 1 }
    if event is :backward { post.totals.backward += 1 }
    post.report(edit @sections, number, changes(event), was_ready)
  }
}

// What an event means for the section behind its head, and for the one ahead.
table changes(event: Event) -> (Change, Change) {
  :nothing  => (:nothing, :nothing)
  :forward  => (:axle_out, :axle_in)
  :backward => (:axle_in, :axle_out)
  :failed   => (:failed, :failed)
}

fn Post.report(
  self,
  edit sections: [Section],
  number: Size,
  sides: (Change, Change),
  was_ready: Bool,
) {
  proved require @wiring.fits(sections.size)

  is_ready = @head.is_ready()
  if @wiring.behind is some(behind) {
    sections[behind].update(number, sides.0, was_ready, is_ready)
  }

  if @wiring.ahead is some(ahead) { sections[ahead].update(number, sides.1, was_ready, is_ready) }
}

// Forgets a head's fault, and calibrates it again at the next poll, so no wheel may be over it
// then. That loses track of its wheels, and so disturbs the sections on both sides.
pub fn Driver.restart_head(edit self, number: Size) {
  require number < @head_count()

  edit post = @posts[number]
  was_ready = post.head.is_ready()
  post.head = Head.new()
  post.report(edit @sections, number, (:restarted, :restarted), was_ready)
}

// Declares that a section is empty, and sets its count to zero. It's then disturbed until a train
// has swept it and `finish_reset` has been called.
pub fn Driver.begin_reset(edit self, number: Size) fails ResetRefusal {
  require number < @section_count()

  @sections[number].begin_reset()
}

// Confirms that the whole of the sweep train has left a section, which makes it clear.
pub fn Driver.finish_reset(edit self, number: Size) fails ResetRefusal {
  require number < @section_count()

  @sections[number].finish_reset()
}

pub fn Driver.section_count(self) -> Size { @sections.size }

pub fn Driver.status(self, number: Size) -> Status {
  require number < @section_count()

  @sections[number].status()
}

// Says why a section is disturbed, or how far its reset has got.
pub fn Driver.mode(self, number: Size) -> Mode {
  require number < @section_count()

  @sections[number].mode
}

// The axles that have entered a section, less those that have left, since its last reset began.
pub fn Driver.axles(self, number: Size) -> Int {
  require number < @section_count()

  @sections[number].axles
}

pub fn Driver.head_count(self) -> Size { @posts.size }

pub fn Driver.condition(self, number: Size) -> Condition {
  require number < @head_count()

  @posts[number].head.condition()
}

pub fn Driver.totals(self, number: Size) -> Totals {
  require number < @head_count()

  @posts[number].totals
}
