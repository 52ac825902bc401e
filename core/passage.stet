// Decodes a wheel's passage from the order in which it covers a head's two sensors.
//
// The sensors overlap, so a wheel that goes forward covers a, then both, then b, and then neither.

// Where the wheel is. Only a wheel that leaves by the side it didn't come from is counted, so each
// state remembers that side.
pub type Passage =
  | idle
  | forward_on_a
  | forward_on_both
  | forward_on_b
  | backward_on_b
  | backward_on_both
  | backward_on_a

// `skipped` means that both sensors changed at once, which leaves the direction unknown.
pub type Outcome = nothing | forward | backward | turned_back | skipped

pub table advance(from: Passage, a: Bool, b: Bool) -> (Passage, Outcome) {
  :idle             | false | false => (:idle, :nothing)
  :idle             | true  | false => (:forward_on_a, :nothing)
  :idle             | false | true  => (:backward_on_b, :nothing)
  :forward_on_a     | false | false => (:idle, :turned_back)
  :forward_on_a     | true  | false => (:forward_on_a, :nothing)
  :forward_on_a     | true  | true  => (:forward_on_both, :nothing)
  :forward_on_both  | true  | false => (:forward_on_a, :nothing)
  :forward_on_both  | true  | true  => (:forward_on_both, :nothing)
  :forward_on_both  | false | true  => (:forward_on_b, :nothing)
  :forward_on_b     | true  | true  => (:forward_on_both, :nothing)
  :forward_on_b     | false | true  => (:forward_on_b, :nothing)
  :forward_on_b     | false | false => (:idle, :forward)
  :backward_on_b    | false | false => (:idle, :turned_back)
  :backward_on_b    | false | true  => (:backward_on_b, :nothing)
  :backward_on_b    | true  | true  => (:backward_on_both, :nothing)
  :backward_on_both | false | true  => (:backward_on_b, :nothing)
  :backward_on_both | true  | true  => (:backward_on_both, :nothing)
  :backward_on_both | true  | false => (:backward_on_a, :nothing)
  :backward_on_a    | true  | true  => (:backward_on_both, :nothing)
  :backward_on_a    | true  | false => (:backward_on_a, :nothing)
  :backward_on_a    | false | false => (:idle, :backward)
  _                 | _     | _     => (:idle, :skipped)
}

// A wheel at the inner edge of one sensor is squarely over the other. So a step that begins or ends
// on both is only real if a sensor that stayed covered, `a` or `b`, surely has a wheel over it.
pub fn is_real_step(from: Passage, to: Passage, a: Bool, b: Bool) -> Bool {
  match (place(from), place(to)) {
    (:on_a, :on_both) | (:on_both, :on_a) => a
    (:on_b, :on_both) | (:on_both, :on_b) => b
    (:on_both, :on_both) => a or b
    else => true
  }
}

type Place = off | on_a | on_both | on_b

table place(passage: Passage) -> Place {
  :idle                                 => :off
  :forward_on_a or :backward_on_a       => :on_a
  :forward_on_both or :backward_on_both => :on_both
  :forward_on_b or :backward_on_b       => :on_b
}

// How far the wheel has come, in quarters of a passage. It's negative if the wheel came from b.
pub spec fn Passage.quarters(self) -> Int {
  match self {
    :idle => 0
    :forward_on_a => 1
    :forward_on_both => 2
    :forward_on_b => 3
    :backward_on_b => -1
    :backward_on_both => -2
    :backward_on_a => -3
  }
}
