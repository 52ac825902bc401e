// Decodes a wheel's passage from the order in which it covers a head's two sensors.
//
// The sensors overlap, so a wheel that goes forward covers a, then both, then b, and then neither.

// Where the wheel is. Only a wheel that leaves by the side it didn't come from is counted, so each
// state remembers that side.
pub type Passage =
  | idle
  | forward_on_a
  | forward_on_both
  | forward_on_b
  | backward_on_b
  | backward_on_both
  | backward_on_a

// `skipped` means that both sensors changed at once, which leaves the direction unknown.
pub type Outcome = nothing | forward | backward | turned_back | skipped

pub table advance(from: Passage, a: Bool, b: Bool) -> (Passage, Outcome) {
  :idle             | false | false => (:idle, :nothing)
  :idle             | true  | false => (:forward_on_a, :nothing)
  :idle             | false | true  => (:backward_on_b, :nothing)
  :forward_on_a     | false | false => (:idle, :turned_back)
  :forward_on_a     | true  | false => (:forward_on_a, :nothing)
  :forward_on_a     | true  | true  => (:forward_on_both, :nothing)
  :forward_on_both  | true  | false => (:forward_on_a, :nothing)
  :forward_on_both  | true  | true  => (:forward_on_both, :nothing)
  :forward_on_both  | false | true  => (:forward_on_b, :nothing)
  :forward_on_b     | true  | true  => (:forward_on_both, :nothing)
  :forward_on_b     | false | true  => (:forward_on_b, :nothing)
  :forward_on_b     | false | false => (:idle, :forward)
  :backward_on_b    | false | false => (:idle, :turned_back)
  :backward_on_b    | false | true  => (:backward_on_b, :nothing)
  :backward_on_b    | true  | true  => (:backward_on_both, :nothing)
  :backward_on_both | false | true  => (:backward_on_b, :nothing)
  :backward_on_both | true  | true  => (:backward_on_both, :nothing)
  :backward_on_both | true  | false => (:backward_on_a, :nothing)
  :backward_on_a    | true  | true  => (:backward_on_both, :nothing)
  :backward_on_a    | true  | false => (:backward_on_a, :nothing)
  :backward_on_a    | false | false => (:idle, :backward)
  _                 | _     | _     => (:idle, :skipped)
}

// How far the wheel has come, in quarters of a passage. It's negative if the wheel came from b.
pub spec fn Passage.quarters(self) -> Int {
  match self {
    :idle => 0
    :forward_on_a => 1
    :forward_on_both => 2
    :forward_on_b => 3
    :backward_on_b => -1
    :backward_on_both => -2
    :backward_on_a => -3
  }
}
