// Rules that are about a run of samples, and not one call.

import ./core/passage { Passage, advance }

pub type Move = back | stay | on

pub data Walk { position: Int, counted: Int, is_lost: Bool }

// Rolls an endless train to and fro over a head, and decodes what the sensors see. A position is a
// quarter of a wheel's passage: 0 is short of the head, 1 is on a, 2 is on both, 3 is on b, and 4
// is past it, which is also short of the head for the next wheel.
pub fn walk(moves: [Move]) -> Walk {
  claim not result.is_lost

  // Whenever the head is uncovered, the count is the number of wheels that are really past it.
  claim if result.position.floor_mod(4) == 0 { result.position == 4 * result.counted }

  var passage = Passage.idle, position = 0, counted = 0, is_lost = false
  for move in moves {
    invariant not is_lost and position == 4 * counted + quarters(passage)

    position += match move {
      :back => -1
      :stay => 0
      :on => 1
    }

    quarter = position.floor_mod(4)
    (next, outcome) = advance(passage, quarter is 1 | 2, quarter is 2 | 3)
    passage = next
    match outcome {
      :forward => counted += 1
      :backward => counted -= 1
      :skipped => is_lost = true
      :nothing | :turned_back => {}
    }
  }

  Walk { position, counted, is_lost }
}

spec fn quarters(passage: Passage) -> Int {
  match passage {
    :idle => 0
    :forward_on_a => 1
    :forward_on_both => 2
    :forward_on_b => 3
    :backward_on_b => -1
    :backward_on_both => -2
    :backward_on_a => -3
  }
}
