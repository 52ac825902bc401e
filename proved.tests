fn samples(moves: [Move]) -> List<Sample> {
  a = Response { noise: 100, wheel: 1900 }
  b = Response { noise: -100, wheel: 600 }
  moves.map(move => Sample { move, a, b })
}

test "a walk counts a wheel that rocks on its way over, and not one that rolls back" {
  expect walk(1400, 600, 1, samples([
    :stay,
    :on,
    :on,
    :back,
    :on,
    :on,
    :on,
    :on,
    :on,
    :back,
    :back,
  ])) == Walk { position: 4, counted: 1, interruptions: 2, condition: :untested }
}

test "a wheel that touches a head in three of its tests is taken for crosstalk" {
  moves: List<Move> = [:stay, :on, :back, :on, :back, :on]
  expect walk(1000, 1000, 1, samples(moves)).condition == :faulty(:crosstalk)
}
