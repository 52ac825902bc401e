// Decodes patterns such as "a ab b -", and returns everything that happened.
fn outcomes(patterns: Str) -> List<Outcome> {
  var passage = Passage.idle, seen = List<Outcome>()
  for pattern in patterns.words() {
    (next, outcome) = advance(passage, pattern.has('a'), pattern.has('b'))
    passage = next
    if outcome is not :nothing { seen.push(outcome) }
  }

  seen
}

test "a wheel that passes is counted in its direction" {
  expect outcomes("- a a ab ab b b - -") == [:forward]
  expect outcomes("b ab a -") == [:backward]
  expect outcomes("a ab b - a ab b - b ab a -") == [:forward, :forward, :backward]
}

test "a wheel that rolls partway on and back counts nothing" {
  patterns = each("a -", "a ab a -", "a ab b ab a -", "b -", "b ab b -", "b ab a ab b -")
  expect outcomes(patterns) == [:turned_back]
}

test "a wheel that rocks on its way over counts once" {
  expect outcomes("a ab a ab b ab a ab b ab b -") == [:forward]
  expect outcomes("b ab a ab b ab a -") == [:backward]
}

test "both sensors changing at once is never guessed at" {
  expect outcomes(each("ab", "a b", "b a", "a ab -", "b ab -", "a ab b a", "b ab a b"))
    == [:skipped]
}
