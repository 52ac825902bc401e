test "a reader gets what's kept of the later entries, and is told of the rest" {
  capacity = each(1..=4)
  var ring = Ring.new(capacity), all = List<Entry>()
  for number in 1..=each(0..=9) {
    ring.add(10 * number, :restart(number))
    all.push(Entry { number, poll: 10 * number, what: :restart(number) })
  }

  for seen in 0..=10 {
    entries = all.last_items(capacity).filter(entry => entry.number > seen)
    later = all.count(entry => entry.number > seen)
    expect ring.after(seen) == Excerpt { entries, dropped: later - entries.size }
  }

  expect ring.after(Int.max_value()) == Excerpt { entries: [], dropped: 0 }
}
