test "each kind of entry is shown as one line" {
  cases: List<(Happening, Text)> = [
    (:axle(3, :backward), "head 3 axle backward"),
    (:condition(3, :covered, none), "head 3 covered"),
    (:condition(3, :faulty(:no_answer), none), "head 3 faulty(no_answer)"),
    (
      :condition(3, :faulty(:sensor(:a, :saturated)), Reading { a: 65_535, b: 0 }),
      "head 3 faulty(sensor(a, saturated)) read 65535 0",
    ),
    (
      :section(2, SectionState {
        status: :disturbed,
        axles: -1,
        mode: :disturbed(:negative_count(3)),
      }),
      "section 2 disturbed -1 disturbed(negative_count(3))",
    ),
    (:restart(3), "restart 3 done"),
    (:begin(2, none), "begin 2 done"),
    (:finish(2, :axles_remain), "finish 2 refused axles_remain"),
  ]

  (what, expected) = each(cases)
  entry = Entry { number: 1234, poll: 56_789, what }
  expect "{entry}" == "1234 poll 56789 {expected}"
}
