test "a silent head lasts for just its allowance" {
  allowance = each(0..=2)
  expect fall_silent(Head.new(), allowance, 2, allowance) == :untested
  expect fall_silent(Head.new(), allowance + 1, 2, allowance) == :faulty(:no_answer)
}
