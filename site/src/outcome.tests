test "a creature is home at the door, and any distance short of it is rounded up" {
  expect Outcome.after(3000.0, 23.84) == :home(23.8)
  expect Outcome.after(2999.99, 45.0) == :short(0.1)
  expect Outcome.after(2450.0, 45.0) == :short(5.5)
  expect Outcome.after(-930.01, 45.0) == :short(39.4)
}

test "a time is rounded as it would be printed, at every tick of the night" {
  for tick in 0..=45 * 180 {
    seconds = F64(tick) / 180.0
    expect "{nearest_tenth(seconds)}" == seconds.to_fixed(1)
  }
}
