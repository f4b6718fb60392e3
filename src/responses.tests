test "a reaction time is rounded to the nearest microsecond, with halves up" {
  expect to_micros(20, 512) == 39_063 and to_micros(12, 512) == 23_438
  expect to_micros(1, 3) == 333_333 and to_micros(2, 3) == 666_667
  expect to_micros(499, 1_000_000_000) == 0
  expect to_micros(60_000_000_500, 1_000_000_000) == 60_000_001
}
