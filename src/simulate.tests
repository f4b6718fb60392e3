fn runs_of(writes: [(Int, u8)], rate: Rate, glitch: Size) -> List<(u8, Int)> {
  record(writes.map(((time, value)) => Write { time, value }), rate, glitch)
    .map(run => (run.value, run.count))
}

test "a write shows from the first sample at or after its time" {
  expect runs_of([(2000, 6), (5001, 0)], 1000, 0) == [(0, 2), (6, 4), (0, 1000)]
  expect runs_of([], 50, 1) == [(0, 50)]
}

test "one line changes before the others" {
  expect runs_of([(2000, 6), (7000, 0)], 1000, 2) == [(0, 2), (2, 2), (6, 3), (4, 2), (0, 998)]
}

test "a value between two samples is never seen" {
  expect runs_of([(2100, 6), (2900, 0)], 1000, 0) == [(0, 3), (0, 1000)]
}

test "the latest time fits at the highest rate" {
  expect runs_of([(1_000_000_000_000_000, 6)], 1_000_000_000, 0)[0]
    == (0, 1_000_000_000_000_000_000)
}
