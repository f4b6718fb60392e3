const timing = Timing { hold: 6, rest: 4 }

fn two_cues(first: Time, second: Time) -> List<Cue> {
  [
    Cue { time: first, marker: 5, header: [200], details: [201, 201] },
    Cue { time: second, marker: 5, header: [202], details: [203] },
  ]
}

test "messages that just fit are placed around their markers" {
  expect place(two_cues(10, 50), timing) == [
    Pulse { start: 0, value: 200, role: :header },
    Pulse { start: 10, value: 5, role: :marker },
    Pulse { start: 20, value: 201, role: :details },
    Pulse { start: 30, value: 201, role: :details },
    Pulse { start: 40, value: 202, role: :header },
    Pulse { start: 50, value: 5, role: :marker },
    Pulse { start: 60, value: 203, role: :details },
  ]
}

test "spare time goes between the details and the next header" {
  starts = place(two_cues(100, 1000), timing).map(pulse => pulse.start)
  expect starts == [90, 100, 110, 120, 990, 1000, 1010]
}

fn refusal(cues: [Cue]) -> List<(Int, Int)> {
  _ = place(cues, timing) catch e { return e.shortages.map(short => (short.cue, short.micros)) }
  []
}

test "a refusal lists every gap that is too short" {
  expect refusal(two_cues(9, 49)) == [(0, 1)]
  expect refusal(two_cues(10, 49)) == [(1, 1)]
  expect refusal(two_cues(0, 25)) == [(0, 10), (1, 15)]
}

test "tied, unsorted, distant and no markers" {
  expect refusal([Cue { time: 7, marker: 1 }, Cue { time: 7, marker: 2 }]) == [(1, 10)]
  expect refusal([Cue { time: 90, marker: 1 }, Cue { time: 7, marker: 2 }]) == [(1, 93)]
  expect place(two_cues(10, max_micros), timing)[5].start == max_micros
  expect place([], timing).is_empty()
}
