const timing = Timing { hold: 6, rest: 4 }

fn two_cues(first: Time, second: Time) -> List<Cue> {
  [
    Cue { time: first, marker: 5, header: [200], details: [201, 201] },
    Cue { time: second, marker: 5, header: [202], details: [203] },
  ]
}

test "messages that just fit are placed around their markers" {
  expect place(two_cues(10, 50), timing) == [
    Pulse { start: 0, value: 200, role: :header },
    Pulse { start: 10, value: 5, role: :marker },
    Pulse { start: 20, value: 201, role: :details },
    Pulse { start: 30, value: 201, role: :details },
    Pulse { start: 40, value: 202, role: :header },
    Pulse { start: 50, value: 5, role: :marker },
    Pulse { start: 60, value: 203, role: :details },
  ]
}

test "spare time goes between the details and the next header" {
  starts = place(two_cues(100, 1000), timing).map(pulse => pulse.start)
  expect starts == [90, 100, 110, 120, 990, 1000, 1010]
}

fn refusal(cues: [Cue]) -> List<(Int, Int)> {
  _ = place(cues, timing) catch e { return e.shortages.map(short => (short.cue, short.micros)) }
  []
}

test "a refusal lists every gap that is too short" {
  expect refusal(two_cues(9, 49)) == [(0, 1)]
  expect refusal(two_cues(10, 49)) == [(1, 1)]
  expect refusal(two_cues(0, 25)) == [(0, 10), (1, 15)]
}

test "tied, unsorted, distant and no markers" {
  expect refusal([Cue { time: 7, marker: 1 }, Cue { time: 7, marker: 2 }]) == [(1, 10)]
  expect refusal([Cue { time: 90, marker: 1 }, Cue { time: 7, marker: 2 }]) == [(1, 93)]
  expect place(two_cues(10, max_micros), timing)[5].start == max_micros
  expect place([], timing).is_empty()
}

// A trial at time 0, whose details keep the lines busy from 1000 to 1020, and then these cues.
fn quiet_trial_and(later: [Cue]) -> List<Cue> {
  [Cue { time: 0, marker: 5, quiet_ms: 1, details: [201, 202] }] + later
}

fn plain(time: Time) -> Cue { Cue { time, marker: 2 } }

test "plain markers that just fit in a quiet time go ahead of the details" {
  expect place(quiet_trial_and([plain(10), plain(990), plain(1020)]), timing) == [
    Pulse { start: 0, value: 5, role: :marker },
    Pulse { start: 10, value: 2, role: :marker },
    Pulse { start: 990, value: 2, role: :marker },
    Pulse { start: 1000, value: 201, role: :details },
    Pulse { start: 1010, value: 202, role: :details },
    Pulse { start: 1020, value: 2, role: :marker },
  ]
}

test "a short quiet time doesn't cut into its marker's rest" {
  slow = Timing { hold: 600, rest: 401 }
  expect place(quiet_trial_and([]), slow).map(pulse => pulse.start) == [0, 1001, 2002]
}

test "a plain marker that runs into the details is refused at the trial" {
  expect shortages(quiet_trial_and([plain(500), plain(991)]), timing)
    == [Shortage { cue: 0, gap: :before_details, micros: 1 }]
  expect refusal(quiet_trial_and([plain(999)])) == [(0, 9)]
  expect refusal(quiet_trial_and([plain(992), plain(995)])) == [(2, 7), (0, 5)]
}

test "markers in a quiet time still need room between them" {
  expect refusal(quiet_trial_and([plain(9), plain(17)])) == [(1, 1), (2, 2)]
}

test "all but a plain marker in the quiet time has to wait for the details' last rest" {
  expect shortages(quiet_trial_and([plain(1000)]), timing)
    == [Shortage { cue: 1, gap: :before_marker, micros: 20 }]
  expect refusal(quiet_trial_and([plain(500), plain(1019)])) == [(2, 1)]
  expect refusal(quiet_trial_and([Cue { ..plain(500), header: [200] }])) == [(1, 530)]
  expect refusal(quiet_trial_and([plain(100), Cue { time: 500, marker: 5, details: [203] }]))
    == [(2, 520)]
}

test "a plain marker has to wait for the details of a trial that has no quiet time" {
  expect refusal([Cue { time: 0, marker: 5, details: [201, 202] }, plain(5)]) == [(1, 25)]
}
