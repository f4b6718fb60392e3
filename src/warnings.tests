import ./filter { Pulse }
import ./frames { Received }
import ./message { Header, Trial }

// The frames of a plan of five trials, of which these arrived. Trial n is at sample 100n.
fn run_of(numbers: [Int], plan: PlanId = 0) -> List<Frame> {
  var recorded: List<Frame> = [:header(Header { plan, block: 1, trials_in_plan: 5, details: [] })]
  for number in numbers {
    start = 100 * number
    trial = Trial { plan, block: 1, number, marker: 5, values: [] }
    recorded.push(:marker(Pulse { value: 5, onset: start, settled: start, is_exact: true }))
    recorded.push(:details(Received { trial, start: start + 10, spacing: 10, longest_gap: 10 }))
  }

  recorded
}

test "a whole run has no warnings" { expect list(run_of([1, 2, 3, 4, 5]), []).is_empty() }

test "trials that are lost at the start, in the middle or at the end are named" {
  expect list(run_of([2, 5]), []) == [
    "before sample 210: no details arrived for trial 1",
    "before sample 510: no details arrived for trials 3 to 4",
  ]
  expect list(run_of([1, 2, 3, 4]), []) == ["at the end: no details arrived for trial 5"]
}

test "another run doesn't hide a lost trial" {
  expect list(run_of([1, 2, 3, 4, 5]) + run_of([1, 2, 4, 5]), [])
    == ["before sample 410: no details arrived for trial 3"]
  expect list(run_of([1, 2, 3]) + run_of([1, 2, 3, 4, 5], plan: 1), [])
    == ["at the end: no details arrived for trials 4 to 5"]
}

test "noise, damage and a lack of markers are reported" {
  expect list([:damaged(40)], [Noise { start: 3, end: 9 }]) == [
    "samples 3 to 8: the lines didn't settle",
    "sample 40: a message is damaged",
    "no markers were found",
    "no message could be read, so check that --glitch suits the sampling rate",
  ]
}
