import ./message { Header }
import ./test_frames { details, marker }

// The frames of a plan of five trials, of which these arrived. Trial n is at sample 100n.
fn run_of(numbers: [Int], plan: PlanId = 0) -> List<Frame> {
  var recorded: List<Frame> = [:header(Header { plan, block: 1, trials_in_plan: 5, details: [] })]
  for number in numbers {
    start = 100 * number
    recorded += [marker(5, start), details(1, number, start + 10, [], plan)]
  }

  recorded
}

test "a whole run has no warnings" { expect list(run_of([1, 2, 3, 4, 5]), []).is_empty() }

test "trials that are lost at the start, in the middle or at the end are named" {
  expect list(run_of([2, 5]), []) == [
    "before sample 210: no details arrived for trial 1",
    "before sample 510: no details arrived for trials 3 to 4",
  ]
  expect list(run_of([1, 2, 3, 4]), []) == ["at the end: no details arrived for trial 5"]
}

test "another run doesn't hide a lost trial" {
  expect list(run_of([1, 2, 3, 4, 5]) + run_of([1, 2, 4, 5]), [])
    == ["before sample 410: no details arrived for trial 3"]
  expect list(run_of([1, 2, 3]) + run_of([1, 2, 3, 4, 5], plan: 1), [])
    == ["at the end: no details arrived for trials 4 to 5"]
}

test "a repeated message isn't taken for another run" {
  expect list(run_of([1, 2, 2, 4, 5]), []) == ["before sample 410: no details arrived for trial 3"]
}

// One run of one of two plans. Each has a header, trials 1 to 3, a header, and trials 4 and 5.
data Attempt { is_other_plan: Bool, has_header: [Bool; 2], has_trial: [Bool; 5] }
type Session = List<Attempt> where it.size <= 4

fn Attempt.frames(self) -> List<Frame> {
  plan: PlanId = if @is_other_plan { 1 } else { 0 }
  var recorded = List<Frame>()
  for number in 1..=5 {
    block = if number <= 3 { 1 } else { 2 }
    if number is 1 | 4 and @has_header[block - 1] {
      recorded.push(:header(Header { plan, block, trials_in_plan: 5, details: [] }))
    }

    if @has_trial[number - 1] { recorded.push(details(block, number, 0, [], plan)) }
  }

  recorded
}

// The number of each trial that the warnings call lost, as often as they do, in rising order.
fn named_as_lost(session: [Attempt]) -> List<Int> {
  var named = List<Int>()
  for warning in list(session.flat_map(attempt => attempt.frames()), []) {
    (_, some(trials)) = warning.cut_text("no details arrived for") else continue
    ends = trials.words().filter_map(word => word.to_int())
    for number in ends[0]..=ends[ends.size - 1] { named.push(number) }
  }

  named.sorted()
}

fn really_lost(session: [Attempt]) -> List<Int> {
  session
    .flat_map(attempt => [1, 2, 3, 4, 5].filter(number => not attempt.has_trial[number - 1]))
    .sorted()
}

test "every run whose first header arrived has just its lost trials named" (drawn: Session) {
  var session = copy drawn
  for edit attempt in session { attempt.has_header[0] = true }
  expect named_as_lost(session) == really_lost(session)
}

// Without its first header, a run can only be told from the one before if that got further.
test "every run has just its lost trials named, if the run before kept its last trial" (
  drawn: Session,
) {
  var session = copy drawn
  for edit attempt in session {
    attempt.has_header[1] = true
    attempt.has_trial[4] = true
  }

  expect named_as_lost(session) == really_lost(session)
}

test "a trial of an earlier block begins another run, even if its number is higher" {
  has_trial = [true, false, false, false, false]
  expect named_as_lost([
    Attempt { is_other_plan: false, has_header: [true, true], has_trial },
    Attempt {
      is_other_plan: false,
      has_header: [false, true],
      has_trial: [false, true, true, true, true],
    },
  ]) == [1, 2, 3, 4, 5]
}

test "noise, damage and a lack of markers are reported" {
  expect list([:damaged(40)], [Noise { start: 3, end: 9 }]) == [
    "samples 3 to 8: the lines didn't settle",
    "sample 40: a message is damaged",
    "no markers were found",
    "no message could be read, so check that --glitch suits the sampling rate",
  ]
}
