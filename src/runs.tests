// Sends several runs as frames, loses some of those, and compares the rows with what was sent.
import random
import ./events { Event }
import ./frames { Frame, Received }
import ./message { Header, Trial }
import ./settings { Settings, Timer, WindowMillis }
import ./test_frames { details_of, marker }

// Each plan is the blocks of its trials, and its position here is its id.
const plans: List<List<Int>> = [[1], [1, 1, 1], [1, 2], [1, 1, 2], [1, 2, 2, 3]]

type PlanAt = Int where 0 <= it < 5
type TrialCount = Int where 1 <= it <= 3
data Run { plan: PlanAt, stops_after: TrialCount? = none }
type Runs = List<Run> where 1 <= it.size <= 4

// `step` is the frame's position in its run.
data Sent { frame: Frame, plan: PlanAt, run: Int, step: Int }

// A sample takes a millisecond. Every trial has marker 11, and is answered after its message.
const trial_samples = 1000
const reaction_samples = 500
const sample_count = 100_000  // This outlasts every window.

fn send(runs: [Run]) -> List<Sent> {
  var sent = List<Sent>(), onset = 0
  for run, Run { plan, stops_after } in runs {
    blocks = plans[plan]
    var own = List<Frame>()
    for at, block in blocks.first_items(stops_after else blocks.size) {
      if blocks.get(at - 1) != block {
        own.push(:header(Header { plan, block, trials_in_plan: blocks.size, details: [] }))
      }

      onset += trial_samples
      trial = Trial { plan, block, number: at + 1, marker: 11, values: [] }
      own += [
        marker(11, onset),
        details_of(trial, onset + 10),
        marker(100, onset + reaction_samples),
      ]
    }

    for step, frame in own { sent.push(Sent { frame, plan, run, step }) }
  }

  sent
}

fn rows(arrived: [Sent], window_ms: WindowMillis? = 60_000) -> List<Event> {
  settings = Settings { glitch: 2, timer: Timer { rate: 1000, responses: [100], window_ms } }
  events.assemble(arrived.map(sent => sent.frame), sample_count, settings)
}

// This is false just under README.md's limit, where a run leaves no message, or its messages carry
// on from those of the run before.
fn shows_every_run(arrived: [Sent], run_count: Int) -> Bool {
  readable = arrived.filter(sent => sent.frame is not :marker(_))
  for run in 1..run_count {
    last = readable.last_where(sent => sent.run == run - 1) else return false
    first = readable.first_where(sent => sent.run == run) else return false
    if first.plan == last.plan and first.step > last.step { return false }
  }

  true
}

// Each dropout is the positions of the first frame that it hides, and of the first after those.
fn check_dropouts(runs: [Run], sent: [Sent], dropouts: [(Int, Int)]) {
  var arrived = List<Sent>()
  for at, item in sent {
    if not dropouts.any(((start, end)) => start <= at < end) { arrived.push(item) }
  }

  if not shows_every_run(arrived, runs.size) { return }
  for row in rows(arrived) {
    if row.flags.is_empty() and row.response is some(response) {
      expect response.micros == 1000 * reaction_samples
    }
  }
}

test "with two runs, no one dropout gives an unflagged trial another's response" {
  runs = [Run { plan: each(0..5), stops_after: each(none, 1, 2) }, Run { plan: each(0..5) }]
  sent = send(runs)
  for start in 0..sent.size {
    for end in start..=sent.size { check_dropouts(runs, sent, [(start, end)]) }
  }
}

test "however many runs there are, no dropouts give an unflagged trial another's response" (
  runs: Runs,
  seed: u64,
) {
  sent = send(runs)
  var rng = random.new(seed)
  for round in 0..300 {
    dropouts: List<(Int, Int)> = List.filled_by(1 + round % 6, _ => {
      start = rng.below(sent.size)
      (start, start + 1 + rng.below(5))
    })

    check_dropouts(runs, sent, dropouts)
  }
}

test "if whole runs lose only messages, each trial that has its own keeps a certain response" (
  drawn: Runs,
  seed: u64,
) {
  sent = send(drawn.map(run => Run { plan: run.plan }))
  var rng = random.new(seed)
  for round in 0..100 {
    arrived = sent.filter(item => item.frame is :marker(_) or rng.below(6) >= round % 4)
    if not shows_every_run(arrived, drawn.size) { continue }
    for row in rows(arrived).filter(row => row.trial is not none) {
      expect row.response?.micros == 1000 * reaction_samples
      expect not row.flags.has(:uncertain_response)
    }
  }
}

// The trial that was really sent at this row's marker.
fn trial_sent_at(sent: [Sent], row: Event) -> Trial? {
  pulse = try row.marker
  at = try sent.find_where(item => item.frame == :marker(pulse))
  if sent.get(at + 1)?.frame is some(:details(received)) { received.trial } else { none }
}

test "a stuck sender gives no unflagged trial another's details, whichever copies are unreadable" {
  sent = send([Run { plan: each(0..5) }, Run { plan: each(0..5) }])
  first = each(0..sent.size)
  :details(repeated) = sent[first].frame else return

  var arrived = copy sent
  for edit item in arrived[first..] {
    if item.run == sent[first].run and item.frame is :details(Received { start, .. }) {
      // A press in the message's place leaves its marker with no details at all.
      item.frame = each(details_of(repeated.trial, start), Frame.damaged(start), marker(100, start))
    }
  }

  // With a window, a flag for the response would hide the lack of one for the details.
  for row in rows(arrived, window_ms: none).filter(row => row.flags.is_empty()) {
    expect row.trial == trial_sent_at(sent, row)
  }
}

test "no loss of markers or messages puts a trial of a single run out of order" (seed: u64) {
  sent = send([Run { plan: each(0..5) }])
  var rng = random.new(seed)
  for _ in 0..20 {
    arrived = sent.filter(_ => rng.below(3) > 0)
    expect not rows(arrived).any(row => row.flags.has(:out_of_order))
  }
}
