// What is wrong with a recording, beyond what the rows of its table can show. A trial that left no
// trace has no row, for instance.
import ./filter { Noise }
import ./frames { Frame, Received }
import ./message { PlanId }

pub fn list(recorded: [Frame], noise: [Noise]) -> List<Text> {
  var found =
    noise.map(stretch => "samples {stretch.start} to {stretch.end - 1}: the lines didn't settle")
  for frame in recorded {
    if frame is :damaged(start) { found.push("sample {start}: a message is damaged") }
  }

  found.append(missing_trials(recorded))
  if not recorded.any(frame => frame is :marker(_)) { found.push("no markers were found") }

  // Transitional values that outlast the limit become values of their own, and spoil every message.
  if not recorded.is_empty() and not recorded.any(frame => frame is :header(_) | :details(_)) {
    found.push("no message could be read, so check that --glitch suits the sampling rate")
  }

  found
}

// How far the latest run of a plan has got. Both are 0 before its first message.
data Progress { block: Int = 0, trial: Int = 0 }

// A recording may have several runs of one plan, and each has to account for all of its trials. A
// message that goes back in the plan begins another run.
fn missing_trials(recorded: [Frame]) -> List<Text> {
  totals = trials_by_plan(recorded)
  var found = List<Text>(), runs = Map<PlanId, Progress>()
  for frame in recorded {
    match frame {
      :header(header) => {
        edit run = runs.get_or_insert(header.plan, Progress {})
        if header.block <= run.block { start_again(edit run, totals.get(header.plan), edit found) }
        run.block = header.block
      }
      :details(Received { trial, start, .. }) => {
        edit run = runs.get_or_insert(trial.plan, Progress {})

        // A number that only repeats is taken for a stuck sender's, or this would name a whole run
        // of trials that may never have been sent. `lost_markers.trials_sent` takes it for a
        // restart's on purpose, so don't make the two agree.
        if trial.number == run.trial { continue }
        if trial.number < run.trial or trial.block < run.block {
          start_again(edit run, totals.get(trial.plan), edit found)
        }

        if trial.number - run.trial > 1 {
          found.push("before sample {start}: {missing(run.trial + 1, trial.number - 1)}")
        }

        run = Progress { block: trial.block, trial: trial.number }
      }
      :marker(_) | :damaged(_) => {}
    }
  }

  for plan, run in runs {
    if missing_at_end(run, totals.get(plan)) is some(lost) { found.push("at the end: {lost}") }
  }

  found
}

fn trials_by_plan(recorded: [Frame]) -> Map<PlanId, Int> {
  var totals = Map<PlanId, Int>()
  for frame in recorded {
    if frame is :header(header) { totals[header.plan] = header.trials_in_plan }
  }

  totals
}

fn start_again(edit run: Progress, total: Int?, edit found: List<Text>) {
  if missing_at_end(run, total) is some(lost) {
    found.push("before the plan started again: {lost}")
  }

  run = Progress {}
}

// Only a header gives the total, so it's none if all of the plan's headers were lost.
fn missing_at_end(run: Progress, total: Int?) -> Text? {
  last = try total
  if run.trial < last { missing(run.trial + 1, last) } else { none }
}

fn missing(first: Int, last: Int) -> Text {
  trials = if first == last { "trial {first}" } else { "trials {first} to {last}" }
  "no details arrived for {trials}"
}
