// What is wrong with a recording, beyond what the rows of its table can show. A trial that left no
// trace has no row, for instance.
import ./filter { Noise }
import ./frames { Frame }
import ./message { PlanId }

pub fn list(recorded: [Frame], noise: [Noise]) -> List<Text> {
  var found =
    noise.map(stretch => "samples {stretch.start} to {stretch.end - 1}: the lines didn't settle")
  for frame in recorded {
    if frame is :damaged(start) { found.push("sample {start}: a message is damaged") }
  }

  found.append(missing_trials(recorded))
  if not recorded.any(frame => frame is :marker(_)) { found.push("no markers were found") }

  // Transitional values that outlast the limit become values of their own, and spoil every message.
  if not recorded.is_empty() and not recorded.any(frame => frame is :header(_) | :details(_)) {
    found.push("no message could be read, so check that --glitch suits the sampling rate")
  }

  found
}

fn missing_trials(recorded: [Frame]) -> List<Text> {
  var found = List<Text>(), latest = Map<PlanId, Int>(), totals = Map<PlanId, Int>()
  for frame in recorded {
    match frame {
      :header(header) => totals[header.plan] = header.trials_in_plan
      :details(received) => {
        trial = received.trial
        previous = latest.get(trial.plan) else 0
        if trial.number - previous > 1 {
          found.push("before sample {received.start}: {missing(previous + 1, trial.number - 1)}")
        }

        latest[trial.plan] = trial.number
      }
      :marker(_) | :damaged(_) => {}
    }
  }

  for plan, total in totals {
    last = latest.get(plan) else 0
    if last < total { found.push("at the end: {missing(last + 1, total)}") }
  }

  found
}

fn missing(first: Int, last: Int) -> Text {
  trials = if first == last { "trial {first}" } else { "trials {first} to {last}" }
  "no details arrived for {trials}"
}
