// The next trial's marker ends a window, but a dropout may hide it, and leave that trial's response
// in the window before. The messages are numbered, so they tell how many markers there should be.
part lost_markers_proofs, lost_markers_spec

import ./frames { Frame, Received }
import ./message { Header, Trial }
import ./pairing
import ./settings { Settings, given_label }
import ./timeline { Timeline, is_trial_marker }

// A message may hold numbers up to the largest Int, so a sum of them needn't fit in one.
type TrialCount = i128

// Whether a later trial may have begun between this trial's message and its response. That's ruled
// out only if each trial that was sent since the message is found after the response.
pub fn may_be_anothers(
  timeline: Timeline,
  own_message_at: Size,
  response_at: Size,
  latest: read Header?,
) -> Bool {
  proved require response_at < timeline.frames.size and timeline.frames[response_at] is :marker(_)
  claim result
    == may_be_anothers_spec(timeline.frames, own_message_at, response_at, latest, timeline.settings)

  if response_at < own_message_at { return false }
  recorded = timeline.frames
  :details(own) = recorded[own_message_at] else panic("a marker is only paired with a message")
  header = latest else panic("a row that has no flag has its header")

  stop = count_end(recorded, response_at, header)
  between = recorded[own_message_at + 1..stop]
  sent = trials_sent(own.trial.number, header, between, recorded.get(stop))
    + trials_in_earlier_blocks(timeline, stop, own.spacing)
  trials_found(timeline, response_at, stop, own.spacing) < sent
}

// The trials are counted up to the next one whose message can be read, or else to the next run.
fn count_end(recorded: [Frame], response_at: Size, header: Header) -> Int {
  claim result == count_end_spec(recorded, response_at, header)

  next_or_end(recorded, response_at, frame => frame is :details(_) or starts_run(frame, header))
}

// The position of the first match after `at`, or else the end of the recording.
fn next_or_end(recorded: [Frame], at: Size, matches: fn(Frame) -> Bool) -> Int {
  offset = recorded[at + 1..].find_where(matches) else return recorded.size
  at + 1 + offset
}

// Whether this is a header that can't come after the latest one in the same run.
fn starts_run(frame: Frame, latest: Header) -> Bool {
  frame is :header(header) and (header.plan != latest.plan or header.block <= latest.block)
}

fn may_share_run(trial: Trial, latest: Header) -> Bool {
  trial.plan == latest.plan and trial.block >= latest.block
}

// How many trials came after trial `number` of the header's run, through the one whose message is
// `next`, or else through the end of the latest run. Any number of runs may start in `between`.
fn trials_sent(number: Int, header: Header, between: [Frame], next: read Frame?) -> TrialCount {
  claim result == trials_sent_spec(number, header, between, next)

  var latest = header, in_past_runs: TrialCount = 0
  for at, frame in between {
    invariant latest == latest_header(header, between[..at])
    invariant in_past_runs == trials_in_past_runs(header, between[..at])

    if starts_run(frame, latest) { in_past_runs += latest.trials_in_plan }
    if frame is :header(other) { latest = other }
  }

  through_run = in_past_runs + latest.trials_in_plan - number
  some(:details(Received { trial, .. })) = next else return through_run

  // A number that only repeats may be a stuck sender's or a restart's. Assuming a restart is safer
  // here, since at worst it flags a good response. `warnings.missing_trials` assumes a stuck sender
  // on purpose, so don't make the two agree.
  through_trial = in_past_runs + trial.number - number
  is_same_run = may_share_run(trial, latest) and through_trial > 0
  if is_same_run { through_trial } else { through_run + trial.number }
}

// If a run's first header to arrive is here, the most trials that the run can have had before it.
fn trials_in_earlier_blocks(timeline: Timeline, at: Size, spacing: Int) -> TrialCount {
  claim result == trials_in_earlier_blocks_spec(timeline.frames, at, spacing, timeline.settings)

  recorded = timeline.frames
  some(:header(header)) = recorded.get(at) else return 0
  if header.block == 1 { return 0 }

  // Up to the run's next message, any trial that isn't found after the header may be before it.
  stop = next_or_end(recorded, at, frame => frame is :details(_) | :header(Header { block: 1, .. }))
  next = recorded.get(stop)
  not_found =
    trials_sent(0, header, recorded[at + 1..stop], next) - trials_found(timeline, at, stop, spacing)

  // Every block has a trial. So each earlier block put one before the header, and each block from
  // the header's through the next message's put one after it.
  fewest: TrialCount = header.block - 1
  most: TrialCount = match next {
    some(:details(Received { trial, .. })) if may_share_run(trial, header) =>
      trial.number - 1 - (trial.block - header.block)
    else => header.trials_in_plan - 1
  }

  // A message may hold numbers that no plan could give, which can put `most` below `fewest`. So
  // this keeps the count between the two without `clamp`, which would panic.
  max(fewest, min(not_found, most))
}

// How many trials are known to have begun after the response or the header at `start`, through the
// one whose message may be at `stop`.
fn trials_found(timeline: Timeline, start: Size, stop: Size, spacing: Int) -> Int {
  proved require start < stop <= timeline.frames.size
  claim result == trials_found_spec(timeline.frames, start, stop, spacing, timeline.settings)

  var found = 0
  for at in start + 1..stop {
    invariant found == range_list(start + 1, at)
      .count(earlier => stands_for_trial_spec(timeline.frames, earlier, spacing, timeline.settings))

    if stands_for_trial(timeline, at, spacing) { found += 1 }
  }

  if is_lost_after(timeline, start, stop) { found += 1 }
  found
}

// Whether this is a trial's marker, even if its message can't be read. A stray marker mustn't make
// up for a lost one, and nor must the first part of one that a dropout has split.
fn stands_for_trial(timeline: Timeline, at: Size, spacing: Int) -> Bool {
  :marker(pulse) = timeline.frames[at] else return false
  if timeline.message_at[at] is not none { return true }

  next = timeline.frames.get(at + 1)
  is_split = next is some(:marker(part)) and pairing.may_be_split(pulse, part, spacing)
  timeline.settings.label(pulse) is none
    and (timeline.trial_markers.has(pulse.value) or next is some(:damaged(_)))
    and not is_split
}

// Whether `stop` has a message whose marker was lost, but wasn't due until after the response or
// the header at `start`. No header is sent between a marker and its message.
fn is_lost_after(timeline: Timeline, start: Size, stop: Size) -> Bool {
  some(:details(received)) = timeline.frames.get(stop) else return false
  between = timeline.frames[start + 1..stop]
  if between.any(frame => frame is :marker(other) and other.value == received.trial.marker) {
    return false
  }

  :marker(response) = timeline.frames[start] else return true
  timeline.settings.rate() is some(rate) and pairing.is_too_early(response, received, rate)
}
