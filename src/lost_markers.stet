// The next trial's marker ends a window, but a dropout may hide it, and leave that trial's response
// in the window before. The messages are numbered, so they tell how many markers there should be.
part lost_markers_proofs, lost_markers_spec

import ./frames { Frame, Received }
import ./message { Header, Trial }
import ./pairing
import ./settings { Settings, given_label }
import ./timeline { Timeline, is_trial_marker }

// Whether a later trial may have begun between this trial's message and its response.
pub fn may_be_anothers(
  timeline: Timeline,
  own_message_at: Size,
  response_at: Size,
  latest: read Header?,
) -> Bool {
  proved require response_at < timeline.frames.size and timeline.frames[response_at] is :marker(_)
  claim result == may_follow_lost_marker(
    timeline.frames, own_message_at, response_at, latest, timeline.settings,
  )

  if response_at < own_message_at { return false }
  :details(own) =
    timeline.frames[own_message_at] else panic("a marker is only paired with a message")
  header = latest else panic("a row that has no flag has its header")

  // Up to the next message, every trial that was sent has to be found after the response.
  stop = next_or_end(
    timeline.frames,
    response_at,
    frame => frame is :details(_) or starts_run(frame, header),
  )
  prove stop == count_limit(timeline.frames, response_at, header)

  between = timeline.frames[own_message_at + 1..stop]
  sent = trials_sent(own.trial.number, header, between, timeline.frames.get(stop))
    + trials_in_earlier_blocks(timeline, stop, own.spacing)
  trials_found(timeline, response_at, stop, own.spacing) < sent
}

// The position of the first match after `at`, or else the end of the recording.
fn next_or_end(recorded: [Frame], at: Size, matches: fn(Frame) -> Bool) -> Int {
  offset = recorded[at + 1..].find_where(matches) else return recorded.size
  at + 1 + offset
}

// Whether this is a header that can't come after the latest one in the same run.
fn starts_run(frame: Frame, latest: Header) -> Bool {
  frame is :header(header) and (header.plan != latest.plan or header.block <= latest.block)
}

fn can_follow(trial: Trial, latest: Header) -> Bool {
  trial.plan == latest.plan and trial.block >= latest.block
}

// How many trials came after trial `number` of the header's run, through the one whose message is
// `next`, or else through the end of the latest run. Any number of runs may start in `between`.
fn trials_sent(number: Int, header: Header, between: [Frame], next: read Frame?) -> i128 {
  claim result == trials_since(number, header, between, next)

  var latest = header, in_past_runs: i128 = 0
  for at, frame in between {
    invariant latest == latest_header(header, between[..at])
    invariant in_past_runs == trials_in_past_runs(header, between[..at])

    if starts_run(frame, latest) { in_past_runs += latest.trials_in_plan }
    if frame is :header(other) { latest = other }
  }

  through_run = in_past_runs + latest.trials_in_plan - number
  some(:details(Received { trial, .. })) = next else return through_run

  // A number that only repeats may be a stuck sender's, but it may as well be a restart's.
  through_trial = in_past_runs + trial.number - number
  if can_follow(trial, latest) and through_trial > 0 {
    through_trial
  } else {
    through_run + trial.number
  }
}

// If a run's first header to arrive is here, the most trials that the run can have had before it.
// Every block has a trial, but only the messages after the header tell how many there were.
fn trials_in_earlier_blocks(timeline: Timeline, at: Size, spacing: Int) -> i128 {
  claim result == trials_before_header(timeline.frames, at, spacing, timeline.settings)

  some(:header(header)) = timeline.frames.get(at) else return 0
  if header.block == 1 { return 0 }

  stop = next_or_end(
    timeline.frames,
    at,
    frame => frame is :details(_) | :header(Header { block: 1, .. }),
  )
  next = timeline.frames.get(stop)
  not_found = trials_sent(0, header, timeline.frames[at + 1..stop], next)
    - trials_found(timeline, at, stop, spacing)
  most = match next {
    some(:details(Received { trial, .. })) if can_follow(trial, header) =>
      trial.number - 1 - (trial.block - header.block)
    else => header.trials_in_plan - 1
  }

  max(i128(header.block - 1), min(not_found, i128(most)))
}

// How many trials are known to have begun after the response or the header at `start`, through the
// one whose message may be at `stop`.
fn trials_found(timeline: Timeline, start: Size, stop: Size, spacing: Int) -> Int {
  proved require start < stop <= timeline.frames.size
  claim result == trials_seen(timeline.frames, start, stop, spacing, timeline.settings)

  var found = 0
  for at in start + 1..stop {
    invariant found == range_list(start + 1, at)
      .count(earlier => stands_for_trial(timeline.frames, earlier, spacing, timeline.settings))

    if timeline.message_at[at] is not none or is_lone_trial(timeline, at, spacing) { found += 1 }
  }

  if is_lost_after(
    timeline.frames[start],
    timeline.frames[start + 1..stop],
    timeline.frames.get(stop),
    timeline.settings,
  ) {
    found += 1
  }

  found
}

// Whether this is the marker of a trial whose message can't be read. A stray marker mustn't make up
// for a lost one, and nor must the first part of one that a dropout has split.
fn is_lone_trial(timeline: Timeline, at: Size, spacing: Int) -> Bool {
  :marker(pulse) = timeline.frames[at] else return false
  next = timeline.frames.get(at + 1)
  is_split = next is some(:marker(part)) and pairing.may_be_split(pulse, part, spacing)
  timeline.settings.label(pulse) is none
    and (timeline.trial_markers.has(pulse.value) or next is some(:damaged(_)))
    and not is_split
}

// Whether `next` is a message whose marker was lost, but wasn't due until after `start`, which is a
// response or a header. No header is sent between a marker and its message.
fn is_lost_after(start: Frame, between: [Frame], next: read Frame?, settings: Settings) -> Bool {
  some(:details(received)) = next else return false
  if between.any(frame => frame is :marker(other) and other.value == received.trial.marker) {
    return false
  }

  :marker(response) = start else return true
  settings.rate() is some(rate) and pairing.is_too_early(response, received, rate)
}
