// Each `name_spec` here says what `name` in lost_markers.stet has to return. They're written
// separately, so that one slip can't change both.
part of lost_markers

import ./recording

// Whether fewer trials are known to have begun after the response than were sent since the trial's
// own message, so that one of them may have begun before it.
pub spec fn may_be_anothers_spec(
  recorded: [Frame],
  own_message_at: Int,
  response_at: Int,
  latest: Header?,
  settings: Settings,
) -> Bool {
  opaque
  if not 0 <= own_message_at < response_at < recorded.size { return false }
  :details(own) = recorded[own_message_at] else return false
  header = latest else return false

  stop = count_end_spec(recorded, response_at, header)
  between = recorded[own_message_at + 1..stop]
  sent = trials_sent_spec(own.trial.number, header, between, recorded.get(stop))
    + trials_in_earlier_blocks_spec(recorded, stop, own.spacing, settings)
  trials_found_spec(recorded, response_at, stop, own.spacing, settings) < sent
}

// Where the next trial's message or the next run is, or else the end of the recording.
spec fn count_end_spec(recorded: [Frame], response_at: Int, header: Header) -> Int {
  opaque

  claim if 0 <= response_at < recorded.size {
    response_at < result <= recorded.size
      and (result == recorded.size or ends_count(recorded[result], header))
      and every at in response_at + 1..result { not ends_count(recorded[at], header) }
  }

  range_list(0, recorded.size)
      .find_where(at => response_at < at and ends_count(recorded[at], header))
    else recorded.size
}

spec fn ends_count(frame: Frame, header: Header) -> Bool {
  frame is :details(_) or starts_run_spec(frame, header)
}

spec fn starts_run_spec(frame: Frame, latest: Header) -> Bool {
  frame is :header(header) and not (header.plan == latest.plan and header.block > latest.block)
}

spec fn may_share_run_spec(trial: Trial, latest: Header) -> Bool {
  trial.plan == latest.plan and latest.block <= trial.block
}

spec fn trials_sent_spec(number: Int, header: Header, between: [Frame], next: Frame?) -> Int {
  opaque
  past = trials_in_past_runs(header, between)
  latest = latest_header(header, between)
  some(:details(Received { trial, .. })) = next else return past + latest.trials_in_plan - number
  is_same_run = may_share_run_spec(trial, latest) and past + trial.number > number
  past + (if is_same_run { 0 } else { latest.trials_in_plan }) + trial.number - number
}

// How many trials are in the runs that these frames show to be over.
spec fn trials_in_past_runs(first: Header, later: [Frame]) -> Int {
  last = later.last() else return 0
  others = later[..later.size - 1]
  latest = latest_header(first, others)
  trials_in_past_runs(first, others)
    + if starts_run_spec(last, latest) { latest.trials_in_plan } else { 0 }
}

spec fn latest_header(first: Header, later: [Frame]) -> Header {
  last = later.last() else return first
  if last is :header(header) { header } else { latest_header(first, later[..later.size - 1]) }
}

// The most trials that a run can have had before this frame, if it's a header.
spec fn trials_in_earlier_blocks_spec(
  recorded: [Frame],
  at: Int,
  spacing: Int,
  settings: Settings,
) -> Int {
  opaque
  some(:header(header)) = recorded.get(at) else return 0
  if header.block == 1 { return 0 }

  offset =
    recorded[at + 1..].find_where(frame => frame is :details(_) | :header(Header { block: 1, .. }))
  stop = if offset is some(found) { at + 1 + found } else { recorded.size }
  next = recorded.get(stop)
  unseen = trials_sent_spec(0, header, recorded[at + 1..stop], next)
    - trials_found_spec(recorded, at, stop, spacing, settings)
  most = if next is some(:details(Received { trial, .. })) and may_share_run_spec(trial, header) {
    trial.number - (trial.block - header.block + 1)
  } else {
    header.trials_in_plan - 1
  }

  max(header.block - 1, min(unseen, most))
}

// How many trials are known to have begun after the frame at `start`, through the one at `stop`.
spec fn trials_found_spec(
  recorded: [Frame],
  start: Int,
  stop: Int,
  spacing: Int,
  settings: Settings,
) -> Int {
  opaque
  range_list(start + 1, stop).count(at => stands_for_trial_spec(recorded, at, spacing, settings))
    + if is_lost_after_spec(recorded, start, stop, settings.rate()) { 1 } else { 0 }
}

spec fn stands_for_trial_spec(
  recorded: [Frame],
  at: Int,
  spacing: Int,
  settings: Settings,
) -> Bool {
  some(:marker(pulse)) = recorded.get(at) else return false
  if pairing.message_of(recorded, at, settings.rate()) is not none { return true }
  if given_label(pulse, settings) is not none { return false }
  match recorded.get(at + 1) {
    some(:damaged(_)) => true
    some(:marker(other)) if pairing.may_be_split_spec(pulse, other, spacing) => false
    else => is_trial_marker(recorded, pulse.value)
  }
}

// Whether this is a message that has no marker since `start`. If that's a response, the message
// also has to be over five spacings too late to be a marker's that came before it.
spec fn is_lost_after_spec(recorded: [Frame], start: Int, at: Int, rate: recording.Rate?) -> Bool {
  0 <= start < at < recorded.size
    and recorded[at] is :details(received)
    and (if recorded[start] is :marker(response) {
      rate is some(known)
        and pairing.lateness_spec(received, response, known) > 5000 * received.spacing
    })
    and every frame in recorded[start + 1..at] {
      if frame is :marker(pulse) { pulse.value != received.trial.marker }
    }
}
