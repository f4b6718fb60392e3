// The next trial's marker ends a window, but a dropout may hide it, and leave that trial's response
// in the window before. The messages are numbered, so they tell how many markers there should be.
part of events

// Whether fewer trials are known to have begun after the response than were sent since the trial's
// own message, so that one of them may have begun before it.
spec fn may_follow_lost_marker(
  recorded: [Frame],
  own_message_at: Int,
  response_at: Int,
  latest: Header?,
  settings: Settings,
) -> Bool {
  opaque
  if not 0 <= own_message_at < response_at < recorded.size { return false }
  :details(own) = recorded[own_message_at] else return false
  header = latest else return false

  stop = count_limit(recorded, response_at, own.trial)
  next = recorded.get(stop)
  seen = range_list(response_at + 1, stop)
    .count(at => stands_for_trial(recorded, at, own.spacing, settings))
  unseen = if is_due_after(recorded, response_at, stop, settings.rate) { 1 } else { 0 }
  seen + unseen < trials_since(own.trial, header, recorded[own_message_at + 1..response_at], next)
}

spec fn is_other_runs(frame: Frame, trial: Trial) -> Bool {
  frame is :header(header) and not (header.plan == trial.plan and header.block > trial.block)
}

spec fn ends_count(frame: Frame, trial: Trial) -> Bool {
  frame is :details(_) or is_other_runs(frame, trial)
}

// Where the next trial's message or the next run is, or else the end of the recording.
spec fn count_limit(recorded: [Frame], response_at: Int, trial: Trial) -> Int {
  opaque

  claim if 0 <= response_at < recorded.size {
    response_at < result <= recorded.size
      and (result == recorded.size or ends_count(recorded[result], trial))
      and every at in response_at + 1..result { not ends_count(recorded[at], trial) }
  }

  range_list(0, recorded.size)
      .find_where(at => response_at < at and ends_count(recorded[at], trial))
    else recorded.size
}

spec fn trials_since(trial: Trial, header: Header, between: [Frame], next: Frame?) -> Int {
  opaque
  new_run = between.find_last_where(frame => is_other_runs(frame, trial))
  if next is some(:details(Received { trial: later, .. })) {
    is_same_run = new_run is none and later.plan == trial.plan
    if is_same_run and later.number == trial.number { return 1 }
    if is_same_run and later.number > trial.number { return later.number - trial.number }
    header.trials_in_plan - trial.number + later.number
  } else if new_run is some(at) and between[at] is :header(other) {
    header.trials_in_plan - trial.number + other.trials_in_plan
  } else {
    header.trials_in_plan - trial.number
  }
}

spec fn is_trial_number(recorded: [Frame], value: u8) -> Bool {
  any frame in recorded {
    frame is :details(received) and received.trial.marker == value
  }
}

spec fn lists_trial_numbers(markers: Set<u8>, recorded: [Frame]) -> Bool {
  every value: u8 { markers.has(value) == is_trial_number(recorded, value) }
}

spec fn stands_for_trial(recorded: [Frame], at: Int, spacing: Int, settings: Settings) -> Bool {
  some(:marker(pulse)) = recorded.get(at) else return false
  if pairing.message_of(recorded, at, settings.rate) is not none { return true }
  if given_label(pulse, settings) is not none { return false }
  match recorded.get(at + 1) {
    some(:damaged(_)) => true
    some(:marker(other))
      if other.value == pulse.value and other.onset <= pulse.onset + 5 * spacing => false
    else => is_trial_number(recorded, pulse.value)
  }
}

// Whether this is a message that has no marker since the response, and is over five spacings too
// late to be a marker's that came before it.
spec fn is_due_after(recorded: [Frame], response_at: Int, at: Int, rate: Rate?) -> Bool {
  0 <= response_at < at < recorded.size
    and recorded[response_at] is :marker(response)
    and recorded[at] is :details(received)
    and rate is some(known)
    and pairing.lateness(received, response, known) > 5000 * received.spacing
    and every frame in recorded[response_at + 1..at] {
      if frame is :marker(pulse) { pulse.value != received.trial.marker }
    }
}

// Whether a later trial may have begun between this trial's message and its response.
fn may_be_anothers(
  recorded: [Frame],
  message_at: [Int?],
  own_message_at: Size,
  response_at: Size,
  settings: Settings,
  context: Context,
) -> Bool {
  proved require lists_messages(message_at, recorded, settings.rate)
  proved require lists_trial_numbers(context.trial_markers, recorded)
  proved require response_at < recorded.size and recorded[response_at] is :marker(_)
  claim result
    == may_follow_lost_marker(recorded, own_message_at, response_at, context.header, settings)

  if response_at < own_message_at { return false }
  :details(own) = recorded[own_message_at] else panic("a marker is only paired with a message")
  header = context.header else panic("a row that has no flag has its header")

  // Up to the next message, every trial that was sent has to be found after the response.
  var stop = response_at + 1, found = 0
  while recorded.get(stop) is some(frame)
      and frame is not :details(_)
      and not starts_run(frame, own.trial) {
    invariant response_at < stop <= count_limit(recorded, response_at, own.trial)
    invariant found == range_list(response_at + 1, stop)
      .count(at => stands_for_trial(recorded, at, own.spacing, settings))

    if message_at[stop] is not none
        or is_lone_trial(frame, recorded.get(stop + 1), own.spacing, settings, context) {
      found += 1
    }

    stop += 1
  }

  next = recorded.get(stop)
  if is_lost_after(recorded[response_at], recorded[response_at + 1..stop], next, settings) {
    found += 1
  }

  found < trials_sent(own.trial, header, recorded[own_message_at + 1..response_at], next)
}

// Whether this is a header that can't come after the trial in the same run.
fn starts_run(frame: Frame, trial: Trial) -> Bool {
  frame is :header(header) and (header.plan != trial.plan or header.block <= trial.block)
}

// How many trials came after this one, through the one whose message is `next`, or else through
// the end of the run. Another run may have started among the frames that are `between`.
fn trials_sent(trial: Trial, header: Header, between: [Frame], next: read Frame?) -> Int {
  claim result == trials_since(trial, header, between, next)

  left_in_run = header.trials_in_plan - trial.number
  new_run = between.last_where(frame => starts_run(frame, trial))
  some(:details(received)) = next else {
    return left_in_run + if new_run is some(:header(other)) { other.trials_in_plan } else { 0 }
  }

  if new_run is not none
      or received.trial.plan != trial.plan
      or received.trial.number < trial.number {
    return left_in_run + received.trial.number
  }

  // A sender that's stuck repeats its message for the next trial.
  max(received.trial.number - trial.number, 1)
}

// Whether this is the marker of a trial whose message can't be read. A stray marker mustn't make up
// for a lost one, and nor must the first part of one that a dropout has split.
fn is_lone_trial(
  frame: Frame,
  next: read Frame?,
  spacing: Int,
  settings: Settings,
  context: Context,
) -> Bool {
  :marker(pulse) = frame else return false
  is_split = next is some(:marker(part))
    and part.value == pulse.value
    and part.onset - pulse.onset <= pairing.max_spacings_in_gap * spacing
  settings.label(pulse) is none
    and (context.trial_markers.has(pulse.value) or next is some(:damaged(_)))
    and not is_split
}

// Whether `next` is a message whose marker was lost, but wasn't due until after the response.
fn is_lost_after(response: Frame, between: [Frame], next: read Frame?, settings: Settings) -> Bool {
  response is :marker(pulse)
    and next is some(:details(received))
    and not between.any(frame => frame is :marker(other) and other.value == received.trial.marker)
    and settings.rate is some(rate)
    and pairing.is_too_early(pulse, received, rate)
}

// The numbers that the readable messages give for their markers.
fn trial_markers_in(recorded: [Frame]) -> Set<u8> {
  claim lists_trial_numbers(result, recorded)

  var markers = Set<u8>()
  for at, frame in recorded {
    invariant lists_trial_numbers(markers, recorded[..at])

    if frame is :details(received) { markers.add(received.trial.marker) }
  }

  markers
}
