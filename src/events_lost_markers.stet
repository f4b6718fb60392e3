// The next trial's marker ends a window, but a dropout may hide it, and leave that trial's response
// in the window before. The messages are numbered, so they tell how many markers there should be.
part of events

// Whether a later trial may have begun between this trial's message and its response.
fn may_be_anothers(
  recorded: [Frame],
  message_at: [Int?],
  own_message_at: Size,
  response_at: Size,
  settings: Settings,
  context: Context,
) -> Bool {
  if response_at < own_message_at { return false }
  :details(own) = recorded[own_message_at] else panic("a marker is only paired with a message")
  header = context.header else panic("a row that has no flag has its header")

  // Up to the next message, every trial that was sent has to be found after the response.
  var stop = response_at + 1, found = 0
  while recorded.get(stop) is some(frame)
      and frame is not :details(_)
      and not starts_run(frame, own.trial) {
    if message_at[stop] is not none
        or is_lone_trial(frame, recorded.get(stop + 1), own.spacing, settings, context) {
      found += 1
    }

    stop += 1
  }

  next = recorded.get(stop)
  if is_lost_after(recorded[response_at], recorded[response_at + 1..stop], next, settings) {
    found += 1
  }

  found < trials_sent(own.trial, header, recorded[own_message_at + 1..response_at], next)
}

// Whether this is a header that can't come after the trial in the same run.
fn starts_run(frame: Frame, trial: Trial) -> Bool {
  frame is :header(header) and (header.plan != trial.plan or header.block <= trial.block)
}

// How many trials came after this one, through the one whose message is `next`, or else through
// the end of the run. Another run may have started among the frames that are `between`.
fn trials_sent(trial: Trial, header: Header, between: [Frame], next: read Frame?) -> Int {
  left_in_run = header.trials_in_plan - trial.number
  new_run = between.last_where(frame => starts_run(frame, trial))
  some(:details(received)) = next else {
    return left_in_run + if new_run is some(:header(other)) { other.trials_in_plan } else { 0 }
  }

  if new_run is not none
      or received.trial.plan != trial.plan
      or received.trial.number < trial.number {
    return left_in_run + received.trial.number
  }

  // A sender that's stuck repeats its message for the next trial.
  max(received.trial.number - trial.number, 1)
}

// Whether this is the marker of a trial whose message can't be read. A stray marker mustn't make up
// for a lost one, and nor must the first part of one that a dropout has split.
fn is_lone_trial(
  frame: Frame,
  next: read Frame?,
  spacing: Int,
  settings: Settings,
  context: Context,
) -> Bool {
  :marker(pulse) = frame else return false
  is_split = next is some(:marker(part))
    and part.value == pulse.value
    and part.onset - pulse.onset <= pairing.max_spacings_in_gap * spacing
  settings.label(pulse) is none
    and (context.trial_markers.has(pulse.value) or next is some(:damaged(_)))
    and not is_split
}

// Whether `next` is a message whose marker was lost, but wasn't due until after the response.
fn is_lost_after(response: Frame, between: [Frame], next: read Frame?, settings: Settings) -> Bool {
  response is :marker(pulse)
    and next is some(:details(received))
    and not between.any(frame => frame is :marker(other) and other.value == received.trial.marker)
    and settings.rate is some(rate)
    and pairing.is_too_early(pulse, received, rate)
}

// The numbers that the readable messages give for their markers.
fn trial_markers_in(recorded: [Frame]) -> Set<u8> {
  var markers = Set<u8>()
  for frame in recorded {
    if frame is :details(received) { markers.add(received.trial.marker) }
  }

  markers
}
