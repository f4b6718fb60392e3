// Lemmas for the proof of `assemble`.
part of events

spec fn knows_only(context: Context, recorded: [Frame]) -> Bool {
  if context.header is some(header) { recorded.has(:header(header)) } else { true }
}

spec fn trial_at(recorded: [Frame], at: Int) -> [Trial] {
  if recorded.get(at) is some(:details(received)) { [received.trial] } else { [] }
}

// The trial, if any, in the row that begins at this frame.
spec fn trial_of_row(recorded: [Frame], at: Int, rate: Rate?) -> [Trial] {
  if pairing.has_marker(recorded, at, rate) { return [] }
  trial_at(recorded, pairing.message_of(recorded, at, rate) else at)
}

// The marker, if any, that's before this frame and whose message isn't.
spec fn waiting_marker(recorded: [Frame], at: Int, rate: Rate?) -> Int? {
  opaque

  claim every marker_at: Int {
    (result == marker_at) == (marker_at < at and is_waiting(recorded, marker_at, at, rate))
  }

  range_list(0, at).find_where(marker_at => is_waiting(recorded, marker_at, at, rate))
}

spec fn is_waiting(recorded: [Frame], marker_at: Int, at: Int, rate: Rate?) -> Bool {
  pairing.message_of(recorded, marker_at, rate) is some(end) and at <= end
}

// A trial gets its row at its marker, so the rows may be one message ahead of the frames.
spec fn trials_with_rows(recorded: [Frame], at: Int, rate: Rate?) -> [Trial] {
  opaque
  if not 0 <= at <= recorded.size { return [] }

  arrived = frames.trials_in(recorded[..at])
  marker_at = waiting_marker(recorded, at, rate) else return arrived
  end = pairing.message_of(recorded, marker_at, rate) else return arrived
  arrived + trial_at(recorded, end)
}

proof fn one_more_trial(recorded: [Frame], at: Int, rate: Rate?) {
  require 0 <= at < recorded.size
  claim trials_with_rows(recorded, at + 1, rate)
    == trials_with_rows(recorded, at, rate) + trial_of_row(recorded, at, rate)

  prove frames.trials_in(recorded[..at + 1])
    == frames.trials_in(recorded[..at]) + trial_at(recorded, at)

  before = waiting_marker(recorded, at, rate)
  after = waiting_marker(recorded, at + 1, rate)
  if pairing.has_marker(recorded, at, rate) {
    prove before is some(marker_at) and pairing.message_of(recorded, marker_at, rate) == at
    prove after is none
  } else if pairing.message_of(recorded, at, rate) is not none {
    prove before is none and after == at
  } else {
    prove before == after
    prove before is none or recorded[at] is not :details(_)
  }
}

// A trial is only an unflagged miss if the recording outlasts its window, or goes on to a marker or
// a message that may be another trial's. `assemble` proves `is_row_at` of each of its rows.
pub proof fn no_miss_is_made_by_stopping(
  recorded: [Frame],
  sample_count: Size,
  at: Size,
  settings: Settings,
  event: Event,
) {
  require is_row_at(recorded, sample_count, at, settings, event)
  require every frame in recorded {
    if frame is :marker(pulse) { pulse.onset < sample_count }
  }

  require event.flags.is_empty() and event.trial is not none and event.response is none

  claim if event.marker is some(stimulus)
      and settings.timer?.window_ms is some(window_ms)
      and settings.rate() is some(rate) {
    1000 * (sample_count - stimulus.onset) > window_ms * rate
      or (pairing.message_of(recorded, at, settings.rate()) is some(end)
        and any later in end + 1..recorded.size { may_be_trials(recorded, later, settings) })
  }
}

spec fn may_be_trials(recorded: [Frame], at: Int, settings: Settings) -> Bool {
  match recorded.get(at) {
    some(:marker(pulse)) => given_label(pulse, settings) is none
      or pairing.message_of(recorded, at, settings.rate()) is not none
    some(:details(_)) => true
    else => false
  }
}
