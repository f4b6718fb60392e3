// Shows that counting the trials gives the right answer in its simplest case.
part of lost_markers

// Whether the headers among these frames are of the first one's plan, and their blocks rise from
// it.
spec fn blocks_rise(first: Header, later: [Frame]) -> Bool {
  every at, frame in later {
    not starts_run_spec(frame, latest_header(first, later[..at]))
  }
}

spec fn is_one_run(first: Header, between: [Frame], last: Trial) -> Bool {
  blocks_rise(first, between) and may_share_run_spec(last, latest_header(first, between))
}

proof fn no_run_ends(first: Header, later: [Frame]) {
  claim if blocks_rise(first, later) { trials_in_past_runs(first, later) == 0 }

  if not later.is_empty() { no_run_ends(first, later[..later.size - 1]) }
}

// Suppose that a late response is followed by a whole trial of the same run, with only plain
// markers and responses before it. The response is in doubt just when that trial isn't the next.
pub proof fn doubted_just_when_a_trial_is_skipped(
  recorded: [Frame],
  own_message_at: Size,
  response_at: Size,
  next_marker_at: Size,
  next_message_at: Size,
  header: Header,
  settings: Settings,
) {
  require own_message_at < response_at < next_marker_at < next_message_at < recorded.size
  require pairing.message_of(recorded, next_marker_at, settings.rate()) == next_message_at
  require every at in response_at + 1..next_message_at {
    at == next_marker_at
      or (recorded[at] is :marker(pulse) and given_label(pulse, settings) is not none)
  }

  claim if recorded[own_message_at] is :details(own)
      and recorded[next_message_at] is :details(next)
      and next.trial.number > own.trial.number
      and is_one_run(header, recorded[own_message_at + 1..next_message_at], next.trial) {
    may_be_anothers_spec(recorded, own_message_at, response_at, header, settings)
      == (next.trial.number > own.trial.number + 1)
  }

  :details(own) = recorded[own_message_at] else return
  no_run_ends(header, recorded[own_message_at + 1..next_message_at])
  prove not is_lost_after_spec(recorded, response_at, next_message_at, settings.rate())
  prove every at in response_at + 1..next_message_at {
    stands_for_trial_spec(recorded, at, own.spacing, settings) == (at == next_marker_at)
  }

  positions = range_list(response_at + 1, next_message_at)
  count_differs_at(
    positions,
    next_marker_at - response_at - 1,
    at => stands_for_trial_spec(recorded, at, own.spacing, settings),
    _ => false,
  )
}
