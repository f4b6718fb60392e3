// What `assemble` claims of its rows. This is written apart from the code, so that one slip can't
// change both.
part of events

// If the row has a marker and a trial, the trial's message belongs to that very marker.
spec fn has_own_message(recorded: [Frame], rate: Rate?, event: Event) -> Bool {
  if event.marker is some(pulse) and event.trial is some(trial) {
    any at in 0..recorded.size {
      recorded[at] == :marker(pulse)
        and pairing.message_of(recorded, at, rate) is some(end)
        and recorded[end] is :details(received)
        and received.trial == trial
    }
  } else {
    true
  }
}

// Each of the row's details is from its own message, or else from its own block's header.
spec fn has_own_details(recorded: [Frame], event: Event) -> Bool {
  trial = event.trial else return event.details.is_empty()
  if event.flags.has(:no_header) {
    event.details.map(detail => detail.value) == trial.values
  } else {
    any frame in recorded {
      frame is :header(header) and inheritance.is_merge_of(event.details, trial, header)
    }
  }
}

// A row that has no flag is complete, or else is a marker that the user said is plain or a
// response.
spec fn is_flagged_or_whole(event: Event, settings: Settings) -> Bool {
  if not event.flags.is_empty() { return true }
  event.marker is some(pulse)
    and pulse.is_exact
    and (event.trial is not none or given_label(pulse, settings) is not none)
}

// Each marker begins a row, and so does each trial's message that has no marker.
spec fn begins_row(recorded: [Frame], at: Int, rate: Rate?) -> Bool {
  recorded.get(at) is some(:marker(_))
    or (recorded.get(at) is some(:details(_)) and not pairing.has_marker(recorded, at, rate))
}

spec fn row_starts(recorded: [Frame], end: Int, rate: Rate?) -> [Int] {
  range_list(0, end).filter(at => begins_row(recorded, at, rate))
}

// Whether the row that begins at this frame has all that arrived for it, and just the flags that
// README.md gives it.
spec fn is_row_at(
  recorded: [Frame],
  sample_count: Int,
  at: Int,
  settings: Settings,
  event: Event,
) -> Bool {
  opaque
  frame = recorded.get(at) else return false
  if event.flags.has(:short_marker) != is_short_at(recorded, at, settings) { return false }
  if not shows_response(recorded, sample_count, at, settings, event) { return false }

  :marker(pulse) = frame
    else return shows_marker(none, event) and shows_message(recorded[..at], frame, settings, event)

  if pairing.message_of(recorded, at, settings.rate()) is some(end) {
    return shows_marker(pulse, event)
      and shows_message(recorded[..at], recorded[end], settings, event)
  }

  is_damaged = recorded.get(at + 1) is some(:damaged(_))
  shows_marker(pulse, event) and shows_no_message(given_label(pulse, settings), is_damaged, event)
}

// Whether this frame is a marker that has its trial's message, and is shorter than every value of
// that message by more than glitch + 1 samples.
spec fn is_short_at(recorded: [Frame], at: Int, settings: Settings) -> Bool {
  pairing.message_of(recorded, at, settings.rate()) is some(end)
    and recorded[at] is :marker(pulse)
    and recorded[end] is :details(received)
    and pulse.end - pulse.onset + settings.glitch + 1 < received.shortest_length
}

// Only a marker that has its own message can have a response, or be uncertain of one.
spec fn shows_response(
  recorded: [Frame],
  sample_count: Int,
  at: Int,
  settings: Settings,
  event: Event,
) -> Bool {
  end = pairing.message_of(recorded, at, settings.rate())
    else return event.response is none and not event.flags.has(:uncertain_response)
  finding = Finding { response: event.response, is_uncertain: event.flags.has(:uncertain_response) }
  header = frames.headers_in(recorded[..at]).last()
  would_be_ok = every flag in event.flags { flag == :uncertain_response }
  responses.is_finding_for(recorded, sample_count, settings, at, end, header, would_be_ok, finding)
}

spec fn shows_marker(marker: Pulse?, event: Event) -> Bool {
  event.marker == marker
    and event.flags.has(:no_marker) == (marker is none)
    and event.flags.has(:uncertain_onset) == (marker?.is_exact == false)
}

spec fn shows_message(earlier: [Frame], frame: Frame, settings: Settings, event: Event) -> Bool {
  :details(received) = frame else return false
  previous = frames.trials_in(earlier).last()
  event.trial == received.trial
    and event.label is none
    and not (event.flags.has(:no_details) or event.flags.has(:damaged_details))
    and event.flags.has(:out_of_order)
      == order.is_out_of_order_spec(earlier, event.marker, received, previous, settings)
    and inherits(received.trial, frames.headers_in(earlier).last(), event)
}

spec fn inherits(trial: Trial, latest: Header?, event: Event) -> Bool {
  header = latest else return event.flags.has(:no_header)
  is_own = header.plan == trial.plan and header.block == trial.block
  if not is_own or header.details.size < trial.values.size { return event.flags.has(:no_header) }
  not event.flags.has(:no_header) and inheritance.is_merge_of(event.details, trial, header)
}

spec fn shows_no_message(label: Label?, is_damaged: Bool, event: Event) -> Bool {
  event.trial is none
    and event.label == label
    and event.flags.has(:damaged_details) == (label is none and is_damaged)
    and event.flags.has(:no_details) == (label is none and not is_damaged)
    and not (event.flags.has(:no_header) or event.flags.has(:out_of_order))
}

// short_marker comes after any other flags, and uncertain_response after any but that.
spec fn has_flags_in_order(event: Event) -> Bool {
  is_short = event.flags.has(:short_marker)
  (if is_short { event.flags.last() == :short_marker })
    and if event.flags.has(:uncertain_response) {
      event.flags.get(event.flags.size - if is_short { 2 } else { 1 }) == :uncertain_response
    }
}

spec fn markers_listed(events: [Event]) -> [Pulse] { events.filter_map(event => event.marker) }

spec fn trials_listed(events: [Event]) -> [Trial] { events.filter_map(event => event.trial) }
