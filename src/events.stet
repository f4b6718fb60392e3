// Joins each marker to its trial's details, and those to their block's header.
part events_proofs

import ./filter { Pulse }
import ./frames { Frame, Received }
import ./inheritance
import ./lost_markers
import ./message { Detail, Header, PlanId, Trial }
import ./order
import ./pairing
import ./recording { Rate }
import ./settings { Label, Settings, given_label, wants_responses }
import ./timeline { Timeline }
import ./windows { Window }

pub type Flag =
  | uncertain_onset  // The marker didn't rise cleanly from a rest.
  | no_details  // No message of this marker's followed it.
  | damaged_details  // The message after the marker can't be read.
  | no_marker  // The details arrived, but their marker didn't.
  | no_header  // The trial has its own details, but nothing to inherit from.
  | out_of_order  // The trial's number is too low for its place, so its details may be stale.
  | uncertain_response  // A flagged or lost marker, or the recording's end, leaves it in doubt.
  | short_marker  // A dropout may have hidden the marker's start, so its position may be late.

// A response's marker, and how long after its trial's marker it came.
pub data Response { marker: u8, micros: Int }

// A row of the event table. It has a marker, a trial or both.
pub data Event {
  marker: Pulse? = none,
  trial: Trial? = none,
  details: List<Detail> = [],
  flags: List<Flag> = [],
  label: Label? = none,
  response: Response? = none,
}

// What the rest of the recording tells us about the frame that's being read.
data Context { names: Map<PlanId, List<Text>>, header: Header? = none, previous: Trial? = none }

// If the row has a marker and a trial, the trial's message belongs to that very marker.
spec fn has_own_message(recorded: [Frame], rate: Rate?, event: Event) -> Bool {
  if event.marker is some(pulse) and event.trial is some(trial) {
    any at in 0..recorded.size {
      recorded[at] == :marker(pulse)
        and pairing.message_of(recorded, at, rate) is some(end)
        and recorded[end] is :details(received)
        and received.trial == trial
    }
  } else {
    true
  }
}

// Each of the row's details is from its own message, or else from its own block's header.
spec fn has_own_details(recorded: [Frame], event: Event) -> Bool {
  trial = event.trial else return event.details.is_empty()
  if event.flags.has(:no_header) {
    event.details.map(detail => detail.value) == trial.values
  } else {
    any frame in recorded {
      frame is :header(header) and inheritance.is_merge_of(event.details, trial, header)
    }
  }
}

// A row that has no flag is complete, or else is a marker that the user said is plain or a
// response.
spec fn is_flagged_or_whole(event: Event, settings: Settings) -> Bool {
  if not event.flags.is_empty() { return true }
  event.marker is some(pulse)
    and pulse.is_exact
    and (event.trial is not none or given_label(pulse, settings) is not none)
}

// Each marker begins a row, and so does each trial's message that has no marker.
spec fn begins_row(recorded: [Frame], at: Int, rate: Rate?) -> Bool {
  recorded.get(at) is some(:marker(_))
    or (recorded.get(at) is some(:details(_)) and not pairing.has_marker(recorded, at, rate))
}

spec fn row_starts(recorded: [Frame], end: Int, rate: Rate?) -> [Int] {
  range_list(0, end).filter(at => begins_row(recorded, at, rate))
}

// Whether the row that begins at this frame has all that arrived for it, and just the flags that
// README.md gives it.
spec fn is_row_at(
  recorded: [Frame],
  sample_count: Int,
  at: Int,
  settings: Settings,
  event: Event,
) -> Bool {
  opaque
  frame = recorded.get(at) else return false
  if event.flags.has(:short_marker) != is_short_at(recorded, at, settings) { return false }
  if not shows_response(recorded, sample_count, at, settings, event) { return false }

  :marker(pulse) = frame
    else return shows_marker(none, event) and shows_message(recorded[..at], frame, settings, event)

  if pairing.message_of(recorded, at, settings.rate()) is some(end) {
    return shows_marker(pulse, event)
      and shows_message(recorded[..at], recorded[end], settings, event)
  }

  is_damaged = recorded.get(at + 1) is some(:damaged(_))
  shows_marker(pulse, event) and shows_no_message(given_label(pulse, settings), is_damaged, event)
}

// Whether this frame is a marker that has its trial's message, and is shorter than every value of
// that message by more than glitch + 1 samples.
spec fn is_short_at(recorded: [Frame], at: Int, settings: Settings) -> Bool {
  pairing.message_of(recorded, at, settings.rate()) is some(end)
    and recorded[at] is :marker(pulse)
    and recorded[end] is :details(received)
    and pulse.end - pulse.onset + settings.glitch + 1 < received.shortest_length
}

// Only a marker that has its own message can have a response, or be uncertain of one.
spec fn shows_response(
  recorded: [Frame],
  sample_count: Int,
  at: Int,
  settings: Settings,
  event: Event,
) -> Bool {
  end = pairing.message_of(recorded, at, settings.rate())
    else return event.response is none and not event.flags.has(:uncertain_response)
  :marker(pulse) = recorded[at] else return false
  limit = windows.window_end_spec(recorded, at, end, settings)
  window = recorded[at + 1..limit]
  is_unfinished = wants_responses(settings)
    and event.response is none
    and limit == recorded.size
    and windows.outlasts_recording_spec(pulse, sample_count, settings)
  is_doubtful = (every flag in event.flags { flag == :uncertain_response })
    and window.find_where(frame => is_response(frame, settings)) is some(first)
    and lost_markers.may_be_anothers_spec(
      recorded,
      end,
      at + 1 + first,
      frames.headers_in(recorded[..at]).last(),
      settings,
    )
  is_first_response(event.response, pulse, window, settings)
    and event.flags.has(:uncertain_response)
      == (is_response_uncertain(window, settings) or is_doubtful or is_unfinished)
}

spec fn is_within_window(event: Event, settings: Settings) -> Bool {
  if event.response is some(response) and settings.timer?.window_ms is some(window_ms) {
    response.micros <= 1000 * window_ms
  }
}

spec fn is_response(frame: Frame, settings: Settings) -> Bool {
  frame is :marker(pulse) and given_label(pulse, settings) == :response
}

spec fn is_first_response(
  found: Response?,
  stimulus: Pulse,
  window: [Frame],
  settings: Settings,
) -> Bool {
  opaque
  first = window.find_where(frame => is_response(frame, settings)) else return found is none
  window[first] is :marker(pulse)
    and found is some(response)
    and response.marker == pulse.value
    and settings.rate() is some(rate)
    and is_rounded_time(response.micros, pulse.onset - stimulus.onset, rate)
}

// Whether responses were asked for, and an inexact or unknown marker has none before it.
spec fn is_response_uncertain(window: [Frame], settings: Settings) -> Bool {
  opaque
  wants_responses(settings) and any at, frame in window {
    frame is :marker(pulse)
      and (not pulse.is_exact or given_label(pulse, settings) is none)
      and every earlier in 0..at { not is_response(window[earlier], settings) }
  }
}

// Whether these samples take this long, to the nearest microsecond, with a half rounded up.
spec fn is_rounded_time(micros: Int, samples: Int, rate: Int) -> Bool {
  -rate < 2 * (micros * rate - samples * 1_000_000) <= rate
}

spec fn shows_marker(marker: Pulse?, event: Event) -> Bool {
  event.marker == marker
    and event.flags.has(:no_marker) == (marker is none)
    and event.flags.has(:uncertain_onset) == (marker?.is_exact == false)
}

spec fn shows_message(earlier: [Frame], frame: Frame, settings: Settings, event: Event) -> Bool {
  :details(received) = frame else return false
  previous = frames.trials_in(earlier).last()
  event.trial == received.trial
    and event.label is none
    and not (event.flags.has(:no_details) or event.flags.has(:damaged_details))
    and event.flags.has(:out_of_order)
      == order.is_out_of_order_spec(earlier, event.marker, received, previous, settings)
    and inherits(received.trial, frames.headers_in(earlier).last(), event)
}

spec fn inherits(trial: Trial, latest: Header?, event: Event) -> Bool {
  header = latest else return event.flags.has(:no_header)
  is_own = header.plan == trial.plan and header.block == trial.block
  if not is_own or header.details.size < trial.values.size { return event.flags.has(:no_header) }
  not event.flags.has(:no_header) and inheritance.is_merge_of(event.details, trial, header)
}

spec fn shows_no_message(label: Label?, is_damaged: Bool, event: Event) -> Bool {
  event.trial is none
    and event.label == label
    and event.flags.has(:damaged_details) == (label is none and is_damaged)
    and event.flags.has(:no_details) == (label is none and not is_damaged)
    and not (event.flags.has(:no_header) or event.flags.has(:out_of_order))
}

// short_marker comes after any other flags, and uncertain_response after any but that.
spec fn has_flags_in_order(event: Event) -> Bool {
  is_short = event.flags.has(:short_marker)
  (if is_short { event.flags.last() == :short_marker })
    and if event.flags.has(:uncertain_response) {
      event.flags.get(event.flags.size - if is_short { 2 } else { 1 }) == :uncertain_response
    }
}

spec fn markers_listed(events: [Event]) -> [Pulse] { events.filter_map(event => event.marker) }

spec fn trials_listed(events: [Event]) -> [Trial] { events.filter_map(event => event.trial) }

spec fn knows_only(context: Context, recorded: [Frame]) -> Bool {
  if context.header is some(header) { recorded.has(:header(header)) } else { true }
}

pub fn assemble(recorded: [Frame], sample_count: Size, settings: Settings) -> List<Event> {
  // Every marker has one row, in order, whatever became of its details.
  claim markers_listed(result) == frames.markers_in(recorded)

  // So has every trial whose message arrived whole, whatever became of its marker.
  claim trials_listed(result) == frames.trials_in(recorded)

  // No trial takes another's details, and none is incomplete without a flag.
  claim every event in result { has_own_message(recorded, settings.rate(), event) }
  claim every event in result { has_own_details(recorded, event) }
  claim every event in result { is_flagged_or_whole(event, settings) }

  // What arrived does come back, and no row has a flag that it doesn't deserve.
  claim result.size == row_starts(recorded, recorded.size, settings.rate()).size
  claim every row, at in row_starts(recorded, recorded.size, settings.rate()) {
    is_row_at(recorded, sample_count, at, settings, result[row])
  }

  claim every event in result { has_flags_in_order(event) }

  // No reaction time is greater than the user's window, even once it's rounded.
  claim every event in result { is_within_window(event, settings) }

  timeline = Timeline(recorded, sample_count, settings)
  var events = List<Event>()
  var context = Context { names: inheritance.names_by_plan(recorded) }

  for at, frame in recorded {
    invariant knows_only(context, recorded)
    invariant markers_listed(events) == frames.markers_in(recorded[..at])
    invariant context.header == frames.headers_in(recorded[..at]).last()
    invariant context.previous == frames.trials_in(recorded[..at]).last()
    invariant events.size == row_starts(recorded, at, settings.rate()).size
    invariant every row, start in row_starts(recorded, at, settings.rate()) {
      is_row_at(recorded, sample_count, start, settings, events[row])
    }

    invariant trials_listed(events) == trials_with_rows(recorded, at, settings.rate())
    invariant every event in events { has_flags_in_order(event) }
    invariant every event in events { has_own_details(recorded, event) }
    invariant every event in events { is_within_window(event, settings) }

    proof one_more_trial(recorded, at, settings.rate())
    match frame {
      :header(header) => context.header = header
      :marker(pulse) if timeline.message_at[at] is some(end) => {
        window = windows.of_trial(timeline, at, end)
        var event = paired_event(recorded[..at], pulse, window, recorded[end], settings, context)
        if event.flags.is_empty()
            and find_response(window.frames, settings) is some(first)
            and lost_markers.may_be_anothers(timeline, end, at + 1 + first, context.header) {
          event.flags.push(:uncertain_response)
        }

        prove shows_response(recorded, sample_count, at, settings, event)
        prove shows_message(recorded[..at], recorded[end], settings, event)
        prove is_row_at(recorded, sample_count, at, settings, event)
        events.push(event)
      }
      :marker(pulse) => {
        event = lone_event(pulse, recorded.get(at + 1), settings)
        prove is_row_at(recorded, sample_count, at, settings, event)
        events.push(event)
      }
      :details(received) => {
        if pairing.find_marker(recorded, at, settings.rate()) is none {
          event = trial_event(recorded[..at], none, received, settings, context)
          prove is_row_at(recorded, sample_count, at, settings, event)
          events.push(event)
        }

        context.previous = received.trial
      }
      :damaged(_) => {}
    }
  }

  events
}

// A sender holds a marker for as long as it holds each symbol. Even so, a glitch can cost the
// marker its last samples, and sampling can cost it one more.
fn is_cut_short(marker: Pulse, received: Received, glitch: Size) -> Bool {
  marker.length() + glitch + 1 < received.shortest_length
}

// The row of a marker that has its own message, and comes after the frames in `earlier`.
fn paired_event(
  earlier: [Frame],
  pulse: Pulse,
  window: Window,
  own_message: Frame,
  settings: Settings,
  context: Context,
) -> Event {
  :details(received) = own_message else panic("a marker is only paired with a trial's message")
  var event = trial_event(earlier, pulse, received, settings, context)
  event.set_response(pulse, window, settings)
  if is_cut_short(pulse, received, settings.glitch) { event.flags.push(:short_marker) }
  event
}

fn Event.set_response(edit self, stimulus: Pulse, window: Window, settings: Settings) {
  claim if old @response is none {
    is_first_response(@response, stimulus, window.frames, settings)
  }

  claim if old @response is none and wants_responses(settings) {
    is_uncertain =
      is_response_uncertain(window.frames, settings) or (window.is_cut_off and @response is none)
    @flags == if is_uncertain { old @flags + [:uncertain_response] } else { old @flags }
  }

  claim self == Event { ..old self, response: @response, flags: @flags }

  timer = settings.timer else return
  if timer.responses.is_empty() { return }

  first = find_response(window.frames, settings)
  if first is some(at) and window.frames[at] is :marker(pulse) {
    @response = Response {
      marker: pulse.value,
      micros: to_micros(pulse.onset - stimulus.onset, timer.rate),
    }
  }

  end = if first is some(at) { at + 1 } else { window.frames.size }
  may_come_later = first is none and window.is_cut_off
  if may_come_later or window.frames[..end].any(frame => is_flagged_marker(frame, settings)) {
    @flags.push(:uncertain_response)
  }
}

fn find_response(window: [Frame], settings: Settings) -> Int? {
  claim result == window.find_where(frame => is_response(frame, settings))

  window.find_where(frame => frame is :marker(pulse) and settings.label(pulse) == :response)
}

// A marker in a window has no message, and the frame after it only decides which flag it gets.
fn is_flagged_marker(frame: Frame, settings: Settings) -> Bool {
  frame is :marker(pulse) and not lone_event(pulse, none, settings).flags.is_empty()
}

fn to_micros(samples: Size, rate: Rate) -> Int {
  claim is_rounded_time(result, samples, rate)

  samples.mul_div(1_000_000, rate, :half_up) else panic("no trial lasts for 290,000 years")
}

// The row of a marker that has no message.
fn lone_event(pulse: Pulse, next: read Frame?, settings: Settings) -> Event {
  var event = if settings.label(pulse) is some(label) {
    Event { label }
  } else if next is some(:damaged(_)) {
    Event { flags: [:damaged_details] }
  } else {
    Event { flags: [:no_details] }
  }

  event.set_marker(pulse)
  event
}

fn Event.set_marker(edit self, pulse: Pulse) {
  @marker = pulse
  if not pulse.is_exact { @flags.push(:uncertain_onset) }
}

// The row of a trial's message, and of its marker if that arrived, after the frames in `earlier`.
fn trial_event(
  earlier: [Frame],
  marker: Pulse?,
  received: Received,
  settings: Settings,
  context: Context,
) -> Event {
  trial = received.trial
  var event = if context.header is some(header) and inheritance.is_header_of(header, trial) {
    Event { trial, details: inheritance.merge(trial, header) }
  } else {
    Event { trial, details: inheritance.own_details(trial, context.names), flags: [:no_header] }
  }

  if order.is_out_of_order(earlier, marker, received, context.previous, settings) {
    event.flags.push(:out_of_order)
  }

  if marker is some(pulse) { event.set_marker(pulse) } else { event.flags.push(:no_marker) }
  event
}
