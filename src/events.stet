// Turns a recording's frames into the rows of its event table, and gives each row its flags.
part events_proofs, events_spec

import ./filter { Pulse }
import ./frames { Frame, Received }
import ./inheritance
import ./message { Detail, Header, PlanId, Trial }
import ./order
import ./pairing
import ./recording { Rate }
import ./responses { Finding, Response }
import ./settings { Label, Settings, given_label }
import ./timeline { Timeline }

pub type Flag =
  | uncertain_onset  // The marker didn't rise cleanly from a rest.
  | no_details  // No message of this marker's followed it.
  | damaged_details  // The message after the marker can't be read.
  | no_marker  // The details arrived, but their marker didn't.
  | no_header  // The trial has its own details, but nothing to inherit from.
  | out_of_order  // The trial's number is too low for its place, so its details may be stale.
  | uncertain_response  // A flagged or lost marker, or the recording's end, leaves it in doubt.
  | short_marker  // A dropout may have hidden the marker's start, so its position may be late.

// A row of the event table. It has a marker, a trial or both.
pub data Event {
  marker: Pulse? = none,
  trial: Trial? = none,
  details: List<Detail> = [],
  flags: List<Flag> = [],
  label: Label? = none,
  response: Response? = none,
}

// What the rest of the recording tells us about the frame that's being read.
data Context { names: Map<PlanId, List<Text>>, header: Header? = none, previous: Trial? = none }

pub fn assemble(recorded: [Frame], sample_count: Size, settings: Settings) -> List<Event> {
  // Every marker has one row, in order, whatever became of its details.
  claim markers_listed(result) == frames.markers_in(recorded)

  // So has every trial whose message arrived whole, whatever became of its marker.
  claim trials_listed(result) == frames.trials_in(recorded)

  // No trial takes another's details, and none is incomplete without a flag.
  claim every event in result { has_own_message(recorded, settings.rate(), event) }
  claim every event in result { has_own_details(recorded, event) }
  claim every event in result { is_flagged_or_whole(event, settings) }

  // What arrived does come back, and no row has a flag that it doesn't deserve.
  claim result.size == row_starts(recorded, recorded.size, settings.rate()).size
  claim every row, at in row_starts(recorded, recorded.size, settings.rate()) {
    is_row_at(recorded, sample_count, at, settings, result[row])
  }

  claim every event in result { has_flags_in_order(event) }

  // No reaction time is greater than the user's window, even once it's rounded.
  claim every event in result { responses.is_within_window(event.response, settings) }

  timeline = Timeline(recorded, sample_count, settings)
  var events = List<Event>()
  var context = Context { names: inheritance.names_by_plan(recorded) }

  for at, frame in recorded {
    invariant knows_only(context, recorded)
    invariant markers_listed(events) == frames.markers_in(recorded[..at])
    invariant context.header == frames.headers_in(recorded[..at]).last()
    invariant context.previous == frames.trials_in(recorded[..at]).last()
    invariant events.size == row_starts(recorded, at, settings.rate()).size
    invariant every row, start in row_starts(recorded, at, settings.rate()) {
      is_row_at(recorded, sample_count, start, settings, events[row])
    }

    invariant trials_listed(events) == trials_with_rows(recorded, at, settings.rate())
    invariant every event in events { has_flags_in_order(event) }
    invariant every event in events { has_own_details(recorded, event) }
    invariant every event in events { responses.is_within_window(event.response, settings) }

    proof one_more_trial(recorded, at, settings.rate())
    match frame {
      :header(header) => context.header = header
      :marker(_) if timeline.message_at[at] is some(end) => {
        event = paired_event(timeline, at, end, context)
        prove shows_response(recorded, sample_count, at, settings, event)
        prove shows_message(recorded[..at], recorded[end], settings, event)
        prove is_row_at(recorded, sample_count, at, settings, event)
        events.push(event)
      }
      :marker(pulse) => {
        event = lone_event(pulse, recorded.get(at + 1), settings)
        prove is_row_at(recorded, sample_count, at, settings, event)
        events.push(event)
      }
      :details(received) => {
        if pairing.find_marker(recorded, at, settings.rate()) is none {
          event = trial_event(recorded[..at], none, received, settings, context)
          prove is_row_at(recorded, sample_count, at, settings, event)
          events.push(event)
        }

        context.previous = received.trial
      }
      :damaged(_) => {}
    }
  }

  events
}

// The row of a marker that has its own message.
fn paired_event(timeline: Timeline, marker_at: Size, message_at: Size, context: Context) -> Event {
  proved require pairing.are_pair(timeline.frames, marker_at, message_at, timeline.settings.rate())

  recorded = timeline.frames
  :marker(pulse) = recorded[marker_at] else panic("only a marker is paired with a message")
  :details(received) = recorded[message_at] else panic("a marker is only paired with a message")
  var event = trial_event(recorded[..marker_at], pulse, received, timeline.settings, context)

  is_short = is_cut_short(pulse, received, timeline.settings.glitch)
  would_be_ok = event.flags.is_empty() and not is_short
  finding = responses.find(timeline, marker_at, message_at, context.header, would_be_ok)
  event.response = finding.response
  if finding.is_uncertain { event.flags.push(:uncertain_response) }
  if is_short { event.flags.push(:short_marker) }
  event
}

// A sender holds a marker for as long as it holds each symbol. Even so, a glitch can cost the
// marker its last samples, and sampling can cost it one more.
fn is_cut_short(marker: Pulse, received: Received, glitch: Size) -> Bool {
  marker.length() + glitch + 1 < received.shortest_length
}

// The row of a trial's message, and of its marker if that arrived, after the frames in `earlier`.
fn trial_event(
  earlier: [Frame],
  marker: Pulse?,
  received: Received,
  settings: Settings,
  context: Context,
) -> Event {
  trial = received.trial
  var event = if context.header is some(header) and inheritance.is_header_of(header, trial) {
    Event { trial, details: inheritance.merge(trial, header) }
  } else {
    Event { trial, details: inheritance.own_details(trial, context.names), flags: [:no_header] }
  }

  if order.is_out_of_order(earlier, marker, received, context.previous, settings) {
    event.flags.push(:out_of_order)
  }

  if marker is some(pulse) { event.set_marker(pulse) } else { event.flags.push(:no_marker) }
  event
}

// The row of a marker that has no message.
fn lone_event(pulse: Pulse, next: read Frame?, settings: Settings) -> Event {
  var event = if settings.label(pulse) is some(label) {
    Event { label }
  } else if next is some(:damaged(_)) {
    Event { flags: [:damaged_details] }
  } else {
    Event { flags: [:no_details] }
  }

  event.set_marker(pulse)
  event
}

fn Event.set_marker(edit self, pulse: Pulse) {
  @marker = pulse
  if not pulse.is_exact { @flags.push(:uncertain_onset) }
}
