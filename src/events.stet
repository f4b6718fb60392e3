// Joins each marker to its trial's details, and those to their block's header.
import ./filter { Pulse }
import ./frames { Frame, Received }
import ./message { Detail, Header, PlanId, Trial }
import ./wire { Marker }

pub type Flag =
  | uncertain_onset  // The marker didn't rise cleanly from a rest.
  | no_details       // No message of this marker's followed it.
  | damaged_details  // The message after the marker can't be read.
  | no_marker        // The details arrived, but their marker didn't.
  | no_header        // The trial has its own details, but nothing to inherit from.
  | out_of_order     // The trial's number isn't above the one before, so its details may be stale.

// A row of the event table. It has a marker, a trial or both.
pub data Event {
  marker: Pulse? = none,
  trial: Trial? = none,
  details: List<Detail> = [],
  flags: List<Flag> = [],
  is_plain: Bool = false,  // The marker isn't meant to have details.
}

// Details are sent one spacing after their marker. A message has at least 13 symbols, so the next
// trial's are at least 15 spacings after it, and this leaves a margin on both sides.
const max_spacings_after_marker = 5

// What the rest of the recording tells us about the frame that's being read.
data Context { names: Map<PlanId, List<Text>>, header: Header? = none, previous: Trial? = none }

pub fn assemble(recorded: [Frame], plain_markers: [Marker]) -> List<Event> {
  var events = List<Event>(), context = Context { names: names_by_plan(recorded) }
  for at, frame in recorded {
    match frame {
      :header(header) => context.header = header
      :marker(pulse) =>
        events.push(marker_event(pulse, recorded.get(at + 1), plain_markers, context))
      :details(received) => {
        has_marker = recorded.get(at - 1) is some(:marker(pulse)) and belongs_to(received, pulse)
        if not has_marker {
          var event = trial_event(received.trial, context)
          event.flags.push(:no_marker)
          events.push(event)
        }

        context.previous = received.trial
      }
      :damaged(_) => {}
    }
  }

  events
}

// Without the test of time, a dropout from one marker to just after the next would join two trials.
fn belongs_to(received: Received, marker: Pulse) -> Bool {
  received.trial.marker == marker.value
    and received.start - marker.onset <= max_spacings_after_marker * received.spacing
}

fn marker_event(
  pulse: Pulse,
  next: read Frame?,
  plain_markers: [Marker],
  context: Context,
) -> Event {
  var event = match next {
    some(:details(received)) if belongs_to(received, pulse) => trial_event(received.trial, context)
    _ if plain_markers.any(plain => plain == pulse.value) => Event { is_plain: true }
    some(:damaged(_)) => Event { flags: [:damaged_details] }
    else => Event { flags: [:no_details] }
  }

  event.marker = pulse
  if not pulse.is_exact { event.flags.push(:uncertain_onset) }
  event
}

fn trial_event(trial: Trial, context: Context) -> Event {
  var event = if context.header is some(header) and is_header_of(header, trial) {
    Event { trial, details: inherit(trial, header) }
  } else {
    Event { trial, details: own_details(trial, context.names), flags: [:no_header] }
  }

  // A sender that's stuck on an old message gives it a good checksum and a good place.
  if context.previous is some(previous)
      and previous.plan == trial.plan
      and trial.number <= previous.number {
    event.flags.push(:out_of_order)
  }

  event
}

// Every header of a plan has the same names, so any of them can label the trial's own values.
fn own_details(trial: Trial, names: Map<PlanId, List<Text>>) -> List<Detail> {
  List.filled_by(trial.values.size, at => Detail {
    name: names.get(trial.plan)?.get(at) else "unnamed_{at + 1}",
    value: trial.values[at],
  })
}

fn is_header_of(header: Header, trial: Trial) -> Bool {
  header.plan == trial.plan
    and header.block == trial.block
    and trial.values.size <= header.details.size
}

fn inherit(trial: Trial, header: Header) -> List<Detail> {
  var details = copy header.details
  for at, value in trial.values {
    if value != "" { details[at].value = value }
  }

  details
}

fn names_by_plan(recorded: [Frame]) -> Map<PlanId, List<Text>> {
  var names = Map<PlanId, List<Text>>()
  for frame in recorded {
    if frame is :header(header) { names[header.plan] = header.names() }
  }

  names
}
