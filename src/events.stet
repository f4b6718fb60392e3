// Joins each marker to its trial's details, and those to their block's header.
import ./filter { Pulse }
import ./frames { Frame, Received }
import ./message { Detail, Header, PlanId, Trial }

pub type Flag =
  | uncertain_onset  // The marker didn't rise cleanly from a rest.
  | no_details       // No message of this marker's followed it.
  | damaged_details  // The message after the marker can't be read.
  | no_marker        // The details arrived, but their marker didn't.
  | no_header        // The trial has its own details, but nothing to inherit from.

// A row of the event table. It has a marker, a trial or both.
pub data Event {
  marker: Pulse? = none,
  trial: Trial? = none,
  details: List<Detail> = [],
  flags: List<Flag> = [],
}

// Details are sent one spacing after their marker. A message has at least 13 symbols, so the next
// trial's are at least 15 spacings after it, and this leaves a margin on both sides.
const max_spacings_after_marker = 5

pub fn assemble(recorded: [Frame]) -> List<Event> {
  names = names_by_plan(recorded)
  var events = List<Event>(), header: Header? = none
  for at, frame in recorded {
    match frame {
      :header(latest) => header = latest
      :marker(pulse) => events.push(marker_event(pulse, recorded.get(at + 1), header, names))
      :details(received) => {
        if recorded.get(at - 1) is some(:marker(pulse)) and belongs_to(received, pulse) { continue }
        var event = trial_event(received.trial, header, names)
        event.flags.push(:no_marker)
        events.push(event)
      }
      :damaged(_) => {}
    }
  }

  events
}

// Without the test of time, a dropout from one marker to just after the next would join two trials.
fn belongs_to(received: Received, marker: Pulse) -> Bool {
  received.trial.marker == marker.value
    and received.start - marker.onset <= max_spacings_after_marker * received.spacing
}

fn marker_event(
  pulse: Pulse,
  next: read Frame?,
  header: Header?,
  names: Map<PlanId, List<Text>>,
) -> Event {
  var event = match next {
    some(:details(received)) if belongs_to(received, pulse) =>
      trial_event(received.trial, header, names)
    some(:damaged(_)) => Event { flags: [:damaged_details] }
    else => Event { flags: [:no_details] }
  }

  event.marker = pulse
  if not pulse.is_exact { event.flags.push(:uncertain_onset) }
  event
}

fn trial_event(trial: Trial, latest: Header?, names: Map<PlanId, List<Text>>) -> Event {
  if latest is some(header) and is_header_of(header, trial) {
    return Event { trial, details: inherit(trial, header) }
  }

  // Every header of a plan has the same names, so any of them can label the trial's own values.
  details = List.filled_by(trial.values.size, at => Detail {
    name: names.get(trial.plan)?.get(at) else "unnamed_{at + 1}",
    value: trial.values[at],
  })

  Event { trial, details, flags: [:no_header] }
}

fn is_header_of(header: Header, trial: Trial) -> Bool {
  header.plan == trial.plan
    and header.block == trial.block
    and trial.values.size <= header.details.size
}

fn inherit(trial: Trial, header: Header) -> List<Detail> {
  var details = copy header.details
  for at, value in trial.values {
    if value != "" { details[at].value = value }
  }

  details
}

fn names_by_plan(recorded: [Frame]) -> Map<PlanId, List<Text>> {
  var names = Map<PlanId, List<Text>>()
  for frame in recorded {
    if frame is :header(header) { names[header.plan] = header.names() }
  }

  names
}
