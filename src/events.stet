// Joins each marker to its trial's details, and those to their block's header.
import ./filter { Pulse }
import ./frames { Frame, Received }
import ./layout
import ./message { Detail, Header, PlanId, Trial }
import ./wire { Marker }

pub type Flag =
  | uncertain_onset  // The marker didn't rise cleanly from a rest.
  | no_details       // No message of this marker's followed it.
  | damaged_details  // The message after the marker can't be read.
  | no_marker        // The details arrived, but their marker didn't.
  | no_header        // The trial has its own details, but nothing to inherit from.
  | out_of_order     // The trial's number isn't above the one before, so its details may be stale.
  | short_marker     // A dropout may have hidden the marker's start, so its position may be late.

// A row of the event table. It has a marker, a trial or both.
pub data Event {
  marker: Pulse? = none,
  trial: Trial? = none,
  details: List<Detail> = [],
  flags: List<Flag> = [],
  is_plain: Bool = false,  // The marker isn't meant to have details.
}

// A marker and the symbols of its details are sent one spacing apart. A message has at least 13
// symbols, so a dropout that ends at the same place in the next trial leaves a gap of at least 15
// spacings. This leaves a margin on both sides.
const max_spacings_in_gap = 5

// What the rest of the recording tells us about the frame that's being read.
data Context { names: Map<PlanId, List<Text>>, header: Header? = none, previous: Trial? = none }

// Whether this frame is a trial's message that came next after a marker, soon enough and with no
// long pause, and names it.
spec fn follows_its_marker(recorded: [Frame], at: Int) -> Bool {
  1 <= at < recorded.size
    and recorded[at - 1] is :marker(pulse)
    and recorded[at] is :details(received)
    and received.trial.marker == pulse.value
    and received.start - pulse.onset <= 5 * received.spacing
    and received.longest_gap <= 5 * received.spacing
}

// If the row has a marker and a trial, the trial's message followed that very marker.
spec fn has_own_message(recorded: [Frame], event: Event) -> Bool {
  if event.marker is some(pulse) and event.trial is some(trial) {
    any at in 1..recorded.size {
      follows_its_marker(recorded, at)
        and recorded[at - 1] == :marker(pulse)
        and recorded[at] is :details(received)
        and received.trial == trial
    }
  } else {
    true
  }
}

spec fn own_value(trial: Trial, at: Int) -> Str {
  if 0 <= at < trial.values.size { trial.values[at] } else { "" }
}

spec fn is_merge_of(details: [Detail], trial: Trial, header: Header) -> Bool {
  header.plan == trial.plan
    and header.block == trial.block
    and details.size == header.details.size
    and every at in 0..details.size {
      details[at].name == header.details[at].name
        and details[at].value
          == if own_value(trial, at) != "" {
            own_value(trial, at)
          } else {
            header.details[at].value
          }
    }
}

// Each of the row's details is from its own message, or else from its own block's header.
spec fn has_own_details(recorded: [Frame], event: Event) -> Bool {
  trial = event.trial else return event.details.is_empty()
  if event.flags.has(:no_header) {
    event.details.map(detail => detail.value) == trial.values
  } else {
    any frame in recorded {
      frame is :header(header) and is_merge_of(event.details, trial, header)
    }
  }
}

// A row that has no flag is complete, or else is a marker that the user said is plain.
spec fn is_flagged_or_whole(event: Event, plain_markers: [Marker]) -> Bool {
  if not event.flags.is_empty() { return true }
  event.marker is some(pulse)
    and pulse.is_exact
    and (event.trial is not none or any plain in plain_markers { plain == pulse.value })
}

// Each marker begins a row, and so does each trial's message that has no marker.
spec fn begins_row(recorded: [Frame], at: Int) -> Bool {
  recorded.get(at) is some(:marker(_))
    or (recorded.get(at) is some(:details(_)) and not follows_its_marker(recorded, at))
}

spec fn row_starts(recorded: [Frame], end: Int) -> [Int] {
  range_list(0, end).filter(at => begins_row(recorded, at))
}

// Whether the row that begins at this frame has all that arrived for it, and just the flags that
// README.md gives it.
spec fn is_row_at(
  recorded: [Frame],
  at: Int,
  plain_markers: [Marker],
  glitch: Int,
  event: Event,
) -> Bool {
  frame = recorded.get(at) else return false
  if event.flags.has(:short_marker) != is_short_at(recorded, at, glitch) { return false }

  :marker(pulse) =
    frame else return shows_marker(none, event) and shows_message(recorded[..at], frame, event)

  if follows_its_marker(recorded, at + 1) {
    return shows_marker(pulse, event) and shows_message(recorded[..at], recorded[at + 1], event)
  }

  is_plain = any plain in plain_markers { plain == pulse.value }
  is_damaged = recorded.get(at + 1) is some(:damaged(_))
  shows_marker(pulse, event) and shows_no_message(is_plain, is_damaged, event)
}

// Whether this frame is a marker that has its trial's message, and is shorter than every value of
// that message by more than glitch + 1 samples.
spec fn is_short_at(recorded: [Frame], at: Int, glitch: Int) -> Bool {
  follows_its_marker(recorded, at + 1)
    and recorded[at] is :marker(pulse)
    and recorded[at + 1] is :details(received)
    and pulse.end - pulse.onset + glitch + 1 < received.shortest_length
}

spec fn shows_marker(marker: Pulse?, event: Event) -> Bool {
  event.marker == marker
    and event.flags.has(:no_marker) == (marker is none)
    and event.flags.has(:uncertain_onset) == (marker?.is_exact == false)
}

spec fn shows_message(earlier: [Frame], frame: Frame, event: Event) -> Bool {
  :details(Received { trial, .. }) = frame else return false
  event.trial == trial
    and not (event.is_plain or event.flags.has(:no_details) or event.flags.has(:damaged_details))
    and event.flags.has(:out_of_order) == is_stale(trial, frames.trials_in(earlier).last())
    and inherits(trial, frames.headers_in(earlier).last(), event)
}

spec fn is_stale(trial: Trial, previous: Trial?) -> Bool {
  previous is some(other) and other.plan == trial.plan and other.number >= trial.number
}

spec fn inherits(trial: Trial, latest: Header?, event: Event) -> Bool {
  header = latest else return event.flags.has(:no_header)
  is_own = header.plan == trial.plan and header.block == trial.block
  if not is_own or header.details.size < trial.values.size { return event.flags.has(:no_header) }
  not event.flags.has(:no_header) and is_merge_of(event.details, trial, header)
}

spec fn shows_no_message(is_plain: Bool, is_damaged: Bool, event: Event) -> Bool {
  event.trial is none
    and event.is_plain == is_plain
    and event.flags.has(:damaged_details) == (not is_plain and is_damaged)
    and event.flags.has(:no_details) == (not is_plain and not is_damaged)
    and not (event.flags.has(:no_header) or event.flags.has(:out_of_order))
}

spec fn markers_listed(events: [Event]) -> [Pulse] { events.filter_map(event => event.marker) }

spec fn trials_listed(events: [Event]) -> [Trial] { events.filter_map(event => event.trial) }

spec fn knows_only(context: Context, recorded: [Frame]) -> Bool {
  if context.header is some(header) { recorded.has(:header(header)) } else { true }
}

pub fn assemble(recorded: [Frame], plain_markers: [Marker], glitch: Size) -> List<Event> {
  // Every marker has one row, in order, whatever became of its details.
  claim markers_listed(result) == frames.markers_in(recorded)

  // So has every trial whose message arrived whole, whatever became of its marker.
  claim trials_listed(result) == frames.trials_in(recorded)

  // No trial takes another's details, and none is incomplete without a flag.
  claim every event in result { has_own_message(recorded, event) }
  claim every event in result { has_own_details(recorded, event) }
  claim every event in result { is_flagged_or_whole(event, plain_markers) }

  // What arrived does come back, and no row has a flag that it doesn't deserve.
  claim result.size == row_starts(recorded, recorded.size).size
  claim every row, at in row_starts(recorded, recorded.size) {
    is_row_at(recorded, at, plain_markers, glitch, result[row])
  }

  // short_marker comes after any other flags.
  claim every event in result {
    if event.flags.has(:short_marker) { event.flags.last() == :short_marker }
  }

  var events = List<Event>(), context = Context { names: names_by_plan(recorded) }
  for at, frame in recorded {
    invariant knows_only(context, recorded)
    invariant markers_listed(events) == frames.markers_in(recorded[..at])
    invariant context.header == frames.headers_in(recorded[..at]).last()
    invariant context.previous == frames.trials_in(recorded[..at]).last()
    invariant events.size == row_starts(recorded, at).size
    invariant every row, start in row_starts(recorded, at) {
      is_row_at(recorded, start, plain_markers, glitch, events[row])
    }

    invariant trials_listed(events)
      == frames.trials_in(recorded[..if follows_its_marker(recorded, at) { at + 1 } else { at }])
    invariant every event in events { has_own_details(recorded, event) }

    match frame {
      :header(header) => context.header = header
      :marker(pulse) =>
        events.push(marker_event(pulse, recorded.get(at + 1), plain_markers, glitch, context))
      :details(received) => {
        has_marker = recorded.get(at - 1) is some(:marker(pulse)) and belongs_to(received, pulse)
        if not has_marker {
          var event = trial_event(received.trial, context)
          event.flags.push(:no_marker)
          events.push(event)
        }

        context.previous = received.trial
      }
      :damaged(_) => {}
    }
  }

  events
}

// Without the tests of time, a dropout from one trial into the next would join the two. It may even
// start inside the message, and leave a good checksum, since a plan's messages all begin alike.
fn belongs_to(received: Received, marker: Pulse) -> Bool {
  longest_gap = max(received.start - marker.onset, received.longest_gap)
  received.trial.marker == marker.value and longest_gap <= max_spacings_in_gap * received.spacing
}

// No gap from a marker to the end of its details could hold another trial. Even the shortest, with
// its own marker, takes over twice as long at that spacing.
pub proof fn no_gap_hides_a_trial(received: Received, marker: Pulse, lost: Trial) {
  require received.spacing > 0 and belongs_to(received, marker)

  spec length = (1 + layout.of_message(:trial(lost)).size) * received.spacing
  claim 2 * (received.start - marker.onset) < length and 2 * received.longest_gap < length
}

// A sender holds a marker for as long as it holds each symbol. Even so, a glitch can cost the
// marker its last samples, and sampling can cost it one more.
fn is_cut_short(marker: Pulse, received: Received, glitch: Size) -> Bool {
  marker.length() + glitch + 1 < received.shortest_length
}

fn marker_event(
  pulse: Pulse,
  next: read Frame?,
  plain_markers: [Marker],
  glitch: Size,
  context: Context,
) -> Event {
  var event = match next {
    some(:details(received)) if belongs_to(received, pulse) => trial_event(received.trial, context)
    _ if plain_markers.any(plain => plain == pulse.value) => Event { is_plain: true }
    some(:damaged(_)) => Event { flags: [:damaged_details] }
    else => Event { flags: [:no_details] }
  }

  event.marker = pulse
  if not pulse.is_exact { event.flags.push(:uncertain_onset) }
  if next is some(:details(received))
      and belongs_to(received, pulse)
      and is_cut_short(pulse, received, glitch) {
    event.flags.push(:short_marker)
  }

  event
}

fn trial_event(trial: Trial, context: Context) -> Event {
  var event = if context.header is some(header) and is_header_of(header, trial) {
    Event { trial, details: inherit(trial, header) }
  } else {
    Event { trial, details: own_details(trial, context.names), flags: [:no_header] }
  }

  // A sender that's stuck on an old message gives it a good checksum and a good place.
  if context.previous is some(previous)
      and previous.plan == trial.plan
      and trial.number <= previous.number {
    event.flags.push(:out_of_order)
  }

  event
}

// Every header of a plan has the same names, so any of them can label the trial's own values.
fn own_details(trial: Trial, names: Map<PlanId, List<Text>>) -> List<Detail> {
  List.filled_by(trial.values.size, at => Detail {
    name: names.get(trial.plan)?.get(at) else "unnamed_{at + 1}",
    value: trial.values[at],
  })
}

fn is_header_of(header: Header, trial: Trial) -> Bool {
  header.plan == trial.plan
    and header.block == trial.block
    and trial.values.size <= header.details.size
}

fn inherit(trial: Trial, header: Header) -> List<Detail> {
  require is_header_of(header, trial)
  claim is_merge_of(result, trial, header)

  var details = copy header.details
  for at, value in trial.values {
    if value != "" { details[at].value = value }
  }

  details
}

fn names_by_plan(recorded: [Frame]) -> Map<PlanId, List<Text>> {
  var names = Map<PlanId, List<Text>>()
  for frame in recorded {
    if frame is :header(header) { names[header.plan] = header.names() }
  }

  names
}
