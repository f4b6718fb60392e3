// Works out which marker each trial's message belongs to.
import ./filter { Pulse }
import ./frames { Frame, Received }
import ./layout
import ./message { Trial }
import ./recording { Rate }

// A marker and the symbols of its details are sent at least one spacing apart. A message has at
// least 13 symbols, so after a dropout that ends in the next trial, whatever its quiet time, the
// message is at least 14 spacings late. This leaves a margin on both sides.
pub const max_spacings_in_gap = 5

// Whether the message names the marker, has no long pause, and starts when it's due.
pub spec fn are_pair(recorded: [Frame], marker_at: Int, message_at: Int, rate: Rate?) -> Bool {
  0 <= marker_at < message_at < recorded.size
    and recorded[marker_at] is :marker(pulse)
    and recorded[message_at] is :details(received)
    and received.trial.marker == pulse.value
    and received.longest_gap <= 5 * received.spacing
    and if received.trial.quiet_ms == 0 {
      message_at == marker_at + 1 and received.start - pulse.onset <= 5 * received.spacing
    } else {
      rate is some(known)
        and -5000 * received.spacing
          <= lateness_spec(received, pulse, known)
          <= 5000 * received.spacing
        and every at in marker_at + 1..message_at { may_lie_between(recorded[at], pulse) }
    }
}

pub spec fn lateness_spec(received: Received, marker: Pulse, rate: Int) -> Int {
  1000 * (received.start - marker.onset) - received.trial.quiet_ms * rate
}

spec fn may_lie_between(frame: Frame, marker: Pulse) -> Bool {
  frame is :damaged(_) or (frame is :marker(other) and other.value != marker.value)
}

pub spec fn message_of(recorded: [Frame], marker_at: Int, rate: Rate?) -> Int? {
  opaque

  claim every at: Int { (result == at) == are_pair(recorded, marker_at, at, rate) }

  range_list(0, recorded.size).find_where(at => are_pair(recorded, marker_at, at, rate))
}

pub spec fn has_marker(recorded: [Frame], message_at: Int, rate: Rate?) -> Bool {
  any at in 0..message_at { are_pair(recorded, at, message_at, rate) }
}

// Whether some message has a quiet time, which can't be measured without the rate.
pub fn needs_rate(recorded: [Frame]) -> Bool {
  recorded.any(frame => frame is :details(received) and received.trial.quiet_ms > 0)
}

// For each frame that's a marker with its own message, the position of that message.
pub fn find_messages(recorded: [Frame], rate: Rate?) -> List<Int?> {
  claim result.size == recorded.size
  claim every at, found in result { found == message_of(recorded, at, rate) }

  var found: List<Int?> = List.filled(recorded.size, none)
  for at in 0..recorded.size {
    invariant every marker_at, so_far in found {
      so_far
        == if message_of(recorded, marker_at, rate) is some(end) and end < at {
          some(end)
        } else {
          none
        }
    }

    if find_marker(recorded, at, rate) is some(marker_at) { found[marker_at] = at }
  }

  found
}

// Returns none unless this frame is a trial's message, and its marker arrived.
pub fn find_marker(recorded: [Frame], message_at: Size, rate: Rate?) -> Int? {
  claim every at: Int { (result == at) == are_pair(recorded, at, message_at, rate) }

  :details(received) = recorded[message_at] else return none
  at = if received.trial.quiet_ms == 0 {
    message_at - 1
  } else {
    try recorded[..message_at].find_last_where(frame => ends_search(frame, received.trial))
  }

  some(:marker(pulse)) = recorded.get(at) else return none
  if pulse.value == received.trial.marker and is_on_time(received, pulse, rate) { at } else { none }
}

fn ends_search(frame: Frame, trial: Trial) -> Bool {
  match frame {
    :marker(pulse) => pulse.value == trial.marker
    :header(_) | :details(_) => true
    :damaged(_) => false
  }
}

// Without this test, a dropout from one trial into the next would join the two. It may even start
// inside the message, and leave a good checksum, since a plan's messages all begin alike.
fn is_on_time(received: Received, marker: Pulse, rate: Rate?) -> Bool {
  limit = max_spacings_in_gap * received.spacing
  if received.longest_gap > limit { return false }
  if received.trial.quiet_ms == 0 { return received.start - marker.onset <= limit }
  rate is some(known) and lateness(received, marker, known).abs() <= 1000 * limit
}

// Whether this pulse came before any marker could that's on time for the message.
pub fn is_too_early(pulse: Pulse, received: Received, rate: Rate) -> Bool {
  lateness(received, pulse, rate) > 1000 * max_spacings_in_gap * received.spacing
}

// How long after its quiet time a message starts, if that runs from this marker. A quiet time is
// seldom a whole number of samples, so this counts in thousandths of one.
fn lateness(received: Received, marker: Pulse, rate: Rate) -> Int {
  1000 * (received.start - marker.onset) - received.trial.quiet_ms * rate
}

// Whether these may be the two parts of one marker that a dropout has split.
pub fn may_be_split(first: Pulse, second: Pulse, spacing: Int) -> Bool {
  claim result == may_be_split_spec(first, second, spacing)

  first.value == second.value and second.onset - first.onset <= max_spacings_in_gap * spacing
}

pub spec fn may_be_split_spec(first: Pulse, second: Pulse, spacing: Int) -> Bool {
  first.value == second.value and second.onset <= first.onset + 5 * spacing
}

// Neither a message's lateness nor a gap inside it could hold another trial. Even the shortest,
// with its own marker, takes over twice as long at that spacing.
pub proof fn no_gap_hides_a_trial(received: Received, marker: Pulse, rate: Rate?, lost: Trial) {
  require received.spacing > 0 and is_on_time(received, marker, rate)

  spec length = (1 + layout.of_message(:trial(lost)).size) * received.spacing
  claim 2 * lateness_spec(received, marker, rate else 0) < 1000 * length
    and 2 * received.longest_gap < length
}
