// Groups a recording's pulses into markers and messages.
part frames_proofs

import ./columns
import ./filter { Pulse }
import ./layout
import ./message { Header, Message, Trial }
import ./wire { Symbol }

// `start` is the onset of the message's first symbol. A gap is the number of samples from one of
// its symbols to the next, and `spacing` is the median gap. `shortest_length` is how many samples
// its shortest symbol lasted.
pub data Received {
  trial: Trial,
  start: Size,
  spacing: Int,
  longest_gap: Int,
  shortest_length: Int,
}

pub type Frame = marker(Pulse) | header(Header) | details(Received) | damaged(start: Size)

pub spec fn markers_in(frames: [Frame]) -> [Pulse] {
  frames.filter_map(frame => if frame is :marker(pulse) { some(pulse) } else { none })
}

pub spec fn headers_in(frames: [Frame]) -> [Header] {
  frames.filter_map(frame => if frame is :header(header) { some(header) } else { none })
}

pub spec fn trials_in(frames: [Frame]) -> [Trial] {
  frames.filter_map(frame => if frame is :details(received) { some(received.trial) } else { none })
}

// Whether one frame ends, or the next begins, just before this pulse.
spec fn is_cut(pulses: [Pulse], at: Int) -> Bool {
  if at <= 0 or at >= pulses.size { return true }
  pulses[at - 1].value is 0..=127 | 131 or pulses[at].value is 0..=127 | 129 | 130
}

spec fn is_uncut(pulses: [Pulse], start: Int, end: Int) -> Bool {
  every at in start + 1..end { not is_cut(pulses, at) }
}

spec fn frames_before(pulses: [Pulse], end: Int) -> Int {
  range_list(0, end).count(at => is_cut(pulses, at))
}

// Whether each stretch from one cut to the next, up to `limit`, has its frame in its place.
spec fn are_frames_of(pulses: [Pulse], limit: Int, frames: [Frame]) -> Bool {
  opaque
  limit <= pulses.size and frames.size == frames_before(pulses, limit) and every end in 1..=limit {
    every start in 0..end {
      if is_cut(pulses, start) and is_cut(pulses, end) and is_uncut(pulses, start, end) {
        frames.get(frames_before(pulses, start)) is some(frame)
          and is_frame_of(pulses[start..end], frame)
      }
    }
  }
}

spec fn is_frame_of(pulses: [Pulse], frame: Frame) -> Bool {
  opaque
  if frame is :marker(pulse) { return pulses == [pulse] and pulse.value < 128 }
  if pulses.is_empty() or not every pulse in pulses { pulse.value >= 128 } { return false }

  symbols = pulses.map(pulse => Symbol(max(pulse.value, 128)))
  (frame is :damaged(_) or layout.is_sealed(symbols))
    and (if frame is :details(received) { has_timing_of(pulses, received) })
    and every sent: Message {
      if symbols == layout.of_message(sent) { carries(frame, sent) }
    }
}

spec fn carries(frame: Frame, sent: Message) -> Bool {
  match sent {
    :trial(trial) => frame is :details(received) and received.trial == trial
    :header(header) => if columns.can_be_columns(header.details.map(detail => detail.name)) {
      frame == :header(header)
    } else {
      frame is :damaged(_)
    }
  }
}

spec fn gaps_in(pulses: [Pulse]) -> [Int] {
  range_list(0, pulses.size - 1).map(at => pulses[at + 1].onset - pulses[at].onset)
}

spec fn has_timing_of(pulses: [Pulse], received: Received) -> Bool {
  gaps = gaps_in(pulses)
  pulses.first()?.onset == received.start
    and gaps.has(received.longest_gap)
    and (every gap in gaps { gap <= received.longest_gap })
    and is_median(received.spacing, gaps)
    and (any pulse in pulses { pulse.end - pulse.onset == received.shortest_length })
    and (every pulse in pulses { pulse.end - pulse.onset >= received.shortest_length })
}

spec fn is_median(median: Int, gaps: [Int]) -> Bool {
  2 * gaps.count(gap => gap < median) <= gaps.size
    and 2 * gaps.count(gap => gap > median) <= gaps.size
}

// The cuts fall at both ends of a whole message, and nowhere inside it, whatever is around it.
pub proof fn whole_message_is_one_frame(pulses: [Pulse], start: Size, end: Size, sent: Message) {
  require start <= end <= pulses.size
  require pulses[start..end].map(pulse => pulse.value) == layout.of_message(sent)
  claim is_cut(pulses, start) and is_cut(pulses, end) and is_uncut(pulses, start, end)
}

// A message stops at its end symbol, or where a marker or another message cuts it short. So damage
// never spreads to the next one.
pub fn split(pulses: [Pulse]) -> List<Frame> {
  // Every marker is kept as it is, and nothing else becomes one.
  claim markers_in(result) == pulses.filter(pulse => pulse.value < 128)

  // No pulse is skipped, and a whole message is read as what was sent, with its true timing.
  claim are_frames_of(pulses, pulses.size, result)

  var frames = List<Frame>(), unfinished = List<Pulse>()
  for at, pulse in pulses {
    spec start = at - unfinished.size

    invariant start >= 0 and unfinished == pulses[start..at]
    invariant is_cut(pulses, start) and is_uncut(pulses, start, at)
    invariant every each in unfinished { each.value >= 128 and each.value != 131 }
    invariant are_frames_of(pulses, start, frames)

    spec before = frames
    is_marker = Symbol.of(pulse.value) is none
    if is_marker or pulse.value == message.header_start or pulse.value == message.trial_start {
      finish_message(edit frames, edit unfinished)
      proof one_more_frame(pulses, start, at, before, frames)
    }

    if is_marker { frames.push(:marker(pulse)) } else { unfinished.push(pulse) }
    if pulse.value == message.end { finish_message(edit frames, edit unfinished) }
  }

  finish_message(edit frames, edit unfinished)
  frames
}

fn finish_message(edit frames: List<Frame>, edit unfinished: List<Pulse>) {
  claim markers_in(frames) == markers_in(old frames)
  claim unfinished.is_empty()
  claim is_next_frame(old unfinished, old frames, frames)

  if unfinished.is_empty() { return }
  frames.push(read_message(unfinished))
  unfinished.clear()
}

fn read_message(pulses: [Pulse]) -> Frame {
  claim result is not :marker(_) and is_frame_of(pulses, result)

  start = pulses[0].onset
  match message.decode(pulses.map(pulse => Symbol(pulse.value))) {
    some(:header(header)) if columns.are_usable(header.names()) => :header(header)
    some(:trial(trial)) => :details(with_timing(trial, pulses))
    else => :damaged(start)
  }
}

fn with_timing(trial: Trial, pulses: [Pulse]) -> Received {
  claim result.trial == trial and has_timing_of(pulses, result)

  gaps = List.filled_by(pulses.size - 1, at => pulses[at + 1].onset - pulses[at].onset).sorted()

  // Sorting keeps the same gaps, so their longest and their median are the message's.
  prove is_permutation(gaps, gaps_in(pulses))

  // A mean would grow with the very pause that it's meant to show up.
  spacing = gaps[gaps.size / 2]
  proof middle_is_median(gaps, spacing)
  longest_gap = gaps[gaps.size - 1]
  shortest_length = pulses.map(pulse => pulse.length()).min() else panic("a message has symbols")
  Received { trial, start: pulses[0].onset, spacing, longest_gap, shortest_length }
}
