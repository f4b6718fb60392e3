// Groups a recording's pulses into markers and messages.
import ./columns
import ./filter { Pulse }
import ./message { Header, Trial }
import ./wire { Symbol }

// `start` is the onset of the message's first symbol. A gap is the number of samples from one of
// its symbols to the next, and `spacing` is the median gap.
pub data Received { trial: Trial, start: Size, spacing: Int, longest_gap: Int }

pub type Frame = marker(Pulse) | header(Header) | details(Received) | damaged(start: Size)

pub spec fn markers_in(frames: [Frame]) -> [Pulse] {
  frames.filter_map(frame => if frame is :marker(pulse) { some(pulse) } else { none })
}

pub spec fn headers_in(frames: [Frame]) -> [Header] {
  frames.filter_map(frame => if frame is :header(header) { some(header) } else { none })
}

pub spec fn trials_in(frames: [Frame]) -> [Trial] {
  frames.filter_map(frame => if frame is :details(received) { some(received.trial) } else { none })
}

// A message stops at its end symbol, or where a marker or another message cuts it short. So damage
// never spreads to the next one.
pub fn split(pulses: [Pulse]) -> List<Frame> {
  // Every marker is kept as it is, and nothing else becomes one.
  claim markers_in(result) == pulses.filter(pulse => pulse.value < 128)

  var frames = List<Frame>(), unfinished = List<Pulse>()
  for pulse in pulses {
    is_marker = Symbol.of(pulse.value) is none
    if is_marker or pulse.value == message.header_start or pulse.value == message.trial_start {
      finish_message(edit frames, edit unfinished)
    }

    if is_marker { frames.push(:marker(pulse)) } else { unfinished.push(pulse) }
    if pulse.value == message.end { finish_message(edit frames, edit unfinished) }
  }

  finish_message(edit frames, edit unfinished)
  frames
}

fn finish_message(edit frames: List<Frame>, edit unfinished: List<Pulse>) {
  claim markers_in(frames) == markers_in(old frames)

  if unfinished.is_empty() { return }
  frames.push(read_message(unfinished))
  unfinished.clear()
}

fn read_message(pulses: [Pulse]) -> Frame {
  claim result is not :marker(_)

  start = pulses[0].onset
  match message.decode(pulses.map(pulse => Symbol(pulse.value))) {
    some(:header(header)) if columns.are_usable(header.names()) => :header(header)
    some(:trial(trial)) => :details(with_timing(trial, pulses))
    else => :damaged(start)
  }
}

fn with_timing(trial: Trial, pulses: [Pulse]) -> Received {
  gaps = List.filled_by(pulses.size - 1, at => pulses[at + 1].onset - pulses[at].onset).sorted()

  // A mean would grow with the very pause that it's meant to show up.
  spacing = gaps[gaps.size / 2]
  Received { trial, start: pulses[0].onset, spacing, longest_gap: gaps[gaps.size - 1] }
}
