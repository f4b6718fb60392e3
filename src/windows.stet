// Works out the stretch of a recording in which a trial's response may come.
import ./filter { Pulse }
import ./frames { Frame }
import ./pairing
import ./settings { Settings, given_label }
import ./timeline { Timeline }

// The frames in a trial's window, which begin right after its marker, and whether the recording
// stops before the window does.
pub data Window { stimulus: Pulse, frames: [Frame], is_cut_off: Bool }

pub fn of_trial(timeline: Timeline, marker_at: Size, own_message_at: Size) -> Window {
  proved require marker_at < own_message_at < timeline.frames.size

  :marker(stimulus) = timeline.frames[marker_at] else panic("a window starts at a marker")
  end = window_end(timeline, stimulus, marker_at, own_message_at)
  is_cut_off = end == timeline.frames.size
    and outlasts_recording(stimulus, timeline.sample_count, timeline.settings)
  Window { stimulus, frames: timeline.frames[marker_at + 1..end], is_cut_off }
}

// The first frame after a trial's marker that can't be its response, nor can any later one. Unless
// the user gave a window, that's the trial's own message.
fn window_end(timeline: Timeline, stimulus: Pulse, marker_at: Size, own_message_at: Size) -> Int {
  proved require marker_at < own_message_at < timeline.frames.size
  proved require timeline.frames[marker_at] == :marker(stimulus)
  claim result == window_end_spec(timeline.frames, marker_at, own_message_at, timeline.settings)

  timer = timeline.settings.timer else return own_message_at
  window_ms = timer.window_ms else return own_message_at
  for at in marker_at + 1..timeline.frames.size {
    // Another trial's message shows that its marker has been sent, even if a dropout hid it.
    if at > own_message_at and timeline.frames[at] is :details(_) { return at }
    :marker(pulse) = timeline.frames[at] else continue

    // A window is seldom a whole number of samples, so this counts in thousandths of one.
    if 1000 * (pulse.onset - stimulus.onset) > window_ms * timer.rate { return at }

    is_trials = timeline.settings.label(pulse) is none or timeline.message_at[at] is not none
    if at > own_message_at and is_trials { return at }
  }

  timeline.frames.size
}

// Whether the user gave a window, and the recording lacks the last sample of this marker's.
fn outlasts_recording(stimulus: Pulse, sample_count: Size, settings: Settings) -> Bool {
  claim result == outlasts_recording_spec(stimulus, sample_count, settings)

  timer = settings.timer else return false
  window_ms = timer.window_ms else return false
  last_sample = stimulus.onset + window_ms * timer.rate / 1000
  last_sample >= sample_count
}

// The first frame that closes the trial's window, or else the end of the recording.
pub spec fn window_end_spec(
  recorded: [Frame],
  marker_at: Int,
  own_message_at: Int,
  settings: Settings,
) -> Int {
  opaque

  claim if 0 <= marker_at < recorded.size {
    marker_at < result <= recorded.size
      and (result == recorded.size
        or closes_window(recorded, marker_at, own_message_at, result, settings))
      and every at in marker_at + 1..result {
        not closes_window(recorded, marker_at, own_message_at, at, settings)
      }
  }

  range_list(0, recorded.size).find_where(
    at => marker_at < at and closes_window(recorded, marker_at, own_message_at, at, settings)
  ) else recorded.size
}

// Whether this frame is too late for the trial's window, or shows that the next trial has begun.
spec fn closes_window(
  recorded: [Frame],
  marker_at: Int,
  own_message_at: Int,
  at: Int,
  settings: Settings,
) -> Bool {
  window_ms = settings.timer?.window_ms else return at == own_message_at
  match recorded.get(at) {
    some(:marker(pulse)) => {
      is_late = recorded.get(marker_at) is some(:marker(stimulus))
        and settings.rate() is some(rate)
        and (pulse.onset - stimulus.onset) * 1000 > window_ms * rate
      is_trials = given_label(pulse, settings) is none
        or pairing.message_of(recorded, at, settings.rate()) is not none
      is_late or (own_message_at < at and is_trials)
    }
    some(:details(_)) => own_message_at < at
    else => false
  }
}

pub spec fn outlasts_recording_spec(
  stimulus: Pulse,
  sample_count: Int,
  settings: Settings,
) -> Bool {
  opaque
  settings.timer?.window_ms is some(window_ms)
    and settings.rate() is some(rate)
    and 1000 * (sample_count - stimulus.onset) <= window_ms * rate
}

// A window ends by the marker of any later trial, so no response can count for two trials.
pub proof fn windows_never_overlap(
  recorded: [Frame],
  first: Size,
  later: Size,
  settings: Settings,
) {
  claim if first < later and pairing.message_of(recorded, later, settings.rate()) is not none {
    if pairing.message_of(recorded, first, settings.rate()) is some(end) {
      window_end_spec(recorded, first, end, settings) <= later
    }
  }
}
