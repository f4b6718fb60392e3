// Finds each trial's response, and decides whether it's certain.
import ./filter { Pulse }
import ./frames { Frame }
import ./lost_markers
import ./message { Header }
import ./pairing
import ./recording { Rate }
import ./settings { Settings, given_label, wants_responses }
import ./timeline { Timeline }
import ./windows

// A response's marker, and how long after its trial's marker it came.
pub data Response { marker: u8, micros: Int }

// A miss has no response, and can be uncertain too.
pub data Finding { response: Response? = none, is_uncertain: Bool = false }

// `header` is the latest before the marker, and `would_be_ok` says that the row has no other flag.
// Only such a row is checked for a lost trial's response.
pub fn find(
  timeline: Timeline,
  marker_at: Size,
  message_at: Size,
  header: read Header?,
  would_be_ok: Bool,
) -> Finding {
  proved require pairing.are_pair(timeline.frames, marker_at, message_at, timeline.settings.rate())
  claim is_finding_for(
    timeline.frames, timeline.sample_count, timeline.settings, marker_at, message_at, header,
    would_be_ok, result,
  )

  claim is_within_window(result.response, timeline.settings)

  settings = timeline.settings
  timer = settings.timer else return Finding {}
  if timer.responses.is_empty() { return Finding {} }

  window = windows.of_trial(timeline, marker_at, message_at)
  first = window.frames.find_where(frame => is_response(frame, settings)) else return Finding {
    is_uncertain: window.is_cut_off or has_flagged_marker(window.frames, settings),
  }

  :marker(press) = window.frames[first] else panic("a response is a marker")
  micros = to_micros(press.onset - window.stimulus.onset, timer.rate)
  response_at = marker_at + 1 + first
  is_uncertain = has_flagged_marker(window.frames[..=first], settings)
    or (would_be_ok and lost_markers.may_be_anothers(timeline, message_at, response_at, header))
  Finding { response: Response { marker: press.value, micros }, is_uncertain }
}

fn is_response(frame: Frame, settings: Settings) -> Bool {
  frame is :marker(pulse) and settings.label(pulse) == :response
}

// No marker in a window has a message, so its row is flagged unless it's exact and has a label.
fn has_flagged_marker(window: [Frame], settings: Settings) -> Bool {
  window.any(
    frame => frame is :marker(pulse) and (not pulse.is_exact or settings.label(pulse) is none)
  )
}

fn to_micros(samples: Size, rate: Rate) -> Int {
  claim is_rounded_time(result, samples, rate)

  samples.mul_div(1_000_000, rate, :half_up) else panic("no trial lasts for 290,000 years")
}

// README.md's rules for a trial's response and for `uncertain_response`.
pub spec fn is_finding_for(
  recorded: [Frame],
  sample_count: Int,
  settings: Settings,
  marker_at: Int,
  message_at: Int,
  header: Header?,
  would_be_ok: Bool,
  finding: Finding,
) -> Bool {
  some(:marker(pulse)) = recorded.get(marker_at) else return false
  end = windows.window_end_spec(recorded, marker_at, message_at, settings)
  window = recorded[marker_at + 1..end]
  is_unfinished = wants_responses(settings)
    and finding.response is none
    and end == recorded.size
    and windows.outlasts_recording_spec(pulse, sample_count, settings)
  may_be_anothers = would_be_ok
    and window.find_where(frame => is_response_spec(frame, settings)) is some(first)
    and lost_markers.may_be_anothers_spec(
      recorded,
      message_at,
      marker_at + 1 + first,
      header,
      settings,
    )
  is_first_response(finding.response, pulse, window, settings)
    and finding.is_uncertain
      == (is_in_doubt_for_marker(window, settings) or may_be_anothers or is_unfinished)
}

pub spec fn is_within_window(found: Response?, settings: Settings) -> Bool {
  if found is some(response) and settings.timer?.window_ms is some(window_ms) {
    response.micros <= 1000 * window_ms
  }
}

spec fn is_first_response(
  found: Response?,
  stimulus: Pulse,
  window: [Frame],
  settings: Settings,
) -> Bool {
  opaque
  first = window.find_where(frame => is_response_spec(frame, settings)) else return found is none
  window[first] is :marker(pulse)
    and found is some(response)
    and response.marker == pulse.value
    and settings.rate() is some(rate)
    and is_rounded_time(response.micros, pulse.onset - stimulus.onset, rate)
}

// Whether these samples take this long, to the nearest microsecond, with a half rounded up.
spec fn is_rounded_time(micros: Int, samples: Int, rate: Int) -> Bool {
  -rate < 2 * (micros * rate - samples * 1_000_000) <= rate
}

// Whether responses were asked for, and an inexact or unknown marker has none before it.
spec fn is_in_doubt_for_marker(window: [Frame], settings: Settings) -> Bool {
  opaque
  wants_responses(settings) and any at, frame in window {
    frame is :marker(pulse)
      and (not pulse.is_exact or given_label(pulse, settings) is none)
      and every earlier in 0..at { not is_response_spec(window[earlier], settings) }
  }
}

spec fn is_response_spec(frame: Frame, settings: Settings) -> Bool {
  frame is :marker(pulse) and given_label(pulse, settings) == :response
}
