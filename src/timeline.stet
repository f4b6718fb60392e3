// A recording's frames, with all that has to be known of them before its rows can be worked out.
import ./frames { Frame }
import ./pairing
import ./settings { Settings }

pub type Timeline {
  pub readonly frames: [Frame],
  pub readonly sample_count: Size,
  pub readonly settings: Settings,
  pub readonly message_at: List<Int?>,  // For each frame that's a marker, where its own message is.
  pub readonly trial_markers: Set<u8>,  // The markers that the readable messages name.
}
  claim @message_at.size == @frames.size
  claim every at, found in @message_at {
    found == pairing.message_of(@frames, at, @settings.rate())
  }
  claim every value: u8 { @trial_markers.has(value) == is_trial_marker(@frames, value) }

pub fn Timeline.new(recorded: [Frame], sample_count: Size, settings: Settings) -> Timeline {
  claim identical(result.frames, recorded)
    and result.sample_count == sample_count
    and identical(result.settings, settings)

  var trial_markers = Set<u8>()
  for frame in recorded {
    if frame is :details(received) { trial_markers.add(received.trial.marker) }
  }

  message_at = pairing.find_messages(recorded, settings.rate())
  Timeline { frames: recorded, sample_count, settings, message_at, trial_markers }
}

pub spec fn is_trial_marker(recorded: [Frame], value: u8) -> Bool {
  any frame in recorded {
    frame is :details(received) and received.trial.marker == value
  }
}
