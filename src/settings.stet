// What the user has said about a recording.
import ./filter { Pulse }
import ./recording { Rate }
import ./wire { Marker }

pub data Settings { glitch: Size, plain: List<Marker> = [], timer: Timer? = none }

// The recording's rate, and the settings that mean nothing without it.
pub data Timer { rate: Rate, responses: List<Marker> = [], window_ms: WindowMillis? = none }
  where window_ms is none or not responses.is_empty()

// How long after its marker a trial's response may come.
pub type WindowMillis = Int where 1 <= it <= 60_000

// The kinds of marker that aren't meant to have details.
pub type Label = plain | response

pub fn Settings.rate(self) -> Rate? { @timer?.rate }

pub fn Settings.label(self, pulse: Pulse) -> Label? {
  claim result == given_label(pulse, self)

  if @timer is some(timer) and timer.responses.any(marker => marker == pulse.value) {
    return :response
  }

  if @plain.any(marker => marker == pulse.value) { :plain } else { none }
}

pub spec fn given_label(pulse: Pulse, settings: Settings) -> Label? {
  if settings.timer is some(timer) and any marker in timer.responses { marker == pulse.value } {
    return :response
  }

  if any marker in settings.plain { marker == pulse.value } { :plain } else { none }
}

pub spec fn wants_responses(settings: Settings) -> Bool {
  settings.timer is some(timer) and timer.responses.size > 0
}
