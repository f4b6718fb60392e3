// Finds the trials whose details may be stale. A sender that's stuck on an old message gives it a
// good checksum and a good place, so only the trial's number can show it up.
import ./filter { Pulse }
import ./frames { Frame, Received }
import ./message { Trial }
import ./pairing
import ./settings { Settings, given_label }

// `earlier` has the frames before the trial's row, and `previous` is the last trial among them.
pub fn is_out_of_order(
  earlier: [Frame],
  marker: Pulse?,
  received: Received,
  previous: read Trial?,
  settings: Settings,
) -> Bool {
  claim result == is_out_of_order_spec(earlier, marker, received, previous, settings)

  if goes_back(received.trial, previous) { return true }

  // If no number is left for an earlier marker's trial, its unreadable message may have been this.
  skips_none(received.trial, previous)
    and marker is some(pulse)
    and has_flagged_twin(earlier, pulse, received.spacing, settings)
}

fn goes_back(trial: Trial, previous: read Trial?) -> Bool {
  previous is some(other) and other.plan == trial.plan and trial.number <= other.number
}

fn skips_none(trial: Trial, previous: read Trial?) -> Bool {
  trial.number == 1
    or (previous is some(other) and other.plan == trial.plan and other.number == trial.number - 1)
}

// Whether another marker of this value has gone without details since the last readable message.
fn has_flagged_twin(earlier: [Frame], pulse: Pulse, spacing: Int, settings: Settings) -> Bool {
  if settings.label(pulse) is not none { return false }

  last_message = earlier.find_last_where(frame => frame is :header(_) | :details(_))
  start = if last_message is some(at) { at + 1 } else { 0 }
  earlier[start..].any(
    frame => frame is :marker(other)
      and other.value == pulse.value
      and not pairing.may_be_split(other, pulse, spacing)
  )
}

// README.md's rule for `out_of_order`.
pub spec fn is_out_of_order_spec(
  earlier: [Frame],
  marker: Pulse?,
  received: Received,
  previous: Trial?,
  settings: Settings,
) -> Bool {
  is_repeat = skips_none_spec(received.trial, previous)
    and marker is some(pulse)
    and has_flagged_twin_spec(earlier, pulse, received.spacing, settings)
  goes_back_spec(received.trial, previous) or is_repeat
}

spec fn goes_back_spec(trial: Trial, previous: Trial?) -> Bool {
  previous is some(other) and other.plan == trial.plan and other.number >= trial.number
}

spec fn skips_none_spec(trial: Trial, previous: Trial?) -> Bool {
  trial.number == 1
    or (previous is some(other) and other.plan == trial.plan and other.number + 1 == trial.number)
}

// Whether a marker of this value, which is neither plain nor a response, came after the last
// readable message and over five spacings before this one.
spec fn has_flagged_twin_spec(
  earlier: [Frame],
  pulse: Pulse,
  spacing: Int,
  settings: Settings,
) -> Bool {
  opaque
  any at, frame in earlier {
    frame is :marker(other)
      and other.value == pulse.value
      and given_label(other, settings) is none
      and not pairing.may_be_split_spec(other, pulse, spacing)
      and every later in at + 1..earlier.size { earlier[later] is :marker(_) | :damaged(_) }
  }
}
