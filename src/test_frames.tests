// Builds the frames of a recording, for the tests that start from those and not from samples.
import ./filter { Pulse }
import ./frames { Frame, Received }
import ./message { PlanId, Trial }

// Each value lasts for this many samples, unless a test says otherwise.
const hold = 8
const spacing = 10

pub fn marker(value: u8, onset: Size, is_exact: Bool = true, length: Size = hold) -> Frame {
  :marker(Pulse { value, onset, settled: onset, end: onset + length, is_exact })
}

pub fn details_of(trial: Trial, start: Size, longest_gap: Int = spacing) -> Frame {
  :details(Received { trial, start, spacing, longest_gap, shortest_length: hold })
}

// The details of a trial whose marker is 5.
pub fn details(
  block: Int,
  number: Int,
  start: Size,
  take values: List<Text>,
  plan: PlanId = 1,
  longest_gap: Int = spacing,
  quiet_ms: Int = 0,
) -> Frame {
  details_of(Trial { plan, block, number, marker: 5, quiet_ms, values }, start, longest_gap)
}
