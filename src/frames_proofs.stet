// Lemmas for the proof of `split`.
part of frames

// Whether these pulses have added their frame, if there are any.
spec fn is_next_frame(pulses: [Pulse], before: [Frame], after: [Frame]) -> Bool {
  if pulses.is_empty() { return after == before }
  after.last() is some(frame) and after == before + [frame] and is_frame_of(pulses, frame)
}

proof fn one_more_frame(pulses: [Pulse], start: Int, end: Int, before: [Frame], after: [Frame]) {
  require 0 <= start <= end <= pulses.size
  require is_cut(pulses, start) and is_cut(pulses, end) and is_uncut(pulses, start, end)
  require are_frames_of(pulses, start, before) and is_next_frame(pulses[start..end], before, after)
  claim are_frames_of(pulses, end, after)

  if start < end { counts_one_frame(pulses, start, end) }
}

proof fn counts_one_frame(pulses: [Pulse], start: Int, end: Int) {
  require 0 <= start < end and is_cut(pulses, start) and is_uncut(pulses, start, end)
  decreases end
  claim frames_before(pulses, end) == frames_before(pulses, start) + 1

  if end > start + 1 { counts_one_frame(pulses, start, end - 1) }
}

proof fn middle_is_median(gaps: [Int], median: Int) {
  require gaps.size > 0 and median == gaps[gaps.size / 2]
  require every j in 0..gaps.size {
    every i in 0..j { gaps[i] <= gaps[j] }
  }

  claim is_median(median, gaps)

  middle = gaps.size / 2
  count_join(gaps[..middle], gaps[middle..], gap => gap < median)
}
