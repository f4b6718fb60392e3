// Finds the values in a recording, a sample at a time, and leaves out the glitches between them.
//
// A number is steady once it has lasted for more than `glitch` samples. Samples count from 0.
import ./wire { rest }

// A value that was on the lines. It was steady from `settled` on.
//
// If the lines went there from a steady rest within `glitch` samples, `is_exact` is true and
// `onset` is the first sample in which any of them had changed. Otherwise `onset` is the same as
// `settled`.
pub data Pulse { value: u8, onset: Size, settled: Size, is_exact: Bool }

// More than `glitch` samples in a row in which nothing was steady, up to but not including `end`.
pub data Noise { start: Size, end: Size }

pub type Filter {
  pub readonly glitch: Size,
  pub readonly pulses: List<Pulse> = [],
  pub readonly position: Size = 0,  // How many samples have been added.
  noise: List<Noise> = [],
  run_value: u8 = rest,  // The number in the latest sample, which has lasted since `run_start`.
  run_start: Size = 0,
  steady_end: Size = 0,       // The sample after the last one that's known to be steady.
  was_resting: Bool = false,  // Whether that steady sample was 0.
  open_value: u8 = rest,      // The last pulse's value, until the lines touch 0.
}

pub fn Filter.new(glitch: Size) -> Filter { Filter { glitch } }

pub fn Filter.add(edit self, sample: u8) {
  if sample != @run_value {
    @run_value = sample
    @run_start = @position
  }

  // Even a single 0 ends a value, so that two equal ones are never merged.
  if sample == rest { @open_value = rest }

  @position += 1
  if @position - @run_start <= @glitch { return }

  is_slow = @run_start - @steady_end > @glitch
  if is_slow { @noise.push(Noise { start: @steady_end, end: @run_start }) }
  if sample != @open_value {
    is_exact = @was_resting and not is_slow
    onset = if is_exact { @steady_end } else { @run_start }
    @pulses.push(Pulse { value: sample, onset, settled: @run_start, is_exact })
    @open_value = sample
  }

  @steady_end = @position
  @was_resting = sample == rest
}

// Every noisy stretch, if the recording ends here.
pub fn Filter.all_noise(self) -> List<Noise> {
  if @position - @steady_end <= @glitch { return @noise }
  @noise + [Noise { start: @steady_end, end: @position }]
}
