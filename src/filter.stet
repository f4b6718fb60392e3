// Finds the values in a recording, a sample at a time, and leaves out the glitches between them.
//
// A number is steady once it has lasted for more than `glitch` samples. Samples count from 0.
import ./wire { rest }

// A value that was on the lines. It became steady at `settled`, and `end` is the sample after its
// last steady one, so a flicker that doesn't split the value lies between the two.
//
// If the lines went there from a steady rest within `glitch` samples, `is_exact` is true and
// `onset` is the first sample in which any of them had changed. Otherwise `onset` is the same as
// `settled`.
pub data Pulse { value: u8, onset: Size, settled: Size, end: Size, is_exact: Bool }

pub fn Pulse.length(self) -> Int { @end - @onset }

// More than `glitch` samples in a row in which nothing was steady, up to but not including `end`.
// The zeros that begin a recording are never part of it, since the rest may have begun long before.
pub data Noise { start: Size, end: Size }

pub type Filter {
  pub readonly glitch: Size,
  pub readonly pulses: List<Pulse> = [],
  pub readonly position: Size = 0,  // How many samples have been added.
  noise: List<Noise> = [],
  run_value: u8 = rest,  // The number in the latest sample, which has lasted since `run_start`.
  run_start: Size = 0,
  first_change: Size = 0,     // The first sample that isn't 0, once there has been one.
  steady_end: Size = 0,       // The sample after the last one that's known to be steady.
  was_resting: Bool = false,  // Whether that steady sample was 0.
  open_value: u8 = rest,      // The last pulse's value, until the lines touch 0.
  samples: ProofOnly<List<u8>> = proof_only([]),
}
  claim @samples.size == @position and @run_start <= @position and @steady_end <= @position

  // No glitch becomes a pulse, and an exact onset is the very sample that ended a steady rest.
  claim every pulse in @pulses { is_true_to(@samples, @glitch, pulse) }

  // A glitch never costs a pulse its exact onset.
  claim every pulse in @pulses {
    if not pulse.is_exact { not follows_rest(@samples, @glitch, pulse.settled) }
  }

  // Pulses are in order, and none is reported twice.
  claim every at in 1..@pulses.size { @pulses[at - 1].settled < @pulses[at].settled }

  // A pulse ends on a steady sample of its value, and before the next pulse or any 0.
  claim every pulse in @pulses { lasts_until_end(@samples, @glitch, pulse) }
  claim every at in 1..@pulses.size { @pulses[at - 1].end <= @pulses[at].settled }

  // Every steady sample but 0 is in a pulse, so none ends too early.
  claim every end in 1..=@position {
    if @samples[end - 1] != 0 and holds(@samples, end - @glitch - 1, end, @samples[end - 1]) {
      any pulse in @pulses { pulse.settled < end <= pulse.end }
    }
  }

  // A flicker never makes two values of one: equal neighbors have a 0 between them.
  claim every at in 1..@pulses.size {
    if @pulses[at - 1].value == @pulses[at].value {
      touches_zero(@samples, @pulses[at - 1].settled, @pulses[at].settled)
    }
  }

  // What the other fields mean.
  claim if @pulses.last() is some(pulse) { pulse.end <= @steady_end }
  claim holds(@samples, @run_start, @position, @run_value)
  claim if @run_start > 0 {
    @run_start < @position and @samples[@run_start - 1] != @run_value
  }
  claim if @position - @run_start > @glitch {
    @steady_end == @position and @was_resting == (@run_value == rest) and @open_value == @run_value
  } else {
    @steady_end <= @run_start
  }
  claim if @was_resting {
    holds(@samples, @steady_end - @glitch - 1, @steady_end, rest)
      and (@steady_end == @position or @samples[@steady_end] != rest)
  }
  claim every end in 0..=@position {
    if holds(@samples, end - @glitch - 1, end, rest) {
      end <= @steady_end and (@was_resting or end + @glitch < @steady_end)
    }
  }
  claim if @open_value != rest {
    is_still_on(@samples, @pulses, @open_value)
  } else if @pulses.last() is some(pulse) {
    touches_zero(@samples, pulse.settled, @position)
  }

// Whether the recording has this value in every sample of start..end.
spec fn holds(samples: [u8], start: Int, end: Int, value: u8) -> Bool {
  0 <= start and end <= samples.size and every at in start..end { samples[at] == value }
}

spec fn touches_zero(samples: [u8], start: Int, end: Int) -> Bool {
  0 <= start and end <= samples.size and any at in start..end { samples[at] == 0 }
}

// Whether the lines were at a steady rest no more than a glitch before this sample.
spec fn follows_rest(samples: [u8], glitch: Int, settled: Int) -> Bool {
  any end in settled - glitch..=settled { holds(samples, end - glitch - 1, end, 0) }
}

spec fn is_true_to(samples: [u8], glitch: Int, pulse: Pulse) -> Bool {
  pulse.value != 0
    and holds(samples, pulse.settled, pulse.settled + glitch + 1, pulse.value)
    and (pulse.settled == 0 or samples[pulse.settled - 1] != pulse.value)
    and pulse.settled - glitch <= pulse.onset <= pulse.settled
    and if pulse.is_exact {
      holds(samples, pulse.onset - glitch - 1, pulse.onset, 0) and samples[pulse.onset] != 0
    } else {
      pulse.onset == pulse.settled
    }
}

spec fn lasts_until_end(samples: [u8], glitch: Int, pulse: Pulse) -> Bool {
  pulse.settled + glitch < pulse.end
    and holds(samples, pulse.end - glitch - 1, pulse.end, pulse.value)
    and not touches_zero(samples, pulse.settled, pulse.end)
}

// Whether the last pulse has this value, and the lines haven't touched 0 since it settled.
spec fn is_still_on(samples: [u8], pulses: [Pulse], value: u8) -> Bool {
  pulses.last() is some(pulse)
    and pulse.value == value
    and every at in pulse.settled..samples.size { samples[at] != 0 }
}

pub fn Filter.new(glitch: Size) -> Filter { Filter { glitch } }

pub fn Filter.add(edit self, sample: u8) {
  claim @samples == old @samples + [sample] and @glitch == old @glitch

  // The pulses so far stay as they are, except that the last one may grow longer.
  claim @pulses.size >= (old @pulses).size and every at, pulse in old @pulses {
    @pulses[at] == pulse
      or (at == @pulses.size - 1 and @pulses[at] == Pulse { ..pulse, end: @position })
  }

  // Every steady value has a pulse, and never shares it with an equal one from before a 0.
  claim if sample != 0 and holds(@samples, @position - @glitch - 1, @position, sample) {
    is_still_on(@samples, @pulses, sample)
  }

  @samples = proof_only(@samples + [sample])
  if sample != @run_value {
    if @run_start == 0 and @run_value == rest { @first_change = @position }
    @run_value = sample
    @run_start = @position
  }

  // Even a single 0 ends a value, so that two equal ones are never merged.
  if sample == rest { @open_value = rest }

  @position += 1
  if @position - @run_start <= @glitch { return }

  is_slow = @run_start - @steady_end > @glitch
  noise_start = max(@steady_end, @first_change)
  if @run_start - noise_start > @glitch {
    @noise.push(Noise { start: noise_start, end: @run_start })
  }

  if sample != @open_value {
    is_exact = @was_resting and not is_slow
    onset = if is_exact { @steady_end } else { @run_start }
    @pulses.push(Pulse { value: sample, onset, settled: @run_start, end: @position, is_exact })
    @open_value = sample
  } else if sample != rest {
    @pulses[@pulses.size - 1].end = @position
  }

  @steady_end = @position
  @was_resting = sample == rest
}

// Every noisy stretch, if the recording ends here.
pub fn Filter.all_noise(self) -> List<Noise> {
  start = max(@steady_end, @first_change)
  if @position - start <= @glitch { return @noise }
  @noise + [Noise { start, end: @position }]
}
