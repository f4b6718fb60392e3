// Sends generated plans through a model of the lines, and compares what's decoded with the plan.
import csv
import random
import ./event_table
import ./events { Event }
import ./filter { Filter }
import ./frames
import ./message { Trial }
import ./plan
import ./schedule { Timing }
import ./schedule_file
import ./settings { Settings, Timer, WindowMillis }
import ./simulate
import ./warnings
import ./wire { QuietMillis }

// There are few of each, so that neighboring trials often look alike.
table Word | text: Str {
  empty    | ""
  doubled  | "aa"
  number   | "11"
  foreign  | "é,赤"
}

type Code = Int where 11 <= it <= 12
type Small = Int where 0 <= it <= 3

// Each is a trial, which may begin a new block.
data Step { new_block: (Word, Word)?, code: Code, hand: Word, word: Word, delay: u16 }
type Steps = List<Step> where 1 <= it.size <= 6

data Expected { time: Int, code: Int, block: Int, values: List<Text> }

const sample_micros = 1953  // About 512 Hz, so that changes fall between samples.

// The shortest hold and rest that README.md allows.
fn timing_for(glitch: Int) -> Timing {
  span = (2 * glitch + 1) * sample_micros
  Timing { hold: span, rest: span }
}

fn plan_for(steps: Steps, timing: Timing) -> (Text, List<Expected>) {
  var text = "kind,time_ms,marker,hand,word\n", trials = List<Expected>()
  var time = 0, block = 0, defaults = (Word.empty, Word.empty)
  for at, step in steps {
    if at == 0 or step.new_block is not none {
      block += 1
      defaults = step.new_block else defaults
      text.add("block,,,\"{defaults.0.text}\",\"{defaults.1.text}\"\n")
    }

    time += 90 * (timing.hold + timing.rest) + step.delay
    text.add("trial,{time}e-3,{step.code},\"{step.hand.text}\",\"{step.word.text}\"\n")
    hand = if step.hand is :empty { defaults.0 } else { step.hand }
    word = if step.word is :empty { defaults.1 } else { step.word }
    trials.push(Expected { time, code: step.code, block, values: [hand.text, word.text] })
  }

  (text, trials)
}

fn record(text: Str, timing: Timing) -> List<u8> {
  var samples = List<u8>()
  for pulse in schedule.place(plan.read(text).cues, timing) {
    samples.grow_to(pulse.start.ceil_div(sample_micros), 0)
    samples.grow_to((pulse.start + timing.hold).ceil_div(sample_micros), pulse.value)
  }

  samples + List.filled(10, u8(0))
}

// Puts up to `glitch` samples of any numbers at all after each change. The first differs from what
// came before, or the change couldn't be seen.
fn with_glitches(clean: [u8], glitch: Int, seed: u64) -> List<u8> {
  var samples = copy clean, rng = random.new(seed)
  for at in 1..clean.size {
    if clean[at] == clean[at - 1] { continue }
    for offset in 0..rng.below(glitch + 1) {
      choices = [0, clean[at - 1], clean[at], u8(rng.below(256))]
      value = choices[rng.below(choices.size)]
      if offset > 0 or value != clean[at - 1] { samples[at + offset] = value }
    }
  }

  samples
}

fn decode(samples: [u8], settings: Settings) -> (List<Event>, List<Text>) {
  var lines = Filter.new(settings.glitch)
  for sample in samples { lines.add(sample) }
  recorded = frames.split(lines.pulses)
  (events.assemble(recorded, lines.position, settings), warnings.list(recorded, lines.all_noise()))
}

test "a plan comes back whole, at its exact samples, despite glitches" (
  steps: Steps,
  glitch: Small,
  seed: u64,
) {
  (text, trials) = plan_for(steps, timing_for(glitch))
  samples = with_glitches(record(text, timing_for(glitch)), glitch, seed)
  (rows, problems) = decode(samples, Settings { glitch })
  expect problems.is_empty() and rows.size == trials.size
  for at, row in rows {
    sent = trials[at]
    expect row.flags.is_empty()
    expect row.marker?.onset == sent.time.ceil_div(sample_micros)
    expect row.marker?.value == u8(sent.code)
    expect row.trial?.number == at + 1 and row.trial?.block == sent.block
    expect row.details.map(detail => detail.name) == ["hand", "word"]
    expect row.details.map(detail => detail.value) == sent.values
  }
}

test "a good recording has no flag or warning, however little rest it begins with" (
  steps: Steps,
  glitch: Small,
  seed: u64,
) {
  (text, trials) = plan_for(steps, timing_for(glitch))
  samples = with_glitches(record(text, timing_for(glitch)), glitch, seed)
  first_change = samples.find_where(sample => sample != 0) else panic("a header was sent")
  for zeros in 0..=glitch + 1 {
    (rows, problems) = decode(samples[first_change - zeros..], Settings { glitch })
    expect problems == []
    expect rows.size == trials.size and rows.all(row => row.flags.is_empty())
  }
}

// The proofs cover the stages one at a time, so this joins them up through the printed files.
test "the printed table has the plan's rows, by way of the printed schedule" (
  steps: Steps,
  glitch: Small,
) {
  timing = timing_for(glitch)
  (text, trials) = plan_for(steps, timing)
  printed = schedule_file.text(schedule.place(plan.read(text).cues, timing), timing)
  var samples = List<u8>()
  for run in simulate.record(schedule_file.read(printed), 1000, glitch) {
    samples.grow_by(run.count, run.value)
  }

  (rows, problems) = decode(samples, Settings { glitch })
  listing = event_table.text(rows)
  var reader = csv.named_reader(listing, ',')
  for at, sent in trials {
    expect reader.next()
    cells = ["sample", "marker", "block", "trial", "status", "hand", "word"].map(
      name => Text(reader.get(name) else "no such column")
    )
    numbers = [sent.time.ceil_div(1000), sent.code, sent.block, at + 1].map(number => "{number}")
    expect cells == numbers + ["ok"] + sent.values
  }

  expect not reader.next() and problems.is_empty()
}

// The first sample that's lost, and the first after those.
type Dropout = (Int, Int)

fn with_dropouts(clean: [u8], dropouts: [Dropout]) -> List<u8> {
  var samples = copy clean
  for (start, end) in dropouts {
    for edit sample in samples[start..end] { sample = 0 }
  }

  samples
}

// Where the lines change. A dropout that ends anywhere else in a rest does no different harm.
fn changes_in(samples: [u8]) -> List<Int> {
  List.filled_by(samples.size, at => at).filter(at => samples.get(at - 1) != samples[at])
}

// A dropout from each rest to each later one.
fn dropouts_between_rests(samples: [u8]) -> List<Dropout> {
  rests = changes_in(samples).filter(at => samples[at] == 0)
  var dropouts = List<Dropout>()
  for first, start in rests {
    for end in rests[first..] { dropouts.push((start, end)) }
  }

  dropouts
}

// Zeroes the lines, or inverts one of them, for a few samples, a few symbols or a few trials.
fn damage(edit samples: List<u8>, edit rng: random.Rng) {
  start = rng.below(samples.size)
  length = rng.below([6, 60, 2000][rng.below(3)])
  line = u8(1 << rng.below(8))
  is_dropout = rng.below(2) == 0
  for edit sample in samples[start..min(start + length, samples.size)] {
    sample = if is_dropout { 0 } else { sample ^ line }
  }
}

// An unflagged row has to be right, and no trial may be lost silently.
fn check_damaged(samples: [u8], trials: [Expected], timing: Timing) {
  (rows, problems) = decode(samples, Settings { glitch: 1 })
  whole = rows.filter(row => row.flags.is_empty())
  for row in whole {
    onset = row.marker?.onset else panic("an unflagged row has a marker")
    at = trials.find_where(sent => (onset * sample_micros - sent.time).abs() < 2 * timing.hold)
      else panic("no trial was sent at sample {onset}")
    expect row.trial?.number == at + 1 and row.trial?.block == trials[at].block
    expect row.details.map(detail => detail.value) == trials[at].values
  }

  if problems.is_empty() and whole.size == rows.size { expect rows.size == trials.size }
}

test "whatever the damage, an unflagged row is right, and no trial is lost silently" (
  steps: Steps,
  seed: u64,
) {
  timing = timing_for(1)
  (text, trials) = plan_for(steps, timing)
  clean = with_glitches(record(text, timing), 1, seed)
  var rng = random.new(seed)
  for round in 0..12 {
    var samples = copy clean
    for _ in 0..=round % 4 { damage(edit samples, edit rng) }

    check_damaged(samples, trials, timing)
  }
}

// Random damage seldom starts and stops at the same place in two messages, so this tries them all.
test "no dropout, wherever it starts and stops, gives a trial another's details" {
  timing = timing_for(1)
  same = Step { new_block: none, code: 11, hand: :empty, word: :empty, delay: 0 }
  steps = [same, Step { ..same, word: :number }, Step { ..same, new_block: (:doubled, :empty) }]
  (text, trials) = plan_for(steps, timing)
  clean = record(text, timing)
  for dropout in dropouts_between_rests(clean) {
    check_damaged(with_dropouts(clean, [dropout]), trials, timing)
  }
}

test "a dropout from one marker to the end of the next doesn't join the two trials" {
  // The trials are as close as they can be, and their messages are the shortest there are.
  text = "kind,time_ms,marker\nblock,,\ntrial,1000,11\ntrial,1164.052,11\n"
  timing = timing_for(1)
  expect schedule.place(
    plan.read(text.replace("1164.052", "1164.051")).cues,
    timing,
  ) fails schedule.NoRoom { .. }

  samples = with_dropouts(record(text, timing), [(516, 600)])
  (rows, _) = decode(samples, Settings { glitch: 1 })
  expect rows.map(row => row.flags) == [[:no_details], [:no_marker]]
}

// Any longer hold and rest. Few are a whole number of samples, so this stands for any rate.
fn longer_timing(glitch: Int, more_hold: u16, more_rest: u16) -> Timing {
  shortest = timing_for(glitch)
  Timing { hold: shortest.hold + more_hold, rest: shortest.rest + more_rest }
}

test "an evenly timed sender's good recording has no flag, at any rate and with any glitches" (
  steps: Steps,
  glitch: Small,
  more_hold: u16,
  more_rest: u16,
  seed: u64,
) {
  timing = longer_timing(glitch, more_hold, more_rest)
  (text, trials) = plan_for(steps, timing)
  (rows, problems) = decode(with_glitches(record(text, timing), glitch, seed), Settings { glitch })
  expect problems.is_empty() and rows.size == trials.size
  for row in rows { expect row.flags == [] }
}

test "after a dropout at a marker, an unflagged row is no more than glitch + 2 samples late" (
  step: Step,
  glitch: Small,
  more_hold: u16,
  seed: u64,
) {
  timing = longer_timing(glitch, more_hold, 0)
  (text, trials) = plan_for([step], timing)
  clean = with_glitches(record(text, timing), glitch, seed)
  onset = trials[0].time.ceil_div(sample_micros)
  hold = timing.hold.ceil_div(sample_micros)
  var rng = random.new(seed)
  for _ in 0..8 {
    start = onset - hold + rng.below(2 * hold)
    samples = with_dropouts(clean, [(start, start + 1 + rng.below(2 * hold))])
    (rows, _) = decode(samples, Settings { glitch })
    for row in rows.filter(row => row.flags.is_empty()) {
      expect row.marker is some(pulse) and onset <= pulse.onset <= onset + glitch + 2
    }
  }
}

// Adds a value of this length and a rest. Its lines may be slow to rise, may flicker for any number
// of samples in between two steady stretches, and may be slow to fall, which adds no length.
fn add_value(edit samples: List<u8>, value: u8, length: Int, glitch: Size, edit rng: random.Rng) {
  rising = rng.below(min(glitch, length - glitch - 1) + 1)
  end = samples.size + length
  samples.grow_by(rising, 1)
  room_to_flicker = length - rising - 2 * (glitch + 1)
  if glitch > 0 and room_to_flicker > 0 {
    samples.grow_by(glitch + 1, value)
    for at in 0..rng.below(room_to_flicker + 1) { samples.push(u8(2 + at % 2)) }
  }

  samples.grow_to(end, value)
  samples.grow_by(rng.below(glitch + 1), 1)
  samples.grow_by(20, 0)
}

test "a marker is flagged just when it's over glitch + 1 samples short of its message's shortest" (
  glitch: Small,
  seed: u64,
) {
  cue = plan.read("kind,time_ms,marker\nblock,,\ntrial,1000,11\n").cues[0]
  var rng = random.new(seed)
  for shortest_at in 0..cue.details.size {
    shortest = glitch + 1 + rng.below(16)
    marker_length = max(shortest + 2 - rng.below(glitch + 8), glitch + 1)
    var samples = List.filled(20, u8(0))
    for symbol in cue.header {
      add_value(edit samples, symbol, glitch + 1, glitch, edit rng)
    }

    add_value(edit samples, cue.marker, marker_length, glitch, edit rng)
    for at, symbol in cue.details {
      length = if at == shortest_at { shortest } else { shortest + rng.below(20) }
      add_value(edit samples, symbol, length, glitch, edit rng)
    }

    (rows, _) = decode(samples, Settings { glitch })
    is_short = shortest - marker_length > glitch + 1
    expect rows.map(row => row.flags.map(flag => flag.name).join(" "))
      == [if is_short { "short_marker" } else { "" }]
  }
}

// What may happen in a quiet time, or after a message. Only a mask is in the plan.
table Happening | marker: u8 {
  mask          | 2
  left_button   | 100
  right_button  | 101
}

// Each comes this many microseconds after the rest before it, and is left out if it doesn't fit.
type Happenings = List<(Happening, u16)> where it.size <= 4

data QuietStep { code: Code, word: Word, quiet_ms: QuietMillis, happenings: Happenings, delay: u16 }
type QuietSteps = List<QuietStep> where 1 <= it.size <= 4

// What a trial's row should have. A response is its marker and its sample.
data QuietTrial { onset: Int, word: Text, response: (u8, Int)? = none }

// `markers` has the value and the sample of every marker, of any kind.
data Session { samples: List<u8>, trials: List<QuietTrial>, markers: List<(u8, Int)> }

fn sample_at(micros: Int) -> Int { micros.ceil_div(sample_micros) }

// What comes after a trial's message. A new block's header follows the happenings.
data Aftermath { happenings: Happenings, ends_block: Bool }

// With no delay and no aftermath, a trial follows the one before as closely as it can.
fn session_for(steps: QuietSteps, timing: Timing, aftermaths: [Aftermath] = []) -> Session {
  slot = timing.hold + timing.rest
  var text = "kind,time_ms,marker,quiet_ms,word\nblock,,,,\n", time = 20 * slot
  var trials = List<QuietTrial>(), sent = List<(u8, Int)>()
  for at, step in steps {
    time += step.delay
    text.add("trial,{time}e-3,{step.code},{step.quiet_ms},\"{step.word.text}\"\n")
    sent.push((u8(step.code), time))
    var trial = QuietTrial { onset: sample_at(time), word: step.word.text }

    message_start = time + max(1000 * step.quiet_ms, slot)
    for (happening, wait) in step.happenings {
      time += slot + wait
      if time + slot > message_start { break }
      sent.push((happening.marker, time))
      if happening is :mask {
        text.add("plain,{time}e-3,{happening.marker},,\n")
      } else {
        trial.response = trial.response else (happening.marker, sample_at(time))
      }
    }

    trials.push(trial)
    time = message_start + message_size(step, at + 1) * slot

    aftermath = aftermaths.get(at) else continue
    for (happening, wait) in aftermath.happenings {
      time += wait
      sent.push((happening.marker, time))
      if happening is :mask { text.add("plain,{time}e-3,{happening.marker},,\n") }
      time += slot
    }

    if aftermath.ends_block and at + 1 < steps.size {
      text.add("block,,,,\n")
      time += 20 * slot
    }
  }

  var samples = record(text, timing)
  samples.grow_to(sample_at(time) + 10, 0)  // The last press may follow all that's scheduled.
  for (marker, start) in sent.filter(((marker, _)) => marker >= 100) {
    for edit sample in samples[sample_at(start)..sample_at(start + timing.hold)] { sample = marker }
  }

  Session { samples, trials, markers: sent.map(((marker, start)) => (marker, sample_at(start))) }
}

fn message_size(step: QuietStep, number: Int) -> Int {
  values: List<Text> = if step.word is :empty { [] } else { [step.word.text] }
  trial = Trial { plan: 0, block: 1, number, marker: 11, quiet_ms: step.quiet_ms, values }
  message.encode(:trial(trial)).size
}

fn with_responses(glitch: Size, window_ms: WindowMillis? = none) -> Settings {
  Settings { glitch, plain: [2], timer: Timer { rate: 512, responses: [100, 101], window_ms } }
}

test "a good recording gives back the plan, and each trial's first response in its quiet time" (
  steps: QuietSteps,
  glitch: Small,
  more_hold: u16,
  more_rest: u16,
  seed: u64,
) {
  session = session_for(steps, longer_timing(glitch, more_hold, more_rest))
  (rows, problems) = decode(with_glitches(session.samples, glitch, seed), with_responses(glitch))
  expect problems.is_empty() and rows.all(row => row.flags.is_empty())
  expect rows.filter_map(row => row.marker).map(pulse => (pulse.value, Int(pulse.onset)))
    == session.markers

  trial_rows = rows.filter(row => row.label is none)
  expect trial_rows.size == session.trials.size
  for at, row in trial_rows {
    sent = session.trials[at]
    expect row.trial?.number == at + 1 and row.marker?.onset == sent.onset
    expect row.details.map(detail => detail.value) == [sent.word]
    expect row.response.map(response => (response.marker, F64(response.micros)))
      == sent.response.map(
        ((marker, onset)) => (marker, (F64(onset - sent.onset) * 1953.125).round())
      )
  }
}

// An unflagged trial has its own details, and any response is one from before the next trial.
fn check_dropouts(session: Session, dropouts: [Dropout], window_ms: WindowMillis? = none) {
  samples = with_dropouts(session.samples, dropouts)
  (rows, problems) = decode(samples, with_responses(1, window_ms))
  whole = rows.filter(row => row.flags.is_empty() and row.label is none)
  for row in whole {
    onset = row.marker?.onset else panic("an unflagged row has a marker")
    at = session.trials.find_where(sent => sent.onset <= onset < sent.onset + 3)
      else panic("no trial was sent at sample {onset}")
    expect row.trial?.number == at + 1
    expect row.details.map(detail => detail.value) == [session.trials[at].word]

    response = row.response else continue
    pressed = onset + (response.micros * 512 + 500_000) / 1_000_000
    expect pressed < (session.trials.get(at + 1)?.onset else samples.size)
    expect session.markers.any(
      ((marker, start)) => marker == response.marker and start <= pressed < start + 3
    )
  }

  if problems.is_empty() and rows.all(row => row.flags.is_empty()) {
    expect whole.size == session.trials.size
  }
}

fn check_random_dropouts(session: Session, seed: u64, window_ms: WindowMillis? = none) {
  changes = changes_in(session.samples)
  var rng = random.new(seed)
  for round in 0..6 {
    var dropouts = List<Dropout>()
    for _ in 0..=round % 3 {
      ends = List.filled_by(2, _ => changes[rng.below(changes.size)] + rng.below(3)).sorted()
      dropouts.push((ends[0], ends[1]))
    }

    check_dropouts(session, dropouts, window_ms)
  }
}

test "however long the quiet times, dropouts give no unflagged trial another's details or response" (
  steps: QuietSteps,
  seed: u64,
) {
  check_random_dropouts(session_for(steps, timing_for(1)), seed)
}

test "no one dropout mixes up close trials, whether their quiet times differ or are the same" {
  happenings: Happenings = [(:mask, 0), (:left_button, 0), (:right_button, 0)]
  steps = [100, 100, 0, 400].map(quiet_ms => QuietStep {
    code: 11,
    word: :empty,
    quiet_ms,
    happenings,
    delay: 0,
  })

  session = session_for(steps, timing_for(1))
  for dropout in dropouts_between_rests(session.samples) { check_dropouts(session, [dropout]) }
}

// The quiet times are short, so that a window often reaches past a message and into later trials.
type ShortQuiet = Int where 0 <= it <= 200
data LateStep { step: QuietStep, quiet_ms: ShortQuiet, aftermath: Aftermath }
type LateSteps = List<LateStep> where 1 <= it.size <= 4

fn late_session(steps: LateSteps, timing: Timing) -> Session {
  quiet_steps = steps.map(late => QuietStep { ..late.step, quiet_ms: late.quiet_ms })
  session_for(quiet_steps, timing, steps.map(late => late.aftermath))
}

// The marker and the time in ms of the first press after this trial and before the next.
fn first_press(session: Session, trial_at: Int) -> (u8, F64)? {
  onset = session.trials[trial_at].onset
  next = session.trials.get(trial_at + 1)?.onset else session.samples.size
  (marker, start) =
    try session.markers.first_where(((marker, start)) => marker >= 100 and onset < start < next)
  (marker, F64(start - onset) * 1.953125)
}

// The last sample of a window that starts at this one.
fn window_last(onset: Int, window_ms: Int) -> Int { onset + window_ms * 512 / 1000 }

// The recording, if it had been stopped earlier or later so as to have this size.
fn stopped_at(samples: [u8], size: Size) -> List<u8> {
  var stopped = copy samples.first_items(size)
  stopped.grow_to(size, 0)
  stopped
}

test "a good recording gives each trial the first response in its window, and no later one" (
  steps: LateSteps,
  drawn_window: WindowMillis,
  glitch: Small,
  more_hold: u16,
  seed: u64,
) {
  session = late_session(steps, longer_timing(glitch, more_hold, 0))
  samples = with_glitches(session.samples, glitch, seed)
  last_onset = session.trials[session.trials.size - 1].onset
  presses = List.filled_by(session.trials.size, at => first_press(session, at))

  // Windows that just miss a response, and just reach it, are the likeliest to go wrong.
  var windows: List<Int> = [drawn_window, 60_000]
  for (_, ms) in presses.filter_map(press => press) {
    windows.extend([ms.floor(), ms.ceil()].map(whole => whole.to_int() else panic("it's finite")))
  }

  for window_ms in windows {
    whole = stopped_at(samples, max(samples.size, window_last(last_onset, window_ms) + 1))
    (rows, problems) = decode(whole, with_responses(glitch, WindowMillis(window_ms)))
    expect problems.is_empty() and rows.all(row => row.flags.is_empty())
    expect rows.filter_map(row => row.marker).map(pulse => (pulse.value, Int(pulse.onset)))
      == session.markers

    found = rows.filter(row => row.label is none).map(row => row.response)
    expect found.all(response => (response?.micros else 0) <= 1000 * window_ms)
    expect found.size == presses.size
    for at, press in presses {
      expect found[at].map(response => (response.marker, F64(response.micros)))
        == if press is some((marker, ms)) and ms <= F64(window_ms) {
          some((marker, (1000.0 * ms).round()))
        } else {
          none
        }
    }
  }
}

test "wherever the recording stops, a miss is unflagged just if its window was seen to end" (
  steps: LateSteps,
  window_ms: WindowMillis,
  seed: u64,
) {
  session = late_session(steps, timing_for(0))
  var rng = random.new(seed)
  sizes: List<Int> = session.trials.flat_map(trial => {
    last = window_last(trial.onset, window_ms)
    [trial.onset, trial.onset + 1, last, last + 1, rng.below(session.samples.size)]
  })

  for size in sizes {
    (rows, _) = decode(stopped_at(session.samples, size), with_responses(0, window_ms))
    for row in rows.filter(row => row.response is none) {
      number = row.trial?.number else continue
      has_ended = window_last(session.trials[number - 1].onset, window_ms) < size
        or (session.trials.get(number) is some(next) and next.onset < size)
      expect row.flags == if has_ended { [] } else { [:uncertain_response] }
    }
  }
}

test "however long the window, dropouts give no unflagged trial another's details or response" (
  steps: LateSteps,
  long_steps: QuietSteps,
  window_ms: WindowMillis,
  seed: u64,
) {
  check_random_dropouts(late_session(steps, timing_for(1)), seed, window_ms)
  check_random_dropouts(session_for(long_steps, timing_for(1)), seed, 60_000)
}

// Every other trial is a miss, so its window is still open when the next trial's response comes.
fn session_with_misses(quiet_ms: ShortQuiet) -> Session {
  steps = List.filled_by(4, at => {
    happenings: Happenings = if at % 2 == 1 { [(:mask, 0), (:left_button, 0)] } else { [] }
    LateStep {
      step: QuietStep { code: 11, word: :empty, quiet_ms: 0, happenings, delay: 0 },
      quiet_ms,
      aftermath: Aftermath { happenings, ends_block: at == 2 },
    }
  })

  late_session(steps, timing_for(1))
}

test "no one dropout gives an unflagged miss the next trial's details or response" {
  session = session_with_misses(each(0, 100))
  for dropout in dropouts_between_rests(session.samples) {
    check_dropouts(session, [dropout], 60_000)
  }
}

test "no loss of whole markers and messages gives an unflagged miss another's details or response" {
  session = session_with_misses(each(0, 100))
  var lines = Filter.new(1)
  for sample in session.samples { lines.add(sample) }

  // The first header stays, or no row of its block would be unflagged.
  starts = lines.pulses.filter(pulse => pulse.value is 11 | 129 | 130)[1..]
  stretches: List<Dropout> = starts.map(start => {
    last = lines.pulses.first_where(pulse => pulse.onset >= start.onset and pulse.value is 11 | 131)
    (Int(start.onset), Int(last?.end else panic("every message ends")))
  })

  for chosen in 0..1 << stretches.size {
    var dropouts = List<Dropout>()
    for at, stretch in stretches {
      if ((chosen >> at) & 1) == 1 { dropouts.push(stretch) }
    }

    check_dropouts(session, dropouts, 60_000)
  }
}
