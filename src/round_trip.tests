// Sends generated plans through a model of the lines, and compares what's decoded with the plan.
import csv
import random
import ./event_table
import ./events { Event }
import ./filter { Filter }
import ./frames
import ./plan
import ./schedule
import ./schedule_file
import ./settings { Settings, Timer, WindowMillis }
import ./simulate
import ./test_session {
  BareStep, BareSteps, BusyStep, BusySteps, CloseSteps, Expected, Happenings, Session,
  longer_timing, record, sample_at, session_for, timing_for,
}
import ./warnings

type Small = Int where 0 <= it <= 3

// Puts up to `glitch` samples of any numbers at all after each change. The first differs from what
// came before, or the change couldn't be seen.
fn with_glitches(clean: [u8], glitch: Int, seed: u64) -> List<u8> {
  var samples = copy clean, rng = random.new(seed)
  for at in 1..clean.size {
    if clean[at] == clean[at - 1] { continue }
    for offset in 0..rng.below(glitch + 1) {
      choices = [0, clean[at - 1], clean[at], u8(rng.below(256))]
      value = choices[rng.below(choices.size)]
      if offset > 0 or value != clean[at - 1] { samples[at + offset] = value }
    }
  }

  samples
}

// The first sample that's lost, and the first after those.
type Dropout = (Int, Int)

fn with_dropouts(clean: [u8], dropouts: [Dropout]) -> List<u8> {
  var samples = copy clean
  for (start, end) in dropouts {
    for edit sample in samples[start..end] { sample = 0 }
  }

  samples
}

// Where the lines change. A dropout that ends anywhere else in a rest does no different harm.
fn changes_in(samples: [u8]) -> List<Int> {
  List.filled_by(samples.size, at => at).filter(at => samples.get(at - 1) != samples[at])
}

// Zeroes the lines, or inverts one of them, for a few samples, a few symbols or a few trials.
fn damage(edit samples: List<u8>, edit rng: random.Rng) {
  start = rng.below(samples.size)
  length = rng.below([6, 60, 600, 2000][rng.below(4)])
  line = u8(1 << rng.below(8))
  is_dropout = rng.below(2) == 0
  for edit sample in samples[start..min(start + length, samples.size)] {
    sample = if is_dropout { 0 } else { sample ^ line }
  }
}

// The recording, if it had been stopped earlier or later so as to have this size.
fn stopped_at(samples: [u8], size: Size) -> List<u8> {
  var stopped = copy samples.first_items(size)
  stopped.grow_to(size, 0)
  stopped
}

fn with_responses(glitch: Size, window_ms: WindowMillis? = none) -> Settings {
  Settings { glitch, plain: [2], timer: Timer { rate: 512, responses: [100, 101], window_ms } }
}

fn decode(samples: [u8], settings: Settings) -> (List<Event>, List<Text>) {
  var lines = Filter.new(settings.glitch)
  for sample in samples { lines.add(sample) }
  recorded = frames.split(lines.pulses)
  (events.assemble(recorded, lines.position, settings), warnings.list(recorded, lines.all_noise()))
}

// A response's marker, and its time in ms.
type Press = (u8, F64)

// The first press after this trial's marker, and before the sample `end`.
fn first_press(session: Session, trial: Expected, end: Int) -> Press? {
  onset = trial.onset()
  (marker, start) =
    try session.markers.first_where(((marker, start)) => marker >= 100 and onset < start < end)
  (marker, F64(start - onset) * 1.953125)
}

// Where the trial after this one begins, or else the end of the recording.
fn next_onset(session: Session, trial_at: Int) -> Int {
  session.trials.get(trial_at + 1)?.onset() else session.samples.size
}

fn check_details(row: Event, session: Session, trial_at: Int) {
  sent = session.trials[trial_at]
  expect row.marker?.value == u8(sent.code)
  expect row.trial?.number == trial_at + 1 and row.trial?.block == sent.block
  expect row.details.map(detail => detail.name) == ["hand", "word"]
  expect row.details.map(detail => detail.value) == sent.values
}

// These samples have to give back the whole session, with no flag or warning. `presses` has the
// trials' responses, in order, if they should have any.
fn check_good(session: Session, samples: [u8], settings: Settings, presses: [Press?] = []) {
  (rows, problems) = decode(samples, settings)
  expect problems == [] and rows.all(row => row.flags.is_empty())
  expect rows.filter_map(row => row.marker).map(pulse => (pulse.value, Int(pulse.onset)))
    == session.markers

  trial_rows = rows.filter(row => row.label is none)
  expect trial_rows.size == session.trials.size
  for at, row in trial_rows {
    check_details(row, session, at)
    expect row.marker?.onset == session.trials[at].onset()

    press = if presses.is_empty() { none } else { presses[at] }
    expect row.response.map(response => (response.marker, F64(response.micros)))
      == press.map(((marker, ms)) => (marker, (1000.0 * ms).round()))
    if settings.timer?.window_ms is some(window_ms) {
      expect (row.response?.micros else 0) <= 1000 * window_ms
    }
  }
}

// An unflagged trial has its own details, any response is one from before the next trial, and no
// trial is lost silently. A row may be `slack` samples outside its marker, which lasts for three.
fn check_damaged(session: Session, samples: [u8], settings: Settings, slack: Int = 0) {
  (rows, problems) = decode(samples, settings)
  whole = rows.filter(row => row.flags.is_empty() and row.label is none)
  for row in whole {
    onset = row.marker?.onset else panic("an unflagged row has a marker")
    at = session.trials.find_where(sent => -slack <= onset - sent.onset() < 3 + slack)
      else panic("no trial was sent at sample {onset}")
    check_details(row, session, at)

    response = row.response else continue
    pressed = onset + (response.micros * 512 + 500_000) / 1_000_000
    expect pressed < next_onset(session, at)
    expect session.markers.any(
      ((marker, start)) => marker == response.marker and start <= pressed < start + 3
    )
  }

  if problems.is_empty() and rows.all(row => row.flags.is_empty()) {
    expect whole.size == session.trials.size
  }
}

// Random damage seldom starts and stops at the same place in two messages, so this tries a dropout
// between every two rests.
fn check_each_dropout(session: Session, settings: Settings) {
  rests = changes_in(session.samples).filter(at => session.samples[at] == 0)
  for first, start in rests {
    for end in rests[first..] {
      check_damaged(session, with_dropouts(session.samples, [(start, end)]), settings)
    }
  }
}

fn check_random_dropouts(session: Session, seed: u64, window_ms: WindowMillis? = none) {
  changes = changes_in(session.samples)
  var rng = random.new(seed)
  for round in 0..6 {
    var dropouts = List<Dropout>()
    for _ in 0..=round % 3 {
      ends = List.filled_by(2, _ => changes[rng.below(changes.size)] + rng.below(3)).sorted()
      dropouts.push((ends[0], ends[1]))
    }

    check_damaged(session, with_dropouts(session.samples, dropouts), with_responses(1, window_ms))
  }
}

test "a plan comes back whole, at its exact samples, despite glitches" (
  steps: BareSteps,
  glitch: Small,
  seed: u64,
) {
  session = session_for(steps, timing_for(glitch))
  check_good(session, with_glitches(session.samples, glitch, seed), Settings { glitch })
}

test "a good recording has no flag or warning, however little rest it begins with" (
  steps: BareSteps,
  glitch: Small,
  seed: u64,
) {
  samples = with_glitches(session_for(steps, timing_for(glitch)).samples, glitch, seed)
  first_change = samples.find_where(sample => sample != 0) else panic("a header was sent")
  for zeros in 0..=glitch + 1 {
    (rows, problems) = decode(samples[first_change - zeros..], Settings { glitch })
    expect problems == []
    expect rows.size == steps.size and rows.all(row => row.flags.is_empty())
  }
}

// The proofs cover the stages one at a time, so this joins them up through the printed files.
test "the printed table has the plan's rows, by way of the printed schedule" (
  steps: BareSteps,
  glitch: Small,
) {
  timing = timing_for(glitch)
  session = session_for(steps, timing)
  printed = schedule_file.text(schedule.place(plan.read(session.plan).cues, timing), timing)
  var samples = List<u8>()
  for run in simulate.record(schedule_file.read(printed), 1000, glitch) {
    samples.grow_by(run.count, run.value)
  }

  (rows, problems) = decode(samples, Settings { glitch })
  listing = event_table.text(rows)
  var reader = csv.named_reader(listing, ',')
  for at, sent in session.trials {
    expect reader.next()
    cells = ["sample", "marker", "block", "trial", "status", "hand", "word"].map(
      name => Text(reader.get(name) else "no such column")
    )
    numbers = [sent.time.ceil_div(1000), sent.code, sent.block, at + 1].map(number => "{number}")
    expect cells == numbers + ["ok"] + sent.values
  }

  expect not reader.next() and problems.is_empty()
}

test "whatever the damage, an unflagged row is right, and no trial is lost silently" (
  steps: BareSteps,
  seed: u64,
) {
  session = session_for(steps, timing_for(1))
  clean = with_glitches(session.samples, 1, seed)
  var rng = random.new(seed)
  for round in 0..16 {
    var samples = copy clean
    for _ in 0..=round % 4 { damage(edit samples, edit rng) }

    // An inverted line can move a marker's onset, which a dropout can only put later inside it.
    check_damaged(session, samples, Settings { glitch: 1 }, slack: 3)
  }
}

test "no dropout, wherever it starts and stops, gives a trial another's details" {
  steps = [BareStep {}, BareStep { word: :number }, BareStep { new_block: (:doubled, :empty) }]
  check_each_dropout(session_for(steps, timing_for(1)), Settings { glitch: 1 })
}

test "a dropout from one marker to the end of the next doesn't join the two trials" {
  // The trials are as close as they can be, and their messages are the shortest there are.
  text = "kind,time_ms,marker\nblock,,\ntrial,1000,11\ntrial,1164.052,11\n"
  timing = timing_for(1)
  expect schedule.place(
    plan.read(text.replace("1164.052", "1164.051")).cues,
    timing,
  ) fails schedule.NoRoom { .. }

  samples = with_dropouts(record(text, timing), [(516, 600)])
  (rows, _) = decode(samples, Settings { glitch: 1 })
  expect rows.map(row => row.flags) == [[:no_details], [:no_marker]]
}

test "an evenly timed sender's good recording has no flag, at any rate and with any glitches" (
  steps: BareSteps,
  glitch: Small,
  more_hold: u16,
  more_rest: u16,
  seed: u64,
) {
  session = session_for(steps, longer_timing(glitch, more_hold, more_rest))
  check_good(session, with_glitches(session.samples, glitch, seed), Settings { glitch })
}

test "after a dropout at a marker, an unflagged row is no more than glitch + 2 samples late" (
  steps: BareSteps,
  glitch: Small,
  more_hold: u16,
  seed: u64,
) {
  timing = longer_timing(glitch, more_hold, 0)
  session = session_for(steps[..1], timing)
  clean = with_glitches(session.samples, glitch, seed)
  onset = session.trials[0].onset()
  hold = sample_at(timing.hold)
  var rng = random.new(seed)
  for _ in 0..8 {
    start = onset - hold + rng.below(2 * hold)
    samples = with_dropouts(clean, [(start, start + 1 + rng.below(2 * hold))])
    (rows, _) = decode(samples, Settings { glitch })
    for row in rows.filter(row => row.flags.is_empty()) {
      expect row.marker is some(pulse) and onset <= pulse.onset <= onset + glitch + 2
    }
  }
}

// Adds a value of this length and a rest. Its lines may be slow to rise, may flicker for any number
// of samples in between two steady stretches, and may be slow to fall, which adds no length.
fn add_value(edit samples: List<u8>, value: u8, length: Int, glitch: Size, edit rng: random.Rng) {
  rising = rng.below(min(glitch, length - glitch - 1) + 1)
  end = samples.size + length
  samples.grow_by(rising, 1)
  room_to_flicker = length - rising - 2 * (glitch + 1)
  if glitch > 0 and room_to_flicker > 0 {
    samples.grow_by(glitch + 1, value)
    for at in 0..rng.below(room_to_flicker + 1) { samples.push(u8(2 + at % 2)) }
  }

  samples.grow_to(end, value)
  samples.grow_by(rng.below(glitch + 1), 1)
  samples.grow_by(20, 0)
}

test "a marker is flagged just when it's over glitch + 1 samples short of its message's shortest" (
  glitch: Small,
  seed: u64,
) {
  cue = plan.read("kind,time_ms,marker\nblock,,\ntrial,1000,11\n").cues[0]
  var rng = random.new(seed)
  for shortest_at in 0..cue.details.size {
    shortest = glitch + 1 + rng.below(16)
    marker_length = max(shortest + 2 - rng.below(glitch + 8), glitch + 1)
    var samples = List.filled(20, u8(0))
    for symbol in cue.header {
      add_value(edit samples, symbol, glitch + 1, glitch, edit rng)
    }

    add_value(edit samples, cue.marker, marker_length, glitch, edit rng)
    for at, symbol in cue.details {
      length = if at == shortest_at { shortest } else { shortest + rng.below(20) }
      add_value(edit samples, symbol, length, glitch, edit rng)
    }

    (rows, _) = decode(samples, Settings { glitch })
    is_short = shortest - marker_length > glitch + 1
    expect rows.map(row => row.flags.map(flag => flag.name).join(" "))
      == [if is_short { "short_marker" } else { "" }]
  }
}

test "a good recording gives back the plan, and each trial's first response in its quiet time" (
  steps: BusySteps,
  glitch: Small,
  more_hold: u16,
  more_rest: u16,
  seed: u64,
) {
  session = session_for(steps, longer_timing(glitch, more_hold, more_rest))
  presses = session.trials.map(trial => first_press(session, trial, sample_at(trial.message_time)))
  check_good(session, with_glitches(session.samples, glitch, seed), with_responses(glitch), presses)
}

test "however long the quiet times, dropouts give no unflagged trial another's details or response" (
  steps: BusySteps,
  seed: u64,
) {
  check_random_dropouts(session_for(steps, timing_for(1)), seed)
}

test "no one dropout mixes up close trials, whether their quiet times differ or are the same" {
  steps = [100, 100, 0, 400].map(quiet_ms => BusyStep {
    quiet_ms,
    in_quiet_time: [(:mask, 0), (:left_button, 0), (:right_button, 0)],
  })

  check_each_dropout(session_for(steps, timing_for(1)), with_responses(1))
}

// The last sample of a window that starts at this one.
fn window_last(onset: Int, window_ms: Int) -> Int { onset + window_ms * 512 / 1000 }

test "a good recording gives each trial the first response in its window, and no later one" (
  steps: CloseSteps,
  drawn_window: WindowMillis,
  glitch: Small,
  more_hold: u16,
  seed: u64,
) {
  session = session_for(steps, longer_timing(glitch, more_hold, 0))
  samples = with_glitches(session.samples, glitch, seed)
  last_onset = session.trials[session.trials.size - 1].onset()
  presses = List.filled_by(
    session.trials.size,
    at => first_press(session, session.trials[at], next_onset(session, at)),
  )

  // Windows that just miss a response, and just reach it, are the likeliest to go wrong.
  var windows: List<Int> = [drawn_window, 60_000]
  for (_, ms) in presses.filter_map(press => press) {
    windows.extend([ms.floor(), ms.ceil()].map(whole => whole.to_int() else panic("it's finite")))
  }

  for window_ms in windows {
    whole = stopped_at(samples, max(samples.size, window_last(last_onset, window_ms) + 1))
    in_window = presses.map(press => if press is some((_, ms)) and ms <= F64(window_ms) {
      press
    } else {
      none
    })

    check_good(session, whole, with_responses(glitch, WindowMillis(window_ms)), in_window)
  }
}

test "wherever the recording stops, a miss is unflagged just if its window was seen to end" (
  steps: CloseSteps,
  window_ms: WindowMillis,
  seed: u64,
) {
  session = session_for(steps, timing_for(0))
  var rng = random.new(seed)
  sizes: List<Int> = session.trials.flat_map(trial => {
    last = window_last(trial.onset(), window_ms)
    [trial.onset(), trial.onset() + 1, last, last + 1, rng.below(session.samples.size)]
  })

  for size in sizes {
    (rows, _) = decode(stopped_at(session.samples, size), with_responses(0, window_ms))
    for row in rows.filter(row => row.response is none) {
      number = row.trial?.number else continue
      has_ended = window_last(session.trials[number - 1].onset(), window_ms) < size
        or (session.trials.get(number) is some(next) and next.onset() < size)
      expect row.flags == if has_ended { [] } else { [:uncertain_response] }
    }
  }
}

test "however long the window, dropouts give no unflagged trial another's details or response" (
  steps: CloseSteps,
  long_steps: BusySteps,
  window_ms: WindowMillis,
  seed: u64,
) {
  check_random_dropouts(session_for(steps, timing_for(1)), seed, window_ms)
  check_random_dropouts(session_for(long_steps, timing_for(1)), seed, 60_000)
}

// Every other trial is a miss, so its window is still open when the next trial's response comes.
fn session_with_misses(quiet_ms: Int) -> Session {
  happenings: Happenings<4> = [(:mask, 0), (:left_button, 0)]
  miss = BusyStep { quiet_ms }
  answered = BusyStep { quiet_ms, in_quiet_time: happenings, after_message: happenings }
  last = BusyStep { ..answered, new_block: (:empty, :empty) }
  session_for([miss, answered, miss, last], timing_for(1))
}

test "no one dropout gives an unflagged miss the next trial's details or response" {
  check_each_dropout(session_with_misses(each(0, 100)), with_responses(1, 60_000))
}

test "no loss of whole markers and messages gives an unflagged miss another's details or response" {
  session = session_with_misses(each(0, 100))
  var lines = Filter.new(1)
  for sample in session.samples { lines.add(sample) }

  // The first header stays, or no row of its block would be unflagged.
  starts = lines.pulses.filter(pulse => pulse.value is 11 | 129 | 130)[1..]
  stretches: List<Dropout> = starts.map(start => {
    last = lines.pulses.first_where(pulse => pulse.onset >= start.onset and pulse.value is 11 | 131)
    (Int(start.onset), Int(last?.end else panic("every message ends")))
  })

  for chosen in 0..1 << stretches.size {
    var dropouts = List<Dropout>()
    for at, stretch in stretches {
      if ((chosen >> at) & 1) == 1 { dropouts.push(stretch) }
    }

    check_damaged(session, with_dropouts(session.samples, dropouts), with_responses(1, 60_000))
  }
}
