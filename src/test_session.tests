// Turns drawn steps into a plan, a clean recording of it, and what that should decode to.
import ./plan
import ./schedule { Timing }

// There are few of each, so that neighboring trials often look alike.
pub table Word | text: Str {
  empty        | ""
  doubled      | "aa"
  number       | "11"
  foreign      | "é,赤"
}

pub type Code = Int where 11 <= it <= 12

// What may happen in a quiet time, or after a message. Only a mask is in the plan.
pub table Happening | marker: u8 {
  mask              | 2
  left_button       | 100
  right_button      | 101
}

// Each comes this many microseconds after the rest before it.
pub type Happenings<most> = List<(Happening, u16)> where it.size <= most

pub type UpTo<most> = Int where 0 <= it <= most

// A trial, which may begin a new block. It comes `delay` microseconds after the earliest it could.
pub data Step<most_quiet_ms, most_happenings> {
  new_block: (Word, Word)? = none,
  delay: u16 = 0,
  code: Code = 11,
  hand: Word = :empty,
  word: Word = :empty,
  quiet_ms: UpTo<most_quiet_ms> = 0,
  in_quiet_time: Happenings<most_happenings> = [],  // Any that don't fit are left out.
  after_message: Happenings<most_happenings> = [],
}

// Nothing is sent but the trials' markers and the messages.
pub type BareStep = Step<0, 0>
pub type BareSteps = List<BareStep> where 1 <= it.size <= 6

pub type BusyStep = Step<60_000, 4>
pub type BusySteps = List<BusyStep> where 1 <= it.size <= 4

// The quiet times are short, so that a window often reaches past a message and into later trials.
pub type CloseSteps = List<Step<200, 4>> where 1 <= it.size <= 4

// What a trial's row should have. Its times are in microseconds.
pub data Expected { time: Int, message_time: Int, code: Int, block: Int, values: List<Text> }

pub fn Expected.onset(self) -> Int { sample_at(@time) }

// A plan, and its recording with no glitches.
pub data Session {
  plan: Text,
  samples: List<u8>,
  trials: List<Expected>,
  markers: List<(u8, Int)>,  // The value and the sample of every marker, of any kind.
}

const sample_micros = 1953  // About 512 Hz, so that changes fall between samples.

pub fn sample_at(micros: Int) -> Int { micros.ceil_div(sample_micros) }

// The shortest hold and rest that README.md allows.
pub fn timing_for(glitch: Int) -> Timing {
  span = (2 * glitch + 1) * sample_micros
  Timing { hold: span, rest: span }
}

// Any longer hold and rest. Few are a whole number of samples, so this stands for any rate.
pub fn longer_timing(glitch: Int, more_hold: u16, more_rest: u16) -> Timing {
  shortest = timing_for(glitch)
  Timing { hold: shortest.hold + more_hold, rest: shortest.rest + more_rest }
}

pub fn session_for<q, h>(steps: [Step<q, h>], timing: Timing) -> Session {
  slot = timing.hold + timing.rest
  var rows = List<PlanRow>(), trials = List<Expected>(), sent = List<(u8, Int)>()
  var time = 2 * slot, block = 0, defaults = (Word.empty, Word.empty)
  for at, step in steps {
    defaults = step.new_block else defaults
    block_row = PlanRow { kind: "block", hand: defaults.0, word: defaults.1 }
    cue = plan.read(plan_text([block_row, trial_row(step, 0)])).cues[0]  // This gives the sizes.
    if at == 0 or step.new_block is not none {
      block += 1
      rows.push(block_row)
      time += cue.header.size * slot
    }

    time += step.delay
    message_time = time + max(1000 * step.quiet_ms, slot)
    message_end = message_time + cue.details.size * slot
    hand = if step.hand is :empty { defaults.0 } else { step.hand }
    word = if step.word is :empty { defaults.1 } else { step.word }
    values: List<Text> = [hand.text, word.text]
    rows.push(trial_row(step, time))
    trials.push(Expected { time, message_time, code: step.code, block, values })
    sent.push((u8(step.code), time))

    in_quiet_time = timed(step.in_quiet_time, time + slot, slot)
    fitting = in_quiet_time.filter(((_, start)) => start + slot <= message_time)
    time = message_end
    for (happening, start) in fitting + timed(step.after_message, message_end, slot) {
      marker = happening.marker
      if happening is :mask {
        rows.push(PlanRow { kind: "plain", stimulus: (start, marker) })
      }

      sent.push((marker, start))
      time = max(time, start + slot)
    }
  }

  text = plan_text(rows)
  var samples = record(text, timing)
  samples.grow_to(sample_at(time) + 10, 0)  // The last press may follow all that's scheduled.
  for (marker, start) in sent.filter(((marker, _)) => marker >= 100) {
    for edit sample in samples[sample_at(start)..sample_at(start + timing.hold)] { sample = marker }
  }

  markers = sent.map(((marker, start)) => (marker, sample_at(start)))
  Session { plan: text, samples, trials, markers }
}

// When each of these happens, if the lines are free from `start`.
fn timed(happenings: [(Happening, u16)], start: Int, slot: Int) -> List<(Happening, Int)> {
  var starts = List<(Happening, Int)>(), free = start
  for (happening, wait) in happenings {
    starts.push((happening, free + wait))
    free += wait + slot
  }

  starts
}

data PlanRow {
  kind: Text,
  stimulus: (Int, u8)? = none,  // The time and the marker, which a block lacks.
  hand: Word = :empty,
  word: Word = :empty,
  quiet_ms: Int? = none,
}

fn trial_row<q, h>(step: Step<q, h>, time: Int) -> PlanRow {
  stimulus = (time, u8(step.code))
  PlanRow { kind: "trial", stimulus, hand: step.hand, word: step.word, quiet_ms: step.quiet_ms }
}

// A plan only gets the optional column if it needs it, so that both kinds are tested.
fn plan_text(rows: [PlanRow]) -> Text {
  has_quiet_times = rows.any(row => (row.quiet_ms else 0) > 0)
  var text = "kind,time_ms,marker,hand,word"
  if has_quiet_times { text.add(",quiet_ms") }
  for row in rows {
    stimulus = row.stimulus.map(((time, marker)) => "{time}e-3,{marker}") else ","
    text.add("\n{row.kind},{stimulus},\"{row.hand.text}\",\"{row.word.text}\"")
    if has_quiet_times { text.add(row.quiet_ms.map(ms => ",{ms}") else ",") }
  }

  text + "\n"
}

pub fn record(text: Str, timing: Timing) -> List<u8> {
  var samples = List<u8>()
  for pulse in schedule.place(plan.read(text).cues, timing) {
    samples.grow_to(sample_at(pulse.start), 0)
    samples.grow_to(sample_at(pulse.start + timing.hold), pulse.value)
  }

  samples + List.filled(10, u8(0))
}
