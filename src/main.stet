// The command line. This is the only module that reads files or prints.
import cli
import io
import system
import ./bad_line { BadLine }
import ./event_table
import ./events
import ./filter { Filter }
import ./frames
import ./millis
import ./pairing
import ./plan
import ./recording
import ./schedule { Span, Timing }
import ./schedule_file
import ./settings { Settings, Timer, WindowMillis }
import ./simulate
import ./warnings
import ./wire { Marker }

// Sends trial details through eight marker lines, and recovers them from a recording.
type Command =
  | schedule(plan: cli.FileOrDash, ScheduleOptions)  // print when to write each value to the lines
  | simulate(schedule: cli.FileOrDash, SimulateOptions)  // print what would be recorded
  | decode(recording: cli.FileOrDash, DecodeOptions)  // print a recording's event table

data ScheduleOptions {
  hold: Duration = 10ms,  // how long each value stays on the lines
  rest: Duration = 10ms,  // how long the lines stay at 0 after each value
} where is_span(hold) and is_span(rest), "--hold and --rest have to be from 1us to 60s"

data SimulateOptions {
  rate: recording.Rate,  // samples a second
  glitch: Size = 2,      // how many samples the lines take to settle
}

data DecodeOptions {
  glitch: Size = 2,        // the most samples that the lines take to settle
  rate: recording.Rate?,   // samples a second, which are needed to measure quiet times
  plain: List<Marker>,     // a marker that has no details
  response: List<Marker>,  // a response's marker, which is timed from its trial's
  window: WindowMillis?,   // how many milliseconds after its marker a trial's response may come
  raw: Bool,               // read a byte for each sample, and not a line of text
}
  where response.is_empty() or rate is not none, "--response needs --rate",
    window is none or not response.is_empty(), "--window needs --response",
    not response.any(marker => plain.has(marker)), "a marker can't be both --response and --plain"

Command is cli.Cli
ScheduleOptions is cli.Cli
SimulateOptions is cli.Cli
DecodeOptions is cli.Cli

fn is_span(duration: Duration) -> Bool { Span.of(duration.micros()) is not none }

// The exit codes.
const success: u8 = 0
const flawed: u8 = 1  // The plan has no room, or the recording is incomplete.
const bad_input: u8 = 2
const output_lost: u8 = 3

data RateMissing {}
data OutputLost { reason: io.Error }

fn warn(message: Str) { Log.line("trigline: {system.unquoted_line(message)}") }

fn read_text(file: cli.FileOrDash) -> Text {
  bytes = io.reader_or_stdin(file.path()).read_all()
  bytes.into_text() else fail io.Error { path: file.text(), reason: :not_utf8 }
}

fn print_all(text: Str) {
  claim if succeeds { io.printed() == text.bytes }

  io.with_stdout(add => add(text)) catch reason { fail OutputLost { reason } }
}

fn run_schedule(file: cli.FileOrDash, options: ScheduleOptions) -> u8 {
  // What's printed is the plan's whole schedule, with the hold and rest that were asked for.
  claim if succeeds and result == success {
    hold = options.hold.micros()
    any plan.read(_) returned planned {
      io.printed()
        == schedule_file.listing(schedule.to_send(planned.cues, hold + options.rest.micros()), hold)
    }
  }

  // A plan is refused just when it has no room, and then none of its schedule is printed.
  claim if succeeds { (result == success) == (schedule.place returned _) }
  claim if succeeds and result != success { io.printed() == "".bytes }

  timing = Timing { hold: options.hold.micros(), rest: options.rest.micros() }
  planned = plan.read(read_text(file))
  pulses = schedule.place(planned.cues, timing) catch no_room {
    for shortage in no_room.shortages {
      line = planned.lines[shortage.cue]
      what = match shortage.gap {
        :before_marker => "this marker, which needs"
        :before_details => "this trial's details, which need"
      }

      warn("line {line}: no room before {what} {millis.text(shortage.micros)} ms more")
    }

    return flawed
  }

  print_all(schedule_file.text(pulses, timing))
  success
}

fn run_simulate(file: cli.FileOrDash, options: SimulateOptions) -> u8 {
  runs = simulate.record(schedule_file.read(read_text(file)), options.rate, options.glitch)
  io.with_stdout(
    add => for stretch in runs {
      line = "{stretch.value}\n"
      for _ in 0..stretch.count { add(line) }
    }
  ) catch reason {
    fail OutputLost { reason }
  }

  success
}

// A recording may be far larger than memory, so this keeps only its pulses.
fn read_recording(file: cli.FileOrDash, options: DecodeOptions) -> Filter {
  var input = io.reader_or_stdin(file.path()), lines = Filter.new(options.glitch)
  if options.raw {
    while input.next() is some(chunk) {
      for sample in chunk { lines.add(sample) }
    }
  } else {
    var parser = recording.Parser.new()
    input.each_line(f: line => if parser.read(line) is some(sample) { lines.add(sample) })
  }

  lines
}

fn run_decode(file: cli.FileOrDash, options: DecodeOptions) -> u8 {
  lines = read_recording(file, options)
  recorded = frames.split(lines.pulses)
  if options.rate is none and pairing.needs_rate(recorded) { fail RateMissing {} }

  timer =
    options.rate.map(rate => Timer { rate, responses: options.response, window_ms: options.window })

  settings = Settings { glitch: options.glitch, plain: options.plain, timer }
  rows = events.assemble(recorded, lines.position, settings)
  print_all(event_table.text(rows, has_responses: not options.response.is_empty()))

  var problems = warnings.list(recorded, lines.all_noise())
  flagged = rows.count(row => not row.flags.is_empty())
  if flagged > 0 {
    problems.push("flagged {flagged.with_commas()} of {rows.size.with_noun("event", "events")}")
  }

  for problem in problems { warn(problem) }
  if problems.is_empty() { success } else { flawed }
}

fn run(command: Command) -> u8 {
  match command {
    :schedule(file, options) => run_schedule(file, options)
    :simulate(file, options) => run_simulate(file, options)
    :decode(file, options) => run_decode(file, options)
  }
}

fn main() -> u8 {
  command = cli.read<Command>("trigline") catch e { return cli.report(e) }
  run(command) catch e {
    (code, message) = match e {
      BadLine(bad) => (bad_input, "line {bad.line}: {bad.problem}")
      RateMissing(_) => (bad_input, "this recording has quiet times, so give its --rate")
      event_table.NameClash(clash) =>
        (bad_input, "--response needs the column {clash.name}, but a detail has that name")
      io.Error(error) => (bad_input, "{error}")
      OutputLost(lost) => (output_lost, "the output is incomplete: {lost.reason}")
    }

    warn(message)
    code
  }
}
