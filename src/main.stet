// The command line. This is the only module that reads files or prints.
import cli
import io
import system
import ./millis
import ./plan
import ./schedule { Span, Timing }
import ./schedule_file

// Sends trial details through eight marker lines, and recovers them from a recording.
type Command =
  | schedule(plan: cli.FileOrDash, ScheduleOptions)  // print when to write each value to the lines

data ScheduleOptions {
  hold: Duration = 10ms,  // how long each value stays on the lines
  rest: Duration = 10ms,  // how long the lines stay at 0 after each value
} where is_span(hold) and is_span(rest), "--hold and --rest have to be from 1us to 1000000000s"

Command is cli.Cli
ScheduleOptions is cli.Cli

fn is_span(duration: Duration) -> Bool { Span.of(duration.micros()) is not none }

// The exit codes.
const success: u8 = 0
const flawed: u8 = 1  // The plan has no room.
const bad_input: u8 = 2
const output_lost: u8 = 3

data OutputLost { reason: io.Error }

fn warn(message: Str) { Log.line("trigline: {system.unquoted_line(message)}") }

fn read_text(file: cli.FileOrDash) -> Text {
  bytes = io.reader_or_stdin(file.path()).read_all()
  bytes.into_text() else fail io.Error { path: file.text(), reason: :not_utf8 }
}

fn print_all(text: Str) {
  io.with_stdout(add => add(text)) catch reason { fail OutputLost { reason } }
}

fn run_schedule(file: cli.FileOrDash, options: ScheduleOptions) -> u8 {
  timing = Timing { hold: options.hold.micros(), rest: options.rest.micros() }
  planned = plan.read(read_text(file))
  pulses = schedule.place(planned.cues, timing) catch no_room {
    for shortage in no_room.shortages {
      line = planned.lines[shortage.cue]
      warn(
        "line {line}: no room before this marker, which needs {millis.text(shortage.micros)} ms more"
      )
    }

    return flawed
  }

  print_all(schedule_file.text(pulses, timing))
  success
}

fn run(command: Command) -> u8 {
  match command {
    :schedule(file, options) => run_schedule(file, options)
  }
}

fn main() -> u8 {
  command = cli.read<Command>("trigline") catch e { return cli.report(e) }
  run(command) catch e {
    (code, message) = match e {
      plan.BadLine(bad) => (bad_input, "line {bad.line}: {bad.problem}")
      io.Error(error) => (bad_input, "{error}")
      OutputLost(lost) => (output_lost, "the output is incomplete: {lost.reason}")
    }

    warn(message)
    code
  }
}
