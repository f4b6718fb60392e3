// A schedule as CSV, with a row for each time that a number is written to the lines.
import csv
import ./bad_line { BadLine }
import ./millis
import ./schedule { Pulse, Sent, Time, Timing }
import ./wire

pub data Write { time: Time, value: u8 }

// Each value is written at its start, and 0 is written one hold later.
pub spec fn listing(sent: [Sent], hold: Int) -> [u8] {
  "time_ms,value,role\n".bytes + sent.flat_map(
    pulse => row(pulse.start, pulse.value, pulse.role.name) + row(pulse.start + hold, 0, "rest")
  )
}

spec fn row(micros: Int, value: u8, role: Str) -> [u8] {
  millis.written(micros) + [','] + signed_decimal(value) + [','] + role.bytes + ['\n']
}

pub fn text(pulses: [Pulse], timing: Timing) -> Text {
  proved require every pulse in pulses { pulse.start >= 0 }
  claim result == listing(schedule.as_sent(pulses), timing.hold)

  var out = "time_ms,value,role\n"
  for at, pulse in pulses {
    invariant out == listing(schedule.as_sent(pulses[..at]), timing.hold)

    out.add("{millis.text(pulse.start)},{pulse.value},{pulse.role.name}\n")
    out.add("{millis.text(pulse.start + timing.hold)},{wire.rest},rest\n")
  }

  out
}

pub fn read(file: Str) -> List<Write> fails BadLine {
  read_writes(file) catch csv.ParseError(e) { fail bad_line.of_csv(e) }
}

fn read_writes(file: Str) -> List<Write> {
  var reader = csv.named_reader(file, ','), writes = List<Write>()
  if not reader.names.has("time_ms") or not reader.names.has("value") {
    fail BadLine { line: 1, problem: "a schedule has to have the columns time_ms and value" }
  }

  while reader.next() {
    line = reader.line
    time = millis.read(cell(reader, "time_ms")) else fail BadLine { line, problem: millis.expected }
    value = read_value(cell(reader, "value"))
      else fail BadLine { line, problem: "value has to be a whole number from 0 to 255" }
    if writes.last() is some(previous) and time <= previous.time {
      fail BadLine { line, problem: "time_ms has to be later than the previous row's" }
    }

    writes.push(Write { time, value })
  }

  writes
}

fn cell(reader: csv.Reader, name: Str) -> Str {
  reader.get(name) else panic("the columns were checked")
}

fn read_value(digits: Str) -> u8? { u8.of(try digits.trim().to_int()) }
