// Reads the researcher's plan, and works out the messages that go with each marker.
import crc
import csv
import unicode
import ./bad_line { BadLine }
import ./columns
import ./layout
import ./message { Detail, Header, Ordinal, PlanId, Trial }
import ./millis
import ./schedule { Cue, Time }
import ./wire { Marker, QuietMillis, Symbol }

// `lines` has the line of the plan that each cue came from.
pub data Plan { cues: List<Cue>, lines: List<Int> }

const required_columns: List<Text> = ["kind", "time_ms", "marker"]
const own_columns: List<Text> = required_columns + ["quiet_ms"]

// A plain marker, such as a fixation cross, has no details.
type Kind = block | trial(Stimulus) | plain(Stimulus)
data Stimulus { time: Time, marker: Marker }
data Row { line: Int, kind: Kind, quiet_ms: QuietMillis?, values: List<Text> }

pub fn read(text: Str) -> Plan fails BadLine {
  // No number is sent both with details and without them.
  claim if succeeds {
    every plain in result.cues {
      every trial in result.cues {
        if plain.details.is_empty() and not trial.details.is_empty() {
          plain.marker != trial.marker
        }
      }
    }
  }

  (names, rows) = read_rows(text) catch csv.ParseError(e) { fail bad_line.of_csv(e) }
  check_blocks(rows)
  check_times(rows)
  check_plain_markers(rows)
  id = PlanId(Int(crc.crc32(0, text)) % message.plan_id_count)
  with_messages(id, names, rows)
}

// Returns the names of the details, and the rows.
fn read_rows(text: Str) -> (List<Text>, List<Row>) {
  var reader = csv.named_reader(text, ',')
  reader.rename_columns(name => trimmed(name))
  names = detail_names(reader.names)
  detail_columns =
    List.filled_by(reader.names.size, at => at).filter(at => not own_columns.has(reader.names[at]))

  var rows = List<Row>()
  while reader.next() {
    // Spreadsheets save an empty row as a line of commas.
    if reader.row.all(cell => looks_empty(cell)) { continue }

    values = detail_columns.map(at => Text(trimmed(reader.row[at])))
    kind = read_kind(reader)
    rows.push(Row { line: reader.line, kind, quiet_ms: read_quiet_time(reader, kind), values })
  }

  (names, rows)
}

// Untrimmed, a cell with a stray space would look empty and yet override the block's value.
// Invisible characters are left on a word, since they may shape its letters or set their direction.
fn trimmed(cell: Str) -> Str {
  if looks_empty(cell) { "" } else { unicode.trim(cell) }
}

fn looks_empty(cell: Str) -> Bool {
  cell.chars.all(char => char.is_space() or unicode.is_default_ignorable(char))
}

fn detail_names(all_names: [Text]) -> List<Text> {
  for name in required_columns {
    if not all_names.has(name) {
      fail BadLine { line: 1, problem: "there's no column called {name}" }
    }
  }

  names = all_names.filter(name => not own_columns.has(name))
  has_quiet_times = all_names.has("quiet_ms")
  for name in names {
    if name.is_empty() { fail BadLine { line: 1, problem: "a column has no name" } }
    if columns.event_table.has(name) or (has_quiet_times and columns.responses.has(name)) {
      problem = "the event table has its own column called {name}, so rename this one"
      fail BadLine { line: 1, problem }
    }
  }

  names
}

fn own_cell(reader: csv.Reader, name: Str) -> Str {
  trimmed(reader.get(name) else panic("the columns were checked"))
}

fn read_kind(reader: csv.Reader) -> Kind {
  line = reader.line
  match own_cell(reader, "kind") {
    "block" => {
      if own_cell(reader, "time_ms") != "" or own_cell(reader, "marker") != "" {
        fail BadLine { line, problem: "a block has no time_ms or marker, so leave them empty" }
      }

      :block
    }
    "trial" => :trial(read_stimulus(reader))
    "plain" => :plain(read_stimulus(reader))
    else => fail BadLine { line, problem: "kind has to be block, trial or plain" }
  }
}

fn read_stimulus(reader: csv.Reader) -> Stimulus {
  line = reader.line
  time = millis.read(own_cell(reader, "time_ms"))
    else fail BadLine { line, problem: millis.expected }
  marker = wire.read_marker(own_cell(reader, "marker"))
    else fail BadLine { line, problem: "marker has to be a whole number from 1 to 127" }
  Stimulus { time, marker }
}

// Returns none if the cell is empty, or the plan has no such column.
fn read_quiet_time(reader: csv.Reader, kind: Kind) -> QuietMillis? {
  line = reader.line
  cell = trimmed(try reader.get("quiet_ms"))
  if cell == "" { return none }
  if kind is :plain(_) {
    fail BadLine { line, problem: "a plain marker has no quiet_ms, so leave it empty" }
  }

  quiet_ms = wire.read_quiet_millis(cell)
    else fail BadLine { line, problem: "quiet_ms has to be a whole number from 0 to 60000" }
  quiet_ms
}

fn check_blocks(rows: [Row]) {
  outline = rows.filter(row => row.kind is not :plain(_))
  first = outline.first() else fail BadLine { line: 1, problem: "the plan has no trials" }
  if first.kind is not :block {
    fail BadLine { line: first.line, problem: "a block has to come before the first trial" }
  }

  for at, row in outline {
    if row.kind is :block and outline.get(at + 1)?.kind is not some(:trial(_)) {
      fail BadLine { line: row.line, problem: "this block has no trials" }
    }
  }
}

fn check_times(rows: [Row]) {
  var latest: Time? = none
  for row in rows {
    :trial(stimulus) | :plain(stimulus) = row.kind else continue
    if latest is some(time) and stimulus.time <= time {
      fail BadLine { line: row.line, problem: "time_ms has to be later than the previous marker's" }
    }

    latest = stimulus.time
  }
}

spec fn is_used_by_trial(rows: [Row], marker: Marker) -> Bool {
  any row in rows { row.kind is :trial(stimulus) and stimulus.marker == marker }
}

// If a trial shared a plain marker's number and lost its details, it would pass for a plain marker.
fn check_plain_markers(rows: [Row]) {
  claim succeeds == every row in rows {
    if row.kind is :plain(stimulus) {
      not is_used_by_trial(rows, stimulus.marker) and every value in row.values { value == "" }
    }
  }

  var trial_markers = Set<Marker>()
  for at, row in rows {
    invariant every marker: Marker {
      trial_markers.has(marker) == is_used_by_trial(rows[..at], marker)
    }

    if row.kind is :trial(stimulus) { trial_markers.add(stimulus.marker) }
  }

  for row in rows {
    :plain(stimulus) = row.kind else continue
    if trial_markers.has(stimulus.marker) {
      fail BadLine {
        line: row.line,
        problem: "marker {stimulus.marker} can't be both plain and a trial's",
      }
    }

    if row.values.any(value => value != "") {
      fail BadLine { line: row.line, problem: "a plain marker has no details, so leave them empty" }
    }
  }
}

spec fn blocks_in(rows: [Row]) -> [Row] { rows.filter(row => row.kind is :block) }
spec fn trial_count(rows: [Row]) -> Int { rows.count(row => row.kind is :trial(_)) }

spec fn marker_rows(rows: [Row], end: Int) -> [Int] {
  range_list(0, end).filter(at => rows.get(at) is some(row) and row.kind is not :block)
}

// Whether the cue has this row's marker at its time, and the messages that go with it.
spec fn is_cue_of(id: PlanId, names: [Text], rows: [Row], at: Int, cue: Cue) -> Bool {
  row = rows.get(at) else return false
  :trial(stimulus) | :plain(stimulus) = row.kind else return false
  cue.time == stimulus.time
    and cue.marker == stimulus.marker
    and is_header_before(id, names, rows, at, cue.header)
    and if row.kind is :plain(_) {
      cue.details.is_empty() and cue.quiet_ms == 0
    } else {
      any trial: Trial {
        cue.details == layout.of_message(:trial(trial))
          and trial.plan == id
          and trial.block == blocks_in(rows[..at]).size
          and trial.number == trial_count(rows[..at]) + 1
          and trial.marker == stimulus.marker
          and blocks_in(rows[..at]).last() is some(block)
          and trial.quiet_ms == (row.quiet_ms else block.quiet_ms else 0)
          and cue.quiet_ms == trial.quiet_ms
          and gives_back(trial.values, block.values, row.values)
      }
    }
}

// A header is sent only before a block's first marker, and has all of that block's cells.
spec fn is_header_before(id: PlanId, names: [Text], rows: [Row], at: Int, sent: [Symbol]) -> Bool {
  some(Row { kind: :block, values, .. }) = rows.get(at - 1) else return sent.is_empty()
  any header: Header {
    sent == layout.of_message(:header(header))
      and header.plan == id
      and header.block == blocks_in(rows[..at]).size
      and header.trials_in_plan == trial_count(rows)
      and header.details.map(detail => detail.name) == names
      and header.details.map(detail => detail.value).is_prefix_of(values)
  }
}

// Whether the values that are sent come to the same as those planned, once both have inherited.
spec fn gives_back(sent: [Text], inherited: [Text], planned: [Text]) -> Bool {
  sent.size <= planned.size <= inherited.size and every at, value in planned {
    received = if at < sent.size and sent[at] != "" { sent[at] } else { inherited[at] }
    received == if value != "" { value } else { inherited[at] }
  }
}

fn with_messages(id: PlanId, names: [Text], rows: [Row]) -> Plan {
  // Each marker of the plan has one cue, in order, whose messages say what the plan does.
  claim result.cues.size == marker_rows(rows, rows.size).size
  claim every cue, at in marker_rows(rows, rows.size) {
    is_cue_of(id, names, rows, at, result.cues[cue])
  }

  trials_in_plan = Ordinal(rows.count(row => row.kind is :trial(_)))
  var plan = Plan { cues: [], lines: [] }, block = 0, number = 0
  var inherited = List<Text>(), unsent_header = List<Symbol>()
  var inherited_quiet_ms: QuietMillis = 0
  for index, row in rows {
    invariant block == blocks_in(rows[..index]).size and number == trial_count(rows[..index])
    invariant if blocks_in(rows[..index]).last() is some(latest) {
      inherited == latest.values and inherited_quiet_ms == (latest.quiet_ms else 0)
    }

    invariant is_header_before(id, names, rows, index, unsent_header)
    invariant plan.cues.size == marker_rows(rows, index).size
    invariant every cue, at in marker_rows(rows, index) {
      is_cue_of(id, names, rows, at, plan.cues[cue])
    }

    match row.kind {
      :block => {
        block += 1
        inherited = row.values
        inherited_quiet_ms = row.quiet_ms else 0
        details =
          List.filled_by(names.size, at => Detail { name: names[at], value: row.values[at] })
        unsent_header = message.encode(:header(Header { plan: id, block, trials_in_plan, details }))
      }
      :trial(Stimulus { time, marker }) => {
        number += 1
        values = own_values(row.values, inherited)
        quiet_ms = row.quiet_ms else inherited_quiet_ms
        details =
          message.encode(:trial(Trial { plan: id, block, number, marker, quiet_ms, values }))
        header = replace(edit unsent_header, [])
        plan.cues.push(Cue { time, marker, header, quiet_ms, details })
        plan.lines.push(row.line)
      }
      :plain(Stimulus { time, marker }) => {
        plan.cues.push(Cue { time, marker, header: replace(edit unsent_header, []) })
        plan.lines.push(row.line)
      }
    }
  }

  plan
}

// Saves room, by leaving out what the trial would inherit anyway.
fn own_values(values: [Text], inherited: [Text]) -> List<Text> {
  claim gives_back(result, inherited, values)

  var own = List<Text>()
  for at, value in values {
    own.push(if value == inherited[at] { "" } else { value })
  }

  while own.last() == "" { _ = own.pop() }
  own
}
