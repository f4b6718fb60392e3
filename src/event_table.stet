// The events as CSV.
import csv
import ./columns
import ./events { Event }
import ./millis

// A detail has the name of a column that the responses need.
pub data NameClash { name: Text }

pub fn text(rows: [Event], has_responses: Bool = false) -> Text {
  names = detail_names(rows)
  response_columns = if has_responses { columns.responses } else { List<Text>() }
  if names.first_where(name => response_columns.has(name)) is some(name) { fail NameClash { name } }

  var out = csv.Writer.for_programs(',', line_ending: :lf)
  out.write_row(columns.event_table + response_columns + names)
  for event in rows {
    var cells = own_cells(event)
    if has_responses { cells += response_cells(event) }
    out.write_row(cells + detail_cells(event, names))
  }

  out.take_text()
}

// In order of first appearance. A recording of several plans has the columns of them all.
fn detail_names(rows: [Event]) -> List<Text> {
  var names = Set<Text>()
  for event in rows {
    for detail in event.details { names.add(detail.name) }
  }

  names.keys()
}

// These are in the order of `columns.event_table`.
fn own_cells(event: Event) -> List<Text> {
  marker_cells: List<Text> = match event.marker {
    some(pulse) => ["{pulse.onset}", "{pulse.settled}", "{pulse.value}"]
    none => ["", "", ""]
  }

  trial_cells: List<Text> = match event.trial {
    some(trial) => ["{trial.block}", "{trial.number}"]
    none => ["", ""]
  }

  marker_cells + trial_cells + [status(event)]
}

fn status(event: Event) -> Text {
  var words = event.flags.map(flag => Text(flag.name))
  if event.label is some(label) { words.insert(0, label.name) }
  if words.is_empty() { "ok" } else { words.join(" ") }
}

// These are in the order of `columns.responses`.
fn response_cells(event: Event) -> List<Text> {
  response = event.response else return ["", ""]
  ["{response.marker}", millis.text(response.micros)]
}

fn detail_cells(event: Event, names: [Text]) -> List<Text> {
  values = Map.of(event.details, detail => (detail.name, detail.value))
  names.map(name => Text(values.get(name) else ""))
}
