// The events as CSV.
import csv
import ./columns
import ./events { Event }

pub fn text(rows: [Event]) -> Text {
  names = detail_names(rows)
  var out = csv.Writer.for_programs(',', line_ending: :lf)
  out.write_row(columns.event_table + names)
  for event in rows { out.write_row(own_cells(event) + detail_cells(event, names)) }
  out.take_text()
}

// In order of first appearance. A recording of several plans has the columns of them all.
fn detail_names(rows: [Event]) -> List<Text> {
  var names = Set<Text>()
  for event in rows {
    for detail in event.details { names.add(detail.name) }
  }

  names.keys()
}

// These are in the order of `columns.event_table`.
fn own_cells(event: Event) -> List<Text> {
  marker_cells: List<Text> = match event.marker {
    some(pulse) => ["{pulse.onset}", "{pulse.settled}", "{pulse.value}"]
    none => ["", "", ""]
  }

  trial_cells: List<Text> = match event.trial {
    some(trial) => ["{trial.block}", "{trial.number}"]
    none => ["", ""]
  }

  marker_cells + trial_cells + [status(event)]
}

fn status(event: Event) -> Text {
  var words = event.flags.map(flag => Text(flag.name))
  if event.is_plain { words.insert(0, "plain") }
  if words.is_empty() { "ok" } else { words.join(" ") }
}

fn detail_cells(event: Event, names: [Text]) -> List<Text> {
  values = Map.of(event.details, detail => (detail.name, detail.value))
  names.map(name => Text(values.get(name) else ""))
}
