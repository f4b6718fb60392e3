// The event table's own columns. The details follow them, so no detail may have one of these names.
pub const event_table: List<Text> = ["sample", "settled", "marker", "block", "trial", "status"]

// The columns that `--response` adds. Older plans and recordings may have details with these names.
pub const responses: List<Text> = ["response_marker", "rt_ms"]

pub spec fn can_be_columns(names: [Text]) -> Bool {
  every at, name in names {
    name != "" and not event_table.has(name) and every earlier in 0..at { names[earlier] != name }
  }
}

// Whether each of these can have a column of its own in the event table.
pub fn are_usable(names: [Text]) -> Bool {
  claim result == can_be_columns(names)

  Set.of(names).size == names.size and names.all(name => name != "" and not event_table.has(name))
}
