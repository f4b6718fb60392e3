// The event table's own columns. The details follow them, so no detail may have one of these names.
pub const event_table: List<Text> = ["sample", "settled", "marker", "block", "trial", "status"]
