# Notes

## Rules that must always hold
1. Every marker goes out at exactly its planned time, and no message overlaps one. Nothing but the
   plan's plain markers is scheduled during a trial's quiet time.
2. A plan without room for its messages is refused, and a plan with room isn't.
3. Two equal values in succession remain two values.
4. A brief glitch while the lines change never becomes an event, and never moves one.
5. A good recording gives back the whole plan, and each trial's first response. With `--window`,
   that's the first in its window, before or after its details. Without it, it's the first in its
   quiet time.
6. A trial never silently takes the details of another trial, or of another block's header. Nor does
   a dropout give an `ok` trial another's response, however long the quiet times and however many
   runs a recording has. Given the true `--rate`, there are just these limits, which README.md
   describes under "When to trust an `ok` row":
   - For details: samples that are cut out, two plans that share an id, and a stuck sender's repeat
     whose first copy doesn't show.
   - For responses, with `--window`: a hidden run, and a stray marker that makes up for a lost trial.
7. A trial whose details are damaged or missing is flagged, and its marker stays in the table.
8. A trial whose marker is shorter than every value of its message, by more than glitch + 1 samples,
   is never `ok`. But a good recording from an evenly timed sender never gets `short_marker`, at any
   rate and with any glitches that README.md allows.
9. No `rt_ms` is ever greater than `--window`.
10. With `--window`, a trial is never an `ok` miss unless the recording lasts until its window ends.

## Other rules
- If a trial has several markers, one carries the details and the others are plain. The table
  doesn't say which trial or block a plain marker belongs to.
- `decode --plain` also lists markers that can't be planned. One that's sent during a message damages
  it, so the lab has to keep them apart.
- Blocks and trials are each numbered from 1, through the whole plan.
- Spaces of any kind around a plan's cells are dropped. A cell with only spaces and Unicode's default
  ignorable characters, such as direction marks, is empty. Any other cell keeps its marks. Rows with
  only empty cells are skipped, if they have one for each column.
- A trial can't override its block's value with an empty one.
- A detail can't have the name of one of the event table's own columns.
- A plan's times have to rise, from 0 to 10^12 ms. A hold or a rest is from 1 µs to 60 s.
- A plan needs a block before its first trial, and a trial in every block.
- The first header needs room too, between time 0 and its marker.
- A message has to fit in one gap. It's never split around a marker, even a plain one.
- A plain marker that's first in its block brings the header with it, so it can't be in the quiet time
  of the trial before. One that's exactly at a message's start is refused at its own line.
- If several plain markers run into a trial's details, the refusal asks for what the last one needs.
- A message whose fourth number is 0 or over 60000 is damaged, since no plan can give one.
- `damaged_details` is only for the marker right before the damage. So if a mask or a response comes
  between a trial and its damaged message, the trial has `no_details`.
- The event table has no column for `quiet_ms`, unless an older recording has a detail of that name.
- `--response` refuses a detail called `response_marker` or `rt_ms` only if some row has it.
- A marker is in a window if its `sample` is, even if it settles later.
- A marker that has its own message ends the window before it, even if its number was given as
  `--plain` or `--response`. A damaged message doesn't end a window.
- A marker without a readable message is only proof that a trial wasn't lost if a readable message
  has its number, or damage comes right after it, and it isn't the first part of a split marker.
- A run that stops early looks like one that lost its last trials. So a response after its last
  message gives `uncertain_response`.
- If a run is first seen at a later block's header, any trial that it lost may have come before that
  header, unless the markers or the blocks' numbers after it show otherwise.
- A dropout over a marker's end gives `short_marker` too, though the row's position is right.
- If none of a plan's headers arrived, its details go in columns `unnamed_1`, `unnamed_2` and so on.
- The table of several runs has the columns of them all. If the same plan starts again, its first
  trial is flagged `out_of_order`, unless another plan's trials came between.
- When lost trials are named, a plan has started again if one of its headers repeats, or a message
  goes back to an earlier block or trial. In these warnings, a trial's message that only repeats the
  one before is taken for a stuck sender's.
- A sample may be written as a whole float, such as 5.0. Blank lines may only end a recording.
- `simulate` records from time 0. During a glitch, only the lowest of the changing lines has changed.
