# Notes

## Open questions
- **Should a stuck sender cast doubt on the response before its repeat?** If a trial's number comes
  twice, the sender may be stuck, or dropouts may have hidden a restart and the trials around it. The
  two can give the very same recording, and rule 11 comes first. So a response between the two
  messages now gives the first trial `uncertain_response`, where it used to be `ok`.

## Rules that must always hold
1. Every marker goes out at exactly the time that I planned, and no message overlaps one.
2. A plan without room for its messages is refused, and a plan with room isn't.
3. Two equal values in succession remain two values.
4. A brief glitch while the lines change never becomes an event, and never moves one.
5. A trial never silently takes the details of another trial, or of another block's header. Given
   the true `--rate`, this has just three limits, which README.md describes under "Decoding":
   - Samples that are cut out of a recording can join one trial's marker to a later one's details.
   - If two plans share an id, a lost header can be replaced by the other plan's.
   - A stuck sender's repeat can be missed if its first copy is unreadable, and the markers and
     numbers before it don't show that copy.
6. A trial whose details are damaged or missing is flagged, and its marker stays in the table.
7. What I put in the plan is what I get back from a good recording.
8. A trial whose marker is shorter than every value of its message, by more than glitch + 1 samples,
   is never `ok`.
9. A good recording from an evenly timed sender never gets `short_marker`, at any rate and with any
   glitches that README.md allows.
10. Nothing but my own plain markers is scheduled during a trial's quiet time.
11. However long the quiet times, and however many runs a recording has, a dropout never gives an
    `ok` trial another trial's details or response. With `--window`, this has two limits, which
    README.md describes under that option:
    - A dropout can hide a whole run's worth of trials, so that the numbers carry on. After a false
      start, that can be one trial.
    - A stray marker can make up for a lost trial.
12. A good recording gives back my whole plan. Without `--window`, it gives each trial's first
    response in its quiet time.
13. No `rt_ms` is ever greater than my window.
14. A good recording gives each trial the first response in its window, whether that came before or
    after its details.
15. With `--window`, a trial is never an `ok` miss unless the recording lasts until its window ends.

## Other rules
- The eighth line is kept for messages, so that no part of one can be taken for a marker.
- A 0 separates two equal values, however brief it is. A brief flicker to any other number doesn't.
- If a trial has several markers, one carries the details and the others are plain. The table
  doesn't say which trial or block a plain marker belongs to.
- `decode --plain` also lists markers that can't be planned. One that's sent during a message damages
  it, so the lab has to keep them apart.
- Blocks and trials are each numbered from 1, through the whole plan.
- Spaces of any kind around a plan's cells are dropped. A cell with only spaces and Unicode's default
  ignorable characters, such as direction marks, is empty. Any other cell keeps its marks. Rows with
  only empty cells are skipped, if they have one for each column.
- A trial can't override its block's value with an empty one.
- A detail can't have the name of one of the event table's own columns.
- A plan's times have to rise, from 0 to 10^12 ms. A hold or a rest is from 1 µs to 60 s.
- A plan needs a block before its first trial, and a trial in every block.
- The first header needs room too, between time 0 and its marker.
- A message has to fit in one gap. It's never split around a marker, even a plain one.
- A plain marker that's first in its block brings the header with it, so it can't be in the quiet time
  of the trial before. One that's exactly at a message's start is refused at its own line.
- If several plain markers run into a trial's details, the refusal asks for what the last one needs.
- Details with no quiet time count as a marker's only if they come next after it, start within five
  of their own symbols' spacings of it, and have no longer gap between two symbols. So if the sender
  stalls for longer (100 ms by default), the marker and the details get a flagged row each, as after
  a dropout.
- A message whose fourth number is 0 or over 60000 is damaged, since no plan can give one.
- `damaged_details` is only for the marker right before the damage. So if a mask or a response comes
  between a trial and its damaged message, the trial has `no_details`.
- The event table has no column for `quiet_ms`, unless an older recording has a detail of that name.
- `--response` refuses a detail called `response_marker` or `rt_ms` only if some row has it.
- A marker is in a window if its `sample` is, even if it settles later.
- A marker that has its own message ends the window before it, even if its number was given as
  `--plain` or `--response`. A damaged message doesn't end a window.
- A marker without a readable message is only proof that a trial wasn't lost if a readable message
  has its number, or damage comes right after it, and it isn't the first part of a split marker.
- A run that stops early looks like one that lost its last trials. So a response after its last
  message gives `uncertain_response`.
- If a run is first seen at a later block's header, any trial that it lost may have come before that
  header, unless the markers or the blocks' numbers after it show otherwise.
- A row that has another flag never gets `uncertain_response` for a lost trial, since it isn't `ok`.
  It does get it for a miss whose window the recording cuts off.
- A dropout over a marker's end gives `short_marker` too, though the row's position is right.
- A trial's value isn't sent if it's the same as its block's, so a `no_header` row lacks it.
- A trial with damaged details inherits nothing either, since it may have overridden any value.
- If none of a plan's headers arrived, its details go in columns `unnamed_1`, `unnamed_2` and so on.
- A recording may hold several runs, and its table has the columns of them all. If the same plan
  starts again, its first trial is flagged `out_of_order`, unless another plan's trials came between.
- Each run's lost trials are named. A plan has started again when one of its headers repeats, or a
  message goes back to an earlier block or trial. In these warnings, a trial's message that only
  repeats the one before is taken for a stuck sender's.
- A spike within a glitch's length before a marker can't be told from its start, so it moves
  `sample` without a flag.
- A sample may be written as a whole float, such as 5.0. Blank lines may only end a recording.
- `simulate` records from time 0 until a second after the last write. During a glitch, only the
  lowest of the changing lines has changed.
