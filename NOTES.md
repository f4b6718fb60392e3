# Notes

## Open questions
SPEC.md is silent on these. Each has the answer that the program gives today.

1. **May markers use all eight lines?** No. Markers are 1 to 127, and the eighth line is kept for
   messages, so that no part of a message can be taken for a marker.
2. **Do a trial's details go before or after its marker?** Right after it. A trial then never has a
   reason to look back at an earlier message.
3. **Which sample is a marker's exact position, if its lines don't all change at once?** The first
   one in which any line has changed. The table also gives the sample at which they had settled.
4. **Is a brief 0 between two equal values a glitch?** No, it separates two values, however brief it
   is. A brief flicker to any other number doesn't.
5. **May a trial have several markers?** One of them carries the details, and the others are plain.
   The table doesn't say which trial or block a plain marker belongs to.
6. **What about markers that can't be planned, such as responses?** `decode --plain` lists them, but
   one that's sent during a message damages it. The lab has to keep them apart.
7. **What if the sender stalls in the middle of a trial's message?** A gap of over five spacings
   (100 ms by default) looks like a dropout that has joined two trials' messages. So the marker and
   the details get a flagged row each.
8. **May samples be cut out of a recording, as by a pause?** No. The decoder needs lost samples to be
   filled in, say with 0. A cut from inside one trial to the same place in a later one leaves no gap
   in time. If they have the same marker, the first gets the later one's details with no flag,
   though standard error names the lost trials and the exit code is 1. Each message could carry its
   planned time instead. Or every trial that follows a lost one could be flagged, good ones too.
9. **Should a marker that a dropout has cut short be flagged?** Yes, as `short_marker`. See rules 8 and 9.
10. **Is a three-digit plan id enough?** Two plans share one about once in 880,000. If they're run one
    after the other, a lost header can then be replaced by the other plan's for the same block, and
    only the first trial is flagged. Five digits would make each message two values longer.
11. **Should plain markers be counted?** No message counts them, so one that's lost without a trace
    isn't reported. A header could give their number.
12. **Should `decode` object if a trial uses a `--plain` number?** It doesn't. If that trial loses
    its details, its row says `plain`, though standard error names it and the exit code is 1.

## Rules that must always hold
1. Every marker goes out at exactly the time that I planned, and no message overlaps one.
2. A plan without room for its messages is refused, and a plan with room isn't.
3. Two equal values in succession remain two values.
4. A brief glitch while the lines change never becomes an event, and never moves one.
5. A trial never silently takes the details of another trial, or of another block's header.
6. A trial whose details are damaged or missing is flagged, and its marker stays in the table.
7. What I put in the plan is what I get back from a good recording.
8. A trial whose marker is shorter than every value of its message, by more than glitch + 1 samples,
   is never `ok`.
9. A good recording from an evenly timed sender never gets `short_marker`, at any rate and with any
   glitches that README.md allows.

## Other rules
- Blocks and trials are each numbered from 1, through the whole plan.
- Spaces of any kind around a plan's cells are dropped. A cell with only spaces or zero-width
  characters is empty, and rows with only empty cells are skipped.
- A trial can't override its block's value with an empty one.
- A detail can't have the name of one of the event table's own columns.
- A plan's times have to rise, from 0 to 10^12 ms. A hold or a rest is from 1 µs to 60 s.
- A plan needs a block before its first trial, and a trial in every block.
- The first header needs room too, between time 0 and its marker.
- A message has to fit in one gap. It's never split around a marker, even a plain one.
- Details count as a marker's only if they start within five of their own symbols' spacings of it,
  and have no longer gap between two symbols.
- A trial's value isn't sent if it's the same as its block's, so a `no_header` row lacks it.
- A trial with damaged details inherits nothing either, since it may have overridden any value.
- If none of a plan's headers arrived, its details go in columns `unnamed_1`, `unnamed_2` and so on.
- A recording may hold several runs, and its table has the columns of them all. If the same plan
  starts again, its first trial is flagged `out_of_order`, unless another plan's trials came between.
- Each run's lost trials are named. A plan has started again when one of its headers repeats, or a
  message goes back to an earlier block or trial. A trial's message that only repeats the one before
  is taken for a stuck sender's.
- A spike within a glitch's length before a marker can't be told from its start, so it moves
  `sample` without a flag.
- A sample may be written as a whole float, such as 5.0. Blank lines may only end a recording.
- `simulate` records from time 0 until a second after the last write. During a glitch, only the
  lowest of the changing lines has changed.
