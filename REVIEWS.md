# Reviews

## 2027-01-08, at f81e42e

### What was tried
All of it went through the built program.
- 60,000 decodes of 1,500 generated sessions, checked against what was sent. They had one to three
  runs, quiet times, masks, responses, windows and up to three dropouts. Every good recording came
  back whole, no `rt_ms` exceeded its window, and no `ok` row had another trial's details. 62 `ok` rows
  had another trial's response, all in recordings of several runs. Those that I read were bugs 1
  and 2, or the first gap below.
- Plans with a byte-order mark, CRLF, quotes, line breaks, NUL and emoji, with repeated or unnamed
  columns or ragged rows, and pasted twice. Recordings that were empty, cut short, floats or noise.
  Odd values of `--window`, rates from 250 to 44,100 Hz, and a full disk.
- 200,000 trials, 30,000 columns and a 1 MB cell each went through all three commands in under 2 s.

### Bugs
These helpers make the recordings. `fill A B V` sets samples A to B - 1 to V.

    plan() { printf '%s\n' kind,time_ms,marker,word "$@"; }
    record() { plan "$@" | tmp/main schedule - | tmp/main simulate - --rate 1000; }
    abc() { record block,,, trial,1000,11,A trial,3000,11,B trial,5000,11,C; }
    fill() { awk -v a=$1 -v b=$2 -v v=$3 '{ print (NR > a && NR <= b ? v : $0) }'; }
    decode() { tmp/main decode - --rate 1000 --response 100 --window 5000 "$@"; }

**1. One dropout over the next run's first block gives its response to an `ok` trial of the run
before.**

    { record block,,, trial,1000,11,A | head -n 2000
      record block,,, trial,1000,12,B block,,, trial,3000,13,C
    } | fill 3600 3610 100 | fill 2500 3400 0 | decode

- Right answer: trial A isn't `ok` with that response, by rule 11. A was a miss, and the press came
  600 ms after B. README.md promises `uncertain_response`, and neither of its two exceptions applies:
  there's no stray marker, and the numbers show the loss, since the second plan begins at trial 2.
- The program printed `1000,1002,11,1,1,ok,100,2600,A`. It exits with 1 and names the lost trial, but
  casts no doubt on A. It also happens if one plan is run twice, or the lost block has several trials.

**2. A restart whose header is damaged lets an `ok` trial keep a lost trial's response.** A dropout
hides trial B, the run is stopped and started again, and a 30 ms dropout hits the new header.

    { abc | head -n 4000; abc; } | fill 3600 3610 100 | fill 2900 3400 0 | fill 4800 4830 0 | decode

- Right answer: the first row is `uncertain_response`, by rule 11, as it is without the last `fill`.
  The press is B's. There's no stray marker, and the numbers don't carry on: they go 1, 1, 2, 3.
- The program printed `1000,1002,11,1,1,ok,100,2600,A`. It exits with 1 for the damaged message and
  the next row's `out_of_order`, but names no lost trial.

**3. Minor: a plan is refused for a line that has only a space.**

    plan block,,, trial,1000,11,A ' ' | tmp/main schedule -

- Right answer: the schedule. NOTES.md says that a cell with only spaces is empty, and that rows with
  only empty cells are skipped. An empty line is skipped, and so is ` , , , `.
- The program exits with 2: `line 4: a row has a different number of cells than the header`. It does
  the same for `,,`.

### Gaps for the owner to decide
README.md or NOTES.md names each of these, and I saw each. The first three go further than they say.

- **Losing "a whole run's worth of trials" can mean just one,** after a false start.
  `{ abc | head -n 2000; abc; } | fill 3600 3610 100 | fill 2500 3400 0 | decode` gives the abandoned
  trial the restarted one's response: `ok`, 2600 ms, exit 0. A run that's lost whole isn't reported.
- **With `--window`, a cut after a trial's message shortens `rt_ms` by any amount,** and not just by
  five spacings. `abc | fill 2800 2810 100 | sed 1501,2500d | decode` gives 800 for 1800, and exit 0.
- **A response during a message doesn't always damage it.** If a button's lines are ORed with the
  sender's, a short press can vanish inside a value that has its bits. ORing 32 into samples 1040 to
  1049 of `abc` leaves an `ok` miss with `--response 32`, and exit 0.
- **A row with another flag takes a lost trial's response without `uncertain_response`.**
  `abc | fill 3600 3610 100 | fill 2900 3400 0 | fill 800 830 0 | decode` gives A `no_header,100,2600`.
  Someone who restores the block's details by hand would keep that time.
- **A stray marker makes up for a lost trial.**
  `abc | fill 3600 3610 100 | fill 2900 3400 0 | fill 4000 4010 11 | decode` gives A `ok,100,2600`.
- **A right response can be flagged though no marker was lost.** That happens at the end of a run that
  was stopped early. It also happens if the next trial has a mask, a marker number that no other
  trial has, and a message that a press has damaged.
- **These leave a wrong or missing row with exit 0:**
  - A dropout over the first of two presses gives the trial the second.
  - A response with its trial's own number, 60 ms into a quiet time, moves `sample` by 60.
  - A dropout over a marker's first three samples makes it 3 late, and a spike before it 2 early.
  - `--rate 1024` for a 1000 Hz recording gives 390.625 ms for 400.
  - A dropout over a plain marker loses it.
- **These leave a wrong row unflagged, with exit 1.** The owner has accepted them already.
  - A cut from one trial to the same place in the next gives the first the second's details.
  - A lost header is replaced by that of another plan with the same id.
  - A trial with a `--plain` number and a damaged message is listed as `plain`.

## 2027-01-08, a second review, at 69bfd23
The code hasn't changed since the review above, so its bugs and gaps stand, and aren't repeated here.

### What was tried
All of it went through the built program.
- 120,000 decodes with `--raw` of 3,000 generated sessions, each of one run. They had `--glitch` from
  0 to 5, holds and rests down to the shortest allowed, and lines that bounced or lagged one by one.
  The faults were lines stuck on or off, bursts of noise, dropouts that give 0 or repeat the last
  sample, and recordings that start late or stop early. All 6,000 good decodes were right and had no
  flag. No `ok` row had another trial's details, and no trial was lost with exit 0. Two `ok` rows had
  a lost trial's response, where a stuck line made stray markers, which is a gap above. Three
  took noise or a repeated glitch for a response, each with exit 1.
- Stuck senders, interleaved plans, invisible characters, names that differ only by a space, and odd
  ways to write `time_ms`, `--hold`, `--glitch` and `--rate`.
- Links, pipes, folders, closed input and output, a file name that isn't UTF-8, and text with `--raw`.
- 99,999 refusals and 300,003 warnings all reached a slow reader. 7.2 million random samples took
  3 s and 1.5 GB with `--glitch 0`, and 13 MB with the default.

### Bugs
These use the helpers above, and one that sends A's message again in place of B's:

    stuck() { awk '{ s[NR] = $0; print (NR > 3010 && NR <= 4000 ? s[NR - 2000] : $0) }'; }

**1. A cell with only a direction mark looks empty, but wipes out its block's value.** Such marks
come with text that's pasted from Hebrew or Arabic documents. This one is U+200F.

    record block,,,RED trial,1000,11,$'\xe2\x80\x8f' | tmp/main decode -

- Right answer: `1000,1002,11,1,1,ok,RED`, as it is for U+200B. NOTES.md says that a cell with only
  spaces or zero-width characters is empty, so the trial inherits.
- The program printed `1000,1002,11,1,1,ok,` and the invisible mark, and exited with 0. So the trial
  loses its condition unnoticed. The same goes for U+200E, U+061C, U+202A with U+202C, and U+FE0F.

**2. A stuck sender gives an `ok` trial the previous trial's details, if their first copy is damaged.**
This takes two faults. Here a press damages A's message, and the sender repeats it after B's marker.

    abc | stuck | fill 1200 1210 100 | decode

- Right answer: the row at 3000 is B's, so it isn't `ok` with A's details. Without the press, it's
  `out_of_order`. Rule 5 allows just two limits, and here nothing is cut out and there's one plan.
- The program printed `3000,3002,11,1,1,ok,,,A`. It exits with 1, flags the row at 1000 and says that
  trial 2's details didn't arrive, but casts no doubt on the wrong row.

**3. Minor: if the lines are slow to change, one dropout leaves an `ok` row later than README.md says.**
The sender is evenly timed. The lines take two samples to leave B's marker, and two to begin the next
value, which is within `--glitch 2`. A dropout hides the marker's first seven samples.

    abc | fill 3010 3012 11 | fill 3020 3022 0 | fill 2990 3007 0 | tmp/main decode -

- Right answer: by README.md, an `ok` row is at most glitch + 2 samples late, which is 4.
- The program printed `3007,3007,11,1,2,ok,B`, which is 7 late, and exited with 0. With only the first
  lag, a row can be 5 late. It does follow the owner's rule for `short_marker`, so it may be the
  promise that has to change. Generated sessions broke the bound in 300 of 18,000 such dropouts.

### Gaps for the owner to decide
I saw each of these. README.md doesn't warn of the first three.

- **A recording that stops inside the last trial's window makes it a miss.**
  `abc | fill 5900 5910 100 | head -n 5500 | decode` leaves C `ok` with no response, and exits with 0,
  though only 500 ms of its 5000 were recorded.
- **A dropout inside a held press makes two presses of it.**
  `abc | fill 1600 1700 100 | fill 1640 1650 0 | decode` has two `response` rows, and exits with 0.
- **If the eighth line fails during a header, a letter can become a response.** Without it, `d` is 100.
  `record block,,, trial,1000,11,A block,,,d trial,3000,11,B | fill 2860 2870 100 | decode` gives
  A `ok,100,1860`, though nobody pressed. The exit code is 1, for the header.
- **A marker that you didn't list makes an `ok` miss, if it comes after the details.**
  `abc | fill 1600 1610 101 | fill 1800 1810 100 | decode` flags only the row of the 101. The ticket
  asks for this, but in a quiet time the same marker would flag the trial.
- **Lost trials aren't always named, or named clearly.** Each of these exits with 1.
  - If none of a plan's headers arrived, its last trials go unnamed, as C does in
    `abc | fill 0 1000 0 | head -n 4000 | decode`.
  - So do the first run's B and C in
    `{ abc | head -n 2000; record block,,, trial,1000,12,X; abc | fill 0 1000 0; } | decode`.
  - A run that's abandoned for another plan is reported "at the end", as if the last run were short:
    `{ abc | head -n 4000; record block,,, trial,1000,12,X; } | decode`.
- **A plain marker at time 0 is accepted, but never comes back clean from `simulate`.**
  `record plain,0,3, block,,, trial,1000,11,A | decode --plain 3` gives sample 2 and `uncertain_onset`.
