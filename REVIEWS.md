# Reviews

## 2027-01-08, at f81e42e

### What was tried
All of it went through the built program.
- 60,000 decodes of 1,500 generated sessions, checked against what was sent. They had one to three
  runs, quiet times, masks, responses, windows and up to three dropouts. Every good recording came
  back whole, no `rt_ms` exceeded its window, and no `ok` row had another trial's details. 62 `ok` rows
  had another trial's response, all in recordings of several runs. Those that I read were bugs 1
  and 2, or the first gap below.
- Plans with a byte-order mark, CRLF, quotes, line breaks, NUL and emoji, with repeated or unnamed
  columns or ragged rows, and pasted twice. Recordings that were empty, cut short, floats or noise.
  Odd values of `--window`, rates from 250 to 44,100 Hz, and a full disk.
- 200,000 trials, 30,000 columns and a 1 MB cell each went through all three commands in under 2 s.

### Bugs
These helpers make the recordings. `fill A B V` sets samples A to B - 1 to V.

    plan() { printf '%s\n' kind,time_ms,marker,word "$@"; }
    record() { plan "$@" | tmp/main schedule - | tmp/main simulate - --rate 1000; }
    abc() { record block,,, trial,1000,11,A trial,3000,11,B trial,5000,11,C; }
    fill() { awk -v a=$1 -v b=$2 -v v=$3 '{ print (NR > a && NR <= b ? v : $0) }'; }
    decode() { tmp/main decode - --rate 1000 --response 100 --window 5000 "$@"; }

**1. One dropout over the next run's first block gives its response to an `ok` trial of the run
before.**

    { record block,,, trial,1000,11,A | head -n 2000
      record block,,, trial,1000,12,B block,,, trial,3000,13,C
    } | fill 3600 3610 100 | fill 2500 3400 0 | decode

- Right answer: trial A isn't `ok` with that response, by rule 11. A was a miss, and the press came
  600 ms after B. README.md promises `uncertain_response`, and neither of its two exceptions applies:
  there's no stray marker, and the numbers show the loss, since the second plan begins at trial 2.
- The program printed `1000,1002,11,1,1,ok,100,2600,A`. It exits with 1 and names the lost trial, but
  casts no doubt on A. It also happens if one plan is run twice, or the lost block has several trials.

**2. A restart whose header is damaged lets an `ok` trial keep a lost trial's response.** A dropout
hides trial B, the run is stopped and started again, and a 30 ms dropout hits the new header.

    { abc | head -n 4000; abc; } | fill 3600 3610 100 | fill 2900 3400 0 | fill 4800 4830 0 | decode

- Right answer: the first row is `uncertain_response`, by rule 11, as it is without the last `fill`.
  The press is B's. There's no stray marker, and the numbers don't carry on: they go 1, 1, 2, 3.
- The program printed `1000,1002,11,1,1,ok,100,2600,A`. It exits with 1 for the damaged message and
  the next row's `out_of_order`, but names no lost trial.

**3. Minor: a plan is refused for a line that has only a space.**

    plan block,,, trial,1000,11,A ' ' | tmp/main schedule -

- Right answer: the schedule. NOTES.md says that a cell with only spaces is empty, and that rows with
  only empty cells are skipped. An empty line is skipped, and so is ` , , , `.
- The program exits with 2: `line 4: a row has a different number of cells than the header`. It does
  the same for `,,`.

### Gaps for the owner to decide
README.md or NOTES.md names each of these, and I saw each. The first three go further than they say.

- **Losing "a whole run's worth of trials" can mean just one,** after a false start.
  `{ abc | head -n 2000; abc; } | fill 3600 3610 100 | fill 2500 3400 0 | decode` gives the abandoned
  trial the restarted one's response: `ok`, 2600 ms, exit 0. A run that's lost whole isn't reported.
- **With `--window`, a cut after a trial's message shortens `rt_ms` by any amount,** and not just by
  five spacings. `abc | fill 2800 2810 100 | sed 1501,2500d | decode` gives 800 for 1800, and exit 0.
- **A response during a message doesn't always damage it.** If a button's lines are ORed with the
  sender's, a short press can vanish inside a value that has its bits. ORing 32 into samples 1040 to
  1049 of `abc` leaves an `ok` miss with `--response 32`, and exit 0.
- **A row with another flag takes a lost trial's response without `uncertain_response`.**
  `abc | fill 3600 3610 100 | fill 2900 3400 0 | fill 800 830 0 | decode` gives A `no_header,100,2600`.
  Someone who restores the block's details by hand would keep that time.
- **A stray marker makes up for a lost trial.**
  `abc | fill 3600 3610 100 | fill 2900 3400 0 | fill 4000 4010 11 | decode` gives A `ok,100,2600`.
- **A right response can be flagged though no marker was lost.** That happens at the end of a run that
  was stopped early. It also happens if the next trial has a mask, a marker number that no other
  trial has, and a message that a press has damaged.
- **These leave a wrong or missing row with exit 0:**
  - A dropout over the first of two presses gives the trial the second.
  - A response with its trial's own number, 60 ms into a quiet time, moves `sample` by 60.
  - A dropout over a marker's first three samples makes it 3 late, and a spike before it 2 early.
  - `--rate 1024` for a 1000 Hz recording gives 390.625 ms for 400.
  - A dropout over a plain marker loses it.
- **These leave a wrong row unflagged, with exit 1.** The owner has accepted them already.
  - A cut from one trial to the same place in the next gives the first the second's details.
  - A lost header is replaced by that of another plan with the same id.
  - A trial with a `--plain` number and a damaged message is listed as `plain`.
