#!/bin/sh
# Takes a session of 4,000 trials through all three commands, with the longest window there is. The
# presses come before the details, after them or not at all, and every 50th trial is lost but for its
# press. It compares the whole table with one that awk works out.
set -eu

awk '
function position(time) { return time "," time + 2 }

# The last press is at the very end of its window.
function reaction_time(trial) {
  if (trial == 4000) return 60000
  return trial % 2 ? 800 + trial * 37 % 1100 : 100 + trial * 37 % 250
}

function is_lost(trial) { return trial % 50 == 25 }
function is_missed(trial) { return trial % 9 == 0 }
function onset(trial) { return trial * 2000 }

BEGIN {
  print "kind,time_ms,marker,quiet_ms\nblock,,,400" > "plan.csv"
  print "sample,settled,marker,block,trial,status,response_marker,rt_ms" > "expected.csv"
  for (trial = 1; trial <= 4000; trial++) {
    time = onset(trial)
    print "trial," time ",11," > "plan.csv"

    cells = is_missed(trial) ? "ok,," : "ok,100," reaction_time(trial)
    if (is_lost(trial + 1) && is_missed(trial)) {
      cells = "uncertain_response,100," 2000 + reaction_time(trial + 1)
    }

    if (!is_lost(trial)) print position(time) ",11,1," trial "," cells > "expected.csv"
    if (is_missed(trial)) continue

    press = time + reaction_time(trial)
    print position(press) ",100,,,response,," > "expected.csv"
    printf "%d,100,press\n%d,0,rest\n", press, press + 10 > "presses.csv"
  }
}'

"$PROGRAM" schedule plan.csv | awk -F, 'int($1 / 2000) % 50 != 25' > schedule.csv
LC_ALL=C sort -n schedule.csv presses.csv > session.csv
"$PROGRAM" simulate session.csv --rate 1000 > recording.txt

status=0
"$PROGRAM" decode recording.txt --rate 1000 --response 100 --window 60000 > events.csv 2> errors ||
  status=$?
test "$status" -eq 1
cmp expected.csv events.csv
