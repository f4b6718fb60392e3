#!/bin/sh
# Takes a three-hour session of 4,000 masked trials through all three commands, at 2,048 samples a
# second, with button presses added. The last trial has the longest quiet time there is. It compares
# the whole table with one that awk works out.
set -eu

awk '
function sample(time) { return int((time * 2048 + 999) / 1000) }
function position(time) { return sample(time) "," sample(time) + 2 }

function reaction_time(stimulus, press,    micros, text) {
  micros = int(((sample(press) - sample(stimulus)) * 1000000 + 1024) / 2048)
  text = sprintf("%d.%03d", int(micros / 1000), micros % 1000)
  sub(/0+$/, "", text)
  sub(/\.$/, "", text)
  return text
}

BEGIN {
  print "kind,time_ms,marker,quiet_ms,word" > "plan.csv"
  print "sample,settled,marker,block,trial,status,response_marker,rt_ms,word" > "expected.csv"
  for (trial = 1; trial <= 4000; trial++) {
    if (trial % 100 == 1) { block++; print "block,,,1500," > "plan.csv" }
    time = trial * 2700 + trial % 7
    print "trial," time ",11," (trial == 4000 ? 60000 : "") ",word" trial > "plan.csv"
    print "plain," time + 100 ",2,," > "plan.csv"

    is_missed = trial % 9 == 0
    button = 100 + trial % 2
    press = time + (trial == 4000 ? 59980 : 120 + trial * 37 % 1361)
    cells = is_missed ? "," : button "," reaction_time(time, press)
    print position(time) ",11," block "," trial ",ok," cells ",word" trial > "expected.csv"

    # The mask changes only one line, so it settles at once.
    print sample(time + 100) "," sample(time + 100) ",2,,,plain,,," > "expected.csv"
    if (is_missed) continue

    print position(press) "," button ",,,response,,," > "expected.csv"
    printf "%d,%d,press\n%d,0,rest\n", press, button, press + 10 > "presses.csv"
  }
}'

"$PROGRAM" schedule plan.csv > schedule.csv
LC_ALL=C sort -n schedule.csv presses.csv > session.csv
"$PROGRAM" simulate session.csv --rate 2048 |
  "$PROGRAM" decode - --rate 2048 --plain 2 --response 100 --response 101 > events.csv
cmp expected.csv events.csv
