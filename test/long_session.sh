#!/bin/sh
# Takes a two-hour session of 4,000 trials through all three commands, at 8,192 samples a second
# (59 million samples), and compares the whole table with one that awk works out.
set -eu

awk 'BEGIN {
  print "kind,time_ms,marker,hand,word" > "plan.csv"
  print "sample,settled,marker,block,trial,status,hand,word" > "expected.csv"
  for (trial = 1; trial <= 4000; trial++) {
    if (trial % 100 == 1) { block++; print "block,,,hand" block "," > "plan.csv" }
    time = trial * 1800 + trial % 7
    marker = trial % 3 == 0 ? 127 : 3
    print "trial," time "," marker ",,word" trial > "plan.csv"
    sample = int((time * 8192 + 999) / 1000)
    printf "%d,%d,%d,%d,%d,ok,hand%d,word%d\n", sample, sample + 5, marker, block, trial, block, trial > "expected.csv"
  }
}'

"$PROGRAM" schedule plan.csv > schedule.csv
"$PROGRAM" simulate schedule.csv --rate 8192 --glitch 5 | "$PROGRAM" decode - --glitch 5 > events.csv
cmp expected.csv events.csv
