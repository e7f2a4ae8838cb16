#!/bin/sh
# Runs the built program on two million samples whose answer is known: 100,000 seconds of two joints
# at 10 Hz, with a task for each ten seconds.
set -eu
mkdir -p site/logs
printf 'curve,range,cycles\ngear,100,1e7\ngear,2e6,1e7\n' > site/curves.csv
printf 'arm,joint,curve\nA,steady,gear\nA,fading,gear\n' > site/joints.csv
echo arm,joint,date > site/replacements.csv

# The steady joint closes a cycle at every other sample. The fading one never closes any, which is
# the worst case for the list of open swings. The files' names sort against the order of time.
awk '
  function stamp(tenths, s) {
    s = int(tenths / 10)
    return sprintf("2026-01-%02dT%02d:%02d:%02d.%dZ", 1 + s / 86400, s / 3600 % 24, s / 60 % 60, s % 60, tenths % 10)
  }
  BEGIN {
    print "arm,task,start,end" > "site/tasks.csv"
    for (n = 0; n <= 1000000; n++) {
      if (n % 10000 == 0) { close(file); file = "site/logs/" (999 - n / 10000) }
      if (n % 100 == 0 && n > 0) print "A,task" (n / 100 % 2) "," stamp(n - 100) "," stamp(n) > "site/tasks.csv"
      printf "%s,A,steady,%d\n%s,A,fading,%d\n", stamp(n), n % 2 * 100, stamp(n), (n % 2 * 2 - 1) * (1000001 - n) > file
    }
  }'

start=$(date +%s)
"$PROGRAM" site > out
echo "two million samples took $(( $(date +%s) - start )) s"

grep -Eq '^A +steady +5\.00% +comfortable +500000\.0 ' out
grep -Eq '^A +fading +at least 5\.00% +unknown +500000\.0 .* above the table' out

# The fading joint's first swing, in task1, is the only one above the table.
grep -Eq '^task0 +0\.360% +5\.00% +13:53:20 +0:00:00 ' out
grep -Eq '^task1 +at least 0\.360% +at least 5\.00% +13:53:20 +0:00:00 .* table of A fading$' out

# A plan of 300,000 of the longest steps. The steady joint has 95% left, and uses 0.18% an hour.
awk 'BEGIN { print "arm,task,hours"; for (n = 0; n < 300000; n++) print "A,task" n % 2 ",100000" }' > plan.csv
"$PROGRAM" site --plan plan.csv > out
grep -Eq '^A +steady +5\.00% +5400000000\.00% +5400000005\.00% +WILL NOT LAST +527:46:40 during task0$' out
grep -Eq '^A +steady +task1 +15000000000:00:00 +0\.180% +2700000000\.00% +13:53:20$' out

# An arm that's parked for two of every three seconds, in 300,000 rows with the latest first. Its
# logger takes a lone sample every six seconds, in the middle of a stop. So a third of the time from
# the first sample to the last, which is 299,998 seconds, is unlogged work.
rm -r site/logs/*
echo arm,task,start,end > site/tasks.csv
awk '
  function stamp(s) {
    return sprintf("2026-01-%02dT%02d:%02d:%02dZ", 1 + s / 86400, s / 3600 % 24, s / 60 % 60, s % 60)
  }
  BEGIN {
    print "arm,start,end" > "site/parked.csv"
    for (n = 299999; n >= 0; n--) {
      print "A," stamp(3 * n) "," stamp(3 * n + 2) > "site/parked.csv"
      if (n % 2 == 0) print stamp(3 * n + 1) ",A,steady," n % 4 > "site/logs/noise"
    }
  }'
"$PROGRAM" site --max-gap 1s > out
grep -Eq '^A +steady .* lower bound: 83:19:58 of work unlogged$' out
