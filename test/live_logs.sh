#!/bin/sh
# Runs the built program while its logs change on a real disk. logs/z uses up the elbow's life, and
# logs/a makes the run last.
set -eu
mkdir -p site/logs
printf 'curve,range,cycles\ng,10,50\ng,20,10\n' > site/curves.csv
printf 'arm,joint,curve\nA,elbow,g\n' > site/joints.csv
echo arm,task,start,end > site/tasks.csv
echo arm,joint,date > site/replacements.csv
awk 'BEGIN { for (n = 0; n < 1000000; n++) print "2026-03-02T08:00:00Z,A,elbow,0" }' > site/logs/a
awk 'BEGIN { for (n = 0; n <= 20; n++) printf "2026-03-02T08:00:%02dZ,A,elbow,%d\n", n, n % 2 * 20 }' > worn
head -n 1000 site/logs/a > idle

# Runs the program, and this command in logs/ a moment after it starts.
run_during() {
  rm -f site/logs/z*
  cp worn site/logs/z
  "$PROGRAM" site > out 2> err &
  sleep "$delay"
  (cd site/logs && eval "$1")
  code=0
  wait $! || code=$?
}

is_counted() { [ "$code" = 0 ] && grep -Eq '^A +elbow +100\.00% +LIFE USED UP ' out; }
is_stopped() { [ "$code" = 2 ] && [ ! -s out ] && grep -q logs/z err; }
fail() { echo "$1, after $delay s: exit code $code"; cat out err; exit 1; }

for delay in 0 0.01 0.1; do
  for rotation in \
    'mv z z.1; touch z' \
    'cp z z.1; : > z' \
    'cp z z.1; cat ../../idle > z' \
    'for n in $(seq 5000); do : > z.$n; done' \
    'for n in $(seq 50); do mv z z.1; mv z.1 z; done'
  do
    run_during "$rotation"
    is_counted || is_stopped || fail "$rotation"
  done

  run_during 'for n in $(seq 100); do cat ../../idle >> z; done'
  is_counted || fail "adding lines"
done
