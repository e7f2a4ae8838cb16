#!/bin/sh
# Runs the built program, $PROGRAM, on the example sites. It starts in an empty folder.
set -eu
here=$(dirname "$0")
cp -R "$here/../example" site

# Runs the program, saves what it prints in the files out and err, and checks its exit code.
expect_exit() {
  expected=$1
  shift
  code=0
  "$PROGRAM" "$@" > out 2> err || code=$?
  [ "$code" = "$expected" ] || { echo "$*: exit code $code, not $expected: $(cat err)"; exit 1; }
}

expect_exit 0 site
diff "$here/example-report.txt" out
expect_exit 0 site --cycles
mv out cycles

# A plan may be outside its site.
cp "$here/../example-forecast/plan.csv" .
expect_exit 0 "$here/../example-forecast" --plan plan.csv --max-gap 1m
diff "$here/example-forecast.txt" out

# Nothing changes when the logs are cut into pieces in a folder below, and left there whole as well.
mkdir site/logs/pieces
split -l 7 site/logs/2026-03-02.csv site/logs/pieces/z-
split -l 1 site/logs/2026-03-09.csv site/logs/pieces/a-
expect_exit 0 site --cycles
diff cycles out

rm site/logs/*.csv
expect_exit 0 site --cycles
diff cycles out
expect_exit 0 site
diff "$here/example-report.txt" out

# Nor when the pieces come from logs with another order of columns, or with one more.
cp -R "$here/../example" other
awk -F, -v OFS=, '{ print $1, $3, $2, $4 }' other/logs/2026-03-02.csv > swapped
awk -v OFS=, '{ print (NR == 1 ? "heat" : NR), $0 }' other/logs/2026-03-09.csv > wider
rm other/logs/*.csv
split -l 7 swapped other/logs/z-
split -l 1 wider other/logs/a-
expect_exit 0 other
diff "$here/example-report.txt" out

# A parked.csv that's there but can't be read isn't taken for a missing one.
mkdir other/parked.csv
expect_exit 2 other
grep -q parked.csv err
rmdir other/parked.csv
ln -s gone.csv other/parked.csv
expect_exit 2 other
grep -q parked.csv err

# The logs may be on another disk.
mv site/logs elsewhere
ln -s ../elsewhere site/logs
expect_exit 0 site --cycles
diff cycles out

# Losing the end of a shift's log leaves no joint comfortable.
rm site/logs/pieces/a-b?
expect_exit 0 site
[ "$(grep -c 'at least .* lower bound' out)" = 3 ]
[ "$(grep -c comfortable out)" = 0 ]

# A report that can't be written is a failure.
if [ -c /dev/full ]; then
  code=0
  "$PROGRAM" site > /dev/full 2> err || code=$?
  [ "$code" = 3 ]
fi

# A pipe among the logs is refused, and not waited for.
mkfifo site/logs/pipe
expect_exit 2 site
[ ! -s out ]
