#!/bin/sh
# Tests the output and exit codes of the built program, $PROGRAM. It runs in an empty folder.
set -eu

# Runs a command, saves what it prints in the files out and err, and checks its exit code.
expect_exit() {
  expected_code=$1
  shift
  code=0
  "$@" > out 2> err || code=$?
  if [ "$code" != "$expected_code" ]; then
    echo "$*: expected exit code $expected_code, but got $code: $(cat err)"
    exit 1
  fi
}

expect_text() {
  grep -qF -- "$2" "$1" || { echo "expected '$2' in $1, but got: $(cat "$1")"; exit 1; }
}

example=$(dirname "$0")/../example
cp -R "$example/archive" archive
cp "$example/2027-01-07.csv" day.csv

cat > expected <<'END'
Estimate: 219.34

Pillow      Reading  Weight  Share
Gin Flat     183.00    3969   5404
Ostrander    262.50    3330   4534
White Wolf   231.00      46     62

Left out  Reason
Tenaya    flagged bad

Weights and shares are in parts per 10,000.
Fitted on 7 of 8 visits.
END
expect_exit 0 "$PROGRAM" --archive archive day.csv
diff expected out
expect_exit 0 "$PROGRAM" --archive "$PWD/archive/" < day.csv
diff expected out

expect_exit 0 "$PROGRAM" --archive archive --round 5 day.csv
sed 's/219.34/220.00/' expected | diff - out

ln -s archive linked
expect_exit 0 "$PROGRAM" --archive linked day.csv
diff expected out

mkdir archive/old.csv
expect_exit 0 "$PROGRAM" --archive archive day.csv
diff expected out

# Nobody writes to this pipe, so opening it would wait forever.
mkfifo archive/2027.csv
expect_exit 2 timeout 20 "$PROGRAM" --archive archive day.csv
expect_text err "archive: 2027.csv: it isn't a regular file"
rm archive/2027.csv

# The sandbox lets the module open /dev/null, which it would take for an empty file.
ln -s /dev/null archive/2027.csv
expect_exit 2 "$PROGRAM" --archive archive day.csv
expect_text err "archive: 2027.csv: it isn't a regular file"
rm archive/2027.csv

# A link that can't be followed stops the run. Skipping it would drop a winter from the fit.
mv archive/2025.csv 2025.csv
ln -s ../2025.csv archive/2025.csv
expect_exit 2 "$PROGRAM" --archive archive day.csv
expect_text err "archive: 2025.csv: it's a link that leads out of the folder"
rm 2025.csv
expect_exit 2 "$PROGRAM" --archive archive day.csv
expect_text err 'archive: 2025.csv: No such file or directory'

expect_exit 2 "$PROGRAM" --archive missing day.csv
expect_text err 'missing: No such file or directory'
expect_exit 2 "$PROGRAM" --archive day.csv day.csv
expect_text err 'day.csv: Not a directory'
expect_exit 2 "$PROGRAM" day.csv
expect_text err '--archive is needed'

expect_exit 0 "$PROGRAM" --help
expect_text out usage
expect_text out '--round STEP'

# Runs the program with a standard output that's always full.
to_full_disk() { "$PROGRAM" "$@" > /dev/full; }

if [ -c /dev/full ]; then
  expect_exit 4 to_full_disk --help
  expect_text err 'snow-course: the output is incomplete'
fi
