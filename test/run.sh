#!/bin/sh
# Tests the output and exit codes of the built program, $PROGRAM. It runs in an empty folder.
set -eu

# Runs a command, saves what it prints in the files out and err, and checks its exit code.
expect_exit() {
  expected_code=$1
  shift
  code=0
  "$@" > out 2> err || code=$?
  if [ "$code" != "$expected_code" ]; then
    echo "$*: expected exit code $expected_code, but got $code: $(cat err)"
    exit 1
  fi
}

expect_text() {
  grep -qF -- "$2" "$1" || { echo "expected '$2' in $1, but got: $(cat "$1")"; exit 1; }
}

# The clocks in the eastern US skipped an hour during this stay, so it lasted 23 hours and not 24.
cat > records.csv <<END
time,event,lot,from,tank
2026-03-07 06:00,harvest,A,Cove,
2026-03-07 12:00,start,,,T1
2026-03-07 12:00,enter,A,,T1
2026-03-08 12:00,leave,A,,T1
END
printf 'bed,from,through,purify_hours\nCove,2026-03-07,,24\n' > closures.csv

expect_exit 0 env TZ=UTC "$PROGRAM" records.csv closures.csv
expect_text out '1 cleared, 0 held'
expect_exit 0 env TZ=EST5EDT,M3.2.0,M11.1.0 "$PROGRAM" records.csv closures.csv
expect_text out '0 cleared, 1 held'

# A report that was cut short mustn't pass for a whole one.
if [ -c /dev/full ]; then
  expect_exit 3 sh -c '"$PROGRAM" records.csv closures.csv > /dev/full'
  expect_text err 'the report is incomplete'
  expect_exit 3 sh -c '"$PROGRAM" records.csv closures.csv --recall > /dev/full'
  expect_text err 'the report is incomplete'
fi

echo '9000-01-01 00:00,stop,,,T1' >> records.csv
expect_exit 1 "$PROGRAM" records.csv closures.csv
expect_text err 'records.csv:6: 9000-01-01 00:00 is in the future'

expect_exit 2 "$PROGRAM" missing closures.csv
expect_text err 'no such file or folder'

expect_exit 0 "$PROGRAM" --help
expect_text out usage
