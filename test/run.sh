#!/bin/sh
# Tests the output and exit codes of the built program, $PROGRAM. It runs in an empty folder.
set -eu

# Runs a command, saves what it prints in the files out and err, and checks its exit code.
expect_exit() {
  expected_code=$1
  shift
  code=0
  "$@" > out 2> err || code=$?
  if [ "$code" != "$expected_code" ]; then
    echo "$*: expected exit code $expected_code, but got $code: $(cat err)"
    exit 1
  fi
}

expect_text() {
  grep -qF -- "$2" "$1" || { echo "expected '$2' in $1, but got: $(cat "$1")"; exit 1; }
}

expect_exit 2 "$PROGRAM" missing.csv missing.csv
expect_text err 'no such file or folder'

expect_exit 0 "$PROGRAM" --help
expect_text out usage

# A rehearsal far larger than any changer: 2,000 samples on 40 detectors. Every tenth is a blank.
awk 'BEGIN {
  print "name,target_percent,cap_seconds,expected_cps,limit_cps"
  for (n = 0; n < 2000; n++) print "s" n ",3,3600," (n % 10) * 2 ",0.2"
}' > samples.csv
awk 'BEGIN {
  print "name,background_cps,address"
  for (n = 0; n < 40; n++) print "D" n ",0.5,127.0.0.1:" 4000 + n
}' > detectors.csv
expect_exit 0 "$PROGRAM" samples.csv detectors.csv --simulate
[ "$(grep -c 'reached target$' out)" = 1800 ]
[ "$(grep -c 'hit cap$' out)" = 200 ]
expect_text out ', 0 aborted'

# With limits, all but about 5% of the blanks stop early, and no active sample does. At 0.5 cps, one
# of so many first backgrounds would now and then be too low by chance.
sed 's/,0.5,/,1,/' detectors.csv > noisier.csv
expect_exit 0 "$PROGRAM" samples.csv noisier.csv --simulate --limits
[ "$(grep -c ' yes .*reached target$' out)" = 1800 ]
[ "$(grep -c ' no .*below limit$' out)" -ge 160 ]

# With a least live time, every sample has that much in the ninth column, "Sample live s".
expect_exit 0 "$PROGRAM" samples.csv noisier.csv --simulate --limits --min-live 400
[ "$(grep -c ' yes .*reached target$' out)" = 1800 ]
[ "$(grep -c ' no .*below limit$' out)" -ge 160 ]
[ "$(awk '/^s[0-9]/ && $9 >= 400' out | wc -l)" = 2000 ]
