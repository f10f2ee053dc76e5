#!/bin/sh
# Runs the built program on the README's example, and checks its exit codes.
set -eu

brie="--wheel-cost 28 --wedges-per-wheel 8 --shelf-life 3 --cooler 3
  --price 7 --demand 2:15,5:25,8:30,11:20,15:10
  --markdown-price 5 --markdown-demand 7:20,11:35,15:30,20:15"

"$PROGRAM" $brie > card
grep -qx '       0     10-16      1  markdown 5.00   0.6-3.8  0.0-15.0%' card
grep -qx '  Profit     25.60  a week' card

# Runs the example with more options, printing to a file, and checks the exit code.
expect_exit() {
  expected=$1
  output=$2
  shift 2
  code=0
  "$PROGRAM" $brie "$@" > "$output" 2> err || code=$?
  [ "$code" = "$expected" ] || { echo "$*: exit code $code, not $expected: $(cat err)"; exit 1; }
}

expect_exit 1 out --cooler 1000 --shelf-life 10
grep -q 'too many stock states' err
[ ! -s out ]

expect_exit 2 out --demand 4:50
[ ! -s out ]

[ ! -c /dev/full ] || expect_exit 3 /dev/full
