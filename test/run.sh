#!/bin/sh
# Tries the built program, $PROGRAM, on the example jobs and on each exit code.
set -eu

top="$(dirname "$0")/.."
example="$top/examples/bridge.json"

# Runs a command, saves what it prints in the files out and err, and checks its exit code.
expect_exit() {
  expected_code=$1
  shift
  code=0
  "$@" > out 2> err || code=$?
  if [ "$code" != "$expected_code" ]; then
    echo "$*: expected exit code $expected_code, but got $code: $(cat err)"
    exit 1
  fi
}

expect_text() {
  grep -qF -- "$2" "$1" || { echo "expected '$2' in $1, but got: $(cat "$1")"; exit 1; }
}

# Both cables do best with the one VD-90, but only S6 can do without it.
expect_exit 0 "$PROGRAM" "$example"
expect_text out 'S6: fit VD-40 at 3.6 m'
expect_text out 'S8: fit VD-90 at 4.1 m'

# The report begins as README.md shows it.
sed -n '/^    Dampers for /,/^$/p' "$top/README.md" | sed 's/^    //' > shown
sed '/^$/q' out | cmp - shown

expect_exit 0 "$PROGRAM" "$top/examples/supports.json"
expect_text out 'S6: fit VD-40 on tripod at 3.6 m'
expect_text out 'S8: fit VD-90 on frame at 4.1 m'

expect_exit 0 "$PROGRAM" "$top/examples/fitted.json"
expect_text out 'S6: keep VD-40 at 3.6 m'
expect_text out 'S8: keep VD-90 at 4.1 m'

sed 's/"stock": 2/"stock": 0/' "$example" > short.json
expect_exit 1 "$PROGRAM" short.json
expect_text out 'NO DAMPER is left in stock'

sed 's/"modes"/"time_step_s": 0.0045, &/' "$example" > hasty.json
expect_exit 2 "$PROGRAM" hasty.json
expect_text err 'too long for 4300 kN, in stage "S7 removed"'

if [ -w /dev/full ]; then
  expect_exit 3 sh -c '"$0" "$1" > /dev/full' "$PROGRAM" "$example"
  expect_text err 'the report is incomplete'
fi
