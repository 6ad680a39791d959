#!/bin/sh
# Runs the built program, $PROGRAM, on the example booklet. It starts in an empty folder.
set -eu
here=$(dirname "$0")
booklet="$here/../examples/coaster.json"

# Runs a command, saves what it prints in the files out and err, and checks its exit code.
expect_exit() {
  expected_code=$1
  shift
  code=0
  "$@" > out 2> err || code=$?
  if [ "$code" != "$expected_code" ]; then
    echo "$*: expected exit code $expected_code, but got $code: $(cat err)"
    exit 1
  fi
}

expect_text() {
  grep -qF -- "$2" "$1" || { echo "expected '$2' in $1, but got: $(cat "$1")"; exit 1; }
}

expect_exit 0 "$PROGRAM" "$booklet"
diff "$here/listing.out" out

expect_exit 0 "$PROGRAM" "$booklet" 'gm_corrected >= 0.35 and trim between aft limits'
diff "$here/findings.out" out

expect_exit 0 "$PROGRAM" "$booklet" 'gm >= 0.7 and tonnes_apart < 1000' \
  --plan "$here/../examples/plan.json"
diff "$here/plan.out" out

expect_exit 1 "$PROGRAM" missing
expect_text err 'no such file or folder'

expect_exit 0 "$PROGRAM" --help
expect_text out usage
