#!/bin/sh
# Tests the output and exit codes of the built program, $PROGRAM.
set -eu

examples=$PWD/examples
readme=$PWD/README.md
scratch=$(mktemp -d)
trap 'rm -rf "$scratch"' EXIT
cd "$scratch"

# Runs a command, saves what it prints in the files out and err, and checks its exit code.
expect_exit() {
  expected_code=$1
  shift
  code=0
  "$@" > out 2> err || code=$?
  if [ "$code" != "$expected_code" ]; then
    echo "$*: expected exit code $expected_code, but got $code: $(cat err)"
    exit 1
  fi
}

expect_text() {
  grep -qF -- "$2" "$1" || { echo "expected '$2' in $1, but got: $(cat "$1")"; exit 1; }
}

# Prints README.md's block of code in this language.
readme_block() { sed -n "/^\`\`\`$1\$/,/^\`\`\`\$/p" "$readme" | sed '1d;$d'; }

# README.md's first dispute runs as it's shown.
readme_block json | diff "$examples/missed-closure.json" -
expect_exit 0 "$PROGRAM" "$examples/missed-closure.json"
readme_block text | diff - out

expect_exit 0 "$PROGRAM" "$examples/junction.json"
diff "$examples/junction.txt" out

expect_exit 0 "$PROGRAM" "$examples/slow-cabling.json"
diff "$examples/slow-cabling.txt" out

expect_exit 0 "$PROGRAM" "$examples/late-notice.json"
diff "$examples/late-notice.txt" out

expect_exit 0 "$PROGRAM" --json --reassign staff-short < "$examples/junction.json"
expect_text out '"total_refund": 36000.00'
expect_text out '"overruns": []'
expect_text out '"out_of_time": false'
expect_text out '"unused_tracks": []'

expect_exit 1 "$PROGRAM" "$examples/junction.json" --reassign flood
expect_text err 'delay "flood" is reassigned'

expect_exit 2 "$PROGRAM" missing
expect_text err 'no such file or folder'

# Every write fails, since standard output is open only for reading.
with_unwritable_output() { "$@" 1< /dev/null; }

expect_exit 3 with_unwritable_output "$PROGRAM" "$examples/junction.json"
expect_text err 'reopen: the output is incomplete'

expect_exit 3 with_unwritable_output "$PROGRAM" "$examples/junction.json" --json
expect_text err 'reopen: the output is incomplete'

expect_exit 0 "$PROGRAM" --help
expect_text out usage
