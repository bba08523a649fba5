#!/bin/sh
# Tests the output and exit codes of the built program, $PROGRAM. It runs in an empty folder.
set -eu

# Runs a command, saves what it prints in the files out and err, and checks its exit code.
expect_exit() {
  expected_code=$1
  shift
  code=0
  "$@" > out 2> err || code=$?
  if [ "$code" != "$expected_code" ]; then
    echo "$*: expected exit code $expected_code, but got $code: $(cat err)"
    exit 1
  fi
}

expect_text() {
  grep -qF -- "$2" "$1" || { echo "expected '$2' in $1, but got: $(cat "$1")"; exit 1; }
}

printf 'a[1] = 1\nb["x"] = true\n' > records
expect_exit 0 "$PROGRAM" load db records
expect_exit 0 "$PROGRAM" dump db
diff records out

# Twenty processes add to one counter at once, and none of their updates is lost.
printf 'template add()\nread n = counter[]\nwrite counter[] = n ?? 0 + 1\nend\n' > templates
printf 'p begin add()\nq run add()\np commit\n' > sessions
for n in $(seq 20); do "$PROGRAM" run --retry db/ templates sessions > "out$n" & done
wait
expect_exit 0 "$PROGRAM" dump db
expect_text out 'counter[] = 40'

expect_exit 3 "$PROGRAM" dump missing
expect_text err 'no such file or folder'

expect_exit 0 "$PROGRAM" --help
expect_text out usage
