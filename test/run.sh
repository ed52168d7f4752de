#!/bin/sh
# Tests the output and exit codes of the built program, $PROGRAM. It runs in an empty folder.
set -eu

# Runs a command, saves what it prints in the files out and err, and checks its exit code.
expect_exit() {
  expected_code=$1
  shift
  code=0
  "$@" > out 2> err || code=$?
  if [ "$code" != "$expected_code" ]; then
    echo "$*: expected exit code $expected_code, but got $code: $(cat err)"
    exit 1
  fi
}

expect_text() {
  grep -qF -- "$2" "$1" || { echo "expected '$2' in $1, but got: $(cat "$1")"; exit 1; }
}

printf '1.00 100 01\n1.01 200 AA\n1.02 300 FF\n' > a
printf '1.00 100 01\n1.02 300 FF\n' > b
expect_exit 0 "$PROGRAM" 'cat a' 'cat a | cat'
expect_text out 'summary matched=3 differs=0 only-A=0 only-B=0 drift=0'

expect_exit 1 "$PROGRAM" 'cat a' 'sleep 0.1; cat b'
expect_text out 'only-A id=200 A:2@1.010000 data=AA'

expect_exit 2 "$PROGRAM" 'cat a' 'no-such-logger'
expect_text err 'logger B exited with code 127'

expect_exit 2 "$PROGRAM" 'cat a; kill -KILL $$' 'cat a'
expect_text err 'logger A was killed by signal 9'
expect_text out 'summary matched=3 differs=0 only-A=0 only-B=0 drift=0'

expect_exit 2 "$PROGRAM" 'cat a; sleep 30 &' 'cat a'
expect_text err 'logger A exited and left a process running'

# A failed logger ends the run on a quiet bus, and on one that has only blank lines.
for rest in 'sleep 60' 'yes ""'; do
  expect_exit 2 timeout 30 "$PROGRAM" 'cat a; exit 3' "cat a; $rest"
  expect_text out 'summary matched=3 differs=0 only-A=0 only-B=0 drift=0'
done

# A logger that ends while it's held back has still finished.
seq 5000 | sed 's/$/ 1A0 00/' > long
expect_exit 0 "$PROGRAM" --window 10 'cat long' 'sleep 1; cat long'
expect_text out 'summary matched=5000 differs=0 only-A=0 only-B=0 drift=0'

# When time runs out, it doesn't matter what a logger exits with, or that its last line is cut off.
expect_exit 0 timeout 30 "$PROGRAM" --for 2s 'cat a; sleep 60' \
  'trap "printf 1.03; exit 7" TERM; cat a; sleep 60 & wait'
expect_text out 'summary matched=3 differs=0 only-A=0 only-B=0 drift=0'

# Time also runs out for loggers that never pause, and for one that's blocked on a full pipe.
expect_exit 0 timeout 30 "$PROGRAM" --for 2s --margin 1m 'yes 1 1A0' 'yes 1 1A0'
expect_exit 2 timeout 30 "$PROGRAM" --for 2s --margin 100ms 'yes 1 1A0' 'echo 1 1A0; sleep 60'
expect_text err 'logger B had printed no frame'
expect_text out 'summary matched=1 differs=0 only-A=0 only-B=0 drift=0'

expect_exit 0 "$PROGRAM" --help
expect_text out usage
expect_text out --by-id
