#!/bin/sh
# Tests the output and exit codes of the built program, $PROGRAM. It runs in an empty folder.
set -eu

# Runs a command, saves what it prints in the files out and err, and checks its exit code.
expect_exit() {
  expected_code=$1
  shift
  code=0
  "$@" > out 2> err || code=$?
  if [ "$code" != "$expected_code" ]; then
    echo "$*: expected exit code $expected_code, but got $code: $(cat err)"
    exit 1
  fi
}

expect_text() {
  grep -qF -- "$2" "$1" || { echo "expected '$2' in $1, but got: $(cat "$1")"; exit 1; }
}

cat > ticket <<'END'
units inches
roll width 54 length 100
repeat along 9 across 13.5
nap yes
margin 0.5
panel left 20 x 30 facing up
panel right 20 x 30 facing up
seam left.right to right.left
END

expect_exit 0 "$PROGRAM" ticket
expect_text out 'right  up      32.5 to 52.5     0 to 30'
expect_text out 'Length used: 30 inches of 100 inches'

echo 'seam right.right to left.left' >> ticket
expect_exit 1 "$PROGRAM" ticket
expect_text err 'ticket:9: '
expect_text err 'out of step by 2.5 inches across the roll'
test ! -s out

expect_exit 2 "$PROGRAM" missing
expect_text err 'no such file or folder'
