#!/bin/sh
# Tests the output and exit codes of the built program, $PROGRAM. It runs in an empty folder.
set -eu

# Runs a command, saves what it prints in the files out and err, and checks its exit code.
expect_exit() {
  expected_code=$1
  shift
  code=0
  "$@" > out 2> err || code=$?
  if [ "$code" != "$expected_code" ]; then
    echo "$*: expected exit code $expected_code, but got $code: $(cat err)"
    exit 1
  fi
}

expect_text() {
  grep -qF -- "$2" "$1" || { echo "expected '$2' in $1, but got: $(cat "$1")"; exit 1; }
}

printf 'lever 1 Home\nlever 2 Points\n1 locks 2\n' > box
printf 'pull 2\npull 1\n' > moves
expect_exit 1 "$PROGRAM" box moves
expect_text out '"1 locks 2" (line 3): 2 (Points) is reversed.'

# Answers and mistakes come in the order of their lines.
printf 'pull 1\n\377\nreplace 1\n' | "$PROGRAM" box > both 2>&1 || true
diff - both <<'END'
Pulled 1 (Home).
standard input, line 2: the line isn't UTF-8 text
Replaced 1 (Home).
END

expect_exit 2 "$PROGRAM" missing
expect_text err 'no such file or folder'

# Nothing can be written to /dev/full, on a system that has it. That only turns a 0 into 101.
if [ -c /dev/full ]; then
  expect_exit 101 sh -c 'echo "pull 1" | "$PROGRAM" box > /dev/full'
  expect_exit 1 sh -c '"$PROGRAM" box moves > /dev/full'
fi

expect_exit 0 "$PROGRAM" --help
expect_text out usage
