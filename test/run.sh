#!/bin/sh
# Tests the output and exit codes of the built program, $PROGRAM. It runs in an empty folder.
set -eu

# Runs a command, saves what it prints in the files out and err, and checks its exit code.
expect_exit() {
  expected_code=$1
  shift
  code=0
  "$@" > out 2> err || code=$?
  if [ "$code" != "$expected_code" ]; then
    echo "$*: expected exit code $expected_code, but got $code: $(cat err)"
    exit 1
  fi
}

expect_text() {
  grep -qF -- "$2" "$1" || { echo "expected '$2' in $1, but got: $(cat "$1")"; exit 1; }
}

cat > school <<'END'
club Art, 1 seat: Ben, Ada
applicant Ada: Art
applicant Ben: Art
END

expect_exit 0 "$PROGRAM" result school
expect_text out 'Ben: Art, 1st choice'

expect_exit 0 "$PROGRAM" publish school new/site
expect_text new/site/index.html 'replay-1-ada.svg'
expect_text new/site/replay-1-ada.svg 'gets no place'
expect_exit 3 "$PROGRAM" publish school new/site

expect_exit 2 "$PROGRAM" result missing
expect_text err 'no such file or folder'

# Output that's lost isn't reported as a success.
if [ -c /dev/full ]; then
  expect_exit 3 sh -c '"$PROGRAM" animate school > /dev/full'
  expect_text err 'the output is incomplete'
fi

expect_exit 0 "$PROGRAM" --help
expect_text out usage
