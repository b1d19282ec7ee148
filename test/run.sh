#!/bin/sh
# Tests the output and exit codes of the built program, $PROGRAM. It runs in an empty folder.
set -eu

# Runs a command, saves what it prints in the files out and err, and checks its exit code.
expect_exit() {
  expected_code=$1
  shift
  code=0
  "$@" > out 2> err || code=$?
  if [ "$code" != "$expected_code" ]; then
    echo "$*: expected exit code $expected_code, but got $code: $(cat err)"
    exit 1
  fi
}

expect_text() {
  grep -qF -- "$2" "$1" || { echo "expected '$2' in $1, but got: $(cat "$1")"; exit 1; }
}

echo 'routine push 90 swell end' | "$PROGRAM" assemble - > rolls
expect_exit 0 "$PROGRAM" play rolls
expect_text out 'swell(90)'

"$PROGRAM" generate --routines 7 > generated
expect_exit 0 "$PROGRAM" decompile generated
expect_text out 'routine 7 {'

# OUT may be a stream, by any of its names. A new file gets the usual permissions.
"$PROGRAM" decompile rolls > text
ln -s /dev/stdout link
for stream in /dev/stdout link; do
  expect_exit 0 "$PROGRAM" compile text --output "$stream"
  cmp out rolls
  "$PROGRAM" compile text --output "$stream" | cmp - rolls
done

# A file behind a descriptor can't be replaced, so a link to one is refused unless it's empty.
echo kept > full
code=0
"$PROGRAM" compile text --output link >> full 2> err || code=$?
[ "$code" = 2 ]
[ "$(cat full)" = kept ]

(umask 022; "$PROGRAM" compile text --output new)
ls -l new | grep -q '^-rw-r--r--'

expect_exit 2 "$PROGRAM" play missing
expect_text err 'no such file or folder'

expect_exit 0 "$PROGRAM" --help
expect_text out usage
