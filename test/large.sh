#!/bin/sh
# Decompiles half a million instructions, as an ordinary archive and in the shapes that would make a
# careless decompiler slow, deep or long-winded, and compiles them back. None takes more than a second or two.
set -eu

# Takes a name, the most bytes of output for each of input, and what to expect of compiling that
# output, which is `plays_alike` or `does_not_fit`. The archive is in the file `rolls`.
try_rolls() {
  timeout 30 "$PROGRAM" decompile rolls > pseudocode || { echo "$1: decompile failed"; exit 1; }
  timeout 60 "$PROGRAM" check rolls > verdict || { echo "$1: check failed"; exit 1; }

  if [ "$(wc -c < pseudocode)" -gt $(($2 * $(wc -c < rolls))) ]; then
    echo "$1: the pseudocode is more than $2 times the size of the archive"
    exit 1
  fi

  timeout 30 "$PROGRAM" compile pseudocode --into rolls --output mended
  cmp rolls mended

  rm -f compiled
  code=0
  timeout 30 "$PROGRAM" compile pseudocode --output compiled 2> refusal || code=$?
  "$3" "$code" || { echo "$1: compile went wrong, and exited with $code"; exit 1; }
}

# Each of these takes compile's exit code.
plays_alike() { [ "$1" = 0 ] && [ "$(heard compiled)" = "$(heard pseudocode)" ]; }
does_not_fit() { [ "$1" = 1 ] && grep -q "routine 1: its names don't fit" refusal; }

# Sums up what a file plays, and whether it had to be stopped.
heard() { "$PROGRAM" play "$1" 2>&1 | cksum; }

# Takes the same as try_rolls, and then an awk program that prints one routine.
try_shape() {
  awk "BEGIN { print \"routine\"; $4; print \"end\" }" | "$PROGRAM" assemble - > rolls
  try_rolls "$1" "$2" "$3"
}

"$PROGRAM" generate --routines 3000 --size 170 > rolls
try_rolls "an archive" 5 plays_alike
grep -qx 'the same to the end: 3000' verdict
"$PROGRAM" play rolls > from_bytecode
"$PROGRAM" play pseudocode > from_pseudocode
cmp from_bytecode from_pseudocode

"$PROGRAM" generate --routines 1 --size 500000 > rolls
try_rolls "one generated routine" 5 plays_alike

try_shape "doubling" 15 plays_alike '
  print "lever"; for (i = 0; i < 250000; i++) print "dup add"; print "wait"'
try_shape "one long sum" 8 plays_alike '
  for (i = 0; i < 250000; i++) print "lever"; for (i = 1; i < 250000; i++) print "sub"; print "wait"'
try_shape "a deep stack under many blocks" 8 plays_alike '
  for (i = 0; i < 200000; i++) print "push", i
  for (i = 0; i < 60000; i++) print "lever jump_if_zero a" i, "swap dup wait a" i ":"'
try_shape "nested conditionals" 45 plays_alike '
  for (i = 0; i < 80000; i++) print "lever jump_if_zero a" i, "push 1 wait"
  while (i--) print "a" i ": beat soft"'
try_shape "nested loops" 45 plays_alike '
  for (i = 0; i < 80000; i++) print "a" i ": push 1 wait"
  while (i--) print "beat soft pedal jump_unless_zero a" i'
try_shape "many returns from inside many loops" 55 plays_alike '
  for (i = 0; i < 40; i++) print "a" i ": push 1 wait"
  for (j = 0; j < 100000; j++) print "pedal jump_unless_zero z" j
  while (i--) print "beat soft pedal jump_unless_zero a" i
  while (j--) print "z" j ": beat soft end"'
try_shape "a ladder of tests" 4 plays_alike '
  for (i = 0; i < 70000; i++) print "lever push", i, "eq jump_if_zero a" i, "beat soft jump z a" i ":"
  print "z: beat wait"'
try_shape "a ladder of returns before a long tail" 8 plays_alike '
  for (i = 0; i < 20000; i++) print "lever push", i, "eq jump_if_zero a" i, "beat soft end a" i ":"
  for (i = 0; i < 100000; i++) print "beat wait pedal jump_if_zero b" i, "beat soft b" i ":"'
try_shape "one long condition" 4 plays_alike '
  for (i = 0; i < 250000; i++) print "pedal jump_unless_zero z"; print "beat soft z: beat wait"'
try_shape "jumps to jumps" 1 plays_alike '
  print "jump a499999 a0: beat wait end"; for (i = 1; i < 500000; i++) print "a" i ": jump a" i - 1'
try_shape "one tangle" 8 plays_alike '
  for (i = 0; i < 80000; i++) print "a" i ": push 1 wait lever push 64 lt jump_if_zero a" (i * 7919 + 13) % 80000'

# Values that are all read later need a variable each.
try_shape "a deep stack of values whose variable is overwritten" 8 does_not_fit '
  for (i = 0; i < 100000; i++) print "load v0 push", i, "store v0"
  for (i = 0; i < 100000; i++) print "soft"'
