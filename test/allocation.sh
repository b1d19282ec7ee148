#!/bin/sh
# Compiles half a million instructions while 255 names are in use throughout, which is the most work
# that finding their variables can be.
set -eu

# Takes a name, and an awk program that prints the statements between setting and reading them.
try_names() {
  awk "BEGIN {
    print \"routine 1 {\"; for (i = 0; i < 255; i++) print \"n\" i, \"=\", i
    $2
    for (i = 0; i < 255; i++) print \"soft(n\" i \")\"; print \"}\" }" > pseudocode
  timeout 60 "$PROGRAM" compile pseudocode --output compiled || { echo "$1: compile failed"; exit 1; }
  "$PROGRAM" play pseudocode > expected
  "$PROGRAM" play compiled > heard
  cmp expected heard
}

try_names "others that take turns in the last variable" '
  for (i = 0; i < 125000; i++) print "t" i, "= beat() + 1 soft(t" i ")"'
try_names "one tangle" '
  for (i = 0; i < 80000; i++) print "a" i ": wait(1) if pedal() > 0 { goto a" (i * 7919 + 13) % 80000, "}"'
