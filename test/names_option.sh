#!/bin/sh
# Decompiles half a million instructions with a name for every variable, and compiles them back.
set -eu

list=$(awk 'BEGIN { for (i = 0; i < 256; i++) printf "%sv%d=her_%d", i ? "," : "", i, i }')
half=${list%%,v128=*}

# Takes a name. The archive is in the file `rolls`.
try_rolls() {
  timeout 30 "$PROGRAM" decompile rolls --names "$list" > named || { echo "$1: decompile failed"; exit 1; }

  # It's her search and replace, apart from the lines that set a name to 0.
  "$PROGRAM" decompile rolls | sed 's/v\([0-9]\)/her_\1/g' | grep -v '^  her_[0-9]* = 0$' > replaced
  grep -v '^  her_[0-9]* = 0$' named | cmp - replaced

  timeout 30 "$PROGRAM" compile named --into rolls --output mended
  cmp rolls mended

  rm -f compiled
  timeout 60 "$PROGRAM" compile named --output compiled
  "$PROGRAM" play rolls --steps 10000000 > expected
  for file in named compiled; do
    "$PROGRAM" play "$file" --steps 10000000 > heard
    cmp expected heard
  done

  # With the list, each of her names goes back in its variable. Half are left for the other names.
  "$PROGRAM" decompile rolls --names "$half" > half_named
  timeout 60 "$PROGRAM" compile half_named --names "$half" > by_name
  sed 's/her_/v/g' half_named | "$PROGRAM" compile - --names "$half" | cmp - by_name
  "$PROGRAM" play by_name --steps 10000000 | cmp - expected
}

"$PROGRAM" generate --routines 3000 --size 170 > rolls
try_rolls "an archive"

"$PROGRAM" generate --routines 1 --size 500000 > rolls
try_rolls "one generated routine"

awk 'BEGIN {
  print "routine"
  for (i = 0; i < 100000; i++) print "load v" i % 256, "lever add store v" i % 128, "load v" i * 7 % 256, "wait"
  print "end" }' | "$PROGRAM" assemble - > rolls
try_rolls "every variable, half of them never set"
