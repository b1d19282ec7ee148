#!/bin/sh
# Mends one large crate from several runs at once.
set -eu

"$PROGRAM" generate --routines 3000 --size 170 > original
ln -s crate link
for n in 1 2 3 4; do echo "routine $n { swell($n) }" > "mend$n"; done

# Takes a routine's number and a name for the crate, and saves the run's exit code.
mend() {
  code=0
  timeout 30 "$PROGRAM" compile "mend$1" --into "$2" --output "$2" 2> "why$1" || code=$?
  echo "$code" > "code$1"
}

for try in $(seq 20); do
  cp original crate
  mend 1 crate & mend 2 crate & mend 3 ./crate & mend 4 link &
  wait

  # The crate has just the mends of the runs that succeeded, and there's at least one.
  cp original expected
  for n in 1 2 3 4; do
    case $(cat "code$n") in
      0) "$PROGRAM" compile "mend$n" --into expected --output expected ;;
      2) grep -q 'has changed' "why$n" ;;
      *) cat "why$n"; exit 1 ;;
    esac
  done

  cmp -s crate expected || { echo "try $try: a mend was lost"; exit 1; }
  if cmp -s crate original; then echo "try $try: every run gave way"; exit 1; fi
done
