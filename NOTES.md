# Notes

## Open questions
- Should one damaged routine spoil its whole archive? The spec only says that such code is refused. Here that routine is refused, the others are still handled, and the exit code is 1.
- Do two paths "disagree about stack depth" if they never meet, and just reach different `end`s with different depths? Here they don't: `end` discards whatever is left.
- Is a `goto` good enough for these shapes, which could be written without one? Each would need a new way of laying loops out, so here they may get one:
  - a `break` inside two `if`s, in a loop that starts at the very same instruction as the loop around it
  - a jump from inside code that otherwise leaves its loop, if it's a `continue` in a `do`, or if all of a `loop`'s `break`s are in such code
  - over 32 loops in a row that each `continue` from inside two `if`s and otherwise `return`, since each holds the rest of the routine.
- Should `play` refuse an empty file? Here it's pseudocode with no routines, which is what an archive with none decompiles to. So an archive that's cut to nothing plays in silence and exits with 0, as does `play -` after a `decompile` that refused its archive.
- Should the second half of an `and` or an `or` keep its named values to itself? Here they're worked out before the first test, even when the roll would skip them. The commands are the same, but `check` takes most of a minute if an endless loop skips 40,000 such instructions.

## Rules that must always hold
1. The pseudocode sends the piano the same commands as the roll does, in the same order.
2. A value left on the stack keeps its meaning, even if the variable or the sensor that it came from changes later.
3. Truncated code, a jump into the middle of an instruction and paths that disagree about stack depth are refused, and no bytes crash the program.
4. Loops and conditionals come out nested. Flow that's too tangled for that keeps its labels and jumps.
5. A reused value gets a name, so the pseudocode grows only in step with the roll.
6. An archive of half a million instructions takes seconds.

## Other rules
- Code that no path reaches is left out of the pseudocode. It still has to be whole instructions with sound jumps, but its stack depth isn't checked.
- An unknown opcode, a jump past the end and taking more than the stack has are refused too. A path that runs off the end counts as truncated code, and so does an empty routine.
- An archive whose own framing is truncated, or that has bytes after its last routine, is refused whole.
- A value that's computed and dropped within one block is left out. Every store is kept.
- An expression of more than 15 terms gets a name, a condition joins at most 32 comparisons, and flow that's over 32 levels deep keeps its jumps.
- `break` and `continue` are for the innermost loop. Code that leaves two loops and then runs to the routine's end is written in the inner one, if nothing else leads to it. Any other way of leaving two loops at once is a `goto`, and so is skipping to a loop's last statements if an `if` can't do it. Skipping to the test of a `do` is a `continue`.
- `play` and `check` stop a routine after `--steps` instructions, a million by default. `play` reports that, and exits with 1. `check` counts it apart, as the same so far. Pseudocode is compiled to be played, so its steps aren't the bytecode's.
- `play` refuses hand-written pseudocode that's nested more than about 256 deep. Names there go by their spelling, so `v01` isn't `v1`.
- Every fourth routine from `generate` may have tangled flow.
