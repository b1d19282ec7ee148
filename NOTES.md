# Notes

## Open questions
- Should one damaged routine spoil its whole archive? The spec only says that such code is refused. Here that routine is refused, the others are still handled, and the exit code is 1.
- Do two paths "disagree about stack depth" if they never meet, and just reach different `end`s with different depths? Here they don't: `end` discards whatever is left.

## Rules that must always hold
1. The pseudocode sends the piano the same commands as the roll does, in the same order.
2. A value left on the stack keeps its meaning, even if the variable or the sensor that it came from changes later.
3. Truncated code, a jump into the middle of an instruction and paths that disagree about stack depth are refused, and no bytes crash the program.
4. Loops and conditionals come out nested. Flow that's too tangled for that keeps its labels and jumps.
5. A reused value gets a name, so the pseudocode grows only in step with the roll.
6. An archive of half a million instructions takes seconds.
