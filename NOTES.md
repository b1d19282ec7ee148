# Notes

## Rules that must always hold
1. The pseudocode sends the piano the same commands as the roll does, in the same order. So a value left on the stack keeps its meaning, even if the variable or the sensor that it came from changes later.
2. Truncated code, a jump into the middle of an instruction and paths that disagree about stack depth are refused, and no bytes crash the program.
3. Loops and conditionals come out nested, apart from the shapes under [Known limits](#known-limits). Flow that's too tangled for that keeps its labels and jumps.
4. A reused value gets a name, so the pseudocode grows only in step with the roll.
5. A compiled routine is never refused as damaged, and sends the piano the same commands as its pseudocode, in the same order, for every pianist.
6. An archive of half a million instructions takes seconds. So does compiling its pseudocode, as many routines or as one. The exception is `check` on the endless loop under Known limits.
7. With `--into`, a routine that wasn't edited keeps every byte, even if it was decompiled with `--names`.
8. In every routine, `v0` to `v255` stand for those variables of the roll, and each name in `--names` for just the variable that she gave it to. No other name is put in a variable that the routine mentions or that `--names` lists, so it holds only what she put in it.
9. A compile that fails leaves every file as it was, and prints nothing on standard output. OUT is replaced whole or not at all.
10. `compile` never replaces an OUT that holds the text being compiled. Without `--into`, it never replaces one that starts with `ROLL` and a count of more routines than the text has.
11. Whatever `generate` makes, at any size, decompiles and then compiles without `--into`. The exception is `generate --routines 0`, whose pseudocode is an empty text.
12. No mend is lost because two runs overlapped. The runs that succeed leave OUT as if they had run one after another, and a killed run blocks no later one. Known limits has two gaps in this.

## Other rules
### Rolls
- Paths that never meet don't disagree about stack depth, since `end` discards whatever is left.
- Code that no path reaches still has to be whole instructions with sound jumps, but its stack depth isn't checked.
- A path that runs off the end counts as truncated code, and so does an empty routine.
- An archive whose own framing is truncated, or that has bytes after its last routine, is refused whole.
- Every fourth routine from `generate` may have tangled flow.

### Decompiling
- A value that's computed and dropped within one block is left out. Every store is kept.
- An expression of more than 15 terms gets a name, even if it's a comparison in a test, a condition joins at most 32 comparisons, and flow that's over 32 levels deep keeps its jumps.
- The named values in the second half of an `and` or an `or` are worked out before the first test, even when the roll would skip them.
- `break` and `continue` are for the innermost loop. Code that leaves two loops and then runs to the routine's end is written in the inner one, if nothing else leads to it. Any other way of leaving two loops at once is a `goto`, and so is skipping to a loop's last statements if an `if` can't do it. Skipping to the test of a `do` is a `continue`.

### Reading pseudocode
- `play` takes an empty file as pseudocode with no routines, and exits with 0. `compile` refuses it, even with `--into`.
- `play` and `compile` refuse pseudocode that starts with a byte order mark, or that's nested more than about 256 deep.
- Names go by their spelling, so `v01` isn't `v1`. Like `v256`, it's one of the names that share variables, and it has to be set if it's read.
- A name counts as set if any statement of its routine assigns it, even one that no path reaches.
- Labels are apart from names. FORMAT.md lists the words that a label can't be, such as `loop`.

### Playing
- `play` and `check` stop a routine after `--steps` instructions, a million by default. `play` reports that, and exits with 1. `check` counts it apart, as the same so far. Pseudocode is compiled to be played, so its steps aren't the bytecode's.
- If pseudocode has several routines with the number that `--routine` gives, `play` plays them all.
- `play --routine N` refuses a text that has a mistake in any of its routines.

### `--names`
- The option takes pairs such as `v3=level`, with commas between them and no spaces. The variable is spelled as `decompile` prints it, so not `v03`. The name is one that pseudocode allows, but not `v`, `s` or `t` and then digits. No variable or name comes twice. Any other LIST, even an empty one, is a wrong command line, and the message gives the first pair at fault. If the option is repeated, the last LIST is used.
- The lines such as `level = 0`, for named variables that a routine reads and never sets, are in the order of the variables' numbers.
- For `--into`, a routine isn't edited if it reads as `decompile` prints it with any LIST. So just giving its variables names by hand isn't an edit either. The LIST that `compile` is given plays no part in that.

### `--output`
- An OUT that's a file has to be readable, or `compile` exits with 2, since it can't tell what it would replace.
- `compile --output -` writes to standard output.

### Known limits
- **Tests that run together may not come back whole.** A roll doesn't say where one test ends, so `if A { if B { … } }` comes back as `if A and B`, and `if A { break } if B { break }` as `if A or B`. If together they have over 32 comparisons, the cut is 32 from the end, which may be inside A.
- **These shapes may get a `goto`,** though they could be written without one:
  - a `break` inside two `if`s, in a loop that starts at the very same instruction as the loop around it
  - a jump from inside code that otherwise leaves its loop, if it's a `continue` in a `do`, or if all of a `loop`'s `break`s are in such code
  - over 32 loops in a row that each `continue` from inside two `if`s and otherwise `return`, since each holds the rest of the routine
  - an `else if` ladder of over 32 arms whose tests each name a value, or of about 60 in which every other arm leaves
  - a `continue` in a `do` whose test names a value, a `break` in a loop that never goes round, or over 32 comparisons joined by `or`.
- **`check` is slow on an endless loop that skips many named values** in the second half of an `and` or an `or`, since the pseudocode works them out each time round. It takes most of a minute if the roll skips 40,000 such instructions, and many minutes for half a million.
- **There's no lock file.** `compile` just checks, as it saves, that OUT hasn't changed. That leaves two gaps. If a run's last sync fails, and another starts before the old file is put back, the second keeps the failed run's mend or, if it made the very same mend, is undone with it. And two runs that each have the other's OUT as their ARCHIVE may both read the old files.
