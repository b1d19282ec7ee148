# The piano and its rolls

## Archives
An archive is the bytes `ROLL`, the number of routines, and then each routine's size in bytes and its
code. The number and the sizes are u32s. All numbers are little-endian. Routines are numbered from 1.

## Instructions
Values are signed, 32 bits wide, and wrap around. Each routine starts at its first byte, with a
fresh piano, an empty stack and 256 variables that are 0. In `a b → c`, b was on top of the stack.

| Opcode | Name | Operand | What it does |
|-|-|-|-|
| 00 | `end` | | Stops, whatever is left on the stack |
| 01 | `jump` | u32 | Goes to that byte of the routine |
| 02, 03 | `jump_if_zero`, `jump_unless_zero` | u32 | a → |
| 08, 09 | `push` | i8, i32 | → the operand |
| 0a, 0b | `load`, `store` | u8 | Pushes a variable, or pops into it |
| 10, 11 | `dup`, `drop` | | a → a a, and a → |
| 12, 13, 14 | `swap`, `over`, `rot` | | a b → b a, a b → a b a, and a b c → b c a |
| 20 to 22 | `negate`, `abs`, `is_zero` | | a → b |
| 30 to 36 | `add`, `sub`, `mul`, `div`, `rem`, `min`, `max` | | a b → c. Division rounds toward 0. By 0, `div` and `rem` give 0 |
| 37 to 3b | `bit_and`, `bit_or`, `bit_xor`, `shl`, `shr` | | a b → c. A shift's count is modulo 32, and `shr` keeps the sign |
| 40 to 45 | `eq`, `ne`, `lt`, `le`, `gt`, `ge` | | a b → 1 or 0 |
| 50 | `loudness` | | → the last level of a swell or a fade, kept within 0 to 127. At first it's 64 |
| 51 | `pedal` | | → the last depth of a sustain, kept within 0 to 127. At first it's 0 |
| 52 | `beat` | | → the beats that have passed in waits and fades. A negative time passes none |
| 53 | `lever` | | → the pianist's hand lever, 0 to 127, which depends on the beat and `--pianist` |
| 60 | `swell` | | level → |
| 61 | `fade` | | level beats → |
| 62, 63 | `sustain`, `soft` | | depth → |
| 64 | `tempo` | | beats a minute → |
| 65 | `accent` | | key force → |
| 66 | `wait` | | beats → |

Opcodes 60 to 66 are the commands that the piano receives.

## Assembly
`routine` starts a routine, `name:` is a label, and `#` starts a comment. An instruction is its name
and then any operand, as in `push -5`, `load v3` or `jump top`. See examples/rolls.asm.

## Pseudocode
Pseudocode is UTF-8 text. It's refused if it starts with a byte order mark, so have your editor save
it without one.

A statement is an assignment, a command such as `fade(v0, 8)`, `if … else if … else`, `while`,
`do … while`, `loop`, `break`, `continue`, `return`, `goto` or a label. Every name belongs to the
whole routine, and a `goto` may enter any block. In a `do`, `continue` goes to the test. `#` starts a
comment.

A name is a lower-case letter and then any lower-case letters, digits and underscores. It can't be a
word of the pseudocode: `routine`, a statement's keyword, `and`, `or`, a command or a call. Every name
starts at 0. One that's read has to be set somewhere in its routine, unless it's one of `v0` to
`v255`.

A label is a word of lower-case letters, digits and underscores, and then a colon, as in `top:`. It
can't be a keyword that starts a statement: `if`, `while`, `do`, `loop`, `break`, `continue`, `return`
or `goto`. Avoid `and`, `or` and `else` too, which are refused wherever they could carry on the
statement before them.

From the loosest to the tightest, the operators are `or`; `and`; the comparisons; `&`, `|`, `^`, `<<`
and `>>`; `+` and `-`; `*`, `/` and `%`; and a leading `-`. The sensors, `abs`, `is_zero`, `min` and
`max` are written as calls.

**Comparisons don't chain.** `20 < x < 120` means `(20 < x) < 120`. A comparison gives 1 or 0, so
that's true for every `x`. Write `20 < x and x < 120`.

Any value but 0 is true. `a and b` is 0 if a is 0, and otherwise b. `a or b` is a unless that's 0, and
then it's b. So `3 and 5` is 5, and `3 or 5` is 3.

In the test of an `if`, a `while` or a `do`, up to 32 comparisons that are joined by `and` and `or`
come back from a roll as one test, or its opposite, with no added name. [NOTES.md](NOTES.md) has two
exceptions, for a very long comparison and for tests that run together.
