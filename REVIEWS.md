# Reviews

## 2027-01-06, at 2099dfe

### What was tried
- 80,000 routines of random flow and stack code, with and without `--names`. Each was checked,
  decompiled, played as text, compiled, put back with `--into` in three layouts, and put back with
  one name changed. No command differed, no unedited routine changed and no edit was lost.
- About 700,000 made-up nested programs, turned into bytecode by a separate compiler, looking for
  `goto`. Also 19 awkward shapes of up to half a million instructions, each under 2 seconds.
- Archives that are cut short, links, pipes, a full disk, piping the tool into itself, two runs at
  once, odd `--names` lists and odd hand-written pseudocode.

### Bugs, worst first
1. **Of two mends to one archive at the same time, one is lost, and both exit with 0.**

       pianola generate --routines 3000 --size 170 > crate.bin
       echo 'routine 1 { swell(1) }' > one.txt
       echo 'routine 2 { swell(2) }' > two.txt
       pianola compile one.txt --into crate.bin --output crate.bin &
       pianola compile two.txt --into crate.bin --output crate.bin
       wait

   The crate should have both mends, or one run should fail and say why. README.md shows mending in
   place, and says that a routine keeps every byte unless the text has an edit of it. In 20 tries of
   20, only one mend was there, the other routine was back as it had been, and nothing was printed.
   The same happened to a small mend that was made while a whole crate's text was being compiled.

2. **A flat `else if` ladder in which some arms leave creeps to the right, and ends in `goto`s.**

       awk 'BEGIN { print "routine 1 {"
         for (i = 0; i < 88; i++)
           print (i ? "else " : "") "if lever() == " i " { swell(" i ") " (i % 2 ? "return" : "") " }"
         print "wait(1) }" }' | pianola compile - | pianola decompile -

   It should come back with no `goto`, as it does without the `return`s. The flow is one level deep
   and isn't tangled (NOTES.md's rule 4), and it isn't a shape that NOTES.md lets off. It came back
   a level deeper for every two arms, indented by up to 68 columns, with 37 `goto`s. The first comes
   at 64 arms. With `break` or `continue` in a `while` it comes at 62. The commands are right.

3. **A label can't be `loop`, or nine other words.**

       echo 'routine 1 { loop: wait(1) if beat() < 3 { goto loop } }' | pianola play -

   It should play `wait(1)` three times, as the same label does in assembly. NOTES.md says that
   labels "may be any word". It printed ``expected `{`, on line 1, column 17``, and exited with 1.
   `while`, `do`, `if`, `return`, `break`, `continue` and `goto` are refused too, and so are `and`
   and `or` after an assignment.

### For the owner to decide
- **After a mend, her names can be on the wrong values.** This is NOTES.md's open question. Compile
  `routine 1 { v1 = 40 v0 = 0 while v0 < 4 { swell(v1) v0 = v0 + 1 } }`, decompile it with
  `--names v1=level,v0=bar`, change 40 to 50, and put it back with `--into`. It plays correctly, but
  the same LIST now shows `bar = 50`, `while level < 4` and `swell(bar)`, with no warning.
- **A forgotten `--into` wipes the crate.** `compile mend.txt --output rolls.bin`, with README.md's
  mend, leaves only routine 1. And `--output mend.txt` replaces the text, which has the only copy of
  her names and comments. Both exit with 0. Should either be refused?
- **`if 20 < x < 120` is true for every `x`,** since it's read as `(20 < x) < 120`. And `3 and 5` is
  5, not 1. FORMAT.md says neither. Should a chain of comparisons be refused?
- **A mend loses its `and`s and `or`s.** Decompiled again, the `while … and …` in README.md's mend
  is a `loop` that sets `s0` and has two `if`s. It plays the same.
- **A loop that never goes round can get a `goto`,** and NOTES.md doesn't list that shape:
  `loop { if lever() > 10 { wait(1) if lever() > 20 { wait(2) break } wait(3) } wait(4) break } wait(5)`.
- **Pseudocode can run out of steps where its roll doesn't,** as NOTES.md allows. A stack counter
  that goes down from 200,000 ends as bytecode, but its text is reported as still playing.
- Pseudocode that starts with a byte-order mark, as some editors save it, is refused with
  ``expected `routine`, on line 1, column 1``.

## 2027-01-06, at 3bc9ffe
The code is the same as in the review above, so its bugs stand. This one looked elsewhere, and found
no wrong command, lost edit or crash.

### What was tried
- 30,000 routines of made-up pseudocode, against a separate interpreter that was written from
  FORMAT.md. They had every operator, `goto`s into blocks, names that resemble keywords, odd spacing
  and CRLF. Each was played as text, compiled, decompiled with `--names` and compiled again.
- What comes back after a mend: 284,000 generated routines compiled and decompiled again, one crate
  taken round 30 times, and 30,000 small pieces that were each repeated 70 times in a row.
- 150,000 nested programs laid out as other makers might, with loops tested at the bottom or twice,
  arms out of line and reused values in tests. `check` passed them all, at seven small `--steps`.
- 4,000 random patterns of jumps, each repeated 8,000 times. None took a second either way. Also
  half a million routines in one archive, 3,000 endless ones, and text that's nested 100,000 deep.
- The assembler, odd numbers, the edge of the limit on names, odd file names and odd options.

### Bugs, worst first
1. **Nested code that has an `and` or an `or` comes back from a mend with `goto`s.**

       awk 'BEGIN { print "routine 1 {"
         for (i = 0; i < 40; i++)
           print (i ? "else " : "") "if lever() == " i " and pedal() == 0 { swell(" i ") }"
         print "wait(1) }" }' | pianola compile - | pianola decompile -

       echo 'routine 1 { do { if lever() > 10 { wait(1) if lever() > 20 { continue } wait(2) }
         wait(3) } while beat() < 9 and pedal() == 0 }' | pianola compile - | pianola decompile -

   Both should come back with no `goto`, as they do without the `and`. README.md says so of
   pseudocode that's compiled and decompiled, and NOTES.md has rule 4, and says that skipping to the
   test of a `do` is a `continue`. The ladder came back a level deeper for every arm, with 23
   `goto`s. The first comes at 33 arms, and no arm has to leave, unlike in bug 2 above. The
   `continue` came back as `goto at_32`. A roll with 88 such arms decompiled to 180 flat lines, and
   after one number was changed with `--into`, to 930 lines with 167 `goto`s. The commands are right.
   The review above saw that a mend loses its `and`s, but not that it loses its nesting too.

2. **Names that no path reads count toward the limit.** This is a small one.

       awk 'BEGIN { print "routine 1 {"
         for (i = 0; i < 257; i++) print "x" i " = " i
         print "wait(1) return"
         for (i = 0; i < 257; i++) print "swell(x" i ")"
         print "}" }' | pianola compile -

   It should compile, as it does with the lines after `return` deleted. README.md says that a name
   is in use only while some path could still read it, so no two of these are in use at once. It
   printed `routine 1: its names don't fit in the roll's 256 variables`, and exited with 1.

### For the owner to decide
- **A rename that misses one `t1` silently changes the music.** Do README.md's mend, but leave
  `if t1 > 10` as it was. `t1` needn't be set, so it's 0. The mend in place exits with 0, the roll
  now has `if 0 > 10`, and `sustain(127)` is never sent. Should a `t` name that's never set be refused?
- **A mend erases code that no path reaches, and she's never shown it.** Assemble
  `routine push 40 swell end push 90 swell push 4 wait end`, decompile it, change 40 to 50 and put
  it back. The passage after the first `end` is gone from the roll, with no warning.
- **One byte too few or too many locks a whole crate.** With the last byte of 3,000 routines cut
  off, or a newline added, even `decompile --routine 1` is refused. But `play` takes a crate that's
  been cut to nothing as sound, and exits with 0. NOTES.md has both rules.
- **`check` can take many minutes on one routine,** against rule 6. NOTES.md gives the shape, with
  40,000 instructions. With half a million it was stopped after 400 seconds, where `play` took 0.04:
  `top: pedal jump_if_zero a lever`, then `dup add` 249,990 times, and then
  `jump_if_zero a push 1 soft a: push 1 wait jump top`.
- **Three more shapes get a `goto`,** and NOTES.md's list doesn't have them. One is an `else if` ladder
  of 33 arms whose tests each reuse a value, as `lever dup mul` does. One is the `do` of bug 1 with
  such a test. The last is 33 comparisons joined by `or` in a roll.
- `--names v3=level --names v0=bar` drops the first LIST with no warning, even if it's a wrong one.
- What `generate --routines 0` makes decompiles to an empty text, which `compile` refuses. So
  NOTES.md's rule 11 and its rule on empty files disagree.
