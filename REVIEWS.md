# Reviews

## 2027-01-06, at 2099dfe

### What was tried
- 80,000 routines of random flow and stack code, with and without `--names`. Each was checked,
  decompiled, played as text, compiled, put back with `--into` in three layouts, and put back with
  one name changed. No command differed, no unedited routine changed and no edit was lost.
- About 700,000 made-up nested programs, turned into bytecode by a separate compiler, looking for
  `goto`. Also 19 awkward shapes of up to half a million instructions, each under 2 seconds.
- Archives that are cut short, links, pipes, a full disk, piping the tool into itself, two runs at
  once, odd `--names` lists and odd hand-written pseudocode.

### Bugs, worst first
1. **Of two mends to one archive at the same time, one is lost, and both exit with 0.**

       pianola generate --routines 3000 --size 170 > crate.bin
       echo 'routine 1 { swell(1) }' > one.txt
       echo 'routine 2 { swell(2) }' > two.txt
       pianola compile one.txt --into crate.bin --output crate.bin &
       pianola compile two.txt --into crate.bin --output crate.bin
       wait

   The crate should have both mends, or one run should fail and say why. README.md shows mending in
   place, and says that a routine keeps every byte unless the text has an edit of it. In 20 tries of
   20, only one mend was there, the other routine was back as it had been, and nothing was printed.
   The same happened to a small mend that was made while a whole crate's text was being compiled.

2. **A flat `else if` ladder in which some arms leave creeps to the right, and ends in `goto`s.**

       awk 'BEGIN { print "routine 1 {"
         for (i = 0; i < 88; i++)
           print (i ? "else " : "") "if lever() == " i " { swell(" i ") " (i % 2 ? "return" : "") " }"
         print "wait(1) }" }' | pianola compile - | pianola decompile -

   It should come back with no `goto`, as it does without the `return`s. The flow is one level deep
   and isn't tangled (NOTES.md's rule 4), and it isn't a shape that NOTES.md lets off. It came back
   a level deeper for every two arms, indented by up to 68 columns, with 37 `goto`s. The first comes
   at 64 arms. With `break` or `continue` in a `while` it comes at 62. The commands are right.

3. **A label can't be `loop`, or nine other words.**

       echo 'routine 1 { loop: wait(1) if beat() < 3 { goto loop } }' | pianola play -

   It should play `wait(1)` three times, as the same label does in assembly. NOTES.md says that
   labels "may be any word". It printed ``expected `{`, on line 1, column 17``, and exited with 1.
   `while`, `do`, `if`, `return`, `break`, `continue` and `goto` are refused too, and so are `and`
   and `or` after an assignment.

### For the owner to decide
- **After a mend, her names can be on the wrong values.** This is NOTES.md's open question. Compile
  `routine 1 { v1 = 40 v0 = 0 while v0 < 4 { swell(v1) v0 = v0 + 1 } }`, decompile it with
  `--names v1=level,v0=bar`, change 40 to 50, and put it back with `--into`. It plays correctly, but
  the same LIST now shows `bar = 50`, `while level < 4` and `swell(bar)`, with no warning.
- **A forgotten `--into` wipes the crate.** `compile mend.txt --output rolls.bin`, with README.md's
  mend, leaves only routine 1. And `--output mend.txt` replaces the text, which has the only copy of
  her names and comments. Both exit with 0. Should either be refused?
- **`if 20 < x < 120` is true for every `x`,** since it's read as `(20 < x) < 120`. And `3 and 5` is
  5, not 1. FORMAT.md says neither. Should a chain of comparisons be refused?
- **A mend loses its `and`s and `or`s.** Decompiled again, the `while … and …` in README.md's mend
  is a `loop` that sets `s0` and has two `if`s. It plays the same.
- **A loop that never goes round can get a `goto`,** and NOTES.md doesn't list that shape:
  `loop { if lever() > 10 { wait(1) if lever() > 20 { wait(2) break } wait(3) } wait(4) break } wait(5)`.
- **Pseudocode can run out of steps where its roll doesn't,** as NOTES.md allows. A stack counter
  that goes down from 200,000 ends as bytecode, but its text is reported as still playing.
- Pseudocode that starts with a byte-order mark, as some editors save it, is refused with
  ``expected `routine`, on line 1, column 1``.
