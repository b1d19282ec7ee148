import ./samples { assembled, body_of, generated, pseudocode_of }

fn nested(source: Str) -> Text { body_of(assembled(source)) }

test "if, and if with else" {
  expect nested("load v0 jump_if_zero a push 1 soft a: push 2 soft end")
    == `if v0 != 0 { soft(1) } soft(2)`
  expect nested("load v0 jump_if_zero a push 1 jump b a: push 2 b: soft end")
    == `if v0 != 0 { s0 = 1 } else { s0 = 2 } soft(s0)`
}

test "an arm that returns needs no else" {
  expect nested(
    "beat jump_if_zero b pedal jump_if_zero a beat soft end a: beat wait b: beat tempo end"
  ) == `if beat() != 0 { if pedal() != 0 { soft(beat()) return } wait(beat()) } tempo(beat())`
}

test "a ladder of tests is flat, whichever way it jumps" {
  expected = `if v0 != 0 { soft(0) } else if v1 != 0 { soft(1) } else { soft(2) }`
  first = "load v0 jump_if_zero a push 0 soft end"
  second = "a: load v1 jump_if_zero b push 1 soft end b: push 2 soft end"
  expect nested("{first} {second}") == expected
  expect nested("load v0 jump_unless_zero c {second} c: push 0 soft end") == expected
}

test "a long run of early returns doesn't creep to the right" {
  source = List.filled_by(100, i => "load v{i} jump_if_zero out beat wait ").join("")
  text = pseudocode_of(assembled("{source} out: end"))
  expect not text.contains("goto") and not text.contains(" ".repeat(14))
}

test "nor does one where only some of the returns do any work first" {
  source =
    List.filled_by(100, i => "beat jump_if_zero out pedal jump_if_zero a{i} beat soft end a{i}: ")
  text = pseudocode_of(assembled("{source.join("")} out: end"))
  expect not text.contains("goto") and not text.contains(" ".repeat(14))
}

test "a cycle with two entries keeps its jumps" {
  expect nested("lever jump_if_zero b a: push 1 wait b: push 2 wait jump a")
    == `if lever() == 0 { goto at_9 } at_6: wait(1) at_9: wait(2) goto at_6`
}

fn nested_ifs(levels: Int) -> Text {
  opening = List.filled_by(levels, i => "lever jump_if_zero a{i} beat wait ").join("")
  closing = List.filled_by(levels, i => "a{levels - 1 - i}: beat soft ").join("")
  pseudocode_of(assembled("{opening} {closing} end"))
}

test "flow that's too deep keeps its jumps" {
  expect not nested_ifs(32).contains("goto")
  expect nested_ifs(100).count("goto") == 68 and not nested_ifs(100).contains(" ".repeat(70))
}

test "a loop is tested at the top, at the bottom, in the middle or never" {
  expect nested("a: lever jump_if_zero b push 1 wait jump a b: push 2 soft end")
    == `while lever() != 0 { wait(1) } soft(2)`
  expect nested("a: push 1 wait lever jump_unless_zero a end")
    == `do { wait(1) } while lever() != 0`
  expect nested("a: push 1 wait lever jump_if_zero b push 2 wait jump a b: end")
    == `loop { wait(1) if lever() == 0 { break } wait(2) }`
  expect nested("a: jump a") == `loop { }`
}

test "a loop that's entered by a jump to its test is a while" {
  expect nested("jump b a: push 1 wait b: lever jump_unless_zero a end")
    == `while lever() != 0 { wait(1) }`
}

test "work that's done on the way out stays in the loop" {
  expect nested(
    "a: lever jump_if_zero z pedal jump_if_zero b beat soft jump z b: beat wait jump a z: beat tempo end"
  ) == `while lever() != 0 { if pedal() != 0 { soft(beat()) break } wait(beat()) } tempo(beat())`
}

test "a loop with a continue isn't a do, which would test before it went round" {
  start = "a: beat wait lever jump_if_zero b beat soft pedal jump_unless_zero a beat swell"
  expect nested("{start} b: beat tempo load v0 jump_unless_zero a end").starts_with("loop \{")
}

test "leaving two loops at once is a goto" {
  inner = "b: pedal jump_if_zero c beat soft beat jump_if_zero z jump b"
  expect nested("a: lever jump_if_zero z beat wait {inner} c: beat tempo jump a z: beat swell end")
    == `while lever() != 0 { wait(beat()) while pedal() != 0 { soft(beat()) `
      + `if beat() == 0 { goto at_34 } } tempo(beat()) } at_34: swell(beat())`
}

test "code that was compiled from nested flow needs no goto" (seed: u32) {
  expect not pseudocode_of(generated(seed, 200, false)).contains("goto")
}

test "work that's done before a return stays inside two loops" {
  inner = "b: pedal jump_if_zero a beat soft lever jump_unless_zero b beat tempo end"
  expect nested("a: beat wait {inner}")
    == `loop { wait(beat()) while pedal() != 0 { soft(beat()) `
      + `if lever() == 0 { tempo(beat()) return } } }`
}

test "a break goes to the loop's end, even if paths meet on one of the ways there" {
  body = "pedal jump_if_zero b beat jump_unless_zero a beat soft b: beat wait"
  expect nested("load v0 jump_if_zero z a: lever jump_if_zero z {body} z: beat tempo end")
    == `if v0 != 0 { while lever() != 0 { if pedal() != 0 { if beat() != 0 { continue } `
      + `soft(beat()) } wait(beat()) break } } tempo(beat())`
}

test "skipping to a do's test is a continue" {
  body = "pedal jump_if_zero b beat jump_unless_zero c beat soft b: beat tempo"
  expect nested("a: beat wait {body} c: lever jump_unless_zero a end")
    == `do { wait(beat()) if pedal() != 0 { if beat() != 0 { continue } soft(beat()) } `
      + `tempo(beat()) } while lever() != 0`
}

test "a do that's skipped to stays a do, even if it starts with a break" {
  body =
    "load v0 jump_if_zero z pedal jump_if_zero b beat jump_unless_zero c beat soft b: beat tempo"
  expect nested("a: {body} c: lever jump_unless_zero a z: end")
    == `do { if v0 == 0 { break } if pedal() != 0 { if beat() != 0 { continue } soft(beat()) } `
      + `tempo(beat()) } while lever() != 0`
}

test "skipping to a do's test from an inner loop is a goto, since continue would repeat that loop" {
  inner = "b: pedal jump_if_zero d beat soft beat jump_if_zero d beat swell load v0 jump_if_zero b"
  rest = "jump c d: beat tempo load v1 jump_if_zero z c: lever jump_unless_zero a z: beat soft end"
  text = nested("a: beat wait load v2 jump_if_zero c {inner} {rest}")
  expect text.starts_with("do \{") and text.count("goto") == 1 and not text.contains("continue")
}
