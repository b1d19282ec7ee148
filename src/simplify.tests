import ./lift { lift }
import ./samples { outline, routine_of }

fn entry_of(source: Str) -> Text {
  var flow = lift(routine_of(source))
  simplify(edit flow)
  outline(flow)[0]
}

test "jumps to jumps go straight there" {
  expect entry_of("beat jump_if_zero a jump b a: jump c b: beat soft c: end")
    == "if beat() != 0 to 3 else 5"
}

test "a branch whose ways meet at once is dropped" {
  expect entry_of("beat jump_if_zero a jump a a: beat soft end") == "to 2"
}

test "a cycle of empty blocks is still a cycle" { expect entry_of("a: jump b b: jump a") == "to 0" }

test "short circuits become `and` and `or`" {
  expect entry_of("beat jump_if_zero no pedal jump_if_zero no beat soft no: end")
    == "if beat() != 0 and pedal() != 0 to 2 else 4"
  source =
    "beat jump_unless_zero a pedal jump_if_zero no a: lever jump_if_zero no beat soft no: end"
  expect entry_of(source) == "if (beat() != 0 or pedal() != 0) and lever() != 0 to 3 else 5"
}

test "a value that the second test names is worked out before the first" {
  expect entry_of("beat jump_if_zero no pedal dup mul jump_if_zero no beat soft no: end")
    == "t1 = pedal(); if beat() != 0 and t1 * t1 != 0 to 2 else 4"
}

test "a test isn't joined if it does more, or is reached another way" {
  expect entry_of("beat jump_if_zero no beat soft pedal jump_if_zero no beat soft no: end")
    == "if beat() != 0 to 1 else 4"
  expect entry_of("beat jump_if_zero no a: pedal jump_if_zero no beat soft jump a no: end")
    == "if beat() != 0 to 1 else 4"
}

test "a condition joins at most 32 comparisons" {
  tests = "beat jump_if_zero no ".repeat(32)
  expect entry_of("{tests} beat soft no: end").count("beat()") == 32
  expect entry_of("pedal jump_if_zero no {tests} beat soft no: end")
    == "if pedal() != 0 to 1 else 35"
}
