import ./operators { Binary, Unary }
import ./piano { Sensor }
import ./samples { outline, routine_of }

fn lifted(source: Str) -> List<Text> { outline(lift(routine_of(source))) }

test "expressions are rebuilt" {
  expect lifted("load v1 push 2 swap sub push 3 mul beat fade end")
    == ["fade((2 - v1) * 3, beat()); to 1"]
}

test "a value on the stack outlives its variable" {
  expect lifted("load v0 load v1 store v0 store v1 end") == ["t1 = v0; v0 = v1; v1 = t1; to 1"]
  expect lifted("load v0 jump a a: push 5 store v0 swell end")
    == ["s0 = v0; to 1", "v0 = 5; swell(s0); to 2"]
}

test "slots that trade places don't overwrite each other" {
  expect lifted("push 1 push 2 a: swap jump a")
    == ["s0 = 1; s1 = 2; to 1", "t1 = s0; s0 = s1; s1 = t1; to 1"]
}

test "a branch tests the value from before the slots were saved" {
  expect lifted("push 1 a: push 0 swap jump_unless_zero a end")
    == ["s0 = 1; to 1", "t1 = s0; s0 = 0; if t1 == 0 to 2 else 1", "to 3"]
}

test "a block leaves alone the slots that it doesn't change" {
  expect lifted("push 1 push 2 jump a a: over wait jump a")[1] == "wait(s0); to 1"
}

test "a counter needs no second name" {
  expect lifted("a: load v0 push 1 sub dup store v0 jump_unless_zero a end")[0]
    == "v0 = v0 - 1; if v0 == 0 to 1 else 0"
  expect lifted("push 0 a: push 1 add dup push 9 lt jump_unless_zero a end")[1]
    == "s0 = s0 + 1; if s0 >= 9 to 2 else 1"
}

test "repeated doubling takes a line each time" {
  block = lift(routine_of("beat {"dup add ".repeat(100)} wait end")).blocks[0]
  expect block.statements.size == 101 and "{block.statements[100]}" == "wait(t100 + t100)"
}

test "whatever computes a value, it's written once however often it's used" {
  computation = each(
    Binary.all.map(operator => "load v0 load v1 {operator.name}")
      + Unary.all.map(operator => "load v0 {operator.name}")
      + Sensor.all.map(sensor => "{sensor.name}")
  )

  statements = lift(routine_of("{computation} dup accent end")).blocks[0].statements
  expect statements.size == 2 and "{statements[1]}" == "accent(t1, t1)"
}

test "an expression of 15 terms is written out, and one of 16 gets a name" {
  sum = "load v0 {"load v0 add ".repeat(7)}"
  written = "v0{" + v0".repeat(7)}"
  expect lifted("{sum} wait end") == ["wait({written}); to 1"]
  expect lifted("{sum} abs wait end") == ["t1 = abs({written}); wait(t1); to 1"]
}
