const v0: Place = :variable(0)

fn written(trace: [Step]) -> List<Text> {
  var temporaries: Size = 0
  write(trace, edit temporaries).statements.map(statement => "{statement}")
}

test "a value that's used once is written where it's used" {
  expect written([:read(v0), :number(2), :binary(:mul, 0, 1), :send(:fade, 2, 1)])
    == ["fade(v0 * 2, 2)"]
}

test "a value that's used twice gets a name, unless one use is never needed" {
  expect written([:read(v0), :unary(:abs, 0), :send(:fade, 1, 1)])
    == ["t1 = abs(v0)", "fade(t1, t1)"]
  expect written([:read(v0), :unary(:abs, 0), :unary(:negate, 1), :send(:wait, 1, none)])
    == ["wait(abs(v0))"]
}

test "a value is named before its variable is overwritten" {
  expect written([:read(v0), :unary(:abs, 0), :number(5), :assign(v0, 2), :send(:wait, 1, none)])
    == ["t1 = abs(v0)", "v0 = 5", "wait(t1)"]
  expect written([:read(v0), :number(5), :assign(v0, 1), :unary(:abs, 0), :send(:wait, 3, none)])
    == ["t1 = v0", "v0 = 5", "wait(abs(t1))"]
}

test "a sensor's reading is named before a command can change it" {
  expect written([:sense(:loudness), :number(5), :send(:swell, 1, none), :send(:swell, 0, none)])
    == ["t1 = loudness()", "swell(5)", "swell(t1)"]
}

test "other changes need no name" {
  expect written([:read(v0), :sense(:beat), :assign(:variable(1), 0), :send(:fade, 0, 1)])
    == ["v1 = v0", "fade(v0, beat())"]
}

test "a long expression is cut into pieces" {
  var trace: List<Step> = [:read(v0)]
  for _ in 0..10 { trace.push(:binary(:add, trace.size - 1, 0)) }
  trace.push(:send(:wait, 10, none))
  expect written(trace) == ["t1 = v0{" + v0".repeat(8)}", "wait(t1 + v0 + v0)"]
}
