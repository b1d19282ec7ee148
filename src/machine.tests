import ./samples { hear_assembly }

test "operands are in the order that they were pushed" {
  expect hear_assembly("push 9 push 2 sub push 4 fade end") == "fade(7, 4)"
}

test "each shuffle" {
  expect hear_assembly("push 1 dup accent end") == "accent(1, 1)"
  expect hear_assembly("push 1 push 2 drop soft end") == "soft(1)"
  expect hear_assembly("push 1 push 2 swap accent end") == "accent(2, 1)"
  expect hear_assembly("push 1 push 2 over accent soft end") == "accent(2, 1) soft(1)"
  expect hear_assembly("push 1 push 2 push 3 rot accent soft end") == "accent(3, 1) soft(2)"
}

test "variables start at zero, and the stack holds values rather than places" {
  expect hear_assembly("load v9 push 5 store v9 load v9 accent end") == "accent(0, 5)"
  expect hear_assembly("loudness push 5 swell loudness accent end") == "swell(5) accent(64, 5)"
}

test "a jump takes its condition from the stack" {
  expect hear_assembly("push 2 a: dup wait push 1 sub dup jump_unless_zero a end")
    == "wait(2) wait(1)"
  expect hear_assembly("push 7 push 0 jump_if_zero a dup soft a: tempo end") == "tempo(7)"
}

test "an endless routine is stopped at either limit" {
  endless = "a: beat push 1 add wait jump a"
  expect hear_assembly(endless, Limits { steps: 10 }) == "wait(1) wait(2) ..."
  expect hear_assembly(endless, Limits { steps: 1000, commands: 3 })
    == "wait(1) wait(2) wait(4) ..."
}
