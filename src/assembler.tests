test "each kind of instruction, with labels that belong to their routine" {
  text = """
    routine  # the first
      top: push -5  store v255  load v0  jump_if_zero out  jump top
      out: end
    routine top: lever dup abs bit_xor swell jump_unless_zero top
    """

  routines = assemble(text)
  expect routines.size == 2
  expect routines[0] == [:push(-5), :store(255), :load(0), :jump_if_zero(5), :jump(0), :end]
  expect routines[1] == [
    :sense(:lever),
    :shuffle(:dup),
    :unary(:abs),
    :binary(:bit_xor),
    :send(:swell),
    :jump_unless_zero(0),
  ]
}

fn mistake_in(text: Str) -> Text {
  _ = assemble(text) catch e { return "{e.column}: {e.message}" }
  "none"
}

test "a mistake is reported where it is" {
  expect mistake_in("end") == "1: expected `routine`"
  expect mistake_in("routine hum") == "9: expected an instruction or a label"
  expect mistake_in("routine :") == "9: expected an instruction or a label"
  expect mistake_in("routine push 2147483648") == "14: expected a number that fits in 32 bits"
  expect mistake_in("routine load v256") == "14: expected a variable from v0 to v255"
  expect mistake_in("routine jump") == "13: expected a label"
  expect mistake_in("routine jump a") == "1: in this routine, no instruction has the label a"
  expect mistake_in("routine jump a a:") == "1: in this routine, no instruction has the label a"
  expect mistake_in("routine a: a: end") == "1: in this routine, the label a is there twice"
}
