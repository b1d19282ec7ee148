import ./encoder { encode }

fn depths_of(instructions: [Instruction]) -> List<Int?> { verify(encode(instructions)).depths }

test "each instruction that can be reached gets a depth" {
  expect depths_of([:push(1), :shuffle(:dup), :jump_if_zero(5), :end, :binary(:add), :end])
    == [0, 1, 2, 1, none, 1]
}

test "paths that meet with different depths are refused" {
  skipped_push: List<Instruction> = [:sense(:lever), :jump_if_zero(3), :push(1), :end]
  expect depths_of(skipped_push) fails :depths_disagree(8, 0, 1)
}

test "a loop that grows or shrinks the stack is refused" {
  expect depths_of([:push(1), :jump(0)]) fails :depths_disagree(0, 0, 1)
  expect depths_of([:push(1), :shuffle(:drop), :jump(1)]) fails :depths_disagree(2, 1, 0)
}

test "paths that never meet may end at different depths" {
  expect depths_of([:sense(:lever), :jump_if_zero(4), :push(1), :end, :end]) == [0, 1, 0, 1, 0]
}

test "taking more than the stack has is refused" {
  expect depths_of([:push(1), :send(:fade), :end]) fails :stack_underflow(2)
  expect depths_of([:push(1), :push(1), :shuffle(:rot), :end]) fails :stack_underflow(4)
}

test "code that's cut short anywhere is refused" {
  bytes = encode([:push(300), :sense(:lever), :jump_unless_zero(1), :send(:swell), :end])
  expect verify(bytes).instructions.size == 5
  expect verify(bytes[..each(0..bytes.size)]) fails :runs_off_end | :malformed(:truncated(_))
}

test "any bytes are either accepted or refused" (bytes: List<u8>) {
  routine = verify(bytes) catch _ { return }
  expect routine.depths[0] == 0
}
