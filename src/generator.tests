import ./encoder { encode }
import ./machine
import ./routine as verifier

test "a generated routine is sound, and ends" (seed: u32, may_tangle: Bool) {
  instructions = verifier.verify(encode(routine(seed, 1, 150, may_tangle))).instructions
  expect instructions.size >= 150
  expect machine.play(instructions, seed, machine.Limits { steps: 1_000_000 }).has_ended
}

test "the seed and the number decide the routine" {
  expect routine(1, 1, 50, true) == routine(1, 1, 50, true)
  expect routine(1, 1, 50, true) != routine(2, 1, 50, true)
  expect routine(1, 1, 50, true) != routine(1, 2, 50, true)
}
