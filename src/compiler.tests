import ./assembler { assemble }
import ./bytecode { Instruction }
import ./comparison { compare }
import ./decompiler { decompile }
import ./generator

fn archive_of(source: Str) -> List<u8> {
  archive.pack(assemble(source).map(code => encoder.encode(code)))
}

test "two routines, worked by hand" {
  expect compile(`routine 1 { v0 = 9 level = 300 fade(level, v0) } routine 2 { }`)
    == archive_of("routine push 9 store v0 push 300 store v1 load v1 load v0 fade end routine end")
}

test "the routines have to be numbered 1, 2, 3 and so on" {
  expect compile(`routine 1 { } routine 3 { }`) fails Refusal.misnumbered(3, 2)
  expect compile(`routine 1 { } routine 1 { }`) fails Refusal.misnumbered(1, 2)
  expect compile(`routine 2 { } routine 1 { }`) fails Refusal.misnumbered(2, 1)
  expect compile(`routine 0 { }`) fails Refusal.misnumbered(0, 1)
}

test "a text with no routines is refused" {
  expect compile(each("", "# nothing\n")) fails Refusal.no_routines
}

test "a routine that doesn't fit is refused, with its number" {
  mentions = List.filled_by(256, i => "v{i} = 1").join(" ")
  expect compile(
    "routine 1 \{ } routine 2 \{ {mentions} x = 1 soft(x) }"
  ) fails Refusal.does_not_fit(2)
}

test "odd flow is sound once it's compiled" {
  body = each(
    `loop { }`,
    `a: goto a`,
    `goto z soft(1) z:`,
    `return soft(1 or 2)`,
    `goto b do { x = 1 and 0 continue b: break } while x or x`,
  )

  _ = routine.verify(archive.unpack(compile("routine 1 \{ {body} }"))[0])
}

fn expect_round_trip(instructions: [Instruction], pianist: u32) {
  text = decompile(routine.verify(encoder.encode(instructions)), 1)
  compiled = routine.verify(archive.unpack(compile(text))[0])
  expect compare(instructions, compiled.instructions, pianist, 1_000_000) == :same
}

test "a generated routine decompiles, compiles and plays as it did" (seed: u32, may_tangle: Bool) {
  expect_round_trip(generator.routine(seed, 1, 200, may_tangle), seed)
}

test "so does one that has thousands of names" {
  expect_round_trip(generator.routine(1, 1, 60_000, each(false, true)), 1)
}
