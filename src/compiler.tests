import scan
import ./bytecode { Instruction }
import ./comparison { compare }
import ./generator
import ./samples { archive_of, body_of, pseudocode_of }

pub fn compile(text: Str, her_names: Glossary = Glossary()) -> List<u8> {
  Draft(text, none, her_names).compile()
}

pub fn compile_into(text: Str, crate: [u8], her_names: Glossary = Glossary()) -> List<u8> {
  Draft(text, crate, her_names).compile()
}

fn compile_with(list: Str, text: Str) -> List<u8> { compile(text, glossary.parse(list)) }

// Returns the code of a routine that has this body.
fn compile_body(body: Str) -> List<u8> { copy archive.unpack(compile("routine 1 \{ {body} }"))[0] }

test "two routines, worked by hand" {
  expect compile(`routine 1 { v0 = 9 level = 300 fade(level, v0) } routine 2 { }`)
    == archive_of("routine push 9 store v0 push 300 store v1 load v1 load v0 fade end routine end")
}

test "the routines have to be numbered 1, 2, 3 and so on" {
  expect compile(`routine 1 { } routine 3 { }`) fails Refusal.misnumbered(3, 2)
  expect compile(`routine 1 { } routine 1 { }`) fails Refusal.misnumbered(1, 2)
  expect compile(`routine 2 { } routine 1 { }`) fails Refusal.misnumbered(2, 1)
  expect compile(`routine 0 { }`) fails Refusal.misnumbered(0, 1)
}

test "a text with no routines is refused" {
  expect compile(each("", "# nothing\n")) fails Refusal.no_routines
}

test "a routine that doesn't fit is refused, with its number" {
  mentions = List.filled_by(256, i => "v{i} = 1").join(" ")
  expect compile(
    "routine 1 \{ } routine 2 \{ {mentions} x = 1 soft(x) }"
  ) fails Refusal.does_not_fit(2)
}

test "odd flow is sound once it's compiled" {
  body = each(
    `loop { }`,
    `a: goto a`,
    `goto z soft(1) z:`,
    `return soft(1 or 2)`,
    `goto b do { x = 1 and 0 continue b: break } while x or x`,
  )

  _ = routine.verify(compile_body(body))
}

fn expect_round_trip(instructions: [Instruction], pianist: u32) {
  text = pseudocode_of(encoder.encode(instructions))
  compiled = routine.verify(archive.unpack(compile(text))[0])
  expect compare(instructions, compiled.instructions, pianist, 1_000_000) == :same
}

test "a generated routine decompiles, compiles and plays as it did" (seed: u32, may_tangle: Bool) {
  set_time_limit(120s)
  expect_round_trip(generator.routine(seed, 1, 200, may_tangle), seed)
}

test "so does one that has thousands of names" {
  expect_round_trip(generator.routine(1, 1, 60_000, each(false, true)), 1)
}

// Each of these would come out as other bytes if it were decompiled and compiled. The second is
// damaged.
const first = "routine push 1 dup soft soft end "
const second = "routine push 5 "
const third = "routine push 7 dup drop store v3 load v3 sustain end push 1 "

test "a mend replaces just the routines that it has, in any order, even a damaged one" {
  crate = archive_of(first + second + third)
  expect compile_into(`routine 3 { wait(3) } routine 1 { wait(1) }`, crate)
    == archive_of("routine push 1 wait end {second} routine push 3 wait end")
  expect compile_into(`routine 2 { }`, crate) == archive_of("{first} routine end {third}")
}

test "a routine keeps its bytes unless more than its comments and spaces are edited" {
  crate = archive_of(first + second + third)
  expect compile_into("routine 3\{v3=7 # the depth\n\nsustain( v3 )} # }", crate) == crate
  expect compile_into(`routine 3 { v3 = (7) sustain(v3) }`, crate)
    == archive_of("{first} {second} routine push 7 store v3 load v3 sustain end")
}

test "a mend drops its own routine's unreached code, and no other's" {
  original = "routine push 40 swell end push 90 swell end "
  crate = archive_of(original + original)
  expect compile_into(`routine 1 { swell(50) } routine 2 { swell(40) }`, crate)
    == archive_of("routine push 50 swell end {original}")
}

test "another routine's text is an edit" {
  expect compile_into(`routine 2 { soft(1) soft(1) }`, archive_of(first + third))
    == archive_of("{first} routine push 1 soft push 1 soft end")
}

test "a routine that wouldn't fit keeps its bytes, until it's edited" {
  crate = archive_of("routine {"beat push 1 wait ".repeat(257)} {"soft ".repeat(257)} end")
  text = pseudocode_of(archive.unpack(crate)[0])
  expect compile_into(text, crate) == crate
  expect compile_into(text.replace("wait(1)", "wait(2)"), crate) fails Refusal.does_not_fit(1)
}

test "a mend is refused for a number that's repeated or that the archive lacks" {
  crate = archive_of(first + second)
  same = `routine 1 { soft(1) soft(1) } `
  expect compile_into(
    "{same} routine 2 \{ } {each(same, `routine 1 { }`)}",
    crate,
  ) fails Refusal.repeated(1)
  expect compile_into(`routine 3 { }`, crate) fails Refusal.not_in_archive(3)
  expect compile_into(`routine 0 { }`, crate) fails Refusal.not_in_archive(0)
  expect compile_into("", crate) fails Refusal.no_routines
}

test "an archive with broken framing can't be mended" {
  crate = archive_of(first + second)
  expect compile_into(`routine 1 { }`, crate[..crate.size - 1]) fails archive.Damaged.truncated(2)
}

test "editing one line of a generated crate changes just that routine" (seed: u32, choice: u8) {
  set_time_limit(120s)
  routines = List.filled_by(4, i => encoder.encode(generator.routine(seed, i, 60, true)))
  var texts = List.filled_by(4, i => pseudocode_of(routines[i], i + 1))
  edited = choice % 4
  texts[edited] =
    texts[edited].replace("routine {edited + 1} \{", "routine {edited + 1} \{ soft(1)")
  mended = compile_into(texts.join("\n"), archive.pack(routines))
  for index, code in archive.unpack(mended) {
    expect (code == routines[index]) == (index != edited)
  }
}

// It reads v8 and never sets it, and has bytes that its pseudocode doesn't show.
const named = "routine push 7 dup drop store v3 load v3 load v8 fade load v3 soft end"

test "a routine that was decompiled with her names keeps its bytes" {
  crate = archive_of(named)
  body = each(
    "bar = 0 level = 7 fade(level, bar) soft(level)",
    "level=7 # v3 is the level\n fade( level,v8 )soft(level)",
    "bar = 0 v3 = 7 fade(v3, bar) soft(v3)",
  )

  expect compile_into("routine 1 \{ {body} }", crate) == crate
}

test "with her names, anything that no list would print is an edit" {
  body = each(
    "bar = 1 level = 7 fade(level, bar) soft(level)",
    "bar = 0 level = 7 fade(bar, level) soft(level)",
    "bar = 0 level = 7 fade(level, bar) soft(bar)",
    "bar = 0 level = 7 fade(level, bar) soft(v3)",
    "bar = 0 level = 7 fade(level, bar) soft(-level)",
    "soft(1) bar = 0 level = 7 fade(level, bar) soft(level)",
    "level = 7 fade(level, level) soft(level)",
    "level = 0 level = 7 fade(level, level) soft(level)",
    "v8 = 7 fade(v8, v8) soft(v8)",
    "t1 = 7 fade(t1, v8) soft(t1)",
    "",
  )

  text = "routine 1 \{ {body} }"
  expect compile_into(text, archive_of(named)) == compile(text)
}

test "each routine may write a listed variable either way, but not both" {
  expect compile_with("v1=level", `routine 1 { level = 5 } routine 2 { soft(v1) }`)
    == archive_of("routine push 5 store v1 end routine load v1 soft end")

  body = each("level = 5 soft(v1)", "v1 = 5 soft(level)", "v1 = 5 return level = 6")
  expect compile_with("v1=level", "routine 1 \{ } routine 2 \{ {body} }") fails Refusal.clash(
    2,
    "v1=level",
  )
}

test "a listed name that's read still has to be set" {
  expect compile_with("v1=level", `routine 1 { soft(level) }`) fails scan.ParseError {
    message: "level is read, but is set nowhere in its routine",
    ..,
  }
}

test "listed variables count toward the limit, though the routine doesn't use them" {
  list = List.filled_by(255, i => "v{i}=name_{i}").join(",")
  text = `routine 1 { x = 5 }`
  expect compile_with(list, text) == archive_of("routine push 5 store v255 end")
  expect compile_with("{list},v255=last", text) fails Refusal.does_not_fit(1)
}

test "an unedited routine keeps its bytes, whatever list it's compiled with" {
  crate = archive_of(named)
  her_names = glossary.parse(each("v3=level", "v4=level", "v8=level", "v3=other"))
  expect compile_into(`routine 1 { level = 7 fade(level, v8) soft(level) }`, crate, her_names)
    == crate
}

test "a mend keeps its `and`s, its `or`s and its `continue`" {
  body = each(
    `while lever() > 20 and loudness() < 100 { if lever() == 30 and pedal() == 0 { swell(1) } `
      + `else if lever() == 40 or beat() > 8 { swell(100) } wait(2) } fade(64, 8)`,
    `do { if lever() > 10 { wait(1) if lever() > 20 { continue } wait(2) } wait(3) } `
      + `while beat() < 9 and pedal() == 0 soft(1)`,
  )

  expect body_of(compile_body(body)) == body
}

test "a ladder of joined tests comes back flat" {
  joint = each("and", "or")
  arms = List.filled_by(88, i => "if lever() == {i} {joint} pedal() == 0 \{ swell({i}) }")
  body = arms.join(" else ") + each("", " wait(1)")
  expect body_of(compile_body(body)) == body
}
