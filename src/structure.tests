// Makes up pseudocode that has no `goto`, compiles it, and expects none when that's decompiled.
// Every statement can be reached, and every loop has a top of its own and can go round. In a
// `do`, code that ends with a jump has no `continue` inside it, since NOTES.md allows a `goto`
// there.
import random
import ./comparison { compare }
import ./decompiler { decompile }
import ./encoder { encode }
import ./recompiler { recompile }
import ./routine { verify }
import ./samples { instructions_of, pseudocode_of }

// The jumps that a block may end with, apart from `return`.
data Jumps { may_break: Bool = false, may_continue: Bool = false, is_in_do: Bool = false }

// `has_continued` is about the innermost loop. Each test has `comparisons` comparisons.
type Author { rng: random.Rng, comparisons: Int = 1, has_continued: Bool = false }

fn Author.command(edit self) -> Text { "wait({@rng.between(1, 9)})" }

fn Author.test(edit self) -> Text { @joined(@comparisons) }

// This many comparisons, with `and`, `or` and parentheses at random.
fn Author.joined(edit self, count: Int) -> Text {
  if count == 1 { return "lever() > {@rng.between(30, 90)}" }
  left = @rng.between(1, count - 1)
  text = "{@joined(left)} {if @rng.chance(0.5) { "and" } else { "or" }} {@joined(count - left)}"
  if @rng.chance(0.5) { "({text})" } else { text }
}

// Statements that some path runs off the end of.
fn Author.statements(edit self, levels: Int, jumps: Jumps) -> Text {
  List.filled_by(@rng.between(1, 3), _ => @statement(levels, jumps)).join(" ")
}

fn Author.statement(edit self, levels: Int, jumps: Jumps) -> Text {
  if levels == 0 { return @command() }
  inner = levels - 1
  match @rng.below(12) {
    0..=2 => "if {@test()} \{ {@arm(inner, jumps)} }"
    3 => "if {@test()} \{ {@arm(inner, jumps)} } else \{ {@statements(inner, jumps)} }"
    4 => "if {@test()} \{ {@statements(inner, jumps)} } else \{ {@arm(inner, jumps)} }"
    5..=7 => @repetition(inner)
    else => @command()
  }
}

fn Author.arm(edit self, levels: Int, jumps: Jumps) -> Text {
  match @rng.below(4) {
    0 => @jump(jumps)
    1 => {
      inner = Jumps { ..jumps, may_continue: jumps.may_continue and not jumps.is_in_do }
      "{@statements(levels, inner)} {@jump(jumps)}"
    }
    else => @statements(levels, jumps)
  }
}

fn Author.jump(edit self, jumps: Jumps) -> Text {
  match @rng.below(3) {
    0 => "return"
    1 if jumps.may_break => "break"
    2 if jumps.may_continue => {
      @has_continued = true
      "continue"
    }
    else => @command()
  }
}

fn Author.repetition(edit self, levels: Int) -> Text {
  jumps = Jumps { may_break: true, may_continue: true }
  match @rng.below(4) {
    0 => "loop \{ {@command()} if {@test()} \{ break } {@body(levels, jumps)} }"
    1 => "do \{ {@command()} {@body(levels, Jumps { ..jumps, is_in_do: true })} } while {@test()}"
    else => "while {@test()} \{ {@body(levels, jumps)} }"
  }
}

// A body can only end with a jump if it has some other way to go round.
fn Author.body(edit self, levels: Int, jumps: Jumps) -> Text {
  outer = replace(edit @has_continued, false)
  var body = @statements(levels, jumps)
  if @has_continued and not jumps.is_in_do { body.add(" {@jump(jumps)}") }
  @has_continued = outer
  body
}

// Compiles and decompiles a routine, and expects no `goto`, no added name and the same commands.
fn expect_clean_round_trip(body: Str) {
  original = verify(encode(instructions_of(body)))
  text = decompile(original, 1)
  expect not text.contains("goto")
  expect not text.contains(" = ")

  recovered = recompile(text)[0].instructions
  expect compare(original.instructions, recovered, 1, 500) != :different
}

test "nested flow comes back nested" {
  set_time_limit(120s)
  var author = Author { rng: random.new(1) }
  for _ in 0..20_000 { expect_clean_round_trip(author.statements(4, Jumps {})) }
}

test "nested flow comes back nested from inside an endless loop" {
  set_time_limit(120s)
  var author = Author { rng: random.new(2) }
  for _ in 0..5000 {
    body = author.statements(3, Jumps { may_continue: true })
    expect_clean_round_trip("loop \{ {author.command()} {body} }")
  }
}

test "flat flow never gets too deep to nest, however long it goes on" {
  set_time_limit(120s)
  var author = Author { rng: random.new(3) }
  for _ in 0..500 {
    expect_clean_round_trip("{author.statements(1, Jumps {})} ".repeat(70))
    body = author.statements(1, Jumps { may_break: true, may_continue: true })
    expect_clean_round_trip("while {author.test()} \{ {"{body} ".repeat(70)} }")
  }
}

test "nested flow comes back nested when its tests have `and` and `or`" {
  set_time_limit(120s)
  var author = Author { rng: random.new(4) }
  for round in 0..4000 {
    author.comparisons = 2 + round % 4
    expect_clean_round_trip(author.statements(4, Jumps {}))
  }
}

test "up to 32 comparisons come back as one test, which is true when their value isn't 0" {
  set_time_limit(120s)
  shape = each(
    `if ? { soft(1) }`,
    `if ? { soft(1) } else { soft(2) }`,
    `if pedal() { soft(1) } else if ? { soft(2) } else { soft(3) }`,
    `while ? { wait(1) }`,
    `do { wait(1) } while ?`,
    `do { if pedal() { soft(1) if beat() { continue } soft(2) } wait(1) } while ?`,
  )

  var author = Author { rng: random.new(5) }
  for round in 0..320 {
    count = 1 + round % 32
    joined = author.joined(count)
    source = "routine 1 \{ loop \{ wait(1) {shape} tempo(1) } }"
    as_test = recompile(source.replace("?", joined))[0].instructions
    as_value = recompile(source.replace("?", "({joined}) != 0"))[0].instructions
    expect compare(as_value, as_test, u32(round), 2000) == :same_so_far

    text = pseudocode_of(encode(as_test))
    expect text.lines().any(line => line.count("lever()") == count)
    expect not text.contains("goto") and not text.contains(" = ")
  }
}
