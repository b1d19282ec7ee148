// Makes up pseudocode that has no `goto`, compiles it, and expects none when that's decompiled.
// Every statement can be reached, and every loop has a top of its own and can go round. In a
// `do`, code that ends with a jump has no `continue` inside it, since NOTES.md allows a `goto`
// there.
import random
import ./comparison { compare }
import ./decompiler { decompile }
import ./encoder { encode }
import ./recompiler { recompile }
import ./routine { verify }

// The jumps that a block may end with, apart from `return`.
data Jumps { may_break: Bool = false, may_continue: Bool = false, is_in_do: Bool = false }

// `has_continued` is about the innermost loop.
type Author { rng: random.Rng, has_continued: Bool = false }

fn Author.command(edit self) -> Text { "wait({@rng.between(1, 9)})" }

fn Author.test(edit self) -> Text { "lever() > {@rng.between(30, 90)}" }

// Statements that some path runs off the end of.
fn Author.statements(edit self, levels: Int, jumps: Jumps) -> Text {
  List.filled_by(@rng.between(1, 3), _ => @statement(levels, jumps)).join(" ")
}

fn Author.statement(edit self, levels: Int, jumps: Jumps) -> Text {
  if levels == 0 { return @command() }
  inner = levels - 1
  match @rng.below(12) {
    0..=2 => "if {@test()} \{ {@arm(inner, jumps)} }"
    3 => "if {@test()} \{ {@arm(inner, jumps)} } else \{ {@statements(inner, jumps)} }"
    4 => "if {@test()} \{ {@statements(inner, jumps)} } else \{ {@arm(inner, jumps)} }"
    5..=7 => @repetition(inner)
    else => @command()
  }
}

fn Author.arm(edit self, levels: Int, jumps: Jumps) -> Text {
  match @rng.below(4) {
    0 => @jump(jumps)
    1 => {
      inner = Jumps { ..jumps, may_continue: jumps.may_continue and not jumps.is_in_do }
      "{@statements(levels, inner)} {@jump(jumps)}"
    }
    else => @statements(levels, jumps)
  }
}

fn Author.jump(edit self, jumps: Jumps) -> Text {
  match @rng.below(3) {
    0 => "return"
    1 if jumps.may_break => "break"
    2 if jumps.may_continue => {
      @has_continued = true
      "continue"
    }
    else => @command()
  }
}

fn Author.repetition(edit self, levels: Int) -> Text {
  jumps = Jumps { may_break: true, may_continue: true }
  match @rng.below(4) {
    0 => "loop \{ {@command()} if {@test()} \{ break } {@body(levels, jumps)} }"
    1 => "do \{ {@command()} {@body(levels, Jumps { ..jumps, is_in_do: true })} } while {@test()}"
    else => "while {@test()} \{ {@body(levels, jumps)} }"
  }
}

// A body can only end with a jump if it has some other way to go round.
fn Author.body(edit self, levels: Int, jumps: Jumps) -> Text {
  outer = replace(edit @has_continued, false)
  var body = @statements(levels, jumps)
  if @has_continued and not jumps.is_in_do { body.add(" {@jump(jumps)}") }
  @has_continued = outer
  body
}

fn expect_no_goto(source: Str) {
  original = verify(encode(recompile("routine 1 \{ {source} }")[0].instructions))
  text = decompile(original, 1)
  expect not text.contains("goto")

  recovered = recompile(text)[0].instructions
  expect compare(original.instructions, recovered, 1, 500) != :different
}

test "nested flow comes back nested" {
  set_time_limit(120s)
  var author = Author { rng: random.new(1) }
  for _ in 0..20_000 { expect_no_goto(author.statements(4, Jumps {})) }
}

test "nested flow comes back nested from inside an endless loop" {
  set_time_limit(120s)
  var author = Author { rng: random.new(2) }
  for _ in 0..5000 {
    body = author.statements(3, Jumps { may_continue: true })
    expect_no_goto("loop \{ {author.command()} {body} }")
  }
}

test "flat flow never gets too deep to nest, however long it goes on" {
  set_time_limit(120s)
  var author = Author { rng: random.new(3) }
  for _ in 0..500 {
    expect_no_goto("{author.statements(1, Jumps {})} ".repeat(70))
    body = author.statements(1, Jumps { may_break: true, may_continue: true })
    expect_no_goto("while {author.test()} \{ {"{body} ".repeat(70)} }")
  }
}
