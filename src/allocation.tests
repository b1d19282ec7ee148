import random
import ./machine
import ./samples { instructions_of }

// Whether the routine fits. If it does, it has to play as it did, with the roll's variables alone.
fn fits(body: Str) -> Bool {
  original = instructions_of(body)
  allocated = allocate(original) else return false
  expect list_mentions(allocated).size == 256
  for pianist in [u32(1), 2, 3] {
    limits = machine.Limits { steps: 20_000 }
    expect machine.play(allocated, pianist, limits) == machine.play(original, pianist, limits)
  }

  true
}

// Repeats the pattern, with each number from 0 in place of its question marks.
fn repeated(count: Size, pattern: Str) -> Text {
  List.filled_by(count, i => pattern.replace("?", "{i}")).join(" ")
}

fn all_at_once(count: Size) -> Text {
  "{repeated(count, "n? = ? + 1")} {repeated(count, "soft(n?)")}"
}

test "the roll's variables stay, and no name is put in one that's mentioned anywhere" {
  expect allocate(instructions_of("v2 = 1 a = v2 b = 2 fade(a, b) return soft(v0) v255 = 3"))
    == instructions_of("v2 = 1 v1 = v2 v3 = 2 fade(v1, v3) return soft(v0) v255 = 3")
}

test "256 names can be in use at once, less the roll's variables that are mentioned" {
  count = each(0, 1, 100, 256)
  mentioned = repeated(count, "v? = 7")
  expect fits("{mentioned} {all_at_once(256 - count)}")
  expect not fits("{mentioned} {all_at_once(257 - count)}")
}

test "any number of names can take turns in one variable" {
  turns = repeated(1000, "t? = beat() + ? fade(t?, t?)")
  body = each(turns, "{turns} {turns}", "while beat() < 1000000 \{ {turns} }")
  expect fits("{repeated(255, "v? = 7")} {body}")
}

test "a name can move into the variable of one that it's worked out from" {
  expect fits("{repeated(255, "v? = 7")} a = 1 b = a + 1 c = b * b soft(c)")
}

test "names in different arms share" {
  other = all_at_once(256).replace("n", "m")
  expect fits("if lever() > 64 \{ {all_at_once(256)} } else \{ {other} }")
}

test "a name that may be read before it's set keeps its 0" {
  expect fits("a = 5 soft(a) soft(b) b = 1")
  expect fits("a = 5 soft(a) if pedal() \{ b = 1 } soft(b)")
  expect fits("a = 5 soft(a) goto z b = 1 z: soft(b)")
}

test "a name keeps its value for the next time round a loop" {
  expect fits("do \{ soft(a) a = a + 1 b = 9 wait(b) } while beat() < 30")
  expect fits("a = 3 top: soft(a) b = 9 wait(b) if beat() < 30 \{ goto top }")
}

test "setting a name that's never read spoils no other" { expect fits("a = 1 b = 2 soft(a)") }

// Each statement has a label, and any may jump to any other.
fn tangle(edit rng: random.Rng) -> Text {
  count = rng.between(2, 16)
  List
    .filled_by(count, i => {
      name = ["v0", "v2", "s0", "t1", "t2", "t3", "t4", "t5"][rng.below(8)]
      statement = match rng.below(12) {
        0..=3 => "{name} = {i + 1}"
        4 => "{name} = t{rng.between(1, 5)} + 1"
        5..=7 => "fade({name}, 1)"
        8 | 9 => "if lever() > 64 or {name} == {i} \{ goto b{rng.below(count)} }"
        10 => "goto b{rng.below(count)}"
        else => "return"
      }

      "b{i}: {statement}"
    })
    .join(" ")
}

test "tangled flow plays as it did" {
  set_time_limit(120s)
  var rng = random.new(1)
  for round in 0..20_000 {
    // Each name has to be set somewhere, though no path need get there.
    original = instructions_of("{tangle(edit rng)} return s0 = 0 {repeated(6, "t? = 0")}")
    allocated = allocate(original) else panic("nine names always fit")
    limits = machine.Limits { steps: 300 }
    expect machine.play(allocated, u32(round), limits) == machine.play(original, u32(round), limits)
  }
}
