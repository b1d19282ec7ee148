import ./samples { generated, hear_pseudocode, instructions_of, pseudocode_of }
import ./spelling

test "operators bind as usual" {
  expect hear_pseudocode(`fade(10 - 3 - 2 * 2, (1 << 4) >= 16) soft(-2147483648) soft(-(-7) % 4)`)
    == "fade(3, 1) soft(-2147483648) soft(3)"
  expect hear_pseudocode(`accent(1 or 0 and 0, (1 or 0) and 0) soft(min(abs(-70), loudness()))`)
    == "accent(1, 0) soft(64)"
}

test "every two operators bind as FORMAT.md says, and from the left if they're level" {
  levels = ["== != < <= > >=", "& | ^ << >>", "+ -", "* / %"]
  symbols = levels.flat_map(level => level.words().list())
  for first in symbols {
    for second in symbols {
      is_second_tighter = levels.find_where(level => level.words().has(second)) is some(inner)
        and levels[..inner].any(level => level.words().has(first))
      grouped = if is_second_tighter {
        "v0 {first} (v1 {second} v2)"
      } else {
        "(v0 {first} v1) {second} v2"
      }

      expect instructions_of("soft(v0 {first} v1 {second} v2)")
        == instructions_of("soft({grouped})")
    }
  }
}

test "comparisons don't chain, and division rounds toward 0" {
  tests = `x = 500 if 20 < x < 120 { swell(1) } if 20 < x and x < 120 { swell(2) }`
  expect hear_pseudocode("{tests} accent(-7 / 2, 7 % 0)") == "swell(1) accent(-3, 0)"
}

test "variables, slots and temporaries are apart" {
  expect hear_pseudocode(`v1 = 1 s1 = 2 t1 = 3 soft(v1 * 100 + s1 * 10 + t1 + v2)`) == "soft(123)"
}

test "a name of her own starts at 0, and may begin with a word of the pseudocode" {
  name = each("x", "v", "t_1", "first_beat", "order", "android", "else2", "do_", "at_17", "end")
  expect hear_pseudocode("if 1 \{ soft({name}) } {name} = 2 {name} = {name} + 1 soft({name})")
    == "soft(0) soft(3)"
}

test "conditionals and loops" {
  choice = `if v0 == 0 { soft(0) } else if v0 == 1 { wait(1) } else { tempo(2) }`
  expect hear_pseudocode("while v0 < 3 \{ {choice} v0 = v0 + 1 }") == "soft(0) wait(1) tempo(2)"
  expect hear_pseudocode(`do { v0 = v0 + 1 if v0 >= 2 { continue } soft(v0) } while v0 < 3`)
    == "soft(1)"
  expect hear_pseudocode(`loop { loop { break } soft(1) break } soft(2) return soft(3)`)
    == "soft(1) soft(2)"
}

test "as values, `and` and `or` give one of their sides, even inside a test" {
  expect hear_pseudocode(`accent(3 and 5, 3 or 5) accent(0 and 5, 0 or 5)`)
    == "accent(5, 3) accent(0, 5)"
  truth = each(
    "(3 and 5) == 5",
    "3 == (3 or 5)",
    "((3 or 5) - 1) * 2 == 4 and (0 or (2 and 3) - 1)",
    "-(0 or 2) == -2 and is_zero(1 and 0)",
    "(3 # é )\n and 5) # (\n == 5",
  )

  expect hear_pseudocode("if {truth} \{ soft(1) } if 0 or ({truth}) \{ soft(2) }")
    == "soft(1) soft(2)"
}

test "a goto may enter a loop" {
  expect hear_pseudocode(`goto b while v0 < 2 { soft(v0) b: v0 = v0 + 1 }`) == "soft(1)"
}

fn mistake_in(body: Str) -> Text {
  _ = recompile("routine 1 \{\n{body}}") catch e { return "{e.line}:{e.column}: {e.message}" }
  "none"
}

test "a mistake is reported where it is" {
  expect mistake_in("hum(1)") == "2:1: expected a statement"
  expect mistake_in("soft(X)") == "2:6: expected a value"
  expect mistake_in("soft(hum())") == "2:6: expected a value"
  expect mistake_in("soft(2147483648)") == "2:6: this doesn't fit in 32 bits"
  expect mistake_in("break") == "2:1: this isn't in a loop"
  expect mistake_in("goto a") == "1:1: in this routine, no instruction has the label a"
  expect mistake_in("soft({"(".repeat(1000)}").ends_with("this is nested too deeply")
  expect mistake_in("if (1 or é) \{ }") == "2:10: expected a value"
  expect mistake_in("if (1 or 2 \{ }") == "2:12: expected `)`"
  expect mistake_in("if {"(".repeat(1000)}1{")".repeat(1000)}").ends_with("nested too deeply")
  expect mistake_in("loop \{".repeat(1000)).ends_with("this is nested too deeply")
}

test "a numbered name is never the mistake, but what follows it may be" {
  expect mistake_in("t1 5") == "2:4: expected `=`"
  expect mistake_in("x1 5") == "2:1: expected a statement"
  expect mistake_in("soft(t1(3))") == "2:8: expected `)`"
  expect mistake_in("soft(x1(3))") == "2:6: expected a value"
}

test "a label can't be a keyword that starts a statement" {
  expect mistake_in(`loop: wait(1) if beat() < 3 { goto loop }`) == "2:5: expected `\{`"
  word = each("if", "while", "do", "loop", "break", "continue", "return", "goto")
  expect mistake_in("loop \{ {word}: wait(1) }").contains("expected")
}

test "a byte order mark is refused" {
  expect recompile("\u{feff}routine 1 \{ }") fails scan.ParseError {
    message: "expected `routine`",
    ..,
  }
}

test "a word of the pseudocode isn't a name" {
  words = "routine if else while do loop break continue return goto and or abs is_zero min max "
    + "loudness pedal beat lever swell fade sustain soft tempo accent wait"
  for word in words.words() {
    expect mistake_in("loop \{ {word} = 1 }") != "none"
    expect mistake_in("soft({word})").contains("expected")
  }
}

test "a name starts with a lower-case letter, and has no capitals" {
  expect mistake_in("{each("_x", "1x", "Level", "leVel")} = 1") == "2:1: expected a statement"
}

test "a name that's read, but set nowhere in its routine, is a slip" {
  name = each(
    "levle",
    "x",
    "t",
    "v1x",
    "t_1",
    "u1",
    "s4",
    "t5",
    "v01",
    "v256",
    "t99999999999999999999999",
  )
  expect mistake_in("level = 80\nswell({name}) soft(other) soft({name})")
    == "3:7: {name} is read, but is set nowhere in its routine"
  expect mistake_in("{name} = 1 } routine 2 \{\nswell({name})").starts_with("3:7: {name} is read")
}

test "v0 to v255 needn't be set" { expect hear_pseudocode("soft(v{each(0..256)})") == "soft(0)" }

test "any name that the decompiler made is a slip, if it's only renamed where it's set" (
  seed: u32,
) {
  text = pseudocode_of(generated(seed, 60, true))
  words = spelling.words_of(text)
  for name in Set.of(words.map(word => "{word}")) {
    if not spelling.is_numbered(name) or name.starts_with("v") { continue }
    is_read = words.count(word => word == name) > text.count(" {name} = ")
    if is_read {
      renamed = text.replace(" {name} = ", " better = ")
      expect recompile(renamed) fails scan.ParseError {
        message: "{name} is read, but is set nowhere in its routine",
        ..,
      }
    }
  }
}
