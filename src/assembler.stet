// Reads assembly text. Words are separated by any white space, and `#` starts a comment.
//
//   routine
//     push 3  store v0
//   again:
//     load v0  wait
//     load v0  push 1  sub  dup  store v0  jump_unless_zero again
//     end
import scan
import ./builder { Builder }
import ./bytecode { Instruction, Shuffle }
import ./operators { Binary, Unary }
import ./piano { Action, Sensor }

const word_bytes = ascii_set_where(c => c is 'a'..='z' | 'A'..='Z' | '0'..='9' | '_' | '-')

// Returns each routine's instructions. Their use of the stack isn't checked, so that a routine
// that will be refused can be written too.
pub fn assemble(text: Str) -> List<List<Instruction>> fails scan.ParseError {
  var input = scan.new(text, scan.Comments { line: "#" }), routines = List<List<Instruction>>()
  while input.skip_to_token() is not none {
    start = input.offset()
    if not input.eat_keyword("routine", word_bytes) { fail input.error("expected `routine`") }
    instructions = read_routine(edit input) catch builder.BadLabel(problem) {
      fail input.error_at(start, "in this routine, {problem}")
    }

    routines.push(instructions)
  }

  routines
}

fn read_routine(edit input: scan.Scanner) -> List<Instruction> {
  var code = Builder()
  while input.skip_to_token() is not none {
    before = input
    word = input.eat_word(word_bytes)
    if word == "routine" {
      input = before
      break
    }

    if not word.is_empty() and input.eat(":") {
      code.place_named(word)
    } else {
      instruction = read_instruction(word, edit input, edit code)
      code.add(instruction else fail before.error("expected an instruction or a label"))
    }
  }

  code.finish()
}

fn read_instruction(name: Str, edit input: scan.Scanner, edit code: Builder) -> Instruction? {
  match name {
    "end" => :end
    "jump" => :jump(read_label(edit input, edit code))
    "jump_if_zero" => :jump_if_zero(read_label(edit input, edit code))
    "jump_unless_zero" => :jump_unless_zero(read_label(edit input, edit code))
    "push" => :push(read_number(edit input))
    "load" => :load(read_variable(edit input))
    "store" => :store(read_variable(edit input))
    else => without_operand(name)
  }
}

fn without_operand(name: Str) -> Instruction? {
  if Shuffle.from_name(name) is some(shuffle) { return :shuffle(shuffle) }
  if Unary.from_name(name) is some(operator) { return :unary(operator) }
  if Binary.from_name(name) is some(operator) { return :binary(operator) }
  if Sensor.from_name(name) is some(sensor) { return :sense(sensor) }
  :send(try Action.from_name(name))
}

fn read_label(edit input: scan.Scanner, edit code: Builder) -> Size {
  name = input.eat_word(word_bytes)
  if name.is_empty() { fail input.error("expected a label") }
  code.label_named(name)
}

fn read_number(edit input: scan.Scanner) -> i32 {
  word = input.eat_word(word_bytes)
  if word.to_int() is some(number) and i32.of(number) is some(value) { return value }
  fail input.error_at(input.offset() - word.size, "expected a number that fits in 32 bits")
}

fn read_variable(edit input: scan.Scanner) -> Size {
  word = input.eat_word(word_bytes)
  if word.strip_prefix("v") is some(digits) and digits.parse_digits(10) is some(number) {
    if number < bytecode.variable_count { return Size(number) }
  }

  fail input.error_at(input.offset() - word.size, "expected a variable from v0 to v255")
}
