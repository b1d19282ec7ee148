// Reads pseudocode text back into instructions, to be played or compiled. It shares no table or
// tree with the code that writes pseudocode, so playing both is a fair test of the decompiler.
import scan
import ./builder { Builder }
import ./bytecode { Instruction }
import ./glossary { Glossary }
import ./symbol_table { SymbolTable }
import ./operators { Binary }
import ./piano { Action }
import ./spelling { comments, function_named, is_name, is_numbered, word_bytes }
import ./variable_set { VariableSet }

pub data Recompiled {
  number: Int,
  text: Str,  // The routine as it's written, from `routine` to its last brace.
  instructions: List<Instruction>,
  listed: VariableSet,  // The variables that she has names for, used or not.
  clash: Text?,         // A pair such as `v1=level`, if it has both. Then it can't be compiled.
}

const parenthesis_or_comment = ascii_set("()#")

// A higher power binds more tightly. Each symbol comes before any that's a prefix of it.
const infixes: List<(Text, Binary, Int)> = [
  ("<<", :shl, 2),
  (">>", :shr, 2),
  ("&", :bit_and, 2),
  ("|", :bit_or, 2),
  ("^", :bit_xor, 2),
  ("==", :eq, 1),
  ("!=", :ne, 1),
  ("<=", :le, 1),
  (">=", :ge, 1),
  ("<", :lt, 1),
  (">", :gt, 1),
  ("+", :add, 3),
  ("-", :sub, 3),
  ("*", :mul, 4),
  ("/", :div, 4),
  ("%", :rem, 4),
]

// The labels that `continue` and `break` go to.
data Loop { again: Size, out: Size }

// Reads one routine.
type Reader { input: scan.Scanner, code: Builder = Builder(), symbols: SymbolTable }

pub fn recompile(text: Str, her_names: Glossary = Glossary()) -> List<Recompiled>
    fails scan.ParseError {
  listed = her_names.listed()
  var input = scan.new(text, comments), routines = List<Recompiled>()
  while input.skip_to_token() is not none {
    start = input.offset()
    if not input.eat_keyword("routine", word_bytes) { fail input.error("expected `routine`") }
    number = input.eat_word(word_bytes).to_int() else fail input.error("expected a number")
    var reader = Reader { input, symbols: SymbolTable(her_names) }
    instructions = reader.routine() catch e {
      fail match e {
        scan.ParseError(mistake) => mistake
        builder.BadLabel(problem) => input.error_at(start, "in this routine, {problem}")
        TooDeep(_) => reader.input.error("this is nested too deeply")
      }
    }

    input = reader.input
    clash = reader.symbols.first_clash()
    routines.push(Recompiled { number, text: input.text_since(start), instructions, listed, clash })
  }

  routines
}

fn Reader.routine(edit self) -> List<Instruction> {
  @block(none)

  // If she sets `v1` and reads `level`, it's the clash that she needs to hear about.
  if @symbols.first_slip() is some((name, at)) and @symbols.first_clash() is none {
    fail @input.error_at(at, "{name} is read, but is set nowhere in its routine")
  }

  @code.add(:end)
  @code.finish()
}

fn Reader.block(edit self, innermost: Loop?) {
  max_depth 256  // This is far deeper than the decompiler nests.

  @input.expect_token("\{")
  while not @input.eat_token("}") { @statement(innermost) }
}

fn Reader.statement(edit self, innermost: Loop?) {
  word = @input.eat_word(word_bytes)
  match word {
    "" => fail @mistake(word, "expected a statement")
    "if" => @choice(innermost)
    "loop" | "while" | "do" => @repetition(word)
    "return" => @code.add(:end)
    "break" | "continue" => {
      labels = innermost else fail @mistake(word, "this isn't in a loop")
      @code.add(:jump(if word == "break" { labels.out } else { labels.again }))
    }
    "goto" => {
      label = @code.label_named(@input.eat_word(word_bytes))
      @code.add(:jump(label))
    }
    else => if @input.eat(":") {
      @code.place_named(word)
    } else if Action.from_name(word) is some(action) {
      @call(:send(action))
    } else {
      if not @takes_for_name(word, next => next == '=') {
        fail @mistake(word, "expected a statement")
      }

      variable = @symbols.set(word)
      @input.expect_token("=")
      @expression()
      @code.add(:store(variable))
    }
  }
}

fn Reader.choice(edit self, innermost: Loop?) {
  after = @code.new_label()
  loop {
    next_arm = @condition()
    @block(innermost)
    has_else = @input.eat_keyword("else", word_bytes)
    if has_else { @code.add(:jump(after)) }
    @code.place_all(next_arm)
    if has_else and @input.eat_keyword("if", word_bytes) { continue }
    if has_else { @block(innermost) }
    break
  }

  @code.place(after)
}

fn Reader.repetition(edit self, keyword: Str) {
  top = @code.new_label()
  labels = Loop { again: @code.new_label(), out: @code.new_label() }
  @code.place(top)
  var if_false = List<Size>()
  if keyword == "while" { if_false = @condition() }
  @block(labels)
  @code.place(labels.again)
  if keyword == "do" {
    if not @input.eat_keyword("while", word_bytes) { fail @input.error("expected `while`") }
    if_false = @condition()
  }

  @code.add(:jump(top))
  @code.place(labels.out)
  @code.place_all(if_false)
}

// Reads the test of an `if`, a `while` or a `do`. Its code runs on if it's true, and otherwise goes
// to one of the labels that are returned, for the caller to place. Unlike an expression, it keeps
// no value on the stack across a jump, which the decompiler would have to name.
fn Reader.condition(edit self) -> List<Size> {
  if_true = @code.new_label()
  var if_false = @clause()
  loop {
    while @input.eat_keyword("and", word_bytes) { if_false.append(@clause()) }
    if not @input.eat_keyword("or", word_bytes) { break }
    @code.add(:jump(if_true))
    @code.place_all(if_false)
    if_false = @clause()
  }

  @code.place(if_true)
  if_false
}

// Does the same for one of the parts that a condition joins.
fn Reader.clause(edit self) -> List<Size> {
  max_depth 256

  if @is_at_inner_condition() {
    @input.expect_token("(")
    if_false = @condition()
    @input.expect_token(")")
    return if_false
  }

  @arithmetic(1)
  if_zero = @code.new_label()
  @code.add(:jump_if_zero(if_zero))
  [if_zero]
}

// Whether parentheses come next, with no operator after them that needs their value.
fn Reader.is_at_inner_condition(self) -> Bool {
  var ahead = @input, depth = 1
  if not ahead.eat_token("(") { return false }
  while depth > 0 {
    _ = ahead.eat_until_one_of(parenthesis_or_comment)
    if ahead.eat_token("(") {
      depth += 1
    } else if ahead.eat_token(")") {
      depth -= 1
    } else if ahead.skip_to_token() is none {
      return false
    }
  }

  _ = ahead.skip_to_token()
  not infixes.any(infix => ahead.rest.starts_with(infix.0))
}

fn Reader.expression(edit self) {
  @conjunction()
  done = @code.new_label()
  while @input.eat_keyword("or", word_bytes) {
    @short_circuit(:jump_unless_zero(done))
    @conjunction()
  }

  @code.place(done)
}

fn Reader.conjunction(edit self) {
  @arithmetic(1)
  done = @code.new_label()
  while @input.eat_keyword("and", word_bytes) {
    @short_circuit(:jump_if_zero(done))
    @arithmetic(1)
  }

  @code.place(done)
}

// Keeps the value if the jump is taken, and drops it otherwise.
fn Reader.short_circuit(edit self, jump: Instruction) {
  @code.add(:shuffle(:dup))
  @code.add(jump)
  @code.add(:shuffle(:drop))
}

fn Reader.arithmetic(edit self, least_power: Int) {
  @operand()
  while @input.skip_to_token() is not none {
    (symbol, operator, power) =
      infixes.first_where(infix => @input.rest.starts_with(infix.0)) else return
    if power < least_power { return }
    @input.expect_token(symbol)
    @arithmetic(power + 1)
    @code.add(:binary(operator))
  }
}

fn Reader.operand(edit self) {
  max_depth 256

  if @input.eat_token("(") {
    @expression()
    return @input.expect_token(")")
  }

  is_negative = @input.eat_token("-")
  if is_negative and not (@input.peek_byte() is some('0'..='9')) {
    @operand()
    return @code.add(:unary(:negate))
  }

  word = @input.eat_word(word_bytes)
  instruction: Instruction = if word.to_int() is some(size) {
    value = i32.of(if is_negative { -size } else { size })
    :push(value else fail @mistake(word, "this doesn't fit in 32 bits"))
  } else if function_named(word) is some(function) {
    return @call(function)
  } else if @takes_for_name(word, next => next != '(') {
    :load(@symbols.read(word, @input.offset() - word.size))
  } else {
    fail @mistake(word, "expected a value")
  }

  @code.add(instruction)
}

fn Reader.call(edit self, function: Instruction) {
  @input.expect_token("(")
  for index in 0..function.stack_effect().0 {
    if index > 0 { @input.expect_token(",") }
    @expression()
  }

  @input.expect_token(")")
  @code.add(function)
}

// Whether to take the word that was just read for a name. In `hum(1)`, it's the word that's wrong,
// so `may_follow` has to accept what comes next. But one like `t1` can be nothing but a name, so
// any mistake is reported after it. That also spares most of a decompiled text the look ahead.
fn Reader.takes_for_name(self, word: Str, may_follow: fn(u8?) -> Bool) -> Bool {
  is_numbered(word) or (is_name(word) and may_follow(@peek()))
}

// The first byte of the next token.
fn Reader.peek(self) -> u8? {
  var ahead = @input
  ahead.skip_to_token()
}

// Points at the word that was just read.
fn Reader.mistake(self, word: Str, message: Str) -> scan.ParseError {
  @input.error_at(@input.offset() - word.size, message)
}
