// The words of the pseudocode, and which of them are names. This is for the code that reads
// pseudocode. The decompiler spells what it writes for itself, so that each can check the other.
import scan
import ./bytecode { Instruction, variable_count }
import ./piano { Action, Sensor }

pub const comments = scan.Comments { line: "#" }
pub const word_bytes = ascii_set_where(c => c is 'a'..='z' | '0'..='9' | '_')

const keywords: List<Text> = [
  "routine", "if", "else", "while", "do", "loop", "break", "continue", "return", "goto", "and",
  "or",
]

pub fn function_named(name: Str) -> Instruction? {
  match name {
    "abs" => :unary(:abs)
    "is_zero" => :unary(:is_zero)
    "min" => :binary(:min)
    "max" => :binary(:max)
    else => :sense(try Sensor.from_name(name))
  }
}

pub fn is_name(word: Str) -> Bool {
  word.get(0) is some('a'..='z')
    and word.skip(0, word_bytes) == word.size
    and not keywords.has(word)
    and Action.from_name(word) is none
    and function_named(word) is none
}

// Whether it's the kind of name that the decompiler writes, such as `v3`, `s0` or `t1`.
pub fn is_numbered(word: Str) -> Bool {
  word.size > 1 and word[0] is 'v' | 's' | 't' and word.bytes[1..].all(byte => byte.is_digit())
}

// Returns the variable that one of `v0` to `v255` stands for. Names go by their spelling, so `v01`
// isn't one of those.
pub fn roll_variable(name: Str) -> Size? {
  digits = try name.strip_prefix("v")
  number = try digits.parse_digits(10)
  if number < variable_count and (digits == "0" or digits[0] != '0') { Size(number) } else { none }
}

// Whether two texts are the same, apart from comments, spaces and line breaks. A space that parts
// two words still counts, since `return v0 = 1` isn't `returnv0 = 1`.
pub fn reads_alike(one: Str, other: Str) -> Bool {
  var left = scan.new(one, comments), right = scan.new(other, comments)
  loop {
    word = left.eat_word(word_bytes)
    if word != right.eat_word(word_bytes) { return false }
    if word.is_empty() {
      symbol = left.next()
      if symbol != right.next() { return false }
      if symbol is none { return true }
    }
  }
}

// Lists a text's words and numbers, apart from those in comments.
pub fn words_of(text: Str) -> List<Str> {
  var input = scan.new(text, comments), words = List<Str>()
  loop {
    word = input.eat_word(word_bytes)
    if not word.is_empty() { words.push(word) } else if input.next() is none { return words }
  }
}
