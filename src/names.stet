// The names in one routine's pseudocode, and the variable that stands for each. `v0` to `v255` are
// those variables of the roll. Every other name gets one of its own, from 256 up.
import ./bytecode { variable_count }

// `first_reads` has an offset in the text for each name that has to be set somewhere.
pub type Names {
  others: Map<Text, Size> = Map(),
  first_reads: Map<Text, Size> = Map(),
  assigned: Set<Text> = Set(),
}

pub fn Names.new() -> Names { Names {} }

// Whether it's the kind of name that the decompiler writes.
pub fn is_numbered(word: Str) -> Bool {
  word.size > 1 and word[0] is 'v' | 's' | 't' and word.bytes[1..].all(byte => byte.is_digit())
}

// Notes that the name is read at this offset, and returns its variable.
pub fn Names.read(edit self, name: Str, at: Size) -> Size {
  if roll_variable(name) is none { _ = @first_reads.get_or_insert(name, at) }
  @variable(name)
}

// Notes that the name is set, and returns its variable.
pub fn Names.set(edit self, name: Str) -> Size {
  if roll_variable(name) is none { @assigned.add(name) }
  @variable(name)
}

// Returns the first name that's read but set nowhere, and where it's read.
pub fn Names.first_slip(self) -> (Text, Size)? {
  for name, at in @first_reads {
    if not @assigned.has(name) { return (name, at) }
  }

  none
}

fn Names.variable(edit self, name: Str) -> Size {
  roll_variable(name) else @others.get_or_insert(name, variable_count + @others.size)
}

// Names go by their spelling, so `v01` isn't one of the roll's.
pub fn roll_variable(name: Str) -> Size? {
  digits = try name.strip_prefix("v")
  number = try digits.parse_digits(10)
  if number < variable_count and (digits == "0" or digits[0] != '0') { Size(number) } else { none }
}
