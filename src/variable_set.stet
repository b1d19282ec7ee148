// A set of the roll's variables. It's a plain value, so that each instruction can have one.
import ./bytecode { variable_count }

pub type VariableSet { words: [u64; 4] = [0; 4] }

pub fn VariableSet.new() -> VariableSet { VariableSet {} }

pub fn VariableSet.has(self, variable: u8) -> Bool {
  ((@words[variable / 64] >> (variable % 64)) & 1) == 1
}

pub fn VariableSet.add(edit self, variable: u8) {
  claim every other: u8 { @has(other) == ((old self).has(other) or other == variable) }

  @words[variable / 64] |= u64(1) <<% (variable % 64)
}

pub fn VariableSet.add_all(edit self, other: VariableSet) {
  claim every variable: u8 {
    @has(variable) == ((old self).has(variable) or other.has(variable))
  }

  for i in 0..4 { @words[i] |= other.words[i] }
}

pub fn VariableSet.first_missing(self) -> u8? {
  claim if result is some(variable) {
    not @has(variable)
  } else {
    every variable: u8 { @has(variable) }
  }

  for variable in 0..variable_count {
    if not @has(u8(variable)) { return u8(variable) }
  }

  none
}
