// The names in one routine's pseudocode, and the variable that stands for each. `v0` to `v255` are
// those variables of the roll, and so are her names for them. Every other name gets one of its own,
// from 256 up.
import ./bytecode { variable_count }
import ./glossary { Glossary }
import ./spelling { roll_variable }
import ./variable_set { VariableSet }

// `first_reads` has an offset in the text for each name that has to be set somewhere.
pub type SymbolTable {
  her_names: read Glossary,
  by_number: VariableSet = VariableSet(),  // The variables that have been written as `v3` is.
  by_name: VariableSet = VariableSet(),    // Those that have been written by her names.
  others: Map<Text, Size> = Map(),
  first_reads: Map<Text, Size> = Map(),
  assigned: Set<Text> = Set(),
}
  claim every _, variable in @others { variable >= variable_count }

pub fn SymbolTable.new(her_names: Glossary) -> SymbolTable { SymbolTable { her_names } }

// Notes that the name is read at this offset, and returns its variable.
pub fn SymbolTable.read(edit self, name: Str, at: Size) -> Size {
  if roll_variable(name) is none { _ = @first_reads.get_or_insert(name, at) }
  @variable(name)
}

// Notes that the name is set, and returns its variable.
pub fn SymbolTable.set(edit self, name: Str) -> Size {
  if roll_variable(name) is none { @assigned.add(name) }
  @variable(name)
}

// Returns the first name that's read but set nowhere, and where it's read.
pub fn SymbolTable.first_slip(self) -> (Text, Size)? {
  for name, at in @first_reads {
    if not @assigned.has(name) { return (name, at) }
  }

  none
}

// Returns the first of her pairs, such as `v1=level`, whose variable has been written both ways.
pub fn SymbolTable.first_clash(self) -> Text? {
  for variable, name in @her_names.names {
    if @by_number.has(u8(variable)) and @by_name.has(u8(variable)) { return "v{variable}={name}" }
  }

  none
}

fn SymbolTable.variable(edit self, name: Str) -> Size {
  // Nothing stands for one of the roll's variables but its number and her name for it.
  claim every variable in 0..variable_count {
    (result == variable)
      == (roll_variable(name) == variable or @her_names.names.get(Size(variable)) == name)
  }

  if roll_variable(name) is some(variable) {
    @by_number.add(u8(variable))
    return variable
  }

  if @her_names.variable_named(name) is some(variable) {
    @by_name.add(u8(variable))
    return variable
  }

  @others.get_or_insert(name, variable_count + @others.size)
}
