// The restorer's own names for the roll's variables, which she gives with `--names`. One glossary
// serves a whole run, while each routine that's read has its own `SymbolTable`.
import scan
import ./spelling { is_name, is_numbered, roll_variable, word_bytes, words_of }
import ./variable_set { VariableSet }

pub table Fault     | message: Str {
  not_a_pair        | "isn't a variable, then =, then a name"
  not_a_variable    | "doesn't start with one of v0 to v255"
  not_a_name        | "has a name that pseudocode doesn't allow"
  numbered_name     | "has a name that's v, s or t and then digits"
  repeated_variable | "has a variable that's already listed"
  repeated_name     | "has a name that's already listed"
}

pub data BadPair { pair: Text, fault: Fault }

BadPair is Shown {
  fn text(self) -> Text { "in --names, \"{@pair}\" {@fault.message}" }
}

pub type Glossary {
  pub readonly names: Map<Size, Text> = Map(),
  variables: Map<Text, Size> = Map(),
}
  // `variables` has the same pairs, the other way round.
  claim every variable, name in @names { @variables.get(name) == variable }
  claim every name, variable in @variables { @names.get(variable) == name }

  // No two variables have the same name.
  claim every one, name in @names {
    every other, other_name in @names { one == other or name != other_name }
  }

  // Nor can a name be taken for a word of the pseudocode, or for a name that the decompiler makes.
  claim every _, name in @names { is_name(name) and not is_numbered(name) }

pub fn Glossary.new() -> Glossary { Glossary {} }

pub fn Glossary.variable_named(self, name: Str) -> Size? {
  claim every variable: Size { (result == variable) == (@names.get(variable) == name) }

  @variables.get(name)
}

pub fn Glossary.listed(self) -> VariableSet {
  claim every variable: u8 { result.has(variable) == @names.has(variable) }

  var listed = VariableSet()
  for variable, _ in @names { listed.add(u8(variable)) }
  listed
}

spec fn Glossary.has_pair(self, pair: Str) -> Bool {
  pair.cut('=') is (spelled, some(name))
    and roll_variable(spelled) is some(variable)
    and @names.get(variable) == name
}

// Reads a list such as `v3=level,v8=bar`.
pub fn parse(list: Str) -> Glossary {
  // Each pair's name goes to that pair's variable, and no other variable gets one.
  claim if succeeds {
    result.names.size == list.split(',').list().size
      and every pair in list.split(',').list() { result.has_pair(pair) }
  }

  var glossary = Glossary()
  for pair in list.split(',') {
    (spelled, some(name)) = pair.cut('=') else fail BadPair { pair, fault: :not_a_pair }
    variable = roll_variable(spelled) else fail BadPair { pair, fault: :not_a_variable }
    glossary.add(variable, name) catch fault { fail BadPair { pair, fault } }
  }

  glossary
}

fn Glossary.add(edit self, variable: Size, name: Str) {
  // The name goes to that variable, and no other variable's name changes.
  claim if succeeds {
    @names.get(variable) == name and not (old @names).has(variable)
  }

  claim every other: Size {
    other == variable or @names.get(other) == (old @names).get(other)
  }

  if not is_name(name) { fail Fault.not_a_name }
  if is_numbered(name) { fail Fault.numbered_name }
  if @names.has(variable) { fail Fault.repeated_variable }
  if @variables.has(name) { fail Fault.repeated_name }
  @names[variable] = name
  @variables[name] = variable
}

// Takes a routine as the decompiler prints it, and puts her names in. Unlike `v3`, one of those is
// refused as a slip if it's never set, so then it's set to 0 at the start.
pub fn Glossary.apply(self, take plain: Text) -> Text {
  claim if @names.is_empty() { result == old plain }

  if @names.is_empty() { return plain }
  var input = scan.new(plain), body = "", shown = Set<Size>(), assigned = Set<Size>()
  heading = input.eat_until('\n')
  while not input.is_at_end() {
    body.add(input.eat_until_one_of(word_bytes))
    word = input.eat_while(word_bytes)
    if roll_variable(word) is some(variable) and @names.get(variable) is some(name) {
      body.add(name)
      shown.add(variable)
      if input.rest.starts_with(" = ") { assigned.add(variable) }
    } else {
      body.add(word)
    }
  }

  unset = shown.difference(assigned).keys().sorted()
  zeroes = unset.map(variable => "\n  {@names[variable]} = 0").join("")
  "{heading}{zeroes}{body}"
}

// If `written` is `plain` with her names put in, returns those names. Otherwise it returns none, or
// a glossary that doesn't give `written`. The words are paired from the end, since `apply` may add
// some at the start.
pub fn guess(plain: Str, written: Str) -> Glossary? {
  var glossary = Glossary(), hers = words_of(written)
  for word in reverse words_of(plain) {
    name = try hers.pop()
    variable = roll_variable(word) else continue
    if name != word and not glossary.names.has(variable) {
      glossary.add(variable, name) catch _ { return none }
    }
  }

  glossary
}
