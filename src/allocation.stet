// Fits a routine's names into the roll's 256 variables. A variable from 256 up stands for a name
// that needs a home. Those below stay where they are, and aren't shared.
//
// A name is *in use* at each instruction that mentions it, and wherever some path goes on to read
// it without setting it first. Two names can share a home if they're never in use together. One
// that can be read before it's set is in use from the start, so nothing spoils its 0.
import ./bytecode { Instruction, variable_count }
import ./variable_set { VariableSet }

// Returns the same instructions with each name in its home, or none if a name finds none free.
// Each name in turn takes the lowest that it can. Since at most 256 are in use at an instruction,
// none is visited more often than that.
pub fn allocate(instructions: [Instruction]) -> List<Instruction>? {
  mentions = list_mentions(instructions)
  var reserved = VariableSet()
  for variable in 0..variable_count {
    if not mentions[variable].is_empty() { reserved.add(u8(variable)) }
  }

  var search = Search(instructions), taken = List.filled(instructions.size, reserved)
  var homes: List<u8?> = List.filled_by(variable_count, variable => u8(variable))
  for name in variable_count..mentions.size {
    if mentions[name].any(at => instructions[at] is :store(_)) {
      homes.push(try take_home(search.in_use(name, mentions[name]), edit taken))
    } else {
      homes.push(none)
    }
  }

  instructions.map(instruction => moved(instruction, homes))
}

// For each variable, the instructions that load or store it.
fn list_mentions(instructions: [Instruction]) -> List<List<Size>> {
  var mentions = List.filled(variable_count, List<Size>())
  for at, instruction in instructions {
    if instruction is :load(variable) | :store(variable) {
      mentions.grow_to(variable + 1, [])
      mentions[variable].push(at)
    }
  }

  mentions
}

// For each instruction, `ways_in` has those that lead to it, and `visitors` has the last name that
// was found in use there.
type Search { instructions: [Instruction], ways_in: List<List<Size>>, visitors: List<Size?> }

fn Search.new(instructions: [Instruction]) -> Search {
  var ways_in = List.filled(instructions.size, List<Size>())
  for at, instruction in instructions {
    if instruction.falls_through() { ways_in[at + 1].push(at) }
    if instruction.target() is some(target) { ways_in[target].push(at) }
  }

  Search { instructions, ways_in, visitors: List.filled(instructions.size, none) }
}

// Returns the instructions where the name is in use, by walking back from each load to the stores.
fn Search.in_use(edit self, name: Size, mentions: [Size]) -> List<Size> {
  for at in mentions { @visitors[at] = name }
  var found = copy mentions, done: Size = 0
  while found.get(done) is some(at) {
    done += 1
    if @instructions[at] == :store(name) { continue }
    for from in @ways_in[at] {
      if @visitors[from] != name {
        @visitors[from] = name
        found.push(from)
      }
    }
  }

  found
}

// Takes the lowest variable that's free at all of these instructions.
fn take_home(in_use: [Size], edit taken: [VariableSet]) -> u8? {
  var blocked = VariableSet()
  for at in in_use { blocked.add_all(taken[at]) }
  home = try blocked.first_missing()
  for at in in_use { taken[at].add(home) }
  home
}

// A name that's never set has no home, since it's always 0.
fn moved(instruction: Instruction, homes: [u8?]) -> Instruction {
  match instruction {
    :load(name) => if homes[name] is some(home) { :load(home) } else { :push(0) }
    :store(name) => :store(homes[name] else panic("a name that's set has a home"))
    else => instruction
  }
}
