// Fits a routine's names into the roll's 256 variables. A variable from 256 up stands for a name
// that needs a home. Those below stay where they are, and aren't shared.
//
// A name is *in use* at each instruction that mentions it, and wherever some path goes on to read
// it without setting it first. Two names can share a home if they're never in use together. One
// that can be read before it's set is in use from the start, so nothing spoils its 0.
import graph
import ./bytecode { Instruction, variable_count }
import ./variable_set { VariableSet }

// Returns the same instructions with each name in its home, or none if a name finds none free.
// Each name in turn takes the lowest that it can. Since at most 256 are in use at an instruction,
// none is visited more often than that.
pub fn allocate(instructions: [Instruction]) -> List<Instruction>? {
  mentions = list_mentions(instructions)
  var reserved = VariableSet()
  for variable in 0..variable_count {
    if not mentions[variable].is_empty() { reserved.add(u8(variable)) }
  }

  var search = Search(instructions), taken = List.filled(instructions.size, reserved)
  var homes: List<u8?> = List.filled_by(variable_count, variable => u8(variable))
  for name in variable_count..mentions.size {
    if mentions[name].any(at => instructions[at] is :store(_)) {
      homes.push(try take_home(search.in_use(mentions[name]), edit taken))
    } else {
      homes.push(none)
    }
  }

  instructions.map(instruction => moved(instruction, homes))
}

// For each variable, the instructions that load or store it.
fn list_mentions(instructions: [Instruction]) -> List<List<Size>> {
  var mentions = List.filled(variable_count, List<Size>())
  for at, instruction in instructions {
    if instruction is :load(variable) | :store(variable) {
      mentions.grow_to(variable + 1, [])
      mentions[variable].push(at)
    }
  }

  mentions
}

// `ways_in` leads from each instruction to those that can come just before it. It and `is_found`
// are compact, since a search of tangled flow spends most of its time waiting for memory.
type Search { instructions: [Instruction], ways_in: graph.Graph, is_found: List<Bool> }

fn Search.new(instructions: [Instruction]) -> Search {
  var edges = List<(Int, Int)>()
  for at, instruction in instructions {
    if instruction.falls_through() { edges.push((at + 1, at)) }
    if instruction.target() is some(target) { edges.push((target, at)) }
  }

  ways_in = graph.Graph.from_edges(instructions.size, edges) else panic("no path leaves the code")
  Search { instructions, ways_in, is_found: List.filled(instructions.size, false) }
}

// Returns the instructions where the name is in use, by walking back from each load to the stores.
fn Search.in_use(edit self, mentions: [Size]) -> List<Size> {
  var found = mentions.filter(at => @instructions[at] is :store(_)), done = found.size
  found.extend(mentions.filter(at => @instructions[at] is not :store(_)))
  for at in found { @is_found[at] = true }
  while found.get(done) is some(at) {
    done += 1
    for from in @ways_in.successors(at) {
      if not @is_found[from] {
        @is_found[from] = true
        found.push(from)
      }
    }
  }

  for at in found { @is_found[at] = false }
  found
}

// Takes the lowest variable that's free at all of these instructions.
fn take_home(in_use: [Size], edit taken: [VariableSet]) -> u8? {
  var blocked = VariableSet()
  for at in in_use { blocked.add_all(taken[at]) }
  home = try blocked.first_missing()
  for at in in_use { taken[at].add(home) }
  home
}

// A name that's never set has no home, since it's always 0.
fn moved(instruction: Instruction, homes: [u8?]) -> Instruction {
  match instruction {
    :load(name) => if homes[name] is some(home) { :load(home) } else { :push(0) }
    :store(name) => :store(homes[name] else panic("a name that's set has a home"))
    else => instruction
  }
}
