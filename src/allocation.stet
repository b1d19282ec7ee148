// Fits a routine's names into the roll's 256 variables. A variable from 256 up stands for a name
// that needs a home. Those below stay where they are, and aren't shared. Nor is one that she has
// listed a name for, even if the routine doesn't use it.
//
// A name is *in use* at each instruction that mentions it, and wherever some path goes on to read
// it without setting it first. Two names can share a home if they're never in use together. One
// that can be read before it's set is in use from the start, so nothing spoils its 0.
part proofs/allocation

import graph
import ./bytecode { Instruction, variable_count }
import ./model { Cells, Run, played }
import ./variable_set { VariableSet }

// After any number of steps, for any pianist, both have sent the same commands, and one has ended
// just if the other has.
pub spec fn play_alike(one: [Instruction], other: [Instruction]) -> Bool {
  every pianist: u32 {
    every steps: Int {
      sound_alike(played(one, pianist, steps), played(other, pianist, steps))
    }
  }
}

spec fn sound_alike(one: Run?, other: Run?) -> Bool {
  first = one else return other is none
  other is some(second)
    and first.machine.world.sent == second.machine.world.sent
    and first.next == second.next
}

// The roll's variables stay, and no other name is put in one that's mentioned or listed.
pub spec fn keeps_variables(
  allocated: [Instruction],
  written: [Instruction],
  listed: VariableSet,
) -> Bool {
  allocated.size == written.size and every at in 0..written.size {
    every variable: u8 {
      if listed.has(variable) or is_mentioned(variable, written) {
        is_mention(allocated[at], variable) == is_mention(written[at], variable)
      }
    }
  }
}

// Returns the same instructions with each name in its home, or none if a name finds none free.
// Each name in turn takes the lowest that it can. Since at most 256 are in use at an instruction,
// none is visited more often than that.
pub fn allocate(
  instructions: [Instruction],
  listed: VariableSet = VariableSet(),
) -> List<Instruction>? {
  claim if result is some(allocated) { play_alike(allocated, instructions) }
  claim if result is some(allocated) { keeps_variables(allocated, instructions, listed) }

  mentions = list_mentions(instructions)
  var reserved = listed
  for variable in 0..variable_count {
    invariant every done: u8 {
      if listed.has(done) or (done < variable and is_mentioned(done, instructions)) {
        reserved.has(done)
      }
    }

    if not mentions[variable].is_empty() { reserved.add(u8(variable)) }
  }

  var search = Search(instructions), taken = List.filled(instructions.size, VariableSet())
  var homes = List<u8>()
  spec var plan = Plan { homes: [], uses: [] }
  for name in variable_count..mentions.size {
    invariant homes.size == name - variable_count
      and plan.homes == homes
      and is_sound(plan, instructions)
    invariant taken.size == instructions.size and every i in 0..homes.size {
      every at in plan.uses[i] { at < taken.size and taken[at].has(homes[i]) }
    }

    in_use = search.in_use(mentions[name])
    homes.push(try take_home(in_use, reserved, edit taken))
    spec plan = Plan { homes, uses: plan.uses + [in_use] }
  }

  allocated = instructions.map(instruction => moved(instruction, homes))
  proof moving_changes_no_command(allocated, instructions, plan)
  allocated
}

// For each variable, the instructions that load or store it.
fn list_mentions(instructions: [Instruction]) -> List<List<Size>> {
  claim result.size >= variable_count
  claim every name in 0..result.size {
    are_mentions(result[name], name, instructions, instructions.size)
  }

  var mentions = List.filled(variable_count, List<Size>())
  for at, instruction in instructions {
    invariant every i in 0..at {
      if instructions[i] is :load(name) | :store(name) { name < mentions.size }
    }

    if instruction is :load(variable) | :store(variable) {
      mentions.grow_to(variable + 1, [])
      mentions[variable].push(at)
    }
  }

  mentions
}

// `ways_in` leads from each instruction to those that can come just before it. It and `is_found`
// are compact, since a search of tangled flow spends most of its time waiting for memory.
type Search { instructions: [Instruction], ways_in: graph.Graph, is_found: List<Bool> }

spec fn Search.is_ready(self) -> Bool {
  has_ways_in(@ways_in, @instructions)
    and @is_found.size == @instructions.size
    and every at in 0..@is_found.size { not @is_found[at] }
}

fn Search.new(instructions: [Instruction]) -> Search {
  claim result.is_ready() and result.instructions == instructions

  var edges = List<(Int, Int)>()
  for at, instruction in instructions {
    invariant every from: Size {
      every to: Size {
        if from < at and leads_to(instructions, from, to) { edges.has((to, from)) }
      }
    }

    if instruction.falls_through() { edges.push((at + 1, at)) }
    if instruction.target() is some(target) { edges.push((target, at)) }
  }

  // The nearest way in comes last, so that a search follows it first, and stays in the cache.
  edges.sort_by_int(((to, from)) => -(to - from).abs())
  ways_in = graph.Graph.from_edges(instructions.size, edges) else panic("no path leaves the code")
  Search { instructions, ways_in, is_found: List.filled(instructions.size, false) }
}

// Returns the instructions where the name is in use, by walking back from each load to the stores.
fn Search.in_use(edit self, mentions: [Size]) -> List<Size> {
  proved require @is_ready()
  claim @is_ready() and @instructions == old @instructions
  claim every name: Size {
    if are_mentions(mentions, name, @instructions, @instructions.size) {
      covers(result, name, @instructions)
    }
  }

  var found = mentions.filter(at => @instructions[at] is :store(_))
  var unvisited = mentions.filter(at => @instructions[at] is not :store(_))
  for at in mentions { @is_found[at] = true }
  while unvisited.pop() is some(at) {
    invariant @is_found.size == @instructions.size
    invariant every place: Size {
      (place < @is_found.size and @is_found[place]) == (found.has(place) or unvisited.has(place))
    }

    invariant every place in mentions { place < @is_found.size and @is_found[place] }
    invariant every name: Size {
      if are_mentions(mentions, name, @instructions, @instructions.size) {
        every place in found {
          is_store(@instructions[place], name) or are_ways_in_found(place, @is_found, @instructions)
        }
      }
    }

    found.push(at)
    queue_new(@ways_in.successors(at), edit @is_found, edit unvisited)
    proof ways_in_are_listed(@ways_in, @instructions, at)
  }

  for index, at in found {
    invariant @is_found.size == @instructions.size
    invariant every place: Size {
      if place < @is_found.size and @is_found[place] { found[index..].has(place) }
    }

    @is_found[at] = false
  }

  found
}

fn queue_new(places: [u32], edit is_found: [Bool], edit unvisited: List<Size>) {
  claim every place in places { place < is_found.size and is_found[place] }
  claim every place: Size {
    if place < is_found.size and (old is_found)[place] { is_found[place] }
  }

  claim every place: Size {
    unvisited.has(place)
      == ((old unvisited).has(place)
        or (place < is_found.size and is_found[place] and not (old is_found)[place]))
  }

  for place in places {
    if not is_found[place] {
      is_found[place] = true
      unvisited.push(place)
    }
  }
}

// Takes the lowest variable that isn't reserved, and is free at all of these instructions.
fn take_home(in_use: [Size], reserved: VariableSet, edit taken: [VariableSet]) -> u8? {
  claim if result is some(home) {
    not reserved.has(home) and every at in in_use {
      at < taken.size and not (old taken)[at].has(home) and taken[at].has(home)
    }
  }

  claim every at in 0..taken.size {
    every variable: u8 {
      if (old taken)[at].has(variable) { taken[at].has(variable) }
    }
  }

  var blocked = reserved
  for index, at in in_use {
    invariant every variable: u8 { blocked.has(variable) or not reserved.has(variable) }
    invariant every done in in_use[..index] {
      done < taken.size and every variable: u8 {
        if taken[done].has(variable) { blocked.has(variable) }
      }
    }

    blocked.add_all(taken[at])
  }

  home = try blocked.first_missing()
  for at in in_use { taken[at].add(home) }
  home
}

// `homes` starts with the name 256.
fn moved(instruction: Instruction, homes: [u8]) -> Instruction {
  claim is_moved(result, instruction, homes)

  match instruction {
    :load(name) if name >= variable_count => :load(homes[name - variable_count])
    :store(name) if name >= variable_count => :store(homes[name - variable_count])
    else => instruction
  }
}
