// Why a routine plays just as it did once its names are in their homes.
part of allocation

spec fn is_mention(instruction: Instruction, name: Int) -> Bool {
  instruction is :load(variable) | :store(variable) and variable == name
}

spec fn is_store(instruction: Instruction, name: Int) -> Bool {
  instruction is :store(variable) and variable == name
}

spec fn is_mentioned(name: Int, instructions: [Instruction]) -> Bool {
  any at in 0..instructions.size { is_mention(instructions[at], name) }
}

// Whether these are just the places that mention the name, among the first `count` instructions.
spec fn are_mentions(places: [Size], name: Int, instructions: [Instruction], count: Int) -> Bool {
  count <= instructions.size
    and (every at in places { at < count and is_mention(instructions[at], name) })
    and every at: Size {
      if at < count and is_mention(instructions[at], name) { places.has(at) }
    }
}

spec fn leads_to(instructions: [Instruction], from: Int, to: Int) -> Bool {
  instruction = instructions.get(from) else return false
  instruction.target() == to or (instruction.falls_through() and to == from + 1)
}

spec fn has_ways_in(ways_in: graph.Graph, instructions: [Instruction]) -> Bool {
  every from: Size {
    every to: Size {
      if leads_to(instructions, from, to) {
        u32.of(from) is some(node) and ways_in.has_edge(to, node)
      }
    }
  }
}

proof fn ways_in_are_listed(ways_in: graph.Graph, instructions: [Instruction], at: Size) {
  require has_ways_in(ways_in, instructions), at < ways_in.node_count
  claim every from: Size {
    if leads_to(instructions, from, at) {
      u32.of(from) is some(node) and ways_in.successors(at).has(node)
    }
  }
}

spec fn are_ways_in_found(at: Size, is_found: [Bool], instructions: [Instruction]) -> Bool {
  every from: Size {
    if leads_to(instructions, from, at) { from < is_found.size and is_found[from] }
  }
}

// Unless the name is set at `at`, it's in use at each instruction that leads there.
spec fn is_traced(in_use: [Size], at: Size, name: Int, instructions: [Instruction]) -> Bool {
  at < instructions.size
    and (is_store(instructions[at], name) or every from: Size {
      if leads_to(instructions, from, at) { in_use.has(from) }
    })
}

spec fn covers(in_use: [Size], name: Int, instructions: [Instruction]) -> Bool {
  (every at in in_use { is_traced(in_use, at, name, instructions) }) and every at: Size {
    if at < instructions.size and is_mention(instructions[at], name) { in_use.has(at) }
  }
}

spec fn is_housed(name: Int, home: u8, in_use: [Size], instructions: [Instruction]) -> Bool {
  covers(in_use, name, instructions) and not is_mentioned(home, instructions)
}

// `homes[i]` is the home of the name 256 + i, and `uses[i]` is where it's in use.
spec data Plan { homes: List<u8>, uses: List<List<Size>> }

spec fn are_apart(plan: Plan) -> Bool {
  plan.homes.size == plan.uses.size and every one in 0..plan.homes.size {
    every other in 0..plan.homes.size {
      if one != other and plan.homes[one] == plan.homes[other] {
        every at in plan.uses[one] { not plan.uses[other].has(at) }
      }
    }
  }
}

spec fn is_sound(plan: Plan, instructions: [Instruction]) -> Bool {
  are_apart(plan) and every i in 0..plan.homes.size {
    is_housed(256 + i, plan.homes[i], plan.uses[i], instructions)
  }
}

spec fn is_moved(new: Instruction, earlier: Instruction, homes: [u8]) -> Bool {
  match earlier {
    :load(name) if name >= 256 => new is :load(variable) and homes.get(name - 256) == variable
    :store(name) if name >= 256 => homes.get(name - 256) is some(home) and is_store(new, home)
    else => new == earlier
  }
}

spec fn are_moved(new: [Instruction], earlier: [Instruction], homes: [u8]) -> Bool {
  new.size == earlier.size and every at in 0..new.size { is_moved(new[at], earlier[at], homes) }
}

// Before the instruction `next`, each value that may still be read is in its name's home.
spec fn holds_values(
  new: Cells,
  earlier: Cells,
  next: Int,
  plan: Plan,
  instructions: [Instruction],
) -> Bool {
  plan.homes.size == plan.uses.size and every name: Size {
    if name < 256 {
      not is_mentioned(name, instructions) or new.get(name) == earlier.get(name)
    } else {
      match plan.homes.get(name - 256) {
        some(home) => if Size.of(next) is some(at)
            and at < instructions.size
            and plan.uses[name - 256].has(at) {
          is_store(instructions[at], name) or new.get(home) == earlier.get(name)
        }
        none => true
      }
    }
  }
}

spec fn are_in_step(new: Run?, earlier: Run?, plan: Plan, instructions: [Instruction]) -> Bool {
  was = earlier else return new is none
  now = new else return false
  now.next == was.next
    and now.machine.stack == was.machine.stack
    and now.machine.world.sent == was.machine.world.sent
    and now.machine.world.pianist == was.machine.world.pianist
    and (was.next is not some(next)
      or holds_values(
        now.machine.world.variables, was.machine.world.variables, next, plan, instructions,
      ))
}

proof fn a_step_keeps_in_step(
  now: Run,
  was: Run,
  new: [Instruction],
  earlier: [Instruction],
  plan: Plan,
) {
  require is_sound(plan, earlier), are_moved(new, earlier, plan.homes)
  require are_in_step(now, was, plan, earlier)
  claim are_in_step(now.step(new), was.step(earlier), plan, earlier)
}

proof fn stays_in_step(
  new: [Instruction],
  earlier: [Instruction],
  plan: Plan,
  pianist: u32,
  steps: Int,
) {
  require is_sound(plan, earlier), are_moved(new, earlier, plan.homes)
  claim are_in_step(played(new, pianist, steps), played(earlier, pianist, steps), plan, earlier)

  if steps > 0 {
    stays_in_step(new, earlier, plan, pianist, steps - 1)
    if played(new, pianist, steps - 1) is some(now)
        and played(earlier, pianist, steps - 1) is some(was) {
      a_step_keeps_in_step(now, was, new, earlier, plan)
    }
  }
}

proof fn moving_changes_no_command(new: [Instruction], earlier: [Instruction], plan: Plan) {
  require is_sound(plan, earlier), are_moved(new, earlier, plan.homes)
  claim play_alike(new, earlier)

  prove every pianist: u32 {
    every steps: Int {
      sound_alike(played(new, pianist, steps), played(earlier, pianist, steps))
    }
  } by {
    stays_in_step(new, earlier, plan, pianist, steps)
  }
}
