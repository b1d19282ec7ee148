// What bytecode means, as FORMAT.md has it, for claims. Both the player and the decompiler are
// proved against this. It uses none of the code's tables of what an instruction takes and leaves.
import ./bytecode { Instruction }
import ./piano { Command, Sensor, reading }

// Values by their number. One that was never set is 0.
pub spec data Cells { values: SpecMap<Size, i32> }

pub spec fn Cells.get(self, number: Size) -> i32 { @values.get(number) else 0 }

pub spec fn Cells.set(self, number: Size, value: i32) -> Cells {
  Cells { values: @values.with_entry(number, value) }
}

pub spec fn Cells.first(self, count: Size) -> [i32] {
  claim result.size == count and every number in 0..count { result[number] == @get(number) }

  if count == 0 { [] } else { @first(count - 1) + [@get(count - 1)] }
}

pub spec fn Cells.start_with(self, values: [i32]) -> Bool {
  every i in 0..values.size { Size.of(i) is some(number) and @get(number) == values[i] }
}

// The variables, and the commands that the piano has been sent.
pub spec data World { pianist: u32, variables: Cells, sent: List<Command> }

pub spec fn World.sense(self, sensor: Sensor) -> i32 { reading(sensor, @pianist, @sent) }

pub spec fn World.send(self, command: Command) -> World {
  World { ..self, sent: @sent + [command] }
}

pub spec fn World.store(self, variable: Size, value: i32) -> World {
  World { ..self, variables: @variables.set(variable, value) }
}

pub spec data Machine { stack: List<i32>, world: World }

// Returns the value that has `above` others on top of it.
pub spec fn Machine.peek(self, above: Int) -> i32? { @stack.get(@stack.size - 1 - above) }

spec fn Machine.replace_top(self, count: Int, values: [i32]) -> Machine {
  Machine { ..self, stack: @stack[..(@stack.size - count).clamp(0, @stack.size)] + values }
}

// Returns the machine after one instruction, or none if the stack is too shallow for it.
pub spec fn Machine.perform(self, instruction: Instruction) -> Machine? {
  match instruction {
    :end | :jump(_) => self
    :push(value) => @replace_top(0, [value])
    :load(variable) => @replace_top(0, [@world.variables.get(variable)])
    :sense(sensor) => @replace_top(0, [@world.sense(sensor)])
    :jump_if_zero(_) | :jump_unless_zero(_) | :shuffle(:drop) => if @stack.is_empty() {
      none
    } else {
      @replace_top(1, [])
    }
    :store(variable) => Machine {
      ..@replace_top(1, []),
      world: @world.store(variable, try @peek(0)),
    }
    :shuffle(:dup) => @replace_top(0, [try @peek(0)])
    :shuffle(:over) => @replace_top(0, [try @peek(1)])
    :shuffle(:swap) => @replace_top(2, [try @peek(0), try @peek(1)])
    :shuffle(:rot) => @replace_top(3, [try @peek(1), try @peek(0), try @peek(2)])
    :unary(operator) => @replace_top(1, [operator.apply(try @peek(0))])
    :binary(operator) => @replace_top(2, [operator.apply(try @peek(1), try @peek(0))])
    :send(action) => if action is :fade | :accent {
      command = Command { action, first: try @peek(1), second: try @peek(0) }
      Machine { ..@replace_top(2, []), world: @world.send(command) }
    } else {
      Machine { ..@replace_top(1, []), world: @world.send(Command { action, first: try @peek(0) }) }
    }
  }
}

// Returns the index of the instruction that comes after the one at `index`, or none after `end`.
pub spec fn Machine.next_index(self, instruction: Instruction, index: Int) -> Int? {
  match instruction {
    :end => none
    :jump(target) => target
    :jump_if_zero(target) if @peek(0) == 0 => target
    :jump_unless_zero(target) if @peek(0) != 0 => target
    else => index + 1
  }
}

// `next` is the index of the next instruction, or none once the routine has ended.
pub spec data Run { machine: Machine, next: Int? }

// Returns none if the run takes more than the stack has, or leaves the code.
pub spec fn Run.step(self, instructions: [Instruction]) -> Run? {
  index = @next else return self
  instruction = try instructions.get(index)
  Run { machine: try @machine.perform(instruction), next: @machine.next_index(instruction, index) }
}

pub spec fn fresh_world(pianist: u32) -> World {
  World { pianist, variables: Cells { values: SpecMap<Size, i32>() }, sent: [] }
}

// Where a routine has got to after some steps.
pub spec fn played(instructions: [Instruction], pianist: u32, steps: Int) -> Run? {
  if steps <= 0 {
    return Run { machine: Machine { stack: [], world: fresh_world(pianist) }, next: 0 }
  }

  (try played(instructions, pianist, steps - 1)).step(instructions)
}

pub spec fn Run.after(self, instructions: [Instruction], steps: Int) -> Run? {
  if steps <= 0 { return self }
  (try @after(instructions, steps - 1)).step(instructions)
}

pub proof fn playing_goes_on(instructions: [Instruction], pianist: u32, steps: Int, more: Int) {
  require steps >= 0, more >= 0
  claim if played(instructions, pianist, steps) is some(run) {
    identical(played(instructions, pianist, steps + more), run.after(instructions, more))
  }

  if more > 0 { playing_goes_on(instructions, pianist, steps, more - 1) }
}
