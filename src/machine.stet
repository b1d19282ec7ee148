// Plays instructions on the simulated piano. It's proved to do what model.stet says.
import ./bytecode { Instruction }
import ./model { Cells, played }
import ./piano { Command, Piano }

// A routine may loop forever, so playing stops after `steps` instructions, or once it has sent
// `commands` commands.
pub data Limits { steps: Int, commands: Int = Int.max_value() }

pub data Performance { commands: List<Command>, has_ended: Bool }

pub spec fn Performance.is_after(
  self,
  instructions: [Instruction],
  pianist: u32,
  steps: Int,
) -> Bool {
  run = played(instructions, pianist, steps) else return false
  @commands == run.machine.world.sent and @has_ended == (run.next is none)
}

spec fn holds(variables: [i32], cells: Cells) -> Bool {
  every variable in 0..variables.size { variables.get(variable) == cells.get(Size(variable)) }
}

// The instructions have to keep to their stack and stay in their code, as a verified routine does.
pub fn play(instructions: [Instruction], pianist: u32, limits: Limits) -> Performance {
  // It only stops at the routine's end or at a limit.
  claim any steps in 0..=max(limits.steps, 0) {
    result.is_after(instructions, pianist, steps)
      and (result.has_ended or steps >= limits.steps or result.commands.size >= limits.commands)
  }

  var piano = Piano(pianist), stack = List<i32>(), next: Size = 0
  var variables = List.filled(count_variables(instructions), i32(0))
  for steps in 0..limits.steps {
    invariant played(instructions, pianist, steps) is some(run)
      and run.next == next
      and run.machine.stack == stack
      and run.machine.world.sent == piano.received
      and run.machine.world.pianist == piano.pianist
      and holds(variables, run.machine.world.variables)

    if piano.received.size >= limits.commands { break }
    instruction = instructions[next]
    next += 1
    match instruction {
      :end => {
        performance = Performance { commands: piano.received, has_ended: true }
        prove performance.is_after(instructions, pianist, steps + 1)
        return performance
      }
      :jump(target) => next = target
      :jump_if_zero(target) => if pop(edit stack) == 0 { next = target }
      :jump_unless_zero(target) => if pop(edit stack) != 0 { next = target }
      :push(value) => stack.push(value)
      :load(variable) => stack.push(variables[variable])
      :store(variable) => variables[variable] = pop(edit stack)
      :shuffle(shuffle) => shuffle.apply(edit stack)
      :unary(operator) => {
        operand = pop(edit stack)
        stack.push(operator.apply(operand))
      }
      :binary(operator) => {
        right = pop(edit stack)
        left = pop(edit stack)
        stack.push(operator.apply(left, right))
      }
      :sense(sensor) => stack.push(piano.sense(sensor))
      :send(action) => {
        second: i32? = if action.arity == 2 { pop(edit stack) } else { none }
        piano.send(Command { action, first: pop(edit stack), second })
      }
    }
  }

  Performance { commands: piano.received, has_ended: false }
}

fn pop(edit stack: List<i32>) -> i32 { stack.pop() else panic("verified code can't underflow") }

fn count_variables(instructions: [Instruction]) -> Int {
  var count = 0
  for instruction in instructions {
    if instruction is :load(variable) | :store(variable) { count = max(count, variable + 1) }
  }

  count
}
