// What the pseudocode's expressions, conditions and statements mean, and a flow of blocks, for
// claims.
import ./bytecode { Instruction }
import ./condition { Condition }
import ./expression { Expression, Place }
import ./flow { Block, Exit }
import ./model { Cells, World, fresh_world, played }
import ./piano { Command }
import ./trace { Statement }

pub spec data State { world: World, slots: Cells, temporaries: Cells }

// Whether two states differ in nothing but their temporaries.
pub spec fn State.is_like(self, other: State) -> Bool {
  identical(@world, other.world) and identical(@slots, other.slots)
}

pub spec fn State.get(self, place: Place) -> i32 {
  match place {
    :variable(number) => @world.variables.get(number)
    :slot(number) => @slots.get(number)
    :temporary(number) => @temporaries.get(number)
  }
}

pub spec fn State.set(self, place: Place, value: i32) -> State {
  match place {
    :variable(number) => State { ..self, world: @world.store(number, value) }
    :slot(number) => State { ..self, slots: @slots.set(number, value) }
    :temporary(number) => State { ..self, temporaries: @temporaries.set(number, value) }
  }
}

pub spec fn State.send(self, command: Command) -> State {
  State { ..self, world: @world.send(command) }
}

pub spec fn State.evaluate(self, value: Expression) -> i32 {
  match value {
    :number(number) => number
    :read(place) => @get(place)
    :sense(sensor) => @world.sense(sensor)
    :unary(operator, operand) => operator.apply(@evaluate(operand))
    :binary(operator, left, right) => operator.apply(@evaluate(left), @evaluate(right))
  }
}

pub spec fn State.meets(self, test: Condition) -> Bool {
  match test {
    :compare(relation, left, right) =>
      relation.operator.apply(@evaluate(left), @evaluate(right)) != 0
    :both(left, right) => @meets(left) and @meets(right)
    :either(left, right) => @meets(left) or @meets(right)
  }
}

pub spec fn State.execute(self, statement: Statement) -> State {
  match statement {
    :assign(place, value) => @set(place, @evaluate(value))
    :send(action, first, none) => @send(Command { action, first: @evaluate(first) })
    :send(action, first, some(second)) =>
      @send(Command { action, first: @evaluate(first), second: @evaluate(second) })
  }
}

pub spec fn State.after(self, statements: [Statement]) -> State {
  claim result.world.pianist == @world.pianist

  last = statements.last() else return self
  @after(statements[..statements.size - 1]).execute(last)
}

// Returns the block that an exit leads to, or none for the finish's.
pub spec fn State.follow(self, exit: Exit) -> Size? {
  match exit {
    :finish => none
    :jump(target) => target
    :branch(test, if_true, if_false) => if @meets(test) { if_true } else { if_false }
  }
}

// A place in a flow: `block` is about to be entered.
pub spec data Walk { state: State, block: Size }

// Runs one block. The finish leads to itself. Returns none if there's no such block.
pub spec fn Walk.step(self, blocks: [Block]) -> Walk? {
  block = try blocks.get(@block)
  state = @state.after(block.statements)
  Walk { state, block: state.follow(block.exit) else @block }
}

// Where a flow has got to after `count` blocks.
pub spec fn walked(blocks: [Block], start: State, count: Int) -> Walk? {
  if count <= 0 { return Walk { state: start, block: 0 } }
  (try walked(blocks, start, count - 1)).step(blocks)
}

// A number with no limit.
pub spec data Count { value: Int }

// `count` blocks have sent the same commands as `steps` instructions, and have ended if they have.
pub spec fn have_sent_the_same(
  blocks: [Block],
  instructions: [Instruction],
  start: State,
  count: Count,
  steps: Count,
) -> Bool {
  walk = walked(blocks, start, count.value) else return false
  run = played(instructions, start.world.pianist, steps.value) else return false
  walk.state.world.sent == run.machine.world.sent
    and (walk.block == blocks.size - 1) == (run.next is none)
}

// On a fresh piano, the first `count` blocks do what at least as many instructions do. So if this
// holds for every count, neither sends a command that the other doesn't, even if they never end.
pub spec fn plays_alike(
  blocks: [Block],
  instructions: [Instruction],
  start: State,
  count: Count,
) -> Bool {
  if identical(start.world, fresh_world(start.world.pianist)) {
    any steps: Count {
      steps.value >= count.value and have_sent_the_same(blocks, instructions, start, count, steps)
    }
  } else {
    true
  }
}
