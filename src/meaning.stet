// What the pseudocode's expressions, conditions and statements mean, for claims.
import ./condition { Condition }
import ./expression { Expression, Place }
import ./model { Cells, World }
import ./piano { Command }
import ./trace { Statement }

pub spec data State { world: World, slots: Cells, temporaries: Cells }

// Whether two states differ in nothing but their temporaries.
pub spec fn State.is_like(self, other: State) -> Bool {
  identical(@world, other.world) and identical(@slots, other.slots)
}

pub spec fn State.get(self, place: Place) -> i32 {
  match place {
    :variable(number) => @world.variables.get(number)
    :slot(number) => @slots.get(number)
    :temporary(number) => @temporaries.get(number)
  }
}

pub spec fn State.set(self, place: Place, value: i32) -> State {
  match place {
    :variable(number) => State { ..self, world: @world.store(number, value) }
    :slot(number) => State { ..self, slots: @slots.set(number, value) }
    :temporary(number) => State { ..self, temporaries: @temporaries.set(number, value) }
  }
}

pub spec fn State.send(self, command: Command) -> State {
  State { ..self, world: @world.send(command) }
}

pub spec fn State.evaluate(self, value: Expression) -> i32 {
  match value {
    :number(number) => number
    :read(place) => @get(place)
    :sense(sensor) => @world.sense(sensor)
    :unary(operator, operand) => operator.apply(@evaluate(operand))
    :binary(operator, left, right) => operator.apply(@evaluate(left), @evaluate(right))
  }
}

pub spec fn State.meets(self, test: Condition) -> Bool {
  match test {
    :compare(relation, left, right) =>
      relation.operator.apply(@evaluate(left), @evaluate(right)) != 0
    :both(left, right) => @meets(left) and @meets(right)
    :either(left, right) => @meets(left) or @meets(right)
  }
}

pub spec fn State.execute(self, statement: Statement) -> State {
  match statement {
    :assign(place, value) => @set(place, @evaluate(value))
    :send(action, first, none) => @send(Command { action, first: @evaluate(first) })
    :send(action, first, some(second)) =>
      @send(Command { action, first: @evaluate(first), second: @evaluate(second) })
  }
}

pub spec fn State.after(self, statements: [Statement]) -> State {
  last = statements.last() else return self
  @after(statements[..statements.size - 1]).execute(last)
}
