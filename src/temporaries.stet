// Where temporaries are set and read, for claims. A branch only tests its own block's temporaries,
// which is why another block's can be worked out early.
import ./condition { Condition }
import ./expression { Expression }
import ./flow { Block, Exit }
import ./meaning { State }
import ./trace { Statement }

pub spec fn is_read_by(temporary: Size, value: Expression) -> Bool {
  match value {
    :number(_) | :sense(_) => false
    :read(place) => place == :temporary(temporary)
    :unary(_, operand) => is_read_by(temporary, operand)
    :binary(_, left, right) => is_read_by(temporary, left) or is_read_by(temporary, right)
  }
}

pub spec fn is_compared_by(temporary: Size, test: Condition) -> Bool {
  match test {
    :compare(_, left, right) => is_read_by(temporary, left) or is_read_by(temporary, right)
    :both(left, right) | :either(left, right) =>
      is_compared_by(temporary, left) or is_compared_by(temporary, right)
  }
}

pub spec fn is_tested_by(temporary: Size, exit: Exit) -> Bool {
  exit is :branch(test, _, _) and is_compared_by(temporary, test)
}

pub spec fn is_set_by(temporary: Size, statements: [Statement]) -> Bool {
  any statement in statements {
    statement is :assign(:temporary(number), _) and number == temporary
  }
}

pub spec fn is_used_by(temporary: Size, block: Block) -> Bool {
  is_set_by(temporary, block.statements) or is_tested_by(temporary, block.exit)
}

// No temporary is set or tested by two blocks.
pub spec fn are_unshared(blocks: [Block]) -> Bool {
  every one in 0..blocks.size {
    every other in 0..blocks.size {
      every temporary: Size {
        one == other
          or not (is_used_by(temporary, blocks[one]) and is_used_by(temporary, blocks[other]))
      }
    }
  }
}

proof fn value_ignores(value: Expression, state: State, temporary: Size, held: i32) {
  require not is_read_by(temporary, value)
  claim state.set(:temporary(temporary), held).evaluate(value) == state.evaluate(value)
}

proof fn condition_ignores(test: Condition, state: State, temporary: Size, held: i32) {
  require not is_compared_by(temporary, test)
  claim state.set(:temporary(temporary), held).meets(test) == state.meets(test)

  match test {
    // Neither side of a comparison changes.
    :compare(_, left, right) => {
      value_ignores(left, state, temporary, held)
      value_ignores(right, state, temporary, held)
    }
    :both(left, right) | :either(left, right) => {
      condition_ignores(left, state, temporary, held)
      condition_ignores(right, state, temporary, held)
    }
  }
}

pub spec fn only_name_values(statements: [Statement]) -> Bool {
  every statement in statements { statement is :assign(:temporary(_), _) }
}

// Setting temporaries that an exit doesn't test changes nothing else, and not where the exit leads.
pub proof fn naming_does_no_harm(names: [Statement], exit: Exit, state: State) {
  require only_name_values(names)
  require every temporary: Size {
    not (is_set_by(temporary, names) and is_tested_by(temporary, exit))
  }

  claim state.after(names).is_like(state) and state.after(names).follow(exit) == state.follow(exit)

  if names.last() is some(:assign(:temporary(temporary), value)) {
    spec earlier = names[..names.size - 1]

    naming_does_no_harm(earlier, exit, state)
    if exit is :branch(test, _, _) {
      condition_ignores(test, state.after(earlier), temporary, state.after(earlier).evaluate(value))
    }
  }
}
