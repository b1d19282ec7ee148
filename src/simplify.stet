// Removes the blocks that only exist because bytecode has no way to say what was meant: those that
// just jump, and those that test the second half of an `and` or an `or`. They stay in the list, but
// no path leads to them.
part proofs/simplify

import ./condition { Condition }
import ./course {
  Progress, Source, are_closed, count_edges, gets_to_any_like, whole_flow_plays_alike,
}
import ./flow { Block, Branch, Exit, Flow }
import ./meaning { Count, State, plays_alike }
import ./temporaries {
  are_unshared, is_set_by, is_tested_by, naming_does_no_harm, only_name_values,
}
import ./trace { Statement }

// A longer condition stays as separate branches, which keeps every recursion over one shallow.
const max_comparisons = 32

pub fn simplify(edit flow: Flow) {
  proved require flow.is_faithful()
  claim every start: State {
    every count: Count {
      plays_alike(flow.blocks, (old flow).source.instructions, start, count)
    }
  }

  skip_empty_blocks(edit flow)
  join_conditions(edit flow)
}

// `next[b]` is a block that a jump to b can go to instead, or b itself.
type Shortcuts { next: List<Size>, source: ProofOnly<Source> }
  claim are_shortcuts(@next, @source)

fn Shortcuts.follow(edit self, from: Size) -> Size {
  claim identical(@source, old @source) and can_skip(@source, from, result)

  var block = from
  while @next[block] != block {
    @next[block] = @next[@next[block]]  // This halves the path for later searches.
    block = @next[block]
  }

  block
}

fn Shortcuts.redirect(edit self, edit exit: Exit) {
  claim identical(@source, old @source) and is_redirected(exit, old exit, @source)

  match edit exit {
    :finish => {}
    :jump(target) => target = @follow(target)
    :branch(_, if_true, if_false) => {
      if_true = @follow(if_true)
      if_false = @follow(if_false)
    }
  }

  // Testing a condition has no effect, so there's no need to if both ways are the same.
  if exit is :branch(_, if_true, if_false) and if_true == if_false { exit = :jump(if_true) }
}

fn skip_empty_blocks(edit flow: Flow) {
  proved require flow.is_faithful()
  claim flow.is_faithful() and identical(flow.source, old flow.source)

  var shortcuts = Shortcuts {
    next: List.filled_by(flow.blocks.size, block => Size(block)),
    source: flow.source,
  }

  for index in flow.postorder() {
    invariant flow.is_faithful() and identical(shortcuts.source, flow.source)

    spec earlier = flow.blocks[index]
    edit block = flow.blocks[index]
    shortcuts.redirect(edit block.exit)
    proof redirecting_keeps_course(shortcuts.source, earlier, block, index)

    // In a cycle of empty blocks, the last one ends up jumping to itself, and so it stays.
    if block.statements.is_empty() and block.exit is :jump(target) {
      proof empty_block_can_be_skipped(shortcuts.source, block, index, target)
      shortcuts.next[index] = target
    }
  }

  // The targets of backward jumps hadn't been seen the first time.
  for edit block in flow.blocks { shortcuts.redirect(edit block.exit) }
}

// If the exit is a branch that can go to `to`, returns it with that as its true way.
fn branch_to(exit: Exit, to: Size) -> Branch? {
  :branch(condition, if_true, if_false) = exit else return none
  if if_true == to { return Branch { condition, if_true, if_false } }
  if if_false == to { return Branch { condition, if_true, if_false }.flipped() }
  none
}

// If `inner` does nothing but name values and branch, and one of its ways is where `outer` goes
// when it doesn't go to `inner`, returns one branch that does the work of both.
fn join(blocks: [Block], outer: Size, inner: Size) -> Branch? {
  claim if result is some(branch) and count_edges(blocks[outer].exit, inner) == 1 {
    joins(branch, blocks[outer], inner, blocks[inner])
  }

  if not blocks[inner].statements.all(statement => statement is :assign(:temporary(_), _)) {
    return none
  }

  first = try branch_to(blocks[outer].exit, inner)
  second = try branch_to(blocks[inner].exit, first.if_false)
  condition = Condition.both(first.condition, second.condition.negated())
  if condition.count_comparisons() > max_comparisons { return none }
  Branch { condition, if_true: second.if_false, if_false: first.if_false }
}

fn join_conditions(edit flow: Flow) {
  proved require flow.is_faithful()
  claim every start: State {
    every count: Count {
      plays_alike(flow.blocks, (old flow).source.instructions, start, count)
    }
  }

  order = flow.postorder()
  var entries = List.filled(flow.blocks.size, 0)
  entries[0] = 1

  // For the proof: the blocks that can still be reached, and the exits that `entries` has counted.
  spec var exits: List<Exit> = flow.blocks.map(_ => Exit.finish)
  spec var is_live: List<Bool> = flow.blocks.map(_ => false)
  for at, index in order {
    invariant are_counted(entries, exits) and are_live_exits(exits, flow.blocks, is_live)
    invariant every block in 0..is_live.size {
      is_live[block] == any i in 0..at { order[i] == block }
    }

    flow.blocks[index].exit.for_each_target(target => entries[target] += 1)
    proof replacing_an_exit(exits, index, flow.blocks[index].exit)
    spec exits = exits.with_item_at(index, flow.blocks[index].exit)
    spec is_live = is_live.with_item_at(index, true)
  }

  for outer in order {
    invariant flow.source.is_followed_by_live(flow.blocks, is_live) and are_unshared(flow.blocks)
    invariant are_counted(entries, exits) and are_live_exits(exits, flow.blocks, is_live)
    invariant every block in order { is_live[block] or flow.blocks[block].exit is :finish }

    while flow.blocks[outer].exit is :branch(_, if_true, if_false) {
      invariant flow.source.is_followed_by_live(flow.blocks, is_live) and are_unshared(flow.blocks)
      invariant are_counted(entries, exits) and are_live_exits(exits, flow.blocks, is_live)
      invariant every block in order { is_live[block] or flow.blocks[block].exit is :finish }

      joined = [if_true, if_false].filter_map(inner => {
        if entries[inner] == 1 { join(flow.blocks, outer, inner) } else { none }
      })

      branch = joined.first() else break
      inner = if branch.if_false == if_true { if_false } else { if_true }
      proof one_entry_is_the_only_one(exits, outer, if_true)
      proof one_entry_is_the_only_one(exits, outer, if_false)
      prove entries[inner] == 1 and joins(branch, flow.blocks[outer], inner, flow.blocks[inner])
      spec earlier = flow.blocks
      absorb(edit flow.blocks, outer, inner, branch)
      entries[branch.if_false] -= 1
      proof if inner != outer {
        joining_keeps_course(flow.source, earlier, outer, inner, flow.blocks[outer])
      }

      proof replacing_an_exit(exits, outer, exit_of(branch))
      proof replacing_an_exit(exits.with_item_at(outer, exit_of(branch)), inner, :finish)
      spec exits = exits.with_item_at(outer, exit_of(branch)).with_item_at(inner, :finish)
      spec is_live = is_live.with_item_at(inner, false)
    }
  }

  prove every start: State {
    every count: Count {
      plays_alike(flow.blocks, flow.source.instructions, start, count)
    }
  } by {
    whole_flow_plays_alike(flow.source, flow.blocks, is_live, start, count)
  }
}

// Has `outer` do the work of both blocks, and leaves `inner` empty, with no way out.
fn absorb(edit blocks: [Block], outer: Size, inner: Size, branch: Branch) {
  proved require outer < blocks.size and inner < blocks.size and are_unshared(blocks)
  proved require joins(branch, blocks[outer], inner, blocks[inner])
  claim are_unshared(blocks) and blocks[inner].exit is :finish
  claim every other in 0..blocks.size {
    other == outer or other == inner or identical(blocks[other], (old blocks)[other])
  }

  claim if outer != inner {
    identical(blocks[outer].exit, exit_of(branch))
      and identical(
        blocks[outer].statements,
        (old blocks)[outer].statements + (old blocks)[inner].statements,
      )
  }

  // Naming a value has no effect, so it does no harm to do it before the first test.
  names = blocks[inner].statements.take()
  blocks[outer].statements.append(names)
  blocks[outer].exit = :branch(branch.condition, branch.if_true, branch.if_false)
  blocks[inner].exit = :finish
}
