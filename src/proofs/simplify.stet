// Why a simplified flow still follows its bytecode.
part of simplify

// Wherever the bytecode gets to `from`, it gets to `to` in the same state.
spec fn can_skip(source: Source, from: Size, to: Size) -> Bool {
  every at: Progress {
    if source.gets_to(at, from) { source.gets_to(at, to) }
  }
}

spec fn are_shortcuts(next: [Size], source: Source) -> Bool {
  every block: Size {
    if block < next.size { can_skip(source, block, next[block]) }
  }
}

// The new exit tests nothing that the old one didn't, and in every state it takes a shortcut.
spec fn is_redirected(new: Exit, earlier: Exit, source: Source) -> Bool {
  match (earlier, new) {
    (:finish, :finish) => true
    (:jump(from), :jump(to)) => can_skip(source, from, to)
    (:branch(_, if_true, if_false), :jump(to)) =>
      can_skip(source, if_true, to) and can_skip(source, if_false, to)
    (:branch(test, if_true, if_false), :branch(new_test, new_true, new_false)) => identical(
      test, new_test,
    )
      and can_skip(source, if_true, new_true)
      and can_skip(source, if_false, new_false)
    else => false
  }
}

proof fn redirecting_keeps_course(source: Source, earlier: Block, new: Block, number: Size) {
  require source.is_followed_by(earlier, number), identical(new.statements, earlier.statements)
  require is_redirected(new.exit, earlier.exit, source)
  claim source.is_followed_by(new, number)
}

proof fn empty_block_can_be_skipped(source: Source, block: Block, number: Size, target: Size) {
  require source.is_followed_by(block, number),
    block.statements.is_empty(),
    block.exit == :jump(target)
  claim can_skip(source, number, target)
}

spec fn exit_of(branch: Branch) -> Exit {
  :branch(branch.condition, branch.if_true, branch.if_false)
}

// `joined` goes where `first` does, or if that's to `inner`, on to where `second` does.
spec fn does_both(joined: Exit, first: Exit, inner: Size, second: Exit) -> Bool {
  first is :branch(_, _, _)
    and second is :branch(_, _, _)
    and (every state: State {
      state.follow(joined)
        == state.follow(if state.follow(first) == inner { second } else { first })
    })
    and every temporary: Size {
      if is_tested_by(temporary, joined) {
        is_tested_by(temporary, first) or is_tested_by(temporary, second)
      }
    }
}

// Whether the branch can stand for both blocks' exits. It has the same edges as the inner one.
spec fn joins(branch: Branch, outer: Block, number: Size, inner: Block) -> Bool {
  only_name_values(inner.statements)
    and does_both(exit_of(branch), outer.exit, number, inner.exit)
    and branch.if_false != number
    and count_edges(outer.exit, number) == 1
    and count_edges(outer.exit, branch.if_false) == 1
    and count_edges(inner.exit, branch.if_false) >= 1
    and every to: Size {
      count_edges(exit_of(branch), to) == count_edges(inner.exit, to)
    }
}

proof fn after_both(state: State, first: [Statement], second: [Statement]) {
  claim identical(state.after(first + second), state.after(first).after(second))

  if not second.is_empty() { after_both(state, first, second[..second.size - 1]) }
}

proof fn joining_keeps_course(
  source: Source,
  blocks: [Block],
  outer: Size,
  inner: Size,
  joined: Block,
) {
  require outer < blocks.size, inner < blocks.size, outer != inner, are_unshared(blocks)

  spec (first, second) = (blocks[outer], blocks[inner])

  require source.is_followed_by(first, outer), source.is_followed_by(second, inner)
  require only_name_values(second.statements),
    does_both(joined.exit, first.exit, inner, second.exit)
  require identical(joined.statements, first.statements + second.statements)

  claim source.is_followed_by(joined, outer)

  prove every at: Progress {
    if source.gets_to(at, outer) {
      source.gets_to(at.through(joined), at.through(joined).state.follow(joined.exit) else outer)
    }
  } by {
    spec between = at.through(first)
    after_both(at.state, first.statements, second.statements)
    naming_does_no_harm(second.statements, first.exit, between.state)

    // If the first test settles it, the second block's names were worked out for nothing.
    gets_to_any_like(
      source,
      between,
      at.through(joined),
      between.state.follow(first.exit) else outer,
    )

    // Otherwise both blocks have run, in their order.
    gets_to_any_like(
      source,
      between.through(second),
      at.through(joined),
      between.through(second).state.follow(second.exit) else inner,
    )
  }
}

spec fn count_all_edges(exits: [Exit], to: Int) -> Int {
  claim result >= 0

  exits.sum(exit => count_edges(exit, to))
}

// `entries` counts at least the edges in `exits`, and the way into the routine.
spec fn are_counted(entries: [Int], exits: [Exit]) -> Bool {
  entries.size == exits.size
    and every to in 0..entries.size { entries[to] >= count_all_edges(exits, to) + Int(to == 0) }
}

proof fn replacing_an_exit(exits: [Exit], at: Size, exit: Exit) {
  require at < exits.size
  claim every to in 0..exits.size {
    count_all_edges(exits.with_item_at(at, exit), to)
      == count_all_edges(exits, to) - count_edges(exits[at], to) + count_edges(exit, to)
  }
}

proof fn one_entry_is_the_only_one(exits: [Exit], from: Size, to: Size) {
  require from < exits.size, to < exits.size, count_edges(exits[from], to) >= 1
  claim count_all_edges(exits, to) >= count_edges(exits[from], to)
  claim every other in 0..exits.size {
    if count_all_edges(exits, to) <= 1 and other != from { count_edges(exits[other], to) == 0 }
  }
}

// `exits` has the exit of each live block.
spec fn are_live_exits(exits: [Exit], blocks: [Block], is_live: [Bool]) -> Bool {
  exits.size == blocks.size == is_live.size and every i in 0..blocks.size {
    if is_live[i] { identical(exits[i], blocks[i].exit) }
  }
}
