// Why a simplified flow still follows its bytecode.
part of simplify

// Wherever the bytecode gets to `from`, it gets to `to` in the same state.
spec fn can_skip(source: Source, from: Size, to: Size) -> Bool {
  every at: Progress {
    if source.gets_to(at, from) { source.gets_to(at, to) }
  }
}

spec fn are_shortcuts(next: [Size], source: Source) -> Bool {
  every block: Size {
    if block < next.size { can_skip(source, block, next[block]) }
  }
}

// The new exit tests nothing that the old one didn't, and in every state it takes a shortcut.
spec fn is_redirected(new: Exit, earlier: Exit, source: Source) -> Bool {
  match (earlier, new) {
    (:finish, :finish) => true
    (:jump(from), :jump(to)) => can_skip(source, from, to)
    (:branch(_, if_true, if_false), :jump(to)) =>
      can_skip(source, if_true, to) and can_skip(source, if_false, to)
    (:branch(test, if_true, if_false), :branch(new_test, new_true, new_false)) => identical(
      test, new_test,
    )
      and can_skip(source, if_true, new_true)
      and can_skip(source, if_false, new_false)
    else => false
  }
}

proof fn redirecting_keeps_course(source: Source, earlier: Block, new: Block, number: Size) {
  require source.is_followed_by(earlier, number), identical(new.statements, earlier.statements)
  require is_redirected(new.exit, earlier.exit, source)
  claim source.is_followed_by(new, number)
}

proof fn empty_block_can_be_skipped(source: Source, block: Block, number: Size, target: Size) {
  require source.is_followed_by(block, number),
    block.statements.is_empty(),
    block.exit == :jump(target)
  claim can_skip(source, number, target)

  prove every at: Progress {
    if source.gets_to(at, number) { source.gets_to(at, target) }
  } by {
    gets_to_any_like(source, at.through(block), at, target)
  }
}
