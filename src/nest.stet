// Lays a routine's blocks out as nested pseudocode, by walking its dominator tree.
//
// Each block is written once. One that has a single entry goes where that edge is. One where paths
// meet goes after the construct of its immediate dominator. An edge is then left implicit only if
// its target comes next anyway, and otherwise it's written out, as a `goto` if nothing better fits.
// So the choices made here can make the pseudocode harder to read, but can't change what it does.
import ./dominance { Dominance }
import ./flow { Branch, Flow }
import ./loops
import ./pseudocode { Arm, Node, Pseudocode }

// Flow that's deeper than this keeps its jumps. Nobody could follow the nesting, and indenting it
// would make the output quadratic.
const max_nesting = 32

// A ladder's arms leave early only if the rest has over `early_exit_ratio` times as many blocks as
// the ladder, and `early_exit_margin` more. A shorter rest reads better as an `else`.
const early_exit_ratio = 4
const early_exit_margin = 4

// The blocks that `continue` and `break` go to.
data Loop { header: Size, out: Size? }

// `next` is the block that's reached by running off the end of a list of nodes, if that's allowed.
data Scope { next: Size?, depth: Size, innermost: Loop? = none }

fn Scope.inner(self, next: Size?) -> Scope { Scope { ..self, next, depth: @depth + 1 } }

// A list of nodes that's being written. The blocks in `pending` come next in it, the last first.
type Sequence { scope: Scope, nodes: List<Node> = [], pending: List<Size> = [] }

// The scope of the node that's being written.
fn Sequence.here(self) -> Scope { Scope { ..@scope, next: @pending.last() else @scope.next } }

type Nester {
  flow: read Flow,
  dominance: read Dominance,
  breaks: loops.Breaks,
  is_placed: List<Bool>,
  with_continue: Set<Size> = Set(),  // The headers of the loops that have one.
  with_break: Set<Size> = Set(),
}

pub fn nest(flow: Flow) -> Pseudocode {
  is_placed = List.filled(flow.blocks.size, false)
  dominance = Dominance(flow)
  var nester = Nester { flow, dominance, breaks: loops.Breaks(flow, dominance), is_placed }
  nester.is_placed[flow.finish()] = true  // It's never written, since `return` stands for it.
  Pseudocode(nester.follow_edge(0, Scope { next: flow.finish(), depth: 0 }))
}

// Returns the nodes that lead to `target`, with its whole region if that belongs here.
fn Nester.follow_edge(edit self, target: Size, scope: Scope) -> List<Node> {
  var sequence = Sequence { scope }
  @go_to(target, edit sequence)
  @write_pending(sequence)
}

fn Nester.write_pending(edit self, take sequence: Sequence) -> List<Node> {
  while sequence.pending.pop() is some(block) {
    sequence.nodes.push(:label(@flow.blocks[block].offset))
    if loops.is_header(@dominance, block) and sequence.scope.depth < max_nesting {
      @write_loop(block, edit sequence)
    } else {
      @write_block(block, edit sequence)
    }
  }

  sequence.nodes
}

// Whether a block can be written at its one entry.
fn Nester.can_inline(self, block: Size) -> Bool {
  not @is_placed[block] and @dominance.count_entries(block) <= 1
}

// Whether paths meet at this block, and it still needs a place.
fn Nester.is_loose_join(self, block: Size) -> Bool {
  not @is_placed[block] and @dominance.count_entries(block) > 1
}

fn Nester.place(edit self, block: Size, edit sequence: Sequence) {
  @is_placed[block] = true
  sequence.pending.push(block)
}

fn Nester.go_to(edit self, target: Size, edit sequence: Sequence) {
  if @can_inline(target) { return @place(target, edit sequence) }
  if sequence.here().next == target { return }
  sequence.nodes.push(@jump(target, sequence.scope))
}

fn Nester.jump(edit self, target: Size, scope: Scope) -> Node {
  if scope.innermost is some(Loop { header, out }) {
    if target == header {
      @with_continue.add(header)
      return :continue_loop
    }

    if out == target {
      @with_break.add(header)
      return :break_loop
    }
  }

  if target == @flow.finish() { return :finish }
  :go_to(@flow.blocks[target].offset)
}

fn Nester.write_loop(edit self, header: Size, edit sequence: Sequence) {
  out = @breaks.target(header, max_nesting - 1 - sequence.scope.depth)
  if out is some(block) and not @is_placed[block] { @place(block, edit sequence) }

  scope = Scope { ..sequence.scope.inner(header), innermost: Loop { header, out } }
  var inside = Sequence { scope }
  @write_block(header, edit inside)
  body = @write_pending(inside)
  sequence.nodes.push(pseudocode.repeating(body, @with_continue.has(header)))
  if out is some(block) and @with_break.has(header) { @go_to(block, edit sequence) }
}

fn Nester.write_block(edit self, block: Size, edit sequence: Sequence) {
  for statement in @flow.blocks[block].statements { sequence.nodes.push(:statement(statement)) }
  joins = @dominance.children(block).filter(child => @is_loose_join(child))
  for join in reverse joins { @place(join, edit sequence) }
  if @flow.blocks[block].exit is :jump(target) { @go_to(target, edit sequence) }
  if @branch_of(block) is some(branch) { @write_branch(branch, edit sequence) }
}

fn Nester.branch_of(self, block: Size) -> Branch? { @flow.blocks[block].exit.as_branch() }

// The number of blocks that would be written in an arm that goes to `target`.
fn Nester.weight(self, target: Size) -> Int {
  if @can_inline(target) { @dominance.region_size(target) } else { 0 }
}

// Whether an arm that goes to `target` has some path that runs off its end.
fn Nester.runs_on(self, target: Size, scope: Scope) -> Bool {
  next = scope.next else return false
  target == next or (@can_inline(target) and @dominance.count_edges(target, next) > 0)
}

fn Nester.write_branch(edit self, branch: Branch, edit sequence: Sequence) {
  scope = sequence.here()
  if scope.depth >= max_nesting {
    for target in [branch.if_false, branch.if_true] {
      if @can_inline(target) { @place(target, edit sequence) }
    }

    is_true_next = sequence.here().next == branch.if_true
    return @write_guard(if is_true_next { branch.flipped() } else { branch }, edit sequence)
  }

  lighter_first = @lighter_first(branch)
  if not @runs_on(lighter_first.if_true, scope) {
    @write_guard(lighter_first, edit sequence)
  } else if @early_exits(lighter_first, scope) is some(exits) {
    for exit in exits[..exits.size - 1] {
      sequence.nodes.push(@guard(exit, scope))
      @is_placed[exit.if_false] = true
    }

    @write_guard(exits[exits.size - 1], edit sequence)
  } else if not @runs_on(lighter_first.if_false, scope) {
    @write_guard(lighter_first.flipped(), edit sequence)
  } else {
    sequence.nodes.push(@choice(branch, scope))
  }
}

fn Nester.lighter_first(self, branch: Branch) -> Branch {
  if @weight(branch.if_false) < @weight(branch.if_true) { branch.flipped() } else { branch }
}

// Returns a branch and its `else if`s, if they're so much shorter than what's left that each true
// arm should end with a `return` or a `continue`, to spare the rest a level of nesting.
fn Nester.early_exits(self, first: Branch, scope: Scope) -> List<Branch>? {
  next = try scope.next
  if next != @flow.finish() and scope.innermost?.header != next { return none }

  // An arm that's empty would be the `else`, so it ends the ladder.
  var exits: List<Branch> = [first], last = first
  while last.if_true != next and @is_else_if(last.if_false, scope) {
    last = @lighter_first(@branch_of(last.if_false) else panic("an else-if is a branch"))
    exits.push(last)
  }

  rest = @weight(last.if_false)
  ladder = @weight(first.if_true) + @weight(first.if_false) - rest
  if rest > early_exit_ratio * ladder + early_exit_margin { exits } else { none }
}

// Returns an `if` whose one arm never runs off its end.
fn Nester.guard(edit self, branch: Branch, scope: Scope) -> Node {
  body = @follow_edge(branch.if_true, scope.inner(none))
  :choice([Arm { condition: branch.condition, body }], [])
}

// Writes a guard, and goes on with the false way after it.
fn Nester.write_guard(edit self, branch: Branch, edit sequence: Sequence) {
  sequence.nodes.push(@guard(branch, sequence.scope))
  @go_to(branch.if_false, edit sequence)
}

// Whether a block is nothing but another test, whose arms both run on to the same place as ours.
fn Nester.is_else_if(self, block: Size, scope: Scope) -> Bool {
  :branch(_, if_true, if_false) = @flow.blocks[block].exit else return false
  @can_inline(block)
    and @flow.blocks[block].statements.is_empty()
    and not loops.is_header(@dominance, block)
    and not @dominance.children(block).any(child => @is_loose_join(child))
    and @runs_on(if_true, scope)
    and @runs_on(if_false, scope)
}

// Returns an `if`, with any number of `else if`s, whose arms all run on to `scope.next`.
fn Nester.choice(edit self, first: Branch, scope: Scope) -> Node {
  var arms = List<Arm>(), rest = first
  loop {
    should_flip = @fit_as_else(rest.if_true, scope) > @fit_as_else(rest.if_false, scope)
    branch = if should_flip { rest.flipped() } else { rest }
    body = @follow_edge(branch.if_true, scope.inner(scope.next))
    arms.push(Arm { condition: branch.condition, body })
    if not @is_else_if(branch.if_false, scope) {
      return :choice(arms, @follow_edge(branch.if_false, scope.inner(scope.next)))
    }

    @is_placed[branch.if_false] = true
    rest = @branch_of(branch.if_false) else panic("an else-if is a branch")
  }
}

// The best `else` is an empty one, and the next best is the longer chain of `else if`s.
fn Nester.fit_as_else(self, target: Size, scope: Scope) -> Int {
  if scope.next == target { return Int.max_value() }
  if @is_else_if(target, scope) { @weight(target) } else { 0 }
}
