// What it is for a flow of blocks to stay on the course that its bytecode takes. Each stage that
// makes or changes a flow shows this for one block at a time, and `whole_flow_plays_alike` does the
// rest.
import ./blocks { Span }
import ./bytecode { Instruction }
import ./flow { Block, Exit }
import ./meaning { Count, State, Walk, have_sent_the_same, plays_alike, walked }
import ./model { Run, fresh_world, played }

// The bytecode that a flow came from, and the span of it that each block but the finish starts at.
pub spec data Source { instructions: List<Instruction>, spans: List<Span> }

// The run and the walk have sent the same commands and set the same variables. Either both have
// ended, or both are at the start of the same block, with the run's stack in the slots.
pub spec fn correspond(run: Run, walk: Walk, spans: [Span]) -> Bool {
  identical(run.machine.world, walk.state.world) and match run.next {
    none => walk.block == spans.size
    some(index) => walk.block < spans.size
      and spans[walk.block].first == index
      and walk.state.slots.start_with(run.machine.stack)
  }
}

// The state after `count` blocks.
pub spec data Progress { state: State, count: Int }

pub spec fn Progress.through(self, block: Block) -> Progress {
  Progress { state: @state.after(block.statements), count: @count + 1 }
}

pub spec fn Source.is_there_after(self, steps: Count, at: Progress, block: Size) -> Bool {
  steps.value >= max(at.count, 0)
    and played(@instructions, at.state.world.pianist, steps.value) is some(run)
    and correspond(run, Walk { state: at.state, block }, @spans)
}

// Whether the bytecode gets to this block in this state too, and in no fewer steps.
pub spec fn Source.gets_to(self, at: Progress, block: Size) -> Bool {
  opaque

  any steps: Count { @is_there_after(steps, at, block) }
}

// Whenever the bytecode gets to this block, it also gets to wherever the block leads.
pub spec fn Source.is_followed_by(self, block: Block, number: Size) -> Bool {
  every at: Progress {
    if @gets_to(at, number) {
      @gets_to(at.through(block), at.through(block).state.follow(block.exit) else number)
    }
  }
}

pub spec fn Source.fits(self, blocks: [Block]) -> Bool {
  blocks.size == @spans.size + 1 and @spans.size > 0 and @spans[0].first == 0
}

pub spec fn Source.is_followed_by_all(self, blocks: [Block]) -> Bool {
  @fits(blocks) and every number: Size {
    if number < blocks.size { @is_followed_by(blocks[number], number) }
  }
}

pub spec fn count_edges(exit: Exit, to: Int) -> Int {
  match exit {
    :finish => 0
    :jump(target) => Int(target == to)
    :branch(_, if_true, if_false) => Int(if_true == to) + Int(if_false == to)
  }
}

// The live blocks include the entry and all that it leads to.
pub spec fn are_closed(is_live: [Bool], blocks: [Block]) -> Bool {
  is_live.size == blocks.size > 0 and is_live[0] and every from in 0..blocks.size {
    every to in 0..blocks.size {
      if is_live[from] and count_edges(blocks[from].exit, to) > 0 { is_live[to] }
    }
  }
}

pub spec fn Source.is_followed_by_live(self, blocks: [Block], is_live: [Bool]) -> Bool {
  @fits(blocks) and are_closed(is_live, blocks) and every number: Size {
    if number < blocks.size and is_live[number] { @is_followed_by(blocks[number], number) }
  }
}

// The bytecode has no temporaries, so they make no difference.
pub proof fn gets_to_any_like(source: Source, at: Progress, other: Progress, block: Size) {
  require other.state.is_like(at.state), other.count <= at.count
  claim if source.gets_to(at, block) { source.gets_to(other, block) }
}

proof fn walk_stays_on_course(
  source: Source,
  blocks: [Block],
  is_live: [Bool],
  start: State,
  count: Int,
) {
  require source.is_followed_by_live(blocks, is_live), count >= 0
  require identical(start.world, fresh_world(start.world.pianist))
  claim walked(blocks, start, count) is some(walk)
    and is_live.get(walk.block) == true
    and walk.state.world.pianist == start.world.pianist
    and source.gets_to(Progress { state: walk.state, count }, walk.block)

  if count > 0 {
    walk_stays_on_course(source, blocks, is_live, start, count - 1)
  }
}

pub proof fn whole_flow_plays_alike(
  source: Source,
  blocks: [Block],
  is_live: [Bool],
  start: State,
  count: Count,
) {
  require source.is_followed_by_live(blocks, is_live)
  claim plays_alike(blocks, source.instructions, start, count)

  if identical(start.world, fresh_world(start.world.pianist)) {
    walk_stays_on_course(source, blocks, is_live, start, max(count.value, 0))
  }
}
