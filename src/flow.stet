// A routine as a graph of blocks, each with its statements. Block 0 is the entry. The last block
// is the finish, which is empty, and which every `end` jumps to.
import graph
import ./condition { Condition }
import ./course { Source, count_edges }
import ./temporaries { are_unshared }
import ./trace { Statement }

pub type Exit = finish | jump(Size) | branch(Condition, if_true: Size, if_false: Size)

// `offset` is where the block starts in the bytecode.
pub data Block { offset: Size, statements: List<Statement>, exit: Exit }

// `source` is the bytecode that it came from. Only claims use that, and they rely on `is_faithful`:
// each block does what the bytecode does, and has temporaries of its own.
pub data Flow {
  blocks: List<Block>,
  source: ProofOnly<Source> = proof_only(Source { instructions: [], spans: [] }),
}

pub spec fn Flow.is_faithful(self) -> Bool {
  @source.is_followed_by_all(@blocks) and are_unshared(@blocks)
}

pub fn Flow.finish(self) -> Size { @blocks.size - 1 }

pub fn Exit.for_each_target(self, visit: fn(Size)) {
  match self {
    :finish => {}
    :jump(target) => visit(target)
    :branch(_, if_true, if_false) => {
      visit(if_true)
      visit(if_false)
    }
  }
}

// An exit that's known to be a branch.
pub data Branch { condition: Condition, if_true: Size, if_false: Size }

pub fn Exit.as_branch(self) -> Branch? {
  :branch(condition, if_true, if_false) = self else return none
  Branch { condition, if_true, if_false }
}

// The same branch, with the opposite condition.
pub fn Branch.flipped(self) -> Branch {
  Branch { condition: @condition.negated(), if_true: @if_false, if_false: @if_true }
}

spec fn has_edges_of(edges: graph.Graph, blocks: [Block], count: Int) -> Bool {
  count <= blocks.size and every from in 0..count {
    every to: u32 {
      if count_edges(blocks[from].exit, to) > 0 { edges.has_edge(from, to) }
    }
  }
}

pub fn Flow.graph(self) -> graph.Graph {
  claim result.node_count == @blocks.size and has_edges_of(result, @blocks, @blocks.size)

  var edges = graph.Graph.new()
  for block in @blocks {
    block.exit.for_each_target(target => edges.add(target))
    edges.end_node()
  }

  edges
}

// The blocks that can be reached. Each comes after those that it leads to, except round a cycle.
pub fn Flow.postorder(self) -> List<u32> {
  claim result.has(0)
  claim every from in result {
    from < @blocks.size and every to: u32 {
      if count_edges(@blocks[from].exit, to) > 0 { result.has(to) }
    }
  }

  @graph().postorder([0])  // allow(slow-guard): the list that it checks has one item
}
