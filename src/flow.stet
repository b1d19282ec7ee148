// A routine as a graph of blocks, each with its statements. Block 0 is the entry. The last block
// is the finish, which is empty, and which every `end` jumps to.
import graph
import ./condition { Condition }
import ./trace { Statement }

pub type Exit = finish | jump(Size) | branch(Condition, if_true: Size, if_false: Size)

// `offset` is where the block starts in the bytecode.
pub data Block { offset: Size, statements: List<Statement>, exit: Exit }

pub data Flow { blocks: List<Block> }

pub fn Flow.finish(self) -> Size { @blocks.size - 1 }

pub fn Exit.for_each_target(self, visit: fn(Size)) {
  match self {
    :finish => {}
    :jump(target) => visit(target)
    :branch(_, if_true, if_false) => {
      visit(if_true)
      visit(if_false)
    }
  }
}

pub fn Flow.graph(self) -> graph.Graph {
  graph.Graph.of(@blocks, (edges, block) => block.exit.for_each_target(target => edges.add(target)))
}

// The blocks that can be reached. Each comes after those that it leads to, except round a cycle.
pub fn Flow.postorder(self) -> List<u32> {
  @graph().postorder([0])  // allow(slow-guard): the list that it checks has one item
}
