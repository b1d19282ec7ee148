// A flow's dominator tree. Block a dominates b if every path from the entry to b goes through a.
// A block's region is all that it dominates, including itself.
import graph { Dominators, Graph }
import ./flow { Flow }

// An edge to `target`. It stays in the region of the block at position `within`, and leaves all the
// smaller ones around its source. If it goes back, that block is its target, and if it goes
// forward, it's its target's parent.
data Edge { target: Size, within: Size, is_forward: Bool }

// Of two regions around one block, the outer has the lower position. Within the same one, an edge
// back to its top goes further out than an edge to one of its children.
fn Edge.goes_further_than(self, other: Edge) -> Bool {
  (@within, @is_forward) < (other.within, other.is_forward)
}

// What's known of one block and its region.
data TreeNode {
  position: Size = 0,  // In the tree's preorder, so a region has consecutive positions.
  region_size: Size = 1,
  children: List<Size> = [],      // In reverse postorder, so edges between them mostly go forward.
  predecessors: List<Size> = [],  // In order of position.
  furthest_exit: Edge? = none,
  exit_count: Int = 0,  // The edges that leave the region, apart from those to the finish.
}

// Blocks that no path reaches are in no region, and mustn't be asked about.
pub type Dominance { blocks: List<TreeNode> }

pub fn Dominance.new(flow: Flow) -> Dominance {
  edges = flow.graph()
  tree = edges.dominators(0)
  postorder = edges.postorder([0])  // In this, a block comes before its dominators.

  var dominance = Dominance { blocks: List.filled(flow.blocks.size, TreeNode {}) }
  dominance.link_children(tree, postorder)
  dominance.measure_regions(tree, postorder)
  dominance.number_blocks(edges)
  for block in postorder {
    for target in edges.successors(block) {
      if target != flow.finish() { dominance.add_edge(tree, block, target) }
    }

    dominance.add_exits_of_children(block)
  }

  dominance
}

fn Dominance.link_children(edit self, tree: Dominators, postorder: [u32]) {
  for block in reverse postorder {
    if tree.immediate_dominator(block) is some(parent) { @blocks[parent].children.push(block) }
  }
}

fn Dominance.measure_regions(edit self, tree: Dominators, postorder: [u32]) {
  for block in postorder {
    if tree.immediate_dominator(block) is some(parent) {
      @blocks[parent].region_size += @blocks[block].region_size
    }
  }
}

// Gives each block its position. Predecessors are listed on the way, which puts them in that order.
fn Dominance.number_blocks(edit self, edges: Graph) {
  var unvisited: List<Size> = [0], position: Size = 0
  while unvisited.pop() is some(block) {
    @blocks[block].position = position
    position += 1
    for target in edges.successors(block) { @blocks[target].predecessors.push(block) }
    unvisited.extend(@blocks[block].children)
  }
}

fn Dominance.add_edge(edit self, tree: Dominators, source: Size, target: u32) {
  is_forward = not @dominates(target, source)
  top = if is_forward {
    tree.immediate_dominator(target) else panic("only the entry has none")
  } else {
    target
  }

  @note_exit(source, Edge { target, within: @blocks[top].position, is_forward })

  // Summed over a region, these two cancel just if the edge stays inside it.
  @blocks[source].exit_count += 1
  @blocks[top].exit_count -= 1
}

fn Dominance.add_exits_of_children(edit self, block: Size) {
  for index in 0..@children(block).size {
    child = @children(block)[index]
    if @blocks[child].furthest_exit is some(edge) { @note_exit(block, edge) }
    @blocks[block].exit_count += @blocks[child].exit_count
  }
}

// Of the edges that leave a region, this keeps the first that goes furthest.
fn Dominance.note_exit(edit self, block: Size, edge: Edge) {
  if @dominates(block, edge.target) { return }
  if @blocks[block].furthest_exit is some(known) and not edge.goes_further_than(known) { return }
  @blocks[block].furthest_exit = edge
}

// Of the blocks that a region leads to, apart from the finish, returns the one that's furthest out.
pub fn Dominance.furthest_exit(self, block: Size) -> Size? { @blocks[block].furthest_exit?.target }

// Returns the block that a region leads to, if there's just one apart from the finish.
pub fn Dominance.only_exit(self, block: Size) -> Size? {
  target = try @furthest_exit(block)
  if @count_edges(block, target) == @blocks[block].exit_count { target } else { none }
}

pub fn Dominance.children(self, block: Size) -> [Size] { @blocks[block].children }

pub fn Dominance.predecessors(self, block: Size) -> [Size] { @blocks[block].predecessors }

pub fn Dominance.region_size(self, block: Size) -> Size { @blocks[block].region_size }

pub fn Dominance.dominates(self, a: Size, b: Size) -> Bool {
  0 <= @blocks[b].position - @blocks[a].position < @blocks[a].region_size
}

// Counts the edges that go from `block`'s region to `target`.
pub fn Dominance.count_edges(self, block: Size, target: Size) -> Int {
  start = @blocks[block].position
  sources = @predecessors(target)
  sources.partition_point(source => @blocks[source].position < start + @region_size(block))
    - sources.partition_point(source => @blocks[source].position < start)
}

// Counts the edges that come to a block from outside its own region.
pub fn Dominance.count_entries(self, block: Size) -> Int {
  @predecessors(block).size - @count_edges(block, block)
}
