// A flow's dominator tree. Block a dominates b if every path from the entry to b goes through a.
// A block's region is all that it dominates, including itself.
import ./flow { Flow }

// An edge to `target`. The lower its `reach`, the more of the regions around it it leaves.
data Exit { target: Size, reach: Int }

data Entry {
  position: Size = 0,  // In the tree's preorder, so a region has consecutive positions.
  region_size: Size = 1,
  children: List<Size> = [],      // In reverse postorder, so edges between them mostly go forward.
  predecessors: List<Size> = [],  // In order of position.
  furthest_exit: Exit? = none,
  exit_count: Int = 0,  // The edges that leave the region, apart from those to the finish.
}

// Blocks that no path reaches are in no region, and mustn't be asked about.
pub type Dominance { blocks: List<Entry> }

pub fn Dominance.new(flow: Flow) -> Dominance {
  edges = flow.graph()
  tree = edges.dominators(0)
  order = edges.postorder([0])
  var blocks = List.filled(flow.blocks.size, Entry {})
  for block in reverse order {
    if tree.immediate_dominator(block) is some(parent) { blocks[parent].children.push(block) }
  }

  // In postorder, a block comes before its dominators.
  for block in order {
    if tree.immediate_dominator(block) is some(parent) {
      blocks[parent].region_size += blocks[block].region_size
    }
  }

  var unvisited: List<Size> = [0], position: Size = 0
  while unvisited.pop() is some(block) {
    blocks[block].position = position
    position += 1
    for target in edges.successors(block) { blocks[target].predecessors.push(block) }
    unvisited.extend(blocks[block].children)
  }

  var dominance = Dominance { blocks }
  for block in order {
    for target in edges.successors(block) {
      if target == flow.finish() { continue }

      // The edge stays in the region of `within`, and leaves all the smaller ones.
      is_backward = dominance.dominates(target, block)
      within = if is_backward {
        target
      } else {
        tree.immediate_dominator(target) else panic("only the entry has none")
      }

      reach = 2 * dominance.blocks[within].position + Int(not is_backward)
      dominance.note_exit(block, Exit { target, reach })

      // Summed over a region, these two cancel just if the edge stays inside it.
      dominance.blocks[block].exit_count += 1
      dominance.blocks[within].exit_count -= 1
    }

    for child in copy dominance.children(block) {
      if dominance.blocks[child].furthest_exit is some(exit) { dominance.note_exit(block, exit) }
      dominance.blocks[block].exit_count += dominance.blocks[child].exit_count
    }
  }

  dominance
}

fn Dominance.note_exit(edit self, block: Size, exit: Exit) {
  if @dominates(block, exit.target) { return }
  if @blocks[block].furthest_exit is some(known) and known.reach <= exit.reach { return }
  @blocks[block].furthest_exit = exit
}

// Of the blocks that a region leads to, apart from the finish, returns the one that's furthest out.
pub fn Dominance.furthest_exit(self, block: Size) -> Size? { @blocks[block].furthest_exit?.target }

// Returns the block that a region leads to, if there's just one apart from the finish.
pub fn Dominance.only_exit(self, block: Size) -> Size? {
  target = try @furthest_exit(block)
  if @count_edges(block, target) == @blocks[block].exit_count { target } else { none }
}

pub fn Dominance.children(self, block: Size) -> [Size] { @blocks[block].children }

pub fn Dominance.predecessors(self, block: Size) -> [Size] { @blocks[block].predecessors }

pub fn Dominance.region_size(self, block: Size) -> Size { @blocks[block].region_size }

pub fn Dominance.dominates(self, a: Size, b: Size) -> Bool {
  0 <= @blocks[b].position - @blocks[a].position < @blocks[a].region_size
}

// Counts the edges that go from `block`'s region to `target`.
pub fn Dominance.count_edges(self, block: Size, target: Size) -> Int {
  start = @blocks[block].position
  sources = @predecessors(target)
  sources.partition_point(source => @blocks[source].position < start + @region_size(block))
    - sources.partition_point(source => @blocks[source].position < start)
}

// Counts the edges that come to a block from outside its own region.
pub fn Dominance.count_entries(self, block: Size) -> Int {
  @predecessors(block).size - @count_edges(block, block)
}
