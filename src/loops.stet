// Finds loops, and chooses where each one's `break` goes.
//
// A header is a block that its own region jumps back to. Its loop is the blocks that can get back
// to it without leaving that region.
import ./dominance { Dominance }
import ./flow { Flow }

// A way out from a loop's first or last block makes it a `while` or a `do`. That reads well, but
// not if it has to hold the rest of the routine, so it's only worth holding this many more blocks.
const worth_of_a_loop_test = 4

pub fn is_header(dominance: Dominance, block: Size) -> Bool {
  dominance.count_edges(block, block) > 0
}

// One loop's blocks. The header is one of its members.
type Body { flow: read Flow, dominance: read Dominance, header: Size, members: Set<Size> }

fn Body.new(flow: Flow, dominance: Dominance, header: Size) -> Body {
  var members = Set.of([header])
  var unvisited = dominance.predecessors(header).filter(from => dominance.dominates(header, from))
  while unvisited.pop() is some(block) {
    if members.has(block) { continue }
    members.add(block)
    unvisited.extend(dominance.predecessors(block))
  }

  Body { flow, dominance, header, members }
}

// Whether a block has code that's only reached through this loop.
fn Body.owns(self, block: Size) -> Bool {
  block != @flow.finish() and @dominance.dominates(@header, block)
}

// Whether a block has code that can be reached without this loop. The finish has no code.
fn Body.shares(self, block: Size) -> Bool {
  block != @flow.finish() and not @dominance.dominates(@header, block)
}

fn Body.for_each_outer_target(self, member: Size, visit: fn(Size)) {
  @flow.blocks[member].exit.for_each_target(target => if not @members.has(target) { visit(target) })
}

// A block that a loop's `break` might go to.
data WayOut {
  arrivals: Int = 0,       // How many ways there are from the loop to it, unless it's the finish.
  leads_on: Bool = false,  // Whether it's code that the loop shares, or leads to some.
}

// Their order settles any tie in `best_way`, so changing it changes the pseudocode.
fn Body.ways_out(self) -> Map<Size, WayOut> {
  var ways = Map<Size, WayOut>()
  for member in @members {
    @for_each_outer_target(member, target => @note_arrival(target, edit ways))
    for child in @dominance.children(member) {
      if not @members.has(child) and @owns(child) { @note_owned_way(child, edit ways) }
    }
  }

  ways
}

// Arrivals at a block that the loop owns are left for `note_owned_way` to count.
fn Body.note_arrival(self, block: Size, edit ways: Map<Size, WayOut>) {
  edit way = ways.get_or_insert(block, WayOut {})
  if @shares(block) { way = WayOut { arrivals: way.arrivals + 1, leads_on: true } }
}

// This block's region could be written inside the loop, so where that leads is a way out too.
fn Body.note_owned_way(self, block: Size, edit ways: Map<Size, WayOut>) {
  ways[block] = WayOut { arrivals: @dominance.count_entries(block) }
  if @dominance.furthest_exit(block) is some(beyond) and @shares(beyond) {
    ways[block].leads_on = true
    @note_arrival(beyond, edit ways)
  }
}

// Each preference only chooses among the ways that the earlier ones have left.
fn Body.best_way(self, ways: Map<Size, WayOut>) -> Size? {
  // If all that goes on from here goes to one place, and by several ways, they each need a `break`.
  if @dominance.only_exit(@header) is some(block) and ways[block].arrivals > 1 { return block }

  var blocks = ways.keys()
  if blocks.size <= 1 { return blocks.first() }

  // Code that only returns can stay inside the loop, with no `goto`.
  prefer(edit blocks, block => ways[block].leads_on)

  // Of the places where paths meet, a compiler puts the loop's end last.
  var joins = blocks.filter(block => ways[block].arrivals > 1)
  prefer(edit joins, block => @owns(block))
  if joins.max_by(block => @flow.blocks[block].offset) is some(last) { return last }

  if @end_of_do() is some(end) and blocks.has(end) { return end }

  // The loop has to hold whatever it owns of the other ways, so the largest goes after it.
  prefer(edit blocks, block => @owns(block) and ways[block].leads_on)
  tested = @tested_ways()
  blocks.max_by(block => {
    size = if @owns(block) { @dominance.region_size(block) } else { 0 }
    size + if tested.has(block) { worth_of_a_loop_test } else { 0 }
  })
}

// Keeps just the blocks that are preferred, if any is.
fn prefer(edit blocks: List<Size>, is_preferred: fn(Size) -> Bool) {
  if blocks.any(is_preferred) { blocks.retain(is_preferred) }
}

// The members that go back to the header.
fn Body.last_blocks(self) -> List<Size> {
  @dominance.predecessors(@header).filter(from => @dominance.dominates(@header, from))
}

// The ways out that the loop's first block, or one of its last, goes straight to.
fn Body.tested_ways(self) -> Set<Size> {
  var tested = Set<Size>()
  for member in @last_blocks() + [@header] {
    @for_each_outer_target(member, target => tested.add(target))
  }

  tested
}

// If the loop has to be a `do`, returns the way out of its test. That's so if it only goes round by
// one block, which does nothing but test, and which some path has to get to by a `continue`.
fn Body.end_of_do(self) -> Size? {
  [test] = @last_blocks() else return none
  :branch(_, if_true, if_false) = @flow.blocks[test].exit else return none
  end = if if_true == @header { if_false } else { if_true }
  if @members.has(end) or not @flow.blocks[test].statements.is_empty() { return none }
  if @is_skipped_to(test) { end } else { none }
}

// Whether some path skips to this block, past a place where others meet.
fn Body.is_skipped_to(self, test: Size) -> Bool {
  @members.any(member => @dominance.children(member).any(join => {
    join != test
      and @members.has(join)
      and @dominance.count_entries(join) > 1
      and @dominance.count_edges(member, test) > @dominance.count_edges(join, test)
  }))
}

// The `break` targets that have been chosen so far, by their loops' headers.
pub type Breaks { flow: read Flow, dominance: read Dominance, chosen: Map<Size, Size?> = Map() }

pub fn Breaks.new(flow: Flow, dominance: Dominance) -> Breaks { Breaks { flow, dominance } }

// Returns the block that should follow the loop, or none if no `break` is needed. The other ways
// out are written inside the loop, which needs no `goto` if they only lead to this one or return.
// `levels` is how many more loops can be written inside this one.
pub fn Breaks.target(edit self, header: Size, levels: Int) -> Size? {
  if @chosen.get(header) is some(known) { return known }
  body = Body(@flow, @dominance, header)
  var ways = body.ways_out()

  // A `break` can't leave two loops, and code that only returns can stay where it is.
  enclosed = @enclosed_ways(header, body.members, levels)
  ways.retain((block, way) => way.leads_on or not enclosed.has(block))

  target = body.best_way(ways)
  @chosen[header] = target
  target
}

// Returns the ways out of a loop that are only taken from inside some inner loop.
fn Breaks.enclosed_ways(edit self, header: Size, members: Set<Size>, levels: Int) -> Set<Size> {
  var enclosed = Set<Size>(), unvisited = copy @dominance.children(header)
  while unvisited.pop() is some(block) {
    if not members.has(block) { continue }
    if levels <= 0 or not is_header(@dominance, block) {
      unvisited.extend(@dominance.children(block))
      continue
    }

    // The inner loop holds all of its header's region, apart from what follows its own `break`.
    var after = @target(block, levels - 1)
    if after is some(out) and not @dominance.dominates(block, out) { after = none }
    var inside: List<Size> = [block]
    while inside.pop() is some(held) {
      if after == held {
        unvisited.push(held)
      } else if members.has(held) {
        inside.extend(@dominance.children(held))
      } else if not (after is some(out) and @dominance.count_edges(out, held) > 0) {
        enclosed.add(held)
      }
    }
  }

  enclosed
}
