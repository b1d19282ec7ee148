// Finds loops, and chooses where each one's `break` goes.
//
// A header is a block that its own region jumps back to. Its loop is the blocks that can get back
// to it without leaving that region.
import ./dominance { Dominance }
import ./flow { Flow }

pub fn is_header(dominance: Dominance, block: Size) -> Bool {
  dominance.count_edges(block, block) > 0
}

fn members_of(dominance: Dominance, header: Size) -> Set<Size> {
  var members = Set.of([header])
  var unvisited = dominance.predecessors(header).filter(from => dominance.dominates(header, from))
  while unvisited.pop() is some(block) {
    if members.has(block) { continue }
    members.add(block)
    unvisited.extend(dominance.predecessors(block))
  }

  members
}

// A block that a loop's `break` might go to.
data WayOut {
  arrivals: Int = 0,        // How many ways there are from the loop to it.
  leads_on: Bool = false,   // Whether it leads to code that's outside the header's region.
  is_tested: Bool = false,  // Whether the loop's first or last block goes straight to it.
}

fn ways_out(flow: Flow, dominance: Dominance, header: Size) -> Map<Size, WayOut> {
  members = members_of(dominance, header)
  var ways = Map<Size, WayOut>()
  for member in members {
    var is_first_or_last = member == header
    flow.blocks[member].exit.for_each_target(target => is_first_or_last |= target == header)
    flow.blocks[member].exit.for_each_target(target => if not members.has(target) {
      edit way = ways.get_or_insert(target, WayOut {})
      way.is_tested |= is_first_or_last
      if target != flow.finish() and not dominance.dominates(header, target) {
        way.arrivals += 1
        way.leads_on = true
      }
    })

    for child in dominance.children(member) {
      if members.has(child) or child == flow.finish() { continue }
      ways.get_or_insert(child, WayOut {}).arrivals = dominance.count_entries(child)
      beyond = dominance.furthest_exit(child) else continue
      if dominance.dominates(header, beyond) { continue }
      ways[child].leads_on = true
      ways.get_or_insert(beyond, WayOut {}).arrivals += 1
      ways[beyond].leads_on = true
    }
  }

  ways
}

// Returns the block that should follow the loop, or none if nothing leaves it. The other ways out
// are written inside the loop, which needs no `goto` if they only lead to this one or return.
pub fn break_target(flow: Flow, dominance: Dominance, header: Size) -> Size? {
  best = try ways_out(flow, dominance, header).entry_list().max_by(entry => {
    (block, way) = (entry.key, entry.value)
    is_own = block != flow.finish() and dominance.dominates(header, block)
    if way.arrivals > 1 {
      // Of the places where paths meet, a compiler puts the loop's end last.
      (way.leads_on, true, is_own, Int(flow.blocks[block].offset))
    } else {
      // A `while` reads well, but not if it has to hold the rest of the routine.
      size = if is_own { dominance.region_size(block) } else { 0 }
      (way.leads_on, false, is_own and way.leads_on, size + if way.is_tested { 4 } else { 0 })
    }
  })

  best.key
}
