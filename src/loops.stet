// Finds loops, and chooses where each one's `break` goes.
//
// A header is a block that its own region jumps back to. Its loop is the blocks that can get back
// to it without leaving that region.
import ./dominance { Dominance }
import ./flow { Flow }

pub fn is_header(dominance: Dominance, block: Size) -> Bool {
  dominance.count_edges(block, block) > 0
}

fn members_of(dominance: Dominance, header: Size) -> Set<Size> {
  var members = Set.of([header])
  var unvisited = dominance.predecessors(header).filter(from => dominance.dominates(header, from))
  while unvisited.pop() is some(block) {
    if members.has(block) { continue }
    members.add(block)
    unvisited.extend(dominance.predecessors(block))
  }

  members
}

// Whether a loop only goes round by this block, which does nothing but test, and some path skips to
// it past a place where others meet. That takes a `continue` in a `do`.
fn is_skipped_to(
  test: Size,
  flow: Flow,
  dominance: Dominance,
  header: Size,
  members: Set<Size>,
) -> Bool {
  dominance.count_edges(header, header) == 1
    and flow.blocks[test].statements.is_empty()
    and members.any(member => dominance.children(member).any(join => {
      join != test
        and members.has(join)
        and dominance.count_entries(join) > 1
        and dominance.count_edges(member, test) > dominance.count_edges(join, test)
    }))
}

// A block that a loop's `break` might go to.
data WayOut {
  arrivals: Int = 0,        // How many ways there are from the loop to it.
  leads_on: Bool = false,   // Whether it leads to code that's outside the header's region.
  is_tested: Bool = false,  // Whether the loop's first or last block goes straight to it.
  ends_do: Bool = false,    // Whether it's the way out of a test that's skipped to.
}

fn ways_out(
  flow: Flow,
  dominance: Dominance,
  header: Size,
  members: Set<Size>,
) -> Map<Size, WayOut> {
  var ways = Map<Size, WayOut>()
  for member in members {
    var is_last = false
    flow.blocks[member].exit.for_each_target(target => is_last |= target == header)
    flow.blocks[member].exit.for_each_target(target => if not members.has(target) {
      edit way = ways.get_or_insert(target, WayOut {})
      way.is_tested |= is_last or member == header
      way.ends_do |= is_last and is_skipped_to(member, flow, dominance, header, members)
      if target != flow.finish() and not dominance.dominates(header, target) {
        way.arrivals += 1
        way.leads_on = true
      }
    })

    for child in dominance.children(member) {
      if members.has(child) or child == flow.finish() { continue }
      ways.get_or_insert(child, WayOut {}).arrivals = dominance.count_entries(child)
      beyond = dominance.furthest_exit(child) else continue
      if dominance.dominates(header, beyond) { continue }
      ways[child].leads_on = true
      ways.get_or_insert(beyond, WayOut {}).arrivals += 1
      ways[beyond].leads_on = true
    }
  }

  ways
}

// The `break` targets that have been chosen so far, by their loops' headers.
pub type Breaks { flow: read Flow, dominance: read Dominance, chosen: Map<Size, Size?> = Map() }

pub fn Breaks.new(flow: Flow, dominance: Dominance) -> Breaks { Breaks { flow, dominance } }

// Returns the block that should follow the loop, or none if no `break` is needed. The other ways
// out are written inside the loop, which needs no `goto` if they only lead to this one or return.
// `levels` is how many more loops can be written inside this one.
pub fn Breaks.target(edit self, header: Size, levels: Int) -> Size? {
  if @chosen.get(header) is some(known) { return known }
  members = members_of(@dominance, header)
  var ways = ways_out(@flow, @dominance, header, members)

  // A `break` can't leave two loops, and code that only returns can stay where it is.
  enclosed = @enclosed_ways(header, members, levels)
  ways.retain((block, way) => way.leads_on or not enclosed.has(block))

  target = best_of(ways, @flow, @dominance, header)
  @chosen[header] = target
  target
}

// Returns the ways out of a loop that are only taken from inside some inner loop.
fn Breaks.enclosed_ways(edit self, header: Size, members: Set<Size>, levels: Int) -> Set<Size> {
  var enclosed = Set<Size>(), unvisited = copy @dominance.children(header)
  while unvisited.pop() is some(block) {
    if not members.has(block) { continue }
    if levels <= 0 or not is_header(@dominance, block) {
      unvisited.extend(@dominance.children(block))
      continue
    }

    // The inner loop holds all of its header's region, apart from what follows its own `break`.
    var after = @target(block, levels - 1)
    if after is some(out) and not @dominance.dominates(block, out) { after = none }
    var inside: List<Size> = [block]
    while inside.pop() is some(held) {
      if after == held {
        unvisited.push(held)
      } else if members.has(held) {
        inside.extend(@dominance.children(held))
      } else if not (after is some(out) and @dominance.count_edges(out, held) > 0) {
        enclosed.add(held)
      }
    }
  }

  enclosed
}

fn best_of(ways: Map<Size, WayOut>, flow: Flow, dominance: Dominance, header: Size) -> Size? {
  // If all that goes on from here goes to one place, and by several ways, they each need a `break`.
  if dominance.only_exit(header) is some(block) and ways[block].arrivals > 1 { return block }

  best = try ways.entry_list().max_by(entry => {
    (block, way) = (entry.key, entry.value)
    is_own = block != flow.finish() and dominance.dominates(header, block)
    if way.arrivals > 1 {
      // Of the places where paths meet, a compiler puts the loop's end last.
      (way.leads_on, true, is_own, Int(flow.blocks[block].offset))
    } else if way.ends_do {
      (way.leads_on, false, true, Int.max_value())
    } else {
      // A `while` reads well, but not if it has to hold the rest of the routine.
      size = if is_own { dominance.region_size(block) } else { 0 }
      (way.leads_on, false, is_own and way.leads_on, size + if way.is_tested { 4 } else { 0 })
    }
  })

  best.key
}
