import ./condition
import ./flow { Block }

type Small = Size where it < 7

// Block i branches to the two blocks in `targets[i]`.
fn flow_of(targets: [(Small, Small)]) -> Flow {
  always_true = condition.is_nonzero(:number(1))
  blocks =
    targets.map(((a, b)) => Block { offset: 0, statements: [], exit: :branch(always_true, a, b) })
  Flow { blocks: blocks + [Block { offset: 0, statements: [], exit: :finish }] }
}

// The blocks that can be reached without going through `avoided`.
fn reached(targets: [(Small, Small)], avoided: Size?) -> List<Size> {
  var found = List<Size>()
  if avoided != 0 { found.push(0) }
  for _ in 0..7 {
    for block, (a, b) in targets {
      for target in [a, b] {
        if found.has(block) and avoided != target { found.push_unique(target) }
      }
    }
  }

  found
}

test "regions and their edges match the definition" (targets: [(Small, Small); 6]) {
  dominance = Dominance(flow_of(targets))
  blocks = reached(targets, none)
  for block in blocks {
    region = blocks.filter(other => not reached(targets, block).has(other))
    expect dominance.region_size(block) == region.size
    exits = blocks.filter(to => {
      to < 6
        and not region.has(to)
        and region.any(from => from < 6 and (targets[from].0 == to or targets[from].1 == to))
    })

    expect dominance.only_exit(block) == if exits.size == 1 { exits.first() } else { none }
    for other in blocks {
      expect dominance.dominates(block, other) == region.has(other)
      edges = region
        .filter(from => from < 6)
        .sum(from => Int(targets[from].0 == other) + Int(targets[from].1 == other))
      expect dominance.count_edges(block, other) == edges
    }
  }
}
