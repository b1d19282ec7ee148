// Splits a routine into basic blocks: runs of instructions that are only entered at the first, and
// only left at the last. Code that no path reaches gets no block.
import ./routine { Routine }

// A block's `first` and `end` are indexes of instructions.
pub data Span { first: Size, end: Size }

// `block_at[i]` is the number of the block that starts at instruction i.
pub data Split { spans: List<Span>, block_at: List<Size?> }

pub fn split(routine: Routine) -> Split {
  var starts_block = List.filled(routine.instructions.size, false)
  starts_block[0] = true
  for index, instruction in routine.instructions {
    if routine.depths[index] is none { continue }
    target = instruction.target() else continue
    starts_block[target] = true
    if instruction.falls_through() { starts_block[index + 1] = true }
  }

  var spans = List<Span>(), block_at: List<Size?> = List.filled(routine.instructions.size, none)
  for index, depth in routine.depths {
    if depth is none { continue }
    if starts_block[index] {
      block_at[index] = spans.size
      spans.push(Span { first: index, end: index })
    }

    spans[spans.size - 1].end = index + 1
  }

  Split { spans, block_at }
}

// Returns the block that a reachable instruction jumps or falls into.
pub fn Split.starting_at(self, index: Size) -> Size {
  @block_at[index] else panic("every target of reachable code starts a block")
}
