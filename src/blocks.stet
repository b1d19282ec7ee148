// Splits a routine into basic blocks: runs of instructions that are only entered at the first, and
// only left at the last. Code that no path reaches gets no block.
import ./bytecode { Instruction }
import ./routine { Routine }

// A block's `first` and `end` are indexes of instructions.
pub data Span { first: Size, end: Size }

// `block_at[i]` is the number of the block that starts at instruction i.
pub data Split { spans: List<Span>, block_at: List<Size?> }

// A span can be reached, and none of its instructions but the last one jumps or ends.
pub spec fn is_straight(routine: Routine, span: Span) -> Bool {
  span.first < span.end <= routine.instructions.size
    and routine.depths[span.first] is not none
    and every i in span.first..span.end - 1 { goes_straight_on(routine.instructions[i]) }
}

pub spec fn goes_straight_on(instruction: Instruction) -> Bool {
  instruction is not :end | :jump(_) | :jump_if_zero(_) | :jump_unless_zero(_)
}

pub spec fn names_starts(block_at: [Size?], spans: [Span]) -> Bool {
  every i in 0..block_at.size {
    if block_at[i] is some(block) { block < spans.size and spans[block].first == i }
  }
}

pub fn split(routine: Routine) -> Split {
  claim result.spans.size > 0 and result.spans[0].first == 0
  claim every span in result.spans { is_straight(routine, span) }
  claim names_starts(result.block_at, result.spans)

  var starts_block = List.filled(routine.instructions.size, false)
  starts_block[0] = true
  for index, instruction in routine.instructions {
    invariant every i in 0..index {
      if routine.depths[i] is not none and routine.instructions[i].target() is some(target) {
        starts_block[target]
          and (starts_block.get(i + 1) == true or not routine.instructions[i].falls_through())
      }
    }

    if routine.depths[index] is none { continue }
    target = instruction.target() else continue
    starts_block[target] = true
    if instruction.falls_through() { starts_block[index + 1] = true }
  }

  var spans = List<Span>(), block_at: List<Size?> = List.filled(routine.instructions.size, none)
  for index, depth in routine.depths {
    invariant if index > 0 and routine.depths[index - 1] is not none {
      spans[spans.size - 1].end == index
    }

    if depth is none { continue }
    if starts_block[index] {
      block_at[index] = spans.size
      spans.push(Span { first: index, end: index })
    }

    spans[spans.size - 1].end = index + 1
  }

  Split { spans, block_at }
}

// Returns the block that a reachable instruction jumps or falls into.
pub fn Split.starting_at(self, index: Size) -> Size {
  @block_at[index] else panic("every target of reachable code starts a block")
}
