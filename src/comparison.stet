// Plays two versions of a routine for the same pianist, to see whether they send the same commands.
import ./bytecode { Instruction }
import ./machine { Limits }

// `same_so_far` means that the original was still playing when it was stopped.
pub type Verdict = same | same_so_far | different

// A version that takes this many times the original's steps is taken to be stuck. Pseudocode stays
// well under it: a shuffle costs a few assignments, and a jump passes a few closing braces.
const slack = 200

pub fn compare(original: [Instruction], other: [Instruction], pianist: u32, steps: u32) -> Verdict {
  expected = machine.play(original, pianist, Limits { steps })

  // If the original ends, the other gets the chance to send one command too many.
  commands = expected.commands.size + Int(expected.has_ended)
  heard = machine.play(other, pianist, Limits { steps: slack * Int(steps), commands })
  if heard != expected { :different } else if expected.has_ended { :same } else { :same_so_far }
}
