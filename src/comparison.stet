// Plays two versions of a routine for the same pianist, to see whether they send the same commands.
import ./bytecode { Instruction }
import ./machine { Limits }

// `same_so_far` means that the original was still playing when it was stopped.
pub type Verdict = same | same_so_far | different

pub fn compare(original: [Instruction], other: [Instruction], pianist: u32, steps: u32) -> Verdict {
  expected = machine.play(original, pianist, Limits { steps })

  // If the original ends, the other gets the chance to send one command too many.
  commands = expected.commands.size + Int(expected.has_ended)

  // It's only stuck if it could have run all of its code for each of the original's steps.
  heard =
    machine.play(other, pianist, Limits { steps: Int(steps).saturating_mul(other.size), commands })
  if heard != expected { :different } else if expected.has_ended { :same } else { :same_so_far }
}
