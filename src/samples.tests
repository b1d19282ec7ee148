// Helpers for the other tests. A `source` is assembly, a `body` is the pseudocode between a
// routine's braces, and `code` is a routine's bytes.
import ./archive
import ./assembler { assemble }
import ./bytecode { Instruction }
import ./decompiler { decompile }
import ./encoder { encode }
import ./flow { Flow }
import ./generator
import ./machine { Limits }
import ./recompiler { recompile }
import ./routine { Routine, verify }

// Only here does the source have the word `routine`, before each one.
pub fn archive_of(source: Str) -> List<u8> {
  archive.pack(assemble(source).map(instructions => encode(instructions)))
}

pub fn assembled(source: Str) -> List<u8> { encode(assemble("routine {source}")[0]) }

pub fn generated(seed: u32, size: Size, may_tangle: Bool) -> List<u8> {
  encode(generator.routine(seed, 1, size, may_tangle))
}

pub fn routine_of(source: Str) -> Routine { verify(assembled(source)) }

pub fn instructions_of(body: Str) -> List<Instruction> {
  recompile("routine 1 \{ {body} }")[0].instructions
}

pub fn pseudocode_of(code: [u8], number: Int = 1) -> Text { decompile(verify(code), number) }

// Decompiles a routine, and returns its body on one line.
pub fn body_of(code: [u8]) -> Text {
  lines = pseudocode_of(code).lines().map(line => "{line.trim()}")
  lines[1..lines.size - 1].join(" ")
}

// Lists the commands that are sent, and then `...` if the routine had to be stopped.
fn hear(instructions: [Instruction], limits: Limits) -> Text {
  performance = machine.play(instructions, 1, limits)
  commands = performance.commands.map(command => "{command}").join(" ")
  if performance.has_ended { commands } else { "{commands} ..." }
}

pub fn hear_assembly(source: Str, limits: Limits = Limits { steps: 1000 }) -> Text {
  hear(assemble("routine {source}")[0], limits)
}

pub fn hear_pseudocode(body: Str) -> Text { hear(instructions_of(body), Limits { steps: 1000 }) }

// Describes each block but the finish in a line.
pub fn outline(flow: Flow) -> List<Text> {
  flow.blocks[..flow.finish()].map(block => {
    exit = match block.exit {
      :finish => "finish"
      :jump(target) => "to {target}"
      :branch(condition, if_true, if_false) => "if {condition} to {if_true} else {if_false}"
    }

    "{block.statements.map(statement => "{statement}; ").join("")}{exit}"
  })
}
