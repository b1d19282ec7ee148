// The command line. This is the only module that reads or writes anything.
import cli
import error
import io
import system
import ./archive
import ./assembler
import ./bytecode
import ./comparison
import ./decompiler
import ./encoder
import ./generator
import ./machine
import ./recompiler
import ./routine { Routine }

// Turns a player piano's bytecode into pseudocode. Results go to standard output, and a FILE
// that's - is standard input.
data Options { command: Command }

type Command =
  | decompile(file: cli.FileOrDash)       // print an archive as pseudocode
  | play(file: cli.FileOrDash, Playing)   // list the commands that an archive or pseudocode sends
  | check(file: cli.FileOrDash, Playing)  // play an archive and its pseudocode, and compare them
  | assemble(file: cli.FileOrDash)        // make an archive from assembly text
  | generate(Generating)                  // make up an archive

data Playing {
  pianist: u32 = 1,        // a seed for how the hand lever is moved
  steps: u32 = 1_000_000,  // stop a routine after this many instructions
}

data Generating {
  routines: u32 = 10,
  size: u32 = 100,  // the fewest instructions in each routine
  seed: u32 = 1,
}

Options is cli.Cli { command as "COMMAND" }
Playing is cli.Cli { pianist as "--pianist N", steps as "--steps N" }

Generating is cli.Cli {
  routines as "--routines N", size as "--size N", seed as "--seed N"
}

// `has_problems` means that some routine was reported, though the others were handled.
data Outcome { output: List<u8> = [], has_problems: Bool = false }

fn Outcome.report(edit self, number: Int, problem: Str) {
  @has_problems = true
  io.print_error("pianola: routine {number}: {problem}")
}

// Calls `handle` with each routine that's sound and its number, and reports the others.
fn for_each_routine(input: [u8], handle: fn(edit Outcome, Int, Routine)) -> Outcome {
  var outcome = Outcome {}
  for index, code in archive.unpack(input) {
    verified = routine.verify(code) catch refusal {
      outcome.report(index + 1, "refused: {refusal}")
      continue
    }

    handle(edit outcome, index + 1, verified)
  }

  outcome
}

fn decompile(input: [u8]) -> Outcome {
  for_each_routine(input, (edit outcome, number, verified) => {
    if not outcome.output.is_empty() { outcome.output.push('\n') }
    outcome.output.extend(decompiler.decompile(verified, number))
  })
}

fn Outcome.play(edit self, number: Int, instructions: [bytecode.Instruction], playing: Playing) {
  performance = machine.play(instructions, playing.pianist, machine.Limits { steps: playing.steps })
  @output.extend("routine {number}\n")
  for command in performance.commands { @output.extend("  {command}\n") }
  if not performance.has_ended { @report(number, "still playing after {playing.steps} steps") }
}

fn play(input: [u8], playing: Playing) -> Outcome {
  if archive.has_magic(input) {
    return for_each_routine(input, (edit outcome, number, verified) => {
      outcome.play(number, verified.instructions, playing)
    })
  }

  var outcome = Outcome {}
  for recompiled in recompiler.recompile(as_text(input)) {
    outcome.play(recompiled.number, recompiled.instructions, playing)
  }

  outcome
}

fn check(input: [u8], playing: Playing) -> Outcome {
  var ended = 0, stopped = 0
  var checked = for_each_routine(input, (edit outcome, number, verified) => {
    recovered = recompiler.recompile(decompiler.decompile(verified, number)) catch mistake {
      panic("the decompiler wrote pseudocode that can't be read: {mistake}")
    }

    original = verified.instructions
    match comparison.compare(original, recovered[0].instructions, playing.pianist, playing.steps) {
      :same => ended += 1
      :same_so_far => stopped += 1
      :different => outcome.report(number, "the pseudocode sends different commands")
    }
  })

  checked.output.extend("the same to the end: {ended}\n")
  if stopped > 0 {
    checked.output.extend("the same for {playing.steps} steps: {stopped}\n")
  }

  checked
}

fn assemble(input: [u8]) -> Outcome {
  routines = assembler.assemble(as_text(input))
  Outcome { output: archive.pack(routines.map(instructions => encoder.encode(instructions))) }
}

fn as_text(input: [u8]) -> Str { input.utf8() else fail error.other("this isn't UTF-8 text") }

fn generate(generating: Generating) -> Outcome {
  routines = List.filled_by(generating.routines, index => {
    may_tangle = index % 4 == 3
    encoder.encode(generator.routine(generating.seed, index, generating.size, may_tangle))
  })

  Outcome { output: archive.pack(routines) }
}

fn read(file: cli.FileOrDash) -> List<u8> { io.reader_or_stdin(file.path()).read_all() }

fn run(command: Command) -> Outcome {
  match command {
    :decompile(file) => decompile(read(file))
    :play(file, playing) => play(read(file), playing)
    :check(file, playing) => check(read(file), playing)
    :assemble(file) => assemble(read(file))
    :generate(generating) => generate(generating)
  }
}

fn main() -> u8 {
  options = cli.read<Options>("pianola") catch e { return cli.report(e) }
  outcome = run(options.command) catch e {
    return match e {
      io.Error(problem) => io.report(2, "pianola: {problem}")
      else => io.report(1, "pianola: {system.unquoted_line("{e}")}")
    }
  }

  io.with_stdout(add => add(outcome.output)) catch e {
    return io.report(3, "pianola: the output is incomplete: {e}")
  }

  if outcome.has_problems { 1 } else { 0 }
}
