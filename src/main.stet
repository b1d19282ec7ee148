// The command line. Only this module and `output` read or write anything.
import cli
import error
import io
import system
import ./archive
import ./assembler
import ./bytecode { Instruction }
import ./comparison
import ./compiler
import ./decompiler
import ./encoder
import ./generator
import ./glossary { Glossary }
import ./machine
import ./output
import ./recompiler
import ./routine { Routine }

// Turns a player piano's bytecode into pseudocode. Results go to standard output, and a FILE
// that's - is standard input.
data Options { command: Command }

type Command =
  // print an archive as pseudocode
  | decompile(file: cli.FileOrDash, Choice, NamesOption)
  // list the commands that an archive or pseudocode sends
  | play(file: cli.FileOrDash, Playing, Choice)
  // play an archive and its pseudocode, and compare them
  | check(file: cli.FileOrDash, Playing)
  // make an archive from pseudocode
  | compile(file: cli.FileOrDash, Compiling, NamesOption)
  // make an archive from assembly text
  | assemble(file: cli.FileOrDash)
  // make up an archive
  | generate(Generating)

data Choice {
  routine: Int? = none,  // handle only the routine with this number
}

data NamesOption {
  names: cli.AnyText? = none,  // call variables by these names, as in v3=level,v8=bar
}

data Playing {
  pianist: u32 = 1,        // a seed for how the hand lever is moved
  steps: u32 = 1_000_000,  // stop a routine after this many instructions
}

data Compiling {
  into: cli.FileOrDash?,    // start from this archive, and replace the routines that were edited
  output: cli.FileOrDash?,  // replace this file, and print nothing
}

data Generating {
  routines: u32 = 10,
  size: u32 = 100,  // the fewest instructions in each routine
  seed: u32 = 1,
}

Options is cli.Cli { command as "COMMAND" }
Choice is cli.Cli { routine as "--routine N" }
NamesOption is cli.Cli { names as "--names LIST" }
Playing is cli.Cli { pianist as "--pianist N", steps as "--steps N" }
Compiling is cli.Cli { into as "--into ARCHIVE", output as "--output OUT" }

Generating is cli.Cli {
  routines as "--routines N", size as "--size N", seed as "--seed N"
}

// Whether any routine was reported. That doesn't stop the others from being handled.
type Problems { has_any: Bool = false }

fn Problems.report(edit self, number: Int, problem: Str) {
  @has_any = true
  io.print_error("pianola: routine {number}: {problem}")
}

fn Problems.exit_code(self) -> u8 {
  if @has_any { 1 } else { 0 }
}

fn Choice.includes(self, number: Int) -> Bool { @routine is none or @routine == number }

fn Choice.insist_on(self, is_there: fn(Int) -> Bool) {
  if @routine is some(number) and not is_there(number) {
    fail error.other("there's no routine {number}")
  }
}

fn NamesOption.glossary(self) -> Glossary {
  if @names is some(list) { glossary.parse(list.text()) } else { Glossary() }
}

// Calls `handle` with each chosen routine that's sound and its number, and reports those that
// aren't.
fn for_each_routine(
  input: [u8],
  choice: Choice,
  handle: fn(edit Problems, Int, Routine),
) -> Problems {
  routines = archive.unpack(input)
  choice.insist_on(number => 1 <= number <= routines.size)

  var problems = Problems {}
  for index, code in routines {
    if not choice.includes(index + 1) { continue }
    verified = routine.verify(code) catch refusal {
      problems.report(index + 1, "refused: {refusal}")
      continue
    }

    handle(edit problems, index + 1, verified)
  }

  problems
}

fn decompile(file: cli.FileOrDash, choice: Choice, names: NamesOption) -> Problems {
  her_names = names.glossary()
  var is_first = true
  for_each_routine(read(file), choice, (_, number, verified) => {
    if not is_first { Console.print("") }
    is_first = false
    Console.print(her_names.apply(decompiler.decompile(verified, number)))
  })
}

fn play_one(number: Int, instructions: [Instruction], playing: Playing, edit problems: Problems) {
  performance = machine.play(instructions, playing.pianist, machine.Limits { steps: playing.steps })
  Console.print("routine {number}")
  for command in performance.commands { Console.print("  {command}") }
  if not performance.has_ended {
    problems.report(number, "still playing after {playing.steps} steps")
  }
}

fn play(input: [u8], playing: Playing, choice: Choice) -> Problems {
  if archive.has_magic(input) {
    return for_each_routine(input, choice, (edit problems, number, verified) => {
      play_one(number, verified.instructions, playing, edit problems)
    })
  }

  routines = recompiler.recompile(as_text(input))
  choice.insist_on(number => routines.any(recompiled => recompiled.number == number))

  var problems = Problems {}
  for recompiled in routines {
    if not choice.includes(recompiled.number) { continue }
    play_one(recompiled.number, recompiled.instructions, playing, edit problems)
  }

  problems
}

// `pseudocode_of` is the decompiler. It's a parameter so that a test can pass one that's wrong.
fn check(input: [u8], playing: Playing, pseudocode_of: fn(Routine, Int) -> Text) -> Problems {
  var ended = 0, stopped = 0
  found = for_each_routine(input, Choice {}, (edit problems, number, verified) => {
    recovered = recompiler.recompile(pseudocode_of(verified, number)) catch mistake {
      panic("the decompiler wrote pseudocode that can't be read: {mistake}")
    }

    original = verified.instructions
    match comparison.compare(original, recovered[0].instructions, playing.pianist, playing.steps) {
      :same => ended += 1
      :same_so_far => stopped += 1
      :different => problems.report(number, "the pseudocode sends different commands")
    }
  })

  Console.print("the same to the end: {ended}")
  if stopped > 0 {
    Console.print("the same for {playing.steps} steps: {stopped}")
  }

  found
}

fn compile(file: cli.FileOrDash, compiling: Compiling, names: NamesOption) -> Problems {
  // Nothing is written until the whole archive has been made.
  claim before output.save(_, _, _) { compiler.Draft.compile returned _ }
  claim before output.print(_) { compiler.Draft.compile returned _ }

  // What's replaced is never her text.
  claim before output.save(_, seen, _) {
    if seen is some(replaced) and replaced.bytes is some(held) {
      any read(_) returned text { text != held and as_text(text) called }
    }
  }

  // Nor, unless it's a mend, is it a crate with more routines than are saved.
  claim before output.save(_, seen, saved) {
    if compiling.into is none and seen is some(replaced) and replaced.bytes is some(held) {
      if held.starts_with("ROLL") and held.le32(4) is some(count) {
        saved.le32(4) is some(kept) and kept >= count
      }
    }
  }

  claim never uses files except [files.read, output.save]
  claim never uses Stdout except [output.save, output.print]

  her_names = names.glossary()

  // OUT is read first, so that another run's mend is noticed however long the input takes to come.
  out = output.look_at(compiling.output?.path())

  input = read(file)
  crate: List<u8>? = if compiling.into is some(into) { read(into) } else { none }
  draft = compiler.Draft(as_text(input), crate, her_names)
  out.replace(input, draft.new_count(), () => draft.compile())
  Problems {}
}

fn assemble(input: [u8]) -> List<u8> {
  archive.pack(assembler.assemble(as_text(input)).map(code => encoder.encode(code)))
}

fn as_text(input: [u8]) -> Str { input.utf8() else fail error.other("this isn't UTF-8 text") }

fn generate(generating: Generating) -> List<u8> {
  archive.pack(List.filled_by(generating.routines, index => {
    may_tangle = index % 4 == 3
    encoder.encode(generator.routine(generating.seed, index, generating.size, may_tangle))
  }))
}

fn read(file: cli.FileOrDash) -> List<u8> { io.reader_or_stdin(file.path()).read_all() }

fn write_archive(bytes: [u8]) -> Problems {
  output.print(bytes)
  Problems {}
}

fn Command.reads_stdin_twice(self) -> Bool {
  :compile(file, compiling, _) = self else return false
  file.file() is none and compiling.into is some(into) and into.file() is none
}

fn run(command: Command) -> Problems {
  match command {
    :decompile(file, choice, names) => decompile(file, choice, names)
    :play(file, playing, choice) => play(read(file), playing, choice)
    :check(file, playing) => check(read(file), playing, decompiler.decompile)
    :compile(file, compiling, names) => compile(file, compiling, names)
    :assemble(file) => write_archive(assemble(read(file)))
    :generate(generating) => write_archive(generate(generating))
  }
}

fn main() -> u8 {
  // A comparison that finds a difference never ends in success.
  claim if comparison.compare returned :different { result != 0 }

  options = cli.read<Options>("pianola") catch e { return cli.report(e) }
  if options.command.reads_stdin_twice() {
    return cli.report(cli.invalid("pianola", "FILE and ARCHIVE can't both be standard input"))
  }

  problems = run(options.command) catch e {
    return match e {
      io.Error(problem) => io.report(2, "pianola: {problem}")
      glossary.BadPair(bad) => cli.report(cli.invalid("pianola", system.unquoted_line("{bad}")))
      else => io.report(1, "pianola: {system.unquoted_line("{e}")}")
    }
  }

  problems.exit_code()
}
