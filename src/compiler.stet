// Turns pseudocode into an archive. `recompiler` reads the text, and `allocation` finds its names
// their variables.
import ./allocation
import ./archive
import ./bytecode { spells }
import ./decompiler
import ./encoder
import ./glossary { Glossary }
import ./recompiler { Recompiled }
import ./routine { Routine }
import ./spelling

// Each Int is a routine's number.
pub type Refusal =
  | no_routines
  | misnumbered(found: Int, expected: Int)
  | repeated(Int)
  | not_in_archive(Int)
  | clash(Int, pair: Text)
  | does_not_fit(Int)

Refusal is Shown {
  fn text(self) -> Text {
    match self {
      :no_routines => "there are no routines to compile"
      :misnumbered(found, expected) =>
        "routine {found} is where routine {expected} should be: number them 1, 2, 3 and so on"
      :repeated(number) => "routine {number} is there twice"
      :not_in_archive(number) => "the archive has no routine {number}"
      :clash(number, pair) => "routine {number}: it has both sides of {pair}, so choose one"
      :does_not_fit(number) => "routine {number}: its names don't fit in the roll's 256 variables"
    }
  }
}

// The bytes are a sound routine, which sends the same commands as the one that's written, and
// has her values in her variables.
spec fn is_compiled(code: [u8], written: Recompiled) -> Bool {
  written.clash is none and any sound: Routine {
    spells(code, sound.instructions, sound.offsets)
      and allocation.play_alike(sound.instructions, written.instructions)
      and allocation.keeps_variables(sound.instructions, written.instructions, written.listed)
  }
}

// A text that has been read, but not yet compiled. For a mend, `originals` has the crate's
// routines.
pub type Draft { routines: List<Recompiled>, originals: List<[u8]>? }

pub fn Draft.new(text: Str, crate: [u8]?, her_names: Glossary) -> Draft {
  claim if succeeds and crate is none { result.new_count() is not none }

  originals: List<[u8]>? = if crate is some(bytes) { archive.unpack(bytes) } else { none }
  routines = recompiler.recompile(text, her_names)
  if routines.is_empty() { fail Refusal.no_routines }
  Draft { routines, originals }
}

// How many routines a new archive will have, or none for a mend.
pub fn Draft.new_count(self) -> Size? {
  if @originals is none { @routines.size } else { none }
}

// Returns a new archive, or the crate with each routine of the text in place of the one with its
// number.
pub fn Draft.compile(self) -> List<u8> {
  claim if succeeds and @new_count() is some(count) { result.le32(4) == count }

  archive.pack(match @originals {
    some(originals) => mend(originals, @routines)
    none => compile_in_order(@routines)
  })
}

fn compile_in_order(all: [Recompiled]) -> List<List<u8>> {
  claim if succeeds {
    result.size == all.size
      and every i in 0..all.size { all[i].number == i + 1 and is_compiled(result[i], all[i]) }
  }

  var routines = List<List<u8>>()
  for index, written in all {
    if written.number != index + 1 { fail Refusal.misnumbered(written.number, index + 1) }
    routines.push(code_of(written))
  }

  routines
}

fn mend(originals: [[u8]], mends: [Recompiled]) -> List<List<u8>> {
  // A routine keeps every byte unless the text has an edit of it.
  claim if succeeds {
    result.size == originals.size and every i in 0..originals.size {
      result[i] == originals[i] or any written in mends {
        written.number == i + 1 and not is_unedited(written, originals[i])
      }
    }
  }

  // No edit is lost, or put in another routine's place.
  claim if succeeds {
    every written in mends {
      1 <= written.number <= originals.size
        and (is_unedited(written, originals[written.number - 1])
          or is_compiled(result[written.number - 1], written))
    }
  }

  var routines = originals.map(code => copy code), numbers = Set<Int>()
  for written in mends {
    original = originals.get(written.number - 1) else fail Refusal.not_in_archive(written.number)
    if not numbers.add(written.number) { fail Refusal.repeated(written.number) }
    if not is_unedited(written, original) { routines[written.number - 1] = code_of(written) }
  }

  routines
}

// Whether it reads as `decompile` prints the original, with no names of hers or with some list of
// them. A damaged routine has no pseudocode, so anything in its place is an edit.
fn is_unedited(written: Recompiled, original: [u8]) -> Bool {
  verified = routine.verify(original) catch _ { return false }
  plain = decompiler.decompile(verified, written.number)
  if spelling.reads_alike(written.text, plain) { return true }
  her_names = glossary.guess(plain, written.text) else return false
  spelling.reads_alike(written.text, her_names.apply(plain))
}

// Reads the bytes back as a player would, so that a bug here can't put a damaged routine on a roll.
fn code_of(written: Recompiled) -> List<u8> {
  claim if succeeds { is_compiled(result, written) }

  if written.clash is some(pair) { fail Refusal.clash(written.number, pair) }
  allocated = allocation.allocate(written.instructions, written.listed)
    else fail Refusal.does_not_fit(written.number)
  code = encoder.encode(allocated)
  verified = routine.verify(code) catch refusal { panic("compiled code is damaged: {refusal}") }
  if verified.instructions != allocated { panic("compiled code doesn't read back") }
  code
}
