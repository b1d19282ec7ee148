// Where `compile` puts its archive: what OUT may hold beforehand, and how it's replaced without
// losing another run's mend.
import file_changes { Snapshot }
import io
import ./archive

// What replacing OUT would lose.
pub type Loss = her_text | routines(old_count: Int, new_count: Int)

Loss is Shown {
  fn text(self) -> Text {
    match self {
      :her_text => "the output holds the text that's being compiled, which would be lost"
      :routines(old_count, new_count) =>
        "the output has {old_count} routines, and the text only {new_count}: to mend it, use --into"
    }
  }
}

pub type Output {
  path: Path?,      // This is none for standard output.
  seen: Snapshot?,  // What it held at first, or none if it has no contents, as a pipe doesn't.
}

// Notes what OUT holds now. It's only replaced if it still holds that.
pub fn look_at(take path: Path?) -> Output {
  seen = if path is some(file) { snapshot_of(file) } else { none }
  Output { path, seen }
}

fn snapshot_of(path: Path) -> Snapshot? {
  if io.stat(path) is some(stat) and stat.kind != :file { return none }
  file_changes.snapshot(path)
}

// Writes the archive that `make` compiles from `text`, unless that would be a `Loss`. `new_count`
// is how many routines it will have, or none for a mend, which may replace an archive of any size.
pub fn Output.replace<E>(self, text: [u8], new_count: Size?, make: fn() -> List<u8> fails E) {
  held = @seen?.bytes else []

  // This can't wait for `make`, which would tell her to renumber a mend that only lacks --into.
  if new_count is some(count) and archive.stated_count(held) is some(old_count) {
    if old_count > count { fail Loss.routines(old_count, count) }
  }

  bytes = make()
  path = @path else return print(bytes)
  if held == text { fail Loss.her_text }
  save(path, @seen, bytes)
}

pub fn print(bytes: [u8]) { io.with_stdout(add => add(bytes)) }

// Fails with `changed` if the file no longer holds what was seen.
fn save(path: Path, seen: Snapshot?, bytes: [u8]) {
  before = seen else return io.save_or_print(path, add => add(bytes))
  before.replace_if_unchanged(path, bytes, mode: 0o666) catch problem {
    if may_be_descriptor(problem, before) { return io.save_or_print(path, add => add(bytes)) }
    if problem.reason is not :changed { undo_save(path, before, bytes) }
    fail problem
  }
}

// Whether a save may have failed because OUT names a file by its descriptor, as /dev/stdout does
// after a shell's `>`. That can be written to, but not replaced.
//
// A path in /dev fails with `invalid`. But a link to one fails with `denied`, just as a protected
// file does. A shell's `>` leaves its file empty, so only an empty one is tried again: it has no
// mend to lose, and if it's really protected, it's denied again.
fn may_be_descriptor(problem: io.Error, before: Snapshot) -> Bool {
  problem.reason is :invalid or (problem.reason is :denied and before.bytes is some([]))
}

// A save's last step is a sync, which can fail after the file has been replaced. A compile that
// fails has to leave every file as it was, so that's undone, unless another run has saved since.
fn undo_save(path: Path, before: Snapshot, bytes: [u8]) {
  now = file_changes.snapshot(path)
  if now.bytes != bytes or now.bytes == before.bytes { return }
  match before.bytes {
    some(earlier) => now.replace_if_unchanged(path, earlier)
    none => now.remove_if_unchanged(path)
  }
}
