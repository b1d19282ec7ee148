// An archive is the four bytes ROLL, the number of routines, and then each routine's size and
// code. The number and the sizes are 32 bits wide, and little-endian.
must not panic

const magic = "ROLL"

// Routines are numbered from 1.
pub type Damaged = not_an_archive | truncated(routine: Int) | trailing_bytes(at: Size)

Damaged is Shown {
  fn text(self) -> Text {
    match self {
      :not_an_archive => "this isn't an archive of rolls"
      :truncated(routine) => "the archive is truncated in routine {routine}"
      :trailing_bytes(at) => "there's more data after the last routine, at byte {at}"
    }
  }
}

pub fn has_magic(bytes: [u8]) -> Bool { bytes.starts_with(magic) }

// How many routines the bytes say that they have, even if the rest is damaged.
pub fn stated_count(bytes: [u8]) -> u32? {
  if has_magic(bytes) { bytes.le32(4) } else { none }
}

// Where the routine after the first `count` starts, going by their sizes, or none if the bytes run
// out before that.
spec fn start_after(bytes: [u8], count: Int) -> Int? {
  claim if result is some(start) { 8 <= start <= bytes.size }

  if count <= 0 {
    return if bytes.size >= 8 { 8 } else { none }
  }

  start = try start_after(bytes, count - 1)
  end = start + 4 + try bytes.le32(start)
  if end <= bytes.size { end } else { none }
}

spec fn is_routine(bytes: [u8], index: Int, code: [u8]) -> Bool {
  start = start_after(bytes, index) else return false
  end = start_after(bytes, index + 1) else return false
  bytes.slice(start + 4, end) == code
}

// Whether these are the bytes of a whole archive of just these routines.
pub spec fn holds(bytes: [u8], routines: [List<u8>]) -> Bool {
  bytes.starts_with("ROLL")
    and bytes.le32(4) == routines.size
    and start_after(bytes, routines.size) == bytes.size
    and every i in 0..routines.size { is_routine(bytes, i, routines[i]) }
}

// Adding bytes at the end moves no routine that was whole.
proof fn starts_are_kept(bytes: [u8], longer: [u8], count: Int) {
  require bytes.is_prefix_of(longer)
  claim if start_after(bytes, count) is some(start) { start_after(longer, count) == start }

  if count > 0 { starts_are_kept(bytes, longer, count - 1) }
}

// Returns each routine's code.
pub fn unpack(bytes: [u8]) -> List<[u8]> fails Damaged {
  // An archive is accepted just when its last routine ends where its bytes do.
  claim succeeds
    == (bytes.starts_with("ROLL")
      and bytes.le32(4) is some(count)
      and start_after(bytes, count) == bytes.size)

  // Each routine is all the bytes between its size and the next one's.
  claim if succeeds {
    bytes.le32(4) == result.size and every i in 0..result.size { is_routine(bytes, i, result[i]) }
  }

  count = stated_count(bytes) else fail :not_an_archive
  var routines = List<[u8]>(), at: Size = 8
  for number in 1..=Int(count) {
    invariant routines.size == number - 1 and start_after(bytes, routines.size) == at

    size = bytes.le32(at) else fail :truncated(number)
    code = bytes.slice(at + 4, at + 4 + size) else fail :truncated(number)
    routines.push(code)
    at += 4 + size
  }

  if at < bytes.size { fail :trailing_bytes(at) }
  routines
}

pub data TooLarge {}

TooLarge is Shown {
  fn text(self) -> Text {
    "an archive has no room for 2^32 routines, or for one of 4 GiB"
  }
}

pub fn pack(routines: [List<u8>]) -> List<u8> fails TooLarge {
  claim if succeeds { holds(result, routines) }

  var bytes = copy magic.bytes
  bytes.put_le32(u32.of(routines.size) else fail TooLarge {})
  for index, code in routines {
    invariant start_after(bytes, index) == bytes.size
    invariant every i in 0..index { is_routine(bytes, i, routines[i]) }

    spec earlier = bytes
    bytes.put_le32(u32.of(code.size) else fail TooLarge {})
    bytes.extend(code)
    prove every count: Int {
      if start_after(earlier, count) is some(start) { start_after(bytes, count) == start }
    } by {
      starts_are_kept(earlier, bytes, count)
    }
  }

  bytes
}
