const sample: List<u8> = ['R', 'O', 'L', 'L', 2, 0, 0, 0, 1, 0, 0, 0, 7, 2, 0, 0, 0, 8, 9]

test "the format, worked by hand" { expect pack([[7], [8, 9]]) == sample }

test "unpacking undoes packing" (routines: List<List<u8>>) {
  bytes = pack(routines)
  expect unpack(bytes).map(code => copy code) == routines
}

test "an archive that's cut short anywhere is refused" {
  expect unpack(sample[..each(0..8)]) fails :not_an_archive
  expect unpack(sample[..each(8..13)]) fails :truncated(1)
  expect unpack(sample[..each(13..19)]) fails :truncated(2)
}

test "other files, and extra bytes, are refused" {
  expect unpack("routine 1") fails :not_an_archive
  expect unpack(sample + [0]) fails :trailing_bytes(19)
}
