test "each index becomes its entry, and a marker isn't looked up" {
  expect apply<u8>([30, 20, 10], [2, 0, 1, 9, 0], marker: u8(9)) == [10, 30, 20, new_marker, 30]
}

test "the earliest index with no entry is reported" {
  expect apply<u8>([30, 20, 10], [2, 9, 3, 4], marker: u8(9)) fails MissingEntry { position: 2 }
  expect apply<u8>([30, 20, 10], [2, 9, 3, 4], marker: none) fails MissingEntry { position: 1 }
}

test "an entry of all ones is missing, and isn't taken for a marker" {
  expect apply<u8>([0xffff_ffff, 1, 0], [9, 1, 0, 2], marker: u8(9)) fails MissingEntry {
    position: 2,
  }
}
