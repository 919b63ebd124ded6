test "each index becomes its entry, and a marker isn't looked up" {
  expect apply<u8>([30, 20, 10], [2, 0, 1, 9, 0], marker: u8(9))
    == Renumbered { indices: [10, 30, 20, 0xffff_ffff, 30], marker: 0xffff_ffff }
}

test "the earliest index with no entry is reported" {
  expect apply<u8>([30, 20, 10], [2, 9, 3, 4], marker: u8(9)) fails MissingEntry { position: 2 }
  expect apply<u8>([30, 20, 10], [2, 9, 3, 4], marker: none) fails MissingEntry { position: 1 }
}

test "if an entry is all ones, the markers get a number that no entry has" {
  expect apply<u8>([0xffff_ffff, 1, 0], [0, 9, 1, 2], marker: u8(9))
    == Renumbered { indices: [0xffff_ffff, 2, 1, 0], marker: 2 }
}

test "an unused number is found even if the lowest are all taken" {
  expect unused_number([]) == 0
  expect unused_number([2, 0, 1]) == 3
  expect unused_number([3, 0, 0]) == 1
}
