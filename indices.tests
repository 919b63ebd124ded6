test "a width is given up just as a vertex number reaches its marker" {
  expect narrowest_width(0) == :bits8
  expect narrowest_width(254) == :bits8
  expect narrowest_width(255) == :bits16
  expect narrowest_width(65_534) == :bits16
  expect narrowest_width(65_535) == :bits32
  expect narrowest_width(4_294_967_294) == :bits32
  expect narrowest_width(4_294_967_295) is none
}

test "a list of each width reads as numbers and as bytes" {
  narrow = Indices.bits8([1, 0xfe])
  expect narrow.width() == :bits8
  expect narrow.to_u32() == [1, 0xfe]
  expect narrow.le_bytes() == [1, 0xfe]

  medium = Indices.bits16([1, 0xabcd])
  expect medium.width() == :bits16
  expect medium.to_u32() == [1, 0xabcd]
  expect medium.le_bytes() == [1, 0, 0xcd, 0xab]

  wide = Indices.bits32([1, 0x89ab_cdef])
  expect wide.width() == :bits32
  expect wide.to_u32() == [1, 0x89ab_cdef]
  expect wide.le_bytes() == [1, 0, 0, 0, 0xef, 0xcd, 0xab, 0x89]
}
