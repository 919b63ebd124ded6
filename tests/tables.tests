// Examples of renumbering the vertices with a table. Deleted vertices are in deleted.tests.

import ../triangles { Options, Origin }
import ./common { plain_triangles, strip }

test "a reversed buffer" {
  input: List<u16> = [0, 1, 2, 3]
  expect triangles.translate(input, strip, table: [3, 2, 1, 0]).triangles
    == :bits8([3, 2, 1, 1, 2, 0])
  expect triangles.translate(input, strip, table: [0, 1, 2, 3]).triangles
    == :bits8([0, 1, 2, 2, 1, 3])
  expect triangles.translate(input, strip).triangles == :bits8([0, 1, 2, 2, 1, 3])
}

test "two strips" {
  input: List<u8> = [0, 1, 2, 255, 3, 4, 5]
  options = Options { ..strip, output_color: :first }
  mesh = triangles.translate(input, options, table: [5, 3, 1, 0, 2, 4])
  expect mesh.triangles == :bits8([1, 5, 3, 4, 0, 2])
  expect mesh.origin(0) == Origin { shape: 0, face: 0 }
  expect mesh.origin(1) == Origin { shape: 1, face: 0 }
}

test "a wireframe" {
  input: List<u16> = [0, 1, 2, 3]
  options = Options { ..strip, topology: :quads, wireframe: true }
  mesh = triangles.translate(input, options, table: [10, 20, 30, 40])
  expect mesh.triangles == :bits8([10, 20, 40, 20, 30, 40])
  expect mesh.edges == :bits8([10, 20, 40, 10, 20, 30, 30, 40])
}

test "spare entries" {
  input: List<u32> = [4, 1, 2, 3]
  options = Options { ..strip, topology: :fan }
  mesh = triangles.translate(input, options, table: [9, 8, 7, 6, 5, 4, 3, 2])
  expect mesh.triangles == :bits8([5, 8, 7, 5, 7, 6])
}

test "a missing entry, even for an index that no triangle uses" {
  input: List<u16> = [0, 1, 2, 2, 1, 7, 9]
  expect triangles.translate(input, plain_triangles, table: [2, 0, 1]) fails :missing_entry(5)

  unfinished: List<u16> = [0, 1, 2, 3]
  expect triangles.translate(unfinished, plain_triangles, table: [2, 0, 1]) fails :missing_entry(3)
}

test "an empty table" {
  input: List<u16> = [0, 1, 2]
  expect triangles.translate(input[..0], strip, table: []) == triangles.translate(input[..0], strip)
  expect triangles.translate(input[..0], strip, table: []).triangles == :bits8([])
  expect triangles.translate(input, strip, table: []) fails :missing_entry(0)
}

test "a marker needs no entry, but counts toward a position" {
  input: List<u16> = [0xffff, 0xffff, 0]
  expect triangles.translate(input[..2], strip, table: []).shapes.size == 2
  expect triangles.translate(input, strip, table: []) fails :missing_entry(2)
  expect triangles.translate(input, Options { ..strip, restart: :off }, table: [
    7,
  ]) fails :missing_entry(0)
}

test "a triangle is removed if the table merges two of its corners" {
  input: List<u16> = [0, 1, 2, 3, 4]
  mesh =
    triangles.translate(input, Options { ..strip, wireframe: true }, table: [70_000, 5, 5, 6, 7])
  expect mesh.triangles == :bits8([5, 6, 7])
  expect mesh.edges == :bits8([5, 6, 6, 7, 7, 5])
  expect mesh.origin(0) == Origin { shape: 0, face: 2 }
}

test "if the table removes half of a quadrilateral, the other half has all three edges" {
  input: List<u16> = [0, 1, 2, 3]
  options = Options { ..strip, topology: :quads, wireframe: true }
  mesh = triangles.translate(input, options, table: [10, 20, 20, 40])
  expect mesh.triangles == :bits8([10, 20, 40])
  expect mesh.edges == :bits8([10, 20, 20, 40, 40, 10])
}

test "the width goes by the new numbers that are drawn" {
  bytes: List<u8> = [0, 1, 2]
  expect triangles.translate(bytes, strip, table: [0, 1, 70_000]).triangles
    == :bits32([0, 1, 70_000])
  expect triangles.translate(bytes, strip, table: [0, 1, 2, 70_000]).triangles == :bits8([0, 1, 2])

  shorts: List<u16> = [300, 301, 302]
  table = List.filled_by(303, index => u32(index % 100))
  expect triangles.translate(shorts, strip, table).triangles == :bits8([0, 1, 2])
}

test "an entry is never taken for a marker" {
  input: List<u8> = [0, 1, 2]
  expect triangles.translate(input, strip, table: [0, 255, 2]).triangles == :bits16([0, 255, 2])
  expect triangles.translate(input, Options { ..strip, restart: :number(7) }, table: [
    0, 7, 2,
  ]).triangles == :bits8([0, 7, 2])
}

test "a marker is still one if the table has an entry for it" {
  input: List<u8> = [0, 1, 2, 3, 4, 0, 1]
  mesh =
    triangles.translate(input, Options { ..strip, restart: :number(3) }, table: [5, 6, 7, 8, 9])
  expect mesh.triangles == :bits8([5, 6, 7, 9, 5, 6])
}

test "with restarting off, all ones is looked up like any other index" {
  input: List<u8> = [253, 254, 255]
  table = List.filled_by(256, index => u32(255 - index))
  options = Options { ..plain_triangles, restart: :off }
  expect triangles.translate(input, options, table).triangles == :bits8([2, 1, 0])

  wide = triangles.translate(input, Options { ..options, least_width: :bits16 }, table)
  expect wide.triangles.le_bytes() == [2, 0, 1, 0, 0, 0]
  expect triangles.translate(input, plain_triangles, table).triangles == :bits8([])
}
