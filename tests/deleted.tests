// Examples of tables that mark deleted vertices.

import ../triangles { Options }
import ./common { plain_triangles, strip }

const x: u32 = 4_294_967_295

test "an index that names a deleted vertex is refused, however many are deleted" {
  input: List<u16> = [0, 1, 2, 2, 3, 4]
  expect triangles.translate(input, plain_triangles, table: [0, 1, 2, x, x]) fails :missing_entry(4)
  expect triangles.translate(input, plain_triangles, table: [x, x, x, x, x]) fails :missing_entry(0)
  expect triangles.translate(input, plain_triangles, table: [0, 1, 2, 3, x]) fails :missing_entry(5)
}

test "the earliest position is given, whether its entry is deleted or past the table's end" {
  input: List<u16> = [0, 1, 2, 2, 3, 4]
  expect triangles.translate(input, plain_triangles, table: [0, 1, 2, x]) fails :missing_entry(4)

  swapped: List<u16> = [0, 1, 2, 2, 4, 3]
  expect triangles.translate(swapped, plain_triangles, table: [0, 1, 2, x]) fails :missing_entry(4)
}

test "a deleted vertex is refused even if no triangle uses it" {
  input: List<u16> = [0, 1, 2, 3]
  expect triangles.translate(input, plain_triangles, table: [0, 1, 2, x]) fails :missing_entry(3)
}

test "a deleted vertex that no index names does no harm, and a marker names none" {
  table: List<u32> = [0, x, 1, 2]
  one: List<u16> = [0, 2, 3]
  expect triangles.translate(one, plain_triangles, table).triangles == :bits8([0, 1, 2])

  two: List<u16> = [0, 2, 3, 1, 3, 2, 0]
  expect triangles.translate(two, Options { ..strip, restart: :number(1) }, table).triangles
    == :bits8([0, 1, 2, 2, 1, 0])
}

test "an entry that no width can hold is missing, whether or not it would be drawn" {
  table: List<u32> = [0, 1, 2, 0xffff_ffff]
  drawn: List<u32> = [0, 1, 3]
  expect triangles.translate(drawn, strip, table) fails :missing_entry(2)

  removed: List<u32> = [3, 3, 0, 0, 1, 2, 0xffff_ffff, 3]
  expect triangles.translate(removed, strip, table) fails :missing_entry(0)

  short: List<u32> = [0, 1, 2, 3]
  expect triangles.translate(short, strip, table: [0, 1, 0xffff_ffff]) fails :missing_entry(2)
}

test "the entry just below a deleted vertex's is a vertex like any other" {
  input: List<u32> = [0, 1, 2]
  expect triangles.translate(input, strip, table: [0, 1, 0xffff_fffe]).triangles
    == :bits32([0, 1, 0xffff_fffe])
}

test "a fold doesn't hide a deleted vertex" {
  input: List<u16> = [0, 1, 0, 2]
  quads = Options { ..strip, topology: :quads }
  expect triangles.translate(input, quads, table: [0, 1, 2]).triangles == :bits8([])
  expect triangles.translate(input, quads, table: [0, 1, x]) fails :missing_entry(3)
}
