// Examples of tables that mark deleted vertices.

import ../triangles { Options }

const x: u32 = 4_294_967_295
const strip = Options { topology: :strip, input_color: :last, output_color: :last }
const plain_triangles = Options { ..strip, topology: :triangles }

test "an index that names a deleted vertex is refused, however many are deleted" {
  input: List<u16> = [0, 1, 2, 2, 3, 4]
  expect triangles.translate(input, plain_triangles, table: [0, 1, 2, x, x]) fails :missing_entry(4)
  expect triangles.translate(input, plain_triangles, table: [x, x, x, x, x]) fails :missing_entry(0)
  expect triangles.translate(input, plain_triangles, table: [0, 1, 2, 3, x]) fails :missing_entry(5)
}

test "the earliest position is given, whether its entry is deleted or past the table's end" {
  input: List<u16> = [0, 1, 2, 2, 3, 4]
  expect triangles.translate(input, plain_triangles, table: [0, 1, 2, x]) fails :missing_entry(4)

  swapped: List<u16> = [0, 1, 2, 2, 4, 3]
  expect triangles.translate(swapped, plain_triangles, table: [0, 1, 2, x]) fails :missing_entry(4)
}

test "a deleted vertex is refused even if no triangle uses it" {
  input: List<u16> = [0, 1, 2, 3]
  expect triangles.translate(input, plain_triangles, table: [0, 1, 2, x]) fails :missing_entry(3)
}

test "a deleted vertex that no index names does no harm, and a marker names none" {
  table: List<u32> = [0, x, 1, 2]
  one: List<u16> = [0, 2, 3]
  expect triangles.translate(one, plain_triangles, table).triangles == :bits8([0, 1, 2])

  two: List<u16> = [0, 2, 3, 1, 3, 2, 0]
  expect triangles.translate(two, Options { ..strip, restart: :number(1) }, table).triangles
    == :bits8([0, 1, 2, 2, 1, 0])
}
