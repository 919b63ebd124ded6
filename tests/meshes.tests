// Examples of translating one list, without a table.

import ../triangles { Options, Origin, Problem, translate }
import ./common { plain_triangles, strip }

test "a strip's flips start again after a marker" {
  input: List<u16> = [0, 1, 2, 0xffff, 3, 4, 5, 6]
  expect translate(input, strip).triangles == :bits8([0, 1, 2, 3, 4, 5, 5, 4, 6])
}

test "a fan gets a new hub after a marker" {
  input: List<u8> = [0, 1, 2, 3, 0xff, 4, 5, 6, 7]
  mesh = translate(input, Options { ..strip, topology: :fan })
  expect mesh.triangles == :bits8([0, 1, 2, 0, 2, 3, 4, 5, 6, 4, 6, 7])
}

test "strips that are stitched by repeated indices come apart, and keep their facing" {
  input: List<u8> = [0, 1, 2, 2, 3, 3, 4, 5]
  expect translate(input, strip).triangles == :bits8([0, 1, 2, 4, 3, 5])
}

test "a quadrilateral with a repeated corner becomes one triangle" {
  input: List<u8> = [0, 1, 2, 2]
  mesh = translate(input, Options { topology: :quads, input_color: :last, output_color: :first })
  expect mesh.triangles == :bits8([2, 0, 1])
}

test "an input with no faces gives an empty list" {
  input: List<u32> = each([], [70_000, 70_001], [0xffff_ffff, 0xffff_ffff, 0xffff_ffff])
  expect translate(input, strip).triangles == :bits8([])
}

test "the output is wider than the input if a vertex would become a marker" {
  bytes: List<u8> = [0, 1, 0xff]
  expect translate(bytes, Options { ..strip, restart: :off }).triangles == :bits16([0, 1, 0xff])

  shorts: List<u16> = [0, 1, 0xffff]
  expect translate(shorts, Options { ..strip, restart: :number(7) }).triangles
    == :bits32([0, 1, 0xffff])
}

test "a marker that's too large for the input's type isn't cut down to fit" {
  input: List<u8> = [0, 1, 2]
  expect translate(input, Options { ..strip, restart: :number(0x101) }).triangles
    == :bits8([0, 1, 2])
}

test "a vertex that no width can hold is refused" {
  input: List<u32> = [0, 1, 0xffff_ffff]
  expect translate(input, Options { ..strip, restart: :off }) fails :vertex_too_large
}

test "each refusal gives its own reason" {
  expect "{Problem.too_many_indices}" == "the input has more than 4294967295 indices"
  expect "{Problem.missing_entry(5)}" == "the table has no entry for the index at position 5"
  expect "{Problem.vertex_too_large}"
    == "a triangle uses vertex 4294967295, which is the marker of the widest output"
}

test "the map counts the shapes and faces that gave no triangle" {
  input: List<u8> = [0, 1, 2, 0xff, 0xff, 3, 4, 0xff, 5, 5, 6, 7, 0xff]
  mesh = translate(input, strip)
  expect mesh.shapes.map(shape => (shape.start, shape.end)) == [(0, 3), (4, 4), (5, 7), (8, 12)]
  expect mesh.origin(0) == Origin { shape: 0, face: 0 }
  expect mesh.origin(1) == Origin { shape: 3, face: 1 }
  expect mesh.origin(each(Int.min_value(), -1, 2, 3, 1 << 32, Int.max_value())) is none
}

test "both halves of a quadrilateral map to one face" {
  input: List<u8> = [0, 1, 2, 3, 4, 5, 6, 7, 8, 9, 10, 11]
  expect translate(input, Options { ..strip, topology: :quads }).faces == [0, 0, 1, 1, 2, 2]
}

test "a wireframe lists a shared side once, and leaves out a quadrilateral's cut" {
  input: List<u8> = [0, 1, 2, 3]
  options = Options { topology: :strip, input_color: :first, output_color: :first, wireframe: true }
  expect translate(input, options).edges == :bits8([0, 1, 1, 2, 2, 0, 1, 3, 3, 2])
  expect translate(input, Options { ..options, topology: :quads }).edges
    == :bits8([0, 1, 1, 2, 2, 3, 3, 0])
  expect translate(input, strip).edges is none
}

test "a wireframe doesn't show the stitch between two strips" {
  input: List<u8> = [0, 1, 2, 2, 3, 3, 4, 5]
  mesh = translate(input, Options { ..strip, wireframe: true })
  expect mesh.edges == :bits8([0, 1, 1, 2, 2, 0, 4, 3, 3, 5, 5, 4])
}

test "a wireframe joins two vertices twice if a shape comes back to them" {
  options = Options { topology: :fan, input_color: :last, output_color: :last, wireframe: true }
  closed_fan: List<u8> = [0, 1, 2, 3, 1]
  expect translate(closed_fan, options).edges == :bits8([0, 1, 1, 2, 2, 0, 2, 3, 3, 0, 3, 1, 1, 0])

  // The second 2 makes the strip turn a corner.
  turning: List<u8> = [0, 1, 2, 3, 2, 4]
  expect translate(turning, Options { ..options, topology: :strip }).edges
    == :bits8([0, 1, 1, 2, 2, 0, 1, 3, 3, 2, 2, 3, 3, 4, 4, 2])

  // Each of these neighbors loses a half, and they share the side from 0 to 2.
  pinched: List<u8> = [0, 1, 0, 2, 0, 3]
  expect translate(pinched, Options { ..options, topology: :quad_strip }).edges
    == :bits8([0, 1, 1, 2, 2, 0, 0, 2, 2, 3, 3, 0])
}

test "plain triangles follow the rules for markers, repeated corners and unfinished faces" {
  input: List<u16> = [0, 1, 2, 3, 3, 4, 2, 1, 5, 6, 0xffff, 7, 8, 9]
  options = Options {
    topology: :triangles,
    input_color: :last,
    output_color: :first,
    wireframe: true,
  }

  mesh = translate(input, options)
  expect mesh.triangles == :bits8([2, 0, 1, 5, 2, 1, 9, 7, 8])
  expect mesh.edges == :bits8([2, 0, 0, 1, 1, 2, 5, 2, 2, 1, 1, 5, 9, 7, 7, 8, 8, 9])
  expect mesh.origin(0) == Origin { shape: 0, face: 0 }
  expect mesh.origin(1) == Origin { shape: 0, face: 2 }
  expect mesh.origin(2) == Origin { shape: 1, face: 0 }

  wide = translate(input, Options { ..options, least_width: :bits16 })
  expect wide.triangles == :bits16([2, 0, 1, 5, 2, 1, 9, 7, 8])
  expect wide.edges == :bits16([2, 0, 0, 1, 1, 2, 5, 2, 2, 1, 1, 5, 9, 7, 7, 8, 8, 9])
}

test "the least width applies to an empty output too" {
  input: List<u32> = each([], [1], [70_000, 70_001])
  expect translate(input, Options { ..strip, least_width: :bits16 }).triangles == :bits16([])
  expect translate(input, Options { ..strip, least_width: :bits32 }).triangles == :bits32([])
}

test "the output is still wider than the least width if it has to be" {
  input: List<u32> = [0, 1, 65_535]
  expect translate(input, Options { ..strip, least_width: :bits16 }).triangles
    == :bits32([0, 1, 65_535])
}

test "a quad strip that changes convention" {
  input: List<u16> = [0, 1, 2, 3, 4, 5, 6]
  options = Options { ..strip, topology: :quad_strip, input_color: :first, wireframe: true }
  mesh = translate(input, options)
  expect mesh.triangles == :bits8([1, 3, 0, 3, 2, 0, 3, 5, 2, 5, 4, 2])
  expect mesh.faces == [0, 0, 1, 1]
  expect mesh.edges == :bits8([1, 3, 0, 1, 3, 2, 2, 0, 3, 5, 5, 4, 4, 2])
}

test "the largest number does no harm in an unfinished face" {
  input: List<u32> = [0, 1, 2, 0xffff_ffff]
  expect translate(input, Options { ..plain_triangles, restart: :off }).triangles
    == :bits8([0, 1, 2])
  expect translate(input, Options { ..strip, restart: :off }) fails :vertex_too_large
}
