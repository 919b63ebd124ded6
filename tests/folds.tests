// Examples of quadrilaterals that have the same vertex at two opposite corners.

import ../triangles { ColorCorner, Options, SceneOptions, Stretch, translate_scene }
import ./common { indexed, last }

const quads = Options { topology: :quads, input_color: :last, output_color: :last, wireframe: true }

// The quad strips `0 1 2 3` and `4 5 6 7`, with two indices repeated between them.
const joined: List<u16> = [0, 1, 2, 3, 3, 4, 4, 5, 6, 7]

test "nothing bridges the gap between two joined quad strips" {
  mesh = triangles.translate(joined, Options { ..quads, topology: :quad_strip })
  expect mesh.triangles == :bits8([2, 0, 3, 0, 1, 3, 6, 4, 7, 4, 5, 7])
  expect mesh.faces == [0, 0, 3, 3]
  expect mesh.edges == :bits8([2, 0, 3, 2, 0, 1, 1, 3, 6, 4, 7, 6, 4, 5, 5, 7])
}

test "nothing bridges it in a scene either" {
  stretch = Stretch { list: :bits16(joined), count: 10, base: 10 }
  draw = indexed(:quad_strip, stretch)
  scene = translate_scene([draw], SceneOptions { ..last, wireframe: true })
  expect scene.triangles == :bits8([12, 10, 13, 10, 11, 13, 16, 14, 17, 14, 15, 17])
  expect scene.faces == [0, 0, 3, 3]
  expect scene.edges == :bits8([12, 10, 13, 12, 10, 11, 11, 13, 16, 14, 17, 16, 14, 15, 15, 17])
}

test "a fold along either diagonal gives nothing, whichever corner colors it" {
  options = Options { ..quads, input_color: each(ColorCorner.all) }
  folded: List<u16> = [0, 1, 2, 1]
  square: List<u16> = [0, 1, 2, 3]
  for mesh in [
    triangles.translate(folded, options),
    triangles.translate(square, options, table: [0, 1, 0, 2]),
  ] {
    expect mesh.triangles == :bits8([]) and mesh.edges == :bits8([])
  }
}

test "a quadrilateral with two neighboring corners the same isn't folded" {
  input: List<u16> = [0, 1, 2, 2]
  mesh = triangles.translate(input, quads)
  expect mesh.triangles == :bits8([0, 1, 2])
  expect mesh.edges == :bits8([0, 1, 1, 2, 2, 0])
}

test "a folded quadrilateral doesn't widen the output" {
  input: List<u16> = [300, 4, 300, 5, 0, 1, 2, 3]
  mesh = triangles.translate(input, quads)
  expect mesh.triangles == :bits8([0, 1, 3, 1, 2, 3])
  expect mesh.faces == [1, 1]
}

test "a folded quadrilateral isn't refused for its range" {
  input: List<u32> = [0xffff_ffff, 0, 0xffff_ffff, 1, 10, 11, 12, 13]
  expect triangles.translate(input, Options { ..quads, restart: :off }).triangles
    == :bits8([10, 11, 13, 11, 12, 13])

  // With either base, the first quadrilateral is out of range.
  stretch = Stretch { list: :bits32(input), count: 8, restart: :off, base: each(0, -10) }
  draw = indexed(:quads, stretch)
  scene = translate_scene([draw], last)
  expect scene.triangles.width() == :bits8 and scene.faces == [1, 1]
}

test "a table folds the middle of a quad strip" {
  input: List<u16> = [0, 1, 2, 3, 4, 5, 6, 7]
  table: List<u32> = [0, 1, 2, 3, 3, 5, 6, 7]
  mesh = triangles.translate(input, Options { ..quads, topology: :quad_strip }, table)
  expect mesh.triangles == :bits8([2, 0, 3, 0, 1, 3, 6, 3, 7, 3, 5, 7])
  expect mesh.faces == [0, 0, 2, 2]
  expect mesh.edges == :bits8([2, 0, 3, 2, 0, 1, 1, 3, 6, 3, 7, 6, 3, 5, 5, 7])
}
