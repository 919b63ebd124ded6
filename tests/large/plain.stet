// A second plain version, written from OpenGL's definitions, which is quick enough for millions of
// indices. It shares only types with the package, and nothing with tests/plain.tests.

import triangles { ColorCorner, Options, Shape }

// What a mesh should hold. `origins` has each triangle's shape.
pub data Expected {
  corners: List<u32> = [],
  faces: List<u32> = [],
  origins: List<u32> = [],
  shapes: List<Shape> = [],
  ends: List<u32> = [],
}

pub fn expected_of(input: [u32], restart: u32?, options: Options) -> Expected {
  expected_with(input, input, restart, options)
}

// The markers are found in `input`, and the corners are taken from the same places in `numbers`.
pub fn expected_with(numbers: [u32], input: [u32], restart: u32?, options: Options) -> Expected {
  var expected = Expected {}, start = 0
  for at, index in input {
    if index == restart {
      expected.add_shape(numbers, start, at, options)
      start = at + 1
    }
  }

  if start < input.size { expected.add_shape(numbers, start, input.size, options) }
  expected
}

fn Expected.add_shape(edit self, input: [u32], start: Int, end: Int, options: Options) {
  shape = input[start..end]
  first_triangle = u32(@faces.size)
  var before = List<[Int; 3]>()
  for face in 0..shape.size {
    positions = ring(options, face)
    if positions.any(position => position >= shape.size) { break }

    halves = drawn_halves(shape, positions, options.output_color)
    for half in halves {
      @faces.push(u32(face))
      @origins.push(u32(@shapes.size))
      for at, from in half {
        @corners.push(shape[from])
        to = half[(at + 1) % 3]
        if options.wireframe
            and not (any_goes_along(halves, to, from) or any_goes_along(before, to, from)) {
          @ends.extend([shape[from], shape[to]])
        }
      }
    }

    before = halves
  }

  @shapes.push(Shape {
    start: u32(start),
    end: u32(end),
    first_triangle,
    end_triangle: u32(@faces.size),
  })
}

// The positions of a face's corners from its color corner, by OpenGL's definitions.
fn ring(options: Options, face: Int) -> List<Int> {
  (corners, first, last): (List<Int>, Int, Int) = match options.topology {
    :strip => ([face + face % 2, face + 1 - face % 2, face + 2], face % 2, 2)
    :fan => ([0, face + 1, face + 2], 1, 2)
    :quads => ([4 * face, 4 * face + 1, 4 * face + 2, 4 * face + 3], 0, 3)
    :quad_strip => ([2 * face, 2 * face + 1, 2 * face + 3, 2 * face + 2], 0, 2)
    :triangles => ([3 * face, 3 * face + 1, 3 * face + 2], 0, 2)
  }

  color = if options.input_color is :first { first } else { last }
  corners[color..] + corners[..color]
}

// Returns the triangles of a face that have three different corners, as positions in the shape. A
// folded quadrilateral has none.
fn drawn_halves(shape: [u32], positions: [Int], output_color: ColorCorner) -> List<[Int; 3]> {
  if positions is [p, q, r, s] and (shape[p] == shape[r] or shape[q] == shape[s]) { return [] }

  var halves = List<[Int; 3]>()
  for half in 0..positions.size - 2 {
    (a, b, c) = (positions[0], positions[half + 1], positions[half + 2])
    if shape[a] == shape[b] or shape[b] == shape[c] or shape[c] == shape[a] { continue }
    halves.push(if output_color is :first { [a, b, c] } else { [b, c, a] })
  }

  halves
}

// Two triangles that face the same way go along the side that they share in opposite directions.
fn any_goes_along(halves: [[Int; 3]], from: Int, to: Int) -> Bool {
  halves.any(half => [0, 1, 2].any(at => half[at] == from and half[(at + 1) % 3] == to))
}

// The sides of the faces that are drawn. This goes by the faces alone, and not by their halves.
pub fn outline_of(input: [u32], options: Options, expected: Expected) -> Set<(u32, u32)> {
  var outline = Set<(u32, u32)>()
  for triangle, face in expected.faces {
    shape = input[expected.shapes[expected.origins[triangle]].start..]
    positions = ring(options, face)
    for at, position in positions {
      (from, to) = (shape[position], shape[positions[(at + 1) % positions.size]])
      if from != to { outline.add(undirected(from, to)) }
    }
  }

  outline
}

pub fn undirected(from: u32, to: u32) -> (u32, u32) { (min(from, to), max(from, to)) }
