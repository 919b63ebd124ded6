// A plain version, written from OpenGL's definitions. It shares only types with the package.

import ../triangles { ColorCorner, Options, Origin, Topology, Width }

pub data Triangle { corners: List<u32>, positions: List<Int>, origin: Origin }

// A face's corners in the order that gives its facing, and its color corner, all as positions.
pub data Face { corners: List<Int>, color: Int }

data Side { ends: [u32; 2], faces: List<Int> = [] }

pub fn triangles(
  input: [u32],
  marker: u32?,
  options: Options,
  table: [u32]? = none,
) -> List<Triangle> {
  var found = List<Triangle>()
  for shape, vertices in shapes(input, marker) {
    for number, face in faces(options.topology, options.input_color, vertices.size) {
      if is_folded(face.corners.map(position => new_number(vertices[position], table))) { continue }
      for positions in cut(face, options.output_color) {
        corners = positions.map(position => new_number(vertices[position], table))
        if Set.of(corners).size == 3 {
          found.push(Triangle { corners, positions, origin: Origin { shape, face: number } })
        }
      }
    }
  }

  found
}

fn is_folded(ring: [u32]) -> Bool { ring is [a, b, c, d] and (a == c or b == d) }

fn new_number(vertex: u32, table: [u32]?) -> u32 {
  if table is some(entries) { entries[vertex] } else { vertex }
}

// The position of the earliest index that needs an entry and has none, or a deleted one.
pub fn missing_entry(input: [u32], marker: u32?, table: [u32]?) -> Int? {
  entries = try table
  input.find_where(index => index != marker and entries.get(index) is none | some(4_294_967_295))
}

// Lists each side of the triangles once, apart from those that two halves of a face share.
pub fn edges(triangles: [Triangle]) -> List<u32> {
  // A side is known by its shape and the positions of its ends.
  var sides = Map<(Int, Int, Int), Side>()
  for triangle in triangles {
    for (from, to) in [(0, 1), (1, 2), (2, 0)] {
      (p, q) = (triangle.positions[from], triangle.positions[to])
      ends = [triangle.corners[from], triangle.corners[to]]
      edit side = sides.get_or_insert((triangle.origin.shape, min(p, q), max(p, q)), Side { ends })
      side.faces.push(triangle.origin.face)
    }
  }

  sides.values()
    .filter(side => Set.of(side.faces).size == side.faces.size)
    .flat_map(side => side.ends.list())
}

// Returns none if no width will do.
pub fn bytes_per_index(vertices: [u32], least: Width) -> Int? {
  if least is :bits8 and vertices.all(vertex => vertex < 255) { return 1 }
  if least is not :bits32 and vertices.all(vertex => vertex < 65_535) { return 2 }
  if vertices.all(vertex => vertex < 4_294_967_295) { return 4 }
  none
}

pub fn shapes(input: [u32], marker: u32?) -> List<List<u32>> {
  var found = List<List<u32>>(), current = List<u32>()
  for index in input {
    if index == marker { found.push(current.take()) } else { current.push(index) }
  }

  if not current.is_empty() { found.push(current) }
  found
}

pub fn faces(topology: Topology, color: ColorCorner, size: Int) -> List<Face> {
  var found = List<Face>()
  for i in 0..size {
    corners: List<Int> = match topology {
      :strip => if i % 2 == 0 { [i, i + 1, i + 2] } else { [i + 1, i, i + 2] }
      :fan => [0, i + 1, i + 2]
      :quads => [4 * i, 4 * i + 1, 4 * i + 2, 4 * i + 3]
      :quad_strip => [2 * i, 2 * i + 1, 2 * i + 3, 2 * i + 2]
      :triangles => [3 * i, 3 * i + 1, 3 * i + 2]
    }

    if corners.any(position => position >= size) { break }

    // The first or the last corner to appear in the input, though never a fan's hub.
    in_order = corners.sorted()
    first = if topology is :fan { in_order[1] } else { in_order[0] }
    found.push(Face {
      corners,
      color: if color is :first { first } else { in_order[in_order.size - 1] },
    })
  }

  found
}

fn cut(face: Face, output_color: ColorCorner) -> List<List<Int>> {
  var ring = copy face.corners
  while ring[0] != face.color { ring.rotate_left(1) }

  List.filled_by(ring.size - 2, i => {
    var corners: List<Int> = [ring[0], ring[i + 1], ring[i + 2]]
    if output_color is :last { corners.rotate_left(1) }
    corners
  })
}
