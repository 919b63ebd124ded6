// How a shape's indices make faces, and how a face is cut into triangles. Everything here is about
// positions, which count indices from the start of the shape, and not about vertex numbers.

// A face has `corners` corners, and each face after the first takes `stride` more indices.
pub table Topology | corners: Int | stride: Int {
  strip            | 3            | 1
  fan              | 3            | 1
  quads            | 4            | 4
  quad_strip       | 4            | 2
}

// Which corner supplies a face's color. Graphics APIs call it the provoking vertex.
pub type ColorCorner = first | last

// All that decides which indices become which corners.
pub data Layout { topology: Topology, input_color: ColorCorner, output_color: ColorCorner }

pub fn triangles_per_face(topology: Topology) -> Int { topology.corners - 2 }

// Returns the positions of the corners of a shape's triangle, given its number in the shape.
pub fn triangle(layout: Layout, number: Size) -> [Int; 3] {
  spec topology = layout.topology
  spec its_face = if topology is :strip | :fan { number } else { number / 2 }

  claim faces_front(topology, result)
  claim result[if layout.output_color is :first { 0 } else { 2 }]
    == provoking_vertex(topology, layout.input_color, its_face)
  claim every position in result { is_corner_of(topology, its_face, position) }

  per_face = triangles_per_face(layout.topology)
  ring = ring_from_color(layout.topology, layout.input_color, number / per_face)

  // A quadrilateral is cut through its color corner, so that both halves have it.
  (second, third) = if number % per_face == 0 { (ring[1], ring[2]) } else { (ring[2], ring[3]) }
  match layout.output_color {
    :first => [ring[0], second, third]
    :last => [second, third, ring[0]]
  }
}

// Goes once around a face from its color corner. A triangle ends where it began.
fn ring_from_color(topology: Topology, color: ColorCorner, face: Size) -> [Int; 4] {
  at = face * topology.stride
  match (topology, color) {
    (:strip, :first) if face % 2 == 0 => [at, at + 1, at + 2, at]
    (:strip, :first) => [at, at + 2, at + 1, at]
    (:strip, :last) if face % 2 == 0 => [at + 2, at, at + 1, at + 2]
    (:strip, :last) => [at + 2, at + 1, at, at + 2]
    (:fan, :first) => [at + 1, at + 2, 0, at + 1]
    (:fan, :last) => [at + 2, 0, at + 1, at + 2]
    (:quads, :first) => [at, at + 1, at + 2, at + 3]
    (:quads, :last) => [at + 3, at, at + 1, at + 2]
    (:quad_strip, :first) => [at, at + 1, at + 3, at + 2]
    (:quad_strip, :last) => [at + 3, at + 2, at, at + 1]
  }
}

// OpenGL's table of provoking vertices, counting from 0.
spec fn provoking_vertex(topology: Topology, color: ColorCorner, face: Int) -> Int {
  match topology {
    :strip => if color is :first { face } else { face + 2 }
    :fan => if color is :first { face + 1 } else { face + 2 }
    :quads => if color is :first { 4 * face } else { 4 * face + 3 }
    :quad_strip => if color is :first { 2 * face } else { 2 * face + 3 }
  }
}

spec fn is_corner_of(topology: Topology, face: Int, position: Int) -> Bool {
  match topology {
    :strip => face <= position <= face + 2
    :fan => position == 0 or face + 1 <= position <= face + 2
    :quads => 4 * face <= position <= 4 * face + 3
    :quad_strip => 2 * face <= position <= 2 * face + 3
  }
}

// A triangle faces the same way as its shape if its corners come in the order of the shape's rim,
// starting from any of them.
spec fn faces_front(topology: Topology, corners: [Int; 3]) -> Bool {
  a = place_on_rim(topology, corners[0])
  b = place_on_rim(topology, corners[1])
  c = place_on_rim(topology, corners[2])
  a < b < c or b < c < a or c < a < b
}

// The rim of a strip comes in along its even positions, and goes out along its odd ones.
spec fn place_on_rim(topology: Topology, position: Int) -> Int {
  if topology is :strip | :quad_strip and position % 2 == 0 { -position } else { position }
}
