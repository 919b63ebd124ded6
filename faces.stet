// How a shape's indices make faces, and how a face is cut into triangles. Everything here is about
// positions, which count indices from the start of the shape, and not about vertex numbers.

// A face has `corners` corners, and each face after the first takes `stride` more indices.
pub table Topology | corners: Int | stride: Int {
  strip            | 3            | 1
  fan              | 3            | 1
  quads            | 4            | 4
  quad_strip       | 4            | 2
  triangles        | 3            | 3
}

// Which corner supplies a face's color. Graphics APIs call it the provoking vertex.
pub type ColorCorner = first | last

// All that decides which indices become which corners.
pub data Layout { topology: Topology, input_color: ColorCorner, output_color: ColorCorner }

pub fn triangles_per_face(topology: Topology) -> Int { topology.corners - 2 }

// Returns the positions of the corners of a shape's triangle, given its number in the shape.
pub fn triangle(layout: Layout, number: Size) -> [Int; 3] {
  spec topology = layout.topology
  spec its_face = if topology is :strip | :fan | :triangles { number } else { number / 2 }

  claim faces_front(topology, result)
  claim result[if layout.output_color is :first { 0 } else { 2 }]
    == provoking_vertex(topology, layout.input_color, its_face)
  claim every position in result { is_corner_of(topology, its_face, position) }
  claim every corner in 0..3 {
    0 <= result[corner] <= provoking_vertex(topology, :last, its_face)
  }

  claim every corner in 0..3 { result[corner] == position_of(layout, number, corner) }

  per_face = triangles_per_face(layout.topology)
  ring = ring_from_color(layout.topology, layout.input_color, number / per_face)

  // A quadrilateral is cut through its color corner, so that both halves have it.
  (second, third) = if number % per_face == 0 { (ring[1], ring[2]) } else { (ring[2], ring[3]) }
  match layout.output_color {
    :first => [ring[0], second, third]
    :last => [second, third, ring[0]]
  }
}

// Goes once around a face from its color corner. A triangle ends where it began.
fn ring_from_color(topology: Topology, color: ColorCorner, face: Size) -> [Int; 4] {
  at = face * topology.stride
  match (topology, color) {
    (:strip, :first) if face % 2 == 0 => [at, at + 1, at + 2, at]
    (:strip, :first) => [at, at + 2, at + 1, at]
    (:strip, :last) if face % 2 == 0 => [at + 2, at, at + 1, at + 2]
    (:strip, :last) => [at + 2, at + 1, at, at + 2]
    (:fan, :first) => [at + 1, at + 2, 0, at + 1]
    (:fan, :last) => [at + 2, 0, at + 1, at + 2]
    (:quads, :first) => [at, at + 1, at + 2, at + 3]
    (:quads, :last) => [at + 3, at, at + 1, at + 2]
    (:quad_strip, :first) => [at, at + 1, at + 3, at + 2]
    (:quad_strip, :last) => [at + 3, at + 2, at, at + 1]
    (:triangles, :first) => [at, at + 1, at + 2, at]
    (:triangles, :last) => [at + 2, at, at + 1, at + 2]
  }
}

// Each of a quadrilateral's four sides is a side of just one of its halves, and their third sides
// are the same cut, in opposite directions. So if it's convex, they cover it and don't overlap.
pub proof fn halves_cover_their_face(layout: Layout, face: Int) {
  require layout.topology is :quads | :quad_strip, face >= 0

  claim every k in 0..4 {
    from = around(layout.topology, face, k)
    to = around(layout.topology, face, (k + 1) % 4)
    goes_along(layout, 2 * face, from, to) != goes_along(layout, 2 * face + 1, from, to)
  }

  spec color = provoking_vertex(layout.topology, layout.input_color, face)
  spec opposite = around(layout.topology, face, (color_place(layout, face) + 2) % 4)
  claim goes_along(layout, 2 * face, opposite, color)
  claim goes_along(layout, 2 * face + 1, color, opposite)
}

// What `triangle` gives for one corner, in the form that the other claims use. It goes around the
// face from the color corner, and a quadrilateral's second half skips a corner.
pub spec fn position_of(layout: Layout, number: Int, corner: Int) -> Int {
  opaque

  face = face_of(layout.topology, number)
  turn = if layout.output_color is :first { corner } else { (corner + 1) % 3 }
  place = color_place(layout, face) + turn
  if layout.topology is :strip | :fan | :triangles {
    return around(layout.topology, face, place % 3)
  }

  around(layout.topology, face, (place + if turn == 0 { 0 } else { number % 2 }) % 4)
}

pub spec fn face_of(topology: Topology, number: Int) -> Int {
  if topology is :strip | :fan | :triangles { number } else { number / 2 }
}

// How many triangles the complete faces of a shape of `size` indices are cut into.
pub spec fn triangle_count(topology: Topology, size: Int) -> Int {
  match topology {
    :strip | :fan => max(size - 2, 0)
    :quads => 2 * (size / 4)
    :quad_strip => 2 * max(size / 2 - 1, 0)
    :triangles => size / 3
  }
}

// Whether the side that leaves a corner of the triangle `number` is also a side of `other`.
pub spec fn shares_side(layout: Layout, number: Int, corner: Int, other: Int) -> Bool {
  from = position_of(layout, number, corner)
  to = position_of(layout, number, (corner + 1) % 3)
  goes_along(layout, other, from, to) or goes_along(layout, other, to, from)
}

// Whether `other`, if it's drawn, keeps a side of `number` out of the wireframe. Either it has
// listed that side already, or the side is the cut through their quadrilateral.
pub spec fn hides_side(layout: Layout, number: Int, corner: Int, other: Int) -> Bool {
  opaque

  is_same_face = face_of(layout.topology, other) == face_of(layout.topology, number)
  (other < number or other > number and is_same_face) and shares_side(layout, number, corner, other)
}

// Whether one of a triangle's sides runs from one position to the other.
spec fn goes_along(layout: Layout, number: Int, from: Int, to: Int) -> Bool {
  a = position_of(layout, number, 0)
  b = position_of(layout, number, 1)
  c = position_of(layout, number, 2)
  a == from and b == to or b == from and c == to or c == from and a == to
}

// A face's corners in OpenGL's order, which gives its facing.
pub spec fn around(topology: Topology, face: Int, k: Int) -> Int {
  match topology {
    :strip => if k == 2 or face % 2 == 0 { face + k } else { face + 1 - k }
    :fan => if k == 0 { 0 } else { face + k }
    :quads => 4 * face + k
    :quad_strip => if k < 2 { 2 * face + k } else { 2 * face + 5 - k }
    :triangles => 3 * face + k
  }
}

// Where the color corner is in that order.
spec fn color_place(layout: Layout, face: Int) -> Int {
  match (layout.topology, layout.input_color) {
    (:strip, :first) => face % 2
    (:fan, :first) => 1
    (_, :first) => 0
    (:quads, :last) => 3
    (_, :last) => 2
  }
}

// OpenGL's table of provoking vertices, counting from 0.
pub spec fn provoking_vertex(topology: Topology, color: ColorCorner, face: Int) -> Int {
  match topology {
    :strip => if color is :first { face } else { face + 2 }
    :fan => if color is :first { face + 1 } else { face + 2 }
    :quads => if color is :first { 4 * face } else { 4 * face + 3 }
    :quad_strip => if color is :first { 2 * face } else { 2 * face + 3 }
    :triangles => if color is :first { 3 * face } else { 3 * face + 2 }
  }
}

pub spec fn is_corner_of(topology: Topology, face: Int, position: Int) -> Bool {
  match topology {
    :strip => face <= position <= face + 2
    :fan => position == 0 or face + 1 <= position <= face + 2
    :quads => 4 * face <= position <= 4 * face + 3
    :quad_strip => 2 * face <= position <= 2 * face + 3
    :triangles => 3 * face <= position <= 3 * face + 2
  }
}

// A triangle faces the same way as its shape if its corners come in the order of the shape's rim,
// starting from any of them.
pub spec fn faces_front(topology: Topology, corners: [Int]) -> Bool {
  require corners.size == 3

  a = place_on_rim(topology, corners[0])
  b = place_on_rim(topology, corners[1])
  c = place_on_rim(topology, corners[2])
  a < b < c or b < c < a or c < a < b
}

// The rim of a strip comes in along its even positions, and goes out along its odd ones.
spec fn place_on_rim(topology: Topology, position: Int) -> Int {
  if topology is :strip | :quad_strip and position % 2 == 0 { -position } else { position }
}
