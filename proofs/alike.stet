// Proves that a mesh only depends on where the markers are, and on what the other indices stand
// for. So a list with a table gives what its renumbered copy does.

part of model

pub spec fn is_alike(a: Input, b: Input) -> Bool {
  a.layout == b.layout and a.indices.size == b.indices.size and every at in 0..a.indices.size {
    a.is_marker(at) == b.is_marker(at) and (a.is_marker(at) or a.number_at(at) == b.number_at(at))
  }
}

pub proof fn gives_the_same(a: Input, b: Input) {
  require is_alike(a, b)
  claim a.drawn() == b.drawn()
  claim a.corners_of(a.drawn()) == b.corners_of(b.drawn())
  claim a.faces_of(a.drawn()) == b.faces_of(b.drawn())
  claim a.edges_of(a.drawn()) == b.edges_of(b.drawn())
  claim every start: Int { a.shape_end(start) == b.shape_end(start) }

  claim every end: Int { a.drawn_before(end) == b.drawn_before(end) } by {
    drawn_before_alike(a, b, end)
  }

  prove every triangle in a.drawn() { a.is_drawn(triangle) } by {
    drawn_before_is_exact(a, a.indices.size, triangle)
  }

  lists_alike(a, b, a.drawn())
}

proof fn drawn_alike(a: Input, b: Input, triangle: Triangle) {
  require is_alike(a, b)
  claim a.is_drawn(triangle) == b.is_drawn(triangle)
  claim if a.is_drawn(triangle) {
    every corner in 0..3 { a.vertex(triangle, corner) == b.vertex(triangle, corner) }
  }

  if 0 <= triangle.number < a.triangles_in_shape(triangle.start) {
    prove every corner in 0..3 {
      0
        <= position_of(a.layout, triangle.number, corner)
        < a.shape_end(triangle.start) - triangle.start
    }
  }
}

proof fn drawn_from_alike(a: Input, b: Input, first: Triangle, count: Int) {
  require is_alike(a, b)
  decreases count
  claim a.drawn_from(first, count) == b.drawn_from(first, count)

  if count <= 0 { return }
  drawn_from_alike(a, b, first, count - 1)
  drawn_alike(a, b, Triangle { ..first, number: first.number + count - 1 })
}

proof fn drawn_before_alike(a: Input, b: Input, end: Int) {
  require is_alike(a, b)
  decreases end
  claim a.drawn_before(end) == b.drawn_before(end)

  if end <= 0 { return }
  drawn_before_alike(a, b, end - 1)
  drawn_from_alike(a, b, Triangle { start: end - 1, number: 0 }, a.triangles_in_shape(end - 1))
}

proof fn hidden_alike(a: Input, b: Input, triangle: Triangle, corner: Int) {
  require is_alike(a, b)
  claim a.is_side_hidden(triangle, corner) == b.is_side_hidden(triangle, corner)

  prove every number in 0..a.triangles_in_shape(triangle.start) {
    a.is_drawn(Triangle { ..triangle, number }) == b.is_drawn(Triangle { ..triangle, number })
  } by {
    drawn_alike(a, b, Triangle { ..triangle, number })
  }
}

proof fn lists_alike(a: Input, b: Input, triangles: [Triangle]) {
  require is_alike(a, b), every triangle in triangles { a.is_drawn(triangle) }
  decreases triangles.size
  claim a.corners_of(triangles) == b.corners_of(triangles)
  claim a.faces_of(triangles) == b.faces_of(triangles)
  claim a.edges_of(triangles) == b.edges_of(triangles)

  last = triangles.last() else return
  lists_alike(a, b, triangles[..triangles.size - 1])
  drawn_alike(a, b, last)

  // Each of its three sides is listed by both, or by neither.
  hidden_alike(a, b, last, 0)
  hidden_alike(a, b, last, 1)
  hidden_alike(a, b, last, 2)
}

// The model leaves nothing about a mesh open.
pub proof fn has_one_mesh(input: Input, a: Mesh, b: Mesh, has_wireframe: Bool, least: Width) {
  require is_translation(a, input, has_wireframe, least),
    is_translation(b, input, has_wireframe, least)
  claim a == b

  prove every number in 0..min(a.shapes.size, b.shapes.size) {
    a.shapes[number] == b.shapes[number]
  }
}
