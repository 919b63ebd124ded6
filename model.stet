// What a translation should give, for the claims to use. None of this is compiled.

import ./faces { Layout, face_of, position_of, triangle_count }
import ./indices
import ./triangles { Mesh, Shape }

// A call's arguments, with each index widened to 32 bits.
pub spec data Input { indices: [u32], marker: u32?, layout: Layout }

// A triangle is known by where its shape starts in the input, and by its number in that shape.
pub spec data Triangle { start: Int, number: Int }

pub spec fn is_translation(mesh: Mesh, input: Input, has_wireframe: Bool) -> Bool {
  indices.narrowest_width(largest_of(input.corners_of(input.drawn()))) == mesh.triangles.width()
    and has_contents(mesh, input, has_wireframe)
}

pub spec fn has_contents(mesh: Mesh, input: Input, has_wireframe: Bool) -> Bool {
  drawn = input.drawn()
  mesh.triangles.numbers() == input.corners_of(drawn)
    and mesh.faces == input.faces_of(drawn)
    and input.has_shapes(mesh.shapes)
    and match mesh.edges {
      some(edges) => has_wireframe
        and edges.numbers() == input.edges_of(drawn)
        and edges.width() == mesh.triangles.width()
      none => not has_wireframe
    }
}

// It's 0 outside the input.
pub spec fn Input.index(self, at: Int) -> u32 {
  if 0 <= at < @indices.size { @indices[at] } else { 0 }
}

pub spec fn Input.is_marker(self, at: Int) -> Bool {
  0 <= at < @indices.size and @indices[at] == @marker
}

pub spec fn Input.starts_shape(self, at: Int) -> Bool {
  0 <= at < @indices.size and (at == 0 or @is_marker(at - 1))
}

// A shape ends at the next marker, or with the input.
pub spec fn Input.shape_end(self, start: Int) -> Int {
  decreases @indices.size - start
  claim start <= result <= max(start, @indices.size)
  claim result >= @indices.size or @is_marker(result)
  claim every at in start..result { not @is_marker(at) }

  if start >= @indices.size or @is_marker(start) { start } else { @shape_end(start + 1) }
}

pub spec fn Input.triangles_in_shape(self, start: Int) -> Int {
  triangle_count(@layout.topology, @shape_end(start) - start)
}

pub spec fn Input.vertex(self, triangle: Triangle, corner: Int) -> u32 {
  @index(triangle.start + position_of(@layout, triangle.number, corner))
}

// A triangle is drawn if its face is complete, and it has three different corners.
pub spec fn Input.is_drawn(self, triangle: Triangle) -> Bool {
  opaque

  (a, b, c) = (@vertex(triangle, 0), @vertex(triangle, 1), @vertex(triangle, 2))
  0 <= triangle.number < @triangles_in_shape(triangle.start) and a != b and b != c and c != a
}

// The triangles that are drawn, of `count` neighbors in one shape.
pub spec fn Input.drawn_from(self, first: Triangle, count: Int) -> [Triangle] {
  if count <= 0 { return [] }
  last = Triangle { ..first, number: first.number + count - 1 }
  @drawn_from(first, count - 1) + if @is_drawn(last) { [last] } else { [] }
}

// The triangles that are drawn, of the shapes that start before `end`.
pub spec fn Input.drawn_before(self, end: Int) -> [Triangle] {
  if end <= 0 { return [] }
  start = end - 1
  if not @starts_shape(start) { return @drawn_before(start) }
  @drawn_before(start) + @drawn_from(Triangle { start, number: 0 }, @triangles_in_shape(start))
}

pub spec fn Input.drawn(self) -> [Triangle] { @drawn_before(@indices.size) }

pub spec fn Input.corners_of(self, triangles: [Triangle]) -> [u32] {
  claim result.size == 3 * triangles.size

  last = triangles.last() else return []
  @corners_of(triangles[..triangles.size - 1])
    + [@vertex(last, 0), @vertex(last, 1), @vertex(last, 2)]
}

pub spec fn Input.faces_of(self, triangles: [Triangle]) -> [Int] {
  claim result.size == triangles.size

  last = triangles.last() else return []
  @faces_of(triangles[..triangles.size - 1]) + [face_of(@layout.topology, last.number)]
}

// The ends of each edge of the wireframe, one after another.
pub spec fn Input.edges_of(self, triangles: [Triangle]) -> [u32] {
  last = triangles.last() else return []
  @edges_of(triangles[..triangles.size - 1]) + @edge(last, 0) + @edge(last, 1) + @edge(last, 2)
}

// The ends of the side that leaves a corner, or nothing if that side isn't listed.
pub spec fn Input.edge(self, triangle: Triangle, corner: Int) -> [u32] {
  if @is_side_hidden(triangle, corner) { return [] }
  [@vertex(triangle, corner), @vertex(triangle, (corner + 1) % 3)]
}

pub spec fn Input.is_side_hidden(self, triangle: Triangle, corner: Int) -> Bool {
  opaque

  any other in 0..@triangles_in_shape(triangle.start) {
    @is_drawn(Triangle { ..triangle, number: other })
      and faces.hides_side(@layout, triangle.number, corner, other)
  }
}

pub spec fn Input.has_shapes(self, shapes: [Shape]) -> Bool {
  @begins_with_shapes(shapes) and next_start(shapes) >= @indices.size
}

// Whether these are the input's first shapes, with none left out, and their ranges are right.
pub spec fn Input.begins_with_shapes(self, shapes: [Shape]) -> Bool {
  every number, shape in shapes {
    @is_shape(shape) and shape.start == if number == 0 { 0 } else { shapes[number - 1].end + 1 }
  }
}

pub spec fn Input.is_shape(self, shape: Shape) -> Bool {
  @starts_shape(shape.start)
    and shape.end == @shape_end(shape.start)
    and shape.first_triangle == @drawn_before(shape.start).size
    and shape.end_triangle == @drawn_before(shape.end + 1).size
}

pub spec fn next_start(shapes: [Shape]) -> Int {
  if shapes.size == 0 { 0 } else { shapes[shapes.size - 1].end + 1 }
}

// It's 0 if there are none.
pub spec fn largest_of(vertices: [u32]) -> u32 {
  claim every vertex in vertices { vertex <= result }
  claim result == 0 or vertices.has(result)

  last = vertices.last() else return 0
  max(largest_of(vertices[..vertices.size - 1]), last)
}

pub spec fn has_no_repeats(corners: [u32]) -> Bool {
  opaque

  corners.size % 3 == 0 and every number in 0..corners.size / 3 {
    (a, b, c) = (corners[3 * number], corners[3 * number + 1], corners[3 * number + 2])
    a != b and b != c and c != a
  }
}

pub proof fn lists_join(input: Input, a: [Triangle], b: [Triangle]) {
  claim input.corners_of(a + b) == input.corners_of(a) + input.corners_of(b)
  claim input.faces_of(a + b) == input.faces_of(a) + input.faces_of(b)
  claim input.edges_of(a + b) == input.edges_of(a) + input.edges_of(b)
}

pub proof fn drawn_joins(input: Input, first: Triangle, count: Int, more: Int) {
  require count >= 0, more >= 0
  claim input.drawn_from(first, count + more)
    == input.drawn_from(first, count)
      + input.drawn_from(Triangle { ..first, number: first.number + count }, more)
}

// Counting past the end of a shape adds nothing, and nor does any place before the next one starts.
pub proof fn shape_is_done(input: Input, start: Int, count: Int) {
  require input.starts_shape(start), count >= input.triangles_in_shape(start)
  claim input.drawn_before(input.shape_end(start) + 1)
    == input.drawn_before(start) + input.drawn_from(Triangle { start, number: 0 }, count)

  prove every at in start + 1..input.shape_end(start) + 2 {
    input.drawn_before(at) == input.drawn_before(start + 1)
  }
}

pub proof fn lists_follow_triangles(input: Input, triangles: [Triangle]) {
  claim every k, vertex in input.corners_of(triangles) {
    vertex == input.vertex(triangles[k / 3], k % 3)
  }

  claim every k, face in input.faces_of(triangles) {
    face == face_of(input.layout.topology, triangles[k].number)
  }
}

pub proof fn faces_fit(input: Input, first: Triangle, count: Int) {
  require first.start >= 0
  claim every face in input.faces_of(input.drawn_from(first, count)) {
    0 <= face < input.indices.size
  }
}

pub proof fn edges_are_corners(input: Input, triangles: [Triangle]) {
  claim every vertex in input.edges_of(triangles) {
    vertex <= largest_of(input.corners_of(triangles))
  }

  if triangles.last() is some(last) {
    rest = triangles[..triangles.size - 1]
    edges_are_corners(input, rest)
  }
}

proof fn drawn_from_is_exact(input: Input, first: Triangle, count: Int, triangle: Triangle) {
  claim input.drawn_from(first, count).has(triangle)
    == (triangle.start == first.start
      and first.number <= triangle.number < first.number + count
      and input.is_drawn(triangle))
}

pub proof fn drawn_before_is_exact(input: Input, end: Int, triangle: Triangle) {
  decreases end
  claim input.drawn_before(end).has(triangle)
    == (triangle.start < end and input.starts_shape(triangle.start) and input.is_drawn(triangle))

  if end <= 0 { return }
  drawn_before_is_exact(input, end - 1, triangle)
  drawn_from_is_exact(
    input,
    Triangle { start: end - 1, number: 0 },
    input.triangles_in_shape(end - 1),
    triangle,
  )
}

pub spec fn is_in_order(triangles: [Triangle]) -> Bool {
  every k in 1..triangles.size {
    (a, b) = (triangles[k - 1], triangles[k])
    a.start < b.start or a.start == b.start and a.number < b.number
  }
}

proof fn drawn_from_is_in_order(input: Input, first: Triangle, count: Int) {
  decreases count
  claim is_in_order(input.drawn_from(first, count))
  claim every triangle in input.drawn_from(first, count) {
    triangle.start == first.start and triangle.number < first.number + count
  }

  if count > 0 { drawn_from_is_in_order(input, first, count - 1) }
}

pub proof fn drawn_before_is_in_order(input: Input, end: Int) {
  decreases end
  claim is_in_order(input.drawn_before(end))
  claim every triangle in input.drawn_before(end) { triangle.start < end }

  if end <= 0 { return }
  drawn_before_is_in_order(input, end - 1)
  drawn_from_is_in_order(
    input,
    Triangle { start: end - 1, number: 0 },
    input.triangles_in_shape(end - 1),
  )
}

// The triangles of the shapes that start before `end` come first.
pub proof fn drawn_before_is_prefix(input: Input, end: Int, later: Int) {
  require end <= later
  decreases later - end
  claim input.drawn_before(end).size <= input.drawn_before(later).size
  claim every k, triangle in input.drawn_before(later) {
    (k < input.drawn_before(end).size) == (triangle.start < end)
  }

  if end == later {
    drawn_before_is_in_order(input, end)
  } else {
    drawn_before_is_prefix(input, end, later - 1)
    drawn_from_is_in_order(
      input,
      Triangle { start: later - 1, number: 0 },
      input.triangles_in_shape(later - 1),
    )
  }
}

pub proof fn edges_are_sides(input: Input, triangles: [Triangle]) {
  spec ends = input.edges_of(triangles)

  decreases triangles.size

  claim ends.size % 2 == 0
  claim every k in 0..ends.size / 2 {
    any triangle in triangles { input.has_side(triangle, ends[2 * k], ends[2 * k + 1]) }
  }

  if triangles.last() is some(last) {
    rest = triangles[..triangles.size - 1]
    edges_are_sides(input, rest)
  }
}

pub spec fn Input.has_side(self, triangle: Triangle, from: u32, to: u32) -> Bool {
  opaque

  (a, b, c) = (@vertex(triangle, 0), @vertex(triangle, 1), @vertex(triangle, 2))
  (from, to) == (a, b) or (from, to) == (b, c) or (from, to) == (c, a)
}

pub proof fn corners_differ(input: Input) {
  claim has_no_repeats(input.corners_of(input.drawn()))

  drawn = input.drawn()
  corners = input.corners_of(drawn)
  prove every number in 0..drawn.size {
    (a, b, c) = (corners[3 * number], corners[3 * number + 1], corners[3 * number + 2])
    a != b and b != c and c != a
  } by {
    drawn_before_is_exact(input, input.indices.size, drawn[number])
  }
}

pub proof fn fewer_than_indices(input: Input, start: Int, count: Int) {
  require input.starts_shape(start), count >= 0
  claim input.drawn_before(start).size + input.drawn_from(Triangle { start, number: 0 }, count).size
    <= input.indices.size

  shape_has_fewer(input, start, count)
  fewer_before(input, start)
}

proof fn shape_has_fewer(input: Input, start: Int, count: Int) {
  decreases count
  claim input.drawn_from(Triangle { start, number: 0 }, count).size
    <= min(max(count, 0), input.triangles_in_shape(start))

  if count <= 0 { return }
  shape_has_fewer(input, start, count - 1)
}

proof fn fewer_before(input: Input, end: Int) {
  require 0 <= end <= input.indices.size
  decreases end
  claim input.drawn_before(end).size <= if end == 0 { 0 } else { input.shape_end(end - 1) }

  if end == 0 { return }
  fewer_before(input, end - 1)
  shape_has_fewer(input, end - 1, input.triangles_in_shape(end - 1))
}
