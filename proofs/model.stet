// Lemmas about the model.

part of model

pub proof fn lists_join(input: Input, a: [Triangle], b: [Triangle]) {
  claim input.corners_of(a + b) == input.corners_of(a) + input.corners_of(b)
  claim input.faces_of(a + b) == input.faces_of(a) + input.faces_of(b)
  claim input.edges_of(a + b) == input.edges_of(a) + input.edges_of(b)
}

pub proof fn drawn_joins(input: Input, first: Triangle, count: Int, more: Int) {
  require count >= 0, more >= 0
  claim input.drawn_from(first, count + more)
    == input.drawn_from(first, count)
      + input.drawn_from(Triangle { ..first, number: first.number + count }, more)
}

// Counting past the end of a shape adds nothing, and nor does any place before the next one starts.
pub proof fn shape_is_done(input: Input, start: Int, count: Int) {
  require input.starts_shape(start), count >= input.triangles_in_shape(start)
  claim input.drawn_before(input.shape_end(start) + 1)
    == input.drawn_before(start) + input.drawn_from(Triangle { start, number: 0 }, count)

  prove every at in start + 1..input.shape_end(start) + 2 {
    input.drawn_before(at) == input.drawn_before(start + 1)
  }
}

pub proof fn lists_follow_triangles(input: Input, triangles: [Triangle]) {
  claim every k, vertex in input.corners_of(triangles) {
    vertex == input.vertex(triangles[k / 3], k % 3)
  }

  claim every k, face in input.faces_of(triangles) {
    face == face_of(input.layout.topology, triangles[k].number)
  }
}

pub proof fn faces_fit(input: Input, first: Triangle, count: Int) {
  require first.start >= 0
  claim every face in input.faces_of(input.drawn_from(first, count)) {
    0 <= face < input.indices.size
  }
}

pub proof fn edges_are_corners(input: Input, triangles: [Triangle]) {
  claim every vertex in input.edges_of(triangles) {
    vertex <= largest_of(input.corners_of(triangles))
  }

  if triangles.last() is some(last) {
    rest = triangles[..triangles.size - 1]
    edges_are_corners(input, rest)
  }
}

proof fn drawn_from_is_exact(input: Input, first: Triangle, count: Int, triangle: Triangle) {
  claim input.drawn_from(first, count).has(triangle)
    == (triangle.start == first.start
      and first.number <= triangle.number < first.number + count
      and input.is_drawn(triangle))
}

pub proof fn drawn_before_is_exact(input: Input, end: Int, triangle: Triangle) {
  decreases end
  claim input.drawn_before(end).has(triangle)
    == (triangle.start < end and input.starts_shape(triangle.start) and input.is_drawn(triangle))

  if end <= 0 { return }
  drawn_before_is_exact(input, end - 1, triangle)
  drawn_from_is_exact(
    input,
    Triangle { start: end - 1, number: 0 },
    input.triangles_in_shape(end - 1),
    triangle,
  )
}

proof fn drawn_from_is_in_order(input: Input, first: Triangle, count: Int) {
  decreases count
  claim is_in_order(input.drawn_from(first, count))
  claim every triangle in input.drawn_from(first, count) {
    triangle.start == first.start and triangle.number < first.number + count
  }

  if count > 0 { drawn_from_is_in_order(input, first, count - 1) }
}

pub proof fn drawn_before_is_in_order(input: Input, end: Int) {
  decreases end
  claim is_in_order(input.drawn_before(end))
  claim every triangle in input.drawn_before(end) { triangle.start < end }

  if end <= 0 { return }
  drawn_before_is_in_order(input, end - 1)
  drawn_from_is_in_order(
    input,
    Triangle { start: end - 1, number: 0 },
    input.triangles_in_shape(end - 1),
  )
}

// The triangles of the shapes that start before `end` come first.
pub proof fn drawn_before_is_prefix(input: Input, end: Int, later: Int) {
  require end <= later
  decreases later - end
  claim input.drawn_before(end).size <= input.drawn_before(later).size
  claim every k, triangle in input.drawn_before(later) {
    (k < input.drawn_before(end).size) == (triangle.start < end)
  }

  if end == later {
    drawn_before_is_in_order(input, end)
  } else {
    drawn_before_is_prefix(input, end, later - 1)
    drawn_from_is_in_order(
      input,
      Triangle { start: later - 1, number: 0 },
      input.triangles_in_shape(later - 1),
    )
  }
}

pub proof fn edges_are_sides(input: Input, triangles: [Triangle]) {
  spec ends = input.edges_of(triangles)

  decreases triangles.size

  claim ends.size % 2 == 0
  claim every k in 0..ends.size / 2 {
    any triangle in triangles { input.has_side(triangle, ends[2 * k], ends[2 * k + 1]) }
  }

  if triangles.last() is some(last) {
    rest = triangles[..triangles.size - 1]
    edges_are_sides(input, rest)
  }
}

pub proof fn fewer_than_indices(input: Input, start: Int, count: Int) {
  require input.starts_shape(start), count >= 0
  claim input.drawn_before(start).size + input.drawn_from(Triangle { start, number: 0 }, count).size
    <= input.indices.size

  shape_has_fewer(input, start, count)
  fewer_before(input, start)
}

proof fn shape_has_fewer(input: Input, start: Int, count: Int) {
  decreases count
  claim input.drawn_from(Triangle { start, number: 0 }, count).size
    <= min(max(count, 0), input.triangles_in_shape(start))

  if count <= 0 { return }
  shape_has_fewer(input, start, count - 1)
}

proof fn fewer_before(input: Input, end: Int) {
  require 0 <= end <= input.indices.size
  decreases end
  claim input.drawn_before(end).size <= if end == 0 { 0 } else { input.shape_end(end - 1) }

  if end == 0 { return }
  fewer_before(input, end - 1)
  shape_has_fewer(input, end - 1, input.triangles_in_shape(end - 1))
}

pub proof fn all_are_fewer_than_indices(input: Input) {
  claim input.drawn().size <= input.indices.size

  fewer_before(input, input.indices.size)
}

// A kept corner is one of the input's indices, and isn't a marker.
pub proof fn corners_are_indices(input: Input, low: Int, end: Int) {
  require input.table is none
  require every index in input.indices { index == input.marker or low <= index < end }
  claim every index in input.corners_of(input.drawn()) { low <= index < end }

  lists_follow_triangles(input, input.drawn())
  prove every k, index in input.corners_of(input.drawn()) { low <= index < end } by {
    corner_is_in_its_shape(input, input.drawn()[k / 3], k % 3)
  }
}

proof fn corner_is_in_its_shape(input: Input, triangle: Triangle, corner: Int) {
  require input.drawn().has(triangle), 0 <= corner < 3

  spec at = triangle.start + position_of(input.layout, triangle.number, corner)
  claim 0 <= triangle.start <= at < input.shape_end(triangle.start) <= input.indices.size

  drawn_before_is_exact(input, input.indices.size, triangle)
}

// An edge's ends are in any range that the corners are in.
pub proof fn edges_are_within(input: Input, triangles: [Triangle], low: Int, end: Int) {
  require every index in input.corners_of(triangles) { low <= index < end }
  decreases triangles.size
  claim every index in input.edges_of(triangles) { low <= index < end }

  if triangles.last() is some(last) {
    rest = triangles[..triangles.size - 1]
    edges_are_within(input, rest, low, end)
  }
}
