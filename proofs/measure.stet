// Lemmas for measure.stet.

part of measure

// Whether an input is just the indices 0, 1, 2 and so on.
pub spec fn is_run(input: Input) -> Bool {
  input.marker is none and input.table is none and every at, index in input.indices { index == at }
}

// How many of a shape's indices are in its complete faces, if it has any.
spec fn used_of(topology: Topology, size: Int) -> Int {
  match topology {
    :strip | :fan => size
    :quads => size - size % 4
    :quad_strip => size - size % 2
    :triangles => size - size % 3
  }
}

proof fn run_keeps(input: Input, triangle: Triangle) {
  require is_run(input)

  spec (layout, size) = (input.layout, input.indices.size)
  claim input.drawn().has(triangle)
    == (triangle.start == 0 and 0 <= triangle.number < faces.triangle_count(layout.topology, size))
  claim if input.drawn().has(triangle) {
    every corner in 0..3 {
      input.vertex(triangle, corner) == position_of(layout, triangle.number, corner)
        and input.vertex(triangle, corner) < used_of(layout.topology, size)
    }
  }

  model.drawn_before_is_exact(input, size, triangle)
  positions_differ(layout, triangle.number, size)
}

proof fn positions_differ(layout: Layout, number: Int, size: Int) {
  spec (a, b, c) =
    (position_of(layout, number, 0), position_of(layout, number, 1), position_of(layout, number, 2))
  claim if 0 <= number < faces.triangle_count(layout.topology, size) {
    a != b
      and b != c
      and c != a
      and 0 <= min(a, min(b, c))
      and max(a, max(b, c)) < used_of(layout.topology, size)
  } by {
    cases layout.topology, layout.input_color, layout.output_color
  }
}

spec fn has_position(layout: Layout, number: Int, position: Int) -> Bool {
  position_of(layout, number, 0) == position
    or position_of(layout, number, 1) == position
    or position_of(layout, number, 2) == position
}

// The first face has the first index, and the last face has the last one that's used.
proof fn ends_are_used(layout: Layout, size: Int) {
  spec count = faces.triangle_count(layout.topology, size)
  spec last = used_of(layout.topology, size) - 1

  require faces.triangle_count(layout.topology, size) > 0

  claim has_position(layout, 0, 0)

  claim has_position(layout, count - 1, last)
}

proof fn run_has_corner(input: Input, number: Int, position: Int) {
  require is_run(input), has_position(input.layout, number, position)
  require 0 <= number < faces.triangle_count(input.layout.topology, input.indices.size)
  claim any index in input.corners_of(input.drawn()) { index == position }

  run_keeps(input, Triangle { start: 0, number })
  corners_are_listed(input, input.drawn(), Triangle { start: 0, number })
}

proof fn corners_are_listed(input: Input, triangles: [Triangle], triangle: Triangle) {
  require triangles.has(triangle)
  claim every corner in 0..3 {
    input.corners_of(triangles).has(input.vertex(triangle, corner))
  }
}

proof fn run_has_extent(input: Input) {
  require is_run(input)

  spec (topology, size) = (input.layout.topology, input.indices.size)
  spec corners = input.corners_of(input.drawn())
  claim (corners.size == 0) == (size < topology.corners)
  claim if corners.size > 0 {
    smallest_of(corners) == 0 and largest_of(corners) == used_of(topology, size) - 1
  }

  count = faces.triangle_count(topology, size)
  prove every k, index in corners { count > 0 and index < used_of(topology, size) } by {
    run_keeps(input, input.drawn()[k / 3])
  }

  if count > 0 {
    ends_are_used(input.layout, size)
    run_has_corner(input, 0, 0)
  }
}
