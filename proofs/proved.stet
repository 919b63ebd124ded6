// Lemmas for proved.stet. proved_scenes.stet uses some of them too.

part of proved

proof fn positions_are_right(layout: Layout, number: Int, size: Int) {
  require 0 <= number < faces.triangle_count(layout.topology, size)

  spec face = face_of(layout.topology, number)
  spec positions = [
    position_of(layout, number, 0),
    position_of(layout, number, 1),
    position_of(layout, number, 2),
  ]
  claim every corner in 0..3 {
    0 <= position_of(layout, number, corner) < size
      and is_corner_of(layout.topology, face, position_of(layout, number, corner))
  }

  claim faces.faces_front(layout.topology, positions)
  claim positions[if layout.output_color is :first { 0 } else { 2 }]
    == faces.provoking_vertex(layout.topology, layout.input_color, face)
}

proof fn stays_in_its_shape(input: Input, triangle: Triangle) {
  require input.drawn().has(triangle)
  claim is_unbroken(input, triangle)

  model.drawn_before_is_exact(input, input.indices.size, triangle)
  positions_are_right(
    input.layout,
    triangle.number,
    input.shape_end(triangle.start) - triangle.start,
  )
}

// `found` is where a binary search of the shapes for a triangle stops.
proof fn shape_has_triangle(
  input: Input,
  shapes: [Shape],
  first_triangle: Int,
  number: Int,
  found: Int,
) {
  require input.has_shapes(shapes, first_triangle),
    0 <= number - first_triangle < input.drawn().size
  require 0 <= found <= shapes.size, found == 0 or shapes[found - 1].end_triangle <= number
  require found == shapes.size or shapes[found].end_triangle > number
  claim found < shapes.size
  claim shapes[found].first_triangle <= number
  claim shapes[found].start == input.drawn()[number - first_triangle].start

  drawn = input.drawn()
  size = input.indices.size
  model.drawn_before_is_exact(input, size, drawn[number - first_triangle])
  shape = shapes[found]
  model.drawn_before_is_prefix(input, shape.start, size + 1)
  model.drawn_before_is_prefix(input, shape.end + 1, size + 1)
}

// The only other triangle that could have a side.
spec fn across(layout: Layout, number: Int, corner: Int) -> Int {
  (low, high) = ends_of(layout, number, corner)
  rung_distance = if layout.input_color is :first { 1 } else { 3 }
  match layout.topology {
    :strip | :fan => if high == number + 1 { number - 1 } else { number + 1 }
    :quad_strip if low / 2 == high / 2 => if low <= number {
      number - rung_distance
    } else {
      number + rung_distance
    }
    :quads | :quad_strip => if number % 2 == 0 { number + 1 } else { number - 1 }
    :triangles => number  // They share no sides.
  }
}

proof fn side_has_two_triangles(layout: Layout, number: Int, corner: Int, other: Int) {
  require number >= 0, other >= 0, 0 <= corner < 3, other != number
  claim if shares_side(layout, number, corner, other) {
    other == across(layout, number, corner)
  } by {
    cases layout.topology,
      layout.input_color,
      layout.output_color,
      corner,
      number % 2 == 0,
      other % 2 == 0
  }
}

proof fn hidden_by_the_one_across(input: Input, triangle: Triangle, corner: Int) {
  require triangle.number >= 0, 0 <= corner < 3, input.is_side_hidden(triangle, corner)

  spec other = across(input.layout, triangle.number, corner)
  claim input.is_drawn(Triangle { ..triangle, number: other })
    and hides_side(input.layout, triangle.number, corner, other)

  prove every k in 0..input.triangles_in_shape(triangle.start) {
    k == other or not hides_side(input.layout, triangle.number, corner, k)
  } by {
    if k != triangle.number {
      side_has_two_triangles(input.layout, triangle.number, corner, k)
    }
  }
}

proof fn edges_are_listed_sides(input: Input, triangles: [Triangle]) {
  claim input.edges_of(triangles) == listed_sides(input, triangles)
}

proof fn listed_side_is_an_edge(
  input: Input,
  triangles: [Triangle],
  triangle: Triangle,
  corner: Int,
) {
  require triangles.has(triangle), 0 <= corner < 3, not input.is_side_hidden(triangle, corner)
  decreases triangles.size

  spec (from, to) = (input.vertex(triangle, corner), input.vertex(triangle, (corner + 1) % 3))
  claim has_edge(input.edges_of(triangles), from, to)

  (rest, last) = (triangles[..triangles.size - 1], triangles[triangles.size - 1])
  model.edges_are_sides(input, rest)
  if last != triangle { listed_side_is_an_edge(input, rest, triangle, corner) }
}

proof fn side_is_cut_or_listed(input: Input, triangle: Triangle, corner: Int) {
  require input.drawn().has(triangle), 0 <= corner < 3

  spec (layout, ends) = (input.layout, input.edges_of(input.drawn()))
  spec (from, to) = (input.vertex(triangle, corner), input.vertex(triangle, (corner + 1) % 3))
  claim is_cut(input, triangle, corner) or has_edge(ends, from, to) or has_edge(ends, to, from)

  model.drawn_before_is_exact(input, input.indices.size, triangle)
  if is_cut(input, triangle, corner) { return }
  if not input.is_side_hidden(triangle, corner) {
    listed_side_is_an_edge(input, input.drawn(), triangle, corner)
    return
  }

  other = Triangle { ..triangle, number: across(layout, triangle.number, corner) }
  hidden_by_the_one_across(input, triangle, corner)
  unfold hides_side(layout, triangle.number, corner, other.number)
  its_corner = if ends_of(layout, other.number, 0) == ends_of(layout, triangle.number, corner) {
    0
  } else if ends_of(layout, other.number, 1) == ends_of(layout, triangle.number, corner) {
    1
  } else {
    2
  }

  inner_side_is_listed_once(input, other, its_corner, triangle, corner)

  // The earlier triangle across this side has listed it.
  listed_side_is_an_edge(input, input.drawn(), other, its_corner)
}
