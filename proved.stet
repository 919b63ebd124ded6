// Proves rules 1 to 8 in NOTES.md, in order, of any mesh that `translate` claims to give. They're
// worded apart from the model, so that a mistake in it would show here. Their lemmas are in
// proofs/.
//
// Each rule's proofs start at these, and each one's comment begins with the rule's number.
//
//   Rule  For a mesh, here              For a scene, in proved_scenes.stet
//   1, 2  keeps_facing_and_color        scene_keeps_facing_and_color
//   3     nothing_spans_a_marker        scene_keeps_facing_and_color
//   4     draws_every_proper_triangle   scene_keeps_facing_and_color
//   5     width_is_narrowest            scene_width_is_narrowest
//   6     map_leads_back                scene_map_leads_back
//   7     outer_side_is_listed          scene_wireframe_has_the_listed_sides
//   8     numbers_are_entries
//   10                                  part_is_its_own_mesh
//
// The other two are about which calls succeed, so they're claims on the calls themselves. Rule 9 is
// on `translate` in triangles.stet, and rule 11 is on `translate_scene` in scenes.stet.

part proved_scenes, proofs/proved, proofs/proved_scenes

import ./faces { Layout, face_of, hides_side, is_corner_of, position_of, shares_side }
import ./indices { Width }
import ./model { Input, Triangle, has_contents, is_translation }
import ./scene_model {
  Lists, base_of, counts_before, fits, has_part, input_of, holds_parts, lists_of,
}
import ./triangles { Draw, DrawRanges, Mesh, Options, Run, Scene, SceneOptions, Shape, Stretch }

// Rules 1 and 2. A mesh's triangle has three corners of its face, in an order that keeps its
// facing, with the color corner where the renderer looks for it.
pub proof fn keeps_facing_and_color(mesh: Mesh, input: Input, has_wireframe: Bool, number: Int) {
  require has_contents(mesh, input, has_wireframe), 0 <= number < mesh.faces.size

  spec (layout, triangle, face) = (input.layout, input.drawn()[number], mesh.faces[number])
  spec positions = [
    position_of(layout, triangle.number, 0),
    position_of(layout, triangle.number, 1),
    position_of(layout, triangle.number, 2),
  ]
  claim every corner, position in positions {
    is_corner_of(layout.topology, face, position)
      and mesh.triangles.numbers()[3 * number + corner]
        == input.number_at(triangle.start + position)
  }

  claim faces.faces_front(layout.topology, positions)
  claim positions[if layout.output_color is :first { 0 } else { 2 }]
    == faces.provoking_vertex(layout.topology, layout.input_color, face)

  model.lists_follow_triangles(input, input.drawn())
  model.drawn_before_is_exact(input, input.indices.size, triangle)
  positions_are_right(layout, triangle.number, input.shape_end(triangle.start) - triangle.start)
}

// Rule 3. There's no marker from the start of a triangle's shape up to any of its corners, and
// every edge is a side of a triangle.
pub proof fn nothing_spans_a_marker(mesh: Mesh, input: Input, has_wireframe: Bool) {
  require has_contents(mesh, input, has_wireframe)

  claim every triangle in input.drawn() { is_unbroken(input, triangle) } by {
    stays_in_its_shape(input, triangle)
  }

  claim if mesh.edges is some(edges) {
    ends = edges.numbers()
    ends.size % 2 == 0 and every k in 0..ends.size / 2 {
      any triangle in input.drawn() { input.has_side(triangle, ends[2 * k], ends[2 * k + 1]) }
    }
  }

  model.edges_are_sides(input, input.drawn())
}

spec fn is_unbroken(input: Input, triangle: Triangle) -> Bool {
  every corner in 0..3 {
    last = triangle.start + position_of(input.layout, triangle.number, corner)
    0 <= triangle.start <= last < input.indices.size
      and every at in triangle.start..=last { input.indices[at] != input.marker }
  }
}

// Rule 4. A triangle is drawn just if its shape has all the corners of its face, its own three are
// different vertices, and the face isn't folded. None is drawn twice, or out of order.
pub proof fn draws_every_proper_triangle(input: Input, triangle: Triangle) {
  spec topology = input.layout.topology
  spec size = input.shape_end(triangle.start) - triangle.start
  spec (a, b, c) = (input.vertex(triangle, 0), input.vertex(triangle, 1), input.vertex(triangle, 2))
  claim input.drawn().has(triangle)
    == (input.starts_shape(triangle.start)
      and triangle.number >= 0
      and last_corner(topology, face_of(topology, triangle.number)) < size
      and a != b
      and b != c
      and c != a
      and not has_equal_opposites(input, triangle.start, face_of(topology, triangle.number)))
  claim model.is_in_order(input.drawn())

  model.drawn_before_is_exact(input, input.indices.size, triangle)
  model.drawn_before_is_in_order(input, input.indices.size)
  unfold input.is_drawn(triangle)
}

spec fn last_corner(topology: faces.Topology, face: Int) -> Int {
  claim if face >= 0 {
    is_corner_of(topology, face, result) and not is_corner_of(topology, face, result + 1)
  }

  faces.provoking_vertex(topology, :last, face)
}

// This goes by a quadrilateral's four indices, so it's the same for either color corner.
spec fn has_equal_opposites(input: Input, start: Int, face: Int) -> Bool {
  at = start + face * input.layout.topology.stride
  (a, b) = (input.number_at(at), input.number_at(at + 1))
  (c, d) = (input.number_at(at + 2), input.number_at(at + 3))
  match input.layout.topology {
    :quads => a == c or b == d
    :quad_strip => a == d or b == c
    :strip | :fan | :triangles => false
  }
}

// Rule 4. No face is drawn back to back. If it gives two triangles, each has a vertex that the
// other lacks.
pub proof fn halves_never_coincide(input: Input, half: Triangle, other: Triangle) {
  require input.drawn().has(half), input.drawn().has(other), half != other
  require half.start == other.start
  require face_of(input.layout.topology, half.number)
    == face_of(input.layout.topology, other.number)

  claim any corner in 0..3 {
    every k in 0..3 { input.vertex(half, corner) != input.vertex(other, k) }
  }

  draws_every_proper_triangle(input, half)
  draws_every_proper_triangle(input, other)
}

// Rule 5. The width is allowed, and no vertex number is its marker or above it. Each narrower width
// that's allowed would have one that is.
pub proof fn width_is_narrowest(mesh: Mesh, input: Input, has_wireframe: Bool, least: Width) {
  require is_translation(mesh, input, has_wireframe, least)

  spec (width, vertices) = (mesh.triangles.width(), mesh.triangles.numbers())
  claim width.bytes >= least.bytes
  claim every vertex in vertices { vertex < 256.power(width.bytes) - 1 }
  claim every other: Width {
    other.bytes >= width.bytes
      or other.bytes < least.bytes
      or any vertex in vertices { vertex >= 256.power(other.bytes) - 1 }
  }

  claim if mesh.edges is some(edges) {
    edges.width() == width
      and every vertex in edges.numbers() { vertex < 256.power(width.bytes) - 1 }
  }

  model.edges_are_corners(input, input.drawn())
}

// Rule 6. Each triangle has an origin, which names its own shape and face, and nothing else has
// one.
pub proof fn map_leads_back(mesh: Mesh, input: Input, has_wireframe: Bool, number: Int) {
  require has_contents(mesh, input, has_wireframe)

  claim mesh.triangle_count() == input.drawn().size
  claim (mesh.origin(number) is not none) == (0 <= number < input.drawn().size)
  claim if mesh.origin(number) is some(origin) {
    (shape, triangle) = (mesh.shapes[origin.shape], input.drawn()[number])
    shape.start == triangle.start
      and shape.first_triangle <= number < shape.end_triangle
      and origin.face == face_of(input.layout.topology, triangle.number)
  }

  if mesh.origin(number) is some(origin) {
    shape_has_triangle(input, mesh.shapes, 0, number, origin.shape)
  }
}

// Rule 7. A side of a drawn triangle is listed if no other drawn triangle of its shape has it.
pub proof fn outer_side_is_listed(input: Input, triangle: Triangle, corner: Int) {
  require every other in 0..input.triangles_in_shape(triangle.start) {
    other == triangle.number
      or not input.is_drawn(Triangle { ..triangle, number: other })
      or not shares_side(input.layout, triangle.number, corner, other)
  }

  claim input.edge(triangle, corner)
    == [input.vertex(triangle, corner), input.vertex(triangle, (corner + 1) % 3)]
}

// Rule 7. If two drawn triangles have a side, then the first lists it and the second doesn't,
// unless it's the cut between a quadrilateral's halves, which neither lists.
pub proof fn inner_side_is_listed_once(
  input: Input,
  first: Triangle,
  its_corner: Int,
  second: Triangle,
  corner: Int,
) {
  spec layout = input.layout

  require first.start == second.start,
    first.number < second.number,
    0 <= its_corner < 3,
    0 <= corner < 3
  require input.is_drawn(first), input.is_drawn(second)
  require ends_of(layout, first.number, its_corner) == ends_of(layout, second.number, corner)

  spec is_one_face =
    face_of(layout.topology, first.number) == face_of(layout.topology, second.number)
  claim input.edge(first, its_corner).size == if is_one_face { 0 } else { 2 }
  claim input.edge(second, corner).size == 0

  prove hides_side(layout, second.number, corner, first.number)
  prove hides_side(layout, first.number, its_corner, second.number) == is_one_face

  prove every other in 0..input.triangles_in_shape(first.start) {
    other == second.number or not hides_side(layout, first.number, its_corner, other)
  } by {
    side_has_two_triangles(layout, first.number, its_corner, second.number)
    if other != first.number {
      side_has_two_triangles(layout, first.number, its_corner, other)
    }
  }
}

// Rule 7. A mesh has a wireframe just if one was asked for, and it holds what those two say, and no
// more.
pub proof fn wireframe_has_the_listed_sides(mesh: Mesh, input: Input, has_wireframe: Bool) {
  require has_contents(mesh, input, has_wireframe)

  claim (mesh.edges is not none) == has_wireframe
  claim if mesh.edges is some(edges) { edges.numbers() == listed_sides(input, input.drawn()) }

  edges_are_listed_sides(input, input.drawn())
}

spec fn listed_sides(input: Input, triangles: [Triangle]) -> [u32] {
  triangles.flat_map(each => input.edge(each, 0) + input.edge(each, 1) + input.edge(each, 2))
}

// Rule 7. So the wireframe has no gaps. It joins each two corners of a mesh's triangle, unless the
// other half of the same quadrilateral is drawn on the far side of them.
pub proof fn wireframe_has_no_gaps(mesh: Mesh, input: Input, number: Int, corner: Int) {
  require has_contents(mesh, input, true), 0 <= number < mesh.faces.size, 0 <= corner < 3

  spec vertices = mesh.triangles.numbers()
  spec (from, to) = (vertices[3 * number + corner], vertices[3 * number + (corner + 1) % 3])
  claim is_cut(input, input.drawn()[number], corner)
    or mesh.edges is some(edges)
      and (has_edge(edges.numbers(), from, to) or has_edge(edges.numbers(), to, from))

  model.lists_follow_triangles(input, input.drawn())
  side_is_cut_or_listed(input, input.drawn()[number], corner)
}

spec fn is_cut(input: Input, triangle: Triangle, corner: Int) -> Bool {
  twin = Triangle { ..triangle, number: triangle.number + 1 - 2 * (triangle.number % 2) }
  input.layout.topology is :quads | :quad_strip
    and input.is_drawn(twin)
    and shares_side(input.layout, triangle.number, corner, twin.number)
}

spec fn has_edge(ends: [u32], from: u32, to: u32) -> Bool {
  opaque

  any k in 0..ends.size / 2 { ends[2 * k] == from and ends[2 * k + 1] == to }
}

// The positions of a side's ends, whichever way it runs.
spec fn ends_of(layout: Layout, number: Int, corner: Int) -> (Int, Int) {
  (from, to) = (position_of(layout, number, corner), position_of(layout, number, (corner + 1) % 3))
  (min(from, to), max(from, to))
}

// Rule 8. Wherever the rules above name a corner or an edge's end, the number is the table's
// entry for the index, or the index itself if there's no table.
pub proof fn numbers_are_entries(input: Input, triangle: Triangle, corner: Int) {
  require input.has_entries_before(input.indices.size), input.drawn().has(triangle), 0 <= corner < 3

  spec at = triangle.start + position_of(input.layout, triangle.number, corner)
  claim input.vertex(triangle, corner) == input.number_at(at)
  claim input.number_at(at)
    == if input.table is some(entries) { entries[input.indices[at]] } else { input.indices[at] }

  stays_in_its_shape(input, triangle)
}

// Rule 8. A table that leaves each index as it is gives the same mesh as none.
pub proof fn idle_table_changes_nothing(
  with_table: Mesh,
  without: Mesh,
  input: Input,
  entries: [u32],
  has_wireframe: Bool,
  least: Width,
) {
  spec renumbered = Input { ..input, table: entries }

  require input.table is none, leaves_as_they_are(entries, input)
  require is_translation(with_table, renumbered, has_wireframe, least)
  require is_translation(without, input, has_wireframe, least)

  claim with_table == without

  model.gives_the_same(renumbered, input)
  model.has_one_mesh(input, with_table, without, has_wireframe, least)
}

// Rule 8. Nor does such a table change whether the call is refused, unless an index names a deleted
// vertex.
pub proof fn idle_table_refuses_nothing(input: Input, entries: [u32]) {
  spec renumbered = Input { ..input, table: entries }

  require input.table is none, leaves_as_they_are(entries, input)
  require every index in input.indices { index == input.marker or index != 4_294_967_295 }

  claim renumbered.has_entries_before(input.indices.size)
  claim renumbered.corners_of(renumbered.drawn()) == input.corners_of(input.drawn())

  model.gives_the_same(renumbered, input)
}

spec fn leaves_as_they_are(entries: [u32], input: Input) -> Bool {
  every index in input.indices {
    index == input.marker or index < entries.size and entries[index] == index
  }
}

// A generic function is proved for the types that it's given, so these give it all three.
pub fn translate_u8(input: [u8], options: Options, table: [u32]?) -> Mesh {
  triangles.translate(input, options, table)
}

pub fn translate_u16(input: [u16], options: Options, table: [u32]?) -> Mesh {
  triangles.translate(input, options, table)
}

pub fn translate_u32(input: [u32], options: Options, table: [u32]?) -> Mesh {
  triangles.translate(input, options, table)
}
