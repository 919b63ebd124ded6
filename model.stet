// What a translation should give, for the claims to use. None of this is compiled.

part proofs/model, proofs/alike

import ./faces { Layout, face_of, position_of, triangle_count }
import ./indices { Width }
import ./triangles { Mesh, Restart, Shape }

// A call's arguments, with each index widened to 32 bits.
pub spec data Input { indices: [u32], marker: u32?, layout: Layout, table: [u32]? = none }

// A triangle is known by where its shape starts in the input, and by its number in that shape.
pub spec data Triangle { start: Int, number: Int }

// Whether a mesh is exactly what an input should give.
pub spec fn is_translation(mesh: Mesh, input: Input, has_wireframe: Bool, least: Width) -> Bool {
  indices.narrowest_width(largest_of(input.corners_of(input.drawn())), least)
      == mesh.triangles.width()
    and has_contents(mesh, input, has_wireframe)
}

// The same, at whatever width.
pub spec fn has_contents(mesh: Mesh, input: Input, has_wireframe: Bool) -> Bool {
  drawn = input.drawn()
  mesh.triangles.numbers() == input.corners_of(drawn)
    and mesh.faces == input.faces_of(drawn)
    and input.has_shapes(mesh.shapes, 0)
    and match mesh.edges {
      some(edges) => has_wireframe
        and edges.numbers() == input.edges_of(drawn)
        and edges.width() == mesh.triangles.width()
      none => not has_wireframe
    }
}

// The marker in a list of indices of this width.
pub spec fn marker_for(restart: Restart, width: Width) -> u32? {
  match restart {
    :off => none
    :all_ones => u32(256.power(width.bytes) - 1)
    :number(number) => if number < 256.power(width.bytes) { number } else { none }
  }
}

// The vertex number that an index stands for. It's 0 outside the input or the table.
pub spec fn Input.number_at(self, at: Int) -> u32 {
  if at < 0 or at >= @indices.size { return 0 }
  entries = @table else return @indices[at]
  if @indices[at] < entries.size { entries[@indices[at]] } else { 0 }
}

pub spec fn Input.lacks_entry(self, at: Int) -> Bool {
  0 <= at < @indices.size
    and not @is_marker(at)
    and @table is some(entries)
    and not has_entry(entries, @indices[at])
}

// The entry of a deleted vertex counts as none.
pub spec fn has_entry(entries: [u32], index: u32) -> Bool {
  index < entries.size and entries[index] != 4_294_967_295
}

// Whether each index before `end` has an entry, or needs none.
pub spec fn Input.has_entries_before(self, end: Int) -> Bool {
  every at in 0..end { not @lacks_entry(at) }
}

pub spec fn Input.is_marker(self, at: Int) -> Bool {
  0 <= at < @indices.size and @indices[at] == @marker
}

pub spec fn Input.starts_shape(self, at: Int) -> Bool {
  0 <= at < @indices.size and (at == 0 or @is_marker(at - 1))
}

// A shape ends at the next marker, or with the input.
pub spec fn Input.shape_end(self, start: Int) -> Int {
  decreases @indices.size - start
  claim start <= result <= max(start, @indices.size)
  claim result >= @indices.size or @is_marker(result)
  claim every at in start..result { not @is_marker(at) }

  if start >= @indices.size or @is_marker(start) { start } else { @shape_end(start + 1) }
}

pub spec fn Input.triangles_in_shape(self, start: Int) -> Int {
  triangle_count(@layout.topology, @shape_end(start) - start)
}

pub spec fn Input.vertex(self, triangle: Triangle, corner: Int) -> u32 {
  @number_at(triangle.start + position_of(@layout, triangle.number, corner))
}

// Whether a triangle is half of a quadrilateral that has the same vertex at two opposite corners.
pub spec fn Input.is_folded(self, triangle: Triangle) -> Bool {
  @layout.topology is :quads | :quad_strip
    and (@face_vertex(triangle, 0) == @face_vertex(triangle, 2)
      or @face_vertex(triangle, 1) == @face_vertex(triangle, 3))
}

// A corner of a triangle's face, in OpenGL's order.
spec fn Input.face_vertex(self, triangle: Triangle, k: Int) -> u32 {
  face = face_of(@layout.topology, triangle.number)
  @number_at(triangle.start + faces.around(@layout.topology, face, k))
}

// A triangle is drawn if its face is complete and isn't folded, and it has three different corners.
pub spec fn Input.is_drawn(self, triangle: Triangle) -> Bool {
  opaque

  (a, b, c) = (@vertex(triangle, 0), @vertex(triangle, 1), @vertex(triangle, 2))
  0 <= triangle.number < @triangles_in_shape(triangle.start)
    and not @is_folded(triangle)
    and a != b
    and b != c
    and c != a
}

// The triangles that are drawn, of `count` neighbors in one shape.
pub spec fn Input.drawn_from(self, first: Triangle, count: Int) -> [Triangle] {
  if count <= 0 { return [] }
  last = Triangle { ..first, number: first.number + count - 1 }
  @drawn_from(first, count - 1) + if @is_drawn(last) { [last] } else { [] }
}

// The triangles that are drawn, of the shapes that start before `end`.
pub spec fn Input.drawn_before(self, end: Int) -> [Triangle] {
  if end <= 0 { return [] }
  start = end - 1
  if not @starts_shape(start) { return @drawn_before(start) }
  @drawn_before(start) + @drawn_from(Triangle { start, number: 0 }, @triangles_in_shape(start))
}

// All the triangles that are drawn, in order.
pub spec fn Input.drawn(self) -> [Triangle] { @drawn_before(@indices.size) }

pub spec fn Input.corners_of(self, triangles: [Triangle]) -> [u32] {
  claim result.size == 3 * triangles.size

  last = triangles.last() else return []
  @corners_of(triangles[..triangles.size - 1])
    + [@vertex(last, 0), @vertex(last, 1), @vertex(last, 2)]
}

pub spec fn Input.faces_of(self, triangles: [Triangle]) -> [Int] {
  claim result.size == triangles.size

  last = triangles.last() else return []
  @faces_of(triangles[..triangles.size - 1]) + [face_of(@layout.topology, last.number)]
}

// The ends of each edge of the wireframe, one after another.
pub spec fn Input.edges_of(self, triangles: [Triangle]) -> [u32] {
  last = triangles.last() else return []
  @edges_of(triangles[..triangles.size - 1]) + @edge(last, 0) + @edge(last, 1) + @edge(last, 2)
}

// The ends of the side that leaves a corner, or nothing if that side isn't listed.
pub spec fn Input.edge(self, triangle: Triangle, corner: Int) -> [u32] {
  if @is_side_hidden(triangle, corner) { return [] }
  [@vertex(triangle, corner), @vertex(triangle, (corner + 1) % 3)]
}

pub spec fn Input.is_side_hidden(self, triangle: Triangle, corner: Int) -> Bool {
  opaque

  any other in 0..@triangles_in_shape(triangle.start) {
    @is_drawn(Triangle { ..triangle, number: other })
      and faces.hides_side(@layout, triangle.number, corner, other)
  }
}

// Whether these are all of the input's shapes, if its triangles are numbered from `first_triangle`.
pub spec fn Input.has_shapes(self, shapes: [Shape], first_triangle: Int) -> Bool {
  @begins_with_shapes(shapes, first_triangle) and next_start(shapes) >= @indices.size
}

// Whether these are the input's first shapes, with none left out, and their ranges are right.
pub spec fn Input.begins_with_shapes(self, shapes: [Shape], first_triangle: Int) -> Bool {
  every number, shape in shapes {
    @is_shape(shape, first_triangle)
      and shape.start == if number == 0 { 0 } else { shapes[number - 1].end + 1 }
  }
}

pub spec fn Input.is_shape(self, shape: Shape, first_triangle: Int) -> Bool {
  @starts_shape(shape.start)
    and shape.end == @shape_end(shape.start)
    and shape.first_triangle == first_triangle + @drawn_before(shape.start).size
    and shape.end_triangle == first_triangle + @drawn_before(shape.end + 1).size
}

pub spec fn next_start(shapes: [Shape]) -> Int {
  if shapes.size == 0 { 0 } else { shapes[shapes.size - 1].end + 1 }
}

// It's 0 if there are none.
pub spec fn largest_of(vertices: [u32]) -> u32 {
  claim every vertex in vertices { vertex <= result }
  claim result == 0 or vertices.has(result)

  last = vertices.last() else return 0
  max(largest_of(vertices[..vertices.size - 1]), last)
}

// It's the largest u32 if there are none.
pub spec fn smallest_of(vertices: [u32]) -> u32 {
  claim every vertex in vertices { vertex >= result }
  claim result == 0xffff_ffff or vertices.has(result)

  last = vertices.last() else return 0xffff_ffff
  min(smallest_of(vertices[..vertices.size - 1]), last)
}

pub spec fn is_in_order(triangles: [Triangle]) -> Bool {
  every k in 1..triangles.size {
    (a, b) = (triangles[k - 1], triangles[k])
    a.start < b.start or a.start == b.start and a.number < b.number
  }
}

pub spec fn Input.has_side(self, triangle: Triangle, from: u32, to: u32) -> Bool {
  opaque

  (a, b, c) = (@vertex(triangle, 0), @vertex(triangle, 1), @vertex(triangle, 2))
  (from, to) == (a, b) or (from, to) == (b, c) or (from, to) == (c, a)
}
