// Looks for what a user would see go wrong, without the plain version. In `numbered_shapes`, each
// vertex number is its own position, so an output says exactly which indices it was made from.

import ../triangles { Options, Topology }

const marker: u16 = 0xffff

// Shapes of up to 79 indices each, with a marker after each one.
fn numbered_shapes(sizes: [u8]) -> List<u16> {
  var input = List<u16>()
  for size in sizes.first_items(100) {
    for _ in 0..size % 80 { input.push(u16(input.size)) }
    input.push(marker)
  }

  input
}

fn mesh_of(input: [u16], options: Options) -> triangles.Mesh {
  triangles.translate(input, Options { ..options, restart: :all_ones, wireframe: true })
}

fn is_unbroken(input: [u16], vertices: [u32]) -> Bool {
  in_order = vertices.sorted()
  not input[in_order[0]..in_order[in_order.size - 1] + 1].has(marker)
}

test "nothing is drawn across a marker" (sizes: List<u8>, options: Options) {
  input = numbered_shapes(sizes)
  mesh = mesh_of(input, options)
  for corners in mesh.triangles.to_u32().chunks(3) { expect is_unbroken(input, corners) }

  edges = mesh.edges else panic("a wireframe was asked for")
  for ends in edges.to_u32().chunks(2) { expect is_unbroken(input, ends) }
}

// Lays a shape flat, so that its first face goes counterclockwise and none overlaps another.
fn point(topology: Topology, position: Int) -> (Int, Int) {
  match topology {
    :strip | :quad_strip => (position / 2, -(position % 2))
    :fan => if position == 0 { (0, 0) } else { (1, position) }
    :quads => (2 * (position / 4) + [0, 1, 1, 0][position % 4], position % 4 / 2)
    :triangles => (2 * (position / 3) + [0, 1, 0][position % 3], position % 3 / 2)
  }
}

// Each triangle of these drawings has an area of a half, which would be negative if it had flipped.
test "no triangle is turned away from the viewer" (sizes: List<u8>, options: Options) {
  input = numbered_shapes(sizes)
  for corners in mesh_of(input, options).triangles.to_u32().chunks(3) {
    start = (input[..corners[0]].find_last(marker) else -1) + 1
    [a, b, c] =
      corners.map(vertex => point(options.topology, vertex - start)) else panic("3 corners")
    expect (b.0 - a.0) * (c.1 - a.1) - (b.1 - a.1) * (c.0 - a.0) == 1
  }
}

test "the halves of a quadrilateral never differ in color" (sizes: List<u8>, options: Options) {
  mesh = mesh_of(numbered_shapes(sizes), options)
  colors = mesh.triangles.to_u32()
    .chunks(3)
    .map(corners => corners[2 * Int(options.output_color is :last)])
  for triangle in 1..colors.size {
    is_same_face = mesh.origin(triangle) == mesh.origin(triangle - 1)
    expect (colors[triangle] == colors[triangle - 1]) == is_same_face
  }
}

// There are only five vertices, so a face's corners repeat in every way.
test "no face is drawn twice over, or vanishes for its color corner" (
  picks: List<u8>,
  options: Options,
) {
  input = picks.map(pick => u16(pick % 5))
  mesh = mesh_of(input, Options { ..options, input_color: :last })
  corners = mesh.triangles.to_u32().chunks(3).map(triangle => triangle.sorted())
  for triangle in 1..corners.size {
    expect mesh.faces[triangle] != mesh.faces[triangle - 1]
      or corners[triangle] != corners[triangle - 1]
  }

  expect mesh_of(input, Options { ..options, input_color: :first }).faces == mesh.faces
}

test "quad strips that are joined by repeats draw just what they do apart" (
  sizes: List<u8>,
  settings: Options,
) {
  var joined = List<u16>(), apart = List<u16>()
  for size in sizes.first_items(100) {
    strip = List.filled_by(2 + 2 * (size % 40), at => u16(apart.size + at))
    if joined.last() is some(last) { joined.extend([last, strip[0]]) }
    joined.extend(strip)
    apart.extend(strip + [marker])
  }

  options = Options { ..settings, topology: :quad_strip }
  (mesh, expected) = (mesh_of(joined, options), mesh_of(apart, options))
  expect mesh.triangles == expected.triangles and mesh.edges == expected.edges
}

test "a table that leaves every number as it is changes nothing" (
  input: List<u8>,
  options: Options,
) {
  expect triangles.translate(input, options, table: List.filled_by(256, u32))
    == triangles.translate(input, options)
}

// If no two vertices merge, it's the same picture, so only the numbers may differ.
test "moving the vertices doesn't change what's drawn" (
  sizes: List<u8>,
  settings: Options,
  shift: u16,
) {
  input = numbered_shapes(sizes)
  table = List.filled_by(input.size, vertex => u32(shift + input.size - vertex))
  before = mesh_of(input, settings)
  after =
    triangles.translate(input, Options { ..settings, restart: :all_ones, wireframe: true }, table)
  expect after.triangles.to_u32() == before.triangles.to_u32().map(vertex => table[vertex])
  expect (after.edges?.to_u32() else [])
    == (before.edges?.to_u32() else []).map(vertex => table[vertex])
  expect after.shapes == before.shapes and after.faces == before.faces
}

test "deleting vertices from a table gets it refused, or changes nothing" (
  picks: List<u8>,
  deletions: List<u8>,
  settings: Options,
) {
  input = picks.map(pick => pick % 20)
  deleted = deletions.first_items(3).map(vertex => vertex % 20)
  table = List.filled_by(20, vertex => u32(300 - vertex))
  var stale = copy table
  for vertex in deleted { stale[vertex] = 4_294_967_295 }

  options = Options { ..settings, restart: :number(0) }
  if input.find_where(index => index != 0 and deleted.has(index)) is some(position) {
    expect triangles.translate(input, options, stale) fails :missing_entry(at) and at == position
  } else {
    expect triangles.translate(input, options, stale) == triangles.translate(input, options, table)
  }
}
