// Prepares some shapes that were made for OpenGL for a newer renderer, and prints what it gets.

import triangles { Options, Topology }

fn show(title: Str, topology: Topology, input: [u16]) {
  options = Options { topology, input_color: :last, output_color: :first, wireframe: true }
  mesh = triangles.translate(input, options)
  Console.print("{title}: {input}")

  // A renderer would upload these bytes, and tell its API the width.
  buffer = mesh.triangles.le_bytes()
  Console.print(
    "  {mesh.triangle_count()} triangles in {buffer.size} bytes, as {mesh.triangles.width()}"
  )

  corners = mesh.triangles.to_u32()
  for triangle in 0..mesh.triangle_count() {
    origin = mesh.origin(triangle) else panic("each triangle has an origin")
    Console.print("  {corners.chunk(triangle, 3)} from face {origin.face} of shape {origin.shape}")
  }

  if mesh.edges is some(edges) {
    lines = edges.to_u32().chunks(2).map(ends => "{ends[0]}-{ends[1]}")
    Console.print("  wireframe: {lines.join(" ")}")
  }
}

fn main() {
  show("Two strips with a marker between them", :strip, [0, 1, 2, 3, 0xffff, 4, 5, 6])
  show("Two strips that are stitched together", :strip, [0, 1, 2, 3, 3, 4, 4, 5, 6])
  show("A fan that needs 16 bits", :fan, [255, 1, 2, 3, 4])
  show("A square, and one with a repeated corner", :quads, [0, 1, 2, 3, 4, 5, 6, 6])
}
