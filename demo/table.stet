// Renumbers a strip's vertices with a table. Its `must` line shows that a caller can rule out
// panics.

must not panic

import triangles { Options }

fn main() {
  // The buffer was reversed, and its vertices 3 and 4 were merged.
  table: List<u32> = [3, 2, 1, 0, 0]
  input: List<u16> = [0, 1, 2, 3, 4]
  options = Options { topology: :strip, input_color: :last, output_color: :last }
  mesh = triangles.translate(input, options, table)
  Console.print("{mesh.triangles.to_u32()}")  // [3, 2, 1, 1, 2, 0]

  _ = triangles.translate(input, options, table[..3]) catch :missing_entry(position) {
    Console.print("no entry at position {position}")  // no entry at position 3
  }
}
