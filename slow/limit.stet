// Tries the most indices that the package takes, and one more. It reserves about 17 GiB of memory,
// but touches little of it.

import triangles { Options, Origin }

const limit = 0xffff_ffff

// Room for all that this input could have made would be over 120 GiB.
fn check_wide_input(options: Options) {
  var input = List.filled(limit, u32(0))
  input[limit - 2..].copy_from([70_000, 70_001])
  mesh = triangles.translate(input, options)
  if mesh.triangles != :bits32([0, 70_000, 70_001]) { panic("wrong triangles: {mesh.triangles}") }
}

fn main() {
  options = Options { topology: :strip, input_color: :last, output_color: :last, wireframe: true }
  check_wide_input(options)

  // Only the last few indices make triangles, so the output is small.
  var input = List.filled(limit + 1, u8(0))
  input[limit - 3..limit].copy_from([1, 2, 3])

  mesh = triangles.translate(input[..limit], options)
  if mesh.triangles != :bits8([1, 0, 2, 1, 2, 3]) { panic("wrong triangles: {mesh.triangles}") }
  if mesh.origin(1) != Origin { shape: 0, face: limit - 3 } { panic("wrong origin") }

  _ = triangles.translate(input, options) catch :too_many_indices { return }
  panic("an input over the limit was accepted")
}
