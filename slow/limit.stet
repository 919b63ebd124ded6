// Tries the most indices that the package takes, and one more. It needs about 17 GiB of memory,
// which only the calls with a table fill.

import triangles { Draw, Options, Origin, SceneOptions, SceneOrigin, Stretch }

const limit = 0xffff_ffff

// Room for all that this input could have made would be over 120 GiB.
fn check_wide_input(options: Options) {
  var input = List.filled(limit, u32(0))
  input[limit - 2..].copy_from([70_000, 70_001])
  mesh = triangles.translate(input, options)
  if mesh.triangles != :bits32([0, 70_000, 70_001]) { panic("wrong triangles: {mesh.triangles}") }
}

// The counts total just the limit, and the second stretch lies past the first 2^32 indices of its
// list.
fn check_scene(input: [u8]) {
  long = Stretch { list: :bits8(input), start: 3, count: limit - 3, base: 300 }
  short = Stretch { list: :bits8(input), start: limit + 1, count: 3, base: -4 }
  draws = [long, short].map(stretch => Draw {
    topology: :strip,
    input_color: :last,
    vertices: :indexed(stretch),
  })

  options = SceneOptions { output_color: :last, wireframe: true, max_indices: limit }
  scene = triangles.translate_scene(draws, options)
  if scene.triangles != :bits16([300, 301, 302, 302, 301, 303, 0, 1, 2]) {
    panic("wrong scene: {scene.triangles}")
  }

  if scene.origin(1) != SceneOrigin { draw: 0, shape: 0, face: limit - 6 } { panic("wrong origin") }

  _ = triangles.translate_scene(draws + draws[1..], options) catch :too_many_indices { return }
  panic("a scene over the limit was accepted")
}

// The input has one index more than the limit. It's all zeros up to `1 2 3 0` at its end.
fn check_table(input: [u8], options: Options) {
  mesh = triangles.translate(input[..limit], options, table: [9, 300, 7, 7])
  if mesh.triangles != :bits16([300, 9, 7]) { panic("wrong triangles: {mesh.triangles}") }
  if problem_of(input[..limit], options, [9, 8, 7]) != :missing_entry(limit - 1) {
    panic("the last index's entry wasn't missed")
  }

  if problem_of(input[..limit], options, [0, 1, 2, 0xffff_ffff]) != :missing_entry(limit - 1) {
    panic("the last index's deleted vertex wasn't refused")
  }

  if problem_of(input, options, []) != :too_many_indices { panic("the wrong refusal came first") }
}

fn problem_of(input: [u8], options: Options, table: [u32]) -> triangles.Problem? {
  _ = triangles.translate(input, options, table) catch problem { return problem }
  none
}

fn main() {
  options = Options { topology: :strip, input_color: :last, output_color: :last, wireframe: true }
  check_wide_input(options)

  // Only the last few indices make triangles, so the output is small.
  var input = List.filled(limit + 4, u8(0))
  input[limit - 3..].copy_from([1, 2, 3, 0, 4, 5, 6])
  check_scene(input)
  check_table(input[..limit + 1], options)

  mesh = triangles.translate(input[..limit], options)
  if mesh.triangles != :bits8([1, 0, 2, 1, 2, 3]) { panic("wrong triangles: {mesh.triangles}") }
  if mesh.origin(1) != Origin { shape: 0, face: limit - 3 } { panic("wrong origin") }

  _ = triangles.translate(input[..limit + 1], options) catch :too_many_indices { return }
  panic("an input over the limit was accepted")
}
