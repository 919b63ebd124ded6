// Puts three draws into one buffer. Its `must` line shows that a caller can rule out panics.

must not panic

import triangles { Draw, Run, SceneOptions, Stretch }

fn main() {
  strips: List<u16> = [0, 1, 2, 3, 0xffff, 4, 5, 6]
  fan: List<u8> = [0, 1, 2, 3]
  draws = [
    Draw {
      topology: :strip,
      input_color: :last,
      vertices: :indexed(Stretch { list: :bits16(strips), count: 8 }),
    },
    Draw {
      topology: :quads,
      input_color: :last,
      vertices: :unindexed(Run { first: 10, count: 4 }),
    },
    Draw {
      topology: :fan,
      input_color: :first,
      vertices: :indexed(Stretch { list: :bits8(fan), count: 4, base: 300 }),
    },
  ]
  options = SceneOptions { output_color: :first, least_width: :bits16 }
  scene = triangles.translate_scene(draws, options)

  Console.print("{scene.triangles.le_bytes().size} bytes to upload")  // 42 bytes to upload
  for part in scene.draws {
    Console.print("{part.first_triangle}..{part.end_triangle}")  // 0..3, then 3..5, then 5..7
  }

  if scene.origin(6) is some(origin) { Console.print("draw {origin.draw}") }  // draw 2
}
