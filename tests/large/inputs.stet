// The lists and the options that the checks share.

import random
import triangles { ColorCorner, Options, Restart, Topology }

pub const marker: u32 = 7

pub const marked_strip = Options {
  topology: :strip,
  input_color: :last,
  output_color: :first,
  restart: :number(marker),
}

// Shapes of any length. In every other stretch of them, about one index in eight repeats a recent
// one. The rest have few repeats, so that most of their windows are expanded whole.
pub fn make_input(size: Int, vertex_count: Int) -> List<u32> {
  var rng = random.new(size), input = List<u32>()
  for at in 0..size {
    input.push(match rng.below(40) {
      0 => marker
      1..=5 if at >= 3 and at / 1000 % 2 == 0 => input[at - 1 - rng.below(3)]
      else => u32(rng.below(vertex_count))
    })
  }

  input
}

pub fn each_layout(restart: Restart) -> List<Options> {
  Topology.all.flat_map(topology => {
    ColorCorner.all.flat_map(input_color => {
      ColorCorner.all.map(output_color => {
        Options { topology, input_color, output_color, restart, wireframe: true }
      })
    })
  })
}
