// The options and the draws that the examples start from.

import ../triangles { Draw, Options, Run, SceneOptions, Stretch, Topology }

pub const strip = Options { topology: :strip, input_color: :last, output_color: :last }
pub const plain_triangles = Options { ..strip, topology: :triangles }

// The options of a scene whose triangles are colored by their last corner.
pub const last = SceneOptions { output_color: :last }

// A list for draws to take a stretch of.
pub const four: List<u8> = [0, 1, 2, 3]

pub fn indexed(topology: Topology, stretch: Stretch) -> Draw {
  Draw { topology, input_color: :last, vertices: :indexed(stretch) }
}

pub fn unindexed(topology: Topology, first: Int, count: Int) -> Draw {
  Draw { topology, input_color: :last, vertices: :unindexed(Run { first, count }) }
}
