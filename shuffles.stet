// The fixed shuffles that turn a window of eight indices into triangles. They're all worked out
// from faces.stet when the package is built, so the vector code is the same for every layout.
//
// One set serves all of a shape's windows. A strip's windows start an even number of faces apart,
// so each has the same pattern of flips, and a fan's hub is put in the first lane of each.

import arrays
import ./faces { ColorCorner, Layout, Topology }

pub const window_size = 8
pub const max_triangles = window_size - 2

pub type Lane = u8 where it < window_size

// The lane of the window that each lane of a result is taken from.
pub type Shuffle = [Lane; window_size]

// Some of a window's triangles, with a bit for each.
pub type TriangleSet = u8 where it < 1 << max_triangles

pub data Plan {
  // How many indices there are from the start of one window to the start of the next.
  step: u8,
  faces_per_window: u8,
  has_hub: Bool,

  // Lane t of `corners[c]` picks corner c of triangle t.
  corners: [Shuffle; 3],

  // The triangles whose faces lie wholly in the first n lanes, for each n.
  complete: [TriangleSet; window_size + 1],

  // For each set, the corners of just its triangles, one after another.
  packed_corners: [[Shuffle; 3]; 1 << max_triangles],

  // For each set, which of the window's faces each of its triangles is from.
  packed_faces: [Shuffle; 1 << max_triangles],
}

const plans: List<Plan> = Topology.all.flat_map(topology => {
  ColorCorner.all.flat_map(input_color => {
    ColorCorner.all.map(output_color => make_plan(Layout { topology, input_color, output_color }))
  })
})

pub fn plan_for(layout: Layout) -> read Plan {
  plans[4 * Int(layout.topology) + 2 * Int(layout.input_color) + Int(layout.output_color)]
}

fn make_plan(layout: Layout) -> Plan {
  topology = layout.topology
  per_face = faces.triangles_per_face(topology)
  face_count = faces_within(topology, window_size)
  triangles = List.filled_by(face_count * per_face, number => faces.triangle(layout, number))

  Plan {
    step: u8(face_count * topology.stride),
    faces_per_window: u8(face_count),
    has_hub: topology is :fan,
    corners: arrays.filled_by(corner => shuffles_of<1>(triangles.map(each => each[corner]))[0]),
    complete: arrays.filled_by(
      lanes => TriangleSet((1 << (faces_within(topology, lanes) * per_face)) - 1)
    ),
    packed_corners: arrays.filled_by(set => {
      shuffles_of<3>(members(set, triangles.size).flat_map(number => triangles[number].list()))
    }),
    packed_faces: arrays.filled_by(set => {
      shuffles_of<1>(members(set, triangles.size).map(number => number / per_face))[0]
    }),
  }
}

fn faces_within(topology: Topology, index_count: Int) -> Int {
  if index_count < topology.corners { return 0 }
  (index_count - topology.corners) / topology.stride + 1
}

// Returns the numbers below `limit` whose bits are set.
fn members(set: Int, limit: Int) -> List<Int> {
  List.filled_by(limit, number => number).filter(number => (set >> number) & 1 == 1)
}

// Spreads lanes over `count` shuffles. What's left over picks lane 0.
fn shuffles_of<count>(lanes: [Int]) -> [Shuffle; count] {
  var shuffles = [[Lane(0); window_size]; count]
  for at, lane in lanes { shuffles[at / window_size][at % window_size] = Lane(lane) }
  shuffles
}
