// The fixed shuffles that turn a window of eight indices into triangles. They're all worked out
// from faces.stet when the package is built, so the vector code is the same for every layout.
//
// One set serves all of a shape's windows. A strip's windows start an even number of faces apart,
// so each has the same pattern of flips, and a fan's hub is put in the first lane of each.

import ./faces { ColorCorner, Layout, Topology }

pub const window_size = 8
const max_triangles = window_size - 2
const set_count = 1 << max_triangles

pub type Lane = u8 where it < window_size

type Step = u8 where 1 <= it <= window_size
type StrideBits = u8 where it <= 2

// The lane of the window that each lane of a result is taken from.
pub type Shuffle = [Lane; window_size]

const blank: Shuffle = [0; window_size]

// Some of a window's triangles, with a bit for each.
pub type TriangleSet = u8 where it < set_count

// The ends of some edges, one after another. Six triangles that share sides have 13 edges.
pub data PackedEdges { ends: [Shuffle; 4] = [blank; 4], count: u8 = 0 }

pub data Plan {
  // How many indices there are from the start of one window to the start of the next.
  step: Step,
  face_size: u8,

  // A face starts `1 << stride_bits` indices after the one before it.
  stride_bits: StrideBits,
  has_hub: Bool,

  // Lane t of `corners[c]` picks corner c of triangle t.
  corners: [Shuffle; 3] = [blank; 3],

  // The triangles whose faces lie wholly in the first n lanes, for each n.
  complete: [TriangleSet; window_size + 1] = [0; window_size + 1],

  // For each set, all ones in the lanes that its triangles use.
  used_lanes: [[u32; window_size]; set_count] = [[0; window_size]; set_count],

  // For each set, the corners of just its triangles, one after another.
  packed_corners: [[Shuffle; 3]; set_count] = [[blank; 3]; set_count],

  // For each set, which of the window's faces each of its triangles is from.
  packed_faces: [Shuffle; set_count] = [blank; set_count],

  // The seam is the side that a window shares with the next one, where it's in lanes 0 and 1. This
  // is the triangle before it. Separate quadrilaterals have no seam.
  before_seam: TriangleSet,

  // For each set, the wireframe of its triangles. The second table leaves out the seam.
  packed_edges: [[PackedEdges; set_count]; 2] = [[PackedEdges {}; set_count]; 2],
}

const plans: List<Plan> = Topology.all.flat_map(topology => {
  ColorCorner.all.flat_map(input_color => {
    ColorCorner.all.map(output_color => make_plan(Layout { topology, input_color, output_color }))
  })
})

pub fn plan_for(layout: Layout) -> read Plan {
  plans[4 * Int(layout.topology) + 2 * Int(layout.input_color) + Int(layout.output_color)]
}

fn make_plan(layout: Layout) -> Plan {
  topology = layout.topology
  per_face = faces.triangles_per_face(topology)
  face_count = faces_within(topology, window_size)
  triangles = List.filled_by(face_count * per_face, number => faces.triangle(layout, number))
  step = face_count * topology.stride
  seam = (if topology is :fan { 0 } else { step }, step + 1)
  before_seam = triangles.find_where(triangle => has_side(triangle, seam))

  var plan = Plan {
    step: Step(step),
    face_size: u8(topology.corners),
    stride_bits: StrideBits(u8(topology.stride).trailing_zeros()),
    has_hub: topology is :fan,
    before_seam: if before_seam is some(number) { TriangleSet(1 << number) } else { 0 },
  }

  for corner in 0..3 {
    plan.corners[corner] = shuffles_of<1>(triangles.map(triangle => triangle[corner]))[0]
  }

  for lanes in 0..=window_size {
    plan.complete[lanes] = TriangleSet((1 << (faces_within(topology, lanes) * per_face)) - 1)
  }

  for set in 0..set_count {
    kept = members(set, triangles.size)
    corners = kept.flat_map(number => triangles[number].list())
    for lane in corners { plan.used_lanes[set][lane] = u32.max_value() }
    plan.packed_corners[set] = shuffles_of(corners)
    plan.packed_faces[set] = shuffles_of<1>(kept.map(number => number / per_face))[0]
    plan.packed_edges[0][set] = pack_edges(triangles, per_face, kept, is_seam_listed: false)
    plan.packed_edges[1][set] = pack_edges(triangles, per_face, kept, is_seam_listed: true)
  }

  plan
}

fn pack_edges(
  triangles: [[Int; 3]],
  per_face: Int,
  kept: [Int],
  is_seam_listed: Bool,
) -> PackedEdges {
  var ends = List<Int>()
  for number in kept {
    for corner in 0..3 {
      side = (triangles[number][corner], triangles[number][(corner + 1) % 3])
      neighbor = kept.first_where(other => other != number and has_side(triangles[other], side))
      is_skipped = match neighbor {
        // It's either the cut through a quadrilateral, or the earlier triangle has listed it.
        some(other) => other / per_face == number / per_face or other < number
        none => is_seam_listed and side is (0, 1) | (1, 0)
      }

      if not is_skipped { ends.extend([side.0, side.1]) }
    }
  }

  PackedEdges { ends: shuffles_of(ends), count: u8(ends.size / 2) }
}

fn has_side(triangle: [Int; 3], side: (Int, Int)) -> Bool {
  triangle.has(side.0) and triangle.has(side.1)
}

fn faces_within(topology: Topology, index_count: Int) -> Int {
  if index_count < topology.corners { return 0 }
  (index_count - topology.corners) / topology.stride + 1
}

// Returns the numbers below `limit` whose bits are set.
fn members(set: Int, limit: Int) -> List<Int> {
  List.filled_by(limit, number => number).filter(number => (set >> number) & 1 == 1)
}

// Spreads lanes over `count` shuffles. What's left over picks lane 0.
fn shuffles_of<count>(lanes: [Int]) -> [Shuffle; count] {
  var shuffles = [blank; count]
  for at, lane in lanes { shuffles[at / window_size][at % window_size] = Lane(lane) }
  shuffles
}
