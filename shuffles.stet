// The fixed shuffles that turn a window of indices into triangles. They're all worked out from
// faces.stet when the package is built.
//
// One set serves all of a shape's windows, and all of a window's groups. In a strip those start an
// even number of faces apart, so each has the same pattern of flips, and a fan's hub is put in the
// first lane of each.

import ./faces { ColorCorner, Layout, Topology }

pub const window_size = 32

// The sizes of a group, which is the part of a window that one byte of its mask stands for.
pub const group_triangles = 8
pub const group_size = 16
const set_count = 1 << group_triangles

// These are rounded up to whole vectors. Eight triangles have 24 corners, and up to 17 edges.
pub const packed_corner_lanes = 32
pub const packed_end_lanes = 48

const layout_count = 16

pub type GroupLane = u8 where it < group_size

type WindowLane = u8 where it < window_size
type Count = u8 where it <= window_size
type SeamDistance = u8 where it <= 2

// The shuffle that expands a whole window. Lane `3 * t + c` picks corner c of triangle t.
type Expansion = [WindowLane; 3 * window_size]

type PackedCorners = [GroupLane; packed_corner_lanes]

// The ends of some edges, one after another.
pub data PackedEdges { ends: [GroupLane; packed_end_lanes] = [0; packed_end_lanes], count: u8 = 0 }

pub data Plan {
  layout: Layout,

  // The seam is the side that a group or a window shares with the one before it, and is in lanes 0
  // and 1. The triangle across it is this far back. It's 0 for quadrilaterals that share no sides.
  seam_distance: SeamDistance,

  // How many of a window's triangles are complete if its shape has n indices left, for each n. The
  // last entry is for a shape that goes on past the window.
  complete: [Count; window_size + 2] = [0; window_size + 2],

  // For each set of a group's triangles, the corners of just those, one after another.
  packed_corners: [PackedCorners; set_count] = [[0; packed_corner_lanes]; set_count],

  // For each set, which of the group's faces each of its triangles is from.
  packed_faces: [[u8; group_triangles]; set_count] = [[0; group_triangles]; set_count],

  // For each set, the wireframe of its triangles. The second table leaves out the seam.
  packed_edges: [[PackedEdges; set_count]; 2] = [[PackedEdges {}; set_count]; 2],
}

const layouts: List<Layout> = Topology.all.flat_map(topology => {
  ColorCorner.all.flat_map(input_color => {
    ColorCorner.all.map(output_color => Layout { topology, input_color, output_color })
  })
})

const plans: List<Plan> = layouts.map(make_plan)
const expansions: [Expansion; layout_count] = make_expansions()

pub fn plan_for(layout: Layout) -> read Plan { plans[number_of(layout)] }

// This is only fast for a constant layout, for which the compiler chooses the best instructions.
pub inline fn lane_of(layout: Layout, corner: Size) -> WindowLane {
  expansions[number_of(layout)][corner]
}

inline fn number_of(layout: Layout) -> Int {
  4 * Int(layout.topology) + 2 * Int(layout.input_color) + Int(layout.output_color)
}

// These two call `f` with their argument as a constant, since each arm gets its own copy of `f`.
pub inline fn with_topology<R: Any>(topology: Topology, f: fn(Topology) -> R) -> R {
  match topology {
    :strip => f(:strip)
    :fan => f(:fan)
    :quads => f(:quads)
    :quad_strip => f(:quad_strip)
  }
}

pub inline fn with_color<R: Any>(color: ColorCorner, f: fn(ColorCorner) -> R) -> R {
  match color {
    :first => f(:first)
    :last => f(:last)
  }
}

// How many indices there are from the start of one window to the start of the next.
pub inline fn window_step(topology: Topology) -> Size {
  window_size - topology.corners + topology.stride
}

// The same for groups.
pub inline fn group_step(topology: Topology) -> Size {
  group_triangles / faces.triangles_per_face(topology) * topology.stride
}

fn make_expansions() -> [Expansion; layout_count] {
  var all = [[WindowLane(0); 3 * window_size]; layout_count]
  for number, layout in layouts {
    for triangle in 0..triangles_within(layout.topology, window_size) {
      for corner, position in faces.triangle(layout, triangle) {
        all[number][3 * triangle + corner] = WindowLane(position)
      }
    }
  }

  all
}

fn make_plan(layout: Layout) -> Plan {
  topology = layout.topology
  per_face = faces.triangles_per_face(topology)
  triangles = List.filled_by(group_triangles, number => faces.triangle(layout, number))
  step = group_step(topology)
  seam = (if topology is :fan { 0 } else { step }, step + 1)
  before_seam = triangles.find_where(triangle => has_side(triangle, seam))

  var plan = Plan {
    layout,
    seam_distance: if before_seam is some(number) {
      SeamDistance(group_triangles - number)
    } else {
      0
    },
  }

  for size in 0..plan.complete.size {
    plan.complete[size] = Count(triangles_within(topology, min(size, window_size)))
  }

  for set in 0..set_count {
    kept = members(set)
    plan.packed_corners[set] = shuffle_of(kept.flat_map(number => triangles[number].list()))
    for at, number in kept { plan.packed_faces[set][at] = u8(number / per_face) }
    plan.packed_edges[0][set] = pack_edges(triangles, per_face, kept, is_seam_listed: false)
    plan.packed_edges[1][set] = pack_edges(triangles, per_face, kept, before_seam is not none)
  }

  plan
}

fn pack_edges(
  triangles: [[Int; 3]],
  per_face: Int,
  kept: [Int],
  is_seam_listed: Bool,
) -> PackedEdges {
  var ends = List<Int>()
  for number in kept {
    for corner in 0..3 {
      side = (triangles[number][corner], triangles[number][(corner + 1) % 3])
      neighbor = kept.first_where(other => other != number and has_side(triangles[other], side))
      is_skipped = match neighbor {
        // It's either the cut through a quadrilateral, or the earlier triangle has listed it.
        some(other) => other / per_face == number / per_face or other < number
        none => is_seam_listed and side is (0, 1) | (1, 0)
      }

      if not is_skipped { ends.extend([side.0, side.1]) }
    }
  }

  PackedEdges { ends: shuffle_of(ends), count: u8(ends.size / 2) }
}

fn has_side(triangle: [Int; 3], side: (Int, Int)) -> Bool {
  triangle.has(side.0) and triangle.has(side.1)
}

pub inline fn triangles_within(topology: Topology, index_count: Int) -> Int {
  if index_count < topology.corners { return 0 }
  ((index_count - topology.corners) / topology.stride + 1) * faces.triangles_per_face(topology)
}

// Returns the numbers of a group's triangles whose bits are set.
fn members(set: Int) -> List<Int> {
  List.filled_by(group_triangles, number => number).filter(number => (set >> number) & 1 == 1)
}

// What's left over picks lane 0.
fn shuffle_of<size>(lanes: [Int]) -> [GroupLane; size] {
  var shuffle = [GroupLane(0); size]
  for at, lane in lanes { shuffle[at] = GroupLane(lane) }
  shuffle
}
