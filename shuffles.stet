// The fixed shuffles that turn a window of indices into triangles. They're all worked out from
// faces.stet when the package is built.
//
// One set serves all of a shape's windows, and all of a window's groups. In a strip those start an
// even number of faces apart, so each has the same pattern of flips, and a fan's hub is put in the
// first lane of each.

part proofs/shuffles

import masks
import ./faces { ColorCorner, Layout, Topology, face_of, position_of }

pub const window_size = 32

// The most that a group can have. It's the part of a window that up to a byte of its mask stands
// for.
pub const group_triangles = 8
pub const group_size = 16
const set_count = 1 << group_triangles

// These are rounded up to whole vectors. Eight triangles have 24 corners, and up to 17 edges.
pub const packed_corner_lanes = 32
pub const packed_end_lanes = 48

const layout_count = 20

pub type GroupLane = u8 where it < group_size

type WindowLane = u8 where it < window_size
type Count = u8 where it <= window_size
type GroupTriangle = Int where 0 <= it < group_triangles
type Corner = Int where 0 <= it < 3
type SeamDistance = u8 where it <= 2

// The shuffle that expands a whole window. Lane `3 * t + c` picks corner c of triangle t.
type Expansion = [WindowLane; 3 * window_size]

type PackedCorners = [GroupLane; packed_corner_lanes]

// The ends of some edges, one after another.
pub data PackedEdges { ends: [GroupLane; packed_end_lanes] = [0; packed_end_lanes], count: u8 = 0 }

pub type Plan {
  pub readonly layout: Layout,

  // The seam is the side that a group or a window shares with the one before it, and is in lanes 0
  // and 1. The triangle across it is this far back. It's 0 for faces that share no sides.
  pub readonly seam_distance: SeamDistance,

  // How many of a window's triangles are complete if its shape has n indices left, for each n. The
  // last entry is for a shape that goes on past the window.
  pub readonly complete: [Count; window_size + 2],

  // For each set of a group's triangles, the corners of just those, one after another.
  pub readonly packed_corners: [PackedCorners; set_count],

  // For each set, which of the group's faces each of its triangles is from.
  pub readonly packed_faces: [[u8; group_triangles]; set_count],

  // For each set, the wireframe of its triangles. The second table leaves out the seam.
  pub readonly packed_edges: [[PackedEdges; set_count]; 2],
}
  claim @seam_distance == seam_distance_of(@layout)
  claim every size, count in @complete {
    count == faces.triangle_count(@layout.topology, min(size, window_size))
  }
  claim every set, picks in @packed_corners {
    begins_with(picks, corner_lanes(@layout, set, per_group(@layout.topology)))
  }
  claim every set, picks in @packed_faces {
    begins_with(picks, face_lanes(@layout.topology, set, per_group(@layout.topology)))
  }
  claim every set, edges in @packed_edges[0] {
    lists(edges, edge_lanes(@layout, set, false, per_group(@layout.topology)))
  }
  claim every set, edges in @packed_edges[1] {
    lists(edges, edge_lanes(@layout, set, @seam_distance > 0, per_group(@layout.topology)))
  }

const layouts: List<Layout> = Topology.all.flat_map(topology => {
  ColorCorner.all.flat_map(input_color => {
    ColorCorner.all.map(output_color => Layout { topology, input_color, output_color })
  })
})

const plans: List<Plan> = layouts.map(make_plan)
const expansions: [Expansion; layout_count] = make_expansions()

pub fn plan_for(layout: Layout) -> read Plan {
  claim result.layout == layout

  plans[number_of(layout)]
}

// This is only fast for a constant layout, for which the compiler chooses the best instructions.
pub inline fn lane_of(layout: Layout, corner: Size) -> WindowLane {
  require corner < 3 * window_size
  claim if corner < 3 * faces.triangle_count(layout.topology, window_size) {
    result == position_of(layout, corner / 3, corner % 3)
  }

  expansions[number_of(layout)][corner]
}

inline fn number_of(layout: Layout) -> Int {
  4 * Int(layout.topology) + 2 * Int(layout.input_color) + Int(layout.output_color)
}

// These two call `f` with their argument as a constant, since each arm gets its own copy of `f`.
pub inline fn with_topology<R: Any>(topology: Topology, f: fn(Topology) -> R) -> R {
  match topology {
    :strip => f(:strip)
    :fan => f(:fan)
    :quads => f(:quads)
    :quad_strip => f(:quad_strip)
    :triangles => f(:triangles)
  }
}

pub inline fn with_color<R: Any>(color: ColorCorner, f: fn(ColorCorner) -> R) -> R {
  match color {
    :first => f(:first)
    :last => f(:last)
  }
}

// How many indices there are from the start of one window to the start of the next.
pub inline fn window_step(topology: Topology) -> Size {
  triangles_within(topology, window_size) / faces.triangles_per_face(topology) * topology.stride
}

// The same for groups.
pub inline fn group_step(topology: Topology) -> Size {
  per_group(topology) / faces.triangles_per_face(topology) * topology.stride
}

// How many triangles a group has. Only five plain ones fit in its lanes.
pub inline fn per_group(topology: Topology) -> Size {
  if topology is :triangles { group_size / 3 } else { group_triangles }
}

fn make_expansions() -> [Expansion; layout_count] {
  var all = [[WindowLane(0); 3 * window_size]; layout_count]
  for number, layout in layouts {
    for triangle in 0..triangles_within(layout.topology, window_size) {
      for corner, position in faces.triangle(layout, triangle) {
        all[number][3 * triangle + corner] = WindowLane(position)
      }
    }
  }

  all
}

fn make_plan(layout: Layout) -> Plan {
  var complete = [Count(0); window_size + 2]
  for size in 0..complete.size {
    complete[size] = Count(triangles_within(layout.topology, min(size, window_size)))
  }

  group = make_group(layout)
  seam_distance = seam_distance_of(layout)
  var packed_corners = [[GroupLane(0); packed_corner_lanes]; set_count]
  var packed_faces = [[u8(0); group_triangles]; set_count]
  var with_seam = [PackedEdges {}; set_count], without_seam = [PackedEdges {}; set_count]
  for set in 0..set_count {
    invariant every done in 0..set {
      begins_with(packed_corners[done], corner_lanes(layout, done, per_group(layout.topology)))
    }

    invariant every done in 0..set {
      begins_with(packed_faces[done], face_lanes(layout.topology, done, per_group(layout.topology)))
    }

    // The first table of edges has the seam.
    invariant every done in 0..set {
      lists(with_seam[done], edge_lanes(layout, done, false, per_group(layout.topology)))
    }

    // The second table of edges leaves out the seam, if the layout has one.
    invariant every done in 0..set {
      lists(
        without_seam[done],
        edge_lanes(layout, done, seam_distance > 0, per_group(layout.topology)),
      )
    }

    packed_corners[set] = pack_corners(group, u8(set))
    packed_faces[set] = pack_faces(layout.topology, u8(set))
    with_seam[set] = pack_edges(group, u8(set), is_seam_listed: false)
    without_seam[set] = pack_edges(group, u8(set), seam_distance > 0)
  }

  Plan {
    layout,
    seam_distance,
    complete,
    packed_corners,
    packed_faces,
    packed_edges: [with_seam, without_seam],
  }
}

// For each corner of each of a group's triangles, its lane, and the set of the triangles that keep
// the side which leaves it out of the wireframe.
type Group {
  layout: Layout,
  lanes: [[GroupLane; 3]; group_triangles],
  hidden_by: [[u8; 3]; group_triangles],
}
  claim every number in 0..per_group(@layout.topology) {
    describes(@layout, number, @lanes[number], @hidden_by[number])
  }

fn make_group(layout: Layout) -> Group {
  claim result.layout == layout

  var lanes = [[GroupLane(0); 3]; group_triangles], hidden_by = [[u8(0); 3]; group_triangles]
  for number in 0..per_group(layout.topology) {
    for corner, position in faces.triangle(layout, number) {
      lanes[number][corner] = GroupLane(position)
    }

    hidden_by[number] = [
      hiders(layout, number, 0),
      hiders(layout, number, 1),
      hiders(layout, number, 2),
    ]
  }

  Group { layout, lanes, hidden_by }
}

fn hiders(layout: Layout, number: GroupTriangle, corner: Corner) -> u8 {
  claim are_hiders(layout, number, corner, result)

  u8.wrap(masks.bitmask_x16(other => hides(layout, number, corner, other)))
}

fn hides(layout: Layout, number: GroupTriangle, corner: Corner, other: Size) -> Bool {
  claim result == faces.hides_side(layout, number, corner, other)

  per_face = faces.triangles_per_face(layout.topology)
  (own, neighbor) = (faces.triangle(layout, number), faces.triangle(layout, other))

  // Either the earlier triangle has listed it, or it's the cut through a quadrilateral.
  (other < number or other > number and other / per_face == number / per_face)
    and has_corner(neighbor, own[corner])
    and has_corner(neighbor, own[(corner + 1) % 3])
}

pub fn seam_distance_of(layout: Layout) -> SeamDistance {
  match (layout.topology, layout.input_color) {
    (:quads | :triangles, _) => 0
    (:quad_strip, :last) => 2
    else => 1
  }
}

fn pack_corners(group: Group, set: u8) -> PackedCorners {
  spec layout = group.layout

  claim begins_with(result, corner_lanes(layout, set, per_group(layout.topology)))

  var lanes = [GroupLane(0); packed_corner_lanes], size = 0
  for number in 0..per_group(group.layout.topology) {
    invariant size == corner_lanes(layout, set, number).size
      and begins_with(lanes, corner_lanes(layout, set, number))

    if is_member(set, number) {
      lanes[size] = group.lanes[number][0]
      lanes[size + 1] = group.lanes[number][1]
      lanes[size + 2] = group.lanes[number][2]
      size += 3
    }
  }

  lanes
}

fn pack_faces(topology: Topology, set: u8) -> [u8; group_triangles] {
  claim begins_with(result, face_lanes(topology, set, per_group(topology)))

  var lanes = [u8(0); group_triangles], size = 0
  for number in 0..per_group(topology) {
    invariant size == face_lanes(topology, set, number).size
      and begins_with(lanes, face_lanes(topology, set, number))

    if is_member(set, number) {
      lanes[size] = u8(number / faces.triangles_per_face(topology))
      size += 1
    }
  }

  lanes
}

fn pack_edges(group: Group, set: u8, is_seam_listed: Bool) -> PackedEdges {
  spec layout = group.layout

  claim lists(result, edge_lanes(layout, set, is_seam_listed, per_group(layout.topology)))

  var edges = PackedEdges {}
  for number in 0..per_group(group.layout.topology) {
    if not is_member(set, number) { continue }
    spec before = edge_lanes(layout, set, is_seam_listed, number)
    for corner in 0..3 {
      invariant lists(edges, before + side_lanes(layout, set, is_seam_listed, number, corner))

      (from, to) = (group.lanes[number][corner], group.lanes[number][(corner + 1) % 3])
      is_skipped =
        set & group.hidden_by[number][corner] != 0 or is_seam_listed and max(from, to) == 1
      prove is_skipped == is_hidden(layout, set, is_seam_listed, number, corner)
      if is_skipped { continue }
      edges.ends[2 * edges.count] = from
      edges.ends[2 * edges.count + 1] = to
      edges.count += 1
    }
  }

  edges
}

fn has_corner(triangle: [Int; 3], position: Int) -> Bool {
  triangle[0] == position or triangle[1] == position or triangle[2] == position
}

fn is_member(set: u8, number: GroupTriangle) -> Bool {
  claim result == has_bit(set, number)

  (set >> number) & 1 == 1
}

pub inline fn triangles_within(topology: Topology, index_count: Size) -> Int {
  claim result == faces.triangle_count(topology, index_count)

  if index_count < topology.corners { return 0 }
  ((index_count - topology.corners) / topology.stride + 1) * faces.triangles_per_face(topology)
}
