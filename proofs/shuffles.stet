// The terms that shuffles.stet's claims use.

part of shuffles

spec fn describes(layout: Layout, number: Int, lanes: [GroupLane; 3], hidden_by: [u8; 3]) -> Bool {
  every corner in 0..3 {
    lanes[corner] == position_of(layout, number, corner)
      and are_hiders(layout, number, corner, hidden_by[corner])
  }
}

spec fn are_hiders(layout: Layout, number: Int, corner: Int, set: u8) -> Bool {
  every other in 0..group_triangles {
    has_bit(set, other) == faces.hides_side(layout, number, corner, other)
  }
}

// What the tables have to hold. Lanes past those that are named may pick anything.
pub spec fn begins_with(shuffle: [Int], lanes: [Int]) -> Bool {
  opaque

  lanes.size <= shuffle.size and every k, lane in lanes { shuffle[k] == lane }
}

pub spec fn lists(edges: PackedEdges, lanes: [Int]) -> Bool {
  2 * edges.count == lanes.size and begins_with(edges.ends, lanes)
}

// These three are about the members of `set` among a group's first `count` triangles.
pub spec fn corner_lanes(layout: Layout, set: Int, count: Int) -> [Int] {
  if count <= 0 { return [] }
  last = count - 1
  before = corner_lanes(layout, set, last)
  if not has_bit(u8.wrap(set), last) { return before }
  before
    + [position_of(layout, last, 0), position_of(layout, last, 1), position_of(layout, last, 2)]
}

pub spec fn face_lanes(topology: Topology, set: Int, count: Int) -> [Int] {
  if count <= 0 { return [] }
  before = face_lanes(topology, set, count - 1)
  if has_bit(u8.wrap(set), count - 1) { before + [face_of(topology, count - 1)] } else { before }
}

pub spec fn edge_lanes(layout: Layout, set: Int, is_seam_listed: Bool, count: Int) -> [Int] {
  if count <= 0 { return [] }
  before = edge_lanes(layout, set, is_seam_listed, count - 1)
  if not has_bit(u8.wrap(set), count - 1) { return before }
  before + side_lanes(layout, set, is_seam_listed, count - 1, 3)
}

// The ends of those of a triangle's first `count` sides that are listed.
pub spec fn side_lanes(
  layout: Layout,
  set: Int,
  is_seam_listed: Bool,
  number: Int,
  count: Int,
) -> [Int] {
  if count <= 0 { return [] }
  before = side_lanes(layout, set, is_seam_listed, number, count - 1)
  if is_hidden(layout, set, is_seam_listed, number, count - 1) { return before }
  before + [position_of(layout, number, count - 1), position_of(layout, number, count % 3)]
}

pub spec fn is_hidden(
  layout: Layout,
  set: Int,
  is_seam_listed: Bool,
  number: Int,
  corner: Int,
) -> Bool {
  opaque

  is_seam_listed and is_seam(layout, number, corner) or any other in 0..group_triangles {
    has_bit(u8.wrap(set), other) and faces.hides_side(layout, number, corner, other)
  }
}

// No side but the seam has both of its ends in lanes 0 and 1.
pub spec fn is_seam(layout: Layout, number: Int, corner: Int) -> Bool {
  max(position_of(layout, number, corner), position_of(layout, number, (corner + 1) % 3)) == 1
}
