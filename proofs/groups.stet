// Proves that the shuffles, which are made for the start of a shape, serve all along it.

import ../faces { Layout, Topology, face_of, hides_side, position_of }
import ../model { Input, Triangle, largest_of, smallest_of }
import ../shuffles {
  corner_lanes, edge_lanes, face_lanes, group_triangles, is_hidden, is_seam, seam_distance_of,
  side_lanes,
}

// A window or a group can start at such a triangle.
pub spec fn is_aligned(topology: Topology, first: Triangle) -> Bool {
  first.start >= 0 and first.number >= 0 and is_whole_pattern(topology, first.number)
}

// Flips and halves come in pairs, and plain triangles have neither.
pub spec fn is_whole_pattern(topology: Topology, count: Int) -> Bool {
  topology is :triangles or count % 2 == 0
}

// Where in its shape the window or the group starts that has this triangle first.
pub spec fn offset_of(topology: Topology, number: Int) -> Int {
  match topology {
    :strip | :fan | :quad_strip => number
    :quads => 2 * number
    :triangles => 3 * number
  }
}

spec fn lane_position(topology: Topology, number: Int, lane: Int) -> Int {
  if topology is :fan and lane == 0 { 0 } else { offset_of(topology, number) + lane }
}

// What a window or a group has in a lane.
pub spec fn lane_vertex(input: Input, first: Triangle, lane: Int) -> u32 {
  input.number_at(first.start + lane_position(input.layout.topology, first.number, lane))
}

pub spec fn after(first: Triangle, count: Int) -> Triangle {
  Triangle { ..first, number: first.number + count }
}

// Whether `mask` has a bit for each of `count` triangles that's drawn, and no others.
pub spec fn marks_drawn(input: Input, first: Triangle, count: Int, mask: u32) -> Bool {
  opaque

  every k in 0..32 {
    has_bit32(mask, k) == (k < count and input.is_drawn(after(first, k)))
  }
}

// Whether the triangle across the seam is drawn.
pub spec fn is_seam_listed(input: Input, first: Triangle) -> Bool {
  distance = seam_distance_of(input.layout)
  distance > 0 and input.is_drawn(after(first, -distance))
}

pub proof fn pattern_repeats(layout: Layout, first: Int, k: Int, corner: Int) {
  require first >= 0, is_whole_pattern(layout.topology, first), k >= 0, 0 <= corner < 3
  claim position_of(layout, first + k, corner)
    == lane_position(layout.topology, first, position_of(layout, k, corner))

  claim position_of(layout, k, corner) >= 0
}

pub proof fn lanes_hold_corners(input: Input, first: Triangle, k: Int) {
  require is_aligned(input.layout.topology, first), k >= 0
  claim every corner in 0..3 {
    input.vertex(after(first, k), corner)
      == lane_vertex(input, first, position_of(input.layout, k, corner))
  }
}

proof fn hiding_repeats(layout: Layout, first: Int, k: Int, corner: Int, other: Int) {
  require first >= 0, is_whole_pattern(layout.topology, first), k >= 0, 0 <= corner < 3, other >= 0
  claim hides_side(layout, first + k, corner, first + other) == hides_side(layout, k, corner, other)

  prove every c in 0..3 {
    position_of(layout, first + k, c)
        == lane_position(layout.topology, first, position_of(layout, k, c))
      and position_of(layout, k, c) >= 0
  } by {
    pattern_repeats(layout, first, k, c)
  }

  prove every c in 0..3 {
    position_of(layout, first + other, c)
        == lane_position(layout.topology, first, position_of(layout, other, c))
      and position_of(layout, other, c) >= 0
  }
}

// Of the triangles before a group, only the one across the seam shares a side with it.
proof fn only_seam_is_shared(layout: Layout, first: Int, k: Int, corner: Int, other: Int) {
  require is_whole_pattern(layout.topology, first), k >= 0, 0 <= corner < 3, 0 <= other < first
  claim hides_side(layout, first + k, corner, other)
    == (other == first - seam_distance_of(layout) and is_seam(layout, k, corner))
}

proof fn hides_alike(input: Input, first: Triangle, count: Int, set: u8, k: Int, corner: Int) {
  require is_aligned(input.layout.topology, first),
    is_whole_pattern(input.layout.topology, count),
    0 <= k < count <= group_triangles,
    0 <= corner < 3
  require marks_drawn(input, first, count, set)
  claim input.is_side_hidden(after(first, k), corner)
    == is_hidden(input.layout, set, is_seam_listed(input, first), k, corner)

  layout = input.layout
  n = first.number
  unfold is_hidden(layout, set, is_seam_listed(input, first), k, corner)

  if is_seam_listed(input, first) and is_seam(layout, k, corner) {
    other = n - seam_distance_of(layout)
    only_seam_is_shared(layout, n, k, corner, other)
  }

  prove every other in 0..input.triangles_in_shape(first.start) {
    if input.is_drawn(Triangle { ..first, number: other })
        and hides_side(layout, n + k, corner, other) {
      is_hidden(layout, set, is_seam_listed(input, first), k, corner)
    }
  } by {
    if other < n {
      only_seam_is_shared(layout, n, k, corner, other)
    } else {
      hiding_repeats(layout, n, k, corner, other - n)
    }
  }
}

pub spec fn picked(input: Input, first: Triangle, lanes: [Int]) -> [u32] {
  lanes.map(lane => lane_vertex(input, first, lane))
}

pub spec fn faces_from(topology: Topology, first: Triangle, lanes: [Int]) -> [Int] {
  lanes.map(face => face_of(topology, first.number) + face)
}

// A group's byte of the mask picks just what the model has for its triangles.
pub proof fn group_is_packed(input: Input, first: Triangle, count: Int, set: u8, n: Int) {
  require is_aligned(input.layout.topology, first),
    is_whole_pattern(input.layout.topology, count),
    0 <= count <= group_triangles,
    0 <= n <= group_triangles
  require marks_drawn(input, first, count, set)
  decreases n

  spec drawn = input.drawn_from(first, min(n, count))
  claim input.corners_of(drawn) == picked(input, first, corner_lanes(input.layout, set, n))
  claim input.faces_of(drawn)
    == faces_from(input.layout.topology, first, face_lanes(input.layout.topology, set, n))
  claim input.edges_of(drawn)
    == picked(input, first, edge_lanes(input.layout, set, is_seam_listed(input, first), n))

  if n == 0 { return }
  k = n - 1
  group_is_packed(input, first, count, set, k)
  prove has_bit32(set, k) == (k < count and input.is_drawn(after(first, k))) by {
    unfold marks_drawn(input, first, count, set)
  }

  prove has_bit(u8.wrap(set), k) == has_bit32(set, k)
  if has_bit(set, k) {
    last = after(first, k)
    prove drawn == input.drawn_from(first, k) + [last]
    model.lists_join(input, input.drawn_from(first, k), [last])
    lanes_hold_corners(input, first, k)
    hides_alike(input, first, count, set, k, 0)
    hides_alike(input, first, count, set, k, 1)
    hides_alike(input, first, count, set, k, 2)
    prove input.edges_of([last]) == picked(
      input,
      first,
      side_lanes(input.layout, set, is_seam_listed(input, first), k, 3),
    ) by {
      unfold side_lanes(input.layout, set, is_seam_listed(input, first), k, 3) 4
    }
  } else {
    prove drawn == input.drawn_from(first, min(k, count))
  }
}

pub proof fn count_is_drawn(input: Input, first: Triangle, count: Int, mask: u32) {
  require 0 <= count <= 32, marks_drawn(input, first, count, mask)
  claim mask.count_ones() == input.drawn_from(first, count).size

  prove every n in 0..33 {
    bits_below(mask, n) == input.drawn_from(first, min(n, count)).size
  }

  ones_are_bits(mask)
}

spec fn bits_below(mask: u32, count: Int) -> Int {
  if count <= 0 {
    0
  } else {
    bits_below(mask, count - 1) + Int(has_bit32(mask, count - 1))
  }
}

proof fn ones_are_bits(mask: u32) { claim mask.count_ones() == bits_below(mask, 32) }

// Whether the two have the same triangles, though perhaps with their corners turned.
pub spec fn cuts_alike(a: Layout, b: Layout) -> Bool {
  a.topology == b.topology
    and (a.topology is :strip | :fan | :triangles or a.input_color == b.input_color)
}

proof fn corners_are_turned(a: Layout, b: Layout, k: Int) {
  require cuts_alike(a, b), k >= 0

  spec (p, q, r) = (position_of(a, k, 0), position_of(a, k, 1), position_of(a, k, 2))
  spec turned = (position_of(b, k, 0), position_of(b, k, 1), position_of(b, k, 2))
  claim turned == (p, q, r) or turned == (q, r, p) or turned == (r, p, q)
}

pub spec fn top_corner(input: Input, triangle: Triangle) -> u32 {
  max(input.vertex(triangle, 0), max(input.vertex(triangle, 1), input.vertex(triangle, 2)))
}

pub spec fn bottom_corner(input: Input, triangle: Triangle) -> u32 {
  min(input.vertex(triangle, 0), min(input.vertex(triangle, 1), input.vertex(triangle, 2)))
}

// Lanes that were lined up for one layout serve for any that cuts alike.
pub proof fn lanes_decide(
  input: Input,
  first: Triangle,
  layout: Layout,
  k: Int,
  a: u32,
  b: u32,
  c: u32,
) {
  require is_aligned(input.layout.topology, first), k >= 0, cuts_alike(input.layout, layout)
  require first.number + k < input.triangles_in_shape(first.start)
  require a == lane_vertex(input, first, position_of(layout, k, 0))
  require b == lane_vertex(input, first, position_of(layout, k, 1))
  require c == lane_vertex(input, first, position_of(layout, k, 2))
  claim input.is_drawn(after(first, k))
    == (a != b and b != c and c != a and not input.is_folded(after(first, k)))
  claim top_corner(input, after(first, k)) == max(a, max(b, c))
  claim bottom_corner(input, after(first, k)) == min(a, min(b, c))

  corners_are_turned(input.layout, layout, k)
  lanes_hold_corners(input, first, k)
}

// The position of the corner that only one `half` of a triangle's quadrilateral has.
pub spec fn tip_of(layout: Layout, number: Int, half: Int) -> Int {
  position_of(layout, number - number % 2 + half, half + Int(layout.output_color is :first))
}

// If a half has three different corners, its quadrilateral can only be folded at the tips.
pub proof fn tips_decide(input: Input, first: Triangle, layout: Layout, k: Int) {
  require is_aligned(input.layout.topology, first), k >= 0, cuts_alike(input.layout, layout)

  spec a = lane_vertex(input, first, position_of(layout, k, 0))
  spec b = lane_vertex(input, first, position_of(layout, k, 1))
  spec c = lane_vertex(input, first, position_of(layout, k, 2))
  spec left = lane_vertex(input, first, tip_of(layout, k, 0))
  spec right = lane_vertex(input, first, tip_of(layout, k, 1))
  claim if a != b and b != c and c != a {
    input.is_folded(after(first, k)) == (layout.topology.corners == 4 and left == right)
  }
}

// Raising each lane to its own triangle's top corner raises the largest lane to the largest corner.
pub proof fn lanes_are_raised(
  input: Input,
  first: Triangle,
  count: Int,
  before: [u32],
  now: [u32],
  n: Int,
) {
  require 0 <= n <= before.size, before.size == now.size, count >= 0
  require every k in 0..now.size {
    now[k]
      == if k < count and input.is_drawn(after(first, k)) {
        max(before[k], top_corner(input, after(first, k)))
      } else {
        before[k]
      }
  }

  decreases n
  claim largest_of(now[..n]) == max(
    largest_of(before[..n]),
    largest_of(input.corners_of(input.drawn_from(first, min(n, count)))),
  )

  if n == 0 { return }
  lanes_are_raised(input, first, count, before, now, n - 1)
}

// The same for the smallest.
pub proof fn lanes_are_lowered(
  input: Input,
  first: Triangle,
  count: Int,
  before: [u32],
  now: [u32],
  n: Int,
) {
  require 0 <= n <= before.size, before.size == now.size, count >= 0
  require every k in 0..now.size {
    now[k]
      == if k < count and input.is_drawn(after(first, k)) {
        min(before[k], bottom_corner(input, after(first, k)))
      } else {
        before[k]
      }
  }

  decreases n
  claim smallest_of(now[..n]) == min(
    smallest_of(before[..n]),
    smallest_of(input.corners_of(input.drawn_from(first, min(n, count)))),
  )

  if n == 0 { return }
  lanes_are_lowered(input, first, count, before, now, n - 1)
}

// If as many are drawn as are complete, then those are the first ones.
pub proof fn none_is_missing(input: Input, first: Triangle, count: Int) {
  require count >= 0, first.number >= 0

  spec drawn = input.drawn_from(first, count)
  spec complete = min(count, max(input.triangles_in_shape(first.start) - first.number, 0))
  claim drawn.size <= complete
  claim if drawn.size == complete {
    every k, triangle in drawn { triangle == after(first, k) }
  }
}

pub proof fn whole_is_expanded(input: Input, first: Triangle, count: Int) {
  spec drawn = input.drawn_from(first, count)
  spec topology = input.layout.topology

  require is_aligned(input.layout.topology, first), count >= 0
  require every k, triangle in input.drawn_from(first, count) { triangle == after(first, k) }

  claim drawn.size <= count
  claim every k, vertex in input.corners_of(drawn) {
    vertex == lane_vertex(input, first, position_of(input.layout, k / 3, k % 3))
  } by {
    lanes_hold_corners(input, first, k / 3)
  }

  claim every k, face in input.faces_of(drawn) {
    face == face_of(topology, first.number) + face_of(topology, k)
  }
}
