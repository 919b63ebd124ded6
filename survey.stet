// The first pass over the input. It finds the markers, and decides which triangles to keep, so that
// the output's size and width are known before any of it is written.

import masks
import ./indices { IndexType }
import ./shuffles { Plan, TriangleSet, window_size }
import ./windows { Window }

// A window of the input that has triangles to keep.
pub data Block {
  at: u32,
  shape_start: u32,
  kept: TriangleSet,

  // Whether the window before it kept the triangle on the other side of their seam.
  is_joined: Bool,
}

// The indices `input[start..end]`, which became the triangles `first_triangle..end_triangle`.
pub data Shape { start: u32, end: u32, first_triangle: u32, end_triangle: u32 }

pub data Survey {
  blocks: List<Block>,
  shapes: List<Shape>,
  triangle_count: Size,

  // Of the kept triangles' corners, or 0 if there are none.
  largest_vertex: u32,
}

// Positions in the input are kept in 32 bits, as a draw call's count is.
pub const max_indices = 0xffff_ffff

pub simd fn survey<In: IndexType>(input: [In], marker: u32?, plan: Plan) -> Survey {
  require input.size <= max_indices

  // Finding the markers first keeps the next window's position from waiting on this one's load.
  ends = shape_ends(input, marker)
  var shapes = List<Shape>(), blocks = List<Block>()
  shapes.reserve(ends.size)
  blocks.reserve(ends.size + input.size / plan.step)

  var largest = [u32(0); window_size], start: Size = 0, triangle_count: Size = 0
  for end in ends {
    first_triangle = u32(triangle_count)
    hub = input[start].widen()
    var at = start, is_joined = false
    while at + plan.face_size <= end {
      window = windows.with_hub(windows.load(input, at), plan, hub)
      kept = without_repeats(window, plan, plan.complete[min(end - at, window_size)])
      if kept != 0 {
        blocks.push(Block { at: u32(at), shape_start: u32(start), kept, is_joined })
      }

      for k in 0..window_size {
        largest[k] = max(largest[k], window[k] & plan.used_lanes[kept][k])
      }

      triangle_count += kept.count_ones()
      is_joined = kept & plan.before_seam != 0
      at += plan.step
    }

    shapes.push(Shape { start: u32(start), end, first_triangle, end_triangle: u32(triangle_count) })
    start = end + 1
  }

  var largest_vertex: u32 = 0
  for k in 0..window_size { largest_vertex = max(largest_vertex, largest[k]) }
  Survey { blocks, shapes, triangle_count, largest_vertex }
}

// Returns the position of each marker, and then the input's size if any indices follow the last.
simd fn shape_ends<In: IndexType>(input: [In], marker: u32?) -> List<u32> {
  require input.size <= max_indices

  var ends = List<u32>()
  if marker is some(number) and number <= In.width.marker {
    wanted = In.narrow(number)
    var at: Size = 0
    while at + 64 <= input.size {
      var found = masks.bitmask_x64(k => input[at + k] == wanted)
      while found != 0 {
        ends.push(u32(at + masks.first_set_bit(found)))
        found = masks.clear_first_set_bit(found)
      }

      at += 64
    }

    for position in at..input.size {
      if input[position] == wanted { ends.push(u32(position)) }
    }
  }

  if input.last() is some(index) and index.widen() != marker { ends.push(u32(input.size)) }
  ends
}

inline fn without_repeats(window: Window, plan: Plan, triangles: TriangleSet) -> TriangleSet {
  a = windows.shuffle(window, plan.corners[0])
  b = windows.shuffle(window, plan.corners[1])
  c = windows.shuffle(window, plan.corners[2])
  repeats = windows.lanes_where(k => (a[k] == b[k]) | (b[k] == c[k]) | (c[k] == a[k]))
  TriangleSet(~repeats & triangles)
}
