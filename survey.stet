// The first pass over the input. It finds the markers, and decides which triangles to keep, so that
// the output's size and width are known before any of it is written.

import ./indices { IndexType }
import ./shuffles { Plan, TriangleSet, window_size }
import ./windows

// A window of the input that has triangles to keep.
pub data Block {
  at: u32,
  shape_start: u32,
  first_face: u32,
  kept: TriangleSet,

  // Whether the window before it kept the triangle on the other side of their seam.
  is_joined: Bool,
}

// The indices `input[start..end]`, which became the triangles `first_triangle..end_triangle`.
pub data Shape { start: u32, end: u32, first_triangle: u32, end_triangle: u32 }

pub data Survey {
  blocks: List<Block>,
  shapes: List<Shape>,
  triangle_count: Size,

  // Of the kept triangles' corners, or 0 if there are none.
  largest_vertex: u32,
}

// Positions in the input are kept in 32 bits, as a draw call's count is.
pub const max_indices = 0xffff_ffff

pub simd fn survey<In: IndexType>(input: [In], marker: u32?, plan: Plan) -> Survey {
  require input.size <= max_indices

  marker_value = marker else 0
  marker_lanes: u32 = if marker is none { 0 } else { 0xff }
  var blocks = List<Block>(), shapes = List<Shape>(), largest = [u32(0); window_size]
  var at: Size = 0, triangle_count: Size = 0
  while at < input.size {
    shape_start = u32(at)
    first_triangle = u32(triangle_count)
    hub = input[at].widen()
    var first_face: u32 = 0, is_joined = false
    loop {
      loaded = windows.load(input, at)
      markers = windows.lanes_where(k => loaded[k] == marker_value) & marker_lanes
      lanes_in_shape = min(markers.trailing_zeros(), min(input.size - at, window_size))

      window = windows.with_hub(loaded, plan, hub)
      a = windows.shuffle(window, plan.corners[0])
      b = windows.shuffle(window, plan.corners[1])
      c = windows.shuffle(window, plan.corners[2])
      distinct = windows.lanes_where(k => (a[k] != b[k]) & (b[k] != c[k]) & (c[k] != a[k]))
      kept = TriangleSet(distinct & plan.complete[lanes_in_shape])

      if kept != 0 {
        blocks.push(Block { at: u32(at), shape_start, first_face, kept, is_joined })
        triangle_count += kept.count_ones()
        for k in 0..window_size {
          is_kept = u32(kept) & (u32(1) << k) != 0
          largest[k] = max(largest[k], if is_kept { max(a[k], max(b[k], c[k])) } else { 0 })
        }
      }

      if lanes_in_shape < window_size {
        at += lanes_in_shape
        break
      }

      at += plan.step
      first_face += plan.faces_per_window
      is_joined = kept & plan.before_seam != 0
    }

    shapes.push(Shape {
      start: shape_start,
      end: u32(at),
      first_triangle,
      end_triangle: u32(triangle_count),
    })

    at += 1  // This passes the marker.
  }

  var largest_vertex: u32 = 0
  for k in 0..window_size { largest_vertex = max(largest_vertex, largest[k]) }
  Survey { blocks, shapes, triangle_count, largest_vertex }
}
