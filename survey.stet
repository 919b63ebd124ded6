// The first pass over the input. It finds the markers, and decides which triangles to keep, so that
// the output's size and width are known before any of it is written.

import ./indices { IndexType }
import ./shuffles { Plan, TriangleSet, window_size }
import ./windows

// A window of the input that has triangles to keep.
pub data Block { at: u32, shape_start: u32, kept: TriangleSet }

pub data Survey {
  blocks: List<Block>,
  triangle_count: Size,

  // Of the kept triangles' corners, or 0 if there are none.
  largest_vertex: u32,
}

// Positions in the input are kept in 32 bits, as a draw call's count is.
pub const max_indices = 0xffff_ffff

pub simd fn survey<In: IndexType>(input: [In], marker: u32?, plan: Plan) -> Survey {
  require input.size <= max_indices

  marker_value = marker else 0
  marker_lanes: u32 = if marker is none { 0 } else { 0xff }
  var blocks = List<Block>(), triangle_count: Size = 0, largest = [u32(0); window_size]
  var shape_start: Size = 0, at: Size = 0
  while at < input.size {
    loaded = windows.load(input, at)
    markers = windows.lanes_where(k => loaded[k] == marker_value) & marker_lanes
    lanes_in_shape = min(markers.trailing_zeros(), min(input.size - at, window_size))

    window = windows.with_hub(loaded, plan, input[shape_start].widen())
    a = windows.shuffle(window, plan.corners[0])
    b = windows.shuffle(window, plan.corners[1])
    c = windows.shuffle(window, plan.corners[2])
    distinct = windows.lanes_where(k => (a[k] != b[k]) & (b[k] != c[k]) & (c[k] != a[k]))
    kept = TriangleSet(distinct & plan.complete[lanes_in_shape])

    if kept != 0 {
      blocks.push(Block { at: u32(at), shape_start: u32(shape_start), kept })
      triangle_count += kept.count_ones()
      for k in 0..window_size {
        is_kept = u32(kept) & (u32(1) << k) != 0
        largest[k] = max(largest[k], if is_kept { max(a[k], max(b[k], c[k])) } else { 0 })
      }
    }

    if lanes_in_shape == window_size {
      at += plan.step
    } else {
      at += lanes_in_shape + 1
      shape_start = at
    }
  }

  var largest_vertex: u32 = 0
  for k in 0..window_size { largest_vertex = max(largest_vertex, largest[k]) }
  Survey { blocks, triangle_count, largest_vertex }
}
