// Walks over the input a window at a time. It finds the markers, and decides which triangles to
// keep. A window is 32 neighboring indices, and each shape starts a new one.

import masks
import ./faces { ColorCorner, Layout, Topology }
import ./indices { IndexType }
import ./shuffles { PackedEdges, Plan, group_size, group_triangles, window_size }

// Positions in the input are kept in 32 bits, as a draw call's count is.
pub const max_indices = 0xffff_ffff

// How far a load can go from the start of its window. The last group is loaded whole.
const reach = window_size + group_size

// This many indices at the end of the input are read from a padded copy. A short list fits whole,
// so its walk never has to change over.
const tail_size = 128

pub type Tail<In: IndexType> = [In; tail_size + reach]

pub data Job<In: IndexType> { input: [In], marker: In?, plan: read Plan, has_wireframe: Bool }

// The indices `input[start..end]`, which became the triangles `first_triangle..end_triangle`.
pub data Shape { start: u32, end: u32, first_triangle: u32, end_triangle: u32 }

pub data Window<In: IndexType> {
  // The input from the window's start on, and in a fan, the first index of its shape.
  indices: [In],
  hub: In,
  first_face: u32,

  // A bit for each triangle to keep, and whether those are all that the window has.
  kept: u32,
  is_whole: Bool,

  // Whether the window before it kept the triangle on the other side of their seam.
  is_joined: Bool,
}

pub inline fn copy_tail<In: IndexType>(input: [In]) -> Tail<In> {
  var tail = [In.narrow(0); tail_size + reach]
  last = input.last_items(tail_size)
  tail[..last.size].copy_from(last)
  tail
}

// Visits each window, and each shape as it ends. Returns the largest of the kept triangles'
// corners, or 0 if there are none. `topology` is the job's, as a constant.
pub inline fn walk<In: IndexType>(
  job: Job<In>,
  topology: Topology,
  tail: Tail<In>,
  visit: fn(Window<In>),
  end_shape: fn(Shape),
) -> u32 {
  require job.input.size <= max_indices

  Job { input, plan, .. } = job
  marker = job.marker else In.narrow(0)
  marker_lanes = if job.marker is none { 0 } else { u32.max_value() }
  tail_start = max(input.size - tail_size, 0)
  triangles_per_window = shuffles.triangles_within(topology, window_size)

  // The color corner decides a quadrilateral's halves, but only turns a triangle's corners.
  cut_by: ColorCorner = if topology.corners == 4 { plan.layout.input_color } else { :last }

  var largest = [In.narrow(0); window_size]
  var at: Size = 0, start: Size = 0, is_joined = false
  var first_triangle: u32 = 0, end_triangle: u32 = 0
  while at < input.size {
    // The source is chosen out here, since each window's position waits on the last one's load.
    source = if at < tail_start { input } else { tail[..] }
    (offset, stop) = if at < tail_start { (0, tail_start) } else { (tail_start, input.size) }
    while at < stop {
      indices = source[at - offset..at - offset + reach]
      prefetch(input, at + 32 * window_size, window_size)

      // How many indices the shape has left, or 33 if it goes on past this window.
      markers = masks.bitmask_x32(k => indices[k] == marker) & marker_lanes
      size = (u64(markers) | (u64(1) << min(input.size - at, window_size + 1))).trailing_zeros()

      hub = if topology is :fan { input[start] } else { In.narrow(0) }
      complete = plan.complete[size]
      row = load<In, In, window_size>(indices, topology, hub)

      kept = shuffles.with_color(cut_by, color => {
        layout = Layout { topology, input_color: color, output_color: color }
        without_repeats(row, layout, complete, edit largest)
      })

      visit(Window {
        indices,
        hub,
        first_face: u32((at - start) / topology.stride),
        kept,
        is_whole: kept.count_ones() == complete,
        is_joined,
      })

      end_triangle += u32(kept.count_ones())
      if size > window_size {
        at += shuffles.window_step(topology)
        is_joined = (kept >> (triangles_per_window - plan.seam_distance)) & 1 == 1
      } else {
        end_shape(Shape { start: u32(start), end: u32(at + size), first_triangle, end_triangle })
        at += size + 1

        // A buffer may be padded with markers, so a run of them doesn't take a window for each.
        while size == 0 and at < input.size and input[at] == marker {
          end = u32(at)
          end_shape(Shape { start: end, end, first_triangle: end_triangle, end_triangle })
          at += 1
        }

        (start, first_triangle, is_joined) = (at, end_triangle, false)
      }
    }
  }

  var largest_vertex = In.narrow(0)
  for k in 0..window_size { largest_vertex = max(largest_vertex, largest[k]) }
  largest_vertex.widen()
}

// Asks for each cache line of `count` items, which may be past the end.
pub inline fn prefetch<T: IndexType>(items: [T], at: Int, count: Size) {
  per_line = 64 / T.width.bytes
  for line in 0..count.ceil_div(per_line) { items.prefetch(at + line * per_line) }
}

// Loads the first indices as `Out`, with a fan's hub in the first lane.
pub inline fn load<In: IndexType, Out: IndexType, size>(
  indices: [In],
  topology: Topology,
  hub: In,
) -> [Out; size] {
  var row = [Out.narrow(0); size]
  for k in 0..size { row[k] = Out.narrow(indices[k].widen()) }
  if topology is :fan {
    for k in 0..size {
      row[k] = if k == 0 { Out.narrow(hub.widen()) } else { row[k] }
    }
  }

  row
}

// Returns a bit for each of the first `count` triangles that has three different corners, and
// raises lanes of `largest` to those corners.
inline fn without_repeats<In: IndexType>(
  row: [In; window_size],
  layout: Layout,
  count: u8,
  edit largest: [In; window_size],
) -> u32 {
  require count <= window_size

  (a, b, c) = (corners(row, layout, 0), corners(row, layout, 1), corners(row, layout, 2))
  for k in 0..window_size {
    is_kept = all_differ(a[k], b[k], c[k]) & (In.narrow(u32(k)) < In.narrow(count))
    largest[k] = if is_kept { max(largest[k], max(a[k], max(b[k], c[k]))) } else { largest[k] }
  }

  masks.bitmask_x32(k => all_differ(a[k], b[k], c[k])) & u32((u64(1) << count) - 1)
}

// Lines up the same corner of each triangle.
inline fn corners<In: IndexType>(
  row: [In; window_size],
  layout: Layout,
  corner: Size,
) -> [In; window_size] {
  var lanes = [In.narrow(0); window_size]
  for k in 0..window_size { lanes[k] = row[shuffles.lane_of(layout, 3 * k + corner)] }
  lanes
}

inline fn all_differ<In: IndexType>(a: In, b: In, c: In) -> Bool { (a != b) & (b != c) & (c != a) }

pub inline fn group_count(topology: Topology) -> Size {
  window_size / shuffles.group_step(topology)
}

pub inline fn load_group<In: IndexType, Out: IndexType>(
  window: Window<In>,
  topology: Topology,
  group: Size,
) -> [Out; group_size] {
  load<In, Out, group_size>(
    window.indices[group * shuffles.group_step(topology)..],
    topology,
    window.hub,
  )
}

// Returns the part of `kept` that belongs to a group.
pub inline fn Window.kept_in(self, group: Size) -> u8 {
  u8.wrap(@kept >> (group * group_triangles))
}

pub inline fn Window.edges_in(self, plan: Plan, group: Size) -> read PackedEdges {
  from plan

  joined = (u64(@kept) << plan.seam_distance) | u64(Int(@is_joined))
  plan.packed_edges[(joined >> (group * group_triangles)) & 1][@kept_in(group)]
}
