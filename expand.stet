// Writes the output in one walk over the input. Each window appends whole rows, and then cuts off
// the lanes that it didn't need. That takes no branch on the data, and unlike storing into a list
// that's already full size, it doesn't have to zero the list first.

import ./faces { Layout, Topology }
import ./indices { IndexType }
import ./shuffles { GroupLane, Plan, group_size, group_triangles, packed_end_lanes, window_size }
import ./windows { Job, Shape, Window }

pub data Output<Out: IndexType> {
  corners: List<Out>,
  face_numbers: List<u32>,
  edge_ends: List<Out>,
  shapes: List<Shape>,

  // Of the corners, before they were cut down to `Out`. They're only right if this fits it.
  largest_vertex: u32,
}

pub simd fn expand<In: IndexType, Out: IndexType>(job: Job<In>) -> Output<Out> {
  // The copy comes first, since a load from it would stall if it had only just been stored.
  tail = windows.copy_tail(job.input)
  plan = job.plan

  // There's room for all that the input could make, and for the last rows. Shapes are only guessed.
  most_triangles = if plan.layout.topology is :quads { job.input.size / 2 } else { job.input.size }
  face_room = most_triangles + window_size
  end_room = if job.has_wireframe { 4 * most_triangles + packed_end_lanes } else { 0 }
  shape_room = 1 + job.input.size / window_size
  var corners = with_room<Out>(3 * face_room), face_numbers = with_room<u32>(face_room)
  var edge_ends = with_room<Out>(end_room), shapes = with_room<Shape>(shape_room)

  largest_vertex = shuffles.with_topology(plan.layout.topology, topology => {
    windows.walk(job, topology, tail, edit shapes, window => {
      prefetch_ahead(corners, 3 * window_size)
      prefetch_ahead(face_numbers, window_size)
      if not window.is_whole {
        append_packed(edit corners, edit face_numbers, window, topology, plan)
      } else if topology is :quads {
        append_whole<In, Out, window_size / 2>(
          edit corners,
          edit face_numbers,
          window,
          topology,
          plan,
        )
      } else {
        append_whole<In, Out, window_size>(edit corners, edit face_numbers, window, topology, plan)
      }

      if job.has_wireframe { append_edges(edit edge_ends, window, topology, plan) }
    })
  })

  trim(edit corners, 3 * face_room)
  trim(edit face_numbers, face_room)
  trim(edit edge_ends, end_room)
  trim(edit shapes, shape_room)
  Output { corners, face_numbers, edge_ends, shapes, largest_vertex }
}

inline fn with_room<T: Plain>(room: Size) -> List<T> {
  var list = List<T>()
  list.reserve_exact(room)
  list
}

// Gives back the room that a list didn't use, if there's enough of it to be worth a copy.
inline fn trim<T: Plain>(edit list: List<T>, room: Size) {
  if room - list.size > list.size / 2 + 256 { list.shrink_to_fit() }
}

// Expands a window that lost no triangle, and has at most `size`, by one fixed shuffle.
inline fn append_whole<In: IndexType, Out: IndexType, size>(
  edit corners: List<Out>,
  edit face_numbers: List<u32>,
  window: Window<In>,
  topology: Topology,
  plan: Plan,
) {
  count = window.kept.count_ones()
  row = windows.load<In, Out, window_size>(window.indices, topology, window.hub)
  shuffles.with_color(plan.layout.input_color, input_color => {
    shuffles.with_color(plan.layout.output_color, output_color => {
      layout = Layout { topology, input_color, output_color }
      var lanes = [Out.narrow(0); 3 * size]
      for k in 0..3 * size { lanes[k] = row[shuffles.lane_of(layout, k)] }
      append(edit corners, lanes, 3 * count)
    })
  })

  // Only a lane that's cut off can wrap, since a shape has fewer faces than indices.
  var numbers = [u32(0); size]
  for k in 0..size {
    numbers[k] = window.first_face +% u32(k / faces.triangles_per_face(topology))
  }

  append(edit face_numbers, numbers, count)
}

// Each byte of the mask picks the shuffle that packs the kept triangles of its group.
inline fn append_packed<In: IndexType, Out: IndexType>(
  edit corners: List<Out>,
  edit face_numbers: List<u32>,
  window: Window<In>,
  topology: Topology,
  plan: Plan,
) {
  for group in 0..windows.group_count(topology) {
    kept = window.kept_in(group)
    row = windows.load_group<In, Out>(window, topology, group)
    append(edit corners, shuffle(row, plan.packed_corners[kept]), 3 * kept.count_ones())

    first_face =
      window.first_face +% u32(group * group_triangles / faces.triangles_per_face(topology))
    var numbers = [u32(0); group_triangles]
    for k in 0..group_triangles { numbers[k] = first_face +% u32(plan.packed_faces[kept][k]) }
    append(edit face_numbers, numbers, kept.count_ones())
  }
}

inline fn append_edges<In: IndexType, Out: IndexType>(
  edit edge_ends: List<Out>,
  window: Window<In>,
  topology: Topology,
  plan: Plan,
) {
  prefetch_ahead(edge_ends, 4 * window_size)
  for group in 0..windows.group_count(topology) {
    edges = window.edges_in(plan, group)
    row = windows.load_group<In, Out>(window, topology, group)
    append(edit edge_ends, shuffle(row, edges.ends), 2 * Int(edges.count))
  }
}

inline fn shuffle<Out: IndexType, size>(
  row: [Out; group_size],
  picks: [GroupLane; size],
) -> [Out; size] {
  var lanes = [Out.narrow(0); size]
  for k in 0..size { lanes[k] = row[picks[k]] }
  lanes
}

// Appends the first `count` lanes.
inline fn append<T: Plain, size>(edit out: List<T>, lanes: [T; size], count: Size) {
  new_size = out.size + count
  out.extend(lanes)
  out.truncate(new_size)
}

// Asks for the memory that a list will grow into some windows from now, if each adds `count` items.
// Without this, the stores of a large output wait for it.
inline fn prefetch_ahead<T: IndexType>(list: [T], count: Size) {
  windows.prefetch(list, list.size + 8 * count, count)
}
