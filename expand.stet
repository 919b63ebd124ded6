// Writes the output in one walk over the input. Each window appends whole rows, and then cuts off
// the lanes that it didn't need. That takes no branch on the data, and unlike storing into a list
// that's already full size, it doesn't have to zero the list first.

part proofs/expand

import parallel
import ./faces { Layout, Topology }
import ./indices { IndexType, low_sum, narrowed, widened }
import ./model { largest_of }
import ./proofs/groups
import ./shuffles {
  GroupLane, group_size, group_triangles, packed_end_lanes, per_group, window_size,
}
import ./windows { Job, Shape, Tail, Window }

pub data Output<Out: IndexType> {
  corners: List<Out> = [],
  face_numbers: List<u32> = [],
  edge_ends: List<Out> = [],
  shapes: List<Shape> = [],

  // Of the corners, before the base was added and they were cut down to `Out`.
  largest_vertex: u32 = 0,
}

// Which lists a walk writes. The map is the face numbers and the shapes.
table Part | has_corners: Bool | has_map: Bool | has_edges: Bool {
  all      | true              | true          | true
  corners  | true              | false         | false
  map      | false             | true          | false
  edges    | false             | false         | true
}

// From this many indices, the output is several times as large as a core's own cache.
const large_input = 1 << 18

pub inline fn expand<In: IndexType, Out: IndexType>(job: Job<In>) -> Output<Out> {
  require job.input.size <= windows.longest_input
  claim has_part(result, job, :all)

  // Real lists only get that large with 32-bit numbers, so the others are spared the extra code.
  if In.width is :bits32 and Out.width is :bits32 and job.input.size >= large_input {
    on_several_cores<In, Out>(job)
  } else {
    on_one_core<In, Out>(job)
  }
}

simd fn on_one_core<In: IndexType, Out: IndexType>(job: Job<In>) -> Output<Out> {
  require job.input.size <= windows.longest_input
  claim has_part(result, job, :all)

  // The copy comes first, since a load from it would stall if it had only just been stored.
  tail = windows.copy_tail(job.input)
  var output = with_room<Out>(room_for(job, :all))
  fill_and_trim(edit output, job, tail, :all)
  output
}

// A core can only store so fast, so each list gets its own. Giving each core a range of the input
// was slower, since the lists then have to be counted and zeroed first.
fn on_several_cores<In: IndexType, Out: IndexType>(job: Job<In>) -> Output<Out> {
  require job.input.size <= windows.longest_input
  claim has_part(result, job, :all)

  // They're all allocated here, or each thread would keep freed memory of its own.
  var corners = with_room<Out>(room_for(job, :corners)), map = with_room<Out>(room_for(job, :map))
  var edges = with_room<Out>(room_for(job, :edges))

  // The longest list is written by this thread, which doesn't have to be woken.
  if job.has_wireframe {
    _ = parallel.both_complete(
      () => write_edges(edit edges, job),
      () => write_triangles(edit corners, edit map, job),
    )
  } else {
    write_triangles(edit corners, edit map, job)
  }

  Output {
    corners: take corners.corners,
    face_numbers: take map.face_numbers,
    edge_ends: take edges.edge_ends,
    shapes: take map.shapes,
    largest_vertex: corners.largest_vertex,
  }
}

fn write_triangles<In: IndexType, Out: IndexType>(
  edit corners: Output<Out>,
  edit map: Output<Out>,
  job: Job<In>,
) {
  require job.input.size <= windows.longest_input
  proved require corners.is_empty(), map.is_empty()
  claim has_part(corners, job, :corners), has_part(map, job, :map)

  _ = parallel.both_complete(() => write_corners(edit corners, job), () => write_map(edit map, job))
}

simd fn write_corners<In: IndexType, Out: IndexType>(edit output: Output<Out>, job: Job<In>) {
  require job.input.size <= windows.longest_input
  proved require output.is_empty()
  claim has_part(output, job, :corners)

  fill_and_trim(edit output, job, windows.copy_tail(job.input), :corners)
}

simd fn write_map<In: IndexType, Out: IndexType>(edit output: Output<Out>, job: Job<In>) {
  require job.input.size <= windows.longest_input
  proved require output.is_empty()
  claim has_part(output, job, :map)

  fill_and_trim(edit output, job, windows.copy_tail(job.input), :map)
}

simd fn write_edges<In: IndexType, Out: IndexType>(edit output: Output<Out>, job: Job<In>) {
  require job.input.size <= windows.longest_input
  proved require output.is_empty()
  claim has_part(output, job, :edges)

  fill_and_trim(edit output, job, windows.copy_tail(job.input), :edges)
}

// The lists of a larger input grow as they go, since most of it might make no triangles.
const most_reserved_for = 1 << 24

// How many items to reserve for each list.
pub data Room { corners: Size, face_numbers: Size, edge_ends: Size, shapes: Size }

inline fn room_for<In: IndexType>(job: Job<In>, part: Part) -> Room {
  size = min(job.input.size, most_reserved_for)
  room_of(
    part,
    most_triangles(job.plan.layout.topology, size),
    1 + size / window_size,
    job.has_wireframe,
  )
}

// The same for a scene whose draws have this many indices, and could make this many triangles.
pub fn room_for_scene(draw_count: Size, size: Size, triangles: Size, has_wireframe: Bool) -> Room {
  shapes = draw_count + size / window_size
  room_of(:all, min(triangles, most_reserved_for), min(shapes, most_reserved_for), has_wireframe)
}

pub inline fn most_triangles(topology: Topology, size: Size) -> Size {
  if topology is :quads | :triangles { size / 2 } else { size }
}

// That's all that the input could make, and the last rows. Shapes are only guessed.
inline fn room_of(part: Part, triangles: Size, shapes: Size, has_wireframe: Bool) -> Room {
  require triangles <= most_reserved_for

  Room {
    corners: if part.has_corners { 3 * (triangles + window_size) } else { 0 },
    face_numbers: if part.has_map { triangles + window_size } else { 0 },
    edge_ends: if part.has_edges and has_wireframe { 4 * triangles + packed_end_lanes } else { 0 },
    shapes: if part.has_map { shapes } else { 0 },
  }
}

pub inline fn with_room<Out: IndexType>(room: Room) -> Output<Out> {
  claim result.is_empty()

  var output = Output<Out> {}
  output.corners.reserve_exact(room.corners)
  output.face_numbers.reserve_exact(room.face_numbers)
  output.edge_ends.reserve_exact(room.edge_ends)
  output.shapes.reserve_exact(room.shapes)
  output
}

// Writes a whole mesh to the empty lists that `with_room` made, and gives back their spare room.
inline fn fill_and_trim<In: IndexType, Out: IndexType>(
  edit output: Output<Out>,
  job: Job<In>,
  tail: Tail<In>,
  part: Part,
) {
  require job.input.size <= windows.longest_input
  proved require output.is_empty(), windows.is_tail_of(tail, job.input)
  claim has_part(output, job, part)

  append_job(edit output, job, tail, part)
  output.trim(room_for(job, part))
}

// Writes one draw after the others, and leaves the spare room for those still to come.
pub simd fn add_to_scene<In: IndexType, Out: IndexType>(edit output: Output<Out>, job: Job<In>) {
  require job.input.size <= windows.longest_input
  proved require output.face_numbers.size + job.input.size <= windows.longest_input
  claim has_added(output, old output, job, :all)

  append_job(edit output, job, windows.copy_tail(job.input), :all)
}

// What those two share. It adds to whatever the lists hold, and numbers its triangles after theirs.
// `part` has to be a constant, and this makes the topology one, so that each copy of the loop is
// left with only what it needs.
inline fn append_job<In: IndexType, Out: IndexType>(
  edit output: Output<Out>,
  job: Job<In>,
  tail: Tail<In>,
  part: Part,
) {
  require job.input.size <= windows.longest_input
  proved require output.face_numbers.size + job.input.size <= windows.longest_input
  proved require windows.is_tail_of(tail, job.input)
  claim has_added(output, old output, job, part)

  // As locals, the lists can stay in registers.
  var corners = output.corners.take(), face_numbers = output.face_numbers.take()
  var edge_ends = output.edge_ends.take(), shapes = output.shapes.take()
  largest_vertex = shuffles.with_topology(job.plan.layout.topology, topology => {
    append_while_walking(
      edit corners,
      edit face_numbers,
      edit edge_ends,
      edit shapes,
      job,
      topology,
      tail,
      part,
    )
  })

  output = Output { corners, face_numbers, edge_ends, shapes, largest_vertex }
}

// The loop of `append_job` for one topology. Returns the largest of the kept triangles' corners, or
// 0 if there are none.
inline fn append_while_walking<In: IndexType, Out: IndexType>(
  edit corners: List<Out>,
  edit face_numbers: List<u32>,
  edit edge_ends: List<Out>,
  edit shapes: List<Shape>,
  job: Job<In>,
  topology: Topology,
  tail: Tail<In>,
  part: Part,
) -> u32 {
  spec whole = job.model()
  spec before = ((old corners)[..], (old face_numbers)[..], (old edge_ends)[..])
  spec earlier = windows.Earlier { triangle_count: before.1.size, shapes: old shapes }
  require job.input.size <= windows.longest_input
  proved require face_numbers.size + job.input.size <= windows.longest_input
  proved require topology == job.plan.layout.topology, windows.is_tail_of(tail, job.input)
  claim result == largest_of(whole.corners_of(whole.drawn()))
  claim has_lists(job, part, whole.drawn(), before, corners, face_numbers, edge_ends)
  claim if part.has_map { windows.has_all_shapes(whole, earlier, shapes) }

  extent = windows.walk_over(
    job,
    topology,
    tail,
    // The `proved require` shows that this count doesn't wrap, but wouldn't remove a guard on it.
    first_triangle: u32.wrap(face_numbers.size),
    on_window: (start, at, window) => {
      // The lists are always those of the triangles that the walk has passed.
      invariant has_lists(
        job,
        part,
        windows.drawn_until(whole, start, at),
        before,
        corners,
        face_numbers,
        edge_ends,
      )

      proof lists_grow<Out>(whole, windows.drawn_until(whole, start, at), window.drawn(), job.base)
      append_triangles(edit corners, edit face_numbers, window, part)
      if part.has_edges and job.has_wireframe { append_edges(edit edge_ends, window) }
    },
    on_shape: (start, shape) => {
      // The map has the earlier jobs' shapes, and then those that this walk has passed.
      invariant if part.has_map { windows.has_shapes(whole, earlier, shapes, start) }

      if part.has_map { shapes.push(shape) }
    },
  )

  extent?.largest else 0
}

// How many triangles, edges and shapes it has.
pub inline fn Output.counts(self) -> (Size, Size, Size) {
  (@face_numbers.size, @edge_ends.size / 2, @shapes.size)
}

pub inline fn Output.trim(edit self, room: Room) {
  claim identical(self, old self)

  trim(edit @corners, room.corners)
  trim(edit @face_numbers, room.face_numbers)
  trim(edit @edge_ends, room.edge_ends)
  trim(edit @shapes, room.shapes)
}

// Gives back the room that a list didn't use, if there's enough of it to be worth a copy.
inline fn trim<T: Plain>(edit list: List<T>, room: Size) {
  claim identical(list, old list)

  if room - list.size > list.size / 2 + 256 { list.shrink_to_fit() }
}

inline fn append_triangles<In: IndexType, Out: IndexType>(
  edit corners: List<Out>,
  edit face_numbers: List<u32>,
  window: Window<In>,
  part: Part,
) {
  spec input = window.input
  claim if part.has_corners {
    corners == old corners + narrowed<Out>(input.corners_of(window.drawn()), window.base)
  }

  claim if part.has_map {
    face_numbers == old face_numbers + input.faces_of(window.drawn())
  }

  if part.has_corners { prefetch_ahead(corners, 3 * window_size) }
  if part.has_map { prefetch_ahead(face_numbers, window_size) }

  if not window.is_whole {
    for group in 0..windows.group_count(window.topology) {
      invariant if part.has_corners {
        corners
          == old corners + narrowed<Out>(input.corners_of(window.drawn_before(group)), window.base)
      }

      invariant if part.has_map {
        face_numbers == old face_numbers + input.faces_of(window.drawn_before(group))
      }

      proof group_follows<In, Out>(window, group)
      if part.has_corners { append_packed_corners(edit corners, window, group) }
      if part.has_map { append_packed_faces(edit face_numbers, window, group) }
    }
  } else if window.topology is :quads | :triangles {
    if part.has_corners {
      append_corners<In, Out, window_size / 2>(edit corners, window)
    }

    if part.has_map { append_faces<In, window_size / 2>(edit face_numbers, window) }
  } else {
    if part.has_corners { append_corners<In, Out, window_size>(edit corners, window) }
    if part.has_map { append_faces<In, window_size>(edit face_numbers, window) }
  }
}

// Expands a window that lost no triangle, and has at most `size`, by one fixed shuffle.
inline fn append_corners<In: IndexType, Out: IndexType, size>(
  edit corners: List<Out>,
  window: Window<In>,
) {
  spec input = window.input
  proved require window.is_whole, windows.per_window(input) <= size <= window_size
  claim corners == old corners + narrowed<Out>(input.corners_of(window.drawn()), window.base)

  row = windows.load<In, Out, window_size>(window.indices, window.topology, window.hub, window.base)
  prove every k in 0..window_size {
    row[k] == low_sum<Out>(groups.lane_vertex(input, window.first, k), window.base)
  }

  spec expected = input.corners_of(window.drawn())
  proof groups.whole_is_expanded(input, window.first, windows.per_window(input))

  // The closures don't capture the plan, whose claims would make their proofs much slower.
  (topology, wanted, kept) = (window.topology, window.plan.layout, window.kept)
  spec written = narrowed<Out>(expected, window.base)
  shuffles.with_color(wanted.input_color, input_color => {
    shuffles.with_color(wanted.output_color, output_color => {
      lanes = expanded<Out, size>(row, Layout { topology, input_color, output_color })
      prove lanes[..expected.size] == written
      append(edit corners, lanes, 3 * kept.count_ones())
    })
  })
}

inline fn expanded<Out: IndexType, size>(
  row: [Out; window_size],
  layout: Layout,
) -> [Out; 3 * size] {
  require size <= window_size
  claim every k in 0..3 * size { result[k] == row[shuffles.lane_of(layout, k)] }

  var lanes = [Out.narrow(0); 3 * size]
  for k in 0..3 * size { lanes[k] = row[shuffles.lane_of(layout, k)] }
  lanes
}

// Only a lane that's cut off can wrap, here or below, since a shape has fewer faces than indices.
inline fn append_faces<In: IndexType, size>(edit face_numbers: List<u32>, window: Window<In>) {
  spec input = window.input
  proved require window.is_whole, windows.per_window(input) <= size <= window_size
  claim face_numbers == old face_numbers + input.faces_of(window.drawn())

  var numbers = [u32(0); size]
  for k in 0..size {
    numbers[k] = window.first_face +% u32(k / faces.triangles_per_face(window.topology))
  }

  proof groups.whole_is_expanded(input, window.first, windows.per_window(input))
  proof model.faces_fit(input, window.first, windows.per_window(input))
  append(edit face_numbers, numbers, window.kept.count_ones())
}

// A group's byte of the mask picks the shuffle that packs its kept triangles.
inline fn append_packed_corners<In: IndexType, Out: IndexType>(
  edit corners: List<Out>,
  window: Window<In>,
  group: Size,
) {
  spec input = window.input
  require group < windows.group_count(window.topology)
  claim corners
    == old corners + narrowed<Out>(input.corners_of(window.drawn_in(group)), window.base)

  kept = window.kept_in(group)
  row = windows.load_group<In, Out>(window, group)
  proof group_is_packed(window, group, kept)
  proof shuffle_picks<Out, shuffles.packed_corner_lanes>(
    input,
    window.first_in(group),
    window.base,
    row,
    window.plan.packed_corners[kept],
    shuffles.corner_lanes(window.plan.layout, kept, per_group(window.topology)),
  )
  append(edit corners, shuffle(row, window.plan.packed_corners[kept]), 3 * kept.count_ones())
}

inline fn append_packed_faces<In: IndexType>(
  edit face_numbers: List<u32>,
  window: Window<In>,
  group: Size,
) {
  spec input = window.input
  require group < windows.group_count(window.topology)
  claim face_numbers == old face_numbers + input.faces_of(window.drawn_in(group))

  kept = window.kept_in(group)
  first_face = window.first_face
    +% u32(group * per_group(window.topology) / faces.triangles_per_face(window.topology))
  var numbers = [u32(0); group_triangles]
  for k in 0..group_triangles {
    numbers[k] = first_face +% u32(window.plan.packed_faces[kept][k])
  }

  spec lanes = shuffles.face_lanes(window.topology, kept, per_group(window.topology))
  proof group_is_packed(window, group, kept)
  proof model.faces_fit(input, window.first_in(group), window.count_in(group))
  prove first_face == u32.wrap(faces.face_of(window.topology, window.first_in(group).number))

  prove shuffles.begins_with(window.plan.packed_faces[kept], lanes)
  append(edit face_numbers, numbers, kept.count_ones())
}

inline fn append_edges<In: IndexType, Out: IndexType>(
  edit edge_ends: List<Out>,
  window: Window<In>,
) {
  spec input = window.input
  claim edge_ends == old edge_ends + narrowed<Out>(input.edges_of(window.drawn()), window.base)

  prefetch_ahead(edge_ends, 4 * window_size)
  for group in 0..windows.group_count(window.topology) {
    invariant edge_ends
      == old edge_ends + narrowed<Out>(input.edges_of(window.drawn_before(group)), window.base)

    proof group_follows<In, Out>(window, group)
    append_packed_edges(edit edge_ends, window, group)
  }
}

inline fn append_packed_edges<In: IndexType, Out: IndexType>(
  edit edge_ends: List<Out>,
  window: Window<In>,
  group: Size,
) {
  spec input = window.input
  require group < windows.group_count(window.topology)
  claim edge_ends
    == old edge_ends + narrowed<Out>(input.edges_of(window.drawn_in(group)), window.base)

  edges = window.edges_in(group)
  row = windows.load_group<In, Out>(window, group)
  spec first = window.first_in(group)
  spec kept = window.kept_in(group)
  proof group_is_packed(window, group, kept)
  proof shuffle_picks<Out, packed_end_lanes>(
    input,
    first,
    window.base,
    row,
    edges.ends,
    shuffles.edge_lanes(
      window.plan.layout,
      kept,
      groups.is_seam_listed(input, first),
      per_group(window.topology),
    ),
  )
  append(edit edge_ends, shuffle(row, edges.ends), 2 * Int(edges.count))
}

inline fn shuffle<Out: IndexType, size>(
  row: [Out; group_size],
  picks: [GroupLane; size],
) -> [Out; size] {
  claim every k in 0..size { result[k] == row[picks[k]] }

  var lanes = [Out.narrow(0); size]
  for k in 0..size { lanes[k] = row[picks[k]] }
  lanes
}

// Appends the first `count` lanes.
inline fn append<T: Plain, size>(edit out: List<T>, lanes: [T; size], count: Size) {
  proved require count <= size
  claim identical(out, old out + lanes[..count])

  new_size = out.size + count
  out.extend(lanes)
  out.truncate(new_size)
}

// Asks for the memory that a list will grow into some windows from now, if each adds `count` items.
// Without this, the stores of a large output wait for it.
inline fn prefetch_ahead<T: IndexType>(list: [T], count: Size) {
  windows.prefetch(list, list.size + 8 * count, count)
}
