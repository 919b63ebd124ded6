// Walks over the input a window at a time. It finds the markers, and decides which triangles to
// keep. A window is 32 neighboring indices, and each shape starts a new one.

part proofs/windows

import masks
import ./faces { ColorCorner, Layout, Topology }
import ./indices { IndexType, low_sum, widened }
import ./model { Input, Triangle, largest_of, smallest_of }
import ./proofs/groups { after, lane_vertex, marks_drawn }
import ./shuffles { PackedEdges, Plan, group_size, per_group, window_size }

// The most indices that a walk can take. Its positions are kept in 32 bits, as a draw call's count
// is.
pub const longest_input = 0xffff_ffff

// How far a load can go from the start of its window. The last group is loaded whole.
const reach = window_size + group_size

// This many indices at the end of the input are read from a padded copy. A short list fits whole,
// so its walk never has to change over.
const tail_size = 128

pub type Tail<In: IndexType> = [In; tail_size + reach]

pub data Job<In: IndexType> {
  input: [In],
  marker: In?,
  plan: read Plan,
  has_wireframe: Bool,

  // The low bits of a number to add to each index, as it's written.
  base: u32 = 0,
}

// The indices `input[start..end]`, which became the triangles `first_triangle..end_triangle`.
pub data Shape { start: u32, end: u32, first_triangle: u32, end_triangle: u32 }

// The range of the kept triangles' corners, before the base is added.
pub data Extent { smallest: u32, largest: u32 }

// How far a walk has got. Its next window is at `at`, in the shape that begins at `start`.
data Walk {
  at: Size = 0,
  start: Size = 0,

  // As in the next `Window`.
  is_seam_listed: Bool = false,

  // The triangles that this shape has given so far.
  first_triangle: u32,
  end_triangle: u32,

  // For proofs: the number that the walk's triangles began from.
  earlier_triangles: ProofOnly<Int>,
}

pub type Window<In: IndexType> {
  // The input from the window's start on, and in a fan, the first index of its shape.
  pub readonly indices: [In],
  pub readonly hub: In,
  pub readonly first_face: u32,

  // These are the job's, with the topology as a constant.
  pub readonly topology: Topology,
  pub readonly plan: read Plan,
  pub readonly base: u32,

  // How many indices the shape has left, or 33 if it goes on past this window.
  pub readonly size: Size,

  // A bit for each triangle to keep, and whether those are all that the window has.
  pub readonly kept: u32,
  pub readonly is_whole: Bool,

  // Whether the window before it kept the triangle on the other side of their seam, which has then
  // put that side in the wireframe.
  pub readonly is_seam_listed: Bool,

  // For proofs: the whole input, and the first triangle that this window could have.
  pub readonly input: ProofOnly<Input>,
  pub readonly first: ProofOnly<Triangle>,
} where indices.size == reach
  claim @plan.layout == @input.layout, @topology == @input.layout.topology
  claim groups.is_aligned(@input.layout.topology, @first), @input.indices.size <= longest_input
  claim shows(
    @input,
    @indices,
    @first.start + groups.offset_of(@input.layout.topology, @first.number),
  )
  claim if @input.layout.topology is :fan { @hub.widen() == @input.number_at(@first.start) }
  claim @first_face == faces.face_of(@input.layout.topology, @first.number)
  claim marks_drawn(@input, @first, per_window(@input), @kept)
  claim @kept.count_ones() == drawn_in_window(@input, @first).size
  claim if @is_whole {
    every k, triangle in drawn_in_window(@input, @first) { triangle == after(@first, k) }
  }
  claim @is_seam_listed == groups.is_seam_listed(@input, @first)

pub inline fn copy_tail<In: IndexType>(input: [In]) -> Tail<In> {
  claim is_tail_of(result, input)

  var tail = [In.narrow(0); tail_size + reach]
  last = input.last_items(tail_size)
  tail[..last.size].copy_from(last)
  tail
}

// Walks over all of a job's input, and returns the extent of the triangles that it keeps, or none
// if there are none. The compiler leaves out the work for an end of it that nothing reads.
// `topology` is the job's, as a constant, and the shapes number their triangles from
// `first_triangle`.
//
// The closures get each window and each shape in order. Before that, they get the walk's `start`
// and `at`, for their invariants, which can only name the Ints that a closure is passed. Those
// are proved through this body, so it makes no claim about its result. A `proved require` that a
// closure has to meet can only be about what it's passed.
pub inline fn walk_over<In: IndexType>(
  job: Job<In>,
  topology: Topology,
  tail: Tail<In>,
  first_triangle: u32 = 0,
  on_window: fn(Int, Int, Window<In>) = ignore_window,
  on_shape: fn(Int, Shape) = ignore_shape,
) -> Extent? {
  require job.input.size <= longest_input
  proved require first_triangle + job.input.size <= longest_input
  proved require topology == job.plan.layout.topology, is_tail_of(tail, job.input)

  input = job.input
  whole: ProofOnly<Input> = proof_only(job.model())
  tail_start = max(input.size - tail_size, 0)
  var walk = Walk {
    first_triangle,
    end_triangle: first_triangle,
    earlier_triangles: proof_only(Int(first_triangle)),
  }

  // In a record, these would be set up on the stack, which slows a short list.
  var smallest = [In.narrow(In.width.marker); window_size], largest = [In.narrow(0); window_size]
  while walk.at < input.size {
    invariant walk.is_in_step(whole) and walk.earlier_triangles == first_triangle
    invariant has_lanes(whole, walk.done(whole), smallest, largest)

    // This loop changes over from the input to the copy of its tail. Choosing between them in the
    // inner one would be slower, since each window's position waits on the last one's load.
    source = if walk.at < tail_start { input } else { tail[..] }
    (offset, stop) = if walk.at < tail_start { (0, tail_start) } else { (tail_start, input.size) }
    while walk.at < stop {
      invariant walk.is_in_step(whole) and walk.earlier_triangles == first_triangle
      invariant has_lanes(whole, walk.done(whole), smallest, largest)

      at = walk.at - offset
      window = walk.look(job, topology, source[at..at + reach], edit smallest, edit largest)
      spec done = walk.done(whole) + window.drawn()
      proof extents_grow(whole, walk.done(whole), window.drawn())
      on_window(walk.start, walk.at, window)

      // A closure's invariant is only followed if its call is written before any edit of `walk`.
      if window.size <= window_size {
        on_shape(walk.start, walk.shape_ending_in(window, whole))
        walk.start_next_shape(job, window)

        // A buffer may be padded with markers, so a run of them doesn't take a window for each.
        while window.size == 0
            and walk.at < input.size
            and input[walk.at] == (job.marker else In.narrow(0)) {
          invariant walk.is_in_step(whole) and walk.earlier_triangles == first_triangle
          invariant walk.start == walk.at > at + offset and walk.done(whole) == done

          on_shape(walk.start, walk.empty_shape(whole))
          walk.skip_marker(job)
        }
      } else {
        walk.step_on(job, topology, window)
      }
    }
  }

  proof walk_ends(whole, walk)
  proof corners_fit(job)
  if walk.end_triangle == first_triangle { return none }
  Extent { smallest: smallest_lane(smallest), largest: largest_lane(largest) }
}

pub inline fn ignore_window<In: IndexType>(_start: Int, _at: Int, _window: Window<In>) {}
pub inline fn ignore_shape(_start: Int, _shape: Shape) {}

// Reads the walk's next window from `indices`, and moves lanes of `smallest` and `largest` out to
// the corners that it keeps. `topology` is the job's, as a constant.
inline fn Walk.look<In: IndexType>(
  self,
  job: Job<In>,
  topology: Topology,
  indices: [In],
  edit smallest: [In; window_size],
  edit largest: [In; window_size],
) -> Window<In> {
  from indices, job

  spec input = job.model()
  require @start <= @at < job.input.size <= longest_input, indices.size == reach
  proved require topology == job.plan.layout.topology
  proved require @is_in_step(input), shows(input, indices, @at)
  claim result.input == input and result.first == @next(input) and result.base == job.base
  claim is_size_left(input, self, result.size)
  claim largest_of(widened(largest))
    == max(largest_of(widened(old largest)), largest_of(input.corners_of(result.drawn())))
  claim smallest_of(widened(smallest))
    == min(smallest_of(widened(old smallest)), smallest_of(input.corners_of(result.drawn())))

  proof unfold @is_in_step(input)
  whole: ProofOnly<Input> = proof_only(input)
  first: ProofOnly<Triangle> = proof_only(@next(input))
  prefetch(job.input, @at + 32 * window_size, window_size)

  size = size_left(job, indices, @at)
  prove is_size_left(input, self, size)
  hub = if topology is :fan { job.input[@start] } else { In.narrow(0) }
  complete = job.plan.complete[size]
  prove complete
      == min(per_window(input), max(input.triangles_in_shape(@start) - first.number, 0)) by {
    cases topology
  }

  row = load<In, In, window_size>(indices, topology, hub, base: 0)
  prove every k in 0..window_size { row[k].widen() == lane_vertex(input, first, k) }

  // The color corner decides a quadrilateral's halves, but only turns a triangle's corners.
  cut_by: ColorCorner = if topology.corners == 4 { job.plan.layout.input_color } else { :last }
  kept = shuffles.with_color(cut_by, color => {
    layout = Layout { topology, input_color: color, output_color: color }
    lineup = line_up(row, layout, complete, whole, first)
    track_extent(edit smallest, edit largest, lineup, topology, complete, whole, first)
    only_complete(masks.bitmask_x32(k => lineup.is_drawable(topology, k)), complete)
  })

  proof groups.count_is_drawn(input, first, per_window(input), kept)
  proof groups.none_is_missing(input, first, per_window(input))
  Window {
    indices,
    hub,
    first_face: u32((@at - @start) / topology.stride),
    topology,
    plan: job.plan,
    base: job.base,
    size,
    kept,
    is_whole: kept.count_ones() == complete,
    is_seam_listed: @is_seam_listed,
    input: whole,
    first,
  }
}

// Returns how many indices from `at` on come before a marker or the end, or 33 if it can't see one.
inline fn size_left<In: IndexType>(job: Job<In>, indices: [In], at: Size) -> Size {
  spec input = job.model()
  require at < job.input.size, indices.size == reach
  proved require shows(input, indices, at)
  claim result <= min(job.input.size - at, window_size + 1)
  claim every k in at..at + min(result, window_size) { not input.is_marker(k) }
  claim result > window_size or at + result == job.input.size or input.is_marker(at + result)

  marker = job.marker else In.narrow(0)
  marker_lanes = if job.marker is none { 0 } else { u32.max_value() }
  markers = masks.bitmask_x32(k => indices[k] == marker) & marker_lanes
  lanes_before_marker(markers, min(job.input.size - at, window_size + 1))
}

// Counts up to `limit` at most. `markers` has a bit for each lane that holds one.
inline fn lanes_before_marker(markers: u32, limit: Size) -> Size {
  require limit <= window_size + 1
  claim result <= limit
  claim result == limit or has_bit(markers, result)
  claim every k in 0..window_size { k >= result or not has_bit(markers, k) }

  (u64(markers) | (u64(1) << limit)).trailing_zeros()
}

// Moves past a window whose shape goes on.
inline fn Walk.step_on<In: IndexType>(
  edit self,
  job: Job<In>,
  topology: Topology,
  window: Window<In>,
) {
  spec input = job.model()
  spec before = old self
  require @start <= @at < job.input.size <= longest_input
  proved require topology == job.plan.layout.topology
  proved require @is_at(input, window), window.size > window_size
  claim @start == before.start, @at > before.at, @earlier_triangles == before.earlier_triangles
  claim @is_in_step(input)
  claim @done(input) == before.done(input) + window.drawn()

  proof window_is_next(input, self, window)
  @end_triangle = @end_after(window)
  @at += shuffles.window_step(topology)
  triangles_per_window = shuffles.triangles_within(topology, window_size)
  @is_seam_listed = (window.kept >> (triangles_per_window - job.plan.seam_distance)) & 1 == 1

  prove @done(input) == before.done(input) + window.drawn()
}

inline fn Walk.shape_ending_in<In: IndexType>(
  self,
  window: Window<In>,
  _input: ProofOnly<Input>,
) -> Shape {
  require @start <= longest_input
  proved require @is_at(_input, window), window.size <= window_size
  claim result.start == @start, result.end == @at + window.size
  claim _input.is_shape(result, @earlier_triangles)

  proof window_is_next(_input, self, window)
  Shape {
    start: u32(@start),
    end: u32.wrap(@at + window.size),
    first_triangle: @first_triangle,
    end_triangle: @end_after(window),
  }
}

// Moves past a shape's last window, and the marker after it.
inline fn Walk.start_next_shape<In: IndexType>(edit self, job: Job<In>, window: Window<In>) {
  spec input = job.model()
  spec before = old self
  require @start <= @at < job.input.size <= longest_input
  proved require @is_at(input, window), window.size <= window_size
  claim @start == @at == before.at + window.size + 1, @earlier_triangles == before.earlier_triangles
  claim @is_in_step(input)
  claim @done(input) == before.done(input) + window.drawn()

  proof window_is_next(input, self, window)
  @end_triangle = @end_after(window)
  @at += window.size + 1
  (@start, @first_triangle, @is_seam_listed) = (@at, @end_triangle, false)
  prove @done(input) == before.done(input) + window.drawn() by {
    unfold drawn_until(input, @start, @at)
  }
}

// `window_is_next` shows that neither this sum nor a shape's end ever wraps. Guards on them would
// stay, since a build doesn't search that far.
inline fn Walk.end_after<In: IndexType>(self, window: Window<In>) -> u32 {
  @end_triangle +% u32(window.kept.count_ones())
}

// The shape that a marker ends if it comes straight after another.
inline fn Walk.empty_shape(self, _input: ProofOnly<Input>) -> Shape {
  require @at <= longest_input
  proved require @is_in_step(_input), @start == @at, _input.is_marker(@at)
  claim result.start == @at, result.end == @at
  claim _input.is_shape(result, @earlier_triangles)

  end = u32(@at)
  Shape { start: end, end, first_triangle: @end_triangle, end_triangle: @end_triangle }
}

// Moves past that shape.
inline fn Walk.skip_marker<In: IndexType>(edit self, job: Job<In>) {
  spec input = job.model()
  spec before = old self
  require @at < job.input.size
  proved require @is_in_step(input), @start == @at, input.is_marker(@at)
  claim @start == @at == before.at + 1, @earlier_triangles == before.earlier_triangles
  claim @is_in_step(input)
  claim @done(input) == before.done(input)

  proof model.shape_is_done(input, @at, 0)
  @at += 1
  @start = @at
}

inline fn largest_lane<In: IndexType>(lanes: [In; window_size]) -> u32 {
  claim result == largest_of(widened(lanes))

  var largest = In.narrow(0)
  for k in 0..window_size { largest = max(largest, lanes[k]) }
  largest.widen()
}

inline fn smallest_lane<In: IndexType>(lanes: [In; window_size]) -> u32 {
  claim result == smallest_of(widened(lanes))

  var smallest = In.narrow(In.width.marker)
  for k in 0..window_size {
    // The prover can do without this, but only after a long search.
    invariant smallest.widen() == min(In.width.marker, smallest_of(widened(lanes[..k])))

    smallest = min(smallest, lanes[k])
  }

  smallest.widen()
}

// Asks for each cache line of `count` items, which may be past the end.
pub inline fn prefetch<T: IndexType>(items: [T], at: Size, count: Size) {
  per_line = 64 / T.width.bytes
  for line in 0..count.ceil_div(per_line) { items.prefetch(at + line * per_line) }
}

// Loads the first indices as `Out`, with `base` added and a fan's hub in the first lane.
pub inline fn load<In: IndexType, Out: IndexType, size>(
  indices: [In],
  topology: Topology,
  hub: In,
  base: u32,
) -> [Out; size] {
  require size <= indices.size
  claim every k in 0..size {
    result[k]
      == low_sum<Out>((if topology is :fan and k == 0 { hub } else { indices[k] }).widen(), base)
  }

  var row = [Out.narrow(0); size]
  for k in 0..size { row[k] = Out.narrow(indices[k].widen()) }
  if topology is :fan {
    for k in 0..size {
      row[k] = if k == 0 { Out.narrow(hub.widen()) } else { row[k] }
    }
  }

  for k in 0..size { row[k] = row[k].plus(Out.narrow(base)) }
  row
}

// A window's triangles, with one in each lane. A quadrilateral's two halves meet along its cut, and
// its tips are the other two corners. They mean nothing if the faces are triangles.
data Lineup<In: IndexType> {
  a: [In; window_size],
  b: [In; window_size],
  c: [In; window_size],
  first_tip: [In; window_size],
  second_tip: [In; window_size],
}

// Only the first `_count` lanes are of complete faces.
inline fn line_up<In: IndexType>(
  row: [In; window_size],
  layout: Layout,
  _count: u8,
  _input: ProofOnly<Input>,
  _first: ProofOnly<Triangle>,
) -> Lineup<In> {
  proved require groups.is_aligned(layout.topology, _first),
    groups.cuts_alike(_input.layout, layout)
  proved require _count
    == min(per_window(_input), max(_input.triangles_in_shape(_first.start) - _first.number, 0))
  proved require every k in 0..window_size { row[k].widen() == lane_vertex(_input, _first, k) }
  claim is_lined_up(result, _count, _input, _first)

  (a, b, c) = (corners(row, layout, 0), corners(row, layout, 1), corners(row, layout, 2))
  lineup = Lineup { a, b, c, first_tip: tips(row, layout, 0), second_tip: tips(row, layout, 1) }
  prove every k in 0.._count { has_triangle(lineup, k, _input, after(_first, k)) } by {
    groups.lanes_decide(_input, _first, layout, k, a[k].widen(), b[k].widen(), c[k].widen())
    groups.tips_decide(_input, _first, layout, k)
  }

  lineup
}

// Whether the triangle in lane `k` has three different corners, and isn't half of a folded
// quadrilateral. A fold only has to be looked for at the tips. If the cut's ends are the same, then
// each half has a repeated corner already.
inline fn Lineup.is_drawable(self, topology: Topology, k: Size) -> Bool {
  require k < window_size

  has_no_repeat = (@a[k] != @b[k]) & (@b[k] != @c[k]) & (@c[k] != @a[k])
  has_no_repeat & ((topology.corners == 3) | (@first_tip[k] != @second_tip[k]))
}

// Moves the first `count` lanes of `smallest` and `largest` out to the corners of their triangles,
// where those are drawable.
inline fn track_extent<In: IndexType>(
  edit smallest: [In; window_size],
  edit largest: [In; window_size],
  lineup: Lineup<In>,
  topology: Topology,
  count: u8,
  _input: ProofOnly<Input>,
  _first: ProofOnly<Triangle>,
) {
  spec kept = _input.corners_of(drawn_in_window(_input, _first))
  proved require topology == _input.layout.topology, is_lined_up(lineup, count, _input, _first)
  claim largest_of(widened(largest)) == max(largest_of(widened(old largest)), largest_of(kept))
  claim smallest_of(widened(smallest)) == min(smallest_of(widened(old smallest)), smallest_of(kept))

  Lineup { a, b, c, .. } = lineup
  for k in 0..window_size {
    is_kept = lineup.is_drawable(topology, k) & (In.narrow(u32(k)) < In.narrow(count))
    largest[k] = if is_kept { max(largest[k], max(a[k], max(b[k], c[k]))) } else { largest[k] }
    smallest[k] = if is_kept { min(smallest[k], min(a[k], min(b[k], c[k]))) } else { smallest[k] }
  }

  proof groups.lanes_are_lowered(
    _input,
    _first,
    per_window(_input),
    widened(old smallest),
    widened(smallest),
    window_size,
  )
  proof groups.lanes_are_raised(
    _input,
    _first,
    per_window(_input),
    widened(old largest),
    widened(largest),
    window_size,
  )
}

// Clears the bits of all but the first `count` triangles, which are those of complete faces.
inline fn only_complete(mask: u32, count: u8) -> u32 {
  require count <= window_size
  claim every k in 0..window_size { has_bit32(result, k) == (k < count and has_bit(mask, k)) }

  mask & u32((u64(1) << count) - 1)
}

// Lines up the same corner of each triangle.
inline fn corners<In: IndexType>(
  row: [In; window_size],
  layout: Layout,
  corner: Size,
) -> [In; window_size] {
  require corner < 3
  claim every k in 0..faces.triangle_count(layout.topology, window_size) {
    0 <= faces.position_of(layout, k, corner) < window_size
      and result[k] == row[faces.position_of(layout, k, corner)]
  }

  var lanes = [In.narrow(0); window_size]
  for k in 0..window_size { lanes[k] = row[shuffles.lane_of(layout, 3 * k + corner)] }
  lanes
}

// Lines up a tip of each triangle's quadrilateral, which is the corner that only one `half` has.
inline fn tips<In: IndexType>(
  row: [In; window_size],
  layout: Layout,
  half: Size,
) -> [In; window_size] {
  require half < 2
  claim every k in 0..faces.triangle_count(layout.topology, window_size) {
    0 <= groups.tip_of(layout, k, half) < window_size
      and result[k] == row[groups.tip_of(layout, k, half)]
  }

  // Around a face from its color corner p come q, r and s, and the tips are q and s. The halves are
  // `p q r` and `p r s` if the color comes first, and `q r p` and `r s p` if it comes last.
  corner = if layout.output_color is :first { 1 + half } else { half }
  var lanes = [In.narrow(0); window_size]
  for k in 0..window_size {
    lanes[k] = row[shuffles.lane_of(layout, 3 * (k - k % 2 + half) + corner)]
  }

  lanes
}

pub inline fn group_count(topology: Topology) -> Size {
  claim result == if topology is :quads | :triangles { 2 } else { 4 }

  window_size / shuffles.group_step(topology)
}

pub inline fn load_group<In: IndexType, Out: IndexType>(
  window: Window<In>,
  group: Size,
) -> [Out; group_size] {
  require group < group_count(window.topology)
  claim every k in 0..group_size {
    result[k] == low_sum<Out>(lane_vertex(window.input, window.first_in(group), k), window.base)
  }

  load<In, Out, group_size>(
    window.indices[group * shuffles.group_step(window.topology)..],
    window.topology,
    window.hub,
    window.base,
  )
}

// Returns the part of `kept` that belongs to a group.
pub inline fn Window.kept_in(self, group: Size) -> u8 {
  require group < 4
  proved require @has_group(group)
  claim marks_drawn(@input, @first_in(group), @count_in(group), result)

  u8.wrap(@kept >> (group * per_group(@topology))) & u8((1 << per_group(@topology)) - 1)
}

pub inline fn Window.edges_in(self, group: Size) -> read PackedEdges {
  from self
  require group < 4
  proved require @has_group(group)
  claim shuffles.lists(
    result,
    shuffles.edge_lanes(
      @plan.layout,
      @kept_in(group),
      groups.is_seam_listed(@input, @first_in(group)),
      per_group(@topology),
    ),
  )

  // Shifted like this, a group's first bit is that of the triangle across its seam.
  seams = (u64(@kept) << @plan.seam_distance) | u64(Int(@is_seam_listed))
  @plan.packed_edges[(seams >> (group * per_group(@topology))) & 1][@kept_in(group)]
}
