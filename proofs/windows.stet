// The terms that windows.stet's claims use, and their lemmas.

part of windows

pub spec fn Job.model(self) -> Input {
  Input {
    indices: widened(@input),
    marker: @marker.map(marker => marker.widen()),
    layout: @plan.layout,
  }
}

pub spec data Earlier { triangle_count: Int, shapes: [Shape] }

pub spec fn is_extent(extent: Extent?, input: Input) -> Bool {
  corners = input.corners_of(input.drawn())
  match extent {
    some(range) => corners.size > 0
      and range.smallest == smallest_of(corners)
      and range.largest == largest_of(corners)
    none => corners.size == 0
  }
}

// The first triangle of the window at `at`, in the shape that begins at `start`.
spec fn triangle_at(input: Input, start: Int, at: Int) -> Triangle {
  Triangle {
    start,
    number: match input.layout.topology {
      :strip | :fan | :quad_strip => at - start
      :quads => (at - start) / 2
      :triangles => (at - start) / 3
    },
  }
}

// The triangles that are kept before that window.
pub spec fn drawn_until(input: Input, start: Int, at: Int) -> [Triangle] {
  opaque

  input.drawn_before(start)
    + input.drawn_from(Triangle { start, number: 0 }, triangle_at(input, start, at).number)
}

spec fn Walk.next(self, input: Input) -> Triangle { triangle_at(input, @start, @at) }

spec fn Walk.done(self, input: Input) -> [Triangle] { drawn_until(input, @start, @at) }

spec fn Walk.is_in_step(self, input: Input) -> Bool {
  opaque

  size = input.indices.size
  (if @at < size {
    input.starts_shape(@start) and @start <= @at <= input.shape_end(@start)
  } else {
    @at == @start and @at <= size + 1
  })
    and groups.is_aligned(input.layout.topology, @next(input))
    and @at - @start == groups.offset_of(input.layout.topology, @next(input).number)
    and @is_seam_listed == groups.is_seam_listed(input, @next(input))
    and 0 <= @earlier_triangles <= longest_input - size
    and @first_triangle == @earlier_triangles + input.drawn_before(@start).size
    and @end_triangle == @earlier_triangles + @done(input).size
}

// Whether `window` is the one that `look` gives next.
spec fn Walk.is_at<In: IndexType>(self, input: Input, window: Window<In>) -> Bool {
  @is_in_step(input)
    and @at < input.indices.size
    and is_size_left(input, self, window.size)
    and window.input == input
    and window.first == @next(input)
}

pub spec fn per_window(input: Input) -> Int {
  match input.layout.topology {
    :strip | :fan | :quad_strip => 30
    :quads => 16
    :triangles => 10
  }
}

pub spec fn drawn_in_window(input: Input, first: Triangle) -> [Triangle] {
  input.drawn_from(first, per_window(input))
}

pub spec fn Window.drawn(self) -> [Triangle] { drawn_in_window(@input, @first) }

// Whether `indices` has all that a window at `at` can load.
pub spec fn shows<In: IndexType>(input: Input, indices: [In], at: Int) -> Bool {
  indices.size == reach and every k in 0..reach { indices[k].widen() == input.number_at(at + k) }
}

pub spec fn is_tail_of<In: IndexType>(tail: Tail<In>, input: [In]) -> Bool {
  start = max(input.size - tail_size, 0)
  every k, index in tail {
    index == if start + k < input.size { input[start + k] } else { In.narrow(0) }
  }
}

spec fn is_size_left(input: Input, walk: Walk, size: Int) -> Bool {
  left = input.shape_end(walk.start) - walk.at
  if size > window_size {
    size == window_size + 1 and left >= window_size and walk.at + size <= input.indices.size
  } else {
    size == left
  }
}

// Whether these are the earlier shapes, and then just those that start before `end`.
pub spec fn has_shapes(input: Input, earlier: Earlier, shapes: [Shape], end: Int) -> Bool {
  opaque

  own = shapes[min(earlier.shapes.size, shapes.size)..]
  earlier.shapes.is_prefix_of(shapes)
    and input.begins_with_shapes(own, earlier.triangle_count)
    and model.next_start(own) == end
}

// Whether these are the earlier shapes, and then all of the input's.
pub spec fn has_all_shapes(input: Input, earlier: Earlier, shapes: [Shape]) -> Bool {
  earlier.shapes.is_prefix_of(shapes)
    and input.has_shapes(shapes[earlier.shapes.size..], earlier.triangle_count)
}

// How many of the window's triangles come before a group.
pub spec fn Window.count_before(self, group: Int) -> Int {
  if @input.layout.topology is :triangles { 5 * group } else { 8 * group }
}

pub spec fn Window.first_in(self, group: Int) -> Triangle { after(@first, @count_before(group)) }

// A window's last group may have fewer triangles than the others.
pub spec fn Window.count_in(self, group: Int) -> Int {
  min(per_group(@input.layout.topology), per_window(@input) - @count_before(group))
}

pub spec fn Window.drawn_in(self, group: Int) -> [Triangle] {
  @input.drawn_from(@first_in(group), @count_in(group))
}

pub spec fn Window.drawn_before(self, group: Int) -> [Triangle] {
  @input.drawn_from(@first, min(@count_before(group), per_window(@input)))
}

pub spec fn Window.has_group(self, group: Int) -> Bool {
  0 <= @count_before(group) < per_window(@input)
}

// What a walk has passed once it's past its next window.
proof fn window_is_next<In: IndexType>(input: Input, walk: Walk, window: Window<In>) {
  require walk.is_at(input, window)

  spec (start, count) = (walk.start, window.first.number + per_window(input))
  spec done = walk.done(input) + window.drawn()
  claim done == input.drawn_before(start) + input.drawn_from(Triangle { start, number: 0 }, count)
  claim walk.end_after(window) == walk.earlier_triangles + done.size
  claim if window.size <= window_size { done == input.drawn_before(walk.at + window.size + 1) }

  model.drawn_joins(input, Triangle { start, number: 0 }, window.first.number, per_window(input))
  model.fewer_than_indices(input, start, count)
  if window.size <= window_size { model.shape_is_done(input, start, count) }
}

proof fn walk_ends(input: Input, walk: Walk) {
  require walk.is_in_step(input), walk.at >= input.indices.size
  claim walk.done(input) == input.drawn(), walk.start == walk.at
  claim walk.end_triangle == walk.earlier_triangles + input.drawn().size
}

// Whether lane `k` has a triangle's corners, and tells whether it's drawn.
spec fn has_triangle<In: IndexType>(
  lineup: Lineup<In>,
  k: Int,
  input: Input,
  triangle: Triangle,
) -> Bool {
  Lineup { a, b, c, .. } = lineup
  input.is_drawn(triangle) == lineup.is_drawable(input.layout.topology, k)
    and groups.top_corner(input, triangle) == max(a[k], max(b[k], c[k])).widen()
    and groups.bottom_corner(input, triangle) == min(a[k], min(b[k], c[k])).widen()
}

// Whether the first `count` lanes have a window's triangles, and it draws no others.
spec fn is_lined_up<In: IndexType>(
  lineup: Lineup<In>,
  count: Int,
  input: Input,
  first: Triangle,
) -> Bool {
  0 <= count <= per_window(input)
    and every k in 0..count { has_triangle(lineup, k, input, after(first, k)) }
    and every k in count..per_window(input) { not input.is_drawn(after(first, k)) }
}

spec fn has_lanes<In: IndexType>(
  input: Input,
  done: [Triangle],
  smallest: [In],
  largest: [In],
) -> Bool {
  smallest_of(widened(smallest)) == min(In.width.marker, smallest_of(input.corners_of(done)))
    and largest_of(widened(largest)) == largest_of(input.corners_of(done))
}

proof fn extents_grow(input: Input, a: [Triangle], b: [Triangle]) {
  claim smallest_of(input.corners_of(a + b))
    == min(smallest_of(input.corners_of(a)), smallest_of(input.corners_of(b)))
  claim largest_of(input.corners_of(a + b))
    == max(largest_of(input.corners_of(a)), largest_of(input.corners_of(b)))

  model.lists_join(input, a, b)
}

// The lanes start at the largest number of the input's type, and no corner is above that.
proof fn corners_fit<In: IndexType>(job: Job<In>) {
  claim every index in job.model().corners_of(job.model().drawn()) { index <= In.width.marker }
}
