// What a caller puts in a scene, and the checks that come before any of it is written.

part of triangles

pub data Draw { topology: Topology, input_color: ColorCorner, vertices: Vertices }

pub type Vertices = indexed(Stretch) | unindexed(Run)

// The indices `list[start..start + count]`. `base` is added to each one that isn't a marker.
pub data Stretch {
  list: IndexList,
  start: Int = 0,
  count: Int,
  restart: Restart = :all_ones,
  base: i32 = 0,
}

// It only borrows the indices, so any number of draws can share them.
pub type IndexList = bits8([u8]) | bits16([u16]) | bits32([u32])

// `count` consecutive vertex numbers, with no markers. A count may come straight from a file, so
// it can be any Int, and it's the scene that refuses a bad one.
pub data Run { first: Int, count: Int }

// The first that applies is given. A number is that of the earliest such draw, counting from 0.
pub type SceneProblem =
  | stretch_outside_list(Int)
  | negative_count(Int)
  | too_many_indices
  | vertex_out_of_range(Int)

SceneProblem is Shown {
  fn text(self) -> LogLine {
    match self {
      :stretch_outside_list(draw) => "the stretch of draw {draw} doesn't lie within its list"
      :negative_count(draw) => "the count of draw {draw} is negative"
      :too_many_indices => "the draws' counts total more than the scene's max_indices"
      :vertex_out_of_range(draw) =>
        "a triangle of draw {draw} uses a vertex below 0 or above 4294967294"
    }
  }
}

// The sum of the draws' counts, the most triangles that they could make, and the largest count of
// an unindexed one.
data Totals { count: u32, most_triangles: u32, longest_run: u32 }

// Refuses a scene for its stretches or its counts, without reading any index. It has to be inline,
// or its caller would keep guards that test each draw again.
inline fn check_counts(draws: [Draw], max_indices: u32) -> Totals fails SceneProblem {
  claim never allocates
  claim if succeeds { draws.all(draw => draw.is_counted_in(result)) }
  claim succeeds == scene_model.has_good_counts(draws, max_indices)
  claim (fails :stretch_outside_list(_)) == not draws.all(draw => scene_model.is_within_list(draw))
  claim if fails :stretch_outside_list(number) { scene_model.is_first_outside(draws, number) }
  claim (fails :too_many_indices)
    == (scene_model.is_well_formed(draws) and scene_model.total_of(draws) > max_indices)
  claim if fails :negative_count(number) { scene_model.is_first_negative(draws, number) }
  claim never (fails :vertex_out_of_range(_))

  for number, draw in draws {
    invariant every k in 0..number { draws[k].is_within_list() }

    if not draw.is_within_list() { fail :stretch_outside_list(number) }
  }

  for number, draw in draws {
    invariant every k in 0..number { draws[k].count() >= 0 }

    if draw.count() < 0 { fail :negative_count(number) }
  }

  var count = 0, most_triangles = 0, longest_run = 0
  for number, draw in draws {
    invariant 0 <= most_triangles <= count <= max_indices and 0 <= longest_run <= count
    invariant count == scene_model.total_of(draws[..number])
    invariant every k in 0..number {
      draws[k].count() <= count and draws[k].run_size() <= longest_run
    }

    if draw.count() > max_indices - count { fail :too_many_indices }
    count += draw.count()
    most_triangles += expand.most_triangles(draw.topology, draw.count())
    longest_run = max(longest_run, draw.run_size())
  }

  Totals { count: u32(count), most_triangles: u32(most_triangles), longest_run: u32(longest_run) }
}

// Returns a scene's width, or refuses it for a vertex number.
fn width_for(draws: [Draw], options: SceneOptions) -> Width fails SceneProblem {
  require draws.all(draw => draw.is_within_list() and 0 <= draw.count() <= windows.longest_input)
  claim succeeds == scene_model.all_fit(draws, options, :bits32)
  claim if succeeds { scene_model.is_width_for(result, draws, options) }
  claim if fails {
    fails :vertex_out_of_range(number) and scene_model.is_first_out_of_range(draws, options, number)
  }

  var width = options.least_width
  for number, draw in draws {
    invariant scene_model.is_width_for(width, draws[..number], options)

    extent = draw.extent_unless_it_fits(width, options) else continue
    proof extent_decides(draw, options, extent)
    width = width_holding(extent, draw.base(), width) else fail :vertex_out_of_range(number)
  }

  width
}

// Returns none if no width holds the extent once the base is added.
fn width_holding(extent: Extent, base: Int, least: Width) -> Width? {
  if base < -Int(extent.smallest) { return none }
  largest = try base.checked_add(extent.largest)
  indices.narrowest_width(try u32.of(largest), least)
}

fn Draw.is_counted_in(self, totals: Totals) -> Bool {
  @is_within_list() and 0 <= @count() <= totals.count and @run_size() <= totals.longest_run
}

fn Draw.is_within_list(self) -> Bool {
  claim result == scene_model.is_within_list(self)

  :indexed(stretch) = @vertices else return true
  size = match stretch.list {
    :bits8(list) => list.size
    :bits16(list) => list.size
    :bits32(list) => list.size
  }

  0 <= stretch.start <= size and 0 <= stretch.count <= size - stretch.start
}

fn Draw.count(self) -> Int {
  match @vertices {
    :indexed(stretch) => stretch.count
    :unindexed(run) => run.count
  }
}

fn Draw.run_size(self) -> Int {
  if @vertices is :unindexed(run) { run.count } else { 0 }
}

// An unindexed draw is taken as the indices 0, 1, 2 and so on, with its first number as the base.
fn Draw.base(self) -> Int {
  match @vertices {
    :indexed(stretch) => stretch.base
    :unindexed(run) => run.first
  }
}

// Returns none if the draw keeps no triangle, or if it's plain to see that `width` holds them all.
fn Draw.extent_unless_it_fits(self, width: Width, options: SceneOptions) -> Extent? {
  require @is_within_list(), 0 <= @count() <= windows.longest_input
  claim is_measured(result, self, options, width)

  match @vertices {
    :indexed(stretch) => match stretch.list {
      :bits8(list) => @measured(stretch.within(list), stretch, width, options)
      :bits16(list) => @measured(stretch.within(list), stretch, width, options)
      :bits32(list) => @measured(stretch.within(list), stretch, width, options)
    }
    :unindexed(run) => {
      measure.extent_of_run(
        @topology,
        u32(run.count),
        proof_only(scene_model.input_of(self, options)),
      )
    }
  }
}

// Few draws take the walk: those that widen the scene, and those with a stray number that isn't
// kept.
inline fn Draw.measured<In: IndexType>(
  self,
  input: [In],
  stretch: Stretch,
  width: Width,
  options: SceneOptions,
) -> Extent? {
  proved require is_input_of(self, input, stretch.restart, options),
    input.size <= windows.longest_input
  proved require stretch.base == scene_model.base_of(self)
  claim is_measured(result, self, options, width)

  job = @job(input, stretch.restart, options)
  prove job.model() == scene_model.input_of(self, options)
  base = Int(stretch.base)
  if measure.is_all_within(job, -base, width.marker - base) { none } else { measure.extent_of(job) }
}

inline fn Stretch.within<In: IndexType>(self, list: [In]) -> [In] {
  from list

  list[@start..@start + @count]
}

// A draw is walked as a mesh with these options would be, apart from its base.
inline fn Draw.job<In: IndexType>(
  self,
  input: [In],
  restart: Restart,
  options: SceneOptions,
) -> Job<In> {
  from input

  own = Options {
    topology: @topology,
    input_color: @input_color,
    output_color: options.output_color,
    restart,
    wireframe: options.wireframe,
  }

  job_for(input, own, base: u32.wrap(@base()))
}
