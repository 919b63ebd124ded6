// What a caller puts in a scene, and the checks that come before any of it is written.

part of triangles

pub data Draw { topology: Topology, input_color: ColorCorner, vertices: Vertices }

pub type Vertices = indexed(Stretch) | unindexed(Run)

// The indices `list[start..start + count]`. `base` is added to each one that isn't a marker.
pub data Stretch {
  list: IndexList,
  start: Int = 0,
  count: Int,
  restart: Restart = :all_ones,
  base: i32 = 0,
}

// It only borrows the indices, so any number of draws can share them.
pub type IndexList = bits8([u8]) | bits16([u16]) | bits32([u32])

// `count` consecutive vertex numbers, with no markers.
pub data Run { first: Int, count: Count }

pub type Count = Int where it >= 0

// A number is that of the earliest such draw, counting from 0.
pub type SceneProblem = stretch_outside_list(Int) | too_many_indices | vertex_out_of_range(Int)

SceneProblem is Shown {
  fn text(self) -> LogLine {
    match self {
      :stretch_outside_list(draw) => "the stretch of draw {draw} doesn't lie within its list"
      :too_many_indices => "the draws' counts total more than 4294967295"
      :vertex_out_of_range(draw) =>
        "a triangle of draw {draw} uses a vertex below 0 or above 4294967294"
    }
  }
}

const max_vertex = 0xffff_fffe

// What the draws come to. `longest_run` is the largest count of an unindexed one.
data Totals { index_count: u32, triangle_count: u32, largest_vertex: u32, longest_run: Size }

fn check(draws: [Draw], options: SceneOptions) -> Totals fails SceneProblem {
  if draws.find_where(draw => not draw.is_within_list()) is some(number) {
    fail :stretch_outside_list(number)
  }

  var index_count = 0, longest_run = 0
  for draw in draws {
    if draw.count() > windows.max_indices - index_count { fail :too_many_indices }
    index_count += draw.count()
    if draw.vertices is :unindexed(run) { longest_run = max(longest_run, run.count) }
  }

  var triangle_count = 0, largest_vertex: u32 = 0
  for number, draw in draws {
    extent = draw.extent(options)
    if extent.triangle_count == 0 { continue }

    base = draw.base()
    if base < -Int(extent.smallest) or base > max_vertex - Int(extent.largest) {
      fail :vertex_out_of_range(number)
    }

    triangle_count += extent.triangle_count
    largest_vertex = max(largest_vertex, u32(base + extent.largest))
  }

  Totals {
    index_count: u32(index_count),
    triangle_count: u32(triangle_count),
    largest_vertex,
    longest_run,
  }
}

fn Draw.is_within_list(self) -> Bool {
  :indexed(stretch) = @vertices else return true
  size = match stretch.list {
    :bits8(list) => list.size
    :bits16(list) => list.size
    :bits32(list) => list.size
  }

  0 <= stretch.start <= size and 0 <= stretch.count <= size - stretch.start
}

fn Draw.count(self) -> Int {
  match @vertices {
    :indexed(stretch) => stretch.count
    :unindexed(run) => run.count
  }
}

// An unindexed draw is taken as the indices 0, 1, 2 and so on, with its first number as the base.
fn Draw.base(self) -> Int {
  match @vertices {
    :indexed(stretch) => stretch.base
    :unindexed(run) => run.first
  }
}

fn Draw.extent(self, options: SceneOptions) -> Extent {
  match @vertices {
    :indexed(stretch) => match stretch.list {
      :bits8(list) => measure.extent_of(@job(stretch.within(list), stretch.restart, options))
      :bits16(list) => measure.extent_of(@job(stretch.within(list), stretch.restart, options))
      :bits32(list) => measure.extent_of(@job(stretch.within(list), stretch.restart, options))
    }
    :unindexed(run) => measure.extent_of_run(@topology, u32(run.count))
  }
}

inline fn Stretch.within<In: IndexType>(self, list: [In]) -> [In] {
  from list

  list[@start..@start + @count]
}

inline fn Draw.job<In: IndexType>(
  self,
  input: [In],
  restart: Restart,
  options: SceneOptions,
) -> Job<In> {
  from input

  layout = Layout {
    topology: @topology,
    input_color: @input_color,
    output_color: options.output_color,
  }

  Job {
    input,
    marker: marker_of<In>(restart),
    plan: shuffles.plan_for(layout),
    has_wireframe: options.wireframe,
    base: u32.wrap(@base()),
  }
}
