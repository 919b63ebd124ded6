// Translates a list of draws into one buffer. It checks them all first, so the width is known and
// a refusal costs no memory. Then each is written straight to its place.

part of triangles

pub data SceneOptions {
  output_color: ColorCorner,
  wireframe: Bool = false,
  least_width: Width = :bits8,
}

// The lists are as in a `Mesh`, with each draw's part after that of the draw before it.
pub type Scene {
  pub readonly triangles: Indices,
  pub readonly edges: Indices?,

  // One for each draw, even an empty one.
  pub readonly draws: List<DrawRanges>,

  // A shape's indices count from its draw's start, and its triangles from the scene's.
  pub readonly shapes: List<Shape>,
  pub readonly faces: List<u32>,
}

// A draw's part of a scene. These count triangles, edges and shapes, and each leaves out its end.
pub data DrawRanges {
  first_triangle: Size,
  end_triangle: Size,
  first_edge: Size,
  end_edge: Size,
  first_shape: Size,
  end_shape: Size,
}

// Where a triangle came from. Its shape is numbered within its draw, and its face within its shape.
pub data SceneOrigin { draw: Int, shape: Int, face: Int }

pub Scene is Equal

pub fn Scene.triangle_count(self) -> Size {
  claim never panics

  @faces.size
}

// A draw's shapes, by their numbers. Returns none if there's no such draw.
pub fn Scene.shapes_of(self, draw: Int) -> [Shape]? {
  claim never panics

  ranges = try @draws.get(draw)
  @shapes.slice(ranges.first_shape, ranges.end_shape)
}

// Returns none if there's no such triangle. It takes binary searches of the draws and the shapes.
pub fn Scene.origin(self, triangle: Int) -> SceneOrigin? {
  claim never panics

  face = try @faces.get(triangle)
  draw = @draws.partition_point(ranges => ranges.end_triangle <= triangle)
  shape = (try @shapes_of(draw)).partition_point(each => each.end_triangle <= triangle)
  SceneOrigin { draw, shape, face }
}

// Translates each draw as `translate` would, adds its base, and puts them all in one list.
pub fn translate_scene(draws: [Draw], options: SceneOptions) -> Scene fails SceneProblem {
  check_counts(draws)
  match width_for(draws, options) {
    :bits8 => scene_of<u8>(draws, options)
    :bits16 => scene_of<u16>(draws, options)
    :bits32 => scene_of<u32>(draws, options)
  }
}

fn scene_of<Out: IndexType>(draws: [Draw], options: SceneOptions) -> Scene {
  var size = 0, most_triangles = 0, longest_run = 0
  for draw in draws {
    size += draw.count()
    most_triangles += expand.most_triangles(draw.topology, draw.count())
    if draw.vertices is :unindexed(run) { longest_run = max(longest_run, run.count) }
  }

  counting = List.filled_by(longest_run, at => u32(at))
  room = expand.room_for_scene(draws.size, size, most_triangles, options.wireframe)
  var output = expand.with_room<Out>(room), ranges = List<DrawRanges>()
  ranges.reserve_exact(draws.size)
  for draw in draws {
    (first_triangle, first_edge, first_shape) = output.counts()
    add_draw(edit output, draw, counting, options)
    (end_triangle, end_edge, end_shape) = output.counts()
    ranges.push(DrawRanges {
      first_triangle,
      end_triangle,
      first_edge,
      end_edge,
      first_shape,
      end_shape,
    })
  }

  output.trim(room)
  Output { corners, face_numbers, edge_ends, shapes, .. } = take output
  edges: Indices? = if options.wireframe { Out.indices_of(edge_ends) } else { none }
  Scene { triangles: Out.indices_of(corners), edges, draws: ranges, shapes, faces: face_numbers }
}

// `counting` has the indices 0, 1, 2 and so on, for an unindexed draw.
fn add_draw<Out: IndexType>(
  edit output: Output<Out>,
  draw: Draw,
  counting: [u32],
  options: SceneOptions,
) {
  match draw.vertices {
    :indexed(stretch) => match stretch.list {
      :bits8(list) =>
        expand.add(edit output, draw.job(stretch.within(list), stretch.restart, options))
      :bits16(list) =>
        expand.add(edit output, draw.job(stretch.within(list), stretch.restart, options))
      :bits32(list) =>
        expand.add(edit output, draw.job(stretch.within(list), stretch.restart, options))
    }
    :unindexed(run) => expand.add(edit output, draw.job(counting[..run.count], :off, options))
  }
}
