// Translates a list of draws into one buffer. It checks them all first, so the width is known and
// a refusal costs no memory. Then each is written straight to its place.

part of triangles

pub data SceneOptions {
  output_color: ColorCorner,
  wireframe: Bool = false,
  least_width: Width = :bits8,

  // The most that the draws' counts may total. An unindexed draw needs no list, so without this,
  // one corrupt count could take all the memory there is.
  max_indices: u32 = 100_000_000,
}

// The lists are as in a `Mesh`, with each draw's part after that of the draw before it.
pub type Scene {
  pub readonly triangles: Indices,
  pub readonly edges: Indices?,

  // One for each draw, even an empty one.
  pub readonly draws: List<DrawRanges>,

  // A shape's indices count from its draw's start, and its triangles from the scene's.
  pub readonly shapes: List<Shape>,
  pub readonly faces: List<u32>,
}

// A draw's part of a scene. These count triangles, edges and shapes, and each leaves out its end.
pub data DrawRanges {
  first_triangle: Size,
  end_triangle: Size,
  first_edge: Size,
  end_edge: Size,
  first_shape: Size,
  end_shape: Size,
}

// Where a triangle came from. Its shape is numbered within its draw, and its face within its shape.
pub data SceneOrigin { draw: Int, shape: Int, face: Int }

pub Scene is Equal

pub fn Scene.triangle_count(self) -> Size {
  claim never panics

  @faces.size
}

// A draw's shapes, by their numbers. Returns none if there's no such draw.
pub fn Scene.shapes_of(self, draw: Int) -> [Shape]? {
  claim never panics

  ranges = try @draws.get(draw)
  @shapes.slice(ranges.first_shape, ranges.end_shape)
}

// Returns none if there's no such triangle. It takes binary searches of the draws and the shapes.
pub fn Scene.origin(self, triangle: Int) -> SceneOrigin? {
  claim never panics

  face = try @faces.get(triangle)
  draw = @draws.partition_point(ranges => ranges.end_triangle <= triangle)
  shape = (try @shapes_of(draw)).partition_point(each => each.end_triangle <= triangle)
  SceneOrigin { draw, shape, face }
}

// Translates each draw as `translate` would, adds its base, and puts them all in one list.
pub fn translate_scene(draws: [Draw], options: SceneOptions) -> Scene fails SceneProblem {
  spec is_inside = draws.all(draw => scene_model.is_within_list(draw))
  spec is_well_formed = scene_model.is_well_formed(draws)
  spec has_good_counts = scene_model.has_good_counts(draws, options.max_indices)

  claim never panics
  claim terminates

  // proved_scenes.stet shows that such a scene keeps rules 1 to 7 and 10 in NOTES.md. Rule 11 is
  // claimed below.
  claim if succeeds { scene_model.is_translation(result, draws, options) }
  claim succeeds == (has_good_counts and scene_model.all_fit(draws, options, :bits32))
  claim (fails :stretch_outside_list(_)) == not is_inside
  claim if fails :stretch_outside_list(number) { scene_model.is_first_outside(draws, number) }
  claim (fails :negative_count(_)) == (is_inside and not is_well_formed)
  claim if fails :negative_count(number) { scene_model.is_first_negative(draws, number) }
  claim (fails :too_many_indices) == (is_well_formed and not has_good_counts)
  claim if fails :vertex_out_of_range(number) {
    scene_model.is_first_out_of_range(draws, options, number)
  }

  // Rule 11. No count, however corrupt, gets the caller more than it allowed. `check_counts` is
  // what refuses such a scene, and claims to allocate nothing.
  claim if succeeds {
    result.triangle_count() <= scene_model.total_of(draws) <= options.max_indices
  }

  totals = check_counts(draws, options.max_indices)
  match width_for(draws, options) {
    :bits8 => scene_of<u8>(draws, totals, options)
    :bits16 => scene_of<u16>(draws, totals, options)
    :bits32 => scene_of<u32>(draws, totals, options)
  }
}

fn scene_of<Out: IndexType>(draws: [Draw], totals: Totals, options: SceneOptions) -> Scene {
  require draws.all(draw => draw.is_counted_in(totals))
  proved require scene_model.has_good_counts(draws, options.max_indices),
    scene_model.is_width_for(Out.width, draws, options)
  claim scene_model.is_translation(result, draws, options)
  claim result.triangle_count() <= scene_model.total_of(draws)

  counting = List.filled_by(totals.longest_run, at => u32(at))
  room = expand.room_for_scene(draws.size, totals.count, totals.most_triangles, options.wireframe)
  var output = expand.with_room<Out>(room), ranges = List<DrawRanges>()
  ranges.reserve_exact(draws.size)
  for number, draw in draws {
    // The lists are always the parts of the draws before this one.
    invariant scene_model.holds_parts(lists_in(output), ranges, draws[..number], options)
    invariant output.face_numbers.size <= scene_model.total_of(draws[..number])
    invariant options.wireframe or output.edge_ends.size == 0

    proof scene_model.totals_grow(draws, number)
    spec before = lists_in(output)
    (first_triangle, first_edge, first_shape) = output.counts()
    add_draw(edit output, draw, counting, options)
    (end_triangle, end_edge, end_shape) = output.counts()
    own = DrawRanges { first_triangle, end_triangle, first_edge, end_edge, first_shape, end_shape }
    proof scene_model.part_joins(before, lists_in(output), ranges, own, draws, options)
    ranges.push(own)
  }

  output.trim(room)
  var mesh = into_mesh(output, options.wireframe)
  Scene {
    triangles: take mesh.triangles,
    edges: take mesh.edges,
    draws: ranges,
    shapes: take mesh.shapes,
    faces: take mesh.faces,
  }
}

// `counting` has the indices 0, 1, 2 and so on, for an unindexed draw.
fn add_draw<Out: IndexType>(
  edit output: Output<Out>,
  draw: Draw,
  counting: [u32],
  options: SceneOptions,
) {
  require draw.is_within_list(),
    0 <= draw.count() <= windows.longest_input,
    draw.run_size() <= counting.size
  proved require scene_model.fits(draw, options, Out.width)
  proved require output.face_numbers.size + scene_model.count_of(draw) <= windows.longest_input
  proved require counting == scene_model.counting(counting.size)
  claim scene_model.has_next_part(lists_in(old output), lists_in(output), draw, options)
  claim output.face_numbers.size <= (old output).face_numbers.size + scene_model.count_of(draw)

  match draw.vertices {
    :indexed(stretch) => match stretch.list {
      :bits8(list) => add_job(edit output, draw, stretch.within(list), stretch.restart, options)
      :bits16(list) => add_job(edit output, draw, stretch.within(list), stretch.restart, options)
      :bits32(list) => add_job(edit output, draw, stretch.within(list), stretch.restart, options)
    }
    :unindexed(run) => add_job(edit output, draw, counting[..run.count], :off, options)
  }
}

inline fn add_job<In: IndexType, Out: IndexType>(
  edit output: Output<Out>,
  draw: Draw,
  input: [In],
  restart: Restart,
  options: SceneOptions,
) {
  spec own = scene_model.input_of(draw, options)
  spec base = scene_model.base_of(draw)
  proved require is_input_of(draw, input, restart, options),
    scene_model.fits(draw, options, Out.width)
  proved require output.face_numbers.size + input.size <= windows.longest_input
  claim scene_model.has_next_part(lists_in(old output), lists_in(output), draw, options)
  claim output.face_numbers.size <= (old output).face_numbers.size + input.size

  job = draw.job(input, restart, options)
  prove job.model() == own
  proof unfold scene_model.fits(draw, options, Out.width)
  proof model.all_are_fewer_than_indices(own)
  proof model.edges_are_within(own, own.drawn(), -base, Out.width.marker - base)
  proof low_bits_are_enough<Out>(own.corners_of(own.drawn()), base)
  proof low_bits_are_enough<Out>(own.edges_of(own.drawn()), base)
  expand.add_to_scene(edit output, job)
}
