// The terms that expand.stet's claims use, and their lemmas.

part of expand

// Whether the part's lists are as the model has them, apart from being cut down to `Out`.
spec fn has_part<In: IndexType, Out: IndexType>(
  output: Output<Out>,
  job: Job<In>,
  part: Part,
) -> Bool {
  has_added(output, Output<Out> {}, job, part)
}

// The same, for lists that began as those of `before`.
pub spec fn has_added<In: IndexType, Out: IndexType>(
  output: Output<Out>,
  before: Output<Out>,
  job: Job<In>,
  part: Part,
) -> Bool {
  input = job.model()
  lists = (before.corners[..], before.face_numbers[..], before.edge_ends[..])
  earlier = windows.Earlier { triangle_count: before.face_numbers.size, shapes: before.shapes }
  output.largest_vertex == largest_of(input.corners_of(input.drawn()))
    and has_lists(
      job,
      part,
      input.drawn(),
      lists,
      output.corners,
      output.face_numbers,
      output.edge_ends,
    )
    and (not part.has_map or windows.has_all_shapes(input, earlier, output.shapes))
}

spec fn Output.is_empty(self) -> Bool {
  @corners.size == 0 and @face_numbers.size == 0 and @edge_ends.size == 0 and @shapes.size == 0
}

spec fn has_lists<In: IndexType, Out: IndexType>(
  job: Job<In>,
  part: Part,
  drawn: [model.Triangle],
  before: ([Out], [u32], [Out]),
  corners: [Out],
  face_numbers: [u32],
  edge_ends: [Out],
) -> Bool {
  input = job.model()
  (not part.has_corners or corners == before.0 + narrowed<Out>(input.corners_of(drawn), job.base))
    and (not part.has_map or face_numbers == before.1 + input.faces_of(drawn))
    and (not (part.has_edges and job.has_wireframe)
      or edge_ends == before.2 + narrowed<Out>(input.edges_of(drawn), job.base))
    and (job.has_wireframe or edge_ends == before.2)
}

proof fn lists_grow<Out: IndexType>(
  input: model.Input,
  a: [model.Triangle],
  b: [model.Triangle],
  base: u32,
) {
  claim narrowed<Out>(input.corners_of(a + b), base)
    == narrowed<Out>(input.corners_of(a), base) + narrowed<Out>(input.corners_of(b), base)
  claim input.faces_of(a + b) == input.faces_of(a) + input.faces_of(b)
  claim narrowed<Out>(input.edges_of(a + b), base)
    == narrowed<Out>(input.edges_of(a), base) + narrowed<Out>(input.edges_of(b), base)
  claim largest_of(input.corners_of(a + b))
    == max(largest_of(input.corners_of(a)), largest_of(input.corners_of(b)))

  model.lists_join(input, a, b)
}

proof fn group_follows<In: IndexType, Out: IndexType>(window: Window<In>, group: Int) {
  require window.has_group(group)

  spec input = window.input
  spec (before, own, both) =
    (window.drawn_before(group), window.drawn_in(group), window.drawn_before(group + 1))
  claim narrowed<Out>(input.corners_of(both), window.base)
    == narrowed<Out>(input.corners_of(before), window.base)
      + narrowed<Out>(input.corners_of(own), window.base)
  claim input.faces_of(both) == input.faces_of(before) + input.faces_of(own)
  claim narrowed<Out>(input.edges_of(both), window.base)
    == narrowed<Out>(input.edges_of(before), window.base)
      + narrowed<Out>(input.edges_of(own), window.base)

  model.drawn_joins(input, window.first, window.count_before(group), window.count_in(group))
  lists_grow<Out>(input, before, own, window.base)
}

proof fn group_is_packed<In: IndexType>(window: Window<In>, group: Int, set: u8) {
  require window.has_group(group),
    groups.marks_drawn(window.input, window.first_in(group), window.count_in(group), set)

  spec (input, first, drawn) = (window.input, window.first_in(group), window.drawn_in(group))
  spec layout = input.layout
  claim set.count_ones() == drawn.size
  claim input.corners_of(drawn)
    == groups.picked(input, first, shuffles.corner_lanes(layout, set, per_group(layout.topology)))
  claim input.faces_of(drawn) == groups.faces_from(
    layout.topology,
    first,
    shuffles.face_lanes(layout.topology, set, per_group(layout.topology)),
  )
  claim input.edges_of(drawn) == groups.picked(
    input,
    first,
    shuffles.edge_lanes(
      layout,
      set,
      groups.is_seam_listed(input, first),
      per_group(layout.topology),
    ),
  )

  groups.group_is_packed(input, first, window.count_in(group), set, per_group(layout.topology))
  groups.count_is_drawn(input, first, window.count_in(group), set)
}

proof fn shuffle_picks<Out: IndexType, size>(
  input: model.Input,
  first: model.Triangle,
  base: u32,
  row: [Out; group_size],
  picks: [GroupLane; size],
  lanes: [Int],
) {
  require every k in 0..group_size {
    row[k] == low_sum<Out>(groups.lane_vertex(input, first, k), base)
  }

  require shuffles.begins_with(picks, lanes)
  claim lanes.size <= size
  claim shuffle(row, picks)[..lanes.size] == narrowed<Out>(groups.picked(input, first, lanes), base)
}
