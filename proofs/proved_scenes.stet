// Lemmas for proved_scenes.stet.

part of proved

proof fn ranges_are_in_order(
  lists: Lists,
  ranges: [DrawRanges],
  draws: [Draw],
  options: SceneOptions,
  later: Int,
) {
  require holds_parts(lists, ranges, draws, options), 0 <= later < ranges.size
  decreases later
  claim every earlier in 0..later {
    ranges[earlier].end_triangle <= ranges[later].first_triangle
      and ranges[earlier].end_edge <= ranges[later].first_edge
  }

  if later == 0 { return }
  ranges_are_in_order(lists, ranges, draws, options, later - 1)
}

proof fn ranges_leave_no_gap(
  lists: Lists,
  ranges: [DrawRanges],
  draws: [Draw],
  options: SceneOptions,
  count: Int,
  number: Int,
) {
  require holds_parts(lists, ranges, draws, options), 0 <= count <= ranges.size
  decreases count
  claim if 0 <= number < counts_before(ranges, count).0 {
    any own in ranges { own.first_triangle <= number < own.end_triangle }
  }

  claim if 0 <= number < counts_before(ranges, count).1 {
    any own in ranges { own.first_edge <= number < own.end_edge }
  }

  if count == 0 { return }
  ranges_leave_no_gap(lists, ranges, draws, options, count - 1, number)
}

proof fn triangle_is_its_draws(
  scene: Scene,
  draws: [Draw],
  options: SceneOptions,
  draw: Int,
  number: Int,
) {
  require scene_model.is_translation(scene, draws, options), 0 <= draw < draws.size
  require scene.draws[draw].first_triangle <= number < scene.draws[draw].end_triangle

  spec (own, input) = (scene.draws[draw], input_of(draws[draw], options))
  spec triangle = input.drawn()[number - own.first_triangle]
  claim own.end_triangle - own.first_triangle == input.drawn().size,
    own.end_triangle <= scene.faces.size
  claim scene.faces[number] == face_of(input.layout.topology, triangle.number)
  claim every corner in 0..3 {
    scene.triangles.numbers()[3 * number + corner]
      == input.vertex(triangle, corner) + base_of(draws[draw])
  } by {
    prove corners_in(scene, own)[3 * (number - own.first_triangle) + corner]
      == input.corners_of(input.drawn())[3 * (number - own.first_triangle) + corner]
        + base_of(draws[draw])
  }

  model.lists_follow_triangles(input, input.drawn())
}

proof fn corner_fits(scene: Scene, draws: [Draw], options: SceneOptions, at: Int) {
  require scene_model.is_translation(scene, draws, options),
    0 <= at < scene.triangles.numbers().size
  claim scene.triangles.numbers()[at] < scene.triangles.width().marker

  ranges_leave_no_gap(lists_of(scene), scene.draws, draws, options, draws.size, at / 3)
}

proof fn end_fits(scene: Scene, draws: [Draw], options: SceneOptions, at: Int) {
  require scene_model.is_translation(scene, draws, options), 0 <= at < lists_of(scene).ends.size
  claim lists_of(scene).ends[at] < scene.triangles.width().marker

  ranges_leave_no_gap(lists_of(scene), scene.draws, draws, options, draws.size, at / 2)
  if scene.draws.find_where(own => own.first_edge <= at / 2 < own.end_edge) is some(draw) {
    (own, input, base) = (scene.draws[draw], input_of(draws[draw], options), base_of(draws[draw]))
    unfold has_part(lists_of(scene), own, draws[draw], options)
    model.edges_are_within(input, input.drawn(), -base, scene.triangles.width().marker - base)
  }
}

// A draw that doesn't fit a narrower width has a corner in the scene that shows it.
proof fn misfit_shows(scene: Scene, draws: [Draw], options: SceneOptions, draw: Int, other: Width) {
  require scene_model.is_translation(scene, draws, options), 0 <= draw < draws.size
  require not fits(draws[draw], options, other)
  claim any vertex in scene.triangles.numbers() { vertex >= other.marker }
}
