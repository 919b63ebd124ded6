// Proves rules 1 to 7 and 10 in NOTES.md, in order, of any scene that `translate_scene` claims to
// give. Rule 11 is a claim on that call itself, in scenes.stet. The proofs in proved.stet that are
// about an `Input` alone, such as rule 4's, hold for each draw as they stand.

part of proved

// Rules 1 to 4. A draw has just the triangles that its input draws. Each has three corners of its
// face, in an order that keeps its facing, with the color corner in its place and no marker among
// them.
pub proof fn scene_keeps_facing_and_color(
  scene: Scene,
  draws: [Draw],
  options: SceneOptions,
  draw: Int,
  number: Int,
) {
  require scene_model.is_translation(scene, draws, options), 0 <= draw < draws.size
  require scene.draws[draw].first_triangle <= number < scene.draws[draw].end_triangle

  spec (own, input) = (scene.draws[draw], input_of(draws[draw], options))
  spec (topology, face) = (draws[draw].topology, scene.faces[number])
  spec triangle = input.drawn()[number - own.first_triangle]
  spec positions = [
    position_of(input.layout, triangle.number, 0),
    position_of(input.layout, triangle.number, 1),
    position_of(input.layout, triangle.number, 2),
  ]
  claim own.end_triangle - own.first_triangle == input.drawn().size
  claim every corner, position in positions {
    is_corner_of(topology, face, position)
      and scene.triangles.numbers()[3 * number + corner]
        == input.indices[triangle.start + position] + base_of(draws[draw])
  }

  claim faces.faces_front(topology, positions)
  claim positions[if options.output_color is :first { 0 } else { 2 }]
    == faces.provoking_vertex(topology, draws[draw].input_color, face)
  claim is_unbroken(input, triangle)

  triangle_is_its_draws(scene, draws, options, draw, number)
  model.drawn_before_is_exact(input, input.indices.size, triangle)
  positions_are_right(
    input.layout,
    triangle.number,
    input.shape_end(triangle.start) - triangle.start,
  )
}

// Rule 5, as for a mesh.
pub proof fn scene_width_is_narrowest(scene: Scene, draws: [Draw], options: SceneOptions) {
  require scene_model.is_translation(scene, draws, options)

  spec (width, least, vertices) =
    (scene.triangles.width(), options.least_width, scene.triangles.numbers())
  claim width.bytes >= least.bytes
  claim every at, vertex in vertices { vertex < 256.power(width.bytes) - 1 } by {
    corner_fits(scene, draws, options, at)
  }

  claim every other: Width {
    if least.bytes <= other.bytes < width.bytes {
      any vertex in vertices { vertex >= 256.power(other.bytes) - 1 }
    }
  } by {
    if draws.find_where(draw => not fits(draw, options, other)) is some(draw) {
      misfit_shows(scene, draws, options, draw, other)
    }
  }

  claim if scene.edges is some(edges) { edges.width() == width }
  claim every at, vertex in lists_of(scene).ends { vertex < 256.power(width.bytes) - 1 } by {
    end_fits(scene, draws, options, at)
  }
}

// Rule 6. Each triangle has an origin, which names its own draw, shape and face, and nothing else
// has one.
pub proof fn scene_map_leads_back(scene: Scene, draws: [Draw], options: SceneOptions, number: Int) {
  require scene_model.is_translation(scene, draws, options)

  claim 3 * scene.triangle_count() == scene.triangles.numbers().size
  claim (scene.origin(number) is not none) == (0 <= number < scene.faces.size)
  claim if scene.origin(number) is some(origin) {
    (own, input) = (scene.draws[origin.draw], input_of(draws[origin.draw], options))
    shape = scene.shapes[own.first_shape + origin.shape]
    own.first_triangle <= number < own.end_triangle
      and 0 <= origin.shape < own.end_shape - own.first_shape
      and shape.first_triangle <= number < shape.end_triangle
      and shape.start == input.drawn()[number - own.first_triangle].start
      and origin.face
        == face_of(input.layout.topology, input.drawn()[number - own.first_triangle].number)
  }

  if number < 0 or number >= scene.faces.size { return }
  draw = scene.draws.partition_point(ranges => ranges.end_triangle <= number)
  prove draw < draws.size
    and scene.draws[draw].first_triangle <= number < scene.draws[draw].end_triangle
  (own, input) = (scene.draws[draw], input_of(draws[draw], options))
  unfold has_part(lists_of(scene), own, draws[draw], options)
  triangle_is_its_draws(scene, draws, options, draw, number)
  shapes = scene.shapes[own.first_shape..own.end_shape]
  shape_has_triangle(
    input,
    shapes,
    own.first_triangle,
    number,
    shapes.partition_point(each => each.end_triangle <= number),
  )
}

// Rule 6. `shapes_of` gives all of a draw's shapes, with their indices counted from its start and
// their triangles from the scene's.
pub proof fn draw_has_its_shapes(scene: Scene, draws: [Draw], options: SceneOptions, draw: Int) {
  require scene_model.is_translation(scene, draws, options)

  claim (scene.shapes_of(draw) is not none) == (0 <= draw < draws.size)
  claim if scene.shapes_of(draw) is some(shapes) {
    input_of(draws[draw], options).has_shapes(shapes, scene.draws[draw].first_triangle)
  }
}

// Rules 3 and 7. A draw's edges are the sides that a mesh would list, and no more.
pub proof fn scene_wireframe_has_the_listed_sides(
  scene: Scene,
  draws: [Draw],
  options: SceneOptions,
  draw: Int,
) {
  require scene_model.is_translation(scene, draws, options), 0 <= draw < draws.size

  spec input = input_of(draws[draw], options)
  spec sides = if options.wireframe { listed_sides(input, input.drawn()) } else { [] }
  claim (scene.edges is not none) == options.wireframe
  claim ends_in(scene, scene.draws[draw]) == sides.map(index => index + base_of(draws[draw]))

  edges_are_listed_sides(input, input.drawn())
}

// Rule 7. So a draw's wireframe has no gaps, apart from the cuts.
pub proof fn scene_wireframe_has_no_gaps(
  scene: Scene,
  draws: [Draw],
  options: SceneOptions,
  draw: Int,
  number: Int,
  corner: Int,
) {
  require scene_model.is_translation(scene, draws, options),
    options.wireframe,
    0 <= draw < draws.size
  require scene.draws[draw].first_triangle <= number < scene.draws[draw].end_triangle,
    0 <= corner < 3

  spec (own, input, vertices) =
    (scene.draws[draw], input_of(draws[draw], options), scene.triangles.numbers())
  spec triangle = input.drawn()[number - own.first_triangle]
  spec (from, to) = (vertices[3 * number + corner], vertices[3 * number + (corner + 1) % 3])
  claim is_cut(input, triangle, corner)
    or has_edge(ends_in(scene, own), from, to)
    or has_edge(ends_in(scene, own), to, from)

  triangle_is_its_draws(scene, draws, options, draw, number)
  side_is_cut_or_listed(input, triangle, corner)
}

// Rule 10. A draw's part is the mesh that its indices give by themselves, with its base added.
pub proof fn part_is_its_own_mesh(
  scene: Scene,
  draws: [Draw],
  options: SceneOptions,
  draw: Int,
  mesh: Mesh,
) {
  require scene_model.is_translation(scene, draws, options), 0 <= draw < draws.size
  require has_contents(mesh, input_of(draws[draw], options), options.wireframe)

  spec (own, base) = (scene.draws[draw], base_of(draws[draw]))
  claim corners_in(scene, own) == mesh.triangles.numbers().map(index => index + base)
  claim scene.faces[own.first_triangle..own.end_triangle] == mesh.faces
  claim if mesh.edges is some(edges) {
    ends_in(scene, own) == edges.numbers().map(index => index + base)
  }

  unfold has_part(lists_of(scene), own, draws[draw], options)
}

// Rule 10. So a draw's part is the same in any scene, whatever comes before or after it.
pub proof fn part_ignores_its_neighbors(
  a: Scene,
  a_draws: [Draw],
  in_a: Int,
  b: Scene,
  b_draws: [Draw],
  in_b: Int,
  options: SceneOptions,
) {
  require scene_model.is_translation(a, a_draws, options), 0 <= in_a < a_draws.size
  require scene_model.is_translation(b, b_draws, options), 0 <= in_b < b_draws.size
  require a_draws[in_a] == b_draws[in_b]
  claim corners_in(a, a.draws[in_a]) == corners_in(b, b.draws[in_b])
  claim ends_in(a, a.draws[in_a]) == ends_in(b, b.draws[in_b])
}

// Rule 10. Nothing joins two draws, since each triangle and each edge is in the part of just one.
pub proof fn parts_fill_the_scene(scene: Scene, draws: [Draw], options: SceneOptions, number: Int) {
  require scene_model.is_translation(scene, draws, options)

  spec lists = lists_of(scene)
  claim scene.draws.size == draws.size
  claim if 0 <= 3 * number < scene.triangles.numbers().size {
    any own in scene.draws { own.first_triangle <= number < own.end_triangle }
  }

  claim if scene.edges is some(edges) and 0 <= 2 * number < edges.numbers().size {
    any own in scene.draws { own.first_edge <= number < own.end_edge }
  }

  claim every later, own in scene.draws {
    every earlier in 0..later {
      scene.draws[earlier].end_triangle <= own.first_triangle
        and scene.draws[earlier].end_edge <= own.first_edge
    }
  } by {
    ranges_are_in_order(lists, scene.draws, draws, options, later)
  }

  ranges_leave_no_gap(lists, scene.draws, draws, options, draws.size, number)
}

// Rule 10. An unindexed draw's vertex numbers run on from its first, and none is a marker.
pub proof fn unindexed_numbers_are_consecutive(draw: Draw, options: SceneOptions, run: Run) {
  require draw.vertices == :unindexed(run), 0 <= run.count <= 4_294_967_295

  spec input = input_of(draw, options)
  claim input.indices.size == run.count and input.marker is none
  claim every at, index in input.indices { index + base_of(draw) == run.first + at }
}

spec fn corners_in(scene: Scene, own: DrawRanges) -> [u32] {
  scene.triangles.numbers()[3 * own.first_triangle..3 * own.end_triangle]
}

spec fn ends_in(scene: Scene, own: DrawRanges) -> [u32] {
  lists_of(scene).ends[2 * own.first_edge..2 * own.end_edge]
}

// A caller can make a draw of either kind from whatever numbers it reads. `translate_scene` can't
// claim that itself, since it only sees draws that have been made.
pub fn translate_numbers(
  topology: faces.Topology,
  input_color: faces.ColorCorner,
  list: triangles.IndexList,
  start: Int,
  count: Int,
  base: i32,
  options: SceneOptions,
) -> Scene {
  claim never panics

  draws = [
    Draw { topology, input_color, vertices: :indexed(Stretch { list, start, count, base }) },
    Draw { topology, input_color, vertices: :unindexed(Run { first: start, count }) },
  ]
  triangles.translate_scene(draws, options)
}
