// The cases that scenes were specified by, and the edges of each refusal.

import ../triangles {
  Draw, IndexList, Run, Scene, SceneOptions, SceneOrigin, SceneProblem, Shape, Stretch, Topology,
  translate_scene,
}

const last = SceneOptions { output_color: :last }

fn indexed(topology: Topology, stretch: Stretch) -> Draw {
  Draw { topology, input_color: :last, vertices: :indexed(stretch) }
}

fn unindexed(topology: Topology, first: Int, count: Int) -> Draw {
  Draw { topology, input_color: :last, vertices: :unindexed(Run { first, count }) }
}

fn triangle_ranges(scene: Scene) -> List<(Int, Int)> {
  scene.draws.map(draw => (Int(draw.first_triangle), Int(draw.end_triangle)))
}

const four: List<u8> = [0, 1, 2, 3]

test "draws of mixed kinds share one list of triangles" {
  strips: List<u16> = [0, 1, 2, 3, 65_535, 4, 5, 6]
  draws = [
    indexed(:strip, Stretch { list: :bits16(strips), count: 8 }),
    unindexed(:quads, 10, 4),
    Draw {
      ..indexed(:fan, Stretch { list: :bits8(four), count: 4, base: 300 }),
      input_color: :first,
    },
  ]
  scene = translate_scene(draws, SceneOptions { output_color: :first })
  expect scene.triangles
    == :bits16([2, 0, 1, 3, 2, 1, 6, 4, 5, 13, 10, 11, 13, 11, 12, 301, 302, 300, 302, 303, 300])
  expect triangle_ranges(scene) == [(0, 3), (3, 5), (5, 7)]
  expect scene.origin(2) == SceneOrigin { draw: 0, shape: 1, face: 0 }
  expect scene.origin(4) == SceneOrigin { draw: 1, shape: 0, face: 0 }
  expect scene.origin(6) == SceneOrigin { draw: 2, shape: 0, face: 1 }
  expect scene.origin(each(Int.min_value(), -1, 7, Int.max_value())) is none
  expect scene.edges is none
  expect scene.draws.all(draw => draw.first_edge == 0 and draw.end_edge == 0)
}

test "draws may share a list, and overlap in it" {
  list: List<u16> = [0, 1, 2, 3, 4, 5, 6, 7]
  draws = [(0, 3), (3, 2), (5, 3), (1, 4)].map(((start, count)) => {
    indexed(:strip, Stretch { list: :bits16(list), start, count })
  })

  scene = translate_scene(draws, last)
  expect scene.triangles == :bits8([0, 1, 2, 5, 6, 7, 1, 2, 3, 3, 2, 4])
  expect triangle_ranges(scene) == [(0, 1), (1, 1), (1, 2), (2, 4)]
  expect (try scene.shapes_of(3))
    == [Shape { start: 0, end: 4, first_triangle: 2, end_triangle: 4 }]
  expect scene.shapes_of(each(-1, 4)) is none
}

test "markers come before the base" {
  list: List<u8> = [0, 1, 2, 255, 3, 4, 5]
  stretch = Stretch { list: :bits8(list), count: 7, base: 250 }
  expect translate_scene([indexed(:strip, stretch)], last).triangles
    == :bits16([250, 251, 252, 253, 254, 255])
  expect translate_scene([indexed(:strip, Stretch { ..stretch, base: 249 })], last).triangles
    == :bits8([249, 250, 251, 252, 253, 254])
  expect translate_scene([unindexed(:strip, 254, 3)], last).triangles == :bits16([254, 255, 256])
}

test "only the sums that are kept must fit" {
  list: List<u32> = [70_000, 70_001, 70_002, 5, 5, 6, 9]
  stretch = Stretch { list: :bits32(list), count: 7, base: -70_000 }
  expect translate_scene([indexed(:triangles, stretch)], last).triangles == :bits8([0, 1, 2])

  top: List<u32> = [4_294_967_293, 4_294_967_294, 4_294_967_295]
  lowered = Stretch { list: :bits32(top), count: 3, restart: :off, base: -1 }
  expect translate_scene([indexed(:triangles, lowered)], last).triangles
    == :bits32([4_294_967_292, 4_294_967_293, 4_294_967_294])

  expect translate_scene([unindexed(:triangles, 4_294_967_292, 5)], last).triangles
    == :bits32([4_294_967_292, 4_294_967_293, 4_294_967_294])
  expect translate_scene(
    [unindexed(:quads, each(Int.min_value(), Int.max_value()), 3)],
    last,
  ).triangles == :bits8([])
}

test "each draw has its own part of the wireframe" {
  draws = [
    unindexed(:quads, 0, 4),
    unindexed(:quad_strip, 0, 0),
    indexed(:fan, Stretch { list: :bits8(four), count: 4, base: 4 }),
  ]
  scene = translate_scene(draws, SceneOptions { ..last, wireframe: true })
  expect scene.triangles == :bits8([0, 1, 3, 1, 2, 3, 4, 5, 6, 4, 6, 7])
  expect scene.edges == :bits8([0, 1, 3, 0, 1, 2, 2, 3, 4, 5, 5, 6, 6, 4, 6, 7, 7, 4])
  expect scene.draws.map(draw => (draw.first_edge, draw.end_edge)) == [(0, 4), (4, 4), (4, 9)]
  expect (try scene.shapes_of(1)).is_empty()
}

test "a scene has at least the least width" {
  wide = SceneOptions { ..last, least_width: :bits16 }
  expect translate_scene([], last).triangles == :bits8([])
  expect translate_scene([], wide).triangles == :bits16([])
  expect translate_scene([unindexed(:strip, 65_532, 3)], wide).triangles.width() == :bits16
  expect translate_scene([unindexed(:strip, 65_533, 3)], wide).triangles.width() == :bits32
}

test "a scene is refused for the first reason that applies, with the earliest such draw" {
  fine = unindexed(:strip, 0, 3)
  below = indexed(:strip, Stretch { list: :bits8(four[..3]), count: 3, base: -1 })
  outside = indexed(:strip, Stretch { list: :bits8(four[..3]), start: 1, count: 3 })
  huge = unindexed(:strip, 0, 3_000_000_000)
  expect translate_scene([fine, below], last) fails :vertex_out_of_range(1)
  expect translate_scene([fine, below, below], last) fails :vertex_out_of_range(1)
  expect translate_scene([fine, below, outside], last) fails :stretch_outside_list(2)
  expect translate_scene([huge, huge, outside, outside], last) fails :stretch_outside_list(2)
  expect translate_scene([unindexed(:strip, 4_294_967_293, 3)], last) fails :vertex_out_of_range(0)
  expect translate_scene([huge, huge], last) fails :too_many_indices
  expect translate_scene([below, huge, huge], last) fails :too_many_indices
}

test "a stretch may be empty at the end of its list, but not past it, and is never negative" {
  at_end = indexed(:strip, Stretch { list: :bits8(four), start: 4, count: 0 })
  expect translate_scene([at_end], last).draws.size == 1

  (most, least) = (Int.max_value(), Int.min_value())
  (start, count) = each((5, 0), (4, 1), (-1, 1), (1, -1), (1, most), (most, most), (least, least))
  expect translate_scene(
    [indexed(:strip, Stretch { list: :bits8(four), start, count })],
    last,
  ) fails :stretch_outside_list(0)
}

test "a refusal writes nothing, however large the counts" {
  highest = SceneOptions { ..last, max_indices: 4_294_967_295 }
  most = unindexed(:strip, 0, Int.max_value())
  expect translate_scene([most, most], last) fails :too_many_indices
  expect translate_scene([most, most], highest) fails :too_many_indices

  // These total just the limit, and then one more.
  before = unindexed(:strip, 0, 4_294_967_292)
  expect translate_scene([before, unindexed(:fan, -1, 3)], highest) fails :vertex_out_of_range(1)
  expect translate_scene([before, unindexed(:fan, -1, 4)], highest) fails :too_many_indices

  // The same for the usual limit.
  usual = unindexed(:strip, 0, 99_999_997)
  expect translate_scene([usual, unindexed(:fan, -1, 3)], last) fails :vertex_out_of_range(1)
  expect translate_scene([usual, unindexed(:fan, -1, 4)], last) fails :too_many_indices

  first = each(Int.min_value(), -1, 1, Int.max_value())
  expect translate_scene(
    [unindexed(:strip, first, 4_294_967_295)],
    highest,
  ) fails :vertex_out_of_range(0)
}

test "each refusal gives its own reason" {
  expect "{SceneProblem.stretch_outside_list(2)}"
    == "the stretch of draw 2 doesn't lie within its list"
  expect "{SceneProblem.negative_count(1)}" == "the count of draw 1 is negative"
  expect "{SceneProblem.too_many_indices}"
    == "the draws' counts total more than the scene's max_indices"
  expect "{SceneProblem.vertex_out_of_range(1)}"
    == "a triangle of draw 1 uses a vertex below 0 or above 4294967294"
}
