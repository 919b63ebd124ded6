// Examples of scenes. Those of each refusal and of the limit are in scene_refusals.tests.

import ../triangles { Draw, Scene, SceneOptions, SceneOrigin, Shape, Stretch, translate_scene }
import ./common { four, indexed, last, unindexed }

fn triangle_ranges(scene: Scene) -> List<(Int, Int)> {
  scene.draws.map(draw => (Int(draw.first_triangle), Int(draw.end_triangle)))
}

test "draws of mixed kinds share one list of triangles" {
  strips: List<u16> = [0, 1, 2, 3, 65_535, 4, 5, 6]
  draws = [
    indexed(:strip, Stretch { list: :bits16(strips), count: 8 }),
    unindexed(:quads, 10, 4),
    Draw {
      ..indexed(:fan, Stretch { list: :bits8(four), count: 4, base: 300 }),
      input_color: :first,
    },
  ]
  scene = translate_scene(draws, SceneOptions { output_color: :first })
  expect scene.triangles
    == :bits16([2, 0, 1, 3, 2, 1, 6, 4, 5, 13, 10, 11, 13, 11, 12, 301, 302, 300, 302, 303, 300])
  expect triangle_ranges(scene) == [(0, 3), (3, 5), (5, 7)]
  expect scene.origin(2) == SceneOrigin { draw: 0, shape: 1, face: 0 }
  expect scene.origin(4) == SceneOrigin { draw: 1, shape: 0, face: 0 }
  expect scene.origin(6) == SceneOrigin { draw: 2, shape: 0, face: 1 }
  expect scene.origin(each(Int.min_value(), -1, 7, Int.max_value())) is none
  expect scene.edges is none
  expect scene.draws.all(draw => draw.first_edge == 0 and draw.end_edge == 0)
}

test "draws may share a list, and overlap in it" {
  list: List<u16> = [0, 1, 2, 3, 4, 5, 6, 7]
  draws = [(0, 3), (3, 2), (5, 3), (1, 4)].map(((start, count)) => {
    indexed(:strip, Stretch { list: :bits16(list), start, count })
  })

  scene = translate_scene(draws, last)
  expect scene.triangles == :bits8([0, 1, 2, 5, 6, 7, 1, 2, 3, 3, 2, 4])
  expect triangle_ranges(scene) == [(0, 1), (1, 1), (1, 2), (2, 4)]
  expect (try scene.shapes_of(3))
    == [Shape { start: 0, end: 4, first_triangle: 2, end_triangle: 4 }]
  expect scene.shapes_of(each(-1, 4)) is none
}

test "markers come before the base" {
  list: List<u8> = [0, 1, 2, 255, 3, 4, 5]
  stretch = Stretch { list: :bits8(list), count: 7, base: 250 }
  expect translate_scene([indexed(:strip, stretch)], last).triangles
    == :bits16([250, 251, 252, 253, 254, 255])
  expect translate_scene([indexed(:strip, Stretch { ..stretch, base: 249 })], last).triangles
    == :bits8([249, 250, 251, 252, 253, 254])
  expect translate_scene([unindexed(:strip, 254, 3)], last).triangles == :bits16([254, 255, 256])
}

test "only the sums that are kept must fit" {
  list: List<u32> = [70_000, 70_001, 70_002, 5, 5, 6, 9]
  stretch = Stretch { list: :bits32(list), count: 7, base: -70_000 }
  expect translate_scene([indexed(:triangles, stretch)], last).triangles == :bits8([0, 1, 2])

  top: List<u32> = [4_294_967_293, 4_294_967_294, 4_294_967_295]
  lowered = Stretch { list: :bits32(top), count: 3, restart: :off, base: -1 }
  expect translate_scene([indexed(:triangles, lowered)], last).triangles
    == :bits32([4_294_967_292, 4_294_967_293, 4_294_967_294])

  expect translate_scene([unindexed(:triangles, 4_294_967_292, 5)], last).triangles
    == :bits32([4_294_967_292, 4_294_967_293, 4_294_967_294])
  expect translate_scene(
    [unindexed(:quads, each(Int.min_value(), Int.max_value()), 3)],
    last,
  ).triangles == :bits8([])
}

test "each draw has its own part of the wireframe" {
  draws = [
    unindexed(:quads, 0, 4),
    unindexed(:quad_strip, 0, 0),
    indexed(:fan, Stretch { list: :bits8(four), count: 4, base: 4 }),
  ]
  scene = translate_scene(draws, SceneOptions { ..last, wireframe: true })
  expect scene.triangles == :bits8([0, 1, 3, 1, 2, 3, 4, 5, 6, 4, 6, 7])
  expect scene.edges == :bits8([0, 1, 3, 0, 1, 2, 2, 3, 4, 5, 5, 6, 6, 4, 6, 7, 7, 4])
  expect scene.draws.map(draw => (draw.first_edge, draw.end_edge)) == [(0, 4), (4, 4), (4, 9)]
  expect (try scene.shapes_of(1)).is_empty()
}

test "a scene has at least the least width" {
  wide = SceneOptions { ..last, least_width: :bits16 }
  expect translate_scene([], last).triangles == :bits8([])
  expect translate_scene([], wide).triangles == :bits16([])
  expect translate_scene([unindexed(:strip, 65_532, 3)], wide).triangles.width() == :bits16
  expect translate_scene([unindexed(:strip, 65_533, 3)], wide).triangles.width() == :bits32
}

test "a stretch that begins and ends on a marker" {
  list: List<u16> = [9, 8, 65_535, 0, 1, 2, 3, 65_535]
  stretch = Stretch { list: :bits16(list), start: 2, count: 6 }
  scene = translate_scene([indexed(:strip, stretch)], last)
  expect scene.triangles == :bits8([0, 1, 2, 2, 1, 3])
  expect scene.origin(0) == SceneOrigin { draw: 0, shape: 1, face: 0 }
  expect scene.origin(1) == SceneOrigin { draw: 0, shape: 1, face: 1 }
  expect (try scene.shapes_of(0)).map(shape => (shape.start, shape.end)) == [(0, 0), (1, 5)]
}

test "a scene's bytes" {
  options = SceneOptions { output_color: :first, wireframe: true }
  scene = translate_scene([unindexed(:quads, 254, 4)], options)
  expect scene.triangles == :bits16([257, 254, 255, 257, 255, 256])
  expect scene.triangles.le_bytes() == [1, 1, 254, 0, 255, 0, 1, 1, 255, 0, 0, 1]
  expect scene.edges == :bits16([257, 254, 254, 255, 255, 256, 256, 257])
}
