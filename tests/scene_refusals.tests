// Examples of each reason to refuse a scene, and of the limit on its counts.

import tasks
import ../triangles { SceneOptions, SceneProblem, Stretch, translate_scene }
import ./common { four, indexed, last, unindexed }

test "a scene is refused for the first reason that applies, with the earliest such draw" {
  fine = unindexed(:strip, 0, 3)
  below = indexed(:strip, Stretch { list: :bits8(four[..3]), count: 3, base: -1 })
  outside = indexed(:strip, Stretch { list: :bits8(four[..3]), start: 1, count: 3 })
  huge = unindexed(:strip, 0, 3_000_000_000)
  expect translate_scene([fine, below], last) fails :vertex_out_of_range(1)
  expect translate_scene([fine, below, below], last) fails :vertex_out_of_range(1)
  expect translate_scene([fine, below, outside], last) fails :stretch_outside_list(2)
  expect translate_scene([huge, huge, outside, outside], last) fails :stretch_outside_list(2)
  expect translate_scene([unindexed(:strip, 4_294_967_293, 3)], last) fails :vertex_out_of_range(0)
  expect translate_scene([huge, huge], last) fails :too_many_indices
  expect translate_scene([below, huge, huge], last) fails :too_many_indices
}

test "a stretch may be empty at the end of its list, but not past it, and is never negative" {
  at_end = indexed(:strip, Stretch { list: :bits8(four), start: 4, count: 0 })
  expect translate_scene([at_end], last).draws.size == 1

  (most, least) = (Int.max_value(), Int.min_value())
  (start, count) = each((5, 0), (4, 1), (-1, 1), (1, -1), (1, most), (most, most), (least, least))
  expect translate_scene(
    [indexed(:strip, Stretch { list: :bits8(four), start, count })],
    last,
  ) fails :stretch_outside_list(0)
}

test "the earliest negative count is refused, after a bad stretch and before the total" {
  draws = [unindexed(:strip, 0, 4_294_967_295), unindexed(:strip, 0, -1), unindexed(:strip, 0, -5)]
  expect translate_scene(draws, last) fails :negative_count(1)

  list: List<u16> = [0, 1, 2]
  outside = indexed(:strip, Stretch { list: :bits16(list), count: -1 })
  expect translate_scene(draws + [outside], last) fails :stretch_outside_list(3)
}

test "a negative count doesn't offset another, and comes before a vertex that's out of range" {
  expect translate_scene(
    [unindexed(:strip, 0, 200_000_000), unindexed(:strip, 0, -200_000_000)],
    last,
  ) fails :negative_count(1)
  expect translate_scene(
    [unindexed(:strip, -1, 3), unindexed(:strip, 0, Int.min_value())],
    last,
  ) fails :negative_count(1)
}

test "a scene of more than 100 million indices is refused, in next to no memory" {
  count = each(4_294_967_295, 2_147_483_647, 100_000_001)
  problem = tasks.isolated(limits: tasks.Limits { memory: 1 << 20 }, () => {
    _ = translate_scene([unindexed(:strip, 0, count)], last) catch problem { return some(problem) }
    none
  })

  expect problem == :too_many_indices
}

test "a scene may total just the caller's own limit" {
  draws = [unindexed(:strip, 0, 4), unindexed(:strip, 10, 3)]
  expect translate_scene(draws, SceneOptions { ..last, max_indices: 7 }).triangles
    == :bits8([0, 1, 2, 2, 1, 3, 10, 11, 12])
  expect translate_scene(draws, SceneOptions { ..last, max_indices: 6 }) fails :too_many_indices
}

test "shared indices count toward the limit once for each draw, whatever its marker" {
  list: List<u8> = [0, 1, 2, 7, 3, 4, 5]
  stretch = Stretch { list: :bits8(list), count: 7, restart: :number(7) }
  draws = [indexed(:fan, stretch), indexed(:fan, Stretch { ..stretch, restart: :number(263) })]
  scene = translate_scene(draws, SceneOptions { ..last, max_indices: 14 })
  expect scene.triangles == :bits8([0, 1, 2, 3, 4, 5, 0, 1, 2, 0, 2, 7, 0, 7, 3, 0, 3, 4, 0, 4, 5])
  expect scene.draws.map(draw => draw.end_triangle) == [2, 7]
  expect translate_scene(draws, SceneOptions { ..last, max_indices: 13 }) fails :too_many_indices
}

test "a limit of 0 allows only empty draws" {
  options = SceneOptions { ..last, max_indices: 0 }
  expect translate_scene([unindexed(:strip, 0, 0), unindexed(:strip, 10, 0)], options).draws.size
    == 2
  expect translate_scene(
    [unindexed(:strip, 0, 0), unindexed(:strip, 10, 1)],
    options,
  ) fails :too_many_indices
}

test "a refusal writes nothing, however large the counts" {
  highest = SceneOptions { ..last, max_indices: 4_294_967_295 }
  most = unindexed(:strip, 0, Int.max_value())
  expect translate_scene([most, most], last) fails :too_many_indices
  expect translate_scene([most, most], highest) fails :too_many_indices

  // These total just the limit, and then one more.
  before = unindexed(:strip, 0, 4_294_967_292)
  expect translate_scene([before, unindexed(:fan, -1, 3)], highest) fails :vertex_out_of_range(1)
  expect translate_scene([before, unindexed(:fan, -1, 4)], highest) fails :too_many_indices

  // The same for the usual limit.
  usual = unindexed(:strip, 0, 99_999_997)
  expect translate_scene([usual, unindexed(:fan, -1, 3)], last) fails :vertex_out_of_range(1)
  expect translate_scene([usual, unindexed(:fan, -1, 4)], last) fails :too_many_indices

  first = each(Int.min_value(), -1, 1, Int.max_value())
  expect translate_scene(
    [unindexed(:strip, first, 4_294_967_295)],
    highest,
  ) fails :vertex_out_of_range(0)
}

test "each refusal gives its own reason" {
  expect "{SceneProblem.stretch_outside_list(2)}"
    == "the stretch of draw 2 doesn't lie within its list"
  expect "{SceneProblem.negative_count(1)}" == "the count of draw 1 is negative"
  expect "{SceneProblem.too_many_indices}"
    == "the draws' counts total more than the scene's max_indices"
  expect "{SceneProblem.vertex_out_of_range(1)}"
    == "a triangle of draw 1 uses a vertex below 0 or above 4294967294"
}
