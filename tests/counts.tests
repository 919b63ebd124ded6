// Examples of counts that a corrupt file might hold.

import tasks
import ../triangles { Draw, Run, SceneOptions, Stretch, translate_scene }

const last = SceneOptions { output_color: :last }

fn strip(first: Int, count: Int) -> Draw {
  Draw { topology: :strip, input_color: :last, vertices: :unindexed(Run { first, count }) }
}

test "a scene of more than 100 million indices is refused, in next to no memory" {
  count = each(4_294_967_295, 2_147_483_647, 100_000_001)
  problem = tasks.isolated(limits: tasks.Limits { memory: 1 << 20 }, () => {
    _ = translate_scene([strip(0, count)], last) catch problem { return some(problem) }
    none
  })

  expect problem == :too_many_indices
}

test "a scene may total just the caller's own limit" {
  draws = [strip(0, 4), strip(10, 3)]
  expect translate_scene(draws, SceneOptions { ..last, max_indices: 7 }).triangles
    == :bits8([0, 1, 2, 2, 1, 3, 10, 11, 12])
  expect translate_scene(draws, SceneOptions { ..last, max_indices: 6 }) fails :too_many_indices
}

test "a limit of 0 allows only empty draws" {
  options = SceneOptions { ..last, max_indices: 0 }
  expect translate_scene([strip(0, 0), strip(10, 0)], options).draws.size == 2
  expect translate_scene([strip(0, 0), strip(10, 1)], options) fails :too_many_indices
}

test "the earliest negative count is refused, after a bad stretch and before the total" {
  draws = [strip(0, 4_294_967_295), strip(0, -1), strip(0, -5)]
  expect translate_scene(draws, last) fails :negative_count(1)

  list: List<u16> = [0, 1, 2]
  stretch = Stretch { list: :bits16(list), count: -1 }
  indexed = Draw { topology: :strip, input_color: :last, vertices: :indexed(stretch) }
  expect translate_scene(draws + [indexed], last) fails :stretch_outside_list(3)
}

test "a negative count doesn't offset another, and comes before a vertex that's out of range" {
  expect translate_scene(
    [strip(0, 200_000_000), strip(0, -200_000_000)],
    last,
  ) fails :negative_count(1)
  expect translate_scene([strip(-1, 3), strip(0, Int.min_value())], last) fails :negative_count(1)
}
