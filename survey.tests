import ./faces { Layout, Topology }
import ./shuffles

fn survey_of(topology: Topology, input: [u16], marker: u32?) -> Survey {
  survey(input, marker, shuffles.plan_for(Layout {
    topology,
    input_color: :last,
    output_color: :last,
  }))
}

test "a long strip is covered by overlapping windows" {
  found = survey_of(:strip, [0, 1, 2, 3, 4, 5, 6, 7, 8, 9], none)
  expect found.blocks.map(block => (block.at, block.kept)) == [(0, 0b11_1111), (6, 0b11)]
  expect found.triangle_count == 8
  expect found.largest_vertex == 9
}

test "a marker ends a window, and the next shape gets a new one" {
  found = survey_of(:strip, [0, 1, 2, 99, 3, 4, 5, 6], 99)
  expect found.blocks.map(block => (block.at, block.shape_start, block.kept))
    == [(0, 0, 0b1), (4, 4, 0b11)]
  expect found.largest_vertex == 6
}

test "without a marker, 0 is a vertex like any other" {
  expect survey_of(:strip, [1, 0, 2], none).triangle_count == 1
  expect survey_of(:strip, [1, 0, 2], 0).triangle_count == 0
}

test "a fan's hub counts as a repeated corner in every window" {
  found = survey_of(:fan, [0, 1, 2, 3, 4, 5, 6, 7, 8, 0, 9, 10], none)
  expect found.blocks.map(block => block.kept) == [0b11_1111, 0b1001]
}

test "only a kept triangle's corners can be the largest" {
  expect survey_of(:strip, [900, 1, 1, 2, 3], none).largest_vertex == 3
  expect survey_of(:quads, [0, 1, 2, 3, 900, 901, 902], none).largest_vertex == 3
}
