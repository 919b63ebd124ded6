import ./faces { ColorCorner, Layout, Topology }

test "each layout finds its own plan" {
  layout = Layout {
    topology: each(Topology.all),
    input_color: each(ColorCorner.all),
    output_color: each(ColorCorner.all),
  }

  expect plan_for(layout) == make_plan(layout)
}

test "a strip's window holds six triangles, and packing closes the gaps between them" {
  plan = plan_for(Layout { topology: :strip, input_color: :last, output_color: :last })
  expect plan.step == 6
  expect plan.complete == [0, 0, 0, 0b1, 0b11, 0b111, 0b1111, 0b1_1111, 0b11_1111]
  expect plan.corners[0] == [0, 2, 2, 4, 4, 6, 0, 0]
  expect plan.packed_corners[0b10_0011][0] == [0, 1, 2, 2, 1, 3, 6, 5]
  expect plan.packed_corners[0b10_0011][1][0] == 7
}

test "half of a quadrilateral isn't complete until all of it is" {
  plan = plan_for(Layout { topology: :quads, input_color: :first, output_color: :first })
  expect plan.step == 8
  expect plan.complete == [0, 0, 0, 0, 0b11, 0b11, 0b11, 0b11, 0b1111]
}
