import ./faces { ColorCorner, Layout, Topology }

test "each layout finds its own plan" {
  layout = Layout {
    topology: each(Topology.all),
    input_color: each(ColorCorner.all),
    output_color: each(ColorCorner.all),
  }

  expect plan_for(layout) == make_plan(layout)
}

test "a strip's window holds 30 triangles, and packing closes the gaps between a group's" {
  layout = Layout { topology: :strip, input_color: :last, output_color: :last }
  plan = plan_for(layout)
  expect window_step(:strip) == 30
  expect plan.complete[..9] == [0, 0, 0, 1, 2, 3, 4, 5, 6]
  expect plan.complete[31..] == [29, 30, 30]
  expect List.filled_by(6, triangle => lane_of(layout, 3 * triangle)) == [0, 2, 2, 4, 4, 6]
  expect plan.packed_corners[0b10_0011][..9] == [0, 1, 2, 2, 1, 3, 6, 5, 7]
}

test "half of a quadrilateral isn't complete until all of it is" {
  plan = plan_for(Layout { topology: :quads, input_color: :first, output_color: :first })
  expect window_step(:quads) == 32
  expect plan.complete[..9] == [0, 0, 0, 0, 2, 2, 2, 2, 4]
}
