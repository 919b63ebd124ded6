// Each window's first face and kept triangles, and the largest vertex.
data Walked { windows: List<(u32, u32)>, largest_vertex: u32 }

fn walked(topology: Topology, input: [u16], marker: u16?) -> Walked {
  plan = shuffles.plan_for(Layout { topology, input_color: :last, output_color: :last })
  job = Job { input, marker, plan, has_wireframe: false }
  var windows = List<(u32, u32)>()
  extent = walk_over(job, topology, copy_tail(input), on_window: (_, _, window) => {
    windows.push((window.first_face, window.kept))
  })

  Walked { windows, largest_vertex: extent?.largest else 0 }
}

test "a long strip is covered by overlapping windows" {
  expect walked(:strip, List.filled_by(34, u16), none)
    == Walked { windows: [(0, 0x3fff_ffff), (30, 0b11)], largest_vertex: 33 }
}

test "a marker ends a window, and the next shape gets a new one" {
  expect walked(:strip, [0, 1, 2, 99, 3, 4, 5, 6], 99)
    == Walked { windows: [(0, 0b1), (0, 0b11)], largest_vertex: 6 }
}

test "without a marker, 0 is a vertex like any other" {
  expect walked(:strip, [1, 0, 2], none).windows == [(0, 0b1)]
  expect walked(:strip, [1, 0, 2], 0).windows == [(0, 0), (0, 0)]
}

test "a fan's hub counts as a repeated corner in every window" {
  input = List.filled_by(36, at => u16(at % 33))
  expect walked(:fan, input, none).windows == [(0, 0x3fff_ffff), (30, 0b1001)]
}

test "only a kept triangle's corners can be the largest" {
  expect walked(:strip, [900, 1, 1, 2, 3], none).largest_vertex == 3
  expect walked(:quads, [0, 1, 2, 3, 900, 901, 902], none).largest_vertex == 3
}
