import random
import ./faces { Layout }
import ./shuffles

// A test can't afford an input that's large enough for `expand` to choose several cores.
test "a core for each list gives what one core does" (
  seed: u32,
  layout: Layout,
  has_wireframe: Bool,
) {
  var rng = random.new(seed)
  spread = 2 + rng.below(100)
  input = List.filled_by(rng.below(400), _ => u32(rng.below(spread)))
  job = Job { input, marker: u32(1), plan: shuffles.plan_for(layout), has_wireframe }
  expect on_several_cores<u32, u32>(job) == on_one_core<u32, u32>(job)
}

test "a base is added to each corner and each edge's end, and a sum keeps its low bits" {
  plan = shuffles.plan_for(Layout { topology: :fan, input_color: :last, output_color: :last })

  // The first shape is expanded whole, and the second is packed.
  input: List<u16> = [1000, 1001, 1002, 7, 1003, 1003, 1004, 1005]
  job = Job { input, marker: u16(7), plan, has_wireframe: true, base: u32.wrap(-990) }
  output = on_one_core<u16, u8>(job)
  expect output.corners == [10, 11, 12, 13, 14, 15]
  expect output.edge_ends == [10, 11, 11, 12, 12, 10, 13, 14, 14, 15, 15, 13]
}

test "a second job starts a shape of its own, and its triangles are numbered after the first's" {
  plan = shuffles.plan_for(Layout { topology: :strip, input_color: :last, output_color: :last })
  job = Job<u8> { input: [0, 1, 2], marker: none, plan, has_wireframe: false }
  var output = Output<u8> {}
  add_to_scene(edit output, job)
  add_to_scene(edit output, Job { ..job, base: 10 })
  expect output.corners == [0, 1, 2, 10, 11, 12]
  expect output.face_numbers == [0, 0]
  expect output.shapes[1] == Shape { start: 0, end: 3, first_triangle: 1, end_triangle: 2 }
}
