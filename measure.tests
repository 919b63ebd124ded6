import random
import ./expand
import ./faces { Layout }

test "only a kept triangle's corners count" {
  plan = shuffles.plan_for(Layout { topology: :triangles, input_color: :last, output_color: :last })
  input: List<u16> = [1, 1, 900, 7, 9, 8, 0, 2, 901]
  expect extent_of(Job { input, marker: u16(0), plan, has_wireframe: false })
    == Extent { triangle_count: 1, smallest: 7, largest: 9 }
}

test "an extent is that of the triangles that are written" (seed: u32, layout: Layout) {
  var rng = random.new(seed)
  spread = 2 + rng.below(100)
  input = List.filled_by(rng.below(400), _ => u32(rng.below(spread)))
  job = Job { input, marker: u32(1), plan: shuffles.plan_for(layout), has_wireframe: false }
  corners = expand.expand<u32, u32>(job).corners
  extent = extent_of(job)
  expect 3 * extent.triangle_count == corners.size
  if corners.is_empty() { return }
  expect extent.smallest == corners.min() and extent.largest == corners.max()
}
