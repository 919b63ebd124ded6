import random
import ./expand
import ./faces { Layout }

test "only a kept triangle's corners count" {
  plan = shuffles.plan_for(Layout { topology: :triangles, input_color: :last, output_color: :last })
  input: List<u16> = [1, 1, 900, 7, 9, 8, 0, 2, 901]
  expect extent_of(Job { input, marker: u16(0), plan, has_wireframe: false })
    == Extent { smallest: 7, largest: 9 }
}

test "an extent is that of the triangles that are written" (seed: u32, layout: Layout) {
  var rng = random.new(seed)
  spread = 2 + rng.below(100)
  input = List.filled_by(rng.below(400), _ => u32(rng.below(spread)))
  job = Job { input, marker: u32(1), plan: shuffles.plan_for(layout), has_wireframe: false }
  corners = expand.expand<u32, u32>(job).corners
  expect extent_of(job)?.smallest == corners.min()
  expect extent_of(job)?.largest == corners.max()
}

test "a scan sees each index but the markers, wherever it is" {
  plan = shuffles.plan_for(Layout { topology: :strip, input_color: :last, output_color: :last })
  stray: u16 = each(9, 20)
  for place in 0..70 {
    input = List.filled_by(70, at => if at == place { stray } else { u16(10 + at % 10) })
    job = Job { input, marker: stray, plan, has_wireframe: false }
    expect is_all_within(job, 10, 20)
    expect not is_all_within(Job { ..job, marker: none }, 10, 20)
  }
}
