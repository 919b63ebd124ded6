import random
import ./faces { Layout }
import ./shuffles

// A test can't afford an input that's large enough for `expand` to choose several cores.
test "a core for each list gives what one core does" (
  seed: u32,
  layout: Layout,
  has_wireframe: Bool,
) {
  var rng = random.new(seed)
  spread = 2 + rng.below(100)
  input = List.filled_by(rng.below(400), _ => u32(rng.below(spread)))
  job = Job { input, marker: u32(1), plan: shuffles.plan_for(layout), has_wireframe }
  expect on_several_cores<u32, u32>(job) == on_one_core<u32, u32>(job)
}
