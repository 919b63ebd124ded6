// Times `translate` on an old program's lists, which have about 10 million indices, with one call
// for each. It takes the number of passes as its argument, which is 100 by default.

import random
import triangles { Mesh }
import ./lists { models, small_lists, terrains }

// Stands in for the renderer, which is done with each mesh before it asks for the next.
fn weigh(mesh: Mesh) -> Int {
  mesh.triangle_count() * mesh.triangles.width().bytes
    + mesh.shapes.size
    + Int(mesh.edges is not none)
}

fn main() -> u8 {
  passes = match Env.args() {
    [] => 100
    [count] if count.to_int() is some(number) and number > 0 => number
    else => {
      Log.line("usage: meshes [NUMBER OF PASSES]")
      return 2
    }
  }

  var rng = random.new(1)
  (small, medium, large) = (small_lists(edit rng), models(edit rng), terrains())

  var times = [0ms; 3], total = 0
  for _ in 0..passes {
    start = Clock.monotonic()
    for draw in small {
      total += weigh(triangles.translate(draw.indices, draw.options))
    }

    after_small = Clock.monotonic()
    for draw in medium {
      total += weigh(triangles.translate(draw.indices, draw.options))
    }

    after_medium = Clock.monotonic()
    for draw in large {
      total += weigh(triangles.translate(draw.indices, draw.options))
    }

    times[0] += after_small - start
    times[1] += after_medium - after_small
    times[2] += Clock.monotonic() - after_medium
  }

  Console.print("checksum {total}")
  Log.line(
    "small lists {times[0].ms()} ms, models {times[1].ms()} ms, terrain {times[2].ms()} ms, in all {times.sum(time => time.ms())} ms"
  )
  0
}
