// Times the package on several kinds of input, beside a scalar loop for strips. It takes the number
// of indices as its argument, which is a million by default.

import random
import triangles { Options }
import extra/timing

const marker: u32 = 0xffff_ffff
const strip = Options { topology: :strip, input_color: :last, output_color: :last }

// Makes shapes of 3 to `longest` indices, with a marker or a stitch of repeats between them.
fn make_input(size: Int, longest: Int, is_stitched: Bool) -> List<u32> {
  var rng = random.new(1), input = List<u32>()
  while input.size < size {
    start = u32(100_000 + rng.below(1_000_000))
    count = 3 + rng.below(longest - 2)
    if is_stitched { input.push(start) }
    for k in 0..count { input.push(start + u32(k)) }
    input.push(if is_stitched { start + u32(count - 1) } else { marker })
  }

  input.truncate(size)
  input
}

// The loop that one would write by hand. It gives the triangles and their faces, but doesn't choose
// a width or list the shapes.
fn scalar_strips(input: [u32]) -> (List<u32>, List<u32>) {
  var corners = List<u32>(), faces = List<u32>(), start = 0
  corners.reserve(3 * input.size)
  faces.reserve(input.size)
  for at, c in input {
    if c == marker { start = at + 1 }
    face = at - start - 2
    if face < 0 { continue }

    (a, b) = (input[at - 2 + (face & 1)], input[at - 1 - (face & 1)])
    if a != b and b != c and c != a {
      corners.extend([a, b, c])
      faces.push(u32(face))
    }
  }

  (corners, faces)
}

fn main() -> u8 {
  size = match Env.args() {
    [] => 1_000_000
    [count] if count.to_int() is some(number) and number > 0 => number
    else => {
      Log.line("usage: bench [NUMBER OF INDICES]")
      return 2
    }
  }

  workloads = [
    ("long shapes", 2000, false),
    ("short shapes", 12, false),
    ("stitched shapes", 12, true),
  ]
  for (name, longest, is_stitched) in workloads {
    input = timing.inputs_with_size(
      [make_input(size, longest, is_stitched)],
      "indices",
      each => each.size,
    )
    report = timing.run(timing.Options { rounds: 20 }, (edit bench) => {
      bench.time("scalar strip", input, each => scalar_strips(each))
      for topology in triangles.Topology.all {
        bench.time(topology.name, input, each => triangles.translate(each, Options {
          ..strip,
          topology,
        }))
      }

      bench.time("strip and wireframe", input, each => triangles.translate(each, Options {
        ..strip,
        wireframe: true,
      }))
    })

    Console.print("{name}\n{report.comparison_text("scalar strip")}\n")
  }

  0
}
