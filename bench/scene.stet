// Times the package on an old program's scene of about 10 million indices, with one call for each
// list. It takes the number of passes as its argument, which is 100 by default.

import random
import triangles { Mesh, Options, Topology }

data Draw<In: Owned> { indices: List<In>, options: Options }

// Every tenth list gets a wireframe.
fn options_for(topology: Topology, number: Int) -> Options {
  Options { topology, input_color: :last, output_color: :first, wireframe: number % 10 == 0 }
}

// About half of these have vertices of their own, and the rest use part of a shared buffer.
fn small_lists(edit rng: random.Rng) -> List<Draw<u16>> {
  List.filled_by(20_000, number => {
    topology: Topology = if rng.below(2) == 0 { :quads } else { :fan }
    size = if topology is :quads { 4 * (1 + rng.below(25)) } else { 4 + rng.below(97) }
    base = rng.below(2) * rng.below(60_000)
    Draw {
      indices: List.filled_by(size, at => u16(base + at)),
      options: options_for(topology, number),
    }
  })
}

fn models(edit rng: random.Rng) -> List<Draw<u16>> {
  List.filled_by(300, number => {
    size = 1000 + rng.below(29_001)
    var indices = List<u16>()
    while indices.size < size {
      (left, right) = (rng.below(size / 4), size / 4 + rng.below(size / 4))
      if indices.last() is some(last) {
        if number % 3 == 2 { indices.extend([last, u16(left)]) } else { indices.push(0xffff) }
      }

      for at in 0..3 + rng.below(38) {
        indices.push(u16(at / 2 + (if at % 2 == 0 { left } else { right })))
      }
    }

    indices.truncate(size)
    Draw { indices, options: options_for(:strip, number) }
  })
}

fn terrains() -> List<Draw<u32>> {
  side = 700
  List.filled_by(4, number => {
    var indices = List<u32>()
    indices.reserve_exact((side - 1) * (2 * side + 1))
    for row in 0..side - 1 {
      for column in 0..side {
        indices.extend([u32(row * side + column), u32((row + 1) * side + column)])
      }

      indices.push(0xffff_ffff)
    }

    Draw { indices, options: options_for(if number < 2 { :strip } else { :quad_strip }, number) }
  })
}

// Stands in for the renderer, which is done with each mesh before it asks for the next.
fn weigh(mesh: Mesh) -> Int {
  mesh.triangle_count() * mesh.triangles.width().bytes
    + mesh.shapes.size
    + Int(mesh.edges is not none)
}

fn main() -> u8 {
  passes = match Env.args() {
    [] => 100
    [count] if count.to_int() is some(number) and number > 0 => number
    else => {
      Log.line("usage: scene [NUMBER OF PASSES]")
      return 2
    }
  }

  var rng = random.new(1)
  (small, medium, large) = (small_lists(edit rng), models(edit rng), terrains())

  var times = [0ms; 3], total = 0
  for _ in 0..passes {
    start = Clock.monotonic()
    for draw in small {
      total += weigh(triangles.translate(draw.indices, draw.options))
    }

    after_small = Clock.monotonic()
    for draw in medium {
      total += weigh(triangles.translate(draw.indices, draw.options))
    }

    after_medium = Clock.monotonic()
    for draw in large {
      total += weigh(triangles.translate(draw.indices, draw.options))
    }

    times[0] += after_small - start
    times[1] += after_medium - after_small
    times[2] += Clock.monotonic() - after_medium
  }

  Console.print("checksum {total}")
  Log.line(
    "small lists {times[0].ms()} ms, models {times[1].ms()} ms, terrain {times[2].ms()} ms, in all {times.sum(time => time.ms())} ms"
  )
  0
}
