// An old program's lists, about 10 million indices in all, for the benchmarks.

import random
import triangles { Options, Topology }

pub data Draw<In: Owned> { indices: List<In>, options: Options }

// Every tenth list gets a wireframe.
fn options_for(topology: Topology, number: Int) -> Options {
  Options { topology, input_color: :last, output_color: :first, wireframe: number % 10 == 0 }
}

// About half of these have vertices of their own, and the rest use part of a shared buffer.
pub fn small_lists(edit rng: random.Rng) -> List<Draw<u16>> {
  List.filled_by(20_000, number => {
    topology: Topology = if rng.below(2) == 0 { :quads } else { :fan }
    size = if topology is :quads { 4 * (1 + rng.below(25)) } else { 4 + rng.below(97) }
    base = rng.below(2) * rng.below(60_000)
    Draw {
      indices: List.filled_by(size, at => u16(base + at)),
      options: options_for(topology, number),
    }
  })
}

pub fn models(edit rng: random.Rng) -> List<Draw<u16>> {
  List.filled_by(300, number => {
    size = 1000 + rng.below(29_001)
    var indices = List<u16>()
    while indices.size < size {
      (left, right) = (rng.below(size / 4), size / 4 + rng.below(size / 4))
      if indices.last() is some(last) {
        if number % 3 == 2 { indices.extend([last, u16(left)]) } else { indices.push(0xffff) }
      }

      for at in 0..3 + rng.below(38) {
        indices.push(u16(at / 2 + (if at % 2 == 0 { left } else { right })))
      }
    }

    indices.truncate(size)
    Draw { indices, options: options_for(:strip, number) }
  })
}

pub fn terrains() -> List<Draw<u32>> {
  side = 700
  List.filled_by(4, number => {
    var indices = List<u32>()
    indices.reserve_exact((side - 1) * (2 * side + 1))
    for row in 0..side - 1 {
      for column in 0..side {
        indices.extend([u32(row * side + column), u32((row + 1) * side + column)])
      }

      indices.push(0xffff_ffff)
    }

    Draw { indices, options: options_for(if number < 2 { :strip } else { :quad_strip }, number) }
  })
}
