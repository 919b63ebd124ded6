// Checks an optimized build on large inputs, for test/large.sh. Tests run vector code a lane at a
// time, so this is what tries the real instructions, for each width of input and output.

import random
import triangles { ColorCorner, Mesh, Options, Topology }

const marker: u32 = 7

// Shapes of any length. In every other stretch of them, about one index in eight repeats a recent
// one. The rest have few repeats, so that most of their windows are expanded whole.
fn make_input(size: Int, vertex_count: Int) -> List<u32> {
  var rng = random.new(size), input = List<u32>()
  for at in 0..size {
    input.push(match rng.below(40) {
      0 => marker
      1..=5 if at >= 3 and at / 1000 % 2 == 0 => input[at - 1 - rng.below(3)]
      else => u32(rng.below(vertex_count))
    })
  }

  input
}

// The positions of a face's corners from its color corner, by OpenGL's definitions.
fn ring(options: Options, face: Int) -> List<Int> {
  (corners, first, last): (List<Int>, Int, Int) = match options.topology {
    :strip => ([face + face % 2, face + 1 - face % 2, face + 2], face % 2, 2)
    :fan => ([0, face + 1, face + 2], 1, 2)
    :quads => ([4 * face, 4 * face + 1, 4 * face + 2, 4 * face + 3], 0, 3)
    :quad_strip => ([2 * face, 2 * face + 1, 2 * face + 3, 2 * face + 2], 0, 2)
  }

  color = if options.input_color is :first { first } else { last }
  corners[color..] + corners[..color]
}

fn check(input: [u32], options: Options, mesh: Mesh, width: triangles.Width) {
  var corners = List<u32>(), faces = List<u32>(), outline = Set<(u32, u32)>(), start = 0
  for end in 0..=input.size {
    if end < input.size and input[end] != marker { continue }

    for face in 0..end - start {
      positions = ring(options, face)
      if positions.any(position => start + position >= end) { break }

      drawn_before = faces.size
      for half in 0..positions.size - 2 {
        (a, b, c) = (
          input[start + positions[0]],
          input[start + positions[half + 1]],
          input[start + positions[half + 2]],
        )
        if a == b or b == c or c == a { continue }
        corners.extend(if options.output_color is :first { [a, b, c] } else { [b, c, a] })
        faces.push(u32(face))
      }

      if options.wireframe and faces.size > drawn_before {
        for at, position in positions {
          (from, to) =
            (input[start + position], input[start + positions[(at + 1) % positions.size]])
          if from != to { outline.add(undirected(from, to)) }
        }
      }
    }

    start = end + 1
  }

  if mesh.triangles.width() != width { panic("{options} gave the wrong width") }
  if mesh.triangles.to_u32() != corners { panic("{options} gave the wrong triangles") }
  if mesh.faces != faces { panic("{options} gave the wrong faces") }

  ends = mesh.edges?.to_u32() else []
  if Set.of(ends.chunks(2).map(edge => undirected(edge[0], edge[1]))) != outline {
    panic("{options} gave the wrong wireframe")
  }
}

fn undirected(from: u32, to: u32) -> (u32, u32) { (min(from, to), max(from, to)) }

// In a lone strip, each vertex has one edge to each of the next two.
fn check_wireframe(size: Int) {
  input = List.filled_by(size, at => u32(at))
  options = Options { topology: :strip, input_color: :last, output_color: :first, wireframe: true }
  ends = (triangles.translate(input, options).edges else panic("there's no wireframe")).to_u32()

  // Bit d of `seen[v]` is for the edge from v to v + d.
  var seen = List.filled(size, u8(0))
  for edge in ends.chunks(2) {
    (low, high) = undirected(edge[0], edge[1])
    seen[low] |= u8(1) << (high - low)
  }

  is_whole = seen[..size - 2].all(bits => bits == 0b110) and seen[size - 2] == 0b10
  if not is_whole or ends.size != 2 * (2 * size - 3) {
    panic("a strip of {size} has the wrong wireframe")
  }
}

fn check_each_input_type(input: [u32], options: Options, width: triangles.Width) {
  check(input, options, triangles.translate(input, options), width)
  if input.all(index => index <= 0xffff) {
    check(input, options, triangles.translate(input.map(u16), options), width)
  }

  if input.all(index => index <= 0xff) {
    check(input, options, triangles.translate(input.map(u8), options), width)
  }
}

fn main() {
  // The last is large enough to be written by several cores.
  cases: [(Int, Int, triangles.Width); 5] = [
    (100_003, 255, :bits8),
    (100_003, 256, :bits16),
    (100_003, 65_536, :bits32),
    (100_003, 0xffff_ffff, :bits32),
    (300_007, 1_000_000, :bits32),
  ]
  for (size, vertex_count, width) in cases {
    input = make_input(size, vertex_count)
    input_with_top = input + [marker, 1, 2, u32(vertex_count - 1), 3]
    for topology in Topology.all {
      for input_color in ColorCorner.all {
        for output_color in ColorCorner.all {
          options = Options {
            topology,
            input_color,
            output_color,
            restart: :number(marker),
            wireframe: true,
          }

          check_each_input_type(input_with_top, options, width)
        }
      }
    }
  }

  options = Options {
    topology: :strip,
    input_color: :last,
    output_color: :first,
    restart: :number(marker),
  }

  check_each_input_type(make_input(10_000_000, 1_000_000), options, :bits32)
  for size in [200, 60_000, 10_000_000] { check_wireframe(size) }
}
