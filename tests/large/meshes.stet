// Checks `translate` without a table.

import random
import triangles { Mesh, Options, Origin, Restart, Topology, Width }
import ./inputs { each_layout, make_input, marked_strip, marker }
import ./plain { Expected, expected_of, outline_of, undirected }

// Up to 128 indices are read wholly from a copy that's padded with zeros, so 0 is tried as a marker
// too. About one index in twenty is `top`, which is a marker or a vertex, as the options say.
pub fn check_short_lists() {
  restarts: [Restart; 3] = [:off, :all_ones, :number(0)]
  tops: [u32; 4] = [254, 0xff, 0xffff, 0xffff_ffff]
  var rng = random.new(1)
  for restart in restarts {
    for options in each_layout(restart) {
      for top in tops {
        for size in 0..=200 {
          spread = if rng.below(2) == 0 { 8 } else { 250 }
          input =
            List.filled_by(size, _ => if rng.below(20) == 0 { top } else { u32(rng.below(spread)) })
          _ = compare_each_input_type(input, Options { ..options, wireframe: rng.below(4) > 0 })
          _ = compare_each_input_type(input, Options {
            ..options,
            least_width: Width.all[1 + rng.below(2)],
          })
        }
      }
    }
  }
}

pub fn check_long_lists() {
  // The last is large enough to be written by several cores.
  cases: [(Int, Int, Width); 5] = [
    (100_003, 255, :bits8),
    (100_003, 256, :bits16),
    (100_003, 65_536, :bits32),
    (100_003, 0xffff_ffff, :bits32),
    (300_007, 1_000_000, :bits32),
  ]
  for (size, vertex_count, width) in cases {
    input = make_input(size, vertex_count) + [marker, 1, 2, u32(vertex_count - 1), 3]
    for options in each_layout(:number(marker)) { expect_width(input, options, width) }
  }

  expect_width(make_input(10_000_000, 1_000_000), marked_strip, :bits32)
  for size in [200, 60_000, 10_000_000] { check_lone_strip_wireframe(size) }
}

// With restarting off, each of these is one shape, in which the markers are vertices.
pub fn check_all_ones_markers() {
  restarts: [Restart; 2] = [:off, :all_ones]
  cases: [(Int, u32); 3] = [(20_011, 0xff), (20_011, 0xffff), (300_007, 0xffff_ffff)]
  for (size, all_ones) in cases {
    input = make_input(size, all_ones).map(index => if index == marker { all_ones } else { index })
    for restart in restarts {
      for topology in Topology.all {
        _ = compare_each_input_type(input, Options {
          ..marked_strip,
          topology,
          restart,
          wireframe: true,
        })
      }
    }
  }
}

// The width is guessed from the first, the middle and the last two indices. These lists are long
// enough for several cores, which are used for the wrong guess or for the second try.
pub fn check_wrong_guesses() {
  for topology in Topology.all {
    for wireframe in [false, true] {
      options = Options { ..marked_strip, topology, wireframe }
      var too_narrow = make_input(300_007, 255)
      too_narrow[1000..1005].copy_from([marker, 1, 2, 70_000, 3])
      expect_width(too_narrow, options, :bits32)

      too_narrow[1003] = 0xffff_ffff
      expect_width(too_narrow, options, none)

      // The last index is alone in its shape, so it's in no triangle.
      expect_width(make_input(300_007, 255) + [marker, 70_000], options, :bits8)
      expect_width(make_input(300_007, 60_000) + [marker, 0xffff_ffff], options, :bits16)
    }
  }
}

// Room is only reserved for what 2^24 indices could make, so each list of these strips has to grow.
// The first is written by one core, and the second by three.
pub fn check_outgrown_room() {
  size = (1 << 24) + 100_003
  options = Options { ..marked_strip, restart: :off, wireframe: true }
  cases: [(Int, Width); 2] = [(251, :bits8), (70_001, :bits32)]
  for (vertex_count, width) in cases {
    // The width is guessed from the end, which is given the largest numbers.
    input = List.filled_by(size, at => u32((at - size).floor_mod(vertex_count)))
    compare_mesh(
      input,
      options,
      expected_of(input, none, options),
      triangles.translate(input, options),
      width,
    )
  }
}

// In a lone strip, each vertex has one edge to each of the next two.
fn check_lone_strip_wireframe(size: Int) {
  input = List.filled_by(size, at => u32(at))
  options = Options { topology: :strip, input_color: :last, output_color: :first, wireframe: true }
  ends = (triangles.translate(input, options).edges else panic("there's no wireframe")).to_u32()

  // Bit d of `seen[v]` is for the edge from v to v + d.
  var seen = List.filled(size, u8(0))
  for edge in ends.chunks(2) {
    (low, high) = undirected(edge[0], edge[1])
    seen[low] |= u8(1) << (high - low)
  }

  is_whole = seen[..size - 2].all(bits => bits == 0b110) and seen[size - 2] == 0b10
  if not is_whole or ends.size != 2 * (2 * size - 3) {
    panic("a strip of {size} has the wrong wireframe")
  }
}

fn expect_width(input: [u32], options: Options, width: Width?) {
  if compare_each_input_type(input, options) != width { panic("an input isn't as it was meant") }
}

// Makes a call for each type that can hold the input, and returns the width for u32s.
fn compare_each_input_type(input: [u32], options: Options) -> Width? {
  if input.all(index => index <= 0xff) {
    _ = compare_call(input, options, 0xff, () => triangles.translate(input.map(u8), options))
  }

  if input.all(index => index <= 0xffff) {
    _ = compare_call(input, options, 0xffff, () => triangles.translate(input.map(u16), options))
  }

  compare_call(input, options, 0xffff_ffff, () => triangles.translate(input, options))
}

// Makes one call, which may be refused, on an input whose type has `all_ones` as its largest
// number. Returns the width that the mesh had, or none if the input was rightly refused.
fn compare_call(
  input: [u32],
  options: Options,
  all_ones: u32,
  translate: fn() -> Mesh fails triangles.Problem,
) -> Width? {
  restart: u32? = match options.restart {
    :off => none
    :all_ones => all_ones
    :number(number) => number
  }

  expected = expected_of(input, restart, options)
  width: Width? = match expected.corners.max() else 0 {
    0..=254 if options.least_width is :bits8 => :bits8
    0..=65_534 if options.least_width is not :bits32 => :bits16
    0..=4_294_967_294 => :bits32
    else => none
  }

  mesh = translate() catch problem {
    if problem is :vertex_too_large and width is none { return none }
    panic("{options} on {input.size} indices was refused: {problem}")
  }

  compare_mesh(
    input,
    options,
    expected,
    mesh,
    width else panic("the widest marker was used as a vertex"),
  )
  width
}

// Compares every part of a mesh that has already been made.
pub fn compare_mesh(input: [u32], options: Options, expected: Expected, mesh: Mesh, width: Width) {
  what = "{options} on {input.size} indices"
  if mesh.triangles.width() != width { panic("{what} gave the wrong width") }
  if mesh.triangles.to_u32() != expected.corners { panic("{what} gave the wrong triangles") }
  if mesh.faces != expected.faces { panic("{what} gave the wrong faces") }
  if mesh.shapes != expected.shapes { panic("{what} gave the wrong shapes") }
  for triangle, shape in expected.origins {
    if mesh.origin(triangle) != Origin { shape, face: expected.faces[triangle] } {
      panic("{what} gave the wrong origin for triangle {triangle}")
    }
  }

  if (mesh.edges is not none) != options.wireframe { panic("{what} ignored `wireframe`") }
  if mesh.edges is some(edges) {
    ends = edges.to_u32()
    if edges.width() != width { panic("{what} gave edges of the wrong width") }
    if ends != expected.ends { panic("{what} gave the wrong edges") }
    if Set.of(ends.chunks(2).map(edge => undirected(edge[0], edge[1])))
        != outline_of(input, options, expected) {
      panic("{what} gave the wrong outline")
    }
  }
}
