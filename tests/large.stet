// Checks an optimized build, for test/large.sh. Tests run vector code a lane at a time, so this is
// what tries the real instructions, on lists of every size and for each width of input and output.

import random
import triangles {
  ColorCorner, Draw, IndexList, Mesh, Options, Origin, Restart, Run, SceneOptions, SceneOrigin,
  Shape, Stretch, Topology, Width,
}

const marker: u32 = 7

// Shapes of any length. In every other stretch of them, about one index in eight repeats a recent
// one. The rest have few repeats, so that most of their windows are expanded whole.
fn make_input(size: Int, vertex_count: Int) -> List<u32> {
  var rng = random.new(size), input = List<u32>()
  for at in 0..size {
    input.push(match rng.below(40) {
      0 => marker
      1..=5 if at >= 3 and at / 1000 % 2 == 0 => input[at - 1 - rng.below(3)]
      else => u32(rng.below(vertex_count))
    })
  }

  input
}

// The positions of a face's corners from its color corner, by OpenGL's definitions.
fn ring(options: Options, face: Int) -> List<Int> {
  (corners, first, last): (List<Int>, Int, Int) = match options.topology {
    :strip => ([face + face % 2, face + 1 - face % 2, face + 2], face % 2, 2)
    :fan => ([0, face + 1, face + 2], 1, 2)
    :quads => ([4 * face, 4 * face + 1, 4 * face + 2, 4 * face + 3], 0, 3)
    :quad_strip => ([2 * face, 2 * face + 1, 2 * face + 3, 2 * face + 2], 0, 2)
    :triangles => ([3 * face, 3 * face + 1, 3 * face + 2], 0, 2)
  }

  color = if options.input_color is :first { first } else { last }
  corners[color..] + corners[..color]
}

// Returns the triangles of a face that have three different corners, as positions in the shape. A
// folded quadrilateral has none.
fn drawn_halves(shape: [u32], positions: [Int], output_color: ColorCorner) -> List<[Int; 3]> {
  if positions is [p, q, r, s] and (shape[p] == shape[r] or shape[q] == shape[s]) { return [] }

  var halves = List<[Int; 3]>()
  for half in 0..positions.size - 2 {
    (a, b, c) = (positions[0], positions[half + 1], positions[half + 2])
    if shape[a] == shape[b] or shape[b] == shape[c] or shape[c] == shape[a] { continue }
    halves.push(if output_color is :first { [a, b, c] } else { [b, c, a] })
  }

  halves
}

// Two triangles that face the same way go along the side that they share in opposite directions.
fn any_goes_along(halves: [[Int; 3]], from: Int, to: Int) -> Bool {
  halves.any(half => [0, 1, 2].any(at => half[at] == from and half[(at + 1) % 3] == to))
}

// What a mesh should hold. `origins` has each triangle's shape.
data Expected {
  corners: List<u32> = [],
  faces: List<u32> = [],
  origins: List<u32> = [],
  shapes: List<Shape> = [],
  ends: List<u32> = [],
}

fn Expected.add_shape(edit self, input: [u32], start: Int, end: Int, options: Options) {
  shape = input[start..end]
  first_triangle = u32(@faces.size)
  var before = List<[Int; 3]>()
  for face in 0..shape.size {
    positions = ring(options, face)
    if positions.any(position => position >= shape.size) { break }

    halves = drawn_halves(shape, positions, options.output_color)
    for half in halves {
      @faces.push(u32(face))
      @origins.push(u32(@shapes.size))
      for at, from in half {
        @corners.push(shape[from])
        to = half[(at + 1) % 3]
        if options.wireframe
            and not (any_goes_along(halves, to, from) or any_goes_along(before, to, from)) {
          @ends.extend([shape[from], shape[to]])
        }
      }
    }

    before = halves
  }

  @shapes.push(Shape {
    start: u32(start),
    end: u32(end),
    first_triangle,
    end_triangle: u32(@faces.size),
  })
}

fn expected_of(input: [u32], restart: u32?, options: Options) -> Expected {
  expected_with(input, input, restart, options)
}

// The markers are found in `input`, and the corners are taken from the same places in `numbers`.
fn expected_with(numbers: [u32], input: [u32], restart: u32?, options: Options) -> Expected {
  var expected = Expected {}, start = 0
  for at, index in input {
    if index == restart {
      expected.add_shape(numbers, start, at, options)
      start = at + 1
    }
  }

  if start < input.size { expected.add_shape(numbers, start, input.size, options) }
  expected
}

// The sides of the faces that are drawn. This goes by the faces alone, and not by their halves.
fn outline_of(input: [u32], options: Options, expected: Expected) -> Set<(u32, u32)> {
  var outline = Set<(u32, u32)>()
  for triangle, face in expected.faces {
    shape = input[expected.shapes[expected.origins[triangle]].start..]
    positions = ring(options, face)
    for at, position in positions {
      (from, to) = (shape[position], shape[positions[(at + 1) % positions.size]])
      if from != to { outline.add(undirected(from, to)) }
    }
  }

  outline
}

fn check(input: [u32], options: Options, expected: Expected, mesh: Mesh, width: Width) {
  what = "{options} on {input.size} indices"
  if mesh.triangles.width() != width { panic("{what} gave the wrong width") }
  if mesh.triangles.to_u32() != expected.corners { panic("{what} gave the wrong triangles") }
  if mesh.faces != expected.faces { panic("{what} gave the wrong faces") }
  if mesh.shapes != expected.shapes { panic("{what} gave the wrong shapes") }
  for triangle, shape in expected.origins {
    if mesh.origin(triangle) != Origin { shape, face: expected.faces[triangle] } {
      panic("{what} gave the wrong origin for triangle {triangle}")
    }
  }

  if (mesh.edges is not none) != options.wireframe { panic("{what} ignored `wireframe`") }
  if mesh.edges is some(edges) {
    ends = edges.to_u32()
    if edges.width() != width { panic("{what} gave edges of the wrong width") }
    if ends != expected.ends { panic("{what} gave the wrong edges") }
    if Set.of(ends.chunks(2).map(edge => undirected(edge[0], edge[1])))
        != outline_of(input, options, expected) {
      panic("{what} gave the wrong outline")
    }
  }
}

fn undirected(from: u32, to: u32) -> (u32, u32) { (min(from, to), max(from, to)) }

// In a lone strip, each vertex has one edge to each of the next two.
fn check_wireframe(size: Int) {
  input = List.filled_by(size, at => u32(at))
  options = Options { topology: :strip, input_color: :last, output_color: :first, wireframe: true }
  ends = (triangles.translate(input, options).edges else panic("there's no wireframe")).to_u32()

  // Bit d of `seen[v]` is for the edge from v to v + d.
  var seen = List.filled(size, u8(0))
  for edge in ends.chunks(2) {
    (low, high) = undirected(edge[0], edge[1])
    seen[low] |= u8(1) << (high - low)
  }

  is_whole = seen[..size - 2].all(bits => bits == 0b110) and seen[size - 2] == 0b10
  if not is_whole or ends.size != 2 * (2 * size - 3) {
    panic("a strip of {size} has the wrong wireframe")
  }
}

// Returns the width that the mesh had, or none if the input was rightly refused.
fn check_as(
  input: [u32],
  options: Options,
  all_ones: u32,
  translate: fn() -> Mesh fails triangles.Problem,
) -> Width? {
  restart: u32? = match options.restart {
    :off => none
    :all_ones => all_ones
    :number(number) => number
  }

  expected = expected_of(input, restart, options)
  width: Width? = match expected.corners.max() else 0 {
    0..=254 if options.least_width is :bits8 => :bits8
    0..=65_534 if options.least_width is not :bits32 => :bits16
    0..=4_294_967_294 => :bits32
    else => none
  }

  mesh = translate() catch problem {
    if problem is :vertex_too_large and width is none { return none }
    panic("{options} on {input.size} indices was refused: {problem}")
  }

  check(input, options, expected, mesh, width else panic("the widest marker was used as a vertex"))
  width
}

// Returns what `check_as` did for the input as u32s.
fn check_each_input_type(input: [u32], options: Options) -> Width? {
  if input.all(index => index <= 0xff) {
    _ = check_as(input, options, 0xff, () => triangles.translate(input.map(u8), options))
  }

  if input.all(index => index <= 0xffff) {
    _ = check_as(input, options, 0xffff, () => triangles.translate(input.map(u16), options))
  }

  check_as(input, options, 0xffff_ffff, () => triangles.translate(input, options))
}

fn expect_width(input: [u32], options: Options, width: Width?) {
  if check_each_input_type(input, options) != width { panic("an input isn't as it was meant") }
}

fn each_layout(restart: Restart) -> List<Options> {
  Topology.all.flat_map(topology => {
    ColorCorner.all.flat_map(input_color => {
      ColorCorner.all.map(output_color => {
        Options { topology, input_color, output_color, restart, wireframe: true }
      })
    })
  })
}

const strip = Options {
  topology: :strip,
  input_color: :last,
  output_color: :first,
  restart: :number(marker),
}

// Up to 128 indices are read wholly from a copy that's padded with zeros, so 0 is tried as a marker
// too. About one index in twenty is `top`, which is a marker or a vertex, as the options say.
fn check_short_lists() {
  restarts: [Restart; 3] = [:off, :all_ones, :number(0)]
  tops: [u32; 4] = [254, 0xff, 0xffff, 0xffff_ffff]
  var rng = random.new(1)
  for restart in restarts {
    for options in each_layout(restart) {
      for top in tops {
        for size in 0..=200 {
          spread = if rng.below(2) == 0 { 8 } else { 250 }
          input =
            List.filled_by(size, _ => if rng.below(20) == 0 { top } else { u32(rng.below(spread)) })
          _ = check_each_input_type(input, Options { ..options, wireframe: rng.below(4) > 0 })
          _ = check_each_input_type(input, Options {
            ..options,
            least_width: Width.all[1 + rng.below(2)],
          })
        }
      }
    }
  }
}

fn check_long_lists() {
  // The last is large enough to be written by several cores.
  cases: [(Int, Int, Width); 5] = [
    (100_003, 255, :bits8),
    (100_003, 256, :bits16),
    (100_003, 65_536, :bits32),
    (100_003, 0xffff_ffff, :bits32),
    (300_007, 1_000_000, :bits32),
  ]
  for (size, vertex_count, width) in cases {
    input = make_input(size, vertex_count) + [marker, 1, 2, u32(vertex_count - 1), 3]
    for options in each_layout(:number(marker)) { expect_width(input, options, width) }
  }

  expect_width(make_input(10_000_000, 1_000_000), strip, :bits32)
  for size in [200, 60_000, 10_000_000] { check_wireframe(size) }
}

// With restarting off, each of these is one shape, in which the markers are vertices.
fn check_all_ones_markers() {
  restarts: [Restart; 2] = [:off, :all_ones]
  cases: [(Int, u32); 3] = [(20_011, 0xff), (20_011, 0xffff), (300_007, 0xffff_ffff)]
  for (size, all_ones) in cases {
    input = make_input(size, all_ones).map(index => if index == marker { all_ones } else { index })
    for restart in restarts {
      for topology in Topology.all {
        _ = check_each_input_type(input, Options { ..strip, topology, restart, wireframe: true })
      }
    }
  }
}

// The width is guessed from the first, the middle and the last two indices. These lists are long
// enough for several cores, which are used for the wrong guess or for the second try.
fn check_wrong_guesses() {
  for topology in Topology.all {
    for wireframe in [false, true] {
      options = Options { ..strip, topology, wireframe }
      var too_narrow = make_input(300_007, 255)
      too_narrow[1000..1005].copy_from([marker, 1, 2, 70_000, 3])
      expect_width(too_narrow, options, :bits32)

      too_narrow[1003] = 0xffff_ffff
      expect_width(too_narrow, options, none)

      // The last index is alone in its shape, so it's in no triangle.
      expect_width(make_input(300_007, 255) + [marker, 70_000], options, :bits8)
      expect_width(make_input(300_007, 60_000) + [marker, 0xffff_ffff], options, :bits16)
    }
  }
}

// Room is only reserved for what 2^24 indices could make, so each list of these strips has to grow.
// The first is written by one core, and the second by three.
fn check_outgrown_room() {
  size = (1 << 24) + 100_003
  options = Options { ..strip, restart: :off, wireframe: true }
  cases: [(Int, Width); 2] = [(251, :bits8), (70_001, :bits32)]
  for (vertex_count, width) in cases {
    // The width is guessed from the end, which is given the largest numbers.
    input = List.filled_by(size, at => u32((at - size).floor_mod(vertex_count)))
    check(
      input,
      options,
      expected_of(input, none, options),
      triangles.translate(input, options),
      width,
    )
  }
}

// Checks a list of bytes as each type of input.
fn check_table(input: [u32], options: Options, table: [u32], width: Width) {
  numbers = input.map(index => table[index])
  expected = expected_with(numbers, input, marker, options)
  check(numbers, options, expected, triangles.translate(input, options, table), width)
  check(numbers, options, expected, triangles.translate(input.map(u16), options, table), width)
  check(numbers, options, expected, triangles.translate(input.map(u8), options, table), width)
}

fn check_last_is_missing(input: [u32], options: Options, table: [u32]) {
  _ = triangles.translate(input, options, table) catch :missing_entry(position) {
    if position == input.size - 1 { return }
    panic("an entry was missed at {position} of {input.size}")
  }

  panic("a deleted vertex was accepted")
}

// Each table merges some vertices. The last two entries are the largest that the width holds, and
// a deleted vertex, which only the last index names. The longest list is enough for several cores.
fn check_tables() {
  var rng = random.new(1)
  for width in Width.all {
    table = List.filled_by(200, _ => u32(rng.below(30) * (width.marker / 30)))
      + [width.marker - 1, 0xffff_ffff]
    for size in [50, 5003, 300_007] {
      input = make_input(size, 200) + [marker, 200, 0, 1, 2, 3, 4, 5, 6, marker, 201]
      layouts = if size < 300_000 {
        each_layout(:number(marker))
      } else {
        [Options { ..strip, wireframe: true }]
      }

      for options in layouts {
        check_last_is_missing(input, options, table)
        check_table(input[..input.size - 1], options, table, width)
      }
    }
  }
}

// These calls take a few milliseconds. If each read or copied the table, they'd take many minutes.
fn check_long_table() {
  var table = List.filled_by(1 << 26, u32)
  table[3] = 0xffff_ffff
  (whole, stale): (List<u32>, List<u32>) = ([0, 1, 60_000_000], [0, 1, 60_000_000, marker, 3])
  deadline = Clock.monotonic() + 20s
  for _ in 0..25_000 {
    check_last_is_missing(stale, strip, table)
    mesh = triangles.translate(whole, strip, table)
    if mesh.triangles != :bits32([60_000_000, 0, 1]) { panic("a long table gave {mesh.triangles}") }
    if Clock.monotonic() > deadline { panic("a long table made short calls slow") }
  }
}

// A draw, what some indices should give, and what to add to those to get the draw's own.
data Part { draw: Draw, expected: Expected, base: Int }

fn check_scene(parts: [Part], options: SceneOptions, width: Width) {
  scene = triangles.translate_scene(parts.map(part => part.draw), options)
  (corners, ends) = (scene.triangles.to_u32(), scene.edges?.to_u32() else [])
  if scene.triangles.width() != width { panic("a scene has the wrong width") }

  var triangle = 0, edge = 0
  for number, part in parts {
    Part { expected, base, .. } = part
    ranges = scene.draws[number]
    shapes = expected.shapes.map(shape => Shape {
      ..shape,
      first_triangle: u32(triangle + shape.first_triangle),
      end_triangle: u32(triangle + shape.end_triangle),
    })

    is_right = (ranges.first_triangle, ranges.first_edge) == (triangle, edge)
      and corners[3 * triangle..3 * ranges.end_triangle]
        == expected.corners.map(index => u32(base + index))
      and ends[2 * edge..2 * ranges.end_edge] == expected.ends.map(index => u32(base + index))
      and scene.shapes_of(number) == shapes[..]
    if not is_right { panic("draw {number} of a scene with {options} is wrong") }

    for at, shape in expected.origins {
      if scene.origin(triangle + at)
          != SceneOrigin { draw: number, shape, face: expected.faces[at] } {
        panic("draw {number} of a scene has the wrong origin for its triangle {at}")
      }
    }

    (triangle, edge) = (ranges.end_triangle, ranges.end_edge)
  }

  if (corners.size, ends.size) != (3 * triangle, 2 * edge) { panic("a scene has something extra") }
}

// Draws of every kind share three lists. Their bases bring each to just under the width's marker,
// and are negative for the 32-bit list if the width is narrower.
fn check_scenes(width: Width, wireframe: Bool, draw_count: Int, longest: Int) {
  low = make_input(2 * longest, 200)
  (bytes, shorts, words) =
    (low.map(u8), low.map(index => u16(index + 1000)), low.map(index => index + 70_000))
  var rng = random.new(draw_count), parts = List<Part>()
  for _ in 0..draw_count {
    (start, count) = (rng.below(longest), rng.below(longest))
    options = Options {
      topology: Topology.all[rng.below(Topology.all.size)],
      input_color: ColorCorner.all[rng.below(2)],
      output_color: if wireframe { :first } else { :last },
      wireframe,
    }

    top = min(Int(width.marker) - 1, 2_000_000_000)
    (list, offset): (IndexList, Int) = match rng.below(3) {
      0 => (:bits8(bytes), 0)
      1 => (:bits16(shorts), 1000)
      else => (:bits32(words), 70_000)
    }

    base = top - 199
    stretch = Stretch {
      list,
      start,
      count,
      restart: :number(u32(marker + offset)),
      base: i32(base - offset),
    }

    draw = Draw {
      topology: options.topology,
      input_color: options.input_color,
      vertices: :indexed(stretch),
    }

    parts.push(Part {
      draw,
      expected: expected_of(low[start..start + count], marker, options),
      base,
    })

    if rng.below(4) == 0 {
      size = min(count, top)
      run = Run { first: Int(width.marker) - size, count: size }
      expected = expected_of(List.filled_by(size, u32), none, options)
      parts.push(Part {
        draw: Draw { ..draw, vertices: :unindexed(run) },
        expected,
        base: run.first,
      })
    }
  }

  check_scene(
    parts,
    SceneOptions { output_color: if wireframe { :first } else { :last }, wireframe },
    width,
  )
}

// One number is too small or too large, in each place of a draw. It refuses or widens the scene
// just if it's kept.
fn check_strays() {
  for topology in Topology.all {
    for place in 0..300 {
      for stray in [u16(999), u16(1255)] {
        input = List.filled_by(300, at => if at == place {
          stray
        } else {
          u16(1000 + at / 2 % 2 * (at % 200))
        })

        corners = expected_of(input.map(u32), none, Options { ..strip, topology }).corners
        stretch = Stretch { list: :bits16(input), count: 300, base: -1000 }
        draw = Draw { topology, input_color: :last, vertices: :indexed(stretch) }
        scene = triangles.translate_scene([draw], SceneOptions {
          output_color: :first,
        }) catch problem {
          if problem is :vertex_out_of_range(0) and corners.has(999) { continue }
          panic("a stray at {place} was refused: {problem}")
        }

        if corners.has(999) or (scene.triangles.width() is :bits16) != corners.has(1255) {
          panic("a stray at {place} was misjudged")
        }
      }
    }
  }
}

// The longest strip that a scene takes unless its caller sets another limit.
fn check_usual_limit() {
  run = Run { first: 0, count: 100_000_000 }
  draw = Draw { topology: :strip, input_color: :last, vertices: :unindexed(run) }
  scene = triangles.translate_scene([draw], SceneOptions { output_color: :last })
  is_right = scene.triangle_count() == 99_999_998
    and scene.triangles is :bits32(corners)
    and corners.last_items(3) == [99_999_998, 99_999_997, 99_999_999]
  if not is_right { panic("a scene at the usual limit is wrong") }
}

fn main() {
  check_short_lists()
  check_long_lists()
  check_all_ones_markers()
  check_wrong_guesses()
  check_outgrown_room()
  check_tables()
  check_long_table()
  for width in Width.all {
    for wireframe in [false, true] { check_scenes(width, wireframe, 5000, 300) }
  }

  // This one outgrows the room that's reserved.
  check_scenes(:bits16, false, 200, 400_000)
  check_strays()
  check_usual_limit()
}
