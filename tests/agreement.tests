// Compares the package with the plain version.

import random
import ../triangles { ColorCorner, Options, Restart, Topology, Width }
import ./plain

// Translates the input as each type that can hold it.
fn expect_agreement(input: [u32], options: Options, table: [u32]? = none) {
  expect_agreement_as(
    input,
    options,
    0xffff_ffff,
    () => triangles.translate(input, options, table),
    table,
  )
  if input.all(index => index <= 0xffff) {
    expect_agreement_as(
      input,
      options,
      0xffff,
      () => triangles.translate(input.map(u16), options, table),
      table,
    )
  }

  if input.all(index => index <= 0xff) {
    expect_agreement_as(
      input,
      options,
      0xff,
      () => triangles.translate(input.map(u8), options, table),
      table,
    )
  }
}

fn expect_agreement_as(
  input: [u32],
  options: Options,
  all_ones: u32,
  translate: fn() -> triangles.Mesh fails triangles.Problem,
  table: [u32]? = none,
) {
  marker: u32? = match options.restart {
    :off => none
    :all_ones => all_ones
    :number(number) => number
  }

  if plain.missing_entry(input, marker, table) is some(position) {
    expect translate() fails :missing_entry(found) and found == position
    return
  }

  expected = plain.triangles(input, marker, options, table)
  corners = expected.flat_map(triangle => triangle.corners)
  bytes = plain.bytes_per_index(corners, options.least_width) else {
    expect translate() fails :vertex_too_large
    return
  }

  mesh = translate()
  expect mesh.triangles.to_u32() == corners
  expect mesh.triangles.width().bytes == bytes

  expect (mesh.edges is not none) == options.wireframe
  if mesh.edges is some(edges) {
    expect edges.to_u32() == plain.edges(expected)
    expect edges.width().bytes == bytes
  }

  expect mesh.triangle_count() == expected.size
  for number, triangle in expected { expect mesh.origin(number) == triangle.origin }

  expect mesh.shapes.map(shape => copy input[shape.start..shape.end]) == plain.shapes(input, marker)
  for number, shape in mesh.shapes {
    expect shape.first_triangle == expected.count(triangle => triangle.origin.shape < number)
    expect shape.end_triangle == expected.count(triangle => triangle.origin.shape <= number)
  }
}

fn each_layout(restart: Restart) -> Options {
  Options {
    topology: each(Topology.all),
    input_color: each(ColorCorner.all),
    output_color: each(ColorCorner.all),
    restart,
    wireframe: true,
  }
}

test "any input" (input: List<u32>, options: Options) { expect_agreement(input, options) }

test "one shape of each length, up to several windows" {
  options = each_layout(:off)
  for size in 0..100 { expect_agreement(List.filled_by(size, u32), options) }
}

test "two markers in every pair of places" {
  options = each_layout(:number(99))
  for first in 0..20 {
    for second in first..20 {
      expect_agreement(
        List.filled_by(20, at => if at == first or at == second { 99 } else { u32(at) }),
        options,
      )
    }
  }
}

test "a shape that ends at each place around the end of a window" {
  options = each_layout(:number(99))
  for place in 26..38 {
    for size in [place + 1, place + 2, 70] {
      expect_agreement(List.filled_by(size, at => if at == place { 99 } else { u32(at) }), options)
    }
  }
}

test "a run of markers of each length, at the start, in the middle or at the end" {
  options = Options {
    topology: each(Topology.all),
    input_color: :last,
    output_color: :first,
    restart: :number(0),
    wireframe: true,
  }

  shape: List<u32> = [1, 2, 3, 4, 5]
  for count in 1..70 {
    markers = List.filled(count, u32(0))
    for input in [markers + shape, shape + markers + shape, shape + markers] {
      expect_agreement(input, options)
    }
  }
}

// The last 128 indices are read from a copy.
test "a marker in each place of a longer input" {
  options = Options {
    topology: :strip,
    input_color: :last,
    output_color: :first,
    restart: :number(200),
  }

  size = each(64, 65, 128, 135, 170)
  for place in 0..size {
    expect_agreement(List.filled_by(size, at => if at == place { 200 } else { u32(at) }), options)
  }
}

// Each of these indices either repeats the one before it or is new, in every combination. The first
// seam is between groups, and the second is between windows.
test "every pattern of repeats across a seam" {
  set_time_limit(120s)

  options = each_layout(:off)
  lead = each(3, 27)
  for repeats in 0..1 << 9 {
    var input = List.filled_by(lead, u32)
    for bit in 0..9 {
      input.push(input[input.size - 1] + u32((repeats >> bit) & 1))
    }

    expect_agreement_as(input, options, 0xffff_ffff, () => triangles.translate(input, options))
  }
}

// This goes by the faces alone, so it doesn't share the plain version's rule for sides.
test "the wireframe is the outline of the faces that are drawn" (seed: u32, settings: Options) {
  var rng = random.new(seed)
  input = List.filled_by(rng.below(40), _ => u32(rng.below(12)))
  options = Options { ..settings, restart: :number(0), wireframe: true }
  mesh = triangles.translate(input, options)

  var outline = Set<(u32, u32)>()
  for triangle in 0..mesh.triangle_count() {
    origin = mesh.origin(triangle) else panic("each triangle has an origin")
    shape = input[mesh.shapes[origin.shape].start..mesh.shapes[origin.shape].end]
    ring = plain.faces(options.topology, options.input_color, shape.size)[origin.face].corners
    for at, position in ring {
      (from, to) = (shape[position], shape[ring[(at + 1) % ring.size]])
      if from != to { outline.add((min(from, to), max(from, to))) }
    }
  }

  ends = (mesh.edges else panic("a wireframe was asked for")).to_u32()
  expect Set.of(ends.chunks(2).map(edge => (min(edge[0], edge[1]), max(edge[0], edge[1]))))
    == outline
}

// Draws from a few neighboring numbers, so that corners repeat and the width is a close call.
test "crowded inputs around each marker" (seed: u32, options: Options) {
  var rng = random.new(seed)
  tops: [u32; 8] = [20, 254, 255, 256, 65_534, 65_535, 65_536, 0xffff_ffff]
  top = tops[rng.below(tops.size)]
  spread = 2 + rng.below(18)
  input = List.filled_by(rng.below(300), _ => top - u32(rng.below(spread)))
  for least_width in Width.all {
    expect_agreement(input, Options { ..options, least_width })
    expect_agreement(input, Options { ..options, least_width, restart: :number(top - 1) })
  }
}

// The width is guessed from a few indices, so this one is sometimes missed and sometimes misleads.
test "one large vertex in each place, whether or not it's drawn" {
  options = Options {
    topology: each(Topology.all),
    input_color: :last,
    output_color: :first,
    wireframe: true,
  }

  large: u32 = each(255, 65_535, 65_536)
  for place in 0..39 {
    var input = List.filled_by(39, at => if at == place { large } else { u32(at) })
    expect_agreement(input, options)

    // Between markers, it's in no triangle.
    if place > 0 { input[place - 1] = 99 }
    if place < 38 { input[place + 1] = 99 }
    expect_agreement(input, Options { ..options, restart: :number(99) })
  }
}

// A window has ten plain triangles, in two groups.
test "every set of plain triangles that a window could lose" {
  options = Options {
    topology: :triangles,
    input_color: :last,
    output_color: :first,
    wireframe: true,
  }

  for lost in 0..1 << 11 {
    input =
      List.filled_by(33, at => u32(if at % 3 == 1 { at - ((lost >> (at / 3)) & 1) } else { at }))
    expect_agreement_as(input, options, 0xffff_ffff, () => triangles.translate(input, options))
  }
}

test "any input and any table" (input: List<u8>, options: Options, table: List<u32>) {
  expect_agreement(input.map(u32), options, table)
}

// The entries are a few numbers, so that corners merge, an entry is often some marker's number,
// and the width is a close call.
test "crowded tables around each marker" (seed: u32, settings: Options) {
  var rng = random.new(seed)
  tops: [u32; 9] = [20, 254, 255, 256, 65_534, 65_535, 65_536, 0xffff_fffe, 0xffff_ffff]
  top = tops[rng.below(tops.size)]
  spread = 1 + rng.below(18)
  table = List.filled_by(1 + rng.below(30), _ => {
    if rng.below(3) == 0 { u32(rng.below(spread)) } else { top - u32(rng.below(spread)) }
  })

  marker = u32(rng.below(40))
  input = List.filled_by(rng.below(300), _ => {
    if rng.below(20) == 0 { marker } else { u32(rng.below(table.size)) }
  })

  options = Options { ..settings, restart: :number(marker) }
  expect_agreement(input, options, table)
  expect_agreement(input, options, table[..table.size - 1])
  expect_agreement(input, Options { ..options, restart: :off }, table)
  for all_ones in [u32(0xff), 0xffff, 0xffff_ffff] {
    marked = input.map(index => if index == marker { all_ones } else { index })
    expect_agreement(marked, Options { ..options, restart: :all_ones }, table)
  }
}

// Between markers it's in no triangle, and in the last input no index names it.
test "an entry of all ones in each place, among markers and all the lowest numbers" {
  options = each_layout(:number(99))
  for place in 0..39 {
    table = List.filled_by(39, at => if at == place {
      u32.max_value()
    } else {
      u32(at - Int(at > place))
    })

    input = List.filled_by(39, u32)
    expect_agreement(input + [99], options, table)
    expect_agreement(input[..place] + [99, u32(place), 99] + input[place + 1..], options, table)
    expect_agreement(input[..place] + [99] + input[place + 1..], options, table)
  }
}
