// Checks `translate` with a table.

import random
import triangles { Options, Width }
import ./inputs { each_layout, make_input, marked_strip, marker }
import ./meshes { compare_mesh }
import ./plain { expected_with }

// Each table merges some vertices. The last two entries are the largest that the width holds, and
// a deleted vertex, which only the last index names. The longest list is enough for several cores.
pub fn check_tables() {
  var rng = random.new(1)
  for width in Width.all {
    table = List.filled_by(200, _ => u32(rng.below(30) * (width.marker / 30)))
      + [width.marker - 1, 0xffff_ffff]
    for size in [50, 5003, 300_007] {
      input = make_input(size, 200) + [marker, 200, 0, 1, 2, 3, 4, 5, 6, marker, 201]
      layouts = if size < 300_000 {
        each_layout(:number(marker))
      } else {
        [Options { ..marked_strip, wireframe: true }]
      }

      for options in layouts {
        expect_last_is_missing(input, options, table)
        compare_with_table(input[..input.size - 1], options, table, width)
      }
    }
  }
}

// These calls take a few milliseconds. If each read or copied the table, they'd take many minutes.
pub fn check_long_table() {
  var table = List.filled_by(1 << 26, u32)
  table[3] = 0xffff_ffff
  (whole, stale): (List<u32>, List<u32>) = ([0, 1, 60_000_000], [0, 1, 60_000_000, marker, 3])
  deadline = Clock.monotonic() + 20s
  for _ in 0..25_000 {
    expect_last_is_missing(stale, marked_strip, table)
    mesh = triangles.translate(whole, marked_strip, table)
    if mesh.triangles != :bits32([60_000_000, 0, 1]) { panic("a long table gave {mesh.triangles}") }
    if Clock.monotonic() > deadline { panic("a long table made short calls slow") }
  }
}

// Translates a list of bytes as each type of input.
fn compare_with_table(input: [u32], options: Options, table: [u32], width: Width) {
  numbers = input.map(index => table[index])
  expected = expected_with(numbers, input, marker, options)
  compare_mesh(numbers, options, expected, triangles.translate(input, options, table), width)
  compare_mesh(
    numbers,
    options,
    expected,
    triangles.translate(input.map(u16), options, table),
    width,
  )
  compare_mesh(
    numbers,
    options,
    expected,
    triangles.translate(input.map(u8), options, table),
    width,
  )
}

fn expect_last_is_missing(input: [u32], options: Options, table: [u32]) {
  _ = triangles.translate(input, options, table) catch :missing_entry(position) {
    if position == input.size - 1 { return }
    panic("an entry was missed at {position} of {input.size}")
  }

  panic("a deleted vertex was accepted")
}
