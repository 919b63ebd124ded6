// Times the benchmark's lists with a table, beside none, and beside applying it by hand first.

import random
import triangles { Mesh }
import extra/timing
import ./lists { Draw, models, small_lists, terrains }

fn shuffled_table(size: Int, edit rng: random.Rng) -> List<u32> {
  var table = List.filled_by(size, u32)
  rng.shuffle(edit table)
  table
}

// Stands in for the renderer, which is done with each mesh before it asks for the next.
fn weigh_all<In: Owned>(
  draws: [Draw<In>],
  translate: fn(Draw<In>) -> Mesh fails triangles.Problem,
) -> Int {
  var total = 0
  for draw in draws { total += translate(draw).triangle_count() }
  total
}

// Every list here has the usual marker, and no table has an entry of all ones.
fn renumber_first<In: Plain + Equal>(draw: Draw<In>, marker: In, entry: fn(In) -> u32) -> Mesh {
  numbers = draw.indices.map(index => if index == marker { 0xffff_ffff } else { entry(index) })
  triangles.translate(numbers, draw.options)
}

// The package exports no trait for its index types, so the caller supplies the two ways to
// translate a draw.
fn compare<In: Plain>(
  name: Str,
  draws: List<Draw<In>>,
  table: [u32],
  translate: fn(Draw<In>, [u32]?) -> Mesh fails triangles.Problem,
  by_hand: fn(Draw<In>) -> Mesh fails triangles.Problem,
) {
  long = table + List.filled(1 << 24, u32(0))
  input = timing.inputs([draws])
  report = timing.run(timing.Options { rounds: 20 }, (edit bench) => {
    bench.time("no table", input, all => weigh_all(all, draw => translate(draw, none)))
    bench.time("table", input, all => weigh_all(all, draw => translate(draw, table)))
    bench.time("long table", input, all => weigh_all(all, draw => translate(draw, long)))
    bench.time("by hand", input, all => weigh_all(all, by_hand))
  })

  Console.print("{name}\n{report.comparison_text("no table")}\n")
}

fn main() {
  var rng = random.new(1)
  (small, medium, large) = (small_lists(edit rng), models(edit rng), terrains())
  table = shuffled_table(65_000, edit rng)
  for (name, draws) in [("small lists", small), ("models", medium)] {
    compare(
      name,
      draws,
      table,
      (draw, entries) => triangles.translate(draw.indices, draw.options, entries),
      draw => renumber_first(draw, 0xffff, index => table[index]),
    )
  }

  grid_table = shuffled_table(700 * 700, edit rng)
  compare(
    "terrain",
    large,
    grid_table,
    (draw, entries) => triangles.translate(draw.indices, draw.options, entries),
    draw => renumber_first(draw, 0xffff_ffff, index => grid_table[index]),
  )
}
