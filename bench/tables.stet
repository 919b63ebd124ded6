// Times the benchmark's lists with a table, beside none, and beside applying it by hand first.

import random
import triangles { Mesh }
import extra/timing
import ./lists { Draw, models, small_lists, terrains }

fn shuffled_table(size: Int, edit rng: random.Rng) -> List<u32> {
  var table = List.filled_by(size, u32)
  rng.shuffle(edit table)
  table
}

// Stands in for the renderer, which is done with each mesh before it asks for the next.
fn weigh_all<In: Owned>(
  draws: [Draw<In>],
  translate: fn(Draw<In>) -> Mesh fails triangles.Problem,
) -> Int {
  var total = 0
  for draw in draws { total += translate(draw).triangle_count() }
  total
}

// Every list here has the usual marker, and no table has an entry of all ones.
fn by_hand<In: Plain + Equal>(draw: Draw<In>, marker: In, entry: fn(In) -> u32) -> Mesh {
  numbers = draw.indices.map(index => if index == marker { 0xffff_ffff } else { entry(index) })
  triangles.translate(numbers, draw.options)
}

fn time_shorts(name: Str, draws: List<Draw<u16>>, table: [u32]) {
  long = table + List.filled(1 << 24, u32(0))
  input = timing.inputs([draws])
  report = timing.run(timing.Options { rounds: 20 }, (edit bench) => {
    bench.time(
      "no table",
      input,
      all => weigh_all(all, draw => triangles.translate(draw.indices, draw.options)),
    )
    bench.time(
      "table",
      input,
      all => weigh_all(all, draw => triangles.translate(draw.indices, draw.options, table)),
    )
    bench.time(
      "long table",
      input,
      all => weigh_all(all, draw => triangles.translate(draw.indices, draw.options, long)),
    )
    bench.time(
      "by hand",
      input,
      all => weigh_all(all, draw => by_hand(draw, 0xffff, index => table[index])),
    )
  })

  Console.print("{name}\n{report.comparison_text("no table")}\n")
}

fn time_words(name: Str, draws: List<Draw<u32>>, table: [u32]) {
  input = timing.inputs([draws])
  report = timing.run(timing.Options { rounds: 20 }, (edit bench) => {
    bench.time(
      "no table",
      input,
      all => weigh_all(all, draw => triangles.translate(draw.indices, draw.options)),
    )
    bench.time(
      "table",
      input,
      all => weigh_all(all, draw => triangles.translate(draw.indices, draw.options, table)),
    )
    bench.time(
      "by hand",
      input,
      all => weigh_all(all, draw => by_hand(draw, 0xffff_ffff, index => table[index])),
    )
  })

  Console.print("{name}\n{report.comparison_text("no table")}\n")
}

fn main() {
  var rng = random.new(1)
  (small, medium, large) = (small_lists(edit rng), models(edit rng), terrains())
  table = shuffled_table(65_000, edit rng)
  time_shorts("small lists", small, table)
  time_shorts("models", medium, table)
  time_words("terrain", large, shuffled_table(700 * 700, edit rng))
}
