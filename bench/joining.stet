// Times `translate_scene` beside translating each draw and joining them by hand. The hand version
// is helped: it's told the width and the sizes beforehand, and doesn't check its sums.

import random
import triangles {
  Draw, DrawRanges, Indices, Mesh, Options, Run, Scene, SceneOptions, Shape, Stretch,
}
import extra/timing
import ./lists

data Joined<Out: Plain> {
  corners: List<Out> = [],
  ends: List<Out> = [],
  draws: List<DrawRanges> = [],
  shapes: List<Shape> = [],
  faces: List<u32> = [],
}

// `counting` has the indices 0, 1, 2 and so on. Returns a mesh and the base to add to it.
fn mesh_of(draw: Draw, counting: [u16], wireframe: Bool) -> (Mesh, u32) {
  options = Options { topology: draw.topology, input_color: :last, output_color: :first, wireframe }
  match draw.vertices {
    :unindexed(run) => (triangles.translate(counting[..run.count], options), u32(run.first))
    :indexed(stretch) => {
      mesh = match stretch.list {
        :bits8(list) => triangles.translate(list, options)
        :bits16(list) => triangles.translate(list, options)
        :bits32(list) => triangles.translate(list, options)
      }

      (mesh, u32(stretch.base))
    }
  }
}

inline fn append<Out: Plain>(
  edit out: List<Out>,
  numbers: Indices,
  base: u32,
  narrow: fn(u32) -> Out,
) {
  match numbers {
    :bits8(list) => for number in list { out.push(narrow(u32(number) +% base)) }
    :bits16(list) => for number in list { out.push(narrow(u32(number) +% base)) }
    :bits32(list) => for number in list { out.push(narrow(number +% base)) }
  }
}

simd fn join<Out: Plain>(
  draws: [Draw],
  counting: [u16],
  known: Scene,
  narrow: fn(u32) -> Out,
) -> Joined<Out> {
  var all = Joined<Out> {}
  all.corners.reserve_exact(3 * known.faces.size)
  all.ends.reserve_exact(2 * known.draws[draws.size - 1].end_edge)
  all.draws.reserve_exact(draws.size)
  all.shapes.reserve_exact(known.shapes.size)
  all.faces.reserve_exact(known.faces.size)
  for draw in draws {
    (mesh, base) = mesh_of(draw, counting, known.edges is not none)
    (first_triangle, first_edge, first_shape) = (all.faces.size, all.ends.size / 2, all.shapes.size)
    append(edit all.corners, mesh.triangles, base, narrow)
    if mesh.edges is some(edges) { append(edit all.ends, edges, base, narrow) }
    all.faces.extend(mesh.faces)
    for shape in mesh.shapes {
      all.shapes.push(Shape {
        ..shape,
        first_triangle: shape.first_triangle + u32(first_triangle),
        end_triangle: shape.end_triangle + u32(first_triangle),
      })
    }

    all.draws.push(DrawRanges {
      first_triangle,
      end_triangle: all.faces.size,
      first_edge,
      end_edge: all.ends.size / 2,
      first_shape,
      end_shape: all.shapes.size,
    })
  }

  all
}

fn by_hand(draws: [Draw], counting: [u16], known: Scene) -> Indices {
  match known.triangles.width() {
    :bits8 => :bits8(join(draws, counting, known, vertex => u8.wrap(vertex)).corners)
    :bits16 => :bits16(join(draws, counting, known, vertex => u16.wrap(vertex)).corners)
    :bits32 => :bits32(join(draws, counting, known, vertex => vertex).corners)
  }
}

fn compare(title: Str, draws: [Draw]) {
  counting = List.filled_by(1000, u16)
  for wireframe in [false, true] {
    options = SceneOptions { output_color: :first, wireframe }
    known = triangles.translate_scene(draws, options)
    if by_hand(draws, counting, known) != known.triangles { panic("the two ways disagree") }

    counts = timing.inputs([draws.size])
    report = timing.run(timing.Options { rounds: 20 }, (edit bench) => {
      bench.time("by hand", counts, count => by_hand(draws[..count], counting, known))
      bench.time("scene", counts, count => triangles.translate_scene(draws[..count], options))
    })

    Console.print("{title}{if wireframe { ", with a wireframe" } else { "" }}")
    Console.print("{report.comparison_text("by hand")}\n")
  }
}

fn draw_of(list: triangles.IndexList, count: Int, options: Options, base: Int) -> Draw {
  Draw {
    topology: options.topology,
    input_color: :last,
    vertices: :indexed(Stretch { list, count, base: i32(base) }),
  }
}

fn main() {
  var rng = random.new(1)
  (small, medium, large) = (lists.small_lists(edit rng), lists.models(edit rng), lists.terrains())
  var lists_16 = List<Draw>(), models = List<Draw>(), terrains = List<Draw>()
  for each in small {
    lists_16.push(draw_of(:bits16(each.indices), each.indices.size, each.options, rng.below(5000)))
  }

  for each in medium {
    models.push(draw_of(:bits16(each.indices), each.indices.size, each.options, rng.below(5000)))
  }

  for each in large {
    terrains.push(draw_of(:bits32(each.indices), each.indices.size, each.options, rng.below(5000)))
  }

  runs = List.filled_by(20_000, _ => {
    run = Run { first: rng.below(60_000), count: 4 + rng.below(97) }
    Draw {
      topology: triangles.Topology.all[rng.below(5)],
      input_color: :last,
      vertices: :unindexed(run),
    }
  })

  compare("small lists", lists_16)
  compare("unindexed", runs)
  compare("models", models)
  compare("terrains", terrains)
  compare("all of them", lists_16 + runs + models + terrains)

  // These fit in a core's cache, where a copy costs least.
  compare("3 models", models[..3])
  compare("1 terrain", terrains[..1])
}
