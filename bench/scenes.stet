// Times `translate_scene` beside translating each draw and joining them by hand. It also times a
// hand version that's told the width and the sizes beforehand, and so needn't keep its meshes.

import random
import triangles { Draw, DrawRanges, Indices, Mesh, Options, Run, SceneOptions, Shape, Stretch }
import extra/timing
import ./lists

data Joined<Out: Plain> {
  corners: List<Out> = [],
  ends: List<Out> = [],
  draws: List<DrawRanges> = [],
  shapes: List<Shape> = [],
  faces: List<u32> = [],
}

// `counting` has the indices 0, 1, 2 and so on.
data Input { draws: [Draw], counting: [u16], wireframe: Bool }

// Returns a mesh and the base to add to it.
fn mesh_of(draw: Draw, scene: Input) -> (Mesh, u32) {
  Input { counting, wireframe, .. } = scene
  options = Options { topology: draw.topology, input_color: :last, output_color: :first, wireframe }
  match draw.vertices {
    :unindexed(run) => (triangles.translate(counting[..run.count], options), u32(run.first))
    :indexed(stretch) => {
      mesh = match stretch.list {
        :bits8(list) => triangles.translate(list, options)
        :bits16(list) => triangles.translate(list, options)
        :bits32(list) => triangles.translate(list, options)
      }

      (mesh, u32(stretch.base))
    }
  }
}

inline fn append<Out: Plain>(
  edit out: List<Out>,
  numbers: Indices,
  base: u32,
  narrow: fn(u32) -> Out,
) {
  match numbers {
    :bits8(list) => for number in list { out.push(narrow(u32(number) +% base)) }
    :bits16(list) => for number in list { out.push(narrow(u32(number) +% base)) }
    :bits32(list) => for number in list { out.push(narrow(number +% base)) }
  }
}

simd fn add<Out: Plain>(edit all: Joined<Out>, mesh: Mesh, base: u32, narrow: fn(u32) -> Out) {
  (first_triangle, first_edge, first_shape) = (all.faces.size, all.ends.size / 2, all.shapes.size)
  append(edit all.corners, mesh.triangles, base, narrow)
  if mesh.edges is some(edges) { append(edit all.ends, edges, base, narrow) }
  all.faces.extend(mesh.faces)
  for shape in mesh.shapes {
    all.shapes.push(Shape {
      ..shape,
      first_triangle: shape.first_triangle + u32(first_triangle),
      end_triangle: shape.end_triangle + u32(first_triangle),
    })
  }

  all.draws.push(DrawRanges {
    first_triangle,
    end_triangle: all.faces.size,
    first_edge,
    end_edge: all.ends.size / 2,
    first_shape,
    end_shape: all.shapes.size,
  })
}

// What has to be known before the joining starts.
data Totals { largest: u32 = 0, triangles: Int = 0, ends: Int = 0, shapes: Int = 0 }

simd fn totals_of(meshes: [(Mesh, u32)]) -> Totals {
  var totals = Totals {}
  for (mesh, base) in meshes {
    totals.largest = max(
      totals.largest,
      base + match mesh.triangles {
        :bits8(list) => u32(largest_of(list, 0))
        :bits16(list) => u32(largest_of(list, 0))
        :bits32(list) => largest_of(list, 0)
      },
    )
    totals.triangles += mesh.triangle_count()
    totals.shapes += mesh.shapes.size
    totals.ends += match mesh.edges {
      some(:bits8(list)) => list.size
      some(:bits16(list)) => list.size
      some(:bits32(list)) => list.size
      none => 0
    }
  }

  totals
}

inline fn largest_of<T: Plain + Ordered>(list: [T], zero: T) -> T {
  var largest = zero
  for number in list { largest = max(largest, number) }
  largest
}

// It translates each draw as it goes if `meshes` is empty.
fn join<Out: Plain>(
  scene: Input,
  meshes: [(Mesh, u32)],
  totals: Totals,
  narrow: fn(u32) -> Out,
) -> List<Out> {
  var all = Joined<Out> {}
  all.corners.reserve_exact(3 * totals.triangles)
  all.ends.reserve_exact(totals.ends)
  all.draws.reserve_exact(scene.draws.size)
  all.shapes.reserve_exact(totals.shapes)
  all.faces.reserve_exact(totals.triangles)
  for (mesh, base) in meshes { add(edit all, mesh, base, narrow) }
  for draw in scene.draws[meshes.size..] {
    (mesh, base) = mesh_of(draw, scene)
    add(edit all, mesh, base, narrow)
  }

  take all.corners
}

fn joined(scene: Input, meshes: [(Mesh, u32)], totals: Totals) -> Indices {
  match totals.largest {
    0..=254 => :bits8(join(scene, meshes, totals, vertex => u8.wrap(vertex)))
    255..=65_534 => :bits16(join(scene, meshes, totals, vertex => u16.wrap(vertex)))
    else => :bits32(join(scene, meshes, totals, vertex => vertex))
  }
}

fn by_hand(scene: Input) -> Indices {
  meshes = scene.draws.map(draw => mesh_of(draw, scene))
  joined(scene, meshes, totals_of(meshes))
}

fn compare(title: Str, draws: [Draw]) {
  counting = List.filled_by(1000, u16)
  for wireframe in [false, true] {
    options = SceneOptions { output_color: :first, wireframe }
    scene = Input { draws, counting, wireframe }
    if by_hand(scene) != triangles.translate_scene(draws, options).triangles {
      panic("the two ways disagree")
    }

    totals = totals_of(draws.map(draw => mesh_of(draw, scene)))
    counts = timing.inputs([draws.size])
    report = timing.run(timing.Options { rounds: 20 }, (edit bench) => {
      bench.time("by hand", counts, count => by_hand(Input { ..scene, draws: draws[..count] }))
      bench.time(
        "if told",
        counts,
        count => joined(Input { ..scene, draws: draws[..count] }, [], totals),
      )
      bench.time("scene", counts, count => triangles.translate_scene(draws[..count], options))
    })

    Console.print("{title}{if wireframe { ", with a wireframe" } else { "" }}")
    Console.print("{report.comparison_text("by hand")}\n")
  }
}

fn draw_of(list: triangles.IndexList, count: Int, options: Options, base: Int) -> Draw {
  Draw {
    topology: options.topology,
    input_color: :last,
    vertices: :indexed(Stretch { list, count, base: i32(base) }),
  }
}

fn main() {
  var rng = random.new(1)
  (small, medium, large) = (lists.small_lists(edit rng), lists.models(edit rng), lists.terrains())
  var lists_16 = List<Draw>(), models = List<Draw>(), terrains = List<Draw>()
  for each in small {
    lists_16.push(draw_of(:bits16(each.indices), each.indices.size, each.options, rng.below(5000)))
  }

  for each in medium {
    models.push(draw_of(:bits16(each.indices), each.indices.size, each.options, rng.below(5000)))
  }

  for each in large {
    terrains.push(draw_of(:bits32(each.indices), each.indices.size, each.options, rng.below(5000)))
  }

  runs = List.filled_by(20_000, _ => {
    run = Run { first: rng.below(60_000), count: 4 + rng.below(97) }
    Draw {
      topology: triangles.Topology.all[rng.below(5)],
      input_color: :last,
      vertices: :unindexed(run),
    }
  })

  compare("small lists", lists_16)
  compare("unindexed", runs)
  compare("models", models)
  compare("terrains", terrains)
  compare("all of them", lists_16 + runs + models + terrains)

  // These fit in a core's cache, where a copy costs least.
  compare("3 models", models[..3])
  compare("1 model", models[..1])
  compare("1 terrain", terrains[..1])

  // A large number that's in no triangle makes the scene walk its draw twice.
  with_strays = medium.map(each => each.indices + [0xffff, 0xfffe, 0xffff, 0, 0])
  var strays = List<Draw>()
  for list in with_strays {
    strays.push(draw_of(:bits16(list), list.size, medium[0].options, 10))
  }

  compare("models with strays", strays)
}
