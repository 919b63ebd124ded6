// Compares scenes with the plain version, and looks for anything that joins two draws.

import random
import ../triangles {
  ColorCorner, Draw, DrawRanges, IndexList, Options, Restart, Run, Scene, SceneOptions, SceneOrigin,
  Stretch, Topology, translate_scene,
}
import ./plain

// The draws of a scene share these.
data Lists { bits8: List<u8>, bits16: List<u16>, bits32: List<u32> }

// A few neighboring numbers, so that corners repeat, with all ones and 0 here and there.
fn crowded(edit rng: random.Rng, all_ones: u32) -> List<u32> {
  top = if rng.below(2) == 0 { 30 } else { all_ones }
  spread = 2 + rng.below(28)
  List.filled_by(rng.below(200), _ => match rng.below(30) {
    0 => all_ones
    1 => 0
    else => top - u32(rng.below(spread))
  })
}

// A draw's own indices, its marker and its base.
fn own(draw: Draw) -> (List<u32>, u32?, Int) {
  match draw.vertices {
    :unindexed(run) => (List.filled_by(run.count, u32), none, run.first)
    :indexed(stretch) => {
      (list, all_ones): (List<u32>, u32) = match stretch.list {
        :bits8(list) => (list.map(u32), 0xff)
        :bits16(list) => (list.map(u32), 0xffff)
        :bits32(list) => (copy list, 0xffff_ffff)
      }

      marker: u32? = match stretch.restart {
        :off => none
        :all_ones => all_ones
        :number(number) => number
      }

      (copy list[stretch.start..stretch.start + stretch.count], marker, stretch.base)
    }
  }
}

fn plain_triangles(draw: Draw, output_color: ColorCorner) -> List<plain.Triangle> {
  (input, marker, _) = own(draw)
  plain.triangles(input, marker, Options {
    topology: draw.topology,
    input_color: draw.input_color,
    output_color,
  })
}

fn with_base(draw: Draw, base: Int) -> Draw {
  match draw.vertices {
    :unindexed(run) => Draw { ..draw, vertices: :unindexed(Run { ..run, first: base }) }
    :indexed(stretch) => Draw {
      ..draw,
      vertices: :indexed(Stretch { ..stretch, base: i32.of(base) else 0 }),
    }
  }
}

// Its base often puts a kept corner just inside or just outside a limit.
fn random_draw(edit rng: random.Rng, lists: Lists) -> Draw {
  from lists

  (list, size): (IndexList, Int) = match rng.below(3) {
    0 => (:bits8(lists.bits8), lists.bits8.size)
    1 => (:bits16(lists.bits16), lists.bits16.size)
    else => (:bits32(lists.bits32), lists.bits32.size)
  }

  start = rng.below(size + 1)
  count = rng.below(size - start + 1)
  restarts: [Restart; 4] = [:off, :all_ones, :all_ones, :number(0)]
  stretch = Stretch { list, start, count, restart: restarts[rng.below(4)] }
  draw = Draw {
    topology: Topology.all[rng.below(Topology.all.size)],
    input_color: ColorCorner.all[rng.below(2)],
    vertices: if rng.below(4) == 0 {
      :unindexed(Run { first: 0, count })
    } else {
      :indexed(stretch)
    },
  }

  corners = plain_triangles(draw, :last).flat_map(triangle => triangle.corners)
  (smallest, largest) = (Int(corners.min() else 0), Int(corners.max() else 0))
  with_base(draw, match rng.below(16) {
    0 => -1 - smallest
    1 => 4_294_967_294 + rng.below(2) - largest
    2 | 3 => 65_534 + rng.below(2) - largest
    4..=6 => 254 + rng.below(2) - largest
    7..=12 => -smallest
    else => 0
  })
}

fn total_of(draws: [Draw]) -> Int { draws.sum(draw => own(draw).0.size) }

fn expect_agreement(draws: [Draw], options: SceneOptions) {
  if total_of(draws) > options.max_indices {
    expect translate_scene(draws, options) fails :too_many_indices
    return
  }

  var corners = List<u32>(), ends = List<u32>(), origins = List<SceneOrigin>()
  var ranges = List<DrawRanges>(), first_shape = 0
  for number, draw in draws {
    (input, marker, base) = own(draw)
    kept = plain_triangles(draw, options.output_color)
    sums = kept.flat_map(triangle => triangle.corners).map(index => base + index)
    if sums.any(sum => sum < 0 or sum > 4_294_967_294) {
      expect translate_scene(draws, options) fails :vertex_out_of_range(named) and named == number
      return
    }

    (first_triangle, first_edge) = (origins.size, ends.size / 2)
    corners.append(sums.map(u32))
    if options.wireframe {
      ends.append(plain.edges(kept).map(index => u32(base + index)))
    }

    for triangle in kept {
      origins.push(SceneOrigin {
        draw: number,
        shape: triangle.origin.shape,
        face: triangle.origin.face,
      })
    }

    end_shape = first_shape + plain.shapes(input, marker).size
    ranges.push(DrawRanges {
      first_triangle,
      end_triangle: origins.size,
      first_edge,
      end_edge: ends.size / 2,
      first_shape,
      end_shape,
    })

    first_shape = end_shape
  }

  scene = translate_scene(draws, options)
  expect scene.triangles.to_u32() == corners
  expect scene.triangles.width().bytes == plain.bytes_per_index(corners, options.least_width)
  expect (scene.edges is not none) == options.wireframe
  if scene.edges is some(edges) {
    expect edges.to_u32() == ends and edges.width() == scene.triangles.width()
  }

  expect scene.draws == ranges and scene.shapes.size == first_shape
  expect scene.triangle_count() == origins.size and scene.origin(origins.size) is none
  for triangle, origin in origins { expect scene.origin(triangle) == origin }
  for number, draw in draws { expect_shapes(scene, number, draw, origins) }
}

fn expect_shapes(scene: Scene, number: Int, draw: Draw, origins: [SceneOrigin]) {
  (input, marker, _) = own(draw)
  shapes = scene.shapes_of(number) else panic("each draw has a list of shapes")
  expect shapes.map(shape => copy input[shape.start..shape.end]) == plain.shapes(input, marker)
  for k, shape in shapes {
    expect shape.first_triangle == origins.count(each => (each.draw, each.shape) < (number, k))
    expect shape.end_triangle == origins.count(each => (each.draw, each.shape) <= (number, k))
  }
}

test "scenes of every kind of draw, around each limit" (seed: u32, options: SceneOptions) {
  var rng = random.new(seed)
  lists = Lists {
    bits8: crowded(edit rng, 0xff).map(u8),
    bits16: crowded(edit rng, 0xffff).map(u16),
    bits32: crowded(edit rng, 0xffff_ffff),
  }

  for _ in 0..5 {
    var draws = List<Draw>()
    for _ in 0..rng.below(6) { draws.push(random_draw(edit rng, lists)) }

    // The generated limit is often too low, so each scene is also given one that it just meets.
    total = total_of(draws)
    expect_agreement(draws, options)
    expect_agreement(draws, SceneOptions { ..options, max_indices: u32(total) })
    if total > 0 {
      expect_agreement(draws, SceneOptions { ..options, max_indices: u32(total - 1) })
    }
  }
}

test "an unindexed draw of each count, whose last number is around each limit" {
  topology = each(Topology.all)
  last = each(254, 65_534, 4_294_967_294)
  for count in 0..40 {
    for over in 0..5 {
      run = Run { first: last + over - (count - 1), count }
      expect_agreement(
        [Draw { topology, input_color: :first, vertices: :unindexed(run) }],
        SceneOptions { output_color: :last, wireframe: true },
      )
    }
  }
}

// Each vertex number here is its own position in one list, which the draws divide between them.
test "nothing joins two draws, or reads past a stretch" (
  cuts: List<(u8, Topology)>,
  output_color: ColorCorner,
) {
  list = List.filled_by(2000, u16)
  var draws = List<Draw>(), bounds: List<Int> = [0]
  for (size, topology) in cuts.first_items(25) {
    stretch = Stretch { list: :bits16(list), start: bounds[draws.size], count: size % 80 }
    draws.push(Draw { topology, input_color: :last, vertices: :indexed(stretch) })
    bounds.push(stretch.start + stretch.count)
  }

  scene = translate_scene(draws, SceneOptions { output_color, wireframe: true })
  corners = scene.triangles.to_u32()
  ends = (scene.edges else panic("a wireframe was asked for")).to_u32()
  for number, ranges in scene.draws {
    drawn = corners[3 * ranges.first_triangle..3 * ranges.end_triangle]
      + ends[2 * ranges.first_edge..2 * ranges.end_edge]
    expect drawn.all(vertex => bounds[number] <= vertex < bounds[number + 1])
  }
}

// About half of the counts are cut down to a few, so that a draw often gets past each check.
test "any counts give a scene, or the first refusal that applies" (
  numbers: List<(Bool, Bool, Int)>,
  max_indices: u8,
) {
  list = List.filled_by(20, u8)
  counts = numbers.first_items(4).map(((is_indexed, is_small, count)) => {
    (is_indexed, if is_small { count.floor_mod(20) } else { count })
  })

  var draws = List<Draw>()
  for (is_indexed, count) in counts {
    draws.push(Draw {
      topology: :strip,
      input_color: :last,
      vertices: if is_indexed {
        :indexed(Stretch { list: :bits8(list), count })
      } else {
        :unindexed(Run { first: 0, count })
      },
    })
  }

  options = SceneOptions { output_color: :last, max_indices }
  if counts.find_where(((is_indexed, count)) => is_indexed and count is not 0..=20) is some(draw) {
    expect translate_scene(draws, options) fails :stretch_outside_list(named) and named == draw
  } else if counts.find_where(((_, count)) => count < 0) is some(draw) {
    expect translate_scene(draws, options) fails :negative_count(named) and named == draw
  } else if counts.any(((_, count)) => count > max_indices) {
    expect translate_scene(draws, options) fails :too_many_indices
  } else {
    expect_agreement(draws, options)
  }
}
