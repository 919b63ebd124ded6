// What a scene should give, for the claims to use. Each draw's part is what model.stet says of that
// draw alone. None of this is compiled.

part proofs/scene_model

import ./faces { Layout }
import ./indices { Width, widened }
import ./model { Input }
import ./triangles { Draw, DrawRanges, Restart, Scene, SceneOptions, Shape, Stretch }

// Whether a scene is exactly what its draws should give.
pub spec fn is_translation(scene: Scene, draws: [Draw], options: SceneOptions) -> Bool {
  is_width_for(scene.triangles.width(), draws, options)
    and holds_parts(lists_of(scene), scene.draws, draws, options)
    and match scene.edges {
      some(edges) => options.wireframe and edges.width() == scene.triangles.width()
      none => not options.wireframe
    }
}

// Whether it's the narrowest width that's allowed and holds every draw.
pub spec fn is_width_for(width: Width, draws: [Draw], options: SceneOptions) -> Bool {
  width.bytes >= options.least_width.bytes
    and all_fit(draws, options, width)
    and every other: Width {
      if options.least_width.bytes <= other.bytes < width.bytes {
        not all_fit(draws, options, other)
      }
    }
}

pub spec fn all_fit(draws: [Draw], options: SceneOptions, width: Width) -> Bool {
  every draw in draws { fits(draw, options, width) }
}

// Whether each corner that a draw keeps is from 0 to just under the width's marker, with its base.
pub spec fn fits(draw: Draw, options: SceneOptions, width: Width) -> Bool {
  opaque

  input = input_of(draw, options)
  every index in input.corners_of(input.drawn()) { 0 <= index + base_of(draw) < width.marker }
}

pub spec data Lists { corners: [u32], ends: [u32], shapes: [Shape], faces: [u32] }

pub spec fn lists_of(scene: Scene) -> Lists {
  Lists {
    corners: scene.triangles.numbers(),
    ends: if scene.edges is some(edges) { edges.numbers() } else { [] },
    shapes: scene.shapes,
    faces: scene.faces,
  }
}

// Whether the lists are the draws' parts, one after another, with nothing between or after them.
pub spec fn holds_parts(
  lists: Lists,
  ranges: [DrawRanges],
  draws: [Draw],
  options: SceneOptions,
) -> Bool {
  (triangles, edges, shapes) = counts_before(ranges, ranges.size)
  ranges.size == draws.size
    and (lists.corners.size, lists.faces.size) == (3 * triangles, triangles)
    and (lists.ends.size, lists.shapes.size) == (2 * edges, shapes)
    and every number, own in ranges {
      (own.first_triangle, own.first_edge, own.first_shape) == counts_before(ranges, number)
        and has_part(lists, own, draws[number], options)
    }
}

// How many triangles, edges and shapes come before a draw.
pub spec fn counts_before(ranges: [DrawRanges], number: Int) -> (Int, Int, Int) {
  last = ranges.get(number - 1) else return (0, 0, 0)
  (last.end_triangle, last.end_edge, last.end_shape)
}

// Whether these ranges of the lists hold what the draw gives by itself, with its base added.
pub spec fn has_part(lists: Lists, own: DrawRanges, draw: Draw, options: SceneOptions) -> Bool {
  opaque

  input = input_of(draw, options)
  ends = if options.wireframe { input.edges_of(input.drawn()) } else { [] }
  own.first_triangle <= own.end_triangle <= lists.faces.size
    and 3 * own.end_triangle <= lists.corners.size
    and 2 * own.first_edge <= 2 * own.end_edge <= lists.ends.size
    and own.first_shape <= own.end_shape <= lists.shapes.size
    and lists.corners[3 * own.first_triangle..3 * own.end_triangle]
      == with_base(input.corners_of(input.drawn()), base_of(draw))
    and lists.ends[2 * own.first_edge..2 * own.end_edge] == with_base(ends, base_of(draw))
    and lists.faces[own.first_triangle..own.end_triangle] == input.faces_of(input.drawn())
    and input.has_shapes(lists.shapes[own.first_shape..own.end_shape], own.first_triangle)
}

pub spec fn with_base(numbers: [u32], base: Int) -> [Int] { numbers.map(index => index + base) }

// A draw's own indices. An unindexed draw has 0, 1, 2 and so on, and its first number is its base.
pub spec fn input_of(draw: Draw, options: SceneOptions) -> Input {
  opaque

  layout = Layout {
    topology: draw.topology,
    input_color: draw.input_color,
    output_color: options.output_color,
  }

  match draw.vertices {
    :unindexed(run) => Input { indices: counting(run.count), marker: none, layout }
    :indexed(stretch) => {
      (list, width) = list_of(stretch)
      Input {
        indices: if is_within_list(draw) {
          list[stretch.start..stretch.start + stretch.count]
        } else {
          []
        },
        marker: model.marker_for(stretch.restart, width),
        layout,
      }
    }
  }
}

pub spec fn counting(count: Int) -> [u32] { range_list(0, count).map(at => u32.wrap(at)) }

spec fn list_of(stretch: Stretch) -> ([u32], Width) {
  match stretch.list {
    :bits8(list) => (widened(list), :bits8)
    :bits16(list) => (widened(list), :bits16)
    :bits32(list) => (widened(list), :bits32)
  }
}

pub spec fn base_of(draw: Draw) -> Int {
  match draw.vertices {
    :indexed(stretch) => stretch.base
    :unindexed(run) => run.first
  }
}

pub spec fn count_of(draw: Draw) -> Int {
  match draw.vertices {
    :indexed(stretch) => stretch.count
    :unindexed(run) => run.count
  }
}

pub spec fn is_within_list(draw: Draw) -> Bool {
  :indexed(stretch) = draw.vertices else return true
  0 <= stretch.start <= stretch.start + stretch.count <= list_of(stretch).0.size
}

pub spec fn total_of(draws: [Draw]) -> Int { draws.sum(draw => count_of(draw)) }

// Whether a scene gets past the first two refusals.
pub spec fn is_well_formed(draws: [Draw]) -> Bool {
  draws.all(draw => is_within_list(draw) and count_of(draw) >= 0)
}

// Whether it gets past the third too.
pub spec fn has_good_counts(draws: [Draw], max_indices: u32) -> Bool {
  is_well_formed(draws) and total_of(draws) <= max_indices
}

// The earliest draw whose stretch isn't within its list.
pub spec fn is_first_outside(draws: [Draw], number: Int) -> Bool {
  0 <= number < draws.size
    and not is_within_list(draws[number])
    and draws[..number].all(draw => is_within_list(draw))
}

// The earliest draw whose count is negative.
pub spec fn is_first_negative(draws: [Draw], number: Int) -> Bool {
  0 <= number < draws.size
    and count_of(draws[number]) < 0
    and draws[..number].all(draw => count_of(draw) >= 0)
}

// The earliest draw that keeps a vertex number which no width can hold.
pub spec fn is_first_out_of_range(draws: [Draw], options: SceneOptions, number: Int) -> Bool {
  0 <= number < draws.size
    and not fits(draws[number], options, :bits32)
    and all_fit(draws[..number], options, :bits32)
}
