// Lemmas about the scene's model.

part of scene_model

pub spec fn Lists.is_prefix_of(self, longer: Lists) -> Bool {
  @corners.is_prefix_of(longer.corners)
    and @ends.is_prefix_of(longer.ends)
    and @shapes.is_prefix_of(longer.shapes)
    and @faces.is_prefix_of(longer.faces)
}

// Whether `now` is `before` with just one draw's part after it.
pub spec fn has_next_part(before: Lists, now: Lists, draw: Draw, options: SceneOptions) -> Bool {
  input = input_of(draw, options)
  ends = if options.wireframe { input.edges_of(input.drawn()) } else { [] }
  now.corners == before.corners + with_base(input.corners_of(input.drawn()), base_of(draw))
    and now.ends == before.ends + with_base(ends, base_of(draw))
    and now.faces == before.faces + input.faces_of(input.drawn())
    and before.shapes.is_prefix_of(now.shapes)
    and input.has_shapes(now.shapes[before.shapes.size..], before.faces.size)
}

pub proof fn part_joins(
  before: Lists,
  now: Lists,
  ranges: [DrawRanges],
  own: DrawRanges,
  draws: [Draw],
  options: SceneOptions,
) {
  require ranges.size < draws.size, holds_parts(before, ranges, draws[..ranges.size], options)
  require has_next_part(before, now, draws[ranges.size], options)
  require own.first_triangle == before.faces.size, own.end_triangle == now.faces.size
  require own.first_edge == before.ends.size / 2, own.end_edge == now.ends.size / 2
  require own.first_shape == before.shapes.size, own.end_shape == now.shapes.size
  claim holds_parts(now, ranges + [own], draws[..ranges.size + 1], options)

  input = input_of(draws[ranges.size], options)
  model.edges_are_sides(input, input.drawn())
}

pub proof fn totals_grow(draws: [Draw], count: Int) {
  require 0 <= count < draws.size, is_well_formed(draws)
  claim 0 <= total_of(draws[..count]), count_of(draws[count]) >= 0
  claim total_of(draws[..count + 1]) == total_of(draws[..count]) + count_of(draws[count])
  claim total_of(draws[..count + 1]) <= total_of(draws)
}
