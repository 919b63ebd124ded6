// Checks `translate_scene`.

import random
import triangles {
  ColorCorner, Draw, IndexList, Options, Run, SceneOptions, SceneOrigin, Shape, Stretch, Topology,
  Width,
}
import ./inputs { make_input, marked_strip, marker }
import ./plain { Expected, expected_of }

// Draws of every kind share three lists. Their bases bring each to just under the width's marker,
// and are negative for the 32-bit list if the width is narrower.
pub fn check_random_scene(width: Width, wireframe: Bool, draw_count: Int, longest: Int) {
  low = make_input(2 * longest, 200)
  (bytes, shorts, words) =
    (low.map(u8), low.map(index => u16(index + 1000)), low.map(index => index + 70_000))
  var rng = random.new(draw_count), parts = List<Part>()
  for _ in 0..draw_count {
    (start, count) = (rng.below(longest), rng.below(longest))
    options = Options {
      topology: Topology.all[rng.below(Topology.all.size)],
      input_color: ColorCorner.all[rng.below(2)],
      output_color: if wireframe { :first } else { :last },
      wireframe,
    }

    top = min(Int(width.marker) - 1, 2_000_000_000)
    (list, offset): (IndexList, Int) = match rng.below(3) {
      0 => (:bits8(bytes), 0)
      1 => (:bits16(shorts), 1000)
      else => (:bits32(words), 70_000)
    }

    base = top - 199
    stretch = Stretch {
      list,
      start,
      count,
      restart: :number(u32(marker + offset)),
      base: i32(base - offset),
    }

    draw = Draw {
      topology: options.topology,
      input_color: options.input_color,
      vertices: :indexed(stretch),
    }

    parts.push(Part {
      draw,
      expected: expected_of(low[start..start + count], marker, options),
      base,
    })

    if rng.below(4) == 0 {
      size = min(count, top)
      run = Run { first: Int(width.marker) - size, count: size }
      expected = expected_of(List.filled_by(size, u32), none, options)
      parts.push(Part {
        draw: Draw { ..draw, vertices: :unindexed(run) },
        expected,
        base: run.first,
      })
    }
  }

  compare_scene(
    parts,
    SceneOptions { output_color: if wireframe { :first } else { :last }, wireframe },
    width,
  )
}

// One number is too small or too large, in each place of a draw. It refuses or widens the scene
// just if it's kept.
pub fn check_strays() {
  for topology in Topology.all {
    for place in 0..300 {
      for stray in [u16(999), u16(1255)] {
        input = List.filled_by(300, at => if at == place {
          stray
        } else {
          u16(1000 + at / 2 % 2 * (at % 200))
        })

        corners = expected_of(input.map(u32), none, Options { ..marked_strip, topology }).corners
        stretch = Stretch { list: :bits16(input), count: 300, base: -1000 }
        draw = Draw { topology, input_color: :last, vertices: :indexed(stretch) }
        scene = triangles.translate_scene([draw], SceneOptions {
          output_color: :first,
        }) catch problem {
          if problem is :vertex_out_of_range(0) and corners.has(999) { continue }
          panic("a stray at {place} was refused: {problem}")
        }

        if corners.has(999) or (scene.triangles.width() is :bits16) != corners.has(1255) {
          panic("a stray at {place} was misjudged")
        }
      }
    }
  }
}

// The longest strip that a scene takes unless its caller sets another limit.
pub fn check_usual_limit() {
  run = Run { first: 0, count: 100_000_000 }
  draw = Draw { topology: :strip, input_color: :last, vertices: :unindexed(run) }
  scene = triangles.translate_scene([draw], SceneOptions { output_color: :last })
  is_right = scene.triangle_count() == 99_999_998
    and scene.triangles is :bits32(corners)
    and corners.last_items(3) == [99_999_998, 99_999_997, 99_999_999]
  if not is_right { panic("a scene at the usual limit is wrong") }
}

// A draw, what some indices should give, and what to add to those to get the draw's own.
data Part { draw: Draw, expected: Expected, base: Int }

// Translates the parts' draws as one scene, and compares each draw's ranges of it.
fn compare_scene(parts: [Part], options: SceneOptions, width: Width) {
  scene = triangles.translate_scene(parts.map(part => part.draw), options)
  (corners, ends) = (scene.triangles.to_u32(), scene.edges?.to_u32() else [])
  if scene.triangles.width() != width { panic("a scene has the wrong width") }

  var triangle = 0, edge = 0
  for number, part in parts {
    Part { expected, base, .. } = part
    ranges = scene.draws[number]
    shapes = expected.shapes.map(shape => Shape {
      ..shape,
      first_triangle: u32(triangle + shape.first_triangle),
      end_triangle: u32(triangle + shape.end_triangle),
    })

    is_right = (ranges.first_triangle, ranges.first_edge) == (triangle, edge)
      and corners[3 * triangle..3 * ranges.end_triangle]
        == expected.corners.map(index => u32(base + index))
      and ends[2 * edge..2 * ranges.end_edge] == expected.ends.map(index => u32(base + index))
      and scene.shapes_of(number) == shapes[..]
    if not is_right { panic("draw {number} of a scene with {options} is wrong") }

    for at, shape in expected.origins {
      if scene.origin(triangle + at)
          != SceneOrigin { draw: number, shape, face: expected.faces[at] } {
        panic("draw {number} of a scene has the wrong origin for its triangle {at}")
      }
    }

    (triangle, edge) = (ranges.end_triangle, ranges.end_edge)
  }

  if (corners.size, ends.size) != (3 * triangle, 2 * edge) { panic("a scene has something extra") }
}
