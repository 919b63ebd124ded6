// The terms that the claims of scenes.stet and draws.stet use, and their lemmas.

part of triangles

spec fn lists_in<Out: IndexType>(output: Output<Out>) -> scene_model.Lists {
  scene_model.Lists {
    corners: widened(output.corners),
    ends: widened(output.edge_ends),
    shapes: output.shapes,
    faces: output.face_numbers,
  }
}

// A sum that fits is all in its low bits.
proof fn low_bits_are_enough<Out: IndexType>(numbers: [u32], base: Int) {
  require every index in numbers { 0 <= index + base < Out.width.marker }
  claim widened(indices.narrowed<Out>(numbers, u32.wrap(base)))
    == scene_model.with_base(numbers, base)
}

spec fn is_input_of<In: IndexType>(
  draw: Draw,
  input: [In],
  restart: Restart,
  options: SceneOptions,
) -> Bool {
  own = scene_model.input_of(draw, options)
  own.indices == widened(input) and own.marker == model.marker_for(restart, In.width)
}

// Whether a draw fits a width goes by its extent alone.
proof fn extent_decides(draw: Draw, options: SceneOptions, extent: Extent) {
  require windows.is_extent(extent, scene_model.input_of(draw, options))

  spec base = scene_model.base_of(draw)
  claim every width: Width {
    scene_model.fits(draw, options, width)
      == (extent.smallest + base >= 0 and extent.largest + base < width.marker)
  }
}

// What `Draw.extent_unless_it_fits` gives.
spec fn is_measured(extent: Extent?, draw: Draw, options: SceneOptions, width: Width) -> Bool {
  if extent is none {
    scene_model.fits(draw, options, width)
  } else {
    windows.is_extent(extent, scene_model.input_of(draw, options))
  }
}
