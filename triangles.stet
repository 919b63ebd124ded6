// Expands strips, fans and quadrilaterals into plain triangle lists. Start with `translate`.

pub module

import ./expand
import ./faces { Layout }
import ./indices { IndexType }
import ./shuffles
import ./survey

// `:strip`, `:fan`, `:quads` or `:quad_strip`, as OpenGL defines them.
pub type Topology = faces.Topology

// `:first` or `:last`. OpenGL colors a face by its last corner unless it's told otherwise, and
// Vulkan, Direct3D, Metal and WebGPU by its first.
pub type ColorCorner = faces.ColorCorner

pub type Width = indices.Width
pub type Indices = indices.Indices
pub type Shape = survey.Shape

// Which index ends a shape and starts another. `:all_ones` is the largest number of the input's
// type. A `:number` that's too large for that type matches nothing.
pub type Restart = off | all_ones | number(u32)

pub data Options {
  topology: Topology,

  // The corner that the input was made for, and the one that the output's renderer uses.
  input_color: ColorCorner,
  output_color: ColorCorner,

  restart: Restart = :all_ones,
  wireframe: Bool = false,
}

pub type Mesh {
  // Three vertex numbers for each triangle, in the order of the input.
  pub readonly triangles: Indices,

  // With `wireframe`, two vertex numbers for each side of a face that's drawn, at the same width. A
  // side that neighboring faces of a shape share is listed once.
  pub readonly edges: Indices?,

  // One for each run of indices that a marker ends, even an empty one, and one for any indices
  // after the last marker.
  pub readonly shapes: List<Shape>,

  // For each triangle, the number of its face within its shape. Removed faces count too.
  pub readonly faces: List<u32>,
}

// Where a triangle came from. Both numbers count from 0.
pub data Origin { shape: Int, face: Int }

pub Mesh is Equal

pub fn Mesh.triangle_count(self) -> Size { @faces.size }

// Returns none if there's no such triangle. It takes a binary search of the shapes.
pub fn Mesh.origin(self, triangle: Int) -> Origin? {
  face = try @faces.get(triangle)
  Origin { shape: @shapes.partition_point(shape => shape.end_triangle <= triangle), face }
}

pub type Problem = too_many_indices | vertex_too_large

Problem is Shown {
  fn text(self) -> LogLine {
    match self {
      :too_many_indices => "the input has more than 4294967295 indices"
      :vertex_too_large =>
        "a triangle uses vertex 4294967295, which is the marker of the widest output"
    }
  }
}

// Expands a list of u8, u16 or u32 indices into triangles. It leaves out those that have a repeated
// corner, and any indices at the end of a shape that don't complete a face.
pub fn translate<In: IndexType>(input: [In], options: Options) -> Mesh fails Problem {
  tested claim if succeeds {
    result.triangles.to_u32().all(vertex => vertex < result.triangles.width().marker)
  }

  tested claim if succeeds {
    result.triangles.to_u32().chunks(3).all(corners => Set.of(corners).size == 3)
  }

  if input.size > survey.max_indices { fail :too_many_indices }

  Options { topology, input_color, output_color, .. } = options
  plan = shuffles.plan_for(Layout { topology, input_color, output_color })
  found = survey.survey(input, marker_of(options.restart, In.width), plan)
  width = indices.narrowest_width(found.largest_vertex) else fail :vertex_too_large
  Mesh {
    triangles: expand.triangles(input, plan, found, width),
    edges: if options.wireframe { expand.edges(input, plan, found, width) } else { none },
    faces: expand.face_numbers(plan, found),
    shapes: take found.shapes,
  }
}

fn marker_of(restart: Restart, input_width: Width) -> u32? {
  match restart {
    :off => none
    :all_ones => input_width.marker
    :number(marker) => marker
  }
}
