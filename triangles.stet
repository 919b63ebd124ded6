// Expands strips, fans and quadrilaterals into plain triangle lists. Start with `translate`, or
// with `translate_scene` in scenes.stet.

pub module

part draws, scenes, proofs/scenes

import ./expand { Output }
import ./faces { Layout }
import ./indices { IndexType, widened }
import ./measure
import ./model { Input, largest_of }
import ./renumber { MissingEntry }
import ./scene_model
import ./shuffles
import ./windows { Extent, Job }

// `:strip`, `:fan`, `:quads`, `:quad_strip` or plain `:triangles`, as OpenGL defines them.
pub type Topology = faces.Topology

// `:first` or `:last`. OpenGL colors a face by its last corner unless it's told otherwise, and
// Vulkan, Direct3D, Metal and WebGPU by its first.
pub type ColorCorner = faces.ColorCorner

pub type Width = indices.Width
pub type Indices = indices.Indices
pub type Shape = windows.Shape

// Which index ends a shape and starts another. `:all_ones` is the largest number of the input's
// type. A `:number` that's too large for that type matches nothing.
pub type Restart = off | all_ones | number(u32)

pub data Options {
  topology: Topology,

  // The corner that the input was made for, and the one that the output's renderer uses.
  input_color: ColorCorner,
  output_color: ColorCorner,

  restart: Restart = :all_ones,
  wireframe: Bool = false,

  // The output is never narrower than this. Most renderers can't read 8-bit indices.
  least_width: Width = :bits8,
}

pub type Mesh {
  // Three vertex numbers for each triangle, in the order of the input.
  pub readonly triangles: Indices,

  // With `wireframe`, two vertex numbers for each side of a face that's drawn, at the same width.
  // Sides are told apart by the places of their ends in the input, so two vertices can be joined
  // more than once, as where a fan closes.
  pub readonly edges: Indices?,

  // One for each run of indices that a marker ends, even an empty one, and one for any indices
  // after the last marker.
  pub readonly shapes: List<Shape>,

  // For each triangle, the number of its face within its shape. Removed faces count too.
  pub readonly faces: List<u32>,
}

// Where a triangle came from. Both numbers count from 0.
pub data Origin { shape: Int, face: Int }

pub Mesh is Equal

pub fn Mesh.triangle_count(self) -> Size {
  claim never panics

  @faces.size
}

// Returns none if there's no such triangle. It takes a binary search of the shapes.
pub fn Mesh.origin(self, triangle: Int) -> Origin? {
  claim never panics

  face = try @faces.get(triangle)
  Origin { shape: @shapes.partition_point(shape => shape.end_triangle <= triangle), face }
}

// The first that applies is given. The number is the position in the input of the earliest index
// that the table has no entry for, counting from 0. An entry of 4,294,967,295 marks a deleted
// vertex, and counts as none.
pub type Problem = too_many_indices | missing_entry(Int) | vertex_too_large

Problem is Shown {
  fn text(self) -> LogLine {
    match self {
      :too_many_indices => "the input has more than 4294967295 indices"
      :missing_entry(position) => "the table has no entry for the index at position {position}"
      :vertex_too_large =>
        "a triangle uses vertex 4294967295, which is the marker of the widest output"
    }
  }
}

// Expands a list of u8, u16 or u32 indices into triangles. It leaves out those that have a repeated
// corner, quadrilaterals with the same vertex at two opposite corners, and any indices at the end
// of a shape that don't complete a face.
//
// With a `table`, the mesh has `table[index]` for each index that isn't a marker, and it's those
// numbers that decide which corners are repeated. It's borrowed, so it's kept out of `Options`,
// which callers store.
//
// This is inline so that a program which passes no table is spared the code for one.
pub inline fn translate<In: IndexType>(input: [In], options: Options, table: [u32]? = none) -> Mesh
    fails Problem {
  spec call = input_of(input, options, table)
  spec is_short_enough = input.size <= 4_294_967_295
  spec has_entries = call.has_entries_before(input.size)

  claim never panics
  claim terminates

  // proved.stet shows that such a mesh keeps rules 1 to 8 in NOTES.md. Rule 9 is claimed below.
  claim if succeeds {
    model.is_translation(result, call, options.wireframe, options.least_width)
  }

  claim (fails :too_many_indices) == not is_short_enough
  claim (fails :missing_entry(_)) == (is_short_enough and not has_entries)
  claim if fails :missing_entry(at) { call.lacks_entry(at) and call.has_entries_before(at) }
  claim (fails :vertex_too_large) == (is_short_enough and has_entries and uses_last_marker(call))

  // Rule 9. A mesh never depends on a deleted vertex, even by leaving out a triangle that has one.
  claim if succeeds and table is some(entries) {
    every index in call.indices { index == call.marker or entries[index] != 4_294_967_295 }
  }

  if input.size > windows.longest_input { fail :too_many_indices }

  match table {
    some(entries) => renumbered_mesh_for(input, options, entries)
    none => mesh_for(input, options)
  }
}

fn renumbered_mesh_for<In: IndexType>(input: [In], options: Options, entries: [u32]) -> Mesh
    fails Problem {
  spec call = input_of(input, options, entries)
  require input.size <= windows.longest_input
  claim if succeeds {
    model.is_translation(result, call, options.wireframe, options.least_width)
  }

  claim never (fails :too_many_indices)
  claim (fails :missing_entry(_)) == not call.has_entries_before(input.size)
  claim if fails :missing_entry(at) { call.lacks_entry(at) and call.has_entries_before(at) }
  claim (fails :vertex_too_large)
    == (call.has_entries_before(input.size) and uses_last_marker(call))

  marker = marker_of<In>(options.restart)
  numbers = renumber.apply(entries, input, marker) catch MissingEntry { position } {
    fail :missing_entry(position)
  }

  // The copy is an ordinary list, with a marker of its own.
  its_options = Options { ..options, restart: :number(renumber.new_marker) }
  proof model.gives_the_same(call, input_of(numbers, its_options, none))
  mesh_for(numbers, its_options)
}

// Translates indices that are the mesh's own numbers.
fn mesh_for<In: IndexType>(input: [In], options: Options) -> Mesh fails Problem {
  spec call = input_of(input, options, none)
  require input.size <= windows.longest_input
  claim if succeeds {
    model.is_translation(result, call, options.wireframe, options.least_width)
  }

  claim fails == uses_last_marker(call)
  claim if fails { fails :vertex_too_large }

  job = job_for(input, options)

  // The width isn't known until the walk has ended. Guessing it is nearly always right, and saves a
  // pass over the input.
  guess = guess_width(job, options.least_width)
  width = {
    (mesh, largest_vertex) = mesh_at(guess, job)
    needed =
      indices.narrowest_width(largest_vertex, options.least_width) else fail :vertex_too_large
    if needed == guess { return mesh }
    needed
  }

  // The first mesh has been freed by now.
  mesh_at(width, job).0
}

spec fn input_of<In: IndexType>(input: [In], options: Options, table: [u32]?) -> Input {
  Options { topology, input_color, output_color, .. } = options
  marker = model.marker_for(options.restart, In.width)
  Input {
    indices: widened(input),
    marker,
    layout: Layout { topology, input_color, output_color },
    table,
  }
}

spec fn uses_last_marker(call: Input) -> Bool { call.corners_of(call.drawn()).has(4_294_967_295) }

// Goes by a few indices. The last may well be a marker, so the one before it is among them.
inline fn guess_width<In: IndexType>(job: Job<In>, least: Width) -> Width {
  size = job.input.size
  if size < 2 { return least }

  var largest: u32 = 0
  for at in [0, size / 2, size - 2, size - 1] {
    if job.input[at] != job.marker { largest = max(largest, job.input[at].widen()) }
  }

  indices.narrowest_width(largest, least) else :bits32
}

// Returns a mesh and its largest vertex number. The mesh is only right if that fits `width`.
inline fn mesh_at<In: IndexType>(width: Width, job: Job<In>) -> (Mesh, u32) {
  require job.input.size <= windows.longest_input
  proved require job.base == 0
  claim is_attempt(result.0, result.1, width, job)

  match width {
    :bits8 => mesh_of<In, u8>(job)
    :bits16 => mesh_of<In, u16>(job)
    :bits32 => mesh_of<In, u32>(job)
  }
}

inline fn mesh_of<In: IndexType, Out: IndexType>(job: Job<In>) -> (Mesh, u32) {
  require job.input.size <= windows.longest_input
  proved require job.base == 0
  claim is_attempt(result.0, result.1, Out.width, job)

  output = expand.expand<In, Out>(job)
  spec input = job.model()
  proof model.edges_are_corners(input, input.drawn())

  largest_vertex = output.largest_vertex
  (into_mesh(output, job.has_wireframe), largest_vertex)
}

// What `mesh_at` gives, whether or not `width` is the right one.
spec fn is_attempt<In: IndexType>(
  mesh: Mesh,
  largest_vertex: u32,
  width: Width,
  job: Job<In>,
) -> Bool {
  input = job.model()
  largest_vertex == largest_of(input.corners_of(input.drawn()))
    and mesh.triangles.width() == width
    and (largest_vertex > width.marker or model.has_contents(mesh, input, job.has_wireframe))
}

// The walk for a mesh's list, or for a draw's.
inline fn job_for<In: IndexType>(input: [In], options: Options, base: u32 = 0) -> Job<In> {
  from input

  Options { topology, input_color, output_color, .. } = options
  Job {
    input,
    marker: marker_of<In>(options.restart),
    plan: shuffles.plan_for(Layout { topology, input_color, output_color }),
    has_wireframe: options.wireframe,
    base,
  }
}

// Moves an output's lists into their public form. A scene's are a mesh's too.
inline fn into_mesh<Out: IndexType>(take output: Output<Out>, has_wireframe: Bool) -> Mesh {
  Output { corners, face_numbers, edge_ends, shapes, .. } = take output
  edges: Indices? = if has_wireframe { Out.indices_of(edge_ends) } else { none }
  Mesh { triangles: Out.indices_of(corners), edges, shapes, faces: face_numbers }
}

fn marker_of<In: IndexType>(restart: Restart) -> In? {
  match restart {
    :all_ones => In.narrow(In.width.marker)
    :number(marker) if marker <= In.width.marker => In.narrow(marker)
    :off | :number(_) => none
  }
}
