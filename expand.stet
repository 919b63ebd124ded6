// The passes that write the output. Each visits the blocks that the survey found, and stores whole
// rows without a branch. A block's unused lanes are overwritten by the next block, and those of the
// last one land in some spare room that's then cut off.

import ./indices { IndexType, Indices, Width }
import ./shuffles { PackedEdges, Plan, Shuffle, window_size }
import ./survey { Block, Survey }
import ./windows { Window }

// Returns three vertex numbers for each kept triangle. They have to fit `width`.
pub fn triangles<In: IndexType>(input: [In], plan: Plan, found: Survey, width: Width) -> Indices {
  match width {
    :bits8 => :bits8(triangles_as<In, u8>(input, plan, found))
    :bits16 => :bits16(triangles_as<In, u16>(input, plan, found))
    :bits32 => :bits32(triangles_as<In, u32>(input, plan, found))
  }
}

simd fn triangles_as<In: IndexType, Out: IndexType>(
  input: [In],
  plan: Plan,
  found: Survey,
) -> List<Out> {
  var out = List.filled(3 * found.triangle_count + 3 * window_size, Out.narrow(0)), size: Size = 0
  for block in found.blocks {
    store(window_of(input, plan, block), plan.packed_corners[block.kept], edit out, size)
    size += 3 * block.kept.count_ones()
  }

  out.truncate(size)
  out
}

// Returns two vertex numbers for each edge of the wireframe. They have to fit `width`.
pub fn edges<In: IndexType>(input: [In], plan: Plan, found: Survey, width: Width) -> Indices {
  match width {
    :bits8 => :bits8(edges_as<In, u8>(input, plan, found))
    :bits16 => :bits16(edges_as<In, u16>(input, plan, found))
    :bits32 => :bits32(edges_as<In, u32>(input, plan, found))
  }
}

simd fn edges_as<In: IndexType, Out: IndexType>(
  input: [In],
  plan: Plan,
  found: Survey,
) -> List<Out> {
  edge_count = found.blocks.sum(block => Int(edges_of(plan, block).count))
  var out = List.filled(2 * edge_count + 4 * window_size, Out.narrow(0)), size: Size = 0
  for block in found.blocks {
    packed = edges_of(plan, block)
    store(window_of(input, plan, block), packed.ends, edit out, size)
    size += 2 * Int(packed.count)
  }

  out.truncate(size)
  out
}

inline fn edges_of(plan: Plan, block: Block) -> read PackedEdges {
  plan.packed_edges[Int(block.is_joined)][block.kept]
}

// Returns the number of each kept triangle's face, within its shape.
pub simd fn face_numbers(plan: Plan, found: Survey) -> List<u32> {
  var out = List.filled(found.triangle_count + window_size, u32(0)), size: Size = 0
  for block in found.blocks {
    edit room = out[size..size + window_size]

    // This can't wrap, since a shape has fewer faces than indices.
    for k in 0..window_size {
      room[k] = block.first_face +% u32(plan.packed_faces[block.kept][k])
    }

    size += block.kept.count_ones()
  }

  out.truncate(size)
  out
}

inline fn window_of<In: IndexType>(input: [In], plan: Plan, block: Block) -> Window {
  windows.with_hub(windows.load(input, block.at), plan, input[block.shape_start].widen())
}

// Stores a row for each shuffle of the window, starting at `at`.
inline fn store<Out: IndexType, rows>(
  window: Window,
  shuffles: [Shuffle; rows],
  edit out: [Out],
  at: Size,
) {
  edit room = out[at..at + rows * window_size]
  for r in 0..rows {
    row = windows.shuffle(window, shuffles[r])
    for k in 0..window_size { room[r * window_size + k] = Out.narrow(row[k]) }
  }
}
