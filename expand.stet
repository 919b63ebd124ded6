// The passes that write the output, a block at a time. Each appends whole rows, and then cuts off
// the lanes that it didn't need. That takes no branch on the data, and unlike storing into a list
// that's already full size, it doesn't have to zero the list first.

import ./indices { IndexType, Indices, Width }
import ./shuffles { PackedEdges, Plan, Shuffle, window_size }
import ./survey { Block, Survey }
import ./windows { Window }

// Returns three vertex numbers for each kept triangle. They have to fit `width`.
pub fn triangles<In: IndexType>(input: [In], plan: Plan, found: Survey, width: Width) -> Indices {
  match width {
    :bits8 => :bits8(triangles_as<In, u8>(input, plan, found))
    :bits16 => :bits16(triangles_as<In, u16>(input, plan, found))
    :bits32 => :bits32(triangles_as<In, u32>(input, plan, found))
  }
}

simd fn triangles_as<In: IndexType, Out: IndexType>(
  input: [In],
  plan: Plan,
  found: Survey,
) -> List<Out> {
  var out = List<Out>()
  out.reserve_exact(3 * found.triangle_count + 3 * window_size)
  for block in found.blocks {
    append(
      edit out,
      window_of(input, plan, block),
      plan.packed_corners[block.kept],
      3 * block.kept.count_ones(),
    )
  }

  out
}

// Returns two vertex numbers for each edge of the wireframe. They have to fit `width`.
pub fn edges<In: IndexType>(input: [In], plan: Plan, found: Survey, width: Width) -> Indices {
  match width {
    :bits8 => :bits8(edges_as<In, u8>(input, plan, found))
    :bits16 => :bits16(edges_as<In, u16>(input, plan, found))
    :bits32 => :bits32(edges_as<In, u32>(input, plan, found))
  }
}

simd fn edges_as<In: IndexType, Out: IndexType>(
  input: [In],
  plan: Plan,
  found: Survey,
) -> List<Out> {
  edge_count = found.blocks.sum(block => Int(edges_of(plan, block).count))
  var out = List<Out>()
  out.reserve_exact(2 * edge_count + 4 * window_size)
  for block in found.blocks {
    packed = edges_of(plan, block)
    append(edit out, window_of(input, plan, block), packed.ends, 2 * Int(packed.count))
  }

  out
}

inline fn edges_of(plan: Plan, block: Block) -> read PackedEdges {
  plan.packed_edges[Int(block.is_joined)][block.kept]
}

// Returns the number of each kept triangle's face, within its shape.
pub simd fn face_numbers(plan: Plan, found: Survey) -> List<u32> {
  var out = List<u32>()
  out.reserve_exact(found.triangle_count + window_size)
  for block in found.blocks {
    first_face = (block.at - block.shape_start) >> plan.stride_bits

    // This can't wrap, since a shape has fewer faces than indices.
    var row = [u32(0); window_size]
    for k in 0..window_size { row[k] = first_face +% u32(plan.packed_faces[block.kept][k]) }
    size = out.size + block.kept.count_ones()
    out.extend(row)
    out.truncate(size)
  }

  out
}

inline fn window_of<In: IndexType>(input: [In], plan: Plan, block: Block) -> Window {
  windows.with_hub(windows.load(input, block.at), plan, input[block.shape_start].widen())
}

// Appends the first `count` lanes of some shuffles of the window.
inline fn append<Out: IndexType, rows>(
  edit out: List<Out>,
  window: Window,
  shuffles: [Shuffle; rows],
  count: Size,
) {
  var lanes = [Out.narrow(0); rows * window_size]
  for r in 0..rows {
    row = windows.shuffle(window, shuffles[r])
    for k in 0..window_size { lanes[r * window_size + k] = Out.narrow(row[k]) }
  }

  size = out.size + count
  out.extend(lanes)
  out.truncate(size)
}
