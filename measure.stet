// Walks over an input without writing anything, to learn what it would give.

import ./faces { Topology }
import ./indices { IndexType, widened }
import ./model { largest_of, smallest_of }
import ./shuffles { window_size }
import ./windows { Job, Shape, Tail, Walk }

// The range of the kept triangles' corners, before the base is added.
pub data Extent { triangle_count: u32, smallest: u32, largest: u32 }

pub spec fn is_extent(extent: Extent, input: model.Input) -> Bool {
  corners = input.corners_of(input.drawn())
  extent.triangle_count == input.drawn().size
    and extent.largest == largest_of(corners)
    and (extent.triangle_count == 0 or extent.smallest == smallest_of(corners))
}

pub simd fn extent_of<In: IndexType>(job: Job<In>) -> Extent {
  require job.input.size <= windows.max_indices
  claim is_extent(result, job.model())

  tail = windows.copy_tail(job.input)
  shuffles.with_topology(job.plan.layout.topology, topology => walk_over(job, topology, tail))
}

// `topology` is the job's, as a constant.
inline fn walk_over<In: IndexType>(job: Job<In>, topology: Topology, tail: Tail<In>) -> Extent {
  spec whole = job.model()
  require job.input.size <= windows.max_indices
  proved require topology == job.plan.layout.topology, windows.is_tail_of(tail, job.input)
  claim is_extent(result, whole)

  input = job.input
  tail_start = windows.tail_start(input.size)
  var walk = Walk(0, []), no_shapes = List<Shape>()
  var smallest = [In.narrow(In.width.marker); window_size], largest = [In.narrow(0); window_size]
  while walk.at < input.size {
    source = if walk.at < tail_start { input } else { tail[..] }
    (offset, stop) = if walk.at < tail_start { (0, tail_start) } else { (tail_start, input.size) }
    while walk.at < stop {
      at = walk.at - offset
      window = walk.look(job, topology, source[at..at + windows.reach], edit smallest, edit largest)
      walk.pass(job, topology, window, edit no_shapes, has_map: false)
    }
  }

  Extent {
    triangle_count: walk.end_triangle,
    smallest: windows.smallest_lane(smallest),
    largest: windows.largest_lane(largest),
  }
}

// The same for the indices `0..count`. No corner repeats, so it takes no walk.
pub fn extent_of_run(topology: Topology, count: u32) -> Extent {
  if count < topology.corners { return Extent { triangle_count: 0, smallest: 0, largest: 0 } }
  unfinished = (count - topology.corners) % topology.stride
  Extent {
    triangle_count: u32(shuffles.triangles_within(topology, count)),
    smallest: 0,
    largest: u32(count - 1 - unfinished),
  }
}
