// Walks over an input without writing anything, to learn what it would give.

part proofs/measure

import ./faces { Layout, Topology, position_of }
import ./indices { IndexType, widened }
import ./model { Input, Triangle, largest_of, smallest_of }
import ./shuffles { window_size }
import ./windows { Job, Shape, Tail, Walk }

// The range of the kept triangles' corners, before the base is added.
pub data Extent { smallest: u32, largest: u32 }

pub spec fn is_extent(extent: Extent?, input: Input) -> Bool {
  corners = input.corners_of(input.drawn())
  match extent {
    some(range) => corners.size > 0
      and range.smallest == smallest_of(corners)
      and range.largest == largest_of(corners)
    none => corners.size == 0
  }
}

// Whether each index that isn't a marker is in `low..end`. This is several times as fast as a walk.
pub simd fn is_all_within<In: IndexType>(job: Job<In>, low: Int, end: Int) -> Bool {
  spec input = job.model()
  claim if result {
    every index in input.corners_of(input.drawn()) { low <= index < end }
  }

  var smallest = In.narrow(In.width.marker), largest = In.narrow(0)
  (marker, has_marker) = (job.marker else In.narrow(0), job.marker is not none)
  for index in job.input {
    is_marker = has_marker & (index == marker)
    smallest = min(smallest, if is_marker { In.narrow(In.width.marker) } else { index })
    largest = max(largest, if is_marker { In.narrow(0) } else { index })
  }

  proof model.corners_are_indices(input, smallest.widen(), largest.widen() + 1)
  low <= smallest.widen() and largest.widen() < end
}

// Returns none if no triangle is kept.
pub simd fn extent_of<In: IndexType>(job: Job<In>) -> Extent? {
  require job.input.size <= windows.longest_input
  claim is_extent(result, job.model())

  tail = windows.copy_tail(job.input)
  shuffles.with_topology(job.plan.layout.topology, topology => walk_over(job, topology, tail))
}

// `topology` is the job's, as a constant.
inline fn walk_over<In: IndexType>(job: Job<In>, topology: Topology, tail: Tail<In>) -> Extent? {
  spec whole = job.model()
  require job.input.size <= windows.longest_input
  proved require topology == job.plan.layout.topology, windows.is_tail_of(tail, job.input)
  claim is_extent(result, whole)

  input = job.input
  tail_start = windows.tail_start(input.size)
  var walk = Walk(0, []), no_shapes = List<Shape>()
  var smallest = [In.narrow(In.width.marker); window_size], largest = [In.narrow(0); window_size]
  while walk.at < input.size {
    invariant walk.is_in_step(whole) and walk.earlier.triangle_count == 0
    invariant has_lanes(whole, walk.done(whole), smallest, largest)

    source = if walk.at < tail_start { input } else { tail[..] }
    (offset, stop) = if walk.at < tail_start { (0, tail_start) } else { (tail_start, input.size) }
    while walk.at < stop {
      at = walk.at - offset
      window = walk.look(job, topology, source[at..at + windows.reach], edit smallest, edit largest)
      proof extents_grow(whole, walk.done(whole), window.drawn())
      walk.pass(job, topology, window, edit no_shapes, has_map: false)
    }
  }

  proof windows.walk_ends(whole, walk, no_shapes)
  proof corners_fit(job)
  if walk.end_triangle == 0 { return none }
  Extent { smallest: windows.smallest_lane(smallest), largest: windows.largest_lane(largest) }
}

// The same for the indices `0..count`. No corner repeats, so it takes no walk.
pub fn extent_of_run(topology: Topology, count: u32, _input: ProofOnly<Input>) -> Extent? {
  proved require is_run(_input), _input.indices.size == count, _input.layout.topology == topology
  claim is_extent(result, _input)

  proof run_has_extent(_input)
  if count < topology.corners { return none }
  unfinished = (count - topology.corners) % topology.stride
  Extent { smallest: 0, largest: u32(count - 1 - unfinished) }
}
