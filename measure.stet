// Walks over an input without writing anything, to learn what it would give.

part proofs/measure

import ./faces { Layout, Topology, position_of }
import ./indices { IndexType }
import ./model { Input, Triangle, largest_of, smallest_of }
import ./shuffles
import ./windows { Extent, Job, Tail, is_extent }

// Whether each index that isn't a marker is in `low..end`. This is several times as fast as a walk.
pub simd fn is_all_within<In: IndexType>(job: Job<In>, low: Int, end: Int) -> Bool {
  spec input = job.model()
  claim if result {
    every index in input.corners_of(input.drawn()) { low <= index < end }
  }

  var smallest = In.narrow(In.width.marker), largest = In.narrow(0)
  (marker, has_marker) = (job.marker else In.narrow(0), job.marker is not none)
  for index in job.input {
    is_marker = has_marker & (index == marker)
    smallest = min(smallest, if is_marker { In.narrow(In.width.marker) } else { index })
    largest = max(largest, if is_marker { In.narrow(0) } else { index })
  }

  proof model.corners_are_indices(input, smallest.widen(), largest.widen() + 1)
  low <= smallest.widen() and largest.widen() < end
}

// Returns none if no triangle is kept.
pub simd fn extent_of<In: IndexType>(job: Job<In>) -> Extent? {
  require job.input.size <= windows.longest_input
  claim is_extent(result, job.model())

  tail = windows.copy_tail(job.input)
  shuffles.with_topology(job.plan.layout.topology, topology => extent_as(job, topology, tail))
}

// `topology` is the job's, as a constant.
inline fn extent_as<In: IndexType>(job: Job<In>, topology: Topology, tail: Tail<In>) -> Extent? {
  require job.input.size <= windows.longest_input
  proved require topology == job.plan.layout.topology, windows.is_tail_of(tail, job.input)
  claim is_extent(result, job.model())

  windows.walk_over(job, topology, tail)
}

// The same for the indices `0..count`. No corner repeats, so it takes no walk.
pub fn extent_of_run(topology: Topology, count: u32, _input: ProofOnly<Input>) -> Extent? {
  proved require is_run(_input), _input.indices.size == count, _input.layout.topology == topology
  claim is_extent(result, _input)

  proof run_has_extent(_input)
  if count < topology.corners { return none }
  unfinished = (count - topology.corners) % topology.stride
  Extent { smallest: 0, largest: u32(count - 1 - unfinished) }
}
