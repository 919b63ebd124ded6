// The vector operations that every pass shares. A window is eight neighboring indices, widened to
// 32 bits, so that one instruction can shuffle it.

import ./indices { IndexType }
import ./shuffles { Plan, Shuffle, window_size }

pub type Window = [u32; window_size]

// Lanes past the end of the input hold 0.
pub inline fn load<In: IndexType>(input: [In], at: Size) -> Window {
  var window = [u32(0); window_size]
  if at + window_size <= input.size {
    for k in 0..window_size { window[k] = input[at + k].widen() }
  } else {
    last = padded_tail(input, at)
    for k in 0..window_size { window[k] = last[k] }
  }

  window
}

fn padded_tail<In: IndexType>(input: [In], at: Size) -> Window {
  var window = [u32(0); window_size]
  for k, index in input[at..] { window[k] = index.widen() }
  window
}

// Puts a fan's hub, which is the first index of its shape, in the first lane.
pub inline fn with_hub(window: Window, plan: Plan, hub: u32) -> Window {
  lanes = Int(plan.has_hub)
  var row = [u32(0); window_size]
  for k in 0..window_size {
    row[k] = if k < lanes { hub } else { window[k] }
  }

  row
}

pub inline fn shuffle(window: Window, lanes: Shuffle) -> Window {
  var row = [u32(0); window_size]
  for k in 0..window_size { row[k] = window[lanes[k]] }
  row
}

// Returns a mask with a bit for each lane that passes a test.
pub inline fn lanes_where(test: fn(Int) -> Bool) -> u32 {
  var mask: u32 = 0
  for k in 0..window_size {
    mask |= if test(k) { u32(1) << k } else { 0 }
  }

  mask
}
