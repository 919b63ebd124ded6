// Applies a table to a list of indices. This comes before the walk, since a table can give two
// corners the same number, and it's the new numbers that decide what's kept and how wide it is.

import ./indices { IndexType }

// The new numbers, with `marker` just where the input had its own.
pub data Renumbered { indices: List<u32>, marker: u32? }

// The position in the input of the earliest index that the table has no entry for.
pub data MissingEntry { position: Int }

// It only reads the entries that the input names, so a long table costs nothing.
pub fn apply<In: IndexType>(entries: [u32], input: [In], marker: In?) -> Renumbered
    fails MissingEntry {
  require input.size <= u32.max_value()
  claim if succeeds { result.indices.size == input.size }
  claim if succeeds {
    every at, index in input {
      if index == marker {
        result.indices[at] == result.marker
      } else {
        index.widen() < entries.size
          and result.indices[at] == entries[index.widen()]
          and result.indices[at] != result.marker
      }
    }
  }

  claim if fails MissingEntry { position } {
    0 <= position < input.size
      and input[position] != marker
      and input[position].widen() >= entries.size
      and every at in 0..position { input[at] == marker or input[at].widen() < entries.size }
  }

  all_ones = u32.max_value()
  var numbers = List<u32>(), largest_entry: u32 = 0
  numbers.reserve_exact(input.size)
  for position, index in input {
    invariant numbers.size == position and every at in 0..position {
      if input[at] == marker {
        numbers[at] == all_ones
      } else {
        input[at].widen() < entries.size
          and numbers[at] == entries[input[at].widen()]
          and numbers[at] <= largest_entry
      }
    }

    if index == marker {
      numbers.push(all_ones)
      continue
    }

    entry = entries.get(index.widen()) else fail MissingEntry { position }
    numbers.push(entry)
    largest_entry = max(largest_entry, entry)
  }

  if marker is none { return Renumbered { indices: numbers, marker: none } }
  if largest_entry < all_ones { return Renumbered { indices: numbers, marker: all_ones } }

  // An entry is never a marker, so the markers need another number.
  spare = unused_number(numbers)
  for position, index in input {
    if index == marker { numbers[position] = spare }
  }

  Renumbered { indices: numbers, marker: spare }
}

// Returns the lowest number that isn't in the list. If it has all those below its size, it has no
// room for any other.
fn unused_number(numbers: [u32]) -> u32 {
  require numbers.size <= u32.max_value()
  claim not numbers.has(result)

  var is_used = List.filled(numbers.size, false)
  for at, number in numbers {
    invariant every seen in numbers[..at] { seen >= is_used.size or is_used[seen] }
    invariant is_used.count(used => used) <= numbers[..at].count(seen => seen < numbers.size)

    if number < is_used.size { is_used[number] = true }
  }

  u32(is_used.find(false) else numbers.size)
}
