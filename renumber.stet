// Applies a table to a list of indices. This comes before the walk, since a table can give two
// corners the same number, and it's the new numbers that decide what's kept and how wide it is.

import ./indices { IndexType }
import ./model

// The entry that mesh tools give a deleted vertex. It counts as no entry.
const deleted: u32 = 0xffff_ffff

// The marker among the new numbers. No vertex can be taken for it, since none is given this number.
pub const new_marker: u32 = deleted

// The position in the input of the earliest index that the table has no entry for.
pub data MissingEntry { position: Int }

// Returns the new numbers, with `new_marker` just where the input had its own. It only reads the
// entries that the input names, so a long table costs nothing.
pub fn apply<In: IndexType>(entries: [u32], input: [In], marker: In?) -> List<u32>
    fails MissingEntry {
  claim if succeeds { result.size == input.size }
  claim if succeeds {
    every at, index in input {
      if index == marker {
        result[at] == new_marker
      } else {
        model.has_entry(entries, index.widen()) and result[at] == entries[index.widen()]
      }
    }
  }

  claim if fails MissingEntry { position } {
    0 <= position < input.size
      and input[position] != marker
      and not model.has_entry(entries, input[position].widen())
      and every at in 0..position {
        input[at] == marker or model.has_entry(entries, input[at].widen())
      }
  }

  var numbers = List<u32>()
  numbers.reserve_exact(input.size)
  for position, index in input {
    if index == marker {
      numbers.push(new_marker)
      continue
    }

    entry = entries.get(index.widen()) else fail MissingEntry { position }
    if entry == deleted { fail MissingEntry { position } }
    numbers.push(entry)
  }

  numbers
}
