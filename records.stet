// Finds the records in a memory, without trusting what's there.

import bitset { BitSet }
import ./layout { Address, Damaged, Header, Status, root_at }
import ./memory { Memory }
import ./shadow { Shadow }

must only panic explicitly

// Reads the header of a record or a gap, which has to end by `top`.
pub fn read_header(shadow: Shadow, at: Address, top: Address) -> Header {
  claim if succeeds { at + result.size() <= top }

  header = Header.decode(shadow.read(at))
  if header.size() > top - at { fail Damaged { at } }
  header
}

// Each header says where the next is, so a walk would otherwise wait for every one in turn.
const words_to_prefetch = 256

// Reads a header as part of a walk through the heap, toward higher addresses.
pub fn read_next_header(shadow: Shadow, at: Address, top: Address) -> Header {
  claim if succeeds { at + result.size() <= top }

  Memory.prefetch(at + words_to_prefetch)
  read_header(shadow, at, top)
}

// Returns the address of every record. Data can look like a header, so this set is the only way to
// tell whether a link or a handle leads to a record.
pub fn find_starts(shadow: Shadow, status: Status) -> BitSet {
  claim if succeeds {
    every at: Int {
      if result.has(at) { root_at <= at < status.top }
    }
  }

  var starts = BitSet.new(), at: Address = root_at
  while at < status.top {
    header = read_next_header(shadow, at, status.top)
    if not header.is_gap {
      starts.add(at)
    } else if status.phase is not :relinking {
      fail Damaged { at }
    }

    at += header.size()
  }

  starts
}
