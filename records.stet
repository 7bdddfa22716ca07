// Finds the records in a memory, without trusting what's there.

import bitset { BitSet }
import ./layout { Address, Damaged, Header, Status, root_at }
import ./memory { Memory }
import ./shadow { Shadow, reads_agree }
import ./snapshot { Snapshot }
import ./stages { is_in_place }

must only panic explicitly

// Reads the header of a record or a gap, which has to end by `top`.
pub fn read_header(shadow: Shadow, at: Address, top: Address) -> Header {
  claim if succeeds { at + result.size() <= top }

  header = Header.decode(shadow.read(at))
  if header.size() > top - at { fail Damaged { at } }
  header
}

// Each header says where the next is, so a walk would otherwise wait for every one in turn.
const words_to_prefetch = 256

// Reads a header as part of a walk through the heap, toward higher addresses.
pub fn read_next_header(shadow: Shadow, at: Address, top: Address) -> Header {
  claim if succeeds { at + result.size() <= top }

  Memory.prefetch(at + words_to_prefetch)
  read_header(shadow, at, top)
}

// Returns the address of every record. Data can look like a header, so this set is the only way to
// tell whether a link or a handle leads to a record.
pub fn find_starts(shadow: Shadow, status: Status) -> BitSet {
  claim if succeeds {
    every at: Int {
      if result.has(at) { root_at <= at < status.top }
    }
  }

  spec heap = shadow.original
  spec can_walk = is_in_place(heap, shadow.image, status)
  claim if reads_agree() and can_walk { succeeds and are_starts(result, heap, status, heap.top) }

  var starts = BitSet.new(), at: Address = root_at
  while at < status.top {
    invariant root_at <= at and every start: Int {
      if starts.has(start) { root_at <= start < min(at, status.top) }
    }

    invariant if reads_agree() and can_walk {
      (at == heap.top or heap.is_record(at)) and are_starts(starts, heap, status, at)
    }

    proof if reads_agree() and can_walk {
      snapshot.whole_record(heap, at)
      stages.header_after_relinking(heap, at)
    }

    header = read_next_header(shadow, at, status.top)
    if not header.is_gap {
      starts.add(at)
    } else if status.phase is not :relinking {
      fail Damaged { at }
    }

    at += header.size()
  }

  starts
}

// The set has just the records before `end`, but may lack a dead one that's now part of a gap.
pub spec fn are_starts(starts: BitSet, heap: Snapshot, status: Status, end: Int) -> Bool {
  every at in root_at..end {
    starts.has(at) == heap.is_record(at) or status.phase is :relinking and not heap.is_kept(at)
  }
}
