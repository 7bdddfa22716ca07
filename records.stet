// Finds the records in a memory, without trusting what's there.

import bitset { BitSet }
import ./layout { Address, Damaged, Header, root_at }
import ./memory { Memory }

must only panic explicitly

// Reads the header of a record or a gap, which has to end by `top`.
pub fn read_header(at: Address, top: Address) -> Header {
  claim if succeeds { at + result.size() <= top }

  header = Header.decode(Memory.read(at))
  if header.size() > top - at { fail Damaged { at } }
  header
}

// Returns the address of every record. Data can look like a header, so this set is the only way to
// tell whether a link or a handle leads to a record.
pub fn find_starts(top: Address) -> BitSet {
  var starts = BitSet.new(), at: Address = root_at
  while at < top {
    header = read_header(at, top)
    if header.is_gap { fail Damaged { at } }
    starts.add(at)
    at += header.size()
  }

  starts
}
