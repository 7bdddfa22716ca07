// Finds the words that are reachable, and works out where each will be once the gaps are closed.
//
// This only reads the memory. Its tables have an entry for each block of 64 words, so their size
// doesn't depend on how the records are linked.

import bitset { BitSet }
import ./layout { Address, Damaged, Status, nowhere, root_at }
import ./memory { Memory }
import ./records

const block_size = 64

// This many records are fetched at once, so that their cache misses overlap.
const batch_size = 32

pub type Marks {
  live: List<u64>,         // A bit for each word that's kept.
  live_before: List<u32>,  // How many words are kept in all the earlier blocks.
}

// Marks every record that links lead to from the root. `starts` has the address of each record.
pub fn Marks.find(status: Status, starts: BitSet) -> Marks {
  block_count = status.top / block_size + 1
  var live = List.filled(block_count, u64(0)), pending = Pending.new(block_count)
  set_bits(edit live, 0, root_at + 1)
  pending.add(root_at)

  var batch: [Address; batch_size] = [nowhere; batch_size]
  while not pending.blocks.is_empty() {
    var count = 0
    while count < batch_size and pending.take_one() is some(record) {
      Memory.prefetch(record)
      batch[count] = record
      count += 1
    }

    for record in batch[..count] { mark_record(record, status, starts, edit live, edit pending) }
  }

  Marks { live_before: running_counts(live), live }
}

pub fn Marks.is_live(self, at: Address) -> Bool { (@live[at / block_size] & bit(at)) != 0 }

// Returns the first live word after the dead one at `from`, if there is one.
pub fn Marks.next_live(self, from: Address) -> Address? {
  var block = from / block_size, bits = @live[block] & ~(bit(from) - 1)
  while bits == 0 {
    block += 1
    bits = try @live.get(block)
  }

  block * block_size + bits.trailing_zeros()
}

// A live word's new address is the number of live words before it. That leaves `nowhere` as it is.
pub fn Marks.destination(self, at: Address) -> Address {
  Int(@live_before[at / block_size]) + (@live[at / block_size] & (bit(at) - 1)).count_ones()
}

// Marks all of a record's words, and the first word of each record that it links to.
fn mark_record(
  record: Address,
  status: Status,
  starts: BitSet,
  edit live: [u64],
  edit pending: Pending,
) {
  header = records.read_header(record, status.top)
  set_bits(edit live, record, record + header.size())
  for at in record + 1..record + 1 + header.links {
    target = layout.link_target(Memory.read(at), status.epoch)
    if target == nowhere { continue }
    if not starts.has(target) { fail Damaged { at } }
    if (live[target / block_size] & bit(target)) == 0 {
      live[target / block_size] |= bit(target)
      pending.add(target)
    }
  }
}

fn bit(at: Address) -> u64 { u64(1) << (at % block_size) }

fn set_bits(edit bits: [u64], from: Address, to: Address) {
  require from < to

  first = from / block_size
  last = (to - 1) / block_size
  from_first = ~(bit(from) - 1)
  through_last = bit(to - 1) | (bit(to - 1) - 1)
  if first == last {
    bits[first] |= from_first & through_last
  } else {
    bits[first] |= from_first
    bits[first + 1..last].fill(u64.max_value())
    bits[last] |= through_last
  }
}

fn running_counts(bits: [u64]) -> List<u32> {
  var counts = List.filled(bits.size, u32(0))
  for block in 1..bits.size {
    counts[block] = counts[block - 1] + u32(bits[block - 1].count_ones())
  }

  counts
}

// The records that have been found, but whose links haven't been followed. A stack of addresses
// could grow to a good part of the heap's size. This one holds blocks, and each at most once.
type Pending { bits: List<u64>, blocks: List<u32> }

fn Pending.new(block_count: Size) -> Pending {
  Pending { bits: List.filled(block_count, u64(0)), blocks: [] }
}

fn Pending.add(edit self, record: Address) {
  block = record / block_size
  if @bits[block] == 0 { @blocks.push(u32(block)) }
  @bits[block] |= bit(record)
}

fn Pending.take_one(edit self) -> Address? {
  block = Int(try @blocks.last())
  bits = @bits[block]
  @bits[block] = bits & (bits - 1)
  if @bits[block] == 0 { _ = @blocks.pop() }
  block * block_size + bits.trailing_zeros()
}
