// Finds the words that are reachable, and works out where each will be once the gaps are closed.
//
// This only reads the memory. Its tables have an entry for each block of 64 words, so their size
// doesn't depend on how the records are linked.

part proofs/marks

import bitset { BitSet }
import ./layout { Address, Damaged, Status, nowhere, root_at }
import ./memory { Memory }
import ./records
import ./shadow { Shadow, reads_agree }
import ./snapshot { Snapshot }
import ./stages { is_in_place }

const block_size = 64
const max_blocks = layout.max_words / block_size + 1

// This many records are fetched at once, so that their cache misses overlap.
const batch_size = 32

pub type Marks {
  live: List<u64>,         // A bit for each word that's kept.
  live_before: List<u32>,  // How many words are kept in all the earlier blocks.
}
  claim @live_before.size == @live.size <= max_blocks
  claim every block, count in @live_before { count == marks_before(@live, block * block_size) }

pub spec fn Marks.has(self, at: Int) -> Bool { has_mark(@live, at) }
pub spec fn Marks.count_before(self, at: Int) -> Int { marks_before(@live, at) }
pub spec fn Marks.covers(self, at: Int) -> Bool { at < @live.size * block_size }

// Just the words that have to be kept are marked, and each is given its destination.
pub spec fn Marks.are_right(self, heap: Snapshot) -> Bool {
  @covers(heap.top) and every at in 0..@live.size * block_size {
    @has(at) == heap.is_kept(at) and @count_before(at) == heap.destination(at)
  }
}

// Marks every record that links lead to from the root, or from one of the `held` records, and those
// too. `starts` has the address of each record.
pub fn Marks.find(shadow: Shadow, status: Status, starts: BitSet, held: [Address] = []) -> Marks {
  proved require every at: Int {
    if starts.has(at) { at < status.top }
  }

  claim terminates
  claim before Memory.read(at) { at <= root_at or at < status.top }
  claim if succeeds {
    result.covers(status.top) and every record in held { result.covers(record) }
  }

  spec heap = shadow.original
  spec can_find_marks = can_mark(shadow, status, starts)
    and heap.held == held
    and every record in held { heap.is_target(record) }
  claim if reads_agree() and can_find_marks { succeeds and result.are_right(heap) }

  block_count = status.top / block_size + 1
  var live = List.filled(block_count, u64(0)), pending = Pending.new(block_count)
  set_bits(edit live, 0, root_at + 1)
  pending.add(root_at)
  proof if can_find_marks { snapshot.root_is_kept(heap) }
  mark_pending(shadow, status, starts, edit live, edit pending)

  // These come second, so that they don't change which damage is found first.
  proof snapshot.held_are_kept(heap)
  for index, record in held {
    invariant are_marked(pending, live, status.top) and pending.bits.size == live.size
    invariant if reads_agree() and can_find_marks {
      are_rightly_marked(heap, live, pending)
        and are_followed(heap, live, pending, [], 0, 0)
        and every done in 0..index { has_mark(live, held[done]) }
    }

    if record == nowhere { continue }
    if not starts.has(record) { fail Damaged { at: record } }
    if not is_set(live, record) {
      set_bit(edit live, record)
      pending.add(record)
    }
  }

  mark_pending(shadow, status, starts, edit live, edit pending)
  proof if reads_agree() and can_find_marks { all_kept_are_marked(heap, live) }

  Marks { live_before: running_counts(live), live }
}

pub fn Marks.is_live(self, at: Address) -> Bool {
  proved require @covers(at)
  claim result == @has(at)

  is_set(@live, at)
}

// Returns the first live word after the dead one at `from`, if there is one.
pub fn Marks.next_live(self, from: Address) -> Address? {
  proved require @covers(from)
  claim if result is some(next) { from <= next and @has(next) }
  claim every at in from..(result else @live.size * block_size) { not @has(at) }

  var block = from / block_size, bits = @live[block] & ~(bit(from) - 1)
  while bits == 0 {
    invariant every k in 0..64 {
      has_bit(bits, k) == (has_bit(@live[block], k) and from <= block * block_size + k)
    }

    decreases @live.size - block

    block += 1
    bits = try @live.get(block)
  }

  block * block_size + bits.trailing_zeros()
}

// A live word's new address is the number of live words before it. That leaves `nowhere` as it is.
pub fn Marks.destination(self, at: Address) -> Address {
  proved require @covers(at)
  claim result == @count_before(at)

  proof count_in_block(@live, at / block_size, at % block_size)
  Int(@live_before[at / block_size]) + (@live[at / block_size] & (bit(at) - 1)).count_ones()
}

// Marks the pending records, and all that they lead to.
fn mark_pending(
  shadow: Shadow,
  status: Status,
  starts: BitSet,
  edit live: [u64],
  edit pending: Pending,
) {
  proved require root_at < live.size * block_size and status.top < live.size * block_size
  proved require pending.bits.size == live.size
  proved require every at: Int {
    if starts.has(at) { at < status.top }
  }

  proved require are_marked(pending, live, status.top)
  claim terminates
  claim before Memory.read(at) { at <= root_at or at < status.top }
  claim pending.bits.size == live.size
  claim if succeeds {
    every at in 0..live.size * block_size { not pending.has(at) }
  }

  spec heap = shadow.original
  spec can_mark_pending = can_mark(shadow, status, starts)
    and are_rightly_marked(heap, old live, old pending)
    and are_followed(heap, old live, old pending, [], 0, 0)
  claim if reads_agree() and can_mark_pending {
    succeeds
      and are_rightly_marked(heap, live, pending)
      and are_followed(heap, live, pending, [], 0, 0)
      and has_all_marks(live, old live)
  }

  var batch: [Address; batch_size] = [nowhere; batch_size]
  while not pending.blocks.is_empty() {
    invariant if reads_agree() and can_mark_pending {
      are_rightly_marked(heap, live, pending)
        and are_followed(heap, live, pending, batch, 0, 0)
        and has_all_marks(live, old live)
    }

    invariant are_marked(pending, live, status.top)
    decreases live.size * block_size - taken_before(live, pending, live.size * block_size)

    spec live_at_start = live
    spec pending_at_start = pending
    var count = 0
    while count < batch_size and pending.take_one() is some(record) {
      invariant if reads_agree() and can_mark_pending {
        are_followed(heap, live, pending, batch, 0, count)
      }

      invariant every index in 0..count { pending_at_start.has(batch[index]) }
      invariant every at in 0..live.size * block_size {
        if pending.has(at) { pending_at_start.has(at) }
      }

      invariant if count == 0 {
        not pending.blocks.is_empty()
      } else {
        pending_at_start.has(batch[0]) and not pending.has(batch[0])
      }

      Memory.prefetch(record)
      batch[count] = record
      count += 1
    }

    for index, record in batch[..count] {
      invariant if reads_agree() and can_mark_pending {
        are_rightly_marked(heap, live, pending)
          and are_followed(heap, live, pending, batch, index, count)
          and has_all_marks(live, old live)
      }

      // The batch's first record stays taken, which is why the outer loop ends.
      invariant is_taken(live, pending, batch[0])
        and has_taken_all(live, pending, live_at_start, pending_at_start)

      spec live_before = live
      spec pending_before = pending
      mark_record(shadow, record, status, starts, edit live, edit pending)
      proof if reads_agree() and can_mark_pending {
        one_more_is_followed(heap, live, pending, live_before, pending_before, batch, index, count)
      }
    }

    proof more_are_taken(
      live,
      pending,
      live_at_start,
      pending_at_start,
      batch[0],
      live.size * block_size,
    )
  }
}

// Marks all of a record's words, and the first word of each record that it links to.
fn mark_record(
  shadow: Shadow,
  record: Address,
  status: Status,
  starts: BitSet,
  edit live: [u64],
  edit pending: Pending,
) {
  proved require status.top < live.size * block_size and pending.bits.size == live.size
  proved require every at: Int {
    if starts.has(at) { at < status.top }
  }

  proved require are_marked(pending, live, status.top)
  claim pending.bits.size == live.size
  claim if succeeds {
    are_marked(pending, live, status.top) and has_taken_all(live, pending, old live, old pending)
  }

  spec heap = shadow.original
  spec can_mark_record = can_mark(shadow, status, starts)
    and are_rightly_marked(heap, old live, old pending)
    and heap.is_record(record)
    and heap.is_kept(record)
  claim if reads_agree() and can_mark_record {
    succeeds
      and are_rightly_marked(heap, live, pending)
      and adds_only_pending(heap, live, pending, old live, old pending, record)
      and every at in record..heap.end_of(record) { is_followed(heap, live, at) }
  }

  proof if can_mark_record {
    snapshot.whole_record(heap, record)
    stages.header_after_relinking(heap, record)
  }

  header = records.read_header(shadow, record, status.top)
  set_bits(edit live, record, record + header.size())
  for at in record + 1..record + 1 + header.links {
    invariant if reads_agree() and can_mark_record {
      are_rightly_marked(heap, live, pending)
        and adds_only_pending(heap, live, pending, old live, old pending, record)
        and (every word in record..heap.end_of(record) { has_mark(live, word) })
        and every link in record + 1..at { has_mark(live, heap.target(link)) }
    }

    proof if reads_agree() and can_mark_record {
      snapshot.target_is_kept(heap, at)
      stages.link_after_relinking(heap, at, shadow.image.word(at))
    }

    target = layout.link_target(shadow.read(at), status.epoch)
    if target == nowhere { continue }
    if not starts.has(target) { fail Damaged { at } }
    if not is_set(live, target) {
      set_bit(edit live, target)
      pending.add(target)
    }
  }
}

fn bit(at: Address) -> u64 { u64(1) << (at % block_size) }

inline fn is_set(bits: [u64], at: Address) -> Bool {
  proved require at < bits.size * block_size
  claim result == has_mark(bits, at)

  (bits[at / block_size] & bit(at)) != 0
}

inline fn set_bit(edit bits: [u64], at: Address) {
  proved require at < bits.size * block_size
  claim every other in 0..bits.size * block_size {
    has_mark(bits, other) == (other == at or has_mark(old bits, other))
  }

  bits[at / block_size] |= bit(at)
}

fn set_bits(edit bits: [u64], from: Address, to: Address) {
  require from < to
  proved require to <= bits.size * block_size
  claim every at in 0..bits.size * block_size {
    has_mark(bits, at) == (has_mark(old bits, at) or from <= at < to)
  }

  first = from / block_size
  last = (to - 1) / block_size
  from_first = ~(bit(from) - 1)
  through_last = bit(to - 1) | (bit(to - 1) - 1)
  if first == last {
    bits[first] |= from_first & through_last
  } else {
    bits[first] |= from_first
    bits[first + 1..last].fill(u64.max_value())
    bits[last] |= through_last
  }
}

fn running_counts(bits: [u64]) -> List<u32> {
  proved require bits.size <= max_blocks
  claim result.size == bits.size
  claim every block, count in result { count == marks_before(bits, block * block_size) }

  var counts = List.filled(bits.size, u32(0))
  for block in 1..bits.size {
    proof count_of_block(bits, block - 1)
    counts[block] = counts[block - 1] + u32(bits[block - 1].count_ones())
  }

  counts
}

// The records that have been found, but whose links haven't been followed. A stack of addresses
// could grow to a good part of the heap's size. This one holds blocks, and each at most once.
type Pending { bits: List<u64>, blocks: List<u32> }
  claim @bits.size <= max_blocks
  claim every block in @blocks { block < @bits.size and @bits[block] != 0 }
  claim every block, word in @bits { word == 0 or @blocks.has(u32(block)) }
  claim every j in 0..@blocks.size {
    every i in 0..j { @blocks[i] != @blocks[j] }
  }

spec fn Pending.has(self, at: Int) -> Bool { has_mark(@bits, at) }

fn Pending.new(block_count: Size) -> Pending {
  proved require block_count <= max_blocks
  claim result.bits.size == block_count
  claim every at in 0..block_count * block_size { not result.has(at) }

  Pending { bits: List.filled(block_count, u64(0)), blocks: [] }
}

fn Pending.add(edit self, record: Address) {
  proved require record < @bits.size * block_size
  claim @bits.size == old @bits.size
  claim every at in 0..@bits.size * block_size { @has(at) == (at == record or (old self).has(at)) }

  block = record / block_size
  if @bits[block] == 0 { @blocks.push(u32(block)) }
  @bits[block] |= bit(record)
}

fn Pending.take_one(edit self) -> Address? {
  claim @bits.size == old @bits.size
  claim (result is none) == (old @blocks).is_empty()
  claim if result is some(record) { (old self).has(record) }
  claim every at in 0..@bits.size * block_size {
    @has(at) == ((old self).has(at) and result != some(at))
  }

  block = Int(try @blocks.last())
  bits = @bits[block]
  proof lowest_bit(bits)
  @bits[block] = bits & (bits - 1)
  if @bits[block] == 0 { _ = @blocks.pop() }
  block * block_size + bits.trailing_zeros()
}

pub spec fn can_mark(shadow: Shadow, status: Status, starts: BitSet) -> Bool {
  is_in_place(shadow.original, shadow.image, status)
    and records.are_starts(starts, shadow.original, status, status.top)
}

spec fn has_mark(bits: [u64], at: Int) -> Bool {
  0 <= at < bits.size * block_size and has_bit(bits[at / block_size], at % block_size)
}

spec fn marks_before(bits: [u64], at: Int) -> Int {
  claim 0 <= result <= max(at, 0)

  if at <= 0 { 0 } else { marks_before(bits, at - 1) + Int(has_mark(bits, at - 1)) }
}
