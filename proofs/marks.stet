// What the masks and counts in marks.stet do, why marking ends, and why its marks are right.

part of marks

proof fn lowest_bit(word: u64) {
  require word != 0

  spec lowest = word.trailing_zeros()
  claim lowest < 64 and has_bit(word, lowest) by bits
  claim every k in 0..64 {
    if k < lowest { not has_bit(word, k) }
  } by bits

  claim every k in 0..64 {
    has_bit(word & (word - 1), k) == (has_bit(word, k) and k != lowest)
  } by bits
}

spec fn ones_below(word: u64, k: Int) -> Int {
  require 0 <= k < 64

  (word & ((u64(1) << k) - 1)).count_ones()
}

proof fn one_more_bit(word: u64, k: Int) {
  require 0 <= k < 63
  claim ones_below(word, k + 1) == ones_below(word, k) + Int(has_bit(word, k))
}

proof fn count_in_block(bits: [u64], block: Int, k: Int) {
  require 0 <= block < bits.size and 0 <= k < 64
  decreases k
  claim marks_before(bits, block * block_size + k)
    == marks_before(bits, block * block_size) + ones_below(bits[block], k)

  if k > 0 {
    count_in_block(bits, block, k - 1)
    one_more_bit(bits[block], k - 1)
  }
}

proof fn count_of_block(bits: [u64], block: Int) {
  require 0 <= block < bits.size
  claim marks_before(bits, (block + 1) * block_size)
    == marks_before(bits, block * block_size) + bits[block].count_ones()

  count_in_block(bits, block, 63)
  word = bits[block]
  prove word.count_ones() == ones_below(word, 63) + Int(has_bit(word, 63)) by bits
}

spec fn are_marked(pending: Pending, live: [u64], top: Int) -> Bool {
  every at in 0..live.size * block_size {
    if pending.has(at) { has_mark(live, at) and (at == root_at or at < top) }
  }
}

// Marking ends because a word never stops being taken, and each batch takes at least one more.
spec fn is_taken(live: [u64], pending: Pending, at: Int) -> Bool {
  has_mark(live, at) and not pending.has(at)
}

spec fn has_taken_all(
  live: [u64],
  pending: Pending,
  old_live: [u64],
  old_pending: Pending,
) -> Bool {
  every at in 0..live.size * block_size {
    if is_taken(old_live, old_pending, at) { is_taken(live, pending, at) }
  }
}

spec fn taken_before(live: [u64], pending: Pending, end: Int) -> Int {
  claim 0 <= result <= max(end, 0)

  if end <= 0 {
    0
  } else {
    taken_before(live, pending, end - 1) + Int(is_taken(live, pending, end - 1))
  }
}

proof fn more_are_taken(
  live: [u64],
  pending: Pending,
  old_live: [u64],
  old_pending: Pending,
  new: Int,
  end: Int,
) {
  require has_taken_all(live, pending, old_live, old_pending) and 0 <= end <= live.size * block_size
  require is_taken(live, pending, new) and not is_taken(old_live, old_pending, new)
  decreases end
  claim taken_before(live, pending, end)
    >= taken_before(old_live, old_pending, end) + Int(new < end)

  if end > 0 {
    more_are_taken(live, pending, old_live, old_pending, new, end - 1)
  }
}

// Nothing has been marked that shouldn't be, and the root has.
spec fn are_rightly_marked(heap: Snapshot, live: [u64], pending: Pending) -> Bool {
  (every at in 0..=root_at { has_mark(live, at) }) and every at in 0..live.size * block_size {
    (if has_mark(live, at) { heap.is_kept(at) }) and (if pending.has(at) { heap.is_record(at) })
  }
}

spec fn has_all_marks(live: [u64], old_live: [u64]) -> Bool {
  every at in 0..live.size * block_size {
    if has_mark(old_live, at) { has_mark(live, at) }
  }
}

spec fn is_followed(heap: Snapshot, live: [u64], at: Int) -> Bool {
  has_mark(live, at) and if heap.is_link(at) { has_mark(live, heap.target(at)) }
}

// Each record that's been taken has been followed, unless it's still in `batch[from..to]`.
spec fn are_followed(
  heap: Snapshot,
  live: [u64],
  pending: Pending,
  batch: [Address],
  from: Int,
  to: Int,
) -> Bool {
  every at in root_at..heap.top {
    if is_taken(live, pending, heap.record_of(at)) {
      is_followed(heap, live, at)
        or any index in from..to { batch.get(index) == heap.record_of(at) }
    }
  }
}

// No mark is lost, and no record but this one has been taken since.
spec fn adds_only_pending(
  heap: Snapshot,
  live: [u64],
  pending: Pending,
  old_live: [u64],
  old_pending: Pending,
  record: Int,
) -> Bool {
  every at in 0..live.size * block_size {
    (if has_mark(old_live, at) { has_mark(live, at) })
      and if is_taken(live, pending, at) {
        is_taken(old_live, old_pending, at) or heap.record_of(at) == record
      }
  }
}

proof fn one_more_is_followed(
  heap: Snapshot,
  live: [u64],
  pending: Pending,
  old_live: [u64],
  old_pending: Pending,
  batch: [Address],
  index: Int,
  count: Int,
) {
  require 0 <= index < count <= batch.size and live.size == old_live.size
  require are_followed(heap, old_live, old_pending, batch, index, count)
  require adds_only_pending(heap, live, pending, old_live, old_pending, batch[index])
  require every at in batch[index]..heap.end_of(batch[index]) { is_followed(heap, live, at) }
  claim are_followed(heap, live, pending, batch, index + 1, count)

  prove every at in root_at..heap.top { heap.record_of(heap.record_of(at)) == heap.record_of(at) }
}

spec fn is_closed(heap: Snapshot, live: [u64]) -> Bool {
  (every at in 0..=root_at { has_mark(live, at) })
    and (every start in heap.held { has_mark(live, start) })
    and every at in root_at..heap.top {
      if has_mark(live, heap.record_of(at)) { is_followed(heap, live, at) }
    }
}

proof fn near_records_are_marked(heap: Snapshot, live: [u64], record: Int, steps: Int) {
  require is_closed(heap, live)
  decreases steps
  claim if heap.is_within(record, steps) { has_mark(live, record) }

  if steps > 0 {
    prove every link in root_at..heap.top {
      if heap.is_within(heap.record_of(link), steps - 1) { has_mark(live, heap.record_of(link)) }
    } by {
      near_records_are_marked(heap, live, heap.record_of(link), steps - 1)
    }
  }
}

proof fn all_kept_are_marked(heap: Snapshot, live: [u64]) {
  require is_closed(heap, live)
  claim every at in 0..live.size * block_size {
    if heap.is_kept(at) { has_mark(live, at) }
  }

  prove every at in root_at..heap.top {
    if heap.is_kept(at) { has_mark(live, at) }
  } by {
    prove every steps: snapshot.Steps {
      if heap.is_within(heap.record_of(at), steps.count) { has_mark(live, heap.record_of(at)) }
    } by {
      near_records_are_marked(heap, live, heap.record_of(at), steps.count)
    }
  }
}
