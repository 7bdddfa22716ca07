// Helpers for tests that cut the power, watch what's written or expect refusals.

import compactor { PersistentHeap, Record, Refusal }
import compactor/memory { Memory, PowerCut, SimulatedMemory }

// Starts again until the heap opens, and then leaves the power on. By default, it allows as many
// starts as a compaction of the whole memory could need.
pub fn open_with_one_write_at_each_start(
  edit chip: SimulatedMemory,
  most_starts: Int? = none,
) -> PersistentHeap {
  for _ in 0..(most_starts else (3 * chip.words.size + 5)) {
    chip.cut_power_after(1)
    with Memory = edit chip {
      heap = PersistentHeap.open() catch PowerCut(_) { continue }
      Memory.restore_power()
      return heap
    }
  }

  panic("recovery doesn't finish")
}

// Makes the calls, and checks that they don't try to write, to this memory or to any other.
pub fn expect_no_writes(calls: fn()) {
  tries_before = Memory.write.calls.size
  calls()
  expect Memory.write.calls.size == tries_before
}

// Makes every call that takes a handle.
pub fn expect_handle_is_refused(edit heap: PersistentHeap, record: Record, refusal: Refusal) {
  expect heap.link_count(record) fails Refusal(found) and found == refusal
  expect heap.word_count(record) fails Refusal(found) and found == refusal
  expect heap.link(record, 0) fails Refusal(found) and found == refusal
  expect heap.word(record, 0) fails Refusal(found) and found == refusal
  expect heap.words(record) fails Refusal(found) and found == refusal
  expect heap.set_word(record, 0, 3) fails Refusal(found) and found == refusal
  expect heap.set_link(record, 0, none) fails Refusal(found) and found == refusal
  expect heap.set_link(heap.root(), 0, record) fails Refusal(found) and found == refusal
  expect heap.allocate([none, record], []) fails Refusal(found) and found == refusal
  expect heap.apply([:set_word(record, 0, 3); 2]) fails Refusal(found) and found == refusal
  for spare in [0, 100] {
    expect heap.allocate_making_room([none, record], [], spare) fails Refusal(found)
      and found == refusal
  }
}
