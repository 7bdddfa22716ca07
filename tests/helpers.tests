// Helpers for tests that cut the power, or watch what's written.

import compactor { PersistentHeap }
import compactor/memory { Memory, PowerCut, SimulatedMemory }

// Starts again until the heap opens, and then leaves the power on. By default, it allows as many
// starts as a compaction of the whole memory could need.
pub fn open_with_one_write_at_each_start(
  edit chip: SimulatedMemory,
  most_starts: Int? = none,
) -> PersistentHeap {
  for _ in 0..(most_starts else (3 * chip.words.size + 5)) {
    chip.cut_power_after(1)
    with Memory = edit chip {
      heap = PersistentHeap.open() catch PowerCut(_) { continue }
      Memory.restore_power()
      return heap
    }
  }

  panic("recovery doesn't finish")
}

// Makes the calls, and checks that they don't try to write, to this memory or to any other.
pub fn expect_no_writes(calls: fn()) {
  tries_before = Memory.write.calls.size
  calls()
  expect Memory.write.calls.size == tries_before
}
