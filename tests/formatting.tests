// Starting a heap, whatever the memory held.

import compactor { PersistentHeap, Refusal }
import compactor/memory { Memory, PowerCut, SimulatedMemory }
import ./plant { expect_opens_with_recipe, format_with_recipe }

with Memory = SimulatedMemory.new(16)

test "the root has to fit" {
  expect PersistentHeap.format(13) fails Refusal.full
  expect PersistentHeap.format(12).free_words() == 0
}

test "a new root's links stay empty, whatever the memory held" (word: u64) {
  with Memory = SimulatedMemory.of(List.filled(16, each(word, 0x3_0000_0003, u64.max_value()))) {
    var heap = PersistentHeap.format(2)
    expect Memory.words[4..6] == [0, 0]

    // Each compaction switches the links to their other halves.
    for _ in 0..3 {
      expect heap.link(heap.root(), 0) is none and heap.link(heap.root(), 1) is none
      expect heap.compact() == 0
    }
  }
}

type HugeMemory {}

HugeMemory is Memory {
  fn size(self) -> Size { 1 << 32 }
  fn read(self, _at: Size) -> u64 { 0 }
  fn prefetch(self, _at: Int) {}
  fn write(self, _at: Size, _word: u64) { panic("nothing should be written") }
}

test "a memory with more words than a link can address is refused" with Memory = HugeMemory {} {
  expect PersistentHeap.format(1) fails Refusal.memory_too_large
  expect PersistentHeap.open() fails Refusal.memory_too_large
}

test "a format that's cut leaves the old heap, the new one or none, and never damage" {
  blank = each(0, u64.max_value())
  for at in 0..16 { Memory.write(at, blank) }
  had_heap = each(false, true)
  if had_heap { format_with_recipe() }

  // The last of the format's six writes is the signature.
  writes = each(0..=6)
  Memory.cut_power_after(writes)
  expect PersistentHeap.format(2) fails PowerCut {}

  if writes == 6 {
    heap = PersistentHeap.open()
    expect heap.link_count(heap.root()) == 2 and heap.free_words() == 10
  } else if writes == 0 and had_heap {
    expect_opens_with_recipe()
  } else {
    expect PersistentHeap.open() fails Refusal.not_formatted
  }
}
