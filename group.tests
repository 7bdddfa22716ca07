// These write each log by hand, word for word, since a memory outlives the program that wrote it.

import ./compactor { PersistentHeap, Refusal }
import ./memory { Memory, PowerCut, SimulatedMemory }
import ./tests/helpers { expect_no_writes }

const idle: u64 = 0x0000_0000_0000_0008
const applying: u64 = 0xc000_0000_0000_0008
const head: u64 = 0x4752_5550_0000_0000

// The root's link is at word 4, and the recipe [845, 45] has its header at word 5. The group links
// the two, sets the recipe's first word to 900, and then sets it to 860.
fn unfinished_group() -> SimulatedMemory {
  heap: List<u64> = [layout.signature, applying, 0, 0x1_0000_0000, 0, 2, 845, 45]
  SimulatedMemory.of(heap + [head + 3, 6, 860, 6, 900, 4, 0x5_0000_0005])
}

with Memory = unfinished_group()

fn expect_finished() {
  heap = PersistentHeap.open()
  recipe = heap.link(heap.root(), 0) else panic("the group links the recipe")
  expect heap.words(recipe) == [860, 45] and heap.free_words() == 7 and Memory.read(1) == idle
}

test "opening the heap finishes a group, and only once" {
  expect_finished()
  expect Memory.writes == 8
  expect_finished()
  expect Memory.writes == 8
}

test "recovery finishes with one write at each start, though a word is set twice" {
  for _ in 0..7 {
    Memory.cut_power_after(1)
    expect PersistentHeap.open() fails PowerCut {}
  }

  expect_finished()
}

test "a log that can't be right is reported, and no heap is handed out" {
  (at, word, found_at) = each(
    (8, u64(3), 1),           // There's no log.
    (8, head + 4, 8),         // It runs past the end of the memory.
    (13, 3, 13),              // An entry names the root's header,
    (11, 1, 11),              // or the status,
    (9, 8, 9),                // or the log,
    (9, u64.max_value(), 9),  // or no word at all.
  )

  Memory.write(at, word)
  for _ in 0..2 {
    expect PersistentHeap.open() fails Damaged { at: found } and found == found_at
  }
}

test "a finished group's log doesn't hide damage to the status" {
  expect_finished()
  Memory.write(1, applying)
  expect_no_writes(() => { expect PersistentHeap.open() fails Damaged { at: 1 } })
}

test "a format discards an unfinished group, and the old heap's handles" {
  old_root = with Memory = unfinished_group() { PersistentHeap.open().root() }
  _ = PersistentHeap.format(1)
  heap = PersistentHeap.open()
  expect heap.link(heap.root(), 0) is none and heap.free_words() == 10
  expect heap.link(old_root, 0) fails Refusal.stale_record
}
