// A controller formats its memory if `open` says that it's unformatted. So word 0, which holds the
// signature, decides whether the records are kept.

import compactor { Damaged, PersistentHeap }
import compactor/memory { Memory, SimulatedMemory }

with Memory = SimulatedMemory.new(64)

fn format_with_recipe() {
  var heap = PersistentHeap.format(1)
  heap.set_link(heap.root(), 0, heap.allocate([], [845, 45]))
}

fn expect_opens_with_recipe() {
  heap = PersistentHeap.open()
  recipe = heap.link(heap.root(), 0) else panic("the recipe was lost")
  expect heap.words(recipe) == [845, 45] and recipe.address == 5 and heap.free_words() == 56
}

fn expect_signature_is_damaged() {
  writes_before = Memory.writes
  expect PersistentHeap.open() fails Damaged { at: 0 }
  expect Memory.writes == writes_before
}

test "one wrong bit in the signature is damage, and the records are still there" {
  format_with_recipe()
  bit = u64(1) << each(0..64)
  Memory.write(0, Memory.read(0) ^ bit)
  expect_signature_is_damaged()

  Memory.write(0, Memory.read(0) ^ bit)
  expect_opens_with_recipe()
}
