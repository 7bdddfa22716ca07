// A small heap with a recipe, a list of waiting batches and a list of finished ones.

import compactor { PersistentHeap, Record }

// The root's links, and a batch's.
pub const waiting = 0
pub const finished = 1
pub const next = 0
pub const batch_recipe = 1

// Takes 27 words, of which 6 are garbage.
pub fn new_plant() -> PersistentHeap {
  var heap = PersistentHeap.format(2)
  _ = heap.allocate([], [1, 2, 3, 4, 5])
  recipe = heap.allocate([], [845, 45])
  heap.set_link(heap.root(), finished, heap.allocate([none, recipe], [103]))
  last = heap.allocate([none, recipe], [105])
  heap.set_link(heap.root(), waiting, heap.allocate([last, recipe], [104]))
  heap
}

pub fn follow(heap: PersistentHeap, record: Record, index: Int) -> Record {
  heap.link(record, index) else panic("the link is empty")
}

// Reads a list, and checks each batch's recipe.
pub fn batch_numbers(heap: PersistentHeap, list: Int) -> List<u64> {
  var numbers = List<u64>(), link = heap.link(heap.root(), list)
  while link is some(batch) {
    numbers.push(heap.word(batch, 0))
    expect heap.words(follow(heap, batch, batch_recipe)) == [845, 45]
    link = heap.link(batch, next)
  }

  numbers
}

pub fn expect_lists_are_as_new(heap: PersistentHeap) {
  expect batch_numbers(heap, waiting) == [104, 105] and batch_numbers(heap, finished) == [103]
}
