// The small heaps that the tests share. A plant has a recipe, a list of waiting batches and a list
// of finished ones.

import compactor { Change, PersistentHeap, Record }
import compactor/memory { Memory }

// The root's links, and a batch's.
pub const waiting = 0
pub const finished = 1
pub const next = 0
pub const batch_recipe = 1

// Takes 27 words, of which 6 are garbage.
pub fn new_plant() -> PersistentHeap {
  var heap = PersistentHeap.format(2)
  _ = heap.allocate([], [1, 2, 3, 4, 5])
  recipe = heap.allocate([], [845, 45])
  heap.set_link(heap.root(), finished, heap.allocate([none, recipe], [103]))
  last = heap.allocate([none, recipe], [105])
  heap.set_link(heap.root(), waiting, heap.allocate([last, recipe], [104]))
  heap
}

pub fn follow(heap: PersistentHeap, record: Record, index: Int) -> Record {
  heap.link(record, index) else panic("the link is empty")
}

pub data Handles {
  root: Record,
  recipe: Record,
  batch_103: Record,
  batch_104: Record,
  batch_105: Record,
}

// Finds the records of a plant whose lists are as new.
pub fn find_handles(heap: PersistentHeap) -> Handles {
  batch_104 = follow(heap, heap.root(), waiting)
  Handles {
    root: heap.root(),
    recipe: follow(heap, batch_104, batch_recipe),
    batch_103: follow(heap, heap.root(), finished),
    batch_104,
    batch_105: follow(heap, batch_104, next),
  }
}

// The group that moves batch 104 to the front of the finished list.
pub fn Handles.move(self) -> List<Change> {
  [
    :set_link(@root, waiting, @batch_105),
    :set_link(@batch_104, next, @batch_103),
    :set_link(@root, finished, @batch_104),
  ]
}

// Reads a list, and checks that each batch leads to this recipe.
pub fn batch_numbers(heap: PersistentHeap, list: Int, recipe: [u64] = [845, 45]) -> List<u64> {
  var numbers = List<u64>(), link = heap.link(heap.root(), list)
  while link is some(batch) {
    numbers.push(heap.word(batch, 0))
    expect heap.words(follow(heap, batch, batch_recipe)) == recipe
    link = heap.link(batch, next)
  }

  numbers
}

pub fn expect_lists_are_as_new(heap: PersistentHeap) {
  expect batch_numbers(heap, waiting) == [104, 105] and batch_numbers(heap, finished) == [103]
}

// Starts a heap of 8 words, whose root has one link, to a recipe. Returns that recipe.
pub fn format_with_recipe() -> ignorable Record {
  var heap = PersistentHeap.format(1)
  recipe = heap.allocate([], [845, 45])
  heap.set_link(heap.root(), 0, recipe)
  recipe
}

pub fn expect_opens_with_recipe() {
  heap = PersistentHeap.open()
  recipe = heap.link(heap.root(), 0) else panic("the recipe was lost")
  expect heap.words(recipe) == [845, 45] and recipe.address == 5
  expect heap.free_words() == Memory.size() - 8
}

// Fills a memory of 16 words. The root leads to a batch, and that to its recipe, with an
// unreachable record before each.
pub fn heap_with_garbage() -> PersistentHeap {
  var heap = PersistentHeap.format(1)
  _ = heap.allocate([], [])
  recipe = heap.allocate([], [850, 45, 60])
  _ = heap.allocate([recipe], [9])
  heap.set_link(heap.root(), 0, heap.allocate([recipe], [7]))
  heap
}

pub fn expect_compacted(heap: PersistentHeap) {
  batch = heap.link(heap.root(), 0) else panic("the batch was lost")
  recipe = heap.link(batch, 0) else panic("the recipe was lost")
  expect heap.words(batch) == [7] and heap.words(recipe) == [850, 45, 60]
  expect recipe.address == 5 and batch.address == 9 and heap.free_words() == 4
}
