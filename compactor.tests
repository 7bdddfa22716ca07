// Adding, reading and changing records. Each other subject has a file in tests/.

import ./memory { SimulatedMemory }

with Memory = SimulatedMemory.new(16)

test "records and links are still there when the heap is opened again" {
  var heap = PersistentHeap.format(2)
  recipe = heap.allocate([], [850, 45])
  batch = heap.allocate([recipe, none], [7])
  heap.set_link(heap.root(), 1, batch)
  heap.set_word(recipe, 1, 60)

  reopened = PersistentHeap.open()
  expect reopened.link(reopened.root(), 0) is none and reopened.link(reopened.root(), 1) == batch
  expect reopened.link_count(batch) == 2 and reopened.word_count(batch) == 1
  expect reopened.link(batch, 0) == recipe and reopened.word(batch, 0) == 7
  expect reopened.words(recipe) == [850, 60]
}

test "the last word can be used, and no more" {
  var heap = PersistentHeap.format(1)
  expect heap.free_words() == 11
  expect heap.allocate([none], [0; 10]) fails Refusal.full
  _ = heap.allocate([none], [0; 9])
  expect heap.free_words() == 0
  expect heap.allocate([], []) fails Refusal.full
}

test "an index can't reach outside its part of a record" {
  var heap = PersistentHeap.format(0)
  record = heap.allocate([none], [5])
  index = each(-1, 1, Int.max_value())
  expect heap.link(record, index) fails Refusal.out_of_range
  expect heap.word(record, index) fails Refusal.out_of_range
  expect heap.set_link(record, index, record) fails Refusal.out_of_range
  expect heap.set_word(record, index, 1) fails Refusal.out_of_range
}

test "a record that's cut short doesn't exist" {
  var heap = PersistentHeap.format(1)
  writes = each(0..=5)
  Memory.cut_power_after(writes)
  expect heap.allocate([heap.root()], [5, 6]) fails PowerCut {}
  expect PersistentHeap.open().free_words() == if writes < 5 { 11 } else { 7 }
}
