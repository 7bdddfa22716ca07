// Groups of changes, in a plant that keeps a list of waiting batches and a list of finished ones.

import compactor { Change, PersistentHeap, Record, Refusal }
import compactor/memory { Memory, SimulatedMemory }

// The root's links, and a batch's.
const waiting = 0
const finished = 1
const next = 0
const batch_recipe = 1

with Memory = SimulatedMemory.new(64)

// Takes 21 words, and 4 more with garbage.
fn new_plant(has_garbage: Bool = false) -> PersistentHeap {
  var heap = PersistentHeap.format(2)
  if has_garbage { _ = heap.allocate([], [1, 2, 3]) }
  recipe = heap.allocate([], [845, 45])
  heap.set_link(heap.root(), finished, heap.allocate([none, recipe], [103]))
  last = heap.allocate([none, recipe], [105])
  heap.set_link(heap.root(), waiting, heap.allocate([last, recipe], [104]))
  heap
}

data Handles {
  root: Record,
  recipe: Record,
  batch_103: Record,
  batch_104: Record,
  batch_105: Record,
}

fn follow(heap: PersistentHeap, record: Record, index: Int) -> Record {
  heap.link(record, index) else panic("the link is empty")
}

// Finds the records of a plant in which nothing has moved yet.
fn find_handles(heap: PersistentHeap) -> Handles {
  batch_104 = follow(heap, heap.root(), waiting)
  Handles {
    root: heap.root(),
    recipe: follow(heap, batch_104, batch_recipe),
    batch_103: follow(heap, heap.root(), finished),
    batch_104,
    batch_105: follow(heap, batch_104, next),
  }
}

fn Handles.move(self) -> List<Change> {
  [
    :set_link(@root, waiting, @batch_105),
    :set_link(@batch_104, next, @batch_103),
    :set_link(@root, finished, @batch_104),
  ]
}

data View { waiting: List<u64>, finished: List<u64>, recipe: List<u64> }

const at_first = View { waiting: [104, 105], finished: [103], recipe: [845, 45] }
const moved = View { waiting: [105], finished: [104, 103], recipe: [845, 45] }

fn batch_numbers(heap: PersistentHeap, list: Int) -> List<u64> {
  var numbers = List<u64>(), link = heap.link(heap.root(), list)
  while link is some(batch) {
    numbers.push(heap.word(batch, 0))
    link = heap.link(batch, next)
  }

  numbers
}

// Reads the plant, and checks that the handles still work.
fn view(heap: PersistentHeap, handles: Handles) -> View {
  batches = [handles.batch_103, handles.batch_104, handles.batch_105]
  expect batches.map(batch => heap.word(batch, 0)) == [103, 104, 105]
  expect batches.all(batch => heap.link(batch, batch_recipe) == handles.recipe)
  View {
    waiting: batch_numbers(heap, waiting),
    finished: batch_numbers(heap, finished),
    recipe: heap.words(handles.recipe),
  }
}

fn expect_refused(edit heap: PersistentHeap, changes: [Change], refusal: Refusal) {
  writes_before = Memory.writes
  expect heap.apply(changes) fails Refusal(found) and found == refusal
  expect Memory.writes == writes_before
}

test "a batch moves from one list to the other, and a later group drops it" {
  var heap = new_plant()
  (second, handles, writes_before) = (PersistentHeap.open(), find_handles(heap), Memory.writes)
  heap.apply(handles.move())
  expect Memory.writes - writes_before <= 16 and heap.free_words() == 43
  expect view(heap, handles) == moved and view(second, handles) == moved

  heap.apply([:set_link(handles.root, finished, none), :set_word(handles.batch_105, 0, 106)])
  expect heap.compact() == 8 and heap.free_words() == 51
  expect batch_numbers(heap, waiting) == [106] and batch_numbers(heap, finished).is_empty()
  expect heap.words(follow(heap, follow(heap, heap.root(), waiting), batch_recipe)) == [845, 45]
}

test "three changes need eight free words, and give them back" {
  with Memory = SimulatedMemory.new(29) {
    var heap = new_plant()
    handles = find_handles(heap)
    heap.apply(handles.move())
    expect view(heap, handles) == moved and heap.free_words() == 8
  }

  with Memory = SimulatedMemory.new(28) {
    var heap = new_plant()
    expect_refused(edit heap, find_handles(heap).move(), :full)
  }
}

test "a full memory takes a group of one change or none" with Memory = SimulatedMemory.new(21) {
  var heap = new_plant()
  (handles, writes_before) = (find_handles(heap), Memory.writes)
  heap.apply([])
  expect Memory.writes == writes_before
  heap.apply([:set_word(handles.recipe, 0, 860)])
  heap.apply([:set_link(handles.root, finished, none)])
  expect view(heap, handles) == View { ..at_first, finished: [], recipe: [860, 45] }
  expect_refused(edit heap, [:set_word(handles.recipe, 0, 870); 2], :full)
}

test "a group doesn't compact to make room" with Memory = SimulatedMemory.new(29) {
  var heap = new_plant(has_garbage: true)
  expect_refused(edit heap, find_handles(heap).move(), :full)
  heap.compact()
  expect heap.apply(find_handles(heap).move()) succeeds
}

test "the first bad change is reported, wherever it stands, even in a full memory" {
  with Memory = SimulatedMemory.new(each(21, 64)) {
    var heap = new_plant()
    stale = find_handles(heap)
    heap.compact()
    fresh = find_handles(heap)
    bad: List<(Change, Refusal)> = [
      (:set_word(fresh.recipe, 2, 1), :out_of_range),
      (:set_word(fresh.recipe, -1, 1), :out_of_range),
      (:set_link(fresh.recipe, 0, none), :out_of_range),
      (:set_link(fresh.root, 2, stale.batch_105), :out_of_range),
      (:set_link(fresh.root, waiting, stale.batch_105), :stale_record),
      (:set_link(stale.root, waiting, none), :stale_record),
      (:set_word(stale.recipe, 2, 1), :stale_record),
    ]

    (change, refusal) = bad[each(0..bad.size)]
    expect_refused(edit heap, [change], refusal)

    var changes = fresh.move()
    changes.insert(each(0..=3), change)
    expect_refused(edit heap, changes, refusal)
    for (later, _) in bad { expect_refused(edit heap, changes + [later], refusal) }
  }
}

test "a stale heap is reported first, even for an empty group" {
  with Memory = SimulatedMemory.new(22) {
    var heap = new_plant()
    handles = find_handles(heap)
    var second = PersistentHeap.open()
    _ = second.allocate([], [])
    expect_refused(edit heap, [], :stale_heap)
    expect_refused(edit heap, [:set_word(handles.recipe, 2, 1)], :stale_heap)
    expect_refused(edit heap, handles.move(), :stale_heap)
  }
}
