import ./memory { SimulatedMemory }
import ./tests/helpers { expect_no_writes }

with Memory = SimulatedMemory.new(16)

test "records and links are still there when the heap is opened again" {
  var heap = PersistentHeap.format(2)
  recipe = heap.allocate([], [850, 45])
  batch = heap.allocate([recipe, none], [7])
  heap.set_link(heap.root(), 1, batch)
  heap.set_word(recipe, 1, 60)

  reopened = PersistentHeap.open()
  expect reopened.link(reopened.root(), 0) is none and reopened.link(reopened.root(), 1) == batch
  expect reopened.link_count(batch) == 2 and reopened.word_count(batch) == 1
  expect reopened.link(batch, 0) == recipe and reopened.word(batch, 0) == 7
  expect reopened.words(recipe) == [850, 60]
}

test "the last word can be used, and no more" {
  var heap = PersistentHeap.format(1)
  expect heap.free_words() == 11
  expect heap.allocate([none], [0; 10]) fails Refusal.full
  _ = heap.allocate([none], [0; 9])
  expect heap.free_words() == 0
  expect heap.allocate([], []) fails Refusal.full
}

test "an index can't reach outside its part of a record" {
  var heap = PersistentHeap.format(0)
  record = heap.allocate([none], [5])
  index = each(-1, 1, Int.max_value())
  expect heap.link(record, index) fails Refusal.out_of_range
  expect heap.word(record, index) fails Refusal.out_of_range
  expect heap.set_link(record, index, record) fails Refusal.out_of_range
  expect heap.set_word(record, index, 1) fails Refusal.out_of_range
}

test "another heap's handle can't lead into the middle of a record" {
  foreign = with Memory = SimulatedMemory.new(16) {
    var other = PersistentHeap.format(2)
    other.allocate([], [1])
  }

  var heap = PersistentHeap.format(1)
  _ = heap.allocate([], [1, 1, 1])
  expect_no_writes(() => {
    expect heap.set_word(foreign, 0, 9) fails Refusal.stale_record
    expect heap.set_link(heap.root(), 0, foreign) fails Refusal.stale_record
    expect heap.allocate([foreign], []) fails Refusal.stale_record
  })
}

test "two heaps on one memory don't hand out the same words" {
  var first = PersistentHeap.format(1), second = PersistentHeap.open()
  _ = first.allocate([], [1])
  expect second.allocate([], [2]) fails Refusal.stale_heap
}

test "a record that's cut short doesn't exist" {
  var heap = PersistentHeap.format(1)
  writes = each(0..=5)
  Memory.cut_power_after(writes)
  expect heap.allocate([heap.root()], [5, 6]) fails PowerCut {}
  expect PersistentHeap.open().free_words() == if writes < 5 { 11 } else { 7 }
}

// The root leads to a batch, and that to its recipe, with an unreachable record before each.
fn heap_with_garbage() -> PersistentHeap {
  var heap = PersistentHeap.format(1)
  _ = heap.allocate([], [])
  recipe = heap.allocate([], [850, 45, 60])
  _ = heap.allocate([recipe], [9])
  heap.set_link(heap.root(), 0, heap.allocate([recipe], [7]))
  heap
}

fn expect_compacted(heap: PersistentHeap) {
  batch = heap.link(heap.root(), 0) else panic("the batch was lost")
  recipe = heap.link(batch, 0) else panic("the recipe was lost")
  expect heap.words(batch) == [7] and heap.words(recipe) == [850, 45, 60]
  expect recipe.address == 5 and batch.address == 9 and heap.free_words() == 4
}

test "a memory that's completely full can be compacted" {
  var heap = heap_with_garbage()
  expect heap.free_words() == 0
  expect heap.compact() == 4
  expect_compacted(heap)
}

// Makes every call that takes a handle.
fn expect_handle_is_refused(edit heap: PersistentHeap, record: Record, refusal: Refusal) {
  expect heap.link_count(record) fails Refusal(found) and found == refusal
  expect heap.word_count(record) fails Refusal(found) and found == refusal
  expect heap.link(record, 0) fails Refusal(found) and found == refusal
  expect heap.word(record, 0) fails Refusal(found) and found == refusal
  expect heap.words(record) fails Refusal(found) and found == refusal
  expect heap.set_word(record, 0, 3) fails Refusal(found) and found == refusal
  expect heap.set_link(record, 0, none) fails Refusal(found) and found == refusal
  expect heap.set_link(heap.root(), 0, record) fails Refusal(found) and found == refusal
  expect heap.allocate([none, record], []) fails Refusal(found) and found == refusal
  expect heap.apply([:set_word(record, 0, 3); 2]) fails Refusal(found) and found == refusal
  for spare in [0, 100] {
    expect heap.allocate_making_room([none, record], [], spare) fails Refusal(found)
      and found == refusal
  }
}

fn expect_every_call_is_refused(edit heap: PersistentHeap, record: Record) {
  expect_handle_is_refused(edit heap, record, :stale_heap)
  expect_handle_is_refused(edit heap, heap.root(), :stale_heap)
  expect heap.allocate([], []) fails Refusal.stale_heap
  expect heap.free_words() fails Refusal.stale_heap
  expect heap.compact() fails Refusal.stale_heap
  expect heap.apply([]) fails Refusal.stale_heap
}

test "a heap that lost power while compacting refuses calls until it's opened again" {
  var heap = heap_with_garbage()
  batch = heap.link(heap.root(), 0) else panic("the root links to a batch")
  Memory.cut_power_after(each(1..=18))
  expect heap.compact() fails PowerCut {}
  Memory.restore_power()

  expect_no_writes(() => expect_every_call_is_refused(edit heap, batch))
  expect_compacted(PersistentHeap.open())
}

test "a heap refuses calls once another has allocated or compacted in its memory" {
  var first = PersistentHeap.format(1)
  record = first.allocate([none], [1])
  var second = PersistentHeap.open()
  if each(false, true) { second.compact() } else { _ = second.allocate([], []) }

  expect_no_writes(() => expect_every_call_is_refused(edit first, record))
}

test "a handle from before a compaction doesn't reach the record that took its place" {
  var heap = PersistentHeap.format(1)
  discarded = heap.allocate([none], [1])
  heap.set_link(heap.root(), 0, heap.allocate([none], [2]))
  for _ in 0..each(1..=9) { heap.compact() }
  if each(false, true) { heap = PersistentHeap.open() }

  expect heap.link(heap.root(), 0)?.address == discarded.address
  expect_no_writes(() => expect_handle_is_refused(edit heap, discarded, :stale_record))
}

test "a heap or a handle from before a format doesn't reach the new heap's records" {
  var first = PersistentHeap.format(1)
  _ = first.allocate([], [])
  record = first.allocate([none], [1])
  if each(false, true) {
    Memory.cut_power_after(each(1..5))
    expect PersistentHeap.format(1) fails PowerCut {}
    Memory.restore_power()
  }

  // This heap ends at the same word, and has data that looks like the old record.
  var second = PersistentHeap.format(1)
  kept = second.allocate([], [0x1_0000_0001, 0, 7])
  expect_every_call_is_refused(edit first, record)
  expect second.link_count(first.root()) fails Refusal.stale_record
  expect second.words(kept) == [0x1_0000_0001, 0, 7]
}

test "a heap refuses calls once a format has begun, even if that was cut short" {
  var heap = PersistentHeap.format(1)
  recipe = heap.allocate([], [845, 45])
  Memory.cut_power_after(4)
  expect PersistentHeap.format(4) fails PowerCut {}
  Memory.restore_power()

  expect heap.words(recipe) fails Refusal.stale_heap
  expect heap.allocate([], [205, 120]) fails Refusal.stale_heap
}

type Call = format(Size) | allocate | compact

fn make_call(call: Call) {
  var heap = PersistentHeap.open()
  match call {
    :format(root_links) => _ = PersistentHeap.format(root_links)
    :allocate => _ = heap.allocate([none], [2])
    :compact => heap.compact()
  }
}

// The memory still holds this very heap, with no recovery to do.
fn would_open_as(heap: PersistentHeap) -> Bool {
  with Memory = SimulatedMemory.of(List.filled_by(Memory.size(), at => Memory.read(at))) {
    reopened = PersistentHeap.open() catch _ { return false }
    reopened.status == heap.status
  }
}

test "wherever another caller is cut, a heap carries on just if it's the one that would open" {
  var heap = PersistentHeap.format(1)
  _ = heap.allocate([], [])
  record = heap.allocate([none], [1])
  heap.set_link(heap.root(), 0, record)

  Memory.cut_power_after(each(0..16))
  make_call(each(Call.format(0), :format(1), :format(5), :allocate, :compact)) catch PowerCut(_) {}
  Memory.restore_power()

  is_current = would_open_as(heap)
  expect_no_writes(() => {
    if is_current {
      expect heap.link(heap.root(), 0) == record and heap.words(record) == [1]
    } else {
      expect_every_call_is_refused(edit heap, record)
    }
  })
}

test "every bit of the count of compactions tells an old handle from a new one" {
  var heap = PersistentHeap.format(1)
  record = heap.allocate([none], [1])
  Memory.write(status_at, Status { ..heap.status, epoch: 1 << each(0..30) }.encode())
  heap = PersistentHeap.open()
  expect_handle_is_refused(edit heap, record, :stale_record)
}

test "the count of compactions can wrap around" {
  status = heap_with_garbage().status
  Memory.write(status_at, Status { ..status, epoch: (1 << 30) - 1 }.encode())
  var heap = PersistentHeap.open()
  heap.compact()
  expect heap.status.epoch == 0
  expect_compacted(heap)
}

test "a heap that has settled is compacted by writing only to its journal" {
  var heap = heap_with_garbage()
  for _ in 0..2 { heap.compact() }
  writes_before = Memory.writes
  expect heap.compact() == 0
  expect Memory.writes - writes_before == 3
  expect_compacted(heap)
}
