// An open heap refuses every call once the memory has changed under it.

import compactor { PersistentHeap, Record, Refusal }
import compactor/memory { Memory, PowerCut, SimulatedMemory }
import ./helpers { expect_handle_is_refused, expect_no_writes }
import ./plant { expect_compacted, heap_with_garbage }

with Memory = SimulatedMemory.new(16)

fn expect_every_call_is_refused(edit heap: PersistentHeap, record: Record) {
  expect_handle_is_refused(edit heap, record, :stale_heap)
  expect_handle_is_refused(edit heap, heap.root(), :stale_heap)
  expect heap.allocate([], []) fails Refusal.stale_heap
  expect heap.free_words() fails Refusal.stale_heap
  expect heap.compact() fails Refusal.stale_heap
  expect heap.apply([]) fails Refusal.stale_heap
}

test "a heap that lost power while compacting refuses calls until it's opened again" {
  var heap = heap_with_garbage()
  batch = heap.link(heap.root(), 0) else panic("the root links to a batch")
  Memory.cut_power_after(each(1..=18))
  expect heap.compact() fails PowerCut {}
  Memory.restore_power()

  expect_no_writes(() => expect_every_call_is_refused(edit heap, batch))
  expect_compacted(PersistentHeap.open())
}

test "a heap refuses calls once another has allocated or compacted in its memory" {
  var first = PersistentHeap.format(1)
  record = first.allocate([none], [1])
  var second = PersistentHeap.open()
  if each(false, true) { swap(edit first, edit second) }
  if each(false, true) { second.compact() } else { _ = second.allocate([], []) }

  expect_no_writes(() => expect_every_call_is_refused(edit first, record))
}

test "a heap or a handle from before a format doesn't reach the new heap's records" {
  var first = PersistentHeap.format(1)
  _ = first.allocate([], [])
  record = first.allocate([none], [1])
  if each(false, true) {
    Memory.cut_power_after(each(1..5))
    expect PersistentHeap.format(1) fails PowerCut {}
    Memory.restore_power()
  }

  // This heap ends at the same word, and has data that looks like the old record.
  var second = PersistentHeap.format(1)
  kept = second.allocate([], [0x1_0000_0001, 0, 7])
  expect_every_call_is_refused(edit first, record)
  expect second.link_count(first.root()) fails Refusal.stale_record
  expect second.words(kept) == [0x1_0000_0001, 0, 7]
}

test "a heap refuses calls once a format has begun, even if that was cut short" {
  var heap = PersistentHeap.format(1)
  recipe = heap.allocate([], [845, 45])
  Memory.cut_power_after(4)
  expect PersistentHeap.format(4) fails PowerCut {}
  Memory.restore_power()

  expect heap.words(recipe) fails Refusal.stale_heap
  expect heap.allocate([], [205, 120]) fails Refusal.stale_heap
}

type Call = format(Size) | allocate | compact

fn make_call(call: Call) {
  var heap = PersistentHeap.open()
  match call {
    :format(root_links) => _ = PersistentHeap.format(root_links)
    :allocate => _ = heap.allocate([none], [2])
    :compact => heap.compact()
  }
}

// The memory still holds the heap that had this status, with no recovery to do.
fn would_open_with(status: u64) -> Bool {
  with Memory = SimulatedMemory.of(List.filled_by(Memory.size(), at => Memory.read(at))) {
    _ = PersistentHeap.open() catch _ { return false }
    Memory.read(1) == status
  }
}

test "wherever another caller is cut, a heap carries on just if it's the one that would open" {
  var heap = PersistentHeap.format(1)
  _ = heap.allocate([], [])
  record = heap.allocate([none], [1])
  heap.set_link(heap.root(), 0, record)
  status = Memory.read(1)

  Memory.cut_power_after(each(0..16))
  make_call(each(Call.format(0), :format(1), :format(5), :allocate, :compact)) catch PowerCut(_) {}
  Memory.restore_power()

  is_current = would_open_with(status)
  expect_no_writes(() => {
    if is_current {
      expect heap.link(heap.root(), 0) == record and heap.words(record) == [1]
    } else {
      expect_every_call_is_refused(edit heap, record)
    }
  })
}
