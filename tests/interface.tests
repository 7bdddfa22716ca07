// The names that other programs import, and the messages that they show.

import compactor { Address, Change, Damaged, PersistentHeap, Record, Refusal }
import compactor/memory { Memory, PowerCut, SimulatedMemory }

test "a program can use each name that the package offers" with Memory = SimulatedMemory.new(16) {
  var heap = PersistentHeap.format(1)
  record: Record = heap.allocate([], [845])
  address: Address = record.address
  Memory.cut_power_after(1)
  expect heap.apply([Change.set_word(record, 0, 860)]) fails PowerCut {}
  expect "{Damaged { at: address }}" == "the heap is damaged (noticed at word 5)"
}

fn message(refusal: Refusal) -> Text { "{refusal}" }

test message {
  :not_formatted    => "the memory doesn't hold a heap"
  :memory_too_large => "a heap's memory can have at most 4294967295 words"
  :full             => "the memory has no room for the record or the group"
  :out_of_range     => "the record has no link or word with that index"
  :stale_record     => "the handle is from before a compaction, or from another heap"
  :stale_heap       => "the memory has changed under this heap, which has to be opened again"
}
