import ./compaction
import ./compactor { PersistentHeap }
import ./layout { status_at }
import ./memory { SimulatedMemory }

with Memory = SimulatedMemory.new(1000)

fn find_marks(held: [Address] = []) -> Marks {
  compaction.mark(Shadow.new(), Status.decode(Memory.read(status_at)), held)
}

test "a cycle is kept if the root leads to it, and not otherwise" {
  var heap = PersistentHeap.format(1)
  lost = heap.allocate([none], [])
  kept = heap.allocate([none], [u64(lost.address)])  // Data isn't a link, whatever it looks like.
  lost_partner = heap.allocate([lost, kept], [])
  kept_partner = heap.allocate([kept, heap.root()], [])
  heap.set_link(lost, 0, lost_partner)
  heap.set_link(kept, 0, kept_partner)
  heap.set_link(heap.root(), 0, kept_partner)

  marks = find_marks()
  expect not marks.is_live(lost.address) and not marks.is_live(lost_partner.address)
  expect marks.destination(kept.address) == 5 and marks.destination(kept_partner.address) == 8
  expect marks.destination(root_at) == root_at and marks.destination(nowhere) == nowhere
}

test "records and gaps may begin and end anywhere in a block" {
  gap_size = each(1, 58, 59, 60, 123, 200)
  record_size = each(1, 2, 63, 64, 65, 200)
  var heap = PersistentHeap.format(1)
  gap = heap.allocate([], List.filled(gap_size - 1, u64(0))).address
  record = heap.allocate([], List.filled(record_size - 1, u64(0)))
  tail = heap.allocate([], []).address
  heap.set_link(heap.root(), 0, record)

  marks = find_marks()
  for at in 0..=tail {
    expect marks.is_live(at) == (at < gap or record.address <= at < tail)
  }

  for at in record.address..tail { expect marks.destination(at) == at - gap_size }
  expect marks.next_live(gap) == record.address and marks.next_live(tail) is none
}

test "a link into the middle of a record is damage" {
  var heap = PersistentHeap.format(1)
  record = heap.allocate([], [0, 0])
  Memory.write(root_at + 1, layout.link_to(record.address + 1))
  expect find_marks() fails Damaged { at: 4 }
}

test "a record that's held is kept, with all that it leads to" {
  var heap = PersistentHeap.format(1)
  lost = heap.allocate([], [1])
  recipe = heap.allocate([], [845, 45])
  batch = heap.allocate([recipe], [104])

  marks = find_marks([batch.address, nowhere, root_at, batch.address])
  expect not marks.is_live(lost.address)
  expect marks.destination(recipe.address) == 5 and marks.destination(batch.address) == 8
  expect marks.destination(batch.address + 3) == 11
}

test "damage that the root leads to is found before any in the records that are held" {
  var heap = PersistentHeap.format(1)
  held = heap.allocate([none], [0]).address
  linked = heap.allocate([none], [])
  heap.set_link(heap.root(), 0, linked)
  expect find_marks([held + 2]) fails Damaged { at: 7 }

  Memory.write(held + 1, layout.link_to(held + 2))
  expect find_marks([held]) fails Damaged { at: 6 }

  Memory.write(linked.address + 1, layout.link_to(held + 2))
  expect find_marks([each(held, held + 2)]) fails Damaged { at: 9 }
}
