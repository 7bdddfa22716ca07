import ./compaction
import ./compactor { PersistentHeap }
import ./layout { status_at }
import ./memory { Memory, SimulatedMemory }

with Memory = SimulatedMemory.new(16)

test "links get their new addresses and dead runs become gaps, just once" {
  var heap = PersistentHeap.format(3)
  _ = heap.allocate([], [1])
  _ = heap.allocate([], [])
  kept = heap.allocate([heap.root()], [2])
  _ = heap.allocate([kept], [])
  heap.set_link(heap.root(), 0, kept)
  heap.set_link(heap.root(), 1, heap.root())

  status = Status.decode(Memory.read(status_at))
  var shadow = Shadow.new()
  marks = compaction.mark(shadow, status)
  var expected = copy Memory.words
  expected[4] = 0x0000_0007_0000_000a  // The record at 10 is bound for 7.
  expected[7] = 0xffff_ffff_0000_0002
  expected[13] = 0xffff_ffff_0000_0001

  writes_before = Memory.writes
  for _ in 0..2 {
    relink(edit shadow, status, marks)
    expect Memory.words == expected and Memory.writes == writes_before + 3
  }
}
