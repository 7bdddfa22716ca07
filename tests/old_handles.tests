// An old handle is refused until the count of compactions comes round, which takes 2^30 of them.
// These tests spell that number out, so that they don't share a slip in the package's own.

import compactor { PersistentHeap, Refusal }
import compactor/memory { Memory, PowerCut, SimulatedMemory }
import ./plant { format_with_recipe }

with Memory = SimulatedMemory.new(64)

// The count is the high half of an idle heap's status, in word 1.
fn saved_count() -> Int { Int(Memory.read(1) >> 32) }

fn save_count(count: Int) {
  Memory.write(1, (u64(count) << 32) | (Memory.read(1) & 0xffff_ffff))
}

test "a handle is refused after each of 1,000 compactions" {
  first = format_with_recipe()
  var heap = PersistentHeap.open()
  for _ in 0..1000 {
    heap.compact()
    expect heap.words(first) fails Refusal.stale_record
  }
}

test "the count of compactions carries into each of its 30 bits, and only then comes round" {
  first = format_with_recipe()
  bits = each(1..=30)
  save_count((1 << bits) - 1)
  var heap = PersistentHeap.open()
  heap.compact()

  recipe = heap.link(heap.root(), 0) else panic("the recipe was lost")
  expect heap.words(recipe) == [845, 45] and heap.free_words() == 56
  if bits < 30 {
    expect saved_count() == 1 << bits
    expect heap.words(first) fails Refusal.stale_record
  } else {
    expect saved_count() == 0
  }
}

type Count = Int where 0 <= it < 1 << 30
type Step = compact | recover | make_room | format

test "every way to compact or format adds one to the count" (drawn: Count) {
  first = format_with_recipe()
  count = each(drawn, (2 << (drawn % 30)) - 1)
  save_count(count)
  var heap = PersistentHeap.open()
  _ = heap.allocate([], [1, 2, 3])
  match each(Step.all) {
    :compact => heap.compact()
    :recover => {
      Memory.cut_power_after(1)
      expect heap.compact() fails PowerCut {}
      Memory.restore_power()
    }
    :make_room => _ = heap.allocate_making_room([], [], spare: 55)
    :format => _ = format_with_recipe()
  }

  heap = PersistentHeap.open()
  expect saved_count() == (count + 1) % (1 << 30)
  if count + 1 < 1 << 30 { expect heap.words(first) fails Refusal.stale_record }
}
