// An old handle is refused until the count of compactions comes round, which takes 2^30 of them.
// These tests spell that number out, so that they don't share a slip in the package's own.

import compactor { PersistentHeap, Refusal }
import compactor/memory { Memory, PowerCut, SimulatedMemory }
import ./helpers { expect_handle_is_refused, expect_no_writes }
import ./plant { expect_compacted, format_with_recipe, heap_with_garbage, new_plant }

with Memory = SimulatedMemory.new(64)

test "a handle from before a compaction doesn't reach the record that took its place" {
  var heap = PersistentHeap.format(1)
  discarded = heap.allocate([none], [1])
  heap.set_link(heap.root(), 0, heap.allocate([none], [2]))
  for _ in 0..each(1..=9) { heap.compact() }
  if each(false, true) { heap = PersistentHeap.open() }

  expect heap.link(heap.root(), 0)?.address == discarded.address
  expect_no_writes(() => expect_handle_is_refused(edit heap, discarded, :stale_record))
}

test "another heap's handle can't lead into the middle of a record" {
  foreign = with Memory = SimulatedMemory.new(16) {
    var other = PersistentHeap.format(2)
    other.allocate([], [1])
  }

  var heap = PersistentHeap.format(1)
  _ = heap.allocate([], [1, 1, 1])
  expect_no_writes(() => {
    expect heap.set_word(foreign, 0, 9) fails Refusal.stale_record
    expect heap.set_link(heap.root(), 0, foreign) fails Refusal.stale_record
    expect heap.allocate([foreign], []) fails Refusal.stale_record
  })
}

test "a bad index is reported before a stale target" with Memory = SimulatedMemory.new(20) {
  var heap = PersistentHeap.format(1)
  stale = heap.allocate([], [845])
  heap.compact()
  expect heap.set_link(heap.root(), 1, stale) fails Refusal.out_of_range
  expect heap.set_link(heap.root(), 0, stale) fails Refusal.stale_record
}

// The count is the high half of an idle heap's status, in word 1.
fn saved_count() -> Int { Int(Memory.read(1) >> 32) }

fn save_count(count: Int) {
  Memory.write(1, (u64(count) << 32) | (Memory.read(1) & 0xffff_ffff))
}

test "a handle is refused after each of 1,000 compactions" {
  first = format_with_recipe()
  var heap = PersistentHeap.open()
  for _ in 0..1000 {
    heap.compact()
    expect heap.words(first) fails Refusal.stale_record
  }
}

test "every bit of the count of compactions tells an old handle from a new one" {
  var heap = PersistentHeap.format(1)
  record = heap.allocate([none], [1])
  save_count(1 << each(0..30))
  heap = PersistentHeap.open()
  expect_handle_is_refused(edit heap, record, :stale_record)
}

test "the count of compactions carries into each of its 30 bits, and only then comes round"
    with Memory = SimulatedMemory.new(16) {
  first = heap_with_garbage().root()  // The root never moves, so only the count tells this is old.
  bits = each(1..=30)
  save_count((1 << bits) - 1)
  var heap = PersistentHeap.open()
  heap.compact()

  expect_compacted(heap)
  if bits < 30 {
    expect saved_count() == 1 << bits
    expect heap.words(first) fails Refusal.stale_record
  } else {
    expect saved_count() == 0
  }
}

type Count = Int where 0 <= it < 1 << 30
type Step = compact | recover | make_room | format

test "every way to compact or format adds one to the count" (drawn: Count) {
  first = format_with_recipe()
  count = each(drawn, (2 << (drawn % 30)) - 1)
  save_count(count)
  var heap = PersistentHeap.open()
  _ = heap.allocate([], [1, 2, 3])
  match each(Step.all) {
    :compact => heap.compact()
    :recover => {
      Memory.cut_power_after(1)
      expect heap.compact() fails PowerCut {}
      Memory.restore_power()
    }
    :make_room => _ = heap.allocate_making_room([], [], spare: 55)
    :format => _ = format_with_recipe()
  }

  heap = PersistentHeap.open()
  expect saved_count() == (count + 1) % (1 << 30)
  if count + 1 < 1 << 30 { expect heap.words(first) fails Refusal.stale_record }
}

test "a format counts once it has written the status, even if it's then cut" {
  (writes, count) = each((3, 1), (4, 2))
  old_recipe = format_with_recipe()
  Memory.cut_power_after(writes)
  expect PersistentHeap.format(1) fails PowerCut {}
  Memory.restore_power()
  expect PersistentHeap.open() fails Refusal.not_formatted

  var heap = PersistentHeap.format(1)
  expect saved_count() == count
  expect heap.allocate([], [205, 120]).address == old_recipe.address
  expect heap.words(old_recipe) fails Refusal.stale_record
}

// README.md gives this as a limit.
test "an old handle works again once a backup is put back" with Memory = SimulatedMemory.new(40) {
  var heap = new_plant()
  backup = copy Memory.words
  kept = heap.allocate([], [205, 120])
  for at, word in backup { Memory.write(at, word) }
  expect heap.words(kept) fails Refusal.stale_heap

  heap = PersistentHeap.open()
  _ = heap.allocate([], [300, 60])
  expect heap.words(kept) == [300, 60]
}
