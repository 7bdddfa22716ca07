import compactor/memory { Memory, SimulatedMemory }
import ../tests/plant { batch_numbers }

fn new_log() -> PersistentHeap {
  var heap = PersistentHeap.format(2)
  heap.set_link(heap.root(), recipe, heap.allocate([], [845, 45]))
  heap
}

test "2,000 batches in 4,096 words take 21,204 writes" with Memory = SimulatedMemory.new(4096) {
  var heap = new_log(), compactions = List<(u64, Int)>()
  writes_before = Memory.writes
  for number in u64(1)..=2000 {
    freed = log_batch(edit heap, number)
    if freed != 0 { compactions.push((number, freed)) }
  }

  expect Memory.writes - writes_before == 21_204

  // Only a refusal drops batches, so these are just the ones that were refused.
  expect compactions == [(1020, 1020), (1275, 1020), (1530, 1020), (1785, 1020)]
  expect batch_numbers(heap, next) == List.filled_by(980, index => u64(2000 - index))
  expect heap.free_words() == 167
}
