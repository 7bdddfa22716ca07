import compactor/memory { Memory, SimulatedMemory }
import ../tests/plant { batch_numbers }

fn new_log() -> PersistentHeap {
  var heap = PersistentHeap.format(2)
  heap.set_link(heap.root(), recipe, heap.allocate([], [845, 45]))
  heap
}

test "2,000 batches in 4,096 words take 21,204 writes" with Memory = SimulatedMemory.new(4096) {
  var heap = new_log(), compactions = List<(u64, Int)>()
  writes_before = Memory.writes
  for number in u64(1)..=2000 {
    freed = log_batch(edit heap, number)
    if freed != 0 { compactions.push((number, freed)) }
  }

  expect Memory.writes - writes_before == 21_204

  // Only a refusal drops batches, so these are just the ones that were refused.
  expect compactions == [(1020, 1020), (1275, 1020), (1530, 1020), (1785, 1020)]
  expect batch_numbers(heap, next) == List.filled_by(980, index => u64(2000 - index))
  expect heap.free_words() == 167
}

// The smallest of these holds four batches.
type MemorySize = Int where 33 <= it <= 2048

test "a log's wear for each batch doesn't grow with its memory" (size: MemorySize) {
  with Memory = SimulatedMemory.new(size) {
    var heap = new_log()
    writes_before = Memory.writes

    // This fills the memory four times over.
    for number in 1..=size { _ = log_batch(edit heap, u64(number)) }

    // A batch takes 6 writes, and may cost 3 others a relink and a move, at 5 writes each. The rest
    // is its share of a compaction's journal, which is all of it in the smallest log.
    expect Memory.writes - writes_before <= 30 * size

    // It still has the newest batches, and over half as many as there's room for.
    kept = batch_numbers(heap, next)
    expect kept == List.filled_by(kept.size, index => u64(size - index))
    expect 2 * kept.size > (size - 17) / 4
  }
}

const readme: Str = embed "../README.md"
const source: Str = embed "batch_log.stet"

test "README.md shows this very code" {
  code = source.cut_text("import compactor").1 else panic("the example imports the package")
  expect readme.contains("```stet\nimport plant/compactor{code}```")
}
