// Sets a million words in one group that just fits, with the power failing throughout.

import compactor { Change, PersistentHeap }
import compactor/memory { Memory, PowerCut, SimulatedMemory }

const count = 1 << 20
const room = 2 * count + 2
const writes_per_start = 50_021

fn main() {
  var chip = SimulatedMemory.new(5 + count + room)
  var heap = with Memory = edit chip { PersistentHeap.format(0) }
  record = with Memory = edit chip { heap.allocate([], List.filled(count, u64(0))) }
  changes = List.filled_by(count, index => Change.set_word(record, index, u64(index + 1)))

  var uncut = SimulatedMemory.of(chip.words)
  with Memory = edit uncut { heap.apply(changes) }
  if uncut.writes > 4 * count + 4 { panic("the group made too many writes") }

  // The first cut comes once the group has been logged and committed.
  chip.cut_power_after(room + writes_per_start)
  with Memory = edit chip {
    heap.apply(changes) catch PowerCut(_) {}
  }

  loop {
    chip.cut_power_after(writes_per_start)
    with Memory = edit chip {
      heap = PersistentHeap.open() catch PowerCut(_) { continue }
      if heap.free_words() != room { panic("some room was lost") }
      if heap.words(record) != List.filled_by(count, index => u64(index + 1)) {
        panic("a change was lost")
      }
    }

    if chip.words != uncut.words { panic("the cuts made a difference") }
    return
  }
}
