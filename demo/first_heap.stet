// README.md's first example.

import compactor { PersistentHeap }
import compactor/memory { Memory, SimulatedMemory }

fn main() {
  var chip = SimulatedMemory.new(64)

  // The root leads to a batch, and the batch to its recipe.
  with Memory = edit chip {
    var heap = PersistentHeap.format(root_links: 1)
    _ = heap.allocate([], [1, 2, 3])  // Nothing links to this one, so it's garbage.
    recipe = heap.allocate([], [845, 45])
    batch = heap.allocate([recipe], [104])
    heap.set_link(heap.root(), 0, batch)
  }

  // The power fails in the middle of a compaction.
  chip.cut_power_after(8)
  with Memory = edit chip {
    var heap = PersistentHeap.open()
    _ = heap.compact() catch cut {
      Console.print("{cut}")
      0
    }
  }

  // Opening the heap finishes the compaction.
  chip.restore_power()
  with Memory = edit chip {
    heap = PersistentHeap.open()
    batch = heap.link(heap.root(), 0) else panic("the root links to a batch")
    recipe = heap.link(batch, 0) else panic("a batch links to its recipe")
    Console.print("{heap.words(recipe)}, {heap.free_words()} words free")
  }
}
