// Compacts the largest memory that the format allows, whose last words hold the only live records.
// That would be 32 GiB, so this memory stores just the words that are written.

import compactor { PersistentHeap }
import compactor/memory { Memory }

const max_words = (1 << 32) - 1

type SparseMemory { words: Map<Int, u64> = Map() }

SparseMemory is Memory {
  fn size(self) -> Size { max_words }
  fn read(self, at: Size) -> u64 { @words.get(at) else 0 }
  fn write(edit self, at: Size, word: u64) { @words[at] = word }
  fn prefetch(self, _at: Int) {}
}

// Adds an unreachable record of zeros that ends at `top`, without writing all of them. The header
// of a record with no links is just its count of words, and a new heap's status is just its top.
fn add_garbage_up_to(top: Size) {
  (status_at, header_at) = (1, 5)
  Memory.write(header_at, u64(top - header_at - 1))
  Memory.write(status_at, u64(top))
}

fn main() {
  with Memory = SparseMemory {} {
    _ = PersistentHeap.format(1)
    add_garbage_up_to(max_words - 6)

    var heap = PersistentHeap.open()
    heap.set_link(heap.root(), 0, heap.allocate([heap.allocate([], [845, 45])], [104]))
    if heap.free_words() != 0 { panic("the memory should be full") }
    if heap.compact() != max_words - 11 { panic("the wrong amount was freed") }

    batch = heap.link(heap.root(), 0) else panic("the batch was lost")
    recipe = heap.link(batch, 0) else panic("the recipe was lost")
    if heap.words(batch) != [104] or heap.words(recipe) != [845, 45] {
      panic("a record has changed")
    }
  }

  // A group's records and its log can be at the very end too.
  with Memory = SparseMemory {} {
    _ = PersistentHeap.format(1)
    add_garbage_up_to(max_words - 9)

    var heap = PersistentHeap.open()
    recipe = heap.allocate([], [845, 45])
    heap.apply([:set_link(heap.root(), 0, recipe), :set_word(recipe, 1, 50)])
    if heap.free_words() != 6 { panic("the group should just have fitted") }
    if heap.link(heap.root(), 0) != recipe or heap.words(recipe) != [845, 50] {
      panic("a change was lost")
    }
  }

  // So can a record that has to be kept, though only the new one's link leads to it.
  with Memory = SparseMemory {} {
    _ = PersistentHeap.format(1)
    add_garbage_up_to(max_words - 3)

    var heap = PersistentHeap.open()
    links = [some(heap.allocate([], [845, 45]))]
    (batch, freed) = heap.allocate_making_room(links, [104], spare: max_words - 11)
    if freed != max_words - 8 or heap.free_words() != max_words - 11 {
      panic("the record should just have fitted")
    }

    recipe = heap.link(batch, 0) else panic("the recipe was lost")
    if heap.words(recipe) != [845, 45] { panic("the recipe has changed") }
  }
}
