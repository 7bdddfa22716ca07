// Large heaps of different shapes, and a checksum of what can be reached in one.

import bitset { BitSet }
import compactor { PersistentHeap, Record }
import random
import compactor/memory { Memory, SimulatedMemory }

pub table Workload | description: Str {
  batch_log        | "a chain of batches that share recipes, half of them dead"
  random_tree      | "a tree whose records are scattered, a fifth of them dead"
  one_word_gap     | "a chain of batches, all behind a gap of one word"
}

const recipe_count = 100

// Returns a memory of `size` words, which the workload has all but filled.
pub fn Workload.build(self, size: Size) -> SimulatedMemory {
  var chip = SimulatedMemory.new(size), rng = random.new(1)
  with Memory = edit chip {
    var heap = PersistentHeap.format(2)
    match self {
      :batch_log => add_batches(edit heap, edit rng, dead_percent: 50)
      :random_tree => add_tree(edit heap, edit rng)
      :one_word_gap => {
        _ = heap.allocate([], [])
        add_batches(edit heap, edit rng, dead_percent: 0)
      }
    }
  }

  chip
}

fn random_words(edit rng: random.Rng, count: Size) -> List<u64> {
  List.filled_by(count, _ => u64(rng.below(1 << 40)))
}

fn add_batches(edit heap: PersistentHeap, edit rng: random.Rng, dead_percent: Int) {
  recipes = List.filled_by(recipe_count, _ => heap.allocate([], random_words(edit rng, 16)))
  var latest: Record? = none
  while heap.free_words() > 16 {
    readings = random_words(edit rng, 1 + rng.below(9))
    batch = heap.allocate([latest, recipes[rng.below(recipe_count)]], readings)
    if rng.below(100) >= dead_percent { latest = batch }
  }

  heap.set_link(heap.root(), 0, latest)
}

fn add_tree(edit heap: PersistentHeap, edit rng: random.Rng) {
  var nodes: List<Record> = [heap.root()]
  while heap.free_words() > 16 {
    node = heap.allocate([none, none], random_words(edit rng, 1 + rng.below(9)))
    if rng.below(5) > 0 { nodes.push(node) }
  }

  rng.shuffle(edit nodes[1..])
  for index in 1..nodes.size {
    heap.set_link(nodes[(index - 1) / 2], (index - 1) % 2, nodes[index])
  }
}

// Hashes the record at the end of each link, in an order that doesn't depend on addresses.
pub fn checksum(heap: PersistentHeap) -> u64 {
  var hash: u64 = 0, seen = BitSet.new(), waiting: List<Record> = [heap.root()]
  while waiting.pop() is some(record) {
    for index in 0..heap.word_count(record) {
      hash = (hash.rotate_left(5) ^ heap.word(record, index)) *% 0x9e37_79b9_7f4a_7c15
    }

    if not seen.add(record.address) { continue }
    for index in 0..heap.link_count(record) {
      if heap.link(record, index) is some(target) { waiting.push(target) }
    }
  }

  hash
}
