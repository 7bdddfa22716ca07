// Compacting a heap, with the power cut at every write.

import compactor { PersistentHeap }
import random
import compactor/memory { Memory, PowerCut, SimulatedMemory }
import ./model { Node, contents, full_memory, survivors, used_words }
import ./plant { expect_compacted, heap_with_garbage, new_plant }
import ./random_heaps { random_nodes }

test "a memory that's completely full can be compacted" with Memory = SimulatedMemory.new(16) {
  var heap = heap_with_garbage()
  expect heap.free_words() == 0
  expect heap.compact() == 4
  expect_compacted(heap)
}

test "compacting the plant leaves just these words" with Memory = SimulatedMemory.new(27) {
  var heap = new_plant()
  writes_before = Memory.writes
  expect heap.compact() == 6 and Memory.writes - writes_before == 29

  // These are the status, the cursor and the root's links.
  expect Memory.words[1] == 0x0000_0001_0000_0015 and Memory.words[2] == 0x0000_0018_0000_0012
  expect Memory.words[4..6] == [0x0000_0011_0000_0017, 0x0000_0009_0000_000f]

  // Freed words aren't erased.
  expect Memory.words[20] == 104 and Memory.words[26] == 104
}

test "a heap that has settled is compacted by writing only to its journal"
    with Memory = SimulatedMemory.new(16) {
  var heap = heap_with_garbage()
  for _ in 0..2 { heap.compact() }
  writes_before = Memory.writes
  expect heap.compact() == 0
  expect Memory.writes - writes_before == 3
  expect_compacted(heap)
}

// Cuts a compaction at each of its writes in turn, and then recovery at each of its own.
fn expect_survives_every_cut(image: [u64], expected: [Node]) -> List<u64> {
  var uncut = SimulatedMemory.of(copy image)
  with Memory = edit uncut {
    var heap = PersistentHeap.open()
    heap.compact()
    expect contents(heap) == expected
    expect heap.free_words() == image.size - used_words(expected)
  }

  // This one never has power for more than a single write.
  var flickering = SimulatedMemory.of(copy image)
  for writes in 1..=uncut.writes {
    flickering.cut_power_after(1)
    with Memory = edit flickering {
      if writes == 1 {
        expect open_and_compact() fails PowerCut {}
      } else {
        expect PersistentHeap.open() fails PowerCut {}
      }
    }

    var chip = SimulatedMemory.of(copy image)
    chip.cut_power_after(writes)
    with Memory = edit chip { expect open_and_compact() fails PowerCut {} }
    expect chip.words == flickering.words

    // Recovery from `compact` makes just the writes that were left, so no link is adjusted again.
    chip.restore_power()
    with Memory = edit chip {
      expect PersistentHeap.open().free_words() == image.size - used_words(expected)
    }

    expect chip.words == uncut.words and chip.writes == uncut.writes
  }

  uncut.words
}

fn open_and_compact() {
  var heap = PersistentHeap.open()
  heap.compact()
}

test "every heap of a root and three small records survives a cut at every write" {
  set_time_limit(120s)
  var nodes: List<Node> = [Node { links: [each(some(1), some(2), some(3), none)], words: [] }]
  for index in 1..=3 {
    links: List<Int?> = if each(false, true) { [some(each(0..=3))] } else { [] }
    nodes.push(Node { links, words: List.filled_by(each(0, 2), at => u64(10 * index + at)) })
  }

  _ = expect_survives_every_cut(full_memory(nodes).words, survivors(nodes))
}

test "tangled heaps survive a cut at every write, in even and odd epochs" (seed: u32) {
  var rng = random.new(seed)
  nodes = random_nodes(edit rng)
  var kept = survivors(nodes)
  var chip = SimulatedMemory.of(expect_survives_every_cut(full_memory(nodes).words, kept))

  // The links that were adjusted now have two different halves.
  for slot in 0..2 {
    with Memory = edit chip {
      var heap = PersistentHeap.open()
      heap.set_link(heap.root(), slot, none)
    }

    kept[0].links[slot] = none
    kept = survivors(kept)
    chip = SimulatedMemory.of(expect_survives_every_cut(chip.words, kept))
  }
}
