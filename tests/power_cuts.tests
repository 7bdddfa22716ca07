import compactor { PersistentHeap, Record, Refusal }
import random
import compactor/memory { Memory, PowerCut, SimulatedMemory }
import ./helpers { expect_no_writes, open_with_one_write_at_each_start }
import ./model { Node, contents, full_memory, survivors, used_words }

// Cuts a compaction at each of its writes in turn, and then recovery at each of its own.
fn expect_survives_every_cut(image: [u64], expected: [Node]) -> List<u64> {
  var uncut = SimulatedMemory.of(copy image)
  with Memory = edit uncut {
    var heap = PersistentHeap.open()
    heap.compact()
    expect contents(heap) == expected
    expect heap.free_words() == image.size - used_words(expected)
  }

  // This one never has power for more than a single write.
  var flickering = SimulatedMemory.of(copy image)
  for writes in 1..=uncut.writes {
    flickering.cut_power_after(1)
    with Memory = edit flickering {
      if writes == 1 {
        expect open_and_compact() fails PowerCut {}
      } else {
        expect PersistentHeap.open() fails PowerCut {}
      }
    }

    var chip = SimulatedMemory.of(copy image)
    chip.cut_power_after(writes)
    with Memory = edit chip { expect open_and_compact() fails PowerCut {} }
    expect chip.words == flickering.words

    // Recovery makes just the writes that were left, so no link is adjusted again.
    chip.restore_power()
    with Memory = edit chip {
      expect PersistentHeap.open().free_words() == image.size - used_words(expected)
    }

    expect chip.words == uncut.words and chip.writes == uncut.writes
  }

  uncut.words
}

fn open_and_compact() {
  var heap = PersistentHeap.open()
  heap.compact()
}

test "every heap of a root and three small records survives a cut at every write" {
  set_time_limit(120s)
  var nodes: List<Node> = [Node { links: [each(some(1), some(2), some(3), none)], words: [] }]
  for index in 1..=3 {
    links: List<Int?> = if each(false, true) { [some(each(0..=3))] } else { [] }
    nodes.push(Node { links, words: List.filled_by(each(0, 2), at => u64(10 * index + at)) })
  }

  _ = expect_survives_every_cut(full_memory(nodes).words, survivors(nodes))
}

// Some records are longer than a block of marks, and some data looks like headers and links.
fn random_nodes(edit rng: random.Rng) -> List<Node> {
  count = 1 + rng.below(24)
  var nodes = List<Node>()
  for index in 0..count {
    link_count = if index == 0 { 3 } else { rng.below(4) }
    word_count = if index == 0 {
      0
    } else {
      rng.below(if rng.below(12) == 0 { 140 } else { 4 })
    }

    nodes.push(Node {
      links: List.filled_by(link_count, _ => random_link(edit rng, count)),
      words: List.filled_by(word_count, _ => random_word(edit rng)),
    })
  }

  nodes
}

fn random_link(edit rng: random.Rng, count: Int) -> Int? {
  if rng.below(5) == 0 { none } else { rng.below(count) }
}

fn random_word(edit rng: random.Rng) -> u64 {
  high = [0, 1, 5, 0xffff_ffff][rng.below(4)]
  (u64(high) << 32) | u64(rng.below(50))
}

test "tangled heaps survive a cut at every write, in even and odd epochs" (seed: u32) {
  var rng = random.new(seed)
  nodes = random_nodes(edit rng)
  var kept = survivors(nodes)
  var chip = SimulatedMemory.of(expect_survives_every_cut(full_memory(nodes).words, kept))

  // The links that were adjusted now have two different halves.
  for slot in 0..2 {
    with Memory = edit chip {
      var heap = PersistentHeap.open()
      heap.set_link(heap.root(), slot, none)
    }

    kept[0].links[slot] = none
    kept = survivors(kept)
    chip = SimulatedMemory.of(expect_survives_every_cut(chip.words, kept))
  }
}

// A call of `allocate_making_room`, on a heap of these nodes that has `free` words left.
data Addition { nodes: List<Node>, free: Size, node: Node, spare: Size }

fn Addition.memory_size(self) -> Size { used_words(@nodes) + @free }

// Returns a memory that's ready for the call, and the links to pass.
fn Addition.set_up(self) -> (SimulatedMemory, List<Record?>) {
  var chip = SimulatedMemory.new(@memory_size())
  handles = with Memory = edit chip { model.format_with(@nodes) }
  (SimulatedMemory.of(chip.words), @node.links.map(link => link.map(target => handles[target])))
}

fn expect_addition_survives_every_cut(addition: Addition) {
  Addition { nodes, node, spare, .. } = addition
  (before, links) = addition.set_up()
  size = addition.memory_size()
  var uncut = copy before
  with Memory = edit uncut {
    var heap = PersistentHeap.open()
    expected = model.with_room_made(nodes, node, spare, size) else {
      expect_no_writes(() => {
        expect heap.allocate_making_room(links, node.words, spare) fails Refusal.full
      })

      return
    }

    (record, freed) = heap.allocate_making_room(links, node.words, spare)
    expect contents(heap, held: record) == survivors(expected, held: [expected.size - 1])
    expect heap.free_words() == size - used_words(expected)
    expect freed == used_words(nodes + [node]) - used_words(expected)
  }

  for writes in 0..=uncut.writes {
    var chip = copy before
    chip.cut_power_after(writes)
    with Memory = edit chip {
      var heap = PersistentHeap.open()
      expect heap.allocate_making_room(links, node.words, spare) fails PowerCut {}
    }

    var heap = open_with_one_write_at_each_start(edit chip)
    if writes == uncut.writes { expect chip.words == uncut.words }
    with Memory = edit chip {
      expect contents(heap) == survivors(nodes)
      heap.compact()
      expect contents(heap) == survivors(nodes)
      expect heap.free_words() == size - used_words(survivors(nodes))
    }
  }
}

test "a link to any record of a small heap is kept, even if the root doesn't lead to it" {
  set_time_limit(120s)
  var nodes: List<Node> = [Node { links: [each(some(1), some(4), none)], words: [] }]
  for index in 1..=4 {
    link = if index == 1 { none } else { each(none, some(1), some(index % 4 + 1)) }
    nodes.push(Node { links: [link], words: [u64(index)] })
  }

  node = Node { links: [some(each(0..=4))], words: [106] }
  expect_addition_survives_every_cut(Addition { nodes, free: 0, node, spare: each(0, 3) })
}

fn random_addition(edit rng: random.Rng) -> Addition {
  nodes = random_nodes(edit rng)
  node = Node {
    links: List.filled_by(rng.below(4), _ => random_link(edit rng, nodes.size)),
    words: List.filled_by(rng.below(4), _ => random_word(edit rng)),
  }

  Addition { nodes, free: rng.below(10), node, spare: rng.below(10) }
}

test "making room in a tangled heap agrees with the model, with a cut at any write" (seed: u32) {
  set_time_limit(120s)
  var rng = random.new(seed)
  expect_addition_survives_every_cut(random_addition(edit rng))
}

test "making room writes just what checking, compacting and allocating by hand do" (seed: u32) {
  var rng = random.new(seed), addition = random_addition(edit rng)
  kept = model.reachable(addition.nodes)
  addition.node.links.retain(link => kept.has(link else 0))
  Addition { node, spare, .. } = addition
  (before, links) = addition.set_up()

  var chip = copy before, by_hand = copy before
  with Memory = edit chip {
    var heap = PersistentHeap.open()
    _ = heap.allocate_making_room(links, node.words, spare) catch Refusal.full { return }
  }

  with Memory = edit by_hand {
    var heap = PersistentHeap.open()
    if heap.free_words() < 1 + links.size + node.words.size + spare { heap.compact() }
    found = model.reachable_records(heap)
    _ = heap.allocate(node.links.map(link => found[try kept.find(try link)]), node.words)
  }

  expect chip.words == by_hand.words and chip.writes == by_hand.writes
}
