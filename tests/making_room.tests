// Adding a record to a heap, which is compacted first if there's too little room. The examples use
// the plant, and the tests after them compare other heaps with the model.

import compactor { PersistentHeap, Record, Refusal }
import random
import compactor/memory { Memory, PowerCut, SimulatedMemory }
import ./helpers { expect_no_writes, open_with_one_write_at_each_start }
import ./model { Node, contents, survivors, used_words }
import ./plant {
  Handles, batch_numbers, batch_recipe, expect_lists_are_as_new, find_handles, finished, follow,
  new_plant, next, waiting,
}
import ./random_heaps { random_link, random_nodes, random_word }

fn expect_handles_work(heap: PersistentHeap, handles: Handles) {
  expect heap.words(handles.batch_104) == [104] and heap.words(handles.recipe) == [845, 45]
}

fn add_106(edit heap: PersistentHeap) -> (Record, Int) {
  handles = find_handles(heap)
  heap.allocate_making_room([handles.batch_104, handles.recipe], [106], spare: 8)
}

test "a record that fits with its spare words is just allocated" {
  with Memory = SimulatedMemory.new(39) {
    var heap = new_plant()
    (handles, writes_before) = (find_handles(heap), Memory.writes)
    (batch, freed) = add_106(edit heap)
    expect freed == 0 and Memory.writes - writes_before == 5 and heap.free_words() == 8
    expect heap.words(batch) == [106] and heap.link(batch, next) == handles.batch_104
    expect_handles_work(heap, handles)
  }
}

test "with one word less, the heap is compacted first" with Memory = SimulatedMemory.new(38) {
  var heap = new_plant()
  (handles, writes_before) = (find_handles(heap), Memory.writes)
  (batch, freed) = add_106(edit heap)
  expect freed == 6 and Memory.writes - writes_before <= 34 and heap.free_words() == 13
  expect heap.words(handles.recipe) fails Refusal.stale_record

  heap.set_link(heap.root(), waiting, batch)
  expect batch_numbers(heap, waiting) == [106, 104, 105]
}

test "the spare words leave room for a group" with Memory = SimulatedMemory.new(33) {
  var heap = new_plant()
  (batch, freed) = add_106(edit heap)
  expect freed == 6 and heap.free_words() == 8

  heap.apply([
    :set_link(batch, next, heap.link(heap.root(), finished)),
    :set_link(heap.root(), finished, batch),
    :set_word(batch, 0, 107),
  ])

  expect batch_numbers(heap, finished) == [107, 103]
}

test "if a compaction wouldn't be enough, none is made" with Memory = SimulatedMemory.new(32) {
  var heap = new_plant()
  handles = find_handles(heap)
  expect_no_writes(() => {
    expect add_106(edit heap) fails Refusal.full
    expect heap.allocate_making_room([], [], spare: 1 << 56) fails Refusal.full
  })

  expect heap.free_words() == 5
  expect_handles_work(heap, handles)
}

test "a full memory takes a record as large as its garbage" with Memory = SimulatedMemory.new(27) {
  var heap = new_plant()
  handles = find_handles(heap)
  expect_no_writes(() => {
    expect heap.allocate([handles.batch_104, handles.recipe], [106]) fails Refusal.full
    expect heap.allocate_making_room([handles.recipe], [1, 2, 3, 4, 5], spare: 0) fails Refusal.full
  })

  (record, freed) = heap.allocate_making_room([handles.recipe], [1, 2, 3, 4], spare: 0)
  expect freed == 6 and heap.free_words() == 0
  expect heap.words(record) == [1, 2, 3, 4] and heap.words(follow(heap, record, 0)) == [845, 45]
}

test "a cut at any write leaves the heap as it was, or compacted, or with the record too" {
  var chip = SimulatedMemory.new(38)
  var heap = with Memory = edit chip { new_plant() }
  writes = each(0..=34)
  chip.cut_power_after(writes)
  with Memory = edit chip { expect add_106(edit heap) fails PowerCut {} }

  heap = open_with_one_write_at_each_start(edit chip)
  with Memory = edit chip {
    expect_lists_are_as_new(heap)
    expect heap.free_words() == if writes == 0 { 11 } else if writes < 34 { 17 } else { 13 }
  }
}

test "a stale heap is reported first, and then a stale handle"
    with Memory = SimulatedMemory.new(20) {
  var first = PersistentHeap.format(1)
  stale = first.allocate([], [845])
  first.compact()
  var second = PersistentHeap.open()
  first.compact()

  // The handle is stale in both heaps, and the record wouldn't fit in either.
  expect_no_writes(() => {
    expect second.allocate_making_room([stale], [], spare: 100) fails Refusal.stale_heap
    expect first.allocate_making_room([stale], [], spare: 100) fails Refusal.stale_record
  })
}

test "a log of 5,000 batches compacts only when it must" with Memory = SimulatedMemory.new(4096) {
  (newest, recipe) = (0, 1)
  var heap = PersistentHeap.format(2), compactions = List<(u64, Int)>()
  heap.set_link(heap.root(), recipe, heap.allocate([], [845, 45]))
  for number in u64(1)..=5000 {
    links = [heap.link(heap.root(), newest), heap.link(heap.root(), recipe)]
    (batch, freed) = heap.allocate_making_room(links, [number], spare: 8)
    if freed != 0 { compactions.push((number, freed)) }
    heap.set_link(heap.root(), newest, batch)
    if number >= 300 {
      var oldest = batch
      for _ in 1..300 { oldest = follow(heap, oldest, next) }
      heap.set_link(oldest, next, none)
    }
  }

  expect compactions.map(((number, _)) => number) == [1020, 1739, 2458, 3177, 3896, 4615]
  expect compactions.all(((_, freed)) => freed == 2876)
  expect batch_numbers(heap, newest) == List.filled_by(300, index => u64(5000 - index))
  expect heap.free_words() == 1343
}

test "a new recipe that nothing links to yet is kept for its first batch" {
  with Memory = SimulatedMemory.new(38) {
    var heap = new_plant()
    (recipe, _) = heap.allocate_making_room([], [205, 120], spare: 8)
    (batch, freed) = heap.allocate_making_room([none, recipe], [106], spare: 8)
    expect freed == 6 and heap.free_words() == 10 and heap.link(batch, next) is none
    expect heap.words(follow(heap, batch, batch_recipe)) == [205, 120]

    // It's only kept that once.
    expect heap.compact() == 7
  }
}

test "a record isn't discarded to make room for a link to it" {
  with Memory = SimulatedMemory.new(30) {
    var heap = new_plant()
    recipe = heap.allocate([], [205, 120])
    expect_no_writes(() => {
      expect heap.allocate_making_room([recipe], [106], spare: 4) fails Refusal.full
    })

    expect heap.words(recipe) == [205, 120]
    expect heap.allocate_making_room([none], [106], spare: 4).1 == 9
  }
}

test "a record that's kept for a link to it isn't counted as freed" {
  with Memory = SimulatedMemory.new(30) {
    var heap = new_plant()
    recipe = heap.allocate([], [205, 120])
    (batch, freed) = heap.allocate_making_room([recipe], [106], spare: 3)
    expect freed == 6 and heap.free_words() == 3
    expect heap.words(batch) == [106] and heap.words(follow(heap, batch, 0)) == [205, 120]
  }
}

test "after a cut, a record that only the new one links to is kept if sliding had begun" {
  var chip = SimulatedMemory.new(38)
  writes = each(0..=37)
  with Memory = edit chip {
    var heap = new_plant()
    links = [some(heap.allocate([], [205, 120]))]
    Memory.cut_power_after(writes)
    if writes <= 36 {
      expect heap.allocate_making_room(links, [106], spare: 8) fails PowerCut {}
    } else {
      expect heap.allocate_making_room(links, [106], spare: 8) succeeds
    }
  }

  heap = open_with_one_write_at_each_start(edit chip)
  with Memory = edit chip {
    expect_lists_are_as_new(heap)
    expect heap.free_words() == match writes {
      0 => 8         // Nothing has happened.
      1..=9 => 17    // The record is discarded.
      10..=35 => 14  // It's kept.
      else => 11     // The new one is there too.
    }
  }
}

// A call of `allocate_making_room`, on a heap of these nodes that has `free` words left.
data Addition { nodes: List<Node>, free: Size, node: Node, spare: Size }

fn Addition.memory_size(self) -> Size { used_words(@nodes) + @free }

// Returns a memory that's ready for the call, and the links to pass.
fn Addition.set_up(self) -> (SimulatedMemory, List<Record?>) {
  var chip = SimulatedMemory.new(@memory_size())
  handles = with Memory = edit chip { model.format_with(@nodes) }
  (SimulatedMemory.of(chip.words), @node.links.map(link => link.map(target => handles[target])))
}

fn expect_addition_survives_every_cut(addition: Addition) {
  Addition { nodes, node, spare, .. } = addition
  (before, links) = addition.set_up()
  size = addition.memory_size()
  var uncut = copy before
  with Memory = edit uncut {
    var heap = PersistentHeap.open()
    expected = model.with_room_made(nodes, node, spare, size) else {
      expect_no_writes(() => {
        expect heap.allocate_making_room(links, node.words, spare) fails Refusal.full
      })

      return
    }

    (record, freed) = heap.allocate_making_room(links, node.words, spare)
    expect contents(heap, held: record) == survivors(expected, held: [expected.size - 1])
    expect heap.free_words() == size - used_words(expected)
    expect freed == used_words(nodes + [node]) - used_words(expected)
  }

  for writes in 0..=uncut.writes {
    var chip = copy before
    chip.cut_power_after(writes)
    with Memory = edit chip {
      var heap = PersistentHeap.open()
      expect heap.allocate_making_room(links, node.words, spare) fails PowerCut {}
    }

    var heap = open_with_one_write_at_each_start(edit chip)
    if writes == uncut.writes { expect chip.words == uncut.words }
    with Memory = edit chip {
      expect contents(heap) == survivors(nodes)
      heap.compact()
      expect contents(heap) == survivors(nodes)
      expect heap.free_words() == size - used_words(survivors(nodes))
    }
  }
}

test "a link to any record of a small heap is kept, even if the root doesn't lead to it" {
  set_time_limit(120s)
  var nodes: List<Node> = [Node { links: [each(some(1), some(4), none)], words: [] }]
  for index in 1..=4 {
    link = if index == 1 { none } else { each(none, some(1), some(index % 4 + 1)) }
    nodes.push(Node { links: [link], words: [u64(index)] })
  }

  node = Node { links: [some(each(0..=4))], words: [106] }
  expect_addition_survives_every_cut(Addition { nodes, free: 0, node, spare: each(0, 3) })
}

fn random_addition(edit rng: random.Rng) -> Addition {
  nodes = random_nodes(edit rng)
  node = Node {
    links: List.filled_by(rng.below(4), _ => random_link(edit rng, nodes.size)),
    words: List.filled_by(rng.below(4), _ => random_word(edit rng)),
  }

  Addition { nodes, free: rng.below(10), node, spare: rng.below(10) }
}

test "making room in a tangled heap agrees with the model, with a cut at any write" (seed: u32) {
  set_time_limit(120s)
  var rng = random.new(seed)
  expect_addition_survives_every_cut(random_addition(edit rng))
}

test "making room writes just what checking, compacting and allocating by hand do" (seed: u32) {
  var rng = random.new(seed), addition = random_addition(edit rng)
  kept = model.reachable(addition.nodes)
  addition.node.links.retain(link => kept.has(link else 0))
  Addition { node, spare, .. } = addition
  (before, links) = addition.set_up()

  var chip = copy before, by_hand = copy before
  with Memory = edit chip {
    var heap = PersistentHeap.open()
    _ = heap.allocate_making_room(links, node.words, spare) catch Refusal.full { return }
  }

  with Memory = edit by_hand {
    var heap = PersistentHeap.open()
    if heap.free_words() < 1 + links.size + node.words.size + spare { heap.compact() }
    found = model.reachable_records(heap)
    _ = heap.allocate(node.links.map(link => found[try kept.find(try link)]), node.words)
  }

  expect chip.words == by_hand.words and chip.writes == by_hand.writes
}
