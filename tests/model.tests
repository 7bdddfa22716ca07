// A plain model of a heap, written from the spec, and the means to compare a real one with it.

import compactor { PersistentHeap, Record }
import compactor/memory { Memory, SimulatedMemory }

// A model is a list of nodes in the order that they were added, with the root first. A link is a
// position in that list.
pub data Node { links: List<Int?>, words: List<u64> }

// `held` has any other nodes to start from, beside the root.
pub fn reachable(nodes: [Node], held: [Int?] = []) -> List<Int> {
  var found: List<Int> = [0], followed = 0
  for link in held {
    if link is some(target) { found.push_unique(target) }
  }

  while followed < found.size {
    for link in nodes[found[followed]].links {
      if link is some(target) { found.push_unique(target) }
    }

    followed += 1
  }

  found.sorted()
}

// What a compaction should leave.
pub fn survivors(nodes: [Node], held: [Int?] = []) -> List<Node> {
  kept = reachable(nodes, held)
  kept.map(index => Node {
    links: nodes[index].links.map(link => kept.find(try link)),
    words: nodes[index].words,
  })
}

// The heap's own three words, and a header for each record.
pub fn used_words(nodes: [Node]) -> Int {
  3 + nodes.sum(node => 1 + node.links.size + node.words.size)
}

// What adding a node should leave, if it may compact to make room. This is none if it's refused.
pub fn with_room_made(nodes: [Node], node: Node, spare: Int, memory_size: Int) -> List<Node>? {
  var added = copy nodes
  added.push(node)
  if used_words(added) + spare <= memory_size { return added }

  compacted = survivors(added, held: [nodes.size])
  if used_words(compacted) + spare <= memory_size { compacted } else { none }
}

// Returns a memory that holds these nodes, and has no room for anything else.
pub fn full_memory(nodes: [Node]) -> SimulatedMemory {
  var chip = SimulatedMemory.new(used_words(nodes))
  with Memory = edit chip { _ = format_with(nodes) }
  chip
}

// Starts a heap that holds these nodes, and returns a handle to each.
pub fn format_with(nodes: [Node]) -> List<Record> {
  var heap = PersistentHeap.format(nodes[0].links.size), handles: List<Record> = [heap.root()]
  for node in nodes[1..] {
    handles.push(heap.allocate(List<Record?>.filled(node.links.size, none), node.words))
  }

  for index, node in nodes {
    for slot, link in node.links {
      heap.set_link(handles[index], slot, link.map(target => handles[target]))
    }
  }

  handles
}

// Returns the records that can be reached, in the order of their addresses.
pub fn reachable_records(heap: PersistentHeap, held: Record? = none) -> List<Record> {
  var found: List<Record> = [heap.root()], followed = 0
  if held is some(record) { found.push_unique(record) }
  while followed < found.size {
    record = found[followed]
    for slot in 0..heap.link_count(record) {
      if heap.link(record, slot) is some(target) { found.push_unique(target) }
    }

    followed += 1
  }

  found.sorted_by(record => record.address)
}

// Reads all that can be reached, as a model.
pub fn contents(heap: PersistentHeap, held: Record? = none) -> List<Node> {
  handles = reachable_records(heap, held)
  handles.map(record => Node {
    links: List.filled_by(
      heap.link_count(record),
      slot => handles.find(try heap.link(record, slot)),
    ),
    words: heap.words(record),
  })
}
