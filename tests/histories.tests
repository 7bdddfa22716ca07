// Uses a heap as a controller would, over many starts, while the power comes and goes.

import compactor { PersistentHeap, Record, Refusal }
import random
import compactor/memory { Memory, PowerCut, SimulatedMemory }
import ./model { Node, contents, reachable, reachable_records, survivors, used_words }

const memory_size = 90

// A number picks a reachable record or one of its fields, counting round as often as it needs to.
type Change =
  | add(u8, u8, u8, List<u64>)
  | add_making_room(u8, u8, u8, List<u64>, u8)
  | set_link(u8, u8, u8?)
  | set_word(u8, u8, u64)
  | group(List<Member>)
  | compact

// Each member of a group picks from the records that could be reached before the group.
type Member = link(u8, u8, u8?) | word(u8, u8, u64)

// Each cut says how many writes there's power for. The first is for the change, and the others are
// for the starts that follow it.
data Step { change: Change, cuts: List<u8> }

fn pick<T: Copy>(items: [T], number: u8) -> T { items[Int(number) % items.size] }

// Returns each state that the change passes through, from the one before it to the one after it.
fn model_states(nodes: List<Node>, change: Change) -> List<List<Node>> {
  var states: List<List<Node>> = [nodes], next = copy nodes
  found = reachable(nodes)
  match change {
    :add(parent, slot, child, words) => {
      next.push(Node { links: [pick(found, child), none], words })
      if used_words(next) > memory_size { return states }
      states.push(next)
      next[pick(found, parent)].links[slot % 2] = nodes.size
    }
    :add_making_room(parent, slot, child, words, spare) => {
      node = Node { links: [pick(found, child), none], words }
      next = model.with_room_made(nodes, node, spare, memory_size) else return states
      if next.size <= nodes.size { states.push(survivors(nodes)) }
      states.push(next)
      linker = pick(reachable(next), parent)
      next[linker].links[slot % 2] = next.size - 1
    }
    :set_link(record, slot, target) => {
      next[pick(found, record)].links[slot % 2] = target.map(number => pick(found, number))
    }
    :set_word(record, index, word) => {
      edit words = next[pick(found, record)].words
      if not words.is_empty() { words[Int(index) % words.size] = word }
    }
    :group(members) => {
      count = members.count(member => edit_model(edit next, found, member))
      if count >= 2 and memory_size - used_words(nodes) < 2 * count + 2 { return states }
    }
    :compact => next = survivors(nodes)
  }

  states.push(next)
  states
}

// Returns false if the member picks a word of a record that has none, and so is left out.
fn edit_model(edit nodes: List<Node>, found: [Int], member: Member) -> Bool {
  match member {
    :link(record, slot, target) => {
      nodes[pick(found, record)].links[slot % 2] = target.map(number => pick(found, number))
    }
    :word(record, index, word) => {
      edit words = nodes[pick(found, record)].words
      if words.is_empty() { return false }
      words[Int(index) % words.size] = word
    }
  }

  true
}

fn change_for(heap: PersistentHeap, found: [Record], member: Member) -> compactor.Change? {
  match member {
    :link(record, slot, target) => {
      :set_link(pick(found, record), slot % 2, target.map(number => pick(found, number)))
    }
    :word(record, index, word) => {
      count = heap.word_count(pick(found, record))
      if count > 0 { :set_word(pick(found, record), Int(index) % count, word) } else { none }
    }
  }
}

fn apply(edit heap: PersistentHeap, change: Change) {
  found = reachable_records(heap)
  match change {
    :add(parent, slot, child, words) => {
      added = heap.allocate([pick(found, child), none], words) catch Refusal.full { return }
      heap.set_link(pick(found, parent), slot % 2, added)
    }
    :add_making_room(parent, slot, child, words, spare) => {
      links: List<Record?> = [pick(found, child), none]
      (added, freed) = heap.allocate_making_room(links, words, spare) catch Refusal.full { return }
      linker = if freed == 0 { pick(found, parent) } else { pick(reachable_records(heap), parent) }
      heap.set_link(linker, slot % 2, added)
    }
    :set_link(record, slot, target) => {
      heap.set_link(pick(found, record), slot % 2, target.map(number => pick(found, number)))
    }
    :set_word(record, index, word) => {
      count = heap.word_count(pick(found, record))
      if count > 0 { heap.set_word(pick(found, record), Int(index) % count, word) }
    }
    :group(members) => {
      changes = members.filter_map(member => change_for(heap, found, member))
      heap.apply(changes) catch Refusal.full {}
    }
    :compact => heap.compact()
  }
}

fn restart(edit chip: SimulatedMemory, cuts: [u8]) -> PersistentHeap {
  for writes in cuts {
    chip.cut_power_after(writes)
    with Memory = edit chip {
      _ = PersistentHeap.open() catch PowerCut(_) { continue }
    }
  }

  chip.restore_power()
  with Memory = edit chip { PersistentHeap.open() }
}

fn expect_agrees_with_model(steps: [Step]) {
  var chip = SimulatedMemory.new(memory_size)
  var heap = with Memory = edit chip { PersistentHeap.format(2) }
  var nodes: List<Node> = [Node { links: [none, none], words: [] }]
  for step in steps {
    if step.cuts.first() is some(writes) { chip.cut_power_after(writes) }
    var was_cut = false
    with Memory = edit chip {
      apply(edit heap, step.change) catch PowerCut(_) { was_cut = true }
    }

    chip.restore_power()
    if was_cut { heap = restart(edit chip, step.cuts[1..]) }

    states = model_states(nodes, step.change)
    allowed = if was_cut { states[..] } else { states.last_items(1) }
    with Memory = edit chip {
      (actual, used) = (contents(heap), memory_size - heap.free_words())
      nodes = allowed.first_where(state => survivors(state) == actual and used_words(state) == used)
        else panic("the heap is in none of the states that the model allows")
      expect contents(PersistentHeap.open()) == actual
    }
  }
}

test "each change happens whole or not at all" (steps: List<Step>) {
  expect_agrees_with_model(steps)
}

// Small numbers make it likely that two members name the same word or link.
fn random_member(edit rng: random.Rng) -> Member {
  [a, b, c] = [u8(rng.below(6)), u8(rng.below(4)), u8(rng.below(256))]
  if rng.below(3) == 0 {
    :link(a, b, if c < 32 { none } else { c })
  } else {
    :word(a, b, c)
  }
}

fn random_step(edit rng: random.Rng) -> Step {
  [a, b, c] = [u8(rng.below(256)), u8(rng.below(256)), u8(rng.below(256))]
  change: Change = match rng.below(18) {
    0 => :compact
    1 => :set_link(a, b, if c < 64 { none } else { c })
    2 | 3 => :set_word(a, b, u64(rng.below(1000)))
    4..=6 => :group(List.filled_by(rng.below(8), _ => random_member(edit rng)))
    7..=9 => :add_making_room(a, b, c, List.filled(rng.below(6), u64(c)), u8(rng.below(60)))
    else => :add(a, b, c, List.filled_by(rng.below(6), _ => u64(rng.below(1000))))
  }

  longest = match change {
    :compact | :add_making_room(_, _, _, _, _) => 60
    :group(_) => 30
    else => 12
  }

  Step { change, cuts: List.filled_by(rng.below(4), _ => u8(rng.below(longest))) }
}

test "a long history fills the memory and reuses it, again and again" (seed: u32) {
  var rng = random.new(seed)
  expect_agrees_with_model(List.filled_by(200, _ => random_step(edit rng)))
}
