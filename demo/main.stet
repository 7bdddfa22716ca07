// A furnace controller keeps a log of batches, each linked to its recipe. It drops an old batch,
// and then compacts its memory on a power supply that fails after every fifth write.

import compactor { PersistentHeap, Record }
import compactor/memory { Memory, PowerCut, SimulatedMemory }

// The root's link, and a batch's two.
const newest_batch = 0
const earlier_batch = 0
const batch_recipe = 1

// A recipe's words are its temperature and its minutes. A batch's are its number and its weight.
fn log_batch(edit heap: PersistentHeap, recipe: Record, number: u64, kilograms: u64) -> Record {
  batch = heap.allocate([heap.link(heap.root(), newest_batch), recipe], [number, kilograms])
  heap.set_link(heap.root(), newest_batch, batch)
  batch
}

fn fill_log(edit heap: PersistentHeap) {
  anneal = heap.allocate([], [790, 240])
  _ = log_batch(edit heap, anneal, 101, 420)
  harden = heap.allocate([], [845, 45])
  oldest_kept = log_batch(edit heap, harden, 102, 310)
  temper = heap.allocate([], [205, 120])
  _ = log_batch(edit heap, temper, 103, 310)
  _ = log_batch(edit heap, harden, 104, 275)

  // This leaves nothing that leads to batch 101, or to its recipe.
  heap.set_link(oldest_kept, earlier_batch, none)
}

fn print_log(heap: PersistentHeap) {
  var next = heap.link(heap.root(), newest_batch)
  while next is some(batch) {
    recipe = heap.link(batch, batch_recipe) else panic("every batch is logged with a recipe")
    load = "batch {heap.word(batch, 0)}, {heap.word(batch, 1)} kg"
    treatment = "{heap.word(recipe, 0)} C for {heap.word(recipe, 1)} min"
    Console.print("  at word {batch.address}: {load}, {treatment}")
    next = heap.link(batch, earlier_batch)
  }

  Console.print("  {heap.free_words()} words are free")
}

fn main() {
  var chip = SimulatedMemory.new(34)
  with Memory = edit chip {
    var heap = PersistentHeap.format(root_links: 1)
    fill_log(edit heap)
    Console.print("Before:")
    print_log(heap)
  }

  chip.cut_power_after(5)
  with Memory = edit chip {
    var heap = PersistentHeap.open()
    _ = heap.compact() catch PowerCut(_) { 0 }
  }

  var cuts = 1
  loop {
    chip.cut_power_after(5)
    with Memory = edit chip {
      // Opening the heap carries on with the compaction.
      heap = PersistentHeap.open() catch PowerCut(_) {
        cuts += 1
        continue
      }

      Console.print("After {cuts} power cuts:")
      print_log(heap)
      return
    }
  }
}
