// README.md's example of a log that fills its memory. It drops many batches at once, since dropping
// just the oldest would make every later batch compact.

import compactor { PersistentHeap, Refusal }

// The root and each batch have these two links. `next` leads from the root to the newest batch, and
// from there to older ones.
const next = 0
const recipe = 1

// Returns how many words were freed. Unless that's 0, your handles have to be found again.
pub fn log_batch(edit heap: PersistentHeap, number: u64) -> Int {
  add_batch(edit heap, number) catch Refusal.full {
    drop_oldest_quarter(edit heap)
    add_batch(edit heap, number)
  }
}

fn add_batch(edit heap: PersistentHeap, number: u64) -> Int {
  links = [heap.link(heap.root(), next), heap.link(heap.root(), recipe)]
  (batch, freed) = heap.allocate_making_room(links, [number], spare: 8)
  heap.set_link(heap.root(), next, batch)
  freed
}

// Emptying one link drops every batch behind it.
fn drop_oldest_quarter(edit heap: PersistentHeap) {
  var last_kept = heap.root()
  for _ in 0..batch_count(heap) * 3 / 4 {
    last_kept = heap.link(last_kept, next) else panic("these batches were just counted")
  }

  heap.set_link(last_kept, next, none)
}

fn batch_count(heap: PersistentHeap) -> Int {
  var count = 0, record = heap.root()
  while heap.link(record, next) is some(batch) {
    count += 1
    record = batch
  }

  count
}
