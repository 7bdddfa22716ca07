import compactor { PersistentHeap, Refusal }

// The root's two links, and a batch's. The root starts the chain, so it has the same layout.
const next = 0
const recipe = 1

// Returns how many words were freed. Unless that's 0, your handles have to be found again.
pub fn log_batch(edit heap: PersistentHeap, number: u64) -> Int {
  add_batch(edit heap, number) catch Refusal.full {
    drop_old_batches(edit heap)
    add_batch(edit heap, number)
  }
}

fn add_batch(edit heap: PersistentHeap, number: u64) -> Int {
  links = [heap.link(heap.root(), next), heap.link(heap.root(), recipe)]
  (batch, freed) = heap.allocate_making_room(links, [number], spare: 8)
  heap.set_link(heap.root(), next, batch)
  freed
}

fn drop_old_batches(edit heap: PersistentHeap) {
  var last_kept = heap.root()
  for _ in 0..batch_count(heap) - 1 {
    last_kept = heap.link(last_kept, next) else panic("these batches were just counted")
  }

  heap.set_link(last_kept, next, none)
}

fn batch_count(heap: PersistentHeap) -> Int {
  var count = 0, record = heap.root()
  while heap.link(record, next) is some(batch) {
    count += 1
    record = batch
  }

  count
}
