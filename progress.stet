// Why recovery finishes however often the power fails: each write that lands leaves less work to
// do, and nothing ever adds to it. Only claims use this.

import ./layout { Cursor, Status, cursor_at, root_at, status_at }
import ./snapshot { Image, Snapshot }
import ./stages { relinked }

// A limit on the writes that are still needed to compact the heap.
pub spec fn writes_left(heap: Snapshot, image: Image) -> Int {
  claim 0 <= result <= 3 * heap.top + 4

  status = Status.decode(image.word(status_at))
  most_for_sliding = 2 * heap.top + 1
  match status.phase {
    :idle => if status.epoch == heap.epoch { most_for_sliding + heap.top + 3 } else { 0 }
    :relinking => {
      is_cursor_reset = image.word(cursor_at) == Cursor { from: root_at, to: root_at }.encode()
      unrelinked(heap, image, heap.top) + Int(not is_cursor_reset) + 1 + most_for_sliding
    }
    :sliding => slides_left(heap, image) + 1
    :applying => 0  // No compaction has this phase.
  }
}

// How many words before `end` aren't yet what relinking leaves.
pub spec fn unrelinked(heap: Snapshot, image: Image, end: Int) -> Int {
  claim 0 <= result <= max(end, 0)

  if end <= root_at { return 0 }
  unrelinked(heap, image, end - 1) + Int(image.word(end - 1) != relinked(heap, end - 1))
}

// Each write while sliding either moves a word or advances the cursor.
pub spec fn slides_left(heap: Snapshot, image: Image) -> Int {
  from = Cursor.decode(image.word(cursor_at))?.from else 0
  unmoved(heap, image, heap.top) + max(heap.top - from, 0)
}

// How many of the kept words before `end` aren't yet at their destinations.
pub spec fn unmoved(heap: Snapshot, image: Image, end: Int) -> Int {
  claim 0 <= result <= max(end, 0)

  if end <= root_at { return 0 }
  is_there = image.word(heap.destination(end - 1)) == relinked(heap, end - 1)
  unmoved(heap, image, end - 1) + Int(heap.is_kept(end - 1) and not is_there)
}

pub proof fn relinking_one(heap: Snapshot, image: Image, at: Size, end: Int) {
  require root_at <= at
  decreases end
  claim unrelinked(heap, image.after_write(at, relinked(heap, at)), end)
    == unrelinked(heap, image, end) - Int(at < end and image.word(at) != relinked(heap, at))

  if end > root_at { relinking_one(heap, image, at, end - 1) }
}

pub proof fn moving_one(heap: Snapshot, image: Image, from: Size, end: Int) {
  require root_at <= from and heap.is_kept(from)
  decreases end

  spec to = heap.destination(from)
  claim unmoved(heap, image.after_write(to, relinked(heap, from)), end)
    == unmoved(heap, image, end) - Int(from < end and image.word(to) != relinked(heap, from))

  if end > root_at {
    moving_one(heap, image, from, end - 1)
    if from != end - 1 {
      snapshot.order_is_kept(heap, min(from, end - 1), max(from, end - 1))
    }
  }
}

// The journal isn't among the words that are counted.
pub proof fn writing_the_journal(heap: Snapshot, image: Image) {
  claim every at in 0..root_at, word: u64 {
    after = image.after_write(at, word)
    unrelinked(heap, after, heap.top) == unrelinked(heap, image, heap.top)
      and unmoved(heap, after, heap.top) == unmoved(heap, image, heap.top)
  } by {
    writing_below_the_root(heap, image, at, word, heap.top)
  }
}

proof fn writing_below_the_root(heap: Snapshot, image: Image, at: Size, word: u64, end: Int) {
  require at < root_at
  decreases end
  claim unrelinked(heap, image.after_write(at, word), end) == unrelinked(heap, image, end)
  claim unmoved(heap, image.after_write(at, word), end) == unmoved(heap, image, end)

  if end > root_at {
    writing_below_the_root(heap, image, at, word, end - 1)
    snapshot.stays_in_heap(heap, end - 1)
  }
}
