// What the memory may hold at each stage of compacting a heap. Only claims use this.

part proofs/stages

import ./layout {
  Address, Cursor, Header, cursor_at, Status, next_epoch, root_at, status_at, with_next_target,
}
import ./snapshot { Image, Snapshot }

// All that a cut can leave: the heap as it was, a compaction that's under way, or the new heap.
// Recovery marks from the root alone, so it only keeps what was held once sliding has begun.
pub spec fn is_recoverable(heap: Snapshot, image: Image) -> Bool {
  heap.is_sound()
    and heap.is_saved()
    and (identical(image, heap.image) or is_under_way(heap, image) or is_finished(heap, image))
    and (heap.held.is_empty() or not needs_marking(heap, image))
}

pub spec fn needs_marking(heap: Snapshot, image: Image) -> Bool {
  status = Status.decode(image.word(status_at))
  status.epoch == heap.epoch and status.phase is not :sliding
}

pub spec fn is_under_way(heap: Snapshot, image: Image) -> Bool {
  status = Status.decode(image.word(status_at))
  image.word(layout.signature_at) == layout.signature
    and status.epoch == heap.epoch
    and status.top == heap.top
    and match status.phase {
      :idle | :applying => false
      :relinking => is_relinking(heap, image)
      :sliding => is_sliding(heap, image)
    }
}

pub spec fn is_finished(heap: Snapshot, image: Image) -> Bool {
  finished(heap, image).is_saved() and heap.compacts_to(finished(heap, image))
}

// The first word from `at` on that's kept, or else the end of the heap.
pub spec fn next_kept(heap: Snapshot, at: Int) -> Int {
  decreases heap.top - at
  claim if at <= heap.top {
    at <= result <= heap.top and (result == heap.top or heap.is_kept(result))
  }

  claim every skipped in at..result { not heap.is_kept(skipped) }

  if at >= heap.top or heap.is_kept(at) { at } else { next_kept(heap, at + 1) }
}

// What relinking leaves in a word. It only depends on the original heap, however often it's redone.
pub spec fn relinked(heap: Snapshot, at: Int) -> u64 {
  opaque
  word = heap.image.word(at)
  if heap.is_kept(at) and heap.is_link(at) {
    with_next_target(word, heap.epoch, heap.destination(heap.target(at)))
  } else if starts_gap(heap, at) {
    Header { is_gap: true, links: 0, words: next_kept(heap, at) - at - 1 }.encode()
  } else {
    word
  }
}

pub spec fn starts_gap(heap: Snapshot, at: Int) -> Bool {
  root_at <= at < heap.top and heap.is_kept(at - 1) and not heap.is_kept(at)
}

pub spec fn has_same_journal(image: Image, other: Image) -> Bool {
  every at in 0..root_at { image.word(at) == other.word(at) }
}

pub spec fn has_same_status(image: Image, other: Image) -> Bool {
  image.word(layout.signature_at) == other.word(layout.signature_at)
    and image.word(status_at) == other.word(status_at)
}

pub spec fn is_unchanged(heap: Snapshot, image: Image) -> Bool {
  every at in root_at..heap.top { image.word(at) == heap.image.word(at) }
}

// Relinking has only changed spare halves and garbage, though it may have been keeping more
// records.
pub spec fn is_relinking(heap: Snapshot, image: Image) -> Bool {
  every at in root_at..heap.top { may_hold(heap, at, image.word(at)) }
}

pub spec fn may_hold(heap: Snapshot, at: Int, word: u64) -> Bool {
  word == heap.image.word(at)
    or heap.is_link(at) and layout.link_target(word, heap.epoch) == heap.target(at)
    or is_gap_in_garbage(heap, at, word)
}

// The word is the header of a gap that covers whole records, and none that's kept.
pub spec fn is_gap_in_garbage(heap: Snapshot, at: Int, word: u64) -> Bool {
  end = at + Header.decode(word).size()
  Header.decode(word).is_gap
    and heap.is_record(at)
    and (end == heap.top or heap.is_record(end))
    and end <= next_kept(heap, at)
}

// The status is the sound heap's own, and nothing has moved yet.
pub spec fn is_in_place(heap: Snapshot, image: Image, status: Status) -> Bool {
  heap.is_sound()
    and status.epoch == heap.epoch
    and status.top == heap.top
    and is_relinking(heap, image)
    and (status.phase is :relinking or is_unchanged(heap, image))
}

// Nothing reads the words inside a gap, so they may hold anything.
pub spec fn is_relinked(heap: Snapshot, image: Image, from: Int, to: Int) -> Bool {
  every at in from..to {
    if heap.is_kept(at) or starts_gap(heap, at) { image.word(at) == relinked(heap, at) }
  }
}

// A walk that steps over whole records and whole gaps may stop here.
pub spec fn is_boundary(heap: Snapshot, at: Int) -> Bool {
  at == heap.top or heap.is_record(at) and (heap.is_kept(at) or heap.is_kept(at - 1))
}

// The words that were kept before `end` are at their destinations.
pub spec fn is_moved_before(heap: Snapshot, image: Image, end: Int) -> Bool {
  every at in root_at..end {
    if heap.is_kept(at) { image.word(heap.destination(at)) == relinked(heap, at) }
  }
}

// The saved cursor has only passed words that were really moved, and the others are all intact.
pub spec fn is_sliding(heap: Snapshot, image: Image) -> Bool {
  Cursor.decode(image.word(cursor_at)) is some(cursor) and is_split_at(heap, image, cursor)
}

pub spec fn is_split_at(heap: Snapshot, image: Image, cursor: Cursor) -> Bool {
  cursor.from < heap.top
    and heap.is_kept(cursor.from)
    and cursor.to == heap.destination(cursor.from)
    and is_moved_before(heap, image, cursor.from)
    and is_relinked(heap, image, cursor.from, heap.top)
}

// The heap that the image holds once the compaction has finished.
pub spec fn finished(heap: Snapshot, image: Image) -> Snapshot {
  Snapshot { image, epoch: next_epoch(heap.epoch), top: heap.destination(heap.top) }
}
