// Why the stages in stages.stet keep every reachable record.

part of stages

// Relinking leaves a live record's header alone, and turns a dead one's into a gap or leaves it.
pub proof fn header_after_relinking(heap: Snapshot, at: Int) {
  require heap.is_sound() and heap.is_record(at)

  spec header = Header.decode(relinked(heap, at))
  spec end = at + header.size()
  claim end == heap.top or heap.is_record(end)
  claim if starts_gap(heap, at) {
    header.is_gap and end == next_kept(heap, at)
  } else {
    relinked(heap, at) == heap.image.word(at)
  }

  snapshot.whole_record(heap, at)
}

// Relinking doesn't change where a live link leads, and doing it again changes nothing.
pub proof fn link_after_relinking(heap: Snapshot, at: Int, word: u64) {
  require heap.is_link(at) and heap.is_kept(at) and may_hold(heap, at, word)
  claim layout.link_target(word, heap.epoch) == heap.target(at)
  claim layout.link_target(relinked(heap, at), heap.epoch) == heap.target(at)
  claim with_next_target(word, heap.epoch, heap.destination(heap.target(at))) == relinked(heap, at)
}

// A relinking that was keeping the held records too can be finished by one that isn't.
pub proof fn letting_go(heap: Snapshot, image: Image) {
  require heap.is_sound() and is_relinking(heap, image)

  spec root_only = Snapshot { ..heap, held: [] }
  claim root_only.is_sound() and is_relinking(root_only, image)

  snapshot.holding_loses_nothing(heap)

  // Each run of garbage only grows, so a gap that was inside one still is.
  prove every at in root_at..heap.top { next_kept(heap, at) <= next_kept(root_only, at) }
}

pub proof fn journal_is_apart(heap: Snapshot, image: Image, at: Size, word: u64, end: Int) {
  require at < root_at and is_moved_before(heap, image, end)
  claim is_moved_before(heap, image.after_write(at, word), end)

  prove every moved in root_at..end { root_at <= heap.destination(moved) }
}

// Moving every word that's kept gives the heap that's promised.
pub proof fn moving_all_compacts(heap: Snapshot, image: Image) {
  require heap.is_sound() and is_moved_before(heap, image, heap.top)
  claim heap.compacts_to(finished(heap, image))

  after = finished(heap, image)
  snapshot.root_is_kept(heap)
  moved_words_are_sound(heap, image, heap.top)
  prove every record in root_at..heap.top {
    if heap.is_record(record) and heap.is_reachable(record) { heap.has_survived(record, after) }
  } by {
    record_survives(heap, image, record)
  }
}

proof fn record_stays_a_record(heap: Snapshot, image: Image, at: Int) {
  require heap.is_sound() and is_moved_before(heap, image, heap.top)
  require heap.is_record(at) or at == heap.top
  decreases at
  claim root_at <= heap.destination(at)
  claim finished(heap, image).record_of(heap.destination(at)) == heap.destination(at)

  if at > root_at {
    earlier = heap.record_of(at - 1)
    snapshot.whole_record(heap, earlier)
    record_stays_a_record(heap, image, earlier)
    if heap.is_kept(earlier) {
      snapshot.kept_run(heap, earlier, at)
      prove image.word(heap.destination(earlier)) == heap.image.word(earlier)
      snapshot.record_span(finished(heap, image), heap.destination(earlier))
    } else {
      snapshot.dead_run(heap, earlier, at)
    }
  }
}

proof fn record_survives(heap: Snapshot, image: Image, record: Int) {
  require heap.is_sound() and is_moved_before(heap, image, heap.top)
  require heap.is_record(record) and heap.is_kept(record)
  claim heap.has_survived(record, finished(heap, image))

  snapshot.whole_record(heap, record)
  record_stays_a_record(heap, image, record)
  snapshot.order_is_kept(heap, record, heap.top)
  prove image.word(heap.destination(record)) == heap.image.word(record)
  prove every at in record..heap.end_of(record) {
    image.word(at - record + heap.destination(record)) == relinked(heap, at)
  } by {
    snapshot.kept_run(heap, record, at)
  }
}

proof fn moved_word_is_sound(heap: Snapshot, image: Image, at: Int) {
  require heap.is_sound() and is_moved_before(heap, image, heap.top)
  require root_at <= at < heap.top and heap.is_kept(at)
  claim finished(heap, image).is_sound_at(heap.destination(at))

  after = finished(heap, image)
  record = heap.record_of(at)
  snapshot.word_has_record(heap, at)
  snapshot.whole_record(heap, record)
  record_survives(heap, image, record)
  snapshot.kept_run(heap, record, at)
  snapshot.kept_run(heap, record, heap.end_of(record))
  snapshot.record_span(after, heap.destination(record))
  if heap.is_link(at) { snapshot.target_is_kept(heap, at) }
}

proof fn moved_words_are_sound(heap: Snapshot, image: Image, end: Int) {
  require heap.is_sound() and is_moved_before(heap, image, heap.top) and root_at <= end <= heap.top
  decreases end
  claim every at in root_at..heap.destination(end) { finished(heap, image).is_sound_at(at) }

  if end > root_at {
    moved_words_are_sound(heap, image, end - 1)
    if heap.is_kept(end - 1) { moved_word_is_sound(heap, image, end - 1) }
  }
}

// The root's header is the same at every stage.
pub proof fn root_stays(heap: Snapshot, image: Image) {
  require is_recoverable(heap, image)
  claim image.word(layout.signature_at) == layout.signature
  claim Header.decode(image.word(root_at)) == heap.header(root_at)
    and not heap.header(root_at).is_gap
  claim heap.end_of(root_at) <= Status.decode(image.word(status_at)).top <= heap.top

  snapshot.root_is_kept(heap)
}
