// Why each step of sliding leaves a memory that it can start again from.

part of slide

spec fn is_run_kept(heap: Snapshot, from: Int, to: Int) -> Bool {
  every at in from..to { heap.is_kept(at) }
}

// The words before `from` have been moved, though the saved cursor has only reached `saved_from`.
spec fn has_moved(heap: Snapshot, image: Image, saved_from: Int, from: Int) -> Bool {
  is_sliding(heap, image)
    and Cursor.decode(image.word(cursor_at))?.from == saved_from
    and saved_from <= from <= heap.top
    and is_moved_before(heap, image, from)
}

spec fn Slider.is_right(self, heap: Snapshot, image: Image) -> Bool {
  has_moved(heap, image, @saved_from, @from) and @to == heap.destination(@from)
}

proof fn destinations_of_run(heap: Snapshot, from: Int, to: Int) {
  require 0 <= from and is_run_kept(heap, from, to)
  claim every at in from..=to { heap.destination(at) == heap.destination(from) + at - from }
}

proof fn moving_is_safe(heap: Snapshot, image: Image, saved_from: Int, from: Int) {
  require has_moved(heap, image, saved_from, from)
  require from < heap.top and heap.is_kept(from) and root_at <= heap.destination(from) < saved_from
  claim has_moved(
    heap,
    image.after_write(heap.destination(from), image.word(from)),
    saved_from,
    from + 1,
  )
  claim image.word(from) == relinked(heap, from)

  prove every at in root_at..from {
    if heap.is_kept(at) { root_at <= heap.destination(at) < heap.destination(from) }
  } by {
    snapshot.stays_in_heap(heap, at)
  }
}

proof fn saving_is_safe(heap: Snapshot, image: Image, slider: Slider) {
  require slider.is_right(heap, image) and slider.from < heap.top and heap.is_kept(slider.from)

  spec cursor = Cursor { from: slider.from, to: slider.to }
  claim has_moved(heap, image.after_write(cursor_at, cursor.encode()), slider.from, slider.from)

  stages.journal_is_apart(heap, image, cursor_at, cursor.encode(), slider.from)
}

proof fn next_record(heap: Snapshot, at: Int) {
  require heap.is_sound() and is_boundary(heap, at) and at < heap.top

  spec header = layout.Header.decode(relinked(heap, at))
  spec end = at + header.size()
  claim end <= heap.top and is_boundary(heap, end)
  claim if header.is_gap {
    heap.destination(end) == heap.destination(at)
      and every skipped in at..end { not heap.is_kept(skipped) }
  } else {
    is_run_kept(heap, at, end)
  }

  snapshot.whole_record(heap, at)
  stages.header_after_relinking(heap, at)
}

// A walk through the moved records has reached the end of one, which may lie past the cursor.
spec fn is_walked(heap: Snapshot, from: Int, source: Int) -> Bool {
  root_at <= source and is_boundary(heap, source) and is_run_kept(heap, from, source)
}

proof fn next_moved_record(heap: Snapshot, image: Image, cursor: Cursor, source: Int) {
  require heap.is_sound() and stages.is_split_at(heap, image, cursor)
  require is_walked(heap, cursor.from, source) and heap.destination(source) < cursor.to

  spec record = stages.next_kept(heap, source)
  spec end = heap.end_of(record)
  claim image.word(heap.destination(source)) == heap.image.word(record)
    and not heap.header(record).is_gap
  claim heap.destination(end) == heap.destination(source) + heap.header(record).size()
  claim heap.destination(end) <= cursor.to + (heap.top - cursor.from)
  claim is_walked(heap, cursor.from, end)

  snapshot.dead_run(heap, source, record)
  snapshot.whole_record(heap, record)
  stages.header_after_relinking(heap, record)  // The header that was moved is the original.
  snapshot.kept_run(heap, record, end)
  if end < cursor.from { snapshot.order_is_kept(heap, end, cursor.from) }
}

proof fn walk_ends(heap: Snapshot, cursor: Cursor, source: Int) {
  require cursor.from < heap.top
    and heap.is_kept(cursor.from)
    and cursor.to == heap.destination(cursor.from)
  require is_walked(heap, cursor.from, source) and cursor.to <= heap.destination(source)

  spec end = cursor.from + heap.destination(source) - cursor.to
  claim is_boundary(heap, end) and is_run_kept(heap, cursor.from, end)
}
