// What follows from the definitions in snapshot.stet.

part of snapshot

// All of a record's words are kept, or none are.
pub proof fn whole_record(heap: Snapshot, record: Int) {
  require heap.is_sound() and heap.is_record(record)
  claim not heap.header(record).is_gap and heap.end_of(record) <= heap.top
  claim heap.end_of(record) == heap.top or heap.is_record(heap.end_of(record))
  claim every at in record..heap.end_of(record) { heap.record_of(at) == record }
  claim every at in record..heap.end_of(record) { heap.is_kept(at) == heap.is_kept(record) }

  record_span(heap, record)
}

pub proof fn record_span(heap: Snapshot, record: Int) {
  require root_at <= record and heap.record_of(record) == record
  claim every at in record..heap.end_of(record) { heap.record_of(at) == record }
  claim heap.record_of(heap.end_of(record)) == heap.end_of(record)
}

pub proof fn word_has_record(heap: Snapshot, at: Int) {
  require root_at <= at < heap.top
  claim heap.is_record(heap.record_of(at))
  claim heap.is_kept(at) == heap.is_kept(heap.record_of(at))

  if at > root_at { word_has_record(heap, at - 1) }
}

pub proof fn root_is_kept(heap: Snapshot) {
  require heap.is_sound()
  claim heap.is_record(root_at)
  claim every at in 0..=root_at { heap.is_kept(at) and heap.destination(at) == at }
}

proof fn is_reachable_within(heap: Snapshot, record: Int, steps: Steps) {
  require heap.is_within(record, steps.count)
  claim heap.is_reachable(record)
}

pub proof fn target_is_kept(heap: Snapshot, link: Int) {
  require heap.is_sound() and heap.is_link(link) and heap.is_kept(link)
  claim heap.target(link) == nowhere or heap.is_record(heap.target(link))
  claim heap.is_kept(heap.target(link))

  unfold heap.is_sound()
  unfold heap.is_reachable(heap.record_of(link))
  prove every steps: Steps {
    if heap.is_within(heap.record_of(link), steps.count) { heap.is_reachable(heap.target(link)) }
  } by {
    more_steps(heap, heap.record_of(link), steps.count)
    is_reachable_within(heap, heap.target(link), Steps { count: max(steps.count, 0) + 1 })
  }
}

proof fn more_steps(heap: Snapshot, record: Int, steps: Int) {
  require heap.is_within(record, steps)
  claim heap.is_within(record, max(steps, 0))
}

pub proof fn kept_run(heap: Snapshot, from: Int, to: Int) {
  require 0 <= from <= to and every at in from..to { heap.is_kept(at) }
  claim heap.destination(to) == heap.destination(from) + to - from
}

pub proof fn dead_run(heap: Snapshot, from: Int, to: Int) {
  require 0 <= from <= to and every at in from..to { not heap.is_kept(at) }
  claim heap.destination(to) == heap.destination(from)
}

// No two words that are kept have the same destination.
pub proof fn order_is_kept(heap: Snapshot, low: Int, high: Int) {
  require 0 <= low < high
  decreases high
  claim heap.destination(low) + Int(heap.is_kept(low)) <= heap.destination(high)
  claim heap.destination(high) - heap.destination(low) <= high - low

  if low < high - 1 { order_is_kept(heap, low, high - 1) }
}

pub proof fn stays_in_heap(heap: Snapshot, at: Int) {
  require root_at <= at
  claim root_at <= heap.destination(at)
}

// Only headers decide where the records are.
proof fn same_records(heap: Snapshot, after: Snapshot, end: Int) {
  require every at in root_at..end {
    if heap.record_of(at) == at { after.header(at) == heap.header(at) }
  }

  require end <= heap.top
  decreases end
  claim every at in root_at..=end { after.record_of(at) == heap.record_of(at) }

  if end > root_at {
    same_records(heap, after, end - 1)
    word_has_record(heap, end - 1)
  }
}

// A change is safe if it leaves the headers alone, and each link leads to a record or nowhere.
pub proof fn changing_keeps_it_sound(heap: Snapshot, image: Image) {
  spec after = Snapshot { ..heap, image }

  require heap.is_sound()
  require every at in root_at..heap.top {
    image.word(at) == heap.image.word(at)
      or not heap.is_record(at) and if heap.is_link(at) { heap.is_target(after.target(at)) }
  }

  claim after.is_sound() and every at: Int { after.is_record(at) == heap.is_record(at) }

  same_records(heap, after, heap.top)
  prove every at in root_at..heap.top { after.is_sound_at(at) } by { word_has_record(heap, at) }
}

pub proof fn holding_changes_no_record(heap: Snapshot, other: Snapshot) {
  require identical(other, Snapshot { ..heap, held: other.held }) and heap.is_sound()
  claim other.is_sound()
  claim every at in 0..=heap.top { other.record_of(at) == heap.record_of(at) }
}

proof fn holding_keeps_paths(heap: Snapshot, record: Int, steps: Int) {
  require heap.is_sound()
  decreases steps

  spec root_only = Snapshot { ..heap, held: [] }
  claim if root_only.is_within(record, steps) { heap.is_within(record, steps) }

  if steps > 0 {
    prove every link in root_at..heap.top {
      if root_only.is_within(heap.record_of(link), steps - 1) {
        heap.is_within(heap.record_of(link), steps - 1)
      }
    } by {
      holding_keeps_paths(heap, heap.record_of(link), steps - 1)
    }
  }
}

// A record that's held is kept.
pub proof fn held_are_kept(heap: Snapshot) {
  claim every start in heap.held {
    if heap.is_record(start) { heap.is_reachable(start) and heap.is_kept(start) }
  }
}

pub proof fn adding_keeps_it_sound(heap: Snapshot, after: Snapshot) {
  require heap.is_sound() and after.epoch == heap.epoch
  require every at in root_at..heap.top { after.image.word(at) == heap.image.word(at) }
  require not after.header(heap.top).is_gap and after.end_of(heap.top) == after.top
  require every at in heap.top + 1..=heap.top + after.header(heap.top).links {
    heap.is_target(after.target(at))
  }

  claim after.is_sound() and every at: Int {
    after.is_record(at) == (heap.is_record(at) or at == heap.top)
  }

  same_records(heap, after, heap.top)
  word_has_record(heap, heap.top - 1)
  record_span(after, heap.top)
}

pub proof fn empty_heap_is_sound(heap: Snapshot) {
  require not heap.header(root_at).is_gap and heap.end_of(root_at) == heap.top
  require every at in root_at + 1..heap.top { heap.target(at) == nowhere }
  claim heap.is_sound() and every at: Int { heap.is_record(at) == (at == root_at) }

  record_span(heap, root_at)
}

proof fn word_has_survived(heap: Snapshot, after: Snapshot, at: Int) {
  require heap.is_sound()
    and heap.compacts_to(after)
    and root_at <= at < heap.top
    and heap.is_kept(at)

  spec moved = heap.destination(at)
  claim root_at <= moved < after.top
    and after.record_of(moved) == heap.destination(heap.record_of(at))
  claim if heap.is_link(at) {
    after.is_link(moved) and after.target(moved) == heap.destination(heap.target(at))
  }

  record = heap.record_of(at)
  whole_record(heap, record)
  kept_run(heap, record, at)
}

proof fn paths_survive(heap: Snapshot, after: Snapshot, record: Int, steps: Int) {
  require heap.is_sound() and heap.compacts_to(after) and heap.holds_the_same(after)
  decreases steps
  claim if heap.is_within(record, steps) { after.is_within(heap.destination(record), steps) }

  if steps > 0 {
    prove every link in root_at..heap.top {
      if heap.is_link(link)
          and heap.target(link) == record
          and heap.is_within(heap.record_of(link), steps - 1) {
        after.is_within(heap.destination(record), steps)
      }
    } by {
      paths_survive(heap, after, heap.record_of(link), steps - 1)
      word_has_survived(heap, after, link)
    }
  }
}

proof fn moved_words_are_kept(heap: Snapshot, after: Snapshot, end: Int) {
  require heap.is_sound() and heap.compacts_to(after) and root_at <= end <= heap.top
  require heap.holds_the_same(after)
  decreases end
  claim every at in root_at..heap.destination(end) { after.is_kept(at) }

  if end > root_at {
    moved_words_are_kept(heap, after, end - 1)
    if heap.is_kept(end - 1) {
      record = heap.record_of(end - 1)
      word_has_survived(heap, after, end - 1)
      prove every steps: Steps {
        if heap.is_within(record, steps.count) { after.is_reachable(heap.destination(record)) }
      } by {
        paths_survive(heap, after, record, steps.count)
      }
    }
  }
}
