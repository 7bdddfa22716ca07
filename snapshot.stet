// What a heap is, and what compacting it has to give. Only claims use this, so it's written to be
// plain and not fast.

part proofs/snapshot

import ./layout { Address, Epoch, Header, Status, link_target, next_epoch, nowhere, root_at }

// All the words of a memory at one moment.
pub spec data Image { words: SpecMap<Int, u64> }

pub spec fn Image.word(self, at: Int) -> u64 { @words.get(at) else 0 }

pub spec fn Image.after_write(self, at: Size, word: u64) -> Image {
  Image { words: @words.with_entry(at, word) }
}

// A heap as it is between compactions. `held` has the targets of a record that's about to be added,
// which count as reachable. Nothing in the memory says what they are, and mostly there are none.
pub spec data Snapshot { image: Image, epoch: Epoch, top: Address, held: List<Address> = [] }

// The image says that it holds this heap, and that no compaction is under way.
pub spec fn Snapshot.is_saved(self) -> Bool {
  @image.word(layout.signature_at) == layout.signature
    and Status.decode(@image.word(layout.status_at))
      == Status { phase: :idle, epoch: @epoch, top: @top }
}

pub spec fn Snapshot.header(self, record: Int) -> Header { Header.decode(@image.word(record)) }

pub spec fn Snapshot.end_of(self, record: Int) -> Int { record + @header(record).size() }

// The record that a word is part of. Each one starts where the last has ended.
pub spec fn Snapshot.record_of(self, at: Int) -> Int {
  claim if root_at <= at { root_at <= result <= at < @end_of(result) }

  if at <= root_at { return root_at }
  earlier = @record_of(at - 1)
  if at < @end_of(earlier) { earlier } else { at }
}

pub spec fn Snapshot.is_record(self, at: Int) -> Bool {
  root_at <= at < @top and @record_of(at) == at
}

pub spec fn Snapshot.is_link(self, at: Int) -> Bool {
  record = @record_of(at)
  at < @top and record < at <= record + @header(record).links
}

pub spec fn Snapshot.target(self, link: Int) -> Address { link_target(@image.word(link), @epoch) }

pub spec fn Snapshot.is_target(self, at: Int) -> Bool { at == nowhere or @is_record(at) }

// The records fill the heap exactly, and each link leads to one of them or nowhere.
pub spec fn Snapshot.is_sound(self) -> Bool {
  opaque
  root_at < @top and every at in root_at..@top { @is_sound_at(at) }
}

pub spec fn Snapshot.is_sound_at(self, at: Int) -> Bool {
  (if @is_record(at) { not @header(at).is_gap and @end_of(at) <= @top })
    and (if @is_link(at) { @is_target(@target(at)) })
}

// A write of this word leaves the headers alone, and any link leading to a record or nowhere.
pub spec fn Snapshot.is_harmless(self, at: Int, word: u64) -> Bool {
  root_at <= at and not @is_record(at) and if @is_link(at) { @is_target(link_target(word, @epoch)) }
}

// The image holds a sound heap, and no compaction is under way.
pub spec fn Image.holds_a_heap(self) -> Bool {
  status = Status.decode(@word(layout.status_at))
  heap = Snapshot { image: self, epoch: status.epoch, top: status.top }
  heap.is_sound() and heap.is_saved()
}

// No more than this many links lead from the root, or from a record that's held, to the record.
pub spec fn Snapshot.is_within(self, record: Int, steps: Int) -> Bool {
  decreases steps

  record == root_at
    or (any start in @held { start == record })
    or steps > 0 and any link in root_at..@top {
      @is_link(link) and @target(link) == record and @is_within(@record_of(link), steps - 1)
    }
}

pub spec data Steps { count: Int }

pub spec fn Snapshot.is_reachable(self, record: Int) -> Bool {
  opaque
  any steps: Steps { @is_within(record, steps.count) }
}

// A compaction keeps the words before the root, and those of every record that can be reached.
pub spec fn Snapshot.is_kept(self, at: Int) -> Bool {
  opaque
  0 <= at < root_at or root_at <= at < @top and @is_reachable(@record_of(at))
}

// The words that are kept end up in the same order, with nothing between them.
pub spec fn Snapshot.destination(self, at: Int) -> Int {
  claim 0 <= result <= max(at, 0)

  if at <= 0 { 0 } else { @destination(at - 1) + Int(@is_kept(at - 1)) }
}

// The main promise. Every reachable record has survived, and no other word takes any space.
pub spec fn Snapshot.compacts_to(self, after: Snapshot) -> Bool {
  opaque
  after.is_sound()
    and after.epoch == next_epoch(@epoch)
    and after.top == @destination(@top)
    and every record in root_at..@top {
      if @is_record(record) and @is_reachable(record) { @has_survived(record, after) }
    }
}

// The record has the same shape and data, and its links lead to where their targets went.
pub spec fn Snapshot.has_survived(self, record: Int, after: Snapshot) -> Bool {
  moved = @destination(record)
  after.is_record(moved)
    and after.header(moved) == @header(record)
    and every at in record + 1..@end_of(record) {
      if at <= record + @header(record).links {
        after.target(at - record + moved) == @destination(@target(at))
      } else {
        after.image.word(at - record + moved) == @image.word(at)
      }
    }
}

// What was held before a compaction is still held afterward.
pub spec fn Snapshot.holds_the_same(self, after: Snapshot) -> Bool {
  every start in @held {
    any moved in after.held { moved == @destination(start) }
  }
}

// The rest is about harm that must never happen, however `destination` is worked out.

// No two records become one or change places, the root stays put, and an empty link stays empty.
pub proof fn records_stay_apart(heap: Snapshot, first: Int, second: Int) {
  require heap.is_sound() and heap.is_record(first) and heap.is_reachable(first)
  require heap.is_record(second) and first < second
  claim root_at <= heap.destination(first)
    and heap.destination(first) + heap.header(first).size() <= heap.destination(second)
  claim heap.destination(root_at) == root_at and heap.destination(nowhere) == nowhere

  root_is_kept(heap)
  whole_record(heap, first)
}

// No garbage is left: every word of the new heap can be reached there.
pub proof fn no_garbage_is_left(heap: Snapshot, after: Snapshot) {
  require heap.is_sound() and heap.compacts_to(after) and heap.holds_the_same(after)
  claim every at in root_at..after.top { after.is_kept(at) }

  moved_words_are_kept(heap, after, heap.top)
}

// Whatever is held, all that the root leads to is still kept.
pub proof fn holding_loses_nothing(heap: Snapshot) {
  require heap.is_sound()

  spec root_only = Snapshot { ..heap, held: [] }
  claim every at in root_at..heap.top {
    if root_only.is_kept(at) { heap.is_kept(at) }
  } by {
    prove every steps: Steps {
      if root_only.is_within(heap.record_of(at), steps.count) {
        heap.is_reachable(heap.record_of(at))
      }
    } by {
      holding_keeps_paths(heap, heap.record_of(at), steps.count)
    }
  }
}
