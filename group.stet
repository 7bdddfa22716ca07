// Makes several writes as one, through a log in the free space.
//
// The log only counts while the status is :applying, and no other call works on a heap with that
// status. So no later change can come between a group and its recovery.

import ./layout { Address, Damaged, Status, entry_at, root_at, status_at }
import ./memory { Memory }
import ./shadow { Shadow, reads_agree }

pub data Write { at: Size, word: u64 }

// The free words that a caller has to keep for this many writes. The log takes one fewer, but
// 2n + 2 is the figure that callers are given, and a group with less is promised a refusal.
fn room_for(count: Size) -> Int { 2 * count + 2 }

// Whether a memory of `size` words has room for a group of this many writes.
pub fn fits(status: Status, count: Size, size: Address) -> Bool {
  status.top + room_for(count) <= size
}

// Makes the writes as one, in an idle heap. The memory has `size` words.
pub fn apply(edit shadow: Shadow, status: Status, writes: [Write], size: Address) {
  proved require root_at <= size and fits(status, writes.size, size)

  committed = commit(edit shadow, status, writes)

  // A group ends with the status that it began with, which the caller still has. Only recovery
  // needs it from `finish`.
  _ = finish(edit shadow, committed, size)
}

// Logs the writes, and commits to them. Returns the new status, for `finish`.
fn commit(edit shadow: Shadow, status: Status, writes: [Write]) -> Status {
  proved require status.top + room_for(writes.size) <= layout.max_words
  claim if succeeds { result == Status { ..status, phase: :applying } }
  claim before Memory.write(at, _) {
    at == status_at or 0 <= at - status.top < room_for(writes.size)
  }

  claim never uses Memory except [Shadow.write]
  claim never uses Shadow.new
  claim shadow.writes.value <= old shadow.writes.value + 2 * writes.size + 2

  // A cut at any write leaves none of the group, or a log that has all of it.
  spec plan = old shadow.plan
  spec was_planned = plan.is_untouched(old shadow.image)
    and plan.writes == writes
    and root_at <= status.top
    and status.epoch == plan.heap.epoch
    and status.top == plan.heap.top
  claim if was_planned {
    plan.is_under_way(shadow.image) or fails and plan.is_untouched(shadow.image)
  }

  claim if was_planned and succeeds {
    layout.entries_left(shadow.image.word(status.top)) == writes.size
  }

  for index in 0..writes.size {
    invariant shadow.writes.value == old shadow.writes.value + 2 * index
    invariant if was_planned {
      plan.is_untouched(shadow.image) and plan.is_logged(shadow.image, index)
    }

    write = writes[writes.size - 1 - index]
    shadow.write(entry_at(status.top, index), u64(write.at))
    shadow.write(entry_at(status.top, index) + 1, write.word)
  }

  shadow.write(status.top, layout.log_head(writes.size))

  // None of the group has happened until this write has landed, and afterward all of it will.
  committed = Status { ..status, phase: :applying }
  shadow.write(status_at, committed.encode())
  committed
}

// Makes the writes that are left in the log, and returns the new status. The memory has `size`
// words.
pub fn finish(edit shadow: Shadow, status: Status, size: Address) -> Status {
  proved require root_at <= size
  claim before Memory.read(at) { at < size }
  claim before Memory.write(at, _) { at < size }
  claim if succeeds { result == Status { ..status, phase: :idle } }
  claim never uses Memory except [Shadow.read, Shadow.write]
  claim never uses Shadow.new

  // A cut at any write leaves a group that this can finish, or all of the group.
  spec plan = old shadow.plan
  spec was_committed = plan.is_well_formed()
    and plan.is_under_way(old shadow.image)
    and plan.log_end() <= size
    and status.epoch == plan.heap.epoch
    and status.top == plan.heap.top
  claim if reads_agree() and was_committed {
    not fails Damaged(_)
      and (plan.is_finished(shadow.image) or fails and plan.is_under_way(shadow.image))
  }

  // No write is wasted, so even starts that last for one write each get to the end.
  claim if reads_agree() and was_committed {
    shadow.most_group_writes() <= (old shadow).most_group_writes()
  }

  top = status.top

  // If there's no log, it's the status that's wrong.
  if top >= size { fail Damaged { at: status_at } }
  count = layout.entries_left(shadow.read(top)) else fail Damaged { at: status_at }
  if entry_at(top, count) > size { fail Damaged { at: top } }

  for index in reverse 0..count {
    invariant if reads_agree() and was_committed {
      plan.is_under_way(shadow.image)
        and layout.entries_left(shadow.image.word(top)) == index
        and shadow.most_group_writes() <= (old shadow).most_group_writes()
    }

    prove if reads_agree() and was_committed { plan.has_entry(shadow.image, index) }
    entry = entry_at(top, index)
    at = shadow.read(entry)
    if not (root_at < at < top) { fail Damaged { at: entry } }
    shadow.write_if_changed(Int(at), shadow.read(entry + 1))
    prove if reads_agree() and was_committed {
      plan.has_made(shadow.image, plan.writes.size - index)
    }

    // Without this, two writes to one word could undo each other at every start.
    shadow.write(top, layout.log_head(index))
  }

  finished = Status { ..status, phase: :idle }
  shadow.write(status_at, finished.encode())

  // Recovery doesn't need this. It lets a status that's damaged later on be told from a group's.
  shadow.write(top, 0)
  finished
}
