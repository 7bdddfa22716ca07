// What a group of changes has to give, and what the memory may hold on the way there. Only claims
// use this.

part proofs/plan

import ./group { Write }
import ./layout { Status, root_at, status_at }
import ./snapshot { Image, Snapshot }

// A heap as it was before a group, and the write that each change would make singly.
pub spec data Plan { heap: Snapshot, writes: List<Write> }

// What the first `count` writes would leave, if they were made singly and in order.
pub spec fn Plan.after(self, count: Int) -> Image {
  decreases count

  if count <= 0 or count > @writes.size { return @heap.image }
  @after(count - 1).after_write(@writes[count - 1].at, @writes[count - 1].word)
}

// Each write is to a word of a record, or gives a link a proper target.
pub spec fn Plan.is_well_formed(self) -> Bool {
  @heap.is_sound() and every write in @writes {
    root_at < write.at < @heap.top and @heap.is_harmless(write.at, write.word)
  }
}

// The records hold just what the first `count` writes would leave in them.
pub spec fn Plan.has_made(self, image: Image, count: Int) -> Bool {
  every at in root_at..@heap.top { image.word(at) == @after(count).word(at) }
}

pub spec fn Plan.has_phase(self, image: Image, phase: layout.Phase) -> Bool {
  image.word(layout.signature_at) == layout.signature
    and Status.decode(image.word(status_at)) == Status { phase, epoch: @heap.epoch, top: @heap.top }
}

// All that a cut can leave: none of the group, all of it, or a status that no open heap accepts.
pub spec fn Plan.is_recoverable(self, image: Image) -> Bool {
  @is_well_formed() and (@is_untouched(image) or @is_under_way(image) or @is_finished(image))
}

pub spec fn Plan.is_untouched(self, image: Image) -> Bool {
  @has_phase(image, :idle) and @has_made(image, 0)
}

pub spec fn Plan.is_finished(self, image: Image) -> Bool {
  @has_phase(image, :idle) and @has_made(image, @writes.size)
}

// The log has the writes that are left, though the next of them may have landed already.
pub spec fn Plan.is_under_way(self, image: Image) -> Bool {
  @has_phase(image, :applying)
    and layout.entries_left(image.word(@heap.top)) is some(left)
    and @is_logged(image, left)
    and (@has_made(image, @writes.size - left)
      or left > 0 and @has_made(image, @writes.size - left + 1))
}

// The log's first entries are the last `count` writes.
pub spec fn Plan.is_logged(self, image: Image, count: Int) -> Bool {
  count <= @writes.size and every index in 0..count { @has_entry(image, index) }
}

pub spec fn Plan.has_entry(self, image: Image, index: Int) -> Bool {
  entry = @heap.top + 1 + 2 * index
  @writes.get(@writes.size - 1 - index) is some(write)
    and image.word(entry) == write.at
    and image.word(entry + 1) == write.word
}

pub spec fn Plan.log_end(self) -> Int { @heap.top + 1 + 2 * @writes.size }

// A limit on the writes that are still needed to finish the group. Each entry takes two, or one if
// its word is already there, and the status and the log's head take one each at the end.
pub spec fn Plan.writes_left(self, image: Image) -> Int {
  claim 0 <= result

  if not @has_phase(image, :applying) { return 0 }
  left = layout.entries_left(image.word(@heap.top)) else 0
  is_there = @writes.get(@writes.size - left) is some(next) and image.word(next.at) == next.word
  2 * left - Int(is_there) + 2
}

// The rest is about harm that must never happen, however `after` is worked out.

// A word that no change names keeps its value.
pub proof fn nothing_else_changes(plan: Plan, at: Int) {
  require every write in plan.writes { write.at != at }
  claim every count in 0..=plan.writes.size {
    plan.after(count).word(at) == plan.heap.image.word(at)
  }
}

// No change is lost, unless a later one names the same word.
pub proof fn last_change_wins(plan: Plan, index: Int) {
  require 0 <= index < plan.writes.size

  spec write = plan.writes[index]

  require every later in index + 1..plan.writes.size { plan.writes[later].at != write.at }

  claim every count in index + 1..=plan.writes.size {
    plan.after(count).word(write.at) == write.word
  }
}
