// The three steps of a compaction: `mark`, `prepare_to_slide` and `finish`.
//
// `compact` takes all three. So does making room, which also marks from its links, and stops after
// marking if there wouldn't be room. Recovery takes all three if the phase is :relinking, and just
// the last if it's :sliding.

import ./layout {
  Address, Cursor, Damaged, Phase, Status, cursor_at, next_epoch, root_at, status_at,
}
import ./marks { Marks }
import ./memory { Memory }
import ./progress
import ./records
import ./relink { relink }
import ./shadow { Shadow, reads_agree }
import ./slide { slide }
import ./snapshot
import ./stages { is_finished, is_recoverable, is_under_way }

// Finds the words to keep, which are those that the root or the `held` records lead to. This checks
// every header and every link that it follows, so damage is found before any write.
pub fn mark(shadow: Shadow, status: Status, held: [Address] = []) -> Marks {
  Marks.find(shadow, status, records.find_starts(shadow, status), held)
}

// Relinks the marked records, and saves the phase :sliding. The marks aren't needed after that.
pub fn prepare_to_slide(edit shadow: Shadow, status: Status, marks: Marks) {
  proved require root_at <= status.top and marks.covers(status.top)
  claim before Memory.read(at) { at <= root_at or at < status.top }
  claim before Memory.write(at, _) { at <= root_at or at < status.top }
  claim before Memory.write(_, _) { Memory.write never failed }
  claim if succeeds { Memory.write never failed }

  spec heap = old shadow.original
  spec was_marked = heap.is_sound()
    and heap.is_saved()
    and (identical(old shadow.image, heap.image) or is_under_way(heap, old shadow.image))
    and Status.decode((old shadow.image).word(status_at)) == status
    and status.phase is not :sliding
    and marks.are_right(heap)
  claim if reads_agree() and was_marked {
    not fails Damaged(_)
      and (identical(shadow.image, heap.image) or is_under_way(heap, shadow.image))
  }

  claim if reads_agree() and was_marked and succeeds {
    Status.decode(shadow.image.word(status_at)) == Status { ..status, phase: :sliding }
  }

  claim if reads_agree() and was_marked {
    shadow.most_compaction_writes(heap) <= (old shadow).most_compaction_writes(heap)
  }

  proof progress.writing_the_journal(heap, shadow.image)
  save_phase(edit shadow, status, :relinking)
  prove if reads_agree() and was_marked { stages.is_relinking(heap, shadow.image) }
  relink(edit shadow, status, marks)
  proof progress.writing_the_journal(heap, shadow.image)
  shadow.write_if_changed(cursor_at, Cursor { from: root_at, to: root_at }.encode())
  proof if was_marked { snapshot.root_is_kept(heap) }
  save_phase(edit shadow, status, :sliding)
}

// Slides the records of a heap that's been prepared, and returns the new status. `status` only
// gives the epoch and the top, which stay the same until the last write.
pub fn finish(edit shadow: Shadow, status: Status) -> Status {
  proved require root_at <= status.top
  claim before Memory.read(at) { at <= root_at or at < status.top }
  claim before Memory.write(at, _) { at <= root_at or at < status.top }
  claim if succeeds { root_at <= result.top <= status.top }
  claim if succeeds {
    result.phase is :idle and result.epoch == next_epoch(status.epoch)
  }

  // The shadow sees every read and write, and no write follows one that was cut.
  claim never uses Memory except [Shadow.read, Shadow.write, Memory.prefetch]
  claim never uses Shadow.new
  claim before Memory.write(_, _) { Memory.write never failed }

  // A cut at any write leaves a memory that this can finish. Without one, the heap is compacted.
  spec heap = old shadow.original
  spec was_prepared = is_recoverable(heap, old shadow.image)
    and status.epoch == heap.epoch
    and Status.decode((old shadow.image).word(status_at)) == Status { ..status, phase: :sliding }
  claim if reads_agree() and was_prepared {
    is_recoverable(heap, shadow.image) and not fails Damaged(_)
  }

  claim if reads_agree() and was_prepared and succeeds {
    is_finished(heap, shadow.image) and result.top == heap.destination(heap.top)
  }

  // No write is wasted, so even starts that last for one write each get to the end.
  claim if reads_agree() and was_prepared {
    shadow.most_compaction_writes(heap) <= (old shadow).most_compaction_writes(heap)
  }

  prove if reads_agree() and was_prepared {
    is_under_way(heap, shadow.image) and stages.is_sliding(heap, shadow.image)
  }

  // One write frees the space and switches every link to its new address.
  finished = Status {
    phase: :idle,
    epoch: next_epoch(status.epoch),
    top: slide(edit shadow, status.top),
  }

  proof if reads_agree() and was_prepared {
    stages.journal_is_apart(heap, shadow.image, status_at, finished.encode(), heap.top)
    stages.moving_all_compacts(heap, shadow.image.after_write(status_at, finished.encode()))
  }

  shadow.write_if_changed(status_at, finished.encode())
  finished
}

fn save_phase(edit shadow: Shadow, status: Status, phase: Phase) {
  shadow.write_if_changed(status_at, Status { ..status, phase }.encode())
}
