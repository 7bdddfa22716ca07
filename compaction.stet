// Takes a heap through the phases of a compaction. Recovery is the same code, entered at the phase
// that the status gives.

import ./layout { Cursor, Phase, Status, cursor_at, next_epoch, root_at, status_at }
import ./marks { Marks }
import ./memory { Memory, write_if_changed }
import ./records
import ./relink { relink }
import ./slide { slide }

// Compacts an idle heap, or finishes a compaction that was cut short. Returns the new status.
pub fn finish(status: Status) -> Status {
  proved require root_at <= status.top
  claim before Memory.read(at) { at <= root_at or at < status.top }
  claim before Memory.write(at, _) { at <= root_at or at < status.top }
  claim if succeeds { root_at <= result.top <= status.top }
  claim if succeeds {
    result.phase is :idle and result.epoch == next_epoch(status.epoch)
  }

  if status.phase is not :sliding {
    // This checks every header and every reachable link, so damage is found before any write.
    marks = Marks.find(status, records.find_starts(status))
    save_phase(status, :relinking)
    relink(status, marks)
    write_if_changed(cursor_at, Cursor { from: root_at, to: root_at }.encode())
    save_phase(status, :sliding)
  }

  // One write frees the space and switches every link to its new address.
  finished = Status { phase: :idle, epoch: next_epoch(status.epoch), top: slide(status.top) }
  write_if_changed(status_at, finished.encode())
  finished
}

fn save_phase(status: Status, phase: Phase) {
  write_if_changed(status_at, Status { ..status, phase }.encode())
}
