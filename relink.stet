// Prepares a heap for sliding, without moving anything or changing where any link leads yet.
//
// Each link gets its target's new address in its spare half, and each run of unreachable records
// becomes one gap. The root leads to the same records throughout, so after a cut they're marked
// again, and this starts over, skipping each word that's already right.
//
// Recovery marks from the root alone. So if making room was keeping other records too, the new
// addresses and the gaps may differ this time, and some words are then written again.

import ./layout { Address, Damaged, Epoch, Header, Status, link_target, next_epoch, root_at }
import ./marks { Marks }
import ./progress
import ./records
import ./shadow { Shadow, reads_agree }
import ./snapshot
import ./stages { is_in_place, is_relinked, is_relinking, relinked }
import ./memory { Memory }

pub fn relink(edit shadow: Shadow, status: Status, marks: Marks) {
  proved require marks.covers(status.top)
  claim if succeeds { Memory.write never failed }

  // Wherever it's cut, only spare halves and garbage have changed, and the journal is untouched.
  spec heap = old shadow.original
  spec can_relink = is_in_place(heap, old shadow.image, status) and marks.are_right(heap)
  claim if reads_agree() and can_relink {
    is_relinking(heap, shadow.image) and not fails Damaged(_)
  }

  claim if reads_agree() and can_relink and succeeds {
    is_relinked(heap, shadow.image, root_at, heap.top)
  }

  claim if reads_agree() and can_relink {
    most_relinking_writes(shadow) <= most_relinking_writes(old shadow)
  }

  claim stages.has_same_journal(shadow.image, old shadow.image)

  var at: Address = root_at
  proof if can_relink { snapshot.root_is_kept(heap) }
  while at < status.top {
    invariant Memory.write never failed
    invariant root_at <= at and stages.has_same_journal(shadow.image, old shadow.image)
    invariant if reads_agree() and can_relink {
      stages.is_boundary(heap, at)
        and is_relinking(heap, shadow.image)
        and is_relinked(heap, shadow.image, root_at, at)
        and most_relinking_writes(shadow) <= most_relinking_writes(old shadow)
    }

    proof if reads_agree() and can_relink {
      snapshot.whole_record(heap, at)
      stages.header_after_relinking(heap, at)
    }

    if marks.is_live(at) {
      header = records.read_next_header(shadow, at, status.top)
      for link_at in at + 1..at + 1 + header.links {
        invariant Memory.write never failed
        invariant stages.has_same_journal(shadow.image, old shadow.image)
        invariant if reads_agree() and can_relink {
          is_relinking(heap, shadow.image)
            and is_relinked(heap, shadow.image, root_at, link_at)
            and most_relinking_writes(shadow) <= most_relinking_writes(old shadow)
        }

        proof if reads_agree() and can_relink {
          snapshot.target_is_kept(heap, link_at)
          stages.link_after_relinking(heap, link_at, shadow.image.word(link_at))
          unfold relinked(heap, link_at)
          progress.relinking_one(heap, shadow.image, link_at, heap.top)
        }

        link = shadow.read(link_at)

        // Marking has checked this link, but a faulty memory may not give the same word twice.
        if link_target(link, status.epoch) >= status.top { fail Damaged { at: link_at } }
        shadow.write_if_changed(link_at, adjusted(link, status.epoch, marks))
      }

      prove if reads_agree() and can_relink {
        every data_at in at + 1 + header.links..at + header.size() {
          relinked(heap, data_at) == heap.image.word(data_at)
        }
      }

      at += header.size()
    } else {
      proof progress.relinking_one(heap, shadow.image, at, heap.top)
      end = marks.next_live(at) else status.top
      prove if reads_agree() and can_relink { end == stages.next_kept(heap, at) }
      shadow.write_if_changed(at, Header { is_gap: true, links: 0, words: end - at - 1 }.encode())
      at = end
    }
  }
}

fn adjusted(link: u64, epoch: Epoch, marks: Marks) -> u64 {
  proved require marks.covers(link_target(link, epoch))

  spec destination = marks.count_before(link_target(link, epoch))

  claim link_target(result, epoch) == link_target(link, epoch)
  claim link_target(result, next_epoch(epoch)) == destination

  // No link is adjusted twice.
  claim if link_target(link, next_epoch(epoch)) == destination { result == link }

  layout.with_next_target(link, epoch, marks.destination(link_target(link, epoch)))
}

// The writes that have landed, and those that relinking has left to make.
pub spec fn most_relinking_writes(shadow: Shadow) -> Int {
  shadow.writes.value + progress.unrelinked(shadow.original, shadow.image, shadow.original.top)
}
