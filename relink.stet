// Prepares a heap for sliding, without moving anything or changing where any link leads yet.
//
// Each link gets its target's new address in its spare half, and each run of unreachable records
// becomes one gap. The same records are reachable throughout, so after a cut they're marked again,
// and this starts over and writes the same words.

import ./layout { Address, Damaged, Epoch, Header, Status, link_target, next_epoch, root_at }
import ./marks { Marks }
import ./records
import ./shadow { Shadow }

pub fn relink(edit shadow: Shadow, status: Status, marks: Marks) {
  proved require marks.covers(status.top)

  var at: Address = root_at
  while at < status.top {
    if marks.is_live(at) {
      header = records.read_next_header(shadow, at, status.top)
      for link_at in at + 1..at + 1 + header.links {
        link = shadow.read(link_at)

        // Marking has checked this link, but a faulty memory may not give the same word twice.
        if link_target(link, status.epoch) >= status.top { fail Damaged { at: link_at } }
        shadow.write_if_changed(link_at, adjusted(link, status.epoch, marks))
      }

      at += header.size()
    } else {
      end = marks.next_live(at) else status.top
      shadow.write_if_changed(at, Header { is_gap: true, links: 0, words: end - at - 1 }.encode())
      at = end
    }
  }
}

fn adjusted(link: u64, epoch: Epoch, marks: Marks) -> u64 {
  proved require marks.covers(link_target(link, epoch))

  spec destination = marks.count_before(link_target(link, epoch))

  claim link_target(result, epoch) == link_target(link, epoch)
  claim link_target(result, next_epoch(epoch)) == destination

  // No link is adjusted twice.
  claim if link_target(link, next_epoch(epoch)) == destination { result == link }

  layout.with_next_target(link, epoch, marks.destination(link_target(link, epoch)))
}
