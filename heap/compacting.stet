// The inner steps of `compact` and `allocate_making_room`.

part of compactor

// Marks the heap and prepares it to slide, unless that would leave fewer than `needed` words free.
// Returns the address that each link will have to lead to afterward, which only the marks can tell.
fn PersistentHeap.start_making_room(edit self, links: [Record?], needed: Int) -> List<Address> {
  claim terminates
  claim @status == old @status and identical(@starts, old @starts)
  claim if fails PowerCut(_) { Memory.write failed _ }
  claim if fails Refusal(_) { Memory.write never called }

  spec are_accepted = every link in links { (old self).accepts(link) }
  claim before Memory.write(_, _) { found_heap(old @status) and are_accepted }
  claim if succeeds {
    found_heap(old @status) and are_accepted and result.size == links.size
  }

  spec root_only = (old self).snapshot()
  spec root_and_links = (old self).holding(links)
  spec is_valid_call = (old self).is_intact() and are_accepted
  claim every size: Address {
    if reads_agree() and has_size(size) and is_valid_call {
      if root_and_links.destination(root_and_links.top) + needed > size {
        fails Refusal.full
      } else {
        succeeds or fails PowerCut(_)
      }
    }
  }

  claim if reads_agree() and is_valid_call and succeeds {
    identical(@shadow.original, root_and_links)
      and is_recoverable(root_and_links, @shadow.image)
      and Status.decode(@shadow.image.word(status_at)) == Status { ..@status, phase: :sliding }
      and every index, link in links {
        result[index] == root_and_links.destination(address_or_nowhere(link))
      }
  }

  claim if reads_agree() and is_valid_call and fails PowerCut(_) {
    is_recoverable(root_only, @shadow.image) or is_recoverable(root_and_links, @shadow.image)
  }

  proof if is_valid_call {
    snapshot.holding_changes_no_record(root_only, root_and_links)
    prove every image: Image {
      if stages.is_relinking(root_and_links, image) { stages.is_relinking(root_only, image) }
    } by {
      stages.letting_go(root_and_links, image)
    }
  }

  @check_current()
  size = memory_size()
  held = links.map(link => @address_of(link))
  @shadow.start_from(@status, held)
  marks = compaction.mark(@shadow, @status, held)
  if needed > size - marks.destination(@status.top) { fail Refusal.full }

  compaction.prepare_to_slide(edit @shadow, @status, marks)
  held.map(at => marks.destination(at))
}

// Finishes a compaction that's been prepared to slide, and returns how many words that freed. Until
// then `@status` is the idle one from before, so that a cut leaves this heap stale.
fn PersistentHeap.finish_compaction(edit self) -> Int {
  spec heap = @shadow.original
  status = compaction.finish(edit @shadow, @status)

  // Without this, `compact` is only proved by the longer search.
  proof unfold heap.compacts_to(stages.finished(heap, @shadow.image))
  @shadow.start_from(status)  // From here on, the claims are about the compacted heap.
  freed = @status.top - status.top
  @starts = records.find_starts(@shadow, status)
  @status = status
  freed
}
