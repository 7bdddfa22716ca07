// The steps of `open`, which checks the memory and finishes any work that was cut.

part of compactor

fn recover(edit shadow: Shadow) -> (Status, BitSet) {
  claim never uses Memory except [Shadow.read, Shadow.write, Memory.size, Memory.prefetch]
  claim never uses Shadow.new
  claim before Memory.write(_, _) { Memory.write never failed }

  // Given a memory that cuts have left, this leaves another such, however it ends. Only a cut can
  // make it fail. Otherwise it returns the compacted heap, or the old one if nothing was written.
  spec heap = old shadow.original
  spec was_recoverable = is_recoverable(heap, old shadow.image)
  claim if reads_agree() and has_room(heap.top) and was_recoverable {
    is_recoverable(heap, shadow.image)
      and if succeeds {
        found = shadow.snapshot(result.0)
        is_intact(found, result.1)
          and (heap.compacts_to(found)
            or identical(found, heap) and identical(old shadow.image, heap.image))
      } else {
        fails PowerCut(_)
      }
  }

  // Each write that lands leaves one fewer to make, so even starts of one write each get to the
  // end.
  claim if reads_agree() and was_recoverable {
    shadow.most_compaction_writes(heap) <= (old shadow).most_compaction_writes(heap)
  }

  // A group that was cut is finished in the same way. Once it's committed, there's no way back.
  spec planned = old shadow.plan
  spec is_group = planned.is_well_formed() and planned.is_under_way(old shadow.image)
  claim if reads_agree() and has_room(planned.log_end()) and is_group {
    if succeeds {
      planned.is_finished(shadow.image) and is_intact(shadow.snapshot(result.0), result.1)
    } else {
      fails PowerCut(_)
        and (planned.is_under_way(shadow.image) or planned.is_finished(shadow.image))
    }
  }

  claim if reads_agree() and has_room(planned.log_end()) and is_group {
    shadow.most_group_writes() <= (old shadow).most_group_writes()
  }

  // An idle heap is left alone, so no log is ever applied over a later change.
  claim if reads_agree() and Status.decode((old shadow.image).word(status_at)).phase is :idle {
    Memory.write never called and identical(shadow.image, old shadow.image)
  }

  proof if was_recoverable { stages.root_stays(heap, shadow.image) }
  proof if is_group { plan.root_stays(planned, shadow.image) }
  size = memory_size()
  if size <= root_at { fail Refusal.not_formatted }
  first_word = shadow.read(layout.signature_at)
  if layout.is_blank(first_word) { fail Refusal.not_formatted }
  if first_word != layout.signature { fail Damaged { at: layout.signature_at } }

  var status = Status.decode(shadow.read(status_at))
  if not (root_at < status.top <= size) { fail Damaged { at: status_at } }
  if records.read_header(shadow, root_at, status.top).is_gap { fail Damaged { at: root_at } }
  match status.phase {
    :idle => {}
    :relinking => {
      // The marks were lost with the power, so this starts over.
      compaction.prepare_to_slide(edit shadow, status, compaction.mark(shadow, status))
      status = compaction.finish(edit shadow, status)
    }
    :sliding => status = compaction.finish(edit shadow, status)
    :applying => status = group.finish(edit shadow, status, size)
  }

  proof if reads_agree() and was_recoverable {
    unfold heap.compacts_to(stages.finished(heap, shadow.image))
  }

  proof if reads_agree() and has_room(planned.log_end()) and is_group {
    plan.records_stay(planned, shadow.image, planned.writes.size)
  }

  shadow.start_from(status)  // From here on, the claims are about the recovered heap.
  (status, records.find_starts(shadow, status))
}
