// The steps of `format`.

part of compactor

fn write_empty_heap(edit shadow: Shadow, root_links: Size) -> Status {
  claim never uses Memory except [Shadow.read, Shadow.write, Memory.size]
  claim never uses Shadow.new

  // A cut leaves the memory as it was, or blank, or with a sound heap, so it adds no damage.
  claim identical(shadow.image, old shadow.image)
    or shadow.image.word(layout.signature_at) == 0
    or shadow.image.holds_a_heap()

  claim if succeeds {
    heap = shadow.snapshot(result)
    heap.is_sound()
      and heap.is_saved()
      and heap.header(root_at).links == root_links
      and every at: Int { heap.is_record(at) == (at == root_at) }
  }

  claim if succeeds and reads_agree() {
    found = Status.decode((old shadow.image).word(status_at))
    if found.top > root_at { result.epoch == layout.next_epoch(found.epoch) }
  }

  if root_links >= memory_size() - root_at { fail Refusal.full }
  root = Header { is_gap: false, links: root_links, words: 0 }
  status = Status { phase: :idle, epoch: unused_epoch(shadow), top: root_at + root.size() }

  shadow.write(layout.signature_at, 0)
  shadow.write(root_at, root.encode())
  for at in root_at + 1..status.top {
    invariant shadow.image.word(layout.signature_at) == 0
    invariant shadow.image.word(root_at) == root.encode()
    invariant every cleared in root_at + 1..at { shadow.image.word(cleared) == 0 }

    shadow.write(at, layout.link_to(nowhere))
  }

  shadow.write(status_at, status.encode())
  spec image = shadow.image.after_write(layout.signature_at, layout.signature)
  proof snapshot.empty_heap_is_sound(Snapshot { ..shadow.snapshot(status), image })
  shadow.write(layout.signature_at, layout.signature)
  status
}

// A format counts as a compaction, so that the old heap's handles are refused. This doesn't look
// at the signature, which a format that was cut short has wiped.
fn unused_epoch(shadow: Shadow) -> Epoch {
  found = Status.decode(shadow.read(status_at))

  // Every heap ends past its root's header. A word that says otherwise, as a new chip's zeros do,
  // isn't a heap's status, so there's no count to carry on.
  if found.top > root_at { layout.next_epoch(found.epoch) } else { 0 }
}
