// How a call gets to a record's words, and the checks on the heap, the handle and the index that it
// has to pass on the way.

part of compactor

fn memory_size() -> Address { Address.of(Memory.size()) else fail Refusal.memory_too_large }

// The signature is gone once a format has begun. The status differs if a call was cut short, or if
// another PersistentHeap has changed it.
fn PersistentHeap.check_current(self) {
  if @shadow.read(layout.signature_at) != layout.signature { fail Refusal.stale_heap }
  if @shadow.read(status_at) != @status.encode() { fail Refusal.stale_heap }
}

fn PersistentHeap.record_at(self, address: Address) -> Record {
  Record { address, epoch: @status.epoch }
}

fn PersistentHeap.address_of(self, target: Record?) -> Address {
  claim succeeds == @accepts(target)

  record = target else return nowhere
  if record.epoch != @status.epoch or not @starts.has(record.address) { fail Refusal.stale_record }
  record.address
}

fn PersistentHeap.header(self, record: Record) -> Header {
  @check_current()
  at = @address_of(record)
  header = records.read_header(@shadow, at, @status.top)

  // The header may have been damaged since the records were found.
  end = at + header.size()
  if header.is_gap or not (end == @status.top or @starts.has(end)) { fail Damaged { at } }
  header
}

fn PersistentHeap.link_address(self, record: Record, index: Int) -> Size {
  if not (0 <= index < @header(record).links) { fail Refusal.out_of_range }
  record.address + 1 + index
}

fn PersistentHeap.word_address(self, record: Record, index: Int) -> Size {
  header = @header(record)
  if not (0 <= index < header.words) { fail Refusal.out_of_range }
  record.address + 1 + header.links + index
}

// Writes a word that isn't part of the journal.
fn PersistentHeap.write(edit self, at: Size, word: u64) {
  spec heap = (old self).snapshot()
  spec is_harmless = heap.is_harmless(at, word)
  claim if (old self).is_intact() and is_harmless { @is_intact() }
  claim identical(@shadow.image, heap.image.after_write(at, word))
    or fails and identical(@shadow.image, heap.image)

  proof if @is_intact() and is_harmless {
    snapshot.changing_keeps_it_sound(heap, heap.image.after_write(at, word))
  }

  @shadow.write(at, word)
}
