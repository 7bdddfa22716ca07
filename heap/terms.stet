// The terms that the claims in compactor.stet and its parts use.

part of compactor

spec fn PersistentHeap.snapshot(self) -> Snapshot { @shadow.snapshot(@status) }

// The same heap, in which the records that these links lead to count as reachable.
spec fn PersistentHeap.holding(self, links: [Record?]) -> Snapshot {
  Snapshot { ..@snapshot(), held: links.map(link => address_or_nowhere(link)) }
}

spec fn PersistentHeap.is_intact(self) -> Bool { is_intact(@snapshot(), @starts) }

// The memory holds a sound heap, and these are its records.
spec fn is_intact(heap: Snapshot, starts: BitSet) -> Bool {
  heap.is_sound() and heap.is_saved() and every at: Int { starts.has(at) == heap.is_record(at) }
}

spec fn PersistentHeap.is_usable(self, record: Record) -> Bool { @is_intact() and @accepts(record) }

spec fn PersistentHeap.shape(self, record: Record) -> Header { @snapshot().header(record.address) }

spec fn PersistentHeap.stored_word(self, record: Record, index: Int) -> u64 {
  @shadow.image.word(record.address + 1 + @shape(record).links + index)
}

spec fn is_same_below(end: Int, image: Image, other: Image) -> Bool {
  every at in root_at..end { image.word(at) == other.word(at) }
}

// The memory is still large enough for a heap that ends here.
spec fn has_room(top: Int) -> Bool {
  every Memory.size() returned size { top <= size <= max_words }
}

spec fn has_size(words: Int) -> Bool {
  every Memory.size() returned size { size == words }
}

// The handle was made since the last compaction, and leads to the start of a record.
spec fn PersistentHeap.accepts(self, target: Record?) -> Bool {
  if target is some(record) {
    record.epoch == @status.epoch and @starts.has(record.address)
  }
}

spec fn has_written(from: Int, to: Int) -> Bool {
  every at in from..to { Memory.write(at) returned _ }
}

spec fn is_inside_memory(at: Int) -> Bool {
  any Memory.size() returned size { at < size }
}

// This call has found that the memory holds a heap, as `open` would, and that it has this status.
spec fn found_heap(status: Status) -> Bool {
  found_signature() and found_at(status_at, status.encode())
}

spec fn found_signature() -> Bool { found_at(layout.signature_at, layout.signature) }

// This call has found that the first word is all zeros or all ones.
spec fn found_blank() -> Bool { found_at(0, 0) or found_at(0, 0xffff_ffff_ffff_ffff) }

spec fn found_too_small() -> Bool {
  any Memory.size() returned size { size <= 3 }
}

spec fn found_at(address: Int, expected: u64) -> Bool {
  any Memory.read(at) returned word { at == address and word == expected }
}

spec fn PersistentHeap.may_use(self, record: Record) -> Bool {
  found_heap(@status) and @accepts(record)
}

// This call has read the record's header, which puts the link with this index at `address`.
spec fn found_link(record: Record, index: Int, address: Int) -> Bool {
  any Memory.read(at) returned word {
    at == record.address and 0 <= index < Header.decode(word).links and address == at + 1 + index
  }
}

spec fn found_word(record: Record, index: Int, address: Int) -> Bool {
  any Memory.read(at) returned word {
    header = Header.decode(word)
    at == record.address and 0 <= index < header.words and address == at + 1 + header.links + index
  }
}

// The change would go ahead singly, since its handles are good and its index is in range.
spec fn PersistentHeap.is_valid(self, change: Change) -> Bool {
  @accepts_handles(change) and match change {
    :set_link(record, index, _) => 0 <= index < @shape(record).links
    :set_word(record, index, _) => 0 <= index < @shape(record).words
  }
}

spec fn PersistentHeap.accepts_handles(self, change: Change) -> Bool {
  match change {
    :set_link(record, _, target) => @accepts(record) and @accepts(target)
    :set_word(record, _, _) => @accepts(record)
  }
}

// This is the write that `set_link` or `set_word` would make for the change.
spec fn PersistentHeap.is_write_for(self, change: Change, write: Write) -> Bool {
  match change {
    :set_link(record, index, target) => {
      write.at == record.address + 1 + index
        and write.word == layout.link_to(address_or_nowhere(target))
    }
    :set_word(record, index, word) => {
      write.at == record.address + 1 + @shape(record).links + index and write.word == word
    }
  }
}

spec fn PersistentHeap.are_writes_for(self, changes: [Change], writes: [Write]) -> Bool {
  writes.size == changes.size and every index, change in changes {
    @is_valid(change) and @is_write_for(change, writes[index])
  }
}

// The write is inside the records, and leaves the heap sound.
spec fn PersistentHeap.is_harmless(self, write: Write) -> Bool {
  root_at < write.at < @status.top and @snapshot().is_harmless(write.at, write.word)
}

spec fn address_or_nowhere(target: Record?) -> Address { target?.address else nowhere }

// A record with these links and words has `word` at this offset from its start.
spec fn is_record_word(word: u64, offset: Int, links: [Record?], words: [u64]) -> Bool {
  if offset <= 0 {
    header = Header.decode(word)
    not header.is_gap and header.links == links.size and header.words == words.size
  } else if offset <= links.size {
    word == layout.link_to(address_or_nowhere(links[offset - 1]))
  } else {
    words.get(offset - 1 - links.size) == word
  }
}

spec fn addresses(links: [Record?]) -> [Int] { links.map(link => address_or_nowhere(link)) }

// The image holds this heap's records, just as they were, and no other.
spec fn has_same_records(image: Image, heap: Snapshot) -> Bool {
  Snapshot { ..heap, image }.is_saved() and is_same_below(heap.top, image, heap.image)
}

// The image holds this heap's records, just as they were, and then one with these links and words.
spec fn has_one_more(image: Image, heap: Snapshot, targets: [Int], words: [u64]) -> Bool {
  status = Status.decode(image.word(status_at))
  header = Header.decode(image.word(heap.top))
  status.epoch == heap.epoch
    and status.top == heap.top + header.size()
    and is_same_below(heap.top, image, heap.image)
    and header.links == targets.size
    and header.words == words.size
    and (every index, target in targets {
      layout.link_target(image.word(heap.top + 1 + index), heap.epoch) == target
    })
    and every index, word in words { image.word(heap.top + 1 + targets.size + index) == word }
}
