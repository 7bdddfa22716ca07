// Checks a group's changes, and turns them into the writes that group.stet makes.

part of compactor

// Checks every change before any is made, and fails as the first bad one would.
fn PersistentHeap.writes_for(self, changes: [Change]) -> List<Write> {
  claim never uses Memory.write
  claim if succeeds {
    result.size == changes.size and every change in changes { @accepts_handles(change) }
  }

  claim if reads_agree() and @is_intact() {
    if succeeds {
      @are_writes_for(changes, result) and every write in result { @is_harmless(write) }
    } else {
      (fails Refusal.stale_record or fails Refusal.out_of_range)
        and any change in changes { not @is_valid(change) }
    }
  }

  changes.map(change => @write_for(change))
}

// Checks a change as `set_link` or `set_word` would, and returns the write that it would make.
fn PersistentHeap.write_for(self, change: Change) -> Write {
  claim if succeeds { @accepts_handles(change) }
  claim if reads_agree() and @is_intact() {
    if @is_valid(change) {
      succeeds and @is_write_for(change, result) and @is_harmless(result)
    } else {
      fails Refusal.stale_record or fails Refusal.out_of_range
    }
  }

  spec changed = match change {
    :set_link(record, _, _) | :set_word(record, _, _) => record
  }

  proof if @is_usable(changed) { snapshot.whole_record(@snapshot(), changed.address) }
  match change {
    :set_link(record, index, target) => Write {
      at: @link_address(record, index),
      word: layout.link_to(@address_of(target)),
    }
    :set_word(record, index, word) => Write { at: @word_address(record, index), word }
  }
}
