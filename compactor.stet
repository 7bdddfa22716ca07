// A heap of linked records in persistent memory, which can lose power after any write.
//
// Call `PersistentHeap.format` once and `PersistentHeap.open` at every later start, inside a `with`
// that provides the Memory port. Each change, and each group of changes, is indivisible: after a
// cut, it has either happened or not.
//
// This file has every call, in the order below. Most of each is its claims, which never run, and
// `stet doc compactor` lists the calls without them. Their inner steps are in heap/.
//
//   to start           format, open
//   to use a record    root, link, set_link, word, words, set_word, link_count, word_count
//   to add a record    free_words, allocate
//   to get room back   compact, allocate_making_room
//   to apply a group   apply

pub module

part heap/access, heap/changes, heap/compacting, heap/formatting, heap/recovery, heap/terms

import bitset { BitSet }
import ./compaction
import ./group { Write }
import ./layout { Epoch, Header, Status, max_words, nowhere, root_at, status_at }
import ./memory { Memory, PowerCut }
import ./plan
import ./records
import ./shadow { Shadow, reads_agree }
import ./snapshot { Image, Snapshot }
import ./stages { is_recoverable }

// A panic in recovery would come back at every start. This covers the modules imported here too.
must only panic explicitly

pub type Address = layout.Address
pub type Damaged = layout.Damaged

// A call that's refused writes nothing.
pub type Refusal =
  | not_formatted
  | memory_too_large
  | full
  | out_of_range
  | stale_record
  | stale_heap

Refusal is Shown {
  fn text(self) -> Text {
    match self {
      :not_formatted => "the memory doesn't hold a heap"
      :memory_too_large => "a heap's memory can have at most {max_words} words"
      :full => "the memory has no room for the record or the group"
      :out_of_range => "the record has no link or word with that index"
      :stale_record => "the handle is from before a compaction, or from another heap"
      :stale_heap => "the memory has changed under this heap, which has to be opened again"
    }
  }
}

// A handle to a record, which is good until the next compaction or format.
pub type Record { pub readonly address: Address, epoch: Epoch }

pub Record is Equal

// One change of a group. It holds the arguments of the call that would make it singly.
pub type Change = set_link(Record, Int, Record?) | set_word(Record, Int, u64)

// This only holds what can be worked out from the memory, so a power cut loses nothing with it.
pub unique type PersistentHeap { status: Status, starts: BitSet, shadow: Shadow }
  // It's never handed out in the middle of a compaction.
  claim @status.phase is :idle and root_at <= @status.top
  // A change leaves a sound heap even if it's cut, which is what compaction starts from. A cut
  // in a compaction or a group may leave work for `open`, so those calls have claims of their own.
  claim every pub method except [compact, apply, allocate_making_room] {
    if reads_agree() and (old self).is_intact() {
      @shadow.image.holds_a_heap() and if succeeds { @is_intact() }
    }
  }

// Discards whatever the memory holds, and starts a heap whose root has the given number of links,
// all empty. After a cut, the memory has the old heap, the new one, or none.
pub fn PersistentHeap.format(root_links: Size) -> PersistentHeap fails Refusal | PowerCut
    uses Memory {
  spec end = root_at + 1 + root_links

  // The signature is wiped first, and only comes back once the rest has been written.
  claim before Memory.write(at, word) {
    if at != layout.signature_at {
      Memory.write(layout.signature_at, 0) returned _
        and not Memory.write(layout.signature_at, layout.signature) called
    } else {
      word == 0 or Memory.write(status_at) returned _ and has_written(root_at, end)
    }
  }

  // Both halves of each link are cleared.
  claim before Memory.write(at, word) { at <= root_at or word == 0 }

  // It stays inside the memory, and only a cut stops it from making a root that fits.
  claim before Memory.write(at, _) { is_inside_memory(at) }
  claim if succeeds {
    result.is_intact()
      and result.status.top == end
      and result.snapshot().header(root_at).links == root_links
  }

  claim if has_room(end) { succeeds or fails PowerCut(_) }
  claim if fails PowerCut(_) { Memory.write failed _ }

  // This is just `write_empty_heap`, whose claims hold whatever the memory holds.
  claim never uses Memory except [write_empty_heap]
  claim write_empty_heap.calls.size == 1

  var shadow = Shadow.new()
  status = write_empty_heap(edit shadow, root_links)
  PersistentHeap { status, starts: BitSet.of([root_at]), shadow }
}

// Returns the heap that the memory holds. It first finishes any compaction or group that was cut.
// A memory that's blank or too small for a heap is :not_formatted. If it has anything else in place
// of this version's signature, it's Damaged, since it may still hold records.
pub fn PersistentHeap.open() -> PersistentHeap fails Refusal | Damaged | PowerCut uses Memory {
  // Whatever the memory holds, this comes to an end, and stays inside it.
  claim terminates
  claim before Memory.read(at) { is_inside_memory(at) }
  claim before Memory.write(at, _) { is_inside_memory(at) }
  claim if fails PowerCut(_) { Memory.write failed _ }

  // Another version's heap is never recovered or handed out.
  claim before Memory.write(_, _) { found_signature() }
  claim if succeeds { found_signature() }

  // A caller formats on this answer, so a memory that could hold a heap has to look blank.
  claim if fails Refusal.not_formatted { found_blank() or found_too_small() }

  // Without the signature, the first word says whether the memory is blank or damaged.
  claim if has_room(root_at + 1) and not found_signature() {
    Memory.read(layout.signature_at) called
      and if found_blank() { fails Refusal.not_formatted } else { fails Damaged { at: 0 } }
  }

  // This is just `recover`, whose claims hold for any shadow, and so whatever the memory holds.
  claim never uses Memory except [recover]
  claim recover.calls.size == 1
  claim succeeds == recover returned _
  claim if succeeds {
    last recover returned found and found.0 == result.status and identical(found.1, result.starts)
  }

  var shadow = Shadow.new()
  (status, starts) = recover(edit shadow)
  PersistentHeap { status, starts, shadow }
}

// The record that's always kept. Any other is kept as long as links lead to it from here.
pub fn PersistentHeap.root(self) -> Record {
  claim result.address == root_at and if @is_intact() { @accepts(result) }

  @record_at(root_at)
}

// Returns the record that a link leads to, or none if the link is empty.
pub fn PersistentHeap.link(self, record: Record, index: Int) -> Record? fails Refusal | Damaged
    uses Memory {
  claim never uses Memory.write
  claim before Memory.read(at) { at <= status_at or @may_use(record) }
  claim if succeeds { @may_use(record) and @accepts(result) }
  claim if succeeds {
    last Memory.read(at) returned link
      and found_link(record, index, at)
      and address_or_nowhere(result) == layout.link_target(link, @status.epoch)
  }

  claim if reads_agree() and @is_usable(record) and 0 <= index < @shape(record).links {
    succeeds and address_or_nowhere(result) == @snapshot().target(record.address + 1 + index)
  }

  proof if @is_usable(record) {
    snapshot.whole_record(@snapshot(), record.address)
    unfold @snapshot().is_sound()
  }

  at = @link_address(record, index)
  target = layout.link_target(@shadow.read(at), @status.epoch)
  if target == nowhere { return none }
  if not @starts.has(target) { fail Damaged { at } }
  @record_at(target)
}

// Makes a link lead to `target`, or empties it if that's none.
pub fn PersistentHeap.set_link(edit self, record: Record, index: Int, target: Record?)
    fails Refusal | Damaged | PowerCut uses Memory {
  claim before Memory.write(_, _) { (old self).may_use(record) and (old self).accepts(target) }

  // The change is one write, to that link.
  claim Memory.write.calls.size <= 1
  claim before Memory.write(at, word) {
    found_link(record, index, at) and word == layout.link_to(address_or_nowhere(target))
  }

  claim if succeeds { Memory.write returned _ }
  claim if fails PowerCut(_) { Memory.write failed _ }
  claim if reads_agree()
      and (old self).is_usable(record)
      and (old self).accepts(target)
      and 0 <= index < (old self).shape(record).links {
    succeeds or fails PowerCut(_)
  }

  proof if @is_usable(record) { snapshot.whole_record(@snapshot(), record.address) }
  @write(@link_address(record, index), layout.link_to(@address_of(target)))
}

// Returns one of a record's words.
pub fn PersistentHeap.word(self, record: Record, index: Int) -> u64 fails Refusal | Damaged
    uses Memory {
  claim never uses Memory.write
  claim before Memory.read(at) { at <= status_at or @may_use(record) }
  claim if succeeds { @may_use(record) }
  claim if succeeds {
    last Memory.read(at) returned word and found_word(record, index, at) and result == word
  }

  claim if reads_agree() and @is_usable(record) and 0 <= index < @shape(record).words {
    succeeds and result == @stored_word(record, index)
  }

  proof if @is_usable(record) { snapshot.whole_record(@snapshot(), record.address) }
  @shadow.read(@word_address(record, index))
}

// Returns a copy of all of a record's words.
pub fn PersistentHeap.words(self, record: Record) -> List<u64> fails Refusal | Damaged uses Memory {
  claim never uses Memory.write
  claim before Memory.read(at) { at <= status_at or @may_use(record) }
  claim if succeeds { @may_use(record) }
  claim if reads_agree() and @is_usable(record) {
    succeeds
      and result.size == @shape(record).words
      and every index, word in result { word == @stored_word(record, index) }
  }

  proof if @is_usable(record) { snapshot.whole_record(@snapshot(), record.address) }
  header = @header(record)
  List.filled_by(header.words, index => @shadow.read(record.address + 1 + header.links + index))
}

// Changes one of a record's words.
pub fn PersistentHeap.set_word(edit self, record: Record, index: Int, word: u64)
    fails Refusal | Damaged | PowerCut uses Memory {
  claim before Memory.write(_, _) { (old self).may_use(record) }

  // The change is one write, to that word.
  claim Memory.write.calls.size <= 1
  claim before Memory.write(at, written) { found_word(record, index, at) and written == word }
  claim if succeeds { Memory.write returned _ }
  claim if fails PowerCut(_) { Memory.write failed _ }
  claim if reads_agree()
      and (old self).is_usable(record)
      and 0 <= index < (old self).shape(record).words {
    succeeds or fails PowerCut(_)
  }

  proof if @is_usable(record) { snapshot.whole_record(@snapshot(), record.address) }
  @write(@word_address(record, index), word)
}

// How many links a record has, counting the empty ones.
pub fn PersistentHeap.link_count(self, record: Record) -> Size fails Refusal | Damaged uses Memory {
  claim never uses Memory.write
  claim before Memory.read(at) { at <= status_at or @may_use(record) }
  claim if succeeds { @may_use(record) }
  claim if reads_agree() and @is_usable(record) { succeeds and result == @shape(record).links }

  proof if @is_usable(record) { snapshot.whole_record(@snapshot(), record.address) }
  @header(record).links
}

// How many words a record has, apart from its header and its links.
pub fn PersistentHeap.word_count(self, record: Record) -> Size fails Refusal | Damaged uses Memory {
  claim never uses Memory.write
  claim before Memory.read(at) { at <= status_at or @may_use(record) }
  claim if succeeds { @may_use(record) }
  claim if reads_agree() and @is_usable(record) { succeeds and result == @shape(record).words }

  proof if @is_usable(record) { snapshot.whole_record(@snapshot(), record.address) }
  @header(record).words
}

// How many words are left for new records. Each takes one more than its links and its words.
pub fn PersistentHeap.free_words(self) -> Int fails Refusal uses Memory {
  claim never uses Memory.write
  claim if succeeds {
    found_heap(@status) and last Memory.size() returned size and result == size - @status.top
  }

  @check_current()
  memory_size() - @status.top
}

// Adds a record. Link to it before the next compaction, or it will be discarded.
pub fn PersistentHeap.allocate(edit self, links: [Record?], words: [u64]) -> Record
    fails Refusal | PowerCut uses Memory {
  claim before Memory.write(_, _) {
    found_heap(old @status) and every link in links { (old self).accepts(link) }
  }

  // The record goes in the free space, and the status only takes it in once all of it is there.
  spec start = old @status.top
  spec end = start + 1 + links.size + words.size

  claim before Memory.write(at, word) {
    not Memory.write(status_at) called
      and if at == status_at {
        saved = Status.decode(word)
        saved.top == end
          and saved.phase == old @status.phase
          and saved.epoch == old @status.epoch
          and has_written(start, end)
      } else {
        start <= at < end and is_record_word(word, at - start, links, words)
      }
  }

  claim if succeeds {
    Memory.write(status_at, @status.encode()) returned _
      and result.address == start
      and @accepts(result)
  }

  claim if fails { @status == old @status and identical(@starts, old @starts) }
  claim before Memory.write(_, _) { is_inside_memory(end - 1) }
  claim if fails Refusal(_) { Memory.write never called }
  claim if fails PowerCut(_) { Memory.write failed _ }
  claim if fails Refusal.full { last Memory.size() returned size and end > size }
  claim if reads_agree()
      and has_room(end)
      and (old self).is_intact()
      and (every link in links { (old self).accepts(link) }) {
    succeeds or fails PowerCut(_)
  }

  // The record is wholly there or not at all, and no other has changed.
  claim if (old self).is_intact() {
    has_one_more(@shadow.image, (old self).snapshot(), addresses(links), words)
      or fails and has_same_records(@shadow.image, (old self).snapshot())
  }

  @check_current()
  at = @status.top
  top = at + 1 + links.size + words.size
  if top > memory_size() { fail Refusal.full }
  for link in links { _ = @address_of(link) }

  spec heap = @snapshot()
  spec was_intact = @is_intact()
  header = Header { is_gap: false, links: links.size, words: words.size }
  @write(at, header.encode())
  for index, link in links {
    invariant has_written(at, at + 1 + index) and not Memory.write(status_at) called
    invariant @shadow.image.word(at) == header.encode()
      and is_same_below(at, @shadow.image, heap.image)
    invariant if was_intact {
      @is_intact()
        and every done in at + 1..at + 1 + index { heap.is_target(@snapshot().target(done)) }
    }

    invariant every done in 0..index {
      @snapshot().target(at + 1 + done) == address_or_nowhere(links[done])
    }

    @write(at + 1 + index, layout.link_to(@address_of(link)))
  }

  for index, word in words {
    invariant has_written(at, at + 1 + links.size + index) and not Memory.write(status_at) called
    invariant @shadow.image.word(at) == header.encode()
      and is_same_below(at, @shadow.image, heap.image)
    invariant if was_intact {
      @is_intact()
        and every done in at + 1..=at + links.size { heap.is_target(@snapshot().target(done)) }
    }

    invariant every done, link in links {
      @snapshot().target(at + 1 + done) == address_or_nowhere(link)
    }

    invariant every done in 0..index {
      @shadow.image.word(at + 1 + links.size + done) == words[done]
    }

    @write(at + 1 + links.size + index, word)
  }

  // The record doesn't exist until this write has landed.
  status = Status { ..@status, top }
  proof if was_intact {
    snapshot.adding_keeps_it_sound(heap, Snapshot {
      ..heap,
      image: @shadow.image.after_write(status_at, status.encode()),
      top,
    })
  }

  prove Status.decode(status.encode()) == status  // Without this, the search goes bit by bit.
  @shadow.write(status_at, status.encode())
  @status = status
  @starts.add(at)
  @record_at(at)
}

// Discards the records that the root doesn't lead to, and slides the rest together. Returns how
// many words that freed. Every handle is stale afterward, so start again from `root`.
pub fn PersistentHeap.compact(edit self) -> ignorable Int fails Refusal | Damaged | PowerCut
    uses Memory {
  claim terminates
  claim never uses Memory except [Shadow.read, Shadow.write, Memory.size, Memory.prefetch]
  claim never uses Shadow.new
  claim if fails PowerCut(_) { Memory.write failed _ }
  claim before Memory.write(_, _) { Memory.write never failed }
  claim before Memory.read(at) { at <= root_at or at < old @status.top }
  claim before Memory.write(at, _) {
    (at <= root_at or at < old @status.top) and found_heap(old @status)
  }

  // No handle that was good before is good afterward.
  claim if succeeds {
    every record: Record { not ((old self).accepts(record) and @accepts(record)) }
  }

  claim if succeeds { @status.epoch == layout.next_epoch(old @status.epoch) }

  // A cut at any write leaves a memory that `open` recovers. Otherwise the heap is compacted.
  spec heap = (old self).snapshot()
  claim if reads_agree() and (old self).is_intact() {
    is_recoverable(heap, @shadow.image)
      and if succeeds {
        @is_intact() and heap.compacts_to(@snapshot()) and result == heap.top - @status.top
      } else {
        fails PowerCut(_)
      }
  }

  // No write is wasted.
  claim if reads_agree() and (old self).is_intact() {
    @shadow.most_compaction_writes(heap) <= (old @shadow).most_compaction_writes(heap)
  }

  @check_current()
  @shadow.start_from(@status)
  compaction.prepare_to_slide(edit @shadow, @status, compaction.mark(@shadow, @status))
  @finish_compaction()
}

// Adds a record and leaves at least `spare` words free, compacting first only if it has to. Returns
// the record, and how many words were freed. Unless that's 0, every earlier handle is stale.
// The records in `links` are kept, even if the root doesn't lead to them yet.
pub fn PersistentHeap.allocate_making_room(
  edit self,
  links: [Record?],
  words: [u64],
  spare: Size,
) -> (Record, Int) fails Refusal | Damaged | PowerCut uses Memory {
  claim terminates
  claim never uses Memory except [Shadow.read, Shadow.write, Memory.size, Memory.prefetch]
  claim never uses Shadow.new
  claim if fails PowerCut(_) { Memory.write failed _ }

  // A stale heap or handle is refused. A refusal writes nothing, and every handle stays good.
  spec are_accepted = every link in links { (old self).accepts(link) }
  claim before Memory.write(_, _) { found_heap(old @status) and are_accepted }
  claim if fails Refusal(_) {
    Memory.write never called and @status == old @status and identical(@starts, old @starts)
  }

  // The new handle is good. So are the old ones, unless the compaction has made them all stale.
  claim if succeeds {
    @accepts(result.0) and every record: Record {
      if (old self).accepts(record) { @accepts(record) == (@status.epoch == old @status.epoch) }
    }
  }

  // If the record fits with its spare words, this is just `allocate`.
  spec wanted = 1 + links.size + words.size + spare
  claim if has_room(old @status.top + wanted) {
    PersistentHeap.allocate.calls.size == 1
      and PersistentHeap.start_making_room never called
      and PersistentHeap.finish_compaction never called
      and if succeeds { result.1 == 0 and @status.epoch == old @status.epoch }
  }

  claim never uses Memory.write except [
    PersistentHeap.allocate,
    PersistentHeap.start_making_room,
    PersistentHeap.finish_compaction,
  ]

  // These are the same heap, but a compaction only keeps the linked records in the second.
  spec root_only = (old self).snapshot()
  spec root_and_links = (old self).holding(links)

  // It's only refused if a compaction wouldn't be enough. Otherwise the spare words are left free.
  spec is_valid_call = (old self).is_intact() and are_accepted
  claim every size: Address {
    if reads_agree() and has_size(size) and is_valid_call and root_and_links.top <= size {
      if root_and_links.destination(root_and_links.top) + wanted > size {
        fails Refusal.full
      } else if succeeds {
        @status.top + spare <= size
          and (result.1 == 0) == (root_and_links.top + wanted <= size)
          and (result.1 == 0) == (@status.epoch == root_and_links.epoch)
      } else {
        fails PowerCut(_)
      }
    }
  }

  // The record is added to the heap as it was, or as it's compacted, and leads to the same records.
  spec destinations = addresses(links).map(at => root_and_links.destination(at))
  claim if reads_agree() and is_valid_call and succeeds {
    compacted = @shadow.original
    @is_intact()
      and if result.1 == 0 and @status.epoch == root_and_links.epoch {
        result.0.address == root_and_links.top
          and has_one_more(@shadow.image, root_only, addresses(links), words)
      } else {
        root_and_links.compacts_to(compacted)
          and result.1 == root_and_links.top - compacted.top
          and result.0.address == compacted.top
          and has_one_more(@shadow.image, compacted, destinations, words)
      }
  }

  // A cut leaves a compaction that `open` finishes, or a heap with all of the record or none.
  claim if reads_agree() and is_valid_call and fails PowerCut(_) {
    (image, compacted) = (@shadow.image, @shadow.original)
    is_recoverable(root_only, image)
      or is_recoverable(root_and_links, image)
      or image.holds_a_heap()
        and if @status.epoch == root_and_links.epoch {
          has_same_records(image, root_only)
            or has_one_more(image, root_only, addresses(links), words)
        } else {
          root_and_links.compacts_to(compacted)
            and (has_same_records(image, compacted)
              or has_one_more(image, compacted, destinations, words))
        }
  }

  needed = 1 + links.size + words.size + spare
  if @status.top + needed <= Memory.size() { return (@allocate(links, words), 0) }

  targets = @start_making_room(links, needed)
  proof if is_valid_call {
    snapshot.held_are_kept(root_and_links)
    snapshot.holding_changes_no_record(root_only, root_and_links)
    snapshot.root_is_kept(root_and_links)
  }

  freed = @finish_compaction()
  moved = targets.map(at => if at == nowhere { none } else { some(@record_at(at)) })

  // Only a faulty memory could refuse it now, and a refusal would say that nothing was written.
  record = @allocate(moved, words) catch Refusal(_) { fail Damaged { at: status_at } }
  (record, freed)
}

// Makes the changes in order, as one: after a cut, `open` gives all of them or none. A group of n
// changes needs 2n + 2 free words while it runs, unless n is 0 or 1. Every handle stays good.
pub fn PersistentHeap.apply(edit self, changes: [Change]) fails Refusal | Damaged | PowerCut
    uses Memory {
  claim never uses Memory except [Shadow.read, Shadow.write, Memory.size]
  claim never uses Shadow.new

  // A stale heap or handle is refused, and a refusal writes nothing.
  spec are_accepted = every change in changes { (old self).accepts_handles(change) }
  claim if succeeds { found_heap(old @status) and are_accepted }
  claim before Memory.write(_, _) { found_heap(old @status) and are_accepted }
  claim if fails Refusal(_) or changes.is_empty() { Memory.write never called }
  claim if fails PowerCut(_) { Memory.write failed _ }

  // Every handle stays good, and no room is lost.
  claim @status == old @status and identical(@starts, old @starts)

  // Only a bad change, a lack of room or a cut stops a group.
  spec end = old @status.top + if changes.size < 2 { 0 } else { 2 * changes.size + 2 }
  spec was_intact = (old self).is_intact()
  spec are_valid = every change in changes { (old self).is_valid(change) }
  claim before Memory.write(_, _) { changes.size < 2 or is_inside_memory(end - 1) }
  claim if fails Refusal.full {
    changes.size >= 2 and last Memory.size() returned size and end > size
  }

  claim if reads_agree() and was_intact {
    if not are_valid {
      fails Refusal.stale_record or fails Refusal.out_of_range
    } else if has_room(end) {
      succeeds or fails PowerCut(_)
    }
  }

  // A cut at any write leaves a memory in which `open` finds all of the changes or none.
  claim if reads_agree() and was_intact and not fails Refusal(_) {
    planned = @shadow.plan
    identical(planned.heap, (old self).snapshot())
      and (old self).are_writes_for(changes, planned.writes)
      and planned.is_recoverable(@shadow.image)
      and @shadow.writes.value <= old @shadow.writes.value + 4 * changes.size + 4
      and if succeeds {
        planned.is_finished(@shadow.image) and @is_intact()
      } else {
        fails PowerCut(_)
      }
  }

  @check_current()
  writes = @writes_for(changes)
  @shadow.start_group(@status, writes)
  spec planned = @shadow.plan
  prove if reads_agree() and was_intact {
    planned.is_well_formed() and planned.is_untouched(@shadow.image)
  }

  match writes {
    [] => {}
    [only] => @write(only.at, only.word)  // One write is indivisible, so it needs no log.
    else => {
      size = memory_size()
      if not group.fits(@status, writes.size, size) { fail Refusal.full }
      group.apply(edit @shadow, @status, writes, size)
    }
  }

  proof if reads_agree() and was_intact { plan.records_stay(planned, @shadow.image, writes.size) }
}
