// A power cut never damages a heap, but a faulty memory or a stray write might.

import compactor { Damaged, PersistentHeap, Record, Refusal }
import compactor/memory { Memory, PowerCut, SimulatedMemory }
import ./helpers { expect_no_writes }
import ./model { Node, contents, full_memory, reachable_records }
import ./plant { expect_lists_are_as_new, new_plant }

// The records are at 3, 6, 8, 12 and 14, and those at 6 and 12 can't be reached.
fn sample() -> SimulatedMemory {
  full_memory([
    Node { links: [4, none], words: [] },
    Node { links: [2], words: [] },
    Node { links: [0], words: [850, 0] },
    Node { links: [], words: [1] },
    Node { links: [2, 4], words: [7] },
  ])
}

const gap_of_two: u64 = 0xffff_ffff_0000_0001

test "damage that appears while a heap is open stops a compaction before it writes" {
  (at, word, found_at) = each(
    (4, u64(9), 4),          // A link into the middle of a record.
    (15, 18, 15),            // A link past the end.
    (8, 100, 8),             // A record that runs past the end.
    (8, 0x1_0000_0007, 17),  // A record that swallows the next one's header.
    (6, gap_of_two, 6),      // A gap, when no compaction is under way.
  )

  with Memory = sample() {
    var heap = PersistentHeap.open()
    (links, stale) = ([some(heap.root())], [some(stale_handle())])
    Memory.write(at, word)
    expect_no_writes(() => {
      expect heap.compact() fails Damaged { at: found_at }

      // Damage comes before :full, and a stale handle before damage.
      expect heap.allocate_making_room(links, [], each(0, 100)) fails Damaged { at: found_at }
      expect heap.allocate_making_room(stale, [], spare: 0) fails Refusal.stale_record
    })
  }
}

fn stale_handle() -> Record {
  with Memory = sample() { PersistentHeap.format(0).root() }
}

test "a link that doesn't lead to a record isn't followed" with Memory = sample() {
  Memory.write(4, 9)
  heap = PersistentHeap.open()
  expect heap.link(heap.root(), 0) fails Damaged { at: 4 }
}

test "a header that's damaged while a heap is open doesn't lead into the next record" {
  with Memory = SimulatedMemory.new(16) {
    var heap = PersistentHeap.format(0)
    harden = heap.allocate([], [845, 45])
    temper = heap.allocate([], [205, 120])
    Memory.write(harden.address, Memory.read(harden.address) ^ 1)

    expect heap.words(harden) fails Damaged { at: 4 }
    expect heap.set_word(harden, 2, 0) fails Damaged { at: 4 }
    expect heap.words(temper) == [205, 120]
  }
}

test "a header that would stop a heap from opening also stops each call on its record" {
  with Memory = sample() {
    var heap = PersistentHeap.open()
    record = reachable_records(heap)[each(0..3)]
    links = u64(if each(false, true) { each(0..16) } else { 0xffff_ffff })  // The last is a gap's.
    Memory.write(record.address, (links << 32) | u64(each(0..16)))
    _ = PersistentHeap.open() catch Damaged(_) {
      expect_no_writes(() => expect_record_is_damaged(edit heap, record))
      return
    }
  }
}

fn expect_record_is_damaged(edit heap: PersistentHeap, record: Record) {
  expect heap.link_count(record) fails Damaged { at } and at == record.address
  expect heap.word_count(record) fails Damaged { at } and at == record.address
  expect heap.link(record, 0) fails Damaged { at } and at == record.address
  expect heap.word(record, 0) fails Damaged { at } and at == record.address
  expect heap.words(record) fails Damaged { at } and at == record.address
  expect heap.set_link(record, 0, none) fails Damaged { at } and at == record.address
  expect heap.set_word(record, 0, 3) fails Damaged { at } and at == record.address
  expect heap.apply([:set_link(record, 0, none); 2]) fails Damaged { at } and at == record.address
}

test "a status that can't be right is refused" with Memory = sample() {
  Memory.write(1, each(3, 19, 0xc000_0000_0000_0012))
  expect PersistentHeap.open() fails Damaged { at: 1 }
}

test "recovery doesn't discard a root that looks like a gap" with Memory = sample() {
  var heap = PersistentHeap.open()
  Memory.cut_power_after(1)
  expect heap.compact() fails PowerCut {}
  Memory.restore_power()
  Memory.write(3, gap_of_two + 1)
  expect PersistentHeap.open() fails Damaged { at: 3 }
}

test "recovery doesn't follow a cursor that would slide over the root" with Memory = sample() {
  (status_at, cursor_at, sliding) = (1, 2, u64(0x8000_0000_0000_0012))
  Memory.write(status_at, sliding)
  Memory.write(cursor_at, (u64(each(8, 18)) << 32) | 3)
  expect_no_writes(() => { expect PersistentHeap.open() fails Damaged { at: 2 } })
}

// Cuts a compaction of the sample just as it starts to slide.
fn sliding_sample() -> SimulatedMemory {
  var chip = sample()
  while chip.words[1] >> 63 == 0 {
    chip.cut_power_after(1)
    with Memory = edit chip {
      var heap = PersistentHeap.open() catch PowerCut(_) { continue }
      expect heap.compact() fails PowerCut {}
    }
  }

  chip.restore_power()
  chip
}

test "recovery doesn't drop the records that are left, for a cursor at the heap's end" {
  with Memory = sliding_sample() {
    Memory.write(2, (u64(18) << 32) | 6)
    expect PersistentHeap.open() fails Damaged { at: 2 }
  }
}

test "recovery writes nothing for any cursor that points outside the records" {
  (from, to) = (each(0..=20), each(0..=20))
  if 3 <= from < 18 and 3 <= to < 18 { return }

  with Memory = sliding_sample() {
    Memory.write(2, (u64(from) << 32) | u64(to))
    expect_no_writes(() => { expect PersistentHeap.open() fails Damaged { at: 2 } })
  }
}

test "with any word damaged at any point of a compaction, a call works or reports it" {
  set_time_limit(120s)
  var chip = sample()
  chip.cut_power_after(each(0..24))
  with Memory = edit chip {
    var heap = PersistentHeap.open()
    _ = heap.compact() catch PowerCut(_) { 0 }
  }

  expect_any_damage_is_handled(chip)
}

test "with any word damaged at any point of a group, a call works or reports it" {
  set_time_limit(120s)
  var chip = SimulatedMemory.of(sample().words + List.filled(8, u64(0)))
  chip.cut_power_after(each(0..=16))
  with Memory = edit chip {
    var heap = PersistentHeap.open()
    found = reachable_records(heap)
    heap.apply([
      :set_link(found[0], 1, found[1]),
      :set_word(found[1], 0, 860),
      :set_link(found[2], 0, none),
    ]) catch PowerCut(_) {}
  }

  expect_any_damage_is_handled(chip)
}

fn expect_any_damage_is_handled(chip: SimulatedMemory) {
  for at in 1..chip.words.size {
    var replacements: List<u64> = [0, 3, 0x9_0000_0004, gap_of_two, gap_of_two + 1, u64.max_value()]
    for bit in [0, 1, 2, 3, 31, 32, 33, 34, 35, 62, 63] {
      replacements.push(chip.words[at] ^ (u64(1) << bit))
    }

    for word in replacements {
      with Memory = SimulatedMemory.of(chip.words) {
        Memory.write(at, word)
        expect_compaction_changes_nothing() catch Damaged(_) {}
      }
    }
  }
}

// Damage that leaves a sound heap can't be noticed, but that heap has to be kept like any other.
fn expect_compaction_changes_nothing() {
  var heap = PersistentHeap.open()
  before = contents(heap)
  expect heap.compact() succeeds
  expect contents(heap) == before
}

// Once anything has been written, the root's first link reads as one that leads far past the end.
type FadingMemory { is_written: Bool = false }

FadingMemory is Memory {
  forward size, prefetch

  fn read(self, at: Size) -> u64 {
    if @is_written and at == 4 { u64.max_value() } else { Memory.read(at) }
  }

  fn write(edit self, at: Size, word: u64) fails PowerCut {
    @is_written = true
    Memory.write(at, word)
  }
}

test "a link that goes bad after marking is reported" with Memory = sample() {
  with Memory = FadingMemory {} {
    var heap = PersistentHeap.open()
    expect heap.compact() fails Damaged { at: 4 }
  }
}

// Once a compaction has finished, the status reads as it did before.
type ForgetfulMemory { status: u64 }

ForgetfulMemory is Memory {
  forward size, prefetch, write

  fn read(self, at: Size) -> u64 {
    word = Memory.read(at)
    if at == 1 and word >> 62 == 0 { @status } else { word }
  }
}

test "making room doesn't call it a refusal if its compaction is lost" with Memory = sample() {
  with Memory = ForgetfulMemory { status: Memory.read(1) } {
    var heap = PersistentHeap.open()
    expect heap.allocate_making_room([], [], spare: 0) fails Damaged { at: 1 }
  }
}

fn report_from_open() -> Text {
  _ = PersistentHeap.open() catch Damaged(damage) { return "{damage}" }
  panic("the damage wasn't noticed")
}

// This is the header of the plant's one unreachable record.
const garbage_header = 6

test "a report doesn't blame the healthy word where damage was noticed" {
  (bit, report) = each(
    (0, "the heap is damaged (noticed at word 17)"),
    (4, "the heap is damaged (noticed at word 6)"),
  )

  with Memory = SimulatedMemory.new(40) {
    _ = new_plant()
    Memory.write(garbage_header, Memory.read(garbage_header) ^ (u64(1) << bit))
    expect report_from_open() == report
  }
}

test "any wrong bit in a garbage header stops the heap from opening until it's put right" {
  with Memory = SimulatedMemory.new(40) {
    _ = new_plant()
    header = Memory.read(garbage_header)
    Memory.write(garbage_header, header ^ (u64(1) << each(0..64)))
    expect_no_writes(() => { expect PersistentHeap.open() fails Damaged(_) })

    Memory.write(garbage_header, header)
    expect_lists_are_as_new(PersistentHeap.open())
  }
}

test "whichever word is wrong, a report only says where the damage was noticed" {
  with Memory = SimulatedMemory.new(40) {
    _ = new_plant()
    at = each(0..27)
    Memory.write(at, Memory.read(at) ^ (u64(1) << each(0..64)))
    expect_compaction_changes_nothing() catch Damaged(damage) {
      expect "{damage}" == "the heap is damaged (noticed at word {damage.at})"
    }
  }
}
