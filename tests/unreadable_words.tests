// A provider that can't read a word has to stop the program, so it may stop at any read.

import compactor { Damaged, PersistentHeap }
import compactor/memory { Memory, PowerCut, SimulatedMemory }
import ./model { contents }
import ./plant {
  batch_numbers, expect_lists_are_as_new, find_handles, follow, new_plant, next, waiting,
}

fn plant_words() -> List<u64> {
  with Memory = SimulatedMemory.new(40) {
    _ = new_plant()
    copy Memory.words
  }
}

// What the memory would be left with, if the program stopped at one read.
data Stop { words: List<u64>, writes: Size }

type WatchedMemory { words: List<u64>, writes: Size = 0, stops: List<Stop> = [] }

WatchedMemory is Memory {
  fn size(self) -> Size { @words.size }
  fn prefetch(self, _at: Int) {}

  fn read(edit self, at: Size) -> u64 {
    @stops.push(Stop { words: @words, writes: @writes })
    @words[at]
  }

  fn write(edit self, at: Size, word: u64) {
    @words[at] = word
    @writes += 1
  }
}

type Call = open | format | set_link | set_word | allocate | make_room | move_batch | compact

// Opens the heap and makes the call.
fn Call.make(self) {
  var heap = PersistentHeap.open()
  batch = follow(heap, heap.root(), waiting)
  match self {
    :open => {}
    :format => _ = PersistentHeap.format(2)
    :set_link => heap.set_link(batch, next, none)
    :set_word => heap.set_word(batch, 0, 107)
    :allocate => _ = heap.allocate([batch], [106])
    :make_room => _ = heap.allocate_making_room([heap.allocate([], [205, 120])], [106], spare: 8)
    :move_batch => heap.apply(find_handles(heap).move())
    :compact => heap.compact()
  }
}

fn Call.stops(self, words: [u64]) -> List<Stop> {
  var chip = WatchedMemory { words: copy words }
  with Memory = edit chip { @make() }
  chip.stops
}

test "a compaction that stops at any read loses nothing" {
  stops = Call.compact.stops(plant_words())
  expect stops.any(stop => stop.writes == 0) and stops.any(stop => stop.writes > 0)
  for stop in stops {
    with Memory = SimulatedMemory.of(stop.words) {
      heap = PersistentHeap.open()
      expect_lists_are_as_new(heap)
      expect heap.free_words() == if stop.writes == 0 { 13 } else { 19 }
    }
  }
}

test "a stop at any read of any call, and then of its recovery, is just like a power cut" {
  (call, words) = (each(Call.all), plant_words())
  before = with Memory = SimulatedMemory.of(words) { contents(PersistentHeap.open()) }
  after = with Memory = SimulatedMemory.of(words) {
    call.make()
    contents(PersistentHeap.open())
  }

  var stops = call.stops(words)
  stops.dedup()
  for stop in stops {
    var cut = SimulatedMemory.of(words)
    cut.cut_power_after(stop.writes)
    with Memory = edit cut {
      call.make() catch PowerCut(_) {}
    }

    cut.restore_power()
    recovered = with Memory = edit cut { contents(PersistentHeap.open()) }
    expect recovered == before or recovered == after

    for later in Call.open.stops(stop.words) {
      with Memory = SimulatedMemory.of(later.words) {
        expect contents(PersistentHeap.open()) == recovered and Memory.words == cut.words
      }
    }
  }
}

// Breaks the rule, by giving 0 for a word that it can't read.
type GuessingMemory { unreadable: Size }

GuessingMemory is Memory {
  forward size, prefetch, write

  fn read(self, at: Size) -> u64 {
    if at == @unreadable { 0 } else { Memory.read(at) }
  }
}

test "one guess can cost a whole list" {
  with Memory = SimulatedMemory.of(plant_words()) {
    with Memory = GuessingMemory { unreadable: 4 } {
      var heap = PersistentHeap.open()
      expect heap.compact() == 14
    }

    // The word can be read again, but the batches that it led to have been freed.
    expect batch_numbers(PersistentHeap.open(), waiting) fails Damaged { at: 4 }
  }
}
