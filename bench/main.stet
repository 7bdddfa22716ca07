// Times a compaction of each workload, and recovery from a cut halfway through it. The argument is
// the size of the memory in words.

import compactor { PersistentHeap }
import compactor/memory { Memory, PowerCut }
import ./workloads { Workload, checksum }

fn measure(workload: Workload, size: Size) {
  var chip = workload.build(size)
  var heap = with Memory = edit chip { PersistentHeap.open() }
  expected = with Memory = edit chip { checksum(heap) }

  writes_before = chip.writes
  start = Clock.monotonic()
  freed = with Memory = edit chip { heap.compact() }
  time = Clock.monotonic() - start
  writes = chip.writes - writes_before
  Console.print(workload.description)
  Console.print("  compacted in {time.ms()} ms, with {writes} writes, freeing {freed} words")

  chip = workload.build(size)
  chip.cut_power_after(writes / 2)
  with Memory = edit chip {
    heap = PersistentHeap.open()
    _ = heap.compact() catch PowerCut(_) { 0 }
  }

  chip.restore_power()
  with Memory = edit chip {
    restart = Clock.monotonic()
    heap = PersistentHeap.open()
    Console.print("  recovered in {(Clock.monotonic() - restart).ms()} ms")
    if checksum(heap) != expected { panic("the records have changed") }
  }
}

fn main() -> u8 {
  size = match Env.args() {
    [] => some(1 << 24)
    [words] => words.to_int()
    else => none
  }

  if size is some(words) and 10_000 <= words < 1 << 32 {
    for workload in Workload.all { measure(workload, words) }
    return 0
  }

  Log.line("usage: bench [WORDS], from 10000 to 4294967295")
  2
}
