// Measures the RAM that a heap takes, and fails if that's more than README.md says. A process has
// only one peak, so each run measures one heap. The peak comes from Linux's /proc.

import compactor { PersistentHeap }
import io
import compactor/memory { Memory, SimulatedMemory }

// README.md's figures, as percentages of the memory's size, and an amount to add to each.
const percent_when_filled = 8
const percent_when_compacted = 16
const extra_bytes = 256 * 1024

// In a fan, the root links to a record in every 64 words, so marking has the most to keep track of.
type Shape = chain | fan

fn fill(shape: Shape, size: Size) -> PersistentHeap {
  fan_size = size / 66
  var heap = PersistentHeap.format(if shape is :fan { fan_size } else { 1 })
  _ = heap.allocate([], [])
  if shape is :fan {
    for index in 0..fan_size {
      heap.set_link(heap.root(), index, heap.allocate([], [7; 63]))
    }
  }

  while heap.free_words() >= 3 {
    heap.set_link(heap.root(), 0, heap.allocate([heap.link(heap.root(), 0)], [7]))
  }

  heap
}

// `Process.resource_usage` would include the peak of whatever started this process.
fn peak_bytes() -> Int {
  status = io.read("/proc/self/status").utf8_lossy()
  rest = status.cut_text("VmHWM:").1 else panic("Linux reports a peak")
  1024 * (rest.words().first()?.to_int() else panic("the peak is a number of KiB"))
}

fn report(stage: Str, bytes: Int, size: Size, percent: Int) -> Bool {
  is_within = bytes <= 8 * size * percent / 100 + extra_bytes
  share = (100.0 * F64(bytes) / F64(8 * size)).to_fixed(1)
  verdict = if is_within { "" } else { ", which is more than README.md says" }
  Console.print("{stage}: {bytes / 1024} KiB, or {share}%{verdict}")
  is_within
}

fn measure(shape: Shape, size: Size) -> Bool {
  // Words of zero might take no RAM until they're written, and would then be put down to the heap.
  with Memory = SimulatedMemory.of(List.filled(size, u64.max_value())) {
    baseline = peak_bytes()
    var heap = fill(shape, size)
    fits_filled = report("filled", peak_bytes() - baseline, size, percent_when_filled)
    for _ in 0..6 { heap.compact() }
    report("compacted", peak_bytes() - baseline, size, percent_when_compacted) and fits_filled
  }
}

fn main() -> u8 {
  if Env.args() is [name, words]
      and Shape.from_name(name.utf8_lossy()) is some(shape)
      and words.to_int() is some(size)
      and 1000 <= size < 1 << 32 {
    return if measure(shape, size) { 0 } else { 1 }
  }

  Log.line("usage: ram chain|fan WORDS, from 1000 to 4294967295")
  2
}
