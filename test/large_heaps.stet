// Compacts a million words of each workload, with the power failing throughout.

import compactor { PersistentHeap }
import compactor/memory { Memory, PowerCut, SimulatedMemory }
import ../bench/workloads { Workload, checksum }

const writes_per_start = 50_021

fn main() {
  for workload in Workload.all {
    var chip = workload.build(1 << 20)
    var uncut = SimulatedMemory.of(chip.words)
    with Memory = edit uncut {
      var heap = PersistentHeap.open()
      before = checksum(heap)
      if heap.compact() == 0 { panic("nothing was freed") }
      if checksum(heap) != before { panic("the records have changed") }
    }

    var cuts = 0
    while is_cut_short(edit chip, is_first_start: cuts == 0) { cuts += 1 }
    if cuts != uncut.writes / writes_per_start { panic("some writes were repeated or left out") }
    if chip.words != uncut.words { panic("the cuts made a difference") }
  }
}

fn is_cut_short(edit chip: SimulatedMemory, is_first_start: Bool) -> Bool {
  chip.cut_power_after(writes_per_start)
  with Memory = edit chip {
    var heap = PersistentHeap.open() catch PowerCut(_) { return true }
    if is_first_start {
      _ = heap.compact() catch PowerCut(_) { return true }
    }
  }

  false
}
