// A controller formats its memory if `open` says that it's unformatted. So word 0, which holds the
// signature, decides whether the records are kept.

import compactor { Damaged, PersistentHeap, Refusal }
import compactor/memory { Memory, PowerCut, SimulatedMemory }
import ./helpers { expect_no_writes }
import ./plant { expect_opens_with_recipe, format_with_recipe }

const signature: u64 = 0x534c_4944_4552_0001
const all_ones: u64 = 0xffff_ffff_ffff_ffff

with Memory = SimulatedMemory.new(64)

fn expect_signature_is_damaged() {
  expect_no_writes(() => { expect PersistentHeap.open() fails Damaged { at: 0 } })
}

fn expect_format_works() {
  _ = PersistentHeap.format(1)
  expect PersistentHeap.open().free_words() == 59
}

test "one wrong bit in the signature is damage, and the records are still there" {
  format_with_recipe()
  bit = u64(1) << each(0..64)
  Memory.write(0, Memory.read(0) ^ bit)
  expect_signature_is_damaged()

  Memory.write(0, Memory.read(0) ^ bit)
  expect_opens_with_recipe()
}

test "a first word that's neither blank nor the signature is damage" (noise: u64) {
  format_with_recipe()
  word = each(0, all_ones, signature) ^ each(noise, u64(1) << Int(noise % 64))
  Memory.write(0, word)
  if word == signature {
    expect_opens_with_recipe()
  } else if word == 0 or word == all_ones {
    expect PersistentHeap.open() fails Refusal.not_formatted
  } else {
    expect_signature_is_damaged()
  }

  expect_format_works()
}

test "a later version's heap isn't recovered, even in the middle of a compaction" {
  var heap = PersistentHeap.format(1)
  _ = heap.allocate([], [1, 2, 3])
  heap.set_link(heap.root(), 0, heap.allocate([], [845, 45]))
  Memory.cut_power_after(each(1..=10))
  expect heap.compact() fails PowerCut {}
  Memory.restore_power()

  Memory.write(0, 0x534c_4944_4552_0002)
  expect_signature_is_damaged()

  Memory.write(0, signature)
  expect_opens_with_recipe()
}

test "a memory that was never formatted isn't opened" {
  with Memory = SimulatedMemory.new(each(0..6)) {
    expect PersistentHeap.open() fails Refusal.not_formatted
  }
}

test "a new chip of all zeros or all ones is unformatted" {
  with Memory = SimulatedMemory.of(List.filled(64, each(0, all_ones))) {
    expect PersistentHeap.open() fails Refusal.not_formatted
    expect_format_works()
  }
}

test "a new chip with another pattern is damaged until it's formatted" {
  with Memory = SimulatedMemory.of(List.filled(64, u64(0x5555_5555_5555_5555))) {
    expect PersistentHeap.open() fails Damaged { at: 0 }
    expect_format_works()
  }
}

test "a memory that's too small for a heap is unformatted, whatever it holds" {
  with Memory = SimulatedMemory.of(List.filled(each(0..=3), each(7, signature))) {
    expect PersistentHeap.open() fails Refusal.not_formatted
  }
}

test "a memory of four words is large enough to be damaged" {
  with Memory = SimulatedMemory.of([7, 7, 7, 7]) {
    expect PersistentHeap.open() fails Damaged { at: 0 }
  }
}
