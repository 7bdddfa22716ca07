test "the write at a cut lands, and later ones don't" {
  var chip = SimulatedMemory.new(3)
  chip.cut_power_after(2)
  with Memory = edit chip {
    Memory.write(0, 7)
    expect Memory.write(1, 8) fails PowerCut {}
    expect Memory.write(2, 9) fails PowerCut {}
  }

  expect chip.words == [7, 8, 0] and chip.writes == 2
}

test "the words are still there when the power returns" {
  var chip = SimulatedMemory.of([1, 2])
  chip.cut_power_after(0)
  with Memory = edit chip { expect Memory.write(0, 7) fails PowerCut {} }

  chip.restore_power()
  with Memory = edit chip {
    Memory.write(1, 8)
    expect Memory.size() == 2 and Memory.read(0) == 1 and Memory.read(1) == 8
  }
}
