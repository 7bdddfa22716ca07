import ./layout { Header }
import ./memory { PowerCut, SimulatedMemory }

// No two words of these records are the same, so one that's out of place will be noticed.
fn record(size: Size, first_word: u64) -> List<u64> {
  var words = List.filled_by(size, index => first_word + u64(index))
  words[0] = Header { is_gap: false, links: 0, words: size - 1 }.encode()
  words
}

fn gap(size: Size) -> List<u64> {
  var words = List.filled(size, u64(0xdead))
  words[0] = Header { is_gap: true, links: 0, words: size - 1 }.encode()
  words
}

fn ready_to_slide(heap: [u64]) -> SimulatedMemory {
  var words: List<u64> = [0, 0, Cursor { from: root_at, to: root_at }.encode()]
  words.extend(heap)
  SimulatedMemory.of(words)
}

fn slide_all() -> Address {
  var shadow = Shadow.new()
  slide(edit shadow, Memory.size())
}

test "records that overlap their destinations survive a cut at any write" {
  (root, first, second) = (record(2, 100), record(each(1..8), 200), record(each(1, 4, 9), 300))
  heap = root + gap(each(1..5)) + first + gap(each(1..3)) + second + gap(2)
  packed = root + first + second

  for writes in 0..Int.max_value() {
    with Memory = ready_to_slide(heap) {
      Memory.cut_power_after(writes)
      was_cut = {
        _ = slide_all()
        false
      } catch PowerCut(_) {
        true
      }

      Memory.restore_power()
      top = slide_all()
      expect Memory.words[root_at..top] == packed
      if not was_cut { return }
    }
  }
}

test "the cursor is saved once for each gap's width of words" {
  gap_size = each(1, 2, 7, 59, 60, 61)
  with Memory = ready_to_slide(record(1, 0) + gap(gap_size) + record(60, 100)) {
    expect slide_all() == root_at + 61
    expect Memory.writes == 60 + 60.ceil_div(gap_size)
  }
}

test "records with no gap before them aren't touched" {
  with Memory = ready_to_slide(record(3, 100) + record(4, 200) + gap(2)) {
    expect slide_all() == root_at + 7 and Memory.writes == 0
  }
}
