// Slides the records down over the gaps, starting from the cursor that's in the journal.
//
// One rule makes this safe: nothing is written at or above the saved cursor's `from`. So all that
// was read since the cursor was saved is still there after a cut, and reading it again repeats the
// same writes. When the writes catch up with that address, the cursor is saved again, which frees
// as many words as the gap is wide. A record that overlaps its destination thus moves in steps.

import ./layout { Address, Cursor, Damaged, cursor_at, root_at }
import ./memory { Memory }
import ./records
import ./shadow { Shadow }

// Returns where the records end once they've all been moved. They ended at `top` before.
pub fn slide(edit shadow: Shadow, top: Address) -> Address {
  // A word is only overwritten once the journal has had a cursor that no longer needs it.
  claim before Memory.write(at, _) {
    at == cursor_at or root_at <= at and (found_cursor_above(at) or saved_cursor_above(at))
  }

  saved = Cursor.decode(shadow.read(cursor_at)) else fail Damaged { at: cursor_at }
  is_over_root = saved.to == root_at and saved.from > root_at  // The root never moves.
  if saved.from > top or is_over_root { fail Damaged { at: cursor_at } }

  var slider = Slider { from: saved.from, to: saved.to, saved_from: saved.from }
  slider.move(edit shadow, unmoved_tail(shadow, saved, top))
  while slider.from < top {
    invariant found_cursor_above(slider.saved_from - 1) or saved_cursor_above(slider.saved_from - 1)

    header = records.read_next_header(shadow, slider.from, top)
    if header.is_gap {
      slider.from += header.size()
    } else {
      slider.move(edit shadow, header.size())
    }
  }

  slider.to
}

// A cursor may be in the middle of a record, whose header has then been moved already. Returns how
// many of that record's words are left.
fn unmoved_tail(shadow: Shadow, cursor: Cursor, top: Address) -> Size {
  proved require cursor.from <= top
  claim if succeeds { cursor.from + result <= top }

  var at: Address = root_at
  while at < cursor.to {
    header = records.read_next_header(shadow, at, cursor.to + (top - cursor.from))
    if header.is_gap { fail Damaged { at } }
    at += header.size()
  }

  at - cursor.to
}

// `from` and `to` are the cursor as it is now, which runs ahead of the one in the journal.
type Slider { from: Address, to: Address, saved_from: Address }
  claim root_at <= @to <= @from and @saved_from <= @from

// Moves the next `count` words.
fn Slider.move(edit self, edit shadow: Shadow, count: Size) {
  proved require @from + count <= layout.max_words
  claim if succeeds { @from == old @from + count }
  claim before Memory.write(at, _) {
    at == cursor_at or root_at <= at and (at < old @saved_from or saved_cursor_above(at))
  }

  claim @saved_from == old @saved_from or saved_cursor_above(@saved_from - 1)

  end = @from + count
  if @from == @to {
    (@from, @to) = (end, end)
    return
  }

  while @from < end {
    invariant root_at <= @to < @from <= end and @saved_from <= @from
    invariant @saved_from == old @saved_from or saved_cursor_above(@saved_from - 1)

    if @to >= @saved_from {
      shadow.write(cursor_at, Cursor { from: @from, to: @to }.encode())
      @saved_from = @from
    }

    step = min(end - @from, @saved_from - @to)
    for offset in 0..step {
      shadow.write_if_changed(@to + offset, shadow.read(@from + offset))
    }

    @from += step
    @to += step
  }
}

spec fn found_cursor_above(address: Int) -> Bool {
  any Memory.read(at) returned word { at == cursor_at and is_cursor_above(word, address) }
}

spec fn saved_cursor_above(address: Int) -> Bool {
  any Memory.write(at, word) returned _ { at == cursor_at and is_cursor_above(word, address) }
}

spec fn is_cursor_above(word: u64, address: Int) -> Bool {
  Cursor.decode(word) is some(cursor) and address < cursor.from
}
