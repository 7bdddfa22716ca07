// Slides the records down over the gaps, starting from the cursor that's in the journal.
//
// One rule makes this safe: nothing is written at or above the saved cursor's `from`. So all that
// was read since the cursor was saved is still there after a cut, and reading it again repeats the
// same writes. When the writes catch up with that address, the cursor is saved again, which frees
// as many words as the gap is wide. A record that overlaps its destination thus moves in steps.

part proofs/slide

import ./layout { Address, Cursor, Damaged, cursor_at, root_at }
import ./memory { Memory }
import ./progress
import ./records
import ./shadow { Shadow, reads_agree }
import ./snapshot { Image, Snapshot }
import ./stages { has_same_status, is_boundary, is_moved_before, is_sliding, relinked }

// Returns where the records end once they've all been moved. They ended at `top` before.
pub fn slide(edit shadow: Shadow, top: Address) -> Address {
  // A word is only overwritten once the journal has had a cursor that no longer needs it.
  claim before Memory.write(at, _) {
    at == cursor_at or root_at <= at and (found_cursor_above(at) or saved_cursor_above(at))
  }

  // Wherever it's cut, it can start again. If it isn't, every word that's kept has been moved.
  spec heap = old shadow.original
  spec can_slide = heap.is_sound() and top == heap.top and is_sliding(heap, old shadow.image)
  claim if reads_agree() and can_slide { is_sliding(heap, shadow.image) and not fails Damaged(_) }
  claim if reads_agree() and can_slide and succeeds {
    is_moved_before(heap, shadow.image, top) and result == heap.destination(top)
  }

  claim if reads_agree() and can_slide {
    most_sliding_writes(shadow) <= most_sliding_writes(old shadow)
  }

  claim has_same_status(shadow.image, old shadow.image)

  saved = Cursor.decode(shadow.read(cursor_at)) else fail Damaged { at: cursor_at }
  proof if can_slide {
    snapshot.root_is_kept(heap)
    if saved.from > root_at { snapshot.order_is_kept(heap, root_at, saved.from) }
  }

  is_over_root = saved.to == root_at and saved.from > root_at  // The root never moves.
  if saved.from >= top or is_over_root { fail Damaged { at: cursor_at } }

  var slider = Slider { from: saved.from, to: saved.to, saved_from: saved.from }
  slider.move(edit shadow, unmoved_tail(shadow, saved, top))
  while slider.from < top {
    invariant found_cursor_above(slider.saved_from - 1) or saved_cursor_above(slider.saved_from - 1)
    invariant slider.from <= top and has_same_status(shadow.image, old shadow.image)
    invariant if reads_agree() and can_slide {
      slider.is_right(heap, shadow.image)
        and is_boundary(heap, slider.from)
        and most_sliding_writes(shadow) <= most_sliding_writes(old shadow)
    }

    proof if reads_agree() and can_slide { next_record(heap, slider.from) }
    header = records.read_next_header(shadow, slider.from, top)
    if header.is_gap {
      slider.from += header.size()
    } else {
      slider.move(edit shadow, header.size())
    }
  }

  slider.to
}

// A cursor may be in the middle of a record, whose header has then been moved already. Returns how
// many of that record's words are left.
fn unmoved_tail(shadow: Shadow, cursor: Cursor, top: Address) -> Size {
  proved require cursor.from <= top
  claim if succeeds { cursor.from + result <= top }

  spec heap = shadow.original
  spec is_cursor_right =
    heap.is_sound() and top == heap.top and stages.is_split_at(heap, shadow.image, cursor)
  claim if reads_agree() and is_cursor_right {
    succeeds
      and is_boundary(heap, cursor.from + result)
      and is_run_kept(heap, cursor.from, cursor.from + result)
  }

  var at: Address = root_at
  spec var source: Int = root_at  // Where `at` was before anything moved.
  proof if is_cursor_right { snapshot.root_is_kept(heap) }
  while at < cursor.to {
    invariant at <= cursor.to + (top - cursor.from)
    invariant if reads_agree() and is_cursor_right {
      at == heap.destination(source) and is_walked(heap, cursor.from, source)
    }

    proof if reads_agree() and is_cursor_right {
      next_moved_record(heap, shadow.image, cursor, source)
    }

    spec source = heap.end_of(stages.next_kept(heap, source))
    header = records.read_next_header(shadow, at, cursor.to + (top - cursor.from))
    if header.is_gap { fail Damaged { at } }
    at += header.size()
  }

  proof if reads_agree() and is_cursor_right { walk_ends(heap, cursor, source) }
  at - cursor.to
}

// `from` and `to` are the cursor as it is now, which runs ahead of the one in the journal.
type Slider { from: Address, to: Address, saved_from: Address }
  claim root_at <= @to <= @from and @saved_from <= @from

// Moves the next `count` words.
fn Slider.move(edit self, edit shadow: Shadow, count: Size) {
  proved require @from + count <= layout.max_words
  claim if succeeds { @from == old @from + count }
  claim before Memory.write(at, _) {
    at == cursor_at or root_at <= at and (at < old @saved_from or saved_cursor_above(at))
  }

  claim @saved_from == old @saved_from or saved_cursor_above(@saved_from - 1)
  claim before Memory.write(at, _) { at < old @from + count and Memory.write never failed }
  claim if succeeds { Memory.write never failed }

  spec heap = old shadow.original
  spec can_move = (old self).is_right(heap, old shadow.image)
    and old @from + count <= heap.top
    and is_run_kept(heap, old @from, old @from + count)
  claim if reads_agree() and can_move { is_sliding(heap, shadow.image) }
  claim if reads_agree() and can_move and succeeds { @is_right(heap, shadow.image) }
  claim if reads_agree() and can_move {
    most_sliding_writes(shadow) <= most_sliding_writes(old shadow)
  }

  claim has_same_status(shadow.image, old shadow.image)

  end = @from + count
  proof if can_move { destinations_of_run(heap, @from, end) }
  if @from == @to {
    (@from, @to) = (end, end)
    return
  }

  while @from < end {
    invariant root_at <= @to < @from <= end and @saved_from <= @from
    invariant @saved_from == old @saved_from or saved_cursor_above(@saved_from - 1)
    invariant old @from <= @from and has_same_status(shadow.image, old shadow.image)
    invariant if reads_agree() and can_move {
      @is_right(heap, shadow.image)
        and most_sliding_writes(shadow) <= most_sliding_writes(old shadow)
    }

    if @to >= @saved_from {
      proof if reads_agree() and can_move {
        saving_is_safe(heap, shadow.image, self)
        progress.writing_the_journal(heap, shadow.image)
      }

      shadow.write(cursor_at, Cursor { from: @from, to: @to }.encode())
      @saved_from = @from
    }

    step = min(end - @from, @saved_from - @to)
    for offset in 0..step {
      invariant has_same_status(shadow.image, old shadow.image)
      invariant if reads_agree() and can_move {
        has_moved(heap, shadow.image, @saved_from, @from + offset)
          and most_sliding_writes(shadow) <= most_sliding_writes(old shadow)
      }

      proof if reads_agree() and can_move {
        moving_is_safe(heap, shadow.image, @saved_from, @from + offset)
        progress.moving_one(heap, shadow.image, @from + offset, heap.top)
      }

      shadow.write_if_changed(@to + offset, shadow.read(@from + offset))
    }

    @from += step
    @to += step
  }
}

spec fn found_cursor_above(address: Int) -> Bool {
  any Memory.read(at) returned word { at == cursor_at and is_cursor_above(word, address) }
}

spec fn saved_cursor_above(address: Int) -> Bool {
  any Memory.write(at, word) returned _ { at == cursor_at and is_cursor_above(word, address) }
}

spec fn is_cursor_above(word: u64, address: Int) -> Bool {
  Cursor.decode(word) is some(cursor) and address < cursor.from
}

// The writes that have landed, and the most that sliding has left to make.
pub spec fn most_sliding_writes(shadow: Shadow) -> Int {
  shadow.writes.value + progress.slides_left(shadow.original, shadow.image)
}
