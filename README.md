# compactor
A heap of linked records for persistent memory, with a sliding compactor that can lose power after any word is written. Opening the heap finishes whatever was cut short. It needs no free space and no second copy of the heap, just a journal of two words.

Add it to a Stet project with `stet add PATH/TO/compactor plant/compactor`.

```stet
import plant/compactor { PersistentHeap }
import plant/compactor/memory { Memory, SimulatedMemory }

fn main() {
  var chip = SimulatedMemory.new(64)
  with Memory = edit chip {
    var heap = PersistentHeap.format(root_links: 1)
    _ = heap.allocate([], [1, 2, 3])  // Nothing links to this one.
    recipe = heap.allocate([], [845, 45])
    batch = heap.allocate([recipe], [104])
    heap.set_link(heap.root(), 0, batch)
  }

  chip.cut_power_after(8)
  with Memory = edit chip {
    var heap = PersistentHeap.open()
    _ = heap.compact() catch cut {
      Console.print("{cut}")  // the power was cut
      0
    }
  }

  chip.restore_power()
  with Memory = edit chip {
    heap = PersistentHeap.open()  // This finishes the compaction.
    batch = heap.link(heap.root(), 0) else panic("the root links to a batch")
    recipe = heap.link(batch, 0) else panic("a batch links to its recipe")
    Console.print("{heap.words(recipe)}, {heap.free_words()} words free")  // [845, 45], 53 words free
  }
}
```

demo/main.stet is a longer one, with a furnace's batch log: `stet build demo/main.stet -o tmp/demo && tmp/demo`.

## Calls
A record is some links and some 64-bit words, and takes one more word for its header. It's kept as long as links lead to it from the root.

| Call | What it does |
|-|-|
| `PersistentHeap.format(root_links)` | Starts an empty heap, and discards what the memory held. |
| `PersistentHeap.open()` | Returns the heap in the memory, after any recovery. It fails with `:not_formatted` if there's none. |
| `root()` | Returns the root record. |
| `allocate(links, words)` | Adds a record, or fails with `:full`. It never compacts by itself. |
| `link`, `word`, `words`, `link_count`, `word_count` | Read a record. |
| `set_link`, `set_word` | Change one link or one word. |
| `free_words()` | Says how much room is left. |
| `compact()` | Frees the unreachable records, and returns how many words that gained. **Every handle is stale afterward,** so start again from `root()`. |

A call that writes can fail with `PowerCut`. Open the heap again after that. To change several words as one, allocate a new record and then set the link to it.

To use a real device, provide the `Memory` port in memory.stet. Its writes have to be indivisible, and durable when they return.

## How it works
The journal is a status word (the phase, a count of compactions, and where the records end) and a cursor word.

1. **Mark** (marks.stet). The marks are kept in RAM, so this writes nothing.
2. **Relink** (relink.stet). A link holds two addresses, and the count of compactions says which is in use. The new address goes in the spare half and is worked out from the other, so it can't be adjusted twice. Each run of dead records becomes a gap. After a cut, these first two steps start over.
3. **Slide** (slide.stet). Nothing is overwritten until a saved cursor has passed it, so a record that overlaps its destination moves in steps no longer than the gap. After a cut, this resumes at the cursor.
4. **Finish** (compaction.stet). One write to the status frees the space and switches every link to its new address.

A word that already has the right value isn't written, so recovery makes only the writes that were left.

An open heap uses RAM equal to about 2% of its size, and up to about 8% while it compacts. With a simulated memory of 128 MiB, a compaction took 0.1 to 0.2 s, and with 2 GiB, 2 to 6 s (bench/main.stet). The narrowest gap is the worst case for wear: behind a gap of one word, the cursor is written once for each word that moves.

## What's proved
- Adjusting a link keeps its target for the current count of compactions, and gives it the marks' new address for the next. Adjusting it again with the same count and marks changes nothing. That the marks are right, and that the count only changes at the end, are only tested.
- Apart from the cursor itself, sliding only overwrites words in the heap that a cursor in the journal has already passed. That it writes the right values there is only tested.
- A status, a cursor, a header and a link each read back from their one word as they were written.

## What's tested
- **Every reachable record survives, in order, and all the other space is freed.** Thousands of small heaps, and larger random ones, are compacted in a full memory and compared with a plain model.
- **A cut at any write makes no difference.** Each of those compactions is cut at every write, and also run with power for just one write at each start. The memory and the number of writes have to end up exactly as they do with no cut.
- **Each change happens whole or not at all,** over long random histories with cuts.
- **Large heaps,** of a million words with cuts, and the largest memory that the format allows.

## What's checked as it runs
A stale handle, an index outside a record, and a heap that needs opening again are refused. A header, a link or a journal word that makes no sense fails with `Damaged`, and a new compaction finds that out before it writes anything. There are no checksums, so damage that leaves a sound heap isn't noticed. Indexes and arithmetic that aren't proved safe keep their guards.
