# compactor
This Stet package keeps linked records in persistent memory, such as a furnace controller's recipes and batches. It gets back the space of the records that you no longer need by sliding the others together, which is called compacting. The power may fail after any write, and opening the heap then finishes the work. Compacting needs no free space and no second copy of the heap, just a journal of two words.

Read [the limits](#limits) before you use it on a real device.

## Terms
- A **record** has some links to other records, and some 64-bit words of data. It takes one more word for its header, and its size never changes.
- The **root** is the record that every heap starts with. A record is kept as long as links lead to it from the root. Any other is garbage, which the next compaction discards.
- A **handle**, of the type `Record`, is how your program refers to a record. It stays good when the heap is opened again.
- A handle is **stale** once the heap has been compacted or formatted, since its record may have moved. Calls refuse it with `:stale_record`, so find the record again from the root.
- An open heap is **stale** once the memory has changed under it, as after a cut in a compaction, or when another open heap has allocated. Its calls are refused with `:stale_heap`, so open it again.

## A first example
In your Stet project, run `stet add PATH/TO/compactor plant/compactor`. Save this as first_heap.stet, and run it with `stet run first_heap.stet`.

```stet
import plant/compactor { PersistentHeap }
import plant/compactor/memory { Memory, SimulatedMemory }

fn main() {
  var chip = SimulatedMemory.new(64)

  // The root leads to a batch, and the batch to its recipe.
  with Memory = edit chip {
    var heap = PersistentHeap.format(root_links: 1)
    _ = heap.allocate([], [1, 2, 3])  // Nothing links to this one, so it's garbage.
    recipe = heap.allocate([], [845, 45])
    batch = heap.allocate([recipe], [104])
    heap.set_link(heap.root(), 0, batch)
  }

  // The power fails in the middle of a compaction.
  chip.cut_power_after(8)
  with Memory = edit chip {
    var heap = PersistentHeap.open()
    _ = heap.compact() catch cut {
      Console.print("{cut}")
      0
    }
  }

  // Opening the heap finishes the compaction.
  chip.restore_power()
  with Memory = edit chip {
    heap = PersistentHeap.open()
    batch = heap.link(heap.root(), 0) else panic("the root links to a batch")
    recipe = heap.link(batch, 0) else panic("a batch links to its recipe")
    Console.print("{heap.words(recipe)}, {heap.free_words()} words free")
  }
}
```

It prints:

```text
the power was cut
[845, 45], 53 words free
```

In this package's own folder, `stet run demo/first_heap.stet` runs the same example, and `stet run demo/main.stet` runs a longer one.

To use a real device in place of `SimulatedMemory`, provide the `Memory` port in memory.stet. Call `open` at each start, and `format` if it fails with `:not_formatted`. Any call that writes can fail with `PowerCut`, and you then open the heap again.

## Calls
| Call | What it does |
|-|-|
| `PersistentHeap.format(root_links)` | Starts an empty heap whose root has that many links. It discards whatever the memory held, even if that's damaged. |
| `PersistentHeap.open()` | Finishes any work that was cut, and returns the heap. |
| `root()` | Returns a handle to the root. |
| `link`, `word`, `words`, `link_count`, `word_count` | Read a record. An index outside it is refused with `:out_of_range`. |
| `set_link`, `set_word` | Change one link or one word. |
| `free_words()` | Says how much room is left. |
| `allocate(links, words)` | Adds a record, or fails with `:full`. It never compacts. |
| `compact()` | Discards the garbage, and returns how many words that freed. Every handle is stale afterward. |
| `allocate_making_room(links, words, spare)` | Adds a record, and compacts first if it must to leave `spare` words free. |
| `apply(changes)` | Changes several links and words as one group. |

### Groups
`apply` gives the same result as making its changes singly, in order, but after a cut you get all of them or none. No record moves, every handle and every other open heap stays good, and its time doesn't depend on the heap's size. To bring in a new record, allocate it first, and link it in the group. This moves a batch from one list to another:

```stet
import plant/compactor { PersistentHeap }

// The root's two links, and a batch's first.
const waiting = 0
const finished = 1
const next = 0

fn finish_first_batch(edit heap: PersistentHeap) {
  root = heap.root()
  batch = heap.link(root, waiting) else return
  heap.apply([
    :set_link(root, waiting, heap.link(batch, next)),
    :set_link(batch, next, heap.link(root, finished)),
    :set_link(root, finished, batch),
  ])
}
```

A stale heap is reported first, even for an empty group, then the first bad change, and `:full` last.

### Making room
`allocate_making_room` returns the new record, and how many words it freed. This logs a batch, and leaves the 8 words that the move above needs:

```stet
import plant/compactor { PersistentHeap, Record }

const waiting = 0
const room_for_move = 8

// Returns true if your handles have to be found again, including `recipe`.
fn log_batch(edit heap: PersistentHeap, recipe: Record, number: u64) -> Bool {
  next_batch = heap.link(heap.root(), waiting)
  (batch, freed) = heap.allocate_making_room([next_batch, recipe], [number], spare: room_for_move)

  // The root is taken again, since a compaction makes its old handle stale too.
  heap.set_link(heap.root(), waiting, batch)
  freed > 0
}
```

- If the record fits with its spare words, it's just allocated, and every handle stays good.
- If it would fit after a compaction, the heap is compacted once. The records that you pass as links are kept, with all that they lead to, even if the root doesn't lead to them yet. The handle that's returned is good, and every earlier one is stale.
- Otherwise it fails with `:full`, though finding that out means marking all that a compaction would keep. A stale heap is reported first, then a stale handle, then any damage that a compaction would find, and `:full` last.

### A full log
When making room is refused, drop many old records at once, or you may [wear out the chip](#wear). This log, from demo/batch_log.stet, drops its oldest quarter, so its writes for each batch don't grow with the memory:

```stet
import plant/compactor { PersistentHeap, Refusal }

// The root and each batch have these two links. `next` leads from the root to the newest batch, and
// from there to older ones.
const next = 0
const recipe = 1

// Returns how many words were freed. Unless that's 0, your handles have to be found again.
pub fn log_batch(edit heap: PersistentHeap, number: u64) -> Int {
  add_batch(edit heap, number) catch Refusal.full {
    drop_oldest_quarter(edit heap)
    add_batch(edit heap, number)
  }
}

fn add_batch(edit heap: PersistentHeap, number: u64) -> Int {
  links = [heap.link(heap.root(), next), heap.link(heap.root(), recipe)]
  (batch, freed) = heap.allocate_making_room(links, [number], spare: 8)
  heap.set_link(heap.root(), next, batch)
  freed
}

// Emptying one link drops every batch behind it.
fn drop_oldest_quarter(edit heap: PersistentHeap) {
  var last_kept = heap.root()
  for _ in 0..batch_count(heap) * 3 / 4 {
    last_kept = heap.link(last_kept, next) else panic("these batches were just counted")
  }

  heap.set_link(last_kept, next, none)
}

fn batch_count(heap: PersistentHeap) -> Int {
  var count = 0, record = heap.root()
  while heap.link(record, next) is some(batch) {
    count += 1
    record = batch
  }

  count
}
```

## Limits
### Your memory
- **It can have at most 2^32 - 1 words.**
- **Each write has to be indivisible, and durable when it returns,** so flush any write-back cache. Correcting wrong bits is your provider's job too, and it has to ignore a `prefetch` past the memory's end.
- **A provider that can't read a word has to stop the program, and must never guess.** Stopping is as safe as a power cut, once the word can be read again. A guess is believed. If you give 0 for a link, a compaction discards every record that only it led to, for good and with no error.
- **There's no lock,** so keep calls on one memory from overlapping. Two calls of `allocate` that overlap can lose a record, with no error.

### Starting up
- **A watchdog has to allow for marking the whole heap.** After a cut early in a compaction, each start marks it again before its first write. If every start is shorter than that, recovery never finishes. For a chain of small records in a simulated 128 MiB, that write came after 0.24 s, where the whole compaction took 0.44 s.
- **`open` tells a new chip from a damaged one by word 0 alone,** which holds a signature. It fails with `:not_formatted` if that's all zeros or all ones, or if the memory has three words or fewer. So a heap whose signature is wholly wiped looks blank, though its records may still be there.
- **Any other word 0 but this version's signature gives `Damaged`.** So a new chip that holds some other pattern has to be formatted on purpose.
- **Let this version open the heap before you roll firmware back to the version from before groups,** which is this package as it was before `apply` was added. That version opens any memory in which no group is unfinished. Otherwise it reports damage at word 1, and writes nothing.

### Old handles
A handle is known to be stale by a count of compactions and formats, in word 1. If that matches by chance, the handle reads and changes whichever record now has its address, with no error.
- **An old handle can work again once a backup is put back,** so discard all of your handles then. The same goes if word 1 has been damaged or erased, even if you format afterward.
- **The count comes round** after 2^30 compactions and formats.
- **Use a heap and its handles only with the memory that they came from.** Nothing says which memory that was.

### Room
- **Keep 2n + 2 words free, where n is the number of changes in your largest group,** counting repeats. A group only borrows them, but without them it fails with `:full`, and it never compacts. So a full memory can refuse the very group that would drop old records. A single change, a group of one and `compact` all work in a completely full memory.
- **Nothing reserves that room.** `allocate` holds none back, and any later call may use the spare words that making room left.
- **Link a new record in before the next compaction.** If making room compacts, it discards any unlinked record that its links don't lead to. It keeps those that they do for just that compaction, which may then free less or write more than `compact` would. After a cut, they may be kept or discarded.

### Wear
- **A compaction rewrites every record after the first gap,** however little it frees. In a log, that's nearly all of them. If you drop just the oldest batch when making room is refused, every later batch compacts, and that can wear out a chip. So can dropping one old batch for each new one, in a log that's nearly full. In 4,096 words, logging 2,000 batches takes 4,012,518 writes if you drop one at a time, and 21,204 if you drop 255 at once, as [the example](#a-full-log) does.
- **Wear isn't spread evenly.** Each new record, each compaction and each group of two or more changes writes the status, in word 1. Behind a gap of one word, the cursor, in word 2, is written once for each word that moves.

### Damage
A power cut never causes damage, but a faulty memory can. A call fails with `Damaged` if it finds a header that doesn't fit the records around it, a link that doesn't lead to a record, a status that points outside the memory, a cursor that points outside the heap, or a group's log that's missing or points outside the records.
- **There are no checksums, so a wrong word that looks right is believed.** A wrong status, cursor, header or log can lose records, or leave part of a group, with no error.
- **One bad header, even in garbage, can keep the whole heap from opening.**
- **A report only says where the damage was noticed,** as in "the heap is damaged (noticed at word 17)". The wrong word may be another, so don't repair a word just because it's named.
- **`open` doesn't always check the links.** A bad one may only be reported when it's followed, or by the next compaction. If a new record has taken its address by then, the link leads to that.

### RAM and time
- **Allow RAM of 16% of the memory's size, plus 256 KiB,** and don't count on getting any back. Until the first compaction, 8% plus 256 KiB is enough, but making room and `open` can compact too. On top of that, a group takes two words for each change, and making room about three for each link.
- **Those figures are measured, and not proved.** Over two shapes of heap and 99 sizes, from 1,000 to 2^28 words, the highest were 14.1% after compacting and 6.1% before. Below 300,000 words, the peak was at most 64 KiB. They vary with what the allocator holds on to. That was an optimized build on x86-64 Linux, so measure on your own controller too: `stet build bench/ram.stet -o tmp/ram && tmp/ram chain 17000000`.
- **A compaction's time grows with the heap.** The heaps in bench/main.stet took 0.1 to 0.2 s in a simulated 128 MiB, and 2 to 6 s in 2 GiB.

## What's proved
These hold for every undamaged heap and any number of cuts, whether or not the write that's cut lands.

- **Every reachable record survives** a cut at any write of `compact`, or of the recovery in `open`. Once either returns, each has the same data, and its links lead to the same records. If the cut came before the first write landed, the heap is as it was.
- **`compact` frees all the garbage,** keeps the other records in order, and writes nothing past the last one.
- **Recovery finishes,** even if the power lasts for just one write at each start. Only another cut can make it fail.
- **A good handle reads just what its record holds,** and reading writes nothing. Only a cut makes a valid change or `format` fail.
- **A change or a new record happens whole or not at all,** and no other word of any record changes.
- **So does a group.** While only some of its changes have been made, every open heap is refused. It never undoes a later change, since one that returns has finished, and `open` writes nothing to a heap with no unfinished work.
- **A group costs no room and no handles,** and makes at most 4n + 4 writes, or none if it's refused or empty. It's refused if a change is bad or it lacks the room, and otherwise only a cut makes it fail.
- **Making room gives you your record and the spare words.** The record's links lead to the records that you named, and all that they or the root led to has survived. After a cut, `open` gives all that the root led to, and all of the new record or none.
- **Making room only compacts if the record and its spare words don't fit,** and is only refused as full if its compaction wouldn't be enough. A refusal writes nothing. After a refusal, or if it freed 0 words, every handle stays good.
- **A cut in `format` doesn't look like damage.** It leaves the memory as it was, or unformatted, or with a sound heap.

These hold even if the memory is damaged, or gives wrong answers.

- **Every call but `root` checks for a stale handle and a stale heap.** It only goes ahead if the handle has the heap's count, and the memory has the signature and the heap's status. [A match by chance](#old-handles) gets through.
- **The count takes 2^30 steps to come round.** Each compaction takes one. So does a `format`, if it finds the old status intact.
- **`open` writes nothing and returns no heap without exactly this version's signature.** In a memory of a size that a heap can use, a blank word 0 gives `:not_formatted`, and any other wrong one gives `Damaged`.
- **`open`, `compact` and `allocate_making_room` come to an end,** if the memory's own calls do. `open` and `format` only write inside the memory, `open` only reads there, and `compact` stays inside the heap.
- **No index or sum can panic,** apart from `SimulatedMemory`'s count of writes. That memory also panics, on purpose, at an address outside it. Running out of RAM isn't covered.

The proofs take these for granted.

- **A read gives the last word that was written there, and the memory keeps its size.** The proofs follow the memory in a copy that only the prover has (shadow.stet).
- **Calls don't overlap, and nothing else writes to the heap.** Each claim is about one call, and says that it leaves a memory that the next one's claim starts from.
- **The definitions are right.** Those in snapshot.stet, stages.stet and plan.stet say what a heap is, what a compaction and a group should give, and what a cut may leave. They read words with the same functions as the code, and it's proved that each kind of word reads back as it was written.

## What's only tested
- The exact bits of each kind of word, and that `SimulatedMemory` behaves as the proofs assume.
- Which refusal a call gives, if it has several reasons.
- That a `format` discards an unfinished group, and that a sound heap which a cut `format` has changed is the new one.
- How many writes making room takes when it compacts. If the root leads to all of its links, it leaves the very memory that compacting and allocating by hand do, in as many writes.
- That the example of a full log makes 21,204 writes, and at most 30 for each batch in memories of up to 2,048 words.
- That a stop at any read, in a call or in its recovery, gives the same memory as a power cut there.
- That a cut group leaves the words that single changes would, or a status that the version from before groups calls damage.
- That damage to any word, at any point of a compaction or a group, is reported or leaves a heap that's kept like any other, though it may not have the old contents. A new compaction finds a bad header or link before it writes.

The tests also compare thousands of small heaps, larger random ones and long random histories with a plain model, which shares no code with the proofs. Compactions, groups and making room are cut at every write. Scripts try a million words, a group of a million changes, and the largest memory. To check it all, run `stet prove --thorough`, and then `stet test --thorough --scripts`.

## How it works
compactor.stet has the calls and their claims, heap/ has their inner steps, and layout.stet has the format. The journal is a status word (the phase, the count, and where the records end) and a cursor word. compaction.stet takes a heap through three steps:

1. **Mark** what's reachable (marks.stet). The marks are kept in RAM, so this writes nothing.
2. **Prepare to slide** (relink.stet). A link holds two addresses, and the count says which is in use. The new address goes in the spare half and is worked out from the other, so it can't be adjusted twice. Each run of garbage becomes a gap. After a cut, these two steps start over.
3. **Finish** by sliding (slide.stet). Nothing is overwritten until a saved cursor has passed it, so a record that overlaps its destination moves in steps no longer than the gap. After a cut, this resumes at the cursor. A last write to the status frees the space, and switches every link to its new address.

A word that already has the right value isn't written, so recovery from `compact` makes only the writes that were left. Making room marks from its links as well, but recovery only marks from the root. So after a cut in its second step, some links and gaps may be written again.

A group (group.stet) logs its writes in the free space, and one write to the status commits it. It then makes those writes, counting them off in the log, and `open` resumes at that count.
