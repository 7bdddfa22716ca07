# compactor
A heap of linked records for persistent memory, with a sliding compactor that can lose power after any word is written. Opening the heap finishes whatever was cut short. Compaction needs no free space and no second copy of the heap, just a journal of two words.

Add it to a Stet project with `stet add PATH/TO/compactor plant/compactor`.

```stet
import plant/compactor { PersistentHeap }
import plant/compactor/memory { Memory, SimulatedMemory }

fn main() {
  var chip = SimulatedMemory.new(64)
  with Memory = edit chip {
    var heap = PersistentHeap.format(root_links: 1)
    _ = heap.allocate([], [1, 2, 3])  // Nothing links to this one.
    recipe = heap.allocate([], [845, 45])
    batch = heap.allocate([recipe], [104])
    heap.set_link(heap.root(), 0, batch)
  }

  chip.cut_power_after(8)
  with Memory = edit chip {
    var heap = PersistentHeap.open()
    _ = heap.compact() catch cut {
      Console.print("{cut}")  // the power was cut
      0
    }
  }

  chip.restore_power()
  with Memory = edit chip {
    heap = PersistentHeap.open()  // This finishes the compaction.
    batch = heap.link(heap.root(), 0) else panic("the root links to a batch")
    recipe = heap.link(batch, 0) else panic("a batch links to its recipe")
    Console.print("{heap.words(recipe)}, {heap.free_words()} words free")  // [845, 45], 53 words free
  }
}
```

demo/main.stet is a longer one, with a furnace's batch log: `stet build demo/main.stet -o tmp/demo && tmp/demo`.

## Calls
A record is some links and some 64-bit words, and takes one more word for its header. It's kept as long as links lead to it from the root.

| Call | What it does |
|-|-|
| `PersistentHeap.format(root_links)` | Starts an empty heap, and discards whatever the memory held, even if it's damaged. Every earlier handle is stale afterward, unless the old status word was damaged or erased. |
| `PersistentHeap.open()` | Returns the heap in the memory, after any recovery. It fails with `:not_formatted` if word 0 is all zeros or all ones, or if the memory has three words or fewer. Any other word 0 that isn't this version's signature gives `Damaged` at word 0, and nothing is written. |
| `root()` | Returns the root record. |
| `allocate(links, words)` | Adds a record, or fails with `:full`. It never compacts by itself. |
| `allocate_making_room(links, words, spare)` | Adds a record, and compacts first if it must to leave `spare` words free. See [Making room](#making-room). |
| `link`, `word`, `words`, `link_count`, `word_count` | Read a record. |
| `set_link`, `set_word` | Change one link or one word. |
| `apply(changes)` | Changes several links and words as one. See [Groups](#groups). |
| `free_words()` | Says how much room is left. |
| `compact()` | Frees the unreachable records, and returns how many words that gained. **Every handle is stale afterward,** so start again from `root()`. |

A call that writes can fail with `PowerCut`. Open the heap again after that.

A controller can call `open` at each start, and `format` if the answer is `:not_formatted`. One word can't always tell a new chip from a damaged one, so that has two limits:
- A new chip that holds some other pattern is reported as damaged, until someone formats it on purpose.
- A signature that's wholly wiped, to all zeros or all ones, looks blank, though the records may still be there.

To use a real device, provide the `Memory` port in memory.stet. Its writes have to be indivisible, and durable when they return, and correcting wrong bits is its job. Use a heap and its handles only with the memory that they came from. There's no lock, so keep calls on one memory from overlapping.

**A provider that can't read a word has to stop the program, and must never guess.** Stopping at any read is as safe as a power cut: once the word can be read again, `open` gives your records back. A guess looks like a real word, so it's believed. If you give 0 for a link, a compaction takes that link for empty, and discards every record that only it led to, for good and with no error.

## Groups
`apply` takes a list of changes, each of which is `:set_link(record, index, target)` or `:set_word(record, index, word)`. The result is the same as making them singly, in order, but after a cut `open` gives all of them or none. This moves a batch from one list to another:

```stet
import plant/compactor { PersistentHeap }

// The root's two links, and a batch's first.
const waiting = 0
const finished = 1
const next = 0

fn finish_first_batch(edit heap: PersistentHeap) {
  root = heap.root()
  batch = heap.link(root, waiting) else return
  heap.apply([
    :set_link(root, waiting, heap.link(batch, next)),
    :set_link(batch, next, heap.link(root, finished)),
    :set_link(root, finished, batch),
  ])
}
```

To bring in a new record, allocate it first, and link it in the group.

**Keep 2n + 2 words free, where n is the number of changes in your largest group,** counting repeats. That's 8 words for this move. A group only borrows them, but without them it fails with `:full`, and it never compacts by itself. So a full memory can refuse the very group that would drop old records. `allocate` doesn't hold any room back, so add records with `allocate_making_room`, and if that's refused, drop [many old ones at once](#a-full-log). A single change, a group of one and `compact` all work in a completely full memory.

- **A refused group writes nothing.** A stale heap is reported first, then the first bad change, and `:full` last.
- **It makes at most 4n + 4 writes,** and its time doesn't depend on the heap's size. No record moves, and every handle and every other open heap stays good.
- **After a cut,** a heap that was already open has all of the group or none, or fails with `:stale_heap` until `open` has finished the group.
- **The version from before groups** opens any memory in which no group is unfinished. Otherwise it reports damage at word 1 and writes nothing, so let this version open the heap before you roll back.

## Making room
`allocate_making_room` takes what `allocate` does, and a number of words to leave free. It returns the new record, and how many words it freed. This logs a batch, and leaves room for the move above:

```stet
import plant/compactor { PersistentHeap, Record }

const waiting = 0
const room_for_move = 8

// Returns true if your handles have to be found again, including `recipe`.
fn log_batch(edit heap: PersistentHeap, recipe: Record, number: u64) -> Bool {
  next_batch = heap.link(heap.root(), waiting)
  (batch, freed) = heap.allocate_making_room([next_batch, recipe], [number], spare: room_for_move)

  // The root is taken again, since a compaction makes its old handle stale too.
  heap.set_link(heap.root(), waiting, batch)
  freed > 0
}
```

- **If the record fits with its spare words,** it's just allocated. That frees 0 words, and every handle stays good.
- **If it would after a compaction,** the heap is compacted once, and the record's links lead to where their targets went. **Every earlier handle is stale afterward.** The handle that's returned is good.
- **Otherwise it fails with `:full`,** and writes nothing. Finding that out takes the marking of a compaction. A stale heap is reported first, then a stale handle among the links, then any damage that a compaction would find, and `:full` last.
- **The records that you pass as links are kept,** with all that they lead to, even if the root doesn't lead to them yet. So you can add a recipe and then its first batch. That's for this one compaction, which may then free less or write more than `compact` would. Any other record that you haven't linked in is discarded if the call compacts.
- **The spare words aren't reserved.** Any later call may use them.
- **After a cut,** `open` finishes a compaction that has begun, and the record is wholly there or not at all.

## A full log
**When making room is refused, drop many old records at once.** A compaction rewrites the records that lie after the first gap, which in a log is nearly all of them, however little it frees. If you drop just the oldest batch and try again, every later batch compacts, and that can wear out a chip. So can dropping one old batch for each new one, in a log that nearly fills its memory.

In 4,096 words, logging 2,000 batches takes 4,012,518 writes if you drop one at a time, and 21,204 if you drop 255. This log, from demo/batch_log.stet, drops its oldest quarter, which is 255 batches there, so its writes for each batch don't grow with the memory:

```stet
import plant/compactor { PersistentHeap, Refusal }

// The root and each batch have these two links. `next` leads from the root to the newest batch, and
// from there to older ones.
const next = 0
const recipe = 1

// Returns how many words were freed. Unless that's 0, your handles have to be found again.
pub fn log_batch(edit heap: PersistentHeap, number: u64) -> Int {
  add_batch(edit heap, number) catch Refusal.full {
    drop_oldest_quarter(edit heap)
    add_batch(edit heap, number)
  }
}

fn add_batch(edit heap: PersistentHeap, number: u64) -> Int {
  links = [heap.link(heap.root(), next), heap.link(heap.root(), recipe)]
  (batch, freed) = heap.allocate_making_room(links, [number], spare: 8)
  heap.set_link(heap.root(), next, batch)
  freed
}

// Emptying one link drops every batch behind it.
fn drop_oldest_quarter(edit heap: PersistentHeap) {
  var last_kept = heap.root()
  for _ in 0..batch_count(heap) * 3 / 4 {
    last_kept = heap.link(last_kept, next) else panic("these batches were just counted")
  }

  heap.set_link(last_kept, next, none)
}

fn batch_count(heap: PersistentHeap) -> Int {
  var count = 0, record = heap.root()
  while heap.link(record, next) is some(batch) {
    count += 1
    record = batch
  }

  count
}
```

Wear isn't spread evenly. Each new record, each compaction and each group of two or more changes writes the status, in word 1. The cursor, in word 2, wears most behind a narrow gap: if that's one word wide, it's written once for each word that moves.

## How it works
The journal is a status word (the phase, a count of compactions, and where the records end) and a cursor word.

1. **Mark** (marks.stet). The marks are kept in RAM, so this writes nothing.
2. **Relink** (relink.stet). A link holds two addresses, and the count of compactions says which is in use. The new address goes in the spare half and is worked out from the other, so it can't be adjusted twice. Each run of dead records becomes a gap. After a cut, these first two steps start over.
3. **Slide** (slide.stet). Nothing is overwritten until a saved cursor has passed it, so a record that overlaps its destination moves in steps no longer than the gap. After a cut, this resumes at the cursor.
4. **Finish** (compaction.stet). One write to the status frees the space and switches every link to its new address.

`allocate_making_room` marks from its links as well as the root, and the marks tell it whether to go on. They aren't saved, so after a cut in step 2, `open` keeps only what the root leads to.

A word that already has the right value isn't written, so recovery from `compact` makes only the writes that were left. After a cut in step 2 of making room, it may have to write some links and gaps again, since it may be keeping fewer records.

A group (group.stet) checks all of its changes, and logs their addresses and new words in the free space. One write to the status commits it. It then makes the logged writes, counting them off in the log, and puts the status back. `open` resumes at that count.

With a simulated memory of 128 MiB, a compaction took 0.1 to 0.2 s, and with 2 GiB, 2 to 6 s (bench/main.stet).

## RAM
**Allow 16% of the memory's size, plus 256 KiB.** Until the first compaction, 8% plus 256 KiB is enough, but making room and `open` can compact too. Don't count on getting any back afterward. On top of that, a group takes two words for each change, and making room about three for each link.

Those figures are measured, with a margin, and not proved. bench/ram.stet fills a simulated memory with a chain of three-word records, behind one word of garbage, and compacts it six times. It reports the process's peak resident RAM, less what it had with just the simulated memory:

| Words | Once it's filled | After six compactions |
|-:|-:|-:|
| 4,096 | 20 KiB | 20 KiB |
| 4,200,000 | 1.7% | 9.3% |
| 8,400,000 | 4.6% | 10.9% |
| 16,777,216 | 2.9% | 7.6% |
| 17,000,000 | 4.7% to 5.8%, from run to run | 12.2% |

It was run for 99 sizes, from 1,000 to 2^28 words, and also with a root that links to records all over the memory. From 300,000 words up, the highest figures were 6.1% and 14.1%, and below that the peak was at most 64 KiB. They're uneven because they include what the allocator holds on to. That was an optimized build on x86-64 Linux, so measure on your own controller too: `stet build bench/ram.stet -o tmp/ram && tmp/ram chain 17000000`.

## What's proved
These hold for every undamaged heap, and for any number of cuts, whether or not the write that's cut lands. They assume that a read gives the last word that was written there, and that the memory keeps its size.

- **Every reachable record survives.** After a cut at any write of `compact`, or of the recovery in `open`, the memory can still be recovered. Once either call returns, each record that the root led to has the same data, and each of its links leads to the same record, so none was adjusted twice. If the cut came before the first write landed, `open` returns the heap as it was.
- **`compact` frees every unreachable record,** and keeps the others in order. It needs no free space, since nothing past the last record is written.
- **Recovery finishes,** even if the power lasts for just one write at each start. Only another cut can make it fail.
- **A change happens whole or not at all.** `set_link` and `set_word` make one write, to the word that was named. `allocate` fills free space inside the memory, and only then writes the status. Cut or not, each leaves a sound heap, and so does a `format` that returns. A `format` stays inside the memory, wipes the signature first, and writes it back last.
- **A group happens whole or not at all.** After a cut at any write of `apply`, `open` gives all of the changes or none, however often it's cut too. While only some have been made, every heap that's already open is refused. No other word of any record changes.
- **A group never undoes a later change.** One that returns has finished, and `open` writes nothing to a heap with no unfinished work. That `format` discards an unfinished group is only tested.
- **A group costs no room and no handles,** and makes at most 4n + 4 writes. One that's refused or empty makes none. It's refused if any change is bad or it lacks the room, and otherwise only a cut makes it fail.
- **Making room gives you your record and the spare words.** When `allocate_making_room` returns, the record has your words, and its links lead to the records that you named. Every record that the root or those links led to has survived.
- **Making room only compacts if the record and its spare words don't fit.** If it says that it freed 0 words, it didn't compact, and every handle stays good. How many writes it makes when it compacts is only tested.
- **Making room is only refused as full if compacting wouldn't be enough.** It keeps the records that your links lead to, so it may have less to free than `compact` would. A refusal writes nothing, and every handle stays good.
- **After a cut while making room,** `open` gives every record that the root led to, and all of the new record or none. A record that only your links led to may be kept or discarded.
- **A cut in `format` doesn't look like damage.** It leaves the memory as it was, or with a first word of 0, which `open` calls unformatted, or with a sound heap. That this heap is the new one is only tested.
- **A good handle works.** It reads just what its record holds, and reading writes nothing. Only a cut makes a valid change or `format` fail.

These hold even if the memory is damaged, or gives wrong answers.

- **Every call checks for a stale handle and a stale heap,** apart from `root`. It only goes ahead if the handle has the heap's count of compactions, and the memory has the signature and the heap's status. A match by chance gets through, as it can with another memory, a status that was damaged, erased or put back from a backup, or once the count comes round again.
- **The count of compactions takes 2^30 steps to come round.** Each compaction takes one step. So does a `format`, if the memory gives it the old status intact.
- **`open` only goes ahead with exactly this version's signature.** Until it has read that in word 0, it writes nothing and returns no heap, so a later version's heap is left alone.
- **`open` only calls a memory unformatted if it looks blank,** with a first word of all zeros or all ones, or if it has three words or fewer. In a memory of a size that a heap can use, a blank first word always gives that answer, and any other but the signature gives `Damaged` at word 0.
- **`open`, `compact` and `allocate_making_room` come to an end,** as long as the memory's own calls do. `open` only reads and writes inside the memory, and `compact` inside the heap. Any of them may give `prefetch` an address past the memory's end, which your provider has to ignore.
- **No index or sum in the package can panic,** apart from `SimulatedMemory`'s count of writes. That memory also panics, on purpose, at an address outside it. Running out of RAM isn't covered.

### Where the proofs stop
- **They rest on the definitions in snapshot.stet,** of a sound heap, a reachable record and the heap that a compaction should give, and on those in plan.stet, of what a group should give. Those read words with the same functions as the code, in layout.stet. It's proved that each kind of word reads back as it was written, but the exact bits are only tested.
- **If a call could be refused for several reasons,** which one it gives is only tested.
- **Each claim is about one call.** It says that the call leaves the memory in a state that the next one's claim starts from, as stages.stet and plan.stet define them. Calls mustn't overlap, and nothing else may write to the heap.
- **They follow the memory in a copy that only the prover has** (shadow.stet), and hold whatever that copy starts as. That a provider really behaves like it is assumed. For `SimulatedMemory` it's tested.

The main claims are on `recover`, `compact`, `apply` and `allocate_making_room`, in compactor.stet.

## What's tested
- **Compaction agrees with a plain model,** which shares no code with the proofs. Thousands of small heaps, and larger random ones, are compacted in a full memory. Each is cut at every write, and also run with power for just one write at each start. The memory and the number of writes have to end up exactly as they do with no cut.
- **Long random histories** of changes, groups, compactions and cuts agree with that model too.
- **Making room** agrees with the model as well, with a cut at every write, and with links to records that the root doesn't lead to. Without such links, it leaves the very memory that checking, compacting and allocating by hand do, in as many writes.
- **The example of a full log** makes just the 21,204 writes above, and at most 30 for each batch in memories of up to 2,048 words. A test checks that this page shows the code that's tested.
- **Groups,** cut at every write and recovered with one write at each start, and what heaps that were open at the cut then show and do. A cut leaves the very words that single changes would, or a status that the version from before groups calls damage.
- **A stop at any read** of each call that changes a small heap, and then at any read of its recovery, gives the same records and the same memory as a power cut there.
- **An old handle** is refused after each of 1,000 compactions, and as the count carries into each of its 30 bits. Compacting, recovering, making room and formatting each add just one to it.
- **Which refusal a call gives,** for every call with a stale handle or on a stale heap, also after another caller's cut, and what `open` finds after a cut in `format`.
- **Damage** to each word, at each point of a compaction or a group, is reported or leaves a heap that's kept like any other, though it may not have the old contents. A new compaction finds a bad header or link before it writes anything. A header that `open` would refuse is refused by a heap that's already open too. The report's wording is checked with each bit of a small heap wrong in turn.
- **The signature,** with each bit wrong in turn, with random words in its place, and as a later version's at each point of a compaction. `format` works on such memories, and on new chips.
- **Large heaps,** of a million words with cuts, a group of a million changes, and the largest memory that the format allows.

## What's checked as it runs
A stale handle, an index outside a record, and a heap that needs opening again are refused. A first word that's neither blank nor the signature fails `open` with `Damaged`, and a heap that was already open with `:stale_heap`. A header that doesn't fit the records around it, a link that doesn't lead to a record, a status that points outside the memory, a cursor that points outside the heap, and a group's log that's missing or points outside the records fail with `Damaged`.

A report reads "the heap is damaged (noticed at word 17)". **Its address is only where the damage was noticed, and the wrong word may be another,** so don't repair a word just because it's named. Each header says where the next one is, and a wrong one can send `open` to a healthy word further on. **One bad header, even in garbage, can keep the whole heap from opening.**

A power cut never causes damage, but a faulty memory can, and there are no checksums. **A wrong word that looks right is believed,** and a wrong status, cursor or log can lose records or leave part of a group. `open` doesn't always check the links, so a bad one may only be reported when it's followed, or by the next compaction. If a new record has taken its address by then, the link leads to that.
