# Notes

## Rules that must always hold
1. After a power cut at any write, even during recovery, every record that I can reach comes back with exactly the contents that it had. The same goes if my program stops at any read.
2. Every link still leads to the same record. No link is adjusted twice.
3. The heap that I'm handed is never half compacted, and recovery finishes however often the power fails, if each start lasts for one write.
4. Compaction keeps the records that I can reach in order, and gives back all the space of the others. The one exception is that making room keeps the records among its links, with all that they lead to, for that one compaction, even if it then frees less or writes more than compacting by hand.
5. Compaction works in a memory that's completely full. It needs a fixed journal, and no second copy of the heap.
6. If the power fails while I add a record, change one or apply a group of changes, or during recovery, all of that call has happened or none of it, and nothing else in my records changes. I'm never shown part of a group.
7. A group never undoes a later change, and never costs me any room for good.
8. If a group or making room is refused, it writes nothing, and every handle stays good.
9. When `allocate_making_room` returns, my record is there, its links lead to the records that I named, and at least the spare words are free. It never compacts when the record already fits with its spare words.
10. A handle from before a compaction is refused, and never reads or changes whatever has moved into its place, unless 2^30 compactions and formats have been counted since I was given it. That holds as long as the count in word 1 hasn't been damaged, erased or put back from a backup. A format counts once it has written that word, even if it's then cut.
11. A memory that could hold a heap is only called unformatted if its first word is all zeros or all ones.
12. `open` never writes to a memory, or hands me a heap from it, unless its first word is exactly this version's signature.
13. Power cuts alone never make `open` report damage, even cuts during `format`.

## Other rules
- Words have 64 bits. A link uses both of its 32-bit halves, so a memory can have at most 2^32 - 1 words.
- Marks may be kept in RAM. They're worked out again after a cut, so nothing in RAM is needed to recover.
- A write is durable when it returns. A memory with a write-back cache has to flush in its `write`.
- A provider that can't read a word stops the program, and never guesses. A guess is believed, and can make a compaction discard records for good, with no error.
- There are no checksums. Correcting wrong bits is the job of whoever provides the memory. A wrong status, cursor, header or group's log that looks right can lose records, or leave part of a group, with no error.
- There's no lock. The caller keeps calls on one memory from overlapping. Two calls of `allocate` that overlap can be given the same words, and one record is then lost with no error.
- A cut before a compaction's first write leaves the heap uncompacted, since there's no work to finish.
- A cut during `format` may leave no heap at all, and `open` then fails with `:not_formatted`.
- The root's number of links is fixed by `format`, and a record's size by `allocate`.
- A handle stays good when the heap is opened again, unless a compaction or a `format` has finished since.
- A heap has no identity. A heap and its handles are used only with the memory that they came from.
- A handle may be taken for the record that now has its address if it's from another memory's heap, from before a `format` that found the status damaged or erased, from before a backup was restored, or from an exact multiple of 2^30 compactions and formats ago. It can't lead into the middle of one.
- A `PersistentHeap` that's used with another memory is only refused if the two differ in their count of compactions or in where their records end. Otherwise it can write into the middle of a record there.
- If two `PersistentHeap` values share a memory, and one allocates or compacts, the other is refused with `:stale_heap`. So is one from before a `format` that wrote anything, and one whose memory's first word has been damaged.
- A group gives what its changes would give singly, in order. No record moves, and no handle goes stale. A group of n changes makes at most 4n + 4 writes, in a time that doesn't grow with the heap, and an empty one makes none.
- A group of two or more changes needs 2n + 2 free words, counting repeats, and never compacts. A smaller group needs none.
- A group reports a stale heap first, even if it's empty, then its first bad change, as that would fail singly, and `:full` last.
- A group that's cut is unfinished from the write that commits it until the one that ends it. In between, every open heap on that memory is refused with `:stale_heap`. They all work again once `open` has finished the group.
- The version from before groups opens any memory in which no group is unfinished. Otherwise it reports damage at word 1, and writes nothing. If it then formats, it finds the status damaged.
- `allocate_making_room` only looks for damage if the record doesn't fit as things are. It then reports what `compact` would, after a stale heap or handle and before `:full`. After that comes damage in the records that only its links lead to.
- If its own compaction leaves a memory that refuses the record, the memory is faulty, and it reports damage, noticed at word 1.
- If it's cut, `open` may or may not discard the records that only its links led to. The next compaction frees any that are left.
- Freed words aren't erased, and nor are the copies of its words that a group leaves in the free space.
