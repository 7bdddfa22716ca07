# Notes

## Rules that must always hold
1. After a power cut at any write, even during recovery, every record that I can reach comes back with exactly the contents that it had. The same goes if my program stops at any read.
2. Every link still leads to the same record. No link is adjusted twice.
3. The heap that I'm handed is never half compacted, and recovery finishes however often the power fails, if each start lasts for one write.
4. Compaction keeps the records that I can reach in order, and gives back all the space of the others. The one exception is that making room keeps the records among its links, with all that they lead to, for that one compaction, even if it then frees less or writes more than compacting by hand.
5. Compaction works in a memory that's completely full. It needs a fixed journal, and no second copy of the heap.
6. If the power fails while I add a record, change one or apply a group of changes, or during recovery, all of that call has happened or none of it, and nothing else in my records changes. I'm never shown part of a group.
7. A group never undoes a later change, and never costs me any room for good.
8. If a group or making room is refused, it writes nothing, and every handle stays good.
9. When `allocate_making_room` returns, my record is there, its links lead to the records that I named, and at least the spare words are free. It never compacts when the record already fits with its spare words.
10. A handle from before a compaction is refused, and never reads or changes whatever has moved into its place, unless 2^30 compactions and formats have been counted since I was given it. That holds as long as the count in word 1 hasn't been damaged, erased or put back from a backup. A format counts once it has written that word, even if it's then cut.
11. A memory that could hold a heap is only called unformatted if its first word is all zeros or all ones.
12. `open` never writes to a memory, or hands me a heap from it, unless its first word is exactly this version's signature.
13. Power cuts alone never make `open` report damage, even cuts during `format`.

## Other rules
- A handle that's taken for another record by chance can't lead into the middle of one.
- A `PersistentHeap` that's used with another memory is only refused if the two differ in their count of compactions or in where their records end. Otherwise it can write into the middle of a record there.
- An open heap is stale after any `format` that wrote anything, even one that was cut, and while its memory's first word is damaged.
- A header that `open` would refuse is also reported by each call on its record, in a heap that's already open.
- A group's bad change is reported as it would be singly. A bad index comes before a stale target.
- A group that's cut is unfinished from the write that commits it until the one that ends it. In between, every open heap on that memory is stale. They all work again once `open` has finished the group.
- If the version from before groups formats a memory in which a group is unfinished, it finds the status damaged, so old handles may work again.
- `allocate_making_room` only looks for damage if the record doesn't fit as things are. It then reports what `compact` would, and after that any damage in the records that only its links lead to.
- If the compaction in `allocate_making_room` leaves a memory that refuses the record, the memory is faulty, and the call reports damage, noticed at word 1.
- Freed words aren't erased, and nor are the copies of its words that a group leaves in the free space.
