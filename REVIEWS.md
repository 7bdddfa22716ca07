# Reviews

## 2027-01-08, at b10aa3a
**I found no bug.** I read the code and its claims, and called the package from another project:
- README.md's first example prints what it says, and the other two compile.
- 20 million random calls agreed with a model of my own, down to the garbage in the memory. They covered every call that changes a heap, in memories of 8 to 1,000 words, with data that looks like headers and logs, and a count of compactions that wraps around. `spare` was often at the edge of fitting, or one word to either side, and links often led to records that the root didn't.
- 1.6 million of those calls were cut, with the cut write landing or not. I then either carried on with the same heap, if it was accepted, or opened it with more cuts.
- In 2^25 words, making room took 0.3 to 1.0 s for a long chain, a record with 16 million links, alternating garbage, one huge record behind a gap of one word, and 8 million links to one record. That's 8 to 10 times as long as in 2^22 words.

### For the owner to decide
None of these breaks a stated rule, but each could hurt a user. I saw each one, and the worst is first.

1. **One wrong bit in the journal can give wrong data, with no error.** There are no checksums, as README.md says. Both cases have 32 words and one root link.
   - Allocate [845, 45, 1] and [845, 45, 2], and link the root to the second. Flip bit 2 of word 1, open, and allocate [205, 120]. The root's link now leads to [205, 120].
   - Allocate [9] and [100, 200, …, 800], and link the root to the second. Cut `compact` after 6 writes, flip bit 32 of word 2, and open. The record reads [8, 100, 200, …, 800].
2. **A full log rewrites the whole memory for each batch.** README.md says to drop old records when `allocate_making_room` is refused. If you drop just the oldest batch and try again, every later batch compacts. In 4,096 words that's 4,087 writes a batch, and in 2^20 words it's 1,048,567, where the record itself takes 5. That could wear out a real chip. Dropping many batches at once would avoid it, but README.md doesn't say so.
3. **Another memory's handle can change the wrong record.** Format two memories with one root link, and allocate [845, 45] in one and [205, 120] in the other. `set_word(first, 0, 900)` on the second heap succeeds, and leaves [900, 120].
4. **Two calls of `allocate` that overlap lose a record.** I staged this by putting the status back between the two. Both handles then read [205, 120], and [845, 45] was gone, with no error.
5. **A wiped signature invites a format over good records.** With word 0 of the ticket's plant set to 0, `open` gives `:not_formatted`, and README.md says that a controller can format on that answer.
6. **Making room for one new record can discard the one before it.** In the ticket's plant, with 38 words, add the recipes [205, 120] and [300, 60] with 8 spare words each, meaning to link both in one group. The second call compacts and discards the first recipe. It does say that it freed 9 words, and the group is refused for its stale handle.
7. **A record that only the new one links to can get it refused,** which is NOTES.md's open question. In the ticket's plant, with 30 words, allocate [205, 120], and then add [106] with a link to it and 4 spare words. That needs 7 words and is refused as full, though `compact` frees 9, by discarding the recipe. I'd keep this as it is.

### A gap in the checks
Nothing checks that the count of compactions takes 2^30 steps to come round. The code is right today. But in a copy where `next_epoch` wraps at 256, every claim was still proved and all 99 tests passed, though a handle would then be accepted again after 256 compactions.

## 2027-01-08, at 1ccb5cb
**I found no bug.** I read the code again, and tried from another project what the review above didn't:
- **A real file, and real kills.** A controller that kept its heap in a file logged 97,191 batches, by making room and by groups, and was killed 4,000 times. 2,487 of the kills left a compaction unfinished, and 176 a group. After each, the newest 20 batches and their recipes were exact, and no batch that had been acknowledged was lost.
- **Three heaps open on one memory.** In 3 million random steps, with good and stale handles, and cuts in `format` too, no handle read another record, no heap worked on unfinished work, and no refusal wrote anything. Each call that wasn't cut or refused as a stale heap gave the answer and the memory that a newly opened heap did.
- **The real version from before groups** (6bbd5c6), at each of those steps. It recovered 79,026 unfinished compactions to the same words as today's does. It reported all 28,505 unfinished groups as damage at word 1, with no write. Today's also finished the compactions that it began.
- **A memory that's cut short or enlarged,** to each size from 0 to 49 words, at every cut of a compaction and of a group. `open` gave the right records or an error.
- **A heap inside a record of another,** with both compactions cut, in 2,914 combinations.
- The demo, the benchmark at its smallest and default sizes, and `stet release` all work.

### For the owner to decide
These are in addition to the seven above. None breaks a stated rule. I saw each one, and the worst is first. "The plant" is that of the ticket on making room, in 40 words.

1. **A provider can't say that a read failed, and a compaction acts on what it gives instead.** `Memory.read` has to return a word, so my file's provider could only panic. With one that gives 0 for an unreadable word, here the plant's word 4, `compact` succeeds and frees 14 words, not 6. Batches 104 and 105 are gone for good. README.md could tell providers to stop rather than guess.
2. **One wrong bit in a group's log can lose a batch, with no error.** README.md names this gap. In the plant, cut README.md's batch move after 8 writes, flip bit 0 of word 27, and open. Both lists hold 104 and 103, and nothing leads to 105.
3. **One wrong bit in garbage locks you out of every good record.** Word 6 of the plant is the header of the record that's never used. With any one of its 64 bits flipped, `open` fails with `Damaged`, and the only call left is `format`. For 8 of the bits, the error names a healthy word, from 13 to 21, so it would mislead a repair by hand.
4. **Old handles work again after a backup is put back, or the chip is erased.** Save the plant's words, allocate [205, 120], and put the words back. The heap is refused as stale, so open it again, and allocate [300, 60]. `set_word(…, 0, 900)` with the first handle succeeds, and leaves [900, 60]. Erasing and formatting does the like. NOTES.md lists the erased chip, but not the backup.
5. **A start may need a long time to make its one write.** Before the slide, each start marks the whole heap again. With a chain of small records in a simulated 128 MiB, that write came after 0.24 s, where a whole compaction took 0.44 s. If every start is shorter than that, recovery never finishes, so a watchdog has to allow for it.
6. **Every allocation writes the status word.** In the ticket's case 7, word 1 is written 5,020 times, and no word outside the journal and the root more than 14. README.md's note on wear names only the cursor.
7. **RAM can be well above README.md's 2% and 8%.** For a chain of three-word records in 17 million words, the process grew by 5.7% of the heap's size as it filled, and by 12% over six compactions. In 2^24 words it was 2.9% and 7.6%. Those figures include whatever the allocator holds on to.
