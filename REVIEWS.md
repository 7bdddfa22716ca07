# Reviews

## 2027-01-08, at b10aa3a
**I found no bug.** I read the code and its claims, and called the package from another project:
- README.md's first example prints what it says, and the other two compile.
- 20 million random calls agreed with a model of my own, down to the garbage in the memory. They covered every call that changes a heap, in memories of 8 to 1,000 words, with data that looks like headers and logs, and a count of compactions that wraps around. `spare` was often at the edge of fitting, or one word to either side, and links often led to records that the root didn't.
- 1.6 million of those calls were cut, with the cut write landing or not. I then either carried on with the same heap, if it was accepted, or opened it with more cuts.
- In 2^25 words, making room took 0.3 to 1.0 s for a long chain, a record with 16 million links, alternating garbage, one huge record behind a gap of one word, and 8 million links to one record. That's 8 to 10 times as long as in 2^22 words.

### For the owner to decide
None of these breaks a stated rule, but each could hurt a user. I saw each one, and the worst is first.

1. **One wrong bit in the journal can give wrong data, with no error.** There are no checksums, as README.md says. Both cases have 32 words and one root link.
   - Allocate [845, 45, 1] and [845, 45, 2], and link the root to the second. Flip bit 2 of word 1, open, and allocate [205, 120]. The root's link now leads to [205, 120].
   - Allocate [9] and [100, 200, …, 800], and link the root to the second. Cut `compact` after 6 writes, flip bit 32 of word 2, and open. The record reads [8, 100, 200, …, 800].
2. **A full log rewrites the whole memory for each batch.** README.md says to drop old records when `allocate_making_room` is refused. If you drop just the oldest batch and try again, every later batch compacts. In 4,096 words that's 4,087 writes a batch, and in 2^20 words it's 1,048,567, where the record itself takes 5. That could wear out a real chip. Dropping many batches at once would avoid it, but README.md doesn't say so.
3. **Another memory's handle can change the wrong record.** Format two memories with one root link, and allocate [845, 45] in one and [205, 120] in the other. `set_word(first, 0, 900)` on the second heap succeeds, and leaves [900, 120].
4. **Two calls of `allocate` that overlap lose a record.** I staged this by putting the status back between the two. Both handles then read [205, 120], and [845, 45] was gone, with no error.
5. **A wiped signature invites a format over good records.** With word 0 of the ticket's plant set to 0, `open` gives `:not_formatted`, and README.md says that a controller can format on that answer.
6. **Making room for one new record can discard the one before it.** In the ticket's plant, with 38 words, add the recipes [205, 120] and [300, 60] with 8 spare words each, meaning to link both in one group. The second call compacts and discards the first recipe. It does say that it freed 9 words, and the group is refused for its stale handle.
7. **A record that only the new one links to can get it refused,** which is NOTES.md's open question. In the ticket's plant, with 30 words, allocate [205, 120], and then add [106] with a link to it and 4 spare words. That needs 7 words and is refused as full, though `compact` frees 9, by discarding the recipe. I'd keep this as it is.

### A gap in the checks
Nothing checks that the count of compactions takes 2^30 steps to come round. The code is right today. But in a copy where `next_epoch` wraps at 256, every claim was still proved and all 99 tests passed, though a handle would then be accepted again after 256 compactions.
