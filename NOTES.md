# Notes

## Open questions
None.

## Rules that must always hold
1. My list holds what I put in it, in order: no edit, split or join loses, repeats or moves an entry, and index `i` is the `i`th entry of a walk.
2. Walking backward gives me exactly the reverse of walking forward.
3. My text comes back byte for byte. It's stored as an integer only when printing that integer restores it.
4. Editing one entry never changes the bytes of another.
5. No block is larger than the limit, unless it holds just one entry.
6. A list that I've thinned out gives its memory back: no block is empty, sparse neighbors are joined, and what it holds is in proportion to what's left, however large it once was.
7. Whatever I save loads back with the same entries and the same limit.
8. Any bytes at all are either refused, or give a list that keeps every rule and saves as exactly the bytes it was loaded from.
9. Compacting never changes what my list holds.
10. Changing the limit never changes what my list holds.
11. The limit that I read is the one that I last set, or else the one that the list was made or loaded with.
12. A small splice costs about what the same edit costs entry by entry: at most about five times, beside making the lists that go in and come out.
13. The entries within ten of either end of my list are about as quick to reach as the end itself, at any limit.

## Other rules
- The text "42" and the integer 42 are one entry, which reads back as `:int(42)`.
- Two neighboring blocks are sparse once together they would fill at most three quarters of a block.
- Edits may slow down in a list of millions of blocks. Indexing, saving, loading, compacting and changing the limit mustn't take much longer for each entry there.
- A splice is small if it removes at most 64 entries and adds at most 64. But if they fill whole blocks that would take longer to copy than to hand over, as a very long string does, it's large.
- A string is any bytes, and needn't be UTF-8.
- An integer has 64 bits. Digits for a number outside that range stay a string.
- The block limit counts entries' headers and trailers, but not the block's own 32 bytes, or about 72 in a chain.
- A copy, or a list that a splice or `take_all` returns, gets the limit that its source has at the time. After that, each list's limit is its own.
- Changing the limit keeps a list's blocks, except where rules 5 and 6 forbid it: a block that's over the new limit is split at once, and neighbors that are sparse under it are joined at once.
- Compacting needn't shrink the process.
- A buffer counts as tight if it's within the allocator's rounding in a program without tasks. So with tasks, one of 257 to 2,048 bytes may take up to half as much again as it has to.
- If a cursor's closure fails, the list keeps the edits that were already made.
- Printing a string that isn't UTF-8 shows U+FFFD for the bad bytes.
- Lists have no `==`, since equal entries may be split into blocks differently. Compare their walks.
