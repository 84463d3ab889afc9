# Notes

## Open questions
None.

## Rules that must always hold
1. My list holds what I put in it, in order, and index `i` is the `i`th entry of a walk. No edit, split or join loses, repeats or moves an entry, and nor does compacting or changing the limit.
2. Walking backward gives me exactly the reverse of walking forward.
3. My text comes back byte for byte. It's stored as an integer only when printing that integer restores it.
4. Editing one entry never changes the bytes of another.
5. No block is larger than the limit, unless it holds just one entry.
6. A list that I've thinned out gives its memory back: no block is empty, neighbors that would together fill at most three quarters of a block are joined, and what it holds is in proportion to what's left, however large it once was.
7. Whatever I save loads back with the same entries and the same limit.
8. Any bytes at all are either refused, or give a list that keeps every rule and saves as exactly the bytes it was loaded from.
9. The limit that I read is the one that I last set on that list, or else the one that it was made or loaded with. A copy, or a list that a splice or `take_all` returns, is made with the limit that its source has at the time.
10. A small splice, as README.md defines it, costs about what the same edit costs entry by entry: at most about five times, beside making the lists that go in and come out.
11. The entries within ten of either end of my list are about as quick to reach as the end itself, at any limit.

## Other rules
- Indexing, saving, loading, compacting and changing the limit mustn't take much longer for each entry in a list of millions of blocks.
- A string is any bytes, and needn't be UTF-8. Printing one that isn't shows U+FFFD for the bad bytes.
- An integer has 64 bits. Digits for a number outside that range stay a string.
- The block limit counts entries' headers and trailers, but not the block's own 32 bytes, or about 72 in a chain.
- A buffer counts as tight if it's within the allocator's rounding in a program without tasks. So with tasks, one of 257 to 2,048 bytes may take up to half as much again as it has to.
- Lists have no `==`, since equal entries may be split into blocks differently. Compare their walks.
