# Notes

## Open questions
- Does compacting have to shrink the process? It frees each list's spare room, but the allocator keeps the pages that other lists still use. The benchmark's short lists go from holding 554 MB to 439 MB, while their process grows from 689 MB to 803 MB. A call on one list can't empty those pages. Saving all the lists, dropping them and loading them does, and leaves 414 MB.
- Whose rounding may a tight buffer keep? Stet's allocator has other sizes in a program that uses tasks, and a package can't ask which. Here, compacting leaves a buffer alone if it's within the sizes of a program without tasks, as `PackList.of`'s are up to 2,048 bytes. So with tasks, a buffer of 257 to 2,048 bytes may take up to half as much again as it has to. Cutting every buffer to its exact size would avoid that, but would copy lists that are already tight.

## Rules that must always hold
1. My list holds what I put in it, in order: no edit, split or join loses, repeats or moves an entry, and index `i` is the `i`th entry of a walk.
2. Walking backward gives me exactly the reverse of walking forward.
3. My text comes back byte for byte. It's stored as an integer only when printing that integer restores it.
4. Editing one entry never changes the bytes of another.
5. No block is larger than the limit, unless it holds just one entry.
6. A list that I've thinned out gives its memory back: no block is empty, sparse neighbors are joined, and what it holds is in proportion to what's left, however large it once was.
7. Whatever I save loads back with the same entries and the same limit.
8. Any bytes at all are either refused, or give a list that keeps every rule and saves as exactly the bytes it was loaded from.
9. Compacting never changes what my list holds.

## Other rules
- The text "42" and the integer 42 are one entry, which reads back as `:int(42)`.
- Two neighboring blocks are sparse once together they would fill at most three quarters of a block.
- Edits may slow down in a list of millions of blocks. Indexing, saving, loading and compacting mustn't take much longer for each entry there.
- A string is any bytes, and needn't be UTF-8.
- An integer has 64 bits. Digits for a number outside that range stay a string.
- The block limit counts entries' headers and trailers, but not the block's own 32 bytes, or about 72 in a chain.
- A list keeps its block limit for life. A list that a splice or `take_all` returns has the limit of the list that it came from.
- If a cursor's closure fails, the list keeps the edits that were already made.
- Printing a string that isn't UTF-8 shows U+FFFD for the bad bytes.
- Lists have no `==`, since equal entries may be split into blocks differently. Compare their walks.
