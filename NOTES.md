# Notes

## Open questions
- Should the text "42" and the integer 42 stay different things? The spec stores such text as an integer, and speaks of printing it to get the text back. So here they are one entry, which reads back as `:int(42)`.
- How sparse is "sparse"? Here, two neighboring blocks are joined once together they would fill at most three quarters of a block. Joining whenever they fit would let one entry that comes and goes split and join the same block forever.
- Do edits have to stay quick in a list of millions of blocks? The spec only asks that of indexing. Here they slow down in proportion to the blocks, as README.md measures. A tree of groups would avoid that, at the cost of a deeper search in every long list and new proofs of the chain.

## Rules that must always hold
1. My list holds what I put in it, in order: no edit, split or join loses, repeats or moves an entry, and index `i` is the `i`th entry of a walk.
2. Walking backward gives me exactly the reverse of walking forward.
3. My text comes back byte for byte. It's stored as an integer only when printing that integer restores it.
4. Editing one entry never changes the bytes of another.
5. No block is larger than the limit, unless it holds just one entry.
6. A list that I've thinned out gives its memory back: no block is empty, sparse neighbors are joined, and what it holds is in proportion to what's left, however large it once was.

## Other rules
- A string is any bytes, and needn't be UTF-8.
- An integer has 64 bits. Digits for a number outside that range stay a string.
- The block limit counts entries' headers and trailers, but not the block's own 32 bytes, or about 72 in a chain.
- A list keeps its block limit for life. A list that a splice or `take_all` returns has the limit of the list that it came from.
- If a cursor's closure fails, the list keeps the edits that were already made.
- Printing a string that isn't UTF-8 shows U+FFFD for the bad bytes.
- Lists have no `==`, since equal entries may be split into blocks differently. Compare their walks.
