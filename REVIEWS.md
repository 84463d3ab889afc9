# Reviews

## 2027-01-08, at 5311660
**No bug found.**

### What I tried
All of it was on an optimized build, unless it says otherwise.
- 2,000 random runs of 120 steps against a plain list. They mixed edits, cursors, splices between different limits, copies, compacting, saving, loading and changes of limit, from 1 to 65,535. The values included text that's nearly an integer, the edges of each width, and strings of up to 70,000 bytes.
- 200,000 saved forms, most of them damaged, against a reader written in Python from README.md. Every value, reason and offset agreed.
- Indexes, counts and limits out of range, up to the extremes of an Int. `get` returns none, and the others panic.
- Splicing a list into itself, and leaving a cursor's closure early, on a plain build. Both give the right list. The compiler refuses a borrowed string that's put back in its own list.
- A panic in a cursor's closure, inside a `shared_state` change, on a plain build. The list keeps its old entries.
- The time of 25 patterns of calls, on lists of 2 to 33 million entries, some with a 50 MB string. Saving, loading, compacting and changing the limit cost about as much for each entry at 30 million blocks as at 100,000. A random `get` levels off at 0.5 µs.
- Peak memory over about 50 changes of limit, on long lists and short ones.
- packlist.tests, as Wasm and as JavaScript. The tests that can run there pass.

### For the owner to decide
These break no rule, but could hurt a user.
1. **Raising the limit can nearly double a long list's peak memory,** which is the cost that the ticket complained of in splicing. Ten million 8-byte strings went from 107 MB to a peak of 186 MB, and ended at 161 MB, when the limit went from 2,048 to 65,535. After 500,000 random inserts, a raise to 8,192 went from 145 MB to a peak of 236 MB. README.md names this gap.
2. **A limit a little above 1,360 costs far more memory than one at it.** The same strings, compacted, take 109 MB at a limit of 1,360, 157 MB at 1,400 and 106 MB at 2,048. Lowering a live list from 2,048 to 1,400 took it from 107 MB to 145 MB. That's the allocator's rounding, which NOTES.md allows, but README.md doesn't warn someone who's choosing a limit.
3. **Lowering a large limit also has a peak,** which isn't among README.md's "two ways" that a process can grow. From 8,192 or 65,535 to 2,048, those strings went from 102 MB to a peak of 123 MB, and ended at 110 MB.
4. **Ordinary loads meet README.md's worst case for finding an index, which is a walk of the whole block.** That matters at a large limit, and a loaded list's sender chooses it. With entries of 0 to 99:

   | | Limit 2,048 | Limit 65,535 |
   |-|-:|-:|
   | `get` at a random index, among a million entries | 0.3 µs | 8 µs |
   | The same, in a list that just fills one block | 1.2 µs | 33 µs |
   | `push_back`, `remove(0)` and `get(1)`, on a queue of a million | 1.6 µs | 97 µs |
   | The same, without the `get` | 0.03 µs | 0.03 µs |
