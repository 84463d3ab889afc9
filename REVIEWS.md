# Reviews

## 2027-01-08, at 5311660
**No bug found.**

### What I tried
All of it was on an optimized build, unless it says otherwise.
- 2,000 random runs of 120 steps against a plain list. They mixed edits, cursors, splices between different limits, copies, compacting, saving, loading and changes of limit, from 1 to 65,535. The values included text that's nearly an integer, the edges of each width, and strings of up to 70,000 bytes.
- 200,000 saved forms, most of them damaged, against a reader written in Python from README.md. Every value, reason and offset agreed.
- Indexes, counts and limits out of range, up to the extremes of an Int. `get` returns none, and the others panic.
- Splicing a list into itself, and leaving a cursor's closure early, on a plain build. Both give the right list. The compiler refuses a borrowed string that's put back in its own list.
- A panic in a cursor's closure, inside a `shared_state` change, on a plain build. The list keeps its old entries.
- The time of 25 patterns of calls, on lists of 2 to 33 million entries, some with a 50 MB string. Saving, loading, compacting and changing the limit cost about as much for each entry at 30 million blocks as at 100,000. A random `get` levels off at 0.5 µs.
- Peak memory over about 50 changes of limit, on long lists and short ones.
- packlist.tests, as Wasm and as JavaScript. The tests that can run there pass.

### For the owner to decide
These break no rule, but could hurt a user.
1. **Raising the limit can nearly double a long list's peak memory,** which is the cost that the ticket complained of in splicing. Ten million 8-byte strings went from 107 MB to a peak of 186 MB, and ended at 161 MB, when the limit went from 2,048 to 65,535. After 500,000 random inserts, a raise to 8,192 went from 145 MB to a peak of 236 MB. README.md names this gap.
2. **A limit a little above 1,360 costs far more memory than one at it.** The same strings, compacted, take 109 MB at a limit of 1,360, 157 MB at 1,400 and 106 MB at 2,048. Lowering a live list from 2,048 to 1,400 took it from 107 MB to 145 MB. That's the allocator's rounding, which NOTES.md allows, but README.md doesn't warn someone who's choosing a limit.
3. **Lowering a large limit also has a peak,** which isn't among README.md's "two ways" that a process can grow. From 8,192 or 65,535 to 2,048, those strings went from 102 MB to a peak of 123 MB, and ended at 110 MB.
4. **Ordinary loads meet README.md's worst case for finding an index, which is a walk of the whole block.** That matters at a large limit, and a loaded list's sender chooses it. With entries of 0 to 99:

   | | Limit 2,048 | Limit 65,535 |
   |-|-:|-:|
   | `get` at a random index, among a million entries | 0.3 µs | 8 µs |
   | The same, in a list that just fills one block | 1.2 µs | 33 µs |
   | `push_back`, `remove(0)` and `get(1)`, on a queue of a million | 1.6 µs | 97 µs |
   | The same, without the `get` | 0.03 µs | 0.03 µs |

## 2027-01-08, at 11873f6
**One bug found, which is about speed.** I saw no wrong answer, lost data or panic.

### Bug: a pass of small splices over a long list takes minutes
**The input.** Push ten million integers, counting 0 to 99 over and over. Then put two entries in place of each, in one pass of a cursor. `limit` is the list's own.

```stet
list.with_cursor(0, (edit cursor) => {
  while cursor.value() is some(:int(number)) {
    cursor.splice(1, PackList.of([:int(number), :int(0)], limit))
  }
})
```

**The right answer** is a few seconds. That's what the same edit takes as `cursor.insert(:int(number))`, `cursor.replace(:int(0))` and `cursor.move_next()`, and SPEC.md lists splicing beside those as a cursor's ordinary work. README.md gives 15 µs for two splices, and names only two loads that are much slower. This is neither, since the list never reaches a million blocks.

**What it did.** The two passes leave lists whose saved forms have the same checksum, but they took:

| Limit | Ten million, by splice | By insert and replace | One million, by splice | By insert and replace |
|-|-:|-:|-:|-:|
| 64 | **5 minutes** | 6 s | 6 s | 0.5 s |
| 2,048 | **75 s** | 2 s | 7.5 s | 0.3 s |
| 65,535 | **18 minutes** | 4 s | **110 s** | 0.4 s |

- At the default limit, each splice costs about what README.md's table says, though that's for up to 100,000 entries. With ten-digit integers, the pass took 63 s against 2 s.
- At a limit of 64, ten times the entries take fifty times as long.
- `PackList.splice` is slow too. A log of ten million that's kept to its size by a `push_front` and a splice of its last entry takes 2.8 µs a round at the default limit, and 31 µs at 65,535. With `remove`, it takes 0.03 µs at both.
- Even a splice that removes and adds nothing takes 4 µs in that list, or 75 µs at 65,535. In a list of one block it takes 0.06 µs.

Each time is from one run, and those in the table shared a four-core machine with up to two other jobs.

### What I tried
I looked where the last review didn't. All of it was from a user's project, by `stet add`, except the benchmark. Times and memory are from optimized builds.
- Sizes past 32 bits. Strings on each side of 2^24 and 2^32 bytes were walked both ways, spliced, saved and loaded, and their headers, trailers and checksums agreed with Python's. A list of 2^32 + 1,000 entries was indexed, edited around 2^31 and 2^32, spliced, given a new limit, compacted, saved, loaded and walked.
- 60,000 saved forms written in Python, each loaded as JavaScript and as Wasm. A third were good, with integers at the edges of each width and text that's nearly an integer. The rest had a right checksum and a false length of about 2^31 or more, for the list or for a string. Every answer was right.
- 30 programs that keep a borrowed value or a walk across an edit, or carry a value out of a cursor. The compiler refuses each, and also a copy of a cursor, and another task's use of a list whose cursor is out.
- README.md's two programs, a list as a `const`, in a `Frozen` and in a Map, and a task that's canceled while its cursor is out. All gave the right answer.
- The time of 23 patterns of edits, mostly by cursor or by splice, on lists of 500 to 100 million entries.
- Memory over long runs, with tasks and without. It levels off over 40 million mixed edits on 20,000 lists, and over 2,000 changes of limit. Loading at a limit of 1 takes 33 to 49 times the saved size, near README.md's 45.
- bench/server.stet from before the ticket on limits, and from after it. The answers and the memory are the same, and the times are within the noise.

### For the owner to decide
The last review's four points are still open. These two also break no rule, and fall in README.md's gap about what a process holds.
1. **Changing the limit again and again leaves the process at several times the list's size.** A list of 11 MB went through 2,000 random limits from 64 up, and was compacted after a quarter of them. The process leveled off at 49 MB, or at about 80 MB in a program that uses tasks.
2. **In a program that uses tasks, thinning doesn't shrink the process at once.** A list of 600 MB was thinned to 60 kB, and the process still held 643 MB. After a sleep of five seconds it held 3 MB. Without tasks, it fell to 35 MB during the thinning.
