# packlist
Lists of strings and integers that take little more memory than their contents, for programs that hold millions of them. A short list is 32 bytes and one buffer, which has room to grow, and most entries cost two bytes more than their value. A long list becomes a chain of blocks, so editing its middle stays quick.

Add it to a project with `stet add PATH_TO_THIS_FOLDER local/packlist`, and then:

```stet
import local/packlist { PackList }

fn main() {
  var order = PackList.of([:string("tea"), :string("12"), :string("007")])
  order.push_back(:int(-3))

  // After "tea", double the integers and drop the strings. "12" was stored as an integer.
  order.with_cursor(1, (edit cursor) => {
    while cursor.value() is some(item) {
      match item {
        :int(number) => {
          cursor.replace(:int(number * 2))
          cursor.move_next()
        }
        :string(_) => cursor.remove()
      }
    }
  })

  for item in order.backward() { Console.print("{item}") }  // Prints -6, 24 and tea.
}
```

demo/main.stet is a longer tour. Build it with `stet build demo/main.stet -o tmp/demo`.

## Calls
A `Value` is `:int(Int)` or `:string([u8])`. A string that's exactly how an integer prints, such as "12" but not "012", "+12" or "-0", is stored as that integer and **reads back as `:int`**. `value.bytes()` always returns a copy of the original text.

So to look for some text, compare entries with `Value.string(text).stored()`, which is what that text reads back as. `:string("12")` itself equals no entry.

A string that you read borrows from its list. To keep it across an edit, or put it back in the same list, take `text = value.bytes()` and pass `:string(text)`.

| On a `PackList` | What it does |
|-|-|
| `PackList.new()`, `PackList.of(values)` | Makes a list. Both take a `block_limit` of 1 to 65,535 bytes, which is 2,048 by default. |
| `size()`, `is_empty()` | Counts the entries. |
| `get(index)`, `first()`, `last()` | Returns an entry, or none. |
| `push_front(value)`, `push_back(value)` | Adds an entry at an end. |
| `insert(index, value)`, `replace(index, value)`, `remove(index)` | Edits one entry. |
| `splice(index, count, list)` | Puts another list's entries in place of `count` entries, and returns those as a list. |
| `take_all()` | Moves all the entries to a new list. |
| `forward()`, `backward()`, `forward_from(index)`, `backward_before(index)` | Returns an iterator. |
| `with_cursor(index, (edit cursor) => …)` | Lends a cursor, and returns what the closure does. |
| `blocks()` | Gives each block's entries and bytes. |
| `save(edit bytes)` | Adds the list's saved form to the end of a `List<u8>`. |
| `PackList.load(bytes)` | Returns the saved list at the front of some bytes, and how many it took, or fails with a `LoadError`. |
| `compact()` | Makes the list tight. |
| `block_limit()`, `set_block_limit(limit)` | Reads the list's limit, or changes it to any from 1 to 65,535. |

A cursor is on an entry, or at the end, just past the last. The compiler refuses any other use of the list while the cursor is out, so it can't go stale.

| On a `Cursor` | What it does |
|-|-|
| `value()`, `index()`, `size()`, `is_at_end()` | Says where it is. At the end, the value is none. |
| `move_next()`, `move_previous()`, `move_to(index)` | Moves. The first two return false if they can't. |
| `insert(value)` | Adds an entry before the cursor, which stays on its own. |
| `replace(value)` | Replaces the cursor's entry. |
| `remove()` | Removes the cursor's entry, and moves to the next. |
| `splice(count, list)` | Splices at the cursor, and moves past the new entries. Pass `list.take_all()` to move a list from outside the closure, which is otherwise copied. |

`get` returns none for an index that's out of range. Every other call panics on one, as a List does, and so does replacing or removing at the end.

## Choosing a limit
The default of 2,048 suits most lists. **512, 1,024 and 1,360** are good choices for quicker reads and edits by index, and **4,096** for a little less memory. Past that, a larger limit saves almost nothing, and finding an index takes time in proportion to it.

Avoid a limit that's a little over 1,024 or 1,360. The allocator rounds each full block up to its next size, which can be half as large again. bench/limits.stet measures any limit.

| Limit | Ten million 8-byte strings | `get` at a random index, among a million of 0 to 99 |
|-|-:|-:|
| 64 | 232 MB | 0.1 µs |
| **512** | 116 MB | 0.1 µs |
| **1,024** | 110 MB | 0.15 µs |
| 1,030 | 143 MB | 0.15 µs |
| **1,360** | 108 MB | 0.2 µs |
| 1,400 | 155 MB | 0.2 µs |
| **2,048** | 106 MB | 0.2 to 0.3 µs |
| **4,096** | 104 MB | 0.4 µs |
| 65,535 | 102 MB | 5 to 6 µs |

## Changing the limit
After `list.set_block_limit(limit)`, edits, compacting and saving go by the new limit, and a list that's spliced out or taken gets it. Earlier copies and parts keep theirs. Setting the limit that a list already has does nothing.

The list keeps its blocks and doesn't refill them, so call `compact()` when you want that. A change copies entries only in these cases:
- **A block of several entries is over the new limit.** It's split from the front, into pieces with as many entries as fit.
- **Two neighbors would together fill at most three quarters of the new limit.** They're joined, as they would be after an edit. Raising the limit of full blocks less than 2.6 times joins none of them, except perhaps to a short one.
- **A block's buffer has free bytes and is larger than the new limit.** The block stays as it is, but moves to a buffer of just its size.

### What it costs
If no block has to be split or joined, the change is made in place. It looks at each block, and allocates nothing but those smaller buffers. Otherwise the blocks also move to a new chain, which rebuilds its lists of about 72 bytes a block. Either way, the time is in proportion to the blocks and to the entries that are copied.

With `short-retune` or `long-retune`, bench/server.stet makes these changes in turn, on the lists that are described under "Speed and memory". Beside each time is what the process then holds.

| Change of limit | Two million short lists | One list of ten million |
|-|-:|-:|
| 2,048 to 2,048 | 5 ns a list, 641 MB | no time, 161 MB |
| 2,048 to 2,100 | 15 ns, 641 MB | 7 ms, 161 MB |
| 2,100 to 2,048 | 15 ns, 641 MB | 1 ms, 161 MB |
| 2,048 to 2,560 | 15 ns, 641 MB | 15 ms, 161 MB |
| 2,560 to 1,024 | 25 ns, 643 MB | 105 ms, 169 MB |
| 1,024 to 65,535 | 40 ns, 668 MB | 160 ms, 138 MB |
| 65,535 to 2,048 | 35 ns, 668 MB | 155 ms, 172 MB |
| 2,048 to 64 | 1.2 µs, 1,220 MB | 280 ms, 222 MB |

Each old block is freed as soon as it's been split or joined, so a long list never holds a second copy of itself. Your process can still grow. These are the ways that have been measured:
- **A low limit takes more memory,** since it makes more blocks, and turns short lists into chains. Ten million entries go from 95 MB to 920 MB at a limit of 1, in 0.9 seconds. So does one that the allocator rounds up, as under "Choosing a limit".
- **The allocator keeps small buffers' pages for a while when they're joined into large ones.** Raising the limit from 2,048 to between 8,192 and 65,535, a list of 95 MB peaked at up to 170 MB and ended at about 130 MB. One of 1,090 MB peaked at up to 1,580 MB.
- **Lowering a large limit has a peak too.** From 65,535 to 2,048, ten million 8-byte strings went from 102 MB to a peak of 122 MB.
- **Many changes leave the process at several times the list's size.** An 11 MB list was given 2,000 random limits, and compacted after a quarter of them. That left the process at 45 MB, or 69 MB in a program that uses tasks.

## Saving, loading and compacting
Many lists can share one snapshot:

```stet
import local/packlist { PackList }

fn main() {
  lists = [PackList.of([:string("tea"), :int(12)]), PackList.new(block_limit: 64)]
  var snapshot = List<u8>()
  for list in lists { list.save(edit snapshot) }

  var restored = List<PackList>(), done = 0
  while done < snapshot.size {
    (list, size) = PackList.load(snapshot[done..])  // This fails if the bytes are damaged.
    restored.push(list)
    done += size
  }

  Console.print("{restored.map(list => list.size())}")  // Prints [2, 0].
}
```

Each list is checked on its own. To notice a snapshot that has lost whole lists, save their number too.

A list that's been loaded or compacted is **tight**. From the front, each block has as many entries as fit its limit, and an oversized entry is alone. No buffer keeps room for growing, beyond the allocator's rounding, and an empty list has no buffer. It can still be edited in every way. Compacting works on a few blocks at a time, and copies no entries if the list is tight already. It does move a chain's own lists, of about 72 bytes for each block, to free their spare room.

### The saved form
Lists with the same limit and entries save the same bytes, however they were built. Every number has its lowest byte first.

| Part | Bytes | What it holds |
|-|-|-|
| Version | 1 | 1 |
| Limit | 2 | The block limit, which isn't 0. |
| Length | 1 to 9 | The number of bytes in the entries. It has seven bits to a byte, with the top bit set on all but the last byte, in the fewest bytes. |
| Entries | the length | Every entry in order, with nothing between them. |
| Checksum | 4 | The CRC-32 (gzip's) of the four parts above. |

An entry is a header, a payload and a trailer, in the first of these forms that fits its value:

| Value | Header | Payload | Trailer |
|-|-|-|-|
| An integer from 0 to 127 | the integer | nothing | 2 |
| Any other integer | `0xef` + width | the integer in two's complement, in width bytes | width + 2 |
| A string of 0 to 111 bytes | `0x80` + length | the string | length + 2 |
| Any other string | `0xf7` + width, then the length in width bytes | the string | the length in width bytes, then `0xf7` + width |

The parts of a header or a trailer take one byte each, unless the table says otherwise. A width is the fewest bytes, from 1 to 8, that hold the integer with its sign, or the length without one. A string that's exactly how a signed 64-bit integer prints in decimal has to be written as that integer.

So "tea", "12", "007" and -3, with a limit of 2,048, save as:

```
01  00 08  0f  83 74 65 61 05  0c 02  83 30 30 37 05  f0 fd 03  97 e3 32 f4
```

### When loading refuses
The bytes may be damaged or hostile. `load` repairs nothing, ignores what follows the list, and fails with the first of these that applies.

| `LoadError` | Why |
|-|-|
| `:unknown_version` | There's a first byte, and it isn't 1. |
| `:bad_header` | The limit is 0, or the length isn't in the fewest bytes, or its ninth byte has the top bit set. |
| `:cut_short` | The bytes end before the checksum does. A reader of a stream can wait for more. |
| `:bad_checksum` | The checksum isn't that of the bytes before it. |
| `:bad_entry(offset)` | An entry runs past the length, or isn't byte for byte what a list would hold for its value. The offset is where the first such entry starts, counted from the version byte. |

A refusal allocates nothing. Otherwise the time and the memory are in proportion to the list's bytes. The sender chooses the limit, though, and with a limit of 1 a list can take about 45 times its saved size, since each entry gets a block.

## Speed and memory
Finding an index uses running counts to pick a group of up to 128 blocks and then a block, however unevenly they're filled. Then it walks from a mark in that block, or from its front, which is usually a few entries away, and at worst two thirds of the block. An edit moves the shorter side of its block, and at most the entries of a few blocks. At an end of the list it usually moves nothing. The format of an entry is at the top of entry.stet.

An entry within ten of either end is found from that end, in under 0.1 µs at any limit.

A **small splice**, of up to 64 entries each way, copies them. Beside making its two lists, it takes at most about five times as long as the same edit entry by entry, and often less time. bench/splices.stet compares the two. Any other splice hands over whole blocks, unless the lists have different limits, when the added entries are copied. That includes one of a few long strings, once they'd take longer to copy: past about 32 kB at the default limit, and more at a larger limit or among very many blocks.

Two loads are much slower than the tables below:
- **A list of millions of blocks,** which takes gigabytes at the default limit. The groups are one flat list, so edits slow down in proportion to their number, except at the back. With a limit of 1, a push at the front takes 0.2 µs among 100,000 entries and 2 µs among four million, and a large splice takes 10 µs and 450 µs.
- **A push and a pop that keep crossing the end of a full block.** Each push marks that block again, so the pair takes up to 3 µs in place of 13 ns, or 65 µs at the largest limit.

A buffer starts at 64 bytes, and when it's outgrown, gets up to twice what it needs. It shrinks once two thirds of it are free, though not below 64 bytes until it's empty. `PackList.of` gives a short list of up to 2,048 bytes just the room that it needs. A chain's own lists, of blocks and of counts, give back their spare room each time that they halve.

bench/server.stet times the work of a cache and queue server, on an unpredictable mix of counts, timestamps and words, with a long string once in a thousand. Most of the time is spent waiting for memory, and it varied by about a fifth between runs.

| Two million lists of 1 to 32 entries, in 690 MB | |
|-|-:|
| Push on a random list | 80 ns |
| Push, and trim the other end | 185 ns |
| Walk, for each entry | 18 ns |
| Search by cursor, and replace | 600 ns |
| Thin by cursor, for each entry | 27 ns |

| One list of ten million, in 114 MB, or 160 MB once edited all over | |
|-|-:|
| Push at either end | 27 ns |
| Walk, for each entry | 6 ns |
| Read 50 entries from a random index | 800 ns |
| Get at a random index | 270 ns |
| Insert, replace or remove at a random index | 500 ns |
| Splice out up to 100,000 entries, and put them back | 15 µs |
| Thin by cursor, for each entry | 17 ns |
| Read and remove the first entry | 20 ns |

With `short-snapshot` or `long-snapshot`, it stops before the thinning. It compacts and saves the lists, and then drops them and loads them back.

| | Two million short lists | One list of ten million |
|-|-:|-:|
| Compact | 100 ns a list | 65 ms |
| Compact again | 10 ns a list | 2 ms |
| Save | 120 ns a list | 35 ms |
| Load | 430 ns a list | 220 ms |
| The entries | 344 MB | 104 MB |
| The snapshot | 361 MB | 104 MB |
| What the lists hold, before compacting and after | 554 MB, 439 MB | 145 MB, 109 MB |
| What the process holds, before compacting and after | 689 MB, 803 MB | 161 MB, 163 MB |
| What the process holds, once they're loaded back | 414 MB | 135 MB |

The process's figures are its growth since the benchmark set up its inputs. The benchmark doesn't print what the lists hold, which was added up from their buffers as the allocator rounds them, with 32 bytes for a list and 72 for a block of a chain.

**Compacting gives room back to the allocator, and may not shrink your process.** Short lists share pages, and a page stays while any buffer in it does, with its free room kept for buffers of the same size. So compacting millions of short lists that grew together can even grow the process, as it does above. To shrink it, save them, drop them all and load them. In a program that uses tasks, that didn't shrink the process right away either.

**In a program that uses tasks, freed memory leaves the process late.** A list of 600 MB that was thinned to 60 kB left it at 647 MB, and at 5 MB after a five-second sleep. Without tasks, it fell to 35 MB during the thinning.

bench/main.stet compares it with a plain List, on integers and short words.

| | PackList | A List of integers and Texts |
|-|-:|-:|
| **Five million lists of 8 entries** | | |
| Memory for a list | 120 bytes | 300 bytes |
| Build a list | 115 ns | 275 ns |
| Walk a list | 31 ns | 27 ns |
| **One list of ten million** | | |
| Memory for an entry | 8 bytes | 34 bytes |
| Push at the back | 16 ns | 10 ns |
| Walk, for each entry | 3 ns | 2 ns |
| Get at a random index | 270 ns | 30 ns |
| Insert at a random index | 560 ns | 7 ms |
| Splice out half, and put it back | 18 µs | |

## What's proved
These hold for every list, after any calls on it or on its cursor.
- **A list holds what you put in it, in order.** Each edit, by index or by cursor, does just what it would to a plain list. `get`, `first`, `last`, `size` and a cursor's value and index all agree with that plain list. `with_cursor` keeps whatever edits its closure made, and passes on its answer or its failure.
- **A splice that removes and adds nothing changes nothing,** not even the blocks.
- **A walk gives exactly those values,** from either end or from any index, so backward is the reverse of forward. It allocates nothing.
- **Text comes back byte for byte.** However it's added, it's stored as an integer exactly when printing that integer restores it.
- **An edit never re-encodes another entry,** though it may move it. Each entry's bytes depend only on its own value. A number or a length in an entry takes the fewest bytes that hold it.
- **No block is over the limit,** unless it holds just one entry.
- **No block of a chain is empty, and no two neighbors would fit in three quarters of a block.** A buffer is at most three times its entries' size, or 64 bytes, and an empty list's is empty. Entries that a cursor removes may still count toward these sizes until its closure ends.
- **Whatever you save loads back,** with the same entries and limit, whatever lies before or after it. Until all of its bytes are there, it's refused as cut short. Saving leaves the earlier bytes alone, and lists with the same limit and entries save the same bytes.
- **Any bytes are either refused, or load as a list that keeps all these rules** and saves as exactly the bytes that it took.
- **Compacting never changes a list's entries or its limit.**
- **Changing the limit never changes a list's entries,** and setting the limit that it has changes nothing at all. If no block of several entries is over the new limit, and no two neighbors would fit in three quarters of it, every block keeps its entries.
- **The limit that you read is the one that you last set,** or else the one that the list was made or loaded with. A list that a splice or `take_all` returns has its source's limit.
- **A loaded or compacted list is tight.** No block could take the first entry of the next. A buffer has fewer than 16 free bytes, except that one of up to 2,048 bytes may have up to 8 plus half its entries' size.
- **A call on a list, a cursor or a walk ends, and doesn't panic,** given any index and count that are in range. So does loading any bytes at all. The exceptions are an edit that would take a list past 2^56 entries, and saving more than 2^56 bytes.

The proofs are about the code that runs, with all its shortcuts for speed. The claims are on the public calls, in packlist.stet, cursors.stet, walks.stet, saving.stet and value.stet, and those that take several calls are in proved.stet. In them, `items()` is the list's values, in order.

### Where the proofs stop
- They don't cover running out of memory, or a closure of yours that panics or never ends.
- No proof limits the time that a call takes, or how much it copies.
- A buffer's size above is what the list asked for. The allocator may round that up, and keep memory that's been freed, so no proof limits what your process holds.
- If you `swap` two lists' cursors, you swap the lists, limits and all.
- Your build doesn't repeat these proofs, so it still checks some indexes and sums at run time, and `stet add` counts those as unproved guards.

## What's only tested
- How much heap a whole list holds, with its chain's lists and the allocator's rounding. test/memory.stet thins lists by cursor, by index, by splices and by draining. It allows each list its buffers as above, and a chain 288 bytes for each block and 512 more, beside the allocator's partly used pages. Other tests check exactly that a chain's lists are at most three quarters free.
- That the saved form is the one above, which is checked against examples and a plain writer that shares only std's CRC with the package.
- Which reason `load` gives for damaged bytes, and a bad entry's offset. Also that a refusal allocates nothing, and that no time is spent on what follows a list or on a length that isn't there.
- That compacting needs little spare memory, copies no entries of a tight list, and frees the spare room in a chain's lists. test/compacting.stet leaves it room for a quarter of the entries, and measures what's held afterward. That a tight buffer's free bytes are just the allocator's rounding rests on sizes that were measured in a program without tasks.
- That a change of limit copies entries only in the cases under "Changing the limit", and that when it splits or joins some blocks, it keeps the others. Also that it needs little spare memory: test/changing_limits.stet leaves it room for a third of the entries.
- That a list takes 32 bytes beside its buffer. That's in an optimized build, and it's 48 under `stet run` or `stet test`.
- That finding an index takes little work, however unevenly a list's blocks are filled.
- That a small splice takes little more work than its edits one by one, and that the entries near the ends take little work to reach. Generated tests count the steps, and test/speed.stet times some long runs.
- That a large splice hands over whole blocks without copying them, and how a value prints.
- That marks are spread evenly when they're set, and that groups of blocks are split and joined, which only affects speed.
- That the compiler refuses a use of a list while its cursor is out, and that your release doesn't prove this package again, in slow/as_a_user.sh, which the gate doesn't run.

The tests also check the proved rules against a plain List. Generated edits with tiny blocks check the values, the walks, the limit and the joins after each step. test/large_lists.stet checks the entries and the blocks' sizes on a million short lists, on queues, and on long lists of up to two million entries, and saves, loads and compacts lists of those sizes. It also changes the limits of the short lists, and of one of 300,000 entries. test/optimized.sh runs that, the three tests of memory and test/speed.stet on an optimized build.
