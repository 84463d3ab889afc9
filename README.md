# packlist
This package stores lists of strings and integers in little more memory than their contents take. It's for programs that hold millions of such lists, as a cache or a queue server does. A short list is 32 bytes and one buffer, and most entries cost two bytes more than their value. A long list becomes a chain of blocks, each within a limit in bytes, so editing its middle stays quick.

Add it to a project with `stet add PATH_TO_THIS_FOLDER local/packlist`. This program makes a list, edits it through a cursor and walks it backward:

```stet
import local/packlist { PackList }

fn main() {
  var order = PackList.of([:string("tea"), :string("12"), :string("007")])
  order.push_back(:int(-3))

  // After "tea", double the integers and drop the strings. "12" was stored as an integer.
  order.with_cursor(1, (edit cursor) => {
    while cursor.value() is some(item) {
      match item {
        :int(number) => {
          cursor.replace(:int(number * 2))
          cursor.move_next()
        }
        :string(_) => cursor.remove()
      }
    }
  })

  for item in order.backward() { Console.print("{item}") }  // Prints -6, 24 and tea.
}
```

demo/main.stet is a longer tour. Build it with `stet build demo/main.stet -o tmp/demo`.

## What's proved
The compiler proves that these hold for every list, after any calls on it or on its cursor.
- **A list holds what you put in it, in order.** Each edit, by index or by cursor, does just what it would to a plain list. `get`, `first`, `last`, `size` and a cursor's value and index all agree with that plain list. `with_cursor` keeps whatever edits its closure made, and passes on its answer or its failure.
- **A walk gives exactly those values,** from either end or from any index, so backward is the reverse of forward. It allocates nothing.
- **A splice that removes and adds nothing changes nothing,** not even the blocks.
- **Text comes back byte for byte.** However it's added, it's stored as an integer exactly when printing that integer restores it.
- **An edit never re-encodes another entry,** though it may move it. Each entry's bytes depend only on its own value. A number or a length in an entry takes the fewest bytes that hold it.
- **No block is over the limit,** unless it holds just one entry.
- **No block of a chain is empty, and no two neighbors would fit in three quarters of a block.** A buffer is at most three times its entries' size, or 64 bytes, and an empty list's is empty. Entries that a cursor removes may still count toward these sizes until its closure ends.
- **Whatever you save loads back,** with the same entries and limit, whatever lies before or after it. Until all of its bytes are there, it's refused as cut short. Saving leaves the earlier bytes alone, and lists with the same limit and entries save the same bytes.
- **Any bytes are either refused, or load as a list that keeps all these rules** and saves as exactly the bytes that it took.
- **Compacting never changes a list's entries or its limit.**
- **Changing the limit never changes a list's entries,** and setting the limit that it has changes nothing at all. If no block of several entries is over the new limit, and no two neighbors would fit in three quarters of it, every block keeps its entries.
- **The limit that you read is the one that you last set,** or else the one that the list was made or loaded with. A list that a splice or `take_all` returns has its source's limit.
- **A loaded or compacted list is tight.** No block could take the first entry of the next. A buffer has fewer than 16 free bytes, except that one of up to 2,048 bytes may have up to 8 plus half its entries' size.
- **A call on a list, a cursor or a walk ends, and doesn't panic,** given any index and count that are in range. So does loading any bytes at all. The exceptions are an edit that would take a list past 2^56 entries, and saving more than 2^56 bytes.

The proofs are about the code that runs, with all its shortcuts for speed. The claims are on the public calls, and those that take several calls are in proved.stet.

The proofs don't cover running out of memory, or a closure of yours that panics or never ends. None of them limits the time that a call takes or how much it copies. A buffer's size above is what the list asked for, and the allocator may round that up and keep what's been freed, so none limits what your process holds either. Your build doesn't repeat the proofs, so it still checks some indexes and sums at run time, and `stet add` counts those as unproved guards.

## What's only tested
- **The heap that a whole list holds is measured,** after it's been thinned or compacted. That includes a chain's own lists and the allocator's rounding. A list's own size is measured too. It's 32 bytes in an optimized build, and 48 under `stet run` or `stet test`.
- **The saved form is checked** against examples and a plain writer. So are the reason that `load` gives for damaged bytes and a bad entry's offset. Tests also show that a refusal allocates nothing, and that no time is spent on what follows a list or on a length that isn't there.
- **Speed is tested by counting steps and timing long runs.** That covers finding an index in unevenly filled blocks, reaching the entries near the ends, and small splices.
- **What a call copies is tested.** A large splice hands over whole blocks, compacting copies no entries of a tight list, and a change of limit copies only in the cases given below and keeps the other blocks. Long lists are compacted with spare memory for only a quarter of their entries, and given a new limit with room for a third.
- **How a value prints is tested,** and so is the upkeep of the marks and groups that make indexing quick.
- **What only a user's build shows is tested by slow/as_a_user.sh,** which isn't run with the other tests. It checks that this page's programs print what they say, that the compiler refuses a use of a list while its cursor is out, and that your release doesn't prove this package again.

The tests also compare the package with a plain List, on generated edits, on a million short lists and on long lists of up to two million entries.

## Calls
A `Value` is `:int(Int)` or `:string([u8])`. A string that's exactly how an integer prints, such as "12" but not "012", "+12" or "-0", is stored as that integer and **reads back as `:int`**. `value.bytes()` always returns a copy of the original text.

So to look for some text, compare entries with `Value.string(text).stored()`, which is what that text reads back as. `:string("12")` itself equals no entry.

A string that you read borrows from its list. To keep it across an edit, or put it back in the same list, take `text = value.bytes()` and pass `:string(text)`.

| On a `PackList` | What it does |
|-|-|
| `PackList.new()`, `PackList.of(values)` | Makes a list. Both take a `block_limit` of 1 to 65,535 bytes, which is 2,048 by default. |
| `size()`, `is_empty()` | Counts the entries. |
| `get(index)`, `first()`, `last()` | Returns an entry, or none. |
| `push_front(value)`, `push_back(value)` | Adds an entry at an end. |
| `insert(index, value)`, `replace(index, value)`, `remove(index)` | Edits one entry. |
| `splice(index, count, list)` | Puts another list's entries in place of `count` entries, and returns those as a list. |
| `take_all()` | Moves all the entries to a new list. |
| `forward()`, `backward()`, `forward_from(index)`, `backward_before(index)` | Returns an iterator. |
| `with_cursor(index, (edit cursor) => …)` | Lends a cursor, and returns what the closure does. |
| `blocks()` | Gives each block's entries and bytes. |
| `save(edit bytes)` | Adds the list's saved form to the end of a `List<u8>`. |
| `PackList.load(bytes)` | Returns the saved list at the front of some bytes, and how many it took, or fails with a `LoadError`. |
| `compact()` | Makes the list tight. |
| `block_limit()`, `set_block_limit(limit)` | Reads the list's limit, or changes it to any from 1 to 65,535. |

A cursor is on an entry, or at the end, just past the last. The compiler refuses any other use of the list while the cursor is out, so it can't go stale. If the closure fails, the list keeps the edits that were already made. If you `swap` two lists' cursors, you swap the lists, limits and all.

| On a `Cursor` | What it does |
|-|-|
| `value()`, `index()`, `size()`, `is_at_end()` | Says where it is. At the end, the value is none. |
| `move_next()`, `move_previous()`, `move_to(index)` | Moves. The first two return false if they can't. |
| `insert(value)` | Adds an entry before the cursor, which stays on its own. |
| `replace(value)` | Replaces the cursor's entry. |
| `remove()` | Removes the cursor's entry, and moves to the next. |
| `splice(count, list)` | Splices at the cursor, and moves past the new entries. Pass `list.take_all()` to move a list from outside the closure, which is otherwise copied. |

`get` returns none for an index that's out of range. Every other call panics on one, as a List does, and so does replacing or removing at the end.

## Choosing a limit
The default of 2,048 suits most lists. **512, 1,024 and 1,360** are good choices for quicker reads and edits by index, and **4,096** for a little less memory. Past that, a larger limit saves almost nothing, and finding an index takes time in proportion to it: about 0.3 µs at the default, and 5 µs at 65,535.

Avoid a limit that's a little over 1,024 or 1,360, since the allocator rounds each full block up to its next size. Strings that take 108 MB at a limit of 1,360 take 155 MB at 1,400. A low limit costs memory too, and the same strings take 232 MB at 64.

### Changing it
After `list.set_block_limit(limit)`, edits, compacting and saving go by the new limit, and a list that's spliced out or taken gets it. Earlier copies and parts keep theirs. Setting the limit that a list already has does nothing.

The list keeps its blocks and doesn't refill them, so call `compact()` when you want that. A change copies entries only in these cases:
- **A block of several entries is over the new limit.** It's split from the front, into pieces with as many entries as fit.
- **Two neighbors would together fill at most three quarters of the new limit.** They're joined, as they would be after an edit. Raising the limit of full blocks less than 2.6 times joins none of them, except perhaps to a short one.
- **A block's buffer has free bytes and is larger than the new limit.** The block stays as it is, but moves to a buffer of just its size.

The time is in proportion to the blocks and to the entries that are copied. If no block has to be split or joined, the change allocates nothing but those smaller buffers. Otherwise it rebuilds a chain's own lists, of about 72 bytes a block.

## Saving, loading and compacting
Many lists can share one snapshot, as they do in this program:

```stet
import local/packlist { PackList }

fn main() {
  lists = [PackList.of([:string("tea"), :int(12)]), PackList.new(block_limit: 64)]
  var snapshot = List<u8>()
  for list in lists { list.save(edit snapshot) }

  var restored = List<PackList>(), done = 0
  while done < snapshot.size {
    (list, size) = PackList.load(snapshot[done..])  // This fails if the bytes are damaged.
    restored.push(list)
    done += size
  }

  Console.print("{restored.map(list => list.size())}")  // Prints [2, 0].
}
```

Each list is checked on its own. To notice a snapshot that has lost whole lists, save their number too.

A list that's been loaded or compacted is **tight**. From the front, each block has as many entries as fit its limit, and an oversized entry is alone. No buffer keeps room for growing, beyond the allocator's rounding, and an empty list has no buffer. It can still be edited in every way. Compacting works on a few blocks at a time, and copies no entries if the list is tight already. It does move a chain's own lists, of about 72 bytes for each block, to free their spare room.

### The saved form
Lists with the same limit and entries save the same bytes, however they were built. Every number has its lowest byte first.

| Part | Bytes | What it holds |
|-|-|-|
| Version | 1 | 1 |
| Limit | 2 | The block limit, which isn't 0. |
| Length | 1 to 9 | The number of bytes in the entries. It has seven bits to a byte, with the top bit set on all but the last byte, in the fewest bytes. |
| Entries | the length | Every entry in order, with nothing between them. |
| Checksum | 4 | The CRC-32 (gzip's) of the four parts above. |

An entry is a header, a payload and a trailer, in the first of these forms that fits its value:

| Value | Header | Payload | Trailer |
|-|-|-|-|
| An integer from 0 to 127 | the integer | nothing | 2 |
| Any other integer | `0xef` + width | the integer in two's complement, in width bytes | width + 2 |
| A string of 0 to 111 bytes | `0x80` + length | the string | length + 2 |
| Any other string | `0xf7` + width, then the length in width bytes | the string | the length in width bytes, then `0xf7` + width |

The parts of a header or a trailer take one byte each, unless the table says otherwise. A width is the fewest bytes, from 1 to 8, that hold the integer with its sign, or the length without one. A string that's exactly how a signed 64-bit integer prints in decimal has to be written as that integer.

So "tea", "12", "007" and -3, with a limit of 2,048, save as:

```
01  00 08  0f  83 74 65 61 05  0c 02  83 30 30 37 05  f0 fd 03  97 e3 32 f4
```

### When loading refuses
The bytes may be damaged or hostile. `load` repairs nothing, ignores what follows the list, and fails with the first of these that applies.

| `LoadError` | Why |
|-|-|
| `:unknown_version` | There's a first byte, and it isn't 1. |
| `:bad_header` | The limit is 0, or the length isn't in the fewest bytes, or its ninth byte has the top bit set. |
| `:cut_short` | The bytes end before the checksum does. A reader of a stream can wait for more. |
| `:bad_checksum` | The checksum isn't that of the bytes before it. |
| `:bad_entry(offset)` | An entry runs past the length, or isn't byte for byte what a list would hold for its value. The offset is where the first such entry starts, counted from the version byte. |

A refusal allocates nothing. Otherwise the time and the memory are in proportion to the list's bytes. The sender chooses the limit, though, and with a limit of 1 a list can take about 45 times its saved size, since each entry gets a block.

## What it costs
On a long list, a push or a pop takes tens of nanoseconds, and a read or an edit at a random index takes a few hundred. An entry within ten of either end is found from that end, in under 0.1 µs at any limit. An edit moves the shorter side of its block, and at most the entries of a few blocks. [bench/README.md](bench/README.md) has the measurements.

A **small splice** removes at most 64 entries and adds at most 64, and copies them. Beside making its two lists, it takes at most about five times as long as the same edit entry by entry, and often less time. Any other splice is large, and hands over whole blocks, though it copies entries that stay within a list of one block, or that come from a list with another limit. A few entries make a large splice too, if they fill whole blocks that would take longer to copy than to hand over. That's past about 32 kB at the default limit, and more at a larger limit or among very many blocks.

A buffer starts at 64 bytes, and when it's outgrown, gets up to twice what it needs. It shrinks once two thirds of it are free, though not below 64 bytes until it's empty. `PackList.of` gives a short list of up to 2,048 bytes just the room that it needs. A chain's own lists give back their spare room each time that they halve.

Three things are much slower than usual:
- **Edits slow down in a list of millions of blocks,** in proportion to their number, except at the back. Such a list takes gigabytes at the default limit.
- **A push and a pop are slow if they keep crossing the end of a full block.** The pair then takes up to 3 µs in place of 13 ns, or 65 µs at the largest limit.
- **Finding an index can walk two thirds of a block,** though it's usually a few entries. That matters at a large limit, and a loaded list's sender chooses the limit.

Your process can also hold much more than its lists do:
- **Compacting gives room back to the allocator, and may not shrink the process.** Short lists share pages, and a page stays while any buffer in it does. So compacting millions of short lists that grew together can even grow the process. To shrink it, save them, drop them all and load them.
- **Changing the limit has a peak,** though a long list never holds a second copy of itself. Raising the limit far took the process to nearly twice a list's size, and lowering a large one added a fifth. Thousands of changes left it at four to six times the list's size.
- **In a program that uses tasks, freed memory leaves the process late.** It took a five-second sleep to give back what a thinned list had freed.
