# packlist
Lists of strings and integers that take little more memory than their contents, for programs that hold millions of them. A short list is 32 bytes and one buffer, which has room to grow, and most entries cost two bytes more than their value. A long list becomes a chain of blocks, so editing its middle stays quick.

Add it to a project with `stet add PATH_TO_THIS_FOLDER local/packlist`, and then:

```stet
import local/packlist { PackList }

fn main() {
  var order = PackList.of([:string("tea"), :string("12"), :string("007")])
  order.push_back(:int(-3))

  // After "tea", double the integers and drop the strings. "12" was stored as an integer.
  order.with_cursor(1, (edit cursor) => {
    while cursor.value() is some(item) {
      match item {
        :int(number) => {
          cursor.replace(:int(number * 2))
          cursor.move_next()
        }
        :string(_) => cursor.remove()
      }
    }
  })

  for item in order.backward() { Console.print("{item}") }  // Prints -6, 24 and tea.
}
```

demo/main.stet is a longer tour. Build it with `stet build demo/main.stet -o tmp/demo`.

## Calls
A `Value` is `:int(Int)` or `:string([u8])`. A string that's exactly how an integer prints, such as "12" but not "012", "+12" or "-0", is stored as that integer and **reads back as `:int`**. `value.bytes()` always returns a copy of the original text.

So to look for some text, compare entries with `Value.string(text).stored()`, which is what that text reads back as. `:string("12")` itself equals no entry.

A string that you read borrows from its list. To keep it across an edit, or put it back in the same list, take `text = value.bytes()` and pass `:string(text)`.

| On a `PackList` | What it does |
|-|-|
| `PackList.new()`, `PackList.of(values)` | Makes a list. Both take a `block_limit` of 1 to 65,535 bytes, which is 2,048 by default. |
| `size()`, `is_empty()` | Counts the entries. |
| `get(index)`, `first()`, `last()` | Returns an entry, or none. |
| `push_front(value)`, `push_back(value)` | Adds an entry at an end. |
| `insert(index, value)`, `replace(index, value)`, `remove(index)` | Edits one entry. |
| `splice(index, count, list)` | Puts another list's entries in place of `count` entries, and returns those as a list. |
| `take_all()` | Moves all the entries to a new list. |
| `forward()`, `backward()`, `forward_from(index)`, `backward_before(index)` | Returns an iterator. |
| `with_cursor(index, (edit cursor) => …)` | Lends a cursor, and returns what the closure does. |
| `blocks()` | Gives each block's entries and bytes. |

A cursor is on an entry, or at the end, just past the last. The compiler refuses any other use of the list while the cursor is out, so it can't go stale.

| On a `Cursor` | What it does |
|-|-|
| `value()`, `index()`, `size()`, `is_at_end()` | Says where it is. At the end, the value is none. |
| `move_next()`, `move_previous()`, `move_to(index)` | Moves. The first two return false if they can't. |
| `insert(value)` | Adds an entry before the cursor, which stays on its own. |
| `replace(value)` | Replaces the cursor's entry. |
| `remove()` | Removes the cursor's entry, and moves to the next. |
| `splice(count, list)` | Splices at the cursor, and moves past the new entries. Pass `list.take_all()` to move a list from outside the closure, which is otherwise copied. |

`get` returns none for an index that's out of range. Every other call panics on one, as a List does, and so does replacing or removing at the end.

## Speed and memory
Finding an index uses running counts to pick a group of up to 128 blocks and then a block, however unevenly they're filled. Then it walks from a mark in that block, which is usually a few entries away, and at worst the whole block. An edit moves the shorter side of its block, and at most the entries of a few blocks. At an end of the list it usually moves nothing. A splice hands over whole blocks, unless the lists have different limits, when the added entries are copied. The format of an entry is at the top of entry.stet.

Two loads are much slower than the tables below:
- **A list of millions of blocks,** which takes gigabytes at the default limit. The groups are one flat list, so edits slow down in proportion to their number, except at the back. With a limit of 1, a push at the front takes 0.2 µs among 100,000 entries and 2 µs among four million, and a splice takes 10 µs and 450 µs.
- **A push and a pop that keep crossing the end of a full block.** Each push marks that block again, so the pair takes up to 3 µs in place of 13 ns, or 65 µs at the largest limit.

A buffer starts at 64 bytes, and when it's outgrown, gets up to twice what it needs. It shrinks once two thirds of it are free, though not below 64 bytes until it's empty. `PackList.of` gives a short list just the room that it needs. A chain's own lists, of blocks and of counts, give back their spare room each time that they halve.

bench/server.stet times the work of a cache and queue server, on an unpredictable mix of counts, timestamps and words, with a long string once in a thousand. Most of the time is spent waiting for memory, and it varied by about a fifth between runs.

| Two million lists of 1 to 32 entries, in 690 MB | |
|-|-:|
| Push on a random list | 80 ns |
| Push, and trim the other end | 185 ns |
| Walk, for each entry | 18 ns |
| Search by cursor, and replace | 600 ns |
| Thin by cursor, for each entry | 27 ns |

| One list of ten million, in 114 MB, or 160 MB once edited all over | |
|-|-:|
| Push at either end | 27 ns |
| Walk, for each entry | 6 ns |
| Read 50 entries from a random index | 800 ns |
| Get at a random index | 270 ns |
| Insert, replace or remove at a random index | 500 ns |
| Splice out up to 100,000 entries, and put them back | 15 µs |
| Thin by cursor, for each entry | 17 ns |
| Read and remove the first entry | 20 ns |

bench/main.stet compares it with a plain List, on integers and short words.

| | PackList | A List of integers and Texts |
|-|-:|-:|
| **Five million lists of 8 entries** | | |
| Memory for a list | 120 bytes | 300 bytes |
| Build a list | 115 ns | 275 ns |
| Walk a list | 31 ns | 27 ns |
| **One list of ten million** | | |
| Memory for an entry | 8 bytes | 34 bytes |
| Push at the back | 16 ns | 10 ns |
| Walk, for each entry | 3 ns | 2 ns |
| Get at a random index | 270 ns | 30 ns |
| Insert at a random index | 560 ns | 7 ms |
| Splice out half, and put it back | 18 µs | |

## What's proved
These hold for every list, after any calls on it or on its cursor. The claims on the public calls, in packlist.stet, cursors.stet and walks.stet, say it in terms of `items()`, which is the values that the list's bytes stand for. Those that take several calls are in proved.stet.
- **A list holds what you put in it, in order.** Each edit, by index or by cursor, does just what it would to a plain list. `get`, `first`, `last`, `size` and a cursor's value and index all agree with that plain list. `with_cursor` keeps its closure's edits, and passes on its answer or its failure. That's proved for a closure that leaves the cursor in any state at all.
- **A walk gives exactly those values,** from either end or from any index, so backward is the reverse of forward. It allocates nothing.
- **Text comes back byte for byte.** However it's added, it's stored as an integer exactly when printing that integer restores it.
- **An edit leaves the bytes of other entries alone.** A block's bytes are whole entries, its count is theirs, and each entry's bytes depend only on its own value. A number or a length in an entry takes the fewest bytes that hold it.
- **No block is over the limit,** unless it holds just one entry. Each edit keeps the list's limit, and a list that a splice or `take_all` returns has it too.
- **No block of a chain is empty, and no two neighbors would fit in three quarters of a block.** A buffer is at most three times its entries' size, or 64 bytes, and an empty list's is empty. While a cursor has a gap open, the gap still counts as entries here.
- **A call on a list, a cursor or a walk ends, and doesn't panic,** given any index and count that are in range. The exception is an edit that would take a list past 2^56 entries.

The proofs go down to the code that runs, so they cover the marks, the running counts with their pending part, the match between a chain's counts and its blocks, and a cursor's gap.

### Where the proofs stop
- They don't cover running out of memory, or a closure of yours that panics or never ends.
- No proof limits the time that a call takes.
- Your build doesn't repeat these proofs, so it still checks some indexes and sums at run time, and `stet add` counts those as unproved guards.

## What's only tested
- How much heap a whole list holds, with its chain's lists and the allocator's rounding. test/memory.stet thins lists by cursor, by index, by splices and by draining. It allows each list its buffers as above, and a chain 288 bytes for each block and 512 more, beside the allocator's partly used pages. Other tests check exactly that a chain's lists are at most three quarters free.
- That a list takes 32 bytes beside its buffer. That's in an optimized build, and it's 48 under `stet run` or `stet test`.
- That finding an index takes little work, however unevenly a list's blocks are filled.
- That a splice hands over whole blocks without copying them, and how a value prints.
- That marks are spread evenly when they're set, and that groups of blocks are split and joined, which only affects speed.
- That the compiler refuses a use of a list while its cursor is out, and that your release doesn't prove this package again, in slow/as_a_user.sh, which the gate doesn't run.

The tests also check the proved rules against a plain List. Generated edits with tiny blocks check the values, the walks, the limit and the joins after each step. test/large_lists.stet checks the entries and the blocks' sizes on a million short lists, on queues, and on long lists of up to two million entries. test/optimized.sh runs that and test/memory.stet on an optimized build.
