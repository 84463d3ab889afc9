# packlist
Lists of strings and integers that take little more memory than their contents, for programs that hold millions of them. A short list is 32 bytes and one buffer, and most entries cost two bytes more than their value. A long list becomes a chain of blocks, so editing its middle stays quick.

Add it to a project with `stet add PATH_TO_THIS_FOLDER local/packlist`, and then:

```stet
import local/packlist { PackList }

fn main() {
  var order = PackList.of([:string("tea"), :string("12"), :string("007")])
  order.push_back(:int(-3))

  // Double the integers and drop the strings, in one pass. "12" was stored as an integer.
  order.with_cursor(1, (edit cursor) => {
    while cursor.value() is some(item) {
      match item {
        :int(number) => {
          cursor.replace(:int(number * 2))
          cursor.move_next()
        }
        :string(_) => cursor.remove()
      }
    }
  })

  for item in order.backward() { Console.print("{item}") }  // Prints -6, 24 and tea.
}
```

demo/main.stet is a longer tour. Build it with `stet build demo/main.stet -o tmp/demo`.

## Calls
A `Value` is `:int(Int)` or `:string([u8])`. A string that's exactly how an integer prints, such as "12" but not "012", "+12" or "-0", is stored as that integer and **reads back as `:int`**. `value.bytes()` always returns a copy of the original text.

A string that you read borrows from its list. To keep it across an edit, or put it back in the same list, take `text = value.bytes()` and pass `:string(text)`.

| On a `PackList` | What it does |
|-|-|
| `PackList.new()`, `PackList.of(values)` | Makes a list. Both take a `block_limit` of 1 to 65,535 bytes, which is 2,048 by default. |
| `size()`, `is_empty()` | Counts the entries. |
| `get(index)`, `first()`, `last()` | Returns an entry, or none. |
| `push_front(value)`, `push_back(value)` | Adds an entry at an end. |
| `insert(index, value)`, `replace(index, value)`, `remove(index)` | Edits one entry. |
| `splice(index, count, list)` | Puts another list's entries in place of `count` entries, and returns those as a list. |
| `take_all()` | Moves all the entries to a new list. |
| `forward()`, `backward()`, `forward_from(index)`, `backward_before(index)` | Returns an iterator. |
| `with_cursor(index, (edit cursor) => …)` | Lends a cursor, and returns what the closure does. |
| `blocks()` | Gives each block's entries and bytes. |

A cursor is on an entry, or at the end, just past the last. The compiler refuses any other use of the list while the cursor is out, so it can't go stale.

| On a `Cursor` | What it does |
|-|-|
| `value()`, `index()`, `size()`, `is_at_end()` | Says where it is. At the end, the value is none. |
| `move_next()`, `move_previous()`, `move_to(index)` | Moves. The first two return false if they can't. |
| `insert(value)` | Adds an entry before the cursor, which stays on its own. |
| `replace(value)` | Replaces the cursor's entry. |
| `remove()` | Removes the cursor's entry, and moves to the next. |
| `splice(count, list)` | Splices at the cursor, and moves past the new entries. Pass `list.take_all()` to move a list from outside the closure, which is otherwise copied. |

`get` returns none for an index that's out of range. Every other call panics on one, as a List does, and so does replacing or removing at the end.

## Speed and memory
Finding an index skips groups of up to 128 blocks by their counts, then blocks, and then walks part of one block. An edit moves the bytes of a few blocks at most. A splice hands over whole blocks, unless the lists have different limits, when the added entries are copied. The format of an entry is at the top of entry.stet.

bench/main.stet measured these, on an unpredictable mix of integers and short words. Times varied by about half between runs.

| | PackList | A List of integers and Texts |
|-|-:|-:|
| **Five million lists of 8 entries** | | |
| Memory for a list | 100 bytes | 300 bytes |
| Build a list | 220 ns | 270 ns |
| Walk a list | 28 ns | 41 ns |
| **One list of ten million** | | |
| Memory for an entry | 7.8 bytes | 34 bytes |
| Push at the back | 24 ns | 23 ns |
| Walk, for each entry | 3 ns | 4 ns |
| Get at a random index | 570 ns | 40 ns |
| Insert at a random index | 730 ns | 12 ms |
| Splice out half, and put it back | 10 µs | |

## What's proved
These hold for every call that returns. That no call panics on valid arguments is only tested, and indexes and sums that aren't proved safe are checked at run time.
- The conversion that turns text into an integer does so exactly when printing that integer restores the text. That each way of adding an entry uses it is only tested.
- An entry reads back as the value that was written, whatever lies around it. Its header and its trailer give the same size, so a step back over it undoes a step forward.
- No block is over its limit unless its count of entries is one. That the count matches the bytes is only tested.
- Inserting, replacing, removing or splicing inside a block leaves the bytes before and after the edit as they were. Splitting and joining blocks keeps every byte, in order. Choosing the right block and offset is only tested.

## What's only tested
- Edits, cursors, splices and indexes agree with a plain List.
- Walking a whole list backward gives the reverse of walking it forward.
- No block is empty, sparse neighbors are joined, and a block gives back its spare memory.

Generated edits with tiny blocks check the entries, the walks and the joins after each step. test/large_lists.stet checks the entries and the blocks' sizes on a million short lists, and on long ones of up to two million entries.
