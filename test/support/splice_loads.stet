// Runs small splices, or the same edits entry by entry, at any limit and place and with any kind of
// entry. speed.tests compares their steps, and bench/splices.stet their times.

import packlist { BlockLimit, Cursor, PackList, Value }
import random

const filler = "x".repeat(3000)

pub type Kind = counting | word | line | page | mixed

// The first four are by index. A queue's other end is pushed or popped to keep the list's length.
pub type Place = front | back | queue_front | queue_back | anywhere | cursor_pass | cursor_at_back

// Each round puts `added` entries in place of `removed`. The list starts with `size` entries, and
// needs enough of them for all the rounds.
pub data Load {
  limit: BlockLimit,
  kind: Kind,
  size: Size,
  place: Place,
  removed: Size,
  added: Size,
}

pub type Way = splice | entry_by_entry | just_make_lists

fn Kind.value(self, at: Size) -> Value {
  match self {
    :counting => :int(at % 100)
    :word => :string(filler[..8])
    :line => :string(filler[..100])
    :page => :string(filler)
    :mixed => if at % 3 == 0 { :int(at) } else { :string(filler[..at % 29 * 7 % 29]) }
  }
}

pub fn Load.list(self) -> PackList {
  var list = PackList.new(@limit)
  for at in 0..@size { list.push_back(@kind.value(at)) }
  list
}

// The list loses at most half of its entries, and a cursor stays clear of its end.
pub fn Load.rounds(self, most: Size) -> Size { min(most, @size / 2 / (@removed + 1)) }

// Returns a number that depends on the lists that were made, so that the compiler can't drop them.
pub fn Load.run(self, edit list: PackList, way: Way, rounds: Size) -> Int {
  values = List.filled_by(max(@removed, @added), at => @kind.value(at))
  items = values[..@added]
  var total = 0, rng = random.new(0)
  if way is :just_make_lists {
    for _ in 0..rounds {
      total += PackList.of(items, @limit).size() + PackList.of(values[..@removed], @limit).size()
    }
  } else if @place is :cursor_pass | :cursor_at_back {
    list.with_cursor(0, (edit cursor) => {
      for _ in 0..rounds {
        if @place is :cursor_pass {
          cursor.move_next()
        } else {
          cursor.move_to(cursor.size() - @removed)
        }

        if way is :splice {
          total += cursor.splice(@removed, PackList.of(items, @limit)).size()
        } else {
          edit_by_cursor(edit cursor, @removed, items)
        }
      }
    })
  } else {
    for _ in 0..rounds {
      index = match @place {
        :front | :queue_front => 0
        :anywhere => rng.below(list.size() - @removed)
        else => list.size() - @removed
      }

      if way is :splice {
        total += list.splice(index, @removed, PackList.of(items, @limit)).size()
      } else {
        edit_by_index(edit list, index, @removed, items)
      }

      if @place is :queue_front | :queue_back { @restore_size(edit list) }
    }
  }

  total
}

fn Load.restore_size(self, edit list: PackList) {
  is_front = @place is :queue_back
  while list.size() > @size {
    list.remove(if is_front { 0 } else { list.size() - 1 })
  }

  while list.size() < @size {
    if is_front { list.push_front(@kind.value(0)) } else { list.push_back(@kind.value(0)) }
  }
}

fn edit_by_cursor(edit cursor: Cursor, removed: Size, items: [Value]) {
  for at, item in items {
    if at < removed {
      cursor.replace(item)
      cursor.move_next()
    } else {
      cursor.insert(item)
    }
  }

  for _ in items.size..removed { cursor.remove() }
}

// At an end this pops and pushes, which is quickest there.
fn edit_by_index(edit list: PackList, index: Size, removed: Size, items: [Value]) {
  if index == 0 {
    for _ in 0..removed { list.remove(0) }
    for item in reverse items { list.push_front(item) }
  } else if index + removed == list.size() {
    for _ in 0..removed { list.remove(list.size() - 1) }
    for item in items { list.push_back(item) }
  } else {
    for at, item in items {
      if at < removed { list.replace(index + at, item) } else { list.insert(index + at, item) }
    }

    for _ in items.size..removed { list.remove(index + items.size) }
  }
}
