import random
import ./checks { expect_matches }
import ./samples { Sample, SmallLimit, list_of, numbers }

test "a cursor filters and rewrites a list in one pass" {
  limit: BlockLimit = each(1, 8, 2048)
  var list = PackList.of([:int(1), :string("drop"), :int(2), :string("keep")], limit)
  list.with_cursor(0, (edit cursor) => {
    while cursor.value() is some(item) {
      match item {
        :int(number) => {
          cursor.insert(:string("n"))
          cursor.replace(:int(number * 1000))
          cursor.move_next()
        }
        :string(text) => if text == "drop" { cursor.remove() } else { cursor.move_next() }
      }
    }
  })

  expect_matches(list, ["n", "1000", "n", "2000", "keep"], limit)
}

data GaveUp {}

test "a list keeps its entries when the work with a cursor fails" {
  limit: BlockLimit = each(2, 2048)
  var list = PackList.of([:int(1), :int(2), :int(3)], limit)
  expect list.with_cursor(1, (edit cursor) => {
    cursor.remove()
    if cursor.size() == 2 { fail GaveUp {} }
  }) fails GaveUp {}

  expect_matches(list, ["1", "3"], limit)
  expect list.with_cursor(2, (edit cursor) => cursor.is_at_end())
}

test "a list keeps the removals on both sides of a splice when the work then fails" {
  var list = list_of(numbers(10), 2048)
  expect list.with_cursor(2, (edit cursor) => {
    cursor.remove()
    cursor.remove()
    cursor.move_next()
    expect_matches(cursor.splice(2, PackList.of([:string("-0")])), ["6", "7"])
    expect cursor.value() == :int(8) and cursor.index() == 4
    cursor.remove()
    if cursor.size() == 6 { fail GaveUp {} }
  }) fails GaveUp {}

  expect_matches(list, ["1", "2", "5", "-0", "9", "10"])
}

test "swapping two cursors swaps their lists, with their limits and their edits" {
  var first = list_of(numbers(5), 8), second = list_of(["tea"], 64)
  first.with_cursor(1, (edit cursor) => {
    cursor.remove()
    second.with_cursor(0, (edit other) => swap(edit cursor, edit other))
  })

  expect_matches(first, ["tea"], 64)
  expect_matches(second, ["1", "3", "4", "5"], 8)
}

test "a cursor's pass leaves the same entries and blocks as removals by index" (
  samples: List<Sample>,
  seed: u16,
) {
  var rng = random.new(seed), model = List<Text>()
  for _ in 0..4 {
    for sample in samples + [:short(5), :tiny] { model.push(sample.text(model.size)) }
  }

  limit: BlockLimit = each(8, 100, 400, 2048)
  var by_cursor = list_of(model, limit)
  var by_index = copy by_cursor
  odds = each(2, 5)
  by_cursor.with_cursor(0, (edit cursor) => {
    while cursor.value() is some(item) {
      index = cursor.index()
      expect item.bytes() == model[index].bytes
      if rng.below(odds) == 0 {
        cursor.move_next()
      } else {
        cursor.remove()
        by_index.remove(index)
        model.remove(index)
      }
    }
  })

  expect_matches(by_cursor, model, limit)
  expect by_cursor.blocks() == by_index.blocks()
}

// Returns the list that closing the cursor would give, and leaves its gap open.
fn list_so_far(cursor: Cursor) -> PackList {
  var list = PackList.new()
  list.close_cursor(Cursor { held: copy cursor.held })
  list
}

type CursorStep =
  | next
  | previous
  | move_to(u8)
  | insert(Sample)
  | replace(Sample)
  | remove
  | splice(u8, List<Sample>, SmallLimit)

test "a cursor agrees with an index into a plain list" (
  start: List<Sample>,
  steps: List<CursorStep>,
) {
  var model = List.filled_by(start.size, at => start[at].text(1000 + at)), index = start.size / 2
  limit: BlockLimit = each(1, 8, 24, 200)
  var list = list_of(model, limit)
  list.with_cursor(index, (edit cursor) => {
    for label, step in steps {
      match step {
        :next => {
          expect cursor.move_next() == (index < model.size)
          index = min(index + 1, model.size)
        }
        :previous => {
          expect cursor.move_previous() == (index > 0)
          index = max(index - 1, 0)
        }
        :move_to(pick) => {
          index = Int(pick) % (model.size + 1)
          cursor.move_to(index)
        }
        :insert(sample) => {
          model.insert(index, sample.text(label))
          cursor.insert(sample.value(model[index]))
          index += 1
        }
        :replace(sample) => if index < model.size {
          model[index] = sample.text(label)
          cursor.replace(sample.value(model[index]))
        }
        :remove => if index < model.size {
          model.remove(index)
          cursor.remove()
        }
        :splice(pick, samples, added_limit) => {
          count = Int(pick) % (model.size - index + 1)
          texts = List.filled_by(samples.size, at => samples[at].text(100 * label + at))
          added = list_of(texts, added_limit)
          expect_matches(cursor.splice(count, added), model[index..index + count], limit)
          model.replace_range(index, index + count, texts)
          index += samples.size
        }
      }

      expect cursor.index() == index and cursor.size() == model.size
      expect cursor.value()?.bytes() == model.get(index).map(text => copy text.bytes)
      expect_matches(list_so_far(cursor), model, limit)
    }
  })

  expect_matches(list, model, limit)
}
