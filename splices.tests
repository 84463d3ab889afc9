import random
import sim
import ./checks { expect_matches }
import ./samples { list_of, numbers }
import ./test/support/lists { counting_list }

test "every splice of a small list agrees with a plain list" {
  all: List<Text> = [
    "oversized entry", "1", "2", "ab", "3", "4", "5", "cd", "another long one", "6",
  ]
  limit: BlockLimit = each(8, 12, 2048)
  texts = all[..each(0, 1, 3, 10)]
  for start in 0..=texts.size {
    for end in start..=texts.size {
      for added in [all[..0], all[..1], all[1..2], all[1..]] {
        var list = list_of(texts, limit)
        removed = list.splice(start, end - start, list_of(added, limit))
        expect_matches(removed, texts[start..end], limit)
        expect_matches(list, [copy texts[..start], copy added, copy texts[end..]].flatten(), limit)
      }
    }
  }
}

// Generated splices are seldom long enough to hand over blocks.
test "splices on each side of the largest small one agree with a plain list" {
  limit: BlockLimit = each(1, 24, 200, 2048)
  added_limit: BlockLimit = each(limit, 8)
  all = List.filled_by(140, at => if at % 23 == 5 { "long{at}".repeat(5) } else { "{at * at}" })
  for start in [0, 1, 7, 75, 139, 140] {
    for count in [0, 1, 64, 65].filter(each => start + each <= all.size) {
      for added in [all[..0], all[5..6], all[..64], all[..65]] {
        var list = list_of(all, limit)
        removed = list.splice(start, count, list_of(added, added_limit))
        expect_matches(removed, all[start..start + count], limit)
        expect_matches(
          list,
          [copy all[..start], copy added, copy all[start + count..]].flatten(),
          limit,
        )
      }
    }
  }
}

test "a cursor's pass of small splices agrees with a plain list, in blocks of any size" (seed: u8) {
  limit: BlockLimit = each(64, 2048, 65_535)
  var rng = random.new(seed), model = List.filled_by(150, at => "{at}".repeat(1 + at % 19))
  var list = list_of(model, limit)
  list.with_cursor(0, (edit cursor) => {
    while cursor.move_next() {
      index = cursor.index()
      count = min(rng.below(4), model.size - index)
      texts = List.filled_by(max(rng.below(6) - 3, 0), at => "new {index} {at}")
      expect_matches(cursor.splice(count, list_of(texts, 2048)), model[index..index + count], limit)
      model.replace_range(index, index + count, texts)
      expect cursor.index() == index + texts.size
    }
  })

  expect_matches(list, model, limit)
}

test "a splice of nothing for nothing leaves the blocks as they are" {
  var list = counting_list(1_000_000, 2048)
  list.compact()
  expect list.splice(500, 0, PackList.new()).is_empty()
  expect list.blocks().map(each => each.entries) == List.filled(976, 1024) + [576]
}

test "a small splice takes entries from a list with another limit, and keeps a long one alone" {
  var list = PackList.of(List.filled_by(8, at => Value.int(at + 1)), 8)
  list.compact()
  list.with_cursor(3, (edit cursor) => {
    removed = cursor.splice(2, PackList.of([:string("7"), :string("abcdefghij")], 2048))
    expect_matches(removed, ["4", "5"], 8)
    expect cursor.value() == :int(6) and cursor.index() == 5
  })

  expect_matches(list, ["1", "2", "3", "7", "abcdefghij", "6", "7", "8"], 8)
  expect list.blocks().has(BlockUsage { entries: 1, bytes: 12 })
}

test "a splice that adds many entries for the last one fills blocks toward the back" {
  var list = list_of(numbers(8), 8)
  added = copy numbers(22)[10..]
  expect_matches(list.splice(7, 1, list_of(added, 2048)), ["8"], 8)
  expect_matches(list, numbers(7) + added, 8)
  expect list.blocks().map(each => each.entries) == [4, 4, 4, 4, 3]
}

test "a splice that adds many entries for the first one fills blocks toward the front" {
  var list = list_of(numbers(8), 8)
  added = copy numbers(22)[10..]
  expect_matches(list.splice(0, 1, list_of(added, 2048)), ["1"], 8)
  expect_matches(list, added + numbers(8)[1..], 8)
  expect list.blocks().map(each => each.entries) == [3, 4, 4, 4, 4]
}

test "a list can be spliced into itself" {
  var list = list_of(numbers(3), 4)
  expect_matches(list.splice(1, 1, list), ["2"], 4)
  expect_matches(list, ["1", "1", "2", "3", "3"], 4)
}

test "a splice can refill the largest block's free bytes with many small entries" {
  var list = PackList.of(List.filled(32_767, Value.int(1)), 65_535)
  index = each(0, 1, 10_999, 11_000)
  list.splice(index, 21_767, PackList.new())
  list.splice(index, 0, PackList.of(List.filled(21_000, Value.int(2)), 65_535))
  expect list.blocks() == [BlockUsage { entries: 32_000, bytes: 64_000 }]
  expect list.forward().list()
    == List.filled_by(32_000, at => Value.int(if index <= at < index + 21_000 { 2 } else { 1 }))
}

test "a splice hands over whole blocks without copying their bytes" {
  var source = PackList.of(List.filled(2000, Value.string("x".repeat(500))))
  var target = PackList.new()
  allocated =
    sim.bytes_allocated(() => { target.splice(0, 0, source.splice(1, 1998, PackList.new())) })
  expect source.size() == 2 and target.size() == 1998
  expect allocated < 20_000  // The entries take a million bytes.
}

test "a splice hands over a few very long strings without copying them" {
  limit: BlockLimit = each(1, 2048, 65_535)
  text = "x".repeat(1_000_000)
  items: List<Value> = [:int(1), :int(2), :string(text), :int(3), :string(text), :int(4)]
  var source = PackList.of(items, limit), target = PackList.of([:int(0)], limit)
  count = each(2, 4)
  allocated =
    sim.bytes_allocated(() => { target.splice(1, 0, source.splice(1, count, PackList.new())) })
  expect target.forward_from(1).list() == items[1..1 + count] and source.size() == 6 - count
  expect allocated < 20_000
}

test "a splice hands over a very long string at an end without copying it" {
  text = "x".repeat(1_000_000)
  var list = PackList.of([:string(text), :int(1), :string(text)]), removed = PackList.new()
  index = each(0, 2)
  expect sim.bytes_allocated(() => { removed = list.splice(index, 1, PackList.new()) }) < 20_000
  expect removed.forward().list() == [Value.string(text)] and list.size() == 2
}

test "a cursor can take over a list from outside its closure without a copy" {
  var source = PackList.of(List.filled(2000, Value.string("x".repeat(500))))
  var target = PackList.of([:int(1), :int(2)])
  allocated = sim.bytes_allocated(() => {
    target.with_cursor(1, (edit cursor) => { cursor.splice(0, source.take_all()) })
  })

  expect source.is_empty() and target.size() == 2002 and target.last() == :int(2)
  expect allocated < 20_000
}
