import random
import sim
import ./checks { expect_matches, expect_tight }
import ./packlist { BlockLimit, PackList, Value }
import ./samples { Sample }

test "compacting fills each block from the front, and leaves an oversized entry alone" {
  texts: List<Text> = ["1", "2", "3", "4", "5", "abcdefghij", "6"]
  var list = PackList.new(8)
  for text in reverse texts { list.push_front(:string(text)) }
  list.compact()
  expect list.blocks().map(each => (each.entries, each.bytes)) == [(4, 8), (1, 2), (1, 12), (1, 2)]
  expect_matches(list, texts, 8)

  list.remove(5)
  expect_matches(list, ["1", "2", "3", "4", "5", "6"], 8)
}

test "a chain that fits in one block becomes one" {
  var list = PackList.of(List.filled_by(16, at => Value.int(at)), 16)
  list.splice(4, 4, PackList.new())
  list.splice(8, 4, PackList.new())
  expect list.blocks().size == 2
  list.compact()
  expect_tight(list, 16)
  expect_matches(list, ["0", "1", "2", "3", "8", "9", "10", "11"], 16)
}

test "any list compacts to a tight one, whose entries are never copied again" (
  samples: List<Sample>,
  seed: u16,
) {
  limit: BlockLimit = each(1, 8, 100, 2048, 3000, 65_535)
  var rng = random.new(seed), list = PackList.new(limit), model = List<Text>()
  for sample in samples.repeat(4) {
    index = rng.below(model.size + 1)
    model.insert(index, sample.text(model.size))
    list.insert(index, sample.value(model[index]))
  }

  list.compact()
  expect_matches(list, model, limit)
  expect_tight(list, limit)

  // A chain's own lists do move, since a List can't tell whether it has spare room.
  blocks = list.blocks().size
  lists_size = if blocks > 1 { 72 * blocks + 80 * (1 + blocks / 64) } else { 0 }
  expect sim.bytes_allocated(() => list.compact()) <= lists_size
}

test "a buffer that the allocator would round up anyway isn't copied" {
  var list = PackList.of(List.filled(each(0, 1, 9, 70, 700, 1024), Value.int(1)))
  expect sim.bytes_allocated(() => list.compact()) == 0
}

test "a large block gives back the quarter that it's made with" {
  var list = PackList.of(List.filled(10_000, Value.int(1)), 65_535)
  list.compact()
  expect_tight(list, 65_535)
}

test "compacting doesn't copy an oversized entry" {
  var list = PackList.of([:string("x".repeat(1_000_000)), :int(1)], 8)
  for number in 0..5 { list.push_front(:int(number)) }
  expect sim.bytes_allocated(() => list.compact()) < 2000
  expect_tight(list, 8)
}
