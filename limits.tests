import random
import sim
import tasks
import ./checks { expect_matches }
import ./packlist { BlockLimit, PackList, Value }
import ./samples { Sample, SmallLimit, hex, list_of, numbers }
import ./test/support/lists { counting_list, saved }

// Each block's entries and bytes.
fn shape(list: PackList) -> List<(Int, Int)> {
  list.blocks().map(each => (each.entries, each.bytes))
}

test "an empty list takes a new limit, and its saved form carries it" {
  var list = PackList.new()
  expect list.block_limit() == 2048
  list.set_block_limit(64)
  expect list.block_limit() == 64 and list.blocks().is_empty()
  expect saved(list) == hex("01 40 00 00 b9 35 62 e9")
  expect PackList.load(saved(list)).0.block_limit() == 64
}

test "a copy keeps its own limit" {
  var list = PackList.of([:string("tea"), :string("12"), :string("007"), :int(-3)])
  earlier = copy list
  list.set_block_limit(16)
  expect shape(list) == [(4, 15)]
  expect saved(list) == hex("01 10 00 0f 83 74 65 61 05 0c 02 83 30 30 37 05 f0 fd 03 11 f0 81 3c")
  expect earlier.block_limit() == 2048

  list.set_block_limit(2048)
  expect saved(list) == saved(earlier)
}

test "a higher limit doesn't refill the blocks, and compacting then does" {
  texts: List<Text> = ["1", "2", "3", "4", "5", "abcdefghij", "6"]
  var list = list_of(texts, 8)
  list.compact()
  list.set_block_limit(10)
  expect shape(list) == [(4, 8), (1, 2), (1, 12), (1, 2)]
  list.compact()
  expect shape(list) == [(5, 10), (1, 12), (1, 2)]
  expect_matches(list, texts, 10)
}

test "a lower limit keeps the blocks that are within it" {
  texts: List<Text> = ["abc", "def", "ghi"]
  var list = list_of(texts, 8)
  expect shape(list) == [(1, 5), (1, 5), (1, 5)]
  for _ in 0..2 {
    list.set_block_limit(6)
    expect shape(list) == [(1, 5), (1, 5), (1, 5)]
    expect_matches(list, texts, 6)
  }
}

test "edits, compacting, splices and `take_all` go by the new limit" {
  var list = PackList.of([:int(1), :int(2), :int(3)])
  list.set_block_limit(8)
  for number in 4..=20 { list.push_back(:int(number)) }
  expect_matches(list, numbers(20), 8)
  list.compact()
  expect shape(list) == List.filled(5, (4, 8))

  removed = list.splice(0, 2, PackList.new())
  rest = list.take_all()
  expect_matches(list, [], 8)

  list.set_block_limit(100)
  expect_matches(removed, numbers(2), 8)
  expect_matches(rest, numbers(20)[2..], 8)
}

test "a block that's over the new limit is split, and its end joins a sparse neighbor" {
  var list = list_of(numbers(10), 18)
  expect shape(list) == [(9, 18), (1, 2)]
  list.set_block_limit(8)
  expect shape(list) == [(4, 8), (4, 8), (2, 4)]
  expect_matches(list, numbers(10), 8)
}

test "a higher limit joins only the neighbors that are sparse under it" {
  var list = list_of(numbers(13), 8)
  list.set_block_limit(13)
  expect shape(list) == [(4, 8), (4, 8), (4, 8), (1, 2)]
  list.set_block_limit(14)
  expect shape(list) == [(4, 8), (4, 8), (5, 10)]
  list.set_block_limit(35)
  expect shape(list) == [(13, 26)]
  expect_matches(list, numbers(13), 35)
}

test "pushes can't use a buffer's old room to pass a lower limit" {
  var list = PackList.new(), model: List<Text> = [each("", "tea", "oversized entry")]
  list.push_back(:string(model[0]))
  list.set_block_limit(8)
  for text in numbers(10) {
    list.push_back(:string(text))
    model.push(text)
    expect_matches(list, model, 8)
  }
}

test "setting the limit that a list has allocates nothing" {
  var list = list_of(numbers(each(0, 3, 100)), 8)
  before = shape(list)
  expect sim.bytes_allocated(() => list.set_block_limit(8)) == 0
  expect shape(list) == before
}

test "a limit that suits every block allocates nothing" {
  var list = list_of(numbers(each(0, 3, 100)), 16)
  before = shape(list)
  for limit in [BlockLimit(20), 16] {
    expect sim.bytes_allocated(() => list.set_block_limit(limit)) == 0
    expect shape(list) == before
  }
}

test "a million entries take a higher limit without a copy" {
  var list = counting_list(1_000_000)
  list.compact()
  full = List.filled(976, (1024, 2048)) + [(576, 1152)]
  expect shape(list) == full

  expect sim.bytes_allocated(() => list.set_block_limit(2560)) == 0
  expect shape(list) == full

  list.compact()
  expect shape(list) == List.filled(781, (1280, 2560)) + [(320, 640)]
}

test "splits and joins copy only their own blocks, and never an oversized entry" {
  var list = PackList.of(List.filled(200, Value.string("x".repeat(10_000))), 8)
  for number in 0..9 { list.push_back(:int(number)) }

  // The entries take two million bytes.
  expect sim.bytes_allocated(() => list.set_block_limit(each(2, 100))) < 40_000
}

// A test measures CPU time in steps, whatever the machine.
test "joining thousands of blocks into one doesn't walk it for each" {
  list = PackList.of(List.filled(30_000, Value.int(1)), 1)
  joined = tasks.isolated(limits: tasks.Limits { cpu: :total(20ms) }, () => {
    var changed = copy list
    changed.set_block_limit(65_535)
    shape(changed)
  })

  expect joined == [(24_575, 49_150), (5425, 10_850)]
}

test "a list keeps its entries through any limits, and its blocks if they keep the rules" (
  samples: List<Sample>,
  new_limits: List<SmallLimit>,
  seed: u16,
) {
  var rng = random.new(seed), list = PackList.new(each(1, 24, 2048)), model = List<Text>()
  for sample in samples.repeat(2) {
    index = rng.below(model.size + 1)
    model.insert(index, sample.text(model.size))
    list.insert(index, sample.value(model[index]))
  }

  for limit in new_limits.map(each => BlockLimit(each)) + [65_535, 1] {
    before = list.blocks()
    can_stay = before.all(each => each.entries == 1 or each.bytes <= limit)
      and every at in 1..before.size {
        4 * (before[at - 1].bytes + before[at].bytes) > 3 * Int(limit)
      }

    list.set_block_limit(limit)
    expect_matches(list, model, limit)
    expect (list.blocks() == before) == can_stay
  }
}
