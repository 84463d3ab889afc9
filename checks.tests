// The checks that several modules' tests share.

import sim
import ./chain { Slot }
import ./entry
import ./packlist { BlockLimit, BlockUsage, PackList, Value, default_block_limit, storage_in }
import ./room

// What a text should read back as, from the spec alone.
fn read_back(text: Str) -> Value {
  if text.to_int() is some(number) and "{number}" == text { :int(number) } else { :string(text) }
}

// Checks a list against a model, which holds each entry as text. The limit is the one that the test
// gave, since a list that had lost its own would still agree with itself.
pub fn expect_matches(list: PackList, model: [Text], limit: BlockLimit = default_block_limit) {
  expect list.size() == model.size
  expect List.filled_by(model.size, index => list.get(index)?.bytes())
    == model.map(text => some(copy text.bytes))
  expect list.forward().map(item => item.bytes()) == model.map(text => copy text.bytes)
  expect list.forward().list() == model.map(text => read_back(text))
  for index, text in model { expect list.get(index) == read_back(text) }
  expect list.backward().list() == list.forward().list().reversed()
  expect list.first() == list.get(0) and list.last() == list.get(model.size - 1)
  expect list.get(-1) is none and list.get(model.size) is none

  usage = list.blocks()
  expect usage.sum(each => each.entries) == model.size
  expect_sound_blocks(usage.map(each => (each.entries, each.bytes)), limit)
  expect list.block_limit() == limit
  expect (storage_in(list) is :many(_)) == (usage.size > 1)
}

// Checks that from the front each block has as many entries as fit, and no room for growing.
pub fn expect_tight(list: PackList, limit: BlockLimit = default_block_limit) {
  var expected = List<BlockUsage>()
  for item in list.forward() {
    size = entry.size_of(item)
    if expected.is_empty() or expected[expected.size - 1].bytes + size > limit {
      expected.push(BlockUsage { entries: 0, bytes: 0 })
    }

    edit last = expected[expected.size - 1]
    last.entries += 1
    last.bytes += size
  }

  expect list.blocks() == expected

  var next: Slot? = Slot {}
  while next is some(slot) {
    found = storage_in(list).block(slot)
    size = found.size()
    expect found.buffer.size <= if size <= 2048 { room.snug(size, limit) } else { size + 15 }
    next = storage_in(list).after(slot)
  }
}

// Checks rules 5 and 6 of NOTES.md, given each block's entries and bytes.
pub fn expect_sound_blocks(blocks: [(Int, Int)], limit: Int) {
  for at, (entries, bytes) in blocks {
    expect entries >= 1
    expect bytes <= limit or entries == 1
    if at > 0 { expect F64(blocks[at - 1].1 + bytes) > 0.75 * F64(limit) }
  }
}

// Checks that a List is at most three quarters free, beyond the four items that it starts with. It
// doesn't tell its capacity, but has to allocate when it's asked for more. So this may grow it.
pub fn expect_little_spare_room<T>(edit items: List<T>) {
  expect sim.bytes_allocated(() => items.reserve_exact(3 * items.size + 5)) > 0
}
