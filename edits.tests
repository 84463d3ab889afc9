import ./block { Limit }
import ./checks { expect_sound_blocks }
import ./samples { Sample, encoded }

fn blocks_of(blocks: Chain) -> List<Block> {
  var found = List<Block>(), next: Slot? = if blocks.count > 0 { Slot {} } else { none }
  while next is some(slot) {
    found.push(blocks.block(slot))
    next = blocks.after(slot)
  }

  found
}

fn counts_of(blocks: Chain) -> List<Int> { blocks_of(blocks).map(each => Int(each.count)) }

// Returns a chain of two-byte entries, four to a block.
fn tiny_chain(count: Int) -> Chain {
  var blocks = Chain.new(8), position = Position {}
  for number in 0..count { insert(edit blocks, edit position, :int(number)) }
  blocks
}

test "appending fills each block before it starts the next" {
  expect counts_of(tiny_chain(10)) == [4, 4, 2]
}

test "a full block is split where the entry goes" {
  var blocks = tiny_chain(8)
  var position = position_of(blocks, 2)
  insert(edit blocks, edit position, :int(99))
  expect counts_of(blocks) == [3, 2, 4]
}

test "an oversized entry parts its neighbors, which are joined again when it goes" {
  var blocks = tiny_chain(3)
  var position = position_of(blocks, 1)
  insert(edit blocks, edit position, :string("far too long"))
  expect counts_of(blocks) == [1, 1, 2]
  position = position_of(blocks, 1)
  remove(edit blocks, edit position)
  expect counts_of(blocks) == [3]
}

test "an oversized entry that shrinks joins both of its neighbors" {
  var blocks = tiny_chain(3)
  var position = position_of(blocks, 1)
  replace(edit blocks, edit position, :string("far too long"))
  expect counts_of(blocks) == [1, 1, 1]
  replace(edit blocks, edit position, :int(1))
  expect counts_of(blocks) == [3]
}

// The model keeps each entry's bytes from when it was made. So comparing all the bytes shows both
// that the order is right and that no edit has touched a neighbor.
fn expect_matches(blocks: Chain, model: [List<u8>]) {
  all = blocks_of(blocks)
  var start = 0
  for each in all {
    expect each.bytes() == model[start..start + each.count].flatten()
    start += each.count
  }

  expect start == model.size and blocks.count == model.size
  expect_sound_blocks(all.map(each => (Int(each.count), Int(each.size()))), blocks.block_limit)
}

type Step = seek(u8) | insert(Sample) | replace(Sample) | remove | splice(u8, List<Sample>)

test "edits agree with a plain list of encoded entries" (start: List<Sample>, steps: List<Step>) {
  limit: Limit = each(1, 8, 24, 200)
  var blocks = Chain.new(limit, group_limit: 4), position = Position {}
  var model = List<List<u8>>(), index = 0
  for label, step in start.map(sample => Step.insert(sample)) + steps {
    match step {
      :seek(pick) => {
        index = Int(pick) % (model.size + 1)
        position = position_of(blocks, index)
      }
      :insert(sample) => {
        text = sample.text(label)
        insert(edit blocks, edit position, sample.value(text))
        model.insert(index, encoded(sample.value(text)))
        index += 1
      }
      :replace(sample) => if index < model.size {
        text = sample.text(label)
        replace(edit blocks, edit position, sample.value(text))
        model[index] = encoded(sample.value(text))
      }
      :remove => if index < model.size {
        remove(edit blocks, edit position)
        model.remove(index)
      }
      :splice(pick, samples) => {
        count = Int(pick) % (model.size - index + 1)
        var added = Chain.new(limit, group_limit: 4), end = Position {}, fresh = List<List<u8>>()
        for at, sample in samples {
          text = sample.text(100 * label + at)
          insert(edit added, edit end, sample.value(text))
          fresh.push(encoded(sample.value(text)))
        }

        expect_matches(
          splice(edit blocks, edit position, count, added),
          model[index..index + count],
        )
        model.replace_range(index, index + count, fresh)
        index += samples.size
      }
    }

    expect_matches(blocks, model)
    expect position == position_of(blocks, index)
  }
}
