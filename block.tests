import sim

fn block_of(limit: Limit, items: [Value]) -> Block {
  var block = Block.new(limit)
  for item in items { block.insert(block.size(), item) }
  block
}

test "entries lie side by side, and are found from either end" {
  block = block_of(64, [:int(1), :string("ab"), :int(-1), :string(""), :int(300)])
  expect block.bytes() == [1, 2, 0x82, 'a', 'b', 4, 0xf0, 0xff, 3, 0x80, 2, 0xf1, 0x2c, 1, 4]
  expect List.filled_by(6, index => Int(block.offset_of(index))) == [0, 2, 6, 9, 11, 15]
}

test "an edit leaves its neighbors' bytes alone, whatever its size" (length: u8) {
  text = List.filled(length, u8('x'))
  var block = block_of(300, [:int(1), :int(2)])
  block.insert(2, :string(text))
  expect block.bytes() == concat([[1, 2], block_of(300, [:string(text)]).bytes(), [2, 2]])
  expect block.replace(2, :int(9)) and block.bytes() == [1, 2, 9, 2, 2, 2]
  expect block.replace(2, :string(text))
  block.remove(2)
  expect block.bytes() == [1, 2, 2, 2] and block.count == 2
}

test "a quick push gives the bytes that an insert does, or changes nothing" {
  side = each(Side.all)
  text = "x".repeat(112)
  item = each(
    Value.int(0),
    :int(128),
    :int((1 << 47) - 1),
    :int(1 << 47),
    :int(-1),
    :string(""),
    :string(text[..24]),
    :string(text[..111]),
    :string(text),
  )

  for free in [0, 1, 2, 7, 8, 25, 26, 112, 113, 200] {
    spare = if side is :back { u16(free) } else { 0 }
    buffer = concat([List.filled(free - spare, u8(9)), [1, 2], List.filled(spare, u8(9))])
    var quick = Block { buffer, start: u16(free) - spare, spare, count: 1, limit: 300 }
    var plain = copy quick
    did_push = quick.try_push(side, item)
    if did_push {
      plain.insert(if side is :front { 0 } else { 2 }, item)
    }

    expect quick.bytes() == plain.bytes() and quick.count == plain.count
    if free == 200 {
      expect did_push == (item != :int(1 << 47) and item != :int(-1) and item != :string(text))
    }
  }
}

type EndStep = push(Side, u8) | pop(Side)

test "pushes and pops agree with inserts and removals" (steps: List<EndStep>) {
  var quick = Block.new(each(40, 300, 2048))
  var plain = copy quick
  for label, step in steps {
    match step {
      :push(side, length) => {
        text = List.filled(length % 120, u8.wrap(label))
        if quick.push(side, :string(text)) {
          plain.insert(if side is :front { 0 } else { plain.size() }, :string(text))
        }
      }
      :pop(side) => if plain.count > 0 {
        offset = if side is :front { 0 } else { plain.offset_of(plain.count - 1) }
        plain.remove(offset)
        if not quick.try_pop(side) { quick.remove(offset) }
      }
    }

    expect quick.bytes() == plain.bytes() and quick.count == plain.count
    expect quick.buffer.size <= max(64, 3 * quick.size())
  }
}

test "a block fills exactly to its limit" {
  var block = block_of(8, [:int(1), :int(2)])
  expect block.accepts(4) and not block.accepts(5)
  expect not block.replace(0, :string("abcde")) and block.bytes() == [1, 2, 2, 2]
  expect block.replace(0, :string("abcd")) and block.size() == 8
}

test "an oversized entry has its block to itself" {
  var block = block_of(8, [:string("far too long")])
  expect not block.accepts(2)
  expect block.replace(0, :string("longer than ever")) and block.size() == 18
  expect block.replace(0, :int(1)) and block.accepts(6)
}

test "joining undoes splitting" {
  whole = block_of(64, [:int(1), :string("ab"), :int(-1), :int(300)])
  var block = copy whole
  index = each(1..4)
  rest = block.split_off(index, block.offset_of(index))
  expect block.count == index and rest.bytes() == whole.bytes()[whole.offset_of(index)..]
  block.append(rest)
  expect block.bytes() == whole.bytes() and block.count == 4
}

test "neighbors are joined at three quarters of the limit" {
  pair = block_of(8, [:int(1), :int(2)])
  expect pair.should_join(block_of(8, [:int(3)]))
  expect not pair.should_join(block_of(8, [:int(-3)]))
}

test "spare room stays in proportion as a block grows and shrinks" {
  var block = Block.new(65_535)
  while block.accepts(2) {
    block.insert(block.size(), :int(1))
    expect block.buffer.size <= max(64, 2 * block.size())
    if block.size() > 2048 { expect block.buffer.size <= block.size() + block.size() / 4 }
  }

  while block.count > 0 {
    block.remove(block.size() - 2)
    expect block.buffer.size <= max(64, 3 * block.size())
  }

  expect block.buffer.is_empty()
}

test "a queue reuses the room that its front gives up" {
  var block = block_of(1024, List.filled(20, Value.int(1)))
  expect sim.bytes_allocated(() => {
    for number in 0..100 {
      block.insert(block.size(), :int(number))
      block.remove(0)
    }
  }) == 0

  expect block.bytes() == block_of(1024, List.filled_by(20, at => Value.int(80 + at))).bytes()
}

test "an entry that comes and goes doesn't reallocate" {
  var block = block_of(1024, List.filled(each(1..100), Value.int(1)))
  block.insert(0, :int(2))
  expect sim.bytes_allocated(() => {
    block.remove(0)
    block.insert(0, :int(2))
  }) == 0
}
