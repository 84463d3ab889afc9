import codec
import crc
import sim
import ./samples { Sample }

fn hex(text: Str) -> List<u8> {
  codec.from_hex(text.replace(" ", "")) else panic("that isn't hex")
}

fn bytes_of(list: PackList) -> List<u8> {
  var bytes = List<u8>()
  list.save(edit bytes)
  bytes
}

const saved_empty = "01 00 08 00 71 32 21 51"
const saved_order = "01 00 08 0f 83 74 65 61 05 0c 02 83 30 30 37 05 f0 fd 03 97 e3 32 f4"

fn order() -> PackList {
  PackList.of([:string("tea"), :string("12"), :string("007"), :int(-3)])
}

// The plain writer below follows README.md, and shares no code with the package.
fn low_bytes(number: Int, width: Int) -> List<u8> {
  List.filled_by(width, at => u8.wrap(number >> (8 * at)))
}

fn plain_entry(text: [u8]) -> List<u8> {
  var width = 1
  if text.to_int() is some(number) and "{number}".bytes == text {
    if 0 <= number <= 127 { return [u8(number), 2] }
    while number >> (8 * width - 1) is not 0 | -1 { width += 1 }
    return concat([[u8(0xef + width)], low_bytes(number, width), [u8(width + 2)]])
  }

  if text.size <= 111 {
    return concat([[u8(0x80 + text.size)], text, [u8(text.size + 2)]])
  }

  while text.size >> (8 * width) > 0 { width += 1 }
  length = low_bytes(text.size, width)
  concat([[u8(0xf7 + width)], length, text, length, [u8(0xf7 + width)]])
}

fn plain_frame(limit: Int, entries: [u8]) -> List<u8> {
  var bytes = concat([[1], low_bytes(limit, 2)]), length = entries.size
  while length >= 128 {
    bytes.push(u8(128 + length % 128))
    length /= 128
  }

  bytes.push(u8(length))
  bytes.extend(entries)
  bytes + low_bytes(crc.crc32(0, bytes), 4)
}

test "the saved form, worked by hand" {
  expect bytes_of(PackList.new()) == hex(saved_empty)
  expect bytes_of(order()) == hex(saved_order)

  text = "x".repeat(200)
  expect bytes_of(PackList.of([:string(text)]))
    == concat([hex("01 00 08 cc 01 f8 c8"), text, hex("c8 f8 74 df 4a fc")])
}

test "saving adds to the earlier bytes, which aren't in its checksum" {
  var bytes = List<u8>()
  order().save(edit bytes)
  PackList.new().save(edit bytes)
  expect bytes == hex(saved_order) + hex(saved_empty)
}

test "a list saves as the plain writer says, however it was built" (
  inserts: List<(u8, Sample)>,
  earlier: List<u8>,
) {
  limit: BlockLimit = each(1, 8, 200, 65_535)
  var list = PackList.new(limit), model = List<Text>()
  for label, (pick, sample) in inserts {
    index = Int(pick) % (model.size + 1)
    model.insert(index, sample.text(label))
    list.insert(index, sample.value(model[index]))
  }

  var bytes = copy earlier
  list.save(edit bytes)
  expect bytes == earlier + plain_frame(limit, model.flat_map(text => plain_entry(text)))
}

test "saving many lists doesn't copy the snapshot for each" {
  list = order()
  var bytes = List<u8>()
  allocated = sim.bytes_allocated(() => {
    for _ in 0..10_000 { list.save(edit bytes) }
  })

  expect allocated <= 4 * bytes.size
}

test "saving allocates nothing if the bytes have room" {
  list = order()
  var bytes = List<u8>()
  bytes.reserve_exact(23)
  expect sim.bytes_allocated(() => list.save(edit bytes)) == 0
}
