import crc
import sim
import tasks
import ./checks { expect_matches, expect_tight }
import ./samples { Sample, hex }
import ./test/support/lists { saved }

const saved_empty = "01 00 08 00 71 32 21 51"
const saved_order = "01 00 08 0f 83 74 65 61 05 0c 02 83 30 30 37 05 f0 fd 03 97 e3 32 f4"

fn order() -> PackList {
  PackList.of([:string("tea"), :string("12"), :string("007"), :int(-3)])
}

// The plain writer below follows README.md, and shares no code with the package.
fn low_bytes(number: Int, width: Int) -> List<u8> {
  List.filled_by(width, at => u8.wrap(number >> (8 * at)))
}

fn plain_entry(text: [u8]) -> List<u8> {
  var width = 1
  if text.to_int() is some(number) and "{number}".bytes == text {
    if 0 <= number <= 127 { return [u8(number), 2] }
    while number >> (8 * width - 1) is not 0 | -1 { width += 1 }
    return concat([[u8(0xef + width)], low_bytes(number, width), [u8(width + 2)]])
  }

  if text.size <= 111 {
    return concat([[u8(0x80 + text.size)], text, [u8(text.size + 2)]])
  }

  while text.size >> (8 * width) > 0 { width += 1 }
  length = low_bytes(text.size, width)
  concat([[u8(0xf7 + width)], length, text, length, [u8(0xf7 + width)]])
}

fn plain_frame(limit: Int, entries: [u8]) -> List<u8> {
  var bytes = concat([[1], low_bytes(limit, 2)]), length = entries.size
  while length >= 128 {
    bytes.push(u8(128 + length % 128))
    length /= 128
  }

  bytes.push(u8(length))
  bytes.extend(entries)
  bytes + low_bytes(crc.crc32(0, bytes), 4)
}

test "the saved form, worked by hand" {
  expect saved(PackList.new()) == hex(saved_empty)
  expect saved(order()) == hex(saved_order)

  text = "x".repeat(200)
  expect saved(PackList.of([:string(text)]))
    == concat([hex("01 00 08 cc 01 f8 c8"), text, hex("c8 f8 74 df 4a fc")])
}

test "bytes that aren't UTF-8, and digits on each side of 64 bits, read back and save" {
  (lowest, too_high) = ("-9223372036854775808", "9223372036854775808")
  list = PackList.of([:string(hex("61 ff 62")), :string(lowest), :string(too_high)], 65_535)
  first = list.first() else panic("the list has entries")
  expect "{first}" == "a\u{fffd}b" and first.bytes() == hex("61 ff 62")
  expect list.get(1) == :int(Int.min_value()) and list.get(2) == :string(too_high)

  bytes = saved(list)
  expect bytes.size == 44
  expect bytes.starts_with(hex("01 ff ff 24 83 61 ff 62 05 f7"))
  expect bytes.ends_with(hex("38 15 73 3a 22 5c"))
}

test "saving adds to the earlier bytes, which aren't in its checksum" {
  var bytes = List<u8>()
  order().save(edit bytes)
  PackList.new().save(edit bytes)
  expect bytes == hex(saved_order) + hex(saved_empty)
}

test "a list saves as the plain writer says, however it was built, and loads back" (
  inserts: List<(u8, Sample)>,
  earlier: List<u8>,
  later: List<u8>,
) {
  limit: BlockLimit = each(1, 8, 200, 65_535)
  var list = PackList.new(limit), model = List<Text>()
  for label, (pick, sample) in inserts {
    index = Int(pick) % (model.size + 1)
    model.insert(index, sample.text(label))
    list.insert(index, sample.value(model[index]))
  }

  var bytes = copy earlier
  list.save(edit bytes)
  expect bytes == earlier + plain_frame(limit, model.flat_map(text => plain_entry(text)))

  (loaded, size) = PackList.load(concat([bytes[earlier.size..], later]))
  expect size == bytes.size - earlier.size
  expect_matches(loaded, model, limit)
  expect_tight(loaded, limit)
}

test "saving many lists doesn't copy the snapshot for each" {
  list = order()
  var bytes = List<u8>()
  allocated = sim.bytes_allocated(() => {
    for _ in 0..10_000 { list.save(edit bytes) }
  })

  expect allocated <= 4 * bytes.size
}

test "saving allocates nothing if the bytes have room" {
  list = order()
  var bytes = List<u8>()
  bytes.reserve_exact(23)
  expect sim.bytes_allocated(() => list.save(edit bytes)) == 0
}

test "lists load one after another from a snapshot" {
  bytes = hex("{saved_order} {saved_empty} ff")
  (first, first_size) = PackList.load(bytes)
  expect first_size == 23
  expect_matches(first, ["tea", "12", "007", "-3"])

  (second, second_size) = PackList.load(bytes[23..])
  expect second_size == 8 and second.blocks().is_empty()
  expect_tight(second)
  expect PackList.load(bytes[31..]) fails :unknown_version
}

test "a loaded list is tight, and can be edited" {
  texts: List<Text> = ["1", "2", "3", "4", "5", "abcdefghij", "6"]
  var from_back = PackList.new(8), from_front = PackList.new(8)
  for text in texts { from_back.push_back(:string(text)) }
  for text in reverse texts { from_front.push_front(:string(text)) }
  expect saved(from_back) == saved(from_front) and saved(from_back).size == 32

  var list = PackList.load(saved(from_front)).0
  expect list.blocks().map(each => (each.entries, each.bytes)) == [(4, 8), (1, 2), (1, 12), (1, 2)]
  list.remove(5)
  expect_matches(list, ["1", "2", "3", "4", "5", "6"], 8)
}

test "a list loads back on both sides of each change in the size of a length" {
  text = "x".repeat(each(111, 112, 123, 124, 255, 256, 16_377, 16_378, 65_535, 65_536, 2_097_144))
  bytes = plain_frame(2048, plain_entry(text))
  (list, size) = PackList.load(bytes)
  expect list.forward().list() == [Value.string(text)] and size == bytes.size
  expect saved(list) == bytes
}

test "any part of a saved list is cut short" {
  bytes = each(hex(saved_order), plain_frame(256, plain_entry("x".repeat(200))))
  for size in 0..bytes.size { expect PackList.load(bytes[..size]) fails :cut_short }
}

test "a version or a header is refused as soon as it's seen to be bad" {
  expect PackList.load(hex("00")) fails :unknown_version
  expect PackList.load(hex("02 00 00")) fails :unknown_version
  expect PackList.load(hex("01 00 00")) fails :bad_header
  expect PackList.load(hex("01 00 08 80 00")) fails :bad_header

  eight = "01 00 08" + " ff".repeat(8)
  expect PackList.load(hex("{eight} ff")) fails :bad_header
  expect PackList.load(hex("{eight} ff 01")) fails :bad_header
  expect PackList.load(hex("{eight} 00")) fails :bad_header
  expect PackList.load(hex("{eight} 7f")) fails :cut_short
  expect PackList.load(hex(eight)) fails :cut_short
}

test "a changed byte is a bad checksum, even if it also spoils an entry" {
  expect PackList.load(hex(saved_order.replace("74", "73"))) fails :bad_checksum

  var bytes = hex(saved_order)
  bytes[each(4..23)] ^= 0x10
  expect PackList.load(bytes) fails :bad_checksum
}

test "an entry that no list would hold is refused, with its offset" {
  bytes = each(
    "01 00 08 06 07 02 82 31 32 04 60 2f 5c 53",     // "12" kept as a string
    "01 00 08 05 07 02 f0 05 03 8d 1d c3 db",        // 5 in a wider form than it needs
    "01 00 08 07 07 02 83 74 65 61 04 15 30 f7 b4",  // a trailer that disagrees with its header
    "01 00 08 07 07 02 f8 01 61 01 f8 29 cc eb b0",  // "a" in the form for long strings
    "01 00 08 05 07 02 85 74 65 ec 3b 0c 1b",        // a string that runs into the checksum
  )

  expect PackList.load(hex(bytes)) fails :bad_entry(6)
}

test "a bad entry of the longer forms is refused, after a longer header" {
  text = "78".repeat(200)
  bad = each(
    "f1 ff ff 04",
    "f7 00",
    "f8 c8 {text} c7 f8",
    "f8 c8 {text} c8 f9",
    "f9 c8 00 {text} c8 00 f9",
    "f8 c8 {text} c8",
    "ff",
    "ff ff ff ff ff ff ff ff ff",
    "ff ff ff ff ff ff ff ff 7f",
  )

  bytes = plain_frame(8, hex("f8 c8 {text} c8 f8 {bad}"))
  expect PackList.load(bytes) fails :bad_entry(209)
}

// Returns the text of the entry that some bytes start with, by trying each that it could be.
fn plain_first(bytes: [u8]) -> List<u8>? {
  header = Int(try bytes.first())
  var texts: List<List<u8>> = [copy "{header}".bytes], number = 0
  if bytes.slice(1, 1 + header - 0x80) is some(text) { texts.push(text) }
  for width in 1..min(9, bytes.size) {
    number |= Int(bytes[width]) <<% (8 * width - 8)
    texts.push(copy "{(number <<% (64 - 8 * width)) >> (64 - 8 * width)}".bytes)
    if bytes[1 + width..].slice(0, number) is some(text) { texts.push(text) }
  }

  texts.first_where(text => bytes.starts_with(plain_entry(text)))
}

test "damaged entries with a right checksum are judged as the plain writer says" (
  samples: List<Sample>,
  changes: [(u16, u8); 2],
  lost: u8,
) {
  var entries = List.filled_by(samples.size, at => plain_entry(samples[at].text(at))).flatten()
  for (pick, byte) in changes {
    if entries.size > 0 { entries[Int(pick) % entries.size] = byte }
  }

  if each(true, false) { entries.truncate(max(0, entries.size - lost)) }

  var good = 0
  while plain_first(entries[good..]) is some(text) { good += plain_entry(text).size }

  bytes = plain_frame(24, entries)
  if good == entries.size {
    expect saved(PackList.load(bytes).0) == bytes
  } else {
    expect refusal(bytes) == :bad_entry(bytes.size - 4 - entries.size + good)
  }
}

fn refusal(bytes: [u8]) -> LoadError? {
  _ = PackList.load(bytes) catch reason { return reason }
  none
}

test "refusing bytes allocates nothing" {
  bytes = each(hex("01 00 08 ff ff ff ff 7f"), plain_frame(8, hex("01 02".repeat(1000) + "01")))
  expect refusal(bytes) is not none
  expect sim.bytes_allocated(() => { _ = refusal(bytes) }) == 0
}

// A test measures CPU time in steps, whatever the machine.
test "loading spends no time on what follows the list, or on a length that isn't there" {
  bytes = hex(each(saved_order, "01 00 08 ff ff ff ff 7f")) + List.filled(10_000_000, u8(0x80))
  tasks.isolated(limits: tasks.Limits { cpu: :total(20us) }, () => { _ = refusal(bytes) })
}

test "a refusal says why" {
  expect "{LoadError.bad_entry(6)}" == "the saved list has a bad entry at offset 6"
}
