// What a saved list has around its entries: a version, the block limit and the entries' length
// before them, and a checksum after. README.md gives the whole form.

import crc
import leb128
import ./block { Limit }

const version: u8 = 1
const length_start = 3
const max_length_size = 9
const checksum_size = 4

// Why some bytes don't start with a saved list. If several reasons apply, it's the first of them.
pub type LoadError =
  | unknown_version
  | bad_header
  // The bytes end before the checksum does, so a reader of a stream can wait for more.
  | cut_short
  | bad_checksum
  // Where the first bad entry starts, counted from the version byte.
  | bad_entry(Size)

pub LoadError is Shown {
  fn text(self) -> Text {
    match self {
      :unknown_version => "the saved list has an unknown version"
      :bad_header => "the saved list has a bad header"
      :cut_short => "the saved list is cut short"
      :bad_checksum => "the saved list has a bad checksum"
      :bad_entry(offset) => "the saved list has a bad entry at offset {offset}"
    }
  }
}

// A saved list takes `size` bytes, and its entries are those from `start` up to `end`.
pub data Frame { limit: Limit, start: Size, end: Size, size: Size }

// Adds all that comes before entries of `length` bytes, and makes room for the rest.
internal fn begin(edit out: List<u8>, limit: Limit, length: Size) {
  claim never panics
  claim out == old out + header(limit, length)

  out.push(version)
  out.put_le16(limit)
  leb128.put(edit out, u64(length))
  out.reserve(length + checksum_size)
}

// Adds the checksum of the list that began at `start`.
internal fn finish(edit out: List<u8>, start: Size) {
  require start <= out.size

  claim never panics
  claim out == old out + checksum((old out)[start..])

  out.put_le32(crc.crc32(0, out[start..]))
}

// Checks all of the saved list that some bytes start with, except for its entries.
internal fn read(bytes: [u8]) -> Frame fails LoadError {
  claim never panics
  claim if succeeds {
    result.start <= result.end <= result.size <= bytes.size
      and bytes[..result.size] == around(result.limit, bytes[result.start..result.end])
  }

  (limit, length, start) = read_header(bytes)
  if length > bytes.size - start - checksum_size { fail :cut_short }
  end = start + length
  if bytes.le32(end) != crc.crc32(0, bytes[..end]) { fail :bad_checksum }
  Frame { limit, start, end, size: end + checksum_size }
}

// Returns the limit, the length, and the header's own size.
fn read_header(bytes: [u8]) -> (Limit, Int, Size) fails LoadError {
  claim never panics
  claim if succeeds {
    result.1 >= 0 and result.2 <= bytes.size and bytes[..result.2] == header(result.0, result.1)
  }

  if (bytes.first() else fail :cut_short) != version { fail :unknown_version }
  limit = Limit.of(bytes.le16(1) else fail :cut_short) else fail :bad_header
  (length, size) = read_length(bytes[length_start..])
  (limit, length, length_start + size)
}

// Returns the length, and the bytes that it takes. std's reader alone would accept a padded one.
fn read_length(bytes: [u8]) -> (Int, Size) fails LoadError {
  claim never panics
  claim if succeeds {
    result.0 >= 0 and result.1 <= bytes.size and bytes[..result.1] == leb128.encoding(result.0)
  }

  var size = 0
  length = leb128.read(bytes.first_items(max_length_size), edit size) else {
    fail if bytes.size < max_length_size { :cut_short } else { :bad_header }
  }

  if size > 1 and bytes[size - 1] == 0 { fail :bad_header }
  proof is_fewest_bytes(bytes.first_items(max_length_size), size)
  (Int(length), size)
}

// The saved form of a list whose entries are these bytes.
pub spec fn around(limit: Int, entries: [u8]) -> [u8] {
  checked = header(limit, entries.size) + entries
  checked + checksum(checked)
}

pub spec fn header(limit: Int, length: Int) -> [u8] {
  require length >= 0

  [1, u8.wrap(limit), u8.wrap(limit / 256)] + leb128.encoding(length)
}

pub spec fn checksum(checked: [u8]) -> [u8] {
  sum = crc.crc32_of(0, checked)
  [u8.wrap(sum), u8.wrap(sum >> 8), u8.wrap(sum >> 16), u8.wrap(sum >> 24)]
}

// Whether some bytes are the start of others, but not all of them.
pub spec fn is_part_of(bytes: [u8], whole: [u8]) -> Bool {
  bytes.size < whole.size and bytes.is_prefix_of(whole)
}

// The rest of this file is only for the proofs.

// The number that has the low seven bits of each of these bytes.
spec fn number_in(bytes: [u8]) -> Int {
  claim result >= 0

  if bytes.size == 0 { 0 } else { Int(bytes[0]) % 128 + 128 * number_in(bytes[1..]) }
}

proof fn encodes_its_number(bytes: [u8]) {
  spec last = bytes.size - 1

  require bytes.size > 0, bytes[last] < 128, every at in 0..last { bytes[at] >= 128 }

  claim if bytes[last] > 0 { number_in(bytes) > 0 }
  claim if last == 0 or bytes[last] > 0 { leb128.encoding(number_in(bytes)) == bytes }

  if last > 0 { encodes_its_number(bytes[1..]) }
}

proof fn is_fewest_bytes(bytes: [u8], size: Int) {
  require 1 <= size <= 9, size == leb128.end(bytes, 0), size == 1 or bytes[size - 1] != 0

  claim leb128.first(bytes) < 1 << 63, leb128.encoding(Int(leb128.first(bytes))) == bytes[..size]

  prove bytes[size - 1] < 128 and every at in 0..size - 1 { bytes[at] >= 128 }

  prove Int(leb128.value(bytes, size)) == number_in(bytes[..size]) < 1 << 63 by { cases size }

  encodes_its_number(bytes[..size])
}

proof fn encoding_shape(number: Int, most: Int) {
  require 1 <= most <= 9, 0 <= number < 1 << (7 * most)

  spec bytes = leb128.encoding(number)
  spec last = bytes.size - 1

  claim bytes.size <= most, number == 0 or bytes[last] > 0
  claim every at in 0..last { bytes[at] >= 128 }

  if number >= 128 { encoding_shape(number / 128, most - 1) }
}

proof fn reads_length(bytes: [u8], length: Size) {
  require bytes.size <= Size.max_items()

  spec whole = leb128.encoding(length)

  claim if whole.is_prefix_of(bytes) { read_length(bytes) == (length, whole.size) }
  claim if is_part_of(bytes, whole) { read_length(bytes) fails :cut_short }

  encoding_shape(length, 9)
  if whole.is_prefix_of(bytes) { leb128.reads_back(bytes.first_items(9), u64(length)) }
  prove if is_part_of(bytes, whole) { leb128.end(bytes, 0) == 0 }
}

proof fn reads_header(bytes: [u8], limit: Limit, length: Size) {
  require bytes.size <= Size.max_items()

  spec whole = header(limit, length)

  claim if whole.is_prefix_of(bytes) { read_header(bytes) == (limit, length, whole.size) }
  claim if is_part_of(bytes, whole) { read_header(bytes) fails :cut_short }

  if bytes.size >= length_start { reads_length(bytes[length_start..], length) }
}

// A frame is read back whatever follows it, and is cut short until it's all there.
pub proof fn reads_back(bytes: [u8], limit: Limit, entries: [u8]) {
  require bytes.size <= Size.max_items(), entries.size <= 1 << 56

  spec whole = around(limit, entries)

  claim if whole.is_prefix_of(bytes) {
    read(bytes).limit == limit
      and read(bytes).size == whole.size
      and bytes[read(bytes).start..read(bytes).end] == entries
  }

  claim if is_part_of(bytes, whole) { read(bytes) fails :cut_short }

  reads_header(bytes, limit, entries.size)
}
