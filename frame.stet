// What a saved list has around its entries: a version, the block limit and the entries' length
// before them, and a checksum after. README.md gives the whole form.

import crc
import leb128
import ./block { Limit }

const version: u8 = 1
const length_start = 3
const max_length_size = 9
const checksum_size = 4

// Why some bytes don't start with a saved list. If several reasons apply, it's the first of them.
pub type LoadError =
  | unknown_version
  | bad_header
  // The bytes end before the checksum does, so a reader of a stream can wait for more.
  | cut_short
  | bad_checksum
  // Where the first bad entry starts, counted from the version byte.
  | bad_entry(Size)

pub LoadError is Shown {
  fn text(self) -> Text {
    match self {
      :unknown_version => "the saved list has an unknown version"
      :bad_header => "the saved list has a bad header"
      :cut_short => "the saved list is cut short"
      :bad_checksum => "the saved list has a bad checksum"
      :bad_entry(offset) => "the saved list has a bad entry at offset {offset}"
    }
  }
}

// A saved list takes `size` bytes, and its entries are those from `start` up to `end`.
pub data Frame { limit: Limit, start: Size, end: Size, size: Size }

// Adds all that comes before entries of `length` bytes, and makes room for the rest.
internal fn begin(edit out: List<u8>, limit: Limit, length: Size) {
  claim never panics
  claim out == old out + header(limit, length)

  out.push(version)
  out.put_le16(limit)
  leb128.put(edit out, u64(length))
  out.reserve(length + checksum_size)
}

// Adds the checksum of the list that began at `start`.
internal fn finish(edit out: List<u8>, start: Size) {
  require start <= out.size

  claim never panics
  claim out == old out + checksum((old out)[start..])

  out.put_le32(crc.crc32(0, out[start..]))
}

// Checks all of the saved list that some bytes start with, except for its entries.
internal fn read(bytes: [u8]) -> Frame fails LoadError {
  claim never panics

  (limit, length, start) = read_header(bytes)
  if length > bytes.size - start - checksum_size { fail :cut_short }
  end = start + length
  if bytes.le32(end) != crc.crc32(0, bytes[..end]) { fail :bad_checksum }
  Frame { limit, start, end, size: end + checksum_size }
}

// Returns the limit, the length, and the header's own size.
fn read_header(bytes: [u8]) -> (Limit, Int, Size) fails LoadError {
  claim never panics

  if (bytes.first() else fail :cut_short) != version { fail :unknown_version }
  limit = Limit.of(bytes.le16(1) else fail :cut_short) else fail :bad_header
  (length, size) = read_length(bytes[length_start..])
  (limit, length, length_start + size)
}

// Returns the length, and the bytes that it takes. std's reader alone would accept a padded one.
fn read_length(bytes: [u8]) -> (Int, Size) fails LoadError {
  claim never panics

  var size = 0
  length = leb128.read(bytes.first_items(max_length_size), edit size) else {
    fail if bytes.size < max_length_size { :cut_short } else { :bad_header }
  }

  if size > 1 and bytes[size - 1] == 0 { fail :bad_header }
  (Int(length), size)
}

// The saved form of a list whose entries are these bytes.
pub spec fn around(limit: Int, entries: [u8]) -> [u8] {
  checked = header(limit, entries.size) + entries
  checked + checksum(checked)
}

pub spec fn header(limit: Int, length: Int) -> [u8] {
  require length >= 0

  [1, u8.wrap(limit), u8.wrap(limit / 256)] + leb128.encoding(length)
}

pub spec fn checksum(checked: [u8]) -> [u8] {
  sum = crc.crc32_of(0, checked)
  [u8.wrap(sum), u8.wrap(sum >> 8), u8.wrap(sum >> 16), u8.wrap(sum >> 24)]
}
