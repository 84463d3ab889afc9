// What a saved list has around its entries: a version, the block limit and the entries' length
// before them, and a checksum after. README.md gives the whole form.

import crc
import leb128
import ./block { Limit }

const version: u8 = 1
const checksum_size = 4

// Adds all that comes before entries of `length` bytes, and makes room for the rest.
internal fn begin(edit out: List<u8>, limit: Limit, length: Size) {
  claim never panics
  claim out == old out + header(limit, length)

  out.push(version)
  out.put_le16(limit)
  leb128.put(edit out, u64(length))
  out.reserve(length + checksum_size)
}

// Adds the checksum of the list that began at `start`.
internal fn finish(edit out: List<u8>, start: Size) {
  require start <= out.size

  claim never panics
  claim out == old out + checksum((old out)[start..])

  out.put_le32(crc.crc32(0, out[start..]))
}

// The saved form of a list whose entries are these bytes.
pub spec fn around(limit: Int, entries: [u8]) -> [u8] {
  checked = header(limit, entries.size) + entries
  checked + checksum(checked)
}

pub spec fn header(limit: Int, length: Int) -> [u8] {
  require length >= 0

  [1, u8.wrap(limit), u8.wrap(limit / 256)] + leb128.encoding(length)
}

pub spec fn checksum(checked: [u8]) -> [u8] {
  sum = crc.crc32_of(0, checked)
  [u8.wrap(sum), u8.wrap(sum >> 8), u8.wrap(sum >> 16), u8.wrap(sum >> 24)]
}
