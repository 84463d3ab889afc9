// The bytes of one entry. Its header gives its size from the front, and its trailer gives the same
// size from the back. Neither says anything about another entry, so an edit never has to reach one.
//
//     Value                      Header           Payload            Trailer
//     integer from 0 to 127      the integer      nothing            size
//     string of 0 to 111 bytes   0x80 + length    the string         size
//     any other integer          0xef + width     two's complement   size
//     any other string           0xf7 + width,    the string         length,
//                                length                              0xf7 + width
//
// The size is that of the whole entry, in one byte. A width is the fewest bytes, from 1 to 8, that
// hold the integer or the length, lowest byte first.
//
// The readers are only given bytes that `write` made, or that `checked_size` has found to be the
// same. They would panic on an entry that ran past its block, so each caller proves that it has
// none.

import ./value { Value }

// The first header byte of each form after the tiny integers.
const short_string = 0x80
const wide_integer = 0xf0
const long_string = 0xf8

const widest_integer = long_string - 1
pub const max_short_length = wide_integer - short_string - 1

type Width = Int where 1 <= it <= 8

// Returns the number of bytes that `write` needs for this value.
internal fn size_of(item: Value) -> Size {
  claim never panics
  claim 2 <= result <= Size.max_items() + 18

  match item {
    :int(number) => if 0 <= number < short_string { 2 } else { 2 + integer_width(number) }
    :string(text) => if text.size <= max_short_length {
      2 + text.size
    } else {
      long_string_size(text.size, length_width(text.size))
    }
  }
}

// Fills `out` with the value's entry.
internal fn write(edit out: [u8], item: Value) {
  require out.size == size_of(item)

  claim never panics
  claim is_entry(out, item)

  last = out.size - 1
  match item {
    :int(number) => {
      if 0 <= number < short_string {
        out[0] = u8(number)
      } else {
        out[0] = u8(wide_integer + out.size - 3)
        store_low_bytes(edit out[1..last], number)
      }

      out[last] = u8(out.size)
    }
    :string(text) => if text.size <= max_short_length {
      write_short(edit out, text)
    } else {
      width = length_width(text.size)
      out[0] = u8(long_string + width - 1)
      store_low_bytes(edit out[1..1 + width], text.size)
      out[1 + width..last - width].copy_from(text)
      store_low_bytes(edit out[last - width..last], text.size)
      out[last] = out[0]
    }
  }
}

internal inline fn write_short(edit out: [u8], text: [u8]) {
  require text.size <= max_short_length, out.size == text.size + 2

  out[0] = u8(short_string + text.size)
  out[text.size + 1] = u8(out.size)
  out[1..text.size + 1].copy_from(text)
}

// The integers from 0 up to this have entries that fit in one 64-bit word.
pub const word_integer_limit = 1 << 47

// An integer's entry is the integer times `scale`, plus the header and the trailer in `frame`.
type Layout { frame: u64, scale: u16, size: WordSize }
type WordSize = u8 where 2 <= it <= 8

const layout_by_zeros: List<Layout> = List.filled_by(64, zeros => {
  if zeros >= 57 { return Layout { frame: 2 << 8, scale: 1, size: 2 } }
  size = min(64 - zeros, 47) / 8 + 3
  frame = u64(wide_integer + size - 3) | (u64(size) << (8 * (size - 1)))
  Layout { frame, scale: 256, size: u8(size) }
})

// Returns an integer's entry as the low bytes of a word, and its size. It takes no branch.
internal inline fn as_word(number: Int) -> (u64, WordSize) {
  require 0 <= number < word_integer_limit

  claim is_entry(result.0.le_bytes()[..result.1], :int(number))

  layout = layout_by_zeros[(u64(number) | 1).leading_zeros()]
  prove layout.size == size_of(:int(number))
  prove if number < 128 {
    layout.scale == 1 and layout.frame == 512
  } else {
    layout.scale == 256
      and layout.frame == u64(0xed + layout.size) | (u64(layout.size) << (8 * (layout.size - 1)))
  }

  ((u64(number) * layout.scale) | layout.frame, layout.size)
}

// Returns the value and the size of the entry that starts at `start`.
internal inline fn read(bytes: [u8], start: Int) -> (Value, Size) {
  require 0 <= start < bytes.size

  proved require can_read_after(bytes, start)
  claim never panics
  claim result == plain_read(bytes, start)

  // The only branch that's hard to predict is between strings and integers, which the caller would
  // take anyway. The next entry waits for this one's size, so that comes from no table.
  header = Int(bytes[start])
  length = header ^ short_string
  prove length == if header < short_string { header + short_string } else { header - short_string }
  if length <= max_short_length {
    return (:string(part_of(bytes, start + 1, length)), length + 2)
  }

  if header < widest_integer and start <= bytes.size - 8 {
    proof if header >= wide_integer {
      word_holds_integer(
        bytes.load_le64(start),
        bytes[start + 1..].load_le64_padded(),
        header - wide_integer + 1,
      )
    }

    Shifts { left, right } = shifts_by_header[header]
    number = Int.wrap(bytes.load_le64(start) <<% left) >> right
    prove if header < short_string { number == header } by {
      // A tiny integer is the low byte of the word.
      prove left == 56 and right == 56
    }

    prove if header >= wide_integer {
      number == load_signed(bytes, start + 1, header - wide_integer + 1)
    }

    return (:int(number), max(header - (wide_integer - 3), 2))
  }

  plain_read(bytes, start)
}

// What takes an integer out of the word that starts with its header.
type Shifts { left: Shift, right: Shift }
type Shift = u8 where it < 64

const shifts_by_header: List<Shifts> = List.filled_by(widest_integer, header => {
  if header < wide_integer { return Shifts { left: 56, right: 56 } }
  width = header - wide_integer + 1
  Shifts { left: u8(56 - 8 * width), right: u8(64 - 8 * width) }
})

// Reads an entry of any form, wherever it lies.
fn plain_read(bytes: [u8], start: Int) -> (Value, Size) {
  require 0 <= start < bytes.size

  proved require can_read_after(bytes, start)
  claim never panics

  header = Int(bytes[start])
  if header < short_string { return (:int(header), 2) }

  payload = start + 1
  if header < wide_integer {
    length = header - short_string
    return (:string(part_of(bytes, payload, length)), 2 + length)
  }

  if header < long_string {
    width = header - wide_integer + 1
    return (:int(load_signed(bytes, payload, width)), 2 + width)
  }

  width = header - long_string + 1
  length = load_length(bytes, payload, width)
  (:string(part_of(bytes, payload + width, length)), long_string_size(length, width))
}

// A table finds these sizes without a branch, which would be hard to predict in a mixed list.
const size_by_header: List<u8> = List.filled_by(long_string, header => {
  if header < short_string { return 2 }
  u8(if header < wide_integer { 2 + header - short_string } else { 3 + header - wide_integer })
})

// Returns the size of the entry that starts at `start`.
internal inline fn size_after(bytes: [u8], start: Int) -> Size {
  require 0 <= start < bytes.size

  proved require can_read_after(bytes, start)
  claim never panics

  header = Int(bytes[start])
  if header < long_string { return size_by_header[header] }
  width = header - long_string + 1
  long_string_size(load_length(bytes, start + 1, width), width)
}

// Returns the size of the entry that ends just before `end`.
internal inline fn size_before(bytes: [u8], end: Int) -> Size {
  require 0 < end <= bytes.size

  proved require can_read_before(bytes, end)
  claim never panics

  trailer = Int(bytes[end - 1])
  if trailer < long_string { return trailer }
  width = trailer - long_string + 1
  long_string_size(load_length(bytes, end - 1 - width, width), width)
}

// Returns the size of the entry that any bytes start with, or none unless it's all there and is
// byte for byte what a list would hold for its value.
internal inline fn checked_size(bytes: [u8]) -> Size? {
  claim never panics
  claim if result is some(size) {
    can_read_after(bytes, 0)
      and starts_with_entry(bytes, read(bytes, 0).0)
      and size == size_of(read(bytes, 0).0)
  }

  claim every item: Value {
    if starts_with_entry(bytes, item) { result == size_of(item) }
  } by {
    entry_is_readable(bytes, 0, size_of(item), item)
  }

  if not is_safe_to_read(bytes) { return none }
  (item, size) = read(bytes, 0)

  // Any other form of a value is longer than the right one.
  if size > bytes.size or size != size_of(item) or not has_right_trailer(bytes[..size]) {
    return none
  }

  proof read_is_entry(bytes, item, size)
  if item is :string(_) and item.stored() is :int(_) { none } else { size }
}

inline fn is_safe_to_read(bytes: [u8]) -> Bool {
  claim never panics
  claim result == can_read_after(bytes, 0)

  header = Int(bytes.first() else return false)
  if header < long_string {
    return header >= wide_integer or header - short_string < bytes.size
  }

  width = header - long_string + 1
  unused_bits = 64 - 8 * width
  length = (bytes[1..].load_le64_padded() <<% unused_bits) >> unused_bits
  width < bytes.size and length < u64(bytes.size - width)
}

inline fn has_right_trailer(bytes: [u8]) -> Bool {
  last = bytes.size - 1
  if bytes[0] < long_string { return bytes[last] == bytes.size }
  width = Int(bytes[0]) - long_string + 1
  bytes[last] == bytes[0] and bytes[last - width..last] == bytes[1..1 + width]
}

inline fn part_of(bytes: [u8], at: Int, size: Size) -> [u8] {
  bytes.slice(at, at + size) else panic("an entry runs past its block")
}

fn long_string_size(length: Size, width: Width) -> Size { length + 2 * (1 + width) }

fn integer_width(number: Int) -> Width {
  // It's the fewest bytes that hold the number.
  claim every width in 1..=8 {
    (result <= width) == (-(1 << (8 * width - 1)) <= number < 1 << (8 * width - 1))
  }

  magnitude = if number < 0 { ~number } else { number }
  magnitude.bit_width() / 8 + 1  // This leaves room for the sign bit.
}

fn length_width(length: Size) -> Width {
  require length > 0

  claim every width in 1..=8 { (result <= width) == (length < 1 << (8 * width)) }

  length.bit_width().ceil_div(8)
}

fn store_low_bytes(edit out: [u8], number: Int) {
  require out.size <= 8

  claim has_low_bytes(out, 0, out.size, number)

  for at in 0..out.size { out[at] = u8.wrap(number >> (8 * at)) }
}

// These two load a whole word, and shift away the bytes that lie past the number.
inline fn load_signed(bytes: [u8], at: Int, width: Width) -> Int {
  claim every number: Int {
    if has_low_bytes(bytes, at, width, number) and integer_width(number) == width {
      result == number
    }
  }

  unused_bits = 64 - 8 * width
  Int.wrap(bytes[at..].load_le64_padded() <<% unused_bits) >> unused_bits
}

fn load_length(bytes: [u8], at: Int, width: Width) -> Size {
  claim every length: Size {
    if length > 0 and has_low_bytes(bytes, at, width, length) and length_width(length) == width {
      result == length
    }
  } by {
    if length > 0 {
      low_bytes_give_length(bytes[at..].load_le64_padded(), length, width)
    }
  }

  if at < 0 or at + width > bytes.size { panic("a length runs past its block") }
  unused_bits = 64 - 8 * width
  found = (bytes[at..].load_le64_padded() <<% unused_bits) >> unused_bits
  if found > u64(bytes.size) { panic("a string is longer than its block") }
  Int(found)
}

// The rest of this file is only for the proofs.

// Whether these bytes are the value's entry, as the table at the top describes it.
pub spec fn is_entry(bytes: [u8], item: Value) -> Bool {
  last = bytes.size - 1
  bytes.size == size_of(item) and match item {
    :int(number) => bytes[last] == bytes.size
      and if 0 <= number < 128 {
        bytes[0] == number
      } else {
        bytes[0] == 0xef + integer_width(number)
          and has_low_bytes(bytes, 1, integer_width(number), number)
      }
    :string(text) => if text.size <= 111 {
      bytes[0] == 0x80 + text.size and bytes[1..last] == text and bytes[last] == bytes.size
    } else {
      width = length_width(text.size)
      bytes[0] == 0xf7 + width
        and has_low_bytes(bytes, 1, width, text.size)
        and bytes[1 + width..last - width] == text
        and has_low_bytes(bytes, last - width, width, text.size)
        and bytes[last] == 0xf7 + width
    }
  }
}

// Whether some bytes start with the entry that a list would hold for this value.
pub spec fn starts_with_entry(bytes: [u8], item: Value) -> Bool {
  size_of(item) <= bytes.size and is_entry(bytes[..size_of(item)], item) and item.is_stored()
}

// Whether the header at `start` sends a reader only to bytes that are there.
pub spec fn can_read_after(bytes: [u8], start: Int) -> Bool {
  opaque

  claim if result { 0 <= start < bytes.size <= Size.max_items() }

  if not 0 <= start < bytes.size <= Size.max_items() { return false }
  header = Int(bytes[start])
  if short_string <= header < wide_integer { return start + header - short_string < bytes.size }
  if header < long_string { return true }
  width = header - long_string + 1
  start + width < bytes.size and start + width + length_at(bytes, start + 1, width) < bytes.size
}

// The same for the trailer just before `end`.
pub spec fn can_read_before(bytes: [u8], end: Int) -> Bool {
  opaque

  claim if result { 0 < end <= bytes.size <= Size.max_items() }

  if not 0 < end <= bytes.size <= Size.max_items() { return false }
  width = Int(bytes[end - 1]) - long_string + 1
  width < 1 or width < end and length_at(bytes, end - 1 - width, width) <= bytes.size
}

spec fn length_at(bytes: [u8], at: Int, width: Width) -> Int {
  require 0 <= at <= bytes.size <= Size.max_items()

  Int((bytes[at..].load_le64_padded() <<% (64 - 8 * width)) >> (64 - 8 * width))
}

spec fn has_low_bytes(bytes: [u8], at: Int, width: Int, number: Int) -> Bool {
  0 <= at and at + width <= bytes.size and every k in 0..8 {
    if k < width { bytes[at + k] == u8.wrap(number >> (8 * k)) }
  }
}

proof fn low_bytes_give_length(word: u64, length: Size, width: Width) {
  require length > 0

  claim if length_width(length) == width and every k in 0..8 {
    if k < width { u8.wrap(word >> (8 * k)) == u8.wrap(length >> (8 * k)) }
  } {
    (word <<% (64 - 8 * width)) >> (64 - 8 * width) == u64(length)
  } by bits
}

proof fn word_holds_integer(word: u64, payload: u64, width: Int) {
  require 1 <= width <= 7

  claim if every k in 0..7 { u8.wrap(word >> (8 * k + 8)) == u8.wrap(payload >> (8 * k)) } {
    Int.wrap(word <<% (56 - 8 * width)) >> (64 - 8 * width)
      == Int.wrap(payload <<% (64 - 8 * width)) >> (64 - 8 * width)
  } by bits
}

proof fn shifts_keep_low_bytes(word: u64, width: Width) {
  spec unused_bits = 64 - 8 * width

  claim every k in 0..8 {
    if k < width {
      u8.wrap((Int.wrap(word <<% unused_bits) >> unused_bits) >> (8 * k))
          == u8.wrap(word >> (8 * k))
        and u8.wrap(((word <<% unused_bits) >> unused_bits) >> (8 * k)) == u8.wrap(word >> (8 * k))
    }
  } by bits
}

// Bytes that read as a value, and have its entry's size and trailer, are that entry.
proof fn read_is_entry(bytes: [u8], item: Value, size: Size) {
  require can_read_after(bytes, 0), plain_read(bytes, 0) == (item, size)
  require size <= bytes.size, size == size_of(item), has_right_trailer(bytes[..size])

  claim is_entry(bytes[..size], item)

  header = Int(bytes[0])
  match item {
    :int(number) => if header >= wide_integer {
      shifts_keep_low_bytes(bytes[1..].load_le64_padded(), header - wide_integer + 1)
      prove has_low_bytes(bytes, 1, header - wide_integer + 1, number)
    }
    :string(text) => if header >= long_string {
      shifts_keep_low_bytes(bytes[1..].load_le64_padded(), header - long_string + 1)
      prove has_low_bytes(bytes, 1, header - long_string + 1, text.size)
    }
  }
}

pub proof fn same_bytes(first: [u8], second: [u8], item: Value) {
  require is_entry(first, item), is_entry(second, item)

  claim first == second
}

pub proof fn entry_is_readable(bytes: [u8], start: Size, end: Size, item: Value) {
  require start <= end <= bytes.size <= Size.max_items(), is_entry(bytes[start..end], item)

  claim can_read_after(bytes, start), can_read_before(bytes, end)
  claim read(bytes, start) == (item, end - start)
  claim size_after(bytes, start) == end - start
  claim size_before(bytes, end) == end - start

  match item {
    :int(number) => if not 0 <= number < 128 {
      prove has_low_bytes(bytes, start + 1, integer_width(number), number)
      prove load_signed(bytes, start + 1, integer_width(number)) == number
    }
    :string(text) => if text.size > 111 {
      width = length_width(text.size)
      prove has_low_bytes(bytes, start + 1, width, text.size)
      prove has_low_bytes(bytes, end - 1 - width, width, text.size)
      low_bytes_give_length(bytes[start + 1..].load_le64_padded(), text.size, width)
      low_bytes_give_length(bytes[end - 1 - width..].load_le64_padded(), text.size, width)
      prove load_length(bytes, start + 1, width) returns _
      prove load_length(bytes, end - 1 - width, width) returns _
      prove if load_length(bytes, start + 1, width) returns found { found == text.size }
      prove if load_length(bytes, end - 1 - width, width) returns found { found == text.size }
    }
  }
}
