// What an entry holds, and the rule for when text is stored as an integer.

// An integer, or a string of any bytes. A string is borrowed, so reading one from a list copies
// nothing.
pub type Value = int(Int) | string([u8])

// For display. Bytes that aren't UTF-8 print as U+FFFD, so use `bytes` for the exact string.
pub Value is Shown {
  fn text(self) -> Text {
    match self {
      :int(number) => "{number}"
      :string(bytes) => bytes.utf8_lossy()
    }
  }
}

// Returns a copy of the string, or the integer in decimal. For a value that was read from a list,
// these are exactly the bytes of the string that was put there.
pub fn Value.bytes(self) -> List<u8> {
  claim if self is :int(number) { result == "{number}".bytes }
  claim if self is :string(bytes) { result == bytes }

  match self {
    :int(number) => {
      var digits = List<u8>()
      digits.extend_number(number, 10)
      digits
    }
    :string(bytes) => copy bytes
  }
}

// Returns the value as a list stores it, and so as it will read back.
pub inline fn Value.stored(self) -> Value {
  claim never panics
  claim result.is_stored()
  claim if @is_stored() { result == self }
  claim result.bytes() == @bytes()
  claim if self is :int(_) { result == self }
  claim every number: Int {
    if self == :string("{number}") { result == :int(number) }
  }

  if self is :string(bytes) and printed_integer(bytes) is some(number) {
    :int(number)
  } else {
    self
  }
}

// Whether a list may hold this value: it isn't a string that some integer prints as.
pub spec fn Value.is_stored(self) -> Bool {
  opaque

  every number: Int { self != :string("{number}") }
}

// Returns the integer that prints as exactly this text, if there is one. Words, counts and Unix
// times are settled here, without a loop or a call.
pub inline fn printed_integer(text: [u8]) -> Int? {
  claim never panics
  claim result == plain_printed_integer(text)

  first = try text.first()
  if first > '9' { return none }
  if first >= '1' {
    if text.size <= 3 { return up_to_3_digits(text) }
    if text.size == 10 { return ten_digits(text) }
    if text.size <= 8 { return up_to_8_digits(text) }
  } else if first == '0' {
    return if text.size == 1 { 0 } else { none }
  }

  plain_printed_integer(text)
}

// What the first and the middle digit are worth, by the number of digits. A digit that's also the
// last counts only as that.
const first_worth: [Int; 4] = [0, 0, 10, 100]
const middle_worth: [Int; 4] = [0, 0, 0, 10]

inline fn up_to_3_digits(text: [u8]) -> Int? {
  require 1 <= text.size <= 3, '0' <= text[0] <= '9'

  claim result == text.to_int() by { unfold value_of_digits(text, 10) 4 }

  middle = text[text.size >> 1] ^ '0'
  last = text[text.size - 1] ^ '0'
  if middle > 9 or last > 9 { return none }
  (Int(text[0]) - '0') * first_worth[text.size] + Int(middle) * middle_worth[text.size] + last
}

// The longer numbers are read as a word with a digit in each byte, the first in the lowest.
const ascii_zeros: u64 = 0x3030_3030_3030_3030

inline fn up_to_8_digits(text: [u8]) -> Int? {
  require 4 <= text.size <= 8, '0' <= text[0] <= '9'

  claim result == text.to_int()

  rest = text.size - 4
  word = u64(text.load_le32(0)) | (u64(text.load_le32(rest)) << (8 * rest))
  digits = (word ^ ascii_zeros) <<% (64 - 8 * text.size)
  prove every k in 0..8 {
    byte_of(digits, k) == if k < 8 - text.size { 0 } else { Int(text[k + text.size - 8] ^ '0') }
  } by {
    cases text.size
  }

  proof word_spells(digits, text)
  if non_digits(digits) == 0 { number_of(digits) } else { none }
}

inline fn ten_digits(text: [u8]) -> Int? {
  require text.size == 10, '0' <= text[0] <= '9'

  claim result == text.to_int()

  second = text[1]
  digits = text.load_le64(2) ^ ascii_zeros
  proof word_spells(digits, text[2..])
  proof two_more_digits(text)
  if not second.is_digit() or non_digits(digits) != 0 { return none }
  (10 * Int(text[0]) + second - 11 * '0') * 100_000_000 + number_of(digits)
}

// Returns 0 only if every byte is at most 9.
inline fn non_digits(digits: u64) -> u64 {
  claim (result == 0) == every k in 0..8 { byte_of(digits, k) <= 9 } by bits

  ((digits +% 0x7676_7676_7676_7676) | digits) & 0x8080_8080_8080_8080
}

// Each product joins neighboring lanes into one of twice the width, and drops what overflows.
inline fn number_of(digits: u64) -> Int {
  claim if every k in 0..8 { byte_of(digits, k) <= 9 } { result == value_of_word(digits) }

  pairs = ((digits *% (1 + (10 << 8))) >> 8) & 0x00ff_00ff_00ff_00ff
  fours = ((pairs *% (1 + (100 << 16))) >> 16) & 0x0000_ffff_0000_ffff
  Int((fours *% (1 + (10_000 << 32))) >> 32)
}

// The rule itself, for any text.
fn plain_printed_integer(text: [u8]) -> Int? {
  claim if result is some(number) { "{number}".bytes == text } by {
    one_decimal(text)
    one_decimal(text[min(1, text.size)..])
  }

  first = try text.first()

  // Parsing also accepts "+1", "01" and "-0", none of which is how an integer prints.
  is_plain = match first {
    '1'..='9' => true
    '0' => text.size == 1
    '-' => text.get(1) is some('1'..='9')
    else => false
  }

  if is_plain { text.to_int() } else { none }
}

// The rest of this file is only for the proofs.

spec fn byte_of(word: u64, at: Int) -> Int { Int(u8.wrap(word >> (8 * at))) }

spec fn value_of_word(digits: u64) -> Int {
  10_000_000 * byte_of(digits, 0)
    + 1_000_000 * byte_of(digits, 1)
    + 100_000 * byte_of(digits, 2)
    + 10_000 * byte_of(digits, 3)
    + 1000 * byte_of(digits, 4)
    + 100 * byte_of(digits, 5)
    + 10 * byte_of(digits, 6)
    + byte_of(digits, 7)
}

// A word that holds a text's bytes, after some zeros, has its digits and its value.
proof fn word_spells(digits: u64, text: [u8]) {
  require 4 <= text.size <= 8
  require every k in 0..8 {
    byte_of(digits, k) == if k < 8 - text.size { 0 } else { Int(text[k + text.size - 8] ^ '0') }
  }

  claim (every k in 0..8 { byte_of(digits, k) <= 9 }) == (every c in text { '0' <= c <= '9' })

  claim if every c in text { '0' <= c <= '9' } {
    value_of_word(digits) == value_of_digits(text, 10)
  }
}

proof fn two_more_digits(text: [u8]) {
  require text.size == 10

  claim value_of_digits(text, 10)
    == (10 * digit_of(text[0]) + digit_of(text[1])) * 100_000_000 + value_of_digits(text[2..], 10)
}
