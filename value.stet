// What an entry holds, and the rule for when text is stored as an integer.

// An integer, or a string of any bytes. A string is borrowed, so reading one from a list copies
// nothing.
pub type Value = int(Int) | string([u8])

// For display. Bytes that aren't UTF-8 print as U+FFFD, so use `bytes` for the exact string.
pub Value is Shown {
  fn text(self) -> Text {
    match self {
      :int(number) => "{number}"
      :string(bytes) => bytes.utf8_lossy()
    }
  }
}

// Returns a copy of the string, or the integer in decimal. For a value that was read from a list,
// these are exactly the bytes of the string that was put there.
pub fn Value.bytes(self) -> List<u8> {
  claim if self is :int(number) { result == "{number}".bytes }
  claim if self is :string(bytes) { result == bytes }

  match self {
    :int(number) => {
      var digits = List<u8>()
      digits.extend_number(number, 10)
      digits
    }
    :string(bytes) => copy bytes
  }
}

// Returns the value as a list stores it, and so as it will read back.
pub fn Value.stored(self) -> Value {
  claim result.bytes() == @bytes()
  claim if self is :int(_) { result == self }
  claim every number: Int {
    if self == :string("{number}") { result == :int(number) }
  }

  if self is :string(bytes) and printed_integer(bytes) is some(number) {
    :int(number)
  } else {
    self
  }
}

// Returns the integer that prints as exactly this text, if there is one.
fn printed_integer(text: [u8]) -> Int? {
  claim if result is some(number) { "{number}".bytes == text } by {
    one_decimal(text)
    one_decimal(text[min(1, text.size)..])
  }

  first = try text.first()

  // Parsing also accepts "+1", "01" and "-0", none of which is how an integer prints.
  is_plain = match first {
    '1'..='9' => true
    '0' => text.size == 1
    '-' => text.get(1) is some('1'..='9')
    else => false
  }

  if is_plain { text.to_int() } else { none }
}
