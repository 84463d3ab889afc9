import ./samples { encoded }

// The bytes around an entry mustn't matter, whether or not there are any.
fn expect_round_trip(item: Value, before: [u8], after: [u8]) {
  size = size_of(item)
  bytes = concat([before, encoded(item), after])
  expect read(bytes, before.size) == (item, size)
  expect plain_read(bytes, before.size) == (item, size)
  expect size_after(bytes, before.size) == size
  expect size_before(bytes, before.size + size) == size
}

test "the format, worked by hand" {
  expect encoded(:int(0)) == [0x00, 2]
  expect encoded(:int(127)) == [0x7f, 2]
  expect encoded(:int(-1)) == [0xf0, 0xff, 3]
  expect encoded(:int(-128)) == [0xf0, 0x80, 3]
  expect encoded(:int(128)) == [0xf1, 0x80, 0x00, 4]
  expect encoded(:int(-129)) == [0xf1, 0x7f, 0xff, 4]
  expect encoded(:int(Int.min_value())) == [0xf7, 0, 0, 0, 0, 0, 0, 0, 0x80, 10]
  expect encoded(:string("")) == [0x80, 2]
  expect encoded(:string("hi")) == [0x82, 'h', 'i', 4]

  text = "x".repeat(300)
  expect encoded(:string(text[..111])) == concat([[0xef], text[..111], [113]])
  expect encoded(:string(text[..112])) == concat([[0xf8, 112], text[..112], [112, 0xf8]])
  expect encoded(:string(text)) == concat([[0xf9, 0x2c, 0x01], text, [0x2c, 0x01, 0xf9]])
}

test "integers read back on both sides of every power of two" {
  for bit in 0..63 {
    for number in [(1 << bit) - 1, 1 << bit, -(1 << bit), -(1 << bit) - 1] {
      expect_round_trip(:int(number), [], [])
      expect_round_trip(:int(number), [0xff], [u8(0xff); 8])
    }
  }

  expect_round_trip(:int(Int.max_value()), [], [])
  expect_round_trip(:int(Int.min_value()), [], [])
}

test "strings read back on both sides of every change of form" {
  length = each(0, 1, 111, 112, 255, 256, 65_535, 65_536, (1 << 24) - 1, 1 << 24)
  expect_round_trip(:string(List.filled(length, u8(0xf8))), [0xff], [])
}

test "any integer reads back" (number: Int, before: List<u8>, after: List<u8>) {
  expect_round_trip(:int(number), before, after)
}

test "any string reads back" (text: List<u8>, times: u8, before: List<u8>, after: List<u8>) {
  expect_round_trip(:string(text.repeat(times)), before, after)
}

test "an integer's word holds the bytes that `write` gives it" {
  for bit in 0..47 {
    for number in [(1 << bit) - 1, 1 << bit, (2 << bit) - 1] {
      (word, size) = as_word(number)
      expect word.le_bytes()[..size] == encoded(:int(number))
    }
  }
}
