test printed_integer {
  "0"                    => 0
  "7"                    => 7
  "-12"                  => -12
  "9223372036854775807"  => Int.max_value()
  "-9223372036854775808" => Int.min_value()
}

test "text that an integer wouldn't restore stays a string" {
  text = each(
    "",
    "-",
    "+1",
    "01",
    "00",
    "-0",
    "-01",
    " 1",
    "1 ",
    "1.0",
    "1e3",
    "1_000",
    "0x1f",
    "--1",
    "١",
    "9223372036854775808",
    "-9223372036854775809",
    "18446744073709551617",
  )

  expect Value.string(text).stored() == :string(text)
}

test "a printed integer is stored as that integer" (number: Int) {
  expect Value.string("{number}").stored() == :int(number)
}

test "every short mix of signs and digits comes back as it was" {
  alphabet = "-+019 ".bytes
  var texts: List<List<u8>> = [[]]
  for _ in 0..4 {
    texts = texts.flat_map(text => alphabet.map(byte => concat([text, [byte]])))
    for text in texts { expect Value.string(text).stored().bytes() == text }
  }
}

test "any bytes come back as they were" (text: List<u8>) {
  expect Value.string(text).stored().bytes() == text
}

test "a value prints without quotes" { expect "{Value.int(-3)} {Value.string("tea")}" == "-3 tea" }

test "any one byte among digits is judged as the plain rule judges it" {
  digits = "9081726354453627180".bytes[..each(1..=19)]
  for at in 0..digits.size {
    var text = copy digits
    for byte in 0..256 {
      text[at] = u8(byte)
      expect printed_integer(text) == plain_printed_integer(text)
    }
  }
}

test "numbers of every length are read" (number: Int) {
  printed = "{number}".trim_prefix("-")
  for size in 1..=printed.size {
    expect printed_integer(printed[..size]) == printed[..size].to_int()
  }
}
