// Values for generated tests, and the rules on blocks, which several modules' tests share.

import sim
import ./value { Value }

// Each sample takes a label, so that an entry in the wrong place shows.
pub type Sample = tiny | wide(Int) | digits(Int) | short(Length) | long(u8)
pub type Length = Int where 0 <= it <= 20

// A model's entry. It's text even for an integer, which is how the spec says to restore one.
pub fn Sample.text(self, label: Size) -> Text {
  match self {
    :tiny => "{label % 128}"
    :wide(number) | :digits(number) => "{number}"
    :short(length) => "s{label}".repeat(length)[..length]
    :long(length) => "l{label}" + "x".repeat(length)
  }
}

// The value to give a list, for a text that this sample made.
pub fn Sample.value(self, text: Str) -> Value {
  match self {
    :tiny | :wide(_) => :int(text.to_int() else panic("the sample printed an integer"))
    :digits(_) | :short(_) | :long(_) => :string(text)
  }
}

// Checks rules 5 and 6 of NOTES.md, given each block's entries and bytes.
pub fn expect_sound_blocks(blocks: [(Int, Int)], limit: Int) {
  for at, (entries, bytes) in blocks {
    expect entries >= 1
    expect bytes <= limit or entries == 1
    if at > 0 { expect F64(blocks[at - 1].1 + bytes) > 0.75 * F64(limit) }
  }
}

// Checks that a List is at most three quarters free, beyond the four items that it starts with. It
// doesn't tell its capacity, but has to allocate when it's asked for more. So this may grow it.
pub fn expect_little_spare_room<T>(edit items: List<T>) {
  expect sim.bytes_allocated(() => items.reserve_exact(3 * items.size + 5)) > 0
}
