// The values, lists and bytes that several modules' tests start from.

import codec
import ./entry
import ./packlist { BlockLimit, PackList }
import ./value { Value }

// Each sample takes a label, so that an entry in the wrong place shows.
pub type Sample = tiny | wide(Int) | digits(Int) | short(Length) | long(u8)
pub type Length = Int where 0 <= it <= 20

// Under such a limit, a few samples fill a block, and a long one may or may not fit.
pub type SmallLimit = BlockLimit where it <= 300

// A model's entry. It's text even for an integer, which is how the spec says to restore one.
pub fn Sample.text(self, label: Size) -> Text {
  match self {
    :tiny => "{label % 128}"
    :wide(number) | :digits(number) => "{number}"
    :short(length) => "s{label}".repeat(length)[..length]
    :long(length) => "l{label}" + "x".repeat(length)
  }
}

// The value to give a list, for a text that this sample made.
pub fn Sample.value(self, text: Str) -> Value {
  match self {
    :tiny | :wide(_) => :int(text.to_int() else panic("the sample printed an integer"))
    :digits(_) | :short(_) | :long(_) => :string(text)
  }
}

// The texts of 1 up to `count`.
pub fn numbers(count: Int) -> List<Text> { List.filled_by(count, at => "{at + 1}") }

pub fn list_of(texts: [Text], limit: BlockLimit) -> PackList {
  PackList.of(texts.map(text => Value.string(text)), limit)
}

// The bytes of a value's entry.
pub fn encoded(item: Value) -> List<u8> {
  var bytes = List.filled(entry.size_of(item), u8(0))
  entry.write(edit bytes, item)
  bytes
}

pub fn hex(text: Str) -> List<u8> {
  codec.from_hex(text.replace(" ", "")) else panic("that isn't hex")
}
