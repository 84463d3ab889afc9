// The values that a cache and queue server is sent, in an order that a processor can't predict.

import packlist { Value }
import random

const pool_size = 1 << 19

pub type Traffic { pool: List<Value> }

// Returns a line for each value: a third each of small counts, timestamps and words, and a long
// string once in a thousand.
pub fn any_text(edit rng: random.Rng) -> List<u8> {
  var text = List<u8>()
  for _ in 0..pool_size {
    match if rng.below(1000) == 0 { 3 } else { rng.below(3) } {
      0 => text.extend_number(rng.below(10.pow(1 + rng.below(3))), 10)
      1 => text.extend_number(1_700_000_000 + rng.below(100_000_000), 10)
      2 => add_letters(edit text, 3 + rng.below(22), edit rng)
      else => add_letters(edit text, 100 + rng.below(4901), edit rng)
    }

    text.push('\n')
  }

  text
}

fn add_letters(edit text: List<u8>, count: Int, edit rng: random.Rng) {
  for _ in 0..count { text.push(u8('a' + rng.below(26))) }
}

// Four numbers in five stay as text.
pub fn Traffic.new(text: [u8], edit rng: random.Rng) -> Traffic {
  var pool = List<Value>()
  for line in text.split('\n') {
    pool.push(if rng.below(5) == 0 and line.to_int() is some(n) { :int(n) } else { :string(line) })
  }

  Traffic { pool }
}

pub fn Traffic.get(self, turn: Size) -> Value { @pool[turn % pool_size] }

// A number that depends on the value, for checksums.
pub fn weight(item: Value) -> Int {
  match item {
    :int(number) => number
    :string(text) => text.size
  }
}
