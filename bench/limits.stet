// Shows what a block limit costs in memory, and in the time of a read. It takes one limit, so that
// each gets a process of its own.

import packlist { BlockLimit, PackList }
import random
import /test/support/lists { counting_list }
import ./meter { Meter }
import ./traffic { weight }

const million = 1_000_000

fn main() -> u8 {
  limit = BlockLimit.of(Env.args().first()?.to_int() else 0) else {
    Log.line("give a limit from 1 to 65535")
    return 2
  }

  var meter = Meter.new(), rng = random.new(0)
  var words = PackList.new(limit)
  meter.time("push 8-byte strings", 10 * million, () => {
    for _ in 0..10 * million { words.push_back(:string("abcdefgh")) }
    words.size()
  })

  counting = counting_list(million, limit)
  meter.time("get among 0 to 99", million, () => {
    var total = 0
    for _ in 0..million {
      total += weight(counting.get(rng.below(million)) else panic("in range"))
    }

    total
  })

  meter.finish(words.size())
  0
}
