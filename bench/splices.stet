// Compares small splices with the same edits made entry by entry, over many limits, lengths, places
// and kinds of entry. This prints the times, and speed.tests checks the steps.

import packlist { BlockLimit, PackList }
import /test/support/splice_loads { Kind, Load, Place, Way }

// The best of five runs, in nanoseconds a round.
fn time(load: Load, start: PackList, way: Way) -> Int {
  rounds = load.rounds(500)
  var best = 1h
  for _ in 0..5 {
    var list = copy start
    before = Clock.monotonic()
    if load.run(edit list, way, rounds) < 0 { panic("sizes aren't negative") }
    best = min(best, Clock.monotonic() - before)
  }

  (best * 1000 / rounds).micros()
}

// The first number is how many times as long the splice takes, beside making its lists.
fn report(load: Load, start: PackList) {
  (spliced, plain) = (time(load, start, :splice), time(load, start, :entry_by_entry))
  making = time(load, PackList.new(), :just_make_lists)
  ratio = F64(spliced - making) / F64(plain)
  Console.print("{ratio.to_fixed(1)}  {spliced} ns, {plain} by entry, {making} to make  {load}")
}

fn main() {
  limits: List<BlockLimit> = [1, 8, 64, 2048, 65_535]
  shapes = [(0, 1), (1, 0), (1, 1), (1, 2), (2, 1), (0, 10), (0, 48), (48, 0), (48, 48), (1, 48)]
  for limit in limits {
    for kind in Kind.all {
      for size in if kind is :page { [500, 5000] } else { [500, 100_000] } {
        base = Load { limit, kind, size, place: :front, removed: 0, added: 0 }
        start = base.list()
        for place in Place.all {
          for (removed, added) in shapes { report(Load { ..base, place, removed, added }, start) }
        }
      }
    }
  }
}
