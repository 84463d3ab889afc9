import runtime

type Few = Size where it <= 48

// Steps measure work whatever the machine.
fn Load.steps(self, start: PackList, way: Way) -> Int {
  var list = copy start
  before = runtime.read(:test_steps) else panic("this is a test")
  _ = @run(edit list, way, @rounds(20))
  (runtime.read(:test_steps) else panic("this is a test")) - before
}

fn expect_cheap_splices(load: Load, start: PackList) {
  making = load.steps(PackList.new(), :just_make_lists)
  expect load.steps(start, :splice) - making <= 5 * load.steps(start, :entry_by_entry)
}

test "a small splice takes at most five times the steps of the same edit entry by entry" (
  limit: BlockLimit,
  kind: Kind,
  place: Place,
  removed: Few,
  added: Few,
  extra: u8,
) {
  load = Load { limit, kind, size: 200 + 10 * Int(extra), place, removed, added }
  if removed + added > 0 { expect_cheap_splices(load, load.list()) }
}

test "so does one that adds many entries for a few, at an end of a list of middling blocks" {
  limit: BlockLimit = each(200, 590)
  for place in [Place.front, :back] {
    for removed in [1, 8, 20, 36] {
      load = Load { limit, kind: :word, size: 200, place, removed, added: 45 }
      expect_cheap_splices(load, load.list())
    }
  }
}

test "so does one in a long list" {
  limit: BlockLimit = each(1, 64, 2048, 65_535)
  base = Load {
    limit,
    kind: each(Kind.counting, :mixed),
    size: 70_000,
    place: :front,
    removed: 0,
    added: 0,
  }

  start = base.list()
  for place in Place.all {
    for (removed, added) in [(0, 1), (1, 0), (1, 2), (0, 48), (48, 0), (48, 48)] {
      expect_cheap_splices(Load { ..base, place, removed, added }, start)
    }
  }
}
