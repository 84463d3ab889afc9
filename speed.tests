// Tests of how much work a call takes. They count steps, which are the same on any machine.
// test/speed.stet checks real times.

import runtime
import tasks
import ./block
import ./packlist { BlockLimit, PackList }
import ./test/support/lists { counting_list }
import ./test/support/splice_loads { Kind, Load, Place, Way }

fn steps_of(work: fn()) -> Int {
  before = runtime.read(:test_steps) else panic("this is a test")
  work()
  (runtime.read(:test_steps) else panic("this is a test")) - before
}

type Layout = mixed | small_first | large_first

// The mixed list takes under 2 ms.
test "an index is found about as quickly in a lopsided list as in an even one" {
  layout = each(Layout.all)
  large = "x".repeat(40)
  var list = PackList.new(64)
  for at in 0..550_000 {
    is_large = match layout {
      :mixed => at % 11 == 0
      :small_first => at >= 500_000
      :large_first => at < 50_000
    }

    list.push_back(if is_large { :string(large) } else { :int(1) })
  }

  small = tasks.isolated(limits: tasks.Limits { cpu: :total(4ms) }, () => {
    var found = 0
    for index in 0..list.size() by 50 { found += Int(list.get(index) == :int(1)) }
    found
  })

  expect small == 10_000
}

type Reach =
  | get
  | insert
  | replace
  | remove
  | splice
  | walk_forward
  | walk_backward
  | cursor
  | cursor_moves
  | cursor_removal

// Gets to the entry that's `depth` from an end.
fn reach(edit list: PackList, how: Reach, side: block.Side, depth: Int) {
  index = if side is :front { depth } else { list.size() - 1 - depth }
  match how {
    :get => _ = list.get(index)
    :insert => list.insert(index, :int(1))
    :replace => list.replace(index, :int(1))
    :remove => list.remove(index)
    :splice => list.splice(index, 1, PackList.new())
    :walk_forward => _ = list.forward_from(index).first()
    :walk_backward => _ = list.backward_before(index + 1).first()
    :cursor => list.with_cursor(index, (edit cursor) => { _ = cursor.value() })
    :cursor_moves => list.with_cursor(
      if side is :front { 0 } else { list.size() },
      (edit cursor) => {
        while cursor.index() < index { cursor.move_next() }
        while cursor.index() > index { cursor.move_previous() }
      },
    )
    :cursor_removal => list.with_cursor(index, (edit cursor) => cursor.remove())
  }
}

// Walking over 300 entries takes more steps than this allows, whatever the machine.
fn expect_quick_ends(list: PackList, how: Reach) {
  for side in block.Side.all {
    for depth in [0, 1, 2, 10] {
      var edited = copy list

      // Splitting a full block is no part of reaching the entry, so that's done first.
      if how is :insert {
        reach(edit edited, :insert, side, depth)
        reach(edit edited, :remove, side, depth + Int(side is :back))
      }

      expect steps_of(() => reach(edit edited, how, side, depth)) <= 2500
    }
  }
}

// Returns a list that has been run as a queue, or as a feed, for so many rounds.
fn moved_on(size: Size, limit: BlockLimit, is_feed: Bool, rounds: Size) -> PackList {
  var list = counting_list(size, limit)
  for at in 0..rounds {
    if is_feed { list.push_front(:int(at % 100)) } else { list.push_back(:int(at % 100)) }
    list.remove(if is_feed { size } else { 0 })
  }

  list
}

type MiddlingLimit = BlockLimit where it <= 3000

test "an entry near either end takes few steps to reach" (
  limit: MiddlingLimit,
  how: Reach,
  is_feed: Bool,
  rounds: u8,
) {
  expect_quick_ends(moved_on(20 + 2 * Int(limit), limit, is_feed, rounds), how)
}

test "an entry near either end takes few steps to reach in the largest blocks, however full" {
  list = moved_on(each(30_000, 3 * 32_767 + 3), 65_535, each(false, true), each(0, 5, 32_764))
  for how in Reach.all { expect_quick_ends(list, how) }
}

type Few = Size where it <= 48

fn Load.steps(self, start: PackList, way: Way) -> Int {
  var list = copy start
  steps_of(() => { _ = @run(edit list, way, @rounds(20)) })
}

fn expect_cheap_splices(load: Load, start: PackList) {
  making = load.steps(PackList.new(), :just_make_lists)
  expect load.steps(start, :splice) - making <= 5 * load.steps(start, :entry_by_entry)
}

test "a small splice takes at most five times the steps of the same edit entry by entry" (
  limit: BlockLimit,
  kind: Kind,
  place: Place,
  removed: Few,
  added: Few,
  extra: u8,
) {
  load = Load { limit, kind, size: 200 + 10 * Int(extra), place, removed, added }
  if removed + added > 0 { expect_cheap_splices(load, load.list()) }
}

test "a small splice takes few steps to add many entries for a few at an end of middling blocks" {
  limit: BlockLimit = each(200, 590)
  for place in [Place.front, :back] {
    for removed in [1, 8, 20, 36] {
      load = Load { limit, kind: :word, size: 200, place, removed, added: 45 }
      expect_cheap_splices(load, load.list())
    }
  }
}

test "a small splice takes few steps in a long list" {
  limit: BlockLimit = each(1, 64, 2048, 65_535)
  base = Load {
    limit,
    kind: each(Kind.counting, :mixed),
    size: 70_000,
    place: :front,
    removed: 0,
    added: 0,
  }

  start = base.list()
  for place in Place.all {
    for (removed, added) in [(0, 1), (1, 0), (1, 2), (0, 48), (48, 0), (48, 48)] {
      expect_cheap_splices(Load { ..base, place, removed, added }, start)
    }
  }
}
