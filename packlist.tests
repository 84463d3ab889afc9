import sim
import ./checks { expect_matches, expect_tight }
import ./samples { Sample, SmallLimit, list_of }

// This lets checks.tests look inside a list.
pub fn storage_in(list: PackList) -> read Storage { list.entries }

test "a list holds strings and integers in order" {
  var list = PackList.of([:string("tea"), :int(3)])
  list.push_front(:int(-40))
  list.push_back(:string(""))
  list.insert(2, :string("milk"))
  list.replace(1, :string("coffee"))
  list.remove(3)
  expect_matches(list, ["-40", "coffee", "milk", ""])
  expect list.first() == :int(-40) and list.last() == :string("")
}

test "an empty list has no entries, blocks or buffer" {
  list = PackList.new()
  expect list.is_empty() and list.first() is none and list.last() is none
  expect list.get(Int.min_value()) is none and list.blocks().is_empty()
  expect list.block_limit() == 2048
  expect sim.bytes_allocated(() => { _ = PackList.new() }) == 0
}

test "every way of adding text stores it as an integer only if that restores it" {
  var list = PackList.of([:string("12"), :string("x"), :string("012")], each(1, 64))
  list.replace(1, :string("-5"))
  list.insert(3, :string("+5"))
  list.push_front(:string("0"))
  list.push_back(:string("-0"))
  expected: List<Value> = [
    :int(0),
    :int(12),
    :int(-5),
    :string("012"),
    :string("+5"),
    :string("-0"),
  ]
  for index, item in expected { expect list.get(index) == item }
}

type Way = insert | replace | cursor_insert | cursor_replace

test "digits become an integer wherever in a list they're put" {
  limit: BlockLimit = each(1, 16, 2048)
  way = each(Way.all)

  // A block of 16 bytes holds three of these. Emptying one leaves room for an insert inside it.
  for index in 0..9 {
    var model = List<Text>.filled(9, "tea")
    var list = list_of(model, limit)
    for at in [0, 3, 6] {
      list.replace(at, :string(""))
      model[at] = ""
    }

    match way {
      :insert => list.insert(index, :string("12"))
      :replace => list.replace(index, :string("12"))
      :cursor_insert => list.with_cursor(index, (edit cursor) => cursor.insert(:string("12")))
      :cursor_replace => list.with_cursor(index, (edit cursor) => cursor.replace(:string("12")))
    }

    if way is :insert | :cursor_insert { model.insert(index, "12") } else { model[index] = "12" }
    expect list.get(index) == :int(12)
    expect_matches(list, model, limit)
  }
}

test "both lists keep the limit after `take_all` or a splice, and grow within it" {
  texts = List.filled_by(each(0, 3, 20), at => "{at}")
  var source = list_of(texts, 8)
  var moved = if each(true, false) {
    source.take_all()
  } else {
    source.splice(0, texts.size, PackList.new(each(8, 2048)))
  }

  more = List.filled_by(20, at => "m{at}")
  for text in more {
    source.push_back(:string(text))
    moved.push_back(:string(text))
  }

  expect_matches(source, more, 8)
  expect_matches(moved, texts + more, 8)
}

test "a string needn't be UTF-8" {
  expect PackList.of([:string([0xff, 0, 0xf8])]).first() == :string([0xff, 0, 0xf8])
}

test "a short list allocates just one small buffer" {
  var list = PackList.new()
  expect sim.bytes_allocated(() => {
    list.push_back(:int(1))
    list.push_back(:string("tea"))
  }) == 64

  expect list.blocks() == [BlockUsage { entries: 2, bytes: 7 }]
}

test "a list that's made whole keeps the smallest buffer that holds it" {
  list = PackList.of([:int(1), :string("tea")])
  expect list.entries.block(Slot {}).buffer.size == 16
  expect_matches(list, ["1", "tea"])
}

test "a list becomes a chain as it grows, and one block again as it shrinks" {
  var list = PackList.new(8)
  for number in 0..9 { list.push_back(:int(number)) }
  expect list.blocks().map(each => each.entries) == [4, 4, 1]
  for index in reverse [1, 2, 3, 5, 6, 7] { list.remove(index) }
  expect list.blocks() == [BlockUsage { entries: 3, bytes: 6 }]
  expect_matches(list, ["0", "4", "8"], 8)
}

test "the largest block counts all of its entries" {
  list = PackList.of(List.filled(32_768, Value.int(1)), 65_535)
  expect list.blocks().map(each => each.entries) == [32_767, 1]
}

type Step =
  | push_front(Sample)
  | push_back(Sample)
  | insert(u8, Sample)
  | replace(u8, Sample)
  | remove(u8)
  | pop_front
  | pop_back
  | compact
  | set_limit(SmallLimit)

test "edits by index agree with a plain list" (steps: List<Step>) {
  var limit: BlockLimit = each(1, 8, 24, 200)
  var list = PackList.new(limit), model = List<Text>()
  for label, step in steps {
    match step {
      :push_front(sample) => {
        model.insert(0, sample.text(label))
        list.push_front(sample.value(model[0]))
      }
      :push_back(sample) => {
        model.push(sample.text(label))
        list.push_back(sample.value(model[model.size - 1]))
      }
      :insert(pick, sample) => {
        index = Int(pick) % (model.size + 1)
        model.insert(index, sample.text(label))
        list.insert(index, sample.value(model[index]))
      }
      :replace(pick, sample) => if model.size > 0 {
        index = Int(pick) % model.size
        model[index] = sample.text(label)
        list.replace(index, sample.value(model[index]))
      }
      :remove(pick) => if model.size > 0 {
        index = Int(pick) % model.size
        model.remove(index)
        list.remove(index)
      }
      :pop_front | :pop_back => if model.size > 0 {
        index = if step is :pop_front { 0 } else { model.size - 1 }
        model.remove(index)
        list.remove(index)
      }
      :compact => {
        list.compact()
        expect_tight(list, limit)
      }
      :set_limit(new_limit) => {
        limit = new_limit
        list.set_block_limit(limit)
      }
    }

    expect_matches(list, model, limit)
  }
}
