import sim
import ./checks { expect_little_spare_room }

// Each block is filled with its own label, so that a block in the wrong place shows.
fn labeled_block(label: Int, count: Int) -> Block {
  var made = Block.new(64)
  for _ in 0..count { made.insert(0, :int(label)) }
  made
}

type Count = Int where 1 <= it <= 3
type Step = insert(u8, Count) | remove(u8) | grow(u8) | rotate(u8) | move(u8, u8, u8)

fn entries_in(blocks: [Block]) -> Int { blocks.sum(each => Int(each.count)) }

// Returns the slots in order, and checks that walking back visits the same ones.
fn slots_of(chain: Chain) -> List<Slot> {
  var slots = List<Slot>(), next: Slot? = if chain.count > 0 { Slot {} } else { none }
  while next is some(slot) {
    expect chain.before(slot) == slots.last()
    slots.push(slot)
    next = chain.after(slot)
  }

  slots
}

fn expect_matches(chain: Chain, model: [Block]) {
  slots = slots_of(chain)
  expect slots.map(slot => copy chain.block(slot).bytes()) == model.map(each => copy each.bytes())
  expect chain.has_several_blocks() == (model.size > 1)

  var index = 0
  for at, each in model {
    for in_block in 0..Int(each.count) {
      expect chain.locate(index + in_block) == (slots[at], in_block)
    }

    index += each.count
  }

  expect chain.count == index
  if model.last() is some(last) {
    expect chain.locate(index) == (slots[model.size - 1], Int(last.count))
  }

  expect chain.groups.all(group => 1 <= group.blocks.size <= chain.group_limit)
  for at in 1..chain.groups.size {
    expect chain.groups[at - 1].blocks.size + chain.groups[at].blocks.size > chain.group_limit / 2
  }
}

test "a chain agrees with a plain list of blocks" (steps: List<Step>) {
  var chain = Chain.new(64, group_limit: 4), model = List<Block>()
  for label, step in List.filled(each(0, 12), Step.insert(3, 2)) + steps {
    match step {
      :insert(pick, count) => {
        at = Int(pick) % (model.size + 1)
        chain.insert_block(entries_in(model[..at]), labeled_block(label, count))
        model.insert(at, labeled_block(label, count))
      }
      :remove(pick) => if model.size > 0 {
        at = Int(pick) % model.size
        expect chain.remove_block(slots_of(chain)[at]).bytes() == model.remove(at).bytes()
      }
      :grow(pick) => if model.size > 0 and model[Int(pick) % model.size].accepts(2) {
        at = Int(pick) % model.size
        chain.edit_block(slots_of(chain)[at], (edit target) => target.insert(0, 0, :int(0)))
        model[at].insert(0, :int(0))
      }
      :rotate(pick) => {
        at = Int(pick) % (model.size + 1)
        index = entries_in(model[..at])
        var rest = chain.splice(index, chain.count - index, Chain.new(64, group_limit: 4))
        expect_matches(chain, model[..at])
        expect_matches(rest, model[at..])
        expect_matches(rest.splice(rest.count, 0, chain), [])
        chain = rest
        model.rotate_left(at)
      }
      :move(pick, length, target) => {
        first = Int(pick) % (model.size + 1)
        end = first + Int(length) % (model.size - first + 1)
        blocks = copy model[first..end]
        moved = chain.splice(
          entries_in(model[..first]),
          entries_in(blocks),
          Chain.new(64, group_limit: 4),
        )

        model.remove_range(first, end)
        expect_matches(moved, blocks)
        expect_matches(chain, model)
        at = Int(target) % (model.size + 1)
        expect_matches(chain.splice(entries_in(model[..at]), 0, moved), [])
        model.replace_range(at, at, blocks)
      }
    }

    expect_matches(chain, model)
  }
}

test "groups are joined as a chain thins out" {
  var chain = Chain.new(64, group_limit: 8)
  for label in 0..400 { chain.insert_block(label, labeled_block(label, 1)) }
  expect chain.groups.size == 99

  // This keeps one block from each group.
  for kept in 0..100 {
    for _ in 0..3 { _ = chain.remove_block(chain.locate(kept).0) }
  }

  expect_matches(chain, List.filled_by(100, kept => labeled_block(4 * kept + 3, 1)))
  expect chain.groups.size <= 2 * 100 / 5
}

fn expect_little_spare_in(edit chain: Chain) {
  for edit group in chain.groups { expect_little_spare_room(edit group.blocks) }
  expect_little_spare_room(edit chain.groups)
}

type Loss = removals | one_splice | splices_forward | splices_backward

// test/memory.stet has to allow for the allocator's pages, which would hide a list or two.
test "a chain gives back the room of the blocks that it has lost" {
  group_limit = each(2, 32, 128)
  var chain = Chain.new(64, group_limit)
  for label in 0..128 { chain.insert_block(label, labeled_block(label, 1)) }
  first = each(0, 1, 9, 33)
  end = 128 - each(0, 1, 9, 33)
  nothing = Chain.new(64, group_limit)
  match each(Loss.all) {
    :removals => for _ in first..end { _ = chain.remove_block(chain.locate(first).0) }
    :one_splice => {
      var removed = chain.splice(first, end - first, nothing)
      expect_little_spare_in(edit removed)
    }
    :splices_forward => for _ in first..end { _ = chain.splice(first, 1, nothing) }
    :splices_backward => for at in reverse first..end { _ = chain.splice(at, 1, nothing) }
  }

  expect_little_spare_in(edit chain)
}

// A List with no spare room has to allocate for one more item.
test "trimming leaves no spare room in a chain's lists" {
  var chain = Chain.new(64, each(2, 32, 128))
  model = List.filled_by(200, label => labeled_block(label, 1))
  for at, each in model { chain.insert_block(at, each) }
  chain.trim_lists()
  expect_matches(chain, model)
  for edit group in chain.groups {
    expect sim.bytes_allocated(() => group.blocks.reserve_exact(1)) > 0
    expect sim.bytes_allocated(() => group.counts.insert(0, 0)) > 0
  }

  expect sim.bytes_allocated(() => chain.groups.reserve_exact(1)) > 0
  expect sim.bytes_allocated(() => chain.counts.insert(0, 0)) > 0
}
