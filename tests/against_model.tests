import aligned { Bytes, Item, Placement, Sequence }
import random
import ./helpers { Mix, Power, with_model }
import ./model { SingleEdit, make_edit, edit_both }

const usual = Mix { size_limit: 20, power_limit: 12 }

test "a long sequence is laid out as the model's is" {
  var rng = random.new(each(1, 2))
  (sequence, model) = with_model(usual.numbered_items(edit rng, 5000))
  model.expect_same_layout(sequence)
}

test "each_in visits just the items that it's asked for" {
  var rng = random.new(3)
  (sequence, model) = with_model(usual.numbered_items(edit rng, 600))
  all = model.placements().map(placement => (placement, model.items[placement.index].value))
  for index in 0..=600 {
    for count in [0, rng.below(601 - index), 600 - index] {
      var visited = List<(Placement, Int)>()
      sequence.each_in(index, count, (placement, value) => visited.push((placement, value)))
      expect visited == all[index..index + count]
    }
  }
}

// The value has to be one that no item has yet.
fn random_edit(edit rng: random.Rng, count: Size, value: Int) -> SingleEdit {
  if count > 0 and rng.below(5) == 0 {
    :realign(rng.below(count), 1 << rng.below(8))
  } else if count == 0 or rng.below(2) == 0 {
    :insert(rng.below(count + 1), usual.item(edit rng, value))
  } else if rng.below(2) == 0 {
    :remove(rng.below(count))
  } else {
    :resize(rng.below(count), rng.below(40))
  }
}

test "edits to a long sequence give the model's moves" {
  var rng = random.new(each(4, 5))
  var (sequence, model) = with_model(usual.numbered_items(edit rng, each(0, 300, 3000)))
  for step in 0..250 {
    edit_both(edit sequence, edit model, random_edit(edit rng, sequence.count(), -1 - step))
  }

  model.expect_same_layout(sequence)
}

test "a sequence is emptied from the front, from the back or at random" {
  var rng = random.new(6)
  var (sequence, model) = with_model(usual.numbered_items(edit rng, 1500))
  side = each("front", "back", "any")
  for last in reverse 0..1500 {
    index = if side == "front" { 0 } else if side == "back" { last } else { rng.below(last + 1) }
    edit_both(edit sequence, edit model, :remove(index))
    if last % 20 == 0 { model.expect_same_layout(sequence) }
  }
}

// The short generated sequences below have one leaf, so they never join large summaries.
test "a long sequence stays exact when it's close to the largest Int" {
  var rng = random.new(each(0..8))
  var (sequence, model) = with_model(usual.numbered_items(edit rng, 600))
  for step in 0..375 {
    index = rng.below(sequence.count())
    room = Int.max_value() - sequence.end()
    change: SingleEdit = match rng.below(5) {
      0 => :insert(index, Item { size: room >> rng.below(3), alignment: 1, value: -1 - step })
      1 => :insert(index, Item { size: 1, alignment: 1 << rng.below(63), value: -1 - step })
      2 => :resize(index, sequence.placement(index).size + room)
      3 => :realign(index, 1 << rng.below(63))
      else => :remove(index)
    }

    edit_both(edit sequence, edit model, change)
  }

  model.expect_same_layout(sequence)
}

// Sizes and alignments go up to the largest, so that many of these edits don't fit.
type Step = insert(u8, Bytes, Power) | resize(u8, Bytes) | realign(u8, Power) | remove(u8)

test "any edits leave the model's layout, and one that's refused changes nothing" (steps: [Step]) {
  var (sequence, model) = with_model([])
  for value, step in steps {
    count = sequence.count()
    change: SingleEdit = match step {
      :insert(pick, size, power) => {
        item = Item { size, alignment: 1 << power, value }
        :insert(Int(pick) % (count + 1), item)
      }
      _ if count == 0 => continue
      :resize(pick, size) => :resize(Int(pick) % count, size)
      :realign(pick, power) => :realign(Int(pick) % count, 1 << power)
      :remove(pick) => :remove(Int(pick) % count)
    }

    edit_both(edit sequence, edit model, change)
    model.expect_same_layout(sequence)
  }
}

test "every change of alignment among four small items gives the model's answers" {
  sizes = each([1, 1, 1, 1], [3, 0, 2, 1], [0, 5, 0, 0], [5, 2, 4, 3])
  for powers in 0..256 {
    (sequence, model) = with_model(List.filled_by(4, value => Item {
      size: sizes[value],
      alignment: 1 << ((powers >> (2 * value)) & 3),
      value,
    }))

    for index in 0..4 {
      for power in 0..5 {
        var changed = copy sequence, expected = copy model
        edit_both(edit changed, edit expected, :realign(index, 1 << power))
        expected.expect_same_layout(changed)
      }
    }
  }
}

// Each cell of the buffer holds the value of the item that was written there. Only an item's new
// cells are written, so all the rest have to be kept by the moves.
test "copying the moves in the order given loses nothing" {
  var rng = random.new(each(0..20)), sequence = Sequence<Int>.new(), buffer = List<Int>()
  for value in 1..=625 {
    change = random_edit(edit rng, sequence.count(), value)
    kept = if change is :resize(index, size) {
      min(size, sequence.placement(index).size)
    } else {
      0
    }

    moves = make_edit(edit sequence, change)
    buffer.grow_to(max(buffer.size, sequence.end()), 0)
    for move in moves {
      buffer.copy_items(move.old_offset, move.new_offset, move.size)
    }

    if change is :insert(index, _) | :resize(index, _) {
      at = sequence.placement(index)
      buffer[at.offset + kept..at.end()].fill(sequence.value(index))
    }

    sequence.each((at, owner) => {
      expect buffer[at.offset..at.end()].all(cell => cell == owner)
    })
  }
}

// 1,800 items take two levels of branches. The edits are close together, so that leaves fill up,
// run low and change their strictest item.
test "any mix of sizes and alignments gives the model's answers" (seed: u32) {
  var rng = random.new(seed)
  mix = Mix {
    size_limit: 1 << rng.below(18),
    power_limit: 1 + rng.below(16),
    is_tapered: false,
    rarity: 1 << rng.below(12),
  }

  var (sequence, model) = with_model(mix.numbered_items(edit rng, 1800))
  (place, inserts_in_4) = (rng.below(1800), rng.below(5))
  for step in 0..75 {
    index = min(place + rng.below(20), sequence.count() - 1)
    item = mix.item(edit rng, -1 - step)
    change: SingleEdit = if rng.below(5) == 0 {
      :realign(index, item.alignment)
    } else if rng.below(4) == 0 {
      :resize(index, item.size)
    } else if rng.below(4) < inserts_in_4 {
      :insert(index, item)
    } else {
      :remove(index)
    }

    edit_both(edit sequence, edit model, change)
  }

  model.expect_same_layout(sequence)
}
