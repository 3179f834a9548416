import aligned { Bytes, Edit, Item }
import random
import ./batch_model { batch_both }
import ./helpers { Mix, Power, sequence_of, with_model }
import ./model { edit_both }

fn random_mix(edit rng: random.Rng) -> Mix {
  Mix { size_limit: 2 + rng.below(1 << rng.below(18)), power_limit: rng.below(13) }
}

// The edits may be crowded into a few indexes, and some resizes keep the size.
fn random_batch(edit rng: random.Rng, mix: Mix, items: [Item<Int>]) -> List<Edit<Int>> {
  from = rng.below(items.size + 1)
  width = 1 + rng.below(min(items.size + 1 - from, 1 << rng.below(14)))
  List.filled_by(rng.below(1 << rng.below(9)), _ => {
    index = from + rng.below(width)
    match if index == items.size { 0 } else { rng.below(6) } {
      0 | 1 => :insert(index, mix.item(edit rng))
      2 => :resize(index, rng.below(mix.size_limit))
      3 => :resize(index, items[index].size)
      else => :remove(index)
    }
  })
}

fn try_batches(edit rng: random.Rng, count: Size, batches: Size) {
  mix = random_mix(edit rng)
  var (sequence, model) = with_model(mix.items(edit rng, count))
  for _ in 0..batches {
    batch_both(edit sequence, edit model, random_batch(edit rng, mix, model.items))
  }

  model.expect_same_layout(sequence)
}

test "batches on a short sequence give the model's answers" (seed: u32) {
  var rng = random.new(seed)
  try_batches(edit rng, count: rng.below(70), batches: 8)
}

// 2,000 items take two levels of branches.
test "batches on a long sequence give the model's answers" {
  var rng = random.new(each(0..20))
  try_batches(edit rng, count: 2000, batches: 10)
}

test "batches go by the alignments that items have been given since they were added" {
  var rng = random.new(each(0..10)), mix = random_mix(edit rng)
  var (sequence, model) = with_model(mix.items(edit rng, 2000))
  for _ in 0..5 {
    for _ in 0..5 {
      edit_both(
        edit sequence,
        edit model,
        :realign(rng.below(sequence.count()), 1 << rng.below(16)),
      )
    }

    batch_both(edit sequence, edit model, random_batch(edit rng, mix, model.items))
  }

  model.expect_same_layout(sequence)
}

test "every batch of three edits on three items gives the model's answers" {
  var choices = List<Edit<Int>>()
  for index in 0..=3 {
    choices.push(:insert(index, Item { size: index, alignment: 8 >> index, value: -1 - index }))
    if index == 3 { break }
    choices.push(:remove(index))
    for size in [0, 1, 3] { choices.push(:resize(index, size)) }
  }

  alignments = each([1, 1, 1], [1, 2, 4], [4, 1, 2])
  items = List.filled_by(3, value => Item { size: 1, alignment: alignments[value], value })
  for first in choices {
    for second in choices {
      for third in choices {
        var (sequence, model) = with_model(items)
        batch_both(edit sequence, edit model, [first, second, third])
        model.expect_same_layout(sequence)
      }
    }
  }
}

test "a batch of one edit has that edit's moves" (seed: u32) {
  var rng = random.new(seed), mix = random_mix(edit rng)
  var sequence = sequence_of(mix.items(edit rng, 100))
  for _ in 0..30 {
    var twin = copy sequence
    (index, item) = (rng.below(sequence.count()), mix.item(edit rng))
    match rng.below(3) {
      0 => expect twin.edit_all([:insert(index, item)]).patch.moves == sequence.insert(index, item)
      1 => expect twin.edit_all([:resize(index, item.size)]).patch.moves
        == sequence.resize(index, item.size)
      else => expect twin.edit_all([:remove(index)]).patch.moves == sequence.remove(index).1
    }
  }
}

// A batch may grow some items by all that it takes from others, and the last bytes decide.
test "a batch near the largest Int is refused just if its final layout doesn't fit" (seed: u32) {
  var rng = random.new(seed), mix = random_mix(edit rng)
  var (sequence, model) = with_model(mix.items(edit rng, rng.below(200)))
  for _ in 0..8 {
    var edits = List<Edit<Int>>(), room = Int.max_value() - sequence.end()
    for index, item in model.items {
      if max(item.size, item.alignment) < 1 << 40 or rng.below(3) == 0 { continue }
      edits.push(if rng.below(2) == 0 { :remove(index) } else { :resize(index, 0) })
      room += item.size
    }

    for value in 0..1 + rng.below(3) {
      (index, size) = (rng.below(model.items.size + 1), room >> rng.below(2))
      room -= size
      alignment = 1 << (rng.below(2) * rng.below(63))
      is_insert = index == model.items.size or rng.below(2) == 0
      edits.push(
        if is_insert {
          :insert(index, Item { size, alignment, value })
        } else {
          :resize(index, size)
        }
      )
    }

    rng.shuffle(edit edits)
    batch_both(edit sequence, edit model, edits)
    model.expect_same_layout(sequence)
  }
}

// Sizes and alignments go up to the largest. `finish` ends one batch and begins the next.
type Step = insert(u8, Bytes, Power) | resize(u8, Bytes) | remove(u8) | finish

test "any batches leave the model's layout, and a refused one changes nothing" (steps: List<Step>) {
  var (sequence, model) = with_model([]), edits = List<Edit<Int>>()
  for value, step in steps + [:finish] {
    count = sequence.count()
    match step {
      :finish => {
        batch_both(edit sequence, edit model, edits.take())
        model.expect_same_layout(sequence)
      }
      :insert(pick, size, power) =>
        edits.push(:insert(Int(pick) % (count + 1), Item { size, alignment: 1 << power, value }))
      _ if count == 0 => {}
      :resize(pick, size) => edits.push(:resize(Int(pick) % count, size))
      :remove(pick) => edits.push(:remove(Int(pick) % count))
    }
  }
}
