import aligned { Item, Placement, Sequence }
import random
import ./model { Model }

// Strict alignments are rare, as in a real file, so that a change can travel a long way.
fn random_item(edit rng: random.Rng, value: Int) -> Item<Int> {
  alignment = 1 << (1 + rng.below(1 << 12)).trailing_zeros()
  Item { size: rng.below(20), alignment, value }
}

fn random_layout(edit rng: random.Rng, count: Size) -> (Sequence<Int>, Model) {
  var sequence = Sequence<Int>.new(), model = Model {}
  for value in 0..count {
    item = random_item(edit rng, value)
    sequence.push(item)
    model.items.push(item)
  }

  (sequence, model)
}

test "a long sequence is laid out as the model's is" {
  var rng = random.new(each(1, 2))
  (sequence, model) = random_layout(edit rng, 5000)
  model.expect_same_layout(sequence)
}

test "each_in visits just the items that it's asked for" {
  var rng = random.new(3)
  (sequence, model) = random_layout(edit rng, 600)
  all = model.placements().map(placement => (placement, model.items[placement.index].value))
  for index in 0..=600 {
    for count in [0, rng.below(601 - index), 600 - index] {
      var visited = List<(Placement, Int)>()
      sequence.each_in(index, count, (placement, value) => visited.push((placement, value)))
      expect visited == all[index..index + count]
    }
  }
}
