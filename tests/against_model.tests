import aligned { Item, Sequence }
import random
import ./model { Model }

// Strict alignments are rare, as in a real file, so that a change can travel a long way.
fn random_item(edit rng: random.Rng, value: Int) -> Item<Int> {
  alignment = 1 << (1 + rng.below(1 << 12)).trailing_zeros()
  Item { size: rng.below(20), alignment, value }
}

test "a long sequence is laid out as the model's is" {
  var rng = random.new(each(1, 2)), sequence = Sequence<Int>.new(), model = Model {}
  for value in 0..5000 {
    item = random_item(edit rng, value)
    sequence.push(item)
    model.items.push(item)
  }

  model.expect_same_layout(sequence)
}
