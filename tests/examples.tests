import aligned { Item, Sequence, TooLarge }

// Makes a sequence from sizes and alignments. Each item's value is its first index.
fn sequence_of(shapes: [(Int, Int)]) -> Sequence<Int> {
  var sequence = Sequence<Int>.new()
  for value, (size, alignment) in shapes { sequence.push(Item { size, alignment, value }) }
  sequence
}

fn offsets(sequence: Sequence<Int>) -> List<Int> {
  List.filled_by(sequence.count(), index => sequence.offset(index))
}

test "an empty sequence takes no space" {
  sequence = sequence_of([])
  expect sequence.count() == 0 and sequence.end() == 0
}

test "each item gets the least padding that its alignment allows" {
  sequence = sequence_of([(3, 1), (4, 4), (8, 8), (1, 1), (2, 16)])
  expect offsets(sequence) == [0, 4, 8, 16, 32]
  expect sequence.placement(4).padding == 15
  expect sequence.end() == 34
}

test "an empty item is still aligned" {
  expect offsets(sequence_of([(1, 1), (0, 8), (1, 1)])) == [0, 8, 8]
}

test "the items can end at the largest Int, and no later" {
  var sequence = sequence_of([(1, 1), ((1 << 62) - 1, 1 << 62)])
  expect sequence.end() == Int.max_value()
  expect sequence.push(Item { size: 1, alignment: 1, value: 2 }) fails TooLarge {}
  expect sequence.push(Item { size: 0, alignment: 2, value: 2 }) fails TooLarge {}
  sequence.push(Item { size: 0, alignment: 1, value: 2 })
  expect offsets(sequence) == [0, 1 << 62, Int.max_value()]
}
