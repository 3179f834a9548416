import aligned { Gap, Item, Move, Patch, Sequence }

// If an edit or a lookup visited the items one by one, this would take 10^11 steps and time out.
test "an edit that moves half a million items is quick" {
  set_time_limit(120s)
  count = 500_000
  var sequence = Sequence<Int>.new()
  for value in 0..count { sequence.push(Item { size: 13, alignment: 16, value }) }

  for _ in 0..100_000 {
    size = 16 * count - 3
    expect sequence.insert(0, Item { size: 1, alignment: 1, value: -1 })
      == [Move { index: 1, count, old_offset: 0, new_offset: 16, size }]

    expect sequence.offset(count) == 16 * count
    expect sequence.find(16 * count) == :item(sequence.placement(count))
    expect sequence.remove(0).1 == [Move { index: 0, count, old_offset: 16, new_offset: 0, size }]
  }
}

// There's a gap before each of the million, so looking at them all would time out too.
test "an edit that moves a million items has one gap, and finds it quickly" {
  set_time_limit(120s)
  count = 1_000_000
  var sequence = Sequence<Int>.new()
  sequence.push(Item { size: 1, alignment: 1, value: -1 })
  for value in 0..count { sequence.push(Item { size: 3, alignment: 4, value }) }

  for _ in 0..50_000 {
    expect sequence.resize_with_gaps(0, 5) == Patch {
      moves: [Move { index: 1, count, old_offset: 4, new_offset: 8, size: 4 * count - 1 }],
      gaps: [Gap { offset: 5, size: 3, next_index: 1 }],
    }

    expect sequence.resize_with_gaps(0, 1).gaps == [Gap { offset: 1, size: 3, next_index: 1 }]
  }
}

// A branch has 16 bits for the number of items before a child's strictest, and 32 for their size.
test "a move begins at the right item, however far into a subtree that is" {
  set_time_limit(120s)
  (strict, size) = each((170_000, 1), (3000, 1 << 25))
  var sequence = Sequence<Int>.new()
  for value in 0..strict + 100 {
    alignment = if value == strict { 4 } else { 1 }
    sequence.push(Item { size, alignment, value })
  }

  end = strict * size
  for index in [0, strict / 2, strict - 100] {
    expect sequence.resize(index, size + 1) == [
      Move { index: strict, count: 100, old_offset: end, new_offset: end + 4, size: 100 * size },
      Move {
        index: index + 1,
        count: strict - index - 1,
        old_offset: (index + 1) * size,
        new_offset: (index + 1) * size + 1,
        size: (strict - index - 1) * size,
      },
    ]

    _ = sequence.resize(index, size)
  }
}
