import aligned { Edit, Gap, Item, Move, Patch, Sequence, TooLarge }
import ./helpers { numbered }

// If an edit or a lookup visited the items one by one, this would take 10^11 steps and time out.
test "an edit that moves half a million items is quick" {
  set_time_limit(120s)
  count = 500_000
  var sequence = numbered(List.filled(count, (13, 16)))
  for _ in 0..100_000 {
    size = 16 * count - 3
    expect sequence.insert(0, Item { size: 1, alignment: 1, value: -1 })
      == [Move { index: 1, count, old_offset: 0, new_offset: 16, size }]

    expect sequence.offset(count) == 16 * count
    expect sequence.find(16 * count) == :item(sequence.placement(count))
    expect sequence.remove(0).1 == [Move { index: 0, count, old_offset: 16, new_offset: 0, size }]
  }
}

// There's a gap before each of the million, so looking at them all would time out too.
test "an edit that moves a million items has one gap, and finds it quickly" {
  set_time_limit(120s)
  count = 1_000_000
  var sequence = numbered([(1, 1)] + List.filled(count, (3, 4)))
  for _ in 0..50_000 {
    expect sequence.resize_with_gaps(0, 5) == Patch {
      moves: [Move { index: 1, count, old_offset: 4, new_offset: 8, size: 4 * count - 1 }],
      gaps: [Gap { offset: 5, size: 3, next_index: 1 }],
    }

    expect sequence.resize_with_gaps(0, 1).gaps == [Gap { offset: 1, size: 3, next_index: 1 }]
  }
}

// A branch has 16 bits for the number of items before a child's strictest, and 32 for their size.
test "a move begins at the right item, however far into a subtree that is" {
  set_time_limit(120s)
  (strict, size) = each((170_000, 1), (3000, 1 << 25))
  var sequence =
    numbered(List.filled_by(strict + 100, index => (size, if index == strict { 4 } else { 1 })))
  end = strict * size
  for index in [0, strict / 2, strict - 100] {
    expect sequence.resize(index, size + 1) == [
      Move { index: strict, count: 100, old_offset: end, new_offset: end + 4, size: 100 * size },
      Move {
        index: index + 1,
        count: strict - index - 1,
        old_offset: (index + 1) * size,
        new_offset: (index + 1) * size + 1,
        size: (strict - index - 1) * size,
      },
    ]

    _ = sequence.resize(index, size)
  }
}

fn million_words() -> Sequence<Int> { numbered(List.filled(1_000_000, (4, 4))) }

// If it visited the items that move, this would take 10^11 steps and time out.
test "a change of alignment that moves a million items is quick" {
  set_time_limit(120s)
  var words = million_words()
  move = Move { index: 1, count: 999_999, old_offset: 4, new_offset: 256, size: 3_999_996 }
  for _ in 0..50_000 {
    expect words.realign_with_gaps(1, 256)
      == Patch { moves: [move], gaps: [Gap { offset: 4, size: 252, next_index: 1 }] }

    expect words.end() == 4_000_252
    expect words.realign_with_gaps(1, 4)
      == Patch { moves: [Move { ..move, old_offset: 256, new_offset: 4 }], gaps: [] }

    // With an alignment this large, it has to work out whether the later items would fit.
    expect words.realign_with_gaps(1, 1 << 62).moves.size == 1
    expect words.realign_with_gaps(1, 4).moves.size == 1
  }
}

test "a batch among a million items only reports what has moved in the end" {
  set_time_limit(120s)
  words = million_words()
  var near = copy words, far = copy words, spread = copy words
  expect near.edit_all([:resize(0, 8), :remove(1)]).patch.moves == []
  expect far.edit_all([:resize(0, 8), :remove(999_998)]).patch.moves
    == [Move { index: 1, count: 999_997, old_offset: 4, new_offset: 8, size: 3_999_988 }]

  edits = List.filled_by(100_000, k => Edit<Int>.resize(10 * k, 8))
  expect spread.end_after(edits) == 4_400_000
  outcome = spread.edit_all(edits)
  moves = outcome.patch.moves
  expect moves.size == 100_000 and spread.end() == 4_400_000
  expect moves[0]
    == Move { index: 999_991, count: 9, old_offset: 3_999_964, new_offset: 4_399_964, size: 36 }
  expect moves[99_999] == Move { index: 1, count: 10, old_offset: 4, new_offset: 8, size: 40 }

  // A search through the edits one by one would take 10^10 steps.
  for index in 0..1_000_000 by 5 { expect outcome.renumbering.new_index(index) == index }
}

// If a batch or a question visited the items between its edits, this would take 10^11 steps.
test "a batch that moves a million items is quick, and so is asking about it" {
  set_time_limit(120s)
  var sequence = million_words()
  for round in 0..25_000 {
    edits: List<Edit<Int>> = [
      :remove(999_999),
      :insert(0, Item { size: 1, alignment: 1, value: -1 - round }),
    ]
    expect sequence.end_after(edits + [:resize(999_998, Int.max_value())]) fails TooLarge {}
    expect sequence.end_after(edits) == 4_000_000
    expect sequence.edit_all(edits).patch.moves
      == [Move { index: 1, count: 999_999, old_offset: 0, new_offset: 4, size: 3_999_996 }]

    _ = sequence.edit_all([
      :remove(0),
      :insert(1_000_000, Item { size: 4, alignment: 4, value: 0 }),
    ])
  }
}

// Each of these is the worst case for a sort or a list that takes its entries one at a time.
test "a batch of many edits is quick in any order, and at one index" {
  set_time_limit(120s)
  count = 200_000
  var sequence = Sequence<Int>.new()
  _ = sequence.edit_all(List.filled_by(count, value => Edit<Int>.insert(0, Item {
    size: 1,
    alignment: 1,
    value,
  })))

  removed = sequence.edit_all(List.filled_by(count, k => Edit<Int>.remove(count - 1 - k))).removed
  expect removed.map(item => item.value) == List.filled_by(count, value => value)
}
