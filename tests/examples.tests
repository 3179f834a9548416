import aligned { Gap, Item, Move, Patch, Sequence, TooLarge }
import sim
import tasks
import ./helpers { Ticket, numbered, sequence_of, ticket }

fn offsets(sequence: Sequence<Int>) -> List<Int> {
  List.filled_by(sequence.count(), index => sequence.offset(index))
}

test "an empty sequence takes no space" {
  sequence = numbered([])
  expect sequence.count() == 0 and sequence.end() == 0
  expect sequence.find(0) == :outside
}

test "each item gets the least padding that its alignment allows" {
  sequence = numbered([(3, 1), (4, 4), (8, 8), (1, 1), (2, 16)])
  expect offsets(sequence) == [0, 4, 8, 16, 32]
  expect sequence.placement(4).padding == 15
  expect sequence.end() == 34
}

test "an empty item is still aligned" {
  expect offsets(numbered([(1, 1), (0, 8), (1, 1)])) == [0, 8, 8]
}

test "the items can end at the largest Int, and no later" {
  var sequence = numbered([(1, 1), ((1 << 62) - 1, 1 << 62)])
  expect sequence.end() == Int.max_value()
  expect sequence.push(Item { size: 1, alignment: 1, value: 2 }) fails TooLarge {}
  expect sequence.push(Item { size: 0, alignment: 2, value: 2 }) fails TooLarge {}
  sequence.push(Item { size: 0, alignment: 1, value: 2 })
  expect offsets(sequence) == [0, 1 << 62, Int.max_value()]
}

test "a refusal says what the limit is" {
  var sequence = numbered([(Int.max_value(), 1)])
  var text = "accepted"
  sequence.push(Item { size: 1, alignment: 1, value: 1 }) catch refusal { text = "{refusal}" }
  expect text == "the items would take more than 9223372036854775807 bytes"
}

test "an offset in padding isn't attributed to an item" {
  sequence = numbered([(3, 1), (4, 8)])
  expect sequence.find(each(0..3)) == :item(sequence.placement(0))
  expect sequence.find(each(3..8)) == :padding(Gap { offset: 3, size: 5, next_index: 1 })
  expect sequence.find(each(8..12)) == :item(sequence.placement(1))
  expect sequence.find(each(Int.min_value(), -1, 12, Int.max_value())) == :outside
}

test "an empty item is never found, though its padding is" {
  sequence = numbered([(0, 1), (1, 1), (0, 4), (0, 1), (1, 1), (0, 8)])
  expect sequence.find(0) == :item(sequence.placement(1))
  expect sequence.find(3) == :padding(Gap { offset: 1, size: 3, next_index: 2 })
  expect sequence.find(4) == :item(sequence.placement(4))
  expect sequence.find(7) == :padding(Gap { offset: 5, size: 3, next_index: 5 })
  expect sequence.find(8) == :outside
}

data Stopped { index: Int }

test "each stops at its closure's first failure" {
  sequence = numbered([(1, 1), (9, 1), (9, 1)])
  expect sequence.each((at, _) => if at.size > 5 {
    fail Stopped { index: at.index }
  }) fails Stopped { index: 1 }
}

test "each_in stops at its closure's first failure" {
  sequence = numbered(List.filled(200, (3, 4)))
  var visited = List<Int>()
  expect sequence.each_in(100, 50, (at, _) => {
    visited.push(at.offset)
    if at.index == 120 { fail Stopped { index: at.index } }
  }) fails Stopped { index: 120 }

  expect visited == List.filled_by(21, k => 400 + 4 * k)
}

test "an insert's moves stop where padding absorbs it" {
  var sequence = numbered([(4, 4), (4, 4), (4, 4), (8, 16), (4, 4)])
  expect sequence.insert(1, Item { size: 2, alignment: 1, value: 9 })
    == [Move { index: 2, count: 2, old_offset: 4, new_offset: 8, size: 8 }]

  expect offsets(sequence) == [0, 4, 8, 12, 16, 24]
}

test "an insert into padding or at the end moves nothing" {
  var sequence = numbered([(1, 1), (4, 16)])
  expect sequence.insert(1, Item { size: 8, alignment: 8, value: 9 }) == []
  expect sequence.insert(3, Item { size: 8, alignment: 8, value: 9 }) == []
  expect offsets(sequence) == [0, 8, 16, 24]
}

test "one byte can move a distant item a long way, and forward moves come last first" {
  var sequence = numbered([(4, 1), (252, 4), (1, 256)])
  expect sequence.insert(0, Item { size: 1, alignment: 1, value: 9 }) == [
    Move { index: 3, count: 1, old_offset: 256, new_offset: 512, size: 1 },
    Move { index: 2, count: 1, old_offset: 4, new_offset: 8, size: 252 },
    Move { index: 1, count: 1, old_offset: 0, new_offset: 1, size: 4 },
  ]
}

test "an edit can have a move for every alignment" {
  var sequence = numbered(List.filled_by(63, power => (0, 1 << power)))
  expect sequence.insert(0, Item { size: 1, alignment: 1, value: 63 }).size == 63
  expect sequence.end() == 1 << 62
}

test "an insert that would push a later item out of range changes nothing" {
  var sequence = numbered([(1 << 62, 1), (0, 1 << 62)])
  expect sequence.insert(0, Item { size: 1, alignment: 1, value: 9 }) fails TooLarge {}
  expect offsets(sequence) == [0, 1 << 62]
}

test "a resize moves nothing until it outgrows its padding" {
  var sequence = numbered([(1, 1), (4, 16), (4, 4)])
  expect sequence.resize(0, each(1, 2, 16)) == []
  expect sequence.resize(0, 17)
    == [Move { index: 1, count: 2, old_offset: 16, new_offset: 32, size: 8 }]
}

test "backward moves come in order, and stop where padding absorbs them" {
  var sequence = numbered([(5, 1), (2, 1), (12, 4), (1, 64)])
  expect sequence.resize(0, 2) == [
    Move { index: 1, count: 1, old_offset: 5, new_offset: 2, size: 2 },
    Move { index: 2, count: 1, old_offset: 8, new_offset: 4, size: 12 },
  ]
}

test "a resize that doesn't fit changes nothing" {
  var sequence = numbered([(1, 1), (1, 1), (1, 1)])
  expect sequence.resize(1, Int.max_value() - each(0, 1)) fails TooLarge {}
  expect offsets(sequence) == [0, 1, 2]
  _ = sequence.resize(1, Int.max_value() - 2)
  expect sequence.end() == Int.max_value()
}

test "an alignment that doesn't fit changes nothing, and a looser one is accepted" {
  size = (1 << 62) + 1
  var sequence = numbered([(size, 1), (1, 1)])
  placements = [sequence.placement(0), sequence.placement(1)]
  expect sequence.realign_with_gaps(1, 1 << 62) fails TooLarge {}
  expect sequence.count() == 2
  for index, at in placements {
    expect sequence.placement(index) == at and sequence.value(index) == index
  }

  expect sequence.realign_with_gaps(1, 1 << 61) == Patch {
    moves: [Move { index: 1, count: 1, old_offset: size, new_offset: 3 << 61, size: 1 }],
    gaps: [Gap { offset: size, size: (1 << 61) - 1, next_index: 1 }],
  }
}

test "a new alignment can push a later item to the largest Int, and no further" {
  excess = each(0, 1)
  var sequence = numbered([(1, 1), (1, 1), (Int.max_value() - 5 + excess, 1)])
  if excess > 0 {
    expect sequence.realign_with_gaps(1, 4) fails TooLarge {}
    expect offsets(sequence) == [0, 1, 2] and sequence.placement(1).alignment == 1
  } else {
    _ = sequence.realign_with_gaps(1, 4)
    expect sequence.end() == Int.max_value()
  }
}

test "realigning panics on an index that's out of range, or an alignment that isn't a power of two" {
  sim.allow_panics(1)
  (index, alignment) = each((2, 4), (-1, 4), (1, 0), (1, 6), (1, Int.min_value()))
  expect tasks.isolated(() => {
    var sequence = numbered([(1, 1), (1, 1)])
    _ = sequence.realign_with_gaps(index, alignment)
  }) fails tasks.StopReport { .. }
}

// Each number comes from `each`, so that the compiler can't refuse the call.
test "a call panics on an index that's out of range, a negative size or a bad alignment" {
  sim.allow_panics(1)
  (call, n) = each(
    ("insert", 3),
    ("resize", 2),
    ("remove", 2),
    ("offset", 2),
    ("visit", 2),
    ("size", -1),
    ("alignment", 3),
  )
  expect tasks.isolated(() => {
    var sequence = numbered([(1, 1), (1, 1)])
    match call {
      "insert" => _ = sequence.insert_with_gaps(n, Item { size: 1, alignment: 1, value: 2 })
      "resize" => _ = sequence.resize_with_gaps(n, 1)
      "remove" => _ = sequence.remove_with_gaps(n)
      "offset" => _ = sequence.offset(n)
      "visit" => sequence.each_in(1, n, (_, _) => {})
      "size" => _ = sequence.resize_with_gaps(0, n)
      else => sequence.push(Item { size: 1, alignment: n, value: 2 })
    }
  }) fails tasks.StopReport { .. }
}

test "a value is edited in place" {
  var names =
    sequence_of(List.filled_by(100, n => Item { size: 3, alignment: 4, value: "item {n}" }))
  names.edit_value(70, (edit name) => name.add("!"))
  expect names.value(70) == "item 70!" and names.value(71) == "item 71"
  expect names.end() == 399
}

test "a removal frees the item's padding too" {
  var sequence = numbered([(1, 1), (4, 16), (2, 2), (1, 32)])
  (item, moves) = sequence.remove(1)
  expect item == Item { size: 4, alignment: 16, value: 1 }
  expect moves == [Move { index: 1, count: 1, old_offset: 20, new_offset: 2, size: 2 }]
  expect offsets(sequence) == [0, 2, 32]
}

test "a value needn't be one that can be copied" {
  var tickets = Sequence<Ticket>.new()
  _ = tickets.insert(0, ticket(7))
  _ = tickets.realign_with_gaps(0, 8)
  (item, _) = tickets.remove(0)
  expect item.value.number == 7 and tickets.count() == 0
}

test "values that own memory stay with their items, and a copy is separate" {
  var names = Sequence<Text>.new(), expected = List<Text>()
  for n in 0..2000 {
    _ = names.insert(n / 3, Item { size: n * n, alignment: 4, value: "item {n}" })
    expected.insert(n / 3, "item {n}")
  }

  var shorter = copy names
  for index in reverse 0..2000 by 2 { expect shorter.remove(index).0.value == expected[index] }
  for index in 0..2000 { names.edit_value(index, (edit name) => name.add("!")) }
  expect List.filled_by(2000, index => names.value(index) == expected[index] + "!").all(ok => ok)
  expect shorter.count() == 1000 and not shorter.value(0).ends_with("!")
}
