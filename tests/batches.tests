import aligned { Edit, Item, Move, Patch, Sequence, TooLarge }
import sim
import tasks
import ./helpers { Ticket, numbered, ticket }

fn sizes_and_values(sequence: Sequence<Int>) -> List<(Int, Int)> {
  List.filled_by(sequence.count(), index => (sequence.placement(index).size, sequence.value(index)))
}

const huge = 1 << 62

test "a batch that doesn't fit is refused, as asking says, and changes nothing" {
  var sequence = numbered([(huge, 1), (1, 1)])
  edits: List<Edit<Int>> = [
    :resize(1, huge),
    :remove(0),
    :insert(2, Item { size: huge, alignment: 1, value: 2 }),
  ]
  expect sequence.end_after(edits) fails TooLarge {}
  expect sequence.edit_all(edits) fails TooLarge {}
  expect sizes_and_values(sequence) == [(huge, 0), (1, 1)]
}

test "a batch that fits is accepted, though its first edit alone wouldn't be" {
  var sequence = numbered([(huge, 1), (1, 1)])
  edits: List<Edit<Int>> = [:resize(1, huge), :resize(0, 1)]
  expect sequence.end_after(edits[..1]) fails TooLarge {}
  expect sequence.end_after(edits) == huge + 1
  expect sequence.edit_all(edits).patch.moves
    == [Move { index: 1, count: 1, old_offset: huge, new_offset: 1, size: 1 }]
  expect sequence.end() == huge + 1
}

test "an item can grow into the room that a later one's alignment took" {
  var sequence = numbered([(1, 1), (0, huge)])
  _ = sequence.edit_all([:resize(0, Int.max_value()), :remove(1)])
  expect sizes_and_values(sequence) == [(Int.max_value(), 0)]
}

test "an empty batch changes nothing and lists nothing" {
  var sequence = numbered(List.filled(each(0, 1, 200), (3, 1)))
  before = sizes_and_values(sequence)
  expect sequence.end_after([]) == sequence.end()
  outcome = sequence.edit_all([])
  expect sizes_and_values(sequence) == before
  expect outcome.patch == Patch { moves: [], gaps: [] }
  expect outcome.writes == [] and outcome.removed == []
  for index in 0..before.size { expect outcome.renumbering.new_index(index) == index }
}

test "an index that's out of range panics, even in a batch that's too large" {
  sim.allow_panics(2)
  wrong: Edit<Int> =
    each(:insert(3, Item { size: 1, alignment: 1, value: 2 }), :resize(2, 1), :remove(2))
  edits: List<Edit<Int>> = [:resize(0, each(2, Int.max_value())), wrong]
  expect tasks.isolated(() => numbered([(1, 1), (1, 1)]).end_after(edits)) fails tasks.StopReport {
    ..,
  }

  expect tasks.isolated(() => {
    var sequence = numbered([(1, 1), (1, 1)])
    _ = sequence.edit_all(edits)
  }) fails tasks.StopReport { .. }
}

test "only an old item's index has a new one" {
  var sequence = numbered([(1, 1), (1, 1)])
  outcome = sequence.edit_all([:insert(2, Item { size: 1, alignment: 1, value: 2 })])
  sim.allow_panics(1)
  expect tasks.isolated(() => outcome.renumbering.new_index(2)) fails tasks.StopReport { .. }
}

test "a batch's values needn't be ones that can be copied" {
  var tickets = Sequence<Ticket>.new()
  tickets.push(ticket(7))
  edits: List<Edit<Ticket>> = [:insert(1, ticket(9)), :remove(0), :insert(0, ticket(8))]
  expect tickets.end_after(edits) == 2
  outcome = tickets.edit_all(edits)
  for item in take outcome.removed { tickets.push(item) }
  expect List.filled_by(3, index => tickets.value(index).number) == [8, 9, 7]
  expect outcome.renumbering.new_index(0) is none
}
