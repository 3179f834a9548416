// Why a realigned item's move belongs next to those of the items after it.

part of aligned

// The same change, with only the items after the realigned one counted as following the edit.
spec fn rest_of<T: Owned>(change: Change<T>) -> Change<T> {
  Change { ..change, first: change.first + 1 }
}

// Whether `own` is for the change's first item, whose alignment is all that has changed.
spec fn is_own_move<T: Owned>(own: Move, change: Change<T>) -> Bool {
  rest_of(change).is_possible()
    and change.added() == 0
    and change.keeps_shapes()
    and change.keeps_first(change.first)
    and own.index == change.first
    and own.count == 1
    and own.old_offset == offset_of(change.before, own.index)
    and own.new_offset == offset_of(change.after, own.index)
    and own.size == change.after[own.index].size
}

// The items after it are pushed or drawn as far as it went, which is a multiple of its looser
// alignment.
proof fn own_shift<T: Owned>(own: Move, change: Change<T>) {
  spec shift = own.new_offset - own.old_offset
  spec (was, now) = (change.before[own.index], change.after[own.index])

  require is_own_move(own, change)

  claim shift == change.shift(own.index) and shift == change.drift(own.index + 1)
  claim own.new_offset + own.size == end_before(change.after, own.index + 1)
  claim min(was.power(), now.power()) <= shift.trailing_zeros()
  claim if shift != 0 { change.has_move(own) }

  end_of_one_more(change.after, own.index, 0)
  realigning_is_rounded(end_before(change.after, own.index), was.power(), now.power())
}

// An item that's pushed as far as the realigned one, and goes another distance, is stricter.
proof fn own_move_divides<T: Owned>(own: Move, change: Change<T>, later: Move) {
  spec shift = own.new_offset - own.old_offset

  require is_own_move(own, change), rest_of(change).has_move(later)
  require change.drift(later.index) == shift, later.new_offset - later.old_offset != shift

  claim change.divides(own, later)

  own_shift(own, change)
  rest = rest_of(change)
  unfold rest.has_move(later)
  rest.ends_of(later.index)
  if change.after[later.index].power() <= shift.trailing_zeros() {
    rest.carries(later.index, later.index + 1, shift)
  }
}

proof fn moves_are_still_true<T: Owned>(change: Change<T>, moves: [Move]) {
  require rest_of(change).has_moves(moves)

  claim every move in moves { change.has_move(move) }
}

proof fn nothing_moves<T: Owned>(own: Move, change: Change<T>, moves: [Move]) {
  require is_own_move(own, change), rest_of(change).has_moves(moves)
  require own.new_offset == own.old_offset

  claim moves.size == 0 and change.has_moves(moves)

  if moves.size > 0 { rest_of(change).moves_begin_at_edit(moves) }
}

// The position of the move that's nearest to the realigned item, if there are any.
spec fn nearest_to(own: Move, moves: [Move]) -> Int {
  if is_forward(own) { moves.size - 1 } else { 0 }
}

proof fn own_move_is_apart<T: Owned>(own: Move, change: Change<T>, moves: [Move], all: [Move]) {
  spec shift = own.new_offset - own.old_offset
  spec nearest = nearest_to(own, moves)

  require is_own_move(own, change), shift != 0
  require rest_of(change).has_moves(moves), rest_of(change).needs_each(moves)
  require moves.size == 0 or moves[nearest].new_offset - moves[nearest].old_offset != shift
  require all == if shift > 0 { moves + [own] } else { [own] + moves }

  claim change.has_moves(all) and change.needs_each(all)

  own_shift(own, change)
  moves_are_still_true(change, moves)
  if moves.size > 0 {
    rest_of(change).moves_begin_at_edit(moves)
    own_move_divides(own, change, moves[nearest])
  }

  prove is_reported(own.index, all)
  prove every index in own.index + 1..change.after.size {
    change.shift(index) == 0 or is_reported(index, all)
  }

  prove are_in_copying_order(all)
}

proof fn own_move_is_shared<T: Owned>(own: Move, change: Change<T>, moves: [Move], both: Move) {
  spec shift = own.new_offset - own.old_offset
  spec nearest = nearest_to(own, moves)
  spec all = moves.with_item_at(nearest, both)

  require is_own_move(own, change), shift != 0, moves.size > 0
  require rest_of(change).has_moves(moves), rest_of(change).needs_each(moves)
  require moves[nearest].new_offset - moves[nearest].old_offset == shift
  require both.index == own.index, both.count == moves[nearest].count + 1
  require both.old_offset == own.old_offset, both.new_offset == own.new_offset
  require both.new_offset + both.size == moves[nearest].new_offset + moves[nearest].size

  claim change.has_moves(all) and change.needs_each(all)

  own_shift(own, change)
  moves_are_still_true(change, moves)
  rest_of(change).moves_begin_at_edit(moves)
  unfold change.has_move(moves[nearest])
  prove change.has_move(both)
  if moves.size > 1 {
    second = moves[if shift > 0 { nearest - 1 } else { 1 }]
    prove adjoin(moves[nearest], second) and rest_of(change).divides(moves[nearest], second)
    rest_of(change).ends_of(second.index - 1)
    own_move_divides(own, change, second)
  }

  prove is_reported(own.index, all)
  prove every index in own.index + 1..change.after.size {
    change.shift(index) == 0 or is_reported(index, all)
  } by {
    prove rest_of(change).shift(index) == change.shift(index)
  }

  prove are_in_copying_order(all)
}
