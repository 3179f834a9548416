// Facts about how a shift travels through the items that follow an edit.

part of change

// A shift that's a multiple of every alignment in a range reaches each of its items unchanged.
pub proof fn Change.carries(self, from: Int, to: Int, shift: Word) {
  require @is_valid(), @first_untouched <= from <= to <= @after.size, shift == @drift(from)
  require every index in from..to { @after[index].power() <= shift.trailing_zeros() }
  decreases to

  claim every index in from..to { @shift(index) == shift }
  claim every index in from..to + 1 { @drift(index) == shift }

  if from < to {
    @carries(from, to - 1, shift)
    shift_passes(end_before(@before, @old_index(to - 1)), shift, @after[to - 1].power())
  }
}

pub proof fn Change.ends_of(self, index: Int) {
  require @is_valid(), @first_untouched <= index < @after.size

  claim identical(@after[index], @before[@old_index(index)])
  claim offset_of(@after, index) == aligned(end_before(@after, index), @after[index].power())
  claim offset_of(@before, @old_index(index))
    == aligned(end_before(@before, @old_index(index)), @after[index].power())
  claim end_before(@after, index + 1) == offset_of(@after, index) + @after[index].size
  claim @drift(index + 1) == @shift(index)
}

// The power of `alignment(index)`.
pub spec fn Change.power(self, index: Int) -> Int {
  if not (0 <= index < @after.size and 0 <= @old_index(index)) { return 0 }
  min(@after[index].power(), @before[@old_index(index)].power())
}

pub spec fn Change.is_possible(self) -> Bool {
  @is_valid() and fits_at(@before, 0, 0) and fits_at(@after, 0, 0)
}

pub proof fn Change.ends_fit(self, index: Int) {
  require @is_possible(), @first_movable <= index <= @after.size

  claim end_before(@after, index) <= Int.max_value()
  claim end_before(@before, @old_index(index)) <= Int.max_value()

  ends_are_in_order(@after, 0, index, 0)
  ends_are_in_order(@before, 0, @old_index(index), 0)
}

// Whether the moves, from first to last, are those of all the items from the edit up to an index.
pub spec fn Change.leads_up_to(self, moves: [Move], end: Int) -> Bool {
  opaque
  (every move in moves { @has_move(move) and is_forward(move) == is_forward(moves[0]) })
    and (every i in 1..moves.size {
      adjoin(moves[i - 1], moves[i]) and @divides(moves[i - 1], moves[i])
    })
    and (every index in @first_movable..end { is_reported(index, moves) })
    and if moves.last() is some(last) {
      last.index + last.count == end
    } else {
      end == @first_movable
    }
}

pub spec fn Change.may_follow(self, moves: [Move], move: Move) -> Bool {
  if moves.last() is some(last) {
    @divides(last, move) and is_forward(last) == is_forward(move)
  } else {
    true
  }
}

pub proof fn Change.one_more_move(self, moves: [Move], move: Move) {
  require @leads_up_to(moves, move.index), @has_move(move), @may_follow(moves, move)

  claim @leads_up_to(moves + [move], move.index + move.count)
}

pub proof fn Change.moves_are_complete(self, moves: [Move], end: Int, ordered: [Move]) {
  require @is_valid(), @leads_up_to(moves, end)
  require every index in end..@after.size { @shift(index) == 0 }
  require ordered == if moves.size > 1 and is_forward(moves[0]) { moves.reversed() } else { moves }

  claim @has_moves(ordered) and @needs_each(ordered)
}

pub proof fn Change.end_moves_with_item(self, index: Int) {
  require @is_valid(), @first_movable <= index < @after.size

  claim @after[index].size == @before[@old_index(index)].size
  claim end_before(@after, index + 1) == offset_of(@after, index) + @after[index].size
  claim @drift(index + 1) == @shift(index)
}

pub proof fn Change.shift_is_a_multiple(self, index: Int) {
  require @is_possible(), @first_untouched <= index < @after.size

  claim @after[index].power() <= @shift(index).trailing_zeros()
  claim @drift(index + 1) == @shift(index) and -Int.max_value() <= @shift(index) <= Int.max_value()

  @ends_of(index)
  @ends_fit(index + 1)
  power = @after[index].power()
  shift_is_rounded(end_before(@before, @old_index(index)), end_before(@after, index), power)
}

// Whether this is what a change to the whole sequence does to one node's items.
pub spec fn Change.is_part_of(self, whole: Change<T>, first: Int, start: Int) -> Bool {
  @is_possible()
    and whole.is_possible()
    and whole.first_untouched == first + @first_untouched
    and whole.first_movable == first + @first_movable
    and whole.added() == @added()
    and lies_at(@before, whole.before, first, start)
    and lies_at(@after, whole.after, first, start)
}

pub proof fn Change.has_same_items(self, index: Int) {
  require @is_valid(), @keeps_first(index)

  claim every k in 0..index { identical(@after[k], @before[k]) }
  claim every k in @first_untouched..@after.size { identical(@after[k], @before[@old_index(k)]) }
}

pub proof fn Change.moves_keep_their_order(self, moves: [Move], i: Int, j: Int) {
  require @has_moves(moves), 0 <= i < j < moves.size
  decreases j

  claim if is_forward(moves[0]) {
    moves[j].index + moves[j].count <= moves[i].index
  } else {
    moves[i].index + moves[i].count <= moves[j].index
  }

  if i < j - 1 { @moves_keep_their_order(moves, i, j - 1) }
}

// The index that follows the first `count` moves, counting from the edit.
pub spec fn Change.seam(self, moves: [Move], count: Int) -> Int {
  if not 0 < count <= moves.size { return @first_movable }
  move = moves[if is_forward(moves[0]) { moves.size - count } else { count - 1 }]
  move.index + move.count
}

// Padding only changes at the edit, or where a move ends.
pub proof fn Change.only_seams_change(self, moves: [Move], index: Int) {
  require @has_moves(moves), @first_movable < index < @after.size

  claim @keeps_padding(index) or follows_move(index, moves)

  @end_moves_with_item(index - 1)
  prove if @shift(index - 1) == 0 { @shift(index) == 0 }
}

pub proof fn Change.seam_is_not_inside(self, moves: [Move], index: Int) {
  require @has_moves(moves), follows_move(index, moves)

  claim not is_inside_move(index, moves)

  prove every j in 0..moves.size {
    every i in 0..j {
      moves[j].index + moves[j].count <= moves[i].index
        or moves[i].index + moves[i].count <= moves[j].index
    }
  } by {
    @moves_keep_their_order(moves, i, j)
  }
}

pub proof fn Change.seams_rise(self, moves: [Move], i: Int, j: Int) {
  require @has_moves(moves), 0 <= i < j <= moves.size

  claim @seam(moves, i) < @seam(moves, j)

  if i > 0 {
    if is_forward(moves[0]) {
      @moves_keep_their_order(moves, moves.size - j, moves.size - i)
    } else {
      @moves_keep_their_order(moves, i - 1, j - 1)
    }
  }
}

// The padding between one seam and the next is as it was, and so is all that follows the last.
pub proof fn Change.kept_after_seam(self, moves: [Move], count: Int, index: Int) {
  require @has_moves(moves), 0 <= count <= moves.size, @seam(moves, count) < index < @after.size
  require count == moves.size or index < @seam(moves, count + 1)

  claim @keeps_padding(index)

  @only_seams_change(moves, index)
  if moves.find_where(move => move.index + move.count == index) is some(found) {
    other = if is_forward(moves[0]) { moves.size - found } else { found + 1 }
    if other < count { @seams_rise(moves, other, count) }
    if other > count + 1 { @seams_rise(moves, count + 1, other) }
  }
}

pub proof fn Change.next_seam(self, moves: [Move], count: Int) {
  spec (seam, next) = (@seam(moves, count), @seam(moves, count + 1))

  require @has_moves(moves), 0 <= count < moves.size

  claim seam < next <= @after.size and follows_move(next, moves) and not is_inside_move(next, moves)
  claim every index in seam + 1..next { @keeps_padding(index) } by {
    @kept_after_seam(moves, count, index)
  }

  @seam_is_not_inside(moves, next)
}

pub proof fn Change.last_seam(self, moves: [Move]) {
  require @has_moves(moves)

  claim every index in @seam(moves, moves.size) + 1..@after.size { @keeps_padding(index) } by {
    @kept_after_seam(moves, moves.size, index)
  }
}
