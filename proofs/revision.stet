// Where each edit's item, and each run of untouched items, lies among those after a batch.
//
// A cursor goes through the edits in the order of the items. It's an old index and a `turn`. An
// insert's turn is its position in the batch, and a resize or a removal comes after them all.

part of revision

pub spec fn Revision.turn_of(self, position: Int) -> Int {
  if @edits.get(position) is some(:insert(_, _)) { position } else { @edits.size }
}

pub spec fn Revision.index_of(self, position: Int) -> Int {
  if not 0 <= position < @edits.size { return -1 }
  match @edits[position] {
    :insert(old_index, _) | :resize(old_index, _) | :remove(old_index) => old_index
  }
}

// Whether an edit is behind a cursor.
pub spec fn Revision.is_passed(self, position: Int, old_index: Int, turn: Int) -> Bool {
  @index_of(position) < old_index
    or (@index_of(position) == old_index and @turn_of(position) < turn)
}

// How many of the items after the batch are behind a cursor.
pub spec fn Revision.count_at(self, old_index: Int, turn: Int) -> Int {
  opaque

  claim result >= 0 and (old_index > 0 or turn > 0 or result == 0)

  @entries_before(old_index).size + @inserted_at(old_index, turn).size
}

// Whether an old item is at an index after the batch, and has a size.
pub spec fn Revision.has_survivor(self, index: Int, old_index: Int, size: Bytes) -> Bool {
  0 <= old_index < @before.size
    and @old_index(index) == old_index
    and not @is_removed(old_index)
    and identical(@after()[index], Item { ..@before[old_index], size })
}

pub spec fn Revision.is_untouched(self, index: Int, old_index: Int) -> Bool {
  0 <= old_index < @before.size
    and @has_survivor(index, old_index, @before[old_index].size)
    and not @is_written(index)
}

// Whether the old items in `from..to` are untouched, and are the new ones in `new_from..new_to`.
pub spec fn Revision.keeps(self, from: Int, to: Int, new_from: Int, new_to: Int) -> Bool {
  opaque

  claim if result {
    0 <= from <= to <= @before.size
      and 0 <= new_from <= new_to <= @after().size
      and new_to - new_from == to - from
  }

  0 <= from <= to <= @before.size
    and 0 <= new_from <= new_to <= @after().size
    and new_to - new_from == to - from
    and every index in new_from..new_to { @is_untouched(index, index - new_from + from) }
}

pub proof fn Revision.keeps_item(self, from: Int, to: Int, new_from: Int, new_to: Int, index: Int) {
  require @keeps(from, to, new_from, new_to), new_from <= index < new_to

  claim @is_untouched(index, index - new_from + from)
}

pub proof fn Revision.keeps_rest(self, from: Int, to: Int, new_from: Int, new_to: Int, next: Int) {
  require @keeps(from, to, new_from, new_to), from <= next <= to

  claim @keeps(next, to, new_from + next - from, new_to)
}

pub proof fn Revision.keeps_range(self, from: Int, to: Int, new_from: Int, new_to: Int) {
  require @keeps(from, to, new_from, new_to)
  decreases to - from

  claim identical(@before[from..to], @after()[new_from..new_to])
  claim identical(@removed_from(from), @removed_from(to))

  if from < to { @keeps_range(from + 1, to, new_from + 1, new_to) }
}

proof fn Revision.entries_grow(self, old_index: Int, later: Int) {
  require 0 <= old_index <= later
  decreases later

  claim is_start_of(@entries_before(old_index), @entries_before(later))

  if old_index < later { @entries_grow(old_index, later - 1) }
}

proof fn Revision.inserts_grow(self, old_index: Int, turn: Int, later: Int) {
  require 0 <= turn <= later <= @edits.size
  decreases later

  claim is_start_of(@inserted_at(old_index, turn), @inserted_at(old_index, later))

  if turn < later { @inserts_grow(old_index, turn, later - 1) }
}

spec fn is_start_of<T: Owned>(a: [Entry<T>], b: [Entry<T>]) -> Bool {
  a.size <= b.size and identical(b[..a.size], a)
}

proof fn Revision.has_no_inserts(self, old_index: Int, turn: Int, later: Int) {
  require 0 <= turn <= later <= @edits.size
  require every position in turn..later {
    @index_of(position) != old_index or @turn_of(position) != position
  }

  decreases later

  claim @count_at(old_index, turn) == @count_at(old_index, later)

  if turn < later { @has_no_inserts(old_index, turn, later - 1) }
}

// An item's size is that of a resize which no other follows, or its own if there's none.
pub proof fn Revision.resize_counts(self, old_index: Int, position: Int, count: Int) {
  require -1 <= position < count <= @edits.size
  require every later in position + 1..count { not @resizes(later, old_index) }
  decreases count

  claim @last_size(old_index, count) == @last_size(old_index, position + 1)

  if position + 1 < count { @resize_counts(old_index, position, count - 1) }
}

pub spec fn Revision.resizes(self, position: Int, old_index: Int) -> Bool {
  @edits.get(position) is some(:resize(at, _)) and at == old_index
}

pub proof fn Revision.passes_insert(self, position: Int) {
  spec old_index = @index_of(position)
  spec index = @count_at(old_index, position)

  require 0 <= position < @edits.size, @edits[position] is :insert(_, _), old_index <= @before.size

  claim @count_at(old_index, position + 1) == index + 1 and index < @after().size
  claim @edits[position] is :insert(_, item) and identical(@after()[index], item)
  claim @old_index(index) == -1 and @is_written(index)

  @inserts_grow(old_index, position + 1, @edits.size)
  @entries_grow(old_index + 1, @before.size + 1)
}

proof fn Revision.passes_item(self, old_index: Int) {
  spec index = @count_at(old_index, @edits.size)

  require 0 <= old_index <= @before.size

  claim @count_at(old_index + 1, 0) == index + @survivor(old_index).size
  claim @count_at(old_index + 1, 0) <= @after().size
  claim if old_index == @before.size { index == @after().size }
  claim if old_index < @before.size and not @is_removed(old_index) {
    @has_survivor(index, old_index, @last_size(old_index, @edits.size) else @before[old_index].size)
      and @is_written(index) == (@last_size(old_index, @edits.size) is not none)
  }

  @entries_grow(old_index + 1, @before.size + 1)
}

pub proof fn Revision.passes_removal(self, position: Int) {
  spec old_index = @index_of(position)

  require 0 <= position < @edits.size, @edits[position] is :remove(_), old_index < @before.size

  claim @is_removed(old_index) and @count_at(old_index + 1, 0) == @count_at(old_index, @edits.size)
}

pub proof fn Revision.passes_resize(self, position: Int) {
  spec old_index = @index_of(position)
  spec index = @count_at(old_index, @edits.size)

  require 0 <= position < @edits.size, @resizes(position, old_index), old_index < @before.size
  require every later in position + 1..@edits.size { not @resizes(later, old_index) }
  require not @is_removed(old_index)

  claim @edits[position] is :resize(_, size) and @has_survivor(index, old_index, size)
  claim @is_written(index) and @count_at(old_index + 1, 0) == index + 1

  @resize_counts(old_index, position, @edits.size)
  @passes_item(old_index)
}

// If no edit lies between two cursors, the items between them are untouched.
pub proof fn Revision.passes_others(self, from: Int, from_turn: Int, to: Int, to_turn: Int) {
  require 0 <= from <= to <= @before.size, from < to or from_turn <= to_turn
  require 0 <= from_turn <= @edits.size, 0 <= to_turn <= @edits.size
  require every position in 0..@edits.size {
    @is_passed(position, from, from_turn) or not @is_passed(position, to, to_turn)
  }

  decreases to

  claim @keeps(from, to, @count_at(from, from_turn), @count_at(to, to_turn))

  if from == to {
    @has_no_inserts(to, from_turn, to_turn)
    @inserts_grow(to, to_turn, @edits.size)
    @passes_item(to)
  } else {
    @passes_others(from, from_turn, to - 1, @edits.size)
    @has_no_inserts(to, 0, to_turn)
    @resize_counts(to - 1, -1, @edits.size)
    @passes_item(to - 1)
  }
}

pub proof fn Revision.ends_at_last_turn(self) {
  claim @count_at(@before.size, @edits.size) == @after().size
}

// An item that needn't be written is an old one with its old size, and old items keep their order.
pub proof fn Revision.has_old_items(self) {
  claim every index in 0..@after().size {
    @old_index(index) < @before.size
      and (@is_written(index) or (@survives(index) and @new_size(index) == @old_size(index)))
  }

  @has_old_entries(@before.size + 1)
}

pub proof fn Revision.keeps_order(self, index: Int, later: Int) {
  require @survives(index), @survives(later), index < later

  claim @old_index(index) < @old_index(later)

  @has_old_entries(@before.size + 1)
}

proof fn Revision.has_old_entries(self, old_index: Int) {
  spec entries = @entries_before(old_index)

  require old_index >= 0
  decreases old_index

  claim every entry in entries {
    entry.old_index < min(old_index, @before.size)
      and (entry.is_written
        or (entry.old_index >= 0 and identical(entry.item, @before[entry.old_index])))
  }

  claim every j in 0..entries.size {
    every i in 0..j {
      entries[j].old_index < 0 or entries[i].old_index < entries[j].old_index
    }
  }

  if old_index > 0 {
    @has_old_entries(old_index - 1)
    @inserts_are_new(old_index - 1, @edits.size)
  }
}

proof fn Revision.inserts_are_new(self, old_index: Int, count: Int) {
  require count >= 0
  decreases count

  claim every entry in @inserted_at(old_index, count) { entry.old_index == -1 and entry.is_written }

  if count > 0 { @inserts_are_new(old_index, count - 1) }
}

pub proof fn Revision.moves_add_up(self, from: Int, to: Int) {
  require 0 <= from <= to
  decreases to

  claim @moves_before(from) <= @moves_before(to)
  claim if every index in from..to { @is_joined(index) } {
    @moves_before(from) == @moves_before(to)
  }

  if from < to { @moves_add_up(from, to - 1) }
}
