// An editable sequence of sized items with alignment requirements, as in a file or a GPU buffer.
//
// The items are laid out in order from offset 0, each after the least padding that its alignment
// allows. The sequence only keeps track of where they are, and the bytes stay with the caller.
//
// The claims below are made in the terms of promises.stet, change.stet, gaps.stet and outcome.stet.

pub module

part promises, room

import ./batch { index_out_of_range, steps_of }
import ./change { Change }
import ./commit { commit }
import ./directory { Directory }
import ./edits as edit_shapes
import ./gaps { gap_before }
import ./item as items { checked_count, too_many_items }
import ./layout {
  differ_in_value, end_of, end_of_one_more, is_placed, items_are_in_order, offset_of,
}
import ./outcome
import ./plan { Plan }
import ./proofs/room { end_after_insert, end_after_realign, end_after_resize, removal_fits }
import ./revision { Revision }
import ./ripple
import ./stretch { Stretch, power_of }
import ./summary { shape_is_exact }
import ./tree { Branch, Changed, Tree }

// An Int that isn't negative. Check one from outside with `Bytes.of(n)`.
pub type Bytes = stretch.Bytes

// An Int that's a power of two. Check one from outside with `Alignment.of(n)`.
pub type Alignment = stretch.Alignment

pub type Item<T: Owned> = items.Item<T>
pub type Placement = items.Placement
pub type TooLarge = items.TooLarge
pub type Move = ripple.Move
pub type Gap = gaps.Gap
pub type Patch = gaps.Patch

// One of a batch's edits: `:insert(index, item)`, `:resize(index, size)` or `:remove(index)`.
pub type Edit<T: Owned> = edit_shapes.Edit<T>

// What a batch did: its `patch`, the items to write and those it `removed`, and a `renumbering`.
pub type Outcome<T: Owned> = outcome.Outcome<T>

// Turns an index from before a batch into the one after it, with `new_index(old_index)`.
pub type Renumbering<T: Owned> = batch.Renumbering<T>

// What lies at an offset. `outside` is before 0, or at the sequence's end or after it.
pub type Found = item(Placement) | padding(Gap) | outside

pub type Sequence<T: Owned> { tree: Tree<T> }
  claim end_of(@tree.items(), 0) <= Int.max_value()
  claim @tree.is_valid()

pub fn Sequence.new() -> Sequence<T> {
  claim result.count() == 0

  Sequence { tree: Tree<T>.new() }
}

// Returns the number of items.
pub fn Sequence.count(self) -> Size {
  claim result == @items().size
  claim never panics
  claim terminates

  @tree.count
}

// Returns where the last item ends, which is the size that a buffer for them all has to have.
pub fn Sequence.end(self) -> Bytes {
  claim result == end_of(@items(), 0)
  claim never panics
  claim terminates

  @tree.end
}

pub fn Sequence.offset(self, index: Size) -> Bytes {
  require index < @count()

  claim result == offset_of(@items(), index)
  claim never panics
  claim terminates
  claim Branch.start_of.calls.size < @levels()

  @tree.placement(index).offset
}

pub fn Sequence.placement(self, index: Size) -> Placement {
  require index < @count()

  claim result.index == index and is_placed(result, @items(), 0, 0)
  claim never panics
  claim terminates
  claim Branch.start_of.calls.size < @levels()

  @tree.placement(index)
}

pub fn Sequence.value(self, index: Size) -> read T {
  require index < @count()

  claim identical(result, @items()[index].value)
  claim never panics
  claim terminates
  claim Branch.start_of.calls.size < @levels()

  @tree.value(index)
}

// Says what the byte at an offset belongs to. An item of size 0 has no bytes, so it's never found.
pub fn Sequence.find(self, offset: Int) -> Found {
  claim match result {
    :item(at) => is_placed(at, @items(), 0, 0) and at.offset <= offset < at.offset + at.size
    :padding(gap) => gap.offset <= offset < gap.offset + gap.size
      and gap.next_index < @count()
      and gap.offset == end_of(@items()[..gap.next_index], 0)
      and gap.offset + gap.size == offset_of(@items(), gap.next_index)
    :outside => offset < 0 or offset >= end_of(@items(), 0)
  }

  // No item's byte is taken for padding or for another item's.
  claim every index, item in @items() {
    if 0 <= offset - offset_of(@items(), index) < item.size {
      result is :item(at) and at.index == index
    }
  }

  claim never panics
  claim terminates
  claim Branch.start_of.calls.size < @levels()

  proof items_are_in_order(@items())
  if not 0 <= offset < @end() { return :outside }
  next = @tree.first_ending_after(offset)
  if offset >= next.offset { return :item(next) }
  :padding(gap_before(next))
}

// Calls `visit` with every item's placement and value, in order, and stops if it fails.
pub fn Sequence.each<T: Owned, E>(self, visit: fn(Placement, T) fails E) fails E {
  @each_in(0, @count(), visit)
}

// Like `each`, for the `count` items that start at `index`.
pub fn Sequence.each_in<T: Owned, E>(
  self,
  index: Size,
  count: Size,
  visit: fn(Placement, T) fails E,
) fails E {
  require index + count <= @count()

  @tree.each(index, index + count, visit)
}

// Adds an item at the end, which moves nothing.
pub fn Sequence.push(edit self, take item: Item<T>) fails TooLarge {
  spec after = (old self).items() + [old item]

  claim @is_all_or_nothing(old self, after, fails)
  claim never panics except [too_many_items, "deep recursion"]
  claim terminates

  proof end_of_one_more(after, @count(), 0)
  proof shape_is_exact(item.stretch(), @end())
  if item.stretch().checked_end_from(@end()) is none { fail TooLarge {} }
  _ = checked_count(@count(), added: 1)
  @tree.push(item)
}

// Adds an item before the one at `index`, or at the end, and returns the ranges that moved.
//
// As with every edit, the moves cover just the items whose offsets changed, and neighbors that
// moved equally far share one. Copy them within a buffer in the order given, and none overwrites
// another's bytes. Then write the new item. An edit that fails changes nothing.
//
// That can leave old bytes in padding, so if you keep a buffer, use the edits `_with_gaps` below.
pub fn Sequence.insert(edit self, index: Size, take item: Item<T>) -> List<Move> fails TooLarge {
  require index <= @count()

  spec change = Change<T>.of_insert((old self).items(), index, old item)

  claim @is_all_or_nothing(old self, change.after, fails)
  claim if succeeds { change.has_exact_moves(result) }
  claim if succeeds { found_moves_quickly(old self, result) }
  claim Branch.slot_of.calls.size < 3 * (old self).levels()
  claim never panics except [too_many_items, "deep recursion"]
  claim terminates

  proof end_after_insert(@items(), index, item)
  if not @has_ample_room(item.size, item.alignment) {
    @check_room(index, item.stretch().checked_end_from(@end_before(index)))
  }

  _ = checked_count(@count(), added: 1)
  @tree.change(index, :insert(item)).moves
}

// Changes an item's size, and returns the ranges that moved. The item itself stays where it is.
pub fn Sequence.resize(edit self, index: Size, size: Bytes) -> List<Move> fails TooLarge {
  require index < @count()

  spec change = Change<T>.of_resize((old self).items(), index, size)

  claim @is_all_or_nothing(old self, change.after, fails)
  claim if succeeds { change.has_exact_moves(result) }
  claim if succeeds { found_moves_quickly(old self, result) }
  claim Branch.slot_of.calls.size < 3 * (old self).levels()
  claim never panics except ["deep recursion"]
  claim terminates

  proof end_after_resize(@items(), index, size)
  if not @has_ample_room(size, 1) { @check_room(index + 1, @offset(index).checked_add(size)) }
  @tree.change(index, :resize(size)).moves
}

// Takes an item out, and returns it with the ranges that moved.
pub fn Sequence.remove(edit self, index: Size) -> (Item<T>, List<Move>) {
  require index < @count()

  spec change = Change<T>.of_remove((old self).items(), index)

  claim identical(@items(), change.after) and identical(result.0, change.before[index])
  claim change.has_exact_moves(result.1)
  claim found_moves_quickly(old self, result.1)
  claim Branch.slot_of.calls.size < (old self).levels()
  claim never panics except ["deep recursion"]
  claim terminates

  proof removal_fits(@items(), index)
  Changed { moves, removed } = take @tree.change(index, :remove)
  (removed else panic("a removal returns its item"), moves)
}

// Like `insert`, and also returns the padding to clear.
pub fn Sequence.insert_with_gaps(edit self, index: Size, take item: Item<T>) -> Patch
    fails TooLarge {
  require index <= @count()

  spec change = Change<T>.of_insert((old self).items(), index, old item)

  claim @is_all_or_nothing(old self, change.after, fails)
  claim if succeeds { result.is_of(change) }
  claim if succeeds { found_patch_quickly(old self, self, result) }
  claim never panics except [too_many_items, "deep recursion"]
  claim terminates

  moves = @insert(index, item)
  Patch.of(@tree, :around(index), moves, proof_only(change))
}

// Like `resize`, and also returns the padding to clear.
pub fn Sequence.resize_with_gaps(edit self, index: Size, size: Bytes) -> Patch fails TooLarge {
  require index < @count()

  spec change = Change<T>.of_resize((old self).items(), index, size)

  claim @is_all_or_nothing(old self, change.after, fails)
  claim if succeeds { result.is_of(change) }
  claim if succeeds { found_patch_quickly(old self, self, result) }
  claim never panics except ["deep recursion"]
  claim terminates

  moves = @resize(index, size)
  Patch.of(@tree, :after(index), moves, proof_only(change))
}

// Like `remove`, and also returns the padding to clear.
pub fn Sequence.remove_with_gaps(edit self, index: Size) -> (Item<T>, Patch) {
  require index < @count()

  spec change = Change<T>.of_remove((old self).items(), index)

  claim identical(@items(), change.after) and identical(result.0, change.before[index])
  claim result.1.is_of(change)
  claim found_patch_quickly(old self, self, result.1)
  claim never panics except ["deep recursion"]
  claim terminates

  (item, moves) = @remove(index)
  (item, Patch.of(@tree, :before(index), moves, proof_only(change)))
}

// Gives an item a new alignment, and returns the ranges that moved and the padding to clear.
//
// The item gets the least padding that the new alignment allows, so a stricter one can move it
// forward, and a looser one back. If it moves, it's in the moves too, so there's nothing to write.
pub fn Sequence.realign_with_gaps(edit self, index: Size, alignment: Alignment) -> Patch
    fails TooLarge {
  require index < @count()

  spec change = Change<T>.of_realign((old self).items(), index, alignment)

  claim @is_all_or_nothing(old self, change.after, fails)
  claim if succeeds { result.is_of(change) }
  claim if succeeds { found_patch_quickly(old self, self, result) }
  claim never panics except ["deep recursion"]
  claim terminates

  moves = @realign(index, alignment)
  Patch.of(@tree, :before(index), moves, proof_only(change))
}

// This has no public twin, since a caller who keeps a buffer always needs the gaps.
fn Sequence.realign(edit self, index: Size, alignment: Alignment) -> List<Move> fails TooLarge {
  spec change = Change<T>.of_realign((old self).items(), index, alignment)

  proved require index < @count()

  claim @is_all_or_nothing(old self, change.after, fails)
  claim if succeeds { change.has_exact_moves(result) }
  claim if succeeds { found_moves_quickly(old self, result) }
  claim Branch.slot_of.calls.size < 3 * (old self).levels()

  proof end_after_realign(@items(), index, alignment)
  if not @has_ample_room(0, alignment) {
    was = @placement(index)
    realigned = Stretch { size: was.size, power: power_of(alignment) }
    @check_room(index + 1, realigned.checked_end_from(was.offset - was.padding))
  }

  @tree.change(index, :realign(alignment)).moves
}

// Returns where the items would end after a batch, or fails if the batch would be refused. As in
// `edit_all`, an index that's out of range panics.
pub fn Sequence.end_after(self, edits: [Edit<T>]) -> Bytes fails TooLarge {
  spec revision = Revision { before: @items(), edits }

  claim fails == (end_of(revision.after(), 0) > Int.max_value())
  claim if succeeds { result == end_of(revision.after(), 0) }
  claim revision.is_valid()
  claim if revision.is_valid() { index_out_of_range never called }
  claim never panics except [index_out_of_range, too_many_items, "deep recursion"]
  claim terminates
  claim Tree.next_over.calls.size <= revision.most_runs()
  claim Tree.placement.calls.size <= 2 * revision.most_runs() + edits.size

  steps = steps_of(edits, @count(), proof_only(revision))
  Plan.of(@tree, steps, proof_only(revision)).end
}

// Makes a batch of edits as one. They may come in any order, and their indexes are all from before
// the batch. An insert goes before the item at its index, and inserts at one index keep their
// order. An item's last resize counts, and a removal beats any resize. An index that's out of range
// panics before anything has changed.
//
// It fails just if the final layout wouldn't fit. Then nothing changes, and the new items are
// dropped.
pub fn Sequence.edit_all(edit self, take edits: List<Edit<T>>) -> Outcome<T> fails TooLarge {
  spec revision = Revision { before: (old self).items(), edits: old edits }

  claim @is_all_or_nothing(old self, revision.after(), fails)
  claim if succeeds { result.is_of(revision) }
  claim revision.is_valid()
  claim if revision.is_valid() { index_out_of_range never called }
  claim never panics except [index_out_of_range, too_many_items, "deep recursion"]
  claim terminates
  claim Tree.next_over.calls.size <= revision.most_runs()
  claim Tree.placement.calls.size <= 2 * revision.most_runs() + 3 * revision.edits.size
  claim Tree.change_quietly.calls.size <= 2 * revision.edits.size

  (steps, old_count) = (steps_of(edits, @count(), proof_only(revision)), @count())
  (patch, writes) = Plan.of(@tree, steps, proof_only(revision)).finish<T>(proof_only(revision))
  removed = commit(edit @tree, steps, edits, proof_only(revision))
  renumbering = Renumbering<T>.of(steps, old_count, @count(), proof_only(revision))
  Outcome { patch, writes, removed, renumbering }
}

// Lets `change` edit an item's value in place.
pub fn Sequence.edit_value(edit self, index: Size, change: fn(edit T)) {
  require index < @count()

  claim differ_in_value(@items(), (old self).items(), index)

  @tree.edit_value(index, change)
}
