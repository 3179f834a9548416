// A B-tree of items. Each node is laid out as if it started at 0, and can say where its entries are
// for any other start. So an edit only changes the nodes on one path.
//
// Below, `first` is the index of a node's first item, and `start` is where the one before it ends.

part balance, nodes, proofs/balance, proofs/tree

import cpu/simd512
import ./callbacks { Loan, Tour }
import ./change { Change }
import ./directory { BranchSlot, Directory, branch_width }
import ./edits { Request }
import ./item { Item, Placement, max_count }
import ./layout {
  are_within_limit, differ_in_value, end_of, end_of_joined, end_of_one_more, fits, fits_at,
  halves_fit, inside_part, is_checked_end, is_next_over, is_placed, lies_at, placed_in_part,
  range_fits, values_take_no_room,
}
import ./leaf { Leaf, are_shapes_of, are_values_of, pushed_items, range_of_entries, shared_items }
import ./powers { leaf_width }
import ./proofs/parts {
  Parts, around_part, differ_at, items_before, joined, last_part_is_as_strict, last_parts_changed,
  one_more_part, one_value_changed, part_at, part_lies_at, parts_are_in_order, parts_fit,
  parts_join, range_is_replaced, rest_after_part, rest_begins_in_part,
}
import ./ripple { Move, Ripple }
import ./stretch { Bytes, Power, Stretch }
import ./summary {
  Summary, one_is_strictest, same_shapes_have_one_summary, strictest_of, strictest_of_joined,
  summarizes, summary_is_exact,
}

// The last few items are in `tail`, so that most pushes touch nothing else. The rest are the body.
// `root` has its top node, or nothing until the first tail has filled up.
pub type Tree<T: Owned> {
  pub readonly count: Size = 0,
  pub readonly end: Bytes = 0,
  body_count: Size = 0,
  body: Stretch = Stretch {},
  root: Nodes<T> = :leaves([]),
  tail: Leaf<T>,

  // How many levels of branches there are. It's never built.
  pub readonly height: ProofOnly<Size> = proof_only(0),
}

pub fn Tree.new() -> Tree<T> {
  claim result.is_valid() and result.items().size == 0

  Tree { tail: Leaf<T>.new() }
}

// Returns the greatest power of any item.
internal inline fn Tree.strictest(self) -> Power {
  proved require @is_valid()

  claim result == strictest_of(@items())

  proof strictest_of_joined(@root.items(), @tail.items)
  max(@body.power, @tail.stretch().power)
}

internal simd fn Tree.placement(self, index: Size) -> Placement {
  proved require @is_valid() and index < @count

  claim result.index == index and is_placed(result, @items(), 0, 0)
  claim Branch.start_of.calls.size <= @height
  claim Branch.slot_of.calls.size <= @height
  claim Directory.start_of.calls.size <= @height

  simd512.enable()
  (leaf, first, start) = @descend(:index(index))
  placement = leaf.placement(index - first, first, start)
  proof placed_in_part(placement, leaf.items, @items(), first, start)
  placement
}

// Returns the placement of the first item that ends after the offset. The offset is either in that
// item or in the padding before it.
internal simd fn Tree.first_ending_after(self, offset: Bytes) -> Placement {
  proved require @is_valid() and offset < @end

  claim is_placed(result, @items(), 0, 0)
  claim result.offset - result.padding <= offset < result.offset + result.size
  claim Branch.start_of.calls.size <= @height

  simd512.enable()
  (leaf, first, start) = @descend(:offset(offset))
  placement = leaf.search(offset, first, start)
  proof placed_in_part(placement, leaf.items, @items(), first, start)
  placement
}

internal simd fn Tree.value(self, index: Size) -> read T {
  proved require @is_valid() and index < @count

  claim identical(result, @items()[index].value)
  claim Branch.start_of.calls.size <= @height

  simd512.enable()
  (leaf, first, _start) = @descend(:index(index))
  proof inside_part(leaf.items, @items(), first, _start, index - first)
  leaf.value_at(index - first)
}

// What a lookup is for.
type Target = index(Size) | offset(Bytes)

// Returns the leaf that has the target, with its first index and its start.
inline fn Tree.descend(self, target: Target) -> (read Leaf<T>, Int, Bytes) {
  proved require @is_valid() and target.is_in(@items(), 0, 0)

  claim result.0.is_valid() and lies_at(result.0.items, @items(), result.1, result.2)
  claim target.is_in(result.0.items, result.1, result.2)
  claim Branch.start_of.calls.size <= @height
  claim Branch.slot_of.calls.size <= @height
  claim if target is :index(_) { Directory.start_of.calls.size <= @height }

  proof body_and_tail(@root.items(), @tail.items)
  is_in_body = match target {
    :index(index) => index < @body_count
    :offset(offset) => offset < @body.size
  }

  if not is_in_body { return (@tail, @body_count, @body.size) }

  var nodes: read Nodes<T> = @root, slot = 0, first = 0, start = 0
  spec var height: Int = @height
  loop {
    invariant nodes.is_level(height)
    invariant Branch.start_of.calls.size <= @height - height
    invariant Branch.slot_of.calls.size <= @height - height
    invariant if target is :index(_) { Directory.start_of.calls.size <= @height - height }
    decreases height
    invariant nodes.is_valid() and 0 <= slot < nodes.size()
    invariant lies_at(nodes.parts()[slot], @items(), first, start)
    invariant target.is_in(nodes.parts()[slot], first, start)

    match nodes {
      :leaves(leaves) => {
        // Asking for the whole leaf saves this call, or one near it, a second trip to memory.
        leaves.prefetch(slot)
        return (leaves[slot], first, start)
      }
      :branches(branches) => {
        branch = branches[slot]
        slot = match target {
          :index(index) => branch.slot_of(index - first)
          :offset(offset) =>
            branch.directory.search<T>(offset, start, proof_only(branch.children.parts()))
        }

        proof part_lies_at(branch.children.parts(), @items(), first, start, slot)
        proof one_more_part(branch.children.parts(), slot, start)
        first += branch.directory.first(slot)
        start = branch.start_of(slot, start)
        nodes = branch.children
        spec height -= 1
      }
    }
  }
}

// Visits the items whose indexes are in `from..to`, in order.
internal fn Tree.each<T: Owned, E>(self, from: Size, to: Size, visit: fn(Placement, T) fails E)
    fails E {
  proved require @is_valid() and from <= to <= @count

  var tour = Tour<T>.new(proof_only(@items()), from, to)
  if from < min(to, @body_count) { @root.each(0, from, to, 0, 0, visit, edit tour) }
  if to > @body_count {
    @tail.each(from, to, @body_count, @body.size, visit, edit tour)
  }

  tour.finish()
}

internal fn Tree.edit_value(edit self, index: Size, change: fn(edit T)) {
  proved require @is_valid() and index < @count

  claim @is_valid() and differ_in_value(@items(), (old self).items(), index)

  spec body = @root.items()
  var loan = Loan<T>.new(proof_only(@items()[index].value))
  if index < @body_count {
    @root.edit_value(0, index, change, edit loan, @height)
  } else {
    @tail.edit_value(index - @body_count, change, edit loan)
  }

  loan.finish(proof_only(@items()[index].value))
  proof same_shapes_have_one_summary(@root.items(), body, body.size)
  proof values_take_no_room(@items(), (old self).items(), index)
}

// Returns where the items from an index on would end if those before them ended at `start`, or none
// if that's past the largest Int.
internal fn Tree.checked_end_from(self, index: Size, start: Bytes) -> Bytes? {
  proved require @is_valid() and index <= @count

  claim is_checked_end(result, @items()[index..], start)
  claim Branch.slot_of.calls.size <= @height

  proof if index < @body_count { end_of_joined(@root.items()[index..], @tail.items, start) }

  if index >= @body_count { return @tail.checked_end_from(index - @body_count, start) }
  @tail.checked_end_from(0, try @root.checked_end_from(0, index, start, @height))
}

// Returns the index of the first item from `from` on whose power is over a limit, or the count if
// there's none.
internal simd fn Tree.next_over(self, from: Size, limit: i8) -> Size {
  proved require @is_valid() and from <= @count

  claim from <= result <= @count and (result == @count or @items()[result].power() > limit)
  claim every index in from..result { @items()[index].power() <= limit }
  claim if succeeds { Branch.slot_of.calls.size <= 2 * @height }

  simd512.enable()
  if from < @body_count and @root.next_over(0, from, limit, @height) is some(index) { return index }
  slot = @tail.next_over(max(from - @body_count, 0), limit) else return @count
  @body_count + slot
}

// The caller has to have checked that the items will still fit in an Int.
internal simd fn Tree.push(edit self, take item: Item<T>) {
  spec after = (old self).items() + [old item]

  proved require @is_valid() and @count < max_count and fits(after)

  claim @is_valid() and identical(@items(), after)

  simd512.enable()
  proof end_of_one_more(after, @count, 0)
  proof halves_fit(@root.items(), @tail.items + [item])
  @end = item.stretch().end_from(@end)
  @count += 1
  @tail.push(item)
  if @tail.count() >= pushed_items { @move_tail_to_body() }
}

fn Tree.move_tail_to_body(edit self) {
  proved require @has_body() and @tail.is_valid() and @tail.count() == pushed_items
  proved require fits_at(@items(), 0, 0)

  claim @has_body()
    and @tail.is_valid()
    and @tail.count() == 0
    and identical(@items(), (old self).items())
  claim @count == old @count and @end == old @end

  full = replace(edit @tail, Leaf<T>.of([], [], proof_only([])))
  @note_body(@root.push(full, @height))
  if @root.size() > 1 { @regroup_root() }
}

// Makes one node again of a root that's full or has two, by adding a level if need be.
fn Tree.regroup_root(edit self) {
  proved require @root.is_valid()
    and @root.is_balanced_but(@height, 0)
    and fits_at(@root.items(), 0, 0)
  proved require @root.size() == 2 or (@root.size() == 1 and @root.entries(0) == @root.limit())

  claim @has_body() and identical(@root.items(), (old self).root.items())
  claim @count == old @count and @end == old @end and identical(@tail, old @tail)

  if @root.is_full(0) or @root.is_sparse(0) { @root.regroup(0, @height) }
  if @root.size() > 1 {
    proof @root.has_many_items(@height, 0)
    proof around_part(@root.parts(), 0)
    @root = :branches([Branch.of(replace(edit @root, :leaves([])))])
    @height = proof_only(@height + 1)
  }

  @note_body(@root.summary(0))
}

inline fn Tree.note_body(edit self, body: Summary) {
  (@body_count, @body) = (body.count, body.stretch)
}

// What an edit returns. Only a removal has an item.
pub data Changed<T: Owned> { moves: List<Move>, removed: Item<T>? }

// Makes an edit at an index. The caller has to have checked that the items will still fit in an
// Int. This is inline, since a call that returned a `Changed` would copy a large value once more.
internal inline fn Tree.change(edit self, index: Size, take request: Request<T>) -> Changed<T> {
  proved require @can_make(request, index)

  var removed: Item<T>? = none
  moves = @change_and_find_moves(index, request, edit removed)
  Changed { moves, removed }
}

// Like `change`, but spends no time on finding the moves, so it returns only the removed item.
internal simd fn Tree.change_quietly(edit self, index: Size, take request: Request<T>) -> Item<T>? {
  spec change = (old request).change_to((old self).items(), index)

  proved require @can_make(request, index)

  claim @is_valid() and identical(@items(), change.after)
  claim if request is :remove {
    result is some(item) and identical(item, change.before[index])
  }

  claim Branch.slot_of.calls.size <= old @height
  claim if succeeds { Directory.start_of.calls.size <= old @height * 2 }

  simd512.enable()
  var ripple = Ripple<T>.quiet(proof_only(change)), removed: Item<T>? = none
  @change_nodes(index, request, edit removed, edit ripple)
  proof end_of_joined(@root.items(), @tail.items, 0)
  proof summary_is_exact(@tail.stretch(), @tail.items, @body.size)
  @end = @tail.stretch().end_from(@body.size)
  removed
}

// From here down to the leaf, a removal leaves its item in `removed`.
simd fn Tree.change_and_find_moves(
  edit self,
  index: Size,
  take request: Request<T>,
  edit removed: Item<T>?,
) -> List<Move> {
  spec change = (old request).change_to((old self).items(), index)

  proved require @can_make(request, index)

  claim @has_had(change, result)
  claim if request is :remove {
    removed is some(item) and identical(item, change.before[index])
  }

  claim Branch.slot_of.calls.size <= old @height
  claim Directory.start_of.calls.size <= old @height * (result.size + 2)

  simd512.enable()
  var ripple = Ripple<T>.new(proof_only(change))
  @change_nodes(index, request, edit removed, edit ripple)
  @end += ripple.shift
  ripple.finish(@count, @end)
}

// Makes all of an edit but the change to `end`, and takes the ripple across the items after it.
inline fn Tree.change_nodes(
  edit self,
  index: Size,
  take request: Request<T>,
  edit removed: Item<T>?,
  edit ripple: Ripple<T>,
) {
  spec change = (old request).change_to((old self).items(), index)

  proved require @can_make(request, index)
  proved require ripple.is_new() and identical(ripple.change, change)

  claim @has_body() and @tail.is_valid() and @tail.count() < pushed_items
  claim identical(@items(), change.after) and @count == change.after.size and @end == old @end
  claim ripple.is_at(change.after.size) and ripple.continues(old ripple)
  claim if request is :remove {
    removed is some(item) and identical(item, change.before[index])
  }

  claim Branch.slot_of.calls.size <= old @height
  claim Directory.start_of.calls.size <= old @height * (ripple.shown() + 1)

  spec (body, tail) = (@root.items(), @tail.items)
  added = request.added()
  if index < @body_count {
    proof request.changes_middle([], body, tail, index)
    @note_body(@root.change(0, index, 0, 0, request, edit removed, edit ripple, @height))
    prove identical(@items(), change.after)
    @tail.spread(@body_count, @body.size, edit ripple)
    if added > 0 and @root.is_full(0) {
      @regroup_root()
    } else if added < 0 and edit @root is :branches(branches) and branches[0].children.size() == 1 {
      @root = branches.remove(0).children
      @height = proof_only(@height - 1)
    }
  } else {
    proof request.changes_middle(body, tail, [], index - @body_count)
    @tail.change(index, @body_count, @body.size, request, edit removed, edit ripple)
    prove identical(@items(), change.after)
    if @tail.count() >= pushed_items { @move_tail_to_body() }
  }

  prove @has_body() and @tail.is_valid() and identical(@items(), change.after)
  prove ripple.is_at(change.after.size)
  @count += added
}

// All the items, in order.
pub spec fn Tree.items(self) -> [Item<T>] { @root.items() + @tail.items }

// Whether every node has the counts and summaries of what's in it, and none is full or too empty.
pub spec fn Tree.is_valid(self) -> Bool {
  @has_body()
    and @tail.is_valid()
    and @tail.count() < pushed_items
    and @count == @items().size
    and @end == end_of(@items(), 0)
}

// Whether an edit's index is in range, and the items will fit after it.
pub spec fn Tree.can_make(self, request: Request<T>, index: Size) -> Bool {
  @is_valid()
    and request.is_within(index, @count)
    and fits_at(request.change_to(@items(), index).after, 0, 0)
}

// Whether the tree is as a change leaves it, and these are that change's moves.
pub spec fn Tree.has_had(self, change: Change<T>, moves: [Move]) -> Bool {
  @is_valid()
    and identical(@items(), change.after)
    and change.has_moves(moves)
    and change.needs_each(moves)
}
