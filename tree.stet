// A B-tree of items. Each node is laid out as if it started at 0, and can say where its entries are
// for any other start. So an edit only changes the nodes on one path.
//
// Below, `first` is the index of a node's first item, and `start` is where the one before it ends.

part balance, nodes

import cpu/simd512
import ./directory { Directory, Slot, width }
import ./item { Item, Placement }
import ./layout { end_of, lies_at }
import ./leaf { Leaf, pushed_items, shared_items }
import ./powers
import ./proofs/parts { Parts, items_before, joined, part_at }
import ./request { Request }
import ./ripple { Move, Ripple }
import ./stretch { Bytes, Power, Stretch }
import ./summary { Summary, strictest_of }

// The last few items are in `tail`, so that most pushes touch nothing else. The rest are the body.
// `root` has its top node, or nothing until the first tail has filled up.
pub type Tree<T: Owned> {
  pub readonly count: Size = 0,
  pub readonly end: Bytes = 0,
  body_count: Size = 0,
  body: Stretch = Stretch {},
  root: Nodes<T> = :leaves([]),
  tail: Leaf<T>,
}

pub fn Tree.new() -> Tree<T> { Tree { tail: Leaf<T>.new() } }

// Returns the greatest power of any item.
pub inline fn Tree.strictest(self) -> Power { max(@body.power, @tail.stretch().power) }

pub simd fn Tree.placement(self, index: Size) -> Placement {
  simd512.enable()
  (leaf, first, start) = @descend(:index(index))
  leaf.placement(index - first, first, start)
}

// Returns the placement of the first item that ends after the offset. The offset is either in that
// item or in the padding before it.
pub simd fn Tree.first_ending_after(self, offset: Bytes) -> Placement {
  simd512.enable()
  (leaf, first, start) = @descend(:offset(offset))
  leaf.search(offset, first, start)
}

pub simd fn Tree.value(self, index: Size) -> read T {
  simd512.enable()
  (leaf, first, _) = @descend(:index(index))
  leaf.value_at(index - first)
}

// What a lookup is for.
type Target = index(Size) | offset(Bytes)

// Returns the leaf that has the target, with its first index and its start.
inline fn Tree.descend(self, target: Target) -> (read Leaf<T>, Int, Bytes) {
  is_in_body = match target {
    :index(index) => index < @body_count
    :offset(offset) => offset < @body.size
  }

  if not is_in_body { return (@tail, @body_count, @body.size) }

  var nodes: read Nodes<T> = @root, slot = 0, first = 0, start = 0
  loop {
    match nodes {
      :leaves(leaves) => {
        // Asking for the whole leaf saves this call, or one near it, a second trip to memory.
        leaves.prefetch(slot)
        return (leaves[slot], first, start)
      }
      :branches(branches) => {
        branch = branches[slot]
        slot = match target {
          :index(index) => branch.slot_of(index - first)
          :offset(offset) =>
            branch.directory.search<T>(offset, start, proof_only(branch.children.parts()))
        }

        first += branch.directory.first(slot)
        start = branch.start_of(slot, start)
        nodes = branch.children
      }
    }
  }
}

// Visits the items whose indexes are in `from..to`, in order.
pub fn Tree.each<T: Owned, E>(self, from: Size, to: Size, visit: fn(Placement, T) fails E) fails E {
  if from < min(to, @body_count) { @root.each(0, from, to, 0, 0, visit) }
  if to > @body_count { @tail.each(from, to, @body_count, @body.size, visit) }
}

pub fn Tree.edit_value(edit self, index: Size, change: fn(edit T)) {
  if index < @body_count {
    @root.edit_value(0, index, change)
  } else {
    @tail.edit_value(index - @body_count, change)
  }
}

// Returns where the items from an index on would end if those before them ended at `start`, or none
// if that's past the largest Int.
pub fn Tree.checked_end_from(self, index: Size, start: Bytes) -> Bytes? {
  if index >= @body_count { return @tail.checked_end_from(index - @body_count, start) }
  @tail.checked_end_from(0, try @root.checked_end_from(0, index, start))
}

// The caller has to have checked that the items will still fit in an Int.
pub simd fn Tree.push(edit self, take item: Item<T>) {
  simd512.enable()
  @end = item.stretch().end_from(@end)
  @count += 1
  @tail.push(item)
  if @tail.count() >= pushed_items { @move_tail_to_body() }
}

fn Tree.move_tail_to_body(edit self) {
  @note_body(@root.push(replace(edit @tail, Leaf<T>.of([], [], proof_only([])))))
  if @root.size() > 1 { @regroup_root() }
}

// Makes one node again of a root that's full or has two, by adding a level if need be.
fn Tree.regroup_root(edit self) {
  if @root.is_full(0) or @root.is_sparse(0) { @root.regroup(0) }
  if @root.size() > 1 {
    @root = :branches([Branch.of(replace(edit @root, :leaves([])))])
  }

  @note_body(@root.summary(0))
}

inline fn Tree.note_body(edit self, body: Summary) {
  (@body_count, @body) = (body.count, body.stretch)
}

// The caller has to have checked that the items will still fit in an Int.
pub fn Tree.insert(edit self, index: Size, take item: Item<T>) -> List<Move> {
  var removed: Item<T>? = none
  @change(index, :insert(item), edit removed)
}

pub fn Tree.remove(edit self, index: Size) -> (Item<T>, List<Move>) {
  var removed: Item<T>? = none
  moves = @change(index, :remove, edit removed)
  (removed else panic("an edit reaches one leaf"), moves)
}

// The caller has to have checked that the items will still fit in an Int.
pub fn Tree.resize(edit self, index: Size, size: Bytes) -> List<Move> {
  var removed: Item<T>? = none
  @change(index, :resize(size), edit removed)
}

// Makes an edit at an index. A removal leaves its item in `removed`.
simd fn Tree.change(
  edit self,
  index: Size,
  take request: Request<T>,
  edit removed: Item<T>?,
) -> List<Move> {
  simd512.enable()
  added = request.added()
  var ripple = Ripple<T>.new(proof_only(request.change_to(@items(), index)))
  if index < @body_count {
    @note_body(@root.change(0, index, 0, 0, request, edit removed, edit ripple))
    @tail.spread(@body_count, @body.size, edit ripple)
    if added > 0 and @root.is_full(0) {
      @regroup_root()
    } else if added < 0 and edit @root is :branches(branches) and branches[0].children.size() == 1 {
      @root = branches.remove(0).children
    }
  } else {
    @tail.change(index, @body_count, @body.size, request, edit removed, edit ripple)
    if @tail.count() >= pushed_items { @move_tail_to_body() }
  }

  @count += added
  @end += ripple.shift
  ripple.finish(@count, @end)
}

// All the items, in order.
pub spec fn Tree.items(self) -> [Item<T>] { @root.items() + @tail.items }

// Whether every node has the counts and summaries of what's in it, and none is full or too empty.
// Pushes may leave the last node at each depth sparse.
pub spec fn Tree.is_valid(self) -> Bool {
  @root.is_valid()
    and @tail.is_valid()
    and @tail.count() < pushed_items
    and @root.size() <= 1
    and @body_count == @root.summaries().sum(root => root.count)
    and @body == (@root.summaries().first()?.stretch else Stretch {})
    and @count == @body_count + @tail.count()
    and @end == @tail.stretch().exact_end(@body.size)
}
