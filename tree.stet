// A B-tree of items. Each node is laid out as if it started at 0, and can say where its entries are
// for any other start. So an edit only changes the nodes on one path.
//
// Below, `first` is the index of a node's first item, and `start` is where the one before it ends.

import cpu/simd512
import ./directory { Directory, Slot, width }
import ./item { Item, Placement }
import ./leaf { Leaf, pushed_items, shared_items }
import ./powers
import ./ripple { Move, Ripple }
import ./stretch { Bytes, Power, Stretch }
import ./summary { Summary }

// Pushes fill a branch this far, and sharing children out leaves none with more.
const usual_children = 28

// The last few items are in `tail`, so that most pushes touch nothing else. The rest are the body.
// `root` has its top node, or nothing until the first tail has filled up.
pub type Tree<T: Owned> {
  pub readonly count: Size = 0,
  pub readonly end: Bytes = 0,
  body_count: Size = 0,
  body: Stretch = Stretch {},
  root: Nodes<T> = :leaves([]),
  tail: Leaf<T>,
}

// Siblings lie side by side, so that a child's address follows from its slot with no pointer to
// read.
type Nodes<T: Owned> = leaves(List<Leaf<T>>) | branches(List<Branch<T>>)

type Branch<T: Owned> { children: Nodes<T>, directory: Directory }

pub fn Tree.new() -> Tree<T> { Tree { tail: Leaf<T>.new() } }

// Returns the greatest power of any item.
pub inline fn Tree.strictest(self) -> Power { max(@body.power, @tail.stretch().power) }

pub simd fn Tree.placement(self, index: Size) -> Placement {
  simd512.enable()
  (leaf, first, start) = @descend_to(index)
  leaf.placement(index - first, first, start)
}

// Returns the placement of the first item that ends after the offset. The offset is either in that
// item or in the padding before it.
pub simd fn Tree.first_ending_after(self, offset: Bytes) -> Placement {
  simd512.enable()
  (leaf, first, start) =
    @descend(offset < @body.size, (directory, _, start) => directory.search(offset, start))
  leaf.search(offset, first, start)
}

pub simd fn Tree.value(self, index: Size) -> read T {
  simd512.enable()
  (leaf, first, _) = @descend_to(index)
  leaf.value_at(index - first)
}

inline fn Tree.descend_to(self, index: Size) -> (read Leaf<T>, Int, Bytes) {
  @descend(index < @body_count, (directory, first, _) => directory.slot_of(index - first))
}

// Follows the slots that `choose` returns, and returns the leaf with its first index and its start.
inline fn Tree.descend(
  self,
  is_in_body: Bool,
  choose: fn(Directory, Int, Bytes) -> Slot,
) -> (read Leaf<T>, Int, Bytes) {
  if not is_in_body { return (@tail, @body_count, @body.size) }

  var nodes: read Nodes<T> = @root, slot = 0, first = 0, start = 0
  loop {
    match nodes {
      :leaves(leaves) => {
        // Asking for the whole leaf saves this call, or one near it, a second trip to memory.
        leaves.prefetch(slot)
        return (leaves[slot], first, start)
      }
      :branches(branches) => {
        branch = branches[slot]
        slot = choose(branch.directory, first, start)
        first += branch.directory.first(slot)
        start = branch.directory.before(slot).end_from(start)
        nodes = branch.children
      }
    }
  }
}

// Visits the items whose indexes are in `from..to`, in order.
pub fn Tree.each<T: Owned, E>(self, from: Size, to: Size, visit: fn(Placement, T) fails E) fails E {
  if from < min(to, @body_count) { @root.each(0, from, to, 0, 0, visit) }
  if to > @body_count { @tail.each(from, to, @body_count, @body.size, visit) }
}

fn Nodes.each<T: Owned, E>(
  self,
  at: Int,
  from: Size,
  to: Size,
  first: Int,
  start: Bytes,
  visit: fn(Placement, T) fails E,
) fails E {
  match self {
    :leaves(leaves) => {
      // A leaf has to arrive before its values can be asked for.
      leaves.prefetch(at + 4)
      if leaves.get(at + 2) is some(later) { later.prefetch_values(0) }
      leaves[at].each(from, to, first, start, visit)
    }
    :branches(branches) => {
      Branch { children, directory } = branches[at]
      for slot in directory.slot_of(max(from - first, 0))..children.size() {
        child_first = first + directory.first(slot)
        if child_first >= to { return }
        children.each(slot, from, to, child_first, directory.before(slot).end_from(start), visit)
      }
    }
  }
}

pub fn Tree.edit_value(edit self, index: Size, change: fn(edit T)) {
  if index < @body_count {
    @root.edit_value(0, index, change)
  } else {
    change(edit @tail.value_at(index - @body_count))
  }
}

fn Nodes.edit_value(edit self, at: Int, index: Size, change: fn(edit T)) {
  match edit self {
    :leaves(leaves) => change(edit leaves[at].value_at(index))
    :branches(branches) => {
      edit branch = branches[at]
      slot = branch.directory.slot_of(index)
      branch.children.edit_value(slot, index - branch.directory.first(slot), change)
    }
  }
}

// Returns where the items from an index on would end if those before them ended at `start`, or none
// if that's past the largest Int.
pub fn Tree.checked_end_from(self, index: Size, start: Bytes) -> Bytes? {
  if index >= @body_count { return @tail.checked_end_from(index - @body_count, start) }
  @tail.checked_end_from(0, try @root.checked_end_from(0, index, start))
}

fn Nodes.checked_end_from(self, at: Int, index: Size, start: Bytes) -> Bytes? {
  match self {
    :leaves(leaves) => leaves[at].checked_end_from(index, start)
    :branches(branches) => {
      Branch { children, directory } = branches[at]
      slot = directory.slot_of(index)
      var end = try children.checked_end_from(slot, index - directory.first(slot), start)
      for later in children.summaries()[slot + 1..] {
        end = try later.stretch.checked_end_from(end)
      }

      end
    }
  }
}

// Takes the ripple across a whole node. It only looks inside a child where a move begins.
simd fn Nodes.spread(self, at: Int, first: Int, start: Bytes, edit ripple: Ripple) {
  simd512.enable()
  match self {
    :leaves(leaves) => leaves[at].spread(first, start, edit ripple)
    :branches(branches) => {
      Branch { children, directory } = branches[at]
      directory.spread(
        children.size(),
        first,
        start,
        edit ripple,
        (slot, passed, end, edit inner) => children.spread(slot, passed, end, edit inner),
      )
    }
  }
}

// The caller has to have checked that the items will still fit in an Int.
pub simd fn Tree.push(edit self, take item: Item<T>) {
  simd512.enable()
  @end = item.stretch().end_from(@end)
  @count += 1
  @tail.push(item)
  if @tail.count() >= pushed_items { @move_tail_to_body() }
}

fn Tree.move_tail_to_body(edit self) {
  @note_body(@root.push(replace(edit @tail, Leaf<T>.of([], []))))
  if @root.size() > 1 { @regroup_root() }
}

// Adds a leaf after all the others, and returns the summary of the last of these nodes.
simd fn Nodes.push(edit self, take leaf: Leaf<T>) -> Summary {
  simd512.enable()
  match edit self {
    :leaves(leaves) => {
      leaves.push(leaf)
      leaves[leaves.size - 1].summary()
    }
    :branches(branches) => {
      edit branch = branches[branches.size - 1]
      slot = branch.children.size() - 1
      child = branch.children.push(leaf)
      if branch.children.size() == slot + 1 {
        branch.directory.set_last(slot, child)
      } else if branch.children.size() < usual_children + 2 {
        branch.directory.set_last(slot, branch.children.summary(slot))
        branch.directory.set_last(slot + 1, child)
      } else {
        // The new branch gets two children, so that a sparse one always has a sibling to join.
        rest = branch.children.split_off(branch.children.size() - 2)
        branch.update_directory()
        branches.push(Branch.of(rest))
      }

      branches[branches.size - 1].directory.summary()
    }
  }
}

// Makes one node again of a root that's full or has two, by adding a level if need be.
fn Tree.regroup_root(edit self) {
  if @root.is_full(0) or @root.is_sparse(0) { @root.regroup(0) }
  if @root.size() > 1 {
    @root = :branches([Branch.of(replace(edit @root, :leaves([])))])
  }

  @note_body(@root.summary(0))
}

inline fn Tree.note_body(edit self, body: Summary) {
  (@body_count, @body) = (body.count, body.stretch)
}

// The caller has to have checked that the items will still fit in an Int.
pub fn Tree.insert(edit self, index: Size, take item: Item<T>) -> List<Move> {
  var new: Item<T>? = item
  @change(index, 1, (edit leaf, first, start, edit ripple) => {
    inserted = new.take() else panic("an edit reaches one leaf")
    leaf.insert(index - first, inserted, first, start, edit ripple)
  })
}

pub fn Tree.remove(edit self, index: Size) -> (Item<T>, List<Move>) {
  var removed: Item<T>? = none
  moves = @change(index, -1, (edit leaf, first, start, edit ripple) => {
    removed = leaf.remove(index - first, first, start, edit ripple)
  })

  (removed else panic("an edit reaches one leaf"), moves)
}

// The caller has to have checked that the items will still fit in an Int.
pub fn Tree.resize(edit self, index: Size, size: Bytes) -> List<Move> {
  @change(index, 0, (edit leaf, first, start, edit ripple) => {
    leaf.resize(index - first, size, first, start, edit ripple)
  })
}

// Has `apply` edit the leaf that has the item at an index, which adds `added` items to it.
simd fn Tree.change(
  edit self,
  index: Int,
  added: Int,
  apply: fn(edit Leaf<T>, Int, Bytes, edit Ripple),
) -> List<Move> {
  simd512.enable()
  var ripple = Ripple.new()
  if index < @body_count {
    @note_body(@root.change(0, index, 0, 0, added, edit ripple, apply))
    @tail.spread(@body_count, @body.size, edit ripple)
    if added > 0 and @root.is_full(0) {
      @regroup_root()
    } else if added < 0 and edit @root is :branches(branches) and branches[0].children.size() == 1 {
      @root = branches.remove(0).children
    }
  } else {
    apply(edit @tail, @body_count, @body.size, edit ripple)
    if @tail.count() >= pushed_items { @move_tail_to_body() }
  }

  @count += added
  @end += ripple.shift
  ripple.finish(@count, @end)
}

// Makes the edit on the way down, takes the ripple on across the later children on the way up, and
// returns the node's new summary. The node may be left full or sparse, for its parent to regroup.
inline fn Nodes.change(
  edit self,
  at: Int,
  index: Int,
  first: Int,
  start: Bytes,
  added: Int,
  edit ripple: Ripple,
  apply: fn(edit Leaf<T>, Int, Bytes, edit Ripple),
) -> Summary {
  match edit self {
    :leaves(leaves) => {
      leaves.prefetch(at)
      edit leaf = leaves[at]
      apply(edit leaf, first, start, edit ripple)
      leaf.summary()
    }
    :branches(branches) => {
      edit branch = branches[at]
      branch.change(index, first, start, added, edit ripple, apply)
      branch.directory.summary()
    }
  }
}

simd fn Branch.change(
  edit self,
  index: Int,
  first: Int,
  start: Bytes,
  added: Int,
  edit ripple: Ripple,
  apply: fn(edit Leaf<T>, Int, Bytes, edit Ripple),
) {
  simd512.enable()
  slot = @directory.slot_of(index - first)
  child_first = first + @directory.first(slot)
  child_start = @directory.before(slot).end_from(start)
  child = @children.change(slot, index, child_first, child_start, added, edit ripple, apply)
  if added != 0 { @directory.add_items(slot, added) }
  @directory.settle(
    slot,
    child,
    @children.size(),
    first,
    start,
    edit ripple,
    (later, passed, end, edit inner) => @children.spread(later, passed, end, edit inner),
  )

  if (added > 0 and @children.is_full(slot)) or (added < 0 and @children.is_sparse(slot)) {
    @children.regroup(slot)
    @update_directory()
  }
}

fn Branch.of(take children: Nodes<T>) -> Branch<T> {
  var branch = Branch { children, directory: Directory.of([]) }
  branch.update_directory()
  branch
}

// Children are added or dropped too seldom for their list to need spare room.
fn Branch.update_directory(edit self) {
  @children.shrink_to_fit()
  @directory = Directory.of(@children.summaries())
}

fn Nodes.shrink_to_fit(edit self) {
  match edit self {
    :leaves(leaves) => leaves.shrink_to_fit()
    :branches(branches) => branches.shrink_to_fit()
  }
}

// Shares the entries of a node and its neighbors evenly, among as few nodes as leave some room.
fn Nodes.regroup(edit self, at: Int) {
  (from, to) = (max(at - 1, 0), min(at + 2, @size()))
  match edit self {
    :leaves(leaves) => {
      // The caller goes on to read every leaf's summary.
      for slot in 0..leaves.size { leaves.prefetch(slot) }
      for slot in from..to { leaves[slot].prefetch_values(0) }

      var shapes = List<Stretch>(), values = List<T>(), groups = List<Leaf<T>>()
      shapes.reserve((to - from) * powers.width)
      values.reserve((to - from) * powers.width)
      for slot in from..to {
        replace(edit leaves[slot], Leaf<T>.new()).take_apart(edit shapes, edit values)
      }

      for left in reverse 0..values.size.ceil_div(shared_items) {
        cut = values.size * left / (left + 1)
        groups.insert(0, Leaf.of(shapes[cut..values.size], values.split_off(cut)))
      }

      leaves.replace_range(from, to, groups)
    }
    :branches(branches) => {
      var children = branches.remove(from).children
      for _ in from + 1..to { children.append(branches.remove(from).children) }
      for left in reverse 0..children.size().ceil_div(usual_children) {
        branches.insert(from, Branch.of(children.split_off(children.size() * left / (left + 1))))
      }
    }
  }
}

fn Nodes.size(self) -> Size {
  match self {
    :leaves(leaves) => leaves.size
    :branches(branches) => branches.size
  }
}

fn Nodes.is_full(self, at: Int) -> Bool {
  match self {
    :leaves(leaves) => leaves[at].is_full()
    :branches(branches) => branches[at].children.size() == width - 1
  }
}

fn Nodes.is_sparse(self, at: Int) -> Bool {
  match self {
    :leaves(leaves) => leaves[at].is_sparse()
    :branches(branches) => branches[at].children.size() < width / 4
  }
}

inline fn Nodes.summary(self, at: Int) -> Summary {
  match self {
    :leaves(leaves) => leaves[at].summary()
    :branches(branches) => branches[at].directory.summary()
  }
}

simd fn Nodes.summaries(self) -> List<Summary> { List.filled_by(@size(), at => @summary(at)) }

fn Nodes.split_off(edit self, at: Int) -> Nodes<T> {
  match edit self {
    :leaves(leaves) => :leaves(leaves.split_off(at))
    :branches(branches) => :branches(branches.split_off(at))
  }
}

fn Nodes.append(edit self, take cousins: Nodes<T>) {
  match take cousins {
    :leaves(more) => {
      :leaves(leaves) = edit self else panic("every leaf is at the same depth")
      leaves.append(more)
    }
    :branches(more) => {
      :branches(branches) = edit self else panic("every leaf is at the same depth")
      branches.append(more)
    }
  }
}

// All the items, in order.
pub spec fn Tree.items(self) -> [Item<T>] { @root.items() + @tail.items() }

spec fn Nodes.items(self) -> [Item<T>] {
  match self {
    :leaves(leaves) => leaves.flat_map(leaf => leaf.items())
    :branches(branches) => branches.flat_map(branch => branch.children.items())
  }
}

// Whether every node has the counts and summaries of what's in it, and none is full or too empty.
// Pushes may leave the last node at each depth sparse.
pub spec fn Tree.is_valid(self) -> Bool {
  @root.is_valid()
    and @tail.is_valid()
    and @tail.count() < pushed_items
    and @root.size() <= 1
    and @body_count == @root.summaries().sum(root => root.count)
    and @body == (@root.summaries().first()?.stretch else Stretch {})
    and @count == @body_count + @tail.count()
    and @end == @tail.stretch().exact_end(@body.size)
}

spec fn Nodes.is_valid(self) -> Bool {
  match self {
    :leaves(leaves) => every leaf in leaves { leaf.is_valid() }
    :branches(branches) => every branch in branches {
      2 <= branch.children.size() < width - 1
        and branch.children.is_valid()
        and (every at in 0..branch.children.size() - 1 { not branch.children.is_sparse(at) })
        and identical(branch.directory, Directory.of(branch.children.summaries()))
    }
  }
}
