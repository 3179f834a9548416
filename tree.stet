// A B-tree of items, in which every subtree keeps its count and its summary. No offset is stored,
// so an edit only touches the nodes on one path.

import ./item { Item, Placement }
import ./layout { summary_of }
import ./leaf { Leaf }
import ./ripple { Ripple }
import ./stretch { Bytes, Stretch, power_of }

// A node is split when it has this many entries. Among widths from 8 to 64, these timed best.
// It's merged when it has under a quarter as many, and not half, so that an insert and a removal in
// turn can't split and merge it every time.
const branch_width = 16

pub type Tree<T: Owned> { pub readonly count: Size, pub readonly stretch: Stretch, node: Node<T> }

type Node<T: Owned> = leaf(Box<Leaf<T>>) | branch(List<Tree<T>>)

pub fn Tree.new() -> Tree<T> { Tree.of(:leaf(Box.of(Leaf<T>.new()))) }

fn Tree.of(take node: Node<T>) -> Tree<T> {
  (count, stretch) = node.summarize()
  Tree { count, stretch, node }
}

pub fn Tree.placement(self, index: Size) -> Placement {
  require index < @count

  @placement_from(index, first: 0, start: 0)
}

// `first` is the index of this subtree's first item, and `start` is where the one before it ends.
fn Tree.placement_from(self, index: Size, first: Size, start: Bytes) -> Placement {
  var end = start
  match @node {
    :leaf(leaf) => leaf.placement(index - first, first, start)
    :branch(children) => {
      var at = 0, passed = first
      while index >= passed + children[at].count {
        passed += children[at].count
        end = children[at].stretch.end_from(end)
        at += 1
      }

      children[at].placement_from(index, passed, end)
    }
  }
}

// Returns the placement of the first item that ends after the offset. The offset is either in that
// item or in the padding before it.
pub fn Tree.first_ending_after(self, offset: Bytes) -> Placement {
  require offset < @stretch.end_from(0)

  @search_from(offset, first: 0, start: 0)
}

fn Tree.search_from(self, offset: Bytes, first: Size, start: Bytes) -> Placement {
  var index = first, end = start
  match @node {
    :leaf(leaf) => return leaf.search(offset, first, start)
    :branch(children) => for at, child in children {
      child_end = child.stretch.end_from(end)
      if child_end > offset { return child.search_from(offset, index, end) }
      index += child.count
      end = child_end
    }
  }

  panic("a subtree's last item ends where its summary says")
}

// Calls `visit` with each item whose index is in `from..to`, in order.
pub fn Tree.each<T: Owned, E>(
  self,
  from: Size,
  to: Size,
  first: Size,
  start: Bytes,
  visit: fn(Placement, T) fails E,
) fails E {
  match @node {
    :leaf(leaf) => leaf.each(max(from - first, 0), min(to - first, @count), first, start, visit)
    :branch(children) => {
      var index = first, end = start
      for child in children {
        if index >= to { return }
        if index + child.count > from { child.each(from, to, index, end, visit) }
        index += child.count
        end = child.stretch.end_from(end)
      }
    }
  }
}

pub fn Tree.value(self, index: Size) -> read T {
  require index < @count

  match @node {
    :leaf(leaf) => leaf.value_at(index)
    :branch(children) => {
      (at, inner) = child_at(children, index)
      children[at].value(inner)
    }
  }
}

// Takes the ripple across the items from `from` on. Apart from the path to that item, it only looks
// inside a subtree where a move begins. `first` is the index that this subtree's first item will
// have after the edit, and `start` is where the one before it ends now.
pub fn Tree.spread(self, from: Int, first: Int, start: Bytes, edit ripple: Ripple) {
  var end = start
  match @node {
    :leaf(leaf) => leaf.spread(max(from, 0), first, start, edit ripple)
    :branch(children) => {
      var passed = 0
      for child in children {
        if passed + child.count > from and power_of(child.stretch.alignment) > ripple.tolerance {
          child.spread(from - passed, first + passed, end, edit ripple)
        }

        passed += child.count
        end = child.stretch.end_from(end)
      }
    }
  }
}

// Returns where the items from an index on would end if those before them ended at `start`, or none
// if that's past the largest Int.
pub fn Tree.checked_end_from(self, index: Size, start: Bytes) -> Bytes? {
  require index <= @count

  var end = start
  match @node {
    :leaf(leaf) => return leaf.checked_end_from(index, start)
    :branch(children) => {
      (at, inner) = child_at(children, index)
      end = try children[at].checked_end_from(inner, start)
      for child in children[at + 1..] { end = try child.stretch.checked_end_from(end) }
    }
  }

  end
}

// The caller has to have checked that the items will still fit in an Int.
pub fn Tree.insert(edit self, index: Size, take item: Item<T>) {
  require index <= @count

  @insert_below(index, item)
  if @node.is_full() {
    second = @split()
    first = replace(edit self, Tree<T>.new())
    self = Tree.of(:branch([first, second]))
  }
}

// This may leave the subtree's top node full, for its parent to split.
fn Tree.insert_below(edit self, index: Size, take item: Item<T>) {
  require index <= @count

  match edit @node {
    :leaf(leaf) => leaf.insert(index, item)
    :branch(children) => {
      (at, inner) = child_at(children, index)
      children[at].insert_below(inner, item)
      split_if_full(edit children, at)
    }
  }

  (@count, @stretch) = @node.summarize()
}

pub fn Tree.remove(edit self, index: Size) -> Item<T> {
  require index < @count

  item = @remove_below(index)
  if edit @node is :branch(children) and children.size == 1 { self = children.remove(0) }
  item
}

// This may leave the subtree's top node sparse, for its parent to merge.
fn Tree.remove_below(edit self, index: Size) -> Item<T> {
  require index < @count

  item = match edit @node {
    :leaf(leaf) => leaf.remove(index)
    :branch(children) => {
      (at, inner) = child_at(children, index)
      removed = children[at].remove_below(inner)
      merge_if_sparse(edit children, at)
      removed
    }
  }

  (@count, @stretch) = @node.summarize()
  item
}

// The caller has to have checked that the items will still fit in an Int.
pub fn Tree.resize(edit self, index: Size, size: Bytes) {
  require index < @count

  match edit @node {
    :leaf(leaf) => leaf.resize(index, size)
    :branch(children) => {
      (at, inner) = child_at(children, index)
      children[at].resize(inner, size)
    }
  }

  (@count, @stretch) = @node.summarize()
}

pub fn Tree.edit_value(edit self, index: Size, change: fn(edit T)) {
  require index < @count

  match edit @node {
    :leaf(leaf) => change(edit leaf.value_at(index))
    :branch(children) => {
      (at, inner) = child_at(children, index)
      children[at].edit_value(inner, change)
    }
  }
}

// Returns which child has the item at an index, and its index there. The index just past the last
// item belongs to the last child.
fn child_at<T: Owned>(children: [Tree<T>], index: Size) -> (Size, Size) {
  var at = 0, inner = index
  while at < children.size - 1 and inner >= children[at].count {
    inner -= children[at].count
    at += 1
  }

  (at, inner)
}

fn split_if_full<T: Owned>(edit children: List<Tree<T>>, at: Size) {
  if children[at].node.is_full() {
    second = children[at].split()
    children.insert(at + 1, second)
  }
}

// Joins a sparse child to a neighbor, and divides the two evenly if they don't fit in one node.
fn merge_if_sparse<T: Owned>(edit children: List<Tree<T>>, at: Size) {
  if children[at].node.is_sparse() {
    first = if at == 0 { 0 } else { at - 1 }
    second = children.remove(first + 1)
    if children[first].append(second) is some(rest) { children.insert(first + 1, rest) }
    split_if_full(edit children, first)
  }
}

// Returns half of the items if they're too many for one leaf.
fn Tree.append(edit self, take sibling: Tree<T>) -> Tree<T>? {
  var rest: Tree<T>? = none
  match take sibling.node {
    :leaf(more) => {
      :leaf(leaf) = edit @node else panic("a leaf's siblings are leaves")
      var items = replace(edit leaf.value, Leaf<T>.new()).into_items()
      items.append(more.value.into_items())
      if items.size >= 63 {
        rest = Tree.of(:leaf(Box.of(Leaf.of(items.split_off(items.size / 2)))))
      }

      leaf.value = Leaf.of(items)
    }
    :branch(more) => {
      :branch(children) = edit @node else panic("a branch's siblings are branches")
      children.append(more)
    }
  }

  (@count, @stretch) = @node.summarize()
  rest
}

// Keeps the first half of the top node, and returns the second.
fn Tree.split(edit self) -> Tree<T> {
  second: Node<T> = match edit @node {
    :leaf(leaf) => :leaf(Box.of(leaf.split_off(leaf.count() / 2)))
    :branch(children) => :branch(children.split_off(children.size / 2))
  }

  (@count, @stretch) = @node.summarize()
  Tree.of(second)
}

fn Node.summarize(self) -> (Size, Stretch) {
  var stretch = Stretch {}
  match self {
    :leaf(leaf) => (leaf.count(), leaf.stretch())
    :branch(children) => {
      var count = 0
      for at, child in children {
        count += child.count
        stretch = stretch.then(child.stretch)
      }

      (count, stretch)
    }
  }
}

fn Node.is_full(self) -> Bool {
  match self {
    :leaf(leaf) => leaf.is_full()
    :branch(children) => children.size >= branch_width
  }
}

fn Node.is_sparse(self) -> Bool {
  match self {
    :leaf(leaf) => leaf.is_sparse()
    :branch(children) => children.size < branch_width / 4
  }
}

// All the items, in order.
pub spec fn Tree.items(self) -> [Item<T>] { @node.items() }

spec fn Node.items(self) -> [Item<T>] {
  match self {
    :leaf(leaf) => leaf.items()
    :branch(children) => children.flat_map(child => child.node.items())
  }
}

// Whether every subtree has the count and the summary of its items, and no node is too empty.
pub spec fn Tree.is_valid(self) -> Bool {
  @count == @items().size and @stretch == summary_of(@items()) and match @node {
    :leaf(leaf) => leaf.is_valid()
    :branch(children) => children.size >= 2 and every child in children {
      child.is_valid()
        and not child.node.is_sparse()
        and (child.node is :leaf(_)) == (children[0].node is :leaf(_))
    }
  }
}
