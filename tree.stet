// A B-tree of items, in which every subtree keeps its count and its summary. No offset is stored,
// so an edit only touches the nodes on one path.

part proofs/tree

import ./item { Item, Placement, TooLarge }
import ./layout {
  differ_in_value, end_of, end_of_joined, is_placed, summarizes, values_take_no_room, with_inserted,
  with_resized,
}
import ./ripple { Ripple }
import ./stretch { Bytes, Stretch }

// A node is split when it has this many entries. Among widths from 8 to 64, these timed best.
// It's merged when it has under a quarter as many, and not half, so that an insert and a removal in
// turn can't split and merge it every time.
const leaf_width = 32
const branch_width = 16

pub type Tree<T: Owned> { pub readonly count: Size, pub readonly stretch: Stretch, node: Node<T> }
  claim @count == @node.items().size
  claim summarizes(@stretch, @node.items())

type Node<T: Owned> = leaf(List<Item<T>>) | branch(List<Tree<T>>)

pub fn Tree.new() -> Tree<T> {
  claim result.count == 0

  Tree.of(:leaf([]))
}

fn Tree.of(take node: Node<T>) -> Tree<T> {
  (count, stretch) = node.summarize()
  Tree { count, stretch, node }
}

pub fn Tree.placement(self, index: Size) -> Placement {
  require index < @count

  claim result.index == index and is_placed(result, @items(), 0, 0)

  @placement_from(index, first: 0, start: 0)
}

// `first` is the index of this subtree's first item, and `start` is where the one before it ends.
fn Tree.placement_from(self, index: Size, first: Size, start: Bytes) -> Placement {
  claim result.index == index and is_placed(result, @items(), first, start)

  var end = start
  match @node {
    :leaf(items) => {
      for at, item in items[..index - first] {
        invariant end == end_of(items[..at], start)

        end = item.stretch().end_from(end)
      }

      items[index - first].place(index, end)
    }
    :branch(children) => {
      var at = 0, passed = first
      while index >= passed + children[at].count {
        invariant passed == first + items_of(children[..at]).size
        invariant end == end_of(items_of(children[..at]), start)

        proof one_more_child(children, at)
        passed += children[at].count
        end = children[at].stretch.end_from(end)
        at += 1
      }

      proof placed_in_child(children, at, first, start)
      children[at].placement_from(index, passed, end)
    }
  }
}

// Returns the placement of the first item that ends after the offset. The offset is either in that
// item or in the padding before it.
pub fn Tree.first_ending_after(self, offset: Bytes) -> Placement {
  require offset < @stretch.end_from(0)

  claim is_placed(result, @items(), 0, 0)
  claim result.offset - result.padding <= offset < result.offset + result.size

  @search_from(offset, first: 0, start: 0)
}

fn Tree.search_from(self, offset: Bytes, first: Size, start: Bytes) -> Placement {
  claim is_placed(result, @items(), first, start)
  claim if start <= offset {
    result.offset - result.padding <= offset < result.offset + result.size
  }

  var index = first, end = start
  match @node {
    :leaf(items) => for at, item in items {
      invariant index == first + at and end == end_of(items[..at], start)
      invariant if start <= offset { end <= offset }

      placement = item.place(index, end)
      if placement.end() > offset { return placement }
      index += 1
      end = placement.end()
    }
    :branch(children) => for at, child in children {
      invariant index == first + items_of(children[..at]).size
      invariant end == end_of(items_of(children[..at]), start)
      invariant if start <= offset { end <= offset }

      proof one_more_child(children, at)
      proof placed_in_child(children, at, first, start)
      child_end = child.stretch.end_from(end)
      if child_end > offset { return child.search_from(offset, index, end) }
      index += child.count
      end = child_end
    }
  }

  panic("a subtree's last item ends where its summary says")
}

// Calls `visit` with each item whose index is in `from..to`, in order.
pub fn Tree.each_item<T: Owned, E>(self, from: Size, to: Size, visit: fn(Item<T>) fails E) fails E {
  require from <= to <= @count

  match @node {
    :leaf(items) => for item in items[from..to] { visit(item) }
    :branch(children) => {
      var first = 0
      for child in children {
        if first >= to { return }
        if first + child.count > from {
          child.each_item(max(from - first, 0), min(to - first, child.count), visit)
        }

        first += child.count
      }
    }
  }
}

pub fn Tree.item(self, index: Size) -> read Item<T> {
  require index < @count

  claim identical(result, @items()[index])

  match @node {
    :leaf(items) => items[index]
    :branch(children) => {
      (at, inner) = child_at(children, index)
      proof around_child(children, at)
      children[at].item(inner)
    }
  }
}

// Takes the ripple across the items from an index on, until it's absorbed. Apart from the path to
// that index, it only looks inside a subtree where a move begins or the ripple ends.
pub fn Tree.spread(self, index: Size, edit ripple: Ripple<T>) fails TooLarge {
  spec change = old ripple.change
  spec end = old ripple.index + @count - index

  require index <= @count
  proved require end <= change.after.size
    and identical(change.after[ripple.index..end], @items()[index..])

  claim identical(ripple.change, change)
  claim if fails {
    end_of(change.after, 0) > Int.max_value()
  } else {
    ripple.is_absorbed() or ripple.index == end
  }

  match @node {
    :leaf(items) => for at, item in items[index..] {
      invariant identical(ripple.change, change) and ripple.index == old ripple.index + at

      if ripple.is_absorbed() { return }
      ripple.cross(item)
    }
    :branch(children) => {
      (first, inner) = child_at(children, index)
      first_child = children[first]
      proof around_child(children, first)
      first_child.spread(inner, edit ripple)
      for at in first + 1..children.size {
        invariant ripple.is_absorbed()
          or ripple.index == old ripple.index + items_of(children[..at]).size - index

        if ripple.is_absorbed() { return }
        child = children[at]
        proof around_child(children, at)
        if not ripple.carry(child.count, child.stretch) { child.spread(0, edit ripple) }
      }
    }
  }
}

// The caller has to have checked that the items will still fit in an Int.
pub fn Tree.insert(edit self, index: Size, take item: Item<T>) {
  require index <= @count

  claim identical(@items(), with_inserted((old self).items(), index, old item))

  @insert_below(index, item)
  if @node.is_full() {
    second = @split()
    first = replace(edit self, Tree<T>.new())
    self = Tree.of(:branch([first, second]))
  }
}

// This may leave the subtree's top node full, for its parent to split.
fn Tree.insert_below(edit self, index: Size, take item: Item<T>) {
  require index <= @count

  claim identical(@items(), with_inserted((old self).items(), index, old item))

  match edit @node {
    :leaf(items) => items.insert(index, item)
    :branch(children) => {
      (at, inner) = child_at(children, index)
      spec before = children
      children[at].insert_below(inner, item)
      proof one_child_changed(before, children, at)
      split_if_full(edit children, at)
    }
  }

  (@count, @stretch) = @node.summarize()
}

pub fn Tree.remove(edit self, index: Size) -> Item<T> {
  require index < @count

  claim identical(result, (old self).items()[index])
  claim identical(@items(), (old self).items().without(index))

  item = @remove_below(index)
  if edit @node is :branch(children) and children.size == 1 { self = children.remove(0) }
  item
}

// This may leave the subtree's top node sparse, for its parent to merge.
fn Tree.remove_below(edit self, index: Size) -> Item<T> {
  require index < @count

  claim identical(result, (old self).items()[index])
  claim identical(@items(), (old self).items().without(index))

  item = match edit @node {
    :leaf(items) => items.remove(index)
    :branch(children) => {
      (at, inner) = child_at(children, index)
      spec before = children
      removed = children[at].remove_below(inner)
      proof one_child_changed(before, children, at)
      merge_if_sparse(edit children, at)
      removed
    }
  }

  (@count, @stretch) = @node.summarize()
  item
}

// The caller has to have checked that the items will still fit in an Int.
pub fn Tree.resize(edit self, index: Size, size: Bytes) {
  require index < @count

  claim identical(@items(), with_resized((old self).items(), index, size))

  match edit @node {
    :leaf(items) => items[index].size = size
    :branch(children) => {
      (at, inner) = child_at(children, index)
      spec before = children
      children[at].resize(inner, size)
      proof one_child_changed(before, children, at)
    }
  }

  (@count, @stretch) = @node.summarize()
}

pub fn Tree.edit_value(edit self, index: Size, change: fn(edit T)) {
  require index < @count

  claim differ_in_value(@items(), (old self).items(), index)

  match edit @node {
    :leaf(items) => change(edit items[index].value)
    :branch(children) => {
      (at, inner) = child_at(children, index)
      spec before = children
      children[at].edit_value(inner, change)
      proof one_child_changed(before, children, at)
    }
  }

  proof values_take_no_room(@node.items(), (old self).items(), index)
}

// Returns which child has the item at an index, and its index there. The index just past the last
// item belongs to the last child.
fn child_at<T: Owned>(children: [Tree<T>], index: Size) -> (Size, Size) {
  claim index == items_of(children[..result.0]).size + result.1
  claim if children.size > 0 {
    result.0 < children.size
      and (result.1 < children[result.0].count or result.0 == children.size - 1)
  }

  var at = 0, inner = index
  while at < children.size - 1 and inner >= children[at].count {
    inner -= children[at].count
    at += 1
  }

  (at, inner)
}

fn split_if_full<T: Owned>(edit children: List<Tree<T>>, at: Size) {
  claim identical(items_of(children), items_of(old children))

  if children[at].node.is_full() {
    second = children[at].split()
    children.insert(at + 1, second)
    proof two_children_make_one(children, old children, at)
  }
}

// Joins a sparse child to a neighbor, and divides the two evenly if they don't fit in one node.
fn merge_if_sparse<T: Owned>(edit children: List<Tree<T>>, at: Size) {
  claim identical(items_of(children), items_of(old children))

  if children[at].node.is_sparse() {
    first = if at == 0 { 0 } else { at - 1 }
    second = children.remove(first + 1)
    children[first].append(second)
    proof two_children_make_one(old children, children, first)
    split_if_full(edit children, first)
  }
}

fn Tree.append(edit self, take sibling: Tree<T>) {
  claim identical(@items(), (old self).items() + (old sibling).items())

  match take sibling.node {
    :leaf(more) => {
      :leaf(items) = edit @node else panic("a leaf's siblings are leaves")
      items.append(more)
    }
    :branch(more) => {
      :branch(children) = edit @node else panic("a branch's siblings are branches")
      children.append(more)
    }
  }

  (@count, @stretch) = @node.summarize()
}

// Keeps the first half of the top node, and returns the second.
fn Tree.split(edit self) -> Tree<T> {
  claim identical(@items() + result.items(), (old self).items())

  second: Node<T> = match edit @node {
    :leaf(items) => :leaf(items.split_off(items.size / 2))
    :branch(children) => :branch(children.split_off(children.size / 2))
  }

  (@count, @stretch) = @node.summarize()
  Tree.of(second)
}

fn Node.summarize(self) -> (Size, Stretch) {
  claim result.0 == @items().size and summarizes(result.1, @items())

  var stretch = Stretch {}
  match self {
    :leaf(items) => {
      for at, item in items {
        invariant summarizes(stretch, items[..at])

        stretch = stretch.then(item.stretch())
      }

      (items.size, stretch)
    }
    :branch(children) => {
      var count = 0
      for at, child in children {
        invariant count == items_of(children[..at]).size
        invariant summarizes(stretch, items_of(children[..at]))

        proof one_more_child(children, at)
        count += child.count
        stretch = stretch.then(child.stretch)
      }

      (count, stretch)
    }
  }
}

fn Node.is_full(self) -> Bool {
  match self {
    :leaf(items) => items.size >= leaf_width
    :branch(children) => children.size >= branch_width
  }
}

fn Node.is_sparse(self) -> Bool {
  match self {
    :leaf(items) => items.size < leaf_width / 4
    :branch(children) => children.size < branch_width / 4
  }
}

// All the items, in order.
pub spec fn Tree.items(self) -> [Item<T>] { @node.items() }

spec fn Node.items(self) -> [Item<T>] {
  match self {
    :leaf(items) => items
    :branch(children) => children.flat_map(child => child.node.items())
  }
}

spec fn items_of<T: Owned>(trees: [Tree<T>]) -> [Item<T>] {
  trees.flat_map(tree => tree.node.items())
}
