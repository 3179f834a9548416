// What the tree's nodes stand for.

part of tree

// The items of each node.
pub spec fn Nodes.parts(self) -> Parts<T> {
  claim result.size == @size()

  match self {
    :leaves(leaves) => leaf_parts(leaves)
    :branches(branches) => branch_parts(branches)
  }
}

spec fn leaf_parts<T: Owned>(leaves: [Leaf<T>]) -> Parts<T> { leaves.map(leaf => leaf.items) }

spec fn branch_parts<T: Owned>(branches: [Branch<T>]) -> Parts<T> {
  claim result.size == branches.size

  branches.map(branch => joined(branch.children.parts()))
}

spec fn Nodes.items(self) -> [Item<T>] { joined(@parts()) }

// Whether every node has the counts and summaries of what's in it.
pub spec fn Nodes.is_valid(self) -> Bool {
  match self {
    :leaves(leaves) => are_valid_leaves(leaves)
    :branches(branches) => are_valid_branches(branches)
  }
}

spec fn are_valid_leaves<T: Owned>(leaves: [Leaf<T>]) -> Bool {
  every leaf in leaves { leaf.is_valid() }
}

spec fn are_valid_branches<T: Owned>(branches: [Branch<T>]) -> Bool {
  every branch in branches { branch.is_valid() }
}

spec fn Branch.is_valid(self) -> Bool {
  @children.is_valid() and @directory.describes(@children.parts())
}

spec fn Tree.has_body(self) -> Bool {
  @root.is_valid()
    and @root.size() <= 1
    and @has_sound_root()
    and @body_count == @root.items().size
    and summarizes(@body, @root.items())
}

// Whether a lookup's target is among some items.
spec fn Target.is_in<T: Owned>(self, items: [Item<T>], first: Int, start: Int) -> Bool {
  match self {
    :index(index) => 0 <= index - first < items.size
    :offset(offset) => start <= offset < end_of(items, start)
  }
}

proof fn body_and_tail<T: Owned>(body: [Item<T>], tail: [Item<T>]) {
  require fits_at(body + tail, 0, 0)

  claim lies_at(body, body + tail, 0, 0) and lies_at(tail, body + tail, body.size, end_of(body, 0))
  claim end_of(body + tail, 0) == end_of(tail, end_of(body, 0))
}
