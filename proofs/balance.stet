// What keeps the tree shallow. A node's entries are a leaf's items, or a branch's children.

part of tree

spec fn Nodes.entries(self, at: Int) -> Int {
  match self {
    :leaves(leaves) => if 0 <= at < leaves.size { leaves[at].count() } else { 0 }
    :branches(branches) => if 0 <= at < branches.size { branches[at].children.size() } else { 0 }
  }
}

// How many entries a full node has.
spec fn Nodes.limit(self) -> Int {
  if self is :leaves(_) { leaf_width - 1 } else { branch_width - 1 }
}

spec fn Nodes.is_sound(self, at: Int) -> Bool { 2 <= @entries(at) < @limit() }

pub spec fn Nodes.is_sound_from(self, from: Int) -> Bool {
  every at in from..@size() { @is_sound(at) }
}

// Whether every leaf is `height` levels down, and every node below these is sound.
pub spec fn Nodes.is_level(self, height: Int) -> Bool {
  match self {
    :leaves(_) => height == 0
    :branches(branches) => height > 0
      and every branch in branches { branch.children.is_balanced(height - 1) }
  }
}

pub spec fn Nodes.is_balanced(self, height: Int) -> Bool {
  (every at in 0..@size() { @is_sound(at) }) and match self {
    :leaves(_) => height == 0
    :branches(branches) => height > 0
      and every branch in branches { branch.children.is_balanced(height - 1) }
  }
}

// An edit may leave one node full or nearly empty, until it's regrouped.
spec fn Nodes.is_balanced_but(self, height: Int, at: Int) -> Bool {
  @is_level(height)
    and @entries(at) <= @limit()
    and every other in 0..@size() { other == at or @is_sound(other) }
}

// Whether a node has as many entries as one edit can leave it with.
spec fn may_be_left(entries: Int, limit: Int, added: Int) -> Bool {
  (if added < 0 { 1 } else { 2 }) <= entries <= limit - if added > 0 { 0 } else { 1 }
}

// How many entries a range of up to three nodes has.
spec fn Nodes.entries_in(self, from: Int, to: Int) -> Int {
  (if from < to { @entries(from) } else { 0 })
    + (if from + 1 < to { @entries(from + 1) } else { 0 })
    + (if from + 2 < to { @entries(from + 2) } else { 0 })
}

spec fn Nodes.can_share(self, from: Int, to: Int, fewest: Int) -> Bool {
  to <= from + 3
    and 2 <= 2 * fewest <= @entries_in(from, to)
    and (every at in from..to { @entries(at) <= @limit() })
    and every at in 0..@size() { from <= at < to or @is_sound(at) }
}

// The height is that of the branch's children.
spec fn Branch.is_sound(self, height: Int) -> Bool {
  @is_valid() and @children.is_balanced(height) and 2 <= @children.size() < branch_width - 1
}

// A root that's a leaf may have any number of items but too many.
spec fn Tree.has_sound_root(self) -> Bool {
  if @root is :leaves(_) {
    @height == 0 and @root.entries(0) < @root.limit()
  } else {
    @root.size() == 1 and @root.is_balanced(@height)
  }
}

// An even share of what's left is neither too small nor too large, and nor is the remainder.
proof fn share_is_fair(total: Int, groups: Int, most: Int) {
  spec rest = total * (groups - 1) / groups

  require groups > 0, 2 * groups <= total <= most * groups

  claim 2 <= total - rest <= most and 2 * (groups - 1) <= rest <= most * (groups - 1)
}

// Each level at least doubles the number of items.
proof fn Nodes.has_many_items(self, height: Int, at: Int) {
  require @is_valid(), @is_level(height), 0 <= at < @size(), @is_sound(at)
  decreases height

  claim height >= 0 and @parts()[at].size >= 2 << height

  if self is :branches(branches) {
    children = branches[at].children
    children.has_many_items(height - 1, 0)
    children.has_many_items(height - 1, 1)
    one_more_part(children.parts(), 1, 0)
    parts_are_in_order(children.parts(), 2, children.size(), 0)
  }
}

// This is why a lookup, which takes one step down for each level, takes logarithmic time.
pub proof fn Tree.is_shallow(self) {
  require @is_valid()

  claim @height == 0 or 2 << @height <= @count

  if @height > 0 { @root.has_many_items(@height, 0) }
}
