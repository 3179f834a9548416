// The nodes of the tree's body, and the walks over them. `at` chooses one of a list of siblings.

part of tree

// Siblings lie side by side, so that a child's address follows from its slot with no pointer to
// read.
pub type Nodes<T: Owned> = leaves(List<Leaf<T>>) | branches(List<Branch<T>>)

pub type Branch<T: Owned> { children: Nodes<T>, directory: Directory }

pub fn Nodes.size(self) -> Size {
  match self {
    :leaves(leaves) => leaves.size
    :branches(branches) => branches.size
  }
}

inline fn Nodes.summary(self, at: Int) -> Summary {
  match self {
    :leaves(leaves) => leaves[at].summary()
    :branches(branches) => branches[at].directory.summary()
  }
}

simd fn Nodes.summaries(self) -> List<Summary> { List.filled_by(@size(), at => @summary(at)) }

fn Nodes.each<T: Owned, E>(
  self,
  at: Int,
  from: Size,
  to: Size,
  first: Int,
  start: Bytes,
  visit: fn(Placement, T) fails E,
) fails E {
  match self {
    :leaves(leaves) => {
      // A leaf has to arrive before its values can be asked for.
      leaves.prefetch(at + 4)
      if leaves.get(at + 2) is some(later) { later.prefetch_values(0) }
      leaves[at].each(from, to, first, start, visit)
    }
    :branches(branches) => {
      Branch { children, directory } = branches[at]
      for slot in directory.slot_of(max(from - first, 0))..children.size() {
        child_first = first + directory.first(slot)
        if child_first >= to { return }
        children.each(slot, from, to, child_first, directory.before(slot).end_from(start), visit)
      }
    }
  }
}

fn Nodes.edit_value(edit self, at: Int, index: Size, change: fn(edit T)) {
  match edit self {
    :leaves(leaves) => leaves[at].edit_value(index, change)
    :branches(branches) => {
      edit branch = branches[at]
      slot = branch.directory.slot_of(index)
      branch.children.edit_value(slot, index - branch.directory.first(slot), change)
    }
  }
}

fn Nodes.checked_end_from(self, at: Int, index: Size, start: Bytes) -> Bytes? {
  match self {
    :leaves(leaves) => leaves[at].checked_end_from(index, start)
    :branches(branches) => {
      Branch { children, directory } = branches[at]
      slot = directory.slot_of(index)
      var end = try children.checked_end_from(slot, index - directory.first(slot), start)
      for later in children.summaries()[slot + 1..] {
        end = try later.stretch.checked_end_from(end)
      }

      end
    }
  }
}

// Makes the edit on the way down, takes the ripple on across the later children on the way up, and
// returns the node's new summary. The node may be left full or sparse, for its parent to regroup.
inline fn Nodes.change(
  edit self,
  at: Int,
  index: Int,
  first: Int,
  start: Bytes,
  take request: Request<T>,
  edit removed: Item<T>?,
  edit ripple: Ripple<T>,
) -> Summary {
  match edit self {
    :leaves(leaves) => {
      leaves.prefetch(at)
      edit leaf = leaves[at]
      leaf.change(index, first, start, request, edit removed, edit ripple)
      leaf.summary()
    }
    :branches(branches) => {
      edit branch = branches[at]
      branch.change(index, first, start, request, edit removed, edit ripple)
      branch.directory.summary()
    }
  }
}

simd fn Branch.change(
  edit self,
  index: Int,
  first: Int,
  start: Bytes,
  take request: Request<T>,
  edit removed: Item<T>?,
  edit ripple: Ripple<T>,
) {
  simd512.enable()
  added = request.added()
  slot = @directory.slot_of(index - first)
  child_first = first + @directory.first(slot)
  child_start = @directory.before(slot).end_from(start)
  child =
    @children.change(slot, index, child_first, child_start, request, edit removed, edit ripple)
  if added != 0 { @directory.add_items(slot, added) }
  @directory.settle(slot, child, @children, first, start, edit ripple)

  if (added > 0 and @children.is_full(slot)) or (added < 0 and @children.is_sparse(slot)) {
    @children.regroup(slot)
    @update_directory()
  }
}

// Takes the ripple across a whole node. It only looks inside a child where a move begins.
pub simd fn Nodes.spread(self, at: Int, first: Int, start: Bytes, edit ripple: Ripple<T>) {
  simd512.enable()
  match self {
    :leaves(leaves) => leaves[at].spread(first, start, edit ripple)
    :branches(branches) => {
      Branch { children, directory } = branches[at]
      directory.spread(children, first, start, edit ripple)
    }
  }
}

spec fn Nodes.items(self) -> [Item<T>] {
  match self {
    :leaves(leaves) => leaves.flat_map(leaf => leaf.items)
    :branches(branches) => branches.flat_map(branch => branch.children.items())
  }
}

spec fn Nodes.is_valid(self) -> Bool {
  match self {
    :leaves(leaves) => every leaf in leaves { leaf.is_valid() }
    :branches(branches) => every branch in branches {
      2 <= branch.children.size() < width - 1
        and branch.children.is_valid()
        and (every at in 0..branch.children.size() - 1 { not branch.children.is_sparse(at) })
        and identical(branch.directory, Directory.of(branch.children.summaries()))
    }
  }
}
