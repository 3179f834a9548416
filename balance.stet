// Adds, splits and merges nodes, so that they stay nearly full and the tree stays shallow.

part of tree

// Pushes fill a branch this far, and sharing children out leaves none with more.
const usual_children = 28

fn Nodes.is_full(self, at: Int) -> Bool {
  match self {
    :leaves(leaves) => leaves[at].is_full()
    :branches(branches) => branches[at].children.size() == width - 1
  }
}

fn Nodes.is_sparse(self, at: Int) -> Bool {
  match self {
    :leaves(leaves) => leaves[at].is_sparse()
    :branches(branches) => branches[at].children.size() < width / 4
  }
}

// Adds a leaf after all the others, and returns the summary of the last of these nodes.
simd fn Nodes.push(edit self, take leaf: Leaf<T>) -> Summary {
  simd512.enable()
  match edit self {
    :leaves(leaves) => {
      leaves.push(leaf)
      leaves[leaves.size - 1].summary()
    }
    :branches(branches) => {
      edit branch = branches[branches.size - 1]
      slot = branch.children.size() - 1
      spec was = branch.children.parts()
      child = branch.children.push(leaf)
      spec parts = branch.children.parts()
      if branch.children.size() == slot + 1 {
        branch.directory.set_last<T>(slot, child, proof_only(parts), proof_only(was))
      } else if branch.children.size() < usual_children + 2 {
        spec fewer = parts[..slot + 1]
        earlier = branch.children.summary(slot)
        branch.directory.set_last<T>(slot, earlier, proof_only(fewer), proof_only(was))
        branch.directory.set_last<T>(slot + 1, child, proof_only(parts), proof_only(fewer))
      } else {
        // The new branch gets two children, so that a sparse one always has a sibling to join.
        rest = branch.children.split_off(branch.children.size() - 2)
        branch.update_directory()
        branches.push(Branch.of(rest))
      }

      branches[branches.size - 1].summary()
    }
  }
}

// Shares the entries of a node and its neighbors evenly, among as few nodes as leave some room.
fn Nodes.regroup(edit self, at: Int) {
  (from, to) = (max(at - 1, 0), min(at + 2, @size()))
  match edit self {
    :leaves(leaves) => {
      // The caller goes on to read every leaf's summary.
      for slot in 0..leaves.size { leaves.prefetch(slot) }
      for slot in from..to { leaves[slot].prefetch_values(0) }

      var shapes = List<Stretch>(), values = List<T>(), groups = List<Leaf<T>>()
      shapes.reserve((to - from) * powers.width)
      values.reserve((to - from) * powers.width)
      for slot in from..to {
        replace(edit leaves[slot], Leaf<T>.new())
          .take_apart(edit shapes, edit values, proof_only([]))
      }

      for left in reverse 0..values.size.ceil_div(shared_items) {
        cut = values.size * left / (left + 1)
        groups.insert(0, Leaf.of(shapes[cut..values.size], values.split_off(cut), proof_only([])))
      }

      leaves.replace_range(from, to, groups)
    }
    :branches(branches) => {
      var children = branches.remove(from).children
      for _ in from + 1..to { children.append(branches.remove(from).children) }
      for left in reverse 0..children.size().ceil_div(usual_children) {
        branches.insert(from, Branch.of(children.split_off(children.size() * left / (left + 1))))
      }
    }
  }
}

fn Branch.of(take children: Nodes<T>) -> Branch<T> {
  var branch = Branch { children, directory: Directory.of<T>([], proof_only([])) }
  branch.update_directory()
  branch
}

// Children are added or dropped too seldom for their list to need spare room.
fn Branch.update_directory(edit self) {
  @children.shrink_to_fit()
  @directory = Directory.of<T>(@children.summaries(), proof_only(@children.parts()))
}

fn Nodes.shrink_to_fit(edit self) {
  match edit self {
    :leaves(leaves) => leaves.shrink_to_fit()
    :branches(branches) => branches.shrink_to_fit()
  }
}

fn Nodes.split_off(edit self, at: Int) -> Nodes<T> {
  match edit self {
    :leaves(leaves) => :leaves(leaves.split_off(at))
    :branches(branches) => :branches(branches.split_off(at))
  }
}

fn Nodes.append(edit self, take cousins: Nodes<T>) {
  match take cousins {
    :leaves(more) => {
      :leaves(leaves) = edit self else panic("every leaf is at the same depth")
      leaves.append(more)
    }
    :branches(more) => {
      :branches(branches) = edit self else panic("every leaf is at the same depth")
      branches.append(more)
    }
  }
}
