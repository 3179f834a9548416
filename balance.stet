// Adds, splits and merges nodes, so that they stay nearly full and the tree stays shallow.

part of tree

// Pushes fill a branch this far, and sharing children out leaves none with more.
const usual_children = 28

fn Nodes.is_full(self, at: Int) -> Bool {
  proved require 0 <= at < @size()

  match self {
    :leaves(leaves) => leaves[at].is_full()
    :branches(branches) => branches[at].children.size() == branch_width - 1
  }
}

fn Nodes.is_sparse(self, at: Int) -> Bool {
  proved require 0 <= at < @size()

  match self {
    :leaves(leaves) => leaves[at].is_sparse()
    :branches(branches) => branches[at].children.size() < branch_width / 4
  }
}

// Adds a leaf after all the others, and returns the summary of the last of these nodes.
simd fn Nodes.push(edit self, take leaf: Leaf<T>, height: ProofOnly<Size>) -> Summary {
  spec before = (old self).parts()

  proved require @is_valid() and leaf.is_valid() and leaf.count() == pushed_items
  proved require @size() < branch_width and fits_at(joined(before) + leaf.items, 0, 0)
  proved require if height == 0 { self is :leaves(_) } else { @is_balanced(height) and @size() > 0 }

  claim if height == 0 {
    self is :leaves(_)
      and @size() == before.size + 1
      and @entries(before.size) == pushed_items
      and every at in 0..before.size { @entries(at) == (old self).entries(at) }
  } else {
    @is_balanced(height)
  }

  claim @is_valid() and identical(@items(), joined(before) + leaf.items)
  claim max(before.size, 1) <= @size() <= before.size + 1 and result.is_of(@parts()[@size() - 1])
  claim every at in 0..before.size - 1 { identical(@parts()[at], before[at]) }

  simd512.enable()
  spec added = leaf.items
  match edit self {
    :leaves(leaves) => {
      leaves.push(leaf)
      proof parts_join(before, [added])
      prove identical(leaf_parts(leaves), before + [added])
      leaves[leaves.size - 1].summary()
    }
    :branches(branches) => {
      proof one_more_part(before, before.size - 1, 0)
      proof halves_fit(items_before(before, before.size - 1), before[before.size - 1] + added)
      if branches[branches.size - 1].push(leaf, proof_only(height - 1)) is some(next) {
        branches.push(next)
      }

      proof last_parts_changed(branch_parts(branches), before, added)
      branches[branches.size - 1].summary()
    }
  }
}

// Adds a leaf after all the others. If that overfills the branch, it returns one to follow it.
inline fn Branch.push(edit self, take leaf: Leaf<T>, height: ProofOnly<Size>) -> Branch<T>? {
  spec items = (old self).children.items() + (old leaf).items

  proved require fits_at(items, 0, 0)
  proved require @is_sound(height) and leaf.is_valid() and leaf.count() == pushed_items

  claim @is_sound(height)
  claim match result {
    some(next) =>
      next.is_sound(height) and identical(@children.items() + next.children.items(), items)
    none => identical(@children.items(), items)
  }

  spec was = @children.parts()
  spec added = leaf.items
  slot = @children.size() - 1
  child = @children.push(leaf, height)
  spec parts = @children.parts()
  proof last_part_is_as_strict(parts, was, added)
  prove @children.is_balanced(height)
  if @children.size() == slot + 1 {
    @directory.set_last<T>(slot, child, proof_only(parts), proof_only(was))
  } else if @children.size() < usual_children + 2 {
    spec fewer = parts[..slot + 1]
    proof parts_fit(parts, 0, slot + 1)
    @directory.set_last<T>(slot, @children.summary(slot), proof_only(fewer), proof_only(was))
    @directory.set_last<T>(slot + 1, child, proof_only(parts), proof_only(fewer))
  } else {
    // The new branch gets two children, so that a sparse one always has a sibling to join.
    rest = @children.split_off(@children.size() - 2, height)
    proof halves_fit(@children.items(), rest.items())
    @update_directory()
    return Branch.of(rest)
  }

  none
}

// Shares the entries of a node and its neighbors evenly, among as few nodes as leave some room.
// A full node never merges with its neighbors, since that could leave their parent sparse.
fn Nodes.regroup(edit self, at: Int, height: ProofOnly<Size>) {
  proved require @is_valid() and 0 <= at < @size() and @is_balanced_but(height, at)
  proved require @size() < branch_width
  proved require (@size() >= 2 or @entries(at) >= 2) and fits_at(@items(), 0, 0)

  claim @is_balanced(height) and 1 <= @size() <= (old self).size() + 1
  claim if (old self).entries(at) == (old self).limit() { @size() >= max((old self).size(), 2) }
  claim if (old self).entries(at) < (old self).limit() / 4 + 1 { @size() <= (old self).size() }
  claim @is_valid() and identical(@items(), (old self).items())

  (from, to) = (max(at - 1, 0), min(at + 2, @size()))
  fewest = if @is_full(at) { to - from } else { 1 }
  proof parts_fit(@parts(), from, to)
  match edit self {
    :leaves(leaves) => {
      // The caller goes on to read every leaf's summary.
      for slot in 0..leaves.size { leaves.prefetch(slot) }
      for slot in from..to { leaves[slot].prefetch_values(0) }
      regroup_leaves(edit leaves, from, to, fewest)
    }
    :branches(branches) => regroup_branches(edit branches, from, to, fewest, proof_only(height - 1))
  }
}

fn regroup_leaves<T: Owned>(edit leaves: List<Leaf<T>>, from: Size, to: Size, fewest: Size) {
  spec was = Nodes<T>.leaves(old leaves)

  proved require from < to <= leaves.size < branch_width
    and are_valid_leaves(leaves)
    and was.can_share(from, to, fewest)

  proved require fits_at(joined(leaf_parts(leaves)[from..to]), 0, 0)

  claim every leaf in leaves { 2 <= leaf.count() <= leaf_width - 2 }
  claim leaves.size
    == was.size() - (to - from) + max(was.entries_in(from, to).ceil_div(shared_items), fewest)
  claim are_valid_leaves(leaves)
    and identical(joined(leaf_parts(leaves)), joined(leaf_parts(old leaves)))

  spec parts = leaf_parts(leaves)
  var shapes = List<Stretch>(), values = List<T>()
  shapes.reserve((to - from) * leaf_width)
  values.reserve((to - from) * leaf_width)
  for slot in from..to {
    invariant leaves.size == parts.size and values.size == was.entries_in(from, slot)
    invariant every k in 0..leaves.size {
      from <= k < slot or identical(leaves[k], (old leaves)[k])
    }

    leaf = replace(edit leaves[slot], Leaf<T>.new())
    leaf.take_apart(edit shapes, edit values, proof_only(joined(parts[from..slot])))
  }

  count = max(values.size.ceil_div(shared_items), fewest)
  groups = leaves_of<T>(shapes, values, count, proof_only(joined(parts[from..to])))
  spec group_parts = leaf_parts(groups)
  leaves.replace_range(from, to, groups)
  prove identical(leaf_parts(leaves), parts[..from] + group_parts + parts[to..])
  proof range_is_replaced(parts, from, to, group_parts)
}

inline fn leaves_of<T: Owned>(
  shapes: [Stretch],
  take all_values: List<T>,
  count: Size,
  items: ProofOnly<List<Item<T>>>,
) -> List<Leaf<T>> {
  proved require are_shapes_of(shapes, items)
    and are_values_of(all_values, items)
    and 2 * count <= items.size <= shared_items * count

  proved require fits_at(items, 0, 0) and items.size <= 3 * leaf_width

  claim result.size == count and every leaf in result { 2 <= leaf.count() <= shared_items }
  claim are_valid_leaves(result) and identical(joined(leaf_parts(result)), items)

  var values = all_values, groups = List<Leaf<T>>()
  for left in reverse 0..count {
    invariant values.size <= items.size and 2 * left <= values.size <= shared_items * left
    invariant are_valid_leaves(groups)
      and identical(joined(leaf_parts(groups)), items[values.size..])

    (cut, end) = (values.size * left / (left + 1), values.size)
    proof range_fits(items, cut, end)
    proof range_of_entries(shapes, values, items, cut)
    spec later = leaf_parts(groups)
    groups.insert(
      0,
      Leaf<T>.of(shapes[cut..end], values.split_off(cut), proof_only(items[cut..end])),
    )
    proof parts_join([items[cut..end]], later)
  }

  groups
}

fn regroup_branches<T: Owned>(
  edit branches: List<Branch<T>>,
  from: Size,
  to: Size,
  fewest: Size,
  height: ProofOnly<Size>,
) {
  spec was = Nodes<T>.branches(old branches)

  proved require from < to <= branches.size < branch_width
    and are_valid_branches(branches)
    and was.can_share(from, to, fewest)
  proved require fits_at(joined(branch_parts(branches)[from..to]), 0, 0)
  proved require every branch in branches { branch.children.is_balanced(height) }

  claim every branch in branches { branch.is_sound(height) }
  claim branches.size
    == was.size() - (to - from) + max(was.entries_in(from, to).ceil_div(usual_children), fewest)
  claim identical(joined(branch_parts(branches)), joined(branch_parts(old branches)))

  spec parts = branch_parts(branches)
  var children = branches.remove(from).children
  for slot in from + 1..to {
    invariant identical(branches, (old branches)[..from] + (old branches)[slot..])
    invariant children.is_valid() and identical(children.items(), joined(parts[from..slot]))
    invariant children.is_balanced(height) and children.size() == was.entries_in(from, slot)

    children.append(branches.remove(from).children, height)
  }

  count = max(children.size().ceil_div(usual_children), fewest)
  groups = branches_of(children, count, height)
  spec group_parts = branch_parts(groups)
  branches.replace_range(from, from, groups)
  prove identical(branch_parts(branches), parts[..from] + group_parts + parts[to..])
  proof range_is_replaced(parts, from, to, group_parts)
}

fn branches_of<T: Owned>(
  take all_children: Nodes<T>,
  count: Size,
  height: ProofOnly<Size>,
) -> List<Branch<T>> {
  proved require all_children.is_valid()
    and all_children.is_balanced(height)
    and 2 * count <= all_children.size() <= usual_children * count

  proved require fits_at(all_children.items(), 0, 0) and all_children.size() <= 3 * branch_width

  claim result.size == count and every branch in result { branch.is_sound(height) }
  claim identical(joined(branch_parts(result)), all_children.items())

  spec items = all_children.items()
  var children = all_children, groups = List<Branch<T>>()
  for left in reverse 0..count {
    invariant identical(children.items() + joined(branch_parts(groups)), items)

    proof share_is_fair(children.size(), left + 1, usual_children)
    proof halves_fit(children.items(), joined(branch_parts(groups)))
    share = children.split_off(children.size() * left / (left + 1), height)
    proof halves_fit(children.items(), share.items())
    group = Branch.of(share)
    spec (first, later) = (group.children.items(), branch_parts(groups))
    groups.insert(0, group)
    proof parts_join([first], later)
  }

  groups
}

fn Branch.of(take children: Nodes<T>) -> Branch<T> {
  proved require children.is_valid()
    and children.size() < branch_width
    and fits_at(children.items(), 0, 0)

  claim result.is_valid() and identical(result.children, children)

  var branch = Branch { children, directory: Directory.of<T>([], proof_only([])) }
  branch.update_directory()
  branch
}

// Children are added or dropped too seldom for their list to need spare room.
fn Branch.update_directory(edit self) {
  proved require @children.is_valid()
    and @children.size() < branch_width
    and fits_at(@children.items(), 0, 0)

  claim @is_valid() and identical(@children, old @children)

  @children.shrink_to_fit()
  @directory = Directory.of<T>(@children.summaries(), proof_only(@children.parts()))
}

fn Nodes.shrink_to_fit(edit self) {
  claim identical(self, old self)

  match edit self {
    :leaves(leaves) => leaves.shrink_to_fit()
    :branches(branches) => branches.shrink_to_fit()
  }
}

fn Nodes.split_off(edit self, at: Int, height: ProofOnly<Size>) -> Nodes<T> {
  proved require @is_valid() and @is_balanced(height) and 0 <= at <= @size()

  claim @is_balanced(height) and result.is_balanced(height)
  claim @is_valid()
    and result.is_valid()
    and identical(@items() + result.items(), (old self).items())
  claim @size() == at and result.size() == (old self).size() - at

  rest: Nodes<T> = match edit self {
    :leaves(leaves) => :leaves(leaves.split_off(at))
    :branches(branches) => :branches(branches.split_off(at))
  }

  prove identical(@parts() + rest.parts(), (old self).parts())
  rest
}

fn Nodes.append(edit self, take cousins: Nodes<T>, height: ProofOnly<Size>) {
  proved require @is_valid()
    and cousins.is_valid()
    and @is_balanced(height)
    and cousins.is_balanced(height)

  claim @is_balanced(height)
  claim @is_valid() and identical(@items(), (old self).items() + cousins.items())
  claim @size() == (old self).size() + cousins.size()

  spec (earlier, later) = (@parts(), cousins.parts())
  match take cousins {
    :leaves(more) => {
      :leaves(leaves) = edit self else panic("every leaf is at the same depth")
      leaves.append(more)
    }
    :branches(more) => {
      :branches(branches) = edit self else panic("every leaf is at the same depth")
      branches.append(more)
    }
  }

  prove identical(@parts(), earlier + later)
}
