// The nodes of the tree's body, and the walks over them. `at` chooses one of a list of siblings.

part of tree

// Siblings lie side by side, so that a child's address follows from its slot with no pointer to
// read.
pub type Nodes<T: Owned> = leaves(List<Leaf<T>>) | branches(List<Branch<T>>)

pub type Branch<T: Owned> { children: Nodes<T>, directory: Directory }

pub fn Nodes.size(self) -> Size {
  match self {
    :leaves(leaves) => leaves.size
    :branches(branches) => branches.size
  }
}

inline fn Branch.summary(self) -> Summary {
  proved require @is_valid()

  claim result.is_of(@children.items())

  @directory.summary<T>(proof_only(@children.parts()))
}

// Returns the slot of the child that has the item at an index.
inline fn Branch.slot_of(self, index: Int) -> BranchSlot {
  spec parts = @children.parts()

  proved require @is_valid() and index >= 0

  claim @directory.first(result) == items_before(parts, result).size
    and @directory.first(result) <= index
  claim if index < joined(parts).size {
    result < parts.size and index - @directory.first(result) < parts[result].size
  }

  @directory.slot_of<T>(index, proof_only(parts))
}

// Returns where the children before a slot end.
inline fn Branch.start_of(self, slot: BranchSlot, start: Bytes) -> Bytes {
  proved require @is_valid() and end_of(@children.items(), start) <= Int.max_value()

  claim result == end_of(items_before(@children.parts(), slot), start)

  @directory.start_of<T>(slot, start, proof_only(@children.parts()))
}

inline fn Nodes.summary(self, at: Int) -> Summary {
  proved require @is_valid() and 0 <= at < @size()

  claim result.is_of(part_at(@parts(), at))

  match self {
    :leaves(leaves) => leaves[at].summary()
    :branches(branches) => branches[at].summary()
  }
}

simd fn Nodes.summaries(self) -> List<Summary> {
  proved require @is_valid()

  claim result.size == @size() and every at, summary in result { summary.is_of(@parts()[at]) }

  List.filled_by(@size(), at => @summary(at))
}

fn Nodes.each<T: Owned, E>(
  self,
  at: Int,
  from: Size,
  to: Size,
  first: Int,
  start: Bytes,
  visit: fn(Placement, T) fails E,
  edit tour: Tour<T>,
) fails E {
  spec items = part_at(@parts(), at)

  proved require @is_valid() and 0 <= at < @size() and lies_at(items, tour.items, first, start)
  proved require from <= to and (from <= first or from < first + items.size)
  proved require tour.has_reached(first, from, to)

  claim identical(tour.items, old tour.items)
  claim if succeeds { tour.has_reached(first + items.size, from, to) }

  match self {
    :leaves(leaves) => {
      // A leaf has to arrive before its values can be asked for.
      leaves.prefetch(at + 4)
      if leaves.get(at + 2) is some(later) { later.prefetch_values(0) }
      leaves[at].each(from, to, first, start, visit, edit tour)
    }
    :branches(branches) => {
      branch = branches[at]
      spec parts = branch.children.parts()
      for slot in branch.slot_of(max(from - first, 0))..branch.children.size() {
        spec passed = first + items_before(parts, slot).size

        invariant identical(tour.items, old tour.items) and tour.has_reached(passed, from, to)

        proof part_lies_at(parts, tour.items, first, start, slot)
        proof one_more_part(parts, slot, start)
        proof branch.directory.knows_slot(parts, slot)
        child_first = first + branch.directory.first(slot)
        if child_first >= to { return }
        branch.children.each(
          slot,
          from,
          to,
          child_first,
          branch.start_of(slot, start),
          visit,
          edit tour,
        )
      }
    }
  }
}

fn Nodes.edit_value(
  edit self,
  at: Int,
  index: Size,
  change: fn(edit T),
  edit loan: Loan<T>,
  height: ProofOnly<Size>,
) {
  spec was = (old self).parts()

  proved require @is_valid() and @is_level(height) and index < part_at(was, at).size
  proved require not loan.is_back and identical(loan.value, was[at][index].value)

  claim every other in 0..was.size { @entries(other) == (old self).entries(other) }
  claim @limit() == (old self).limit() and @is_level(height)
  claim @is_valid()
    and differ_at(@parts(), was, at)
    and differ_in_value(@parts()[at], was[at], index)
  claim loan.is_back and identical(loan.value, @parts()[at][index].value)

  match edit self {
    :leaves(leaves) => leaves[at].edit_value(index, change, edit loan)
    :branches(branches) => {
      edit branch = branches[at]
      spec before = branch.children.parts()
      slot = branch.slot_of(index)
      proof around_part(before, slot)
      branch.children.edit_value(
        slot,
        index - branch.directory.first(slot),
        change,
        edit loan,
        proof_only(height - 1),
      )
      proof one_value_changed(branch.children.parts(), before, slot, index)
      proof branch.directory.ignores_values(branch.children.parts(), before, slot)
    }
  }
}

fn Nodes.checked_end_from(
  self,
  at: Int,
  index: Size,
  start: Bytes,
  height: ProofOnly<Size>,
) -> Bytes? {
  spec items = part_at(@parts(), at)

  proved require @is_valid() and @is_level(height) and index < items.size

  claim is_checked_end(result, items[index..], start)
  claim Branch.slot_of.calls.size <= height

  match self {
    :leaves(leaves) => leaves[at].checked_end_from(index, start)
    :branches(branches) => {
      Branch { children, directory } = branches[at]
      spec parts = children.parts()
      slot = branches[at].slot_of(index)
      proof rest_begins_in_part(parts, slot, index, start)
      var end = try children.checked_end_from(
        slot,
        index - directory.first(slot),
        start,
        proof_only(height - 1),
      )
      for later in slot + 1..children.size() {
        invariant end_of(items[index..], start) == end_of(joined(parts[later..]), end)

        stretch = children.summary(later).stretch
        proof summary_is_exact(stretch, parts[later], end)
        proof rest_after_part(parts, later, end)
        end = try stretch.checked_end_from(end)
      }

      end
    }
  }
}

// Returns the index in a node of the first item from `from` on whose power is over a limit. Only
// the first child that's entered can turn out to have none, so this follows at most two paths.
simd fn Nodes.next_over(self, at: Int, from: Size, limit: i8, height: ProofOnly<Size>) -> Size? {
  spec items = part_at(@parts(), at)

  proved require @is_valid() and @is_level(height) and 0 <= at < @size()
  proved require from < items.size

  claim is_next_over(result, items, from, limit)
  claim if succeeds {
    Branch.slot_of.calls.size <= if from == 0 or result is none { height } else { 2 * height }
  }

  simd512.enable()
  match self {
    :leaves(leaves) => leaves[at].next_over(from, limit)
    :branches(branches) => {
      Branch { children, directory } = branches[at]
      spec parts = children.parts()
      from_slot = branches[at].slot_of(from)
      var slot = directory.next_over(from_slot, limit)
      proof directory.passes_over(parts, from_slot, slot, limit)
      while slot < children.size() {
        // No earlier child has such an item, and only the one that `from` is in has been entered.
        invariant are_within_limit(items, from, items_before(parts, slot).size, limit)
        invariant from_slot <= slot <= branch_width
          and (slot >= parts.size or strictest_of(parts[slot]) > limit)
        invariant Branch.slot_of.calls.size
          <= 1 + if from > 0 and slot > from_slot { height - 1 } else { 0 }

        proof {
          directory.knows_slot(parts, slot)
          around_part(parts, slot)
          one_more_part(parts, slot, 0)
          one_more_part(parts, from_slot, 0)
          parts_are_in_order(parts, min(from_slot + 1, slot), slot, 0)
          one_is_strictest(parts[slot])
          children.has_many_items(height - 1, slot)
        }

        first = directory.first(slot)
        found = children.next_over(slot, max(from - first, 0), limit, proof_only(height - 1))
        if found is some(index) { return first + index }

        spec next = slot + 1
        slot = directory.next_over(slot + 1, limit)
        proof directory.passes_over(parts, next, slot, limit)
      }

      none
    }
  }
}

// Makes the edit on the way down, takes the ripple on across the later children on the way up, and
// returns the node's new summary. The node may be left full or sparse, for its parent to regroup.
inline fn Nodes.change(
  edit self,
  at: Int,
  index: Size,
  first: Int,
  start: Bytes,
  take request: Request<T>,
  edit removed: Item<T>?,
  edit ripple: Ripple<T>,
  height: ProofOnly<Size>,
) -> Summary {
  spec was = (old self).parts()

  proved require @is_valid()
    and 0 <= at < was.size
    and ripple.awaits(request, index, was[at], first, start)
  proved require index - first < was[at].size and @is_level(height) and @entries(at) < @limit()
  proved require height == 0 or @is_sound(at)

  claim @is_valid() and differ_at(@parts(), was, at) and result.is_of(@parts()[at])
  claim ripple.has_followed(request, index - first, was[at], @parts()[at], first, removed)
  claim ripple.continues(old ripple)
  claim @is_level(height) and @entries(at) <= @limit()
  claim every other in 0..was.size { other == at or @entries(other) == (old self).entries(other) }
  claim if request.added() <= 0 { @entries(at) < @limit() }
  claim if (old self).is_sound(at) { may_be_left(@entries(at), @limit(), request.added()) }
  claim Branch.slot_of.calls.size <= height
  claim Directory.start_of.calls.size <= height * (ripple.shown() + 1)

  match edit self {
    :leaves(leaves) => {
      leaves.prefetch(at)
      edit leaf = leaves[at]
      leaf.change(index, first, start, request, edit removed, edit ripple)
      leaf.summary()
    }
    :branches(branches) => {
      edit branch = branches[at]
      branch.change(index, first, start, request, edit removed, edit ripple, proof_only(height - 1))
      branch.summary()
    }
  }
}

simd fn Branch.change(
  edit self,
  index: Size,
  first: Int,
  start: Bytes,
  take request: Request<T>,
  edit removed: Item<T>?,
  edit ripple: Ripple<T>,
  height: ProofOnly<Size>,
) {
  spec items = (old self).children.items()

  proved require @is_valid() and ripple.awaits(request, index, items, first, start)
  proved require index - first < items.size
  proved require @children.is_balanced(height) and 2 <= @children.size() < branch_width - 1

  claim @children.is_balanced(height)
    and may_be_left(@children.size(), branch_width - 1, request.added())
  claim @is_valid() and ripple.continues(old ripple)
  claim ripple.has_followed(request, index - first, items, @children.items(), first, removed)
  claim Branch.slot_of.calls.size <= height + 1
  claim Directory.start_of.calls.size <= (height + 1) * (ripple.shown() + 1)

  // Only a removal takes a child from a branch, so no other edit has to look for a sparse one.
  claim if request.added() >= 0 { @children.size() >= (old self).children.size() }

  simd512.enable()
  spec was = @children.parts()
  spec asked = request
  added = request.added()
  slot = @slot_of(index - first)
  proof part_lies_at(was, ripple.change.before, first, start, slot)
  proof request.changes_part(ripple.change, index, items, first, start)
  child_first = first + @directory.first(slot)
  child_start = @start_of(slot, start)
  child = @children.change(
    slot,
    index,
    child_first,
    child_start,
    request,
    edit removed,
    edit ripple,
    height,
  )
  proof asked.changes_child(@children.parts(), was, slot, index - first)
  @directory.settle(
    slot,
    child,
    added,
    @children,
    first,
    start,
    edit ripple,
    proof_only(was),
    height,
  )

  if (added > 0 and @children.is_full(slot)) or (added < 0 and @children.is_sparse(slot)) {
    @children.regroup(slot, height)
    @update_directory()
  }
}

// Takes the ripple across a whole node. It only looks inside a child where a move begins.
internal simd fn Nodes.spread(
  self,
  at: Int,
  first: Int,
  start: Bytes,
  edit ripple: Ripple<T>,
  height: ProofOnly<Size>,
) {
  spec items = part_at(@parts(), at)

  proved require @is_valid() and @is_level(height) and 0 <= at < @size() and @is_sound(at)
  proved require lies_at(items, ripple.change.after, first, start) and ripple.is_at(first)

  // A node is only entered for an item that the ripple has to be shown. That's what keeps an edit's
  // time from growing with the number of items that it moves.
  proved require strictest_of(items) > ripple.tolerance

  claim ripple.is_at(first + items.size) and ripple.continues(old ripple)
  claim ripple.shown() > (old ripple).shown()
  claim Directory.start_of.calls.size <= ripple.nodes_since(old ripple, height)

  simd512.enable()
  proof @has_many_items(height, at)
  match self {
    :leaves(leaves) => leaves[at].spread(first, start, edit ripple)
    :branches(branches) => {
      Branch { children, directory } = branches[at]
      directory.spread(children, first, start, edit ripple, proof_only(height - 1))
    }
  }
}
